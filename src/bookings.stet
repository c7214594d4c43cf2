// A booking, which says which cartons make up a customer's shipment.
import json { Json }
import ./scans { Name }

pub data Booking { shipment: Name, customer: Name, pieces: Cartons, revision: Revision = 1 }
  where revision > 1 or not pieces.is_empty(), "\"pieces\": must be one or more different cartons"

pub type Revision = Int where it >= 1

pub type Cartons = List<Text>
  where it.all(piece => scans.is_carton(piece)) and Set.of(it).size == it.size,
    "must be one or more different cartons"

pub Booking is Json

// Whether the two only differ in the order of their pieces.
pub fn Booking.is_same_as(self, other: Booking) -> Bool {
  claim result
    == (@shipment == other.shipment
      and @customer == other.customer
      and @revision == other.revision
      and every carton: Text { @pieces.has(carton) == other.pieces.has(carton) })

  @shipment == other.shipment
    and @customer == other.customer
    and @revision == other.revision
    and Set.of(@pieces) == Set.of(other.pieces)
}
