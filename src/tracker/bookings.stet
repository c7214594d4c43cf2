// Which bookings are accepted, and which refusals are remembered.
part of tracker

// Even a booking that's refused may have made a change.
pub data BookingOutcome { changes: List<Change> = [], refusal: Refusal? = none }

pub fn Tracker.book(edit self, booking: Booking) -> BookingOutcome {
  spec current = old @ledger.shipments.get(booking.shipment)
  spec is_higher = booking.revision > old @ledger.revision_of(booking.shipment)

  claim if result.refusal is none { @ledger.customer_of(booking.shipment) == booking.customer }
  claim if result.refusal is none and is_higher {
    @ledger.applies_booking(old @ledger, booking)
  } else if result.refusal == :carton_taken {
    identical(self, Tracker { ..old self, bars: @bars })
  } else {
    identical(self, old self)
  }

  // A booking is barred just when it's refused for another shipment's carton.
  claim every other: Booking {
    @is_barred(other)
      == ((old self).is_barred(other)
        or (result.refusal == :carton_taken and booking.is_same_as(other)))
  }

  // A barred booking never changes anything. It's refused, unless the shipment has gone beyond it.
  claim if (old self).is_barred(booking) { identical(self, old self) }
  claim (result.refusal == :barred)
    == ((old self).is_barred(booking)
      and booking.revision >= old @ledger.revision_of(booking.shipment))

  // A new booking that's only wrong for its cartons is refused for them, which is what gets it
  // barred.
  claim (result.refusal == :carton_taken)
    == (is_higher
      and result.refusal is not none
      and not (old self).is_barred(booking)
      and (current is none or current?.customer == booking.customer)
      and (old self).is_configured(:customer(booking.customer)))

  claim if is_higher {
    (result.refusal is none)
      == (not (old self).is_barred(booking)
        and (current is none or current?.customer == booking.customer)
        and (old self).is_configured(:customer(booking.customer))
        and every carton in booking.pieces {
          (old @ledger).owner_of(carton) is not some(owner) or owner == booking.shipment
        })
  }

  claim if not is_higher and current is some(shipment) {
    (result.refusal is none)
      == (shipment.customer == booking.customer
        and (booking.revision < shipment.revision
          or (shipment.has_just(booking.pieces) and not (old self).is_barred(booking))))
  }

  match @judge(booking) {
    :accept => BookingOutcome { changes: @make(:booked(booking)) }
    :ignore => BookingOutcome {}
    :refuse(refusal) if refusal.is_remembered => BookingOutcome {
      changes: @make_without_filling(:barred(booking)),
      refusal,
    }
    :refuse(refusal) => BookingOutcome { refusal }
  }
}

type Judgment = accept | ignore | refuse(Refusal)

fn Tracker.judge(self, booking: Booking) -> Judgment {
  is_outdated = booking.revision < (@ledger.shipments.get(booking.shipment)?.revision else 0)
  if not is_outdated and @is_barred(booking) { return :refuse(:barred) }
  if @ledger.shipments.get(booking.shipment) is some(shipment) {
    if booking.customer != shipment.customer { return :refuse(:booked_otherwise) }
    if booking.revision == shipment.revision and not shipment.has_just(booking.pieces) {
      return :refuse(:booked_otherwise)
    }

    if booking.revision <= shipment.revision { return :ignore }
  }

  if not @is_configured(:customer(booking.customer)) { return :refuse(:unknown_customer) }
  if @ledger.has_taken_carton(booking) { return :refuse(:carton_taken) }
  :accept
}

pub fn Tracker.is_barred(self, booking: Booking) -> Bool { @bars.has(booking) }

// The bookings that were refused for another shipment's carton. None is ever accepted, since once
// that carton was dropped, a repeat of the line would look just like a new try.
type Bars { by_shipment: Map<Text, List<Booking>> = Map() }

fn Bars.add(edit self, booking: Booking) {
  @by_shipment.get_or_insert(booking.shipment, []).push(booking)
}

fn Bars.has(self, booking: Booking) -> Bool {
  @by_shipment.get(booking.shipment) is some(barred)
    and barred.any(other => other.is_same_as(booking))
}
