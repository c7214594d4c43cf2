// Decides whether a shipment's pieces have become separated.
import ./pieces { Piece }
import ./scans { Scan }

// Pieces that reach one place on different trailers are together again, but pieces on the road are
// only together if they left on the same departure.
type Position = unmoved | at(place: Text) | left(Scan)

// A delivery isn't a move. Otherwise every shipment would be separated while its driver scans the
// cartons one by one. It's separated once the other pieces move on.
fn position(piece: Piece) -> Position {
  step = piece.steps.last_where(step => step.scan.is_movement()) else return :unmoved
  if step.scan.action.value is :arrive(stop) { :at(stop.place) } else { :left(step.scan) }
}

fn delivery_place(piece: Piece) -> Text? {
  step = try piece.delivery()
  if step.scan.action.value is :deliver(stop) { stop.place } else { none }
}

spec fn are_apart(a: Piece, b: Piece) -> Bool {
  if delivery_place(a) is some(first) and delivery_place(b) is some(second) {
    first != second
  } else {
    position(a) != position(b)
  }
}

pub fn are_separated(all: [Piece]) -> Bool {
  claim result == any a in all {
    any b in all { are_apart(a, b) }
  }

  places = all.filter_map(piece => delivery_place(piece))
  if places.any(place => place != places[0]) { return true }

  undelivered = all.first_where(piece => piece.delivery() is none) else return false
  expected = position(undelivered)
  all.any(piece => position(piece) != expected)
}
