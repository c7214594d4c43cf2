// Decides whether a shipment's pieces have become separated.
import ./pieces { Piece }
import ./scans { Scan }

// Pieces that reach one place on different trailers are together again, but pieces on the road are
// only together if they left on the same departure.
type Position = unmoved | at(place: Text) | left(Scan)

// A delivery isn't a move. Otherwise every shipment would be separated while its driver scans the
// cartons one by one. It's separated once the other pieces move on.
fn position(piece: Piece) -> Position {
  claim result
    == if last_move(piece.journey()) is some(scan) {
      if scan.action.value is :arrive(stop) { Position.at(stop.place) } else { Position.left(scan) }
    } else {
      Position.unmoved
    }

  step = piece.steps.last_where(step => step.scan.is_movement()) else return :unmoved
  if step.scan.action.value is :arrive(stop) { :at(stop.place) } else { :left(step.scan) }
}

fn delivery_place(piece: Piece) -> Text? {
  claim result == delivered_to(piece.journey())

  step = try piece.delivery()
  if step.scan.action.value is :deliver(stop) { stop.place } else { none }
}

spec fn last_move(journey: [Scan]) -> Scan? {
  journey.last_where(scan => scan.action.value is :arrive(_) | :depart(_))
}

spec fn delivered_to(journey: [Scan]) -> Text? {
  delivery = try journey.first_where(scan => scan.action.value is :deliver(_))
  if delivery.action.value is :deliver(stop) { stop.place } else { none }
}

spec fn are_apart(a: [Scan], b: [Scan]) -> Bool {
  opaque

  if delivered_to(a) is some(first) and delivered_to(b) is some(second) {
    first != second
  } else if last_move(a)?.action.value is some(:arrive(first))
      and last_move(b)?.action.value is some(:arrive(second)) {
    first.place != second.place
  } else {
    last_move(a) != last_move(b)
  }
}

pub spec fn are_any_apart(all: [Piece]) -> Bool {
  any a in all {
    any b in all { are_apart(a.journey(), b.journey()) }
  }
}

// Whether an alert would show the piece at this place, and not on the road.
spec fn is_at(piece: Piece, place: Str) -> Bool {
  piece.latest_place()?.action.value is some(:arrive(stop) | :deliver(stop)) and stop.place == place
}

spec fn differ(a: Piece, b: Piece) -> Bool {
  if delivery_place(a) is some(first) and delivery_place(b) is some(second) {
    first != second
  } else {
    position(a) != position(b)
  }
}

pub fn are_separated(all: [Piece]) -> Bool {
  claim result == are_any_apart(all)

  // Pieces in two places are never called together, nor apart if they're all in one.
  claim every here: Text {
    every there: Text {
      if all.any(piece => is_at(piece, here)) and all.any(piece => is_at(piece, there)) {
        here == there or result
      }
    }
  }

  claim every place: Text {
    if all.all(piece => is_at(piece, place)) { not result }
  }

  // The code compares positions, which comes to the same as the rule about journeys.
  prove every a in all {
    every b in all { are_apart(a.journey(), b.journey()) == differ(a, b) }
  }

  do_any_differ(all)
}

fn do_any_differ(all: [Piece]) -> Bool {
  claim result == any a in all {
    any b in all { differ(a, b) }
  }

  places = all.filter_map(piece => delivery_place(piece))
  if places.any(place => place != places[0]) {
    prove every place in places {
      any piece in all { delivery_place(piece) == place }
    }

    prove any a in all {
      any b in all {
        delivery_place(a) == places[0] and delivery_place(b) is some(other) and other != places[0]
      }
    }

    return true
  }

  prove every piece in all {
    delivery_place(piece) is not some(place) or (places.has(place) and place == places[0])
  }

  prove every piece in all {
    (delivery_place(piece) is none) == (piece.delivery() is none)
  }

  undelivered = all.first_where(piece => piece.delivery() is none) else return false
  expected = position(undelivered)
  all.any(piece => position(piece) != expected)
}
