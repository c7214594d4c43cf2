// Decides whether a shipment's pieces have become separated.
import ./pieces { Piece }
import ./scans { Scan }

// Where the piece last arrived or was delivered, unless it's on the road or was never seen.
fn place_of(piece: Piece) -> Text? {
  claim result == final_place(piece.journey())

  step = try piece.last_seen()
  if step.scan.action.value is :arrive(stop) | :deliver(stop) { stop.place } else { none }
}

fn last_move_of(piece: Piece) -> Scan? {
  claim result == last_move(piece.journey())

  piece.steps().last_where(step => step.scan.is_movement())?.scan
}

spec fn last_move(journey: [Scan]) -> Scan? {
  journey.last_where(scan => scan.action.value is :arrive(_) | :depart(_))
}

spec fn final_place(journey: [Scan]) -> Text? {
  last = try journey.last_where(scan => scan.action.value is not :damage(_))
  if last.action.value is :arrive(stop) | :deliver(stop) { stop.place } else { none }
}

// Pieces that reach one place on different trailers are together again, but a piece on the road is
// only with those that left on the same departure. That includes one that's been delivered since,
// or a shipment would be separated while its driver scans the cartons one by one.
spec fn are_apart(a: [Scan], b: [Scan]) -> Bool {
  opaque

  if final_place(a) is some(first) and final_place(b) is some(second) {
    first != second
  } else {
    last_move(a) != last_move(b)
  }
}

pub spec fn are_any_apart(all: [Piece]) -> Bool {
  any a in all {
    any b in all { are_apart(a.journey(), b.journey()) }
  }
}

// Whether an alert would show the piece at this place, and not on the road.
spec fn is_at(piece: Piece, place: Str) -> Bool {
  piece.latest_place()?.action.value is some(:arrive(stop) | :deliver(stop)) and stop.place == place
}

spec fn differ(a: Piece, b: Piece) -> Bool {
  if place_of(a) is some(first) and place_of(b) is some(second) {
    first != second
  } else {
    last_move_of(a) != last_move_of(b)
  }
}

pub fn are_separated(all: [Piece]) -> Bool {
  claim result == are_any_apart(all)

  // Pieces in two places are never called together, nor apart if they're all in one.
  claim every here: Text {
    every there: Text {
      if all.any(piece => is_at(piece, here)) and all.any(piece => is_at(piece, there)) {
        here == there or result
      }
    }
  }

  claim every place: Text {
    if all.all(piece => is_at(piece, place)) { not result }
  }

  // The code compares positions, which comes to the same as the rule about journeys.
  prove every a in all {
    every b in all { are_apart(a.journey(), b.journey()) == differ(a, b) }
  }

  do_any_differ(all)
}

fn do_any_differ(all: [Piece]) -> Bool {
  claim result == any a in all {
    any b in all { differ(a, b) }
  }

  places = all.filter_map(piece => place_of(piece))
  if places.any(place => place != places[0]) {
    prove every place in places {
      any piece in all { place_of(piece) == place }
    }

    return true
  }

  prove every piece in all {
    place_of(piece) is not some(place) or (places.has(place) and place == places[0])
  }

  unplaced = all.first_where(piece => place_of(piece) is none) else return false
  expected = last_move_of(unplaced)
  all.any(piece => last_move_of(piece) != expected)
}
