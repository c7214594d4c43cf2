// Replaces a shipment's pieces, and keeps what was told of a dropped carton until it's withdrawn.
part of shipments

// What the customer was told of each carton that's no longer a piece, until it's withdrawn.
type Dropped = Map<Text, List<Scan>>

pub fn Shipment.revise(edit self, booking: Booking, history: History) {
  proved require history.is_sound() and every piece in @pieces { piece.follows(history.known) }
  claim every carton: Text { @cartons().has(carton) == booking.pieces.has(carton) }
  claim if (old @pieces).is_empty() { @cartons() == booking.pieces }
  claim every piece in @pieces { piece.follows(history.known) }
  claim @revision == booking.revision and @is_revised and @has_story_of(old self)

  @is_revised = true
  @drop_all_but(Set.of(booking.pieces))
  kept = Set.of(@pieces.map(piece => piece.carton))
  for position, carton in booking.pieces {
    invariant if (old @pieces).is_empty() { @cartons() == booking.pieces[..position] }
    invariant @is_revised
      and @has_story_of(old self)
      and every piece in @pieces { piece.follows(history.known) }
    invariant every other: Text {
      @cartons().has(other) == (kept.has(other) or booking.pieces[..position].has(other))
    }

    if not kept.has(carton) { @add_piece(carton, history) }
  }

  @revision = booking.revision
}

fn Shipment.drop_all_but(edit self, wanted: Set<Text>) {
  proved require @is_revised
  claim @pieces == (old @pieces).filter(piece => wanted.has(piece.carton))
  claim @has_story_of(old self)

  note_unwanted(edit @dropped, @pieces, wanted)
  @pieces.retain(piece => wanted.has(piece.carton))
  proof if (old self).is_in_step() { dropping_keeps_step(old self, self, wanted) }
}

fn note_unwanted(edit dropped: Dropped, all: [Piece], wanted: Set<Text>) {
  claim adds_unwanted(old dropped, all, wanted, dropped)

  for index, piece in all {
    invariant adds_unwanted(old dropped, all[..index], wanted, dropped)

    if wanted.has(piece.carton) { continue }
    believed = piece.believed()
    if not believed.is_empty() { dropped.get_or_insert(piece.carton, []).append(believed) }
  }
}

// The carton may have been scanned already, and may have been a piece before.
fn Shipment.add_piece(edit self, carton: Str, history: History) {
  proved require history.is_sound() and scans.is_carton(carton) and not @cartons().has(carton)
  proved require @is_revised
  claim @pieces.last() is some(added)
    and @pieces == old @pieces + [added]
    and added.carton == carton
    and added.follows(history.known)
  claim @has_story_of(old self)

  believed = @dropped.swap_remove(carton) else []
  @pieces.push(Piece.traced(carton, history, believed))
  prove every other: Text {
    @cartons().has(other) == ((old self).cartons().has(other) or other == carton)
  }
}

// Whatever the correction doesn't list is still owed.
fn mark_withdrawn(edit dropped: Dropped, withdrawn: ScansByCarton) {
  claim every carton, believed in dropped { (old dropped).has(carton) and not believed.is_empty() }
  claim every carton: Text {
    every scan: Scan {
      is_noted(dropped, carton, scan)
        == (is_noted(old dropped, carton, scan) and not withdrawn.has(carton, scan))
    }
  }

  for carton, edit believed in dropped {
    invariant every other: Text {
      every scan: Scan {
        is_noted(dropped, other, scan)
          == (is_noted(old dropped, other, scan)
            and (_rest.has(other) or not withdrawn.has(other, scan)))
      }
    }

    believed.retain(scan => not withdrawn.has(carton, scan))
  }

  dropped.retain((_, believed) => not believed.is_empty())
}
