// What a shipment's customer should hear next.
part of shipments

// What the customer should hear next. A correction comes first, so that nothing is added to a story
// that's known to be wrong. With locations off, movements stay untold or late, so the customer
// catches up if they're turned on again.
pub fn Shipment.next_update(self, wants_locations: Bool) -> News? {
  claim if result is some(news) { @is_due(news, wants_locations) }

  // No message is empty, unless it's a correction that changes whether a revised shipment is
  // delivered.
  claim if result is some(news) {
    news.says_something()
      or (@is_revised
        and news is :correction(correction)
        and correction.is_delivered != @is_called_delivered)
  }

  // A location is never one that the piece has already gone beyond.
  claim if result is some(:location(update)) {
    every piece in @pieces {
      not update.pieces.has(piece.carton) or piece.latest_place() == update.scan
    }
  }

  // A correction comes as soon as one is needed.
  claim (result is some(:correction(_)))
    == (@is_misdescribed() or any piece in @pieces {
      not piece.withdrawn.is_empty()
        or (wants_locations and any step in piece.steps() { step.status is :late })
    })

  claim if result is some(:delivered(_)) { @has_every_piece_delivered() }
  claim if result is some(:correction(correction)) and correction.is_delivered {
    @has_every_piece_delivered()
  }

  // There's news for as long as a correction, delivery, damage report or wanted location is owed.
  claim (result is none) == @owes_no_update(wants_locations)

  if @is_misdescribed() or @pieces.any(piece => piece.needs_correction(wants_locations)) {
    correction = @correction(wants_locations)
    proof @repair_says_something(correction, wants_locations)
    return :correction(correction)
  }

  scan = try @earliest_due(wants_locations)
  update = Update { scan, pieces: @cartons_due(scan, wants_locations) }
  prove not update.pieces.is_empty() and update.pieces.has(update.pieces[0])
  if scan.is_damage() { return :damage(update) }
  if not scan.is_delivery() { return :location(update) }

  // Only the last of the deliveries to be told says that the whole shipment is delivered.
  is_complete = @pieces.all(
    piece => piece.delivery() is some(step) and (step.status is :told or step.scan == scan)
  )
  prove every piece in @pieces {
    every step in piece.steps() {
      step.scan != scan or step.status is :told or piece.next_due(wants_locations) == scan
    }
  }

  prove is_complete == @is_completed_by(:delivered(update))
  prove is_complete == @is_completed_by(:partly_delivered(update))
  if is_complete { :delivered(update) } else { :partly_delivered(update) }
}

// Whether the customer is mistaken about a dropped carton, or about the whole being delivered.
// Without a revision, they can only be wrong about the whole if a piece has a delivery to withdraw.
fn Shipment.is_misdescribed(self) -> Bool {
  not @dropped.is_empty() or (@is_revised and @is_called_delivered != @has_told_every_delivery())
}

// Whether there are pieces, and each one's delivery has been told and still stands.
fn Shipment.has_told_every_delivery(self) -> Bool {
  claim result
    == (not @pieces.is_empty() and every piece in @pieces {
      any step in piece.steps() {
        step.scan.action.value is :deliver(_) and step.status is :told
      }
    })

  not @pieces.is_empty() and @pieces.all(piece => piece.delivery()?.status == :told)
}

fn Shipment.earliest_due(self, wants_locations: Bool) -> Scan? {
  claim if result is some(scan) {
    (any piece in @pieces { piece.next_due(wants_locations) == scan }) and every piece in @pieces {
      piece.next_due(wants_locations) is not some(due) or not due.precedes(scan)
    }
  }

  claim if result is none {
    every piece in @pieces { piece.owes_no_report(wants_locations) }
  }

  var earliest: Scan? = none
  for index, piece in @pieces {
    invariant every done in @pieces[..index] {
      done.next_due(wants_locations) is not some(other)
        or (earliest is some(scan) and not other.precedes(scan))
    }

    due = piece.next_due(wants_locations) else continue
    if earliest is not some(scan) or due.is_before(scan) { earliest = due }
  }

  earliest
}

fn Shipment.cartons_due(self, scan: Scan, wants_locations: Bool) -> List<Text> {
  claim every carton: Text {
    result.has(carton) == any piece in @pieces {
      piece.carton == carton and piece.next_due(wants_locations) == scan
    }
  }

  @pieces.filter_map(piece => if piece.next_due(wants_locations) == scan {
    piece.carton
  } else {
    none
  })
}

fn Shipment.correction(self, wants_locations: Bool) -> Correction {
  claim @is_fully_repaired_by(result, wants_locations) and @is_true_and_new(:correction(result))
  claim result.is_delivered == @is_completed_by(:correction(result))

  Correction {
    withdrawn: @withdrawals().updates(),
    added: @additions(wants_locations).updates(),
    is_delivered: @has_told_every_delivery(),
  }
}

fn Shipment.additions(self, wants_locations: Bool) -> CartonsByScan {
  claim every carton: Text {
    every scan: Scan {
      result.has(carton, scan)
        == (wants_locations and any piece in @pieces {
          piece.carton == carton and piece.steps().has(Step { scan, status: :late })
        })
    }
  }

  if wants_locations { @listing(piece => piece.late_movements()) } else { CartonsByScan.new() }
}

fn Shipment.withdrawals(self) -> CartonsByScan {
  claim every carton: Text {
    every scan: Scan {
      result.has(carton, scan)
        == (@is_left_over(carton, scan)
          or any piece in @pieces { piece.carton == carton and piece.withdrawn.has(scan) })
    }
  }

  var listing = @listing(piece => piece.withdrawn)
  spec of_pieces = listing
  for carton, believed in @dropped {
    invariant every other: Text {
      every scan: Scan {
        listing.has(other, scan)
          == (of_pieces.has(other, scan) or (@is_left_over(other, scan) and not _rest.has(other)))
      }
    }

    listing.add(carton, believed)
  }

  listing
}
