// Puts right what an older version's messages got wrong, as they're read back from the journal.
// This version's messages always agree with the journey, so nothing here changes a piece for them.
part of pieces

// The customer was told of a scan that isn't in the journey, so that's to be withdrawn.
fn Piece.repair_false_report(edit self, scan: Scan) {
  proved require not @journey().has(scan)

  @withdrawn.push(scan)
}

// Any step of the journey that a correction withdrew is owed again.
fn Piece.repair_false_withdrawals(edit self, withdrawn: Set<Scan>) {
  spec is_needless = every scan in withdrawn { not (old self).journey().has(scan) }

  claim @carton == old @carton and @journey() == (old self).journey()
  claim if is_needless { @steps() == (old self).steps() }
  claim every scan: Scan {
    @is_believed(scan)
      == ((old self).is_believed(scan) and not (withdrawn.has(scan) and @journey().has(scan)))
  }

  for scan in withdrawn {
    invariant @journey() == (old self).journey()
    invariant if is_needless { @steps() == (old self).steps() }
    invariant every other: Scan {
      @is_believed(other)
        == ((old self).is_believed(other)
          and (not withdrawn.has(other) or _rest.has(other) or not @journey().has(other)))
    }

    position = @position_of(scan) else continue
    if @steps()[position].status is :told { @trail.set_status(position, status_if_revealed(scan)) }
  }
}

// An older version saw no movement beyond a delivery that it wrongly believed in. So those come to
// light now, as after a late scan.
pub fn Piece.reveal_hidden_movements(edit self) {
  claim @carton == old @carton and @journey() == (old self).journey()
  claim every scan: Scan { @is_believed(scan) == (old self).is_believed(scan) }

  false_delivery = copy (@withdrawn.first_where(scan => scan.is_delivery()) else return)
  for position in 0..@steps().size {
    step = @steps()[position]
    if step.status is :untold and false_delivery.is_before(step.scan) {
      @trail.set_status(position, status_if_revealed(step.scan))
    }
  }
}

fn status_if_revealed(scan: Scan) -> Status {
  if scan.is_movement() { :late } else { :untold }
}
