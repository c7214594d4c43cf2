// Marks the place in the saved changes where an older version's end. The tracker puts right there
// what that version hid, as pieces/repairs.stet describes.
part of tracker

// A rule that was new to the data folder. Any messages before its upgrade were written without it.
pub type Rule = delivery_empties_trailer

// This fills no queue, so that a start fills them all in the order of the config.
fn Tracker.upgrade_once(edit self) -> List<Change> {
  claim have_same_messages(@outboxes, old @outboxes) and identical(@bars, old @bars)
  claim identical(@ledger.history, old @ledger.history) and @ledger.has_bookings_of(old @ledger)
  claim if old @ledger.is_in_step() { @ledger.is_in_step() }

  if @is_upgraded { [] } else { @make_without_filling(:upgraded(:delivery_empties_trailer)) }
}
