// Remembers whether the printed output may end with part of a message, so that printing.stet can
// end that line. It's saved, since the run after a cut may have nothing to print.
part of tracker

pub fn Tracker.mark_mid_line(edit self, may_be: Bool) -> List<Change> {
  if may_be == @may_be_mid_line { return [] }
  @make(:mid_line(may_be))
}

// A message is saved before it's printed, and leaves its queue after. So a run that was cut short
// while printing has left one there.
fn Tracker.note_possible_cut(edit self) -> List<Change> {
  claim have_same_messages(@outboxes, old @outboxes) and identical(@bars, old @bars)
  claim identical(@ledger.history, old @ledger.history) and @ledger.has_bookings_of(old @ledger)
  claim if old @ledger.is_in_step() { @ledger.is_in_step() }

  is_cut_short = @outboxes.any((_, outbox) => not outbox.queue.is_empty())
  if is_cut_short and not @may_be_mid_line { @make_without_filling(:mid_line(true)) } else { [] }
}
