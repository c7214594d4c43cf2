// The state that the worker's tasks share: the tracker, and its changes that aren't saved yet.
import tasks
import ./bookings { Booking }
import ./messages { Message, Recipient }
import ./scans { Scan }
import ./tracker { Change, Receipt, Refusal, Tracker }

pub shared port Desk = State {
  submit,
  end_input,
  next_message,
  mark_sent,
  last_sent,
  may_be_mid_line,
  mark_mid_line,
  take_unsaved,
  mark_saved,
  made_count,
  saved_count,
  is_input_over,
}

pub type State {
  tracker: Tracker,
  unsaved: List<Change> = [],
  made: Int = 0,
  saved: Int = 0,
  has_input_ended: Bool = false,
}
  claim @tracker.is_filled()

pub type Input = booking(Booking) | scan(Scan) | void(Scan)

// An unmatched void is accepted too, and waits for its scan.
pub type Verdict = accepted | unmatched_void | refused(Refusal)

const changed = tasks.Notify.new()
const progressed = tasks.Notify.new()

pub fn State.new(take restored: Tracker) -> State {
  changes = restored.resume()
  var state = State { tracker: restored }
  state.record(changes)
  state
}

fn State.record(edit self, take changes: List<Change>) {
  if changes.is_empty() { return }
  @made += changes.size
  @unsaved.append(changes)
  changed.wake_all()
}

fn State.submit(edit self, input: Input, now: Moment) -> Verdict {
  // A booking is barred just when it's refused for another shipment's carton.
  claim every other: Booking {
    @tracker.is_barred(other)
      == ((old @tracker).is_barred(other)
        or (result is :refused(:carton_taken)
          and input is :booking(booking)
          and booking.is_same_as(other)))
  }

  match input {
    :booking(booking) => {
      outcome = @tracker.book(booking)
      @record(take outcome.changes)
      if outcome.refusal is some(refusal) { :refused(refusal) } else { :accepted }
    }
    :scan(scan) => {
      changes = @tracker.add_scan(scan, now) catch refusal { return :refused(refusal) }
      @record(changes)
      :accepted
    }
    :void(scan) => {
      is_matched = @tracker.has_seen(scan)
      @record(@tracker.void(scan))
      if is_matched { :accepted } else { :unmatched_void }
    }
  }
}

fn State.end_input(edit self) {
  @has_input_ended = true
  progressed.wake_all()
}

fn State.is_input_over(self) -> Bool { @has_input_ended }

fn State.next_message(self, to: Recipient) -> Message? {
  claim result is not some(message) or message.to == to

  @tracker.next_message(to)
}

fn State.mark_sent(edit self, receipt: Receipt) { @record(@tracker.mark_sent(receipt)) }
fn State.last_sent(self, to: Recipient) -> Moment? { @tracker.last_sent(to) }

fn State.may_be_mid_line(self) -> Bool { @tracker.may_be_mid_line }
fn State.mark_mid_line(edit self, may_be: Bool) { @record(@tracker.mark_mid_line(may_be)) }

fn State.take_unsaved(edit self) -> List<Change>? {
  if @unsaved.is_empty() { none } else { replace(edit @unsaved, []) }
}

fn State.mark_saved(edit self, count: Size) {
  @saved += count
  progressed.wake_all()
}

fn State.made_count(self) -> Int { @made }
fn State.saved_count(self) -> Int { @saved }

// Whoever hears of a refusal that's remembered may count on it, so this waits until it's saved.
pub fn submit(input: Input) -> Verdict {
  verdict = Desk.submit(input, Clock.now())
  if verdict is :refused(refusal) and refusal.is_remembered { _ = wait_until_saved() }
  verdict
}

// Returns none if the task is canceled.
pub fn wait_for_unsaved() -> List<Change>? {
  if take changed.wait_for_item(() => Desk.take_unsaved()) is :ok(changes) { changes } else { none }
}

// Waits until every change that's been made so far is on the disk. Returns false if it's canceled.
pub fn wait_until_saved() -> Bool {
  made = Desk.made_count()
  progressed.wait_until(() => Desk.saved_count() >= made)
}

// Returns none when there will be no more messages, or if the task is canceled.
pub fn wait_for_message(to: Recipient) -> Message? {
  claim if result is some(message) {
    last Desk.next_message(to) returned some(next) and next == message
  }

  is_ready = progressed.wait_until(() => Desk.is_input_over() or Desk.next_message(to) is not none)
  if is_ready { Desk.next_message(to) } else { none }
}
