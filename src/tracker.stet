// All of the worker's state, with no input or output. It only changes by `apply`, so the list of
// changes is all that has to be saved.
import format
import json { Json }
import ./ledger { Ledger }
import ./messages { Message, News, Recipient }
import ./outbox { Outbox }
import ./scans { Scan }
import ./shipments { Booking }

pub type Change = booked(Booking) | scanned(Scan) | queued(Message) | sent(Receipt)
pub data Receipt { to: Recipient, id: Int, at: Moment }

pub Change is Json { is_saved = true }

pub type Tracker { ledger: Ledger = Ledger.new(), outboxes: Map<Recipient, Outbox> }

pub table Refusal  | reason: LogLine {
  unknown_customer | "the customer isn't in the config"
  booked_otherwise | "the shipment is already booked with another customer or other pieces"
  carton_taken     | "one of the cartons belongs to another shipment"
  in_the_future    | "the scan is dated more than an hour from now"
}

// A scan can't be taken back, so one from a scanner whose clock is years ahead would stay the
// latest news of everything that's ever put in that trailer.
const max_clock_error = 1h

pub fn Tracker.new(capacities: [(Recipient, Size)]) -> Tracker {
  Tracker { outboxes: Map.of(capacities, ((to, capacity)) => (to, Outbox.new(capacity))) }
}

// This and the three methods after it return the changes that they've made.
pub fn Tracker.book(edit self, booking: Booking) -> List<Change> {
  if @ledger.shipments.get(booking.shipment) is some(shipment) {
    if not shipment.matches(booking) { fail Refusal.booked_otherwise }
    return []
  }

  if not @is_configured(:customer(booking.customer)) { fail Refusal.unknown_customer }
  if booking.pieces.any(carton => @ledger.is_booked(carton)) { fail Refusal.carton_taken }
  @make(:booked(booking))
}

pub fn Tracker.add_scan(edit self, scan: Scan, now: Moment) -> List<Change> {
  if @ledger.history.has(scan) { return [] }
  if scan.at > now + max_clock_error { fail Refusal.in_the_future }
  @make(:scanned(scan))
}

pub fn Tracker.mark_sent(edit self, receipt: Receipt) -> List<Change> { @make(:sent(receipt)) }

// Call this after the saved changes have been applied, since a queue may now be larger.
pub fn Tracker.resume(edit self) -> List<Change> { @fill_queues(@outboxes.keys()) }

pub fn Tracker.next_message(self, to: Recipient) -> Message? {
  (try @outboxes.get(to)).queue.first()
}

pub fn Tracker.last_sent(self, to: Recipient) -> Moment? { (try @outboxes.get(to)).last_sent }

// The customers who are owed messages, but are no longer in the config.
pub fn Tracker.stranded(self) -> List<Recipient> {
  @outboxes.keys().filter(to => not @is_configured(to) and @is_owed_news(to))
}

fn Tracker.is_owed_news(self, to: Recipient) -> Bool {
  @next_message(to) is not none
    or @outboxes[to].line.any(shipment => @next_news(shipment, to) is not none)
}

fn Tracker.is_configured(self, to: Recipient) -> Bool {
  @outboxes.get(to) is some(outbox) and outbox.capacity > 0
}

fn Tracker.make(edit self, change: Change) -> List<Change> {
  concerned = @apply(change)
  var changes: List<Change> = [change]
  changes += @fill_queues(concerned)
  changes
}

// A shipment goes to the back of the line after each message, so a busy one can't starve the rest.
fn Tracker.fill_queues(edit self, recipients: [Recipient]) -> List<Change> {
  claim before Outbox.push(target, _) { target.queue.size < target.capacity }

  var changes = List<Change>()
  for to in recipients {
    while @outboxes[to].next_in_line() is some(shipment) {
      news = @next_news(shipment, to) else continue
      message = Message { to, id: @outboxes[to].last_id + 1, shipment, news: format.Flat(news) }
      change = Change.queued(message)
      _ = @apply(change)
      changes.push(change)
    }
  }

  changes
}

fn Tracker.next_news(self, shipment: Str, to: Recipient) -> News? {
  match to {
    :customer(_) => @ledger.shipments[shipment].next_update()
    :dispatchers => @ledger.shipments[shipment].next_alert()
  }
}

// Returns the recipients whose queues may now need filling. It doesn't fill them, so that replaying
// the saved changes gives the same messages even if the queues' sizes have changed.
pub fn Tracker.apply(edit self, change: Change) -> List<Recipient> {
  match change {
    :booked(booking) => {
      @ledger.book(booking)
      @join_lines([booking.shipment])
    }
    :scanned(scan) => @join_lines(@ledger.add_scan(scan))
    :queued(message) => {
      @ledger.mark_told(message.shipment, message.news.value)
      @outboxes[message.to].push(message)
      @outboxes[message.to].join_line(message.shipment)
      [message.to]
    }
    :sent(receipt) => {
      @outboxes[receipt.to].mark_sent(receipt.id, receipt.at)
      [receipt.to]
    }
  }
}

// Returns the recipients whose lines the shipments have joined.
fn Tracker.join_lines(edit self, affected: [Text]) -> List<Recipient> {
  var concerned = Set<Recipient>()
  for shipment in affected {
    for to in [Recipient.customer(@ledger.shipments[shipment].customer), Recipient.dispatchers] {
      // A customer who has left the config has no room, so their shipments stay in line.
      @outboxes.get_or_insert(to, Outbox.new(0)).join_line(shipment)
      concerned.add(to)
    }
  }

  concerned.keys()
}
