// Tests the rules in NOTES.md from the side of those who get the messages. Scans come in any order,
// bookings come late, queues are tiny, and the tracker restarts with other sizes of queue.
import random
import ./examples { midnight, scan, unit }
import ./messages { Message, Recipient, Update }
import ./model { Event }
import ./scans { Scan }
import ./shipments { Booking }
import ./tracker { Change, Receipt, Tracker }

const recipients: List<Recipient> = [:customer("acme"), :customer("bolt"), :dispatchers]

// One shipment, and what someone who has read its messages believes about it.
type Reader {
  shipment: Text,
  customer: Text,
  labels: List<Text>,
  revision: Int = 1,
  facts: Set<(Text, Scan)> = Set(),
  is_delivered: Bool = false,
  is_separated: Bool = false,
}

fn Reader.booking(self) -> Booking {
  Booking {
    shipment: @shipment,
    customer: @customer,
    pieces: @labels.map(label => "{unit(label)}"),
    revision: @revision,
  }
}

fn Reader.truth(self, events: [Event]) -> Set<(Text, Scan)> {
  Set.of(@labels.flat_map(label => model.journey(events, label).map(event => fact(label, event))))
}

fn fact(label: Str, event: Event) -> (Text, Scan) { (unit(label), scan(event.text())) }

fn Reader.is_truly_delivered(self, events: [Event]) -> Bool {
  not @labels.is_empty() and @labels.all(label => model.delivery(events, label) is not none)
}

fn Reader.has_heard_every_delivery(self) -> Bool {
  not @labels.is_empty()
    and @labels.all(
      label => @facts.any(((carton, told)) => carton == unit(label) and told.is_delivery())
    )
}

fn Reader.is_truly_separated(self, events: [Event]) -> Bool {
  @labels.any(a => @labels.any(b => model.are_apart(events, a, b)))
}

fn Reader.learn(edit self, update: Update, events: [Event]) {
  for carton in update.pieces {
    expect @truth(events).has((carton, update.scan))
    is_new = @facts.add((carton, update.scan))
    expect is_new
  }
}

// Each message has to be true of the events that had come in when it was queued.
fn Reader.read(edit self, message: Message, events: [Event]) {
  is_alert = message.news.value is :separated(_) | :reunited(_)
  expect message.to == if is_alert { :dispatchers } else { :customer(@customer) }
  match message.news.value {
    :location(update) | :damage(update) | :partly_delivered(update) => @learn(update, events)
    :delivered(update) => {
      @learn(update, events)
      expect @is_truly_delivered(events) and not @is_delivered
      @is_delivered = true
    }
    :correction(correction) => {
      for update in correction.withdrawn {
        for carton in update.pieces {
          was_believed = @facts.swap_remove((carton, update.scan))
          expect was_believed and not @truth(events).has((carton, update.scan))
        }
      }

      for update in correction.added { @learn(update, events) }
      expect not correction.is_delivered
        or ((@is_delivered or @revision > 1) and @is_truly_delivered(events))
      expect correction.withdrawn.size + correction.added.size > 0
        or correction.is_delivered != @is_delivered
      @is_delivered = correction.is_delivered
    }
    :separated(alert) | :reunited(alert) => {
      named = alert.last_seen.flat_map(update => update.pieces) + alert.never_seen
      expect named.sorted() == @booking().pieces.sorted()
      @is_separated = not @is_separated
      expect @is_separated == (message.news.value is :separated(_))
      expect @is_separated == @is_truly_separated(events)
    }
  }

  expect is_alert or @is_delivered == @has_heard_every_delivery()
}

fn Reader.expect_up_to_date(self, events: [Event]) {
  expect @truth(events).has_all(@facts)
  expect @is_delivered == @is_truly_delivered(events)
  expect @is_separated == @is_truly_separated(events)
  for label in @labels {
    journey = model.journey(events, label)
    latest = journey.last_where(event => event.verb != "damage")
    for event in journey {
      if event.verb == "damage" or latest == event { expect @facts.has(fact(label, event)) }
    }
  }
}

type Trial {
  tracker: Tracker = Tracker.new([]),
  capacity: Size = 0,
  events: List<Event> = [],
  voided: List<Event> = [],
  saved: List<Change> = [],
  queue_sizes: Map<Recipient, Int> = Map(),
  readers: List<Reader>,
}

fn Trial.record(edit self, changes: [Change]) {
  for change in changes {
    @saved.push(change)
    if change is :sent(receipt) { @queue_sizes[receipt.to] -= 1 }
    :queued(message) = change else continue
    @queue_sizes.increment(message.to)
    expect @queue_sizes[message.to] <= @capacity
    for edit reader in @readers {
      if reader.shipment == message.shipment { reader.read(message, @events) }
    }
  }
}

fn Trial.restart(edit self, capacity: Size) {
  heads = recipients.map(to => @tracker.next_message(to))
  (@tracker, @capacity) = (Tracker.new(recipients.map(to => (to, capacity))), capacity)
  for change in @saved { _ = @tracker.apply(change) }
  expect recipients.map(to => @tracker.next_message(to)) == heads
  @record(@tracker.resume())
}

fn Trial.book(edit self, index: Int) { @record(@tracker.book(@readers[index].booking())) }

fn Trial.add(edit self, event: Event) {
  if not @voided.has(event) { @events.push(event) }
  @record(@tracker.add_scan(scan(event.text()), midnight()))
}

fn Trial.void(edit self, event: Event) {
  @voided.push(event)
  @events.retain(other => other != event)
  @record(@tracker.void(scan(event.text())))
}

// The shipment has to have been booked.
fn Trial.revise(edit self, index: Int, revision: Int, labels: List<Text>) {
  current = @readers[index]
  revised = Reader { ..current, revision, labels }
  is_taken = @readers.any(
    other => other.shipment != current.shipment and labels.any(label => other.labels.has(label))
  )
  if revision == current.revision and labels.sorted() != current.labels.sorted() {
    expect @tracker.book(revised.booking()) fails :booked_otherwise
  } else if revision <= current.revision {
    expect @tracker.book(revised.booking()).is_empty()
  } else if is_taken {
    expect @tracker.book(revised.booking()) fails :carton_taken
  } else {
    @readers[index] = revised
    @book(index)
  }
}

fn Trial.send(edit self, to: Recipient) -> Bool {
  message = @tracker.next_message(to) else return false
  expect message.to == to
  @record(@tracker.mark_sent(Receipt { to, id: message.id, at: midnight() }))
  true
}

fn Trial.new(seed: u64, capacity: Size) -> Trial {
  var trial = Trial { readers: [Reader { shipment: "S1", customer: "acme", labels: ["C1", "C2"] }] }
  match seed % 3 {
    0 => trial.readers[0].labels.push("C3")
    1 => trial.readers.push(Reader { shipment: "S2", customer: "acme", labels: ["C3"] })
    else => trial.readers.push(Reader { shipment: "S2", customer: "bolt", labels: ["C3"] })
  }

  trial.restart(capacity)
  trial
}

test "through backlogs and restarts, everyone is told only the truth, and all of it that matters" {
  seed = u64(each(0..3000))
  var trial = Trial.new(seed, 1), rng = random.new(~seed)
  for event in model.random_events(seed) {
    trial.add(event)
    match rng.below(10) {
      0 => trial.restart(1 + rng.below(3))
      1..=2 => trial.book(rng.below(trial.readers.size))
      else => { _ = trial.send(recipients[rng.below(recipients.size)]) }
    }
  }

  for index in 0..trial.readers.size { trial.book(index) }
  for to in recipients {
    while trial.send(to) {}
  }

  for reader in trial.readers { reader.expect_up_to_date(trial.events) }
}

test "while there's room, nothing is skipped or put off" {
  seed = u64(each(0..1000))
  var trial = Trial.new(seed, 1000)
  for index in 0..trial.readers.size { trial.book(index) }
  for event in model.random_events(seed) {
    trial.add(event)
    for reader in trial.readers {
      reader.expect_up_to_date(trial.events)
      expect reader.facts == reader.truth(trial.events)
    }
  }
}

type Line = scan(Event) | void(Event) | revise(index: Int, revision: Int, labels: List<Text>)

// Returns scans, voids of some of them and revisions, all in no order.
fn random_lines(edit rng: random.Rng, seed: u64, shipment_count: Size) -> List<Line> {
  var lines = List<Line>()
  for event in model.random_events(seed) {
    lines.push(:scan(event))
    if rng.below(4) == 0 { lines.push(:void(event)) }
  }

  rng.shuffle(edit lines)
  for position in reverse 0..lines.size {
    if rng.below(4) > 0 { continue }
    var labels = copy model.cartons
    rng.shuffle(edit labels)
    labels.truncate(rng.below(4))

    // The revisions mostly rise, so that many take effect.
    lines.insert(
      position,
      :revise(rng.below(shipment_count), 2 + position / 3 + rng.below(3), labels),
    )
  }

  lines
}

test "what's taken back leaves nothing standing, even when all the lines are given again" {
  seed = u64(each(0..2000))
  var trial = Trial.new(seed, 1), rng = random.new(~seed)
  for index in 0..trial.readers.size { trial.book(index) }
  var lines = random_lines(edit rng, seed, trial.readers.size)
  for _ in 0..2 {
    for line in lines {
      match line {
        :scan(event) => trial.add(event)
        :void(event) => trial.void(event)
        :revise(index, revision, labels) => trial.revise(index, revision, labels)
      }

      if rng.below(10) == 0 { trial.restart(1 + rng.below(3)) }
      for _ in 0..rng.below(3) { _ = trial.send(recipients[rng.below(recipients.size)]) }
    }

    for to in recipients {
      while trial.send(to) {}
    }

    for reader in trial.readers { reader.expect_up_to_date(trial.events) }
    rng.shuffle(edit lines)
  }
}
