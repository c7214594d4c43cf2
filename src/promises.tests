// Tests the rules in NOTES.md from the side of those who get the messages. Scans come in any order,
// bookings come late, queues are tiny, and the tracker restarts with other settings.
import random
import ./bookings { Booking }
import ./shorthand { midnight, scan, unit }
import ./messages { Message, Preferences, Recipient, Update }
import ./model { Event }
import ./scans { Scan }
import ./tracker { BookingOutcome, Change, Receipt, Tracker }

const recipients: List<Recipient> = [:customer("acme"), :customer("bolt"), :dispatchers]

// One shipment, and what someone who has read its messages believes about it.
type Reader {
  shipment: Text,
  customer: Text,
  labels: List<Text>,
  revision: Int = 1,
  wants_locations: Bool = true,
  facts: Set<(Text, Scan)> = Set(),
  is_delivered: Bool = false,
  is_separated: Bool = false,
}

fn Reader.booking(self) -> Booking {
  Booking {
    shipment: @shipment,
    customer: @customer,
    pieces: @labels.map(label => "{unit(label)}"),
    revision: @revision,
  }
}

fn Reader.truth(self, events: [Event]) -> Set<(Text, Scan)> {
  Set.of(@labels.flat_map(label => model.journey(events, label).map(event => fact(label, event))))
}

fn fact(label: Str, event: Event) -> (Text, Scan) { (unit(label), scan(event.text())) }

fn Reader.is_truly_delivered(self, events: [Event]) -> Bool {
  not @labels.is_empty() and @labels.all(label => model.delivery(events, label) is not none)
}

fn Reader.has_heard_every_delivery(self) -> Bool {
  not @labels.is_empty()
    and @labels.all(
      label => @facts.any(((carton, told)) => carton == unit(label) and told.is_delivery())
    )
}

fn Reader.is_truly_separated(self, events: [Event]) -> Bool {
  @labels.any(a => @labels.any(b => model.are_apart(events, a, b)))
}

fn Reader.learn(edit self, update: Update, events: [Event]) {
  expect @wants_locations or not update.scan.is_movement()
  for carton in update.pieces {
    expect @truth(events).has((carton, update.scan))
    is_new = @facts.add((carton, update.scan))
    expect is_new
  }
}

// Each message has to be true of the events that had come in when it was queued.
fn Reader.read(edit self, message: Message, events: [Event]) {
  is_alert = message.news.value is :separated(_) | :reunited(_)
  expect message.to == if is_alert { :dispatchers } else { :customer(@customer) }
  match message.news.value {
    :location(update) | :damage(update) | :partly_delivered(update) => @learn(update, events)
    :delivered(update) => {
      @learn(update, events)
      expect @is_truly_delivered(events) and not @is_delivered
      @is_delivered = true
    }
    :correction(correction) => {
      for update in correction.withdrawn {
        for carton in update.pieces {
          was_believed = @facts.swap_remove((carton, update.scan))
          expect was_believed and not @truth(events).has((carton, update.scan))
        }
      }

      for update in correction.added { @learn(update, events) }
      expect not correction.is_delivered
        or ((@is_delivered or @revision > 1) and @is_truly_delivered(events))
      expect correction.withdrawn.size + correction.added.size > 0
        or (@revision > 1 and correction.is_delivered != @is_delivered)
      @is_delivered = correction.is_delivered
    }
    :separated(alert) | :reunited(alert) => {
      named = alert.last_seen.flat_map(update => update.pieces) + alert.never_seen
      expect named.sorted() == @booking().pieces.sorted()
      @is_separated = not @is_separated
      expect @is_separated == (message.news.value is :separated(_))
      expect @is_separated == @is_truly_separated(events)
    }
  }

  expect is_alert or @is_delivered == @has_heard_every_delivery()
}

fn Reader.expect_up_to_date(self, events: [Event]) {
  expect @truth(events).has_all(@facts)
  expect @is_delivered == @is_truly_delivered(events)
  expect @is_separated == @is_truly_separated(events)
  for label in @labels {
    journey = model.journey(events, label)
    latest = journey.last_where(event => event.verb != "damage")
    for event in journey {
      is_owed = event.verb is "damage" | "deliver" or (@wants_locations and latest == event)
      if is_owed { expect @facts.has(fact(label, event)) }
    }
  }
}

type Trial {
  tracker: Tracker = Tracker.new(Map()),
  capacity: Size = 0,
  events: List<Event> = [],
  voided: List<Event> = [],
  // The shipment's index, the revision and the sorted labels of each booking with a taken carton.
  refused: List<(Int, Int, List<Text>)> = [],
  saved: List<Change> = [],
  queue_sizes: Map<Recipient, Int> = Map(),
  readers: List<Reader>,
}

fn Trial.record(edit self, changes: [Change]) {
  for change in changes {
    @saved.push(change)
    if change is :sent(receipt) { @queue_sizes[receipt.to] -= 1 }
    :queued(message) = change else continue
    @queue_sizes.increment(message.to)
    expect @queue_sizes[message.to] <= @capacity
    for edit reader in @readers {
      if reader.shipment == message.shipment { reader.read(message, @events) }
    }
  }
}

fn Trial.restart(edit self, capacity: Size) {
  heads = recipients.map(to => @tracker.next_message(to))
  var preferences = Map.of(recipients, to => (to, Preferences { queue_size: capacity }))
  for reader in @readers {
    preferences[:customer(reader.customer)].wants_locations = reader.wants_locations
  }

  @tracker = Tracker.new(preferences)
  @capacity = capacity
  for change in @saved { _ = @tracker.apply(change) }
  expect recipients.map(to => @tracker.next_message(to)) == heads
  @record(@tracker.resume())
}

// Gives the tracker the booking, records what that changed, and returns the outcome.
fn Trial.submit(edit self, booking: Booking) -> BookingOutcome {
  outcome = @tracker.book(booking)
  @record(outcome.changes)
  outcome
}

fn Trial.book(edit self, index: Int) { expect @submit(@readers[index].booking()).refusal is none }

fn Trial.add(edit self, event: Event) {
  if not @voided.has(event) { @events.push(event) }
  @record(@tracker.add_scan(scan(event.text()), midnight()))
}

fn Trial.void(edit self, event: Event) {
  @voided.push(event)
  @events.retain(other => other != event)
  @record(@tracker.void(scan(event.text())))
}

// The shipment has to have been booked.
fn Trial.revise(edit self, index: Int, revision: Int, labels: List<Text>) {
  current = @readers[index]
  revised = Reader { ..current, revision, labels }
  is_taken = @readers.any(
    other => other.shipment != current.shipment and labels.any(label => other.labels.has(label))
  )
  if revision >= current.revision and @refused.has((index, revision, labels.sorted())) {
    expect @submit(revised.booking()).refusal == :barred
  } else if revision == current.revision and labels.sorted() != current.labels.sorted() {
    expect @submit(revised.booking()).refusal == :booked_otherwise
  } else if revision <= current.revision {
    expect @submit(revised.booking()) == BookingOutcome {}
  } else if is_taken {
    expect @submit(revised.booking()).refusal == :carton_taken
    @refused.push((index, revision, labels.sorted()))
  } else {
    @readers[index] = revised
    @book(index)
  }
}

fn Trial.send(edit self, to: Recipient) -> Bool {
  message = @tracker.next_message(to) else return false
  expect message.to == to
  @record(@tracker.mark_sent(Receipt { to, id: message.id, at: midnight() }))
  true
}

fn Trial.send_all(edit self) {
  for to in recipients {
    while @send(to) {}
  }
}

fn Trial.new(seed: u64, capacity: Size) -> Trial {
  var trial = Trial { readers: [Reader { shipment: "S1", customer: "acme", labels: ["C1", "C2"] }] }
  match seed % 3 {
    0 => trial.readers[0].labels.push("C3")
    1 => trial.readers.push(Reader { shipment: "S2", customer: "acme", labels: ["C3"] })
    else => trial.readers.push(Reader { shipment: "S2", customer: "bolt", labels: ["C3"] })
  }

  trial.restart(capacity)
  trial
}

test "through backlogs and restarts, everyone is told only the truth, and all of it that matters" {
  seed = u64(each(0..3000))
  var trial = Trial.new(seed, 1), rng = random.new(~seed)
  for event in model.random_events(seed) {
    trial.add(event)
    match rng.below(10) {
      0 => trial.restart(1 + rng.below(3))
      1..=2 => trial.book(rng.below(trial.readers.size))
      else => { _ = trial.send(recipients[rng.below(recipients.size)]) }
    }
  }

  for index in 0..trial.readers.size { trial.book(index) }
  trial.send_all()
  for reader in trial.readers { reader.expect_up_to_date(trial.events) }
}

test "while there's room, nothing is skipped or put off" {
  seed = u64(each(0..1000))
  var trial = Trial.new(seed, 1000)
  for index in 0..trial.readers.size { trial.book(index) }
  for event in model.random_events(seed) {
    trial.add(event)
    for reader in trial.readers {
      reader.expect_up_to_date(trial.events)
      expect reader.facts == reader.truth(trial.events)
    }
  }
}

type Line = scan(Event) | void(Event) | revise(index: Int, revision: Int, labels: List<Text>)

fn Trial.give(edit self, line: Line) {
  match line {
    :scan(event) => @add(event)
    :void(event) => @void(event)
    :revise(index, revision, labels) => @revise(index, revision, labels)
  }
}

// Returns scans, voids of some of them and revisions, all in no order.
fn random_lines(edit rng: random.Rng, seed: u64, shipment_count: Size) -> List<Line> {
  var lines = List<Line>()
  for event in model.random_events(seed) {
    lines.push(:scan(event))
    if rng.below(4) == 0 { lines.push(:void(event)) }
  }

  rng.shuffle(edit lines)
  for position in reverse 0..lines.size {
    if rng.below(4) > 0 { continue }
    var labels = copy model.cartons
    rng.shuffle(edit labels)
    labels.truncate(rng.below(4))

    // The revisions mostly rise, so that many take effect.
    lines.insert(
      position,
      :revise(rng.below(shipment_count), 2 + position / 3 + rng.below(3), labels),
    )
  }

  lines
}

test "what's taken back leaves nothing standing, even when all the lines are given again" {
  seed = u64(each(0..2000))
  var trial = Trial.new(seed, 1), rng = random.new(~seed)
  for index in 0..trial.readers.size { trial.book(index) }
  var lines = random_lines(edit rng, seed, trial.readers.size)
  for _ in 0..2 {
    for line in lines {
      trial.give(line)
      if rng.below(10) == 0 { trial.restart(1 + rng.below(3)) }
      for _ in 0..rng.below(3) { _ = trial.send(recipients[rng.below(recipients.size)]) }
    }

    trial.send_all()
    for reader in trial.readers { reader.expect_up_to_date(trial.events) }
    rng.shuffle(edit lines)
  }
}

fn Trial.restart_with_acme(edit self, wants_locations: Bool, capacity: Size) {
  for edit reader in @readers {
    if reader.customer == "acme" { reader.wants_locations = wants_locations }
  }

  @restart(capacity)
}

// Gives the trial random lines, and restarts it now and then. Each start takes the next of acme's
// choices. The lines, the restarts and the turns to send depend only on the seed.
fn trial_with_choices(seed: u64, choices: [Bool]) -> Trial {
  var trial = Trial.new(seed, 1), rng = random.new(~seed), starts = 0
  trial.restart_with_acme(choices[0], 1)
  for index in 0..trial.readers.size { trial.book(index) }
  for line in random_lines(edit rng, seed, trial.readers.size) {
    trial.give(line)
    if rng.below(8) == 0 {
      starts += 1
      trial.restart_with_acme(choices[starts % choices.size], 1 + rng.below(3))
    }

    for _ in 0..rng.below(3) { _ = trial.send(recipients[rng.below(recipients.size)]) }
  }

  trial.send_all()
  trial
}

test "with locations off, no delivery or damage is missed, and turning them on catches up" {
  choices: List<Bool> = each([false], [true, false])
  var trial = trial_with_choices(u64(each(0..1000)), choices)
  for reader in trial.readers { reader.expect_up_to_date(trial.events) }

  trial.restart_with_acme(wants_locations: true, capacity: 1)
  trial.send_all()
  for reader in trial.readers { reader.expect_up_to_date(trial.events) }
}

fn Trial.messages_to(self, to: Recipient) -> List<Message> {
  @saved.filter_map(change => if change is :queued(message) and message.to == to {
    message
  } else {
    none
  })
}

test "one customer's choice changes nothing that anyone else is told" {
  seed = u64(each(0..500))
  choices: List<Bool> = each([false], [true, false])
  (usual, changed) = (trial_with_choices(seed, [true]), trial_with_choices(seed, choices))
  for to in [Recipient.customer("bolt"), Recipient.dispatchers] {
    expect changed.messages_to(to) == usual.messages_to(to)
  }
}

// Leaving scans out of what was saved stands in for an older version that read them otherwise.
test "whatever the saved messages got wrong is put right at the next start" {
  seed = u64(each(0..1000))
  var trial = trial_with_choices(seed, [true, false]), rng = random.new(seed + 1)
  trial.events.retain(_ => rng.below(4) > 0)
  kept = Set.of(trial.events.map(event => scan(event.text())))
  trial.saved.retain(change => change is not :scanned(given) or kept.has(given))
  for _ in 0..2 {
    trial.restart_with_acme(wants_locations: true, capacity: 1)
    trial.send_all()
    for reader in trial.readers { reader.expect_up_to_date(trial.events) }
  }
}
