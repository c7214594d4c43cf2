import ./bookings { Booking }
import ./shorthand { midnight, news_text, scan, unit }

const acme = Recipient.customer("acme")
const bolt = Recipient.customer("bolt")

// Acme, bolt and the dispatchers each get a queue of that size.
pub fn with_capacity(queue_size: Size, acme_locations: Bool = true) -> Tracker {
  Tracker.new(Map.of_pairs([
    (acme, Preferences { queue_size, wants_locations: acme_locations }),
    (bolt, Preferences { queue_size }),
    (Recipient.dispatchers, Preferences { queue_size }),
  ]))
}

fn booking(shipment: Str, customer: Str, labels: [Str], revision: Int = 1) -> Booking {
  Booking { shipment, customer, pieces: labels.map(label => "{unit(label)}"), revision }
}

fn Tracker.accept(edit self, given: Booking) -> List<Change> {
  outcome = @book(given)
  expect outcome.refusal is none
  outcome.changes
}

fn Tracker.see(edit self, texts: [Str]) {
  for text in texts { _ = @add_scan(scan(text), midnight()) }
}

// Sends all that the recipient is owed.
fn Tracker.drain(edit self, to: Recipient) -> List<Text> {
  var sent = List<Text>()
  while @next_message(to) is some(message) {
    sent.push("{message.shipment} {news_text(message.news.value)}")
    _ = @mark_sent(Receipt { to, id: message.id, at: midnight() })
  }

  sent
}

test "a full queue skips only its own customer's intermediate locations" {
  var tracker = with_capacity(4)
  for number in 1..=3 {
    _ = tracker.accept(booking("S{number}", "acme", ["C{number}"]))
  }

  _ = tracker.accept(booking("S4", "bolt", ["C4"]))
  tracker.see(["1 C1 load T1", "1 C2 load T1", "1 C3 load T1", "1 C4 load T1"])
  tracker.see(["2 T1 depart Reno", "3 T1 arrive Elko", "4 C2 damage wet", "5 T1 depart Elko"])
  tracker.see(["6 C3 deliver Shop"])

  expect tracker.drain(bolt) == [
    "S4 location: 2 T1 depart Reno (C4)",
    "S4 location: 3 T1 arrive Elko (C4)",
    "S4 location: 5 T1 depart Elko (C4)",
  ]
  expect tracker.drain(acme) == [
    "S1 location: 2 T1 depart Reno (C1)",
    "S2 location: 2 T1 depart Reno (C2)",
    "S3 location: 2 T1 depart Reno (C3)",
    "S1 location: 3 T1 arrive Elko (C1)",
    "S2 damage: 4 C2 damage wet (C2)",
    "S3 delivered: 6 C3 deliver Shop (C3)",
    "S1 location: 5 T1 depart Elko (C1)",
    "S2 location: 5 T1 depart Elko (C2)",
  ]
}

test "a booking that comes after its scans catches up by a correction" {
  var tracker = with_capacity(9)
  tracker.see(["1 C1 load T1", "2 T1 depart Reno"])
  _ = tracker.accept(booking("S1", "acme", ["C1", "C2"]))
  expect tracker.drain(acme) == ["S1 correction: 2 T1 depart Reno (C1)"]
  expect tracker.drain(:dispatchers) == ["S1 separated: 2 T1 depart Reno (C1), never seen (C2)"]
}

test "a repeat changes nothing" {
  var tracker = with_capacity(9)
  _ = tracker.accept(booking("S1", "acme", ["C1", "C2"]))
  tracker.see(["1 C1 damage wet"])
  expect tracker.accept(booking("S1", "acme", ["C2", "C1"])).is_empty()
  expect tracker.add_scan(scan("1 C1 damage wet"), midnight()).is_empty()
}

test "a booking that conflicts, or a scan from the future, is refused" {
  var tracker = with_capacity(9)
  _ = tracker.accept(booking("S1", "acme", ["C1"]))
  expect tracker.book(booking("S1", "bolt", ["C1"])).refusal == :booked_otherwise
  expect tracker.book(booking("S1", "acme", ["C1", "C2"])).refusal == :booked_otherwise
  expect tracker.book(booking("S2", "bolt", ["C2", "C1"])).refusal == :carton_taken
  expect tracker.book(booking("S2", "nobody", ["C2"])).refusal == :unknown_customer
  expect tracker.add_scan(scan("61 C1 arrive Ely"), midnight()) fails :in_the_future

  tracker.see(["60 C1 arrive Elko", "60 C2 arrive Elko"])
  expect tracker.drain(acme) == ["S1 location: 60 C1 arrive Elko (C1)"]
  expect tracker.drain(bolt).is_empty()
}

test "a saved message that's addressed to the wrong recipient can't be queued" {
  var tracker = with_capacity(9)
  _ = tracker.accept(booking("S1", "acme", ["C1"]))
  tracker.see(["1 C1 damage wet"])
  message = try tracker.next_message(acme)
  expect tracker.may_queue(message)
  expect not tracker.may_queue(Message { ..message, to: each(bolt, Recipient.dispatchers) })
}

test "when a queue is made smaller, its messages stay and it drains to the new size" {
  var first = with_capacity(3)
  var saved = first.accept(booking("S1", "acme", ["C1"]))
  for minute in 1..=4 {
    saved += first.add_scan(scan("{minute} C1 damage wet"), midnight())
  }

  var tracker = with_capacity(1), sizes = List<Int>()
  for change in saved { _ = tracker.apply(change) }
  _ = tracker.resume()
  while tracker.next_message(acme) is some(message) {
    sizes.push(tracker.outboxes[acme].queue.size)
    _ = tracker.mark_sent(Receipt { to: acme, id: message.id, at: midnight() })
  }

  expect sizes == [3, 2, 1, 1]
}

test "a booking for another customer is refused, whatever its revision" {
  var tracker = with_capacity(9)
  labels: List<Str> = each(["C1"], [])
  _ = tracker.accept(booking("S1", "acme", labels, revision: 3))
  expect tracker.book(booking("S1", "bolt", labels, revision: each(2..=4))).refusal
    == :booked_otherwise
}

test "once a customer has left the config, only a higher revision is refused for that" {
  var tracker = Tracker.new(Map.of_pairs([(Recipient.dispatchers, Preferences { queue_size: 9 })]))
  _ = tracker.apply(:booked(booking("S1", "acme", ["C1"], revision: 2)))
  expect tracker.accept(booking("S1", "acme", ["C1"], revision: each(1, 2))).is_empty()
  expect tracker.book(booking("S1", "acme", [], revision: 3)).refusal == :unknown_customer
}

test "dropping the carton that was never handed over reunites the shipment" {
  var tracker = with_capacity(9)
  _ = tracker.accept(booking("S1", "acme", ["C1", "C2"]))
  tracker.see(["1 C1 arrive Reno"])
  _ = tracker.accept(booking("S1", "acme", ["C1"], revision: 2))
  expect tracker.drain(:dispatchers) == [
    "S1 separated: 1 C1 arrive Reno (C1), never seen (C2)",
    "S1 reunited: 1 C1 arrive Reno (C1)",
  ]
  expect tracker.drain(acme) == ["S1 location: 1 C1 arrive Reno (C1)"]
}

test "a void may name a pallet or a trailer that no scan has" {
  var tracker = with_capacity(9)
  wrong = each("3 T1 depart Reno", "3 P1 deliver Shop")
  _ = tracker.void(scan(wrong))
  _ = tracker.accept(booking("S1", "acme", ["C1"]))
  tracker.see(["1 C1 load P1", "2 P1 load T1", wrong, "4 T1 arrive Elko"])
  expect tracker.drain(acme) == ["S1 location: 4 T1 arrive Elko (C1)"]
}

test "locations that are off take no room in the queue, and others still get theirs" {
  var tracker = with_capacity(1, acme_locations: false)
  _ = tracker.accept(booking("S1", "acme", ["C1", "C2"]))
  _ = tracker.accept(booking("S2", "bolt", ["C3"]))
  tracker.see(["1 C1 load T1", "1 C3 load T1", "2 T1 depart Reno"])
  expect tracker.next_message(acme) is none

  tracker.see(["3 C1 damage wet", "4 C1 deliver Shop", "5 C1 damage torn"])
  expect tracker.next_message(acme)?.id == 1
  expect tracker.drain(acme) == [
    "S1 damage: 3 C1 damage wet (C1)",
    "S1 partly_delivered: 4 C1 deliver Shop (C1)",
    "S1 damage: 5 C1 damage torn (C1)",
  ]
  expect tracker.drain(bolt) == ["S2 location: 2 T1 depart Reno (C3)"]
  expect tracker.drain(:dispatchers) == ["S1 separated: 2 T1 depart Reno (C1), never seen (C2)"]
}

test "a first booking isn't a revision, whatever its number" {
  var tracker = with_capacity(9)
  for _ in 0..2 {
    _ = tracker.accept(booking("S1", "acme", ["C1"], revision: 3))
  }

  expect not tracker.ledger.shipments["S1"].is_revised
  _ = tracker.accept(booking("S1", "acme", ["C1"], revision: 4))
  expect tracker.ledger.shipments["S1"].is_revised
}

// If each scan read the journey so far, this would run far past its time limit.
test "a scan costs no more for the length of the journey, whatever that holds" {
  var tracker = with_capacity(9, acme_locations: each(true, false))
  (is_partly_late, is_damaged) = (each(false, true), each(false, true))
  _ = tracker.accept(booking("S1", "acme", ["C1", "C2"]))
  tracker.see(["-200000 C1 load T1", "-200000 C2 load T1"])
  for minute in -150_000..0 by 3 {
    var stop: List<Text> = ["{minute} T1 depart Reno", "{minute + 1} T1 arrive Elko"]
    if is_partly_late { stop.reverse() }
    if is_damaged { stop.push("{minute + 2} T1 damage wet") }
    for text in stop { _ = tracker.add_scan(scan(text), midnight()) }
    _ = tracker.drain(acme)
  }

  tracker.see(["0 T1 deliver Shop"])
  expect tracker.drain(acme) == ["S1 delivered: 0 T1 deliver Shop (C1 C2)"]
}

// The delivery is true when it's told. The last scan but one disproves it, and no correction is
// saved.
test "only an older version's false delivery has hidden the movements after it" {
  var first = with_capacity(9), is_older = each(true, false)
  var saved = if is_older { [] } else { first.resume() }
  saved += first.accept(booking("S1", "acme", ["C1"]))
  for text in ["1 P1 load T1", "3 C1 load P1", "4 T1 deliver Wells"] {
    saved += first.add_scan(scan(text), midnight())
  }

  for text in ["2 T1 deliver Elko", "5 P1 depart Elko"] { saved.push(:scanned(scan(text))) }

  var tracker = with_capacity(9)
  for change in saved { _ = tracker.apply(change) }
  _ = tracker.resume()
  expected: List<Text> = if is_older {
    ["S1 correction: not 4 T1 deliver Wells (C1), 5 P1 depart Elko (C1)"]
  } else {
    ["S1 correction: not 4 T1 deliver Wells (C1)", "S1 location: 5 P1 depart Elko (C1)"]
  }

  expect tracker.drain(acme)[1..] == expected
}
