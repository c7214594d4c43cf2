import ./shorthand { scan, unit }
import ./model { Event }

fn history_of(texts: [Text]) -> History {
  var history = History.new()
  for text in texts { history.add(scan(text)) }
  history
}

fn History.journey(self, label: Str) -> List<Scan> { @rest_of_journey(unit(label), none) }

// Trip n takes the minutes from 10n on. It has one carton on the pallet, and one loose.
fn trip(number: Int, delivered: Str) -> List<Text> {
  (start, stacked, loose) = (10 * number, "C{number}a", "C{number}b")
  [
    "{start} {stacked} load P1",
    "{start + 1} P1 load T1",
    "{start + 2} {loose} load T1",
    "{start + 3} T1 depart Reno",
    "{start + 4} P1 damage wet",
    "{start + 5} T1 arrive Shop",
    "{start + 6} {delivered} deliver Shop",
    "{start + 7} {loose} deliver Shop",
    "{start + 8} P1 unload",
  ]
}

// Whether the scan, or its void, only visits the cartons of that trip and the next.
fn History.stays_near_trip(self, number: Int, cause: Scan) -> Bool {
  nearby = [number, number + 1].flat_map(near => ["carton:C{near}a", "carton:C{near}b"])
  Set.of(nearby).has_all(@cartons_affected_by(cause))
}

fn History.journeys(self) -> List<List<Scan>> { model.cartons.map(carton => @journey(carton)) }

// Expects the journeys that the model gives for these events. Any that differs from `before` has to
// be listed as affected by `cause`.
fn History.expect_journeys(self, events: [Event], before: [List<Scan>], cause: Scan) {
  affected = @cartons_affected_by(cause)
  for position, carton in model.cartons {
    journey = @journey(carton)
    expect journey == model.journey(events, carton).map(event => scan(event.text()))
    expect journey == before[position] or affected.has(unit(carton))
  }
}

fn History.contents_of(self, name: Str) -> Contents {
  @units.get(name)?.contents else Contents.new()
}

// Stays that end with the same scan may be listed in any order.
fn History.expect_index_of(self, other: History) {
  for name in @units.keys() + other.units.keys() {
    (actual, expected) = (@contents_of(name), other.contents_of(name))
    expect actual.aboard == expected.aboard and actual.exits.size == expected.exits.size
    expect Set.of(actual.exits) == Set.of(expected.exits)
  }
}

test "a carton inherits only the movements made while it was inside" {
  history = history_of([
    "1 P1 load T1", "2 T1 arrive Reno", "3 C1 load P1", "4 T1 depart Reno", "5 T1 arrive Elko",
    "5 P1 unload", "6 T1 depart Elko",
  ])
  expect history.journey("C1") == [scan("4 T1 depart Reno"), scan("5 T1 arrive Elko")]
}

test "loading a pallet takes it off the trailer that it was on" {
  history = history_of([
    "1 C1 load P1", "2 P1 load T1", "3 P1 load T2", "4 T1 depart Reno", "5 T2 depart Reno",
  ])
  expect history.journey("C1") == [scan("5 T2 depart Reno")]
}

test "a delivered carton doesn't go on with its pallet, but may be found damaged" {
  history = history_of([
    "1 C1 load P1", "2 P1 deliver Shop", "3 P1 load T1", "4 T1 depart Shop", "5 P1 damage split",
    "6 C1 damage wet",
  ])
  expect history.journey("C1") == [scan("2 P1 deliver Shop"), scan("6 C1 damage wet")]
}

test "a delivery at the earliest time that can be read is final too" {
  delivery =
    Frozen.of(Reading { ..scan("0 C1 deliver Shop").value, at: Moment.epoch() - 200_000_000h })
  var history = history_of(["1 C1 arrive Reno", "2 C1 damage wet"])
  history.add(delivery)
  expect history.journey("C1") == [delivery, scan("2 C1 damage wet")]
}

test "a trailer's scan doesn't visit the cartons of earlier trips" {
  delivery = each("2 C1 deliver Shop", "2 P1 deliver Shop", "2 T1 deliver Shop")
  history = history_of([
    "1 C1 load P1",
    "1 C2 load T1",
    "1 P1 load T1",
    delivery,
    "2 C2 unload",
    "3 C3 load P1",
    "3 P1 load T1",
    "4 T1 depart Shop",
  ])
  expect history.cartons_affected_by(scan("4 T1 depart Shop")).keys() == ["carton:C3"]
}

test "a late scan doesn't visit the cartons of later trips" {
  late = each("3 T1 depart Reno", "2 P1 load T1")
  history = history_of([
    "1 C1 load P1",
    "2 P1 load T1",
    "4 P1 deliver Shop",
    "5 C2 load P1",
    "6 P1 load T1",
    late,
  ])
  expect history.cartons_affected_by(scan(late)).keys() == ["carton:C1"]
}

test "a scan doesn't visit a carton that once seemed to be on its trip" {
  history = history_of([
    "9 T1 deliver Shop", "1 C1 load T1", "2 T1 deliver Shop", "3 C2 load T1", "4 T1 depart Reno",
  ])
  expect history.cartons_affected_by(scan("4 T1 depart Reno")).keys() == ["carton:C2"]
}

test "however late a scan is, it only visits the cartons of its own trip and the next" {
  delivered = each("P1", "T1")
  trips = List.filled_by(8, number => trip(number, delivered))
  (number, position) = (each(0..trips.size), each(0..trips[0].size))
  late = trips[number][position]
  var history = History.new()
  for texts in each(trips, trips.reversed()) {
    for text in texts.filter(text => text != late) { history.add(scan(text)) }
  }

  history.add(scan(late))
  expect history.stays_near_trip(number, scan(late))
}

test "whatever order the scans come in, the index is the same as if none had been late" {
  texts = model.random_events(u64(each(0..1000))).map(event => event.text())
  var arrivals = texts.map(text => scan(text)), shuffled = History.new(), punctual = History.new()
  for arrival in arrivals { shuffled.add(arrival) }
  arrivals.sort_with((a, b) => a.is_before(b))
  for arrival in arrivals { punctual.add(arrival) }
  shuffled.expect_index_of(punctual)
}

test "a pallet that turns out not to have been in a delivered trailer still has its cartons" {
  history = history_of([
    "1 C1 load P1", "1 P1 load T1", "3 T1 deliver Shop", "2 P1 unload", "4 P1 depart Reno",
  ])
  expect history.cartons_affected_by(scan("4 P1 depart Reno")).keys() == ["carton:C1"]
}

test "after each scan, the journeys match the model's, and any that changed is listed" {
  events = model.random_events(u64(each(0..3000)))
  var history = History.new()
  for index, event in events {
    before = history.journeys()
    history.add(scan(event.text()))
    history.expect_journeys(events[..index + 1], before, scan(event.text()))
  }
}

test "voiding a delivery lets the journey go on" {
  delivery = each("3 C1 deliver Elko", "3 P1 deliver Elko", "3 T1 deliver Elko")
  var history =
    history_of(["1 C1 load P1", "2 P1 load T1", delivery, "4 T1 depart Elko", "5 P1 deliver Ely"])
  history.void(scan(delivery))
  expect history.journey("C1") == [scan("4 T1 depart Elko"), scan("5 P1 deliver Ely")]
}

test "a delivered carton's only handling can be voided" {
  handling = each("1 C1 load P1", "1 C1 deliver Shop")
  var history = history_of([handling, "2 P1 deliver Shop", "3 C1 arrive Reno"])
  history.void(scan(handling))
  expect history.journey("C1") == [scan("3 C1 arrive Reno")]
}

test "however old its scan is, a void only visits the cartons of that trip and the next" {
  delivered = each("P1", "T1")
  trips = List.filled_by(8, number => trip(number, delivered))
  var history = History.new()
  for texts in trips {
    for text in texts { history.add(scan(text)) }
  }

  number = each(0..trips.size)
  wrong = scan(trips[number][each(0..trips[0].size)])
  history.void(wrong)
  expect history.stays_near_trip(number, wrong)
}

test "voiding the delivery of a unit that's never handled again visits no later trip" {
  carrier = each("T1", "P1")
  wrong = "2 {carrier} deliver Elko"
  var history = history_of([wrong])
  for number in 0..3 {
    history.add(scan("{10 * number} C{number} load {carrier}"))
    history.add(scan("{10 * number + 5} C{number} deliver Shop"))
  }

  history.void(scan(wrong))
  expect history.cartons_affected_by(scan(wrong)).keys() == ["carton:C0"]
}

test "after each void, the journeys and the index are as if the scan had never been given" {
  events = model.random_events(u64(each(0..1000)))
  var history = history_of(events.map(event => event.text())), left = copy events
  for event in events {
    before = history.journeys()
    history.void(scan(event.text()))
    left.retain(other => other != event)
    history.expect_journeys(left, before, scan(event.text()))
    history.expect_index_of(history_of(left.map(other => other.text())))
  }
}

test "a new scan only visits units that are or hold a carton that's still to be delivered" {
  events = model.random_events(u64(each(0..2000)))
  var history = history_of(events.map(event => event.text())), left = copy events
  for event in events[..events.size / each(4, 100)] {
    history.void(scan(event.text()))
    left.retain(other => other != event)
  }

  under_way = model.cartons.filter(carton => model.delivery(left, carton) is none)
  in_use =
    Set.of(under_way.flat_map(carton => model.nest(left, carton)).map(label => "{unit(label)}"))
  for label in ["T1", "T2", "P1", "P2"] {
    latest = scan("99 {label} depart Reno")
    history.add(latest)
    expect in_use.has_all(Set.of(history.units_in(unit(label), latest)))
  }
}

test "a pallet keeps its turn in the trailer's news, whichever pallets are emptied or filled" {
  history = history_of([
    "1 P1 load T1", "1 P2 load T1", "1 P3 load T1", "1 P4 load T1", "2 C4 load P4", "2 C3 load P3",
    "2 C2 load P2", "2 C1 load P1", "3 C4 deliver Shop", "4 T1 depart Shop",
  ])
  expect history.cartons_affected_by(scan("4 T1 depart Shop")).keys()
    == ["carton:C1", "carton:C2", "carton:C3"]
}
