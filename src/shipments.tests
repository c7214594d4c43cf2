import ./bookings { Booking, Cartons }
import ./shorthand { news_text, scan, unit }

// A shipment that begins with the cartons C1 and C2, with a history of its own.
type TwoCartons { history: History, shipment: Shipment, wants_locations: Bool = true }

fn TwoCartons.new() -> TwoCartons {
  booking = Booking { shipment: "S1", customer: "acme", pieces: ["carton:C1", "carton:C2"] }

  TwoCartons { history: History.new(), shipment: Shipment.new(booking, History.new()) }
}

fn TwoCartons.see(edit self, texts: [Str]) {
  for text in texts {
    @history.add(scan(text))
    for index in 0..2 { @shipment.retrace(index, @history, scan(text)) }
  }
}

// Adds the scans, and then returns all that the customer is told.
fn TwoCartons.updates(edit self, texts: [Str]) -> List<Text> {
  @see(texts)
  var told = List<Text>()
  while @shipment.next_update(@wants_locations) is some(news) {
    @shipment.mark_told(news)
    told.push(news_text(news))
  }

  told
}

fn TwoCartons.alert(edit self, texts: [Str]) -> Text? {
  @see(texts)
  news = try @shipment.next_alert()
  @shipment.mark_told(news)
  news_text(news)
}

fn TwoCartons.revise(edit self, labels: [Str]) {
  cartons: Cartons = labels.map(label => "{unit(label)}")
  revision = @shipment.revision + 1
  @shipment.revise(
    Booking { shipment: "S1", customer: "acme", pieces: cartons, revision },
    @history,
  )
}

test "a trailer's scan is one update, however many pieces are inside" {
  var pair = TwoCartons.new()
  expect pair.updates(["1 C1 load P1", "1 C2 load T1", "2 P1 load T1"]).is_empty()
  expect pair.updates(["3 T1 depart Reno"]) == ["location: 3 T1 depart Reno (C1 C2)"]
}

test "a shipment is delivered only with its last piece" {
  var pair = TwoCartons.new()
  expect pair.updates(["2 C2 deliver Shop"]) == ["partly_delivered: 2 C2 deliver Shop (C2)"]
  expect pair.updates(["3 C2 deliver Shop"]).is_empty()
  expect pair.updates(["1 C1 deliver Shop"]) == ["delivered: 1 C1 deliver Shop (C1)"]
}

test "a backlog keeps each delivery and damage report, in order" {
  var pair = TwoCartons.new()
  expect pair.updates([
    "1 C1 load T1", "1 C2 load T1", "2 T1 depart Reno", "3 C2 damage wet", "4 T1 arrive Shop",
    "5 C2 deliver Shop", "6 C1 deliver Shop",
  ])
    == [
      "damage: 3 C2 damage wet (C2)",
      "partly_delivered: 5 C2 deliver Shop (C2)",
      "delivered: 6 C1 deliver Shop (C1)",
    ]
}

test "a late loading scan gives a correction, and then the damage and delivery that it reveals" {
  var pair = TwoCartons.new()
  _ = pair.updates(["1 C1 load P1", "2 P1 depart Reno", "3 P1 damage wet", "4 P1 deliver Shop"])
  expect pair.updates(["1 C2 load P1"]) == [
    "correction: 2 P1 depart Reno (C2)",
    "damage: 3 P1 damage wet (C2)",
    "delivered: 4 P1 deliver Shop (C2)",
  ]
}

test "a correction says whether the shipment is still delivered" {
  var pair = TwoCartons.new()
  expect pair.updates(["1 C1 load P1", "1 C2 load P1", "5 P1 deliver Shop"])
    == ["delivered: 5 P1 deliver Shop (C1 C2)"]
  expect pair.updates(["2 P1 arrive Elko"])
    == ["correction: 2 P1 arrive Elko (C1 C2), still delivered"]
  expect pair.updates(["3 C2 load P2"]) == ["correction: not 5 P1 deliver Shop (C2)"]
}

test "pieces are separated when they leave on different trailers, until they reach one place" {
  var pair = TwoCartons.new()
  expect pair.alert(["1 C1 load T1", "1 C2 load T2"]) is none
  expect pair.alert(["2 T1 depart Reno"]) == "separated: 2 T1 depart Reno (C1), never seen (C2)"
  expect pair.alert(["3 T2 depart Reno"]) is none
  expect pair.alert(["4 T1 arrive Elko"]) is none
  expect pair.alert(["5 T2 arrive Elko"])
    == "reunited: 4 T1 arrive Elko (C1), 5 T2 arrive Elko (C2)"
}

test "a late loading scan can show that the pieces were together all along" {
  var pair = TwoCartons.new()
  expect pair.alert(["1 C1 load T1", "2 T1 depart Reno"]) is not none
  expect pair.alert(["1 C2 load T1"]) == "reunited: 2 T1 depart Reno (C1 C2)"
}

test "delivering one piece separates it only if the other goes on, or is delivered elsewhere" {
  var pair = TwoCartons.new()
  expect pair.alert(["1 C1 load T1", "1 C2 load T1", "2 T1 arrive Shop", "3 C1 deliver Shop"])
    is none
  next = each("4 C2 deliver Shop", "4 T1 depart Shop", "4 C2 deliver Mill")
  expect pair.alert([next])
    == if next == "4 C2 deliver Shop" {
      none
    } else {
      some("separated: 3 C1 deliver Shop (C1), {next} (C2)")
    }
}

test "a piece that's delivered in another town is apart from one that's still at the dock" {
  var pair = TwoCartons.new()
  expect pair.alert(["1 C1 load T1", "1 C2 load T1", "2 T1 arrive Reno", "3 C1 deliver Elko"])
    == "separated: 2 T1 arrive Reno (C2), 3 C1 deliver Elko (C1)"
}

test "a piece is reunited where the other was delivered, and not where that last arrived" {
  var pair = TwoCartons.new()
  expect pair.alert(["1 C1 arrive Reno", "2 C1 deliver Elko"]) is not none
  expect pair.alert(["3 C2 arrive Reno"]) is none
  expect pair.alert(["4 C2 arrive Elko"])
    == "reunited: 2 C1 deliver Elko (C1), 4 C2 arrive Elko (C2)"
}

test "a driver who scans no arrival can still deliver the pieces one by one" {
  var pair = TwoCartons.new()
  expect pair.alert(["1 C1 load T1", "1 C2 load T1", "2 T1 depart Reno", "3 C1 deliver Shop"])
    is none
  expect pair.alert(["4 C2 deliver Shop"]) is none
}

test "a correction withdraws all that was said of a dropped carton, and no more is said" {
  var pair = TwoCartons.new()
  _ = pair.updates(["1 C1 load T1", "1 C2 load T1", "2 C2 damage wet", "4 T1 depart Reno"])
  pair.see(["3 C1 unload", "3 C2 unload", "5 C2 damage torn"])
  pair.revise(["C1"])
  expect pair.updates([]) == ["correction: not 2 C2 damage wet (C2), not 4 T1 depart Reno (C1 C2)"]
}

test "a carton that's added back before its correction keeps just what's still true" {
  var pair = TwoCartons.new()
  _ = pair.updates(["1 C2 load T1", "2 C2 damage wet", "4 T1 depart Reno"])
  pair.revise([])
  pair.revise(["C2", "C1"])
  expect pair.updates([]).is_empty()

  pair.revise([])
  pair.history.add(scan("3 C2 unload"))
  pair.revise(["C2"])
  expect pair.updates([]) == ["correction: not 4 T1 depart Reno (C2)"]
}

test "an empty correction says that a revision has completed a shipment, or reopened it" {
  var pair = TwoCartons.new()
  _ = pair.updates(["1 C1 deliver Shop", "2 C3 deliver Shop"])
  pair.revise(["C1"])
  expect pair.updates([]) == ["correction: still delivered"]
  pair.revise(["C1", "C3"])
  expect pair.updates([]) == ["correction: ", "delivered: 2 C3 deliver Shop (C3)"]
}

test "a delivery that's told after a revision completes the shipment by itself" {
  var pair = TwoCartons.new()
  pair.see(["1 C1 deliver Shop"])
  pair.revise(["C1"])
  expect pair.updates([]) == ["delivered: 1 C1 deliver Shop (C1)"]
}

test "a shipment with no pieces is neither delivered nor separated" {
  var pair = TwoCartons.new()
  expect pair.alert(["1 C1 arrive Reno"]) is not none
  pair.revise([])
  expect pair.alert([]) == "reunited: "
  expect pair.updates([]).is_empty()
}

test "with locations off, a late loading scan gives just the damage and delivery that it reveals" {
  var pair = TwoCartons { ..TwoCartons.new(), wants_locations: false }
  expect pair.updates(["1 C1 load P1", "2 P1 depart Reno"]).is_empty()
  expect pair.updates(["3 P1 damage wet", "4 P1 deliver Shop", "1 C2 load P1"])
    == ["damage: 3 P1 damage wet (C1 C2)", "delivered: 4 P1 deliver Shop (C1 C2)"]
}

test "a location that was told is withdrawn even with locations off, and none is added" {
  var pair = TwoCartons.new()
  _ = pair.updates(["1 C1 load T1", "1 C2 load T1", "3 T1 depart Reno", "4 T2 depart Reno"])
  pair.wants_locations = false
  expect pair.updates(["2 C1 load T2"]) == ["correction: not 3 T1 depart Reno (C1)"]
  pair.revise(["C1"])
  expect pair.updates([]) == ["correction: not 3 T1 depart Reno (C2)"]
}

test "turning locations on again gives the late movements, and then the latest location" {
  var pair = TwoCartons { ..TwoCartons.new(), wants_locations: false }
  expect pair.updates([
    "2 T1 depart Reno", "1 C1 load T1", "3 T1 arrive Elko", "4 T1 depart Elko", "5 C1 damage wet",
  ]) == ["damage: 5 C1 damage wet (C1)"]
  pair.wants_locations = true
  expect pair.updates([])
    == ["correction: 2 T1 depart Reno (C1)", "location: 4 T1 depart Elko (C1)"]
}
