import clock { FakeRandom }
import format
import system { FakeDisk, FakeLog }
import ./bookings { Booking, Cartons }
import ./shorthand { midnight, scan }
import ./messages { Message, News, Update }
import ./scans { Action, Damage, Reading, Scan }
import ./tracker { Receipt }

with Fs, Disk, FileInfo, FileControl = FakeDisk.new(),
  Random = FakeRandom.new(),
  Log = FakeLog.new()

fn change(minute: Int) -> Change { :scanned(scan("{minute} T1 arrive Elko")) }

fn save(changes: List<Change>) {
  var journal = open("data", _ => {})
  journal.save(changes)
}

fn saved() -> List<Change> {
  var changes = List<Change>()
  _ = open("data", found => changes.push(found))
  changes
}

test "any changes are read back as they were saved" (first: List<Change>, second: List<Change>) {
  pieces: Cartons = ["carton:C1", "carton:C2"]
  booked: List<Change> = [:booked(Booking { shipment: "S1", customer: "acme", pieces })]
  for changes in [first, booked, second] { save(changes) }
  expect saved() == first + booked + second
}

test "any time that a scan can be given is read back" {
  at = each(
    "2027-01-05T01:02:03.123456789-08:00",
    "0000-01-01T00:00:00+23:59",
    "2016-12-31T23:59:60Z",
  )
  given = json.decode<Scan>(`{"type":"unload","unit":"carton:C1","at":"` + at + `"}`)
  save([:scanned(given)])
  expect saved() == [:scanned(given)]
}

test "a torn last line is dropped whole, and the journal goes on" {
  save([change(1)])
  whole = Fs.files["data/journal"].size
  save([change(2), change(3)])
  cut = each(whole..Fs.files["data/journal"].size)
  Fs.files["data/journal"].truncate(cut)
  save([change(4)])
  expect saved() == [change(1), change(4)]
}

test "damage before the last line is reported, and nothing is erased" {
  for minute in 1..=4 { save([change(minute)]) }
  text = Fs.files["data/journal"].utf8_lossy()
  (damaged, line_number) = each(
    (text.replace("00:02", "00:07"), 2),
    (text.replace("{text.lines()[1]}\n", ""), 2),
    (text.replace("\n", "\r\n"), 1),
  )
  Fs.files["data/journal"] = damaged.bytes
  expect saved() fails Damaged(found) and found.line_number == line_number
  expect Fs.files["data/journal"] == damaged
}

test "damage that joins the last two lines isn't taken for a torn line" {
  for minute in 1..=3 { save([change(minute)]) }
  lines = Fs.files["data/journal"].utf8_lossy().lines().map(line => "{line}")
  Fs.files["data/journal"] = "{lines[0]}\n{lines[1]}*{lines[2]}\n".bytes
  expect saved() fails Damaged { line_number: 2 }
}

// A note can hold text that looks like the beginning of a line.
fn changes_of_each_kind() -> List<Change> {
  pieces: Cartons = ["carton:C1"]
  damage = Action.damage(Damage { note: "\n0badf00d [\{\"sent\": 0badf00d [\{" })
  damaged = Frozen.of(Reading { ..scan("1 C1 unload").value, action: format.Flat(damage) })
  news = News.damage(Update { scan: damaged, pieces })
  [
    :booked(Booking { shipment: "S1", customer: "acme", pieces }),
    :scanned(damaged),
    :queued(Message { to: :customer("acme"), id: 1, shipment: "S1", news: format.Flat(news) }),
    :sent(Receipt { to: :customer("acme"), id: 1, at: midnight() }),
    :voided(damaged),
    :barred(Booking { shipment: "S2", customer: "acme", pieces }),
    :mid_line(true),
    :upgraded(:delivery_empties_trailer),
  ]
}

test "wherever the damage is, only the last line is ever dropped" {
  set_time_limit(120s)
  changes = changes_of_each_kind()[..each(2..=8)]
  for saving in changes { save([saving]) }
  var bytes = copy Fs.files["data/journal"]
  last_line = 1 + try bytes[..bytes.size - 1].find_last('\n')

  // The damage stays on one side of where the last line begins.
  (start, size, filler) = (each(0..bytes.size), each(1, 12), each(u8(0), u8('\n')))
  for at in start..min(start + size, if start < last_line { last_line } else { bytes.size }) {
    bytes[at] = if bytes[at] == filler { '*' } else { filler }
  }

  Fs.files["data/journal"] = bytes
  if start < last_line {
    expect saved() fails Damaged { .. }
    expect Fs.files["data/journal"] == bytes
  } else {
    expect saved() == changes[..changes.size - 1]
  }
}
