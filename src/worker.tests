import clock { FakeRandom }
import json
import system { FakeDisk, FakeLog, FakeStdin }
import ./shorthand { scan }
import ./messages { Message, Preferences }

// An output that fails once, partway through a write, when it has taken `room` more bytes.
shared type Pipe { bytes: List<u8> = [], room: Size? = none }

Pipe is Stdout {
  fn write(edit self, data: [u8]) { @bytes.extend(data) }
  fn flush(self) -> Stdout.flush { :done }

  fn write_unbuffered(edit self, data: [u8], _more_ms: Int) -> Stdout.write_unbuffered {
    taken = min(data.size, @room else data.size)
    @bytes.extend(data[..taken])
    @room = if taken < data.size { none } else { @room.map(room => room - taken) }
    if taken < data.size { :failed(:full) } else { :done }
  }
}

with Fs, Disk, FileInfo, FileControl = FakeDisk.new(),
  Random = FakeRandom.new(),
  Log = FakeLog.new(),
  Stdout = Pipe {}

const customers: List<Text> = ["acme", "bolt"]

// Each customer has one carton, which is damaged and then delivered.
fn input() -> Text {
  var lines = List<Text>()
  for name in customers {
    lines.push(
      `{"type":"book","shipment":"@","customer":"@","pieces":["carton:C@"]}`.replace("@", name)
    )
    for text in ["1 C{name} damage wet", "2 C{name} deliver Elko"] {
      lines.push(json.encode(scan(text)))
    }
  }

  lines.join("\n")
}

// Runs with those customers in the config, and returns whether it ended well.
fn run_with(names: [Text], room: Size? = none) -> Bool {
  Stdout.room = room
  routes = names.map(name => Route {
    to: :customer(name),
    destination: :stdout,
    interval: 0s,
    preferences: Preferences { queue_size: 9 },
  })

  with Stdin = FakeStdin.new(input()) {
    _ = run(routes, "data") catch _ { return false }
  }

  true
}

fn printed() -> List<Text> { Stdout.bytes.utf8_lossy().lines().map(line => "{line}") }

test "wherever runs are cut short, each message is printed whole on a line of its own" {
  set_time_limit(120s)
  expect not run_with(customers, room: each(0..700))
  cuts = if run_with(each(customers, ["acme"], ["bolt"], []), room: each(0, 1, 50)) { 1 } else { 2 }
  expect run_with(customers)

  messages = printed().filter_map(line => json.try_decode<Message>(line))
  expect Set.of(messages.map(message => (message.shipment, message.id))).size == 4
  expect printed().all(line => line.count(`"to"`) <= 1)
  expect printed().count(line => line.is_empty()) <= 2 * cuts
}

test "until a run is cut short, nothing extra is printed" {
  expect run_with(["acme"]) and run_with(customers) and run_with(customers)
  expect printed().size == 4 and printed().all(line => json.try_decode<Message>(line) is not none)
}
