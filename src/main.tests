// These tests run the real main on a simulated machine.
import json
import random
import server/scenarios {
  CommandResult, FakeResponse, PeerRequest, Peers, set_peer, becomes_true, run_command,
  start_command, wait, write_file, read_file, remove_file, move_clock, set_disk_fault, power_loss,
}
import ./end_to_end/configs {
  Config, Entry, config_text, locations_off, one_a_minute, posting, printing, printing_with_bolt,
  write_config,
}
import ./shorthand { news_text, scan, unit }
import ./messages { Message }
import ./scans { Reading }

const command = "config.json data"

fn with_config(config: Config, scene: fn()) {
  scenarios.run(main, autostart: false, files: [("config.json", config_text(config))], scene)
}

fn booking_line(shipment: Str, customer: Str, labels: [Str]) -> Text {
  pieces = labels.map(label => unit(label))
  json.object()
      .put("type", "book")
      .put("shipment", shipment)
      .put("customer", customer)
      .put("pieces", pieces)
      .finish()
    + "\n"
}

fn scan_lines(texts: [Str]) -> Text { texts.map(text => "{json.encode(scan(text))}\n").join("") }

fn summary(body: Str) -> Text {
  message = json.try_decode<Message>(body) else panic("not a message: {body}")
  "{message.id} {message.shipment} {news_text(message.news.value)}"
}

fn summaries(output: Str) -> List<Text> { output.lines().map(line => summary(line)) }

// Returns what's printed by a run that has to end well and log nothing.
fn quiet_output(input: Str = "") -> Text {
  result = run_command(command, input: input)
  expect result.exit_code == 0 and result.stderr == ""
  result.stdout
}

fn run_quietly(input: Str) -> List<Text> { summaries(quiet_output(input)) }

// After a run that was cut short, the first message follows an empty line.
fn summaries_after_cut(output: Str) -> List<Text> {
  expect output.is_empty() or output.starts_with("\n")
  summaries(output.trim_prefix("\n"))
}

test "a later run repairs the story, and input that's given again sends nothing" with scenarios {
  with_config(printing(), () => {
    first = booking_line("S1", "acme", ["C1"])
      + scan_lines(["1 C1 load P1", "2 P1 load T1", "5 T1 depart Reno", "6 T2 depart Reno"])
    expect run_quietly(first) == ["1 S1 location: 5 T1 depart Reno (C1)"]

    late = scan_lines(["3 P1 load T2"])
    expect run_quietly(late)
      == ["2 S1 correction: not 5 T1 depart Reno (C1), 6 T2 depart Reno (C1)"]
    expect run_quietly(first + late).is_empty()
  })
}

test "a bad line is reported, and the rest are used" with scenarios {
  with_config(printing(), () => {
    input = "\n\{\n"
      + booking_line("S1", "nobody", ["C1"])
      + booking_line("S1", "acme", [])
      + booking_line("S1", "acme", ["C1"])
      + scan_lines(["1 C1 deliver Shop"])
    result = run_command(command, input: input)
    expect result.exit_code == 1
    expect summaries(result.stdout) == ["1 S1 delivered: 1 C1 deliver Shop (C1)"]
    expect result.stderr.lines() == [
      "line 2 was refused: must be JSON, but ends too soon",
      "line 3 was refused: the customer isn't in the config",
      `line 4 was refused: "pieces": must be one or more different cartons`,
    ]
  })
}

test "a line with an unknown field, or from the future, is refused" with scenarios {
  with_config(printing(), () => {
    booking = booking_line("S1", "acme", ["C1"])
    delivery = scan_lines(["1 C1 deliver Shop"])
    ahead = Frozen.of(Reading { ..scan("1 C1 arrive Ely").value, at: Clock.now() + 61m })
    (bad_line, reason): (Text, Str) = each(
      (booking.replace("}", `,"rush":true}`), "isn't allowed here"),
      (delivery.replace("}", `,"signed":true}`), "isn't allowed here"),
      ("{json.encode(ahead)}\n", "more than an hour from now"),
    )
    result = run_command(command, input: bad_line + booking)
    expect result.exit_code == 1 and result.stdout == ""
    expect result.stderr.lines() is [line]
      and line.starts_with("line 1 was refused")
      and line.contains(reason)
  })
}

test "a queue holds 100 messages unless the config says otherwise" with scenarios {
  with_config(printing([one_a_minute]), () => {
    process = start_command(command)
    process.type_text(booking_line("S1", "acme", ["C1"]) + scan_lines(["0 C1 damage wet"]))
    wait(1s)

    // The pause after that message lets the next 150 pile up.
    for minute in 1..=150 { process.type_text(scan_lines(["{minute} C1 arrive Elko"])) }
    process.close_input()
    expect process.wait_for_exit(3h) == 0
    expect summaries(process.stdout())[100..]
      == ["101 S1 location: 100 C1 arrive Elko (C1)", "102 S1 location: 150 C1 arrive Elko (C1)"]
  })
}

test "the pace carries over a stop by SIGTERM, and a second worker is kept out" with scenarios {
  with_config(printing([one_a_minute]), () => {
    input =
      booking_line("S1", "acme", ["C1"]) + scan_lines(["1 C1 damage wet", "2 C1 deliver Shop"])
    first = start_command(command, piped_input: input)
    wait(10s)
    expect run_command(command)
      == CommandResult { exit_code: 3, stderr: "freight: another worker is using data\n" }
    first.signal(:term)
    expect first.wait_for_exit(1s) == 143 and first.stderr() == ""
    expect summaries(first.stdout()) == ["1 S1 damage: 1 C1 damage wet (C1)"]

    second = start_command(command, piped_input: "")
    wait(45s)
    expect second.stdout() == ""
    expect second.wait_for_exit(10s) == 0
    expect summaries_after_cut(second.stdout()) == ["2 S1 delivered: 2 C1 deliver Shop (C1)"]
  })
}

test "setting the clock back between runs costs only one interval" with scenarios {
  with_config(printing([one_a_minute]), () => {
    input = booking_line("S1", "acme", ["C1"]) + scan_lines(["1 C1 damage wet"])
    expect run_quietly(input).size == 1
    move_clock(-24h)
    process = start_command(command, piped_input: scan_lines(["2 C1 deliver Shop"]))
    wait(59s)
    expect process.stdout() == ""
    expect process.wait_for_exit(2s) == 0 and summaries(process.stdout()).size == 1
  })
}

test "a message that can't be printed is kept for the next run" with scenarios {
  with_config(printing(), () => {
    process = start_command(command)
    process.close_output()
    process.type_text(booking_line("S1", "acme", ["C1"]) + scan_lines(["1 C1 deliver Shop"]))
    expect process.wait_for_exit(1m) == 3
    expect summaries_after_cut(quiet_output()) == ["1 S1 delivered: 1 C1 deliver Shop (C1)"]
  })
}

test "however the tasks take turns, a run that ends well leaves nothing to send again"
    with scenarios {
  with_config(printing(), () => {
    input =
      booking_line("S1", "acme", ["C1"]) + scan_lines(["1 C1 damage wet", "2 C1 deliver Shop"])
    expect simulate(only: [], () => run_quietly(input)).size == 2
    expect run_quietly(input).is_empty()
  })
}

test "a stop during a slow save loses nothing that was read, and repeats nothing" with scenarios {
  with_config(printing(), () => {
    process = start_command(command)
    wait(1s)
    set_disk_fault(:slow(2s))
    process.type_text(
      booking_line("S1", "acme", ["C1"]) + scan_lines(["1 C1 damage wet", "2 C1 deliver Shop"])
    )
    wait(1s * each(1, 3, 5, 7))
    process.signal(:term)
    expect process.wait_for_exit(30s) == 143
    set_disk_fault(:ok)
    expect summaries(process.stdout()) + summaries_after_cut(quiet_output())
      == ["1 S1 damage: 1 C1 damage wet (C1)", "2 S1 delivered: 2 C1 deliver Shop (C1)"]
  })
}

test "a customer who is left out of the config for a while loses nothing" with scenarios {
  with_config(printing(), () => {
    expect run_quietly(booking_line("S1", "acme", ["C1"])).is_empty()
    write_config(Config { acme: none })
    expect run_command(command) == CommandResult {}
    expect run_command(command, input: scan_lines(["1 C1 deliver Shop"])).stdout == ""
    expect run_command(command).stderr
      .contains("isn't in the config, so their messages are being kept")

    write_config(printing())
    expect run_quietly("") == ["1 S1 delivered: 1 C1 deliver Shop (C1)"]
    expect run_quietly("").is_empty()
  })
}

test "a mistake in the config is named" with scenarios {
  (name, value) = each(("queue_size", 0), ("interval_ms", -1), ("queue", 5))
  with_config(printing(["\"{name}\":{value}"]), () => {
    result = run_command(command)
    expect result.exit_code == 2 and result.stderr.contains(name)
  })
}

// The recipients' servers. Each drops a repeat by its key.
shared type Servers {
  accepted: Map<Text, List<PeerRequest>> = Map(),
  // The responses that the first requests get.
  refusals: List<FakeResponse> = [],
  tries: List<PeerRequest> = [],
  // Numbers have to count up by one, unless the test loses saved history.
  may_reuse_numbers: Bool = false,
}

fn busy_for(seconds: Int) -> FakeResponse {
  FakeResponse { status: 429, headers: [("retry-after", "{seconds}")] }
}

Servers is Peers {
  fn respond(edit self, request: PeerRequest) -> FakeResponse {
    @tries.push(request)
    if not @refusals.is_empty() { return @refusals.remove(0) }

    message = json.try_decode<Message>(request.body) else panic("not a message")
    expect message.to.label().trim_prefix("customer:") == request.peer
    edit accepted = @accepted.get_or_insert(request.peer, [])
    key = request.header("idempotency-key")
    if accepted.first_where(earlier => earlier.header("idempotency-key") == key) is some(earlier) {
      expect earlier.body == request.body
    } else {
      expect @may_reuse_numbers or message.id == accepted.size + 1
      accepted.push(request)
    }

    FakeResponse {}
  }
}

with Peers = Servers {}

fn accepted_by(name: Str) -> List<PeerRequest> { Peers.accepted.get(name) else [] }
fn heard_by(name: Str) -> List<Text> { accepted_by(name).map(request => summary(request.body)) }

// One of acme's cartons is left behind, or so it seems until the last scan.
fn shared_trailer() -> Text {
  booking_line("S1", "acme", ["C1", "C2"]) + booking_line("S2", "bolt", ["C3"]) + scan_lines([
    "1 C1 load P1", "2 P1 load T1", "2 C3 load T1", "3 T1 depart Reno", "4 T1 arrive Elko",
    "5 P1 damage wet", "6 P1 deliver Shop", "1 C2 load P1",
  ])
}

const for_acme: List<Text> = [
  "1 S1 location: 3 T1 depart Reno (C1)",
  "2 S1 correction: 3 T1 depart Reno (C2), 4 T1 arrive Elko (C2)",
  "3 S1 damage: 5 P1 damage wet (C1 C2)",
  "4 S1 delivered: 6 P1 deliver Shop (C1 C2)",
]

const for_bolt: List<Text> = [
  "1 S2 location: 3 T1 depart Reno (C3)",
  "2 S2 location: 4 T1 arrive Elko (C3)",
]

const for_dispatchers: List<Text> = [
  "1 S1 separated: 3 T1 depart Reno (C1), never seen (C2)",
  "2 S1 reunited: 6 P1 deliver Shop (C1 C2)",
]

// Runs `shared_trailer` with faults, and then again without. The others' messages can't vary.
fn acme_hears_through_faults() -> List<Text> {
  _ = simulate(() => run_command(command, input: shared_trailer()))
  expect run_command(command, input: shared_trailer()).exit_code == 0
  expect heard_by("bolt") == for_bolt and heard_by("dispatchers") == for_dispatchers
  heard_by("acme")
}

// How a backlog's news is grouped into messages depends on when its queue has room, so this looks
// at each carton. The shipment is only called delivered by the last message.
fn expect_each_report_once(heard: [Text]) {
  for carton in ["C1", "C2"] {
    for report in ["5 P1 damage wet", "6 P1 deliver Shop"] {
      expect heard.count(text => text.contains(report) and text.contains(carton)) == 1
    }
  }

  expect heard.find_where(text => text.contains("S1 delivered")) == heard.size - 1
}

// Stops a run while its servers are down, which leaves `first_location` and an alert queued.
fn leave_messages_queued() {
  for name in ["acme", "dispatchers"] { set_peer(name, :down) }
  input = booking_line("S1", "acme", ["C1", "C2"]) + "{c1_arrival}\n"
  process = start_command(command, piped_input: input)
  wait(2s)
  process.signal(:term)
  expect process.wait_for_exit(1s) == 143
  for name in ["acme", "dispatchers"] { set_peer(name, :ok) }
}

test "each customer has their own pace" with scenarios {
  with_config(posting(), () => {
    expect run_command(command, input: shared_trailer()) == CommandResult {}
    for (name, interval) in [("acme", 5s), ("bolt", 200ms)] {
      times = accepted_by(name).map(request => request.at)
      expect times.size > 1
      for i in 1..times.size {
        expect interval <= times[i] - times[i - 1] < interval + 500ms
      }
    }
  })
}

test "a customer whose server fails holds up nobody else, and catches up" with scenarios {
  with_config(posting(), () => {
    set_peer("acme", each(:stall, :down, :status(400), :status(503)))
    process = start_command(command, piped_input: shared_trailer())
    wait(2s)
    expect heard_by("bolt") == for_bolt and heard_by("dispatchers") == for_dispatchers

    wait(1m)
    expect process.exit_code() is none and process.stderr().contains("didn't accept message 1")
    set_peer("acme", :ok)
    expect process.wait_for_exit(5m) == 0 and heard_by("acme") == for_acme
  })
}

test "a server that asks for a pause gets one"
    with scenarios, Peers = Servers { refusals: [busy_for(90)] } {
  with_config(posting(), () => {
    process = start_command(
      command,
      piped_input: booking_line("S2", "bolt", ["C3"]) + scan_lines(["1 C3 deliver Mill"]),
    )
    wait(89s)
    expect heard_by("bolt").is_empty()
    expect process.wait_for_exit(5s) == 0 and heard_by("bolt").size == 1
  })
}

// Runs the worker with one message to post, and returns the whole seconds between its tries.
fn seconds_between_tries(customer: Str) -> List<Int> {
  input = booking_line("S1", customer, ["C1"]) + scan_lines(["1 C1 deliver Shop"])
  expect start_command(command, piped_input: input).wait_for_exit(48h) == 0
  expect heard_by(customer) == ["1 S1 delivered: 1 C1 deliver Shop (C1)"]

  tries = Peers.tries
  expect tries.all(request => request.peer == customer and request.body == tries[0].body)
  List.filled_by(tries.size - 1, i => (tries[i + 1].at - tries[i].at).seconds())
}

test "retries double from 1 s to 5 minutes, and keep to the customer's pace"
    with scenarios, Peers = Servers { refusals: List.filled(11, FakeResponse { status: 400 }) } {
  (customer, waits): (Str, List<Int>) = each(
    ("bolt", [1, 2, 4, 8, 16, 32, 64, 128, 256, 300, 300]),
    ("acme", [5, 5, 5, 8, 16, 32, 64, 128, 256, 300, 300]),
  )
  with_config(posting(), () => { expect seconds_between_tries(customer) == waits })
}

test "a pause that's asked for lasts at most a day"
    with scenarios, Peers = Servers { refusals: [busy_for(1_000_000)] } {
  with_config(posting(), () => { expect seconds_between_tries("bolt") == [86_400] })
}

test "a try that isn't answered in 10 s has failed"
    with scenarios,
      Peers = Servers {
        refusals: [
          FakeResponse { delay_ms: 10_500 },
          FakeResponse { status: 500, delay_ms: 9_000 },
        ],
      } {
  with_config(posting(), () => { expect seconds_between_tries("bolt") == [10 + 1, 9 + 2] })
}

test "a redirect is a refusal, and isn't followed"
    with scenarios,
      Peers = Servers {
        refusals: [FakeResponse { status: 307, headers: [("location", "/elsewhere")] }],
      } {
  with_config(posting(), () => {
    expect seconds_between_tries("bolt") == [1] and Peers.tries[1].route == Peers.tries[0].route
  })
}

test "recipients who share a server never share an idempotency key" with scenarios {
  with_config(posting(), () => {
    expect run_command(command, input: shared_trailer()) == CommandResult {}
    keys = Peers.tries.filter_map(request => request.header("idempotency-key"))
    expect Set.of(keys).size == for_acme.size + for_bolt.size + for_dispatchers.size
  })
}

data Post { key: Text?, body: Text }

fn posts(requests: [PeerRequest]) -> List<Post> {
  requests.map(request => Post { key: request.header("idempotency-key"), body: request.body })
}

const s1_booking = `{"type":"book","shipment":"S1","customer":"acme","pieces":["carton:C1"]}`
const c1_arrival = `{"type":"arrive","at":"2025-01-06T09:00:00Z","unit":"carton:C1","place":"Reno"}`

const c1_delivery =
  `{"type":"deliver","at":"2025-01-06T14:00:00Z","unit":"carton:C1","place":"Elko"}`

const first_location = Post {
  key: "customer%3Aacme-1-94dbf847d47a2c277578aceffe3e809f1e4b2e21fe15504572fca2635b8248a7",
  body: `{"type":"location","to":{"customer":"acme"},"id":1,"shipment":"S1","scan":{"type":"arrive","at":"2025-01-06T09:00:00.000Z","unit":"carton:C1","place":"Reno"},"pieces":["carton:C1"]}`,
}

const first_delivered = Post {
  key: "customer%3Aacme-1-37e5f80fa1b8596c76cbe372679a7bdf53d3aa7619556e20ca622f8275c65366",
  body: `{"type":"delivered","to":{"customer":"acme"},"id":1,"shipment":"S1","scan":{"type":"deliver","at":"2025-01-06T14:00:00.000Z","unit":"carton:C1","place":"Elko"},"pieces":["carton:C1"]}`,
}

fn run_in(folder: Str, lines: [Str]) -> CommandResult {
  run_command("config.json {folder}", input: lines.map(line => "{line}\n").join(""))
}

test "a new data folder's first message doesn't pass for the old one's"
    with scenarios, Peers = Servers { may_reuse_numbers: true } {
  with_config(posting(), () => {
    expect run_in("old", [s1_booking, c1_arrival]) == CommandResult {}
    expect run_in("new", [s1_booking, c1_delivery]) == CommandResult {}
    expect posts(accepted_by("acme")) == [first_location, first_delivered]
  })
}

fn journal_text() -> Text { read_file("data/journal") else "" }

// Cuts the journal off after that many lines, and changes one letter in the last of them.
fn damage_journal_at(line_number: Int) {
  var bytes = journal_text().lines()[..line_number].map(line => "{line}\n").join("").into_bytes()
  at = bytes.find_last_where(byte => byte.is_letter()) else panic("the line has no letter")
  bytes[at] = if bytes[at] == 'x' { 'y' } else { 'x' }
  write_file("data/journal", bytes)
}

test "a message doesn't pass for one that was on a damaged last line"
    with scenarios, Peers = Servers { may_reuse_numbers: true } {
  with_config(posting(), () => {
    for line in [s1_booking, c1_arrival] { expect run_in("data", [line]) == CommandResult {} }
    expect journal_text().lines()[2].contains("location")
    damage_journal_at(3)

    result = run_in("data", [c1_delivery])
    expect result.exit_code == 0 and result.stderr.starts_with("dropping the journal's last")
    expect posts(accepted_by("acme")) == [first_location, first_delivered]
  })
}

test "each data folder numbers its own printed lines" with scenarios {
  with_config(printing(), () => {
    second_delivered = first_delivered.body.replace(`"id":1`, `"id":2`)
    expect run_in("old", [s1_booking, c1_arrival])
      == CommandResult { stdout: "{first_location.body}\n" }
    expect run_in("new", [s1_booking, c1_delivery])
      == CommandResult { stdout: "{first_delivered.body}\n" }
    expect run_in("old", [s1_booking, c1_arrival, c1_delivery])
      == CommandResult { stdout: "{second_delivered}\n" }
  })
}

test "a message has the same key and text on a retry, or after a crash"
    with scenarios, Peers = Servers { refusals: [FakeResponse { status: 400 }] } {
  with_config(posting(), () => {
    process = start_command(command, piped_input: "{s1_booking}\n{c1_arrival}\n")
    expect becomes_true(500ms, () => Peers.tries.size == 1)
    crashes = each(false, true)
    if crashes {
      power_loss()
      expect run_command(command) == CommandResult {}
    } else {
      expect process.wait_for_exit(1m) == 0
    }

    expect posts(Peers.tries) == [first_location, first_location]
  })
}

// This was written by a version whose keys had no SHA-256, while both servers were down.
const old_journal_line = `37484819 [{"booked":{"shipment":"S1","customer":"acme","pieces":["carton:C1","carton:C2"]}},{"scanned":{"type":"arrive","at":"2025-01-06T09:00:00.000Z","unit":"carton:C1","place":"Reno"}},{"queued":{"type":"location","to":{"customer":"acme"},"id":1,"shipment":"S1","scan":{"type":"arrive","at":"2025-01-06T09:00:00.000Z","unit":"carton:C1","place":"Reno"},"pieces":["carton:C1"]}},{"queued":{"type":"separated","to":"dispatchers","id":1,"shipment":"S1","last_seen":[{"scan":{"type":"arrive","at":"2025-01-06T09:00:00.000Z","unit":"carton:C1","place":"Reno"},"pieces":["carton:C1"]}],"never_seen":["carton:C2"]}}]`

test "the messages that an older version queued are keyed by their bodies too" with scenarios {
  with_config(posting(), () => {
    write_file("data/journal", "{old_journal_line}\n")
    expect run_command(command) == CommandResult {}
    expect posts(accepted_by("acme")) == [first_location]
    expect posts(accepted_by("dispatchers")) is [alert]
      and alert.key
        == "dispatchers-1-1c2a3772747cc5fd9bc3f7c4aa7ebb226dbdf3b0f5244151ca8d3b91364c5da5"
  })
}

type Mishap = nothing | lost | restored_from_last_run | damaged(line: u8)
type Report = arrive | damage | deliver
data Run { report: Report, is_first_carton: Bool, then: Mishap }
type Runs = List<Run> where 2 <= it.size <= 5

test "whatever happens to the data folder, posts share a key just if they share their text" (
  runs: Runs,
) with scenarios, Peers = Servers { may_reuse_numbers: true } {
  with_config(posting(), () => {
    for run in runs {
      backup = journal_text()
      carton = if run.is_first_carton { "C1" } else { "C2" }
      report = "1 {carton} {run.report.name} Reno"
      input = booking_line("S1", "acme", ["C1", "C2"]) + scan_lines([report])
      expect run_command(command, input: input).exit_code == 0
      expect heard_by("acme").any(text => text.contains(report))

      match run.then {
        :nothing => {}
        :lost => remove_file("data/journal")
        :restored_from_last_run => write_file("data/journal", backup)
        :damaged(line) => damage_journal_at(1 + Int(line) % journal_text().lines().size)
      }
    }

    all = posts(Peers.tries)
    for one in all {
      for other in all { expect (one.key == other.key) == (one.body == other.body) }
    }
  })
}

test "whatever fails, everyone gets the same messages in the same order" with scenarios {
  with_config(posting(acme_queue_size: 100), () => {
    heard = acme_hears_through_faults()
    expect heard == [
      "1 S1 location: 3 T1 depart Reno (C1)",
      "2 S1 location: 4 T1 arrive Elko (C1)",
      "3 S1 damage: 5 P1 damage wet (C1)",
      "4 S1 partly_delivered: 6 P1 deliver Shop (C1)",
      "5 S1 correction: 3 T1 depart Reno (C2), 4 T1 arrive Elko (C2)",
      "6 S1 damage: 5 P1 damage wet (C2)",
      "7 S1 delivered: 6 P1 deliver Shop (C2)",
    ]
  })
}

test "whatever fails, a backlog skips no damage, correction or delivery" with scenarios {
  with_config(posting(), () => {
    heard = acme_hears_through_faults()
    expect_each_report_once(heard)
    expect heard.count(
      text => text.ends_with("correction: 3 T1 depart Reno (C2), 4 T1 arrive Elko (C2)")
    ) == 1
  })
}

const after_schemes: List<Text> = [
  "acme.test", "[::1]:9/ws", "127.0.0.1:9/ws", "127.0.0.1:9/status",
  "acme.test/?from=ws://a&to=http://b",
]

fn each_url(schemes: [Str]) -> Text { "{each(schemes)}://{each(after_schemes)}" }

test "any http or https URL is accepted as a send_to, even in capitals" with scenarios {
  entry = Entry { send_to: each_url(["http", "https", "HTTP", "hTTpS"]) }
  config = each(
    Config { acme: entry },
    Config { dispatchers: entry },
    Config { dispatchers: entry, acme: Entry { send_to: "https://127.0.0.1:9/status" } },
  )
  with_config(config, () => { expect run_command(command) == CommandResult {} })
}

test "any other send_to but stdout is refused by name, before any input is used" with scenarios {
  schemes: List<Str> = [
    "ws", "wss", "WS", "Wss", "ftp", "file", "h2c", "httpx", "http+unix", "shttp", "stdout", "",
  ]
  entry = Entry { send_to: if each(true, false) { each_url(schemes) } else { "fax" } }
  (config, recipient) = each(
    (Config { acme: entry }, "customer:acme"),
    (Config { dispatchers: entry }, "dispatchers"),
    (Config { dispatchers: entry, acme: none }, "dispatchers"),
  )
  with_config(config, () => {
    refusal = CommandResult {
      exit_code: 2,
      stderr: "freight: the send_to of {recipient} must be stdout, or an http or https URL\n",
    }

    expect run_command(command) == refusal and run_in("data", [s1_booking, c1_delivery]) == refusal
  })
}

fn void_of(scan_json: Str) -> Text { `{"type":"void","scan":` + scan_json + "}\n" }
fn void_line(text: Str) -> Text { void_of(json.encode(scan(text))) }

test "a voided delivery gives way to the real one, and stays voided in a later run" with scenarios {
  with_config(printing(), () => {
    booking = booking_line("S1", "acme", ["C1"])
    trip = [
      "1 C1 load T1", "2 T1 depart Reno", "3 T1 deliver Elko", "4 T1 depart Elko",
      "5 C1 deliver Ely",
    ]
    void = void_line("3 T1 deliver Elko")
    expect run_quietly(booking + scan_lines(trip) + void) == [
      "1 S1 location: 2 T1 depart Reno (C1)",
      "2 S1 delivered: 3 T1 deliver Elko (C1)",
      "3 S1 correction: not 3 T1 deliver Elko (C1), 4 T1 depart Elko (C1)",
      "4 S1 delivered: 5 C1 deliver Ely (C1)",
    ]

    again = scan_lines(trip.reversed()) + booking + void
    expect run_quietly(again + scan_lines(["6 C1 damage wet"]))
      == ["5 S1 damage: 6 C1 damage wet (C1)"]
  })
}

test "a void that comes before its scan is logged once and kept, whatever its date" with scenarios {
  with_config(printing(), () => {
    ahead = `{"type":"arrive","at":"2125-01-06T09:00:00Z","unit":"trailer:T1","place":"Ely"}`
    in_another_zone =
      `{"type":"load","at":"2027-01-04T16:02:00-08:00","unit":"carton:C1","into":"trailer:T2"}`
    input = booking_line("S1", "acme", ["C1"])
      + void_of(in_another_zone)
      + scan_lines(["1 C1 load T1", "2 C1 load T2", "3 T2 depart Reno", "4 T1 depart Reno"])
      + void_line("4 T1 depart Elko")
      + void_of(ahead)
      + "{ahead}\n"
    result = run_command(command, input: input)
    expect result.exit_code == 0
    expect summaries(result.stdout) == ["1 S1 location: 4 T1 depart Reno (C1)"]
    expect result.stderr
      == [2, 7, 8]
        .map(line => "the void on line {line} matches no scan yet, and is kept\n")
        .join("")
    expect run_quietly("{ahead}\n" + input + scan_lines(["4 T1 depart Elko"])).is_empty()
  })
}

test "voiding a pallet's loading puts its cartons back on the other trailer" with scenarios {
  with_config(printing(), () => {
    input = booking_line("S1", "acme", ["C1", "C2"])
      + scan_lines([
        "1 C1 load P1", "1 C2 load P1", "2 P1 load T1", "3 P1 load T2", "4 T1 depart Reno",
        "5 T2 depart Reno",
      ])
      + `{"type":"damage","at":"2027-01-05T00:06:00Z","unit":"trailer:T1"}`
      + "\n"
      + void_line("3 P1 load T2")
      + void_of(`{"type":"damage","at":"2027-01-05T00:06:00.000Z","unit":"trailer:T1","note":""}`)
    expect run_quietly(input) == [
      "1 S1 location: 5 T2 depart Reno (C1 C2)",
      "2 S1 correction: not 5 T2 depart Reno (C1 C2), 4 T1 depart Reno (C1 C2)",
      "3 S1 damage: 6 T1 damage  (C1 C2)",
      "4 S1 correction: not 6 T1 damage  (C1 C2)",
    ]
  })
}

test "a scan that's copied from a message is voided, and one a microsecond later isn't"
    with scenarios {
  with_config(printing(), () => {
    first = run_in("data", [s1_booking, c1_arrival.replace(":00Z", ":00.1234567Z")])
    printed = json.parse(first.stdout)
    expect run_quietly(void_of(printed.at("scan").json().text())) is [correction]
      and correction.starts_with("2 S1 correction: not")
    expect run_quietly(c1_arrival.replace(":00Z", ":00.123457Z")) is [location]
      and location.starts_with("3 S1 location")
  })
}

test "a void of any other form is refused" with scenarios {
  with_config(printing(), () => {
    bad_line: Text = each(
      `{"type":"void"}` + "\n",
      void_of("null"),
      void_of("[{c1_arrival}]"),
      void_of(s1_booking),
      void_of(void_of(c1_arrival).trim()),
      void_of(c1_arrival + `,"why":"typo"`),
      void_of(c1_arrival.replace("}", `,"why":"typo"}`)),
      void_of(c1_arrival.replace(`,"place":"Reno"`, "")),
      void_of(`{"type":"load","at":"2025-01-06T09:00:00Z","unit":"pallet:P1","into":"carton:C1"}`),
    )
    result = run_in("data", [bad_line.trim(), s1_booking, c1_arrival])
    expect result.exit_code == 1 and result.stdout == "{first_location.body}\n"
    expect result.stderr.lines() is [line] and line.starts_with("line 1 was refused")
  })
}

fn revision_line(shipment: Str, revision: Int, labels: [Str], customer: Str = "acme") -> Text {
  booking_line(shipment, customer, labels).replace("}", ",\"revision\":{revision}}")
}

test "revisions complete a shipment and reopen it, and a lower one is ignored" with scenarios {
  with_config(printing(), () => {
    input = booking_line("S1", "acme", ["C1", "C2"])
      + scan_lines(["1 C1 deliver Elko"])
      + revision_line("S1", 2, ["C1"])
      + booking_line("S1", "acme", ["C1", "C2"])
      + revision_line("S1", 3, ["C1"])
      + revision_line("S1", 7, ["C1", "C3"])
      + scan_lines(["2 C3 deliver Elko"])
    expect run_quietly(input) == [
      "1 S1 partly_delivered: 1 C1 deliver Elko (C1)",
      "2 S1 correction: still delivered",
      "3 S1 correction: ",
      "4 S1 delivered: 2 C3 deliver Elko (C3)",
    ]
    expect run_in("data", input.lines().reversed()) == CommandResult {}
  })
}

test "a dropped carton takes its scans to another shipment" with scenarios {
  with_config(printing(), () => {
    input = booking_line("S1", "acme", ["C1"])
      + scan_lines(["1 C1 arrive Reno", "2 C2 arrive Elko", "3 C2 damage wet"])
      + revision_line("S1", 2, ["C2"])
      + booking_line("S2", "acme", ["C1"])
      + booking_line("S1", "acme", ["C1"])
    expect run_quietly(input) == [
      "1 S1 location: 1 C1 arrive Reno (C1)",
      "2 S1 correction: not 1 C1 arrive Reno (C1), 2 C2 arrive Elko (C2)",
      "3 S1 damage: 3 C2 damage wet (C2)",
      "4 S2 correction: 1 C1 arrive Reno (C1)",
    ]
    expect run_quietly(input).is_empty()
  })
}

test "an emptied shipment hears nothing until its carton is added back" with scenarios {
  with_config(printing(), () => {
    input = booking_line("S1", "acme", ["C1"])
      + scan_lines(["1 C1 deliver Elko"])
      + revision_line("S1", 2, [])
      + scan_lines(["2 C1 damage wet"])
      + revision_line("S2", 2, [])
      + booking_line("S2", "acme", ["C1"])
      + revision_line("S1", 3, ["C1"])
    expect run_quietly(input) == [
      "1 S1 delivered: 1 C1 deliver Elko (C1)",
      "2 S1 correction: not 1 C1 deliver Elko (C1)",
      "3 S1 delivered: 1 C1 deliver Elko (C1)",
      "4 S1 damage: 2 C1 damage wet (C1)",
    ]
  })
}

test "a refused revision changes nothing, and doesn't use up its number" with scenarios {
  with_config(printing_with_bolt(), () => {
    input = booking_line("S1", "acme", ["C1"])
      + booking_line("S2", "acme", ["C2"])
      + revision_line("S1", 2, ["C1", "C2"])
      + revision_line("S1", 2, ["C1"], customer: "bolt")
      + revision_line("S1", 1, ["C3"])
      + revision_line("S1", 0, ["C3"])
      + booking_line("S3", "acme", [])
      + void_of(s1_booking)
      + scan_lines(["1 C1 arrive Reno"])
      + revision_line("S1", 2, ["C3"])
    result = run_command(command, input: input)
    expect result.exit_code == 1
    expect summaries(result.stdout)
      == ["1 S1 location: 1 C1 arrive Reno (C1)", "2 S1 correction: not 1 C1 arrive Reno (C1)"]
    expect result.stderr.lines().map(line => "{line.cut(':').0}")
      == List.filled_by(6, index => "line {3 + index} was refused")
  })
}

test "a revision has to be a whole number from 1" with scenarios {
  with_config(printing(), () => {
    revision = each("0", "-1", "1.5", `"2"`, "null", "true")
    result = run_in("data", [s1_booking.replace("}", ",\"revision\":{revision}}"), c1_arrival])
    expect result.exit_code == 1 and result.stdout == "" and result.stderr.contains("revision")
  })
}

test "a booking in an older version's journal is revision 1" with scenarios {
  with_config(posting(), () => {
    write_file("data/journal", "{old_journal_line}\n")
    expect run_command(command, input: revision_line("S1", 1, ["C2"])).exit_code == 1
    expect run_command(command, input: revision_line("S1", 2, ["C2"])) == CommandResult {}
    expect heard_by("acme") is [_, correction] and correction.starts_with("2 S1 correction: not")
  })
}

test "a dropped carton's new customer doesn't wait for the old one's correction" with scenarios {
  with_config(posting(), () => {
    set_peer("acme", :down)
    input = booking_line("S1", "acme", ["C1"])
      + scan_lines(["1 C1 arrive Reno", "2 C1 damage wet"])
      + revision_line("S1", 2, [])
      + booking_line("S2", "bolt", ["C1"])
    process = start_command(command, piped_input: input)
    wait(2s)
    expect heard_by("bolt")
      == ["1 S2 correction: 1 C1 arrive Reno (C1)", "2 S2 damage: 2 C1 damage wet (C1)"]
    process.signal(:term)
    expect process.wait_for_exit(1s) == 143

    set_peer("acme", :ok)
    expect run_command(command) == CommandResult {}
    expect heard_by("acme")
      == ["1 S1 location: 1 C1 arrive Reno (C1)", "2 S1 correction: not 1 C1 arrive Reno (C1)"]
  })
}

test "whatever fails, what's taken back is withdrawn once, and stays taken back" with scenarios {
  with_config(posting(acme_queue_size: 100), () => {
    first =
      booking_line("S1", "acme", ["C1"]) + scan_lines(["1 C1 arrive Reno", "2 C1 deliver Reno"])
    mends = void_line("2 C1 deliver Reno")
      + revision_line("S1", 2, [])
      + booking_line("S2", "bolt", ["C1"])
    expect run_command(command, input: first) == CommandResult {}
    _ = simulate(() => run_command(command, input: mends))
    expect run_command(command, input: first + mends + first).exit_code == 0
    expect heard_by("bolt") == ["1 S2 correction: 1 C1 arrive Reno (C1)"]
    expect heard_by("acme") == [
      "1 S1 location: 1 C1 arrive Reno (C1)",
      "2 S1 delivered: 2 C1 deliver Reno (C1)",
      "3 S1 correction: not 2 C1 deliver Reno (C1)",
      "4 S1 correction: not 1 C1 arrive Reno (C1)",
    ]
  })
}

test "with locations off, a customer hears just of damage and deliveries" with scenarios {
  with_config(printing([locations_off]), () => {
    input = booking_line("S1", "acme", ["C1", "C2"]) + scan_lines([
      "1 C1 load P1", "2 C2 load P1", "4 T1 depart Reno", "5 T1 damage wet", "3 P1 load T1",
      "6 T1 arrive Elko", "7 C1 deliver Elko", "8 C2 deliver Elko",
    ])
    expect run_quietly(input) == [
      "1 S1 damage: 5 T1 damage wet (C1 C2)",
      "2 S1 partly_delivered: 7 C1 deliver Elko (C1)",
      "3 S1 delivered: 8 C2 deliver Elko (C2)",
    ]
  })
}

test "with locations off, a voided delivery's correction adds no movement" with scenarios {
  with_config(printing([locations_off]), () => {
    input = booking_line("S1", "acme", ["C1"])
      + scan_lines(["1 C1 load T1", "2 T1 depart Reno", "3 T1 deliver Ely", "4 T1 arrive Elko"])
      + void_line("3 T1 deliver Ely")
      + scan_lines(["5 C1 deliver Elko"])
    expect run_quietly(input) == [
      "1 S1 delivered: 3 T1 deliver Ely (C1)",
      "2 S1 correction: not 3 T1 deliver Ely (C1)",
      "3 S1 delivered: 5 C1 deliver Elko (C1)",
    ]
  })
}

test "with locations off, a revision is only told if it changes what was said" with scenarios {
  with_config(printing([locations_off]), () => {
    input = booking_line("S1", "acme", ["C1", "C2"])
      + scan_lines(["1 C1 load P1", "2 C2 load P1", "3 P1 depart Reno"])
      + revision_line("S1", 2, ["C1"])
      + scan_lines(["4 P1 deliver Elko"])
      + revision_line("S1", 3, ["C1", "C2"])
    expect run_quietly(input) == [
      "1 S1 delivered: 4 P1 deliver Elko (C1)",
      "2 S1 correction: ",
      "3 S1 delivered: 4 P1 deliver Elko (C2)",
    ]
  })
}

test "each start reads the setting, and turning locations on catches up" with scenarios {
  with_config(printing([locations_off]), () => {
    input = booking_line("S1", "acme", ["C1"])
      + scan_lines(["1 C1 load T1", "2 T1 depart Reno", "3 T1 arrive Elko"])
    expect run_quietly(input).is_empty()

    write_config(each(printing([`"locations":true`]), printing()))
    expect run_quietly(scan_lines(["4 T1 depart Elko"]))
      == ["1 S1 location: 3 T1 arrive Elko (C1)", "2 S1 location: 4 T1 depart Elko (C1)"]

    write_config(printing([locations_off]))
    expect run_quietly(scan_lines(["5 T1 arrive Ely", "6 C1 deliver Ely"]))
      == ["3 S1 delivered: 6 C1 deliver Ely (C1)"]
  })
}

test "a location that was queued is still sent with locations off, and withdrawn if it's voided"
    with scenarios {
  with_config(posting(), () => {
    leave_messages_queued()
    write_config(printing([locations_off]))
    expect run_command(command).stdout.lines().has(first_location.body)
    expect run_quietly(void_of(c1_arrival)).filter(text => not text.contains("reunited"))
        is [correction]
      and correction.starts_with("2 S1 correction: not")
      and correction.ends_with("C1 arrive Reno (C1)")
  })
}

test "a location that isn't sent takes no pause" with scenarios {
  with_config(printing([locations_off, one_a_minute, `"queue_size":1`]), () => {
    input = booking_line("S1", "acme", ["C1"])
      + scan_lines(["2 C1 arrive Reno", "1 C1 depart Ely", "3 C1 deliver Reno"])
    process = start_command(command, piped_input: input)
    expect process.wait_for_exit(1s) == 0
    expect summaries(process.stdout()) == ["1 S1 delivered: 3 C1 deliver Reno (C1)"]
  })
}

test "locations has to be true or false" with scenarios {
  value = each(`"no"`, `"false"`, "0", "null", "[]")
  with_config(printing(["\"locations\":{value}"]), () => {
    result = run_command(command)
    expect result.exit_code == 2 and result.stdout == "" and result.stderr.contains("locations")
  })
}

test "the dispatchers have no setting for locations" with scenarios {
  value = each("false", "true", "null")
  with_config(Config { dispatchers: Entry { settings: ["\"locations\":{value}"] } }, () => {
    result = run_command(command)
    expect result.exit_code == 2 and result.stdout == ""
    expect result.stderr.contains("the name at column 36 isn't allowed here")
  })
}

test "whatever fails, locations that are off cost no report, and others hear the same"
    with scenarios {
  with_config(posting(acme_locations: false), () => {
    heard = acme_hears_through_faults()
    expect not heard.any(text => text.contains("location") or text.contains("correction"))
    expect_each_report_once(heard)
  })
}

// P1 is delivered with T1, and is then used again.
fn reused_pallet() -> Text {
  booking_line("S1", "acme", ["C1"])
    + scan_lines(["1 C1 load P1", "2 P1 load T1", "3 T1 deliver Elko"])
    + booking_line("S2", "acme", ["C2"])
    + scan_lines([
      "4 C2 load P1", "5 T1 depart Reno", "6 T1 deliver Wells", "7 P1 load T2", "8 T2 depart Elko",
      "9 C2 deliver Ely",
    ])
}

test "a pallet that was delivered with its trailer doesn't go on with it" with scenarios {
  with_config(printing(), () => {
    expect run_quietly(reused_pallet()) == [
      "1 S1 delivered: 3 T1 deliver Elko (C1)",
      "2 S2 location: 8 T2 depart Elko (C2)",
      "3 S2 delivered: 9 C2 deliver Ely (C2)",
    ]
  })
}

test "a trailer's late delivery takes its pallet out, and a void puts it back" with scenarios {
  with_config(printing(), () => {
    input = booking_line("S2", "acme", ["C2"]) + scan_lines([
      "2 P1 load T1", "4 C2 load P1", "5 T1 depart Reno", "6 T1 deliver Wells", "3 T1 deliver Elko",
    ])
    expect run_quietly(input) == [
      "1 S2 location: 5 T1 depart Reno (C2)",
      "2 S2 delivered: 6 T1 deliver Wells (C2)",
      "3 S2 correction: not 5 T1 depart Reno (C2), not 6 T1 deliver Wells (C2)",
    ]
    expect run_quietly(void_line("3 T1 deliver Elko"))
      == ["4 S2 correction: 5 T1 depart Reno (C2)", "5 S2 delivered: 6 T1 deliver Wells (C2)"]
  })
}

test "a pallet that's loaded again stays aboard when its cartons are delivered singly"
    with scenarios {
  with_config(printing(), () => {
    input = booking_line("S2", "acme", ["C2"]) + booking_line("S3", "acme", ["C3"]) + scan_lines([
      "1 P1 load T1", "1 T1 deliver Elko", "2 C2 load P1", "3 T1 depart Elko", "4 P1 load T1",
      "5 T1 depart Reno", "6 C2 deliver Ely", "8 C3 load P1", "9 T1 depart Ely",
    ])
    expect run_quietly(input) == [
      "1 S2 location: 5 T1 depart Reno (C2)",
      "2 S2 delivered: 6 C2 deliver Ely (C2)",
      "3 S3 location: 9 T1 depart Ely (C3)",
    ]
  })
}

// This was written by a version that left P1 in T1, and so said that C2 was delivered at Wells.
const misleading_journal: List<Text> = [
  `54e50646 [{"scanned":{"type":"load","at":"2027-01-05T00:02:00.000Z","unit":"pallet:P1","into":"trailer:T1"}},{"scanned":{"type":"deliver","at":"2027-01-05T00:03:00.000Z","unit":"trailer:T1","place":"Elko"}},{"booked":{"shipment":"S2","customer":"acme","pieces":["carton:C2"],"revision":1}},{"scanned":{"type":"load","at":"2027-01-05T00:04:00.000Z","unit":"carton:C2","into":"pallet:P1"}},{"scanned":{"type":"depart","at":"2027-01-05T00:05:00.000Z","unit":"trailer:T1","place":"Reno"}},{"queued":{"type":"location","to":{"customer":"acme"},"id":1,"shipment":"S2","scan":{"type":"depart","at":"2027-01-05T00:05:00.000Z","unit":"trailer:T1","place":"Reno"},"pieces":["carton:C2"]}},{"scanned":{"type":"deliver","at":"2027-01-05T00:06:00.000Z","unit":"trailer:T1","place":"Wells"}},{"queued":{"type":"delivered","to":{"customer":"acme"},"id":2,"shipment":"S2","scan":{"type":"deliver","at":"2027-01-05T00:06:00.000Z","unit":"trailer:T1","place":"Wells"},"pieces":["carton:C2"]}},{"scanned":{"type":"load","at":"2027-01-05T00:07:00.000Z","unit":"pallet:P1","into":"trailer:T2"}},{"scanned":{"type":"depart","at":"2027-01-05T00:08:00.000Z","unit":"trailer:T2","place":"Elko"}},{"scanned":{"type":"deliver","at":"2027-01-05T00:09:00.000Z","unit":"carton:C2","place":"Ely"}}]`,
  `ff81ad34 [{"sent":{"to":{"customer":"acme"},"id":1,"at":"2027-01-08T05:28:58.831563Z"}}]`,
  `8f68e31a [{"sent":{"to":{"customer":"acme"},"id":2,"at":"2027-01-08T05:28:58.831668Z"}}]`,
]

test "whoever an older version told of a false delivery is put right at the start" with scenarios {
  with_config(printing(), () => {
    write_file("data/journal", misleading_journal.join("\n") + "\n")
    expect run_quietly("") == [
      "3 S2 correction: not 5 T1 depart Reno (C2), not 6 T1 deliver Wells (C2), 8 T2 depart Elko (C2)",
      "4 S2 delivered: 9 C2 deliver Ely (C2)",
    ]
    expect run_quietly("").is_empty()
  })
}

const refused_before = "was refused: this booking was refused before for another shipment's carton, so use a higher revision"

test "a booking that was refused for another shipment's carton stays refused" with scenarios {
  with_config(printing_with_bolt(), () => {
    mistake = booking_line("S2", "bolt", ["C1"])
    input = booking_line("S1", "acme", ["C1"])
      + scan_lines(["3 C1 deliver Elko"])
      + mistake
      + revision_line("S1", 2, [])
    first = run_command(command, input: input)
    expect first.exit_code == 1
    expect first.stderr == "line 3 was refused: one of the cartons belongs to another shipment\n"
    expect summaries(first.stdout)
      == ["1 S1 delivered: 3 C1 deliver Elko (C1)", "2 S1 correction: not 3 C1 deliver Elko (C1)"]

    expect run_command(command, input: input)
      == CommandResult { exit_code: 1, stderr: "line 3 {refused_before}\n" }
    expect run_quietly(revision_line("S2", 2, ["C1"], customer: "bolt") + mistake)
      == ["1 S2 delivered: 3 C1 deliver Elko (C1)"]
  })
}

test "a refused booking is known in any order, and other pieces are judged afresh" with scenarios {
  with_config(printing_with_bolt(), () => {
    again = revision_line("S2", 1, ["C2", "C1"], customer: "bolt")
    input = booking_line("S1", "acme", ["C1"])
      + booking_line("S2", "bolt", ["C1", "C2"])
      + revision_line("S1", 2, [])
      + scan_lines(["3 C1 deliver Elko"])
      + again
      + booking_line("S2", "bolt", ["C1"])
      + again
    result = run_command(command, input: input)
    expect result.exit_code == 1
    expect summaries(result.stdout) == ["1 S2 delivered: 3 C1 deliver Elko (C1)"]
    expect result.stderr.lines()[1..] == ["line 5 {refused_before}", "line 7 {refused_before}"]
  })
}

fn random_booking_line(edit rng: random.Rng) -> Text {
  var labels: List<Str> = ["C1", "C2", "C3"]
  rng.shuffle(edit labels)
  customer = if rng.below(2) == 0 { "acme" } else { "bolt" }
  revision_line("S{rng.below(3)}", 1 + rng.below(4), labels[..rng.below(3)], customer)
}

// Every carton is delivered, so a booking that's let in shows as a message.
test "whatever was booked or refused, giving it again in any order tells nobody anything"
    with scenarios {
  var rng = random.new(u64(each(0..150)))
  with_config(printing_with_bolt(), () => {
    var lines = List.filled_by(12, _ => random_booking_line(edit rng))
    deliveries = scan_lines(["1 C1 deliver Elko", "2 C2 deliver Elko", "3 C3 deliver Elko"])
    expect run_command(command, input: deliveries + lines.join("")).exit_code <= 1
    for _ in 0..2 {
      result = run_command(command, input: lines.join(""))
      expect result.exit_code <= 1 and result.stdout == ""
      rng.shuffle(edit lines)
    }
  })
}

test "a refusal that has been logged outlasts a crash" with scenarios {
  with_config(printing_with_bolt(), () => {
    mistake = booking_line("S2", "bolt", ["C1"])
    expect run_quietly(booking_line("S1", "acme", ["C1"])).is_empty()
    process = start_command(command)
    wait(1s)
    set_disk_fault(:slow(2s))
    process.type_text(mistake)
    expect becomes_true(1m, () => process.stderr().contains("was refused"))
    power_loss()
    set_disk_fault(:ok)
    expect run_command(command, input: revision_line("S1", 2, []) + mistake)
      == CommandResult { exit_code: 1, stderr: "line 2 {refused_before}\n" }
  })
}

test "a line that may be cut off is ended once, even if the next run only posts" with scenarios {
  with_config(posting(), () => {
    leave_messages_queued()
    expect run_command(command) == CommandResult {}

    write_config(printing())
    result = run_command(command, input: scan_lines(["1 C1 damage wet", "2 C1 damage torn"]))
    expect summaries_after_cut(result.stdout).size == 2
    expect run_quietly(scan_lines(["3 C1 damage lost"])) == ["4 S1 damage: 3 C1 damage lost (C1)"]
  })
}

test "dispatchers hear of each separation and reunion, even in a later run" with scenarios {
  with_config(printing([locations_off]), () => {
    input = booking_line("S1", "acme", ["C1", "C2"]) + scan_lines([
      "1 C1 load T1", "1 C2 load T2", "2 T1 depart Reno", "3 T2 depart Reno", "4 T1 arrive Elko",
      "5 T2 arrive Elko",
    ])
    expect run_quietly(input) == [
      "1 S1 separated: 2 T1 depart Reno (C1), never seen (C2)",
      "2 S1 reunited: 4 T1 arrive Elko (C1), 5 T2 arrive Elko (C2)",
    ]

    later = scan_lines(["6 T1 depart Elko", "7 T1 arrive Ely"]) + revision_line("S1", 2, [])
    expect run_quietly(later)
      == ["3 S1 separated: 5 T2 arrive Elko (C2), 6 T1 depart Elko (C1)", "4 S1 reunited: "]
  })
}

test "a late loading scan gives a correction, and then the other trailer's reports" with scenarios {
  with_config(printing(), () => {
    input = booking_line("S1", "acme", ["C1"]) + scan_lines([
      "1 C1 load P1", "2 P1 load T1", "4 T1 depart Reno", "5 T2 depart Reno", "6 T2 damage wet",
      "7 T2 deliver Ely", "3 P1 load T2",
    ])
    expect run_quietly(input) == [
      "1 S1 location: 4 T1 depart Reno (C1)",
      "2 S1 correction: not 4 T1 depart Reno (C1), 5 T2 depart Reno (C1)",
      "3 S1 damage: 6 T2 damage wet (C1)",
      "4 S1 delivered: 7 T2 deliver Ely (C1)",
    ]
  })
}

test "scans with one time are taken in the order of a stop at a dock" with scenarios {
  with_config(printing(), () => {
    input = booking_line("S1", "acme", ["C1"]) + scan_lines([
      "1 C1 load T1", "2 C1 load T2", "2 C1 unload", "2 T1 depart Elko", "2 T2 depart Elko",
      "2 T2 damage torn", "2 T1 damage wet", "2 T2 arrive Elko", "2 T1 arrive Elko",
    ])
    expect run_quietly(input) == [
      "1 S1 location: 2 T2 depart Elko (C1)",
      "2 S1 damage: 2 T1 damage wet (C1)",
      "3 S1 correction: 2 T1 arrive Elko (C1)",
    ]
  })
}

test "after a delivery, only the carton's own damage and what came before are told" with scenarios {
  with_config(printing(), () => {
    input = booking_line("S1", "acme", ["C1"]) + scan_lines([
      "1 C1 load P1", "3 P1 deliver Elko", "4 P1 damage split", "5 C1 depart Elko",
      "6 C1 deliver Ely", "7 C1 damage wet", "2 P1 depart Reno",
    ])
    expect run_quietly(input) == [
      "1 S1 delivered: 3 P1 deliver Elko (C1)",
      "2 S1 damage: 7 C1 damage wet (C1)",
      "3 S1 correction: 2 P1 depart Reno (C1), still delivered",
    ]
  })
}

test "a blank line is skipped but counted, and no refused scan has any effect" with scenarios {
  with_config(printing(), () => {
    input = booking_line("S1", "acme", ["C1"])
      + "\n\{\n"
      + booking_line("S2", "nobody", ["C2"])
      + `{"type":"load","at":"2025-01-06T01:00:00Z","unit":"trailer:T1","into":"pallet:P1"}`
      + "\n"
      + scan_lines(["1 C1 deliver Ely"]).replace("}", `,"signed":true}`)
      + scan_lines(["1 C1 arrive Ely"]).replace("2027", "2125")
      + scan_lines(["2 C1 arrive Reno"])
    result = run_command(command, input: input)
    expect result.exit_code == 1
    expect summaries(result.stdout) == ["1 S1 location: 2 C1 arrive Reno (C1)"]
    expect result.stderr.lines().map(line => "{line.cut(':').0}")
      == List.filled_by(5, index => "line {3 + index} was refused")
  })
}

test "a customer who comes back to the config catches up, and their numbers go on" with scenarios {
  with_config(printing(), () => {
    input = booking_line("S1", "acme", ["C1"]) + scan_lines(["2 C1 arrive Reno"])
    expect run_quietly(input) == ["1 S1 location: 2 C1 arrive Reno (C1)"]

    write_config(Config { acme: none })
    expect run_quietly(scan_lines(["3 C1 depart Reno", "4 C1 damage wet", "5 C1 deliver Elko"]))
      .is_empty()

    write_config(printing())
    expect run_quietly("")
      == ["2 S1 damage: 4 C1 damage wet (C1)", "3 S1 delivered: 5 C1 deliver Elko (C1)"]
  })
}
