// These tests run the real main on a simulated machine.
import json
import server/scenarios {
  CommandResult, becomes_true, run_command, start_command, wait, write_file, read_file,
}
import ./examples { news_text, scan, unit }
import ./messages { Message }

const command = "config.json data"

fn printing_config(acme_options: Str) -> Text {
  `{"dispatchers":{"send_to":"stdout"},"customers":{"acme":{"send_to":"stdout"`
    + acme_options
    + `}}}`
}

fn with_printing(acme_options: Str, scene: fn()) {
  scenarios.run(
    main,
    autostart: false,
    files: [("config.json", printing_config(acme_options))],
    scene,
  )
}

fn booking_line(shipment: Str, customer: Str, labels: [Str]) -> Text {
  pieces = labels.map(label => unit(label))
  json.object()
      .put("type", "book")
      .put("shipment", shipment)
      .put("customer", customer)
      .put("pieces", pieces)
      .finish()
    + "\n"
}

fn scan_lines(texts: [Str]) -> Text { texts.map(text => "{json.encode(scan(text))}\n").join("") }

fn summary(body: Str) -> Text {
  message = json.try_decode<Message>(body) else panic("not a message: {body}")
  "{message.id} {message.shipment} {news_text(message.news.value)}"
}

fn summaries(output: Str) -> List<Text> { output.lines().map(line => summary(line)) }

fn run_quietly(input: Str) -> List<Text> {
  result = run_command(command, input: input)
  expect result.exit_code == 0 and result.stderr == ""
  summaries(result.stdout)
}

test "a later run repairs the story, and input that's given again sends nothing" with scenarios {
  with_printing("", () => {
    first = booking_line("S1", "acme", ["C1"])
      + scan_lines(["1 C1 load P1", "2 P1 load T1", "5 T1 depart Reno", "6 T2 depart Reno"])
    expect run_quietly(first) == ["1 S1 location: 5 T1 depart Reno (C1)"]

    late = scan_lines(["3 P1 load T2"])
    expect run_quietly(late)
      == ["2 S1 correction: not 5 T1 depart Reno (C1), 6 T2 depart Reno (C1)"]
    expect run_quietly(first + late).is_empty()
  })
}

test "a bad line is reported, and the rest are used" with scenarios {
  with_printing("", () => {
    input = "\n\{\n"
      + booking_line("S1", "nobody", ["C1"])
      + booking_line("S1", "acme", [])
      + booking_line("S1", "acme", ["C1"])
      + scan_lines(["1 C1 deliver Shop"])
    result = run_command(command, input: input)
    expect result.exit_code == 1
    expect summaries(result.stdout) == ["1 S1 delivered: 1 C1 deliver Shop (C1)"]
    expect result.stderr.lines() == [
      "line 2 was refused: must be JSON, but ends too soon",
      "line 3 was refused: the customer isn't in the config",
      `line 4 was refused: "pieces": must be one or more different cartons`,
    ]
  })
}

test "the pace carries over a stop by SIGTERM, and a second worker is kept out" with scenarios {
  with_printing(`,"interval_ms":60000`, () => {
    input =
      booking_line("S1", "acme", ["C1"]) + scan_lines(["1 C1 damage wet", "2 C1 deliver Shop"])
    first = start_command(command, piped_input: input)
    wait(10s)
    expect run_command(command)
      == CommandResult { exit_code: 3, stderr: "freight: another worker is using data\n" }
    first.signal(:term)
    expect first.wait_for_exit(1s) == 143 and first.stderr() == ""
    expect summaries(first.stdout()) == ["1 S1 damage: 1 C1 damage wet (C1)"]

    second = start_command(command, piped_input: "")
    wait(45s)
    expect second.stdout() == ""
    expect second.wait_for_exit(10s) == 0
    expect summaries(second.stdout()) == ["2 S1 delivered: 2 C1 deliver Shop (C1)"]
  })
}

test "a message that can't be printed is kept for the next run" with scenarios {
  with_printing("", () => {
    process = start_command(command)
    process.close_output()
    process.type_text(booking_line("S1", "acme", ["C1"]) + scan_lines(["1 C1 deliver Shop"]))
    expect process.wait_for_exit(1m) == 3
    expect run_quietly("") == ["1 S1 delivered: 1 C1 deliver Shop (C1)"]
  })
}

test "a mistake in the config is named" with scenarios {
  (name, value) = each(("queue_size", 0), ("interval_ms", -1), ("queue", 5))
  with_printing(",\"{name}\":{value}", () => {
    result = run_command(command)
    expect result.exit_code == 2 and result.stderr.contains(name)
  })
}
