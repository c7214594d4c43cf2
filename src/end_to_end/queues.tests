// Each recipient's own queue and pace, with slow servers and whatever else fails.
import server/scenarios { CommandResult, Peers, run_command, set_peer, start_command, wait }
import ../main { command, with_config }
import ./helpers/configs { one_a_minute, posting, printing }
import ./helpers/lines { booking_line, scan_lines, summaries }
import ./helpers/servers { Servers, accepted_by, heard_by }

with Peers = Servers {}

// One of acme's cartons is left behind, or so it seems until the last scan.
fn shared_trailer() -> Text {
  booking_line("S1", "acme", ["C1", "C2"]) + booking_line("S2", "bolt", ["C3"]) + scan_lines([
    "1 C1 load P1", "2 P1 load T1", "2 C3 load T1", "3 T1 depart Reno", "4 T1 arrive Elko",
    "5 P1 damage wet", "6 P1 deliver Shop", "1 C2 load P1",
  ])
}

const for_acme: List<Text> = [
  "1 S1 location: 3 T1 depart Reno (C1)",
  "2 S1 correction: 3 T1 depart Reno (C2), 4 T1 arrive Elko (C2)",
  "3 S1 damage: 5 P1 damage wet (C1 C2)",
  "4 S1 delivered: 6 P1 deliver Shop (C1 C2)",
]

const for_bolt: List<Text> = [
  "1 S2 location: 3 T1 depart Reno (C3)",
  "2 S2 location: 4 T1 arrive Elko (C3)",
]

const for_dispatchers: List<Text> = [
  "1 S1 separated: 3 T1 depart Reno (C1), never seen (C2)",
  "2 S1 reunited: 6 P1 deliver Shop (C1 C2)",
]

// Runs `shared_trailer` with faults, and then again without. The others' messages can't vary.
fn acme_hears_through_faults() -> List<Text> {
  _ = simulate(() => run_command(command, input: shared_trailer()))
  expect run_command(command, input: shared_trailer()).exit_code == 0
  expect heard_by("bolt") == for_bolt and heard_by("dispatchers") == for_dispatchers
  heard_by("acme")
}

// How a backlog's news is grouped into messages depends on when its queue has room, so this looks
// at each carton. The shipment is only called delivered by the last message.
fn expect_each_report_once(heard: [Text]) {
  for carton in ["C1", "C2"] {
    for report in ["5 P1 damage wet", "6 P1 deliver Shop"] {
      expect heard.count(text => text.contains(report) and text.contains(carton)) == 1
    }
  }

  expect heard.find_where(text => text.contains("S1 delivered")) == heard.size - 1
}

test "a queue holds 100 messages unless the config says otherwise" with scenarios {
  with_config(printing([one_a_minute]), () => {
    process = start_command(command)
    process.type_text(booking_line("S1", "acme", ["C1"]) + scan_lines(["0 C1 damage wet"]))
    wait(1s)

    // The pause after that message lets the next 150 pile up.
    for minute in 1..=150 { process.type_text(scan_lines(["{minute} C1 arrive Elko"])) }
    process.close_input()
    expect process.wait_for_exit(3h) == 0
    expect summaries(process.stdout())[100..]
      == ["101 S1 location: 100 C1 arrive Elko (C1)", "102 S1 location: 150 C1 arrive Elko (C1)"]
  })
}

test "each customer has their own pace" with scenarios {
  with_config(posting(), () => {
    expect run_command(command, input: shared_trailer()) == CommandResult {}
    for (name, interval) in [("acme", 5s), ("bolt", 200ms)] {
      times = accepted_by(name).map(request => request.at)
      expect times.size > 1
      for i in 1..times.size {
        expect interval <= times[i] - times[i - 1] < interval + 500ms
      }
    }
  })
}

test "a customer whose server fails holds up nobody else, and catches up" with scenarios {
  with_config(posting(), () => {
    set_peer("acme", each(:stall, :down, :status(400), :status(503)))
    process = start_command(command, piped_input: shared_trailer())
    wait(2s)
    expect heard_by("bolt") == for_bolt and heard_by("dispatchers") == for_dispatchers

    wait(1m)
    expect process.exit_code() is none and process.stderr().contains("didn't accept message 1")
    set_peer("acme", :ok)
    expect process.wait_for_exit(5m) == 0 and heard_by("acme") == for_acme
  })
}

test "recipients who share a server never share an idempotency key" with scenarios {
  with_config(posting(), () => {
    expect run_command(command, input: shared_trailer()) == CommandResult {}
    keys = Peers.tries.filter_map(request => request.header("idempotency-key"))
    expect Set.of(keys).size == for_acme.size + for_bolt.size + for_dispatchers.size
  })
}

test "whatever fails, everyone gets the same messages in the same order" with scenarios {
  with_config(posting(acme_queue_size: 100), () => {
    heard = acme_hears_through_faults()
    expect heard == [
      "1 S1 location: 3 T1 depart Reno (C1)",
      "2 S1 location: 4 T1 arrive Elko (C1)",
      "3 S1 damage: 5 P1 damage wet (C1)",
      "4 S1 partly_delivered: 6 P1 deliver Shop (C1)",
      "5 S1 correction: 3 T1 depart Reno (C2), 4 T1 arrive Elko (C2)",
      "6 S1 damage: 5 P1 damage wet (C2)",
      "7 S1 delivered: 6 P1 deliver Shop (C2)",
    ]
  })
}

test "whatever fails, a backlog skips no damage, correction or delivery" with scenarios {
  with_config(posting(), () => {
    heard = acme_hears_through_faults()
    expect_each_report_once(heard)
    expect heard.count(
      text => text.ends_with("correction: 3 T1 depart Reno (C2), 4 T1 arrive Elko (C2)")
    ) == 1
  })
}

test "whatever fails, locations that are off cost no report, and others hear the same"
    with scenarios {
  with_config(posting(acme_locations: false), () => {
    heard = acme_hears_through_faults()
    expect not heard.any(text => text.contains("location") or text.contains("correction"))
    expect_each_report_once(heard)
  })
}
