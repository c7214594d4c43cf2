// Revised bookings, and those that are refused.
import random
import server/scenarios {
  CommandResult, Peers, becomes_true, power_loss, run_command, set_disk_fault, set_peer,
  start_command, wait,
}
import ../main { command, run_in, run_quietly, with_config }
import ./helpers/configs { posting, printing, printing_with_bolt }
import ./helpers/lines { booking_line, revision_line, scan_lines, summaries, void_of }
import ./helpers/samples { s1_booking }
import ./helpers/servers { Servers, heard_by }

with Peers = Servers {}

const refused_before = "was refused: this booking was refused before for another shipment's carton, so use a higher revision"

fn random_booking_line(edit rng: random.Rng) -> Text {
  var labels: List<Str> = ["C1", "C2", "C3"]
  rng.shuffle(edit labels)
  customer = if rng.below(2) == 0 { "acme" } else { "bolt" }
  revision_line("S{rng.below(3)}", 1 + rng.below(4), labels[..rng.below(3)], customer)
}

test "revisions complete a shipment and reopen it, and a lower one is ignored" with scenarios {
  with_config(printing(), () => {
    input = booking_line("S1", "acme", ["C1", "C2"])
      + scan_lines(["1 C1 deliver Elko"])
      + revision_line("S1", 2, ["C1"])
      + booking_line("S1", "acme", ["C1", "C2"])
      + revision_line("S1", 3, ["C1"])
      + revision_line("S1", 7, ["C1", "C3"])
      + scan_lines(["2 C3 deliver Elko"])
    expect run_quietly(input) == [
      "1 S1 partly_delivered: 1 C1 deliver Elko (C1)",
      "2 S1 correction: still delivered",
      "3 S1 correction: ",
      "4 S1 delivered: 2 C3 deliver Elko (C3)",
    ]
    expect run_in("data", input.lines().reversed()) == CommandResult {}
  })
}

test "a dropped carton takes its scans to another shipment" with scenarios {
  with_config(printing(), () => {
    input = booking_line("S1", "acme", ["C1"])
      + scan_lines(["1 C1 arrive Reno", "2 C2 arrive Elko", "3 C2 damage wet"])
      + revision_line("S1", 2, ["C2"])
      + booking_line("S2", "acme", ["C1"])
      + booking_line("S1", "acme", ["C1"])
    expect run_quietly(input) == [
      "1 S1 location: 1 C1 arrive Reno (C1)",
      "2 S1 correction: not 1 C1 arrive Reno (C1), 2 C2 arrive Elko (C2)",
      "3 S1 damage: 3 C2 damage wet (C2)",
      "4 S2 correction: 1 C1 arrive Reno (C1)",
    ]
    expect run_quietly(input).is_empty()
  })
}

test "a dropped carton's new customer doesn't wait for the old one's correction" with scenarios {
  with_config(posting(), () => {
    set_peer("acme", :down)
    input = booking_line("S1", "acme", ["C1"])
      + scan_lines(["1 C1 arrive Reno", "2 C1 damage wet"])
      + revision_line("S1", 2, [])
      + booking_line("S2", "bolt", ["C1"])
    process = start_command(command, piped_input: input)
    wait(2s)
    expect heard_by("bolt")
      == ["1 S2 correction: 1 C1 arrive Reno (C1)", "2 S2 damage: 2 C1 damage wet (C1)"]
    process.signal(:term)
    expect process.wait_for_exit(1s) == 143

    set_peer("acme", :ok)
    expect run_command(command) == CommandResult {}
    expect heard_by("acme")
      == ["1 S1 location: 1 C1 arrive Reno (C1)", "2 S1 correction: not 1 C1 arrive Reno (C1)"]
  })
}

test "an emptied shipment hears nothing until its carton is added back" with scenarios {
  with_config(printing(), () => {
    input = booking_line("S1", "acme", ["C1"])
      + scan_lines(["1 C1 deliver Elko"])
      + revision_line("S1", 2, [])
      + scan_lines(["2 C1 damage wet"])
      + revision_line("S2", 2, [])
      + booking_line("S2", "acme", ["C1"])
      + revision_line("S1", 3, ["C1"])
    expect run_quietly(input) == [
      "1 S1 delivered: 1 C1 deliver Elko (C1)",
      "2 S1 correction: not 1 C1 deliver Elko (C1)",
      "3 S1 delivered: 1 C1 deliver Elko (C1)",
      "4 S1 damage: 2 C1 damage wet (C1)",
    ]
  })
}

test "a refused revision changes nothing, and doesn't use up its number" with scenarios {
  with_config(printing_with_bolt(), () => {
    input = booking_line("S1", "acme", ["C1"])
      + booking_line("S2", "acme", ["C2"])
      + revision_line("S1", 2, ["C1", "C2"])
      + revision_line("S1", 2, ["C1"], customer: "bolt")
      + revision_line("S1", 1, ["C3"])
      + revision_line("S1", 0, ["C3"])
      + booking_line("S3", "acme", [])
      + void_of(s1_booking)
      + scan_lines(["1 C1 arrive Reno"])
      + revision_line("S1", 2, ["C3"])
    result = run_command(command, input: input)
    expect result.exit_code == 1
    expect summaries(result.stdout)
      == ["1 S1 location: 1 C1 arrive Reno (C1)", "2 S1 correction: not 1 C1 arrive Reno (C1)"]
    expect result.stderr.lines().map(line => "{line.cut(':').0}")
      == List.filled_by(6, index => "line {3 + index} was refused")
  })
}

test "a booking that was refused for another shipment's carton stays refused" with scenarios {
  with_config(printing_with_bolt(), () => {
    mistake = booking_line("S2", "bolt", ["C1"])
    input = booking_line("S1", "acme", ["C1"])
      + scan_lines(["3 C1 deliver Elko"])
      + mistake
      + revision_line("S1", 2, [])
    first = run_command(command, input: input)
    expect first.exit_code == 1
    expect first.stderr == "line 3 was refused: one of the cartons belongs to another shipment\n"
    expect summaries(first.stdout)
      == ["1 S1 delivered: 3 C1 deliver Elko (C1)", "2 S1 correction: not 3 C1 deliver Elko (C1)"]

    expect run_command(command, input: input)
      == CommandResult { exit_code: 1, stderr: "line 3 {refused_before}\n" }
    expect run_quietly(revision_line("S2", 2, ["C1"], customer: "bolt") + mistake)
      == ["1 S2 delivered: 3 C1 deliver Elko (C1)"]
  })
}

test "a refused booking is known in any order, and other pieces are judged afresh" with scenarios {
  with_config(printing_with_bolt(), () => {
    again = revision_line("S2", 1, ["C2", "C1"], customer: "bolt")
    input = booking_line("S1", "acme", ["C1"])
      + booking_line("S2", "bolt", ["C1", "C2"])
      + revision_line("S1", 2, [])
      + scan_lines(["3 C1 deliver Elko"])
      + again
      + booking_line("S2", "bolt", ["C1"])
      + again
    result = run_command(command, input: input)
    expect result.exit_code == 1
    expect summaries(result.stdout) == ["1 S2 delivered: 3 C1 deliver Elko (C1)"]
    expect result.stderr.lines()[1..] == ["line 5 {refused_before}", "line 7 {refused_before}"]
  })
}

// Every carton is delivered, so a booking that's let in shows as a message.
test "whatever was booked or refused, giving it again in any order tells nobody anything"
    with scenarios {
  var rng = random.new(u64(each(0..150)))
  with_config(printing_with_bolt(), () => {
    var lines = List.filled_by(12, _ => random_booking_line(edit rng))
    deliveries = scan_lines(["1 C1 deliver Elko", "2 C2 deliver Elko", "3 C3 deliver Elko"])
    expect run_command(command, input: deliveries + lines.join("")).exit_code <= 1
    for _ in 0..2 {
      result = run_command(command, input: lines.join(""))
      expect result.exit_code <= 1 and result.stdout == ""
      rng.shuffle(edit lines)
    }
  })
}

test "a refusal that has been logged outlasts a crash" with scenarios {
  with_config(printing_with_bolt(), () => {
    mistake = booking_line("S2", "bolt", ["C1"])
    expect run_quietly(booking_line("S1", "acme", ["C1"])).is_empty()
    process = start_command(command)
    wait(1s)
    set_disk_fault(:slow(2s))
    process.type_text(mistake)
    expect becomes_true(1m, () => process.stderr().contains("was refused"))
    power_loss()
    set_disk_fault(:ok)
    expect run_command(command, input: revision_line("S1", 2, []) + mistake)
      == CommandResult { exit_code: 1, stderr: "line 2 {refused_before}\n" }
  })
}
