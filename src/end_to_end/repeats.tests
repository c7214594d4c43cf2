// Telling a repeat from a new message, whatever has happened to the data folder.
import server/scenarios {
  CommandResult, FakeResponse, Peers, becomes_true, power_loss, read_file, remove_file, run_command,
  start_command, write_file,
}
import ../main { command, run_in, with_config }
import ./helpers/configs { posting, printing }
import ./helpers/lines { booking_line, scan_lines }
import ./helpers/samples { c1_arrival, c1_delivery, first_delivered, first_location, s1_booking }
import ./helpers/servers { Servers, accepted_by, heard_by, posts }

with Peers = Servers {}

fn journal_text() -> Text { read_file("data/journal") else "" }

// Cuts the journal off after that many lines, and changes one letter in the last of them.
fn damage_journal_at(line_number: Int) {
  var bytes = journal_text().lines()[..line_number].map(line => "{line}\n").join("").into_bytes()
  at = bytes.find_last_where(byte => byte.is_letter()) else panic("the line has no letter")
  bytes[at] = if bytes[at] == 'x' { 'y' } else { 'x' }
  write_file("data/journal", bytes)
}

type Mishap = nothing | lost | restored_from_last_run | damaged(line: u8)

type Report = arrive | damage | deliver

data Run { report: Report, is_first_carton: Bool, then: Mishap }

type Runs = List<Run> where 2 <= it.size <= 5

test "a message has the same key and text on a retry, or after a crash"
    with scenarios, Peers = Servers { refusals: [FakeResponse { status: 400 }] } {
  with_config(posting(), () => {
    process = start_command(command, piped_input: "{s1_booking}\n{c1_arrival}\n")
    expect becomes_true(500ms, () => Peers.tries.size == 1)
    crashes = each(false, true)
    if crashes {
      power_loss()
      expect run_command(command) == CommandResult {}
    } else {
      expect process.wait_for_exit(1m) == 0
    }

    expect posts(Peers.tries) == [first_location, first_location]
  })
}

test "a new data folder's first message doesn't pass for the old one's"
    with scenarios, Peers = Servers { may_reuse_numbers: true } {
  with_config(posting(), () => {
    expect run_in("old", [s1_booking, c1_arrival]) == CommandResult {}
    expect run_in("new", [s1_booking, c1_delivery]) == CommandResult {}
    expect posts(accepted_by("acme")) == [first_location, first_delivered]
  })
}

test "a message doesn't pass for one that was on a damaged last line"
    with scenarios, Peers = Servers { may_reuse_numbers: true } {
  with_config(posting(), () => {
    for line in [s1_booking, c1_arrival] { expect run_in("data", [line]) == CommandResult {} }
    expect journal_text().lines()[2].contains("location")
    damage_journal_at(3)

    result = run_in("data", [c1_delivery])
    expect result.exit_code == 0 and result.stderr.starts_with("dropping the journal's last")
    expect posts(accepted_by("acme")) == [first_location, first_delivered]
  })
}

test "each data folder numbers its own printed lines" with scenarios {
  with_config(printing(), () => {
    second_delivered = first_delivered.body.replace(`"id":1`, `"id":2`)
    expect run_in("old", [s1_booking, c1_arrival])
      == CommandResult { stdout: "{first_location.body}\n" }
    expect run_in("new", [s1_booking, c1_delivery])
      == CommandResult { stdout: "{first_delivered.body}\n" }
    expect run_in("old", [s1_booking, c1_arrival, c1_delivery])
      == CommandResult { stdout: "{second_delivered}\n" }
  })
}

test "whatever happens to the data folder, posts share a key just if they share their text" (
  runs: Runs,
) with scenarios, Peers = Servers { may_reuse_numbers: true } {
  with_config(posting(), () => {
    for run in runs {
      backup = journal_text()
      carton = if run.is_first_carton { "C1" } else { "C2" }
      report = "1 {carton} {run.report.name} Reno"
      input = booking_line("S1", "acme", ["C1", "C2"]) + scan_lines([report])
      expect run_command(command, input: input).exit_code == 0
      expect heard_by("acme").any(text => text.contains(report))

      match run.then {
        :nothing => {}
        :lost => remove_file("data/journal")
        :restored_from_last_run => write_file("data/journal", backup)
        :damaged(line) => damage_journal_at(1 + Int(line) % journal_text().lines().size)
      }
    }

    all = posts(Peers.tries)
    for one in all {
      for other in all { expect (one.key == other.key) == (one.body == other.body) }
    }
  })
}
