// How a run ends, and what the next one carries on with.
import server/scenarios {
  CommandResult, Peers, move_clock, run_command, set_disk_fault, start_command, wait,
}
import ../main { command, quiet_output, run_quietly, with_config }
import ./helpers/configs { one_a_minute, posting, printing, write_config }
import ./helpers/lines { booking_line, scan_lines, summaries, summaries_after_cut }
import ./helpers/servers { Servers, leave_messages_queued }

with Peers = Servers {}

test "however the tasks take turns, a run that ends well leaves nothing to send again"
    with scenarios {
  with_config(printing(), () => {
    input =
      booking_line("S1", "acme", ["C1"]) + scan_lines(["1 C1 damage wet", "2 C1 deliver Shop"])
    expect simulate(only: [], () => run_quietly(input)).size == 2
    expect run_quietly(input).is_empty()
  })
}

test "the pace carries over a stop by SIGTERM, and a second worker is kept out" with scenarios {
  with_config(printing([one_a_minute]), () => {
    input =
      booking_line("S1", "acme", ["C1"]) + scan_lines(["1 C1 damage wet", "2 C1 deliver Shop"])
    first = start_command(command, piped_input: input)
    wait(10s)
    expect run_command(command)
      == CommandResult { exit_code: 3, stderr: "freight: another worker is using data\n" }
    first.signal(:term)
    expect first.wait_for_exit(1s) == 143 and first.stderr() == ""
    expect summaries(first.stdout()) == ["1 S1 damage: 1 C1 damage wet (C1)"]

    second = start_command(command, piped_input: "")
    wait(45s)
    expect second.stdout() == ""
    expect second.wait_for_exit(10s) == 0
    expect summaries_after_cut(second.stdout()) == ["2 S1 delivered: 2 C1 deliver Shop (C1)"]
  })
}

test "setting the clock back between runs costs only one interval" with scenarios {
  with_config(printing([one_a_minute]), () => {
    input = booking_line("S1", "acme", ["C1"]) + scan_lines(["1 C1 damage wet"])
    expect run_quietly(input).size == 1
    move_clock(-24h)
    process = start_command(command, piped_input: scan_lines(["2 C1 deliver Shop"]))
    wait(59s)
    expect process.stdout() == ""
    expect process.wait_for_exit(2s) == 0 and summaries(process.stdout()).size == 1
  })
}

test "a stop during a slow save loses nothing that was read, and repeats nothing" with scenarios {
  with_config(printing(), () => {
    process = start_command(command)
    wait(1s)
    set_disk_fault(:slow(2s))
    process.type_text(
      booking_line("S1", "acme", ["C1"]) + scan_lines(["1 C1 damage wet", "2 C1 deliver Shop"])
    )
    wait(1s * each(1, 3, 5, 7))
    process.signal(:term)
    expect process.wait_for_exit(30s) == 143
    set_disk_fault(:ok)
    expect summaries(process.stdout()) + summaries_after_cut(quiet_output())
      == ["1 S1 damage: 1 C1 damage wet (C1)", "2 S1 delivered: 2 C1 deliver Shop (C1)"]
  })
}

test "a message that can't be printed is kept for the next run" with scenarios {
  with_config(printing(), () => {
    process = start_command(command)
    process.close_output()
    process.type_text(booking_line("S1", "acme", ["C1"]) + scan_lines(["1 C1 deliver Shop"]))
    expect process.wait_for_exit(1m) == 3
    expect summaries_after_cut(quiet_output()) == ["1 S1 delivered: 1 C1 deliver Shop (C1)"]
  })
}

test "a line that may be cut off is ended once, even if the next run only posts" with scenarios {
  with_config(posting(), () => {
    leave_messages_queued()
    expect run_command(command) == CommandResult {}

    write_config(printing())
    result = run_command(command, input: scan_lines(["1 C1 damage wet", "2 C1 damage torn"]))
    expect summaries_after_cut(result.stdout).size == 2
    expect run_quietly(scan_lines(["3 C1 damage lost"])) == ["4 S1 damage: 3 C1 damage lost (C1)"]
  })
}
