// Customers who turn locations off, or on again.
import server/scenarios { Peers, run_command, start_command }
import ../main { command, run_quietly, with_config }
import ./helpers/configs { locations_off, one_a_minute, posting, printing, write_config }
import ./helpers/lines { booking_line, revision_line, scan_lines, summaries, void_line, void_of }
import ./helpers/samples { c1_arrival, first_location }
import ./helpers/servers { Servers, leave_messages_queued }

with Peers = Servers {}

test "with locations off, a customer hears just of damage and deliveries" with scenarios {
  with_config(printing([locations_off]), () => {
    input = booking_line("S1", "acme", ["C1", "C2"]) + scan_lines([
      "1 C1 load P1", "2 C2 load P1", "4 T1 depart Reno", "5 T1 damage wet", "3 P1 load T1",
      "6 T1 arrive Elko", "7 C1 deliver Elko", "8 C2 deliver Elko",
    ])
    expect run_quietly(input) == [
      "1 S1 damage: 5 T1 damage wet (C1 C2)",
      "2 S1 partly_delivered: 7 C1 deliver Elko (C1)",
      "3 S1 delivered: 8 C2 deliver Elko (C2)",
    ]
  })
}

test "with locations off, a voided delivery's correction adds no movement" with scenarios {
  with_config(printing([locations_off]), () => {
    input = booking_line("S1", "acme", ["C1"])
      + scan_lines(["1 C1 load T1", "2 T1 depart Reno", "3 T1 deliver Ely", "4 T1 arrive Elko"])
      + void_line("3 T1 deliver Ely")
      + scan_lines(["5 C1 deliver Elko"])
    expect run_quietly(input) == [
      "1 S1 delivered: 3 T1 deliver Ely (C1)",
      "2 S1 correction: not 3 T1 deliver Ely (C1)",
      "3 S1 delivered: 5 C1 deliver Elko (C1)",
    ]
  })
}

test "with locations off, a revision is only told if it changes what was said" with scenarios {
  with_config(printing([locations_off]), () => {
    input = booking_line("S1", "acme", ["C1", "C2"])
      + scan_lines(["1 C1 load P1", "2 C2 load P1", "3 P1 depart Reno"])
      + revision_line("S1", 2, ["C1"])
      + scan_lines(["4 P1 deliver Elko"])
      + revision_line("S1", 3, ["C1", "C2"])
    expect run_quietly(input) == [
      "1 S1 delivered: 4 P1 deliver Elko (C1)",
      "2 S1 correction: ",
      "3 S1 delivered: 4 P1 deliver Elko (C2)",
    ]
  })
}

test "each start reads the setting, and turning locations on catches up" with scenarios {
  with_config(printing([locations_off]), () => {
    input = booking_line("S1", "acme", ["C1"])
      + scan_lines(["1 C1 load T1", "2 T1 depart Reno", "3 T1 arrive Elko"])
    expect run_quietly(input).is_empty()

    write_config(each(printing([`"locations":true`]), printing()))
    expect run_quietly(scan_lines(["4 T1 depart Elko"]))
      == ["1 S1 location: 3 T1 arrive Elko (C1)", "2 S1 location: 4 T1 depart Elko (C1)"]

    write_config(printing([locations_off]))
    expect run_quietly(scan_lines(["5 T1 arrive Ely", "6 C1 deliver Ely"]))
      == ["3 S1 delivered: 6 C1 deliver Ely (C1)"]
  })
}

test "a location that was queued is still sent with locations off, and withdrawn if it's voided"
    with scenarios {
  with_config(posting(), () => {
    leave_messages_queued()
    write_config(printing([locations_off]))
    expect run_command(command).stdout.lines().has(first_location.body)
    expect run_quietly(void_of(c1_arrival)).filter(text => not text.contains("reunited"))
        is [correction]
      and correction.starts_with("2 S1 correction: not")
      and correction.ends_with("C1 arrive Reno (C1)")
  })
}

test "a location that isn't sent takes no pause" with scenarios {
  with_config(printing([locations_off, one_a_minute, `"queue_size":1`]), () => {
    input = booking_line("S1", "acme", ["C1"])
      + scan_lines(["2 C1 arrive Reno", "1 C1 depart Ely", "3 C1 deliver Reno"])
    process = start_command(command, piped_input: input)
    expect process.wait_for_exit(1s) == 0
    expect summaries(process.stdout()) == ["1 S1 delivered: 3 C1 deliver Reno (C1)"]
  })
}
