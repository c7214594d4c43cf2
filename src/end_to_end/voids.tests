// Taking back a scan.
import json
import server/scenarios { CommandResult, Peers, run_command }
import ../main { command, run_in, run_quietly, with_config }
import ./helpers/configs { posting, printing }
import ./helpers/lines { booking_line, revision_line, scan_lines, summaries, void_line, void_of }
import ./helpers/samples { c1_arrival, s1_booking }
import ./helpers/servers { Servers, heard_by }

with Peers = Servers {}

test "a voided delivery gives way to the real one, and stays voided in a later run" with scenarios {
  with_config(printing(), () => {
    booking = booking_line("S1", "acme", ["C1"])
    trip = [
      "1 C1 load T1", "2 T1 depart Reno", "3 T1 deliver Elko", "4 T1 depart Elko",
      "5 C1 deliver Ely",
    ]
    void = void_line("3 T1 deliver Elko")
    expect run_quietly(booking + scan_lines(trip) + void) == [
      "1 S1 location: 2 T1 depart Reno (C1)",
      "2 S1 delivered: 3 T1 deliver Elko (C1)",
      "3 S1 correction: not 3 T1 deliver Elko (C1), 4 T1 depart Elko (C1)",
      "4 S1 delivered: 5 C1 deliver Ely (C1)",
    ]

    again = scan_lines(trip.reversed()) + booking + void
    expect run_quietly(again + scan_lines(["6 C1 damage wet"]))
      == ["5 S1 damage: 6 C1 damage wet (C1)"]
  })
}

test "a void that comes before its scan is logged once and kept, whatever its date" with scenarios {
  with_config(printing(), () => {
    ahead = `{"type":"arrive","at":"2125-01-06T09:00:00Z","unit":"trailer:T1","place":"Ely"}`
    in_another_zone =
      `{"type":"load","at":"2027-01-04T16:02:00-08:00","unit":"carton:C1","into":"trailer:T2"}`
    input = booking_line("S1", "acme", ["C1"])
      + void_of(in_another_zone)
      + scan_lines(["1 C1 load T1", "2 C1 load T2", "3 T2 depart Reno", "4 T1 depart Reno"])
      + void_line("4 T1 depart Elko")
      + void_of(ahead)
      + "{ahead}\n"
    result = run_command(command, input: input)
    expect result.exit_code == 0
    expect summaries(result.stdout) == ["1 S1 location: 4 T1 depart Reno (C1)"]
    expect result.stderr
      == [2, 7, 8]
        .map(line => "the void on line {line} matches no scan yet, and is kept\n")
        .join("")
    expect run_quietly("{ahead}\n" + input + scan_lines(["4 T1 depart Elko"])).is_empty()
  })
}

test "voiding a pallet's loading puts its cartons back on the other trailer" with scenarios {
  with_config(printing(), () => {
    input = booking_line("S1", "acme", ["C1", "C2"])
      + scan_lines([
        "1 C1 load P1", "1 C2 load P1", "2 P1 load T1", "3 P1 load T2", "4 T1 depart Reno",
        "5 T2 depart Reno",
      ])
      + `{"type":"damage","at":"2027-01-05T00:06:00Z","unit":"trailer:T1"}`
      + "\n"
      + void_line("3 P1 load T2")
      + void_of(`{"type":"damage","at":"2027-01-05T00:06:00.000Z","unit":"trailer:T1","note":""}`)
    expect run_quietly(input) == [
      "1 S1 location: 5 T2 depart Reno (C1 C2)",
      "2 S1 correction: not 5 T2 depart Reno (C1 C2), 4 T1 depart Reno (C1 C2)",
      "3 S1 damage: 6 T1 damage  (C1 C2)",
      "4 S1 correction: not 6 T1 damage  (C1 C2)",
    ]
  })
}

test "a scan that's copied from a message is voided, and one a microsecond later isn't"
    with scenarios {
  with_config(printing(), () => {
    first = run_in("data", [s1_booking, c1_arrival.replace(":00Z", ":00.1234567Z")])
    printed = json.parse(first.stdout)
    expect run_quietly(void_of(printed.at("scan").json().text())) is [correction]
      and correction.starts_with("2 S1 correction: not")
    expect run_quietly(c1_arrival.replace(":00Z", ":00.123457Z")) is [location]
      and location.starts_with("3 S1 location")
  })
}

test "whatever fails, what's taken back is withdrawn once, and stays taken back" with scenarios {
  with_config(posting(acme_queue_size: 100), () => {
    first =
      booking_line("S1", "acme", ["C1"]) + scan_lines(["1 C1 arrive Reno", "2 C1 deliver Reno"])
    mends = void_line("2 C1 deliver Reno")
      + revision_line("S1", 2, [])
      + booking_line("S2", "bolt", ["C1"])
    expect run_command(command, input: first) == CommandResult {}
    _ = simulate(() => run_command(command, input: mends))
    expect run_command(command, input: first + mends + first).exit_code == 0
    expect heard_by("bolt") == ["1 S2 correction: 1 C1 arrive Reno (C1)"]
    expect heard_by("acme") == [
      "1 S1 location: 1 C1 arrive Reno (C1)",
      "2 S1 delivered: 2 C1 deliver Reno (C1)",
      "3 S1 correction: not 2 C1 deliver Reno (C1)",
      "4 S1 correction: not 1 C1 arrive Reno (C1)",
    ]
  })
}
