// What customers and dispatchers are told of scans, in whatever order those come.
import server/scenarios
import ../main { run_quietly, with_config }
import ./helpers/configs { locations_off, printing }
import ./helpers/lines { booking_line, revision_line, scan_lines, void_line }

// P1 is delivered with T1, and is then used again.
fn reused_pallet() -> Text {
  booking_line("S1", "acme", ["C1"])
    + scan_lines(["1 C1 load P1", "2 P1 load T1", "3 T1 deliver Elko"])
    + booking_line("S2", "acme", ["C2"])
    + scan_lines([
      "4 C2 load P1", "5 T1 depart Reno", "6 T1 deliver Wells", "7 P1 load T2", "8 T2 depart Elko",
      "9 C2 deliver Ely",
    ])
}

test "a later run repairs the story, and input that's given again sends nothing" with scenarios {
  with_config(printing(), () => {
    first = booking_line("S1", "acme", ["C1"])
      + scan_lines(["1 C1 load P1", "2 P1 load T1", "5 T1 depart Reno", "6 T2 depart Reno"])
    expect run_quietly(first) == ["1 S1 location: 5 T1 depart Reno (C1)"]

    late = scan_lines(["3 P1 load T2"])
    expect run_quietly(late)
      == ["2 S1 correction: not 5 T1 depart Reno (C1), 6 T2 depart Reno (C1)"]
    expect run_quietly(first + late).is_empty()
  })
}

test "a late loading scan gives a correction, and then the other trailer's reports" with scenarios {
  with_config(printing(), () => {
    input = booking_line("S1", "acme", ["C1"]) + scan_lines([
      "1 C1 load P1", "2 P1 load T1", "4 T1 depart Reno", "5 T2 depart Reno", "6 T2 damage wet",
      "7 T2 deliver Ely", "3 P1 load T2",
    ])
    expect run_quietly(input) == [
      "1 S1 location: 4 T1 depart Reno (C1)",
      "2 S1 correction: not 4 T1 depart Reno (C1), 5 T2 depart Reno (C1)",
      "3 S1 damage: 6 T2 damage wet (C1)",
      "4 S1 delivered: 7 T2 deliver Ely (C1)",
    ]
  })
}

test "scans with one time are taken in the order of a stop at a dock" with scenarios {
  with_config(printing(), () => {
    input = booking_line("S1", "acme", ["C1"]) + scan_lines([
      "1 C1 load T1", "2 C1 load T2", "2 C1 unload", "2 T1 depart Elko", "2 T2 depart Elko",
      "2 T2 damage torn", "2 T1 damage wet", "2 T2 arrive Elko", "2 T1 arrive Elko",
    ])
    expect run_quietly(input) == [
      "1 S1 location: 2 T2 depart Elko (C1)",
      "2 S1 damage: 2 T1 damage wet (C1)",
      "3 S1 correction: 2 T1 arrive Elko (C1)",
    ]
  })
}

test "after a delivery, only the carton's own damage and what came before are told" with scenarios {
  with_config(printing(), () => {
    input = booking_line("S1", "acme", ["C1"]) + scan_lines([
      "1 C1 load P1", "3 P1 deliver Elko", "4 P1 damage split", "5 C1 depart Elko",
      "6 C1 deliver Ely", "7 C1 damage wet", "2 P1 depart Reno",
    ])
    expect run_quietly(input) == [
      "1 S1 delivered: 3 P1 deliver Elko (C1)",
      "2 S1 damage: 7 C1 damage wet (C1)",
      "3 S1 correction: 2 P1 depart Reno (C1), still delivered",
    ]
  })
}

test "a pallet that was delivered with its trailer doesn't go on with it" with scenarios {
  with_config(printing(), () => {
    expect run_quietly(reused_pallet()) == [
      "1 S1 delivered: 3 T1 deliver Elko (C1)",
      "2 S2 location: 8 T2 depart Elko (C2)",
      "3 S2 delivered: 9 C2 deliver Ely (C2)",
    ]
  })
}

test "a trailer's late delivery takes its pallet out, and a void puts it back" with scenarios {
  with_config(printing(), () => {
    input = booking_line("S2", "acme", ["C2"]) + scan_lines([
      "2 P1 load T1", "4 C2 load P1", "5 T1 depart Reno", "6 T1 deliver Wells", "3 T1 deliver Elko",
    ])
    expect run_quietly(input) == [
      "1 S2 location: 5 T1 depart Reno (C2)",
      "2 S2 delivered: 6 T1 deliver Wells (C2)",
      "3 S2 correction: not 5 T1 depart Reno (C2), not 6 T1 deliver Wells (C2)",
    ]
    expect run_quietly(void_line("3 T1 deliver Elko"))
      == ["4 S2 correction: 5 T1 depart Reno (C2)", "5 S2 delivered: 6 T1 deliver Wells (C2)"]
  })
}

test "a pallet that's loaded again stays aboard when its cartons are delivered singly"
    with scenarios {
  with_config(printing(), () => {
    input = booking_line("S2", "acme", ["C2"]) + booking_line("S3", "acme", ["C3"]) + scan_lines([
      "1 P1 load T1", "1 T1 deliver Elko", "2 C2 load P1", "3 T1 depart Elko", "4 P1 load T1",
      "5 T1 depart Reno", "6 C2 deliver Ely", "8 C3 load P1", "9 T1 depart Ely",
    ])
    expect run_quietly(input) == [
      "1 S2 location: 5 T1 depart Reno (C2)",
      "2 S2 delivered: 6 C2 deliver Ely (C2)",
      "3 S3 location: 9 T1 depart Ely (C3)",
    ]
  })
}

test "dispatchers hear of each separation and reunion, even in a later run" with scenarios {
  with_config(printing([locations_off]), () => {
    input = booking_line("S1", "acme", ["C1", "C2"]) + scan_lines([
      "1 C1 load T1", "1 C2 load T2", "2 T1 depart Reno", "3 T2 depart Reno", "4 T1 arrive Elko",
      "5 T2 arrive Elko",
    ])
    expect run_quietly(input) == [
      "1 S1 separated: 2 T1 depart Reno (C1), never seen (C2)",
      "2 S1 reunited: 4 T1 arrive Elko (C1), 5 T2 arrive Elko (C2)",
    ]

    later = scan_lines(["6 T1 depart Elko", "7 T1 arrive Ely"]) + revision_line("S1", 2, [])
    expect run_quietly(later)
      == ["3 S1 separated: 5 T2 arrive Elko (C2), 6 T1 depart Elko (C1)", "4 S1 reunited: "]
  })
}
