// Lines that are refused for their form or their date.
import json
import server/scenarios { run_command }
import ../main { command, run_in, with_config }
import ../scans { Reading }
import ../shorthand { scan }
import ./helpers/configs { printing }
import ./helpers/lines { booking_line, scan_lines, summaries, void_of }
import ./helpers/samples { c1_arrival, first_location, s1_booking }

test "a bad line is reported, and the rest are used" with scenarios {
  with_config(printing(), () => {
    input = "\n\{\n"
      + booking_line("S1", "nobody", ["C1"])
      + booking_line("S1", "acme", [])
      + booking_line("S1", "acme", ["C1"])
      + scan_lines(["1 C1 deliver Shop"])
    result = run_command(command, input: input)
    expect result.exit_code == 1
    expect summaries(result.stdout) == ["1 S1 delivered: 1 C1 deliver Shop (C1)"]
    expect result.stderr.lines() == [
      "line 2 was refused: must be JSON, but ends too soon",
      "line 3 was refused: the customer isn't in the config",
      `line 4 was refused: "pieces": must be one or more different cartons`,
    ]
  })
}

test "a line with an unknown field, or from the future, is refused" with scenarios {
  with_config(printing(), () => {
    booking = booking_line("S1", "acme", ["C1"])
    delivery = scan_lines(["1 C1 deliver Shop"])
    ahead = Frozen.of(Reading { ..scan("1 C1 arrive Ely").value, at: Clock.now() + 61m })
    (bad_line, reason): (Text, Str) = each(
      (booking.replace("}", `,"rush":true}`), "isn't allowed here"),
      (delivery.replace("}", `,"signed":true}`), "isn't allowed here"),
      ("{json.encode(ahead)}\n", "more than an hour from now"),
    )
    result = run_command(command, input: bad_line + booking)
    expect result.exit_code == 1 and result.stdout == ""
    expect result.stderr.lines() is [line]
      and line.starts_with("line 1 was refused")
      and line.contains(reason)
  })
}

test "a blank line is skipped but counted, and no refused scan has any effect" with scenarios {
  with_config(printing(), () => {
    input = booking_line("S1", "acme", ["C1"])
      + "\n\{\n"
      + booking_line("S2", "nobody", ["C2"])
      + `{"type":"load","at":"2025-01-06T01:00:00Z","unit":"trailer:T1","into":"pallet:P1"}`
      + "\n"
      + scan_lines(["1 C1 deliver Ely"]).replace("}", `,"signed":true}`)
      + scan_lines(["1 C1 arrive Ely"]).replace("2027", "2125")
      + scan_lines(["2 C1 arrive Reno"])
    result = run_command(command, input: input)
    expect result.exit_code == 1
    expect summaries(result.stdout) == ["1 S1 location: 2 C1 arrive Reno (C1)"]
    expect result.stderr.lines().map(line => "{line.cut(':').0}")
      == List.filled_by(5, index => "line {3 + index} was refused")
  })
}

test "a void of any other form is refused" with scenarios {
  with_config(printing(), () => {
    bad_line: Text = each(
      `{"type":"void"}` + "\n",
      void_of("null"),
      void_of("[{c1_arrival}]"),
      void_of(s1_booking),
      void_of(void_of(c1_arrival).trim()),
      void_of(c1_arrival + `,"why":"typo"`),
      void_of(c1_arrival.replace("}", `,"why":"typo"}`)),
      void_of(c1_arrival.replace(`,"place":"Reno"`, "")),
      void_of(`{"type":"load","at":"2025-01-06T09:00:00Z","unit":"pallet:P1","into":"carton:C1"}`),
    )
    result = run_in("data", [bad_line.trim(), s1_booking, c1_arrival])
    expect result.exit_code == 1 and result.stdout == "{first_location.body}\n"
    expect result.stderr.lines() is [line] and line.starts_with("line 1 was refused")
  })
}

test "a revision has to be a whole number from 1" with scenarios {
  with_config(printing(), () => {
    revision = each("0", "-1", "1.5", `"2"`, "null", "true")
    result = run_in("data", [s1_booking.replace("}", ",\"revision\":{revision}}"), c1_arrival])
    expect result.exit_code == 1 and result.stdout == "" and result.stderr.contains("revision")
  })
}
