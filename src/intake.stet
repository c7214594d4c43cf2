// Reads bookings, scans and voids from standard input, one JSON object to a line.
import io
import json { Json }
import system
import tasks
import ./bookings { Booking }
import ./desk { Desk, Input }
import ./scans { Scan }

// A line that isn't a scan.
type Instruction = book(Booking) | void(Void)
data Void { scan: Scan }

Instruction is Json { tag = :member("type") }

fn parse(line: [u8]) -> Input {
  if json.parse(line).at("type").text() is not "book" | "void" {
    return :scan(json.decode_strict<Scan>(line))
  }

  match take json.decode_strict<Instruction>(line) {
    :book(booking) => :booking(booking)
    :void(void) => :void(void.scan)
  }
}

// Returns why the line was refused, if it was.
fn submit(line: [u8], line_number: Int) -> LogLine? {
  input = parse(line) catch e { return "{e}" }
  match desk.submit(input) {
    :accepted => {}
    :unmatched_void => Log.line("the void on line {line_number} matches no scan yet, and is kept")
    :refused(refusal) => return refusal.reason
  }

  none
}

// This keeps a fast input from getting far ahead of a slow disk.
const lines_between_saves = 1000

// Reads until the input ends or the task is canceled, and returns how many lines were refused.
pub fn read_all() -> Int {
  var input = io.stdin(), line_number = 0, refused = 0
  while tasks.yield_now() and input.read_line() is some(line) {
    line_number += 1
    if not line.trim().is_empty() and submit(line, line_number) is some(reason) {
      Log.line("line {line_number} was refused: {reason}")
      refused += 1
    }

    if line_number % lines_between_saves == 0 and not desk.wait_until_saved() { break }
  }

  Desk.end_input()
  refused
}
