// Reads bookings and scans from standard input, one JSON object to a line.
import io
import json { Json }
import system
import tasks
import ./desk { Desk, Input }
import ./scans { Scan }
import ./shipments { Booking }

type BookingLine = book(Booking)

BookingLine is Json { tag = :member("type") }

fn parse(line: [u8]) -> Input {
  if json.parse(line).at("type").text() != "book" { return :scan(json.decode_strict<Scan>(line)) }
  :book(booking) = json.decode_strict<BookingLine>(line)
  :booking(booking)
}

// Returns why the line was refused, if it was.
fn submit(line: [u8]) -> LogLine? {
  input = parse(line) catch e { return "{e}" }
  Desk.submit(input, Clock.now())?.reason
}

// This keeps a fast input from getting far ahead of a slow disk.
const lines_between_saves = 1000

// Reads until the input ends or the task is canceled, and returns how many lines were refused.
pub fn read_all() -> Int {
  var input = io.stdin(), line_number = 0, refused = 0
  while tasks.yield_now() and input.read_line() is some(line) {
    line_number += 1
    if not line.trim().is_empty() and submit(line) is some(reason) {
      Log.line("line {line_number} was refused: {reason}")
      refused += 1
    }

    if line_number % lines_between_saves == 0 and not desk.wait_until_saved() { break }
  }

  Desk.end_input()
  refused
}
