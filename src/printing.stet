// Prints each message on a line of its own, even if an earlier one was cut off partway.
import io
import semaphore
import tasks
import ./desk { Desk }

// One sender prints at a time, so that each knows how the last write ended.
pub shared port Turns = semaphore.Semaphore

// Returns false if the task is canceled before its turn.
pub fn print_line(text: Str) -> Bool {
  claim if succeeds and result { io.write_stdout returned _ }

  semaphore.with_permit(Turns, () => write_line(text)) catch tasks.CancelReason(_) { return false }
  true
}

fn write_line(text: Str) {
  start = if Desk.may_be_mid_line() { "\n" } else { "" }
  io.write_stdout("{start}{text}\n") catch e {
    Desk.mark_mid_line(true)
    fail e
  }

  Desk.mark_mid_line(false)
}
