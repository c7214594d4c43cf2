// Sends one recipient's messages, in order and at that recipient's pace.
import io
import json
import tasks
import ./config { Route }
import ./desk { Desk }
import ./tracker { Receipt }
import ./webhooks

// Returns when the input has ended and the recipient is owed nothing, or the task is canceled.
pub fn send_all(route: Route) {
  var next_turn = Clock.monotonic() + first_wait(route)
  while desk.wait_for_message(route.to) is some(message) {
    // This waits for both the message and the receipt for the one before it. So after a crash, only
    // this message can be sent again.
    if not desk.wait_until_saved() or not sleep_until(next_turn) { return }

    match route.destination {
      :stdout => io.write_stdout("{json.encode(message)}\n")
      :webhook(url) => if not webhooks.post_until_accepted(url, message, route.interval) { return }
    }

    Desk.mark_sent(Receipt { to: route.to, id: message.id, at: Clock.now() })
    next_turn = Clock.monotonic() + route.interval
  }
}

// The pace carries over from the last run. If the clock has been set back since, it waits just one
// interval.
fn first_wait(route: Route) -> Duration {
  last_sent = Desk.last_sent(route.to) else return 0s
  route.interval - max(Clock.now() - last_sent, 0s)
}

// Returns false if the task is canceled.
fn sleep_until(time: MonotonicTime) -> Bool {
  tasks.sleep(max(time - Clock.monotonic(), 0s)) is :woke
}
