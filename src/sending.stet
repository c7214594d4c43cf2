// Sends one recipient's messages, in order and at that recipient's pace.
import io
import json
import tasks
import ./config { Route }
import ./desk { Desk }
import ./messages { Message }
import ./printing
import ./tracker { Receipt }
import ./webhooks

// Returns when the input has ended and the recipient is owed nothing, or the task is canceled.
pub fn send_all(route: Route) {
  // Only this recipient's next message is sent, and only once it's been saved.
  claim before desk.wait_for_message(to) { to == route.to }
  claim before desk.wait_until_saved() {
    desk.wait_for_message.calls.size == desk.wait_until_saved.calls.size + 1
  }

  claim before send(used, message) {
    identical(used, route)
      and last desk.wait_for_message returned some(next)
      and next == message
      and last desk.wait_until_saved returned true
      and desk.wait_until_saved.calls.size == desk.wait_for_message.calls.size
  }

  // A message only leaves the queue once it's been accepted.
  claim before Desk.mark_sent(receipt) {
    receipt.to == route.to and last send(_, message) returned true and message.id == receipt.id
  }

  var next_turn = Clock.monotonic() + first_wait(route)
  while desk.wait_for_message(route.to) is some(message) {
    // This waits for both the message and the receipt for the one before it. So after a crash, only
    // this message can be sent again.
    if not desk.wait_until_saved() or not sleep_until(next_turn) { return }
    if not send(route, message) { return }

    Desk.mark_sent(Receipt { to: route.to, id: message.id, at: Clock.now() })
    next_turn = Clock.monotonic() + route.interval
  }
}

// Returns false if the task is canceled.
fn send(route: Route, message: Message) -> Bool {
  claim before webhooks.post_until_accepted(url, posted, _) {
    identical(route.destination, :webhook(url)) and posted == message
  }

  claim before io.write_stdout(_) { route.destination is :stdout }
  claim if succeeds and result {
    io.write_stdout returned _ or webhooks.post_until_accepted returned true
  }

  match route.destination {
    :stdout => printing.print_line(json.encode(message))
    :webhook(url) => webhooks.post_until_accepted(url, message, route.interval)
  }
}

// The pace carries over from the last run. If the clock has been set back since, it waits just one
// interval.
fn first_wait(route: Route) -> Duration {
  last_sent = Desk.last_sent(route.to) else return 0s
  route.interval - max(Clock.now() - last_sent, 0s)
}

// Returns false if the task is canceled.
fn sleep_until(time: MonotonicTime) -> Bool {
  tasks.sleep(max(time - Clock.monotonic(), 0s)) is :woke
}
