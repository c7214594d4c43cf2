// When a post that wasn't accepted is tried again.
import server/scenarios { FakeResponse, Peers, start_command, wait }
import ../main { command, with_config }
import ./helpers/configs { posting }
import ./helpers/lines { booking_line, scan_lines }
import ./helpers/servers { Servers, heard_by }

with Peers = Servers {}

fn busy_for(seconds: Int) -> FakeResponse {
  FakeResponse { status: 429, headers: [("retry-after", "{seconds}")] }
}

// Runs the worker with one message to post, and returns the whole seconds between its tries.
fn seconds_between_tries(customer: Str) -> List<Int> {
  input = booking_line("S1", customer, ["C1"]) + scan_lines(["1 C1 deliver Shop"])
  expect start_command(command, piped_input: input).wait_for_exit(48h) == 0
  expect heard_by(customer) == ["1 S1 delivered: 1 C1 deliver Shop (C1)"]

  tries = Peers.tries
  expect tries.all(request => request.peer == customer and request.body == tries[0].body)
  List.filled_by(tries.size - 1, i => (tries[i + 1].at - tries[i].at).seconds())
}

test "retries double from 1 s to 5 minutes, and keep to the customer's pace"
    with scenarios, Peers = Servers { refusals: List.filled(11, FakeResponse { status: 400 }) } {
  (customer, waits): (Str, List<Int>) = each(
    ("bolt", [1, 2, 4, 8, 16, 32, 64, 128, 256, 300, 300]),
    ("acme", [5, 5, 5, 8, 16, 32, 64, 128, 256, 300, 300]),
  )
  with_config(posting(), () => { expect seconds_between_tries(customer) == waits })
}

test "a server that asks for a pause gets one"
    with scenarios, Peers = Servers { refusals: [busy_for(90)] } {
  with_config(posting(), () => {
    process = start_command(
      command,
      piped_input: booking_line("S2", "bolt", ["C3"]) + scan_lines(["1 C3 deliver Mill"]),
    )
    wait(89s)
    expect heard_by("bolt").is_empty()
    expect process.wait_for_exit(5s) == 0 and heard_by("bolt").size == 1
  })
}

test "a pause that's asked for lasts at most a day"
    with scenarios, Peers = Servers { refusals: [busy_for(1_000_000)] } {
  with_config(posting(), () => { expect seconds_between_tries("bolt") == [86_400] })
}

test "a try that isn't answered in 10 s has failed"
    with scenarios,
      Peers = Servers {
        refusals: [
          FakeResponse { delay_ms: 10_500 },
          FakeResponse { status: 500, delay_ms: 9_000 },
        ],
      } {
  with_config(posting(), () => { expect seconds_between_tries("bolt") == [10 + 1, 9 + 2] })
}

test "a redirect is a refusal, and isn't followed"
    with scenarios,
      Peers = Servers {
        refusals: [FakeResponse { status: 307, headers: [("location", "/elsewhere")] }],
      } {
  with_config(posting(), () => {
    expect seconds_between_tries("bolt") == [1] and Peers.tries[1].route == Peers.tries[0].route
  })
}
