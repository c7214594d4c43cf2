// The recipients' servers, for a test file that says `with Peers = Servers {}`.
import json
import server/scenarios { FakeResponse, PeerRequest, Peers, set_peer, start_command, wait }
import ../../main { command }
import ../../messages { Message }
import ./lines { booking_line, summary }
import ./samples { c1_arrival }

// Each server drops a repeat by its key.
pub shared type Servers {
  pub accepted: Map<Text, List<PeerRequest>> = Map(),
  // The responses that the first requests get.
  pub refusals: List<FakeResponse> = [],
  pub tries: List<PeerRequest> = [],
  // Numbers have to count up by one, unless the test loses saved history.
  pub may_reuse_numbers: Bool = false,
}

pub Servers is Peers {
  fn respond(edit self, request: PeerRequest) -> FakeResponse {
    @tries.push(request)
    if not @refusals.is_empty() { return @refusals.remove(0) }

    message = json.try_decode<Message>(request.body) else panic("not a message")
    expect message.to.label().trim_prefix("customer:") == request.peer
    edit accepted = @accepted.get_or_insert(request.peer, [])
    key = request.header("idempotency-key")
    if accepted.first_where(earlier => earlier.header("idempotency-key") == key) is some(earlier) {
      expect earlier.body == request.body
    } else {
      expect @may_reuse_numbers or message.id == accepted.size + 1
      accepted.push(request)
    }

    FakeResponse {}
  }
}

with Peers = Servers {}

pub fn accepted_by(name: Str) -> List<PeerRequest> { Peers.accepted.get(name) else [] }

pub fn heard_by(name: Str) -> List<Text> { accepted_by(name).map(request => summary(request.body)) }

pub data Post { key: Text?, body: Text }

pub fn posts(requests: [PeerRequest]) -> List<Post> {
  requests.map(request => Post { key: request.header("idempotency-key"), body: request.body })
}

// Stops a run while its servers are down, which leaves `first_location` and an alert queued.
pub fn leave_messages_queued() {
  for name in ["acme", "dispatchers"] { set_peer(name, :down) }
  input = booking_line("S1", "acme", ["C1", "C2"]) + "{c1_arrival}\n"
  process = start_command(command, piped_input: input)
  wait(2s)
  process.signal(:term)
  expect process.wait_for_exit(1s) == 143
  for name in ["acme", "dispatchers"] { set_peer(name, :ok) }
}
