// Posts a message to a recipient's server.
import backoff
import codec
import json
import sha256
import tasks
import web
import ./messages { Message }

const first_retry = 1s
const longest_retry = 5m

// No message may be skipped, so this never gives up, whatever the status. It leaves at least
// `interval` between tries. Returns false if the task is canceled.
pub fn post_until_accepted(url: Url, message: Message, interval: Duration) -> Bool {
  claim before web.send(target, _) { identical(target, url) }
  claim if result {
    last web.send returned :response(response) and 200 <= response.status <= 299
  }

  var failures = 0
  loop {
    sent = post(url, message)
    if sent is :response(response) and response.ok() { return true }
    if tasks.is_canceled() { return false }

    failures += 1
    delay = max(
      max(interval, requested_delay(sent)),
      backoff.delay_after(failures, first_retry, longest_retry),
    )
    Log.line(
      "{message.to.label()} didn't accept message {message.id}: {sent.describe()}, so trying again in {delay}"
    )
    if tasks.sleep(delay) is not :woke { return false }
  }
}

// Whether the request has an idempotency key that ends with its body's SHA-256.
pub spec fn is_keyed_by_body(request: web.Request) -> Bool {
  request.headers.filter(header => header.0 == "idempotency-key") is [(_, key)]
    and key.ends_with(codec.hex_of(sha256.sha256_of(request.body.data())))
}

fn post(url: Url, message: Message) -> web.SendResult {
  body = json.encode(message)

  // A number is used again if saved history is lost, so it takes the digest to tell messages apart.
  digest = codec.hex(sha256.sha256(body))
  key = "{message.to.label().percent_encode()}-{message.id}-{digest}"
  web.send(url, web.Request {
    method: "POST",
    headers: [("idempotency-key", key)],
    body: :json(body),
    status_only: true,
  })
}

fn requested_delay(sent: web.SendResult) -> Duration {
  :response(response) = sent else return 0s
  response.retry_after(Clock.now()) else 0s
}
