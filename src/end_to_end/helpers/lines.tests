// Writes lines of input, and reads printed or posted messages, in the shorthand.
import json
import ../../messages { Message }
import ../../shorthand { news_text, scan, unit }

pub fn booking_line(shipment: Str, customer: Str, labels: [Str]) -> Text {
  pieces = labels.map(label => unit(label))
  json.object()
      .put("type", "book")
      .put("shipment", shipment)
      .put("customer", customer)
      .put("pieces", pieces)
      .finish()
    + "\n"
}

pub fn revision_line(shipment: Str, revision: Int, labels: [Str], customer: Str = "acme") -> Text {
  booking_line(shipment, customer, labels).replace("}", ",\"revision\":{revision}}")
}

pub fn scan_lines(texts: [Str]) -> Text {
  texts.map(text => "{json.encode(scan(text))}\n").join("")
}

pub fn void_of(scan_json: Str) -> Text { `{"type":"void","scan":` + scan_json + "}\n" }

pub fn void_line(text: Str) -> Text { void_of(json.encode(scan(text))) }

pub fn summary(body: Str) -> Text {
  message = json.try_decode<Message>(body) else panic("not a message: {body}")
  "{message.id} {message.shipment} {news_text(message.news.value)}"
}

pub fn summaries(output: Str) -> List<Text> { output.lines().map(line => summary(line)) }

// After a run that was cut short, the first message follows an empty line.
pub fn summaries_after_cut(output: Str) -> List<Text> {
  expect output.is_empty() or output.starts_with("\n")
  summaries(output.trim_prefix("\n"))
}
