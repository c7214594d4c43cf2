// A slow model of the freight, which shares no code with the program. It sorts all the scans and
// acts them out from the start.
import random

// `detail` is the place, the note or the container.
pub data Event { minute: Int, verb: Text, label: Text, detail: Text }

pub const cartons: List<Text> = ["C1", "C2", "C3"]
const pallets: List<Text> = ["P1", "P2"]
const trailers: List<Text> = ["T1", "T2"]
const dock_order: List<Text> = ["arrive", "damage", "unload", "load", "deliver", "depart"]

// The form that `shorthand.scan` reads.
pub fn Event.text(self) -> Text { "{@minute} {@label} {@verb} {@detail}" }

fn pick(edit rng: random.Rng, choices: List<Text>) -> Text { choices[rng.below(choices.size)] }

// Returns events in no order of time. There are so few units and minutes that most of them
// interact, and some have the same time or are repeats.
pub fn random_events(seed: u64) -> List<Event> {
  var rng = random.new(seed), events = List<Event>()
  minutes = 1 + rng.below(30)
  for _ in 0..rng.below(50) {
    place = pick(edit rng, ["Reno", "Elko"])
    (verb, labels, details): (Text, List<Text>, List<Text>) = match rng.below(16) {
      0..=3 => ("load", cartons, pallets + ["T1"])
      4..=6 => ("load", pallets, trailers)
      7 => ("unload", cartons + pallets, [""])
      8..=10 => ("depart", trailers + trailers + ["P1"], [place])
      11..=13 => ("arrive", trailers + trailers + ["C1"], [place])
      14 => ("damage", cartons + ["P1", "T1"], ["wet", "torn"])
      else => ("deliver", cartons + pallets + ["T1"], [place])
    }

    (label, detail) = (pick(edit rng, labels), pick(edit rng, details))
    events.push(Event { minute: rng.below(minutes), verb, label, detail })
  }

  events
}

fn in_order(events: [Event]) -> List<Event> {
  events.sorted_by(
    e => (e.minute, dock_order.find(e.verb) else panic("no such verb"), e.label[..], e.detail[..])
  )
}

// What each unit is directly inside.
type Holders = Map<Text, Text>

fn act_out(edit holders: Holders, event: Event) {
  if event.verb == "load" { holders[event.label] = event.detail }
  if event.verb == "unload" or event.verb == "deliver" { holders.swap_remove(event.label) }
  if event.verb == "deliver" and trailers.has(event.label) {
    holders.retain((_, holder) => holder != event.label)
  }
}

fn nest_in(holders: Holders, carton: Str) -> List<Text> {
  var labels: List<Text> = [carton]
  while holders.get(labels[labels.size - 1]) is some(holder) { labels.push(holder) }
  labels
}

// The carton, and all that it's inside after the events.
pub fn nest(events: [Event], carton: Str) -> List<Text> {
  var holders: Holders = Map()
  for event in in_order(events) { act_out(edit holders, event) }
  nest_in(holders, carton)
}

pub fn journey(events: [Event], carton: Str) -> List<Event> {
  var holders: Holders = Map(), happened = List<Event>()
  for event in in_order(events) {
    applies = if happened.any(e => e.verb == "deliver") {
      event.verb == "damage" and event.label == carton
    } else {
      event.verb != "load" and event.verb != "unload" and nest_in(holders, carton).has(event.label)
    }

    if applies { happened.push_unique(event) }
    act_out(edit holders, event)
  }

  happened
}

pub fn delivery(events: [Event], carton: Str) -> Event? {
  journey(events, carton).first_where(event => event.verb == "deliver")
}

// The place where the carton stands, and its last movement. Each is empty if there's none.
fn whereabouts(events: [Event], carton: Str) -> (Text, Text) {
  var place = "", movement = ""
  for event in journey(events, carton) {
    if event.verb == "arrive" { (place, movement) = (event.detail, event.text()) }
    if event.verb == "depart" { (place, movement) = ("", event.text()) }
    if event.verb == "deliver" { place = event.detail }
  }

  (place, movement)
}

pub fn are_apart(events: [Event], a: Str, b: Str) -> Bool {
  (first, second) = (whereabouts(events, a), whereabouts(events, b))
  if first.0 != "" and second.0 != "" { first.0 != second.0 } else { first.1 != second.1 }
}
