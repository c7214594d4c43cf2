// A short way to write scans and messages in tests.
import format
import ./messages { Alert, News, Update }
import ./scans { Action, Damage, Loading, Reading, Scan, Stop, Unit }

// Expands a label such as "C1", "P1" or "T1".
pub fn unit(label: Str) -> Unit {
  match label[0] {
    'C' => "carton:{label}"
    'P' => "pallet:{label}"
    else => "trailer:{label}"
  }
}

pub fn midnight() -> Moment { Moment.from_seconds(1_799_107_200) }  // 2027-01-05

// Reads a minute, a label and an action, as in "5 C1 load P1" or "9 T1 arrive Reno".
pub fn scan(text: Str) -> Scan {
  words = text.words().list()
  action: Action = match words[2..] {
    ["arrive", place] => :arrive(Stop { place })
    ["damage", note] => :damage(Damage { note })
    ["unload"] => :unload
    ["load", label] => :load(Loading { into: unit(label) })
    ["deliver", place] => :deliver(Stop { place })
    ["depart", place] => :depart(Stop { place })
    else => panic("not a scan: {text}")
  }

  minute = words[0].to_int() else panic("not a minute: {text}")
  Frozen.of(Reading {
    at: midnight() + 1m * minute,
    unit: unit(words[1]),
    action: format.Flat(action),
  })
}

fn label_of(name: Str) -> Str { name.cut(':').1 else panic("not a unit: {name}") }

// The reverse of `scan`, for a report.
fn scan_text(report: Scan) -> Text {
  action = match report.action.value {
    :arrive(stop) => "arrive {stop.place}"
    :damage(damage) => "damage {damage.note}"
    :deliver(stop) => "deliver {stop.place}"
    :depart(stop) => "depart {stop.place}"
    :load(_) | :unload => panic("nobody is told about loading")
  }

  "{(report.at - midnight()).seconds() / 60} {label_of(report.unit)} {action}"
}

fn labels(cartons: [Text]) -> Text { cartons.map(carton => label_of(carton)).join(" ") }

fn update_text(update: Update) -> Text { "{scan_text(update.scan)} ({labels(update.pieces)})" }

fn alert_text(alert: Alert) -> Text {
  var parts = alert.last_seen.map(update => update_text(update))
  if not alert.never_seen.is_empty() { parts.push("never seen ({labels(alert.never_seen)})") }
  parts.join(", ")
}

pub fn news_text(news: News) -> Text {
  match news {
    :location(update) => "location: {update_text(update)}"
    :damage(update) => "damage: {update_text(update)}"
    :partly_delivered(update) => "partly_delivered: {update_text(update)}"
    :delivered(update) => "delivered: {update_text(update)}"
    :separated(alert) => "separated: {alert_text(alert)}"
    :reunited(alert) => "reunited: {alert_text(alert)}"
    :correction(correction) => {
      var parts = correction.withdrawn.map(update => "not {update_text(update)}")
      parts += correction.added.map(update => update_text(update))
      if correction.is_delivered { parts.push("still delivered") }
      "correction: {parts.join(", ")}"
    }
  }
}
