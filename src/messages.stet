// What customers and dispatchers are sent.
import format
import json { Json }
import ./scans { Scan }

pub type Recipient = customer(Text) | dispatchers

pub fn Recipient.label(self) -> Text {
  match self {
    :customer(name) => "customer:{name}"
    :dispatchers => "dispatchers"
  }
}

// The settings that decide which messages a recipient gets.
pub data Preferences { queue_size: Size, wants_locations: Bool = true }

// Each recipient's messages are numbered from 1.
pub data Message { to: Recipient, id: Int, shipment: Text, news: format.Flat<News> }

pub type News =
  | location(Update)
  | damage(Update)
  | partly_delivered(Update)
  | delivered(Update)
  | correction(Correction)
  | separated(Alert)
  | reunited(Alert)

// A scan, and the shipment's pieces that it applies to.
pub data Update { scan: Scan, pieces: List<Text> }

// `is_delivered` says whether the shipment counts as delivered after the correction.
pub data Correction { withdrawn: List<Update>, added: List<Update>, is_delivered: Bool }

// Where each piece was last reported, and which pieces have never been.
pub data Alert { last_seen: List<Update>, never_seen: List<Text> }

pub News is Json { tag = :member("type") }
pub Recipient is Json
pub Message is Json

pub spec fn lists(updates: [Update], carton: Str, scan: Scan) -> Bool {
  any update in updates { update.scan == scan and update.pieces.has(carton) }
}

pub fn News.is_alert(self) -> Bool { self is :separated(_) | :reunited(_) }

// Whether this news tells the customer that the scan applies to the carton.
pub spec fn News.asserts(self, carton: Str, scan: Scan) -> Bool {
  match self {
    :location(update) | :damage(update) | :partly_delivered(update) | :delivered(update) =>
      update.scan == scan and update.pieces.has(carton)
    :correction(correction) => lists(correction.added, carton, scan)
    :separated(_) | :reunited(_) => false
  }
}

// Whether it tells the customer that the scan doesn't apply after all.
pub spec fn News.withdraws(self, carton: Str, scan: Scan) -> Bool {
  self is :correction(correction) and lists(correction.withdrawn, carton, scan)
}

pub spec fn News.says_something(self) -> Bool {
  match self {
    :location(update) | :damage(update) | :partly_delivered(update) | :delivered(update) =>
      not update.pieces.is_empty()
    :correction(correction) => (any update in correction.withdrawn { not update.pieces.is_empty() })
      or any update in correction.added { not update.pieces.is_empty() }
    :separated(_) | :reunited(_) => true
  }
}

// Whether it's news for a customer, and its type fits its scan.
pub spec fn News.has_right_type(self) -> Bool {
  match self {
    :location(update) => update.scan.action.value is :arrive(_) | :depart(_)
    :damage(update) => update.scan.action.value is :damage(_)
    :partly_delivered(update) | :delivered(update) => update.scan.action.value is :deliver(_)
    :correction(correction) => every carton: Text {
      every scan: Scan {
        not lists(correction.added, carton, scan) or scan.action.value is :arrive(_) | :depart(_)
      }
    }
    :separated(_) | :reunited(_) => false
  }
}

// Whether a customer who has read all this news believes that the scan applies to the carton.
pub spec fn says(story: [News], carton: Str, scan: Scan) -> Bool {
  last = story.last() else return false
  last.asserts(carton, scan)
    or (says(story[..story.size - 1], carton, scan) and not last.withdraws(carton, scan))
}

// Whether they believe that the whole shipment is delivered.
pub spec fn says_delivered(story: [News]) -> Bool {
  last = story.last() else return false
  match last {
    :delivered(_) => true
    :partly_delivered(_) => false
    :correction(correction) => correction.is_delivered
    :location(_) | :damage(_) | :separated(_) | :reunited(_) =>
      says_delivered(story[..story.size - 1])
  }
}

pub proof fn alerts_tell_customers_nothing(story: [News]) {
  spec updates = story.filter(news => not news.is_alert())
  claim says_delivered(updates) == says_delivered(story)
  claim every carton: Text {
    every scan: Scan { says(updates, carton, scan) == says(story, carton, scan) }
  }
}

// Whether the dispatchers believe that the pieces are separated.
pub spec fn says_separated(story: [News]) -> Bool {
  story.last_where(news => news.is_alert()) is some(:separated(_))
}
