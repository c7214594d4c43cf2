// What customers and dispatchers are sent.
import format
import json { Json }
import ./scans { Scan }

pub type Recipient = customer(Text) | dispatchers

pub fn Recipient.label(self) -> Text {
  match self {
    :customer(name) => "customer:{name}"
    :dispatchers => "dispatchers"
  }
}

// Each recipient's messages are numbered from 1.
pub data Message { to: Recipient, id: Int, shipment: Text, news: format.Flat<News> }

pub type News =
  | location(Update)
  | damage(Update)
  | partly_delivered(Update)
  | delivered(Update)
  | correction(Correction)
  | separated(Alert)
  | reunited(Alert)

// A scan, and the shipment's pieces that it applies to.
pub data Update { scan: Scan, pieces: List<Text> }

// `is_delivered` says whether the shipment still counts as delivered after the correction.
pub data Correction { withdrawn: List<Update>, added: List<Update>, is_delivered: Bool }

// Where each piece was last reported, and which pieces have never been.
pub data Alert { last_seen: List<Update>, never_seen: List<Text> }

pub News is Json { tag = :member("type") }
pub Recipient is Json
pub Message is Json
