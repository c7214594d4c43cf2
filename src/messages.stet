// What customers and dispatchers are sent.
import json { Json }
import ./scans { Scan }

pub type News =
  | location(Update)
  | damage(Update)
  | partly_delivered(Update)
  | delivered(Update)
  | correction(Correction)

// A scan, and the shipment's pieces that it applies to.
pub data Update { scan: Scan, pieces: List<Text> }

// `is_delivered` says whether the shipment still counts as delivered after the correction.
pub data Correction { withdrawn: List<Update>, added: List<Update>, is_delivered: Bool }

pub News is Json { tag = :member("type") }
