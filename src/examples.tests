// A short way to write scans in tests.
import format
import ./scans { Action, Damage, Loading, Reading, Scan, Stop, Unit }

// Expands a label such as "C1", "P1" or "T1".
pub fn unit(label: Str) -> Unit {
  match label[0] {
    'C' => "carton:{label}"
    'P' => "pallet:{label}"
    else => "trailer:{label}"
  }
}

fn midnight() -> Moment { Moment.from_seconds(1_799_107_200) }  // 2027-01-05

// Reads a minute, a label and an action, as in "5 C1 load P1" or "9 T1 arrive Reno".
pub fn scan(text: Str) -> Scan {
  words = text.words().list()
  action: Action = match words[2..] {
    ["arrive", place] => :arrive(Stop { place })
    ["damage", note] => :damage(Damage { note })
    ["unload"] => :unload
    ["load", label] => :load(Loading { into: unit(label) })
    ["deliver", place] => :deliver(Stop { place })
    ["depart", place] => :depart(Stop { place })
    else => panic("not a scan: {text}")
  }

  minute = words[0].to_int() else panic("not a minute: {text}")
  Frozen.of(Reading {
    at: midnight() + 1m * minute,
    unit: unit(words[1]),
    action: format.Flat(action),
  })
}
