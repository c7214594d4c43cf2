// What a scanner reports, and the order in which scans are taken to have happened.
import format
import json { Json }

// A unit only fits inside a larger kind, so nothing can end up inside itself.
table Kind | size: Int {
  carton   | 1
  pallet   | 2
  trailer  | 3
}

// A kind and a label, as in "pallet:P7".
pub type Unit = Text
  where kind_of(it) is not none, "must be carton:LABEL, pallet:LABEL or trailer:LABEL"

pub type Name = Text where not it.is_blank(), "can't be blank"

fn kind_of(unit: Str) -> Kind? {
  (kind, label) = unit.cut(':')
  if (try label).is_blank() { none } else { Kind.from_name(kind) }
}

pub fn is_carton(unit: Str) -> Bool { kind_of(unit) == :carton }
pub fn is_pallet(unit: Str) -> Bool { kind_of(unit) == :pallet }

fn fits_inside(unit: Str, container: Str) -> Bool {
  kind_of(unit) is some(inner) and kind_of(container) is some(outer) and inner.size < outer.size
}

pub type Action =
  | arrive(Stop)
  | damage(Damage)
  | unload
  | load(Loading)
  | deliver(Stop)
  | depart(Stop)

pub data Stop { place: Name }
pub data Damage { note: Text = "" }
pub data Loading { into: Unit }

pub data Reading { at: Moment, unit: Unit, action: format.Flat<Action> }
  where action.value is not :load(loading) or fits_inside(unit, loading.into),
    "a unit can only be loaded into a larger kind"

// Every carton that inherits a trailer's scan shares the one copy.
pub type Scan = Frozen<Reading>

pub Action is Json { tag = :member("type") }
pub Reading is Json

pub fn Reading.is_movement(self) -> Bool { @action.value is :arrive(_) | :depart(_) }
pub fn Reading.is_delivery(self) -> Bool { @action.value is :deliver(_) }
pub fn Reading.is_damage(self) -> Bool { @action.value is :damage(_) }

// Whether the scan says what happened to the unit, and so to all that's inside it.
pub fn Reading.is_report(self) -> Bool { @action.value is not :load(_) | :unload }

// Whether the scan takes the unit out of whatever held it.
pub fn Reading.is_handling(self) -> Bool { @action.value is :load(_) | :unload | :deliver(_) }

pub fn Reading.loaded_into(self) -> Str? {
  if @action.value is :load(loading) { loading.into } else { none }
}

// Scans with the same time are put in the order of a stop at a dock, and then by their names. So
// any two different scans have an order, which doesn't depend on which came in first.
pub fn Reading.is_before(self, other: Reading) -> Bool {
  claim result == @precedes(other)

  if @at != other.at { @at < other.at } else { @tie_breaker() < other.tie_breaker() }
}

fn Reading.tie_breaker(self) -> (Int, Str, Str) {
  match @action.value {
    :arrive(stop) => (0, @unit, stop.place)
    :damage(damage) => (1, @unit, damage.note)
    :unload => (2, @unit, "")
    :load(loading) => (3, @unit, loading.into)
    :deliver(stop) => (4, @unit, stop.place)
    :depart(stop) => (5, @unit, stop.place)
  }
}

// The order of scans that claims use.
pub spec fn Reading.precedes(self, other: Reading) -> Bool {
  opaque

  @at < other.at or (@at == other.at and @tie_breaker() < other.tie_breaker())
}

// Of any two different scans, just one comes first. It's the earlier, if their times differ.
pub proof fn one_scan_is_first(a: Reading, b: Reading) {
  about a.precedes(b)
  claim a.precedes(b) == (a != b and not b.precedes(a))
  claim if a.at != b.at { a.precedes(b) == (a.at < b.at) }
}

pub proof fn order_is_transitive(a: Reading, b: Reading, c: Reading) {
  about a.precedes(b), b.precedes(c)
  claim if a.precedes(b) and b.precedes(c) { a.precedes(c) }
}

// Whether the scans are in order, with no repeats.
pub spec fn is_in_order(scans: [Scan]) -> Bool {
  every later in 0..scans.size {
    every earlier in 0..later { scans[earlier].precedes(scans[later]) }
  }
}
