// An index of what has been directly inside one pallet or trailer, so that a trailer's scan needn't
// visit all that it ever carried. A stay is one unit's time inside, and is named by its loading.
import ./scans { Scan }

pub type Contents {
  // Which stays overlap a time. Each is in `aboard` while its end is open, and then in one exit.
  pub readonly aboard: Set<Scan> = Set(),
  pub readonly exits: List<Exit> = [],
  // In what order their shipments hear of a scan. This can't be the order of `aboard`, since an
  // idle pallet leaves that, so that scans skip it, but has to keep its turn for when it's filled
  // again.
  lineup: Lineup = Lineup {},
}
  claim @exits.sorted((a, b) => a.scan.precedes(b.scan))

pub data Exit { scan: Scan, loading: Scan }

// Where a stretch of time ends, if that's known.
pub type End = at(Scan) | open

pub fn End.of(scan: Scan?) -> End {
  if scan is some(last) { :at(last) } else { :open }
}

pub spec fn End.precedes(self, scan: Scan) -> Bool { self is :at(last) and last.precedes(scan) }

fn End.is_before(self, scan: Scan) -> Bool { self is :at(last) and last.is_before(scan) }

pub spec fn Contents.has_stay(self, loading: Scan, end: End) -> Bool {
  if end is :at(scan) { @exits.has(Exit { scan, loading }) } else { @aboard.has(loading) }
}

// Whether one of the stays has the unit inside at the time of `scan`.
pub spec fn Contents.lists(self, unit: Str, scan: Scan) -> Bool {
  any loading: Scan {
    loading.unit == unit
      and loading.precedes(scan)
      and (@aboard.has(loading)
        or any exit in @exits { exit.loading == loading and not exit.scan.precedes(scan) })
  }
}

pub spec fn Contents.is_empty_after(self, end: Scan) -> Bool {
  @aboard.is_empty() and every exit in @exits { not end.precedes(exit.scan) }
}

pub fn Contents.new() -> Contents { Contents {} }

// Notes that the stay lasts until `end`, and no longer until `old_end`. It keeps its turn if the
// unit hasn't really left.
pub fn Contents.set_stay(edit self, loading: Scan, old_end: End, end: End, keeps_turn: Bool) {
  claim @has_stay(loading, end)
  claim every other: Scan {
    every other_end: End {
      other == loading or @has_stay(other, other_end) == (old self).has_stay(other, other_end)
    }
  }

  if keeps_turn { @lineup.join(loading) } else { @lineup.leave(loading) }
  @unlist(loading, old_end)
  if end is :at(scan) { @add_exit(Exit { scan, loading }) } else { @aboard.add(loading) }
}

pub fn Contents.remove_stay(edit self, loading: Scan, end: End) {
  @lineup.leave(loading)
  @unlist(loading, end)
}

fn Contents.unlist(edit self, loading: Scan, end: End) {
  if end is :at(scan) { @remove_exit(Exit { scan, loading }) } else { @aboard.swap_remove(loading) }
}

fn Contents.add_exit(edit self, exit: Exit) {
  claim identical(self, Contents { ..old self, exits: @exits })
  claim every other: Exit {
    @exits.has(other) == ((old @exits).has(other) or other == exit)
  }

  @exits.insert(@exits.partition_point(other => not exit.scan.is_before(other.scan)), exit)
}

fn Contents.remove_exit(edit self, exit: Exit) {
  claim identical(self, Contents { ..old self, exits: @exits })
  claim every other: Exit {
    other == exit or @exits.has(other) == (old @exits).has(other)
  }

  first = @exits.partition_point(other => other.scan.is_before(exit.scan))
  offset = @exits[first..].find(exit) else panic("every stay that has ended has an exit")
  _ = @exits.remove(first + offset)
}

// The units whose stays overlap that time, in the order in which they take their turns.
pub fn Contents.units_between(self, since: Scan, until: End) -> List<Text> {
  claim every unit: Text {
    every scan: Scan {
      if @lists(unit, scan) and not scan.precedes(since) and not until.precedes(scan) {
        result.has(unit)
      }
    }
  }

  var loadings = @loadings_between(since, until)
  loadings.sort_by_int(loading => @lineup.turn_of(loading))

  var units = Set<Text>()
  for position, loading in loadings {
    invariant every done in loadings[..position] { units.has(done.unit) }

    units.add(loading.unit)
  }

  units.keys()
}

// The loadings of the stays that overlap that time.
fn Contents.loadings_between(self, since: Scan, until: End) -> List<Scan> {
  claim every loading in @aboard { until.precedes(loading) or result.has(loading) }
  claim every exit in @exits {
    exit.scan.precedes(since) or until.precedes(exit.loading) or result.has(exit.loading)
  }

  first = @exits.partition_point(exit => exit.scan.is_before(since))
  ended =
    @exits[first..].filter(exit => not until.is_before(exit.loading)).map(exit => exit.loading)
  ended + @aboard.keys().filter(loading => not until.is_before(loading))
}

// Messages are numbered in this order, so a change to it would show.
type Lineup { loadings: Set<Scan> = Set() }

// A stay that's already in the lineup keeps its turn.
fn Lineup.join(edit self, loading: Scan) { @loadings.add(loading) }

// The last stay in the lineup takes over this one's turn.
fn Lineup.leave(edit self, loading: Scan) { @loadings.swap_remove(loading) }

// The units that have left go before all those that still have a turn, which count from 0.
const before_every_turn = -1

fn Lineup.turn_of(self, loading: Scan) -> Int { @loadings.position(loading) else before_every_turn }
