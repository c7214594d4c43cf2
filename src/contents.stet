// An index of what has been directly inside one pallet or trailer, so that a trailer's scan needn't
// visit all that it ever carried. A stay is one unit's time inside, and is named by its loading.
import ./scans { Scan }

pub type Contents {
  // A stay is in `aboard` until it's known to end, and then in one exit.
  pub readonly aboard: Set<Scan> = Set(),
  pub readonly exits: List<Exit> = [],
  // What `aboard` would be if empty pallets stayed in it. A scan's news goes out in this order, so
  // a pallet doesn't lose its turn by being empty for a while.
  lineup: Set<Scan> = Set(),
}
  claim @exits.sorted((a, b) => a.scan.precedes(b.scan))

pub data Exit { scan: Scan, loading: Scan }

pub spec fn Contents.has_stay(self, loading: Scan, end: Scan?) -> Bool {
  if end is some(scan) { @exits.has(Exit { scan, loading }) } else { @aboard.has(loading) }
}

pub spec fn Contents.lists(self, unit: Str, scan: Scan) -> Bool {
  any loading: Scan {
    loading.unit == unit
      and loading.precedes(scan)
      and (@aboard.has(loading)
        or any exit in @exits { exit.loading == loading and not exit.scan.precedes(scan) })
  }
}

pub spec fn Contents.is_empty_after(self, end: Scan) -> Bool {
  @aboard.is_empty() and every exit in @exits { not end.precedes(exit.scan) }
}

pub fn Contents.new() -> Contents { Contents {} }

// Notes that the stay lasts until `end`, and no longer until `old_end`.
pub fn Contents.set_stay(edit self, loading: Scan, old_end: Scan?, end: Scan?, keeps_turn: Bool) {
  if keeps_turn { @lineup.add(loading) } else { @lineup.swap_remove(loading) }
  @unlist(loading, old_end)
  if end is some(scan) { @add_exit(Exit { scan, loading }) } else { @aboard.add(loading) }
}

pub fn Contents.remove_stay(edit self, loading: Scan, end: Scan?) {
  @lineup.swap_remove(loading)
  @unlist(loading, end)
}

fn Contents.unlist(edit self, loading: Scan, end: Scan?) {
  if end is some(scan) {
    @remove_exit(Exit { scan, loading })
  } else {
    @aboard.swap_remove(loading)
  }
}

fn Contents.add_exit(edit self, exit: Exit) {
  claim identical(self, Contents { ..old self, exits: @exits })
  claim every other: Exit {
    @exits.has(other) == ((old @exits).has(other) or other == exit)
  }

  @exits.insert(@exits.partition_point(other => not exit.scan.is_before(other.scan)), exit)
}

fn Contents.remove_exit(edit self, exit: Exit) {
  claim identical(self, Contents { ..old self, exits: @exits })
  claim every other: Exit {
    other == exit or @exits.has(other) == (old @exits).has(other)
  }

  first = @exits.partition_point(other => other.scan.is_before(exit.scan))
  offset = @exits[first..].find(exit) else panic("every stay that has ended has an exit")
  _ = @exits.remove(first + offset)
}

pub fn Contents.units_between(self, since: Scan, until: Scan?) -> List<Text> {
  claim every unit: Text {
    every scan: Scan {
      if @lists(unit, scan) and not scan.precedes(since) and not is_past(scan, until) {
        result.has(unit)
      }
    }
  }

  var loadings = @loadings_between(since, until)
  loadings.sort_by_int(loading => @lineup.position(loading) else -1)

  var units = Set<Text>()
  for position, loading in loadings {
    invariant every done in loadings[..position] { units.has(done.unit) }

    units.add(loading.unit)
  }

  units.keys()
}

// The loadings of the stays that overlap that time.
fn Contents.loadings_between(self, since: Scan, until: Scan?) -> List<Scan> {
  claim every loading in @aboard { is_past(loading, until) or result.has(loading) }
  claim every exit in @exits {
    exit.scan.precedes(since) or is_past(exit.loading, until) or result.has(exit.loading)
  }

  first = @exits.partition_point(exit => exit.scan.is_before(since))
  ended = @exits[first..].filter(exit => not is_past(exit.loading, until)).map(exit => exit.loading)
  ended + @aboard.keys().filter(loading => not is_past(loading, until))
}

fn is_past(scan: Scan, limit: Scan?) -> Bool { limit is some(last) and last.is_before(scan) }
