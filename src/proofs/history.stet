// What it means for the index and the units' progress to be right, and why `add` and `void` keep
// them so.
part of history

spec fn History.handlings_of(self, unit: Str) -> [Scan] {
  if @units.get(unit) is some(dossier) { dossier.timeline.handlings } else { [] }
}

spec fn History.progress_of(self, unit: Str) -> Progress { @units.get(unit)?.progress else :active }

spec fn History.delivery_of(self, carton: Str) -> Scan? {
  if @progress_of(carton) is :delivered(scan) { scan } else { none }
}

spec fn History.cutoff_of(self, unit: Str) -> End {
  if @progress_of(unit) is :delivered(scan) | :idle(scan) { :at(scan) } else { :open }
}

// Where a stay of the unit ends, if `next` is the position of the handling after its loading.
spec fn History.stay_end(self, unit: Str, next: Int) -> End {
  if @handlings_of(unit).get(next) is some(scan) { :at(scan) } else { @cutoff_of(unit) }
}

// If `start` is a loading, whether its container's index has the stay that lasts until `end`.
spec fn History.lists_stay(self, start: Scan, end: End) -> Bool {
  opaque

  :load(loading) = start.action.value else return true
  @units.get(loading.into) is some(dossier) and dossier.contents.has_stay(start, end)
}

// Whether it lists every stay that `before` did, except perhaps those that these scans start.
spec fn History.keeps_stays(self, before: History, moved: [Scan]) -> Bool {
  every start: Scan {
    every end: End {
      if before.lists_stay(start, end) { @lists_stay(start, end) or moved.has(start) }
    }
  }
}

spec fn History.lists_stays_of(self, unit: Str) -> Bool {
  handlings = @handlings_of(unit)
  (every next in 1..handlings.size { @lists_stay(handlings[next - 1], :at(handlings[next])) })
    and (handlings.last() is not some(last) or @lists_stay(last, @cutoff_of(unit)))
}

spec fn History.is_indexed(self) -> Bool {
  opaque

  every unit: Text { @lists_stays_of(unit) }
}

// Whether only a carton is called delivered, and only a pallet that holds nothing is called idle.
spec fn Progress.fits(self, unit: Str, inside: Contents) -> Bool {
  match self {
    :active => true
    :delivered(_) => scans.is_carton(unit)
    :idle(since) => scans.is_pallet(unit) and inside.is_empty_after(since)
  }
}

// Whether nothing is missed by cutting the unit's last stay short.
spec fn History.has_safe_cutoff(self, unit: Str) -> Bool {
  opaque

  @units.get(unit) is not some(dossier) or dossier.progress.fits(unit, dossier.contents)
}

spec fn History.has_safe_cutoffs(self) -> Bool {
  every unit: Text { @has_safe_cutoff(unit) }
}

// Whether the unit is a pallet, and the scan loads something onto it.
spec fn loads_onto(start: Scan?, unit: Str) -> Bool {
  scans.is_pallet(unit) and start is some(scan) and journeys.puts_in(scan, scan.unit, unit)
}

// Whether the cutoffs that were safe in `before` still are, except that of a pallet that `start`
// loads.
spec fn History.keeps_safe_cutoffs(self, before: History, start: Scan?) -> Bool {
  every unit: Text {
    if before.has_safe_cutoff(unit) { @has_safe_cutoff(unit) or loads_onto(start, unit) }
  }
}

// Whether it has noted the same deliveries as `before`.
spec fn History.has_deliveries_of(self, before: History) -> Bool {
  every carton: Text {
    if scans.is_carton(carton) { @delivery_of(carton) == before.delivery_of(carton) }
  }
}

// Whether the unit is in the container at the time of `scan`, and hasn't passed its cutoff.
spec fn History.holds_at(self, container: Str, unit: Str, scan: Scan) -> Bool {
  was_in(@known, unit, container, scan) and not @cutoff_of(unit).precedes(scan)
}

spec fn History.holds_during(self, container: Str, unit: Str, cause: Scan) -> Bool {
  opaque

  any scan: Scan {
    bears_on(@known, cause, container, scan) and @holds_at(container, unit, scan)
  }
}

// Whether the carton is what `cause` scanned, or is inside that while the scan bears on it.
pub spec fn History.is_exposed(self, carton: Str, cause: Scan) -> Bool {
  opaque

  scans.is_carton(carton)
    and (carton == cause.unit or @holds_during(cause.unit, carton, cause) or any pallet: Unit {
      @holds_during(cause.unit, pallet, cause) and @holds_during(pallet, carton, cause)
    })
}

proof fn History.handlings_are_own(self, unit: Str) {
  claim every scan in @handlings_of(unit) {
    scan.unit == unit and scan.is_handling() and @known.has(scan)
  }
}

proof fn insertion_is_listed(before: History, after: History, scan: Scan, position: Int) {
  spec earlier = before.handlings_of(scan.unit)

  require before.is_indexed() and 0 <= position <= earlier.size
  require after.handlings_of(scan.unit) == earlier[..position] + [scan] + earlier[position..]
  require after.progress_of(scan.unit) == before.progress_of(scan.unit)
  require after.keeps_stays(before, [earlier.get(position - 1) else scan, scan])
  require position == 0 or after.lists_stay(earlier[position - 1], :at(scan))
  require after.lists_stay(scan, before.stay_end(scan.unit, position))

  claim after.lists_stays_of(scan.unit)

  prove before.lists_stays_of(scan.unit)
}

proof fn removal_is_listed(before: History, after: History, scan: Scan, position: Int) {
  spec earlier = before.handlings_of(scan.unit)

  require before.is_indexed() and earlier.get(position) == scan
  require after.handlings_of(scan.unit) == earlier[..position] + earlier[position + 1..]
  require after.progress_of(scan.unit) == before.progress_of(scan.unit)
  require after.keeps_stays(before, [earlier.get(position - 1) else scan, scan])
  require position == 0
    or after.lists_stay(earlier[position - 1], before.stay_end(scan.unit, position + 1))

  claim after.lists_stays_of(scan.unit)

  prove before.lists_stays_of(scan.unit)
}

proof fn others_stay_listed(before: History, after: History, changed: Str, moved: [Scan]) {
  require before.is_indexed() and after.lists_stays_of(changed)
  require after.keeps_stays(before, moved) and every start in moved { start.unit == changed }
  require every unit: Text {
    unit == changed
      or (after.handlings_of(unit) == before.handlings_of(unit)
        and after.progress_of(unit) == before.progress_of(unit))
  }

  claim after.is_indexed()
}

proof fn History.stay_is_listed(self, unit: Str, container: Str, scan: Scan) {
  require @is_indexed() and @holds_at(container, unit, scan)
  claim @units.get(container) is some(dossier) and dossier.contents.lists(unit, scan)

  prove @lists_stays_of(unit)

  @handlings_are_own(unit)
  handlings = @handlings_of(unit)
  prove every loading: Scan {
    if @known.has(loading) and journeys.puts_in(loading, unit, container) {
      any other in handlings { other == loading }
    }
  } by {
    prove @has_filed(unit, loading)
  }

  prove any position in 0..handlings.size {
    journeys.puts_in(handlings[position], unit, container)
      and handlings[position].precedes(scan)
      and (position + 1 == handlings.size or not handlings[position + 1].precedes(scan))
  }
}

// A pallet hasn't passed its cutoff while a carton is on it.
proof fn History.pallet_outlasts_carton(self, pallet: Str, carton: Str, scan: Scan) {
  require @is_indexed() and @has_safe_cutoff(pallet) and @holds_at(pallet, carton, scan)
  claim not @cutoff_of(pallet).precedes(scan)

  @stay_is_listed(carton, pallet, scan)
}

// Up to its delivery, a carton that isn't exposed to `cause` is reached by the same scans.
proof fn only_exposed_cartons_change(before: Known, cause: Scan, after: History, carton: Str) {
  require after.is_indexed() and after.has_safe_cutoffs()
  require journeys.differ_by(before, cause, after.known)
  claim every scan: Scan {
    if scan.precedes(cause)
        or (scans.is_carton(carton)
          and not after.is_exposed(carton, cause)
          and not after.cutoff_of(carton).precedes(scan)) {
      reaches(after.known, scan, carton) == reaches(before, scan, carton)
    }
  } by {
    prove every pallet: Unit {
      if after.holds_at(pallet, carton, scan) { not after.cutoff_of(pallet).precedes(scan) }
    } by {
      if after.holds_at(pallet, carton, scan) { after.pallet_outlasts_carton(pallet, carton, scan) }
    }

    prove every pallet: Unit {
      if after.holds_at(pallet, carton, cause) { not after.cutoff_of(pallet).precedes(cause) }
    }

    journeys.scan_only_changes_its_contents(before, cause, after.known, carton, scan)
  }
}

spec fn is_first_delivery(known: Known, carton: Str, noted: Scan?) -> Bool {
  opaque

  if noted is some(delivery) {
    delivers(known, delivery, carton) and not was_delivered_before(known, carton, delivery)
  } else {
    every scan: Scan { not delivers(known, scan, carton) }
  }
}

// Whether what's noted is right about the time before `cause`.
spec fn is_right_before(known: Known, carton: Str, noted: Scan?, cause: Scan) -> Bool {
  if noted is some(delivery) and delivery.precedes(cause) {
    is_first_delivery(known, carton, noted)
  } else {
    not was_delivered_before(known, carton, cause)
  }
}

// Whether the index and the units' progress agree with the scans, as they do between calls.
pub spec fn History.is_sound(self) -> Bool {
  opaque

  @is_indexed() and @has_safe_cutoffs() and every carton: Text {
    if scans.is_carton(carton) { is_first_delivery(@known, carton, @delivery_of(carton)) }
  }
}

// Whether the carton's delivery is right, unless adding or voiding `cause` may have changed it.
spec fn History.has_delivery_apart_from(self, carton: Str, cause: Scan) -> Bool {
  is_right_before(@known, carton, @delivery_of(carton), cause)
    and (is_first_delivery(@known, carton, @delivery_of(carton))
      or (cause.is_handling() and @is_exposed(carton, cause)))
}

proof fn other_deliveries_stand(before: History, after: History, cause: Scan) {
  require before.is_sound() and after.is_indexed() and after.has_safe_cutoffs()
  require journeys.differ_by(before.known, cause, after.known)
  require after.has_deliveries_of(before)
  claim every carton: Text {
    if scans.is_carton(carton) { after.has_delivery_apart_from(carton, cause) }
  } by {
    prove is_first_delivery(before.known, carton, before.delivery_of(carton))
    only_exposed_cartons_change(before.known, cause, after, carton)
    journeys.report_changes_nothing_else(before.known, cause, after.known, carton)
  }
}

pub proof fn only_affected_journeys_change(before: Known, cause: Scan, after: History) {
  require after.is_sound() and journeys.differ_by(before, cause, after.known)
  claim every carton: Text {
    every scan: Scan {
      if scan.precedes(cause) or (scans.is_carton(carton) and not after.is_exposed(carton, cause)) {
        is_in_journey(after.known, carton, scan) == is_in_journey(before, carton, scan)
      }
    }
  } by {
    only_exposed_cartons_change(before, cause, after, carton)
  }
}
