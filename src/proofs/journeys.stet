part of journeys

// A unit only fits inside a larger kind, so `was_within` covers every depth of nesting.
proof fn within_by_container(known: Known, unit: Str, outer: Str, scan: Scan) {
  claim was_within(known, unit, outer, scan)
    == (unit == outer or any container: Unit {
      was_in(known, unit, container, scan) and was_within(known, container, outer, scan)
    })
}

pub proof fn reaches_through(known: Known, scan: Scan, unit: Str, container: Str) {
  require every other: Text { was_in(known, unit, other, scan) == (other == container) }
  claim reaches(known, scan, unit)
    == ((known.has(scan) and scan.unit == unit) or reaches(known, scan, container))

  within_by_container(known, unit, scan.unit, scan)
}

// Whether adding or voiding `cause` is taken to change what holds the unit afterward. That's the
// one scanned, or one inside it. A voided delivery or unloading of a unit that was in nothing, such
// as a trailer, doesn't change that for the unit itself.
pub spec fn is_lasting(known: Known, cause: Scan, unit: Str) -> Bool {
  cause.is_handling()
    and (known.has(cause)
      or (cause.action.value is :deliver(_) and unit != cause.unit)
      or cause.action.value is :load(_)
      or any container: Text { was_in(known, cause.unit, container, cause) })
}

// Whether `cause` can matter to what's in the container at the time of `scan`. One that's lasting
// matters until the container is next handled, and any other only at its own time.
pub spec fn bears_on(known: Known, cause: Scan, container: Str, scan: Scan) -> Bool {
  opaque

  scan == cause
    or (is_lasting(known, cause, container) and cause.precedes(scan) and not any next: Scan {
      known.has(next)
        and takes_out(next, container)
        and cause.precedes(next)
        and next.precedes(scan)
    })
}

// Whether the unit was in the container at `cause`, or at `scan` while `cause` bore on it.
pub spec fn was_in_during(
  known: Known,
  unit: Str,
  container: Str,
  cause: Scan,
  scan: Scan,
) -> Bool {
  was_in(known, unit, container, cause)
    or (was_in(known, unit, container, scan) and bears_on(known, cause, container, scan))
}

proof fn stay_only_changes_nearby(before: Known, cause: Scan, after: Known, scan: Scan) {
  require differ_by(before, cause, after)
  claim every unit: Text {
    every container: Text {
      was_in(after, unit, container, scan) == was_in(before, unit, container, scan)
        or (cause.precedes(scan)
          and bears_on(after, cause, unit, scan)
          and (takes_out(cause, unit)
            or (empties(cause, container) and was_in(after, unit, container, cause))))
    }
  }
}

// Adding or voiding a scan changes nothing before it, and nothing for a unit that's outside the one
// scanned for as long as the scan bears on it.
pub proof fn scan_only_changes_its_contents(
  before: Known,
  cause: Scan,
  after: Known,
  unit: Str,
  scan: Scan,
) {
  require differ_by(before, cause, after)
  claim reaches(after, scan, unit) == reaches(before, scan, unit)
    or (not scan.precedes(cause)
      and (unit == cause.unit
        or was_in_during(after, unit, cause.unit, cause, scan)
        or any pallet: Unit {
          was_in(after, pallet, cause.unit, cause)
            and was_in_during(after, unit, pallet, cause, scan)
        }))

  stay_only_changes_nearby(before, cause, after, scan)
}

pub proof fn report_changes_nothing_else(before: Known, cause: Scan, after: Known, unit: Str) {
  require differ_by(before, cause, after)
  claim every scan: Scan {
    cause.is_handling()
      or scan == cause
      or reaches(after, scan, unit) == reaches(before, scan, unit)
  } by {
    stay_only_changes_nearby(before, cause, after, scan)
  }
}
