part of journeys

// A unit only fits inside a larger kind, so `was_within` covers every depth of nesting.
proof fn within_by_container(known: Known, unit: Str, outer: Str, scan: Scan) {
  claim was_within(known, unit, outer, scan)
    == (unit == outer or any container: Unit {
      was_in(known, unit, container, scan) and was_within(known, container, outer, scan)
    })
}

pub proof fn reaches_through(known: Known, scan: Scan, unit: Str, container: Str) {
  require every other: Text { was_in(known, unit, other, scan) == (other == container) }
  claim reaches(known, scan, unit)
    == ((known.has(scan) and scan.unit == unit) or reaches(known, scan, container))

  within_by_container(known, unit, scan.unit, scan)
}

// A new scan changes nothing before it, and nothing for a unit that's then outside the one scanned.
pub proof fn scan_only_changes_its_contents(before: Known, added: Scan, after: Known, unit: Str) {
  require adds(before, added, after)
  claim every scan: Scan {
    if scan.precedes(added)
        or not was_within(after, unit, added.unit, scan)
        or (scan != added and not added.is_handling()) {
      reaches(after, scan, unit) == reaches(before, scan, unit)
    }
  } by {
    prove every inner: Text {
      every container: Text {
        if not takes_out(added, inner) or scan.precedes(added) {
          was_in(after, inner, container, scan) == was_in(before, inner, container, scan)
        }
      }
    }
  }
}
