// What a set of scans says happened to a carton. These definitions are only for claims. They take
// the scans as a set, so nothing here can depend on the order in which they came in.
import ./scans { Scan, Unit, is_in_order }

part proofs/journeys

pub type Known = SpecSet<Scan>

// Whether `after` is `before` with the scan added.
pub spec fn adds(before: Known, scan: Scan, after: Known) -> Bool {
  every other: Scan { after.has(other) == (before.has(other) or other == scan) }
}

// Whether `after` is `before` without the scan.
pub spec fn removes(before: Known, scan: Scan, after: Known) -> Bool {
  every other: Scan { after.has(other) == (before.has(other) and other != scan) }
}

// Whether the two have the same scans, apart from `cause`.
pub spec fn differ_by(before: Known, cause: Scan, after: Known) -> Bool {
  every other: Scan { other == cause or after.has(other) == before.has(other) }
}

// Whether the scan takes the unit out of whatever held it.
pub spec fn takes_out(scan: Scan, unit: Str) -> Bool {
  scan.unit == unit and scan.action.value is :load(_) | :unload | :deliver(_)
}

pub spec fn puts_in(scan: Scan, unit: Str, container: Str) -> Bool {
  scan.unit == unit and scan.action.value is :load(loading) and loading.into == container
}

// Whether the scan takes out everything that's in the container.
pub spec fn empties(scan: Scan, container: Str) -> Bool {
  scan.unit == container and scan.action.value is :deliver(_)
}

// Whether the unit had been loaded into the container by the time of `scan`, and not taken out.
pub spec fn was_in(known: Known, unit: Str, container: Str, scan: Scan) -> Bool {
  opaque

  any loading: Scan {
    known.has(loading)
      and puts_in(loading, unit, container)
      and loading.precedes(scan)
      and not any exit: Scan {
        known.has(exit)
          and (takes_out(exit, unit) or empties(exit, container))
          and loading.precedes(exit)
          and exit.precedes(scan)
      }
  }
}

// Whether the unit is `outer`, or was in it at the time of `scan`, perhaps on a pallet.
pub spec fn was_within(known: Known, unit: Str, outer: Str, scan: Scan) -> Bool {
  opaque

  unit == outer or was_in(known, unit, outer, scan) or any pallet: Unit {
    was_in(known, unit, pallet, scan) and was_in(known, pallet, outer, scan)
  }
}

// Whether the scan is of the unit, or of something that it was inside at the time.
pub spec fn reaches(known: Known, scan: Scan, unit: Str) -> Bool {
  known.has(scan) and was_within(known, unit, scan.unit, scan)
}

pub spec fn delivers(known: Known, scan: Scan, carton: Str) -> Bool {
  scan.action.value is :deliver(_) and reaches(known, scan, carton)
}

pub spec fn was_delivered_before(known: Known, carton: Str, scan: Scan) -> Bool {
  any earlier: Scan { earlier.precedes(scan) and delivers(known, earlier, carton) }
}

// A carton inherits the movements, damage and delivery of whatever it was inside at the time. After
// its first delivery, only damage to the carton itself counts.
pub spec fn is_in_journey(known: Known, carton: Str, scan: Scan) -> Bool {
  if was_delivered_before(known, carton, scan) {
    known.has(scan) and scan.unit == carton and scan.action.value is :damage(_)
  } else {
    reaches(known, scan, carton) and scan.action.value is not :load(_) | :unload
  }
}

// Once a trailer has been delivered, a carton only inherits from it if the carton, or the pallet
// that it's on, has been loaded into it since.
pub proof fn nothing_rides_on_after_delivery(
  known: Known,
  carton: Str,
  delivery: Scan,
  scan: Scan,
) {
  require known.has(delivery) and delivery.action.value is :deliver(_)
  require scan.unit == delivery.unit and scan.unit != carton and delivery.precedes(scan)
  require is_in_journey(known, carton, scan)
  claim any loading: Scan {
    known.has(loading)
      and puts_in(loading, loading.unit, scan.unit)
      and delivery.precedes(loading)
      and loading.precedes(scan)
      and (loading.unit == carton or was_in(known, carton, loading.unit, scan))
  }
}

pub spec fn are_all_delivered(known: Known, cartons: [Text]) -> Bool {
  not cartons.is_empty() and every carton in cartons {
    any scan: Scan {
      scan.action.value is :deliver(_) and is_in_journey(known, carton, scan)
    }
  }
}

// Whether the scan is a movement, and the carton has since moved again or been delivered.
pub spec fn is_intermediate(known: Known, carton: Str, scan: Scan) -> Bool {
  scan.action.value is :arrive(_) | :depart(_) and any later: Scan {
    scan.precedes(later)
      and is_in_journey(known, carton, later)
      and later.action.value is not :damage(_)
  }
}

// The form that every journey has: reports in order, with only damage after a delivery.
pub spec fn is_well_formed(journey: [Scan]) -> Bool {
  is_in_order(journey)
    and (every scan in journey { scan.action.value is not :load(_) | :unload })
    and every later in 0..journey.size {
      every earlier in 0..later {
        journey[earlier].action.value is not :deliver(_)
          or journey[later].action.value is :damage(_)
      }
    }
}
