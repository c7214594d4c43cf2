// Follows a carton through whatever it was inside, to find its journey.
part of history

// A carton's journey is the reports that apply to it, in order. It ends at the first delivery,
// except for damage that's found in the carton itself afterward. This returns what follows `last`,
// which is a step of that journey, or all of it for none.
pub fn History.rest_of_journey(self, carton: Str, last: Scan?) -> List<Scan> {
  proved require @is_sound() and scans.is_carton(carton)
  claim is_in_order(result)
  claim if last is not some(step) or is_in_journey(@known, carton, step) {
    every scan: Scan {
      result.has(scan) == (is_in_journey(@known, carton, scan) and is_after(scan, last))
    }
  }

  prove is_first_delivery(@known, carton, @delivery_of(carton))
  dossier = @units.get(carton) else return []
  :delivered(delivery) = dossier.progress else return @reports_until_delivery(carton, last)
  if last is some(step) and not step.is_before(delivery) {
    return dossier.timeline.damage_after(step)
  }

  @reports_until_delivery(carton, last) + dossier.timeline.damage_after(delivery)
}

// Whether the report reaches the carton, with no delivery between `after` and it.
spec fn History.is_on_route(self, carton: Str, after: Scan?, scan: Scan) -> Bool {
  scan.is_report() and reaches(@known, scan, carton) and not any delivery: Scan {
    delivers(@known, delivery, carton) and is_after(delivery, after) and delivery.precedes(scan)
  }
}

fn History.reports_until_delivery(self, carton: Str, after: Scan?) -> List<Scan> {
  claim is_in_order(result)
  claim every scan: Scan {
    result.has(scan) == (is_after(scan, after) and @is_on_route(carton, after, scan))
  }

  var reports = List<Scan>(), last = after
  while @next_scan(carton, last) is some(scan) {
    invariant is_in_order(reports)
    invariant last == after or (last is some(step) and is_after(step, after))
    invariant every other: Scan {
      reports.has(other)
        == (is_after(other, after)
          and not is_after(other, last)
          and other.is_report()
          and reaches(@known, other, carton))
    }

    invariant every other: Scan {
      if delivers(@known, other, carton) and is_after(other, after) { is_after(other, last) }
    }

    if scan.is_report() { reports.push(scan) }
    if scan.is_delivery() { break }
    last = scan
  }

  reports
}

// The first scan after `last` of the unit, or of anything that it's then inside.
fn History.next_scan(self, unit: Str, last: Scan?) -> Scan? {
  claim if result is some(next) { is_after(next, last) and reaches(@known, next, unit) }
  claim every scan: Scan {
    if is_after(scan, last) and reaches(@known, scan, unit) {
      result is some(next) and not scan.precedes(next)
    }
  }

  own = (try @units.get(unit)).timeline.scan_after(last)
  prove every scan: Scan {
    if is_after(scan, last) and (own is not some(first) or not first.precedes(scan)) {
      @is_untouched(unit, last, scan)
    }
  }

  container = @container_after(unit, last) else return own

  // allow(deep-input): a unit only fits inside a larger kind, and there are three kinds.
  inherited = @next_scan(container, last)
  prove every scan: Scan {
    if is_after(scan, last) and (inherited is not some(first) or not first.precedes(scan)) {
      @is_untouched(container, last, scan)
    }
  }

  prove every scan: Scan {
    if is_after(scan, last)
        and (own is not some(first) or scan.precedes(first))
        and (inherited is not some(next) or not next.precedes(scan)) {
      reaches(@known, scan, unit) == reaches(@known, scan, container)
    }
  } by {
    journeys.reaches_through(@known, scan, unit, container)
  }

  outer = inherited else return own
  if own is some(scan) and scan.is_before(outer) { scan } else { outer }
}

// Whether the unit has no scan of its own between these two.
spec fn History.is_untouched(self, unit: Str, last: Scan?, scan: Scan) -> Bool {
  not any own: Scan {
    @known.has(own) and own.unit == unit and is_after(own, last) and own.precedes(scan)
  }
}

// What the unit is directly inside, once `last` has happened. It's inline for the speed of
// `next_scan`.
inline fn History.container_after(self, unit: Str, last: Scan?) -> Str? {
  from self
  claim every scan: Scan {
    if is_after(scan, last)
        and @is_untouched(unit, last, scan)
        and (result is not some(holder) or @is_untouched(holder, last, scan)) {
      every container: Text {
        was_in(@known, unit, container, scan) == (result == container)
      }
    }
  }

  claim if last is some(scan) and not @known.has(scan) {
    every container: Text {
      was_in(@known, unit, container, scan) == (result == container)
    }
  }

  loading = try @latest_handling(unit, last)
  container = try loading.loaded_into()
  if @is_delivered_between(container, loading, last) { none } else { container }
}

// The unit's latest handling that's no later than `last`.
inline fn History.latest_handling(self, unit: Str, last: Scan?) -> read Scan? {
  from self
  claim if result is some(latest) {
    @known.has(latest) and journeys.takes_out(latest, unit) and not is_after(latest, last)
  }

  claim every scan: Scan {
    if @known.has(scan) and journeys.takes_out(scan, unit) and not is_after(scan, last) {
      result is some(latest) and not latest.precedes(scan)
    }
  }

  (try @units.get(unit)).timeline.handling_through(last)
}

// Whether the container has a delivery that's after `start`, and no later than `last`.
fn History.is_delivered_between(self, container: Str, start: Scan, last: Scan?) -> Bool {
  claim result == any scan: Scan {
    @known.has(scan)
      and journeys.empties(scan, container)
      and start.precedes(scan)
      and not is_after(scan, last)
  }

  @dossier(container).timeline.delivery_through(last) is some(latest) and start.is_before(latest)
}
