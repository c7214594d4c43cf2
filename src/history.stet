// What was inside what, and when. Scans are filed by when they happened, so the answers don't
// depend on the order in which they were added.
import ./contents { Contents, End }
import ./journeys {
  Known, bears_on, delivers, is_in_journey, reaches, was_delivered_before, was_in, was_within,
}
import ./scans { Reading, Scan, Unit, is_in_order }
import ./timeline { Timeline, is_after }

part proofs/history

pub type History {
  units: Map<Text, Dossier>,
  // Every scan that has been added, and not voided.
  pub readonly known: ProofOnly<Known>,
  // The scans that count as never given, including those that haven't come yet.
  pub readonly voided: Set<Scan> = Set(),
}
  claim every scan in @voided { not @known.has(scan) }
  claim every unit: Text {
    every scan: Scan {
      @has_filed(unit, scan) == (@known.has(scan) and scan.unit == unit)
    }
  }

// All that's known of one carton, pallet or trailer.
type Dossier {
  timeline: Timeline = Timeline.new(),
  contents: Contents = Contents.new(),
  progress: Progress = :active,
}

// Whether a unit still matters to what holds it. A trailer is always active.
type Progress =
  | active
  | delivered(Scan)  // a carton, by this first delivery of itself or of what it was inside
  | idle(Scan)       // a pallet, which holds no active carton after this scan

// Nobody has to scan a delivered carton or an idle pallet off. So the index cuts a unit's last stay
// short here.
fn Progress.cutoff(self) -> End {
  match self {
    :active => :open
    :delivered(scan) | :idle(scan) => :at(scan)
  }
}

// Where a stay ends, if `next` is the position of the unit's handling after the one that began it.
fn Dossier.end_of_stay(self, next: Int) -> End {
  if @timeline.handlings.get(next) is some(scan) { :at(scan) } else { @progress.cutoff() }
}

spec fn History.has_filed(self, unit: Str, scan: Scan) -> Bool {
  @units.get(unit) is some(dossier) and dossier.timeline.scans.has(scan)
}

pub fn History.new() -> History {
  claim result.known.is_empty() and result.voided.is_empty() and result.is_sound()

  History { units: Map(), known: proof_only(SpecSet<Scan>()) }
}

pub fn History.has(self, scan: Scan) -> Bool {
  claim result == @known.has(scan)

  @units.get(scan.unit) is some(dossier) and dossier.timeline.has(scan)
}

pub fn History.add(edit self, scan: Scan) {
  require not @voided.has(scan)
  proved require @is_sound()
  claim @adds(old self, scan) and @is_sound()

  if @has(scan) { return }
  @file(scan)
  proof other_deliveries_stand(old self, self, scan)
  @update_deliveries(scan)
}

pub fn History.void(edit self, scan: Scan) {
  proved require @is_sound()
  claim @voids(old self, scan) and @is_sound()

  if @has(scan) {
    @unfile(scan)
    proof other_deliveries_stand(old self, self, scan)
    @update_deliveries(scan)
  }

  @voided.add(scan)
}

// Whether this is `before` with just that scan added.
pub spec fn History.adds(self, before: History, scan: Scan) -> Bool {
  journeys.adds(before.known, scan, @known) and identical(@voided, before.voided)
}

// Whether this is `before` with just that scan voided.
pub spec fn History.voids(self, before: History, scan: Scan) -> Bool {
  journeys.removes(before.known, scan, @known) and every other: Scan {
    @voided.has(other) == (before.voided.has(other) or other == scan)
  }
}

// Brings the deliveries up to date after `cause` was filed or unfiled.
fn History.update_deliveries(edit self, cause: Scan) {
  proved require @is_indexed() and @has_safe_cutoffs() and every carton: Text {
    if scans.is_carton(carton) { @has_delivery_apart_from(carton, cause) }
  }

  claim identical(@known, old @known) and identical(@voided, old @voided) and @is_sound()

  if not cause.is_handling() { return }
  affected = @cartons_affected_by(cause)
  for carton in affected {
    invariant every other: Text {
      if affected.has(other) and not _rest.has(other) {
        is_first_delivery(@known, other, @delivery_of(other))
      } else if scans.is_carton(other) {
        @delivery_of(other) == (old self).delivery_of(other)
      }
    }

    @update_delivery(carton, cause)
  }
}

// Adds the scan to its unit's timeline and to the index. That may make a pallet idle or active, or
// move the time when it became idle, but the cartons' deliveries are left as they were.
fn History.file(edit self, scan: Scan) {
  proved require @is_indexed()
    and @has_safe_cutoffs()
    and not @known.has(scan)
    and not @voided.has(scan)
  claim journeys.adds(old @known, scan, @known) and @is_indexed()
  claim @has_safe_cutoffs() and @has_deliveries_of(old self)

  @known = proof_only(@known.with_key(scan))
  edit dossier = @units.get_or_insert(scan.unit, Dossier {})
  position = dossier.timeline.add(scan) else return
  previous: Scan? = dossier.timeline.handlings.get(position - 1)
  end = dossier.end_of_stay(position + 1)
  prove @keeps_stays(old self, []) and @has_safe_cutoffs()
  if previous is some(start) { @index_stay(start, old_end: end, end: :at(scan)) }
  @index_stay(scan, old_end: :open, end: end)
  proof {
    @handlings_are_own(scan.unit)
    insertion_is_listed(old self, self, scan, position)

    // Only this unit's stays were changed.
    others_stay_listed(old self, self, scan.unit, [previous else scan, scan])
  }

  @update_pallets(scan, previous)
}

// The reverse of `file`.
fn History.unfile(edit self, scan: Scan) {
  proved require @is_indexed() and @has_safe_cutoffs() and @known.has(scan)
  claim journeys.removes(old @known, scan, @known) and @is_indexed()
  claim @has_safe_cutoffs() and @has_deliveries_of(old self)

  @known = proof_only(@known.without(scan))
  edit dossier = @units[scan.unit]
  position = dossier.timeline.remove(scan) else return
  previous: Scan? = dossier.timeline.handlings.get(position - 1)
  end = dossier.end_of_stay(position)
  prove @keeps_stays(old self, []) and @has_safe_cutoffs()
  @unindex_stay(scan, end)
  if previous is some(start) { @index_stay(start, old_end: :at(scan), end: end) }
  proof {
    removal_is_listed(old self, self, scan, position)
    others_stay_listed(old self, self, scan.unit, [previous else scan, scan])
  }

  @update_pallets(scan, previous)
}

// If `start` is a loading, notes that the unit stays in that container until `end`, and no longer
// until `old_end`.
fn History.index_stay(edit self, start: Scan, old_end: End, end: End) {
  claim identical(@known, old @known)
  claim every unit: Text {
    @handlings_of(unit) == (old self).handlings_of(unit)
      and @progress_of(unit) == (old self).progress_of(unit)
  }

  claim @lists_stay(start, end)
  claim @keeps_stays(old self, [start]) and @keeps_safe_cutoffs(old self, start)

  container = start.loaded_into() else return

  // A pallet whose last stay has an end is only idle, and hasn't left.
  keeps_turn = end is :open or @is_last_handling_of_pallet(start)
  @units.get_or_insert(container, Dossier {}).contents.set_stay(start, old_end, end, keeps_turn)
}

// If `start` is a loading, forgets the stay that it began, which lasted until `end`.
fn History.unindex_stay(edit self, start: Scan, end: End) {
  claim identical(@known, old @known) and @keeps_stays(old self, [start])
  claim @keeps_safe_cutoffs(old self, start)
  claim every unit: Text {
    @handlings_of(unit) == (old self).handlings_of(unit)
      and @progress_of(unit) == (old self).progress_of(unit)
  }

  container = start.loaded_into() else return
  @dossier(container).contents.remove_stay(start, end)
}

fn History.is_last_handling_of_pallet(self, scan: Scan) -> Bool {
  scans.is_pallet(scan.unit) and @dossier(scan.unit).timeline.handlings.last() == scan
}

fn History.update_delivery(edit self, carton: Str, cause: Scan) {
  proved require @is_indexed() and @has_safe_cutoffs() and scans.is_carton(carton)
  proved require is_right_before(@known, carton, @delivery_of(carton), cause)
  claim identical(@known, old @known) and @is_indexed() and @has_safe_cutoffs()
  claim is_first_delivery(@known, carton, @delivery_of(carton))
  claim every other: Text {
    other == carton
      or not scans.is_carton(other)
      or @delivery_of(other) == (old self).delivery_of(other)
  }

  if @dossier(carton).progress is :delivered(noted) and noted.is_before(cause) { return }
  delivery = @delivery_since(carton, cause)
  @set_progress(carton, if delivery is some(scan) { :delivered(scan) } else { :active })

  // A void may have taken away the carton's only handling.
  last = copy (@dossier(carton).timeline.handlings.last() else return)
  @update_pallet(last.loaded_into() else return)
}

// Brings the pallets' progress up to date after a handling was filed or unfiled. `previous` is the
// unit's handling before it.
fn History.update_pallets(edit self, handling: Scan, previous: Scan?) {
  proved require @is_indexed() and every unit: Text {
    @has_safe_cutoff(unit) or loads_onto(handling, unit) or loads_onto(previous, unit)
  }

  claim identical(@known, old @known) and @is_indexed()
  claim @has_safe_cutoffs() and @has_deliveries_of(old self)

  @update_pallet(handling.unit)
  if handling.loaded_into() is some(container) { @update_pallet(container) }
  if previous is some(start) and start.loaded_into() is some(container) {
    @update_pallet(container)
  }
}

// Does nothing for any other kind of unit.
fn History.update_pallet(edit self, unit: Str) {
  proved require @is_indexed()
  claim identical(@known, old @known) and @is_indexed() and @has_deliveries_of(old self)
  claim @keeps_safe_cutoffs(old self, none)
    and (@has_safe_cutoff(unit) or not scans.is_pallet(unit))

  proof @handlings_are_own(unit)
  if scans.is_pallet(unit) { @set_progress(unit, @dossier(unit).progress_as_pallet()) }
}

// A pallet is idle from when its last carton left. If it never had one, that's from its own last
// handling.
fn Dossier.progress_as_pallet(self) -> Progress {
  claim result is :active or (result is :idle(since) and @contents.is_empty_after(since))

  if not @contents.aboard.is_empty() { return :active }
  since: Scan? = @contents.exits.last()?.scan else @timeline.handlings.last()
  if since is some(scan) { :idle(scan) } else { :active }
}

fn History.set_progress(edit self, unit: Str, progress: Progress) {
  proved require @is_indexed()
  proved require @units.get(unit) is not some(dossier) or progress.fits(unit, dossier.contents)
  claim identical(@known, old @known) and @is_indexed()
  claim @has_safe_cutoff(unit) and @keeps_safe_cutoffs(old self, @handlings_of(unit).last())
  claim every other: Text {
    @progress_of(other) == if other == unit { progress } else { (old self).progress_of(other) }
  }

  noted = @dossier(unit).progress
  if progress == noted { return }
  @dossier(unit).progress = progress

  last = copy (@dossier(unit).timeline.handlings.last() else return)
  prove @keeps_stays(old self, [])
    and @keeps_safe_cutoffs(old self, none)
    and @has_safe_cutoff(unit)
  proof @handlings_are_own(unit)
  @index_stay(last, old_end: noted.cutoff(), end: progress.cutoff())
  proof { others_stay_listed(old self, self, unit, [last]) }
}

// The search includes `start` itself.
fn History.delivery_since(self, carton: Str, start: Scan) -> Scan? {
  proved require not was_delivered_before(@known, carton, start)
  claim is_first_delivery(@known, carton, result)

  // Nothing comes before the earliest Moment, so for that one the search starts at the beginning.
  earlier = Frozen.of(Reading { ..start.value, at: start.at - 1ms })
  just_before: Scan? = if earlier.at < start.at { earlier } else { none }
  @reports_until_delivery(carton, just_before).last_where(scan => scan.is_delivery())
}

fn History.dossier(self, unit: Str) -> edit Dossier {
  @units.get(unit) else panic("every unit that a scan names has a dossier")
}

// Whether the unit has no scan of its own between these two.
spec fn History.is_untouched(self, unit: Str, last: Scan?, scan: Scan) -> Bool {
  not any own: Scan {
    @known.has(own) and own.unit == unit and is_after(own, last) and own.precedes(scan)
  }
}

fn History.container_after(self, unit: Str, last: Scan?) -> Str? {
  from self
  claim every scan: Scan {
    if is_after(scan, last)
        and @is_untouched(unit, last, scan)
        and (result is not some(holder) or @is_untouched(holder, last, scan)) {
      every container: Text {
        was_in(@known, unit, container, scan) == (result == container)
      }
    }
  }

  claim if last is some(scan) and not @known.has(scan) {
    every container: Text {
      was_in(@known, unit, container, scan) == (result == container)
    }
  }

  loading = try (try @units.get(unit)).timeline.handling_through(last)
  container = try loading.loaded_into()
  if @is_delivered_between(container, loading, last) { none } else { container }
}

// Whether the container has a delivery that's after `start`, and no later than `last`.
fn History.is_delivered_between(self, container: Str, start: Scan, last: Scan?) -> Bool {
  claim result == any scan: Scan {
    @known.has(scan)
      and journeys.empties(scan, container)
      and start.precedes(scan)
      and not is_after(scan, last)
  }

  @dossier(container).timeline.delivery_through(last) is some(latest) and start.is_before(latest)
}

// The first scan after `last` of the unit, or of anything that it's then inside.
fn History.next_scan(self, unit: Str, last: Scan?) -> Scan? {
  claim if result is some(next) { is_after(next, last) and reaches(@known, next, unit) }
  claim every scan: Scan {
    if is_after(scan, last) and reaches(@known, scan, unit) {
      result is some(next) and not scan.precedes(next)
    }
  }

  own = (try @units.get(unit)).timeline.scan_after(last)
  prove every scan: Scan {
    if is_after(scan, last) and (own is not some(first) or not first.precedes(scan)) {
      @is_untouched(unit, last, scan)
    }
  }

  container = @container_after(unit, last) else return own

  // allow(deep-input): a unit only fits inside a larger kind, and there are three kinds.
  inherited = @next_scan(container, last)
  prove every scan: Scan {
    if is_after(scan, last) and (inherited is not some(first) or not first.precedes(scan)) {
      @is_untouched(container, last, scan)
    }
  }

  prove every scan: Scan {
    if is_after(scan, last)
        and (own is not some(first) or scan.precedes(first))
        and (inherited is not some(next) or not next.precedes(scan)) {
      reaches(@known, scan, unit) == reaches(@known, scan, container)
    }
  } by {
    journeys.reaches_through(@known, scan, unit, container)
  }

  outer = inherited else return own
  if own is some(scan) and scan.is_before(outer) { scan } else { outer }
}

// Whether the report reaches the carton, with no delivery between `after` and it.
spec fn History.is_on_route(self, carton: Str, after: Scan?, scan: Scan) -> Bool {
  scan.is_report() and reaches(@known, scan, carton) and not any delivery: Scan {
    delivers(@known, delivery, carton) and is_after(delivery, after) and delivery.precedes(scan)
  }
}

fn History.reports_until_delivery(self, carton: Str, after: Scan?) -> List<Scan> {
  claim is_in_order(result)
  claim every scan: Scan {
    result.has(scan) == (is_after(scan, after) and @is_on_route(carton, after, scan))
  }

  var reports = List<Scan>(), last = after
  while @next_scan(carton, last) is some(scan) {
    invariant is_in_order(reports)
    invariant last == after or (last is some(step) and is_after(step, after))
    invariant every other: Scan {
      reports.has(other)
        == (is_after(other, after)
          and not is_after(other, last)
          and other.is_report()
          and reaches(@known, other, carton))
    }

    invariant every other: Scan {
      if delivers(@known, other, carton) and is_after(other, after) { is_after(other, last) }
    }

    if scan.is_report() { reports.push(scan) }
    if scan.is_delivery() { break }
    last = scan
  }

  reports
}

// A carton's journey is the reports that apply to it, in order. It ends at the first delivery,
// except for damage that's found in the carton itself afterward. This returns what follows `last`,
// which is a step of that journey, or all of it for none.
pub fn History.rest_of_journey(self, carton: Str, last: Scan?) -> List<Scan> {
  proved require @is_sound() and scans.is_carton(carton)
  claim is_in_order(result)
  claim if last is not some(step) or is_in_journey(@known, carton, step) {
    every scan: Scan {
      result.has(scan) == (is_in_journey(@known, carton, scan) and is_after(scan, last))
    }
  }

  prove is_first_delivery(@known, carton, @delivery_of(carton))
  dossier = @units.get(carton) else return []
  :delivered(delivery) = dossier.progress else return @reports_until_delivery(carton, last)
  if last is some(step) and not step.is_before(delivery) {
    return dossier.timeline.damage_after(step)
  }

  @reports_until_delivery(carton, last) + dossier.timeline.damage_after(delivery)
}

// Returns every carton whose journey this scan or its void may have changed, and perhaps a few
// more.
pub fn History.cartons_affected_by(self, scan: Scan) -> Set<Text> {
  proved require @is_indexed()
  claim every carton in result { scans.is_carton(carton) }
  claim every carton: Text {
    if @is_exposed(carton, scan) { result.has(carton) }
  }

  if scans.is_carton(scan.unit) { return Set.of([copy scan.unit]) }
  inside = @units_in(scan.unit, scan)
  var units = Set.of(inside)
  for position, inner in inside {
    invariant every unit in inside { units.has(unit) }
    invariant every unit: Text {
      every done in inside[..position] { not @holds_during(done, unit, scan) or units.has(unit) }
    }

    units.extend(@units_in(inner, scan))
  }

  units.retain(unit => scans.is_carton(unit))
  units
}

fn History.is_lasting(self, cause: Scan, unit: Str) -> Bool {
  claim result == journeys.is_lasting(@known, cause, unit)

  prove if not @known.has(cause) and @container_after(cause.unit, cause) is some(container) {
    was_in(@known, cause.unit, container, cause)
  }

  cause.is_handling()
    and (@has(cause)
      or (cause.is_delivery() and unit != cause.unit)
      or cause.loaded_into() is not none
      or @container_after(cause.unit, cause) is not none)
}

// The units that are directly in the container while `cause` bears on it, and perhaps a few more.
fn History.units_in(self, container: Str, cause: Scan) -> List<Text> {
  proved require @is_indexed()
  claim every unit: Text {
    if @holds_during(container, unit, cause) { result.has(unit) }
  }

  dossier = @dossier(container)
  until: End = if @is_lasting(cause, container) {
    End.of(dossier.timeline.handling_after(cause))
  } else {
    :at(cause)
  }

  units = dossier.contents.units_between(cause, until)
  prove every unit: Text {
    every scan: Scan {
      if bears_on(@known, cause, container, scan) and @holds_at(container, unit, scan) {
        units.has(unit)
      }
    }
  } by {
    @handlings_are_own(container)
    @stay_is_listed(unit, container, scan)
  }

  units
}
