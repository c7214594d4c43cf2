// Keeps the index of contents, and each unit's progress, up to date as scans are added and voided.
part of history

// Adds the scan to its unit's timeline and to the index. That may make a pallet idle or active, or
// move the time when it became idle, but the cartons' deliveries are left as they were.
fn History.file(edit self, scan: Scan) {
  proved require @is_indexed()
    and @has_safe_cutoffs()
    and not @known.has(scan)
    and not @voided.has(scan)
  claim journeys.adds(old @known, scan, @known) and @is_indexed()
  claim @has_safe_cutoffs() and @has_deliveries_of(old self)

  @known = proof_only(@known.with_key(scan))
  edit dossier = @units.get_or_insert_by(scan.unit, () => Dossier {})
  position = dossier.timeline.add(scan) else return
  previous: Scan? = dossier.timeline.handlings.get(position - 1)
  end = dossier.end_of_stay(position + 1)
  prove @keeps_stays(old self, []) and @has_safe_cutoffs()
  if previous is some(start) { @index_stay(start, old_end: end, end: :at(scan)) }
  @index_stay(scan, old_end: :open, end: end)
  proof {
    @handlings_are_own(scan.unit)
    insertion_is_listed(old self, self, scan, position)

    // Only this unit's stays were changed.
    others_stay_listed(old self, self, scan.unit, [previous else scan, scan])
  }

  @update_pallets(scan, previous)
}

// The reverse of `file`.
fn History.unfile(edit self, scan: Scan) {
  proved require @is_indexed() and @has_safe_cutoffs() and @known.has(scan)
  claim journeys.removes(old @known, scan, @known) and @is_indexed()
  claim @has_safe_cutoffs() and @has_deliveries_of(old self)

  @known = proof_only(@known.without(scan))
  edit dossier = @units[scan.unit]
  position = dossier.timeline.remove(scan) else return
  previous: Scan? = dossier.timeline.handlings.get(position - 1)
  end = dossier.end_of_stay(position)
  prove @keeps_stays(old self, []) and @has_safe_cutoffs()
  @unindex_stay(scan, end)
  if previous is some(start) { @index_stay(start, old_end: :at(scan), end: end) }
  proof {
    removal_is_listed(old self, self, scan, position)
    others_stay_listed(old self, self, scan.unit, [previous else scan, scan])
  }

  @update_pallets(scan, previous)
}

// If `start` is a loading, notes that the unit stays in that container until `end`, and no longer
// until `old_end`.
fn History.index_stay(edit self, start: Scan, old_end: End, end: End) {
  claim identical(@known, old @known)
  claim every unit: Text {
    @handlings_of(unit) == (old self).handlings_of(unit)
      and @progress_of(unit) == (old self).progress_of(unit)
  }

  claim @lists_stay(start, end)
  claim @keeps_stays(old self, [start]) and @keeps_safe_cutoffs(old self, start)

  container = start.loaded_into() else return

  // A pallet whose last stay has an end is only idle, and hasn't left.
  keeps_turn = end is :open or @is_last_handling_of_pallet(start)
  @units
    .get_or_insert_by(container, () => Dossier {}).contents
    .set_stay(start, old_end, end, keeps_turn)
}

// If `start` is a loading, forgets the stay that it began, which lasted until `end`.
fn History.unindex_stay(edit self, start: Scan, end: End) {
  claim identical(@known, old @known) and @keeps_stays(old self, [start])
  claim @keeps_safe_cutoffs(old self, start)
  claim every unit: Text {
    @handlings_of(unit) == (old self).handlings_of(unit)
      and @progress_of(unit) == (old self).progress_of(unit)
  }

  container = start.loaded_into() else return
  @dossier(container).contents.remove_stay(start, end)
}

fn History.is_last_handling_of_pallet(self, scan: Scan) -> Bool {
  scans.is_pallet(scan.unit) and @dossier(scan.unit).timeline.handlings.last() == scan
}

// Brings the deliveries up to date after `cause` was filed or unfiled.
fn History.update_deliveries(edit self, cause: Scan) {
  proved require @is_indexed() and @has_safe_cutoffs() and every carton: Text {
    if scans.is_carton(carton) { @has_delivery_apart_from(carton, cause) }
  }

  claim identical(@known, old @known) and identical(@voided, old @voided) and @is_sound()

  if not cause.is_handling() { return }
  affected = @cartons_affected_by(cause)
  for carton in affected {
    invariant every other: Text {
      if affected.has(other) and not _rest.has(other) {
        is_first_delivery(@known, other, @delivery_of(other))
      } else if scans.is_carton(other) {
        @delivery_of(other) == (old self).delivery_of(other)
      }
    }

    @update_delivery(carton, cause)
  }
}

fn History.update_delivery(edit self, carton: Str, cause: Scan) {
  proved require @is_indexed() and @has_safe_cutoffs() and scans.is_carton(carton)
  proved require is_right_before(@known, carton, @delivery_of(carton), cause)
  claim identical(@known, old @known) and @is_indexed() and @has_safe_cutoffs()
  claim is_first_delivery(@known, carton, @delivery_of(carton))
  claim every other: Text {
    other == carton
      or not scans.is_carton(other)
      or @delivery_of(other) == (old self).delivery_of(other)
  }

  if @dossier(carton).progress is :delivered(noted) and noted.is_before(cause) { return }
  delivery = @delivery_since(carton, cause)
  @set_progress(carton, if delivery is some(scan) { :delivered(scan) } else { :active })

  // A void may have taken away the carton's only handling.
  last = copy (@dossier(carton).timeline.handlings.last() else return)
  @update_pallet(last.loaded_into() else return)
}

// The search includes `start` itself.
fn History.delivery_since(self, carton: Str, start: Scan) -> Scan? {
  proved require not was_delivered_before(@known, carton, start)
  claim is_first_delivery(@known, carton, result)

  // Nothing comes before the earliest Moment, so for that one the search starts at the beginning.
  earlier = Frozen.of(Reading { ..start.value, at: start.at - 1ms })
  just_before: Scan? = if earlier.at < start.at { earlier } else { none }
  @reports_until_delivery(carton, just_before).last_where(scan => scan.is_delivery())
}

// Brings the pallets' progress up to date after a handling was filed or unfiled. `previous` is the
// unit's handling before it.
fn History.update_pallets(edit self, handling: Scan, previous: Scan?) {
  proved require @is_indexed() and every unit: Text {
    @has_safe_cutoff(unit) or loads_onto(handling, unit) or loads_onto(previous, unit)
  }

  claim identical(@known, old @known) and @is_indexed()
  claim @has_safe_cutoffs() and @has_deliveries_of(old self)

  @update_pallet(handling.unit)
  if handling.loaded_into() is some(container) { @update_pallet(container) }
  if previous is some(start) and start.loaded_into() is some(container) {
    @update_pallet(container)
  }
}

// Does nothing for any other kind of unit.
fn History.update_pallet(edit self, unit: Str) {
  proved require @is_indexed()
  claim identical(@known, old @known) and @is_indexed() and @has_deliveries_of(old self)
  claim @keeps_safe_cutoffs(old self, none)
    and (@has_safe_cutoff(unit) or not scans.is_pallet(unit))

  if scans.is_pallet(unit) { @set_progress(unit, @dossier(unit).progress_as_pallet()) }
}

// A pallet is idle from when its last carton left. If it never had one, that's from its own last
// handling.
fn Dossier.progress_as_pallet(self) -> Progress {
  claim result is :active or (result is :idle(since) and @contents.is_empty_after(since))

  if not @contents.aboard.is_empty() { return :active }
  since: Scan? = @contents.exits.last()?.scan else @timeline.handlings.last()
  if since is some(scan) { :idle(scan) } else { :active }
}

fn History.set_progress(edit self, unit: Str, progress: Progress) {
  proved require @is_indexed()
  proved require @units.get(unit) is not some(dossier) or progress.fits(unit, dossier.contents)
  claim identical(@known, old @known) and @is_indexed()
  claim @has_safe_cutoff(unit) and @keeps_safe_cutoffs(old self, @handlings_of(unit).last())
  claim every other: Text {
    @progress_of(other) == if other == unit { progress } else { (old self).progress_of(other) }
  }

  noted = @dossier(unit).progress
  if progress == noted { return }
  @dossier(unit).progress = progress

  last = copy (@dossier(unit).timeline.handlings.last() else return)
  prove @keeps_stays(old self, [])
    and @keeps_safe_cutoffs(old self, none)
    and @has_safe_cutoff(unit)
  proof @handlings_are_own(unit)
  @index_stay(last, old_end: noted.cutoff(), end: progress.cutoff())
  proof { others_stay_listed(old self, self, unit, [last]) }
}
