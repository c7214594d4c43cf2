// What was inside what, and when. Scans are filed by when they happened, so the answers don't
// depend on the order in which they were added.
import ./contents { Contents, End }
import ./journeys {
  Known, bears_on, delivers, is_in_journey, reaches, was_delivered_before, was_in, was_within,
}
import ./scans { Reading, Scan, Unit, is_in_order }
import ./timeline { Timeline, is_after }

part history/filing, history/tracing, proofs/history

pub type History {
  units: Map<Text, Dossier>,
  // Every scan that has been added, and not voided.
  pub readonly known: ProofOnly<Known>,
  // The scans that count as never given, including those that haven't come yet.
  pub readonly voided: Set<Scan> = Set(),
}
  claim every scan in @voided { not @known.has(scan) }
  claim every unit: Text {
    every scan: Scan {
      @has_filed(unit, scan) == (@known.has(scan) and scan.unit == unit)
    }
  }

// All that's known of one carton, pallet or trailer.
type Dossier {
  timeline: Timeline = Timeline.new(),
  contents: Contents = Contents.new(),
  progress: Progress = :active,
}

// Whether a unit still matters to what holds it. A trailer is always active.
type Progress =
  | active
  | delivered(Scan)  // a carton, by this first delivery of itself or of what it was inside
  | idle(Scan)       // a pallet, which holds no active carton after this scan

// Nobody has to scan a delivered carton or an idle pallet off. So the index cuts a unit's last stay
// short here.
fn Progress.cutoff(self) -> End {
  match self {
    :active => :open
    :delivered(scan) | :idle(scan) => :at(scan)
  }
}

// Where a stay ends, if `next` is the position of the unit's handling after the one that began it.
fn Dossier.end_of_stay(self, next: Int) -> End {
  if @timeline.handlings.get(next) is some(scan) { :at(scan) } else { @progress.cutoff() }
}

spec fn History.has_filed(self, unit: Str, scan: Scan) -> Bool {
  @units.get(unit) is some(dossier) and dossier.timeline.scans.has(scan)
}

pub fn History.new() -> History {
  claim result.known.is_empty() and result.voided.is_empty() and result.is_sound()

  History { units: Map(), known: proof_only(SpecSet<Scan>()) }
}

fn History.dossier(self, unit: Str) -> edit Dossier {
  @units.get(unit) else panic("every unit that a scan names has a dossier")
}

pub fn History.has(self, scan: Scan) -> Bool {
  claim result == @known.has(scan)

  @units.get(scan.unit) is some(dossier) and dossier.timeline.has(scan)
}

pub fn History.add(edit self, scan: Scan) {
  require not @voided.has(scan)
  proved require @is_sound()
  claim @adds(old self, scan) and @is_sound()

  if @has(scan) { return }
  @file(scan)
  proof other_deliveries_stand(old self, self, scan)
  @update_deliveries(scan)
}

pub fn History.void(edit self, scan: Scan) {
  proved require @is_sound()
  claim @voids(old self, scan) and @is_sound()

  if @has(scan) {
    @unfile(scan)
    proof other_deliveries_stand(old self, self, scan)
    @update_deliveries(scan)
  }

  @voided.add(scan)
}

// Whether this is `before` with just that scan added.
pub spec fn History.adds(self, before: History, scan: Scan) -> Bool {
  journeys.adds(before.known, scan, @known) and identical(@voided, before.voided)
}

// Whether this is `before` with just that scan voided.
pub spec fn History.voids(self, before: History, scan: Scan) -> Bool {
  journeys.removes(before.known, scan, @known) and every other: Scan {
    @voided.has(other) == (before.voided.has(other) or other == scan)
  }
}

// Returns every carton whose journey this scan or its void may have changed, and perhaps a few
// more.
pub fn History.cartons_affected_by(self, scan: Scan) -> Set<Text> {
  proved require @is_indexed()
  claim every carton in result { scans.is_carton(carton) }
  claim every carton: Text {
    if @is_exposed(carton, scan) { result.has(carton) }
  }

  if scans.is_carton(scan.unit) { return Set.of([copy scan.unit]) }
  inside = @units_in(scan.unit, scan)
  var units = Set.of(inside)
  for position, inner in inside {
    invariant every unit in inside { units.has(unit) }
    invariant every unit: Text {
      every done in inside[..position] { not @holds_during(done, unit, scan) or units.has(unit) }
    }

    units.extend(@units_in(inner, scan))
  }

  units.retain(unit => scans.is_carton(unit))
  units
}

fn History.is_lasting(self, cause: Scan, unit: Str) -> Bool {
  claim result == journeys.is_lasting(@known, cause, unit)

  prove if not @known.has(cause) and @container_after(cause.unit, cause) is some(container) {
    was_in(@known, cause.unit, container, cause)
  }

  cause.is_handling()
    and (@has(cause)
      or (cause.is_delivery() and unit != cause.unit)
      or cause.loaded_into() is not none
      or @container_after(cause.unit, cause) is not none)
}

// The units that are directly in the container while `cause` bears on it, and perhaps a few more.
fn History.units_in(self, container: Str, cause: Scan) -> List<Text> {
  proved require @is_indexed()
  claim every unit: Text {
    if @holds_during(container, unit, cause) { result.has(unit) }
  }

  dossier = @dossier(container)
  until: End = if @is_lasting(cause, container) {
    End.of(dossier.timeline.handling_after(cause))
  } else {
    :at(cause)
  }

  units = dossier.contents.units_between(cause, until)
  prove every unit: Text {
    every scan: Scan {
      if bears_on(@known, cause, container, scan) and @holds_at(container, unit, scan) {
        units.has(unit)
      }
    }
  } by {
    @handlings_are_own(container)
    @stay_is_listed(unit, container, scan)
  }

  units
}
