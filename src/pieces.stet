// One carton's journey, set against what its customer has been told. What the customer is owed is
// worked out from this when there's room to send it, so a backlog takes no space of its own.
import ./history { History }
import ./journeys { Known, is_in_journey, is_well_formed }
import ./listings { Marks }
import ./messages { News }
import ./scans { Scan, is_in_order }
import ./trail { Status, Step, Trail }

part pieces/repairs

pub type Piece {
  pub readonly carton: Text,
  trail: Trail = Trail.new(),
  // What the customer was told, and is no longer part of the journey.
  pub readonly withdrawn: List<Scan> = [],
}
  claim scans.is_carton(@carton) and is_well_formed(@journey())
  claim every step in @steps() {
    not @withdrawn.has(step.scan) and (step.status is not :late or step.scan.is_movement())
  }

// `believed` is what the customer was told of the carton before it was dropped, if it was.
pub fn Piece.new(carton: Str, take believed: List<Scan> = []) -> Piece {
  proved require scans.is_carton(carton)
  claim result.carton == carton and result.steps().is_empty() and result.withdrawn == old believed

  Piece { carton, withdrawn: believed }
}

// The same, with its whole journey so far.
pub fn Piece.traced(carton: Str, history: History, take believed: List<Scan> = []) -> Piece {
  proved require history.is_sound() and scans.is_carton(carton)
  claim result.carton == carton and result.follows(history.known)
  claim every scan: Scan { result.is_believed(scan) == (old believed).has(scan) }

  var piece = Piece.new(carton, believed)
  piece.retrace(history, none)
  piece
}

pub fn Piece.steps(self) -> [Step] { @trail.steps }

pub spec fn Piece.journey(self) -> [Scan] { @steps().map(step => step.scan) }

// The last movement, or the delivery.
pub spec fn Piece.latest_place(self) -> Scan? {
  @journey().last_where(scan => scan.action.value is not :damage(_))
}

// Whether the steps are exactly the journey that these scans give the carton.
pub spec fn Piece.follows(self, known: Known) -> Bool {
  every scan: Scan { @journey().has(scan) == is_in_journey(known, @carton, scan) }
}

// The same, of the part before `cause`.
pub spec fn Piece.follows_until(self, known: Known, cause: Scan) -> Bool {
  every scan: Scan {
    if scan.precedes(cause) { @journey().has(scan) == is_in_journey(known, @carton, scan) }
  }
}

// Whether the customer's messages so far say that this happened to the carton.
pub spec fn Piece.is_believed(self, scan: Scan) -> Bool {
  @withdrawn.has(scan) or @steps().has(Step { scan, status: :told })
}

pub fn Piece.believed(self) -> List<Scan> {
  claim every scan: Scan { result.has(scan) == @is_believed(scan) }

  @withdrawn + scans_with(@steps(), :told)
}

// Whether the only steps that are untold are movements that the carton has since gone beyond.
spec fn Piece.skips_only_intermediate_locations(self) -> Bool {
  every position, step in @steps() {
    if step.status is :untold {
      step.scan.action.value is :arrive(_) | :depart(_)
        and any later in position + 1..@steps().size {
          @steps()[later].scan.action.value is not :damage(_)
        }
    }
  }
}

// Whether no step is owed a message of its own. With locations off, no movement is.
pub spec fn Piece.owes_no_report(self, wants_locations: Bool) -> Bool {
  if wants_locations {
    @skips_only_intermediate_locations()
  } else {
    every step in @steps() {
      step.status is not :untold or step.scan.action.value is :arrive(_) | :depart(_)
    }
  }
}

// Whether the news only tells steps of the journey, and withdraws none. An older version's may not.
spec fn Piece.agrees_with(self, news: News) -> Bool {
  every scan: Scan {
    if @journey().has(scan) {
      not news.withdraws(@carton, scan)
    } else {
      not news.asserts(@carton, scan)
    }
  }
}

// Whether this is `before` with just what the news lists marked as told.
pub spec fn Piece.is_marked_by(self, before: Piece, news: News) -> Bool {
  @carton == before.carton
    and @journey() == before.journey()
    and (every scan: Scan {
      @is_believed(scan)
        == (news.asserts(@carton, scan)
          or (before.is_believed(scan) and not news.withdraws(@carton, scan)))
    })
    and (not before.agrees_with(news) or every position, step in before.steps() {
      @steps().get(position)?.status
        == if news.asserts(@carton, step.scan) { Status.told } else { step.status }
    })
}

// Brings the journey up to date after `cause` was added to the history or voided. With no cause, it
// traces the whole journey.
pub fn Piece.retrace(edit self, history: History, cause: Scan?) {
  proved require history.is_sound()
  proved require cause is not some(scan) or @follows_until(history.known, scan)
  claim @carton == old @carton and @follows(history.known)

  // Only an untold movement can be skipped. One that a late scan reveals never is, so it's
  // corrected.
  claim every position, step in @steps() {
    if step.status is :untold and step.scan.is_movement() and not (old self).steps().has(step) {
      step.scan == cause
        and every later in position + 1..@steps().size { @steps()[later].scan.is_damage() }
    }
  }

  // Whatever was told either stays in the journey or is listed to be withdrawn.
  claim every scan: Scan { @is_believed(scan) == (old self).is_believed(scan) }

  // A scan can't change what happened before it.
  kept = if cause is some(scan) { @count_before(scan) } else { 0 }
  rest = history.rest_of_journey(@carton, @steps().get(kept - 1)?.scan)
  spec traced = @journey()[..kept] + rest

  prove every scan: Scan {
    traced.has(scan) == is_in_journey(history.known, @carton, scan)
  }

  prove is_in_order(traced)
  @replace_from(kept, rest, cause)
}

fn Piece.replace_from(edit self, kept: Size, rest: [Scan], cause: Scan?) {
  require kept <= @steps().size
  proved require is_well_formed(@journey()[..kept] + rest)
  claim @carton == old @carton and @journey() == (old self).journey()[..kept] + rest
  claim every position, step in @steps() {
    if step.status is :untold and step.scan.is_movement() and not (old self).steps().has(step) {
      step.scan == cause
        and every later in position + 1..@steps().size { @steps()[later].scan.is_damage() }
    }
  }

  claim every scan: Scan { @is_believed(scan) == (old self).is_believed(scan) }

  replaced = @steps()[kept..]
  believed = @withdrawn + scans_with(replaced, :told)
  (told, skipped) = (Set.of(believed), Set.of(scans_with(replaced, :untold)))
  @withdrawn = without(believed, rest)
  @trail.replace_from(kept, steps_of(rest, told, skipped, cause))
}

// A movement is late unless it was told or skipped before, or it's the cause and the latest.
fn steps_of(rest: [Scan], told: Set<Scan>, skipped: Set<Scan>, cause: Scan?) -> List<Step> {
  proved require is_in_order(rest)
  claim result.size == rest.size and every position, step in result {
    step.scan == rest[position]
      and (step.status is :told) == told.has(step.scan)
      and (step.status is not :late or step.scan.is_movement())
  }

  claim every position, step in result {
    if step.status is :untold and step.scan.is_movement() and not skipped.has(step.scan) {
      step.scan == cause and every later in position + 1..rest.size { rest[later].is_damage() }
    }
  }

  is_on_time = rest.last_where(next => not next.is_damage()) == cause
  rest.map(scan => {
    is_late = scan.is_movement() and not skipped.has(scan) and not (is_on_time and scan == cause)
    Step { scan, status: if told.has(scan) { :told } else if is_late { :late } else { :untold } }
  })
}

fn without(all: [Scan], unwanted: [Scan]) -> List<Scan> {
  claim every scan: Scan {
    result.has(scan) == (all.has(scan) and not unwanted.has(scan))
  }

  // This is the usual case, in which making the set would be most of the work.
  if all.is_empty() { return [] }
  excluded = Set.of(unwanted)
  all.filter(scan => not excluded.has(scan))
}

fn scans_with(steps: [Step], status: Status) -> List<Scan> {
  claim every scan: Scan { result.has(scan) == steps.has(Step { scan, status }) }

  steps.filter(step => step.status == status).map(step => step.scan)
}

// The position of the last step that says where the carton is, which may be its delivery.
fn latest_location(steps: [Step]) -> Int? {
  steps.find_last_where(step => not step.scan.is_damage())
}

pub fn Piece.last_seen(self) -> Step? {
  claim result?.scan == @latest_place()

  @steps()[try latest_location(@steps())]
}

pub fn Piece.delivery(self) -> Step? {
  claim every step: Step {
    (result == step) == (@steps().has(step) and step.scan.action.value is :deliver(_))
  }

  step = try @last_seen()
  if step.scan.is_delivery() { step } else { none }
}

pub fn Piece.late_movements(self) -> List<Scan> {
  claim every scan: Scan {
    result.has(scan) == @steps().has(Step { scan, status: :late })
  }

  scans_with(@steps()[@trail.first_late..], :late)
}

// What was told has to be withdrawn even with locations off, or the customer would go on believing
// it.
pub fn Piece.needs_correction(self, wants_locations: Bool) -> Bool {
  claim result
    == (not @withdrawn.is_empty()
      or (wants_locations and any step in @steps() { step.status is :late }))

  not @withdrawn.is_empty()
    or (wants_locations and @steps()[@trail.first_late..].any(step => step.status is :late))
}

// The first step that's owed a message of its own. Only a movement can be skipped, and only when
// the carton has since gone further, or locations are off.
pub fn Piece.next_due(self, wants_locations: Bool) -> Scan? {
  claim (result is none) == @owes_no_report(wants_locations)
  claim if result is some(due) { @steps().has(Step { scan: due, status: :untold }) }
  claim if result is some(due) and due.is_movement() { wants_locations and due == @latest_place() }
  claim every step in @steps() {
    if step.status is :untold and not step.scan.is_movement() {
      result is some(due) and not step.scan.precedes(due)
    }
  }

  latest = if wants_locations { latest_location(@steps()) } else { none }
  for position in min(@trail.first_report, latest else @steps().size)..@steps().size {
    step = @steps()[position]
    if step.status is :untold and (position == latest or not step.scan.is_movement()) {
      return step.scan
    }
  }

  none
}

// Notes that this carton's share of some news has been queued. It's inline, since it's called for
// every piece of a large shipment, and most have no share.
pub inline fn Piece.mark(edit self, marks: Marks) {
  claim every news: News {
    if marks.stand_for(news) { @is_marked_by(old self, news) }
  }

  match marks {
    :report(scan, cartons) => if cartons.has(@carton) { @mark_told(scan) }
    :correction(withdrawn, added) => @mark_corrected(withdrawn.about(@carton), added.about(@carton))
  }
}

fn Piece.mark_told(edit self, scan: Scan) {
  claim @carton == old @carton and @journey() == (old self).journey()
  claim if @journey().has(scan) {
    @steps() == (old self).steps()
      .map(step => if step.scan == scan { Step { scan, status: :told } } else { step })
  }

  claim every other: Scan {
    @is_believed(other) == (other == scan or (old self).is_believed(other))
  }

  if @position_of(scan) is some(position) {
    @trail.set_status(position, :told)
  } else {
    @repair_false_report(scan)
  }
}

// Whatever the correction doesn't list is still owed.
fn Piece.mark_corrected(edit self, withdrawn: Set<Scan>, added: Set<Scan>) {
  spec agrees = every scan: Scan {
    if (old self).journey().has(scan) { not withdrawn.has(scan) } else { not added.has(scan) }
  }

  claim @carton == old @carton and @journey() == (old self).journey()
  claim every scan: Scan {
    @is_believed(scan)
      == (added.has(scan) or ((old self).is_believed(scan) and not withdrawn.has(scan)))
  }

  claim if agrees {
    @steps() == (old self).steps()
      .map(step => if added.has(step.scan) { Step { ..step, status: :told } } else { step })
  }

  @withdrawn.retain(scan => not withdrawn.has(scan))
  @repair_false_withdrawals(withdrawn)
  for scan in added {
    invariant @journey() == (old self).journey()
    invariant every other: Scan {
      @is_believed(other)
        == ((added.has(other) and not _rest.has(other))
          or ((old self).is_believed(other) and not withdrawn.has(other)))
    }

    invariant not agrees or every position, step in (old self).steps() {
      @steps().get(position)?.status
        == if added.has(step.scan) and not _rest.has(step.scan) { Status.told } else { step.status }
    }

    @mark_told(scan)
  }
}

fn Piece.count_before(self, scan: Scan) -> Size {
  claim result <= @steps().size
  claim every position, step in @steps() { (position < result) == step.scan.precedes(scan) }

  // Most scans are the newest, and searching a long journey misses the cache.
  if @steps().last() is some(last) and last.scan.is_before(scan) { return @steps().size }
  @steps().partition_point(step => step.scan.is_before(scan))
}

fn Piece.position_of(self, scan: Scan) -> Size? {
  claim every position, step in @steps() { (result == position) == (step.scan == scan) }
  claim result is not some(position) or position < @steps().size

  position = @count_before(scan)
  if @steps().get(position)?.scan == scan { position } else { none }
}
