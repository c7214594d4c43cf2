// Decides what to say next about a shipment.
import json { Json }
import ./history { History }
import ./journeys { Known }
import ./listings { CartonsByScan, Marks, ScansByCarton }
import ./messages { Alert, Correction, News, Recipient, Update, lists, says, says_delivered }
import ./pieces { Piece }
import ./scans { Name, Scan }
import ./separation
import ./trail { Step }

part proofs/shipments

pub data Booking { shipment: Name, customer: Name, pieces: Cartons, revision: Revision = 1 }
  where revision > 1 or not pieces.is_empty(), "\"pieces\": must be one or more different cartons"

pub type Revision = Int where it >= 1

pub type Cartons = List<Text>
  where it.all(piece => scans.is_carton(piece)) and Set.of(it).size == it.size,
    "must be one or more different cartons"

pub Booking is Json

// Whether the two only differ in the order of their pieces.
pub fn Booking.is_same_as(self, other: Booking) -> Bool {
  claim result
    == (@shipment == other.shipment
      and @customer == other.customer
      and @revision == other.revision
      and every carton: Text { @pieces.has(carton) == other.pieces.has(carton) })

  @shipment == other.shipment
    and @customer == other.customer
    and @revision == other.revision
    and Set.of(@pieces) == Set.of(other.pieces)
}

pub type Shipment {
  pub readonly customer: Text,
  pub readonly revision: Revision,
  // Whether a booking has followed the first. `revision` can't say, since any number may come
  // first.
  pub readonly is_revised: Bool = false,
  pub readonly pieces: List<Piece>,
  dropped: Dropped = Map(),
  // Whether the customer last heard that the whole shipment is delivered.
  is_called_delivered: Bool = false,
  // Whether the dispatchers' last alert said that the pieces were separated.
  is_flagged: Bool = false,
  // All the news that has been marked as told, in order.
  pub readonly story: ProofOnly<List<News>> = proof_only([]),
}
  claim @pieces.all_distinct(piece => piece.carton)
  claim every piece in @pieces { not @dropped.has(piece.carton) }
  claim every _, believed in @dropped { not believed.is_empty() }
  claim every pub method except [revise] { @is_revised == old @is_revised }

// What the customer was told of each carton that's no longer a piece, until it's withdrawn.
type Dropped = Map<Text, List<Scan>>

spec fn is_noted(dropped: Dropped, carton: Str, scan: Scan) -> Bool {
  dropped.get(carton) is some(believed) and believed.has(scan)
}

pub spec fn Shipment.cartons(self) -> [Text] { @pieces.map(piece => piece.carton) }

// Whether the carton has been dropped, and the customer still believes that the scan applies to it.
pub spec fn Shipment.is_left_over(self, carton: Str, scan: Scan) -> Bool {
  is_noted(@dropped, carton, scan)
}

// Whether this has the customer of `before`, who has been told just the same.
pub spec fn Shipment.has_story_of(self, before: Shipment) -> Bool {
  @customer == before.customer
    and @story == before.story
    and (@is_in_step() or not before.is_in_step())
}

pub fn Shipment.new(booking: Booking, history: History) -> Shipment {
  proved require history.is_sound()
  claim result.customer == booking.customer and result.revision == booking.revision
  claim result.cartons() == booking.pieces
  claim every piece in result.pieces { piece.follows(history.known) }
  claim result.story.is_empty() and result.is_in_step() and not result.is_revised

  Shipment {
    customer: booking.customer,
    revision: booking.revision,
    pieces: booking.pieces.map(carton => Piece.traced(carton, history)),
  }
}

pub fn Shipment.revise(edit self, booking: Booking, history: History) {
  proved require history.is_sound() and every piece in @pieces { piece.follows(history.known) }
  claim every carton: Text { @cartons().has(carton) == booking.pieces.has(carton) }
  claim if (old @pieces).is_empty() { @cartons() == booking.pieces }
  claim every piece in @pieces { piece.follows(history.known) }
  claim @revision == booking.revision and @is_revised and @has_story_of(old self)

  @is_revised = true
  @drop_all_but(Set.of(booking.pieces))
  kept = Set.of(@pieces.map(piece => piece.carton))
  for position, carton in booking.pieces {
    invariant if (old @pieces).is_empty() { @cartons() == booking.pieces[..position] }
    invariant @is_revised
      and @has_story_of(old self)
      and every piece in @pieces { piece.follows(history.known) }
    invariant every other: Text {
      @cartons().has(other) == (kept.has(other) or booking.pieces[..position].has(other))
    }

    if not kept.has(carton) { @add_piece(carton, history) }
  }

  @revision = booking.revision
}

fn Shipment.drop_all_but(edit self, wanted: Set<Text>) {
  proved require @is_revised
  claim @pieces == (old @pieces).filter(piece => wanted.has(piece.carton))
  claim @has_story_of(old self)

  note_unwanted(edit @dropped, @pieces, wanted)
  @pieces.retain(piece => wanted.has(piece.carton))
  proof if (old self).is_in_step() { dropping_keeps_step(old self, self, wanted) }
}

// Whether `after` is `before` with all that's believed of the pieces that aren't wanted.
spec fn adds_unwanted(before: Dropped, all: [Piece], wanted: Set<Text>, after: Dropped) -> Bool {
  (every carton, believed in after {
    before.get(carton) == believed or not (believed.is_empty() or wanted.has(carton))
  })
    and every carton: Text {
      every scan: Scan {
        is_noted(after, carton, scan)
          == (is_noted(before, carton, scan)
            or (not wanted.has(carton)
              and any piece in all { piece.carton == carton and piece.is_believed(scan) }))
      }
    }
}

fn note_unwanted(edit dropped: Dropped, all: [Piece], wanted: Set<Text>) {
  claim adds_unwanted(old dropped, all, wanted, dropped)

  for index, piece in all {
    invariant adds_unwanted(old dropped, all[..index], wanted, dropped)

    if wanted.has(piece.carton) { continue }
    believed = piece.believed()
    if not believed.is_empty() { dropped.get_or_insert(piece.carton, []).append(believed) }
  }
}

// The carton may have been scanned already, and may have been a piece before.
fn Shipment.add_piece(edit self, carton: Str, history: History) {
  proved require history.is_sound() and scans.is_carton(carton) and not @cartons().has(carton)
  proved require @is_revised
  claim @pieces.last() is some(added)
    and @pieces == old @pieces + [added]
    and added.carton == carton
    and added.follows(history.known)
  claim @has_story_of(old self)

  believed = @dropped.swap_remove(carton) else []
  @pieces.push(Piece.traced(carton, history, believed))
  prove every other: Text {
    @cartons().has(other) == ((old self).cartons().has(other) or other == carton)
  }
}

pub fn Shipment.has_just(self, cartons: [Text]) -> Bool {
  claim result == every carton: Text { @cartons().has(carton) == cartons.has(carton) }

  Set.of(@pieces.map(piece => piece.carton)) == Set.of(cartons)
}

pub fn Shipment.retrace(edit self, piece_index: Size, history: History, cause: Scan) {
  require piece_index < @pieces.size
  proved require history.is_sound() and @pieces[piece_index].follows_until(history.known, cause)
  claim @customer == old @customer and @revision == old @revision
  claim @cartons() == (old self).cartons()
  claim @pieces[piece_index].follows(history.known)
  claim @story == old @story and ((old self).is_in_step() == @is_in_step())
  claim every index, piece in @pieces { index == piece_index or piece == (old @pieces)[index] }

  @pieces[piece_index].retrace(history, cause)
}

pub fn Shipment.reveal_hidden_movements(edit self) {
  claim @has_story_of(old self) and @revision == old @revision
  claim @pieces.size == old @pieces.size and every index, piece in @pieces {
    piece.carton == (old @pieces)[index].carton
      and piece.journey() == (old @pieces)[index].journey()
  }

  for edit piece in @pieces { piece.reveal_hidden_movements() }
}

spec fn Shipment.has_every_piece_delivered(self) -> Bool {
  not @pieces.is_empty() and every piece in @pieces {
    any step in piece.steps() { step.scan.action.value is :deliver(_) }
  }
}

spec fn Shipment.is_fully_repaired_by(self, correction: Correction, wants_locations: Bool) -> Bool {
  (every carton: Text {
    every scan: Scan {
      not @is_left_over(carton, scan) or lists(correction.withdrawn, carton, scan)
    }
  })
    and every piece in @pieces {
      every scan: Scan {
        lists(correction.withdrawn, piece.carton, scan) == piece.withdrawn.has(scan)
          and lists(correction.added, piece.carton, scan)
            == (wants_locations and piece.steps().has(Step { scan, status: :late }))
      }
    }
}

// Whether all that the news says is true and new, and about these pieces or those dropped.
pub spec fn Shipment.is_true_and_new(self, news: News) -> Bool {
  every carton: Text {
    every scan: Scan {
      (not news.asserts(carton, scan) or any piece in @pieces {
        piece.carton == carton and piece.journey().has(scan) and not piece.is_believed(scan)
      })
        and (not news.withdraws(carton, scan)
          or @is_left_over(carton, scan)
          or any piece in @pieces {
            piece.carton == carton and not piece.journey().has(scan) and piece.is_believed(scan)
          })
    }
  }
}

// Whether there are pieces, and each has a delivery that has been told, or that this news tells.
spec fn Shipment.is_completed_by(self, news: News) -> Bool {
  not @pieces.is_empty() and every piece in @pieces {
    any step in piece.steps() {
      step.scan.action.value is :deliver(_)
        and (step.status is :told or news.asserts(piece.carton, step.scan))
    }
  }
}

// Whether this news may be the customer's next.
pub spec fn Shipment.is_due(self, news: News, wants_locations: Bool) -> Bool {
  opaque

  @is_true_and_new(news)
    and news.has_right_type()
    and (@is_revised or news.says_something())
    and match news {
      :correction(correction) => @is_fully_repaired_by(correction, wants_locations)
        and correction.is_delivered == @is_completed_by(news)
      else => @dropped.is_empty()
        and (wants_locations or news is not :location(_))
        and (every piece in @pieces { piece.withdrawn.is_empty() })
        and (news is :location(_) | :damage(_) or (news is :delivered(_)) == @is_completed_by(news))
    }
}

// Whether what's marked as told is just what the messages have said.
pub spec fn Shipment.is_in_step(self) -> Bool {
  opaque

  (every piece in @pieces {
    every scan: Scan { piece.is_believed(scan) == says(@story, piece.carton, scan) }
  })
    and (every carton: Text {
      every scan: Scan {
        @cartons().has(carton) or @is_left_over(carton, scan) == says(@story, carton, scan)
      }
    })
    and @is_flagged == messages.says_separated(@story)
    and @is_called_delivered == says_delivered(@story)
    and (@is_revised or @is_called_delivered == @is_every_delivery_believed())
}

// Whether there are pieces, and the customer believes that each is delivered, rightly or not.
spec fn Shipment.is_every_delivery_believed(self) -> Bool {
  not @pieces.is_empty() and every piece in @pieces {
    any scan: Scan { scan.action.value is :deliver(_) and piece.is_believed(scan) }
  }
}

// Whether there are pieces, and each one's delivery has been told and still stands.
fn Shipment.has_told_every_delivery(self) -> Bool {
  claim result
    == (not @pieces.is_empty() and every piece in @pieces {
      any step in piece.steps() {
        step.scan.action.value is :deliver(_) and step.status is :told
      }
    })

  not @pieces.is_empty() and @pieces.all(piece => piece.delivery()?.status == :told)
}

// Whether the customer is mistaken about a dropped carton, or about the whole being delivered.
// Without a revision, they can only be wrong about the whole if a piece has a delivery to withdraw.
fn Shipment.is_misdescribed(self) -> Bool {
  not @dropped.is_empty() or (@is_revised and @is_called_delivered != @has_told_every_delivery())
}

// Whether no correction, delivery, damage report or wanted location is owed.
pub spec fn Shipment.owes_no_update(self, wants_locations: Bool) -> Bool {
  not @is_misdescribed() and every piece in @pieces {
    piece.withdrawn.is_empty()
      and (not wants_locations or piece.steps().all(step => step.status is not :late))
      and piece.owes_no_report(wants_locations)
  }
}

// What the customer should hear next. A correction comes first, so that nothing is added to a story
// that's known to be wrong. With locations off, movements stay untold or late, so the customer
// catches up if they're turned on again.
pub fn Shipment.next_update(self, wants_locations: Bool) -> News? {
  claim if result is some(news) { @is_due(news, wants_locations) }

  // No message is empty, unless it's a correction that changes whether a revised shipment is
  // delivered.
  claim if result is some(news) {
    news.says_something()
      or (@is_revised
        and news is :correction(correction)
        and correction.is_delivered != @is_called_delivered)
  }

  // A location is never one that the piece has already gone beyond.
  claim if result is some(:location(update)) {
    every piece in @pieces {
      not update.pieces.has(piece.carton) or piece.latest_place() == update.scan
    }
  }

  // A correction comes as soon as one is needed.
  claim (result is some(:correction(_)))
    == (@is_misdescribed() or any piece in @pieces {
      not piece.withdrawn.is_empty()
        or (wants_locations and any step in piece.steps() { step.status is :late })
    })

  claim if result is some(:delivered(_)) { @has_every_piece_delivered() }
  claim if result is some(:correction(correction)) and correction.is_delivered {
    @has_every_piece_delivered()
  }

  // There's news for as long as a correction, delivery, damage report or wanted location is owed.
  claim (result is none) == @owes_no_update(wants_locations)

  if @is_misdescribed() or @pieces.any(piece => piece.needs_correction(wants_locations)) {
    correction = @correction(wants_locations)
    proof @repair_says_something(correction, wants_locations)
    return :correction(correction)
  }

  scan = try @earliest_due(wants_locations)
  update = Update { scan, pieces: @cartons_due(scan, wants_locations) }
  prove not update.pieces.is_empty() and update.pieces.has(update.pieces[0])
  if scan.is_damage() { return :damage(update) }
  if not scan.is_delivery() { return :location(update) }

  // Only the last of the deliveries to be told says that the whole shipment is delivered.
  is_complete = @pieces.all(
    piece => piece.delivery() is some(step) and (step.status is :told or step.scan == scan)
  )
  prove every piece in @pieces {
    every step in piece.steps() {
      step.scan != scan or step.status is :told or piece.next_due(wants_locations) == scan
    }
  }

  prove is_complete == @is_completed_by(:delivered(update))
  prove is_complete == @is_completed_by(:partly_delivered(update))
  if is_complete { :delivered(update) } else { :partly_delivered(update) }
}

fn Shipment.cartons_due(self, scan: Scan, wants_locations: Bool) -> List<Text> {
  claim every carton: Text {
    result.has(carton) == any piece in @pieces {
      piece.carton == carton and piece.next_due(wants_locations) == scan
    }
  }

  @pieces.filter_map(piece => if piece.next_due(wants_locations) == scan {
    piece.carton
  } else {
    none
  })
}

fn Shipment.earliest_due(self, wants_locations: Bool) -> Scan? {
  claim if result is some(scan) {
    (any piece in @pieces { piece.next_due(wants_locations) == scan }) and every piece in @pieces {
      piece.next_due(wants_locations) is not some(due) or not due.precedes(scan)
    }
  }

  claim if result is none {
    every piece in @pieces { piece.owes_no_report(wants_locations) }
  }

  var earliest: Scan? = none
  for index, piece in @pieces {
    invariant every done in @pieces[..index] {
      done.next_due(wants_locations) is not some(other)
        or (earliest is some(scan) and not other.precedes(scan))
    }

    due = piece.next_due(wants_locations) else continue
    if earliest is not some(scan) or due.is_before(scan) { earliest = due }
  }

  earliest
}

fn Shipment.correction(self, wants_locations: Bool) -> Correction {
  claim @is_fully_repaired_by(result, wants_locations) and @is_true_and_new(:correction(result))
  claim result.is_delivered == @is_completed_by(:correction(result))

  Correction {
    withdrawn: @withdrawals().updates(),
    added: @additions(wants_locations).updates(),
    is_delivered: @has_told_every_delivery(),
  }
}

fn Shipment.additions(self, wants_locations: Bool) -> CartonsByScan {
  claim every carton: Text {
    every scan: Scan {
      result.has(carton, scan)
        == (wants_locations and any piece in @pieces {
          piece.carton == carton and piece.steps().has(Step { scan, status: :late })
        })
    }
  }

  if wants_locations { @listing(piece => piece.late_movements()) } else { CartonsByScan.new() }
}

fn Shipment.withdrawals(self) -> CartonsByScan {
  claim every carton: Text {
    every scan: Scan {
      result.has(carton, scan)
        == (@is_left_over(carton, scan)
          or any piece in @pieces { piece.carton == carton and piece.withdrawn.has(scan) })
    }
  }

  var listing = @listing(piece => piece.withdrawn)
  spec of_pieces = listing
  for carton, believed in @dropped {
    invariant every other: Text {
      every scan: Scan {
        listing.has(other, scan)
          == (of_pieces.has(other, scan) or (@is_left_over(other, scan) and not _rest.has(other)))
      }
    }

    listing.add(carton, believed)
  }

  listing
}

pub spec fn Shipment.owes_no_alert(self) -> Bool {
  @is_flagged == separation.are_any_apart(@pieces)
}

// What the dispatchers should hear next.
pub fn Shipment.next_alert(self) -> News? {
  claim (result is none) == @owes_no_alert()
  claim if result is some(news) {
    if separation.are_any_apart(@pieces) { news is :separated(_) } else { news is :reunited(_) }
  }

  // An alert says where each piece was last seen.
  claim if result is some(:separated(alert) | :reunited(alert)) {
    (every piece in @pieces {
      every scan: Scan {
        lists(alert.last_seen, piece.carton, scan) == (piece.latest_place() == scan)
      }
    })
      and every piece in @pieces {
        alert.never_seen.has(piece.carton) == (piece.latest_place() is none)
      }
  }

  is_separated = separation.are_separated(@pieces)
  if is_separated == @is_flagged { return none }

  seen = @listing(piece => if piece.last_seen() is some(step) { [step.scan] } else { [] })
  alert = Alert {
    last_seen: seen.updates(),
    never_seen: @pieces.filter(piece => piece.last_seen() is none).map(piece => piece.carton),
  }

  if is_separated { :separated(alert) } else { :reunited(alert) }
}

// Whether the recipient is one who hears about this shipment.
pub fn Shipment.concerns(self, to: Recipient) -> Bool {
  match to {
    :customer(name) => name == @customer
    :dispatchers => true
  }
}

pub spec fn Shipment.owes(self, to: Recipient, wants_locations: Bool) -> Bool {
  opaque

  match to {
    :customer(name) => name == @customer and not @owes_no_update(wants_locations)
    :dispatchers => not @owes_no_alert()
  }
}

pub fn Shipment.next_news(self, to: Recipient, wants_locations: Bool) -> News? {
  proved require @concerns(to)
  claim (result is not none) == @owes(to, wants_locations)
  claim if result is some(news) {
    if to is :dispatchers {
      news.is_alert()
    } else {
      @is_due(news, wants_locations) and not news.is_alert()
    }
  }

  match to {
    :customer(_) => @next_update(wants_locations)
    :dispatchers => @next_alert()
  }
}

fn Shipment.listing(self, scans_of: fn(Piece) -> List<Scan>) -> CartonsByScan {
  claim every carton: Text {
    every scan: Scan {
      result.has(carton, scan)
        == any piece in @pieces { piece.carton == carton and scans_of(piece).has(scan) }
    }
  }

  var listing = CartonsByScan.new()
  for piece in @pieces { listing.add(piece.carton, scans_of(piece)) }

  listing
}

// Whether what's left over is what was in `before`, apart from what the news withdraws.
pub spec fn Shipment.has_left_overs_of(self, before: Shipment, news: News) -> Bool {
  every carton: Text {
    every scan: Scan {
      @is_left_over(carton, scan)
        == (before.is_left_over(carton, scan) and not news.withdraws(carton, scan))
    }
  }
}

// Whether the news is an alert, or is due with locations on or off.
pub spec fn Shipment.may_mark(self, news: News) -> Bool {
  news.is_alert() or @is_due(news, true) or @is_due(news, false)
}

// Notes that this news has been queued, so that it isn't offered again.
pub fn Shipment.mark_told(edit self, news: News) {
  claim @customer == old @customer and @revision == old @revision
  claim @pieces.size == old @pieces.size
  claim every index, piece in @pieces { piece.is_marked_by((old @pieces)[index], news) }
  claim @has_left_overs_of(old self, news)
  claim @story == old @story + [news]
  claim @is_flagged == if news.is_alert() { news is :separated(_) } else { old @is_flagged }

  // News for the customer changes nothing that the dispatchers are owed, nor the other way round.
  claim every to: Recipient {
    every wants_locations: Bool {
      news.is_alert() == (to is :dispatchers)
        or @owes(to, wants_locations) == (old self).owes(to, wants_locations)
    }
  }

  claim if (old self).is_in_step() and (old self).may_mark(news) { @is_in_step() }

  if Marks.of(news) is some(marks) {
    for index, edit piece in @pieces {
      invariant every position, other in @pieces {
        if position < index {
          other.is_marked_by((old @pieces)[position], news)
        } else {
          other == (old @pieces)[position]
        }
      }

      piece.mark(marks)
    }

    if marks is :correction(withdrawn, _) { mark_withdrawn(edit @dropped, withdrawn) }
  }

  match news {
    :location(_) | :damage(_) => {}
    :partly_delivered(_) => @is_called_delivered = false
    :delivered(_) => @is_called_delivered = true
    :correction(correction) => @is_called_delivered = correction.is_delivered
    :separated(_) => @is_flagged = true
    :reunited(_) => @is_flagged = false
  }

  @story = proof_only(@story + [news])
  proof if (old self).is_in_step() and (old self).may_mark(news) {
    marking_keeps_step(old self, self, news)
  }
}

// Whatever the correction doesn't list is still owed.
fn mark_withdrawn(edit dropped: Dropped, withdrawn: ScansByCarton) {
  claim every carton, believed in dropped { (old dropped).has(carton) and not believed.is_empty() }
  claim every carton: Text {
    every scan: Scan {
      is_noted(dropped, carton, scan)
        == (is_noted(old dropped, carton, scan) and not withdrawn.has(carton, scan))
    }
  }

  for carton, edit believed in dropped {
    invariant every other: Text {
      every scan: Scan {
        is_noted(dropped, other, scan)
          == (is_noted(old dropped, other, scan)
            and (_rest.has(other) or not withdrawn.has(other, scan)))
      }
    }

    believed.retain(scan => not withdrawn.has(carton, scan))
  }

  dropped.retain((_, believed) => not believed.is_empty())
}
