// Decides what to say next about a shipment.
import json { Json }
import ./history { History }
import ./journeys { Known }
import ./messages { Alert, Correction, News, Recipient, Update, lists, says, says_delivered }
import ./pieces { Piece, Step }
import ./scans { Name, Scan }
import ./separation

part proofs/shipments

pub data Booking { shipment: Name, customer: Name, pieces: Cartons }

pub type Cartons = List<Text>
  where not it.is_empty()
      and it.all(piece => scans.is_carton(piece))
      and Set.of(it).size == it.size, "must be one or more different cartons"

pub Booking is Json

pub type Shipment {
  pub readonly customer: Text,
  pub readonly pieces: List<Piece>,
  // Whether the dispatchers' last alert said that the pieces were separated.
  is_flagged: Bool = false,
  // All the news that has been marked as told, in order.
  pub readonly story: ProofOnly<List<News>> = proof_only([]),
}
  claim not @pieces.is_empty() and @pieces.all_distinct(piece => piece.carton)

pub spec fn Shipment.cartons(self) -> [Text] { @pieces.map(piece => piece.carton) }

// Some of the cartons may have been scanned before the booking came in.
pub fn Shipment.new(booking: Booking, history: History) -> Shipment {
  proved require history.is_sound()
  claim result.customer == booking.customer and result.cartons() == booking.pieces
  claim every piece in result.pieces { piece.follows(history.known) }
  claim result.story.is_empty() and result.is_in_step()

  var all = booking.pieces.map(carton => Piece.new(carton))
  for index, edit piece in all {
    invariant every position, other in all {
      other.carton == booking.pieces[position]
        and (every scan: Scan { not other.is_believed(scan) })
        and (position >= index or other.follows(history.known))
    }

    piece.retrace(history, none)
  }

  Shipment { customer: booking.customer, pieces: all }
}

pub fn Shipment.matches(self, booking: Booking) -> Bool {
  @customer == booking.customer
    and Set.of(@pieces.map(piece => piece.carton)) == Set.of(booking.pieces)
}

pub fn Shipment.retrace(edit self, piece_index: Size, history: History, cause: Scan) {
  require piece_index < @pieces.size
  proved require history.is_sound() and @pieces[piece_index].follows_until(history.known, cause)
  claim @customer == old @customer and @cartons() == (old self).cartons()
  claim @pieces[piece_index].follows(history.known)
  claim @story == old @story and ((old self).is_in_step() == @is_in_step())
  claim every index, piece in @pieces { index == piece_index or piece == (old @pieces)[index] }

  @pieces[piece_index].retrace(history, cause)
}

spec fn Shipment.has_every_piece_delivered(self) -> Bool {
  every piece in @pieces {
    any step in piece.steps { step.scan.action.value is :deliver(_) }
  }
}

spec fn Shipment.is_fully_repaired_by(self, correction: Correction) -> Bool {
  every piece in @pieces {
    every scan: Scan {
      lists(correction.withdrawn, piece.carton, scan) == piece.withdrawn.has(scan)
        and lists(correction.added, piece.carton, scan)
          == piece.steps.has(Step { scan, status: :late })
    }
  }
}

// Whether all that the news says is about these pieces, and is true and new.
pub spec fn Shipment.is_true_and_new(self, news: News) -> Bool {
  every carton: Text {
    every scan: Scan {
      (not news.asserts(carton, scan) or any piece in @pieces {
        piece.carton == carton and piece.journey().has(scan) and not piece.is_believed(scan)
      })
        and (not news.withdraws(carton, scan) or any piece in @pieces {
          piece.carton == carton and not piece.journey().has(scan) and piece.is_believed(scan)
        })
    }
  }
}

// Whether every piece has a delivery that has been told, or that this news tells.
spec fn Shipment.is_completed_by(self, news: News) -> Bool {
  every piece in @pieces {
    any step in piece.steps {
      step.scan.action.value is :deliver(_)
        and (step.status is :told or news.asserts(piece.carton, step.scan))
    }
  }
}

// Whether this news may be the customer's next.
pub spec fn Shipment.is_due(self, news: News) -> Bool {
  opaque

  @is_true_and_new(news) and news.has_right_type() and match news {
    :correction(correction) =>
      @is_fully_repaired_by(correction) and correction.is_delivered == @is_completed_by(news)
    else => (every piece in @pieces { piece.withdrawn.is_empty() })
      and (news is :location(_) | :damage(_) or (news is :delivered(_)) == @is_completed_by(news))
  }
}

// Whether what's marked as told is just what the messages have said.
pub spec fn Shipment.is_in_step(self) -> Bool {
  opaque

  (every piece in @pieces {
    every scan: Scan { piece.is_believed(scan) == says(@story, piece.carton, scan) }
  })
    and @is_flagged == messages.says_separated(@story)
    and says_delivered(@story) == every piece in @pieces { piece.is_believed_delivered() }
}

// Whether no correction, delivery, damage report or latest location is owed.
pub spec fn Shipment.owes_no_update(self) -> Bool {
  every piece in @pieces {
    piece.withdrawn.is_empty()
      and piece.steps.all(step => step.status is not :late)
      and piece.skips_only_intermediate_locations()
  }
}

// What the customer should hear next. A correction comes first, so that nothing is added to a story
// that's known to be wrong.
pub fn Shipment.next_update(self) -> News? {
  claim if result is some(news) { @is_due(news) }

  // No message is empty, and a location is never one that the piece has already gone beyond.
  claim if result is some(news) { news.says_something() }
  claim if result is some(:location(update)) {
    every piece in @pieces {
      not update.pieces.has(piece.carton) or piece.latest_place() == update.scan
    }
  }

  // A correction comes as soon as one is needed.
  claim (result is some(:correction(_))) == any piece in @pieces {
    not piece.withdrawn.is_empty() or any step in piece.steps { step.status is :late }
  }

  claim if result is some(:delivered(_)) { @has_every_piece_delivered() }
  claim if result is some(:correction(correction)) and correction.is_delivered {
    @has_every_piece_delivered()
  }

  // There's news for as long as a correction, delivery, damage report or latest location is owed.
  claim (result is none) == @owes_no_update()

  if @pieces.any(piece => piece.needs_correction()) {
    correction = @correction()
    proof @repair_says_something(correction)
    return :correction(correction)
  }

  scan = try @earliest_due()
  update = Update { scan, pieces: @cartons_due(scan) }
  prove not update.pieces.is_empty() and update.pieces.has(update.pieces[0])
  if scan.is_damage() { return :damage(update) }
  if not scan.is_delivery() { return :location(update) }

  // Only the last of the deliveries to be told says that the whole shipment is delivered.
  is_complete = @pieces.all(
    piece => piece.delivery() is some(step) and (step.status is :told or step.scan == scan)
  )
  if is_complete { :delivered(update) } else { :partly_delivered(update) }
}

fn Shipment.cartons_due(self, scan: Scan) -> List<Text> {
  claim every carton: Text {
    result.has(carton)
      == any piece in @pieces { piece.carton == carton and piece.next_due() == scan }
  }

  @pieces.filter_map(piece => if piece.next_due() == scan { piece.carton } else { none })
}

fn Shipment.earliest_due(self) -> Scan? {
  claim if result is some(scan) {
    (any piece in @pieces { piece.next_due() == scan })
      and every piece in @pieces { piece.next_due() is not some(due) or not due.precedes(scan) }
  }

  claim if result is none {
    every piece in @pieces { piece.skips_only_intermediate_locations() }
  }

  var earliest: Scan? = none
  for index, piece in @pieces {
    invariant every done in @pieces[..index] {
      done.next_due() is not some(other) or (earliest is some(scan) and not other.precedes(scan))
    }

    due = piece.next_due() else continue
    if earliest is not some(scan) or due.is_before(scan) { earliest = due }
  }

  earliest
}

fn Shipment.correction(self) -> Correction {
  claim @is_fully_repaired_by(result) and @is_true_and_new(:correction(result))
  claim result.is_delivered == @is_completed_by(:correction(result))

  Correction {
    withdrawn: @updates(piece => piece.withdrawn),
    added: @updates(piece => piece.late_movements()),
    is_delivered: @pieces.all(piece => piece.delivery()?.status == :told),
  }
}

pub spec fn Shipment.owes_no_alert(self) -> Bool {
  @is_flagged == separation.are_any_apart(@pieces)
}

// What the dispatchers should hear next.
pub fn Shipment.next_alert(self) -> News? {
  claim (result is none) == @owes_no_alert()
  claim if result is some(news) {
    if separation.are_any_apart(@pieces) { news is :separated(_) } else { news is :reunited(_) }
  }

  // An alert says where each piece was last seen.
  claim if result is some(:separated(alert) | :reunited(alert)) {
    (every piece in @pieces {
      every scan: Scan {
        lists(alert.last_seen, piece.carton, scan) == (piece.latest_place() == scan)
      }
    })
      and every piece in @pieces {
        alert.never_seen.has(piece.carton) == (piece.latest_place() is none)
      }
  }

  is_separated = separation.are_separated(@pieces)
  if is_separated == @is_flagged { return none }

  alert = Alert {
    last_seen: @updates(piece => if piece.last_seen() is some(step) { [step.scan] } else { [] }),
    never_seen: @pieces.filter(piece => piece.last_seen() is none).map(piece => piece.carton),
  }

  if is_separated { :separated(alert) } else { :reunited(alert) }
}

// Whether the recipient is one who hears about this shipment.
pub fn Shipment.concerns(self, to: Recipient) -> Bool {
  match to {
    :customer(name) => name == @customer
    :dispatchers => true
  }
}

pub spec fn Shipment.owes(self, to: Recipient) -> Bool {
  opaque

  match to {
    :customer(name) => name == @customer and not @owes_no_update()
    :dispatchers => not @owes_no_alert()
  }
}

pub fn Shipment.next_news(self, to: Recipient) -> News? {
  proved require @concerns(to)
  claim (result is not none) == @owes(to)
  claim if result is some(news) {
    if to is :dispatchers { news.is_alert() } else { @is_due(news) and not news.is_alert() }
  }

  match to {
    :customer(_) => @next_update()
    :dispatchers => @next_alert()
  }
}

// Turns each piece's scans into each scan's pieces, in order of time.
fn Shipment.updates(self, scans_of: fn(Piece) -> List<Scan>) -> List<Update> {
  claim every carton: Text {
    every scan: Scan {
      lists(result, carton, scan)
        == any piece in @pieces { piece.carton == carton and scans_of(piece).has(scan) }
    }
  }

  var cartons = Map<Scan, List<Text>>()
  for index, piece in @pieces {
    invariant every carton: Text {
      every scan: Scan {
        (cartons.get(scan) is some(listed) and listed.has(carton))
          == any done in @pieces[..index] { done.carton == carton and scans_of(done).has(scan) }
      }
    }

    spec before = cartons
    own = scans_of(piece)
    for position, scan in own {
      invariant every carton: Text {
        every other: Scan {
          (cartons.get(other) is some(listed) and listed.has(carton))
            == ((before.get(other) is some(listed) and listed.has(carton))
              or (carton == piece.carton and own[..position].has(other)))
        }
      }

      cartons.get_or_insert(scan, []).push(piece.carton)
    }
  }

  var updates = cartons.map((scan, listed) => Update { scan, pieces: listed })
  updates.sort_with((a, b) => a.scan.is_before(b.scan))
  updates
}

// Notes that this news has been queued, so that it isn't offered again.
pub fn Shipment.mark_told(edit self, news: News) {
  claim @customer == old @customer and @pieces.size == old @pieces.size
  claim every index, piece in @pieces { piece.is_marked_by((old @pieces)[index], news) }
  claim @story == old @story + [news]
  claim @is_flagged == if news.is_alert() { news is :separated(_) } else { old @is_flagged }

  // News for the customer changes nothing that the dispatchers are owed, nor the other way round.
  claim every to: Recipient {
    news.is_alert() == (to is :dispatchers) or @owes(to) == (old self).owes(to)
  }

  claim if (old self).is_in_step() and (news.is_alert() or (old self).is_due(news)) {
    @is_in_step()
  }

  match news {
    :location(update) | :damage(update) | :partly_delivered(update) | :delivered(update) => {
      listed = Set.of(update.pieces)
      for index, edit piece in @pieces {
        invariant every position, other in @pieces {
          if position < index {
            other.is_marked_by((old @pieces)[position], news)
          } else {
            other == (old @pieces)[position]
          }
        }

        if listed.has(piece.carton) { piece.mark_told(update.scan) }
      }
    }
    :correction(correction) => {
      withdrawn = messages.facts_in(correction.withdrawn)
      added = messages.facts_in(correction.added)
      for index, edit piece in @pieces {
        invariant every position, other in @pieces {
          if position < index {
            other.is_marked_by((old @pieces)[position], news)
          } else {
            other == (old @pieces)[position]
          }
        }

        piece.mark_corrected(withdrawn, added)
      }
    }
    :separated(_) => @is_flagged = true
    :reunited(_) => @is_flagged = false
  }

  @story = proof_only(@story + [news])
  proof if (old self).is_in_step() and (news.is_alert() or (old self).is_due(news)) {
    marking_keeps_step(old self, self, news)
  }
}
