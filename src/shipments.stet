// A shipment's pieces and what has been told of them, from which it decides what to say next.
import ./bookings { Booking, Revision }
import ./history { History }
import ./journeys { Known }
import ./listings { CartonsByScan, Marks, ScansByCarton }
import ./messages { Alert, Correction, News, Recipient, Update, lists, says, says_delivered }
import ./pieces { Piece }
import ./scans { Scan }
import ./separation
import ./trail { Step }

part shipments/revisions
part shipments/updates
part shipments/alerts
part shipments/definitions
part proofs/shipments

pub type Shipment {
  pub readonly customer: Text,
  pub readonly revision: Revision,
  // Whether a booking has followed the first. `revision` can't say, since any number may come
  // first.
  pub readonly is_revised: Bool = false,
  pub readonly pieces: List<Piece>,
  dropped: Dropped = Map(),
  // Whether the customer last heard that the whole shipment is delivered.
  is_called_delivered: Bool = false,
  // Whether the dispatchers' last alert said that the pieces were separated.
  is_flagged: Bool = false,
  // All the news that has been marked as told, in order.
  pub readonly story: ProofOnly<List<News>> = proof_only([]),
}
  claim @pieces.all_distinct(piece => piece.carton)
  claim every piece in @pieces { not @dropped.has(piece.carton) }
  claim every _, believed in @dropped { not believed.is_empty() }
  claim every pub method except [revise] { @is_revised == old @is_revised }

pub fn Shipment.new(booking: Booking, history: History) -> Shipment {
  proved require history.is_sound()
  claim result.customer == booking.customer and result.revision == booking.revision
  claim result.cartons() == booking.pieces
  claim every piece in result.pieces { piece.follows(history.known) }
  claim result.story.is_empty() and result.is_in_step() and not result.is_revised

  Shipment {
    customer: booking.customer,
    revision: booking.revision,
    pieces: booking.pieces.map(carton => Piece.traced(carton, history)),
  }
}

pub fn Shipment.has_just(self, cartons: [Text]) -> Bool {
  claim result == every carton: Text { @cartons().has(carton) == cartons.has(carton) }

  Set.of(@pieces.map(piece => piece.carton)) == Set.of(cartons)
}

pub fn Shipment.retrace(edit self, piece_index: Size, history: History, cause: Scan) {
  require piece_index < @pieces.size
  proved require history.is_sound() and @pieces[piece_index].follows_until(history.known, cause)
  claim @customer == old @customer and @revision == old @revision
  claim @cartons() == (old self).cartons()
  claim @pieces[piece_index].follows(history.known)
  claim @story == old @story and ((old self).is_in_step() == @is_in_step())
  claim every index, piece in @pieces { index == piece_index or piece == (old @pieces)[index] }

  @pieces[piece_index].retrace(history, cause)
}

pub fn Shipment.reveal_hidden_movements(edit self) {
  claim @has_story_of(old self) and @revision == old @revision
  claim @pieces.size == old @pieces.size and every index, piece in @pieces {
    piece.carton == (old @pieces)[index].carton
      and piece.journey() == (old @pieces)[index].journey()
  }

  for edit piece in @pieces { piece.reveal_hidden_movements() }
}

// Whether the recipient is one who hears about this shipment.
pub fn Shipment.concerns(self, to: Recipient) -> Bool {
  match to {
    :customer(name) => name == @customer
    :dispatchers => true
  }
}

pub fn Shipment.next_news(self, to: Recipient, wants_locations: Bool) -> News? {
  proved require @concerns(to)
  claim (result is not none) == @owes(to, wants_locations)
  claim if result is some(news) {
    if to is :dispatchers {
      news.is_alert()
    } else {
      @is_due(news, wants_locations) and not news.is_alert()
    }
  }

  match to {
    :customer(_) => @next_update(wants_locations)
    :dispatchers => @next_alert()
  }
}

fn Shipment.listing(self, scans_of: fn(Piece) -> List<Scan>) -> CartonsByScan {
  claim every carton: Text {
    every scan: Scan {
      result.has(carton, scan)
        == any piece in @pieces { piece.carton == carton and scans_of(piece).has(scan) }
    }
  }

  var listing = CartonsByScan.new()
  for piece in @pieces { listing.add(piece.carton, scans_of(piece)) }

  listing
}

// Notes that this news has been queued, so that it isn't offered again.
pub fn Shipment.mark_told(edit self, news: News) {
  claim @customer == old @customer and @revision == old @revision
  claim @pieces.size == old @pieces.size
  claim every index, piece in @pieces { piece.is_marked_by((old @pieces)[index], news) }
  claim @has_left_overs_of(old self, news)
  claim @story == old @story + [news]
  claim @is_flagged == if news.is_alert() { news is :separated(_) } else { old @is_flagged }

  // News for the customer changes nothing that the dispatchers are owed, nor the other way round.
  claim every to: Recipient {
    every wants_locations: Bool {
      news.is_alert() == (to is :dispatchers)
        or @owes(to, wants_locations) == (old self).owes(to, wants_locations)
    }
  }

  claim if (old self).is_in_step() and (old self).may_mark(news) { @is_in_step() }

  match news {
    :location(update) | :damage(update) | :partly_delivered(update) | :delivered(update) => {
      mark_each(edit @pieces, news, :report(update.scan, Set.of(update.pieces)))
      if news is :partly_delivered(_) | :delivered(_) {
        @is_called_delivered = news is :delivered(_)
      }
    }
    :correction(correction) => {
      withdrawn = ScansByCarton.of(correction.withdrawn)
      mark_withdrawn(edit @dropped, withdrawn)
      mark_each(edit @pieces, news, :correction(withdrawn, ScansByCarton.of(correction.added)))
      @is_called_delivered = correction.is_delivered
    }
    :separated(_) => @is_flagged = true
    :reunited(_) => @is_flagged = false
  }

  @story = proof_only(@story + [news])
  proof if (old self).is_in_step() and (old self).may_mark(news) {
    marking_keeps_step(old self, self, news)
  }
}

// This is inline, so that a large shipment's loop doesn't ask at each piece what kind of news it
// is.
inline fn mark_each(edit all: List<Piece>, news: News, marks: Marks) {
  proved require marks.stand_for(news)
  claim all.size == old all.size
  claim every index, piece in all { piece.is_marked_by((old all)[index], news) }

  for edit piece in all { piece.mark(marks) }
}
