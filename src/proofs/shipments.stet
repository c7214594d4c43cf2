part of shipments

proof fn marking_keeps_step(before: Shipment, after: Shipment, news: News) {
  require before.is_in_step() and before.may_mark(news)
  require after.story == before.story + [news] and after.pieces.size == before.pieces.size
  require after.is_flagged
    == if news.is_alert() { news is :separated(_) } else { before.is_flagged }
  require every index, piece in after.pieces { piece.is_marked_by(before.pieces[index], news) }
  require after.has_left_overs_of(before, news)
  require after.is_called_delivered == says_delivered(after.story)
  require after.is_revised == before.is_revised
  claim after.is_in_step()

  prove every index, piece in after.pieces {
    every scan: Scan {
      piece.is_believed(scan)
        == (news.asserts(piece.carton, scan)
          or (before.pieces[index].is_believed(scan) and not news.withdraws(piece.carton, scan)))
    }
  }

  prove after.story[..after.story.size - 1] == before.story
}

proof fn dropping_keeps_step(before: Shipment, after: Shipment, wanted: Set<Text>) {
  require before.is_in_step() and after.story == before.story
  require after.is_flagged == before.is_flagged and after.is_revised
  require after.is_called_delivered == before.is_called_delivered
  require after.pieces == before.pieces.filter(piece => wanted.has(piece.carton))
  require adds_unwanted(before.dropped, before.pieces, wanted, after.dropped)
  claim after.is_in_step()

  prove every carton: Text {
    after.cartons().has(carton) == (before.cartons().has(carton) and wanted.has(carton))
  }
}

// Once nothing is owed, the messages have said nothing false that they haven't withdrawn, and have
// only left out movements. With locations on, those are ones that a piece has gone beyond.
pub proof fn Shipment.story_is_whole(self, wants_locations: Bool) {
  require @is_in_step() and @owes_no_update(wants_locations)
  claim says_delivered(@story) == @has_every_piece_delivered()
  claim every carton: Text {
    every scan: Scan { @cartons().has(carton) or not says(@story, carton, scan) }
  }

  claim every piece in @pieces {
    every scan: Scan {
      if says(@story, piece.carton, scan) {
        piece.journey().has(scan)
      } else if piece.journey().has(scan) {
        scan.action.value is :arrive(_) | :depart(_)
          and (not wants_locations or any later in piece.journey() {
            scan.precedes(later) and later.action.value is not :damage(_)
          })
      }
    }
  }
}

pub proof fn Shipment.deliveries_are_real(self, known: Known) {
  require every piece in @pieces { piece.follows(known) }
  claim @has_every_piece_delivered() == journeys.are_all_delivered(known, @cartons())
}

proof fn Shipment.repair_says_something(self, correction: Correction, wants_locations: Bool) {
  require @is_fully_repaired_by(correction, wants_locations)
  claim if not @dropped.is_empty()
      or @pieces.any(piece => piece.needs_correction(wants_locations)) {
    News.correction(correction).says_something()
  }

  if @dropped.keys().first() is some(carton) {
    prove @is_left_over(carton, @dropped[carton][0])
  } else if @pieces.first_where(piece => piece.needs_correction(wants_locations)) is some(wrong) {
    prove wrong.withdrawn.is_empty()
      or lists(correction.withdrawn, wrong.carton, wrong.withdrawn[0])
  }
}
