// The terms that the claims about a shipment use. None of this runs.
part of shipments

spec fn is_noted(dropped: Dropped, carton: Str, scan: Scan) -> Bool {
  dropped.get(carton) is some(believed) and believed.has(scan)
}

pub spec fn Shipment.cartons(self) -> [Text] { @pieces.map(piece => piece.carton) }

// Whether the carton has been dropped, and the customer still believes that the scan applies to it.
pub spec fn Shipment.is_left_over(self, carton: Str, scan: Scan) -> Bool {
  is_noted(@dropped, carton, scan)
}

// Whether this has the customer of `before`, who has been told just the same.
pub spec fn Shipment.has_story_of(self, before: Shipment) -> Bool {
  @customer == before.customer
    and @story == before.story
    and (@is_in_step() or not before.is_in_step())
}

// Whether `after` is `before` with all that's believed of the pieces that aren't wanted.
spec fn adds_unwanted(before: Dropped, all: [Piece], wanted: Set<Text>, after: Dropped) -> Bool {
  (every carton, believed in after {
    before.get(carton) == believed or not (believed.is_empty() or wanted.has(carton))
  })
    and every carton: Text {
      every scan: Scan {
        is_noted(after, carton, scan)
          == (is_noted(before, carton, scan)
            or (not wanted.has(carton)
              and any piece in all { piece.carton == carton and piece.is_believed(scan) }))
      }
    }
}

spec fn Shipment.has_every_piece_delivered(self) -> Bool {
  not @pieces.is_empty() and every piece in @pieces {
    any step in piece.steps() { step.scan.action.value is :deliver(_) }
  }
}

spec fn Shipment.is_fully_repaired_by(self, correction: Correction, wants_locations: Bool) -> Bool {
  (every carton: Text {
    every scan: Scan {
      not @is_left_over(carton, scan) or lists(correction.withdrawn, carton, scan)
    }
  })
    and every piece in @pieces {
      every scan: Scan {
        lists(correction.withdrawn, piece.carton, scan) == piece.withdrawn.has(scan)
          and lists(correction.added, piece.carton, scan)
            == (wants_locations and piece.steps().has(Step { scan, status: :late }))
      }
    }
}

// Whether all that the news says is true and new, and about these pieces or those dropped.
pub spec fn Shipment.is_true_and_new(self, news: News) -> Bool {
  every carton: Text {
    every scan: Scan {
      (not news.asserts(carton, scan) or any piece in @pieces {
        piece.carton == carton and piece.journey().has(scan) and not piece.is_believed(scan)
      })
        and (not news.withdraws(carton, scan)
          or @is_left_over(carton, scan)
          or any piece in @pieces {
            piece.carton == carton and not piece.journey().has(scan) and piece.is_believed(scan)
          })
    }
  }
}

// Whether there are pieces, and each has a delivery that has been told, or that this news tells.
spec fn Shipment.is_completed_by(self, news: News) -> Bool {
  not @pieces.is_empty() and every piece in @pieces {
    any step in piece.steps() {
      step.scan.action.value is :deliver(_)
        and (step.status is :told or news.asserts(piece.carton, step.scan))
    }
  }
}

// Whether this news may be the customer's next.
pub spec fn Shipment.is_due(self, news: News, wants_locations: Bool) -> Bool {
  opaque

  @is_true_and_new(news)
    and news.has_right_type()
    and (@is_revised or news.says_something())
    and match news {
      :correction(correction) => @is_fully_repaired_by(correction, wants_locations)
        and correction.is_delivered == @is_completed_by(news)
      else => @dropped.is_empty()
        and (wants_locations or news is not :location(_))
        and (every piece in @pieces { piece.withdrawn.is_empty() })
        and (news is :location(_) | :damage(_) or (news is :delivered(_)) == @is_completed_by(news))
    }
}

// Whether what's marked as told is just what the messages have said.
pub spec fn Shipment.is_in_step(self) -> Bool {
  opaque

  (every piece in @pieces {
    every scan: Scan { piece.is_believed(scan) == says(@story, piece.carton, scan) }
  })
    and (every carton: Text {
      every scan: Scan {
        @cartons().has(carton) or @is_left_over(carton, scan) == says(@story, carton, scan)
      }
    })
    and @is_flagged == messages.says_separated(@story)
    and @is_called_delivered == says_delivered(@story)
    and (@is_revised or @is_called_delivered == @is_every_delivery_believed())
}

// Whether there are pieces, and the customer believes that each is delivered, rightly or not.
spec fn Shipment.is_every_delivery_believed(self) -> Bool {
  not @pieces.is_empty() and every piece in @pieces {
    any scan: Scan { scan.action.value is :deliver(_) and piece.is_believed(scan) }
  }
}

// Whether no correction, delivery, damage report or wanted location is owed.
pub spec fn Shipment.owes_no_update(self, wants_locations: Bool) -> Bool {
  not @is_misdescribed() and every piece in @pieces {
    piece.withdrawn.is_empty()
      and (not wants_locations or piece.steps().all(step => step.status is not :late))
      and piece.owes_no_report(wants_locations)
  }
}

pub spec fn Shipment.owes_no_alert(self) -> Bool {
  @is_flagged == separation.are_any_apart(@pieces)
}

pub spec fn Shipment.owes(self, to: Recipient, wants_locations: Bool) -> Bool {
  opaque

  match to {
    :customer(name) => name == @customer and not @owes_no_update(wants_locations)
    :dispatchers => not @owes_no_alert()
  }
}

// Whether what's left over is what was in `before`, apart from what the news withdraws.
pub spec fn Shipment.has_left_overs_of(self, before: Shipment, news: News) -> Bool {
  every carton: Text {
    every scan: Scan {
      @is_left_over(carton, scan)
        == (before.is_left_over(carton, scan) and not news.withdraws(carton, scan))
    }
  }
}

// Whether the news is an alert, or is due with locations on or off.
pub spec fn Shipment.may_mark(self, news: News) -> Bool {
  news.is_alert() or @is_due(news, true) or @is_due(news, false)
}
