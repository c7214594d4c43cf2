// The history and the booked shipments, kept in step with each other.
import ./bookings { Booking }
import ./history { History }
import ./messages { News, Preferences, Recipient }
import ./scans { Scan }
import ./shipments { Shipment }

pub type Ledger {
  pub readonly history: History,
  pub readonly shipments: Map<Text, Shipment>,
  owners: Map<Text, Owner>,  // by carton
  // These come from the config, and aren't saved.
  pub readonly preferences: Map<Recipient, Preferences>,
}
  claim @history.is_sound()

  // Each piece has just the journey that all the scans so far give it.
  claim every _, shipment in @shipments {
    every piece in shipment.pieces { piece.follows(@history.known) }
  }

  // Each piece has an owner, so no carton is in two shipments.
  claim owns(@owners, @shipments)

  claim every pub method { identical(@preferences, old @preferences) }

type Owner { shipment: Text, piece_index: Size }

spec fn owns(owners: Map<Text, Owner>, booked: Map<Text, Shipment>) -> Bool {
  (every name, shipment in booked {
    every index, piece in shipment.pieces {
      owners.get(piece.carton) is some(owner)
        and owner.shipment == name
        and owner.piece_index == index
    }
  })
    and every carton, owner in owners {
      booked.get(owner.shipment) is some(shipment)
        and shipment.pieces.get(owner.piece_index) is some(piece)
        and piece.carton == carton
    }
}

pub spec fn Ledger.story_of(self, name: Str) -> [News] {
  if @shipments.get(name) is some(shipment) { shipment.story } else { [] }
}

pub spec fn Ledger.is_in_step(self) -> Bool {
  every _, shipment in @shipments { shipment.is_in_step() }
}

// Whether nothing more has been marked as told than in `before`.
pub spec fn Ledger.has_stories_of(self, before: Ledger) -> Bool {
  (every name: Text { @story_of(name) == before.story_of(name) })
    and (@is_in_step() or not before.is_in_step())
}

pub fn Ledger.new(preferences: Map<Recipient, Preferences>) -> Ledger {
  claim result.shipments.is_empty() and result.history.known.is_empty()
  claim every to: Recipient {
    result.wants_locations(to) == (preferences.get(to) is not some(own) or own.wants_locations)
  }

  Ledger { history: History.new(), shipments: Map(), owners: Map(), preferences }
}

// A customer who has left the config has no setting, so their locations count as news.
pub fn Ledger.wants_locations(self, to: Recipient) -> Bool {
  @preferences.get(to)?.wants_locations else true
}

// Whether one of the booking's cartons is in another shipment.
pub fn Ledger.has_taken_carton(self, booking: Booking) -> Bool {
  booking.pieces.any(
    carton => @owners.get(carton) is some(owner) and owner.shipment != booking.shipment
  )
}

// Books a new shipment, or revises one.
pub fn Ledger.book(edit self, booking: Booking) {
  require @shipments.get(booking.shipment) is not some(current)
    or (current.customer == booking.customer and current.revision < booking.revision)
  require not @has_taken_carton(booking)
  claim identical(@history, old @history) and @has_stories_of(old self)
  claim @applies_booking(old self, booking)
  claim @shipments.get(booking.shipment) is some(shipment)
    and shipment.customer == booking.customer
    and ((old @shipments).has(booking.shipment) or shipment.cartons() == booking.pieces)
    and every carton: Text { shipment.cartons().has(carton) == booking.pieces.has(carton) }
  claim every other: Text {
    other == booking.shipment or identical(@shipments.get(other), (old @shipments).get(other))
  }

  if edit @shipments.get(booking.shipment) is some(shipment) {
    release(edit @owners, shipment)
    shipment.revise(booking, @history)
  } else {
    @shipments[booking.shipment] = Shipment.new(booking, @history)
  }

  prove every carton: Text {
    @owners.get(carton)
      == if (old self).owner_of(carton) == booking.shipment {
        none
      } else {
        (old @owners).get(carton)
      }
  }

  assign(edit @owners, booking.shipment, @shipments[booking.shipment])
  prove every carton, owner in @owners {
    if owner.shipment == booking.shipment {
      @shipments[booking.shipment].cartons().get(owner.piece_index) == carton
    } else {
      (old @owners).get(carton) == owner
    }
  }
}

fn release(edit owners: Map<Text, Owner>, shipment: Shipment) {
  claim every carton: Text {
    owners.get(carton)
      == if shipment.cartons().has(carton) { none } else { (old owners).get(carton) }
  }

  for index, piece in shipment.pieces {
    invariant every carton: Text {
      owners.get(carton)
        == if shipment.cartons()[..index].has(carton) { none } else { (old owners).get(carton) }
    }

    owners.swap_remove(piece.carton)
  }
}

fn assign(edit owners: Map<Text, Owner>, name: Str, shipment: Shipment) {
  claim every index, piece in shipment.pieces {
    owners.get(piece.carton) is some(owner)
      and owner.shipment == name
      and owner.piece_index == index
  }

  claim every other: Text {
    shipment.cartons().has(other) or owners.get(other) == (old owners).get(other)
  }

  for piece_index, piece in shipment.pieces {
    owners[piece.carton] = Owner { shipment: name, piece_index }
  }
}

pub type Amendment = add | void

// Adds the scan to the history or voids it, and returns the shipments that this may have affected.
pub fn Ledger.amend(edit self, amendment: Amendment, scan: Scan) -> List<Text> {
  claim match amendment {
    :add => @history.adds(old @history, scan)
    :void => @history.voids(old @history, scan)
  }

  claim @has_stories_of(old self)
  claim every name: Text { @customer_of(name) == (old self).customer_of(name) }
  claim @has_bookings_of(old self)
  claim every name: Text {
    result.has(name) or identical(@shipments.get(name), (old @shipments).get(name))
  }

  match amendment {
    :add => @history.add(scan)
    :void => {
      was_known = @history.has(scan)
      @history.void(scan)
      if not was_known { return [] }
    }
  }

  proof history.only_affected_journeys_change(old @history.known, scan, @history)
  var affected = Set<Text>()
  cartons = @history.cartons_affected_by(scan)
  for carton in cartons {
    invariant owns(@owners, @shipments)
    invariant every name, shipment in @shipments {
      (old @shipments).get(name) is some(before)
        and shipment.story == before.story
        and shipment.is_in_step() == before.is_in_step()
    }

    invariant every name: Text {
      @shipments.get(name)?.customer == (old @shipments).get(name)?.customer
    }

    invariant every name: Text {
      affected.has(name) or identical(@shipments.get(name), (old @shipments).get(name))
    }

    invariant every _, shipment in @shipments {
      every piece in shipment.pieces {
        piece.follows_until(@history.known, scan)
          and (_rest.has(piece.carton) or piece.follows(@history.known))
      }
    }

    owner = @owners.get(carton) else continue  // It's traced when it's booked.
    @shipments[owner.shipment].retrace(owner.piece_index, @history, scan)
    affected.add(owner.shipment)
  }

  affected.keys()
}

pub fn Ledger.reveal_hidden_movements(edit self) {
  claim identical(@history, old @history)
    and @has_stories_of(old self)
    and @has_bookings_of(old self)
  claim every name: Text { @customer_of(name) == (old self).customer_of(name) }

  for _, edit shipment in @shipments { shipment.reveal_hidden_movements() }
}

pub spec fn Ledger.customer_of(self, name: Str) -> Text? { @shipments.get(name)?.customer }

// The shipment that has the carton as one of its pieces.
pub spec fn Ledger.owner_of(self, carton: Str) -> Text? { @owners.get(carton)?.shipment }

// This is 0 for a shipment that isn't booked.
pub spec fn Ledger.revision_of(self, name: Str) -> Int { @shipments.get(name)?.revision else 0 }

pub spec fn Ledger.is_revised(self, name: Str) -> Bool { @shipments.get(name)?.is_revised == true }

// Whether the shipment has gone up to the booking's revision, and has just its cartons. Any that it
// dropped are free, and the other shipments are as they were.
pub spec fn Ledger.applies_booking(self, before: Ledger, booking: Booking) -> Bool {
  before.revision_of(booking.shipment) < booking.revision
    and (every name: Text {
      @revision_of(name)
        == if name == booking.shipment { booking.revision } else { before.revision_of(name) }
    })
    and (every name: Text {
      @is_revised(name)
        == if name == booking.shipment {
          before.shipments.has(name)
        } else {
          before.is_revised(name)
        }
    })
    and every carton: Text {
      if booking.pieces.has(carton) {
        @owner_of(carton) == booking.shipment
      } else if before.owner_of(carton) == booking.shipment {
        @owner_of(carton) is none
      } else {
        @owner_of(carton) == before.owner_of(carton)
      }
    }
}

pub spec fn Ledger.has_bookings_of(self, before: Ledger) -> Bool {
  identical(@owners, before.owners) and every name: Text {
    @revision_of(name) == before.revision_of(name) and @is_revised(name) == before.is_revised(name)
  }
}

pub spec fn Ledger.owes(self, name: Str, to: Recipient) -> Bool {
  @shipments.get(name) is some(shipment) and shipment.owes(to, @wants_locations(to))
}

pub spec fn Ledger.may_tell(self, name: Str, news: News) -> Bool {
  @shipments.get(name) is some(shipment)
    and (news.is_alert() or shipment.is_due(news, @wants_locations(:customer(shipment.customer))))
}

pub fn Ledger.mark_told(edit self, name: Str, news: News) {
  claim @story_of(name) == (old self).story_of(name) + [news]
  claim if (old self).is_in_step() and (old self).may_tell(name, news) { @is_in_step() }
  claim every to: Recipient {
    news.is_alert() == (to is :dispatchers) or @owes(name, to) == (old self).owes(name, to)
  }

  claim identical(@history, old @history)
  claim @customer_of(name) == (old self).customer_of(name)
  claim @has_bookings_of(old self)
  claim every other: Text {
    other == name or identical(@shipments.get(other), (old @shipments).get(other))
  }

  @shipments[name].mark_told(news)
}
