// What the tracker's claims add up to, in terms of just the scans and the messages.
part of tracker

// Whether the message is true of the scans that have come in, and only names its shipment's
// cartons, except to withdraw what was said of one that's been dropped.
spec fn Tracker.is_truthful(self, message: Message) -> Bool {
  opaque

  shipment = @ledger.shipments.get(message.shipment) else return false
  (known, news) = (@ledger.history.known, message.news.value)
  (every carton: Text {
    every scan: Scan {
      (not news.asserts(carton, scan)
          or (shipment.cartons().has(carton) and is_in_journey(known, carton, scan)))
        and (not news.withdraws(carton, scan)
          or shipment.is_left_over(carton, scan)
          or (shipment.cartons().has(carton) and not is_in_journey(known, carton, scan)))
    }
  }) and (not says_delivered([news]) or journeys.are_all_delivered(known, shipment.cartons()))
}

// Whether everything for this recipient has been sent, in a run that began with true messages.
spec fn Tracker.is_drained(self, to: Recipient) -> Bool {
  @ledger.is_in_step()
    and @is_filled()
    and @is_configured(to)
    and sent_count(@outboxes, to) == log_of(@outboxes, to).size
}

// Once a customer's queue is empty, their messages amount to the truth. All that they said and
// didn't withdraw is in a journey, and they only left out movements. With locations on, those are
// ones that a piece has gone beyond.
pub proof fn customer_knows_the_truth(tracker: Tracker, name: Str, shipment: Shipment) {
  spec to = Recipient.customer(shipment.customer)
  spec known = tracker.ledger.history.known
  spec heard = news_about(log_of(tracker.outboxes, to), name)

  require identical(tracker.ledger.shipments.get(name), shipment) and tracker.is_drained(to)

  claim says_delivered(heard) == journeys.are_all_delivered(known, shipment.cartons())
  claim every carton in shipment.cartons() {
    every scan: Scan {
      if says(heard, carton, scan) {
        is_in_journey(known, carton, scan)
      } else if tracker.ledger.wants_locations(to) {
        not is_in_journey(known, carton, scan) or journeys.is_intermediate(known, carton, scan)
      } else {
        not is_in_journey(known, carton, scan) or scan.action.value is :arrive(_) | :depart(_)
      }
    }
  }

  // Nothing that they leave standing rests on a dropped carton or a voided scan.
  claim every carton: Text {
    every scan: Scan {
      if says(heard, carton, scan) {
        shipment.cartons().has(carton) and not tracker.ledger.history.voided.has(scan)
      }
    }
  }

  prove not tracker.ledger.owes(name, to)
  prove heard == shipment.story.filter(news => not news.is_alert())
  messages.alerts_tell_customers_nothing(shipment.story)
  shipment.story_is_whole(tracker.ledger.wants_locations(to))
  shipment.deliveries_are_real(known)
}

// `fill_queues` only writes what the ledger may tell. With locations off, that never says that a
// carton arrived or departed.
pub proof fn locations_stay_off(ledger: Ledger, name: Str, customer: Str, news: News) {
  require ledger.customer_of(name) == customer and not ledger.wants_locations(:customer(customer))
  require ledger.may_tell(name, news)
  claim news is not :location(_)
  claim every carton: Text {
    every scan: Scan {
      not news.asserts(carton, scan) or scan.action.value is :deliver(_) | :damage(_)
    }
  }
}

// A shipment that has never been revised never gets a correction with both lists empty.
pub proof fn only_a_revision_gives_an_empty_correction(
  ledger: Ledger,
  name: Str,
  correction: messages.Correction,
) {
  require ledger.may_tell(name, :correction(correction)) and not ledger.is_revised(name)
  claim not correction.withdrawn.is_empty() or not correction.added.is_empty()
}

// Once the dispatchers' queue is empty, their last alert says how the pieces stand.
pub proof fn dispatchers_know_the_truth(tracker: Tracker, name: Str, shipment: Shipment) {
  require identical(tracker.ledger.shipments.get(name), shipment)
    and tracker.is_drained(:dispatchers)
  claim says_separated(news_about(log_of(tracker.outboxes, :dispatchers), name))
    == separation.are_any_apart(shipment.pieces)

  prove says_separated(shipment.story.filter(news => news.is_alert()))
    == says_separated(shipment.story)
}

proof fn Tracker.due_news_is_truthful(self, message: Message) {
  require @ledger.may_tell(message.shipment, message.news.value)
  claim @is_truthful(message)

  @ledger.shipments[message.shipment].deliveries_are_real(@ledger.history.known)
}

spec fn is_waiting(outboxes: Outboxes, name: Str, to: Recipient) -> Bool {
  outboxes.get(to) is some(outbox) and outbox.is_waiting(name)
}

spec fn log_of(outboxes: Outboxes, to: Recipient) -> [Message] {
  if outboxes.get(to) is some(outbox) { outbox.log } else { [] }
}

spec fn sent_count(outboxes: Outboxes, to: Recipient) -> Int {
  if outboxes.get(to) is some(outbox) { outbox.sent_count() } else { 0 }
}

spec fn capacity_of(outboxes: Outboxes, to: Recipient) -> Int {
  if outboxes.get(to) is some(outbox) { outbox.capacity } else { 0 }
}

spec fn queue_size(outboxes: Outboxes, to: Recipient) -> Int {
  if outboxes.get(to) is some(outbox) { outbox.queue.size } else { 0 }
}

// No message is changed or lost, and a queue only grows as far as its capacity.
spec fn stay_within_bounds(after: Outboxes, before: Outboxes) -> Bool {
  opaque

  every to: Recipient {
    capacity_of(after, to) == capacity_of(before, to)
      and log_of(before, to).is_prefix_of(log_of(after, to))
      and queue_size(after, to) <= max(capacity_of(after, to), queue_size(before, to))
  }
}

proof fn bounds_carry_over(first: Outboxes, second: Outboxes, third: Outboxes) {
  require stay_within_bounds(second, first) and stay_within_bounds(third, second)
  claim stay_within_bounds(third, first)
}

spec fn is_filled_for(outboxes: Outboxes, to: Recipient) -> Bool {
  outboxes.get(to) is not some(outbox)
    or outbox.waitlist.is_empty()
    or outbox.queue.size >= outbox.capacity
}

// Whether shipments only wait for queues that are full.
pub spec fn Tracker.is_filled(self) -> Bool {
  every to: Recipient { is_filled_for(@outboxes, to) }
}

spec fn news_about(log: [Message], name: Str) -> [News] {
  log.filter(message => message.shipment == name).map(message => message.news.value)
}

spec fn hears_of(ledger: Ledger, name: Str, to: Recipient) -> Bool {
  ledger.customer_of(name) is some(customer) and (to == :customer(customer) or to is :dispatchers)
}

spec fn is_well_addressed(message: Message, ledger: Ledger) -> Bool {
  hears_of(ledger, message.shipment, message.to)
    and (message.to is :dispatchers) == (message.news.value is :separated(_) | :reunited(_))
}

spec fn have_same_messages(after: Outboxes, before: Outboxes) -> Bool {
  every to: Recipient {
    capacity_of(after, to) == capacity_of(before, to)
      and log_of(after, to) == log_of(before, to)
      and queue_size(after, to) == queue_size(before, to)
  }
}
