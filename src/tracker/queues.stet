// Fills each recipient's queue from the shipments on their waitlist, and offers what's in it.
part of tracker

type Outboxes = Map<Recipient, Outbox>

pub fn Tracker.next_message(self, to: Recipient) -> Message? {
  claim result == log_of(@outboxes, to).get(sent_count(@outboxes, to))
  claim if result is some(message) {
    message.to == to and message.id == sent_count(@outboxes, to) + 1
  }

  (try @outboxes.get(to)).queue.first()
}

pub fn Tracker.mark_sent(edit self, receipt: Receipt) -> List<Change> {
  claim every to: Recipient {
    sent_count(@outboxes, to)
      == sent_count(old @outboxes, to) + if to == receipt.to { 1 } else { 0 }
  }

  @make(:sent(receipt))
}

pub fn Tracker.last_sent(self, to: Recipient) -> Moment? { (try @outboxes.get(to)).last_sent }

// The customers who are owed messages, but are no longer in the config.
pub fn Tracker.stranded(self) -> List<Recipient> {
  @outboxes.keys().filter(to => not @is_configured(to) and @is_owed_news(to))
}

fn Tracker.is_owed_news(self, to: Recipient) -> Bool {
  @next_message(to) is not none
    or @outboxes[to].waitlist.any(
      shipment => @ledger.shipments[shipment].next_news(to, @ledger.wants_locations(to)) is not none
    )
}

fn Tracker.is_configured(self, to: Recipient) -> Bool {
  @outboxes.get(to) is some(outbox) and outbox.capacity > 0
}

// A shipment goes to the back of the waitlist after each message, so a busy one can't starve the
// rest.
fn Tracker.fill_queues(edit self, recipients: [Recipient]) -> List<Change> {
  claim if old @ledger.is_in_step() { @ledger.is_in_step() }
  claim identical(@bars, old @bars)
  claim identical(@ledger.history, old @ledger.history) and @ledger.has_bookings_of(old @ledger)
  claim every name: Text { @ledger.customer_of(name) == (old @ledger).customer_of(name) }
  claim stay_within_bounds(@outboxes, old @outboxes)
  claim every to: Recipient {
    sent_count(@outboxes, to) == sent_count(old @outboxes, to)
      and (is_filled_for(@outboxes, to)
        or not (recipients.has(to) or is_filled_for(old @outboxes, to)))
  }

  // A message is only queued if there's room, and it's well addressed and true.
  claim before Outbox.push(target, _) { target.queue.size < target.capacity }
  claim before Tracker.apply(tracker, change) {
    change is :queued(message)
      and tracker.may_queue(message)
      and tracker.ledger.may_tell(message.shipment, message.news.value)
      and tracker.is_truthful(message)
  }

  var changes = List<Change>()
  for index, to in recipients {
    invariant stay_within_bounds(@outboxes, old @outboxes)
    invariant every other: Recipient {
      sent_count(@outboxes, other) == sent_count(old @outboxes, other)
        and (is_filled_for(@outboxes, other)
          or not (recipients[..index].has(other) or is_filled_for(old @outboxes, other)))
    }

    wants_locations = @ledger.wants_locations(to)
    spec before = @outboxes
    while @outboxes[to].next_waiting() is some(shipment) {
      invariant stay_within_bounds(@outboxes, before)
      invariant sent_count(@outboxes, to) == sent_count(before, to)
      invariant every other: Recipient {
        other == to or identical(@outboxes.get(other), before.get(other))
      }

      news = @ledger.shipments[shipment].next_news(to, wants_locations) else continue

      // It rejoins here, since the tracker's claims have to hold when `apply` is called.
      @outboxes[to].join_waitlist(shipment)
      message = Message { to, id: @outboxes[to].last_id + 1, shipment, news: format.Flat(news) }
      proof @due_news_is_truthful(message)
      change = Change.queued(message)
      _ = @apply(change)
      changes.push(change)
    }

    proof bounds_carry_over(old @outboxes, before, @outboxes)
  }

  changes
}

// The tracker's own messages are proved to pass, so this is a check on those that were saved.
fn Tracker.may_queue(self, message: Message) -> Bool {
  @ledger.shipments.get(message.shipment) is some(shipment)
    and shipment.concerns(message.to)
    and message.news.value.is_alert() == (message.to is :dispatchers)
}

// Returns the recipients whose waitlists the shipments have joined.
fn join_waitlists(edit outboxes: Outboxes, ledger: Ledger, affected: [Text]) -> List<Recipient> {
  claim have_same_messages(outboxes, old outboxes)
  claim every name: Text {
    every to: Recipient {
      is_waiting(outboxes, name, to)
        == (is_waiting(old outboxes, name, to)
          or (affected.has(name) and hears_of(ledger, name, to)))
    }
  }

  claim every to: Recipient {
    result.has(to) or identical(outboxes.get(to), (old outboxes).get(to))
  }

  var concerned = Set<Recipient>()
  for index, shipment in affected {
    invariant have_same_messages(outboxes, old outboxes)
    invariant every name: Text {
      every to: Recipient {
        is_waiting(outboxes, name, to)
          == (is_waiting(old outboxes, name, to)
            or (affected[..index].has(name) and hears_of(ledger, name, to)))
      }
    }

    invariant every to: Recipient {
      concerned.has(to) or identical(outboxes.get(to), (old outboxes).get(to))
    }

    for to in [Recipient.customer(ledger.shipments[shipment].customer), Recipient.dispatchers] {
      // A customer who has left the config has no room, so their shipments keep waiting.
      outboxes.get_or_insert_by(to, () => Outbox.new(0)).join_waitlist(shipment)
      concerned.add(to)
    }
  }

  concerned.keys()
}
