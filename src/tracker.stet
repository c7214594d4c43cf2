// All of the worker's state, with no input or output. It only changes by `apply`, and each method
// that makes changes returns them, so the list of changes is all that has to be saved.
import format
import json { Json }
import ./bookings { Booking }
import ./journeys { is_in_journey }
import ./ledger { Ledger }
import ./messages { Message, News, Preferences, Recipient, says, says_delivered, says_separated }
import ./outbox { Outbox }
import ./scans { Scan }
import ./separation
import ./shipments { Shipment }

part guarantees, tracker/bookings, tracker/queues, tracker/cut_lines, tracker/upgrade

// Each case has to hold something, since the journal finds the start of a line by its first object.
pub type Change =
  | booked(Booking)
  | barred(Booking)
  | scanned(Scan)
  | voided(Scan)
  | queued(Message)
  | sent(Receipt)
  | mid_line(Bool)
  | upgraded(Rule)

pub data Receipt { to: Recipient, id: Int, at: Moment }

pub Change is Json { is_saved = true }

pub type Tracker {
  ledger: Ledger,
  outboxes: Outboxes,
  bars: Bars = Bars {},
  pub readonly may_be_mid_line: Bool = false,  // See tracker/cut_lines.stet.
  is_upgraded: Bool = false,                   // See tracker/upgrade.stet.
}
  // A shipment that has news for someone is on their waitlist.
  claim every name: Text {
    every to: Recipient {
      not @ledger.owes(name, to) or is_waiting(@outboxes, name, to)
    }
  }

  // A shipment's updates only go to the customer who booked it, and its alerts to the dispatchers.
  claim every to: Recipient {
    (every message in log_of(@outboxes, to) {
      message.to == to and is_well_addressed(message, @ledger)
    })
      and every name: Text {
        not is_waiting(@outboxes, name, to) or hears_of(@ledger, name, to)
      }
  }

  // All that's marked as told has been queued, in the same order, and nothing else has.
  claim every name: Text {
    every to: Recipient {
      not hears_of(@ledger, name, to)
        or news_about(log_of(@outboxes, to), name)
          == @ledger.story_of(name).filter(news => news.is_alert() == (to is :dispatchers))
    }
  }

  // `apply` is left out of these, since it also takes the messages that an earlier run saved.
  claim every pub method except [apply] {
    (not old @ledger.is_in_step() or @ledger.is_in_step())
      and (not (old self).is_filled() or @is_filled())
      and stay_within_bounds(@outboxes, old @outboxes)
  }

  // Only a booking changes which pieces a shipment has.
  claim every pub method except [apply, book] { @ledger.has_bookings_of(old @ledger) }

  // A customer's choice about locations lasts for the whole run.
  claim every pub method { identical(@ledger.preferences, old @ledger.preferences) }

  // A void is final.
  claim every pub method {
    every scan in old @ledger.history.voided { @ledger.history.voided.has(scan) }
  }

  // So is a bar, and only `book` makes one.
  claim every pub method {
    every booking: Booking { @is_barred(booking) or not (old self).is_barred(booking) }
  }

  claim every pub method except [apply, book] { identical(@bars, old @bars) }

  // A shipment never goes back to an earlier revision.
  claim every pub method {
    every name: Text { @ledger.revision_of(name) >= (old @ledger).revision_of(name) }
  }

  // Only a receipt takes a message out of a queue.
  claim every pub method except [apply, mark_sent] {
    every to: Recipient { sent_count(@outboxes, to) == sent_count(old @outboxes, to) }
  }

// A refusal that's remembered is saved like any other change, and bars that booking for good.
pub table Refusal  | is_remembered: Bool | reason: LogLine {
  unknown_customer | false               | "the customer isn't in the config"
  booked_otherwise | false               | "the shipment is already booked with another customer or other pieces"
  carton_taken     | true                | "one of the cartons belongs to another shipment"
  barred           | false               | "this booking was refused before for another shipment's carton, so use a higher revision"
  in_the_future    | false               | "the scan is dated more than an hour from now"
}

// Until someone voided it, a scan from a scanner whose clock is years ahead would stay the latest
// news of everything that's ever put in that trailer.
const max_clock_error = 1h

pub fn Tracker.new(preferences: Map<Recipient, Preferences>) -> Tracker {
  claim result.ledger.is_in_step() and result.ledger.history.known.is_empty()
  claim every to: Recipient {
    result.ledger.wants_locations(to)
      == (preferences.get(to) is not some(own) or own.wants_locations)
  }

  Tracker {
    ledger: Ledger.new(preferences),
    outboxes: Map.of_pairs(preferences.map((to, own) => (to, Outbox.new(own.queue_size)))),
  }
}

// Call this after the saved changes have been applied, since a queue may now be larger.
pub fn Tracker.resume(edit self) -> List<Change> {
  claim @is_filled()

  var changes = @note_possible_cut()
  changes += @upgrade_once()
  changes += @fill_queues(@outboxes.keys())
  changes
}

pub fn Tracker.add_scan(edit self, scan: Scan, now: Moment) -> List<Change> {
  claim fails == (scan.at > now + 1h and not (old self).has_seen(scan))
  claim if fails or (old self).has_seen(scan) {
    identical(self, old self)
  } else {
    @ledger.history.adds(old @ledger.history, scan)
  }

  if @has_seen(scan) { return [] }
  if scan.at > now + max_clock_error { fail Refusal.in_the_future }
  @make(:scanned(scan))
}

pub fn Tracker.void(edit self, scan: Scan) -> List<Change> {
  claim @ledger.history.voids(old @ledger.history, scan)

  if @ledger.history.voided.has(scan) { return [] }
  @make(:voided(scan))
}

// Whether the scan has come in, or a void of it.
pub fn Tracker.has_seen(self, scan: Scan) -> Bool {
  claim result == (@ledger.history.known.has(scan) or @ledger.history.voided.has(scan))

  @ledger.history.has(scan) or @ledger.history.voided.has(scan)
}

fn Tracker.make(edit self, change: Change) -> List<Change> {
  proved require change is not :queued(_)
  claim stay_within_bounds(@outboxes, old @outboxes)
  claim if (old self).is_filled() { @is_filled() }

  concerned = @apply(change)
  var changes: List<Change> = [change]
  changes += @fill_queues(concerned)
  changes
}

// This is for a change that gives nobody news, or when the caller fills every queue afterward.
fn Tracker.make_without_filling(edit self, change: Change) -> List<Change> {
  proved require change is not :queued(_)

  _ = @apply(change)
  [change]
}

// Returns the recipients whose queues may now need filling. It doesn't fill them, so that replaying
// the saved changes gives the same messages even if the queues' sizes have changed.
pub fn Tracker.apply(edit self, change: Change) -> List<Recipient> {
  require change is not :queued(message) or @may_queue(message)
  claim every to: Recipient {
    capacity_of(@outboxes, to) == capacity_of(old @outboxes, to)
      and log_of(@outboxes, to)
        == log_of(old @outboxes, to)
          + (if change is :queued(message) and message.to == to { [message] } else { [] })
      and sent_count(@outboxes, to)
        == sent_count(old @outboxes, to)
          + (if change is :sent(receipt) and receipt.to == to { 1 } else { 0 })
  }

  claim every to: Recipient {
    result.has(to) or identical(@outboxes.get(to), (old @outboxes).get(to))
  }

  claim if change is :queued(message) { result == [message.to] }
  claim match change {
    :scanned(scan) => @ledger.history.adds(old @ledger.history, scan)
    :voided(scan) => @ledger.history.voids(old @ledger.history, scan)
    else => identical(@ledger.history, old @ledger.history)
  }

  claim match change {
    :booked(booking) => @ledger.applies_booking(old @ledger, booking)
    else => @ledger.has_bookings_of(old @ledger)
  }

  claim if change is :barred(booking) {
    identical(self, Tracker { ..old self, bars: @bars }) and every other: Booking {
      @is_barred(other) == (booking.is_same_as(other) or (old self).is_barred(other))
    }
  } else {
    identical(@bars, old @bars)
  }

  claim every name: Text {
    @ledger.customer_of(name)
      == if change is :booked(booking) and booking.shipment == name {
        booking.customer
      } else {
        (old @ledger).customer_of(name)
      }
  }

  claim if old @ledger.is_in_step()
      and (change is not :queued(message)
        or (old @ledger).may_tell(message.shipment, message.news.value)) {
    @ledger.is_in_step()
  }

  match change {
    :booked(booking) => {
      // allow(slow-guard): it's one lookup for each piece, and checks a booking that was saved.
      @ledger.book(booking)
      join_waitlists(edit @outboxes, @ledger, [booking.shipment])
    }
    :barred(booking) => {
      @bars.add(booking)
      []
    }
    :scanned(scan) => {
      affected = @ledger.amend(:add, scan)
      join_waitlists(edit @outboxes, @ledger, affected)
    }
    :voided(scan) => {
      affected = @ledger.amend(:void, scan)
      join_waitlists(edit @outboxes, @ledger, affected)
    }
    :queued(message) => {
      @ledger.mark_told(message.shipment, message.news.value)
      @outboxes[message.to].push(message)
      @outboxes[message.to].join_waitlist(message.shipment)
      [message.to]
    }
    :sent(receipt) => {
      @outboxes[receipt.to].mark_sent(receipt.id, receipt.at)
      [receipt.to]
    }
    :mid_line(may_be) => {
      @may_be_mid_line = may_be
      []
    }
    :upgraded(:delivery_empties_trailer) => {
      @is_upgraded = true
      @ledger.reveal_hidden_movements()
      join_waitlists(edit @outboxes, @ledger, @ledger.shipments.keys())
    }
  }
}
