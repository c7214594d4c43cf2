// One recipient's bounded queue, and the waitlist of shipments that need room in it. Nothing
// is ever dropped from the queue. A waiting shipment holds no messages, since they're only written
// when its turn comes.
import ./messages { Message }

pub type Outbox {
  pub readonly capacity: Size,
  pub readonly queue: Deque<Message> = Deque(),
  pub readonly last_id: Int = 0,
  pub readonly last_sent: Moment? = none,
  pub readonly waitlist: Deque<Text> = Deque(),
  waiting: Set<Text> = Set(),
  // Every message that has been queued, in order.
  pub readonly log: ProofOnly<List<Message>> = proof_only([]),
}
  // The messages are numbered from 1, and the queue has all that follow the last one sent.
  claim @last_id == @log.size and every position, message in @log { message.id == position + 1 }
  claim @queue.size <= @log.size and @queue.items() == @log[@log.size - @queue.size..]

  // A shipment has one place on the waitlist.
  claim @waitlist.items().all_distinct(shipment => shipment)
  claim every shipment: Text { @waiting.has(shipment) == @waitlist.items().has(shipment) }

pub spec fn Outbox.is_waiting(self, shipment: Str) -> Bool { @waiting.has(shipment) }

// How many of the messages have been accepted.
pub spec fn Outbox.sent_count(self) -> Int { @log.size - @queue.size }

pub spec fn Outbox.has_messages_of(self, before: Outbox) -> Bool {
  @capacity == before.capacity and @log == before.log and @queue.size == before.queue.size
}

pub fn Outbox.new(capacity: Size) -> Outbox { Outbox { capacity } }

// Notes that a shipment may have news. One that's already waiting keeps its place.
pub fn Outbox.join_waitlist(edit self, shipment: Str) {
  claim @has_messages_of(old self)
  claim @waitlist.items()
    == (old @waitlist).items() + if (old self).is_waiting(shipment) { [] } else { [shipment] }
  claim every other: Text {
    @is_waiting(other) == (other == shipment or (old self).is_waiting(other))
  }

  if @waiting.add(shipment) { @waitlist.push_back(shipment) }
}

// Takes the first shipment off the waitlist, if there's room for a message about it.
pub fn Outbox.next_waiting(edit self) -> Text? {
  claim (result is not none) == (@queue.size < @capacity and (old @waitlist).size > 0)
  claim @has_messages_of(old self)
  claim (old @waitlist).items()
    == if result is some(first) { [first] + @waitlist.items() } else { @waitlist.items() }
  claim every other: Text {
    (old self).is_waiting(other) == (result == other or @is_waiting(other))
  }

  if @queue.size >= @capacity { return none }
  shipment = try @waitlist.pop_front()
  @waiting.swap_remove(shipment)
  shipment
}

pub fn Outbox.push(edit self, take message: Message) {
  require message.id == @last_id + 1
  claim @log == old @log + [old message] and @sent_count() == (old self).sent_count()
  claim @capacity == old @capacity and @waitlist == old @waitlist

  @last_id = message.id
  @log = proof_only(@log + [message])
  @queue.push_back(message)
}

pub fn Outbox.mark_sent(edit self, id: Int, at: Moment) {
  require @queue.first()?.id == id
  claim @log == old @log and @sent_count() == id == (old self).sent_count() + 1
  claim @capacity == old @capacity and @waitlist == old @waitlist and @last_sent == at

  _ = @queue.pop_front()
  @last_sent = at
}
