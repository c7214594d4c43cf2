// One recipient's bounded queue, and the line of shipments that are waiting for room in it. Nothing
// is ever dropped from the queue. A shipment in line holds no messages, since they're only written
// when its turn comes.
import ./messages { Message }

pub type Outbox {
  pub readonly capacity: Size,
  pub readonly queue: Deque<Message> = Deque(),
  pub readonly last_id: Int = 0,
  pub readonly last_sent: Moment? = none,
  pub readonly line: Deque<Text> = Deque(),
  in_line: Set<Text> = Set(),
  // Every message that has been queued, in order.
  pub readonly log: ProofOnly<List<Message>> = proof_only([]),
}
  // The messages are numbered from 1, and the queue has all that follow the last one sent.
  claim @last_id == @log.size and every position, message in @log { message.id == position + 1 }
  claim @queue.size <= @log.size and @queue.items() == @log[@log.size - @queue.size..]

  // A shipment has one place in line.
  claim @line.items().all_distinct(shipment => shipment)
  claim every shipment: Text { @in_line.has(shipment) == @line.items().has(shipment) }

pub spec fn Outbox.is_waiting(self, shipment: Str) -> Bool { @in_line.has(shipment) }

// How many of the messages have been accepted.
pub spec fn Outbox.sent_count(self) -> Int { @log.size - @queue.size }

pub spec fn Outbox.has_messages_of(self, before: Outbox) -> Bool {
  @capacity == before.capacity and @log == before.log and @queue.size == before.queue.size
}

pub fn Outbox.new(capacity: Size) -> Outbox { Outbox { capacity } }

// Notes that a shipment may have news. One that's already in line keeps its place.
pub fn Outbox.join_line(edit self, shipment: Str) {
  claim @has_messages_of(old self)
  claim @line.items()
    == (old @line).items() + if (old self).is_waiting(shipment) { [] } else { [shipment] }
  claim every other: Text {
    @is_waiting(other) == (other == shipment or (old self).is_waiting(other))
  }

  if @in_line.add(shipment) { @line.push_back(shipment) }
}

// Takes the first shipment out of the line, if there's room for a message about it.
pub fn Outbox.next_in_line(edit self) -> Text? {
  claim (result is not none) == (@queue.size < @capacity and (old @line).size > 0)
  claim @has_messages_of(old self)
  claim (old @line).items()
    == if result is some(first) { [first] + @line.items() } else { @line.items() }
  claim every other: Text {
    (old self).is_waiting(other) == (result == other or @is_waiting(other))
  }

  if @queue.size >= @capacity { return none }
  shipment = try @line.pop_front()
  @in_line.swap_remove(shipment)
  shipment
}

pub fn Outbox.push(edit self, take message: Message) {
  require message.id == @last_id + 1
  claim @log == old @log + [old message] and @sent_count() == (old self).sent_count()
  claim @capacity == old @capacity and @line == old @line

  @last_id = message.id
  @log = proof_only(@log + [message])
  @queue.push_back(message)
}

pub fn Outbox.mark_sent(edit self, id: Int, at: Moment) {
  require @queue.first()?.id == id
  claim @log == old @log and @sent_count() == id == (old self).sent_count() + 1
  claim @capacity == old @capacity and @line == old @line and @last_sent == at

  _ = @queue.pop_front()
  @last_sent = at
}
