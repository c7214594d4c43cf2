// One recipient's bounded queue, and the line of shipments that are waiting for room in it. Nothing
// is ever dropped from the queue. A shipment in line holds no messages, since they're only written
// when its turn comes.
import ./messages { Message }

pub type Outbox {
  pub readonly capacity: Size,
  pub readonly queue: Deque<Message> = Deque(),
  pub readonly last_id: Int = 0,
  pub readonly last_sent: Moment? = none,
  pub readonly line: Deque<Text> = Deque(),
  in_line: Set<Text> = Set(),
}

pub fn Outbox.new(capacity: Size) -> Outbox { Outbox { capacity } }

// Notes that a shipment may have news. One that's already in line keeps its place.
pub fn Outbox.join_line(edit self, shipment: Str) {
  if @in_line.add(shipment) { @line.push_back(shipment) }
}

// Takes the first shipment out of the line, if there's room for a message about it.
pub fn Outbox.next_in_line(edit self) -> Text? {
  claim (result is not none) == (@queue.size < @capacity and (old @line).size > 0)

  if @queue.size >= @capacity { return none }
  shipment = try @line.pop_front()
  @in_line.swap_remove(shipment)
  shipment
}

pub fn Outbox.push(edit self, take message: Message) {
  require message.id == @last_id + 1

  @last_id = message.id
  @queue.push_back(message)
}

pub fn Outbox.mark_sent(edit self, id: Int, at: Moment) {
  require @queue.first()?.id == id

  _ = @queue.pop_front()
  @last_sent = at
}
