import ./examples { midnight, scan }
import ./shipments { Cartons }

const acme = Recipient.customer("acme")

fn booking() -> Booking {
  pieces: Cartons = ["carton:C1"]
  Booking { shipment: "S1", customer: "acme", pieces }
}

fn new_tracker() -> Tracker { Tracker.new([(acme, 9), (:dispatchers, 9)]) }

test "a sender waits until the last of the changes so far is saved" {
  with Desk = State.new(new_tracker()) {
    expect Desk.submit(:booking(booking()), midnight()) is :accepted
    expect Desk.submit(:scan(scan("1 C1 deliver Shop")), midnight()) is :accepted
    expect Desk.take_unsaved() is some([:booked(_), :scanned(_), :queued(_)])

    start = Clock.monotonic()
    (waited, _) = tasks.all(
      () => {
        expect wait_until_saved()
        Clock.monotonic() - start
      },
      () => for _ in 0..3 {
        _ = tasks.sleep(1s)
        Desk.mark_saved(1)
      },
    )
    expect waited.seconds() == 3
  }
}

test "messages that are queued at the start are saved too" {
  var restored = new_tracker()
  _ = restored.apply(:booked(booking()))
  _ = restored.apply(:scanned(scan("1 C1 deliver Shop")))
  with Desk = State.new(restored) {
    expect Desk.made_count() == 1
    expect Desk.take_unsaved() is some([:queued(message)]) and Desk.next_message(acme) == message
  }
}
