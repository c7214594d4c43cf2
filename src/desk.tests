import ./bookings { Booking, Cartons }
import ./shorthand { midnight, scan }
import ./tracker { with_capacity }

const acme = Recipient.customer("acme")

fn booking() -> Booking {
  pieces: Cartons = ["carton:C1"]
  Booking { shipment: "S1", customer: "acme", pieces }
}

// As after an earlier run that was given nothing.
fn new_tracker() -> Tracker {
  var tracker = with_capacity(9)
  _ = tracker.resume()
  tracker
}

test "a sender waits until the last of the changes so far is saved" {
  with Desk = State.new(new_tracker()) {
    expect Desk.submit(:booking(booking()), midnight()) is :accepted
    expect Desk.submit(:scan(scan("1 C1 deliver Shop")), midnight()) is :accepted
    expect Desk.take_unsaved() is some([:booked(_), :scanned(_), :queued(_)])

    start = Clock.monotonic()
    (waited, _) = tasks.all(
      () => {
        expect wait_until_saved()
        Clock.monotonic() - start
      },
      () => for _ in 0..3 {
        _ = tasks.sleep(1s)
        Desk.mark_saved(1)
      },
    )
    expect waited.seconds() == 3
  }
}

test "messages that are queued at the start are saved too" {
  var restored = new_tracker()
  _ = restored.apply(:booked(booking()))
  _ = restored.apply(:scanned(scan("1 C1 deliver Shop")))
  with Desk = State.new(restored) {
    expect Desk.made_count() == 1
    expect Desk.take_unsaved() is some([:queued(message)]) and Desk.next_message(acme) == message
  }
}

test "only the booking that was refused for a taken carton is remembered" {
  with Desk = State.new(new_tracker()) {
    mistake = Booking { ..booking(), shipment: "S2" }
    stranger = Booking { ..mistake, customer: "nobody" }
    expect Desk.submit(:booking(booking()), midnight()) is :accepted
    expect Desk.submit(:booking(stranger), midnight()) is :refused(:unknown_customer)
    expect Desk.submit(:booking(mistake), midnight()) is :refused(:carton_taken)
    expect Desk.submit(:booking(mistake), midnight()) is :refused(:barred)
    expect Desk.take_unsaved() is some([:booked(_), :barred(saved)]) and saved == mistake

    emptied = Booking { ..booking(), pieces: [], revision: 2 }
    other = each(
      Booking { ..mistake, shipment: "S3" },
      Booking { ..mistake, customer: "bolt" },
      Booking { ..mistake, revision: 2 },
    )
    for next in [emptied, other] { expect Desk.submit(:booking(next), midnight()) is :accepted }
  }
}
