#!/usr/bin/env python3
# Has the built program take back 100,000 deliveries by voids, and then empty every shipment.
import json

from freight import CUSTOMERS, SHIPMENTS_PER_TRIP, SMALL_QUEUE, booking, prepare, run, scan


# The driver presses "deliver" at the terminal on every trip. The voids come last, newest first.
def wrong_deliveries(count):
    wrong = [scan(trip * 100 + 1, "deliver", "trailer:T", place="depot") for trip in range(count)]
    for trip in range(count):
        cartons = [f"carton:{trip}-{number}" for number in range(SHIPMENTS_PER_TRIP)]
        yield from (booking(carton, CUSTOMERS[trip % 20], [carton]) for carton in cartons)
        yield from (scan(trip * 100, "load", carton, into="trailer:T") for carton in cartons)
        yield wrong[trip]
        yield from (scan(trip * 100 + 2, "deliver", carton, place="shop") for carton in cartons)
    yield from (dict(type="void", scan=delivery) for delivery in reversed(wrong))


# Returns the carton and the place of each report that hasn't been withdrawn.
def left_standing(bodies):
    facts = set()
    for message in map(json.loads, bodies):
        for update in message.get("withdrawn", []):
            for carton in update["pieces"]:
                facts.remove((carton, update["scan"]["place"]))
        for update in message.get("added", [message]):
            facts.update((carton, update["scan"]["place"]) for carton in update["pieces"])
    return facts


lines = list(wrong_deliveries(400))
bookings = [line for line in lines if line["type"] == "book"]
prepare(lines, "stdout", queue_size=SMALL_QUEUE)
heard = run("voided").splitlines()
assert left_standing(heard) == {(line["shipment"], "shop") for line in bookings}

emptied = [dict(line, pieces=[], revision=2) for line in bookings]
prepare(emptied + lines, "stdout", queue_size=SMALL_QUEUE)
assert not left_standing(heard + run("voided").splitlines()), "an emptied shipment still has news"
