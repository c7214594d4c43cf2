# What the scripts share: large inputs, and a way to run the built program, $PROGRAM, on them.
import datetime
import json
import os
import resource
import subprocess

PROGRAM = os.environ["PROGRAM"]
CUSTOMERS = [f"c{number}" for number in range(20)]
SHIPMENTS_PER_TRIP = 250
SMALL_QUEUE = 5  # One trailer's scan fills a queue of this size, so shipments have to wait.


def scan(second, kind, unit, **rest):
    at = datetime.datetime(2025, 1, 1) + datetime.timedelta(seconds=second)
    return dict(type=kind, at=at.isoformat() + "Z", unit=unit, **rest)


def booking(shipment, customer, pieces):
    return dict(type="book", shipment=shipment, customer=customer, pieces=pieces)


# One trailer and its 25 pallets make every trip. Each time, one pallet's loading scan is late.
def trips(order):
    for trip in order:
        start = trip * 100
        for number in range(SHIPMENTS_PER_TRIP):
            cartons = [f"carton:{trip}-{number}-{piece}" for piece in range(2)]
            yield booking(f"{trip}-{number}", CUSTOMERS[number % len(CUSTOMERS)], cartons)
            for piece, carton in enumerate(cartons):
                yield scan(start, "load", carton, into=f"pallet:{(number + piece) % 25}")
        loads = [scan(start + 1, "load", f"pallet:{n}", into="trailer:T") for n in range(25)]
        yield from loads[1:]
        for stop in range(3):
            yield scan(start + 10 + 2 * stop, "depart", "trailer:T", place=f"stop {stop}")
            yield scan(start + 11 + 2 * stop, "arrive", "trailer:T", place=f"stop {stop + 1}")
        yield scan(start + 50, "deliver", "trailer:T", place="stop 3")
        yield loads[0]


# Writes the config and the input. The dispatchers get the same `send_to` and `queue_size`.
def prepare(lines, send_to, *, queue_size, names=CUSTOMERS, **customer_settings):
    entry = dict(send_to=send_to, queue_size=queue_size)
    customers = {name: dict(entry, **customer_settings) for name in names}
    with open("config.json", "w") as file:
        json.dump(dict(dispatchers=entry, customers=customers), file)
    with open("in", "w") as file:
        file.writelines(json.dumps(line) + "\n" for line in lines)


def run(folder):
    return subprocess.check_output([PROGRAM, "config.json", folder], stdin=open("in"), timeout=120)


# Also returns the seconds of CPU time that the run took, which a busy machine changes little.
def timed_run(folder):
    before = resource.getrusage(resource.RUSAGE_CHILDREN).ru_utime
    output = run(folder)
    return output, resource.getrusage(resource.RUSAGE_CHILDREN).ru_utime - before


def expect_delivered_once(bodies, count):
    delivered = [m["shipment"] for m in map(json.loads, bodies) if m["type"] == "delivered"]
    assert len(delivered) == len(set(delivered)) == count, (len(delivered), count)
