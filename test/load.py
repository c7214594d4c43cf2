#!/usr/bin/env python3
# Runs the built program, $PROGRAM, on large inputs, and kills it while it posts to a real server.
import hashlib
import http.server
import json
import os
import subprocess
import threading

from freight import CUSTOMERS, PROGRAM, SHIPMENTS_PER_TRIP
from freight import booking, expect_delivered_once, prepare, run, scan, trips


def one_large_shipment():
    cartons = [f"carton:{number}" for number in range(5000)]
    yield booking("large", "c0", cartons)
    yield from (scan(0, "load", carton, into="trailer:T") for carton in cartons)
    yield scan(1, "arrive", "trailer:T", place="shop")
    yield from (scan(2, "deliver", carton, place="shop") for carton in cartons)


def one_long_journey():
    yield booking("long", "c0", ["carton:1"])
    yield scan(0, "load", "carton:1", into="trailer:T")
    yield from (scan(n, "arrive", "trailer:T", place=f"stop {n}") for n in range(1, 20000))
    yield scan(20000, "deliver", "carton:1", place="shop")


for name, lines, shipments in [
    ("trips", trips(range(400)), 400 * SHIPMENTS_PER_TRIP),
    ("large", one_large_shipment(), 1),
    ("long", one_long_journey(), 1),
]:
    prepare(lines, "stdout")
    expect_delivered_once(run(name).splitlines(), shipments)
    assert run(name) == b"", f"{name}: the same input sent more messages"

# Each trip's cartons seem to go on a later trip, until its own scans correct that.
for name, order in [("reversed", range(200)[::-1]), ("backfilled", [149, *range(149)])]:
    prepare(trips(order), "stdout")
    is_delivered = {}
    for message in map(json.loads, run(name).splitlines()):
        if message["type"] in ("delivered", "correction"):
            is_delivered[message["shipment"]] = message.get("is_delivered", True)
    assert sum(is_delivered.values()) == len(order) * SHIPMENTS_PER_TRIP, name


# The driver presses "deliver" at the terminal on every trip. The voids come last, newest first.
def wrong_deliveries(count):
    wrong = [scan(trip * 100 + 1, "deliver", "trailer:T", place="depot") for trip in range(count)]
    for trip in range(count):
        cartons = [f"carton:{trip}-{number}" for number in range(SHIPMENTS_PER_TRIP)]
        yield from (booking(carton, CUSTOMERS[trip % 20], [carton]) for carton in cartons)
        yield from (scan(trip * 100, "load", carton, into="trailer:T") for carton in cartons)
        yield wrong[trip]
        yield from (scan(trip * 100 + 2, "deliver", carton, place="shop") for carton in cartons)
    yield from (dict(type="void", scan=delivery) for delivery in reversed(wrong))


# Returns the carton and the place of each report that hasn't been withdrawn.
def left_standing(bodies):
    facts = set()
    for message in map(json.loads, bodies):
        for update in message.get("withdrawn", []):
            for carton in update["pieces"]:
                facts.remove((carton, update["scan"]["place"]))
        for update in message.get("added", [message]):
            facts.update((carton, update["scan"]["place"]) for carton in update["pieces"])
    return facts


lines = list(wrong_deliveries(400))
bookings = [line for line in lines if line["type"] == "book"]
prepare(lines, "stdout")
heard = run("voided").splitlines()
assert left_standing(heard) == {(line["shipment"], "shop") for line in bookings}

prepare([dict(line, pieces=[], revision=2) for line in bookings] + lines, "stdout")
assert not left_standing(heard + run("voided").splitlines()), "an emptied shipment still has news"

posts = []
halfway = threading.Event()


class Handler(http.server.BaseHTTPRequestHandler):
    def do_POST(self):
        size = int(self.headers["content-length"])
        body = self.rfile.read(size)
        if len(body) < size:  # The kill cut this request short.
            return
        posts.append((self.headers["idempotency-key"], body))
        if len(posts) >= 300:
            halfway.set()
        self.send_response(204)
        self.end_headers()

    def log_message(self, *_):
        pass


class Server(http.server.ThreadingHTTPServer):
    request_queue_size = 128


server = Server(("127.0.0.1", int(os.environ["PORT"])), Handler)
threading.Thread(target=server.serve_forever, daemon=True).start()
prepare(trips(range(2)), os.environ["URL"] + "/status")
worker = subprocess.Popen([PROGRAM, "config.json", "killed"], stdin=open("in"))
got_halfway = halfway.wait(60)
worker.kill()
worker.wait()
assert got_halfway, "the worker didn't post its messages"

run("killed")
for key, body in posts:
    assert key.endswith(f"-{json.loads(body)['id']}-{hashlib.sha256(body).hexdigest()}"), key

# A repeat is found by its recipient and number, since another body would have another whole key.
by_number = {key.rpartition("-")[0]: body for key, body in posts}
assert len(set(posts)) == len(by_number), "a repeat had another body"
assert len(posts) - len(by_number) <= len(CUSTOMERS) + 1, "someone got more than one repeat"
expect_delivered_once(by_number.values(), 2 * SHIPMENTS_PER_TRIP)
