#!/usr/bin/env python3
# Stops the built program partway through a printed message, while its reader is behind.
import json
import os
import signal
import subprocess
import time

from freight import PROGRAM, booking, prepare, scan

SHIPMENTS = [f"S{number}" for number in range(1, 31)]


def long_deliveries():
    for index, shipment in enumerate(SHIPMENTS):
        cartons = [f"carton:{index * 200 + number:018}" for number in range(200)]
        yield booking(shipment, "c0", cartons)
        yield from (scan(0, "load", carton, into="trailer:T") for carton in cartons)
    yield scan(1, "deliver", "trailer:T", place="shop")


def whole_messages(lines):
    for line in lines:
        try:
            yield json.loads(line)
        except ValueError:
            pass


prepare(long_deliveries(), "stdout", queue_size=100)
for stop in [signal.SIGTERM, signal.SIGINT, signal.SIGKILL]:
    reading, writing = os.pipe()
    command = [PROGRAM, "config.json", stop.name]
    first = subprocess.Popen(command, stdin=open("in"), stdout=writing)
    time.sleep(2)
    first.send_signal(stop)
    first.wait(60)
    second = subprocess.Popen(command, stdin=open("in"), stdout=writing)
    os.close(writing)
    with open(reading, "rb") as pipe:
        lines = pipe.read().splitlines()
    assert second.wait(60) == 0

    delivered = {m["shipment"] for m in whole_messages(lines) if m["type"] == "delivered"}
    assert delivered == set(SHIPMENTS), (stop.name, len(delivered))
