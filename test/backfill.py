#!/usr/bin/env python3
# Runs the built program on trips that are given out of order.
import json

from freight import SHIPMENTS_PER_TRIP, SMALL_QUEUE, prepare, run, trips

# Each trip's cartons seem to go on a later trip, until its own scans correct that.
for name, order in [("reversed", range(200)[::-1]), ("backfilled", [149, *range(149)])]:
    prepare(trips(order), "stdout", queue_size=SMALL_QUEUE)
    is_delivered = {}
    for message in map(json.loads, run(name).splitlines()):
        if message["type"] in ("delivered", "correction"):
            is_delivered[message["shipment"]] = message.get("is_delivered", True)
    assert sum(is_delivered.values()) == len(order) * SHIPMENTS_PER_TRIP, name
