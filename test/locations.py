#!/usr/bin/env python3
# Runs the built program on 100,000 shipments with locations off, and then turns them on.
import json

from freight import SHIPMENTS_PER_TRIP, SMALL_QUEUE, expect_delivered_once, prepare, run, trips

prepare(trips(range(400)), "stdout", queue_size=SMALL_QUEUE, locations=False)
heard = run("data").splitlines()
expect_delivered_once(heard, 400 * SHIPMENTS_PER_TRIP)
types = {message["type"] for message in map(json.loads, heard) if message["to"] != "dispatchers"}
assert types == {"partly_delivered", "delivered"}, types

# The late pallet's 20 shipments hear of each trip.
prepare([], "stdout", queue_size=SMALL_QUEUE, locations=True)
caught_up = [json.loads(body) for body in run("data").splitlines()]
assert len(caught_up) == 400 * 20, len(caught_up)
assert all(len(m["added"]) == 6 and not m["withdrawn"] and m["is_delivered"] for m in caught_up)
