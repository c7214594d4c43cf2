#!/usr/bin/env python3
# Runs the built program on three large inputs, and then gives it each of them again.
from freight import SHIPMENTS_PER_TRIP, SMALL_QUEUE
from freight import booking, expect_delivered_once, prepare, run, scan, trips


def one_large_shipment():
    cartons = [f"carton:{number}" for number in range(5000)]
    yield booking("large", "c0", cartons)
    yield from (scan(0, "load", carton, into="trailer:T") for carton in cartons)
    yield scan(1, "arrive", "trailer:T", place="shop")
    yield from (scan(2, "deliver", carton, place="shop") for carton in cartons)


def one_long_journey():
    yield booking("long", "c0", ["carton:1"])
    yield scan(0, "load", "carton:1", into="trailer:T")
    yield from (scan(n, "arrive", "trailer:T", place=f"stop {n}") for n in range(1, 20000))
    yield scan(20000, "deliver", "carton:1", place="shop")


for name, lines, shipments in [
    ("trips", trips(range(400)), 400 * SHIPMENTS_PER_TRIP),
    ("large", one_large_shipment(), 1),
    ("long", one_long_journey(), 1),
]:
    prepare(lines, "stdout", queue_size=SMALL_QUEUE)
    expect_delivered_once(run(name).splitlines(), shipments)
    assert run(name) == b"", f"{name}: the same input sent more messages"
