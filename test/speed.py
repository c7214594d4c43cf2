#!/usr/bin/env python3
# Times the built program on trips that leave things aboard, against runs that should cost as much.
from freight import SMALL_QUEUE, booking, expect_delivered_once, prepare, scan, timed_run


def movements(start):
    for stop in range(5):
        yield scan(start + 10 + 2 * stop, "depart", "trailer:T", place=f"stop {stop}")
        yield scan(start + 11 + 2 * stop, "arrive", "trailer:T", place=f"stop {stop + 1}")


def trips_with_new_pallets(count, delivers_singly, unloads):
    for trip in range(count):
        start, labels = trip * 100, [f"{trip}-{number}" for number in range(25)]
        for label in labels:
            yield booking(label, "c0", [f"carton:{label}"])
            yield scan(start, "load", f"carton:{label}", into=f"pallet:{label}")
            yield scan(start + 1, "load", f"pallet:{label}", into="trailer:T")
        yield from movements(start)
        delivered = [f"carton:{label}" for label in labels] if delivers_singly else ["trailer:T"]
        yield from (scan(start + 50, "deliver", unit, place="stop 5") for unit in delivered)
        if unloads:
            yield from (scan(start + 51, "unload", f"pallet:{label}") for label in labels)


def trips_with_missed_deliveries(count, customers):
    for trip in range(count):
        start, numbers = trip * 100, range(trip * 25 + 1, trip * 25 + 26)
        for number in numbers:
            yield booking(f"S{number}", customers[number % len(customers)], [f"carton:{number}"])
            yield scan(start, "load", f"carton:{number}", into="trailer:T")
        yield from movements(start)
        delivered = [f"carton:{number}" for number in numbers if number % 100 != 0]
        yield from (scan(start + 50, "deliver", unit, place="stop 5") for unit in delivered)


# Returns what the first run printed, its time, and the time of a next start with no input.
def run_and_restart(folder, lines, **settings):
    prepare(lines, "stdout", **settings)
    heard, first = timed_run(folder)
    prepare([], "stdout", **settings)
    again, restart = timed_run(folder)
    assert again == b"", f"{folder}: the next start printed something"
    return heard.splitlines(), first, restart


for singly in [False, True]:
    times = {}
    for unloads in [True, False]:
        lines = trips_with_new_pallets(1000, singly, unloads)
        folder = f"pallets-{singly}-{unloads}"
        heard, *times[unloads] = run_and_restart(folder, lines, queue_size=SMALL_QUEUE)
        expect_delivered_once(heard, 25_000)
    assert all(left < 4 * unloaded for left, unloaded in zip(times[False], times[True])), times

# The next start works out the same journeys, but doesn't look for news after each scan.
names = [f"c{number}" for number in range(49)]
lines = trips_with_missed_deliveries(2000, names)
heard, first, restart = run_and_restart("missed", lines, names=names, locations=False, queue_size=100)
expect_delivered_once(heard, 49_500)
assert len(heard) == 49_500 and first < 4 * restart, (len(heard), first, restart)
