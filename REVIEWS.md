# Reviews

Bugs 1 to 4 and case 1 below have since been mended, and the owner has settled case 6 as it stands.

## 2027-01-08, of cd921f0

Two bugs were found. Each case below was run on the built program, with every `send_to` as `stdout`.

### Bug 1: a shipment is called delivered by a trailer that it was never in

A pallet is delivered by its trailer's scan, and is then used again.

```json
{"type":"book","shipment":"S1","customer":"acme","pieces":["carton:C1"]}
{"type":"load","at":"2025-01-06T01:00:00Z","unit":"carton:C1","into":"pallet:P1"}
{"type":"load","at":"2025-01-06T02:00:00Z","unit":"pallet:P1","into":"trailer:T1"}
{"type":"deliver","at":"2025-01-06T03:00:00Z","unit":"trailer:T1","place":"Elko"}
{"type":"book","shipment":"S2","customer":"acme","pieces":["carton:C2"]}
{"type":"load","at":"2025-01-06T04:00:00Z","unit":"carton:C2","into":"pallet:P1"}
{"type":"depart","at":"2025-01-06T05:00:00Z","unit":"trailer:T1","place":"Reno"}
{"type":"deliver","at":"2025-01-06T06:00:00Z","unit":"trailer:T1","place":"Wells"}
{"type":"load","at":"2025-01-06T07:00:00Z","unit":"pallet:P1","into":"trailer:T2"}
{"type":"depart","at":"2025-01-06T08:00:00Z","unit":"trailer:T2","place":"Elko"}
{"type":"deliver","at":"2025-01-06T09:00:00Z","unit":"carton:C2","place":"Ely"}
```

**Right answer:** S2 leaves Elko on T2, and is delivered at Ely. README.md says that a delivery
happens to "the unit and all that was inside it", so P1 was delivered at Elko, and NOTES.md says that
a delivery takes a unit out of whatever held it. SPEC.md lets a carton inherit only the movements made
while it was inside. The program gives this answer if line 4 names `pallet:P1`.

**What it did:** it said that S2 left Reno on T1 and was `delivered` at Wells. The real departure and
the real delivery were never told, no correction came, nothing was logged, and it exited with 0.

NOTES.md's sentence could be read as covering only the unit that's scanned. But nothing tells a user
to scan pallets off a delivered trailer, and the project's own large trips never do.

### Bug 2: minutes of work, at every start, if pallets aren't scanned off their trailer

One trailer makes N trips, given oldest first with nothing late. Each trip has 25 new pallets, each
with a new one-carton shipment: `book`, `load` the carton and `load` the pallet. Then the trailer has
five pairs of `depart` and `arrive`, and a `deliver`.

| Trips | Lines | First run | Next start, with no input | The same two, with each pallet unloaded after the delivery |
|-|-|-|-|-|
| 500 | 43,000 | 5.7 s | 5.0 s | 1.2 s and 0.2 s |
| 1,000 | 86,000 | 28 s | 21 s | 2.5 s and 0.4 s |
| 2,000 | 172,000 | 113 to 137 s | 119 to 141 s | 5.3 s and 0.8 s |

**Right answer:** seconds, as in the last column, since all of the earlier trips' freight is
delivered. README.md only warns of slow starts for history that's loaded newest first.

**What it did:** the time grew with the square of the trips, to two minutes for 50,000 shipments. It
also happens if each carton is delivered by its own scan, and the trailer by none: 2,000 trips took
88 s and then 104 s to start, against 5.2 s and 0.6 s with the pallets unloaded.

### For the owner to decide

These follow README.md or NOTES.md, but could hurt a user.

1. **Giving the input again can accept a booking that was refused.** Book C1 in S1, deliver it, book
   it by mistake in another customer's S2 (refused), and empty S1. Give the same four lines again, as
   README.md advises after a stop, and the other customer is told that S2 is delivered, and where.
2. **Damage to a pallet just after its delivery is told to nobody.** A `damage` of the pallet 36 s
   after its `deliver` gave no message and no log line.
3. **A `load` and then an `unload` with the same time leave the carton inside.** It was then called
   delivered with the trailer. A scanner that counts in minutes could do this.
4. **A carton that's scanned somewhere else still rides its trailer.** T1 left Reno, C1 then had its
   own `arrive` at Reno with no `unload`, and T1's delivery called C1 delivered. Nobody was warned.
5. **One piece delivered and the other never seen gives no alert,** if neither has a movement.
6. **With locations off, an arrival that was sent earlier is still withdrawn,** though the ticket says
   that corrections leave arrivals out. This is NOTES.md's open question.
7. **A journal that's cut at the end of a line opens with no warning.** A void of a delivery from the
   lost part then sent no correction.
8. **Some other file named `journal` in DATA is emptied.** Two lines of plain text were logged as not
   fully saved and cut to 0 bytes, and the worker exited with 0.

### What else was tried, with no bug found

- 2,000 random histories against a new model, each over five starts, with many ties, voids, revisions,
  queues of 1 to 99, and locations turned off and on. The model takes only the scanned unit out at a
  delivery, as the program does.
- Times from year -1 to 12025, leap seconds, odd and invalid text, CRLF, repeated keys, a 256 MB line,
  extreme revisions, wrong configs, and the program's output as its input.
- Servers that hang, redirect, drop the connection, ask for a pause or send a slow or huge body. Neither
  1,200 hung customers nor a blocked stdout held up another customer.
- 40 starts that were killed or signaled at random, with 2,100 damage reports to post. None was lost.
- A journal replaced, deleted or emptied while in use, a second worker, a linked DATA and a full output.
- 5,000 idle customers beside a busy one (2 s for 5,000 messages), and a shipment of 20,000 cartons
  that are delivered singly (14 s).

## 2027-01-08, of c5c39d4

This review looked where the one above didn't, and found two more bugs. The code hasn't changed, so
the numbers carry on from it. Each case was run on the release build, with every `send_to` as
`stdout` unless it's about a server.

### Bug 3: a stop while the output's reader is behind costs that reader a delivery

Book S1 to S30 for acme, each with 200 cartons whose labels have 18 digits. `load` every carton into
`trailer:T`, and `deliver` the trailer. Stop and restart the worker while its reader is busy:

```sh
{ timeout -s TERM 1 freight config.json data < in; freight config.json data < in; } |
  { sleep 5; cat; } > out
```

**Right answer:** a `delivered` line that can be read for each of the 30 shipments, perhaps with a
repeat. README.md says that you can stop it with Ctrl-C or SIGTERM and the next run carries on, and
NOTES.md's rules 3 and 7 say that no delivery is lost.

**What it did:** only 29 lines were JSON. The first run printed 4,096 bytes of S11's message, and
ended with nothing logged. The second printed its repeat on that same line, and exited with 0:

```
…00000000002139","car{"type":"delivered","to":{"customer":"acme"},"id":11,"shipment":"S11","scan…
```

So a reader that takes a message from each line never gets S11's delivery, and giving the input a
third time printed nothing. It happened in all three tries, one of them with SIGINT. Long damage
messages were torn in the same way, by SIGTERM and by SIGKILL. Messages under 4 KB weren't.

### Bug 4: minutes of work if a few cartons miss their delivery scan, even with locations off

There are 49 customers, all with `"locations": false` and the default queue, who take the bookings in
turn. One trailer makes N trips, given oldest first with nothing late. Each trip has 25 new one-carton
shipments: `book`, and `load` the carton into the trailer. Then the trailer has five pairs of `depart`
and `arrive`, and each carton has its own `deliver`. But every 100th carton's `deliver` is left out.

| Trips | Lines | First run | Next start, with no input | The same two, with no scan left out |
|-|-|-|-|-|
| 1,000 | 84,750 | 5.5 s | 0.9 s | 0.4 s and 0.3 s |
| 2,000 | 169,500 | 65 s | 4.2 s | 0.8 s and 0.6 s |
| 3,000 | 254,250 | 218 s | 11 s | 1.4 s and 0.8 s |

**Right answer:** seconds. Those cartons do count as still aboard, but nobody is sent anything about
them, and the next start works out the same journeys in 11 s.

**What it did:** the time grew with about the cube of the trips. Unlike bug 2, there are no pallets,
and it's mainly the first run that's slow. A full queue hides it: with one customer, 2,000 trips and
every 500th scan left out, it took 7 s with a `queue_size` of 100, and 15 s with 10,000,000.

### For the owner to decide

These don't plainly break README.md or NOTES.md, but could hurt a user.

9. **One `load` from a scanner whose clock is far behind gives a false delivery.** A new carton's
   `load` into T1 was dated 2000, so it was called delivered by T1's trip of the week before. Its
   rightly dated `load` and real `deliver` then sent nothing, and nothing was logged. Only dates in
   the future are refused.
10. **A piece that's moved to another trailer on the road gives no alert.** A and B left Reno on T1, B
    was loaded into T2 with no `arrive` before it, and T1 was delivered at Elko. The customer got
    `partly_delivered`, and the dispatchers got nothing.
11. **Of two `load`s with the same time, the labels decide.** A carton was loaded into T2 and then T1
    with one time. It missed T1's departure, and was called delivered with T2. Likewise, a `depart`
    and the next `arrive` with one time are taken in reverse.
12. **If nobody reads standard error, the messages stop too.** After 3,000 refused lines with the log's
    pipe unread, the good lines behind them had sent nothing after 3 s.
13. **A URL that can never be posted to is accepted.** With `/a/../b` as its path, the worker starts,
    logs that each try is invalid, and keeps trying. But a URL with `user:password@` is refused with
    "must be stdout, or an http or https URL", which doesn't say what's wrong with it.
14. **A customer who has left the config keeps their cartons.** Emptying their booking is refused, and
    so is booking its carton for anyone else.

### What else was tried, with no bug found

- https: 3,000 posts to a trusted server. Nothing was sent to an untrusted one, or under a wrong name.
- URLs with queries, escapes and trailing slashes. Replies with 100 and 103 first, HTTP/1.0 and odd
  headers. 1,100 hung customers, on http and on https, under a soft limit of 1,024 open files.
- Upgrades: 1,500 random histories against a new model, each taking one DATA through the builds of
  831fe0e, 872e464 and fdba655, and then three starts of this one. Customers left the config and came
  back, and at the end all the input was given again, shuffled. The model shares bug 1's rule.
- A journal that hits a file size limit at several points, and one with a line of over 1 GiB.
- Closed standard streams, a folder as input, input that comes a byte at a time, `nohup`, and 100,000
  refused lines, which were all logged.
- Times with offsets or no zone, dates that don't exist, and settings that are null or huge.
- All the bookings, all the loads or all the movements given last (14 to 30 s for 50,000 to 100,000
  shipments), and a shipment of 5,000 cartons that's carried by four trailers in turn (8 s).
