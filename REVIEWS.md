# Reviews

## 2027-01-08, of cd921f0

Two bugs were found. Each case below was run on the built program, with every `send_to` as `stdout`.

### Bug 1: a shipment is called delivered by a trailer that it was never in

A pallet is delivered by its trailer's scan, and is then used again.

```json
{"type":"book","shipment":"S1","customer":"acme","pieces":["carton:C1"]}
{"type":"load","at":"2025-01-06T01:00:00Z","unit":"carton:C1","into":"pallet:P1"}
{"type":"load","at":"2025-01-06T02:00:00Z","unit":"pallet:P1","into":"trailer:T1"}
{"type":"deliver","at":"2025-01-06T03:00:00Z","unit":"trailer:T1","place":"Elko"}
{"type":"book","shipment":"S2","customer":"acme","pieces":["carton:C2"]}
{"type":"load","at":"2025-01-06T04:00:00Z","unit":"carton:C2","into":"pallet:P1"}
{"type":"depart","at":"2025-01-06T05:00:00Z","unit":"trailer:T1","place":"Reno"}
{"type":"deliver","at":"2025-01-06T06:00:00Z","unit":"trailer:T1","place":"Wells"}
{"type":"load","at":"2025-01-06T07:00:00Z","unit":"pallet:P1","into":"trailer:T2"}
{"type":"depart","at":"2025-01-06T08:00:00Z","unit":"trailer:T2","place":"Elko"}
{"type":"deliver","at":"2025-01-06T09:00:00Z","unit":"carton:C2","place":"Ely"}
```

**Right answer:** S2 leaves Elko on T2, and is delivered at Ely. README.md says that a delivery
happens to "the unit and all that was inside it", so P1 was delivered at Elko, and NOTES.md says that
a delivery takes a unit out of whatever held it. SPEC.md lets a carton inherit only the movements made
while it was inside. The program gives this answer if line 4 names `pallet:P1`.

**What it did:** it said that S2 left Reno on T1 and was `delivered` at Wells. The real departure and
the real delivery were never told, no correction came, nothing was logged, and it exited with 0.

NOTES.md's sentence could be read as covering only the unit that's scanned. But nothing tells a user
to scan pallets off a delivered trailer, and the project's own large trips never do.

### Bug 2: minutes of work, at every start, if pallets aren't scanned off their trailer

One trailer makes N trips, given oldest first with nothing late. Each trip has 25 new pallets, each
with a new one-carton shipment: `book`, `load` the carton and `load` the pallet. Then the trailer has
five pairs of `depart` and `arrive`, and a `deliver`.

| Trips | Lines | First run | Next start, with no input | The same two, with each pallet unloaded after the delivery |
|-|-|-|-|-|
| 500 | 43,000 | 5.7 s | 5.0 s | 1.2 s and 0.2 s |
| 1,000 | 86,000 | 28 s | 21 s | 2.5 s and 0.4 s |
| 2,000 | 172,000 | 113 to 137 s | 119 to 141 s | 5.3 s and 0.8 s |

**Right answer:** seconds, as in the last column, since all of the earlier trips' freight is
delivered. README.md only warns of slow starts for history that's loaded newest first.

**What it did:** the time grew with the square of the trips, to two minutes for 50,000 shipments. It
also happens if each carton is delivered by its own scan, and the trailer by none: 2,000 trips took
88 s and then 104 s to start, against 5.2 s and 0.6 s with the pallets unloaded.

### For the owner to decide

These follow README.md or NOTES.md, but could hurt a user.

1. **Giving the input again can accept a booking that was refused.** Book C1 in S1, deliver it, book
   it by mistake in another customer's S2 (refused), and empty S1. Give the same four lines again, as
   README.md advises after a stop, and the other customer is told that S2 is delivered, and where.
2. **Damage to a pallet just after its delivery is told to nobody.** A `damage` of the pallet 36 s
   after its `deliver` gave no message and no log line.
3. **A `load` and then an `unload` with the same time leave the carton inside.** It was then called
   delivered with the trailer. A scanner that counts in minutes could do this.
4. **A carton that's scanned somewhere else still rides its trailer.** T1 left Reno, C1 then had its
   own `arrive` at Reno with no `unload`, and T1's delivery called C1 delivered. Nobody was warned.
5. **One piece delivered and the other never seen gives no alert,** if neither has a movement.
6. **With locations off, an arrival that was sent earlier is still withdrawn,** though the ticket says
   that corrections leave arrivals out. This is NOTES.md's open question.
7. **A journal that's cut at the end of a line opens with no warning.** A void of a delivery from the
   lost part then sent no correction.
8. **Some other file named `journal` in DATA is emptied.** Two lines of plain text were logged as not
   fully saved and cut to 0 bytes, and the worker exited with 0.

### What else was tried, with no bug found

- 2,000 random histories against a new model, each over five starts, with many ties, voids, revisions,
  queues of 1 to 99, and locations turned off and on. The model takes only the scanned unit out at a
  delivery, as the program does.
- Times from year -1 to 12025, leap seconds, odd and invalid text, CRLF, repeated keys, a 256 MB line,
  extreme revisions, wrong configs, and the program's output as its input.
- Servers that hang, redirect, drop the connection, ask for a pause or send a slow or huge body. Neither
  1,200 hung customers nor a blocked stdout held up another customer.
- 40 starts that were killed or signaled at random, with 2,100 damage reports to post. None was lost.
- A journal replaced, deleted or emptied while in use, a second worker, a linked DATA and a full output.
- 5,000 idle customers beside a busy one (2 s for 5,000 messages), and a shipment of 20,000 cartons
  that are delivered singly (14 s).
