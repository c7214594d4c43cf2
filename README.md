# Nested freight status

A freight carrier scans cartons onto pallets and pallets onto trailers, but after that only the
trailer reports where it is. This program is a worker that turns those scans into status messages
for the customer of each shipment inside. It keeps a history of what was inside what, so it can send
a correction when a scan turns up late or a mistake is taken back. It also tells the carrier's
dispatchers when a shipment's pieces have become separated.

## Try it

Build the worker at the top of the project. That takes a few minutes the first time.

```sh
stet release -o out/freight
```

Then give it a config and some input. This input books a shipment of two cartons, and the second
carton's loading scan comes late.

```sh
cat > config.json <<'END'
{
  "dispatchers": {"send_to": "stdout"},
  "customers": {"acme": {"send_to": "stdout", "queue_size": 50, "interval_ms": 500}}
}
END
out/freight config.json data <<'END'
{"type":"book","shipment":"S1","customer":"acme","pieces":["carton:C1","carton:C2"]}
{"type":"load","at":"2025-01-06T08:00:00Z","unit":"carton:C1","into":"pallet:P1"}
{"type":"load","at":"2025-01-06T08:30:00Z","unit":"pallet:P1","into":"trailer:T1"}
{"type":"depart","at":"2025-01-06T09:00:00Z","unit":"trailer:T1","place":"Reno"}
{"type":"load","at":"2025-01-06T08:01:00Z","unit":"carton:C2","into":"pallet:P1"}
{"type":"deliver","at":"2025-01-06T14:00:00Z","unit":"pallet:P1","place":"Elko"}
END
```

The worker prints five messages. Acme hears that C1 left Reno, then gets a correction that C2 did
too, and then hears that S1 is delivered. The dispatchers hear that S1 is separated, and then that
it's reunited. This is acme's first message:

```json
{"type":"location","to":{"customer":"acme"},"id":1,"shipment":"S1","scan":{"type":"depart","at":"2025-01-06T09:00:00.000Z","unit":"trailer:T1","place":"Reno"},"pieces":["carton:C1"]}
```

If you give it the same input again, it prints nothing, since it remembers those lines in `data`.

## Running it

The command is `freight CONFIG DATA`. It reads standard input until that ends, and exits once every
message is sent. It reads scans, saves them and sends to every customer at the same time.

The history and the queues are kept in the folder DATA, so you can stop the worker with Ctrl-C or
SIGTERM, and the next run carries on. A line that it has taken before is ignored. So after a stop or
a crash, give it the recent input again, in case some of it hadn't been read and saved.

It exits with 0 if all went well, and with 1 if it refused some lines, in which case it logs each of
them and uses the rest. It exits with 2 for a wrong command line or config, and with 3 if it
couldn't use DATA, its input or its output.

Read [Limits](#limits) before you rely on it. NOTES.md has the finer rules.

### The config

The config has these settings for the dispatchers and for each customer.

| Setting | Default | Meaning |
|-|-|-|
| `send_to` | | This is an http or https URL to POST each message to, or `stdout` to print it. |
| `queue_size` | 100 | This many messages may be queued. Past that, shipments wait their turn, and skip the locations that they've gone beyond meanwhile. |
| `interval_ms` | 0 | The worker pauses for this long after each message. |
| `locations` | `true` | A customer turns locations off with `false`. The dispatchers don't have this setting. |

With locations off, a customer gets no `location` messages, and their corrections add no arrivals or
departures. A correction that's left with nothing to say isn't sent, and what isn't sent takes no
number, no room in the queue and no pause. Deliveries and damage are told as usual.

The setting is read at each start, and messages that are already queued are still sent. A location
that was sent earlier is still withdrawn if it turns out to be wrong. When locations are turned on
again, the customer catches up at that start, as after a backlog. They get the movements that came
to light late, and the latest location of each piece that isn't delivered.

### The input

The input has one JSON object on each line. A `book` line lists a shipment's cartons, as in the
example, and a `void` line takes a scan back. Any other line is a scan. It has the time `at` which
it happened, and a `unit`, which is `carton:LABEL`, `pallet:LABEL` or `trailer:LABEL`. Lines may
come in any order, except that a carton has to be dropped from one shipment before it's booked in
another.

| `type` | Other fields | Meaning |
|-|-|-|
| `load` | `into` | The unit was taken from wherever it was, and put in a larger one. |
| `unload` | | The unit was taken out of whatever held it. |
| `depart`, `arrive`, `deliver` | `place` | This happened to the unit and all that was inside it. |
| `damage` | `note`, optionally | The unit and all that was inside it were damaged. |

A trailer's delivery takes out everything that's in it then, however late that scan comes, unless
it's voided. A pallet is only back in if it's loaded again.

### Taking back a scan

To take back a scan, void it. Copy the scan from the input or from a message:

```json
{"type":"void","scan":{"type":"deliver","at":"2025-01-06T14:00:00Z","unit":"pallet:P1","place":"Elko"}}
```

That scan then counts as never given, for every carton, and everyone hears of the result as after a
late scan. A void that matches no scan yet is logged with its line number and kept, which isn't a
refusal. A void is final, and its scan is ignored whenever it comes. So to mend a wrong void, give
the scan again with a slightly different time.

### Revising a booking

To revise a booking, give it again with a higher `revision`. That's a whole number from 1, and is 1
if it's left out. Numbers may be skipped, and any may come first.

```json
{"type":"book","shipment":"S1","customer":"acme","pieces":["carton:C1"],"revision":2}
```

- A higher revision replaces the pieces, and a lower one is ignored. An equal one is ignored if it
  has the same pieces, and is otherwise refused.
- An added carton catches up as in a late booking. For a dropped one, a correction withdraws all
  that the customer was told of it in this shipment. It keeps its scans, and is free at once for any
  other.
- From revision 2, `pieces` may be empty, which cancels the shipment. It's then neither delivered
  nor separated. The customer can't be changed, so empty a booking for the wrong one, and book its
  cartons under a new name.

A booking that's refused because a carton is in another shipment is never accepted later, even after
a restart, since a repeat of the line can't be told from a new try. That covers the same shipment,
customer, revision and pieces, in any order. It's refused again, or ignored if that customer's
shipment has a higher revision. So once the carton is free, book it with a higher `revision`.

### The messages

Each message has a `type`, who it's `to`, an `id` that counts up for that recipient, and the
`shipment`. A POST is tried until it gets a 2xx.

| `type` | What else it has |
|-|-|
| `location`, `damage` | It has the `scan`, and the `pieces` that the scan applies to. |
| `partly_delivered`, `delivered` | It has the same two fields. A `delivered` has the pieces that complete the shipment. |
| `correction` | It has two lists of scans with their pieces: those `withdrawn`, and the movements `added`. Its `is_delivered` is true if there are pieces, and each one's delivery has been told and not withdrawn. |
| `separated`, `reunited` | These alerts go to the dispatchers. They list where the pieces were `last_seen`, and those `never_seen`. |

If you write a program that receives messages, it should do these three things.

- **Read `is_delivered` in every correction,** since a shipment can be completed with no `delivered`
  message. If a revision drops the only cartons that weren't delivered, the customer gets a
  correction whose `is_delivered` is true, even with both lists empty. One that adds a carton can
  make it false again. A shipment that has never been revised never gets a correction with both
  lists empty. A revised shipment's cartons may be listed in any order.
- **Drop repeats,** since a message may arrive more than once. Go by the `Idempotency-Key` header,
  or by the message's whole text. Never go by `id` alone, since a new message can have an old
  number. The key is the percent-encoded recipient, the `id` and the SHA-256 of the exact body, as
  64 lowercase hex digits, joined by hyphens, as in `customer%3Aacme-1-94db…48a7` or
  `dispatchers-1-1c2a…5da5`.
- **Skip any printed line that isn't whole JSON.** However a run ends, the runs on one DATA together
  print each message whole, on a line of its own, at least once. But a run that's cut short may
  leave an empty line, or a cut-off piece of a message alone on its line. Until then, nothing but
  messages is printed.

## Limits

### Scans that can mislead

- Delivering cartons singly leaves their pallet aboard, so a carton that's put on it later rides
  that trailer. Unload the pallet, or load it elsewhere, if it has left.
- A carton that has its own scan somewhere else, such as an `arrive`, still rides its trailer unless
  it's unloaded. The trailer's delivery then calls it delivered, and nobody is warned.
- A `load` and an `unload` with the same time leave the carton inside, even if the `unload` came
  second. A scanner that only counts minutes could cause this.
- If two `load`s of a unit have the same time, the labels decide which of them counts as the later.
  Likewise, a `depart` and the next `arrive` are taken in reverse if they have the same time.
- Only dates in the future are refused. So one `load` from a scanner whose clock is far behind can
  have a carton called delivered by its trailer's earlier trip. Nothing is logged, and the real
  delivery isn't told unless that `load` is voided.
- Damage to a pallet after its delivery is told to nobody and isn't logged, even if it's seconds
  later. Only a scan of the carton itself reports damage to a delivered carton.

### What dispatchers don't hear

- There's no alert when one piece is delivered and another was never seen, if neither has a
  movement.
- There's no alert when a piece is moved to another trailer on the road, with no `arrive` before it,
  even once the first trailer is delivered. The customer then gets `partly_delivered`.
- An alert's lists only show how things looked when it was written. Dispatchers get no fresh alert
  while `separated` or `reunited` is still right, even if a piece has moved on, a scan in the lists
  has been voided or a carton has been dropped.

### Bookings, the config and the log

- A customer who has left the config keeps their cartons. Emptying their booking is refused, and so
  is booking one of its cartons for anyone else.
- Only a refusal for another shipment's carton is remembered, and not if it was made by a version
  from before that rule. So any other refused line can be accepted when it's given again.
- A URL that can never be posted to, such as one whose path is `/a/../b`, is accepted. The worker
  then logs that each try is invalid, and keeps trying. A URL with `user:password@` is refused, but
  the message only says that it must be stdout, or an http or https URL.
- If nobody reads standard error, the messages stop too, once the log has filled its pipe.

### The data folder

- Saved history is lost with a new DATA folder, or if the last line of the journal in DATA is
  damaged. News may then be told again under another number, and what was told from the lost part
  can't be corrected.
- A journal that has been cut at the end of a line opens with no warning, though the rest of its
  history is lost in the same way.
- Some other file named `journal` in DATA is emptied. The worker logs that its bytes weren't fully
  saved, and carries on.
- Once this version has started on a data folder, the versions from before a trailer's delivery
  emptied the trailer call that folder's journal damaged. So you can't go back to one of those. This
  version does open their folders, and its first start corrects anyone whom they told something
  wrong.

### Speed

- Old history should be loaded oldest first. Until its own trip's scans have all come, a carton can
  seem to ride every later trip of its pallet or trailer. The worker traces those trips and then
  takes them back, and does so again at each start, which replays the scans in the order they came.
  With cartons delivered singly, 200 trips of one trailer with 250 cartons each took 34 s newest
  first, and 6 s oldest first. The next start took 21 s against 0.5 s.
- A carton whose delivery is never scanned stays aboard, and each later scan of its trailer is
  traced for it. With 500 such cartons over 2,000 trips, a run or a start took 4 to 8 s. That grows
  with the cartons times the trips, so deliver or unload them when you find them.

## What's proved and what's only tested

`stet prove --thorough` checks the proofs, and `stet test --thorough --scripts` runs the tests.

### What's proved

These rules are proved for any scans, voids and bookings, in any order. src/journeys.stet defines a
carton's journey from the set of scans, and src/guarantees.stet has what the claims add up to.

- A carton's journey has the movements, damage and delivery of just what it was inside at the time,
  up to its first delivery, and then only its own damage. Each booked piece has exactly that journey
  after every scan or void, however late. "Inside" lasts from a unit's `load` until the next `load`,
  `unload` or `deliver` that names that same unit, or the next `deliver` of what it was loaded into.
- After a trailer's delivery, a carton inherits nothing from that trailer unless the carton or its
  pallet has been loaded into it since.
- A well-formed scan is only refused if it's over an hour ahead, and hasn't been voided.
- A void takes away just its own scan, which never counts again.
- A shipment has just the pieces of the highest revision that was accepted, and never goes back to a
  lower one. No carton is in two shipments, and a dropped one is free. A well-formed booking is
  refused for just the reasons here and in NOTES.md, and then changes no shipment.
- Once a booking is refused for another shipment's carton, it never changes a shipment in that run,
  in whatever order its pieces are given. No other refusal is remembered.
- When a customer's message is written, it's true of the scans so far, and only names that
  shipment's cartons, except to withdraw what was told of a dropped one. It only calls the shipment
  delivered if it has pieces, and every one is.
- A correction is written before its shipment's other updates. It withdraws all that earlier
  messages said and that's now disproved or about a dropped carton. With locations on, it also adds
  every movement that a late scan revealed.
- A shipment that has never been revised never gets a correction with both lists empty, whatever the
  number of its first booking. A revised one only does if that changes `is_delivered`.
- No message that's written while a customer has locations off tells them that a carton arrived or
  departed. It can only withdraw that.
- A shipment's news only waits to be queued while the recipient's queue is full. Its updates are
  queued for the customer who booked it, and its alerts for the dispatchers.
- Once the queue of a customer in the config is empty, all that they were told and that wasn't
  withdrawn is true, and none of it rests on a voided scan or a dropped carton. They have missed no
  delivery or damage of the current pieces. With locations on, they have only missed a movement if
  that piece has since moved again or been delivered. The shipment is called delivered exactly if it
  has pieces, and every one is.
- Once the dispatchers' queue is empty, their last alert says whether the shipment is separated, as
  NOTES.md defines that. Pieces that stand in two places are never called together, nor apart if
  they all stand in one.
- A new message is only put in a queue that has room. Messages are numbered and offered in order,
  and one only leaves its queue after it was printed or got a 2xx from that recipient's URL.
- Every POST has a key that ends with the SHA-256 of its exact body, whatever DATA holds. So two
  different texts could only share a key by having the same SHA-256.
- A config is only accepted if every `send_to` that's read from it is `stdout`, or has the scheme
  http or https.

### What's only tested

- That the worker never panics or loops forever, and that it sends every message before it exits,
  is only tested.
- The rules about corrections and empty queues are proved for a run that starts with an empty DATA.
  That a restart brings back the scans, voids, bookings, refusals and what everyone was told is only
  tested, and so is putting right what an older version said. That a saved message has the right
  recipient and number is checked as it's read back. That a refusal is saved before it's logged is
  only tested.
- That each recipient gets the `send_to`, `queue_size` and `locations` that the config gives them is
  only tested.
- That a customer catches up when locations are turned on again is only tested. So is that one
  customer's choice changes nothing that others are told.
- Nothing about speed is proved. It's tested that a scan or a void only retraces the cartons near
  its own time, however late it comes. A late `deliver` of a trailer visits the later cartons too,
  up to that trailer's next one. It's also tested that a new scan skips empty pallets, and costs no
  more for the length of a carton's journey.
- Scans are proved to be taken in order of time. The order among those with the same time is only
  tested.
- That a crash loses no message is only partly proved. The worker waits for a save before it sends
  each message, and a save only counts once it's synced to the disk. That those saves hold every
  change so far is only tested.
- That each printed message gets a line of its own after a stop or a crash is only tested.
- That a key begins with the recipient and the number, and that a repeat has the same key and text,
  is only tested.
- That good URLs are accepted, and that a refused config stops the worker, is only tested.
- Reading the input and the config, writing a message as JSON, pacing, retries, the turns that
  shipments take, and that no customer holds up another are only tested.

The tests compare the journeys, and what each recipient comes to believe, with a simple model, over
thousands of shuffled histories with voids, revisions, backlogs, restarts and locations turned off
and on. Pacing, retries and recovery from kills, power cuts, failing disks and lost history are
tested on a simulated machine. Scripts run the built program on 100,000 shipments, time it with
pallets and cartons left aboard, and kill it while it posts to a real server or prints to a full
pipe.

## Finding your way in the code

Each file in src/ begins with what it's for. A line of input passes through them in this order.

1. intake.stet reads the line, and desk.stet hands it to the tracker, which the worker's tasks
   share.
2. tracker.stet accepts or refuses it, and turns it into changes, which journal.stet saves.
3. history.stet works out what was inside what, and ledger.stet has each affected piece retraced.
4. pieces.stet and shipments.stet set the journeys against what has been told, to find the news.
5. outbox.stet queues that news for each recipient, and sending.stet prints or posts it.

A module's tests are beside it. Those of the whole worker are in src/end_to_end/, and the scripts
that run the built program are in test/.
