# Notes

## Rules that must always hold
They're worded from the side of a customer.

**What I'm told**

1. My carton is only said to have made the movements that a pallet or a trailer made while it was
   inside, whatever order the scans came in. So it inherits nothing from a trailer through a pallet
   that the trailer had already delivered, unless that pallet was loaded into it again.
2. My shipment is called delivered only when it has pieces, and every one of its current pieces is.
3. However far behind I am, I get every delivery, damage report and correction, and the latest
   location of each piece. With locations off, I give up the locations and the movements that
   corrections add, and nothing else. But while my queue is full, repairs may be merged into one
   correction, and a report isn't sent if it's disproved, or its carton is dropped, before it's
   written.
4. Dispatchers are told when my shipment's pieces are apart, and when they're together again.

**Mistakes**

5. If I was told something that a late scan disproves, or that rests on a voided scan or a dropped
   carton, I'm told that it was wrong. Once my messages are all sent, none of that is left standing,
   however far behind I was.
6. What has been taken back stays taken back, and a booking that was refused for another shipment's
   carton is never let in. That holds after a restart, and when old lines are given again in any
   order.
7. If my shipment has never been revised, it never gets a correction with both lists empty.

**Sending**

8. My queue stays within its size and my messages keep to my pace. No other customer holds them up
   or gets them, and my choice about locations changes nothing that anyone else is told.
9. No stop or crash loses one of my messages, even if I read them as printed lines. One that's sent
   again, on a retry or after a crash, has the same number, the same key and the same text.
10. If I drop repeats as README.md says, I never drop a message whose text is new to me, whatever
    happened to the carrier's data folder.
11. The worker only starts if every `send_to` is `stdout`, or an http or https URL.

Rules 3, 4, 5, 6 and 9 rest on the saved history. README.md gives the limit once some of it is lost.

## Other rules

### Scans and voids
- A line or a config with an unknown field is refused. Labels and places are compared exactly.
- Times count to the microsecond. Scans with the same time are taken in this order: arrive, damage,
  unload, load, deliver, depart, and then by their names.
- A scan that's dated more than an hour ahead of the worker's clock is refused, since it would hide
  every real location after it. A void, or a scan that's been voided, is never refused for its date.
- A carton's first delivery is final unless it's voided, so a delivered carton can't be returned.
- A void matches the scan with the same type, instant, unit and other fields, however the time is
  written. A missing `note` is an empty one. A repeated void isn't logged, even if its scan still
  hasn't come.

### Bookings
- A booking is refused if it names another customer than the shipment's, whatever its revision. That
  goes for a remembered refusal too, once the shipment has a higher revision for another customer.
- A first booking or a higher revision is refused if its customer isn't in the config, or one of its
  cartons is now in another shipment. A refusal for such a carton is saved before it's logged.
- A dropped carton keeps its scans, so its label can't be reused for another carton.

### Corrections
- A movement goes out in a correction if a late scan, a void, a late booking or a revision reveals
  it, or if it comes in after a later location. A delivery or damage that's revealed gets its own
  message after that.
- A message that's already queued is sent even if a late scan, a void or a revision makes it wrong,
  and its correction follows.
- A void or a revision that changes nothing for a recipient sends them nothing. So if a carton is
  dropped and added back before there's room for the correction, what's still true isn't withdrawn.
- When locations are turned on again, the catching up covers all of that customer's shipments, even
  those delivered long ago, which get a correction if a movement of theirs came to light late.

### Alerts
- A shipment is separated if two pieces stand in different places, by their latest arrival or
  delivery, or if one is on the road or was never seen, and their last movements differ. So if a van
  doesn't scan its departure, a shipment is separated while its cartons are delivered one by one. But
  delivering a piece doesn't separate it from those that are on the road with it, until they move on.
- Dispatchers get one alert for a separation, however the pieces split up further. They hear about
  how things stand, so a separation that's over before its alert is written isn't reported.
- If a separated shipment is emptied, the dispatchers get `reunited` with both lists empty.

### Queues and sending
- When a queue is full, shipments wait for room and take turns, one message each. A message is only
  written when there's room for it, so scans are never held up by a slow customer.
- If `queue_size` is lowered, the messages that are already queued stay, and the queue drains to it.
- A refused message is tried until it's accepted, even after a 4xx, and is never set aside. That
  recipient's later messages wait behind it, and the worker doesn't exit until they're sent.
- A failed POST is tried again after 1 s, doubling up to 5 minutes, or after the recipient's interval
  or its Retry-After (up to a day) if that's longer. Each try has 10 s, and follows no redirect.
- A customer who is taken out of the config keeps their news until they're put back. Each start logs
  who is waiting like that. They have no `locations` setting then, so untold locations count as news.

### Restarts and the data folder
- The pace carries over a restart, from the last message that's known to have been accepted. So a
  message that was being sent at the time may be repeated at once.
- After a start that finds a message still queued, for anyone, the next message to be printed follows
  a newline, even if that's in a later run. So every run prints one while a customer who has left the
  config has a queue. The worker can't see whether a line was really cut off.
- The history is kept for good, with its voids, revisions and remembered refusals, so memory and the
  time to start grow with it.
- Only one worker may use a data folder. A last line of the journal that's torn or damaged is logged
  and dropped, and damage anywhere else stops the worker from starting. But damage that leaves the
  beginning of no later line can't be told from a torn line, so all that follows it is dropped. The
  numbers of the messages that are dropped are used again, even if they had been sent.

### Folders from older versions
- If a saved message is wrong by today's rules, the next start corrects it, and adds the movements
  that a false delivery hid. A movement that an older version skipped may be added too, if its pallet
  was loaded again by a late scan.
- A message that was queued by a version whose keys had no SHA-256 is posted with today's key. So if
  that version was stopped while sending it, only its text shows that it's a repeat.
