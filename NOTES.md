# Notes

## Rules that must always hold
1. My carton is only said to have made the movements that a pallet or a trailer made while it was
   inside, whatever order the scans came in.
2. My shipment is called delivered only when it has pieces, and every one of its current pieces is.
3. However far behind I am, I get every delivery, damage report and correction, and the latest
   location of each piece. But while my queue is full, repairs may be merged into one correction,
   and a report isn't sent if it's disproved, or its carton is dropped, before it's written. With
   locations off, I give up the locations and the movements that corrections add, and nothing else.
4. If I was told something that a late scan disproves, I'm told that it was wrong.
5. My queue stays within its size and my messages keep to my pace. No other customer holds them up
   or gets them.
6. Dispatchers are told when a shipment's pieces are apart, and when they're together again.
7. A crash loses none of my messages. One that's sent again, on a retry or after a crash, has the
   same number, the same key and the same text.
8. If I drop repeats as README.md says, I never drop a message whose text is new to me, whatever
   happened to the carrier's data folder.
9. The worker only starts if every `send_to` is `stdout`, or an http or https URL.
10. Once my messages are all sent, nothing that they leave standing rests on a voided scan or a
    dropped carton, however far behind I was.
11. What has been taken back stays taken back, after a restart, and when old lines are given again in
    any order.
12. With locations off, I still get every delivery and damage report, however far behind I am.
13. My choice about locations changes nothing that another customer or the dispatchers are told.
14. If my shipment has never been revised, it never gets a correction with both lists empty.
15. My carton never inherits anything from a trailer through a pallet that the trailer had already
    delivered, unless that pallet was loaded into it again.
16. Giving old lines again never lets in a booking that was refused for another shipment's carton.
17. If I read the printed messages line by line, no stop or crash costs me one.

Rules 3, 4, 6, 7, 10, 11, 12, 16 and 17 rest on the saved history. README.md gives the limit once
some of it is lost.

## Other rules
- When a queue is full, a shipment waits in line, and its messages are written when there's room. So
  scans are never held up by a slow customer.
- A shipment is separated if two pieces stand in different places, by their latest arrival or
  delivery, or if one is on the road or was never seen, and their last movements differ. So if a van
  doesn't scan its departure, a shipment is separated while its cartons are delivered one by one.
  Dispatchers hear about how things stand, so a separation that's over before its alert is written
  isn't reported.
- Dispatchers get no fresh alert while "separated" or "reunited" is still right, even if their last
  one lists a scan that's since been voided, or a carton that's since been dropped.
- With locations off, a wrong location that was sent earlier is listed under `withdrawn`, and nothing
  is `added` in its place.
- With locations off, a correction with both lists empty is still sent if it changes `is_delivered`.
- When locations are turned on again, the catching up covers all of that customer's shipments, even
  those delivered long ago, which get a correction if a movement of theirs came to light late.
- A void matches the scan with the same type, instant, unit and other fields, however the time is
  written. A missing `note` is an empty one. A repeated void isn't logged, even if its scan still
  hasn't come.
- A void or a revision that changes nothing for a recipient sends them nothing. So if a carton is
  dropped and added back before there's room for the correction, what's still true isn't withdrawn.
- If a separated shipment is emptied, the dispatchers get `reunited` with both lists empty.
- A refusal for another shipment's carton is saved before it's logged. If that booking is given again
  once the shipment has a higher revision for another customer, it's refused for naming the wrong one.
- The history is kept for good, with its voids, revisions and remembered refusals, so memory and the
  time to start grow with it.
- A refused message is tried until it's accepted, even after a 4xx, and is never set aside. That
  recipient's later messages wait behind it, and the worker doesn't exit until they're sent.
- Times count to the microsecond. Scans with the same time are taken in this order: arrive, damage,
  unload, load, deliver, depart, and then by their names.
- A scan that's dated more than an hour ahead of the worker's clock is refused, since it would hide
  every real location after it. A void, or a scan that's been voided, is never refused for its date.
- A line or a config with an unknown field is refused. Labels and places are compared exactly.
- A delivery takes the unit out of whatever held it. A carton's first delivery is final unless it's
  voided, and after it only damage scans of the carton itself are reported. So a delivered carton
  can't be returned.
- If a saved message is wrong by today's rules, the next start corrects it, and adds the movements
  that a false delivery hid. A movement that an older version skipped may be added too, if its pallet
  was loaded again by a late scan.
- A booking is refused if it names another customer than the shipment's, whatever its revision, or if
  it has the current revision and other pieces. A first booking or a higher revision is refused if
  its customer isn't in the config, or one of its cartons is now in another shipment. A dropped
  carton keeps its scans, so its label can't be reused for another carton.
- A movement goes out in a correction if a late scan, a void, a late booking or a revision reveals
  it, or if it comes in after a later location. A delivery or damage that's revealed gets its own
  message after that.
- A message that's already queued is sent even if a late scan, a void or a revision makes it wrong,
  and its correction follows.
- Delivering a piece doesn't separate it from those that are on the road with it, until they move
  on. Nor does it if no piece has any movement at all.
- Dispatchers get one alert for a separation, however the pieces split up further, and their queue
  has a size and a pace too.
- Shipments that wait for room take turns, one message each.
- A failed POST is tried again after 1 s, doubling up to 5 minutes, or after the recipient's interval
  or its Retry-After (up to a day) if that's longer. Each try has 10 s, and follows no redirect.
- The pace carries over a restart, from the last message that's known to have been accepted. So a
  message that was being sent at the time may be repeated at once.
- A message that was queued by a version whose keys had no SHA-256 is posted with today's key. So if
  that version was stopped while sending it, only its text shows that it's a repeat.
- After a start that finds a message still queued, for anyone, the next message to be printed follows
  a newline, even if that's in a later run. So every run prints one while a customer who has left the
  config has a queue. The worker can't see whether a line was really cut off.
- If `queue_size` is lowered, the messages that are already queued stay, and the queue drains to it.
- A customer who is taken out of the config keeps their news until they're put back. Each start logs
  who is waiting like that. They have no `locations` setting then, so untold locations count as news.
- Only one worker may use a data folder. A last line of the journal that's torn or damaged is logged
  and dropped, and damage anywhere else stops the worker from starting. But damage that leaves the
  beginning of no later line can't be told from a torn line, so all that follows it is dropped. The
  numbers of the messages that are dropped are used again, even if they had been sent.
