# Notes

## Open questions
SPEC.md leaves these open. Each has the answer that the program gives today.

- **What happens when a queue is full and a message may not be skipped?** The shipment waits in
  line, and its messages are written when there's room. So scans are never held up by a slow
  customer. Two repairs made during that wait go out as one correction, and a delivery or a damage
  report that a late scan disproves during that wait is never sent.
- **What does "separated" mean?** The pieces neither last arrived at the same place nor left on the
  same departure, or they were delivered to different places. Dispatchers hear about how things
  stand, so a separation that's over before its alert is written isn't reported.
- **Can a scan or a booking be taken back, or a delivered carton be returned?** No. A late scan adds
  to the history, and nothing is removed from it.
- **How long is the history kept?** For good, so memory and the time to start grow with it.
- **What if a customer keeps refusing a message?** It's tried until it's accepted, even after a 4xx,
  and that customer's later messages wait behind it.

## Rules that must always hold
1. My carton is only said to have made the movements that a pallet or a trailer made while it was
   inside, whatever order the scans came in.
2. My shipment is called delivered only when every one of its pieces is.
3. However far behind I am, I get every delivery, damage report and correction, and the latest
   location of each piece.
4. If I was told something that a late scan disproves, I'm told that it was wrong.
5. My queue stays within its size and my messages keep to my pace. No other customer holds them up
   or gets them.
6. Dispatchers are told when a shipment's pieces are apart, and when they're together again.
7. A crash loses none of my messages. If I get one twice, it has the same number and the same text.

## Other rules
