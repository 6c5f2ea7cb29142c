# Reviews

## 2027-01-06, at bc96330
One bug was found. No robots collided, and no reservation was lost.

### Bug: holding one robot can stop every new trip from being answered
**Input.** The floor is 512 by 512, and `x,y` is open if x is a multiple of 8 or y of 3, as in test/run.stet's shelves. Tags are left out.

1. Send `PARK a 0,0`, `PARK b 0,30`, `PARK p 98,99`, `PARK q 102,99`, `PARK h 60,60`, `TRIP h 61,60:2 62,60` and `TICK 2`, waiting for each reply. Now h is at its station, and p and q shut in 100,99.
2. Send `TRIP a 504,0:10 504,510:10 0,510:10 8,0:10 504,0:10 504,510:10 0,510:10 8,0:10 100,99`, and don't wait.
3. Hold h until its packer is done: every 100 ms, send `DELAY h 1` and the next `TICK`.
4. Five seconds in, send `TRIP b 1,30`, which is one move, far from every other robot.

**Right answer.** a gets `ERR no_path` within seconds, since no delay of h can open its goal, and b gets its trip. Without the delays, those took 0.4 s and 0.02 s. NOTES.md's rule 6 says that each call is answered, and README.md said that every search is answered in the end. NOTES.md lets a delay spoil a search, but b's search has nothing to do with h, or with a.

**What it did.** Neither `TRIP` was answered in the three minutes that the delays went on, while every `DELAY` and `TICK` was. Both answers came 0.35 s after the delays stopped. Nothing tells the controller that it's a's search that holds up b, though `CANCEL a` frees b at once.

It depends on the pace: a's search takes 0.26 s alone, and the stall was seen with a delay every 250 ms, but not with one every 500 ms. It was also seen in two other ways:
- **With a trip that can be made.** Give h a stay of 5000, and end a's call with `61,60:3 0,0` in place of `8,0:10 100,99`, so that a wants the station after h. That's granted in 0.2 s alone. With the delays, a and b both waited until those stopped, 20 s in.
- **With no `DELAY` at all.** Before step 2, book trips of one move for 200 more robots, far from the others, so that one departs at each tick from 3 to 202. In step 3, send only the ticks. Both a and b waited until the last had set off, 20 s in.

### For the owner to decide
README.md or NOTES.md allows each of these, but it could hurt a user. The questions that the ticket on stops settled aren't raised again.

1. **Should several robots be delayed in one call?** This is NOTES.md's open question, and README.md's advice to delay the other trips first doesn't always work. On `...../##.##`, send `PARK a 0,0`, `PARK b 4,0`, `TRIP a 1,0:3 2,1:0 3,0`, `TICK 1`, `TRIP b 0,0` and `TICK 5`. Now a is at its station, every delay from 1 to 10,000 of either robot is refused, and b's trip can't be given back. So a has to drive off, though holding both would be safe. Refusals are common, too: with 36 robots sharing six stations on a 40 by 40 floor, 2,711 of 3,270 random delays of 1 to 5 ticks got `reserved`.
2. **Should a delay move a stop that's still to come into the past?** On `..../##.#`, after `PARK a 0,0`, `PARK b 3,0` and `TRIP b 1,0 4`, `TRIP a 2,0:2 2,1` gives `STOPS 6`. After `TICK 3` and `RELEASE b`, `DELAY a 1` gives `STOPS 7`. After `TICK 4`, `DELAY a 1` gives `STOPS 3`. That's the earliest tick, as the ticket asks, but a controller that starts the station's work when that tick comes never starts it.
3. **Should `no_path` count its 10,000 ticks from when it's answered?** On an open 512 by 512 floor, send `PARK a 1,1`, `PARK b 0,0` and `TRIP b 2,0 10050`. Then send `TRIP a 511,511:0 0,511:0 511,511:0 0,511:0 1,0`, and `TICK 100` while it's searching. The tick's `OK` came first, and then `no_path`, but the same call was granted straight afterward.

### What else was tried
All of it was against the built server, and nothing else was wrong.
- Half a million random calls on about 2,100 small floors, with each reply compared to a separate model's. That covered the soonest arrival, `no_path`, `STOPS`, delayed paths, `STATUS` and the order of refusals.
- 36 or 48 robots asking at once while ticks went by, on floors of 40 to 512 a side, with a check for collisions at every tick. On the smaller floors, delays, cancels and releases were mixed in.
- 247 trips of 9,900 ticks. Ten `STATUS` calls sent together took 1.2 s, a delay of every trip took 13 s in all, and nine searches at once took 1.2 s. Memory peaked at 1.9 GB.
- Tags and names that look like HTTP methods or replies, signed and huge numbers, bad UTF-8, CRLF, the longest line, a line in two parts or cut short, and a delay past the last tick.
- A second client, a silent one, 900 quick reconnections, the idle limit, and a shutdown during a search.
