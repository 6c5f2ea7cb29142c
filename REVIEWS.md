# Reviews

## 2027-01-06, at bc96330
One bug was found. No robots collided, and no reservation was lost.

### Bug: holding one robot can stop every new trip from being answered
**Input.** The floor is 512 by 512, and `x,y` is open if x is a multiple of 8 or y of 3, as in test/run.stet's shelves. Tags are left out.

1. Send `PARK a 0,0`, `PARK b 0,30`, `PARK p 98,99`, `PARK q 102,99`, `PARK h 60,60`, `TRIP h 61,60:2 62,60` and `TICK 2`, waiting for each reply. Now h is at its station, and p and q shut in 100,99.
2. Send `TRIP a 504,0:10 504,510:10 0,510:10 8,0:10 504,0:10 504,510:10 0,510:10 8,0:10 100,99`, and don't wait.
3. Hold h until its packer is done: every 100 ms, send `DELAY h 1` and the next `TICK`.
4. Five seconds in, send `TRIP b 1,30`, which is one move, far from every other robot.

**Right answer.** a gets `ERR no_path` within seconds, since no delay of h can open its goal, and b gets its trip. Without the delays, those took 0.4 s and 0.02 s. NOTES.md's rule 6 says that each call is answered, and README.md said that every search is answered in the end. NOTES.md lets a delay spoil a search, but b's search has nothing to do with h, or with a.

**What it did.** Neither `TRIP` was answered in the three minutes that the delays went on, while every `DELAY` and `TICK` was. Both answers came 0.35 s after the delays stopped. Nothing tells the controller that it's a's search that holds up b, though `CANCEL a` frees b at once.

It depends on the pace: a's search takes 0.26 s alone, and the stall was seen with a delay every 250 ms, but not with one every 500 ms. It was also seen in two other ways:
- **With a trip that can be made.** Give h a stay of 5000, and end a's call with `61,60:3 0,0` in place of `8,0:10 100,99`, so that a wants the station after h. That's granted in 0.2 s alone. With the delays, a and b both waited until those stopped, 20 s in.
- **With no `DELAY` at all.** Before step 2, book trips of one move for 200 more robots, far from the others, so that one departs at each tick from 3 to 202. In step 3, send only the ticks. Both a and b waited until the last had set off, 20 s in.

### For the owner to decide
README.md or NOTES.md allows each of these, but it could hurt a user. The questions that the ticket on stops settled aren't raised again.

1. **Should several robots be delayed in one call?** This is NOTES.md's open question, and README.md's advice to delay the other trips first doesn't always work. On `...../##.##`, send `PARK a 0,0`, `PARK b 4,0`, `TRIP a 1,0:3 2,1:0 3,0`, `TICK 1`, `TRIP b 0,0` and `TICK 5`. Now a is at its station, every delay from 1 to 10,000 of either robot is refused, and b's trip can't be given back. So a has to drive off, though holding both would be safe. Refusals are common, too: with 36 robots sharing six stations on a 40 by 40 floor, 2,711 of 3,270 random delays of 1 to 5 ticks got `reserved`.
2. **Should a delay move a stop that's still to come into the past?** On `..../##.#`, after `PARK a 0,0`, `PARK b 3,0` and `TRIP b 1,0 4`, `TRIP a 2,0:2 2,1` gives `STOPS 6`. After `TICK 3` and `RELEASE b`, `DELAY a 1` gives `STOPS 7`. After `TICK 4`, `DELAY a 1` gives `STOPS 3`. That's the earliest tick, as the ticket asks, but a controller that starts the station's work when that tick comes never starts it.
3. **Should `no_path` count its 10,000 ticks from when it's answered?** On an open 512 by 512 floor, send `PARK a 1,1`, `PARK b 0,0` and `TRIP b 2,0 10050`. Then send `TRIP a 511,511:0 0,511:0 511,511:0 0,511:0 1,0`, and `TICK 100` while it's searching. The tick's `OK` came first, and then `no_path`, but the same call was granted straight afterward.

### What else was tried
All of it was against the built server, and nothing else was wrong.
- Half a million random calls on about 2,100 small floors, with each reply compared to a separate model's. That covered the soonest arrival, `no_path`, `STOPS`, delayed paths, `STATUS` and the order of refusals.
- 36 or 48 robots asking at once while ticks went by, on floors of 40 to 512 a side, with a check for collisions at every tick. On the smaller floors, delays, cancels and releases were mixed in.
- 247 trips of 9,900 ticks. Ten `STATUS` calls sent together took 1.2 s, a delay of every trip took 13 s in all, and nine searches at once took 1.2 s. Memory peaked at 1.9 GB.
- Tags and names that look like HTTP methods or replies, signed and huge numbers, bad UTF-8, CRLF, the longest line, a line in two parts or cut short, and a delay past the last tick.
- A second client, a silent one, 900 quick reconnections, the idle limit, and a shutdown during a search.

## 2027-01-07, at cac1543
This review looked where the last one didn't: at a full fleet in real time, long runs, restarts and the floor file. It found one bug, of speed. The code hasn't changed since the last review, so that one's bug is still open. Tags are left out below, and times are for four cores.

### Bug: on a busy floor, trips take minutes to be answered while the ticks go by
**Input.** The floor is 512 by 512, and all open. Wait for each reply in steps 1 and 2.

1. For i from 0 to 199, send `PARK ri i,i`. Then for each, with j = 511 - i, send `TRIP ri j,i:5 j,j:5 i,j:5 i,i:5 j,i:5 j,j:5 i,j:5 i,i:5 i,i`. Send `TICK 100`, so that all 200 are under way, each on a ring of its own.
2. For k from 0 to 23, with y = 210 + 4k, send `PARK ak 250,y`, `PARK bk 260,y` and `TRIP bk 262,y 3000`. Send `PARK z 300,300`.
3. Without waiting, send `TRIP ak 254,y:5 250,w:5 254,y:5 250,w:5 254,y:5 250,w:5 254,y:5 250,w:5 261,y` for each k, with w = y + 2. That's an errand of about 100 ticks, whose goal bk is due to cross at tick 3001. Then send `TRIP z 301,300`.
4. Send the next `TICK` every 100 ms.

**Right answer.** All 25 get their trips within seconds. None of these errands goes near the rings, z's is one move, and no robot sets off or is delayed while they're open. Each errand arrives at 3002 whether it departs at 101 or 1900, so the passing ticks take nothing from it. The ticket on stops allowed 10 s for a trip twice around this floor.

**What it did.** Nothing was answered for 48 s, z waited 160 s for its one move, and the last answer came after 180 s. The server used 12 minutes of processor time. Every call got a trip in the end, and each errand arrived at 3002. With time standing still, z waited 30 s, and the last answer came after 36 s.

This isn't the last review's bug: it ends by itself, and needs no delay, departure or `no_path`. NOTES.md says that a late search tries again, but not that it may cost this much. It was also seen in these ways:
- **With one call.** With 240 robots on such rings, one such errand took 4.6 s with time standing still, 18 s at a tick a second, and 32 s at ten ticks a second.
- **With random errands.** 256 robots asked at once, each for eight random stops and a random goal. At ten ticks a second, three were still unanswered after 140 s on the open floor, and the last took 59 s among shelves. With time standing still, those took 83 s and 22 s.

### For the owner to decide
NOTES.md or the ticket allows each of these, but it could hurt a user.

1. **Should a robot do its waiting in a station, when it could wait at home?** On `...../..###`, send `PARK a 0,0`, `PARK b 4,0`, `PARK c 1,1`, `TRIP b 3,0:0 4,0 9000` and `TRIP a 2,0:3 3,0`. a asked for a stay of 3, but it departs at 1 and has the station for 8,999 ticks, until b has crossed its goal. After `TICK 1`, `TRIP c 2,0:3 1,1` gets `STOPS 9002`, and c spends 9,000 ticks in the aisle. `RELEASE b` then frees neither. If a is asked to depart at 8996, it arrives just as soon, at 9002, and c gets `STOPS 4`. So one distant booking can close a station that was meant to be shared, and the tie between a's paths decides it.
2. **Should a delay during one stop put off the next, if that's in the same cell?** On `......`, after `PARK a 0,0`, `TRIP a 2,0:2 2,0:2 5,0` gives `STOPS 3 5`. After `TICK 4`, `DELAY a 3` holds the robot for the first packer, but still gives `STOPS 3 5`. A controller that goes by those ticks starts the second job at 5, though the first now runs until 8.

### What else was tried
All of it was against the built server, and nothing else was wrong. Paths weren't compared with a model again.
- Shifts in real time, with 60 or 256 robots that share 4 to 20 stations and go home. Every answer was a trip. With 256 robots asking at once for six stations on the largest floor, the slowest took 66 s. No `TICK` took much over 0.1 s.
- 150,000 robots in turn were parked, sent on a trip, delayed and removed. Memory stayed at 3 MB.
- 3,000 slow searches were canceled as they ran, and 1,000 ended by hanging up. No thread went on working, and the next trip took 0.01 s.
- A controller took the place of a stranger that was silent, had sent half a line, sent a byte a second, or kept sending after an HTTP request. Its first call was answered each time.
- A search's answer came between the halves of a line, and during 200,000 `TICK`s that were sent together. Sending a million calls without reading any reply blocked the sender, though 200,000 didn't.
- The server was killed, terminated and interrupted during a search, and started again on the same port. It came back empty, as NOTES.md says.
- Floors with CRLF, a byte order mark, a blank last line or bad UTF-8, and ones that were empty, too large, cut short, linked or piped in. Each was read or refused with a reason. One that's cut at the end of a row passes for a smaller floor.
- `PARK a 65535,0` gets `not_floor`, but `PARK a 65536,0` is a bad line. README.md doesn't give that limit.
