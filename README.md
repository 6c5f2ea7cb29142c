# Warehouse path reservations

A TCP server that plans robots' trips across a warehouse floor, and reserves the cell that each will be in at every tick. Searches run side by side. Each finished plan is checked against whatever was granted in the meantime, and is planned again if it no longer fits.

    stet build
    tmp/main --listen 127.0.0.1:7000 --floor floors/small.txt

The floor is a text file with a line for each row, where `.` is open and `#` is blocked. A cell is written `x,y`, and `0,0` is the top left. In a tick, a robot waits or moves one cell up, down, left or right.

Nothing is saved, and there's no sign-in, so listen only where just the controller can connect.

## The protocol
A call is one line, which begins with a tag of the controller's choice. Its reply has the same tag. Send calls without waiting: a `TRIP` is answered when its search ends, and the rest at once. Here `>` marks what the controller sends:

    > 1 PARK ann 0,2
    < 1 OK
    > 2 PARK bob 4,0
    < 2 OK
    > 3 TRIP ann 5,2
    < 3 TRIP ann 1 0,2 1,2 2,2 3,2 4,2 5,2
    > 4 TRIP bob 4,2
    < 4 TRIP bob 1 4,0 4,1 4,1 4,1 4,1 4,2
    > 5 RELEASE bob
    < 5 OK
    > 6 TICK 1
    < 6 OK
    > 7 RELEASE ann
    < 7 ERR started

| Call | What it does | Reply | Or `ERR` and one of |
|-|-|-|-|
| `PARK robot x,y` | Puts a new robot on the floor | `OK` | `name_taken` `too_many_robots` `not_floor` `reserved` |
| `REMOVE robot` | Takes a parked robot off it | `OK` | `unknown_robot` `busy` |
| `TRIP robot [stop…] x,y [tick]` | Reserves the path that serves the stops and ends at `x,y` soonest, departing no earlier than `tick` | `TRIP robot depart cell…`, and then `STOPS tick…` if it has stops | `unknown_robot` `busy` `too_many_stops` `not_floor` `no_path` `try_again` `canceled` `search_failed` |
| `CANCEL robot` | Ends the robot's search, whose call gets `ERR canceled` | `OK` | `unknown_robot` `no_search` |
| `RELEASE robot` | Gives back a trip that hasn't started | `OK` | `unknown_robot` `no_trip` `started` |
| `DELAY robot n` | Makes the rest of the robot's trip n ticks later | The trip's new `TRIP` line | `unknown_robot` `no_trip` `too_long` `reserved` |
| `TICK n` | Moves time on to tick n. It begins at 0 | `OK` | `past_tick` |
| `STATUS` | Lists the robots by name | `PARKED robot x,y` or its trip's `TRIP` line for each, and then `OK tick` | |

- **A path** has a cell for each tick from `depart` on, so a repeated cell is a wait. The robot then stays in the last cell. A trip has *started* once time reaches `depart`, and until then no other robot may plan through its first cell.
- **Let robots act on a tick only after its `TICK` is answered.** Every trip that departs at that tick is sent before that reply.
- **A robot has one search or one trip at a time,** and is otherwise `busy`. If `CANCEL` gets `no_search` because the trip was just granted, `RELEASE` it.
- **Every `TRIP` is answered,** however long the other calls go on. A search starts over at most **three** times because robots were parked, removed, given back or delayed, or set off. If that happens a fourth time, the answer is `no_path` if its last attempt found none from the soonest departure, though a way may have opened since that attempt began. Otherwise it's `try_again`, which reserves nothing, and the robot may ask again at once. Being spoiled by another search's grant, or being late, doesn't count.
- **There's one connection at a time.** When it ends, or the controller closes just its sending side, its searches are canceled and its trips stay. After reconnecting, ask for `STATUS` before the next `TICK`, since a trip or a delay may have been granted whose reply was lost.
- **The server hangs up** with `* BYE` and a reason: `full` to a second controller, `idle` after a minute without a call (repeating the current `TICK` will do), `bad_line`, or `shutdown`. Make the first call within five seconds, or the next client to connect takes the place, and this one gets `full`.

The limits are a floor of 512 by 512, 256 robots, eight stops and 10,000 ticks for a trip, stays included, 1 to 10,000 ticks for a delay, and 10^15 for a tick or a stay. A tag or a robot's name has up to 32 ASCII letters, digits, `-` and `_`, and a line up to 256 bytes.

On four cores, with ten ticks a second on the open 512 by 512 floor, 256 robots that ask at once for eight random stops and a random goal are all answered in about 4 seconds. With 200 robots under way, 24 short errands that have to wait 3,000 ticks for their goals take under a second.

### Stops
A trip's goal is the robot's for good, but a stop is reserved only while the path is in it. So to share a packing station, make it a stop on the way to somewhere else. Here Ann and Bob each need three ticks at the station at 4,2. Ann has it from tick 3 to 6, and Bob from 7 to 10:

    > 1 PARK ann 2,2
    < 1 OK
    > 2 PARK bob 4,1
    < 2 OK
    > 3 TRIP ann 4,2:3 6,2
    < 3 TRIP ann 1 2,2 3,2 4,2 4,2 4,2 4,2 5,2 6,2 STOPS 3
    > 4 TRIP bob 4,2:3 4,3
    < 4 TRIP bob 6 4,1 4,2 4,2 4,2 4,2 4,3 STOPS 7

- **A stop** is `x,y:n`, where the stay n may be 0. It's served at tick t if the robot is in that cell at every tick from t to t+n. It may be the robot's own cell, the goal or another stop's cell.
- **Stops are served in order,** each no earlier than the last one's t+n. In a newly granted trip, `STOPS` gives the earliest tick at which the path serves each, so start the station's work then. The path may also cross a stop at other times.
- **A robot waits at home if it can, and not in a station.** A trip that would wait at a stop after its stay departs at the latest tick that arrives as soon. Other trips aren't put off, since a robot that hasn't set off blocks its aisle.
- **It's one trip,** which is granted, canceled or given back whole. Every stay is part of the path, and the robot is `busy` until the path ends.

### Delays
`DELAY` holds a robot for a few ticks, and then has it carry on. To go on from the example above, at tick 5 Ann's packer needs two more. Bob is due at the station right after her, so he has to be delayed first:

    > 5 TICK 5
    < 5 OK
    > 6 DELAY ann 2
    < 6 ERR reserved
    > 7 DELAY bob 2
    < 7 TRIP bob 8 4,1 4,2 4,2 4,2 4,2 4,3 STOPS 9
    > 8 DELAY ann 2
    < 8 TRIP ann 1 2,2 3,2 4,2 4,2 4,2 4,2 4,2 4,2 5,2 6,2 STOPS 3

- **A trip that hasn't started** keeps its cells and departs n ticks later. It can be given back until then.
- **A trip that has started** keeps its departure, and its robot waits n more ticks in the cell that it's in at the present tick, whether or not that's a stop. Send the call before you let the robot leave that cell.
- **The new line** has the whole path, including the part already driven, and `STATUS` gives it from then on. The robot is `busy` until that path ends, and may be delayed again.
- **`STOPS`** keeps each tick that's the present one or earlier, and makes every other exactly n ticks later. That includes a second job in the cell where the robot is held.
- **`ERR reserved`** means that the new path would run into another robot, where it waits or further on. There's no search, and no other trip is moved, so **the robot has to keep to its old path.** To make room, delay or give back the other trips first. A delay of another length may also fit.
- **`no_trip`** is also the answer if the robot has arrived or its search is still open, and **`too_long`** if the path would last more than 10,000 ticks from departure to arrival.

## What's proved
**Reservations**
- The reserved paths never put two robots in one cell, or swap two across an edge, at the present tick or any later one. That includes parked robots, and those that have arrived.
- While a robot is parked or its trip hasn't started, no other is due in its cell. A trip can be given back exactly when it hasn't started, and its robot then keeps the cell that it's in.
- `PARK` succeeds exactly when the name is new, the fleet isn't full, and the cell is open floor that no robot is in or due in.

**Calls**
- A call is refused at once exactly when one of the table's reasons is true of it, leaving aside `no_path`, `try_again`, `canceled` and `search_failed`, which a search comes to later. The reason that's given is a true one, and a refused call changes no reservation and no search.
- Any other call is carried out, and changes no other robot's reservation. It ends no other robot's search, though it may make one start over. `STATUS` is answered with the reservations as they stand.
- Each call gets one queued reply with its tag, or else one open search, which ends by queuing that reply. No reply is repeated, and none is dropped except by hanging up.
- Opening or canceling a search changes no reservation, and nor does hanging up, which ends every search. A search that has ended never reopens, and a plan that comes in for it changes nothing.

**Plans**

A search makes one or more *attempts*, each on a copy of the reservations. An attempt's result can go *stale* if those change, or time moves on, while it runs.
- A finished plan that passes the checks below is granted exactly when its search is open, it departs in the future, and it conflicts with no reservation as they stand then. Granting it changes no other robot's path.
- A search that reserves a path queues that path as its call's answer, and never queues one that it didn't reserve.
- `no_path` is given only if an attempt found nothing, that attempt covered the soonest departure that's still possible, and no way has been cleared for the trip since it began. If nothing has changed since such an attempt began, that is the answer. On a search's last try, it's enough that the attempt covered the soonest departure when it began. That the planner overlooks no trip is only tested. It looks 10,000 ticks past its attempt's earliest departure, so if time moved on meanwhile, asking again may find a trip.
- A search is *upset* if a robot that was parked or delayed is in its plan's way, or if it has to look again for a path, and room has been made since its call. It starts over for that at most three times. The fourth time, on its last try, it gets `no_path` or `try_again`, and nothing else gets `try_again`. Telling which robots were parked or delayed, and when room was made, is only tested.
- Any other stale result leaves its search unanswered, and in line for another attempt at the same stops and goal. If searches are waiting and none is running, one of them can start. That may be the same one every time.
- Starting an attempt changes no reservation and no reply, and ending one changes no other robot's search.

**Stops**
- A path that's granted serves every stop of its call, in order and for its full stay, and doesn't end before the last stay does. The ticks in its answer are the earliest at which it does so. This is checked on every grant, as below.
- From each of those ticks to the end of that stay, the reservations have that robot at the stop, and no other. By then the trip can't be given back, and until the stay is over the robot is `busy`. After a delay, this holds for the new ticks.
- A search reserves either its whole path or nothing, and giving a trip back frees all of it but the cell that the robot is in.

**Delays**
- A delay is carried out exactly when its robot has a trip that isn't over, the new path lasts at most 10,000 ticks, and that path runs into no other robot's, nor into the cell of one whose trip hasn't started. The path in the answer is the one that's reserved.
- It doesn't change where any robot is or has been, or any other robot's trip. Its own robot stays n more ticks where it is, and all that follows is n ticks later. The departure moves only if the trip hadn't started.
- The delayed trip visits the same cells in the same order. It serves the same stops, in order and for their full stays, from the ticks in the answer. A tick that has come stays as it was, and every other is exactly n later.
- While a trip is under way, no call makes a stop's tick earlier, or changes one that has come.

### Where the proofs stop
They run from a call that has been parsed to a reply that's queued, and are about steps that don't panic. If a step panics, its changes are dropped, and its search gets `search_failed` or its connection is closed. They share four small definitions with the code, which are only tested: which cells are open, when a trip is over, the path of a parked robot, and whether an attempt's search is still open.

**They don't show that a `TRIP` is ever answered.** They limit how often a search is upset, but that it stops being spoiled by grants, or being late, is only tested.

### Checked on every grant
The planner isn't proved, so each plan is checked as the server runs. Its robot has to be parked, and the path has to begin where that robot stands, serve the call's stops at the ticks that it gives, end at the call's goal, depart no earlier than the call's tick, stay on open floor and never jump. A plan that fails gets `search_failed`. A plan that can't be granted is also checked against the reservations that its attempt began with, and gets `search_failed` if it didn't fit those either.

It's proved that these checks can't be got around: every path in a search's answer is such a path, every reserved path can be driven and serves its stops, no change to the reservations moves a robot at the present tick, and only a delay alters a trip that's under way.

### Only tested
- The planner finds the path through the stops to the goal that ends soonest, if there is one within 10,000 ticks. It's compared with a plain search that tries every move at every tick, and so is each `no_path`, as it's answered.
- A trip that waits at a stop after its stay couldn't depart later and arrive as soon, and no other trip is put off.
- Every search is answered, whatever order plans finish in, and even if calls are chosen to make each of its results stale. Each reply to a run of random calls is compared with a plain model's.
- Of several reasons to refuse a call, it's given the first in the table.
- A robot whose search is open has no trip, so delaying it gets `no_trip`.
- The floor and each line are read correctly, and each reply is written correctly and sent in order.
- A connection that's closed, half closed, idle or sends a bad line has its searches canceled, and keeps its trips.
- Eight searches run at once, the oldest goes next, and one that's canceled or fails gives up its place. These tests hold a search back or break it before it reaches its helper thread. Stopping that thread is left to Stet's library.
- The built server routes 256 robots at once across the largest floor, takes one around it with eight stops, and has 36 share six stations (test/run.stet). At ten ticks a second, it answers a long search while a robot is held or others set off, short errands on a busy floor within 10 seconds, and 256 random errands within a minute (test/real_time.stet). It holds 255 trips of the greatest length, and checks the longest delays against them (slow/full_convoy.stet).

## How it's built
| In src/ | |
|-|-|
| floor, route | The grid, timed paths, when one serves its stops, how it's delayed, and when two conflict |
| fleet | The reservations, and the only code that changes them |
| timetable, planner | The search, which works on a copy of the fleet |
| dispatcher | Carries out calls, and decides what becomes of each finished plan |
| protocol, refusal | The lines that are read and written |
| talk, searching, warehouse | The connection, the searching tasks, and the dispatcher that they share |
