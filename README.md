# Warehouse path reservations

This server keeps a fleet of warehouse robots out of each other's way. The program that drives the robots, called the *controller*, connects over TCP and asks for a robot's trip. The server finds the path that arrives soonest, reserves the cell that the robot will be in at every tick of the clock, and sends that path back.

Several searches can run at once, each on a copy of the reservations. So each finished plan is checked against whatever was reserved in the meantime. If it has gone *stale*, the search starts over with another *attempt*.

## Running it
Build the server, and start it on the sample floor:

    stet build
    tmp/main --listen 127.0.0.1:7000 --floor floors/small.txt

A floor is a text file with a line for each row, in which `.` is open and `#` is blocked. If it can't be read or isn't valid, the server ends with exit code 1. This is floors/small.txt:

    ..........
    .###..###.
    ..........
    .###..###.
    ..........

A cell is written `x,y`, and `0,0` is the top left. In a tick, a robot waits or moves one cell up, down, left or right. The controller keeps time, and tells the server each tick.

Any client that sends lines over TCP can be the controller. To try it, paste this into bash in a second terminal. It connects, and defines `ask`, which sends a call and prints a line of reply:

    exec 3<>/dev/tcp/127.0.0.1/7000
    ask() { echo "$*" >&3; read -r reply <&3; echo "$reply"; }

Then make these calls, without the `$`. The server hangs up after a minute without one.

    $ ask 1 PARK ann 0,2
    1 OK
    $ ask 2 PARK bob 4,0
    2 OK
    $ ask 3 TRIP ann 5,2
    3 TRIP ann 1 0,2 1,2 2,2 3,2 4,2 5,2
    $ ask 4 TRIP bob 4,2
    4 TRIP bob 1 4,0 4,1 4,1 4,1 4,1 4,2
    $ ask 5 RELEASE bob
    5 OK
    $ ask 6 TICK 1
    6 OK
    $ ask 7 RELEASE ann
    7 ERR started

Both trips depart at tick 1, and Bob's waits in 4,1 until Ann has passed. His is then given back. Once tick 1 has come, it's too late to give back hers.

There's no sign-in, so listen only where just the controller can connect. Nothing is saved either, so after a restart the controller has to stop its robots and park them again.

## The protocol
A call is one line, which begins with a tag of the controller's choice, and its reply has the same tag. Words are separated by spaces or tabs, and a line ends with LF or CR LF. The controller may send calls without waiting for their replies. A `TRIP` is answered when its search ends, and every other call at once. If there are several reasons to refuse a call, it's given the first in this table.

| Call | What it does | Reply | Or `ERR` and one of |
|-|-|-|-|
| `PARK robot x,y` | Puts a new robot on the floor | `OK` | `name_taken` `too_many_robots` `not_floor` `reserved` |
| `REMOVE robot` | Takes a parked robot off it | `OK` | `unknown_robot` `busy` |
| `TRIP robot [stop…] x,y [tick]` | Reserves the path that serves the stops and ends at `x,y` soonest, departing no earlier than `tick` | `TRIP robot depart cell…`, and then `STOPS tick…` if it has stops | `unknown_robot` `busy` `too_many_stops` `not_floor` `no_path` `try_again` `canceled` `search_failed` |
| `CANCEL robot` | Ends the robot's search, whose call gets `ERR canceled` | `OK` | `unknown_robot` `no_search` |
| `RELEASE robot` | Gives back a trip that hasn't started | `OK` | `unknown_robot` `no_trip` `started` |
| `DELAY robot n` | Makes the rest of the robot's trip n ticks later | The trip's new `TRIP` line | `unknown_robot` `no_trip` `too_long` `reserved` |
| `TICK n` | Moves time on to tick n. It begins at 0 | `OK` | `past_tick` |
| `STATUS` | Lists the robots by name | `PARKED robot x,y` or its trip's `TRIP` line for each, and then `OK tick` | |

- **A path** has a cell for each tick from `depart` on, so a repeated cell is a wait. The robot then stays in the last cell. A trip has *started* once time reaches `depart`, and until then no other robot may plan through its first cell.
- **Let robots act on a tick only after its `TICK` is answered.** Every trip that departs at that tick is sent before that reply.
- **A robot has one search or one trip at a time,** and is otherwise `busy`. If `CANCEL` gets `no_search` because the trip was just granted, `RELEASE` it.
- **Every `TRIP` is answered,** however long the other calls go on. A search is *upset* when it has to start over because robots were parked, removed, given back or delayed, or set off. It does that at most **three** times. The fourth time, the answer is `no_path` if its last attempt found none from the soonest departure, though a way may have opened since that attempt began. Otherwise it's `try_again`, which reserves nothing, and the robot may ask again at once. It doesn't count if the plan was only *spoiled*, by another search's grant, or *late*, because its departure had passed.
- **`search_failed`** means that the search ran out of memory, panicked or came back with a wrong plan. It isn't tried again, and the log says why.
- **There's one connection at a time.** When it ends, or the controller closes just its sending side, its searches are canceled and its trips stay. After reconnecting, ask for `STATUS` before the next `TICK`, since a trip or a delay may have been granted whose reply was lost.
- **The server hangs up** with `* BYE` and a reason: `full` to a second controller, `idle` after a minute without a call (repeating the current `TICK` will do), `bad_line`, or `shutdown`. Make the first call within five seconds, or the next client to connect takes the place, and this one gets `full`.

### Stops
A trip's goal is the robot's for good, but a stop is reserved only while the path is in it. So to share a packing station, make it a stop on the way to somewhere else. Here Ann and Bob each need three ticks at the station at 4,2. Ann has it from tick 3 to 6, and Bob from 7 to 10.

This example needs a fresh server, so stop the last one with Ctrl-C, start it again and connect as before:

    $ ask 1 PARK ann 2,2
    1 OK
    $ ask 2 PARK bob 4,1
    2 OK
    $ ask 3 TRIP ann 4,2:3 6,2
    3 TRIP ann 1 2,2 3,2 4,2 4,2 4,2 4,2 5,2 6,2 STOPS 3
    $ ask 4 TRIP bob 4,2:3 4,3
    4 TRIP bob 6 4,1 4,2 4,2 4,2 4,2 4,3 STOPS 7

- **A stop** is `x,y:n`, where the stay n may be 0. It's served at tick t if the robot is in that cell at every tick from t to t+n. It may be the robot's own cell, the goal or another stop's cell.
- **Stops are served in order,** the first no earlier than the departure, and each other no earlier than the last one's t+n. In a newly granted trip, `STOPS` gives the earliest tick at which the path serves each, so start the station's work then. The path may also cross a stop at other times.
- **A robot waits at home if it can, and not in a station.** A trip that would wait at a stop after its stay departs at the latest tick that arrives as soon. Other trips aren't put off, since a robot that hasn't set off blocks its aisle.
- **It's one trip,** which is granted, canceled or given back whole. Every stay is part of the path, and the robot is `busy` until the path ends.

### Delays
`DELAY` holds a robot for a few ticks, and then has it carry on. To go on from the example above, at tick 5 Ann's packer needs two more. Bob is due at the station right after her, so he has to be delayed first:

    $ ask 5 TICK 5
    5 OK
    $ ask 6 DELAY ann 2
    6 ERR reserved
    $ ask 7 DELAY bob 2
    7 TRIP bob 8 4,1 4,2 4,2 4,2 4,2 4,3 STOPS 9
    $ ask 8 DELAY ann 2
    8 TRIP ann 1 2,2 3,2 4,2 4,2 4,2 4,2 4,2 4,2 5,2 6,2 STOPS 3

- **A trip that hasn't started** keeps its cells and departs n ticks later. It can be given back until then.
- **A trip that has started** keeps its departure, and its robot waits n more ticks in the cell that it's in at the present tick, whether or not that's a stop. Send the call before you let the robot leave that cell.
- **The new line** has the whole path, including the part already driven, and `STATUS` gives it from then on. The robot is `busy` until that path ends, and may be delayed again.
- **`STOPS`** keeps each tick that's the present one or earlier, and makes every other exactly n ticks later. That includes a second job in the cell where the robot is held.
- **`ERR reserved`** means that the new path would run into another robot, where it waits or further on. There's no search, and no other trip is moved, so **the robot has to keep to its old path.** To make room, delay or give back the other trips first. A delay of another length may also fit.
- **`no_trip`** is also the answer if the robot has arrived or its search is still open, and **`too_long`** if the path would last more than 10,000 ticks from departure to arrival.

### Limits
- A floor may be up to 512 by 512, and may have up to 256 robots.
- A trip may have eight stops, and may last 10,000 ticks, stays included. A delay is 1 to 10,000 ticks, and a tick or a stay is at most 10^15.
- A coordinate above 65535 makes a bad line. A smaller one that's off the floor gets `not_floor`.
- A tag or a robot's name has up to 32 ASCII letters, digits, `-` and `_`, and a line has up to 256 bytes.

On four cores, with ten ticks a second on the open 512 by 512 floor, 256 robots that ask at once for eight random stops and a random goal are all answered in about 4 seconds. With 200 robots under way, 24 short errands that have to wait 3,000 ticks for their goals take under a second.

## What you can rely on
It's proved that the reserved paths never collide, that a parked robot keeps its cell, and that a canceled search leaves nothing behind. It's only tested that a path is the soonest, that `no_path` overlooks none, and that every `TRIP` is answered in the end.

`stet prove --thorough` checks the proofs, and `stet test --thorough --scripts` runs the tests.

### Proved
- **Robots don't collide.** The reserved paths never put two robots in one cell, or swap two across an edge, at the present tick or any later one. That includes parked robots, and those that have arrived.
- **A robot keeps its cell until it leaves.** While it's parked or its trip hasn't started, no other is due there. So a trip can be given back exactly when it hasn't started, and that frees all of it but the robot's cell.
- **The path in an answer is the one that's reserved.** A search reserves its whole path or nothing. No call or grant moves a robot at the present tick or changes another robot's path, and only a delay alters a trip that's under way.
- **A canceled search leaves nothing behind,** even if its plan comes in afterward. Hanging up ends every search, and changes no reservation.
- **A station has its robot.** From each tick in `STOPS` to the end of that stay, the reservations have that robot at the stop, and no other. Once a trip is under way, no call makes one of those ticks earlier, or changes one that has come.
- **A delay only adds a wait.** The trip visits the same cells in the same order, and serves the same stops in full. What has happened stays as it was, and all the rest is exactly n ticks later.
- **A call is refused at once exactly when one of the table's reasons is true.** It's given a true one, and changes no reservation and no search. Any other call is carried out. This leaves aside `no_path`, `try_again`, `canceled` and `search_failed`, which a search comes to later.
- **No call is forgotten or answered twice.** Each gets one reply with its tag, or else one search that stays open until it gives that reply. Only hanging up drops either.
- **A search isn't refused just because its result went stale,** until it's upset for the fourth time, and nothing else gets `try_again`. A finished plan that passes the checks below is granted exactly when its search is open, it departs in the future, and it conflicts with no reservation.
- **`no_path` comes only from an attempt that found nothing.** That attempt covered the soonest departure that's still possible, and no way has been cleared for the trip since it began. At the fourth upset, it's enough that the attempt covered the soonest departure when it began. An attempt looks only 10,000 ticks ahead, so if time moved on meanwhile, asking again may find a trip.

The proofs run from a call that has been parsed to a reply that's queued, and are about steps that don't panic. If a step panics, its changes are dropped, and its search gets `search_failed` or its connection is closed. The proofs share a few small definitions with the code, and those are only tested: which cells are open, when a trip is over, the path of a parked robot, and whether an attempt's search is still open.

### Checked on every grant
The planner isn't proved, so the server checks each plan as it runs, and it's proved that no plan is granted without these checks.
- The robot is parked, and the path runs from where it stands to the call's goal. It stays on open floor, never jumps, and departs no earlier than the call's tick.
- The path serves every stop of the call, in order and for its full stay, and `STOPS` has the earliest ticks at which it does so.

A plan that fails a check gets `search_failed`. So does one that can't be granted, if it didn't even fit the reservations that its attempt began with.

### Only tested
- **The planner finds the path that ends soonest,** if there is one within 10,000 ticks. Its arrivals and each `no_path` are compared with a plain search that tries every move at every tick.
- **A robot waits at home if it can.** A trip that waits at a stop after its stay couldn't depart later and arrive as soon, and no other trip is put off.
- **Every search is answered,** whatever order plans finish in, and even if calls are chosen to make each of its results stale. The proofs limit how often a search is upset, but not how often it's spoiled or late. Telling which robots were parked or delayed, and when one was removed, given back or set off, is only tested too.
- **Replies to random calls match a plain model's.** That includes which of several reasons a refusal gives, and that a robot whose search is open has no trip to delay.
- **The floor and each line are read correctly,** and each reply is written correctly and sent in order. A connection that's closed, half closed or idle, or that sends a bad line, has its searches canceled and keeps its trips.
- **Eight searches run at once,** the oldest goes next, and one that's canceled or fails gives up its place. These tests hold a search back or break it before it reaches its helper thread. Stopping that thread is left to Stet's library.
- **The built server copes with the largest floor.** It routes 256 robots at once, takes one around the floor with eight stops, and has 36 share six stations (test/run.stet). At ten ticks a second, it answers a long trip while a robot is held or others set off, short errands on a busy floor within 10 seconds, and 256 random errands within a minute (test/real_time.stet). It holds 255 trips of the greatest length, and checks the longest delays against them (slow/full_convoy.stet, which is run by hand).

## How it's built
| Modules in src/ | What they hold |
|-|-|
| floor, route | The grid, timed paths, when one serves its stops, how it's delayed, and when two conflict |
| fleet | The reservations, and the only code that changes them |
| timetable, planner | The search, which works on a copy of the fleet |
| dispatcher | How each call is carried out, and what becomes of each finished plan |
| protocol, refusal | The lines that are read and written |
| talk, searching, warehouse | The connection, the searching tasks, and the dispatcher that they share |

Each module's tests are in the .tests file beside it, and src/main.tests has what the controller sees. src/random_calls.tests compares the dispatcher with src/model.tests and src/plain_search.tests. NOTES.md has the rules that must always hold, and the finer points that this page leaves out.
