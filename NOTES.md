# Notes

## Open questions
None.

## Rules that must always hold
1. Two robots are never in one cell at the same tick, at a stop or anywhere else.
2. Two robots never swap cells in one tick.
3. A parked robot keeps its cell until it leaves, so a trip that hasn't started can always be given back.
4. A canceled search leaves no reservations behind.
5. A granted path is one that the robot can drive: from where it stands to its goal, over open floor, at most a cell a tick, and starting in the future, no earlier than the call asked.
6. Each call is answered once, however long the other calls go on. A plan that another search spoils is planned again, and the path in the answer is the one that's reserved.
7. A call is refused only for a reason that's true, or for `no_path` on a search's last try, that was true when the attempt began. A refused call changes no reservation.
8. A granted path serves every stop that was asked for, in order, for its full stay, at the ticks that the controller is told.
9. A trip is reserved whole or not at all.
10. A delay never changes where its robot is or has been, or any other robot's trip.
11. A delayed trip visits the same cells in the same order, and the robot is at each stop for its full stay from the tick given.
12. A delay never makes a stop's tick earlier.
13. A granted trip arrives as soon as its attempt allowed.

## Other rules
- A robot may enter a cell in the tick that another leaves it, unless the two swap.
- A trip ends only where the robot can stay forever, so it arrives after every robot that's due to pass there.
- A wait before the first move is given as a later departure, but every stay is part of the path. So stays in the robot's own cell before its first move are put off until just before that move. Later waits are made in the last cell before the obstacle.
- If that cell is a stop that the trip has served, the trip departs at the latest tick that arrives as soon, and any wait that's left is made as usual. That holds if the robot has left the stop and come back. It doesn't for a stop whose turn hasn't come, or for a station that isn't one of the trip's stops.
- A path serves a stop `x,y:n` at tick t if it's in that cell from t to t+n. The first t is no earlier than the departure, and each later one no earlier than the last t+n. For a newly granted trip, the controller is told the earliest such ticks.
- A trip with up to eight stops is one trip, with one search and one answer. Its path is the one whose whole trip ends soonest, even if that passes up the first chance at a stop. It ends when its last stay is over and the robot is at its goal for good.
- A stop is reserved only for the ticks when the path is in it.
- A trip without stops to the cell that the robot is in is granted, as a path of that one cell.
- A path is the soonest that there was when its attempt began. It's granted even if a sooner one has opened since.
- A trip departs at the next tick at the earliest. Each time that its departure passes during the search, the next attempt looks twice as far ahead.
- `no_path` means that no path serves every stop and arrives within 10,000 ticks, stays included, given the reservations when it's answered. Those ticks count from its attempt's earliest departure, and not from the answer. So a search that found none starts over from the next tick if it had looked past that, or if *room was made* meanwhile: a robot was removed, gave back a trip, was delayed or set off.
- Two things count toward README.md's limit of three restarts. One is a plan that runs into a robot that was parked or delayed, even if it's also late or spoiled by a grant. The other is starting over after finding no path, if room has been made at any time since the call. Neither holds up other searches.
- Waiting counts toward those 10,000 ticks. So a trip of one move gets `no_path` if another robot is booked through its goal 20,000 ticks ahead.
- A trip's first cell is reserved for all later ticks until the trip starts, since it may be given back. A trip that needs that cell gets `no_path` until then, and has to be asked for again. In an aisle, that's any robot that asks to follow another before the other has set off.
- `DELAY` makes the rest of a trip 1 to 10,000 ticks later, without a search. A trip that hasn't started departs later, and can be given back until then. One that has started waits in the cell that it's in at the present tick.
- A delayed path may last 10,000 ticks from departure to arrival. A later departure doesn't count toward that, so there's no limit to how often a trip is delayed before it starts.
- After a delay of n, a stop whose tick is the present one or earlier keeps its tick, and every other stop is exactly n ticks later, even if the path would serve it sooner.
- A delay that would run into another robot gets `ERR reserved`, after the other three refusals. No other trip is moved, and no call delays several robots. So a packer can't always get more time, and the refusal doesn't say whose trip is in the way.
- A delay doesn't wait for open searches, and can make any of them start over.
- The server never moves a parked robot or changes a granted trip to make room.
- Up to eight searches run at once, and the oldest goes next. Once one has been spoiled three times by others' grants, later ones start no attempt until it's answered.
- A search that panics, runs out of memory or comes back with a wrong plan gets `search_failed`, and isn't tried again. The log says why.
- If there are several reasons to refuse a call, it's given the first in README.md's table.
- The controller keeps time, and tells the server each tick.
- A new connection never takes over from one that has made a call. If the link dies silently, the controller gets `BYE full` for up to a minute.
- A controller that closes only its sending side has hung up, so its searches are canceled.
- Reservations don't survive a restart. After one, the controller has to stop its robots and park them again.
- A breakdown can't be reported. A trip that has started is taken to run as granted, apart from its delays.
- A trip may run past tick 10^15, which is the last that `TICK` can name.
- The server doesn't check that tags are unique.
- A floor that can't be read or isn't valid ends the server with exit code 1.
