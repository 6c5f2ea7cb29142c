# Notes

## Open questions
None.

## Rules that must always hold
1. Two robots are never in one cell at the same tick, at a stop or anywhere else, and never swap cells in one tick.
2. A parked robot keeps its cell until it leaves, so a trip that hasn't started can always be given back.
3. A trip is reserved whole or not at all, and a canceled search leaves no reservations behind.
4. A granted path is one that the robot can drive: from where it stands to its goal, over open floor, at most a cell a tick, and starting in the future, no earlier than the call asked.
5. A granted path serves every stop that was asked for, in order and for its full stay, at the ticks that the controller is told. That's still so after a delay.
6. A granted trip arrives as soon as it could when its attempt began. It's granted even if a sooner path has opened since.
7. Each call is answered once, however long the other calls go on. A plan that another search spoils is planned again, and the path in the answer is the one that's reserved.
8. A call is refused only for a reason that's true, or for `no_path` on a search's last try, that was true when the attempt began. A refused call changes no reservation.
9. A delay never changes where its robot is or has been, the order of the cells that it visits, or any other robot's trip. It never makes a stop's tick earlier.

## Other rules
These are the ones that neither SPEC.md nor README.md gives.

### Paths
- A robot may enter a cell in the tick that another leaves it, unless the two swap.
- A trip ends when its last stay is over and its robot can stay at the goal forever, so it arrives after every robot that's due to pass there. To end soonest, it may pass up the first chance at a stop.
- A trip without stops to the cell that the robot is in is granted, as a path of that one cell.
- A wait before the first move is given as a later departure, but every stay is part of the path. So stays in the robot's own cell before its first move are put off until just before that move.
- Later waits are made in the last cell before the obstacle. The trip is put off if that's a stop that it has served, even one that it has left and come back to, and any wait that's left is made as usual. It isn't put off for a stop whose turn hasn't come, or for a station that isn't one of its stops.
- The server never moves a parked robot or changes a granted trip to make room. So a trip that needs the cell of a robot that hasn't set off gets `no_path`, however late it would pass, and has to be asked for again. In an aisle, that's any robot that asks to follow another too soon.

### Searches
- A trip departs at the next tick at the earliest. Each time that its plan is late, the next attempt looks twice as far ahead.
- `no_path` means that no path serves every stop and arrives within 10,000 ticks of the attempt's earliest departure, given the reservations when it's answered. Waiting counts toward those ticks, so a trip of one move gets `no_path` if another robot is booked through its goal 20,000 ticks ahead.
- A search that found no path starts over from the next tick if it had looked past that, or if a way was *cleared*: a robot let go of something that it had reserved when the attempt began.
- *Room is made* whenever a robot is removed, gives back a trip, is delayed or sets off, whether or not that clears a way. None of those waits for open searches.
- Two things upset a search. One is a plan that runs into a robot that was parked or delayed, even if it's also late or spoiled. The other is starting over after finding no path, if room has been made at any time since the call.
- Once a search has been spoiled three times, later ones start no attempt until it's answered. Being upset holds up no other search.

### Delays
- A later departure doesn't count toward a path's 10,000 ticks, so there's no limit to how often a trip is delayed before it starts.
- No call delays several robots, so a packer can't always get more time. `ERR reserved` doesn't say whose trip is in the way.
- A breakdown can't be reported. A trip that has started is taken to run as granted, apart from its delays.

### The controller
- A new connection never takes over from one that has made a call. So if the link dies silently, the controller gets `BYE full` for up to a minute.
- An empty line is a bad line, and one that's cut short by the end of the connection is ignored. A number may have leading zeros.
- The server doesn't check that tags are unique.
- `STATUS` sorts the names in ASCII order, so `B` comes before `a10`, and that before `a2`.
- A trip may run past tick 10^15, which is the last that `TICK` can name.
