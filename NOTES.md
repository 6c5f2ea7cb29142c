# Notes

## Open questions
- **May others plan through the cell of a robot whose trip hasn't started?** If they could, giving that trip back would leave the robot in their way. SPEC.md promises both the give-back and the cell, so the cell stays reserved, for all later ticks, until the trip starts. The cost is that a trip that needs the cell gets `no_path` until then, and has to be asked for again. In an aisle, that's any robot that asks to follow another before the other has set off. The server could hold such a call until the trip in its way has started, but then its answer would wait for the controller's ticks.
- **Should a trip be refused because it would have to wait more than 10,000 ticks?** The limit counts from the earliest departure, so a trip of one move gets `no_path` if another robot is booked through its goal 20,000 ticks ahead. The limit could count only the path's own ticks, and grant that distant departure.
- **Should a new connection take over from the old one?** If the link dies silently, the controller gets `BYE full` for up to a minute, and can't move time on. Taking over would end that, but with no sign-in, any client could then throw the controller off.
- **Should a controller that closes only its sending side still get its trips?** It counts as having hung up, so its searches are canceled. The server can't tell it from one that has gone, and would otherwise reserve paths that nobody hears of.
- **Who keeps time?** SPEC.md doesn't say how long a tick is. The controller knows when robots really move, so it tells the server each tick.
- **Should reservations survive a restart?** SPEC.md doesn't ask for it, so they don't. After a restart, the controller has to stop its robots and park them again.
- **What if a robot breaks down partway?** SPEC.md has no way to report it. A trip that has started is taken to run as granted.

## Rules that must always hold
1. Two robots are never in one cell at the same tick.
2. Two robots never swap cells in one tick.
3. A parked robot keeps its cell until it leaves, so a trip that hasn't started can always be given back.
4. A canceled search leaves no reservations behind.
5. A granted path is one that the robot can drive: from where it stands to its goal, over open floor, at most a cell a tick, and starting in the future, no earlier than the call asked.
6. Each call is answered once. A spoiled plan is planned again, and the path in the answer is the one that's reserved.
7. A call is refused only for a reason that's true, and a refused call changes no reservation.

## Other rules
- A robot may enter a cell in the tick that another leaves it, unless the two swap.
- A trip ends only where the robot can stay forever, so it arrives after every robot that's due to pass there.
- A wait before the first move is given as a later departure. Later waits are made in the last cell before the obstacle.
- A trip to the cell that the robot is in is granted, as a path of that one cell.
- A path is the soonest that there was when its attempt began. It's granted even if a sooner one has opened since.
- A trip departs at the next tick at the earliest. Each time that its departure passes during the search, the next attempt looks twice as far ahead.
- `no_path` means that no path arrives within 10,000 ticks of the last attempt's earliest departure, given the reservations when it's answered. So a search that found none tries again if it had looked past the next tick, or if a robot was removed, gave back a trip or set off meanwhile. The second counts as being spoiled.
- The server never moves a parked robot or changes a granted trip to make room.
- Up to eight searches run at once, and the oldest goes next. Once one has been spoiled three times, later ones start no attempt until it's answered.
- A search that panics, runs out of memory or comes back with a wrong plan gets `search_failed`, and isn't tried again. The log says why.
- If there are several reasons to refuse a call, it's given the first in README.md's table.
- A trip may run past tick 10^15, which is the last that `TICK` can name.
- The server doesn't check that tags are unique.
- A floor that can't be read or isn't valid ends the server with exit code 1.
