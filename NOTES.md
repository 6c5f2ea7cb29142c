# Notes

## Open questions
- **May others plan through the cell of a robot whose trip hasn't started?** If they could, giving that trip back would leave the robot in their way. SPEC.md promises both the give-back and the cell, so the cell stays reserved, for all later ticks, until the trip starts. The cost is that a trip that needs the cell gets `no_path` until then, and has to be asked for again.
- **Who keeps time?** SPEC.md doesn't say how long a tick is. The controller knows when robots really move, so it tells the server each tick.
- **Should reservations survive a restart?** SPEC.md doesn't ask for it, so they don't. After a restart, the controller has to stop its robots and park them again.
- **What if a robot breaks down partway?** SPEC.md has no way to report it. A trip that has started is taken to run as granted.

## Rules that must always hold
1. Two robots are never in one cell at the same tick.
2. Two robots never swap cells in one tick.
3. A parked robot keeps its cell until it leaves, so a trip that hasn't started can always be given back.
4. A canceled search leaves no reservations behind.
5. A granted path is one that the robot can drive: from where it stands to its goal, over open floor, at most a cell a tick, and starting in the future.
6. Each call is answered once. A spoiled plan is planned again, and the path in the answer is the one that's reserved.
