// Finds the route that arrives soonest, by an A* search through space and time.
//
// At each tick a robot may move or wait. It can wait in a cell for as long as the cell's gap lasts,
// so only its earliest arrival in each gap matters. The search visits a gap at most once, and that
// bounds its work however long the waits are.
//
// It only proposes a route. `Fleet.grant` decides whether that's safe.
import ./fleet { Fleet }
import ./floor { Cell }
import ./route { Route, Tick }
import ./timetable { Gap, Timetable, end_of_time }

// A trip has to arrive within this many ticks of its earliest departure, which bounds its size.
pub const max_trip_ticks = 10_000

// The soonest known way into a gap, and the index of the gap that it comes from.
data Entry { tick: Int = end_of_time, from: Int? = none }

// A gap to go on from. No route through it can reach the goal before `estimate`.
data Candidate { gap: Int, tick: Int, estimate: Int }

// Among equals, the one that has got further goes first, so an open floor isn't flooded.
fn is_more_promising(a: Candidate, b: Candidate) -> Bool {
  a.estimate < b.estimate or (a.estimate == b.estimate and a.tick > b.tick)
}

// Plans for a parked robot, which may depart at `earliest` or later, and then stays at `goal`.
pub fn plan(fleet: Fleet, robot: Str, goal: Cell, earliest: Tick) -> Route? {
  require fleet.routes.has(robot), not fleet.has_trip(robot), earliest > fleet.now

  ground = fleet.floor
  table = Timetable(fleet, robot, earliest)
  origin = fleet.routes[robot].goal()
  (start, _) = table.gaps_from(ground.index_of(origin), earliest)

  var entries = List.filled(table.gaps.size, Entry {}), frontier = Heap<Candidate>()
  entries[start].tick = earliest
  estimate = earliest + floor.distance(origin, goal)
  frontier.push(Candidate { gap: start, tick: earliest, estimate }, is_more_promising)

  while frontier.pop(is_more_promising) is some(best)
      and best.estimate <= earliest + max_trip_ticks {
    if best.tick > entries[best.gap].tick { continue }  // A sooner way in has been found since.
    here = table.gaps[best.gap]
    if here.cell == goal and here.last == end_of_time {
      return trace_back(table.gaps, entries, best.gap)
    }

    for neighbor in ground.neighbors(here.cell) {
      (first, end) = table.gaps_from(ground.index_of(neighbor), best.tick + 1)
      for gap in first..end {
        next = table.gaps[gap]
        tick = max(best.tick + 1, next.first)
        if tick - 1 > here.last { break }  // The robot can't wait here for that long.
        if tick >= entries[gap].tick or timetable.is_swap(here, next, tick) { continue }
        entries[gap] = Entry { tick, from: best.gap }
        candidate = Candidate { gap, tick, estimate: tick + floor.distance(neighbor, goal) }
        frontier.push(candidate, is_more_promising)
      }
    }
  }

  none
}

// Spells out the way into a gap, with a cell for each tick. A wait before the first move isn't part
// of the route, which departs later instead, so the trip can be given back until the robot moves.
fn trace_back(gaps: [Gap], entries: [Entry], last_gap: Int) -> Route {
  var gap = last_gap, tick = entries[last_gap].tick, cells: List<Cell> = [gaps[last_gap].cell]
  while entries[gap].from is some(previous) {
    tick -= 1
    if tick < entries[gap].tick { gap = previous }
    cells.push(gaps[gap].cell)
  }

  cells.reverse()
  Route(tick, cells)
}
