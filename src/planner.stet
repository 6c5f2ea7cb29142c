// Finds the route that arrives soonest, by an A* search through space and time.
//
// At each tick a robot may move or wait. It can wait in a cell for as long as the cell's gap lasts,
// so only its earliest arrival in each gap matters. The search visits a gap at most once on each
// leg of the trip, and that bounds its work however long the waits are.
//
// Leg i heads for stop i, and the last leg for the goal. They're all searched together, since the
// first chance at a stop may lead nowhere.
//
// It only proposes a route. `Fleet.grant` decides whether that's safe.
import ./fleet { Fleet }
import ./floor { Cell }
import ./route { Route, Stop, Tick, max_trip_ticks }
import ./timetable { Gap, Timetable, end_of_time }

// Where a leg ends, and the fewest ticks that the trip can take from there, stays included.
data Leg { end: Cell, ticks_after: Int }

// A place is a gap on a leg, and is numbered `gap * leg_count + leg`. This is the soonest known way
// into one, and the place that it comes from.
data Entry { tick: Int = end_of_time, from: Int? = none }

// A place to go on from. No route through it can end the trip before `estimate`.
data Candidate { place: Int, tick: Int, estimate: Int }

// Among equals, the one that has got further goes first, so an open floor isn't flooded.
fn is_more_promising(a: Candidate, b: Candidate) -> Bool {
  a.estimate < b.estimate or (a.estimate == b.estimate and a.tick > b.tick)
}

fn legs_of(stops: [Stop], goal: Cell) -> List<Leg> {
  var legs: List<Leg> = [Leg { end: goal, ticks_after: 0 }]
  for stop in stops.reversed() {
    legs.insert(0, Leg { end: stop.cell, ticks_after: stop.stay + legs[0].ticks_from(stop.cell) })
  }

  legs
}

// The fewest ticks that the rest of the trip can take, for a robot that's on this leg.
fn Leg.ticks_from(self, cell: Cell) -> Int { floor.distance(cell, @end) + @ticks_after }

type Frontier { leg_count: Int, entries: List<Entry> = [], candidates: Heap<Candidate> = Heap() }

// Keeps a way into a place, if it's the soonest so far.
fn Frontier.offer(edit self, place: Int, entry: Entry, ticks_left: Int) {
  @entries.grow_to((place / @leg_count + 1) * @leg_count, Entry {})
  if entry.tick >= @entries[place].tick { return }
  @entries[place] = entry
  candidate = Candidate { place, tick: entry.tick, estimate: entry.tick + ticks_left }
  @candidates.push(candidate, is_more_promising)
}

// Whether there's now a sooner way into the candidate's gap, or one that's as soon and on a later
// leg. Without the second test, each leg would search a crowded floor all over again.
fn Frontier.has_better_than(self, candidate: Candidate) -> Bool {
  for later in candidate.place + 1..(candidate.place / @leg_count + 1) * @leg_count {
    if @entries[later].tick <= candidate.tick { return true }
  }

  @entries[candidate.place].tick < candidate.tick
}

// Whether other robots leave no time for one of the stays, or one of them keeps the goal. That's
// the usual reason for `no_path`, and the search would go through every leg before it found out.
fn needs_taken_cell(edit table: Timetable, stops: [Stop], goal: Cell) -> Bool {
  for stop in stops {
    (first, end) = table.gaps_of(stop.cell)
    if table.gaps[first..end].all(gap => gap.last - gap.first < stop.stay) { return true }
  }

  (first, end) = table.gaps_from(goal, end_of_time)
  first == end
}

// Plans for a parked robot, which may depart at `earliest` or later. It serves the stops in order,
// and then stays at `goal`.
pub fn plan(fleet: Fleet, robot: Str, stops: [Stop], goal: Cell, earliest: Tick) -> Route? {
  require fleet.routes.has(robot), not fleet.has_trip(robot), earliest > fleet.now

  ground = fleet.floor
  var table = Timetable(fleet, robot, earliest)
  if needs_taken_cell(edit table, stops, goal) { return none }

  legs = legs_of(stops, goal)
  origin = fleet.routes[robot].goal()
  (start, _) = table.gaps_from(origin, earliest)

  var frontier = Frontier { leg_count: legs.size }
  frontier.offer(start * legs.size, Entry { tick: earliest }, legs[0].ticks_from(origin))

  while frontier.candidates.pop(is_more_promising) is some(best)
      and best.estimate <= earliest + max_trip_ticks {
    if frontier.has_better_than(best) { continue }
    (leg, here) = (best.place % legs.size, table.gaps[best.place / legs.size])
    if leg == stops.size and here.cell == goal and here.last == end_of_time {
      path = trace_back(table.gaps, frontier, best.place)
      return path.with_stops(stops) else panic("the path serves every stop")
    }

    // Serving a stop begins the next leg. The robot may also pass through, and come back later.
    if stops.get(leg) is some(stop)
        and here.cell == stop.cell
        and best.tick + stop.stay <= here.last {
      served = Entry { tick: best.tick + stop.stay, from: best.place }
      frontier.offer(best.place + 1, served, legs[leg + 1].ticks_from(here.cell))
    }

    for neighbor in ground.neighbors(here.cell) {
      (first, end) = table.gaps_from(neighbor, best.tick + 1)
      for gap in first..end {
        next = table.gaps[gap]
        tick = max(best.tick + 1, next.first)
        if tick - 1 > here.last { break }  // The robot can't wait here for that long.
        if timetable.is_swap(here, next, tick) { continue }
        moved = Entry { tick, from: best.place }
        frontier.offer(gap * legs.size + leg, moved, legs[leg].ticks_from(neighbor))
      }
    }
  }

  none
}

// Spells out the way into a place, with a cell for each tick. A wait before the first move isn't
// part of the route, which departs later instead, so the trip can be given back for longer.
fn trace_back(gaps: [Gap], frontier: Frontier, last_place: Int) -> Route {
  Frontier { entries, leg_count, .. } = frontier
  var place = last_place, cells: List<Cell> = [gaps[last_place / leg_count].cell], first_wait = 0
  while entries[place].from is some(previous) {
    cell = gaps[previous / leg_count].cell
    ticks = entries[place].tick - entries[previous].tick
    if cell != cells.last() { first_wait = ticks - 1 }  // The first move is the last to be traced.
    cells.grow_by(ticks, cell)
    place = previous
  }

  cells.truncate(cells.size - first_wait)
  cells.reverse()
  Route(entries[place].tick + first_wait, cells)
}
