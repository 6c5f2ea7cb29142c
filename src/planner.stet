// Finds the route that arrives soonest, by an A* search through space and time.
//
// At each tick a robot may move or wait. It can wait in a cell for as long as the cell's gap lasts,
// so only its earliest arrival in each gap matters. That bounds the work however long the waits
// are.
//
// Leg i heads for stop i, and the last leg for the goal. They're all kept open, since the first
// chance at a stop may lead nowhere. But a leg is searched further only while that could end the
// trip sooner, going by when the stops and the goal are free. Otherwise a robot that has to wait
// for one of those would search all of the floor that it could reach meanwhile, on every leg.
//
// It only proposes a route. `Fleet.grant` decides whether that's safe.
import ./fleet { Fleet }
import ./floor { Area, Cell }
import ./route { Route, Stop, Tick, max_trip_ticks }
import ./timetable { GapRange, Timetable, end_of_time }

// How far from the trip's own cells a search looks at first, and how many gaps it may come to
// before it turns to the whole floor instead. These change only how long it takes.
const first_margin = 16
const max_gaps_nearby = 100_000

// A gap, on one leg of the trip.
data Place { gap: Int, leg: Int }

// The soonest known way into a place, and the number of the place that it comes from.
data Entry { tick: Int = end_of_time, from: u32? = none }

// A gap to go on from. No route through it can reach the end of its leg before `estimate`.
data Candidate { gap: Int, tick: Int, estimate: Int }

// Among equals, the one that has got further goes first, so an open floor isn't flooded.
fn is_more_promising(a: Candidate, b: Candidate) -> Bool {
  a.estimate < b.estimate or (a.estimate == b.estimate and a.tick > b.tick)
}

// It ends with its stop's stay, in one of these gaps.
type Leg { stop: Stop, gaps: GapRange, candidates: Heap<Candidate> = Heap() }

type Frontier { legs: List<Leg>, entries: List<Entry> = [] }

// The goal is like a stop with no stay, for which only its last gap will do.
fn Frontier.new(edit table: Timetable, stops: [Stop], goal: Cell) -> Frontier {
  var legs = stops.map(stop => Leg { stop, gaps: table.gaps_of(stop.cell) })
  at_goal = table.gaps_of(goal)
  last_gap = GapRange { ..at_goal, start: at_goal.end - 1 }
  legs.push(Leg { stop: Stop { cell: goal, stay: 0 }, gaps: last_gap })
  Frontier { legs }
}

fn Frontier.number_of(self, place: Place) -> Int { place.gap * @legs.size + place.leg }

fn Frontier.entry(self, place: Place) -> Entry { @entries.get(@number_of(place)) else Entry {} }

fn Frontier.last_place(self) -> Place {
  Place { gap: @legs[@legs.size - 1].gaps.start, leg: @legs.size - 1 }
}

// Whether a later leg has been in the gap by this tick. If so, this one has nothing to gain there.
fn Frontier.is_overtaken(self, place: Place, tick: Int) -> Bool {
  any leg in place.leg + 1..@legs.size { @entry(Place { ..place, leg }).tick <= tick }
}

// Keeps a way into a place, if it's the soonest so far. Returns whether that ends the place's leg.
fn Frontier.offer(edit self, table: Timetable, place: Place, entry: Entry) -> Bool {
  if entry.tick >= @entry(place).tick { return false }
  @entries.grow_to(table.gaps.size * @legs.size, Entry {})
  @entries[@number_of(place)] = entry

  (gap, stop) = (table.gaps[place.gap], @legs[place.leg].stop)
  estimate = entry.tick + floor.distance(gap.cell, stop.cell)
  candidate = Candidate { gap: place.gap, tick: entry.tick, estimate }
  @legs[place.leg].candidates.push(candidate, is_more_promising)

  // Serving a stop begins the next leg. The robot may also pass through, and come back later.
  if place.leg == @legs.size - 1 { return place == @last_place() }
  if gap.cell != stop.cell or entry.tick + stop.stay > gap.last { return false }
  served = Entry { tick: entry.tick + stop.stay, from: u32(@number_of(place)) }

  // allow(may-not-terminate): each call is for a later leg.
  _ = @offer(table, Place { ..place, leg: place.leg + 1 }, served)
  true
}

// The soonest that the trip could end by searching more of this leg, if no robot were in the way
// between the stops. It leaves out chances at a stop that have been had already.
fn Frontier.prospect(self, table: Timetable, from_leg: Int) -> Int? {
  var tick = (try @legs[from_leg].candidates.peek()).estimate
  for leg in from_leg..@legs.size {
    if leg > from_leg {
      tick += floor.distance(@legs[leg - 1].stop.cell, @legs[leg].stop.cell)
    }

    tick = try @soonest_new_end(table, leg, tick)
  }

  tick
}

// The soonest that a leg could end, for a robot that can't be at its stop before `tick`.
fn Frontier.soonest_new_end(self, table: Timetable, leg: Int, tick: Int) -> Int? {
  Leg { stop, gaps, .. } = @legs[leg]
  ahead = table.without_ended(gaps, tick)
  for gap in ahead.start..ahead.end {
    end = max(tick, table.gaps[gap].first) + stop.stay
    if end <= table.gaps[gap].last and not @is_overtaken(Place { gap, leg }, end) { return end }
  }

  none
}

// The leg with the best prospect, if that's sooner than `bound`. Of equals, it's the latest.
fn Frontier.best_leg(self, table: Timetable, bound: Int) -> Int? {
  var best: Int? = none, soonest = bound
  for leg in reverse 0..@legs.size {
    if @prospect(table, leg) is some(tick) and tick < soonest { (best, soonest) = (leg, tick) }
  }

  best
}

// Goes on from a leg's best candidates, until the prospects may have changed.
fn Frontier.advance(edit self, edit table: Timetable, leg: Int) {
  estimate = @legs[leg].candidates.peek()?.estimate
  while @legs[leg].candidates.pop(is_more_promising) is some(best) {
    has_ended_leg = @go_on_from(edit table, Place { gap: best.gap, leg }, best.tick)
    if has_ended_leg or @legs[leg].candidates.peek()?.estimate != estimate { return }
  }
}

// Offers each move from a place that was entered at `since`. Returns whether one ends its leg.
fn Frontier.go_on_from(edit self, edit table: Timetable, place: Place, since: Int) -> Bool {
  if @entry(place).tick < since or @is_overtaken(place, since) { return false }

  here = table.gaps[place.gap]
  var has_ended_leg = false
  for neighbor in table.floor.neighbors(here.cell) {
    gaps = table.gaps_from(neighbor, since + 1)
    for gap in gaps.start..gaps.end {
      next = table.gaps[gap]
      tick = max(since + 1, next.first)
      if tick - 1 > here.last { break }  // The robot can't wait here for that long.
      if timetable.is_swap(here, next, tick) { continue }
      moved = Entry { tick, from: u32(@number_of(place)) }
      if @offer(table, Place { ..place, gap }, moved) { has_ended_leg = true }
    }
  }

  has_ended_leg
}

// Searches from `origin` at `start`. Returns the soonest arrival, if there's one by `deadline`. It
// stops early, with none, once the timetable has more than `max_gaps`.
fn Frontier.search(
  edit self,
  edit table: Timetable,
  origin: Cell,
  start: Int,
  deadline: Int,
  max_gaps: Int,
) -> Int? {
  gap = table.gaps_from(origin, start).start
  _ = @offer(table, Place { gap, leg: 0 }, Entry { tick: start })
  while table.gaps.size <= max_gaps {
    arrival = @entry(@last_place()).tick
    leg = @best_leg(table, min(arrival, deadline + 1)) else {
      return if arrival <= deadline { arrival } else { none }
    }

    @advance(edit table, leg)
  }

  none
}

// Spells out the way to the goal, with a cell for each tick. A wait before the first move isn't
// part of the route, which departs later instead, so the trip can be given back for longer.
fn Frontier.trace_back(self, table: Timetable) -> Route {
  var entry = @entry(@last_place()), first_wait = 0
  var cells: List<Cell> = [table.gaps[@last_place().gap].cell]
  while entry.from is some(previous) {
    cell = table.gaps[previous / @legs.size].cell
    ticks = entry.tick - @entries[previous].tick
    if cell != cells.last() { first_wait = ticks - 1 }  // The first move is the last to be traced.
    cells.grow_by(ticks, cell)
    entry = @entries[previous]
  }

  cells.truncate(cells.size - first_wait)
  cells.reverse()
  Route(entry.tick + first_wait, cells)
}

// A robot that has to wait for a way through could go a long way meanwhile. So this looks only
// nearby, and then further afield for as long as the best path is one that leaves that area.
fn soonest_path(
  edit table: Timetable,
  origin: Cell,
  stops: [Stop],
  goal: Cell,
  start: Int,
  deadline: Int,
  margin: Int,
) -> Route? {
  own_cells = [origin, goal] + stops.map(stop => stop.cell)
  var reach = margin
  loop {
    area = Area.around(own_cells, reach)
    table.focus_on(area)
    var frontier = Frontier(edit table, stops, goal)
    max_gaps = if reach < floor.max_side { max_gaps_nearby } else { Int.max_value() }
    if frontier.search(edit table, origin, start, deadline, max_gaps) is none {
      if table.gaps.size <= max_gaps { return none }

      // In heavy traffic, the lane around the area may open far more gaps than the robot could
      // reach.
      reach = floor.max_side
      continue
    }

    path = frontier.trace_back(table)
    if path.cells.all(cell => area.has(cell)) {
      return path.with_stops(stops) else panic("the path serves every stop")
    }

    reach = 4 * (reach + 1)
  }
}

// Whether other robots leave no time for one of the stays, or one of them keeps the goal.
fn needs_taken_cell(edit table: Timetable, stops: [Stop], goal: Cell) -> Bool {
  for stop in stops {
    GapRange { start, end } = table.gaps_of(stop.cell)
    if table.gaps[start..end].all(gap => gap.last - gap.first < stop.stay) { return true }
  }

  table.gaps_from(goal, end_of_time).is_empty()
}

// Whether the robot waits in a stop that it has served, other than for a later stop's stay.
fn waits_at_stop(path: Route) -> Bool {
  for i, service in path.services {
    since = service.tick + service.stop.stay
    until = path.services.get(i + 1)?.tick else path.arrival()
    for tick in since..until {
      cell = path.at(tick)
      if cell == path.at(tick + 1)
          and path.services[..i + 1].any(served => served.stop.cell == cell) {
        return true
      }
    }
  }

  false
}

// Plans for a parked robot, which may depart at `earliest` or later. It serves the stops in order,
// and then stays at `goal`. It's put off only if it would otherwise wait in a station, since a
// robot that hasn't set off blocks its aisle.
pub fn plan(
  fleet: Fleet,
  robot: Str,
  stops: [Stop],
  goal: Cell,
  earliest: Tick,
  margin: Size = first_margin,
) -> Route? {
  require fleet.routes.has(robot), not fleet.has_trip(robot), earliest > fleet.now

  var table = Timetable(fleet, robot, earliest)
  if needs_taken_cell(edit table, stops, goal) { return none }

  origin = fleet.routes[robot].goal()
  early =
    try soonest_path(edit table, origin, stops, goal, earliest, earliest + max_trip_ticks, margin)
  if not waits_at_stop(early) { return early }

  // The latest departure that arrives as soon is the soonest way back home, with time reversed.
  arrival = early.arrival()
  var backward = table.reversed(arrival)
  way_back = soonest_path(
    edit backward,
    goal,
    stops.reversed(),
    origin,
    0,
    arrival - early.depart,
    margin,
  ) else panic("the early path can be driven backward")
  soonest_path(edit table, origin, stops, goal, arrival - way_back.arrival(), arrival, margin)
    else panic("the way back can be driven forward")
}
