// Finds the route that arrives soonest, by an A* search through space and time.
//
// At each tick a robot may move or wait. It can wait in a cell for as long as the cell's gap lasts,
// so only its earliest arrival in each gap matters. That bounds the work however long the waits
// are.
//
// Leg i heads for stop i, and the last leg for the goal. They're all kept open, since the first
// chance at a stop may lead nowhere. But a leg is searched further only while that could end the
// trip sooner, going by when the stops and the goal are free. Otherwise a robot that has to wait
// for one of those would search all of the floor that it could reach meanwhile, on every leg.
//
// A robot that has to wait for a way through could also go a long way meanwhile. So a search looks
// nearby first, with a free lane in place of the rest of the floor. If its best path takes that
// lane, it looks further afield.
//
// A robot shouldn't wait in a station if it could wait at home. So if the path does, a second
// search goes backward in time, from the goal, to find the latest departure that arrives as soon.
// A third plans the trip from then.
//
// It only proposes a route. `Fleet.grant` decides whether that's safe.
import ./fleet { Fleet }
import ./floor { Area, Cell }
import ./route { Route, Stop, Tick, max_trip_ticks }
import ./timetable { GapRange, Timetable, end_of_time }

// How far from the trip's own cells a search looks at first, and how many gaps it may come to
// before it turns to the whole floor instead. These don't change how soon the trip arrives.
const first_margin = 16
const max_gaps_nearby = 100_000

// Each wider search begins afresh, so the margin grows fourfold to keep them few. One is added so
// that a margin of 0 grows too.
fn widened(margin: Int) -> Int { 4 * (margin + 1) }

// What a search looks for: a way from `origin` through the stops to `goal`, which leaves no earlier
// than `start`, and arrives by `deadline`.
data Itinerary { origin: Cell, stops: List<Stop>, goal: Cell, start: Int, deadline: Int }

fn Itinerary.cells(self) -> List<Cell> { [@origin, @goal] + @stops.map(stop => stop.cell) }

// The way back, for a timetable that's reversed from the deadline.
fn Itinerary.reversed(self) -> Itinerary {
  Itinerary {
    origin: @goal,
    stops: @stops.reversed(),
    goal: @origin,
    start: 0,
    deadline: @deadline - @start,
  }
}

type Outcome =
  | found(Route)
  | no_path
  | too_large  // The search came to too many gaps, and was given up.

// A gap, on one leg of the trip.
data Place { gap: Int, leg: Int }

// The soonest known way into a place, and the number of the place that it comes from.
data Entry { tick: Int = end_of_time, from: u32? = none }

// A gap to go on from. No route through it can reach the end of its leg before `estimate`.
data Candidate { gap: Int, tick: Int, estimate: Int }

// Among equals, the one that has got further goes first, so an open floor isn't flooded.
fn is_more_promising(a: Candidate, b: Candidate) -> Bool {
  a.estimate < b.estimate or (a.estimate == b.estimate and a.tick > b.tick)
}

// It ends with its stop's stay, in one of these gaps.
type Leg { stop: Stop, gaps: GapRange, candidates: Heap<Candidate> = Heap() }

type Frontier { legs: List<Leg>, entries: List<Entry> = [] }

// The goal is like a stop with no stay, for which only its last gap will do.
fn Frontier.new(edit table: Timetable, stops: [Stop], goal: Cell) -> Frontier {
  var legs = stops.map(stop => Leg { stop, gaps: table.gaps_of(stop.cell) })
  at_goal = table.gaps_of(goal)
  last_gap = GapRange { ..at_goal, start: at_goal.end - 1 }
  legs.push(Leg { stop: Stop { cell: goal, stay: 0 }, gaps: last_gap })
  Frontier { legs }
}

fn Frontier.number_of(self, place: Place) -> Int { place.gap * @legs.size + place.leg }

fn Frontier.place_of(self, number: Int) -> Place {
  Place { gap: number / @legs.size, leg: number % @legs.size }
}

fn Frontier.entry(self, place: Place) -> Entry { @entries.get(@number_of(place)) else Entry {} }

fn Frontier.last_place(self) -> Place {
  Place { gap: @legs[@legs.size - 1].gaps.start, leg: @legs.size - 1 }
}

// Whether a later leg has been in the gap by this tick. If so, this one has nothing to gain there.
fn Frontier.is_overtaken(self, place: Place, tick: Int) -> Bool {
  any leg in place.leg + 1..@legs.size { @entry(Place { ..place, leg }).tick <= tick }
}

// Keeps a way into a place, if it's the soonest so far. Returns whether that ends the place's leg.
fn Frontier.offer(edit self, table: Timetable, place: Place, entry: Entry) -> Bool {
  if entry.tick >= @entry(place).tick { return false }
  @entries.grow_to(table.gaps.size * @legs.size, Entry {})
  @entries[@number_of(place)] = entry

  (gap, stop) = (table.gaps[place.gap], @legs[place.leg].stop)
  estimate = entry.tick + floor.distance(gap.cell, stop.cell)
  candidate = Candidate { gap: place.gap, tick: entry.tick, estimate }
  @legs[place.leg].candidates.push(candidate, is_more_promising)

  // Serving a stop begins the next leg. The robot may also pass through, and come back later.
  if place.leg == @legs.size - 1 { return place == @last_place() }
  if gap.cell != stop.cell or entry.tick + stop.stay > gap.last { return false }
  served = Entry { tick: entry.tick + stop.stay, from: u32(@number_of(place)) }

  // allow(may-not-terminate): each call is for a later leg.
  _ = @offer(table, Place { ..place, leg: place.leg + 1 }, served)
  true
}

// The soonest that the trip could end by searching more of this leg, if no robot were in the way
// between the stops. It leaves out chances at a stop that have been had already.
fn Frontier.prospect(self, table: Timetable, from_leg: Int) -> Int? {
  var tick = (try @legs[from_leg].candidates.peek()).estimate
  for leg in from_leg..@legs.size {
    if leg > from_leg {
      tick += floor.distance(@legs[leg - 1].stop.cell, @legs[leg].stop.cell)
    }

    tick = try @soonest_new_end(table, leg, tick)
  }

  tick
}

// The soonest that a leg could end, for a robot that can't be at its stop before `tick`.
fn Frontier.soonest_new_end(self, table: Timetable, leg: Int, tick: Int) -> Int? {
  Leg { stop, gaps, .. } = @legs[leg]
  ahead = table.without_ended(gaps, tick)
  for gap in ahead.start..ahead.end {
    end = max(tick, table.gaps[gap].first) + stop.stay
    if end <= table.gaps[gap].last and not @is_overtaken(Place { gap, leg }, end) { return end }
  }

  none
}

// The leg with the best prospect, if that's sooner than `bound`. Of equals, it's the latest.
fn Frontier.best_leg(self, table: Timetable, bound: Int) -> Int? {
  var best: Int? = none, soonest = bound
  for leg in reverse 0..@legs.size {
    if @prospect(table, leg) is some(tick) and tick < soonest { (best, soonest) = (leg, tick) }
  }

  best
}

// Goes on from a leg's best candidates, until the prospects may have changed.
fn Frontier.advance(edit self, edit table: Timetable, leg: Int) {
  estimate = @legs[leg].candidates.peek()?.estimate
  while @legs[leg].candidates.pop(is_more_promising) is some(best) {
    has_ended_leg = @go_on_from(edit table, Place { gap: best.gap, leg }, best.tick)
    if has_ended_leg or @legs[leg].candidates.peek()?.estimate != estimate { return }
  }
}

// Offers each move from a place that was entered at `since`. Returns whether one ends its leg.
fn Frontier.go_on_from(edit self, edit table: Timetable, place: Place, since: Int) -> Bool {
  if @entry(place).tick < since or @is_overtaken(place, since) { return false }

  here = table.gaps[place.gap]
  var has_ended_leg = false
  for neighbor in table.floor.neighbors(here.cell) {
    gaps = table.gaps_from(neighbor, since + 1)
    for gap in gaps.start..gaps.end {
      next = table.gaps[gap]
      tick = max(since + 1, next.first)
      if tick - 1 > here.last { break }  // The robot can't wait here for that long.
      if timetable.is_swap(here, next, tick) { continue }
      moved = Entry { tick, from: u32(@number_of(place)) }
      if @offer(table, Place { ..place, gap }, moved) { has_ended_leg = true }
    }
  }

  has_ended_leg
}

// Gives up once the timetable has more than `max_gaps`.
fn Frontier.search(edit self, edit table: Timetable, wanted: Itinerary, max_gaps: Int) -> Outcome {
  gap = table.gaps_from(wanted.origin, wanted.start).start
  _ = @offer(table, Place { gap, leg: 0 }, Entry { tick: wanted.start })
  while table.gaps.size <= max_gaps {
    arrival = @entry(@last_place()).tick
    leg = @best_leg(table, min(arrival, wanted.deadline + 1)) else {
      if arrival > wanted.deadline { return :no_path }
      path = @trace_back(table).with_stops(wanted.stops) else panic("the path serves every stop")
      return :found(path)
    }

    @advance(edit table, leg)
  }

  :too_large
}

// Spells out the way to the goal, with a cell for each tick. A wait before the first move isn't
// part of the route, which departs later instead, so the trip can be given back for longer.
fn Frontier.trace_back(self, table: Timetable) -> Route {
  var entry = @entry(@last_place()), first_wait = 0
  var cells: List<Cell> = [table.gaps[@last_place().gap].cell]
  while entry.from is some(number) {
    place = @place_of(number)
    (cell, previous) = (table.gaps[place.gap].cell, @entry(place))
    ticks = entry.tick - previous.tick
    if cell != cells.last() { first_wait = ticks - 1 }  // The first move is the last to be traced.
    cells.grow_by(ticks, cell)
    entry = previous
  }

  cells.truncate(cells.size - first_wait)
  cells.reverse()
  Route(entry.tick + first_wait, cells)
}

// In heavy traffic, the lane around the area may open far more gaps than the robot could reach. So
// this search has a limit.
fn search_nearby(edit table: Timetable, wanted: Itinerary, area: Area) -> Outcome {
  table.focus_on(area)
  var frontier = Frontier(edit table, wanted.stops, wanted.goal)
  frontier.search(edit table, wanted, max_gaps_nearby)
}

fn search_whole_floor(edit table: Timetable, wanted: Itinerary) -> Route? {
  table.focus_on(none)
  var frontier = Frontier(edit table, wanted.stops, wanted.goal)
  match frontier.search(edit table, wanted, max_gaps: Int.max_value()) {
    :found(path) => path
    :no_path => none
    :too_large => panic("this search has no limit")
  }
}

// Looks within `margin` of the trip's own cells, and further afield if the best path leaves there.
fn soonest_path(edit table: Timetable, wanted: Itinerary, margin: Int) -> Route? {
  var reach = margin
  loop {
    area = Area.around(wanted.cells(), reach)
    if area.covers(table.floor) { break }
    match search_nearby(edit table, wanted, area) {
      :found(path) if path.cells.all(cell => area.has(cell)) => return path
      :found(_) => reach = widened(reach)
      :no_path => return none
      :too_large => break
    }
  }

  search_whole_floor(edit table, wanted)
}

// Whether other robots leave no time for one of the stays, or one of them keeps the goal.
fn needs_taken_cell(edit table: Timetable, stops: [Stop], goal: Cell) -> Bool {
  for stop in stops {
    GapRange { start, end } = table.gaps_of(stop.cell)
    if table.gaps[start..end].all(gap => gap.last - gap.first < stop.stay) { return true }
  }

  table.gaps_from(goal, end_of_time).is_empty()
}

// Whether the robot waits in a stop that it has served, other than for a later stop's stay.
fn waits_at_stop(path: Route) -> Bool {
  for i, service in path.services {
    since = service.tick + service.stop.stay
    until = path.services.get(i + 1)?.tick else path.arrival()
    for tick in since..until {
      cell = path.at(tick)
      if cell == path.at(tick + 1)
          and path.services[..i + 1].any(served => served.stop.cell == cell) {
        return true
      }
    }
  }

  false
}

// The latest departure that meets the deadline is the soonest way back home, with time reversed.
fn latest_departure(table: Timetable, wanted: Itinerary, margin: Int) -> Int {
  var backward = table.reversed(wanted.deadline)
  way_back = soonest_path(edit backward, wanted.reversed(), margin)
    else panic("the early path can be driven backward")
  wanted.deadline - way_back.arrival()
}

// Plans for a parked robot, which may depart at `earliest` or later. It serves the stops in order,
// and then stays at `goal`. It's put off only if it would otherwise wait in a station, since a
// robot that hasn't set off blocks its aisle.
pub fn plan(
  fleet: Fleet,
  robot: Str,
  stops: [Stop],
  goal: Cell,
  earliest: Tick,
  margin: Size = first_margin,
) -> Route? {
  require fleet.routes.has(robot), not fleet.has_trip(robot), earliest > fleet.now

  var table = Timetable(fleet, robot, earliest)
  if needs_taken_cell(edit table, stops, goal) { return none }

  origin = fleet.routes[robot].goal()
  wanted = Itinerary { origin, stops, goal, start: earliest, deadline: earliest + max_trip_ticks }
  early = try soonest_path(edit table, wanted, margin)
  if not waits_at_stop(early) { return early }

  as_soon = Itinerary { ..wanted, start: early.depart, deadline: early.arrival() }
  put_off = Itinerary { ..as_soon, start: latest_departure(table, as_soon, margin) }
  soonest_path(edit table, put_off, margin) else panic("the way back can be driven forward")
}
