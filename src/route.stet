// A timed path, and its rules: where it has its robot at each tick, when it serves its stops, what
// a delay does to it, and when two of them can share the floor.
import ./floor { Cell, Floor }

// This bounds a path's size. A plan has to arrive within this many ticks of its earliest departure,
// and a delayed trip within as many of its own.
pub const max_trip_ticks = 10_000

pub type Tick = Int where 0 <= it <= 1 << 60
pub type DelayTicks = Int where 1 <= it <= 10_000

// A cell to visit on the way. If it's served at tick t, the robot is there from t to `t + stay`.
pub data Stop { cell: Cell, stay: Tick }

// A stop, and the tick at which a route serves it.
pub data Service { stop: Stop, tick: Int }

// What gave a robot its route.
pub type Source =
  | search
  | parking  // It was parked, or gave back its trip.
  | delay

// A robot is in `cells[i]` at tick `depart + i`. It's in the first cell until then, and stays in
// the last one forever. So a parked robot has a route too, of just one cell.
pub type Route {
  pub readonly depart: Tick,
  pub readonly cells: Frozen<List<Cell>>,
  pub readonly services: List<Service> = [],  // one for each of its trip's stops
  pub readonly source: Source,
} where cells.size >= 1

pub fn Route.new(depart: Tick, take cells: List<Cell>) -> Route {
  require cells.size >= 1

  Route { depart, cells: Frozen.of(cells), source: :search }
}

pub fn Route.parked(cell: Cell) -> Route { Route { ..Route.new(0, [cell]), source: :parking } }

pub fn Route.origin(self) -> Cell { @cells[0] }
pub fn Route.goal(self) -> Cell { @cells[@cells.size - 1] }
pub fn Route.arrival(self) -> Int { @depart + @cells.size - 1 }

// The first move is made between `depart` and the next tick, so at `depart` it may be under way.
pub fn Route.has_started(self, now: Tick) -> Bool { now >= @depart }

pub inline fn Route.at(self, tick: Int) -> Cell {
  claim result == position(self, tick)

  if tick <= @depart { return @origin() }
  if tick >= @arrival() { return @goal() }
  @cells[tick - @depart]
}

pub fn Route.is_drivable(self, ground: Floor) -> Bool {
  claim result == can_drive(self, ground)

  @cells.all(cell => ground.is_open(cell))
    and every i in 1..@cells.size { floor.is_step(@cells[i - 1], @cells[i]) }
}

// Each cell is open, and is either the one before it, or just beside, above or below that one.
pub spec fn can_drive(route: Route, ground: Floor) -> Bool {
  every i, to in route.cells {
    from = route.cells[max(i - 1, 0)]
    ground.is_open(to)
      and ((to.x == from.x and -1 <= to.y - from.y <= 1)
        or (to.y == from.y and -1 <= to.x - from.x <= 1))
  }
}

pub spec fn position(route: Route, tick: Int) -> Cell {
  route.cells[min(max(tick - route.depart, 0), route.cells.size - 1)]
}

// ## Stops
//
// Stops are always served in order, and for their full stays. A new plan's ticks also have to be
// the earliest at which its path does that, but after a delay they needn't be.

pub fn Route.stops(self) -> List<Stop> { @services.map(service => service.stop) }

// The same path, with the earliest tick for each stop. Returns none if it doesn't serve them all.
pub fn Route.with_stops(self, stops: [Stop]) -> Route? {
  claim if result is some(timed) {
    timed.depart == @depart and timed.cells == @cells and serves_at_earliest_ticks(timed, stops)
  }

  claim every other: List<Service> {
    if serves_at_given_ticks(self, stops, other) { result is not none }
  }

  var services = List<Service>(), since: Int = @depart
  for i, stop in stops {
    invariant are_earliest_services(self, stops[..i], services)
      and since == turn_of(self, services, i)

    invariant every other: List<Service> {
      if serves_at_given_ticks(self, stops, other) { since <= turn_of(self, other, i) }
    }

    tick = try @earliest_service(stop, since)
    services.push(Service { stop, tick })
    since = tick + stop.stay
  }

  Route { ..self, services }
}

// Whether these are the route's stops, and it has the earliest tick for each.
pub fn Route.serves_at_earliest(self, stops: [Stop]) -> Bool {
  claim result == serves_at_earliest_ticks(self, stops)

  if @services.size != stops.size { return false }
  var since: Int = @depart
  for i, stop in stops {
    service = @services[i]
    if service.stop != stop or @earliest_service(stop, since) != service.tick { return false }
    since = service.tick + stop.stay
  }

  true
}

fn Route.earliest_service(self, stop: Stop, since: Int) -> Int? {
  claim match result {
    some(served) => is_earliest_service(self, stop, since, served)
    none => every tick: Int { tick < since or not is_served_at(self, stop, tick) }
  }

  var first = since  // The robot has been in the cell from this tick on, and no sooner one serves.
  for tick in since..@arrival() + 1 {
    invariant since <= first <= tick and tick - first <= stop.stay

    if @at(tick) != stop.cell {
      first = tick + 1
    } else if tick - first == stop.stay {
      return first
    }
  }

  none
}

// These are the route's stops, and each one's tick is the earliest that serves it once the stop
// before it is over.
pub spec fn serves_at_earliest_ticks(route: Route, stops: [Stop]) -> Bool {
  are_earliest_services(route, stops, route.services)
}

spec fn are_earliest_services(route: Route, stops: [Stop], services: [Service]) -> Bool {
  services.size == stops.size and every i, service in services {
    service.stop == stops[i]
      and is_earliest_service(route, service.stop, turn_of(route, services, i), service.tick)
  }
}

// These are the route's stops, and it serves them at the ticks that it has for them.
pub spec fn serves_at_own_ticks(route: Route, stops: [Stop]) -> Bool {
  serves_at_given_ticks(route, stops, route.services)
}

// The path serves the stops at the ticks in `services`, whether or not those are the route's own.
spec fn serves_at_given_ticks(route: Route, stops: [Stop], services: [Service]) -> Bool {
  services.size == stops.size and every i, service in services {
    service.stop == stops[i]
      and service.tick >= turn_of(route, services, i)
      and is_served_at(route, service.stop, service.tick)
  }
}

// The tick from which stop i may be served.
spec fn turn_of(route: Route, services: [Service], i: Int) -> Int {
  if i == 0 { route.depart } else { services[i - 1].tick + services[i - 1].stop.stay }
}

spec fn is_earliest_service(route: Route, stop: Stop, since: Int, tick: Int) -> Bool {
  tick >= since
    and is_served_at(route, stop, tick)
    and every sooner in since..tick { not is_served_at(route, stop, sooner) }
}

// The robot is in the stop's cell for the whole stay, and its trip doesn't end before that does.
spec fn is_served_at(route: Route, stop: Stop, tick: Int) -> Bool {
  tick + stop.stay < route.depart + route.cells.size
    and every during in tick..tick + stop.stay + 1 { position(route, during) == stop.cell }
}

// ## Delays

// The same trip, with all that comes after `now` made later by `ticks`.
pub fn Route.delayed(self, now: Tick, ticks: DelayTicks) -> Route {
  require now < @arrival()
  proved require serves_at_own_ticks(self, @stops())

  claim is_delay_of(result, self, now, ticks)
  claim visits(result.cells) == visits(@cells)

  // The wait may let a stop be served sooner, but its station goes by the tick that it was given.
  services = @services.map(was => if was.tick <= now {
    was
  } else {
    Service { ..was, tick: was.tick + ticks }
  })

  Route { ..@delayed_path(now, ticks), services }
}

fn Route.delayed_path(self, now: Tick, ticks: DelayTicks) -> Route {
  require now < @arrival()

  claim every tick: Int {
    position(result, tick) == delayed_position(self, now, ticks, tick)
  }

  claim visits(result.cells) == visits(@cells)

  if not @has_started(now) {
    return Route { depart: @depart + ticks, cells: @cells, source: :delay }
  }

  driven = now - @depart
  cells = @cells[..driven] + List.filled(ticks, @cells[driven]) + @cells[driven..]
  proof waiting_visits_nothing(@cells, cells, driven, ticks)
  Route { depart: @depart, cells: Frozen.of(cells), source: :delay }
}

// The cells that a path visits, in order, without its waits.
pub spec fn visits(cells: [Cell]) -> [Cell] {
  if cells.size <= 1 { return cells }
  if cells[0] == cells[1] { visits(cells[1..]) } else { [cells[0]] + visits(cells[1..]) }
}

// `longer` is the same path, with a wait of `ticks` in `cells[at]`.
proof fn waiting_visits_nothing(cells: [Cell], longer: [Cell], at: Int, ticks: Int) {
  require 0 <= at < cells.size, ticks >= 0, longer.size == cells.size + ticks
  require every i, cell in longer {
    cell == cells[if i <= at { i } else { max(at, i - ticks) }]
  }

  claim visits(longer) == visits(cells)

  if at > 0 {
    waiting_visits_nothing(cells[1..], longer[1..], at - 1, ticks)
  } else if ticks > 0 {
    waiting_visits_nothing(cells, longer[1..], 0, ticks - 1)
  }
}

// Where the robot is at `tick`, if its trip is delayed by `ticks` at `now`.
pub spec fn delayed_position(trip: Route, now: Int, ticks: Int, tick: Int) -> Cell {
  position(trip, if tick <= now { tick } else { max(now, tick - ticks) })
}

// How many ticks its path then lasts, from departure to arrival.
pub spec fn delayed_length(trip: Route, now: Int, ticks: Int) -> Int {
  trip.cells.size - 1 + (if now < trip.depart { 0 } else { ticks })
}

pub spec fn is_delay_of(delayed: Route, trip: Route, now: Int, ticks: Int) -> Bool {
  delayed.depart == trip.depart + (if now < trip.depart { ticks } else { 0 })
    and delayed.cells.size - 1 == delayed_length(trip, now, ticks)
    and serves_at_own_ticks(delayed, trip.stops())
    and (every i, was in trip.services {
      delayed.services[i].tick == was.tick + (if was.tick <= now { 0 } else { ticks })
    })
    and every tick: Int {
      position(delayed, tick) == delayed_position(trip, now, ticks, tick)
    }
}

// ## Conflicts

// The robots aren't in one cell at `tick`, and don't swap cells on their way to the next. One whose
// trip hasn't started by `now` also keeps its first cell, since the trip may yet be given back.
pub spec fn are_apart_at(a: Route, b: Route, now: Int, tick: Int) -> Bool {
  position(a, tick) != position(b, tick)
    and not (position(a, tick) == position(b, tick + 1)
      and position(b, tick) == position(a, tick + 1))
    and (now >= a.depart or position(b, tick) != a.cells[0])
    and (now >= b.depart or position(a, tick) != b.cells[0])
}

pub spec fn stay_apart(a: Route, b: Route, now: Int) -> Bool {
  every tick: Int {
    if tick >= now { are_apart_at(a, b, now, tick) }
  }
}

// The robot isn't in the cell at `now`, or at any later tick.
pub spec fn avoids(route: Route, cell: Cell, now: Int) -> Bool {
  every tick: Int {
    if tick >= now { position(route, tick) != cell }
  }
}

// Whether two robots could get in each other's way, at `now` or at any later tick.
pub fn conflict(a: Route, b: Route, now: Tick) -> Bool {
  claim result == not stay_apart(a, b, now)

  // Nothing changes while both stand still, so it's enough to look now and while either travels.
  (first_depart, last_depart) = (min(a.depart, b.depart), max(a.depart, b.depart))
  (first_arrival, last_arrival) = (min(a.arrival(), b.arrival()), max(a.arrival(), b.arrival()))
  conflict_at(a, b, now, now)
    or conflict_between(a, b, now, max(first_depart, now), first_arrival)
    or conflict_between(a, b, now, max(max(last_depart, first_arrival), now), last_arrival)
}

fn conflict_between(a: Route, b: Route, now: Tick, first: Int, last: Int) -> Bool {
  claim result == any tick in first..last + 1 { not are_apart_at(a, b, now, tick) }

  for tick in first..last + 1 {
    if conflict_at(a, b, now, tick) { return true }
  }

  false
}

inline fn conflict_at(a: Route, b: Route, now: Tick, tick: Int) -> Bool {
  claim result == not are_apart_at(a, b, now, tick)

  (a_cell, b_cell) = (a.at(tick), b.at(tick))
  a_cell == b_cell
    or (a_cell == b.at(tick + 1) and b_cell == a.at(tick + 1))
    or (not a.has_started(now) and b_cell == a.origin())
    or (not b.has_started(now) and a_cell == b.origin())
}

// A robot whose trip hasn't started is in nobody's way if it stays where it is instead.
pub proof fn staying_is_safe(trip: Route, parked: Route, other: Route, now: Tick) {
  require now < trip.depart, stay_apart(trip, other, now)
  require parked.depart == 0, parked.cells.size == 1, parked.cells[0] == trip.cells[0]

  claim stay_apart(parked, other, now)

  prove are_apart_at(trip, other, now, now)
}
