// The robots, and the routes that are reserved for them. Only this module can change those.
import ./floor { Cell, Floor }
import ./refusal { Refusal }
import ./route {
  DelayTicks, Route, Stop, Tick, can_drive, position, serves_at_earliest_ticks, serves_at_own_ticks,
  stay_apart,
}

pub const max_robots = 256

// It's cheap to copy, since the copy shares the floor and the routes' cells.
pub type Fleet {
  pub readonly floor: Frozen<Floor>,
  pub readonly now: Tick = 0,
  pub readonly routes: Map<Text, Route> = Map(),
  // Room is made whenever a robot is removed, gives back its trip, is delayed or sets off. This
  // counts every time, even if no way is any clearer for it.
  pub readonly times_room_made: Int = 0,
}
  claim every a, a_route in @routes {
    every b, b_route in @routes { a == b or stay_apart(a_route, b_route, @now) }
  }
  claim every _, reserved in @routes { can_drive(reserved, @floor) }
  claim every _, reserved in @routes { serves_at_own_ticks(reserved, reserved.stops()) }
  // Only a delay leaves a stop with a later tick than its path needs.
  claim every _, reserved in @routes {
    reserved.source is :delay or serves_at_earliest_ticks(reserved, reserved.stops())
  }
  // The robots are real, so no change may move one.
  claim every method {
    @floor == old @floor and @now >= old @now and every robot, was in old @routes {
      if @routes.get(robot) is some(next) { position(next, old @now) == position(was, old @now) }
    }
  }
  // Stations work by their stops' ticks. So once a trip is under way, a tick that has come never
  // changes, and one that's still to come never gets earlier.
  claim every method {
    every robot, was in old @routes {
      if was.depart <= old @now < was.arrival() {
        @routes.get(robot) is some(next) and keeps_its_word(next, was, old @now)
      }
    }
  }
  // Only a delay may touch a trip that's under way.
  claim every method except [delay] {
    every robot, was in old @routes {
      if was.depart <= old @now < was.arrival() { @routes.get(robot) == was }
    }
  }

spec fn keeps_its_word(next: Route, was: Route, now: Int) -> Bool {
  next.services.size == was.services.size and every i, told in was.services {
    next.services[i].stop == told.stop
      and next.services[i].tick >= told.tick
      and (told.tick > now or next.services[i].tick == told.tick)
  }
}

pub fn Fleet.new(take floor: Floor) -> Fleet { Fleet { floor: Frozen.of(floor) } }

// Whether the robot has a trip that it hasn't finished, or hasn't even started.
pub fn Fleet.has_trip(self, robot: Str) -> Bool {
  @routes.get(robot) is some(trip) and @now < trip.arrival()
}

// Whether the robot could follow `wanted` without getting in any other's way.
pub fn Fleet.has_room_for(self, robot: Str, wanted: Route) -> Bool {
  claim result == has_room(self, robot, wanted)

  @routes.all((other, theirs) => other == robot or not route.conflict(wanted, theirs, @now))
}

spec fn has_room(fleet: Fleet, robot: Str, wanted: Route) -> Bool {
  every other, theirs in fleet.routes { other == robot or stay_apart(wanted, theirs, fleet.now) }
}

// The robot's route is `reserved`, or is gone if that's none, and nothing else has changed.
pub spec fn only_reserves(before: Fleet, after: Fleet, robot: Str, reserved: Route?) -> Bool {
  after.now == before.now
    and after.floor == before.floor
    and after.routes.get(robot) == reserved
    and every other: Text {
      other == robot or after.routes.get(other) == before.routes.get(other)
    }
}

// No robot is in the cell now, and none is due there later.
pub spec fn is_free(fleet: Fleet, cell: Cell) -> Bool {
  every _, theirs in fleet.routes { route.avoids(theirs, cell, fleet.now) }
}

// Puts a new robot on the floor.
pub fn Fleet.park(edit self, robot: Str, cell: Cell) {
  claim succeeds
    == (not (old @routes).has(robot)
      and (old @routes).size < max_robots
      and @floor.is_open(cell)
      and is_free(old self, cell))

  claim if succeeds { only_reserves(old self, self, robot, Route.parked(cell)) }
  claim if fails { identical(self, old self) }

  if @routes.has(robot) { fail Refusal.name_taken }
  if @routes.size >= max_robots { fail Refusal.too_many_robots }
  if not @floor.is_open(cell) { fail Refusal.not_floor }
  parked = Route.parked(cell)
  if not @has_room_for(robot, parked) { fail Refusal.reserved }
  @routes[robot] = parked
}

// Takes a parked robot off the floor.
pub fn Fleet.remove(edit self, robot: Str) {
  claim succeeds == ((old @routes).has(robot) and not (old self).has_trip(robot))
  claim every other: Text {
    other == robot or @routes.get(other) == (old @routes).get(other)
  }

  claim if succeeds { not @routes.has(robot) } else { identical(self, old self) }

  if not @routes.has(robot) { fail Refusal.unknown_robot }
  if @has_trip(robot) { fail Refusal.busy }
  @routes.swap_remove(robot)
  @times_room_made += 1
}

pub fn Fleet.advance(edit self, tick: Tick) {
  claim succeeds == (tick >= old @now)
  claim @now == max(tick, old @now) and identical(@routes, old @routes)

  if tick < @now { fail Refusal.past_tick }
  if @routes.any((_, trip) => @now < trip.depart <= tick) { @times_room_made += 1 }
  @now = tick
}

// A plan can go stale while it's being worked out. If that's for several reasons, the first is
// given.
pub type Verdict =
  | granted
  | upset    // A robot has been parked or delayed in its way.
  | late     // Time has passed its departure.
  | spoiled  // Another search has been granted a cell that it needs.

// A robot that was parked or delayed is in the plan's way.
pub spec fn is_upset(fleet: Fleet, robot: Str, plan: Route) -> Bool {
  any other, theirs in fleet.routes {
    other != robot
      and theirs.source is :parking | :delay
      and not stay_apart(plan, theirs, fleet.now)
  }
}

pub spec fn fits(fleet: Fleet, robot: Str, plan: Route) -> Bool {
  plan.depart > fleet.now and has_room(fleet, robot, plan)
}

// Checks a parked robot's plan against the reservations as they are now, and reserves it if it
// fits.
pub fn Fleet.grant(edit self, robot: Str, plan: Route) -> Verdict {
  require not @has_trip(robot), @routes.get(robot)?.goal() == plan.origin()
  require plan.is_drivable(@floor)
  proved require serves_at_earliest_ticks(plan, plan.stops())

  claim (result is :granted) == fits(old self, robot, plan)
  claim (result is :upset) == is_upset(old self, robot, plan)
  claim if result is :granted { only_reserves(old self, self, robot, plan) }
  claim if result is not :granted { identical(self, old self) }

  is_blocked = not @has_room_for(robot, plan)
  if is_blocked and @has_upset(robot, plan) { return :upset }
  if plan.has_started(@now) { return :late }
  if is_blocked { return :spoiled }
  @routes[robot] = plan
  :granted
}

// Whether the plan runs into a route that didn't come from a search, so that no grant is to blame.
fn Fleet.has_upset(self, robot: Str, plan: Route) -> Bool {
  @routes.any((other, theirs) => {
    other != robot and theirs.source is not :search and route.conflict(plan, theirs, @now)
  })
}

// Whether one of `before`'s robots has let go of something that it had reserved, so that a plan
// might fit now that didn't then. Only the two fleets are compared. So a robot that was parked and
// removed in between has made room, but hasn't cleared a way.
pub fn Fleet.has_cleared_a_way_since(self, before: Fleet) -> Bool {
  claim if identical(self, before) { not result }

  // If none has, any plan that fits now would have fitted then.
  claim if not result and before.now <= @now {
    every robot, _ in before.routes {
      every plan: Route {
        if not before.has_trip(robot)
            and plan.cells[0] == position(@routes[robot], @now)
            and fits(self, robot, plan) {
          fits(before, robot, plan)
        }
      }
    }
  }

  before.routes.any((robot, was) => {
    current = @routes.get(robot) else return true
    if current == was { return was.has_started(@now) != was.has_started(before.now) }

    // A robot that was parked stays in the way until its new trip starts.
    before.has_trip(robot) or current.has_started(@now) or current.origin() != was.goal()
  })
}

// Drops a trip that hasn't started. There's no need to look at the other robots, since none of them
// was allowed to plan through this one's cell.
pub fn Fleet.give_back(edit self, robot: Str) {
  spec booked = (old @routes).get(robot)

  claim succeeds == (booked is some(unstarted) and old @now < unstarted.depart)
  claim if succeeds {
    booked is some(dropped)
      and only_reserves(old self, self, robot, Route.parked(position(dropped, @now)))
  }

  claim if fails { identical(self, old self) }

  trip = @routes.get(robot) else fail Refusal.unknown_robot
  if not @has_trip(robot) { fail Refusal.no_trip }
  if trip.has_started(@now) { fail Refusal.started }
  parked = Route.parked(trip.origin())
  prove every other, theirs in @routes { other == robot or stay_apart(parked, theirs, @now) } by {
    if other != robot { route.staying_is_safe(trip, parked, theirs, @now) }
  }

  @routes[robot] = parked
  @times_room_made += 1
}

// If the robot were delayed, it would share a cell with another, swap cells with one, or enter the
// cell of one whose trip hasn't started.
pub spec fn delay_collides(fleet: Fleet, robot: Str, ticks: Int) -> Bool {
  fleet.routes.get(robot) is some(trip) and any other, theirs in fleet.routes {
    other != robot and any tick: Int {
      here = route.delayed_position(trip, fleet.now, ticks, tick)
      next = route.delayed_position(trip, fleet.now, ticks, tick + 1)
      tick >= fleet.now
        and (here == position(theirs, tick)
          or (here == position(theirs, tick + 1) and next == position(theirs, tick))
          or (here == theirs.cells[0] and fleet.now < theirs.depart))
    }
  }
}

// The robot's trip has been delayed, and nothing else has changed.
pub spec fn only_delays(before: Fleet, after: Fleet, robot: Str, ticks: Int) -> Bool {
  before.routes.get(robot) is some(trip)
    and after.routes.get(robot) is some(delayed)
    and route.is_delay_of(delayed, trip, before.now, ticks)
    and only_reserves(before, after, robot, delayed)
}

// Makes the rest of a trip later, unless that would put the robot in another's way.
pub fn Fleet.delay(edit self, robot: Str, ticks: DelayTicks) {
  claim succeeds
    == ((old self).has_trip(robot)
      and route.delayed_length((old @routes)[robot], @now, ticks) <= 10_000
      and not delay_collides(old self, robot, ticks))

  claim if succeeds { only_delays(old self, self, robot, ticks) } else { identical(self, old self) }

  // No robot's past is rewritten, and none is sent another way.
  claim every name, was in old @routes {
    @routes.get(name) is some(next)
      and route.visits(next.cells) == route.visits(was.cells)
      and every tick: Int { tick > @now or position(next, tick) == position(was, tick) }
  }

  trip = @routes.get(robot) else fail Refusal.unknown_robot
  if not @has_trip(robot) { fail Refusal.no_trip }
  delayed = trip.delayed(@now, ticks)
  if delayed.arrival() - delayed.depart > route.max_trip_ticks { fail Refusal.too_long }
  if not @has_room_for(robot, delayed) { fail Refusal.reserved }
  @routes[robot] = delayed
  @times_room_made += 1
}

// What the fleet's claim comes to, in terms of where its robots are.
pub proof fn robots_never_collide(fleet: Fleet, a: Text, b: Text, tick: Int) {
  require a != b, fleet.routes.has(a), fleet.routes.has(b), tick >= fleet.now

  claim position(fleet.routes[a], tick) != position(fleet.routes[b], tick)
  claim position(fleet.routes[a], tick + 1) != position(fleet.routes[b], tick)
    or position(fleet.routes[b], tick + 1) != position(fleet.routes[a], tick)
}

// While a robot is parked or its trip hasn't started, no other is due in its cell, however late.
pub proof fn robot_keeps_its_cell(fleet: Fleet, robot: Text, other: Text, tick: Int) {
  require robot != other, fleet.routes.has(robot), fleet.routes.has(other), tick >= fleet.now
  require not fleet.has_trip(robot) or fleet.now < fleet.routes[robot].depart

  claim position(fleet.routes[other], tick) != position(fleet.routes[robot], fleet.now)
}

// While a station works by the tick that it was given for stop i, that robot is there and no other
// is. By then the trip can't be given back, and until then the robot can't be sent elsewhere.
pub proof fn station_has_its_robot(fleet: Fleet, robot: Text, stops: [Stop], i: Int, tick: Int) {
  require fleet.routes.has(robot),
    serves_at_own_ticks(fleet.routes[robot], stops),
    0 <= i < stops.size
  require tick >= fleet.now, 0 <= tick - fleet.routes[robot].services[i].tick <= stops[i].stay

  claim every name, reserved in fleet.routes {
    (position(reserved, tick) == stops[i].cell) == (name == robot)
  }

  claim tick >= fleet.routes[robot].depart
  claim tick == fleet.now or fleet.has_trip(robot)
}
