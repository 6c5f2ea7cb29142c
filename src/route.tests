import ./helpers { cell_at, stops_at, trip }

fn Route.stop_ticks(self) -> List<Int> { @services.map(service => service.tick) }

test "a robot stands in its first cell before a trip, and in its last one afterward" {
  route = trip(2, "0,0 1,0 1,0 2,0")
  expect List.filled_by(8, tick => route.at(tick).x) == [0, 0, 0, 1, 1, 2, 2, 2]
  expect not route.has_started(1) and route.has_started(2)
}

test "a drivable route stays on open floor, and never jumps" {
  ground = floor.parse("..#\n...")
  expect trip(0, "0,0 1,0 1,0 1,1 2,1").is_drivable(ground)
  expect not trip(0, each("1,0 2,0", "0,0 1,1", "0,1 2,1", "2,1 3,1")).is_drivable(ground)
}

test "robots may cross one cell at different ticks, but not at the same one" {
  across = trip(0, "0,1 1,1 2,1")
  expect conflict(across, trip(0, "1,0 1,1 1,2"), 0)
  expect not conflict(across, trip(1, "1,0 1,1 1,2"), 0)
}

test "one robot may follow another, but they may not swap" {
  expect not conflict(trip(0, "0,0 1,0"), trip(0, "1,0 2,0"), 0)
  expect conflict(trip(0, "0,0 1,0"), trip(0, "1,0 0,0"), 0)
}

test "a robot keeps its last cell, however much later another comes" {
  later = trip(1_000_000_000_000, "1,0 1,1 1,2")
  expect conflict(trip(0, "0,1 1,1"), later, 0)
  expect conflict(later, Route.parked(cell_at("1,1")), 0)
}

test "a robot keeps its first cell until its trip has started" {
  leaving = trip(5, "1,0 2,0")
  coming = trip(9, "0,0 1,0")
  expect conflict(leaving, coming, 4) and conflict(coming, leaving, 4)
  expect not conflict(leaving, coming, 5)
}

test "the past doesn't matter" {
  expect not conflict(trip(0, "0,1 1,1 2,1"), Route.parked(cell_at("1,1")), 2)
}

// It's in 1,0 at tick 6, and again from 8 to 10.
fn there_and_back() -> Route { trip(5, "0,0 1,0 2,0 1,0 1,0 1,0 0,0") }

test "each stop is served at the earliest tick that's in turn, and leaves time for its stay" {
  (stops, ticks): (Str, List<Int>) = each(
    ("", []),
    ("1,0:0", [6]),
    ("1,0:1", [8]),
    ("2,0:0 1,0:0", [7, 8]),
    ("1,0:1 1,0:1 1,0:0", [8, 9, 10]),
    ("0,0:0 0,0:0 2,0:0 0,0:0", [5, 5, 7, 11]),
  )
  route = there_and_back().with_stops(stops_at(stops)) else panic("the stops are served")
  expect route.stop_ticks() == ticks and route.serves_at_earliest(stops_at(stops))
}

test "a stop isn't served out of turn, too briefly, or by standing still outside the trip" {
  stops = stops_at(each("3,0:0", "1,0:1 2,0:0", "1,0:3", "1,0:2 1,0:1", "0,0:1"))
  expect there_and_back().with_stops(stops) is none
}

test "a route doesn't serve its stops at ticks that are wrong, late, missing or extra" {
  stop_ticks: List<Int> = each([6], [7], [9], [], [8, 8])
  stops = stops_at("1,0:1")
  services = stop_ticks.map(tick => Service { stop: stops[0], tick })
  expect not Route { ..there_and_back(), services }.serves_at_earliest(stops)
}

fn there_and_back_for(stops: Str) -> Route {
  there_and_back().with_stops(stops_at(stops)) else panic("the stops are served")
}

test "a route doesn't serve other stops than its own, even if their ticks would be the same" {
  expect not there_and_back_for("1,0:1").serves_at_earliest(stops_at("1,0:2"))
}

test "a delay puts off the departure, or once that has come, holds the robot where it is" {
  (now, expected): (Tick, Route) = each(
    (0, trip(7, "0,0 1,0 2,0")),
    (4, trip(7, "0,0 1,0 2,0")),
    (5, trip(5, "0,0 0,0 0,0 1,0 2,0")),
    (6, trip(5, "0,0 1,0 1,0 1,0 2,0")),
  )
  expect trip(5, "0,0 1,0 2,0").delayed(now, 2) == Route { ..expected, source: :delay }
}

test "a delay moves the stops that are still to come, and not those that have begun" {
  (now, ticks): (Tick, List<Int>) =
    each((4, [10, 11, 14]), (6, [10, 11, 14]), (7, [7, 11, 14]), (8, [7, 8, 14]), (10, [7, 8, 14]))
  expect there_and_back_for("2,0:0 1,0:2 0,0:0").delayed(now, 3).stop_ticks() == ticks
}

test "a wait in a cell that the robot was only to cross doesn't serve its stop, however long" {
  route = there_and_back_for("1,0:2")
  expect route.stop_ticks() == [8]
  expect route.delayed(6, 1).stop_ticks() == [9] and route.delayed(6, 2).stop_ticks() == [10]
  expect route.delayed(6, 1).delayed(7, 1).stop_ticks() == [10]
}
