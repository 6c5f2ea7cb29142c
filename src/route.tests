import ./helpers { cell_at, trip }

test "a robot stands in its first cell before a trip, and in its last one afterward" {
  route = trip(2, "0,0 1,0 1,0 2,0")
  expect List.filled_by(8, tick => route.at(tick).x) == [0, 0, 0, 1, 1, 2, 2, 2]
  expect not route.has_started(1) and route.has_started(2)
}

test "a drivable route stays on open floor, and never jumps" {
  ground = floor.parse("..#\n...")
  expect trip(0, "0,0 1,0 1,0 1,1 2,1").is_drivable(ground)
  expect not trip(0, each("1,0 2,0", "0,0 1,1", "0,1 2,1", "2,1 3,1")).is_drivable(ground)
}

test "robots may cross one cell at different ticks, but not at the same one" {
  across = trip(0, "0,1 1,1 2,1")
  expect conflict(across, trip(0, "1,0 1,1 1,2"), 0)
  expect not conflict(across, trip(1, "1,0 1,1 1,2"), 0)
}

test "one robot may follow another, but they may not swap" {
  expect not conflict(trip(0, "0,0 1,0"), trip(0, "1,0 2,0"), 0)
  expect conflict(trip(0, "0,0 1,0"), trip(0, "1,0 0,0"), 0)
}

test "a robot keeps its last cell, however much later another comes" {
  later = trip(1_000_000_000_000, "1,0 1,1 1,2")
  expect conflict(trip(0, "0,1 1,1"), later, 0)
  expect conflict(later, Route.parked(cell_at("1,1")), 0)
}

test "a robot keeps its first cell until its trip has started" {
  leaving = trip(5, "1,0 2,0")
  coming = trip(9, "0,0 1,0")
  expect conflict(leaving, coming, 4) and conflict(coming, leaving, 4)
  expect not conflict(leaving, coming, 5)
}

test "the past doesn't matter" {
  expect not conflict(trip(0, "0,1 1,1 2,1"), Route.parked(cell_at("1,1")), 2)
}
