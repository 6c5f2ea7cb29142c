import random
import ./helpers { cell_at, stops_at, trip }
import ./plain_search { soonest_arrival }

// Parks "ann" in the first cell, and "bob" in the second if there is one.
fn fleet_on(drawing: Str, cells: Str) -> Fleet {
  var fleet = Fleet(floor.parse(drawing))
  for i, cell in cells.words().list() { fleet.park(["ann", "bob"][i], cell_at(cell)) }

  fleet
}

test "a route goes around shelves and parked robots" {
  fleet = fleet_on("...\n.#.\n...", "0,0 1,0")
  expect plan(fleet, "ann", [], cell_at("2,0"), 1) == trip(1, "0,0 0,1 0,2 1,2 2,2 2,1 2,0")
  expect plan(fleet, "ann", [], cell_at("1,0"), 1) is none
}

test "a route is found however far out of its way it has to go, unless that's blocked too" {
  var fleet = fleet_on(".#.\n".repeat(100) + "...", "0,0")
  expect plan(fleet, "ann", [], cell_at("2,0"), 1)?.arrival() == 203

  fleet.park("bob", cell_at("1,100"))
  expect plan(fleet, "ann", [], cell_at("2,0"), 1) is none
}

test "a search that's too large to keep nearby still finds its route" {
  // A wall runs down the middle of the floor, and its only door is in the last row.
  row = "{".".repeat(255)}#{".".repeat(256)}\n"
  fleet = fleet_on(row.repeat(511) + ".".repeat(512), "0,0")
  expect plan(fleet, "ann", [], cell_at("511,0"), 1, margin: 500)?.arrival() == 1 + 3 * 511
}

test "a search tells having no path from growing too large" {
  (drawing, max_gaps, outcome): (Str, Int, Outcome) = each(
    (".....", 5, :found(trip(1, "0,0 1,0 2,0 3,0 4,0"))),
    ("...#.", 5, :no_path),
    (".....", 3, :too_large),
  )
  (origin, goal) = (cell_at("0,0"), cell_at("4,0"))
  var table = Timetable(fleet_on(drawing, "0,0"), "ann", 1)
  var frontier = Frontier(edit table, [], goal)
  wanted = Itinerary { origin, stops: [], goal, start: 1, deadline: 9 }
  expect frontier.search(edit table, wanted, max_gaps) == outcome
}

test "a robot that's at its goal already doesn't move" {
  expect plan(fleet_on("..", "0,0"), "ann", [], cell_at("0,0"), 3) == trip(3, "0,0")
}

test "a robot waits in a bay to let another pass" {
  var fleet = fleet_on("......\n##.###\n##.###", "2,2 5,0")
  expect fleet.grant("bob", trip(1, "5,0 4,0 3,0 3,0 3,0 2,0 1,0")) is :granted
  fleet.advance(1)
  expect plan(fleet, "ann", [], cell_at("5,0"), 2) == trip(2, "2,2 2,1 2,1 2,1 2,1 2,0 3,0 4,0 5,0")
}

test "a robot doesn't park where another has yet to pass, and departs later instead" {
  var fleet = fleet_on("...\n#.#", "1,1 0,0")
  expect fleet.grant("bob", trip(500, "0,0 1,0 2,0")) is :granted
  expect plan(fleet, "ann", [], cell_at("1,0"), 1) == trip(501, "1,1 1,0")
}

test "a trip has to arrive within 10,000 ticks" {
  var fleet = fleet_on("...\n#.#", "1,1 0,0")
  expect fleet.grant("bob", trip(10_000, "0,0 1,0 2,0")) is :granted
  expect plan(fleet, "ann", [], cell_at("1,0"), 1) is none
  expect plan(fleet, "ann", [], cell_at("1,0"), 2) == trip(10_001, "1,1 1,0")
}

// Ann's plan, from tick 1 on, as its departure, its cells and its stops' ticks.
fn errand(fleet: Fleet, stops: Str, goal: Str) -> Text? {
  found = try plan(fleet, "ann", stops_at(stops), cell_at(goal), 1)
  stop_ticks = found.services.map(service => service.tick)
  "{found.depart} {found.cells.map(cell => "{cell}").join(" ")} {stop_ticks}"
}

test "a robot goes past a stop whose turn hasn't come" {
  expect errand(fleet_on("...", "0,0"), "2,0:0 1,0:1", "0,0") == "1 0,0 1,0 2,0 1,0 1,0 0,0 [3, 4]"
}

test "a robot that never moves still has its stays in its path" {
  expect errand(fleet_on("..", "0,0"), "0,0:1 0,0:0 0,0:1", "0,0") == "1 0,0 0,0 0,0 [1, 2, 2]"
}

test "a wait before the first move is a later departure, but a stay there is part of the path" {
  var fleet = fleet_on("...\n#.#", "1,1 0,0")
  expect fleet.grant("bob", trip(500, "0,0 1,0 2,0")) is :granted
  expect errand(fleet, "1,1:2", "1,0") == "499 1,1 1,1 1,1 1,0 [499]"
}

test "a robot may serve a stop at its goal, and then step aside before it stays for good" {
  var fleet = fleet_on("...\n#.#", "1,1 0,0")
  expect fleet.grant("bob", trip(5, "0,0 1,0 2,0")) is :granted
  expect errand(fleet, "1,0:2", "1,0") == "1 1,1 1,0 1,0 1,0 1,1 1,1 1,0 [2]"
}

// Bob crosses Ann's goal at 4,0 at tick 21, so she can't arrive before 22.
fn errand_with_wait(stops: Str) -> Route {
  var fleet = fleet_on("......", "0,0 5,0")
  expect fleet.grant("bob", trip(20, "5,0 4,0 5,0")) is :granted
  found = plan(fleet, "ann", stops_at(stops), cell_at("4,0"), 1) else panic("there's a path")
  expect found.arrival() == 22
  found
}

test "a trip is put off if it would wait at a stop, even one that it has left and come back to" {
  (stops, depart) = each(("3,0:2", 16), ("3,0:0", 18), ("3,0:1 3,0:1", 16), ("3,0:1 1,0:1", 12))
  expect errand_with_wait(stops).depart == depart
}

test "a trip isn't put off if it waits elsewhere, and its stays in one cell aren't waits" {
  expect errand_with_wait(each("", "2,0:2", "2,0:2 2,0:0 2,0:2", "0,0:2 1,0:1")).depart == 1
}

test "a trip isn't put off for waiting in a stop whose turn hasn't come" {
  var fleet = fleet_on("....", "0,0 3,0")
  expect fleet.grant("bob", trip(1, "3,0 2,0 2,0 2,0 2,0 3,0")) is :granted
  expect errand(fleet, "2,0:0 1,0:0", "0,0") == "1 0,0 1,0 1,0 1,0 1,0 2,0 1,0 0,0 [6, 7]"
}

test "a robot crosses a stop without serving it, if the stay doesn't fit yet" {
  // Bob soon takes 1,0 for good, and gets there by way of the stop at 2,0.
  var fleet = fleet_on("....\n##.#", "0,0 3,0")
  expect fleet.grant("bob", trip(4, "3,0 2,0 1,0")) is :granted
  expect errand(fleet, "2,0:2", "2,1") == "1 0,0 1,0 2,0 2,1 2,1 2,0 2,0 2,0 2,1 [6]"
}

test "a cell that another robot will keep can be a stop until then, but not a goal" {
  var fleet = fleet_on("...", "0,0 2,0")
  expect fleet.grant("bob", trip(4, "2,0 1,0")) is :granted
  expect errand(fleet, "1,0:2", "0,0") == "1 0,0 1,0 1,0 1,0 0,0 [2]"
  expect errand(fleet, "1,0:3", "0,0") is none

  var table = Timetable(fleet, "ann", 1)
  expect not needs_taken_cell(edit table, stops_at("1,0:3"), cell_at("0,0"))
  expect needs_taken_cell(edit table, stops_at(each("1,0:4", "2,0:0")), cell_at("0,0"))
  expect needs_taken_cell(edit table, [], cell_at(each("1,0", "2,0")))
}

test "the 10,000 ticks cover the stays" {
  fleet = fleet_on("...", "0,0")
  expect plan(fleet, "ann", stops_at("1,0:4999 1,0:4999"), cell_at("2,0"), 1)?.arrival() == 10_001
  expect errand(fleet, "1,0:4999 1,0:5000", "2,0") is none
  expect errand(fleet, "1,0:1000000000000000 ".repeat(8), "2,0") is none
}

// Whether the robot ever stands still in a stop that it has served, and isn't serving one.
fn idles_in_station(path: Route) -> Bool {
  any tick in path.depart..path.arrival() {
    path.at(tick) == path.at(tick + 1)
      and path.services.any(served => served.stop.cell == path.at(tick) and served.tick <= tick)
      and not path.services.any(served => served.tick <= tick < served.tick + served.stop.stay)
  }
}

test "on crowded floors, plans can be granted, and are as soon as the plain search's" (seed: u32) {
  most_stops = each(0, 3, 8)
  margin: Size = each(0, first_margin)  // On so small a floor, only 0 leaves any of it out.
  var rng = random.new(seed)
  rows = List.filled_by(3, _ => List.filled_by(5, _ => if rng.below(6) == 0 { "#" } else { "." }))
  var fleet = Fleet(floor.parse(rows.map(row => row.join("")).join("\n")))
  var cells = List.filled_by(15, i => cell_at("{i % 5},{i / 5}"))
  cells.retain(cell => rows[cell.y][cell.x] == ".")
  rng.shuffle(edit cells)
  for i, cell in cells.first_items(4) { fleet.park("r{i}", cell) }

  for _ in 0..40 {
    robot = rng.choice(fleet.routes.keys()) else return
    if rng.below(3) == 0 { fleet.advance(fleet.now + 1) }
    if fleet.has_trip(robot) { continue }

    stops = List.filled_by(rng.below(most_stops + 1), _ => Stop {
      cell: cells[rng.below(cells.size)],
      stay: Tick(rng.below(4)),
    })

    goal = cells[rng.below(cells.size)]
    earliest = fleet.now + 1 + rng.below(3)
    found = plan(fleet, robot, stops, goal, earliest, margin)
    expect found?.arrival() == soonest_arrival(fleet, robot, cells, stops, goal, earliest)
    if found is some(proposal) {
      expect proposal.goal() == goal
        and proposal.depart >= earliest
        and proposal.serves_at_earliest(stops)

      // A station is kept for longer than was asked only if leaving home later would cost time.
      if idles_in_station(proposal) {
        later = soonest_arrival(fleet, robot, cells, stops, goal, proposal.depart + 1)
        expect later != proposal.arrival()
      }

      // Any other trip is left as the first search found it.
      var table = Timetable(fleet, robot, earliest)
      origin = proposal.origin()
      wanted = Itinerary { origin, stops, goal, start: earliest, deadline: proposal.arrival() }
      early = soonest_path(edit table, wanted, margin)
      expect early is some(first) and (first == proposal or idles_in_station(first))

      expect fleet.grant(robot, proposal) is :granted
    }
  }
}
