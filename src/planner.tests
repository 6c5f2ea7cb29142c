import random
import ./helpers { cell_at, trip }
import ./plain_search { soonest_arrival }

// Parks "ann" in the first cell, and "bob" in the second if there is one.
fn fleet_on(drawing: Str, cells: Str) -> Fleet {
  var fleet = Fleet(floor.parse(drawing))
  for i, cell in cells.words().list() { fleet.park(["ann", "bob"][i], cell_at(cell)) }

  fleet
}

test "a route goes around shelves and parked robots" {
  fleet = fleet_on("...\n.#.\n...", "0,0 1,0")
  expect plan(fleet, "ann", cell_at("2,0"), 1) == trip(1, "0,0 0,1 0,2 1,2 2,2 2,1 2,0")
  expect plan(fleet, "ann", cell_at("1,0"), 1) is none
}

test "a robot that's at its goal already doesn't move" {
  expect plan(fleet_on("..", "0,0"), "ann", cell_at("0,0"), 3) == trip(3, "0,0")
}

test "a robot waits in a bay to let another pass" {
  var fleet = fleet_on("......\n##.###\n##.###", "2,2 5,0")
  expect fleet.grant("bob", trip(1, "5,0 4,0 3,0 3,0 3,0 2,0 1,0")) is :granted
  fleet.advance(1)
  expect plan(fleet, "ann", cell_at("5,0"), 2) == trip(2, "2,2 2,1 2,1 2,1 2,1 2,0 3,0 4,0 5,0")
}

test "a robot doesn't park where another has yet to pass, and departs later instead" {
  var fleet = fleet_on("...\n#.#", "1,1 0,0")
  expect fleet.grant("bob", trip(500, "0,0 1,0 2,0")) is :granted
  expect plan(fleet, "ann", cell_at("1,0"), 1) == trip(501, "1,1 1,0")
}

test "a trip has to arrive within 10,000 ticks" {
  var fleet = fleet_on("...\n#.#", "1,1 0,0")
  expect fleet.grant("bob", trip(10_000, "0,0 1,0 2,0")) is :granted
  expect plan(fleet, "ann", cell_at("1,0"), 1) is none
  expect plan(fleet, "ann", cell_at("1,0"), 2) == trip(10_001, "1,1 1,0")
}

test "on crowded floors, plans can be granted, and are as soon as the plain search's" (seed: u32) {
  var rng = random.new(seed)
  rows = List.filled_by(3, _ => List.filled_by(5, _ => if rng.below(6) == 0 { "#" } else { "." }))
  var fleet = Fleet(floor.parse(rows.map(row => row.join("")).join("\n")))
  var cells = List.filled_by(15, i => cell_at("{i % 5},{i / 5}"))
  cells.retain(cell => rows[cell.y][cell.x] == ".")
  rng.shuffle(edit cells)
  for i, cell in cells.first_items(4) { fleet.park("r{i}", cell) }

  for _ in 0..40 {
    robot = rng.choice(fleet.routes.keys()) else return
    if rng.below(3) == 0 { fleet.advance(fleet.now + 1) }
    if fleet.has_trip(robot) { continue }

    goal = cells[rng.below(cells.size)]
    earliest = fleet.now + 1 + rng.below(3)
    found = plan(fleet, robot, goal, earliest)
    expect found?.arrival() == soonest_arrival(fleet, robot, cells, goal, earliest)
    if found is some(proposal) {
      expect proposal.goal() == goal and proposal.depart >= earliest
      expect fleet.grant(robot, proposal) is :granted
    }
  }
}
