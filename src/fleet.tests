import ./helpers { cell_at, trip }

// Ann is at the left of an open floor's middle row, and Bob is at the top of its middle column.
fn crossing() -> Fleet {
  var fleet = Fleet(floor.parse("...\n...\n..."))
  fleet.park("ann", cell_at("0,1"))
  fleet.park("bob", cell_at("1,0"))
  fleet
}

test "a plan is spoiled by one that was granted first" {
  var fleet = crossing()
  expect fleet.grant("ann", trip(1, "0,1 1,1 2,1")) is :granted
  expect fleet.grant("bob", trip(1, "1,0 1,1 1,2")) is :spoiled
  expect not fleet.has_trip("bob")
  expect fleet.grant("bob", trip(2, "1,0 1,1 1,2")) is :granted
}

test "a plan is late once its tick has begun" {
  var fleet = crossing()
  fleet.advance(4)
  expect fleet.grant("ann", trip(4, "0,1 1,1")) is :late
  expect fleet.grant("ann", trip(5, "0,1 1,1")) is :granted
  expect fleet.advance(3) fails :past_tick
}

test "a robot can't be parked where another has yet to pass" {
  var fleet = crossing()
  expect fleet.grant("ann", trip(1, "0,1 1,1 2,1")) is :granted
  fleet.advance(2)
  expect fleet.park("cy", cell_at(each("1,1", "2,1"))) fails :reserved
  fleet.advance(3)
  fleet.park("cy", cell_at("1,1"))
}

test "a trip that's given back frees its path, and the robot still has its cell" {
  var fleet = crossing()
  expect fleet.grant("ann", trip(1, "0,1 1,1 2,1")) is :granted
  expect fleet.grant("bob", trip(5, "1,0 0,0 0,1")) is :spoiled

  fleet.give_back("ann")
  expect fleet.routes["ann"].at(9) == cell_at("0,1")
  expect fleet.grant("bob", trip(1, "1,0 1,1 2,1")) is :granted
}

test "only a trip that hasn't started can be given back" {
  var fleet = crossing()
  expect fleet.give_back("cy") fails :unknown_robot
  expect fleet.give_back("ann") fails :no_trip
  expect fleet.grant("ann", trip(1, "0,1 1,1 2,1")) is :granted
  fleet.advance(each(1, 2))
  expect fleet.give_back("ann") fails :started
  fleet.advance(3)
  expect fleet.give_back("ann") fails :no_trip
}

test "a delay frees the ticks that the trip had, and reserves the later ones" {
  var fleet = crossing()
  expect fleet.grant("ann", trip(1, "0,1 1,1 2,1")) is :granted
  fleet.delay("ann", 1)
  expect fleet.grant("bob", trip(2, "1,0 1,1 1,2")) is :upset
  expect fleet.grant("bob", trip(1, "1,0 1,1 1,2")) is :granted
}

test "a delay that would run into another robot is refused, and changes nothing" {
  (bobs, ticks): (Str, DelayTicks) = each(
    ("1,0 1,1 1,2", 1),      // Ann would reach the crossing as Bob does,
    ("1,0 1,1", 9000),       // or after he has parked there,
    ("1,0 1,1 0,1 0,2", 2),  // or swap cells with him,
    ("1,0 0,0 0,1 0,2", 3),  // or still be in her cell when he comes.
  )
  var fleet = crossing()
  expect fleet.grant("ann", trip(1, "0,1 1,1 2,1")) is :granted
  fleet.advance(1)
  expect fleet.grant("bob", trip(2, bobs)) is :granted

  before = fleet
  expect fleet.delay("ann", ticks) fails :reserved
  expect fleet == before
}

test "a longer delay may fit where a shorter one doesn't" {
  var fleet = crossing()
  expect fleet.grant("ann", trip(1, "0,1 1,1 2,1")) is :granted
  expect fleet.grant("bob", trip(2, "1,0 1,1 1,2")) is :granted
  expect fleet.delay("ann", 1) fails :reserved
  expect fleet.delay("ann", 2) succeeds
}

test "a delay's refusals come in order" {
  var fleet = crossing()
  expect fleet.delay("cy", 10_000) fails :unknown_robot
  expect fleet.delay("ann", 10_000) fails :no_trip
  expect fleet.grant("ann", trip(1, "0,1 1,1 2,1")) is :granted
  expect fleet.grant("bob", trip(5, "1,0 1,1")) is :granted
  expect fleet.delay("ann", 10_000) fails :reserved  // A later departure makes the path no longer.
  fleet.advance(1)
  expect fleet.delay("ann", 9999) fails :too_long
  expect fleet.delay("ann", 9998) fails :reserved
  fleet.advance(3)
  expect fleet.delay("ann", 10_000) fails :no_trip
}

test "a fleet has at most 256 robots" {
  var fleet = Fleet(floor.parse(".".repeat(257)))
  for x in 0..256 { fleet.park("r{x}", cell_at("{x},0")) }

  expect fleet.park("extra", cell_at("256,0")) fails :too_many_robots
  fleet.remove("r0")
  expect fleet.park("extra", cell_at("256,0")) succeeds
}
