import ./helpers { cell_at, trip }

// Ann leaves at tick 2, waits a tick in the second cell, and parks in the fourth.
fn with_anns_trip(now: Tick) -> Fleet {
  var fleet = Fleet(floor.parse("....#."))
  fleet.park("ann", cell_at("0,0"))
  fleet.park("bob", cell_at("5,0"))
  expect fleet.grant("ann", trip(2, "0,0 1,0 1,0 2,0 3,0")) is :granted
  fleet.advance(now)
  fleet
}

fn describe(table: Timetable) -> Text {
  table.gaps
    .map(gap => {
      last = if gap.last == end_of_time { "" } else { "{gap.last}" }
      "{gap.cell.x}:{gap.first}..{last}"
    })
    .join(" ")
}

test "a cell is free between other robots' stays, unless one is parked there" {
  table = Timetable(with_anns_trip(0), "bob", 1)
  expect describe(table) == "1:1..2 1:5.. 2:1..4 2:6.. 3:1..5 5:1.."
}

test "a robot's first cell is free once its trip has started" {
  table = Timetable(with_anns_trip(2), "bob", 3)
  expect describe(table) == "0:3.. 1:5.. 2:3..4 2:6.. 3:3..5 5:3.."
}

test "gaps that have ended are passed over" {
  table = Timetable(with_anns_trip(0), "bob", 1)
  expect table.gaps_from(2, 4) == (2, 4)
  expect table.gaps_from(2, 5) == (3, 4)
  expect table.gaps_from(4, 1) == (5, 5)
}

test "moving into the cell that a robot leaves for yours is a swap" {
  gaps = Timetable(with_anns_trip(0), "bob", 1).gaps
  expect is_swap(gaps[2], gaps[1], 5)
  expect not is_swap(gaps[2], gaps[0], 2)
}
