import ./helpers { cell_at, trip }

// Ann leaves at tick 2, waits a tick in the second cell, and parks in the fourth.
fn with_anns_trip(now: Tick) -> Fleet {
  var fleet = Fleet(floor.parse("....#."))
  fleet.park("ann", cell_at("0,0"))
  fleet.park("bob", cell_at("5,0"))
  expect fleet.grant("ann", trip(2, "0,0 1,0 1,0 2,0 3,0")) is :granted
  fleet.advance(now)
  fleet
}

// Bob's timetable, once it has been asked about each cell in turn.
fn whole_table(now: Tick) -> Timetable {
  var table = Timetable(with_anns_trip(now), "bob", now + 1)
  for x in 0..6 { _ = table.gaps_of(cell_at("{x},0")) }

  table
}

fn describe(table: Timetable) -> Text {
  table.gaps
    .map(gap => {
      last = if gap.last == end_of_time { "" } else { "{gap.last}" }
      "{gap.cell.x}:{gap.first}..{last}"
    })
    .join(" ")
}

test "a cell is free between other robots' stays, unless one is parked there" {
  table = whole_table(0)
  expect describe(table) == "1:1..2 1:5.. 2:1..4 2:6.. 3:1..5 5:1.."
}

test "a robot's first cell is free once its trip has started" {
  table = whole_table(2)
  expect describe(table) == "0:3.. 1:5.. 2:3..4 2:6.. 3:3..5 5:3.."
}

test "gaps that have ended are passed over" {
  var table = whole_table(0)
  expect table.gaps_from(cell_at("2,0"), 4) == GapRange { start: 2, end: 4 }
  expect table.gaps_from(cell_at("2,0"), 5) == GapRange { start: 3, end: 4 }
  expect table.gaps_from(cell_at("4,0"), 1) == GapRange { start: 5, end: 5 }
}

test "only the cells that are asked about are worked out, and each just once" {
  var table = Timetable(with_anns_trip(0), "bob", 1)
  for _ in 0..2 {
    expect table.gaps_of(cell_at("2,0")) == GapRange { start: 0, end: 2 }
  }

  expect describe(table) == "2:1..4 2:6.."
}

test "just outside the focus, neither robots nor shelves count, and beyond that there's nothing" {
  var table = whole_table(0)
  table.focus_on(Area.around([cell_at("2,0"), cell_at("3,0")], 0))
  for x in 0..6 { _ = table.gaps_of(cell_at("{x},0")) }

  expect describe(table) == "1:1.. 2:1..4 2:6.. 3:1..5 4:1.."
}

test "backward, each cell's gaps come in the other order, and a swap is still a swap" {
  var table = whole_table(0).reversed(10)
  expect table.gaps_from(cell_at("2,0"), 5) == GapRange { start: 1, end: 2 }
  expect table.gaps_of(cell_at("1,0")) == GapRange { start: 2, end: 4 }
  expect table.gaps.map(gap => (max(gap.first, 0), gap.last)) == [(0, 4), (6, 9), (0, 5), (8, 9)]
  expect is_swap(table.gaps[2], table.gaps[1], 6)
}

test "moving into the cell that a robot leaves for yours is a swap" {
  gaps = whole_table(0).gaps
  expect is_swap(gaps[2], gaps[1], 5)
  expect not is_swap(gaps[2], gaps[0], 2)
}
