// A plain search, which tries every move at every tick. It's there to check the planner, so it has
// to share none of the planner's code.
import ./fleet { Fleet }
import ./floor { Cell }
import ./route { Route, Stop }

fn cell_of(other: Route, tick: Int) -> Cell {
  other.cells[(tick - other.depart).clamp(0, other.cells.size - 1)]
}

fn is_kept(other: Route, now: Int, cell: Cell, tick: Int) -> Bool {
  cell_of(other, tick) == cell or (now < other.depart and other.cells[0] == cell)
}

// A robot has served this many stops, and has been in its cell for `stayed` ticks toward the next.
data Progress { cell: Cell, served: Int, stayed: Int }

// Counts each stop whose stay is now over.
fn progress_in(cell: Cell, served: Int, stayed: Int, stops: [Stop]) -> Progress {
  if served == stops.size or stops[served].cell != cell {
    return Progress { cell, served, stayed: 0 }
  }

  if stayed < stops[served].stay { return Progress { cell, served, stayed } }
  progress_in(cell, served + 1, 0, stops)
}

pub fn soonest_arrival(
  fleet: Fleet,
  robot: Str,
  cells: [Cell],
  stops: [Stop],
  goal: Cell,
  earliest: Int,
) -> Int? {
  others = fleet.routes.filter_map((name, other) => if name == robot { none } else { other })
  all_still = others.map(other => other.depart + other.cells.size).max() else 0
  last_tick = max(all_still, earliest) + cells.size + stops.sum(stop => cells.size + stop.stay)
  var reached = Set.of([progress_in(cell_of(fleet.routes[robot], earliest), 0, 0, stops)])
  for tick in earliest..=last_tick {
    if reached.has(Progress { cell: goal, served: stops.size, stayed: 0 }) and others.all(other => {
      every later in tick..last_tick + 1 { not is_kept(other, fleet.now, goal, later) }
    }) {
      return tick
    }

    var next = Set<Progress>()
    for Progress { cell: from, served, stayed } in reached {
      for to in cells {
        if (Int(from.x) - to.x).abs() + (Int(from.y) - to.y).abs() <= 1 and others.all(other => {
          not is_kept(other, fleet.now, to, tick + 1)
            and not (cell_of(other, tick) == to and cell_of(other, tick + 1) == from)
        }) {
          next.add(progress_in(to, served, if to == from { stayed + 1 } else { 0 }, stops))
        }
      }
    }

    reached = next
  }

  none
}
