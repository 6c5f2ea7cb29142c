// A plain search, which tries every move at every tick. It's there to check the planner, so it has
// to share none of the planner's code.
import ./fleet { Fleet }
import ./floor { Cell }
import ./route { Route }

fn cell_of(other: Route, tick: Int) -> Cell {
  other.cells[(tick - other.depart).clamp(0, other.cells.size - 1)]
}

fn is_kept(other: Route, now: Int, cell: Cell, tick: Int) -> Bool {
  cell_of(other, tick) == cell or (now < other.depart and other.cells[0] == cell)
}

pub fn soonest_arrival(fleet: Fleet, robot: Str, cells: [Cell], goal: Cell, earliest: Int) -> Int? {
  others = fleet.routes.filter_map((name, other) => if name == robot { none } else { other })
  all_still = others.map(other => other.depart + other.cells.size).max() else 0
  last_tick = max(all_still, earliest) + cells.size
  var reached: List<Cell> = [cell_of(fleet.routes[robot], earliest)]
  for tick in earliest..=last_tick {
    if reached.has(goal) and others.all(other => {
      every later in tick..last_tick + 1 { not is_kept(other, fleet.now, goal, later) }
    }) {
      return tick
    }

    reached = cells.filter(to => reached.any(from => {
      (Int(from.x) - to.x).abs() + (Int(from.y) - to.y).abs() <= 1 and others.all(other => {
        not is_kept(other, fleet.now, to, tick + 1)
          and not (cell_of(other, tick) == to and cell_of(other, tick + 1) == from)
      })
    }))
  }

  none
}
