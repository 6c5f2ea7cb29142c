// Turns the reserved routes around, to say for each cell when it's free.
import ./fleet { Fleet }
import ./floor { Cell }
import ./route { Route, Tick }

pub const end_of_time = Int.max_value()

// Tells the robots apart within one timetable.
type RobotNumber = u16

// A robot has a cell from tick `first` to tick `last`.
data Stay { robot: RobotNumber, first: Int, last: Int }

// A longest run of ticks in which a cell is free, with the robots that have it just before and
// after.
pub data Gap { cell: Cell, first: Int, last: Int, left_by: RobotNumber?, taken_by: RobotNumber? }

// The gaps are in order of cell, and then of time. Those of the cell whose index is i begin at
// `starts[i]`, and end where the next cell's begin.
pub type Timetable { pub readonly gaps: List<Gap>, starts: List<Size> }

// Lists the gaps that all the other robots leave for `robot`, from tick `since` on.
pub fn Timetable.new(fleet: Fleet, robot: Str, since: Tick) -> Timetable {
  var stays = List.filled(fleet.floor.cell_count(), List<Stay>())
  for number, name in fleet.routes.keys() {
    if name == robot { continue }
    each_stay(fleet.routes[name], RobotNumber(number), fleet.now, (cell, stay) => {
      if stay.last >= since { stays[fleet.floor.index_of(cell)].push(stay) }
    })
  }

  var gaps = List<Gap>(), starts: List<Size> = [0]
  for index, edit cell_stays in stays {
    cell = fleet.floor.cell_at(index)
    if fleet.floor.is_open(cell) {
      cell_stays.sort_by(stay => stay.first)
      add_gaps(edit gaps, cell, cell_stays, since)
    }

    starts.push(gaps.size)
  }

  Timetable { gaps, starts }
}

fn each_stay(trip: Route, robot: RobotNumber, now: Tick, visit: fn(Cell, Stay)) {
  keeps_origin = not trip.has_started(now)
  if keeps_origin {
    visit(trip.origin(), Stay { robot, first: now, last: end_of_time })
  }

  var first: Int = trip.depart
  for offset, cell in trip.cells {
    tick = trip.depart + offset
    has_arrived = tick == trip.arrival()
    if not has_arrived and trip.at(tick + 1) == cell { continue }
    if not (keeps_origin and cell == trip.origin()) {
      visit(cell, Stay { robot, first, last: if has_arrived { end_of_time } else { tick } })
    }

    first = tick + 1
  }
}

// The stays are in order. They don't overlap, since no two robots ever share a cell.
fn add_gaps(edit gaps: List<Gap>, cell: Cell, stays: [Stay], since: Tick) {
  var first: Int = since, left_by: RobotNumber? = none
  for stay in stays {
    if stay.first > first {
      gaps.push(Gap { cell, first, last: stay.first - 1, left_by, taken_by: stay.robot })
    }

    if stay.last == end_of_time { return }
    first = stay.last + 1
    left_by = stay.robot
  }

  gaps.push(Gap { cell, first, last: end_of_time, left_by, taken_by: none })
}

// Returns the range of `gaps` that belongs to a cell, leaving out those that end before `tick`.
pub fn Timetable.gaps_from(self, cell_index: Int, tick: Int) -> (Int, Int) {
  (start, end) = (@starts[cell_index], @starts[cell_index + 1])
  (start + @gaps[start..end].partition_point(gap => gap.last < tick), end)
}

pub fn Timetable.gaps_of(self, cell_index: Int) -> [Gap] {
  @gaps[@starts[cell_index]..@starts[cell_index + 1]]
}

// Whether a move that ends at `arrival` would cross a robot that's making the opposite move.
pub fn is_swap(from: Gap, to: Gap, arrival: Int) -> Bool {
  from.last == arrival - 1 and to.first == arrival and from.taken_by == to.left_by
}
