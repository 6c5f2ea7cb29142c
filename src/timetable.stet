// Turns the reserved routes around, to say for each cell when it's free.
import ./fleet { Fleet }
import ./floor { Area, Cell, Floor }
import ./route { Route, Tick }

pub const end_of_time = Int.max_value()

// Tells the robots apart within one timetable.
type RobotNumber = u16

// A robot has a cell from tick `first` to tick `last`.
data Stay { robot: RobotNumber, first: Int, last: Int }

// A longest run of ticks in which a cell is free, with the robots that have it just before and
// after.
pub data Gap { cell: Cell, first: Int, last: Int, left_by: RobotNumber?, taken_by: RobotNumber? }

fn Gap.reversed(self, end: Int) -> Gap {
  Gap {
    cell: @cell,
    first: end - @last,
    last: end - @first,
    left_by: @taken_by,
    taken_by: @left_by,
  }
}

// Turns one cell's gaps around, so that tick t becomes `end - t`.
fn reverse_time(edit gaps: [Gap], end: Int) {
  gaps.reverse()
  for edit gap in gaps { gap = gap.reversed(end) }
}

// Where a cell's gaps are in `Timetable.gaps`: from `start` up to, but not including, `end`.
pub data GapRange { start: u32, end: u32 }

pub fn GapRange.is_empty(self) -> Bool { @start == @end }

// A stay, and the one that was listed before it for the same cell.
data Link { stay: Stay, previous: u32? }

// A cell's gaps are worked out when it's first asked about, since most searches come near few
// cells.
pub type Timetable {
  pub readonly floor: Frozen<Floor>,
  since: Tick,
  links: Frozen<List<Link>>,
  last_links: Frozen<List<u32?>>,  // by cell
  focus: Area? = none,
  backward_from: Int? = none,
  pub readonly gaps: List<Gap> = [],  // Each cell's are together, in order of time.
  ranges: List<GapRange?>,            // by cell, once its gaps are known
}

// Has the gaps that all the other robots leave for `robot`, from tick `since` on.
pub fn Timetable.new(fleet: Fleet, robot: Str, since: Tick) -> Timetable {
  ground = fleet.floor
  var links = List<Link>(), last_links: List<u32?> = List.filled(ground.cell_count(), none)
  for number, name in fleet.routes.keys() {
    if name == robot { continue }
    each_stay(fleet.routes[name], RobotNumber(number), fleet.now, (cell, stay) => {
      if stay.last < since { return }
      previous = replace(edit last_links[ground.index_of(cell)], u32(links.size))
      links.push(Link { stay, previous })
    })
  }

  Timetable {
    floor: ground,
    since,
    links: Frozen.of(links),
    last_links: Frozen.of(last_links),
    ranges: List.filled(ground.cell_count(), none),
  }
}

fn each_stay(trip: Route, robot: RobotNumber, now: Tick, visit: fn(Cell, Stay)) {
  keeps_origin = not trip.has_started(now)
  if keeps_origin {
    visit(trip.origin(), Stay { robot, first: now, last: end_of_time })
  }

  var first: Int = trip.depart
  for offset, cell in trip.cells {
    tick = trip.depart + offset
    has_arrived = tick == trip.arrival()
    if not has_arrived and trip.at(tick + 1) == cell { continue }
    if not (keeps_origin and cell == trip.origin()) {
      visit(cell, Stay { robot, first, last: if has_arrived { end_of_time } else { tick } })
    }

    first = tick + 1
  }
}

// The stays are in order. They don't overlap, since no two robots ever share a cell.
fn add_gaps(edit gaps: List<Gap>, cell: Cell, stays: [Stay], since: Tick) {
  var first: Int = since, left_by: RobotNumber? = none
  for stay in stays {
    if stay.first > first {
      gaps.push(Gap { cell, first, last: stay.first - 1, left_by, taken_by: stay.robot })
    }

    if stay.last == end_of_time { return }
    first = stay.last + 1
    left_by = stay.robot
  }

  gaps.push(Gap { cell, first, last: end_of_time, left_by, taken_by: none })
}

fn Timetable.stays_in(self, cell: Cell) -> List<Stay> {
  var stays = List<Stay>(), next = @last_links[@floor.index_of(cell)]
  while next is some(at) {
    stays.push(@links[at].stay)
    next = @links[at].previous
  }

  stays.sort_by(stay => stay.first)
  stays
}

// The same, with time running backward, so that its tick t is this one's `end - t`.
pub fn Timetable.reversed(self, end: Int) -> Timetable {
  Timetable { ..self, backward_from: end, gaps: [], ranges: List.filled(@ranges.size, none) }
}

// From now on, all that's outside the area is replaced by a lane around it that's always free. A
// robot in the lane can keep level with one that drives outside, so no trip gets any slower. With
// no area, the whole floor counts again.
pub fn Timetable.focus_on(edit self, area: Area?) {
  @focus = area
  @gaps.clear()
  @ranges.fill(none)
}

// The stays that count in a cell, given the focus. Returns none if a robot can never be there.
fn Timetable.stays_that_count(self, cell: Cell) -> List<Stay>? {
  if @focus is some(area) and not area.has(cell) {
    is_in_lane = area.has(cell, border: 1)
    return if is_in_lane { List<Stay>() } else { none }
  }

  if @floor.is_open(cell) { @stays_in(cell) } else { none }
}

// Adds a cell's gaps to the end of `gaps`.
fn Timetable.work_out_gaps(edit self, cell: Cell) -> GapRange {
  start = @gaps.size
  if @stays_that_count(cell) is some(stays) { add_gaps(edit @gaps, cell, stays, @since) }
  if @backward_from is some(end) { reverse_time(edit @gaps[start..], end) }
  GapRange { start: u32(start), end: u32(@gaps.size) }
}

pub fn Timetable.gaps_of(edit self, cell: Cell) -> GapRange {
  index = @floor.index_of(cell)
  if @ranges[index] is some(known) { return known }

  range = @work_out_gaps(cell)
  @ranges[index] = range
  range
}

// The same, leaving out those that end before `tick`.
pub fn Timetable.gaps_from(edit self, cell: Cell, tick: Int) -> GapRange {
  range = @gaps_of(cell)
  @without_ended(range, tick)
}

// Leaves out the gaps that end before `tick`.
pub fn Timetable.without_ended(self, range: GapRange, tick: Int) -> GapRange {
  ended = @gaps[range.start..range.end].partition_point(gap => gap.last < tick)
  GapRange { ..range, start: range.start + u32(ended) }
}

// Whether a move that ends at `arrival` would cross a robot that's making the opposite move.
pub fn is_swap(from: Gap, to: Gap, arrival: Int) -> Bool {
  from.last == arrival - 1 and to.first == arrival and from.taken_by == to.left_by
}
