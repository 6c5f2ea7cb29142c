// The robots, and the cells that are reserved for them.
import ./floor { Cell, Floor }
import ./refusal { Refusal }

pub const max_robots = 256

pub type Fleet { floor: Frozen<Floor>, cells: Map<Text, Cell> = Map() }

pub fn Fleet.new(take floor: Floor) -> Fleet { Fleet { floor: Frozen.of(floor) } }

// Puts a new robot on the floor.
pub fn Fleet.park(edit self, robot: Str, cell: Cell) {
  if @cells.has(robot) { fail Refusal.name_taken }
  if @cells.size >= max_robots { fail Refusal.too_many_robots }
  if not @floor.is_open(cell) { fail Refusal.not_floor }
  if @cells.any((_, other) => other == cell) { fail Refusal.reserved }
  @cells[robot] = cell
}
