// Why a call wasn't carried out. The controller is sent the case's name.
pub type Refusal =
  | name_taken
  | too_many_robots
  | not_floor  // The cell is blocked, or outside the grid.
  | reserved   // Another robot has the cell, now or later.
