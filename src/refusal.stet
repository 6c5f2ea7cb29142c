// Why a call wasn't carried out. The controller is sent the case's name.
pub type Refusal =
  | name_taken
  | too_many_robots
  | unknown_robot
  | not_floor  // The cell is blocked, or outside the grid.
  | reserved   // Another robot has the cell, now or later.
  | past_tick  // Time can't go back.
  | no_trip    // The robot is parked, so there's nothing to give back or delay.
  | started    // The trip is under way, so it's too late to give it back.
  | busy       // The robot already has a search or a trip.
  | too_many_stops
  | too_long  // The delay would make the path last longer than a trip may.
  | no_path
  | try_again  // The search had to start over too often. Another may do better.
  | canceled
  | no_search      // There's nothing to cancel, perhaps because it has just been answered.
  | search_failed  // The search ran out of memory, or met a bug. The log says which.
