// Short ways for tests to write cells and routes.
import ./floor { Cell }
import ./route { Route, Tick }

// Reads a cell such as "3,4".
pub fn cell_at(text: Str) -> Cell {
  [x, y] = text.split(',').filter_map(digits => digits.to_int()) else panic("that isn't a cell")
  Cell { x: u16(x), y: u16(y) }
}

// Reads cells such as "0,0 1,0 1,1".
pub fn trip(depart: Tick, cells: Str) -> Route { Route(depart, cells.words().map(cell_at)) }
