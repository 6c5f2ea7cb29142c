// Short ways for tests to write cells and routes.
import ./floor { Cell }
import ./route { Route, Stop, Tick }

// Reads a cell such as "3,4".
pub fn cell_at(text: Str) -> Cell {
  [x, y] = text.split(',').filter_map(digits => digits.to_int()) else panic("that isn't a cell")
  Cell { x: u16(x), y: u16(y) }
}

// Reads cells such as "0,0 1,0 1,1".
pub fn trip(depart: Tick, cells: Str) -> Route { Route(depart, cells.words().map(cell_at)) }

// Reads stops such as "1,0:2 3,0:0".
pub fn stops_at(text: Str) -> List<Stop> {
  text.words().map(word => {
    (cell, stay) = word.cut(':')
    Stop { cell: cell_at(cell), stay: Tick(stay?.to_int() else panic("that isn't a stop")) }
  })
}
