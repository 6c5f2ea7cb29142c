// The warehouse's floor: a grid of cells, each of which is open or blocked.

pub const max_side = 512

// x counts columns from the left, and y counts rows from the top.
pub data Cell { x: u16, y: u16 }

pub Cell is Shown {
  fn text(self) -> Text { "{@x},{@y}" }
}

type Side = Int where 1 <= it <= max_side

pub type Floor { width: Side, height: Side, open: List<Bool> } where open.size == width * height

pub type InvalidFloor = bad_size | uneven_row(line: Int) | bad_character(line: Int)

pub InvalidFloor is Shown {
  fn text(self) -> LogLine {
    match self {
      :bad_size => "a floor needs 1 to {max_side} rows and 1 to {max_side} columns"
      :uneven_row(line) => "line {line} of the floor isn't as long as the first"
      :bad_character(line) => "line {line} of the floor has something other than . and #"
    }
  }
}

// Reads a drawing with a line for each row, in which `.` is open and `#` is blocked.
pub fn parse(drawing: Str) -> Floor {
  rows = drawing.lines()
  height = Side.of(rows.size) else fail InvalidFloor.bad_size
  width = Side.of(rows[0].size) else fail InvalidFloor.bad_size
  var open = List<Bool>()
  for y, row in rows {
    if not row.bytes.all(mark => mark is '.' | '#') { fail InvalidFloor.bad_character(y + 1) }
    if row.size != width { fail InvalidFloor.uneven_row(y + 1) }
    for mark in row.bytes { open.push(mark == '.') }
  }

  Floor { width, height, open }
}

// A cell that's outside the grid isn't open.
pub fn Floor.is_open(self, cell: Cell) -> Bool {
  cell.x < @width and cell.y < @height and @open[@index_of(cell)]
}

pub fn Floor.cell_count(self) -> Size { @open.size }

// Numbers the grid's cells from 0, row by row.
pub fn Floor.index_of(self, cell: Cell) -> Int { Int(cell.y) * @width + cell.x }

// The grid's cells that share an edge with this one, whether they're open or not.
pub fn Floor.neighbors(self, cell: Cell) -> List<Cell> {
  [(1, 0), (0, 1), (-1, 0), (0, -1)].filter_map(((right, down)) => {
    next = Cell { x: try u16.of(right + cell.x), y: try u16.of(down + cell.y) }
    if next.x < @width and next.y < @height { next } else { none }
  })
}

// Whether a robot can get from one cell to the other in a tick, by waiting or by crossing an edge.
pub fn is_step(from: Cell, to: Cell) -> Bool { distance(from, to) <= 1 }

// The number of moves between two cells if nothing is in the way.
pub fn distance(from: Cell, to: Cell) -> Int {
  (Int(from.x) - to.x).abs() + (Int(from.y) - to.y).abs()
}

// A rectangle, with its edges. It may reach beyond the grid.
pub data Area { left: Int, top: Int, right: Int, bottom: Int }

// The smallest area that has each of the cells at least `margin` from its edges.
pub fn Area.around(cells: [Cell], margin: Int) -> Area {
  var area = Area { left: max_side, top: max_side, right: 0, bottom: 0 }
  for Cell { x, y } in cells {
    area = Area {
      left: min(area.left, x - margin),
      top: min(area.top, y - margin),
      right: max(area.right, x + margin),
      bottom: max(area.bottom, y + margin),
    }
  }

  area
}

// Whether the cell is in the area, or in a border of this width around it.
pub fn Area.has(self, cell: Cell, border: Int = 0) -> Bool {
  @left - border <= cell.x <= @right + border and @top - border <= cell.y <= @bottom + border
}

pub fn Area.covers(self, ground: Floor) -> Bool {
  @left <= 0 and @top <= 0 and @right >= ground.width - 1 and @bottom >= ground.height - 1
}
