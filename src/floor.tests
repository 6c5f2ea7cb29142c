test "dots are open, and shelves and the outside aren't" {
  floor = parse("..#\r\n#..\r\n")
  expect floor.is_open(Cell { x: 1, y: 0 }) and floor.is_open(Cell { x: 2, y: 1 })
  expect not floor.is_open(Cell { x: 2, y: 0 }) and not floor.is_open(Cell { x: 0, y: 1 })
  expect not floor.is_open(Cell { x: 4, y: 0 }) and not floor.is_open(Cell { x: 0, y: 2 })
}

test "a drawing has to be a rectangle of dots and shelves" {
  expect parse("") fails :bad_size
  expect parse("\n") fails :bad_size
  expect parse("..\n.\n") fails :uneven_row(2)
  expect parse("..\n.x\n") fails :bad_character(2)
}

test "a floor has at most 512 cells on a side" {
  expect parse(".".repeat(512)).is_open(Cell { x: 511, y: 0 })
  expect parse(".\n".repeat(512)).is_open(Cell { x: 0, y: 511 })
  expect parse(".".repeat(513)) fails :bad_size
  expect parse(".\n".repeat(513)) fails :bad_size
}

test "a step is a wait or a move across an edge, and never a diagonal" {
  here = Cell { x: 1, y: 1 }
  there = Cell { x: u16(each(0..4)), y: u16(each(0..4)) }
  expect is_step(here, there) == ["1,1", "0,1", "2,1", "1,0", "1,2"].has("{there}")
}

test "an area covers a floor only if it has every cell" {
  ground = parse("...\n...")
  (x, y, margin): (u16, u16, Int) = (each(0, 1, 2), each(0, 1), each(0, 1, 2))
  area = Area.around([Cell { x, y }], margin)
  expect area.covers(ground) == (area.has(Cell { x: 0, y: 0 }) and area.has(Cell { x: 2, y: 1 }))
}
