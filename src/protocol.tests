expect parse_call("7 PARK fork-lift_2 3,65535")
  == Call { tag: "7", command: :park("fork-lift_2", Cell { x: 3, y: 65535 }) }

test "a line that isn't a call is rejected" {
  line = each("", "7", "PARK ann 1,1", "7 park ann 1,1", "7 PARK ann", "7 PARK ann 1,1 now")
  expect parse_call(line) is none
}

test "a cell is two unsigned numbers" {
  cell = each("1", "1,", ",1", "1,2,3", "-1,2", "+1,2", "65536,0", "0,99999999999999999999")
  expect parse_call("7 PARK ann {cell}") is none
}

test "a tick is a number from 0 to 10^15" {
  expect parse_call("7 TICK 1000000000000000")?.command == :tick(1_000_000_000_000_000)

  tick = each("-1", "1.5", "1000000000000001", "99999999999999999999")
  expect parse_call("7 TICK {tick}") is none
  expect parse_call("7 TRIP ann 0,0 {tick}") is none
}

test "a trip's stops come before its goal, and each has a stay" {
  stops = [
    Stop { cell: Cell { x: 1, y: 2 }, stay: 0 },
    Stop { cell: Cell { x: 3, y: 4 }, stay: 1_000_000_000_000_000 },
  ]
  (ending, not_before): (Str, Tick) = each(("", 0), (" 9", 9))
  expect parse_call("7 TRIP ann 1,2:0 3,4:1000000000000000 5,6{ending}")?.command
    == :trip("ann", stops, Cell { x: 5, y: 6 }, not_before)
}

test "a trip in any other form is rejected" {
  rest =
    each("", "5", "1,0:2 5", "1,0 2,0:1", "1,0:1 2,0 3,0:1 4,0", "1,0:1 2,0 5 6", "2,0 5 1,0:1")
  expect parse_call("7 TRIP ann {rest}") is none
  expect parse_call("7 TRIP ann {each(":1", "1:1", "1,0:1:1", "1,0:+1", "1,0 :1")} 2,0") is none
}

test "a delay is a number from 1 to 10,000, in digits" {
  expect parse_call("7 DELAY ann {each("1", "001")}")?.command == :delay("ann", 1)
  expect parse_call("7 DELAY ann 10000")?.command == :delay("ann", 10_000)

  ticks = each("+1", "1.0", "1e3", "1,000", "1_000", "18446744073709551617")
  expect parse_call("7 DELAY ann {ticks}") is none
}

test "tags and robots have short, plain names" {
  expect parse_call("{"t".repeat(32)} PARK {"r".repeat(32)} 0,0") is not none

  name = each("a".repeat(33), "*", "é", "a,b")
  expect parse_call("{name} PARK ann 0,0") is none
  expect parse_call("7 PARK {name} 0,0") is none
}

test "any bytes can be parsed without a panic" (line: List<u8>) { _ = parse_call(line) }
