// The lines that the controller and the server exchange. README.md describes them.
import ./fleet { Fleet }
import ./floor { Cell }
import ./refusal { Refusal }
import ./route { DelayTicks, Route, Stop, Tick }

const max_name_size = 32
const max_tick = 1_000_000_000_000_000

pub type Command =
  | park(robot: Text, cell: Cell)
  | remove(robot: Text)
  | tick(Tick)
  | trip(robot: Text, stops: List<Stop>, goal: Cell, not_before: Tick)
  | cancel(robot: Text)
  | release(robot: Text)
  | delay(robot: Text, ticks: DelayTicks)
  | status

// The controller chooses the tag, and finds it again on the reply.
pub data Call { tag: Text, command: Command }

pub type Answer = ok | refused(Refusal) | trip(robot: Text, Route) | status(Fleet)

pub data Reply { tag: Text, answer: Answer }

pub fn parse_call(line: [u8]) -> Call? {
  words = (try line.utf8()).words().list()
  tag = try parse_name(try words.first())
  Call { tag, command: try parse_command(words[1..]) }
}

fn parse_command(words: [Str]) -> Command? {
  match words {
    ["PARK", robot, cell] => :park(try parse_name(robot), try parse_cell(cell))
    ["REMOVE", robot] => :remove(try parse_name(robot))
    ["TICK", tick] => :tick(try parse_tick(tick))
    ["TRIP", robot, ..] => parse_trip(try parse_name(robot), words[2..])
    ["CANCEL", robot] => :cancel(try parse_name(robot))
    ["RELEASE", robot] => :release(try parse_name(robot))
    ["DELAY", robot, ticks] => :delay(try parse_name(robot), try parse_delay(ticks))
    ["STATUS"] => :status
    else => none
  }
}

// Too many stops don't make a bad line, since the call is refused for them.
fn parse_trip(robot: Str, words: [Str]) -> Command? {
  var stops = List<Stop>()
  for word in words { stops.push(parse_stop(word) else break) }

  match words[stops.size..] {
    [goal] => :trip(robot, stops, try parse_cell(goal), 0)
    [goal, tick] => :trip(robot, stops, try parse_cell(goal), try parse_tick(tick))
    else => none
  }
}

fn parse_stop(word: Str) -> Stop? {
  (cell, stay) = word.cut(':')
  Stop { cell: try parse_cell(cell), stay: try parse_tick(try stay) }
}

fn parse_name(word: Str) -> Text? {
  is_plain = word.bytes.all(byte => byte.is_letter() or byte.is_digit() or byte is '-' | '_')
  if is_plain and word.size <= max_name_size { word } else { none }
}

fn parse_cell(word: Str) -> Cell? {
  (x, y) = word.cut(',')
  Cell { x: try parse_coordinate(x), y: try parse_coordinate(try y) }
}

fn parse_coordinate(digits: Str) -> u16? { u16.of(try digits.parse_digits(10)) }

fn parse_tick(digits: Str) -> Tick? {
  tick = try digits.parse_digits(10)
  if tick <= max_tick { Tick(tick) } else { none }
}

fn parse_delay(digits: Str) -> DelayTicks? { DelayTicks.of(try digits.parse_digits(10)) }

pub fn Reply.text(self) -> Text {
  match @answer {
    :ok => "{@tag} OK\n"
    :refused(refusal) => "{@tag} ERR {refusal.name}\n"
    :trip(robot, trip) => trip_line(@tag, robot, trip)
    :status(fleet) => status_lines(@tag, fleet)
  }
}

fn trip_line(tag: Str, robot: Str, trip: Route) -> Text {
  var line = "{tag} TRIP {robot} {trip.depart}"
  for cell in trip.cells { line.add(" {cell}") }

  if not trip.services.is_empty() { line.add(" STOPS") }
  for service in trip.services { line.add(" {service.tick}") }

  line + "\n"
}

fn status_lines(tag: Str, fleet: Fleet) -> Text {
  var lines = ""
  for robot in fleet.routes.keys().sorted() {
    reserved = fleet.routes[robot]
    lines.add(
      if fleet.has_trip(robot) {
        trip_line(tag, robot, reserved)
      } else {
        "{tag} PARKED {robot} {reserved.goal()}\n"
      }
    )
  }

  lines + "{tag} OK {fleet.now}\n"
}
