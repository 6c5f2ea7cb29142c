// The lines that the controller and the server exchange. README.md describes them.
import ./floor { Cell }
import ./refusal { Refusal }

const max_name_size = 32

pub type Command = park(robot: Text, cell: Cell)

// The controller chooses the tag, and finds it again on the reply.
pub data Call { tag: Text, command: Command }

pub type Answer = ok | refused(Refusal)
pub data Reply { tag: Text, answer: Answer }

pub fn parse_call(line: [u8]) -> Call? {
  words = (try line.utf8()).words().list()
  tag = try parse_name(try words.first())
  Call { tag, command: try parse_command(words[1..]) }
}

fn parse_command(words: [Str]) -> Command? {
  match words {
    ["PARK", robot, cell] => :park(try parse_name(robot), try parse_cell(cell))
    else => none
  }
}

fn parse_name(word: Str) -> Text? {
  is_plain = word.bytes.all(byte => byte.is_letter() or byte.is_digit() or byte is '-' | '_')
  if is_plain and word.size <= max_name_size { word } else { none }
}

fn parse_cell(word: Str) -> Cell? {
  (x, y) = word.cut(',')
  Cell { x: try parse_coordinate(x), y: try parse_coordinate(try y) }
}

fn parse_coordinate(digits: Str) -> u16? { u16.of(try digits.parse_digits(10)) }

pub fn Reply.line(self) -> Text {
  match @answer {
    :ok => "{@tag} OK\n"
    :refused(refusal) => "{@tag} ERR {refusal.name}\n"
  }
}
