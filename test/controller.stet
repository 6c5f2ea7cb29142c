// What the scripts need to start the built server, and to act as its controller.
import exec
import io
import net
import settings
import server/listener { Connection }

pub const side = 512
pub const max_robots = 256
const max_line_size = 1 << 17

pub fn with_server(
  title: Literal,
  drawing: Str,
  drive: fn(edit Connection) fails listener.EndReason,
) {
  program = Env.get("PROGRAM") else panic("PROGRAM isn't set")
  port = settings.port("PORT") else panic("PORT isn't set")
  io.save("floor.txt", drawing)
  command = exec.any_program(program, ["--listen", "127.0.0.1:{port}", "--floor", "floor.txt"])
  :started(server) = exec.start(command, exec.Start { output: :pipe, error: :inherit })
    else panic("the server didn't start")
  if Exec.stream(server, :output)?.next() is none { panic("the server didn't start") }

  start = Clock.monotonic()
  socket = net.connect("127.0.0.1", port)
  var link = listener.wrap_outgoing(socket.id(), 60s)
  drive(edit link)
  Console.print("{title} took {Clock.monotonic() - start}")
  if exec.stop(server, :term, 10s) is not :exited(0) { panic("the server didn't stop cleanly") }
}

pub fn receive(edit link: Connection) -> Text { link.read_line(max_line_size).utf8_lossy() }

pub fn demand(edit link: Connection, wanted: Str) {
  line = receive(edit link)
  if line != wanted { panic("got {line.first_bytes(80)} in place of {wanted}") }
}

pub fn call(edit link: Connection, command: Str) {
  link.send("c {command}\n")
  demand(edit link, "c OK")
}

pub fn draw(is_open: fn(Int, Int) -> Bool) -> Text {
  rows = List.filled_by(side, y => List.filled_by(side, x => if is_open(x, y) { "." } else { "#" }))
  rows.map(row => row.join("")).join("\n")
}

// Blocks of shelves, between aisles that are one cell wide.
pub fn shelves() -> Text { draw((x, y) => x % 8 == 0 or y % 3 == 0) }

pub fn ask_in_time(edit link: Connection, command: Str) -> Text {
  start = Clock.monotonic()
  link.send("c {command}\n")
  line = receive(edit link)
  if Clock.monotonic() - start > 10s { panic("an answer took over 10 s") }
  line
}

fn number(word: Str) -> Int { word.to_int() else panic("that isn't a number") }

pub data Trip { depart: Int, cells: List<Text>, stop_ticks: List<Int> = [] }

// Reads an answer that grants a trip, without its tag.
pub fn parse_trip(answer: Str) -> Trip {
  (path, stops) = answer.cut_text(" STOPS ")
  words = path.words().list()
  ["TRIP", _, depart, _, ..] = words else panic("no trip: {answer}")
  Trip {
    depart: number(depart),
    cells: words[3..].map(cell => "{cell}"),
    stop_ticks: (stops else "").words().map(number),
  }
}

// Reads the reply to a call whose tag is a number, and returns that number and the trip.
pub fn parse_numbered_trip(line: Str) -> (Int, Trip) {
  (tag, answer) = line.cut(' ')
  trip = parse_trip(answer else panic("that isn't a reply: {line}"))
  (number(tag), trip)
}

pub fn Trip.runs_between(self, origin: Str, goal: Str) -> Bool {
  @cells[0] == origin and @cells.last() == goal
}

pub fn Trip.arrival(self) -> Int { @depart + @cells.size - 1 }
pub fn Trip.at(self, tick: Int) -> Str { @cells[(tick - @depart).clamp(0, @cells.size - 1)] }

pub fn check_for_collisions(trips: [Trip]) {
  all_still = trips.map(trip => trip.depart + trip.cells.size).max() else 0
  for tick in 0..=all_still {
    occupants = Map.of_pairs(List.filled_by(trips.size, i => ("{trips[i].at(tick)}", i)))
    if occupants.size < trips.size { panic("two robots share a cell at tick {tick}") }
    for i, trip in trips {
      other = occupants.get(trip.at(tick + 1)) else continue
      if other != i and trips[other].at(tick + 1) == trip.at(tick) {
        panic("two robots swap cells at tick {tick}")
      }
    }
  }
}
