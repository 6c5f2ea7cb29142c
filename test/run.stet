// Drives the built server at its largest sizes, where searches really do run side by side.
import exec
import io
import net
import random
import settings
import server/listener { Connection }

const side = 512
pub const max_robots = 256
const max_line_size = 1 << 17

fn main() {
  with_server("rush hour", shelves(), rush_hour)
  run_convoy(48)  // slow/full_convoy.stet runs it with every robot.
}

pub fn run_convoy(robot_count: Size) {
  with_server("convoy", switchbacks(), link => convoy(edit link, robot_count))
}

fn with_server(title: Literal, drawing: Str, drive: fn(edit Connection) fails listener.EndReason) {
  program = Env.get("PROGRAM") else panic("PROGRAM isn't set")
  port = settings.port("PORT") else panic("PORT isn't set")
  io.save("floor.txt", drawing)
  command = exec.any_program(program, ["--listen", "127.0.0.1:{port}", "--floor", "floor.txt"])
  :started(server) = exec.start(command, exec.Start { output: :pipe, error: :inherit })
    else panic("the server didn't start")
  if Exec.stream(server, :output)?.next() is none { panic("the server didn't start") }

  start = Clock.monotonic()
  socket = net.connect("127.0.0.1", port)
  var link = listener.wrap_outgoing(socket.id(), 60s)
  drive(edit link)
  Console.print("{title} took {Clock.monotonic() - start}")
  if exec.stop(server, :term, 10s) is not :exited(0) { panic("the server didn't stop cleanly") }
}

fn receive(edit link: Connection) -> Text { link.read_line(max_line_size).utf8_lossy() }

fn demand(edit link: Connection, wanted: Str) {
  line = receive(edit link)
  if line != wanted { panic("got {line.first_bytes(80)} in place of {wanted}") }
}

fn call(edit link: Connection, command: Str) {
  link.send("c {command}\n")
  demand(edit link, "c OK")
}

fn draw(is_open: fn(Int, Int) -> Bool) -> Text {
  rows = List.filled_by(side, y => List.filled_by(side, x => if is_open(x, y) { "." } else { "#" }))
  rows.map(row => row.join("")).join("\n")
}

// ## Every robot asks at once, while the ticks go by

data Trip { depart: Int, cells: List<Text> }

fn Trip.at(self, tick: Int) -> Str { @cells[(tick - @depart).clamp(0, @cells.size - 1)] }

// Blocks of shelves, between aisles that are one cell wide.
fn shelves() -> Text { draw((x, y) => x % 8 == 0 or y % 3 == 0) }

// The robots trade sides across the floor, so their paths keep meeting. Each starts and ends in the
// middle of its own stretch of aisle, so there's always a way around.
fn rush_hour(edit link: Connection) {
  var goals = List.filled_by(max_robots, i => "{if i % 2 == 0 { 508 } else { 4 }},{i / 2 * 3}")
  var rng = random.new(1)
  rng.shuffle(edit goals)
  var trips = List<Trip>()
  for i in 0..max_robots {
    origin = "{if i % 2 == 0 { 12 } else { 500 }},{i / 2 * 3}"
    call(edit link, "PARK r{i} {origin}")
    trips.push(Trip { depart: 0, cells: [origin] })
  }

  for i, goal in goals { link.send("{i} TRIP r{i} {goal}\n") }

  var answered = Set<Int>(), now = 0
  while answered.size < max_robots {
    line = receive(edit link)
    if line == "t OK" {
      now += 1
      continue
    }

    words = line.words().list()
    [tag, "TRIP", _, tick, origin, ..] = words else panic("no trip: {line}")
    i = tag.to_int() else panic("that isn't a tag")
    depart = tick.to_int() else panic("that isn't a tick")
    if not answered.add(i) { panic("a call was answered twice") }
    if depart <= now { panic("a trip departs in the past") }
    if origin != trips[i].cells[0] or words.last() != goals[i] { panic("a trip has a wrong end") }
    trips[i] = Trip { depart, cells: words[4..].map(cell => "{cell}") }
    if answered.size % 10 == 0 { link.send("t TICK {answered.size / 10}\n") }
  }

  check_for_collisions(trips)
}

fn check_for_collisions(trips: [Trip]) {
  all_still = trips.map(trip => trip.depart + trip.cells.size).max() else 0
  for tick in 0..=all_still {
    occupants = Map.of_pairs(List.filled_by(trips.size, i => ("{trips[i].at(tick)}", i)))
    if occupants.size < trips.size { panic("two robots share a cell at tick {tick}") }
    for i, trip in trips {
      other = occupants.get(trip.at(tick + 1)) else continue
      if other != i and trips[other].at(tick + 1) == trip.at(tick) {
        panic("two robots swap cells at tick {tick}")
      }
    }
  }
}

// ## Every robot has a trip of the greatest length

// One corridor that winds down the whole floor.
fn switchbacks() -> Text {
  draw((x, y) => y % 2 == 0 or x == (if y % 4 == 1 { side - 1 } else { 0 }))
}

// The cell that's this many moves along the corridor.
fn along(moves: Int) -> Text {
  (lap, offset) = (moves / (side + 1), moves % (side + 1))
  across = min(offset, side - 1)
  "{if lap % 2 == 0 { across } else { side - 1 - across }},{2 * lap + offset / side}"
}

fn convoy(edit link: Connection, robot_count: Size) {
  for i in 0..robot_count { call(edit link, "PARK r{i} {along(i)}") }

  // All but the last robot set off, each as soon as the one ahead has.
  for i in reverse 1..robot_count {
    link.send("c TRIP r{i} {along(i + 10_000)}\n")
    if receive(edit link).words().count() != 4 + 10_001 { panic("a trip has the wrong length") }
    call(edit link, "TICK {robot_count - i}")
  }

  // By now a search takes long enough to be canceled while it's running.
  for _ in 0..20 {
    link.send("a TRIP r0 {along(10_000)}\n")
    call(edit link, "TICK {robot_count - 1}")
    link.send("c CANCEL r0\n")
    if receive(edit link) == "a ERR canceled" {
      demand(edit link, "c OK")
    } else {
      demand(edit link, "c ERR no_search")
      call(edit link, "RELEASE r0")
    }
  }

  link.send("s STATUS\n")
  demand(edit link, "s PARKED r0 0,0")
  for _ in 1..robot_count {
    if receive(edit link).words().count() != 4 + 10_001 { panic("a trip has the wrong length") }
  }

  demand(edit link, "s OK {robot_count - 1}")
}
