// These tests run the real main on a simulated network and clock.
import net
import sim
import tasks
import server/scenarios { checkpoint, close, run_command, send_sigterm, wait, write_bytes }
import ./dispatcher { Job }
import ./helpers { trip }
import ./searching { Planning }

// ## Helpers

// A corridor, with one bay in which a robot can let another pass.
const corridor = ".....\n##.##\n"

// Two aisles that cross at 1,1.
const crossing = "#.#\n...\n#.#\n"

const small_floor: Str = embed "../floors/small.txt"

fn with_server(drawing: Str, scenario: fn()) {
  scenarios.run(
    main,
    settings: ["--listen", "127.0.0.1:8090", "--floor", "floor.txt"],
    files: [("floor.txt", drawing.bytes)],
    scenario,
  )
}

// Sends text on the controller's connection, and returns what arrives within a second. It's for
// tests in which tags or exact bytes matter, and the rest use `ask`.
fn send(text: Str) -> Text { write_bytes("controller", text, 1s).bytes().utf8_lossy() }

// Makes a call, and returns its reply without the tags or the last newline.
fn ask(call: Str) -> Text {
  reply = send("t {call}\n")
  lines = reply.lines()
  expect reply == lines.map(line => "{line}\n").join("")
  expect lines.all(line => line.starts_with("t ") or line.starts_with("* BYE "))
  lines.map(line => line.trim_prefix("t ")).join("\n")
}

// Hangs up, and lets the server notice. The next call opens a new connection.
fn hang_up() {
  close("controller")
  wait(1s)
}

// ## Planners that are slow or faulty

// Each search goes by its robot's name.
type SearchLog { begun: List<Text> = [], ended: Set<Text> = Set() }

fn SearchLog.begin(edit self, robot: Str) { @begun.push(robot) }
fn SearchLog.begun_so_far(self) -> Text { @begun.join(" ") }
fn SearchLog.may_end(self, robot: Str) -> Bool { @ended.has(robot) }

const search_ended = tasks.Notify.new()

fn SearchLog.end(edit self, robot: Str) {
  @ended.add(robot)
  search_ended.wake_all()
}

shared port Searches = SearchLog { begin, begun_so_far, may_end, end }

// Work takes no time in a scene, so this holds the real planner back until `Searches.end`.
data SlowPlanner {}

SlowPlanner is Planning {
  fn plan(self, job: Job) -> Planning.plan {
    Searches.begin(job.search.robot)
    if not search_ended.wait_until(() => Searches.may_end(job.search.robot)) { return :canceled }
    Planning.plan(job)
  }
}

// Robots a to j each have a column of their own, and ask in that order to go down it.
fn with_ten_searches(scenario: fn()) {
  with_server("..........\n..........\n", () => {
    robots = "a b c d e f g h i j".words().list()
    for x, robot in robots { expect ask("PARK {robot} {x},0") == "OK" }

    for x, robot in robots { expect send("{robot} TRIP {robot} {x},1\n") == "" }

    scenario()
  })
}

// Has a bug for each of these robots, and plans properly for the rest.
data FaultyPlanner {}

FaultyPlanner is Planning {
  fn plan(self, job: Job) -> Planning.plan {
    match job.search.robot {
      "panics" => panic("a bug in the planner")
      "stops_short" => :ok(trip(5, "0,0 1,0"))
      "too_soon" => :ok(trip(4, "0,0 1,0 2,0"))
      "jumps" => :ok(trip(5, "0,0 2,0"))
      else => Planning.plan(job)
    }
  }
}

// ## README.md's examples

test "README.md's robots cross the floor as it shows" with scenarios {
  with_server(small_floor, () => {
    expect ask("PARK ann 0,2") == "OK" and ask("PARK bob 4,0") == "OK"
    expect ask("TRIP ann 5,2") == "TRIP ann 1 0,2 1,2 2,2 3,2 4,2 5,2"
    expect ask("TRIP bob 4,2") == "TRIP bob 1 4,0 4,1 4,1 4,1 4,1 4,2"
    expect ask("RELEASE bob") == "OK"
    expect ask("TICK 1") == "OK" and ask("RELEASE ann") == "ERR started"
  })
}

test "README.md's robots share their station, and are delayed, as it shows" with scenarios {
  with_server(small_floor, () => {
    expect ask("PARK ann 2,2") == "OK" and ask("PARK bob 4,1") == "OK"
    expect ask("TRIP ann 4,2:3 6,2") == "TRIP ann 1 2,2 3,2 4,2 4,2 4,2 4,2 5,2 6,2 STOPS 3"
    expect ask("TRIP bob 4,2:3 4,3") == "TRIP bob 6 4,1 4,2 4,2 4,2 4,2 4,3 STOPS 7"

    expect ask("TICK 5") == "OK" and ask("DELAY ann 2") == "ERR reserved"
    expect ask("DELAY bob 2") == "TRIP bob 8 4,1 4,2 4,2 4,2 4,2 4,3 STOPS 9"
    expect ask("DELAY ann 2") == "TRIP ann 1 2,2 3,2 4,2 4,2 4,2 4,2 4,2 4,2 5,2 6,2 STOPS 3"
  })
}

// ## Parking and removing

test "a robot is parked on an open cell that nobody has" with scenarios {
  with_server(corridor, () => {
    expect ask("PARK ann 0,0") == "OK" and ask("PARK bob 2,1") == "OK"
    expect ask("PARK ann 1,0") == "ERR name_taken"
    expect ask("PARK cy 0,0") == "ERR reserved"
    expect ask("PARK cy 0,1") == "ERR not_floor" and ask("PARK cy 5,0") == "ERR not_floor"
  })
}

test "a robot that's removed frees its cell, but one with a trip can't be" with scenarios {
  with_server(corridor, () => {
    expect ask("PARK ann 0,0") == "OK" and ask("TRIP ann 1,0") == "TRIP ann 1 0,0 1,0"
    expect ask("REMOVE ann") == "ERR busy" and ask("REMOVE bob") == "ERR unknown_robot"
    expect ask("TICK 2") == "OK" and ask("REMOVE ann") == "OK" and ask("PARK bob 1,0") == "OK"
  })
}

test "a full fleet's refusals come in order" with scenarios {
  with_server("{".".repeat(256)}#", () => {
    for x in 0..256 { expect ask("PARK r{x} {x},0") == "OK" }

    expect ask("PARK r0 256,0") == "ERR name_taken"
    expect ask("PARK z 256,0") == "ERR too_many_robots"
    expect ask("PARK z 0,0") == "ERR too_many_robots"
    expect ask("REMOVE r0") == "OK"
    expect ask("PARK z 256,0") == "ERR not_floor" and ask("PARK z 0,0") == "OK"
  })
}

test "STATUS lists the robots in the ASCII order of their names" with scenarios {
  with_server(".....", () => {
    for x, robot in ["b", "a2", "a10", "B", "_"] { expect ask("PARK {robot} {x},0") == "OK" }

    expect ask("STATUS")
      == "PARKED B 3,0\nPARKED _ 4,0\nPARKED a10 2,0\nPARKED a2 1,0\nPARKED b 0,0\nOK 0"
  })
}

// ## Trips

test "a trip is answered with a timed path, and can be given back until it starts" with scenarios {
  with_server(corridor, () => {
    expect ask("PARK ann 0,0") == "OK" and ask("TRIP ann 2,1") == "TRIP ann 1 0,0 1,0 2,0 2,1"
    expect ask("PARK bob 2,1") == "ERR reserved"
    expect ask("RELEASE ann") == "OK" and ask("PARK bob 2,1") == "OK"
    expect ask("TRIP ann 2,1") == "ERR no_path"

    expect ask("TRIP ann 1,0 20") == "TRIP ann 20 0,0 1,0"
    expect ask("TICK 20") == "OK" and ask("RELEASE ann") == "ERR started"
    expect ask("TICK 19") == "ERR past_tick"
  })
}

test "a trip at the last tick that can be named holds its cells until then" with scenarios {
  last = 1_000_000_000_000_000
  with_server(corridor, () => {
    expect ask("PARK ann 0,0") == "OK"
    expect ask("TRIP ann 2,0 {last}") == "TRIP ann {last} 0,0 1,0 2,0"
    expect ask("PARK bob 1,0") == "ERR reserved" and ask("PARK bob 2,1") == "OK"
    expect ask("TRIP bob 1,0") == "ERR no_path"
    expect ask("TICK {last}") == "OK" and ask("RELEASE ann") == "ERR started"
    expect ask("TRIP bob 2,1") == "TRIP bob {last + 1} 2,1"
  })
}

test "a trip of one cell, asked for a tick that has passed, is a trip like any other"
    with scenarios {
  with_server("..", () => {
    expect ask("PARK a 0,0") == "OK" and ask("TICK 10") == "OK"
    expect ask("TRIP a 0,0 3") == "TRIP a 11 0,0" and ask("DELAY a 3") == "TRIP a 14 0,0"
    expect ask("TICK 13") == "OK" and ask("REMOVE a") == "ERR busy"
    expect ask("TICK 14") == "OK" and ask("RELEASE a") == "ERR no_trip"
    expect ask("STATUS") == "PARKED a 0,0\nOK 14"
  })
}

// ## Stops

test "a trip with a stop is one trip, whose line STATUS gives until it ends" with scenarios {
  with_server("......", () => {
    granted = "TRIP a 1 0,0 1,0 2,0 2,0 2,0 3,0 4,0 5,0 STOPS 3"
    expect ask("PARK a 0,0") == "OK" and ask("TRIP a 2,0:2 5,0") == granted
    expect ask("TICK 4") == "OK"
    expect ask("RELEASE a") == "ERR started" and ask("TRIP a 0,0") == "ERR busy"
    expect ask("TICK 7") == "OK"
    hang_up()

    expect ask("STATUS") == "{granted}\nOK 7"
    expect ask("TICK 8") == "OK" and ask("STATUS") == "PARKED a 5,0\nOK 8"
  })
}

test "two robots use a station one after another" with scenarios {
  with_server(crossing, () => {
    expect ask("PARK a 0,1") == "OK" and ask("PARK b 1,0") == "OK"
    expect ask("TRIP a 1,1:3 2,1") == "TRIP a 1 0,1 1,1 1,1 1,1 1,1 2,1 STOPS 2"
    expect ask("TRIP b 1,1:3 1,2") == "TRIP b 5 1,0 1,1 1,1 1,1 1,1 1,2 STOPS 6"
    expect ask("TICK 4") == "OK" and ask("RELEASE b") == "OK"
    expect ask("TICK 5") == "OK" and ask("PARK c 1,1") == "ERR reserved"
    expect ask("TICK 6") == "OK" and ask("PARK c 1,1") == "OK"
  })
}

test "a stay goes ahead of another robot only if all of it fits" with scenarios {
  with_server(crossing, () => {
    expect ask("PARK a 0,1") == "OK" and ask("PARK b 1,0") == "OK"
    expect ask("TRIP a 2,1 4") == "TRIP a 4 0,1 1,1 2,1"
    expect ask("TRIP b 1,1:2 1,2") == "TRIP b 1 1,0 1,1 1,1 1,1 1,2 STOPS 2"
    expect ask("RELEASE b") == "OK"
    expect ask("TRIP b 1,1:3 1,2") == "TRIP b 5 1,0 1,1 1,1 1,1 1,1 1,2 STOPS 6"
  })
}

test "a robot passes up a chance at a stop that would leave it trapped" with scenarios {
  with_server("...\n#.#\n#.#", () => {
    expect ask("PARK a 0,0") == "OK" and ask("PARK b 2,0") == "OK"
    expect ask("TRIP a 1,2:0 0,0 4") == "TRIP a 4 0,0 1,0 1,1 1,2 1,1 1,0 0,0 STOPS 7"
    expect ask("TRIP b 1,2:1 2,0") == "TRIP b 9 2,0 1,0 1,1 1,2 1,2 1,1 1,0 2,0 STOPS 12"
  })
}

test "a robot waits at home, and not in a station that another could use" with scenarios {
  with_server(".....\n..###", () => {
    expect ask("PARK a 0,0") == "OK" and ask("PARK b 4,0") == "OK" and ask("PARK c 1,1") == "OK"
    expect ask("TRIP b 3,0:0 4,0 9000") == "TRIP b 9000 4,0 3,0 4,0 STOPS 9001"
    expect ask("TRIP a 2,0:3 3,0") == "TRIP a 8996 0,0 1,0 2,0 2,0 2,0 2,0 3,0 STOPS 8998"
    expect ask("TICK 1") == "OK"
    expect ask("TRIP c 2,0:3 1,1") == "TRIP c 2 1,1 1,0 2,0 2,0 2,0 2,0 1,0 1,1 STOPS 4"
  })
}

test "a robot that can't do all its waiting at home departs as late as it can" with scenarios {
  with_server(".....\n#.###", () => {
    expect ask("PARK a 0,0") == "OK" and ask("PARK b 4,0") == "OK" and ask("PARK d 1,1") == "OK"
    expect ask("TRIP d 1,0 9") == "TRIP d 9 1,1 1,0"
    expect ask("TRIP b 3,0:0 4,0 20") == "TRIP b 20 4,0 3,0 4,0 STOPS 21"
    expect ask("TRIP a 2,0:3 3,0") == "TRIP a 8 0,0 1,0 {"2,0 ".repeat(12)}3,0 STOPS 10"
  })
}

test "a trip that's put off hasn't started" with scenarios {
  with_server(".....\n..###", () => {
    expect ask("PARK a 0,0") == "OK" and ask("PARK b 4,0") == "OK" and ask("PARK c 1,1") == "OK"
    expect ask("TRIP b 3,0:0 4,0 20") == "TRIP b 20 4,0 3,0 4,0 STOPS 21"
    expect ask("TRIP a 2,0:3 3,0") == "TRIP a 16 0,0 1,0 2,0 2,0 2,0 2,0 3,0 STOPS 18"
    expect ask("TICK 15") == "OK" and ask("TRIP c 0,0") == "ERR no_path"
    expect ask("DELAY a 2") == "TRIP a 18 0,0 1,0 2,0 2,0 2,0 2,0 3,0 STOPS 20"
    expect ask("TICK 17") == "OK" and ask("RELEASE a") == "OK" and ask("PARK d 2,0") == "OK"
  })
}

test "stops are served in order, even at either end of the trip" with scenarios {
  with_server("....", () => {
    expect ask("PARK a 1,0") == "OK"
    expect ask("TRIP a 1,0:2 3,0:0 2,0:1 2,0:1 2,0 5")
      == "TRIP a 5 1,0 1,0 1,0 2,0 3,0 2,0 2,0 2,0 STOPS 5 9 10 11"
    expect ask("TICK 11") == "OK" and ask("REMOVE a") == "ERR busy"
    expect ask("TICK 12") == "OK" and ask("REMOVE a") == "OK"
  })
}

test "a trip that can't be made whole is refused, and reserves nothing" with scenarios {
  with_server("....#.", () => {
    expect ask("PARK a 0,0") == "OK" and ask("PARK b 3,0") == "OK"
    expect ask("TRIP a 4,0:1 1,0") == "ERR not_floor"
    expect ask("TRIP a {"4,0:1 ".repeat(9)}1,0") == "ERR too_many_stops"
    for rest in [
      "5,0:1 1,0",
      "3,0:0 1,0",
      "1,0:1 3,0",
      "1,0:9999 2,0",
      "1,0:1000000000000000 2,0",
    ] {
      expect ask("TRIP a {rest}") == "ERR no_path"
    }

    expect ask("STATUS") == "PARKED a 0,0\nPARKED b 3,0\nOK 0"
    expect ask("TRIP a 1,0:9998 2,0") == "TRIP a 1 0,0 {"1,0 ".repeat(9999)}2,0 STOPS 2"
  })
}

// ## Delays

test "a robot is held at a station, and is busy until its new path ends" with scenarios {
  with_server("......", () => {
    expect ask("PARK a 0,0") == "OK" and ask("TRIP a 2,0:2 5,0").starts_with("TRIP a 1 ")
    delayed = "TRIP a 1 0,0 1,0 2,0 2,0 2,0 2,0 2,0 2,0 3,0 4,0 5,0 STOPS 3"
    expect ask("TICK 4") == "OK" and ask("DELAY a 3") == delayed
    expect ask("TICK 10") == "OK"
    hang_up()

    expect ask("STATUS") == "{delayed}\nOK 10" and ask("REMOVE a") == "ERR busy"
    expect ask("TICK 11") == "OK" and ask("STATUS") == "PARKED a 5,0\nOK 11"
  })
}

test "a trip that's delayed before it starts can be given back for longer" with scenarios {
  with_server("......", () => {
    expect ask("PARK a 0,0") == "OK" and ask("TRIP a 2,0:2 5,0").starts_with("TRIP a 1 ")
    expect ask("DELAY a 4") == "TRIP a 5 0,0 1,0 2,0 2,0 2,0 3,0 4,0 5,0 STOPS 7"
    expect ask("TICK 4") == "OK" and ask("RELEASE a") == "OK"
    expect ask("STATUS") == "PARKED a 0,0\nOK 4"
  })
}

test "a robot is held between stops, twice" with scenarios {
  with_server("......", () => {
    expect ask("PARK a 0,0") == "OK"
    expect ask("TRIP a 1,0:1 4,0:1 5,0") == "TRIP a 1 0,0 1,0 1,0 2,0 3,0 4,0 4,0 5,0 STOPS 2 6"
    expect ask("TICK 4") == "OK"
    expect ask("DELAY a 2") == "TRIP a 1 0,0 1,0 1,0 2,0 2,0 2,0 3,0 4,0 4,0 5,0 STOPS 2 8"
    expect ask("DELAY a 1") == "TRIP a 1 0,0 1,0 1,0 2,0 2,0 2,0 2,0 3,0 4,0 4,0 5,0 STOPS 2 9"
  })
}

test "a robot that's held in a stop that it was only to cross serves it later" with scenarios {
  with_server("....\n##.#", () => {
    expect ask("PARK a 0,0") == "OK" and ask("PARK b 3,0") == "OK"
    expect ask("TRIP b 1,0 3") == "TRIP b 3 3,0 2,0 1,0"
    expect ask("TRIP a 2,0:2 2,1") == "TRIP a 1 0,0 1,0 2,0 2,1 2,0 2,0 2,0 2,1 STOPS 5"
    expect ask("RELEASE b") == "OK" and ask("TICK 3") == "OK"
    expect ask("DELAY a 1").ends_with(" STOPS 6")

    delayed = "TRIP a 1 0,0 1,0 2,0 2,0 2,0 2,1 2,0 2,0 2,0 2,1 STOPS 7"
    expect ask("TICK 4") == "OK" and ask("DELAY a 1") == delayed
    expect ask("STATUS") == "{delayed}\nPARKED b 3,0\nOK 4"
  })
}

test "a delay puts off a second job in the same cell, until that has begun" with scenarios {
  with_server("......", () => {
    expect ask("PARK a 0,0") == "OK" and ask("TRIP a 2,0:2 2,0:2 5,0").ends_with(" STOPS 3 5")
    expect ask("TICK 4") == "OK"
    expect ask("DELAY a 3") == "TRIP a 1 0,0 1,0 {"2,0 ".repeat(8)}3,0 4,0 5,0 STOPS 3 8"
    expect ask("TICK 8") == "OK"
    expect ask("DELAY a 1") == "TRIP a 1 0,0 1,0 {"2,0 ".repeat(9)}3,0 4,0 5,0 STOPS 3 8"
    expect ask("TICK 13") == "OK" and ask("REMOVE a") == "ERR busy"
    expect ask("TICK 14") == "OK" and ask("REMOVE a") == "OK"
  })
}

test "a trip that's delayed at the tick of its departure has still started" with scenarios {
  with_server("...\n###\n...", () => {
    expect ask("PARK a 0,0") == "OK" and ask("PARK b 0,2") == "OK"
    expect ask("TRIP a 2,0") == "TRIP a 1 0,0 1,0 2,0"
    expect ask("TRIP b 2,2") == "TRIP b 1 0,2 1,2 2,2"
    delayed = "TRIP a 1 0,0 0,0 0,0 1,0 2,0"
    expect ask("TICK 1") == "OK" and ask("DELAY a 2") == delayed
    expect ask("RELEASE a") == "ERR started"
    expect ask("STATUS") == "{delayed}\nTRIP b 1 0,2 1,2 2,2\nOK 1"
  })
}

test "a robot that's unknown, parked or has arrived can't be delayed" with scenarios {
  with_server("...", () => {
    expect ask("DELAY a 1") == "ERR unknown_robot"
    expect ask("PARK a 0,0") == "OK" and ask("DELAY a 1") == "ERR no_trip"
    expect ask("TRIP a 2,0") == "TRIP a 1 0,0 1,0 2,0"
    expect ask("TICK 3") == "OK" and ask("DELAY a 1") == "ERR no_trip"
  })
}

test "a delayed path may last 10,000 ticks, and no more" with scenarios {
  with_server("...", () => {
    expect ask("PARK a 0,0") == "OK" and ask("TRIP a 1,0:9990 2,0").starts_with("TRIP a 1 ")
    expect ask("TICK 2") == "OK" and ask("DELAY a 9") == "ERR too_long"
    expect ask("DELAY a 8") == "TRIP a 1 0,0 {"1,0 ".repeat(9999)}2,0 STOPS 2"
    expect ask("DELAY a 1") == "ERR too_long"
  })
}

test "a robot can't be held if another is close behind, unless that's held first" with scenarios {
  with_server(".....", () => {
    expect ask("PARK a 1,0") == "OK" and ask("PARK b 0,0") == "OK"
    expect ask("TRIP a 4,0") == "TRIP a 1 1,0 2,0 3,0 4,0" and ask("TICK 1") == "OK"
    expect ask("TRIP b 3,0") == "TRIP b 2 0,0 1,0 2,0 3,0" and ask("TICK 2") == "OK"
    before = ask("STATUS")
    expect ask("DELAY a 2") == "ERR reserved" and ask("STATUS") == before
    expect ask("DELAY b 1") == "TRIP b 2 0,0 0,0 1,0 2,0 3,0"
    expect ask("DELAY a 2") == "TRIP a 1 1,0 2,0 2,0 2,0 3,0 4,0"
  })
}

// ## Lines

test "calls may be sent together, and each line of a reply has its call's tag" with scenarios {
  with_server(corridor, () => {
    expect send("1 PARK ann 0,0\n2 PARK ann 1,0\n3 TRIP ann 2,1\n")
      == "1 OK\n2 ERR name_taken\n3 TRIP ann 1 0,0 1,0 2,0 2,1\n"
    expect send("4 TICK 1\n5 PARK bob 4,0\nall STATUS\n")
      == "4 OK\n5 OK\nall TRIP ann 1 0,0 1,0 2,0 2,1\nall PARKED bob 4,0\nall OK 1\n"
  })
}

test "a line may have extra spaces, tabs, leading zeros and CR LF, but can't be empty"
    with scenarios {
  with_server("...", () => {
    expect send("  1\tPARK   a 02,00 \r\n") == "1 OK\n"
    expect send("2 TICK 007\r\n") == "2 OK\n"
    expect send("3 STATUS\r\n") == "3 PARKED a 2,0\n3 OK 7\n"
    expect send(each("\r\n", "\n")) == "* BYE bad_line\n"
  })
}

test "a line that's cut short isn't carried out" with scenarios {
  with_server("...", () => {
    expect ask("PARK a 0,0") == "OK" and send("2 REMOVE a") == ""
    hang_up()
    expect ask("STATUS") == "PARKED a 0,0\nOK 0"
  })
}

test "a bad line closes the connection" with scenarios {
  with_server(corridor, () => {
    reply = write_bytes("controller", "{each("hello", "x".repeat(300))}\n1 PARK ann 0,0\n", 1s)
    expect reply.bytes() == "* BYE bad_line\n"
    expect reply.is_closed()
  })
}

test "a line may have 256 bytes, and no more" with scenarios {
  with_server(corridor, () => {
    expect send("1 STATUS".pad_end(256) + "\n") == "1 OK 0\n"
    expect send("2 STATUS".pad_end(257) + "\n") == "* BYE bad_line\n"
  })
}

test "a coordinate of 65535 is off the floor, and a larger one is a bad line" with scenarios {
  with_server("...", () => {
    expect ask("PARK a 0,0") == "OK" and ask("PARK b 65535,0") == "ERR not_floor"
    expect ask("TRIP a 0,65535:1 1,0") == "ERR not_floor"
    reply = write_bytes("controller", "1 TRIP a 65536,0\n", 1s)
    expect reply.bytes() == "* BYE bad_line\n" and reply.is_closed()
  })
}

test "a stop that's badly written, or in the goal's place, is a bad line" with scenarios {
  rest = each("1,0:2", "1,0 2,0", "1,0: 2,0", "1,0:-1 2,0", "1,0:1000000000000001 2,0")
  with_server("...", () => { expect ask("TRIP a {rest}") == "* BYE bad_line" })
}

test "a delay of 10,000 ticks is granted, and one out of range is a bad line" with scenarios {
  rest = each("", " 0", " -1", " 10001", " 1 2")
  with_server("...", () => {
    expect ask("PARK a 0,0") == "OK" and ask("TRIP a 2,0") == "TRIP a 1 0,0 1,0 2,0"
    expect ask("DELAY a 10000") == "TRIP a 10001 0,0 1,0 2,0"
    expect ask("DELAY a{rest}") == "* BYE bad_line"
  })
}

// ## Connections

test "a controller that reconnects can find out what's reserved" with scenarios {
  with_server(corridor, () => {
    expect ask("STATUS") == "OK 0"
    expect ask("PARK bob 4,0") == "OK" and ask("PARK ann 0,0") == "OK"
    expect ask("TRIP ann 2,0") == "TRIP ann 1 0,0 1,0 2,0"
    expect ask("TICK 2") == "OK"
    hang_up()

    expect ask("STATUS") == "TRIP ann 1 0,0 1,0 2,0\nPARKED bob 4,0\nOK 2"
    expect ask("TICK 3") == "OK" and ask("STATUS") == "PARKED ann 2,0\nPARKED bob 4,0\nOK 3"
  })
}

test "there's one controller at a time, and the next one finds the same robots" with scenarios {
  with_server(corridor, () => {
    expect ask("PARK ann 0,0") == "OK"
    expect write_bytes("second", "1 PARK bob 1,0\n", 10s).bytes() == "* BYE full\n"

    hang_up()
    expect ask("PARK ann 0,0") == "ERR name_taken" and ask("PARK bob 1,0") == "OK"
  })
}

test "a controller keeps its place for a few seconds before its first call" with scenarios {
  with_server(corridor, () => {
    expect send("") == ""
    expect write_bytes("second", "1 PARK ann 0,0\n", 10s).bytes() == "* BYE full\n"
    expect ask("PARK ann 0,0") == "OK"
  })
}

test "after five seconds, only a connection that has made a call keeps its place" with scenarios {
  with_server(corridor, () => {
    expect send("") == ""
    wait(6s)
    expect write_bytes("second", "1 PARK ann 0,0\n", 1s).bytes() == "1 OK\n"
    expect send("") == "* BYE full\n"

    wait(50s)
    expect write_bytes("third", "1 PARK bob 1,0\n", 1s).bytes() == "* BYE full\n"
  })
}

test "a controller that's silent for a minute makes way for another" with scenarios {
  with_server(corridor, () => {
    expect ask("PARK ann 0,0") == "OK"
    wait(65s)
    expect send("") == "* BYE idle\n"
    expect write_bytes("second", "1 PARK bob 1,0\n", 1s).bytes() == "1 OK\n"
  })
}

type Ending = closed | bad_line | long_line | idle

test "however a connection ends, its searches reserve nothing, and its trips stay"
    with scenarios, Searches = SearchLog {}, Planning = SlowPlanner {} {
  with_ten_searches(() => {
    Searches.end("a")
    expect send("") == "a TRIP a 1 0,0 0,1\n"
    match each(Ending.all) {
      :closed => {}
      :bad_line => expect send("goodbye\n") == "* BYE bad_line\n"
      :long_line => expect send("x".repeat(300)) == "* BYE bad_line\n"
      :idle => {
        wait(65s)
        expect send("") == "* BYE idle\n"
      }
    }

    hang_up()

    // Eight searches were running, and j's was in line. Now j is free to ask, and gets a place.
    Searches.end("j")
    expect ask("TRIP j 9,1") == "TRIP j 1 9,0 9,1"
    expect ask("RELEASE j") == "OK"

    robots = "b c d e f g h i j".words().list()
    for robot in robots { Searches.end(robot) }

    expect send("") == ""
    parked = List.filled_by(robots.size, i => "PARKED {robots[i]} {i + 1},0\n").join("")
    expect ask("STATUS") == "TRIP a 1 0,0 0,1\n{parked}OK 0"
    expect ask("PARK k 0,1") == "ERR reserved" and ask("PARK k 1,1") == "OK"
  })
}

test "closing only the sending side cancels the searches, and keeps the trips"
    with scenarios, Searches = SearchLog {}, Planning = SlowPlanner {} {
  with_server(corridor, () => {
    // A scene's own connections can only be closed whole, so this one is a plain socket.
    socket = net.connect("127.0.0.1", 8090)
    Searches.end("ann")
    calls = "1 PARK ann 0,0\n2 PARK bob 4,0\na TRIP ann 1,0\nb TRIP bob 3,0\n"
    expect Net.write(socket, calls) is :sent
    wait(1s)
    expect socket.next()?.utf8_lossy() == "1 OK\n2 OK\na TRIP ann 1 0,0 1,0\n"
    expect Searches.begun_so_far() == "ann bob"

    Net.shutdown(socket)
    wait(1s)
    Searches.end("bob")
    wait(1s)
    expect socket.next() is none
    expect ask("CANCEL bob") == "ERR no_search"
    expect ask("STATUS") == "TRIP ann 1 0,0 1,0\nPARKED bob 4,0\nOK 0"
  })
}

// ## Calls that race
//
// `simulate` runs these many times, with the server's tasks in different orders.

test "of two robots that ask to cross at once, one gives way" with scenarios {
  with_server(crossing, () => {
    expect ask("PARK ann 0,1") == "OK" and ask("PARK bob 1,0") == "OK"
    replies = simulate(only: [], () => send("a TRIP ann 2,1\nb TRIP bob 1,2\n"))
    expect replies == "a TRIP ann 1 0,1 1,1 2,1\nb TRIP bob 2 1,0 1,1 1,2\n"
      or replies == "b TRIP bob 1 1,0 1,1 1,2\na TRIP ann 2 0,1 1,1 2,1\n"
  })
}

test "of three robots that ask for one cell at once, one gets it" with scenarios {
  with_server(corridor, () => {
    expect ask("PARK a 0,0") == "OK" and ask("PARK b 4,0") == "OK" and ask("PARK c 2,1") == "OK"
    replies = simulate(only: [], () => send("4 TRIP a 2,0\n5 TRIP b 2,0\n6 TRIP c 2,0\n"))
    expect replies.lines().map(line => line[..1]).sorted() == ["4", "5", "6"]
    expect replies.count("TRIP") == 1 and replies.count("ERR no_path") == 2
  })
}

test "two robots that ask for a station at once both get their stay, in turn" with scenarios {
  with_server(crossing, () => {
    expect ask("PARK a 0,1") == "OK" and ask("PARK b 1,0") == "OK"
    replies = simulate(only: [], () => send("a TRIP a 1,1:1 2,1\nb TRIP b 1,1:1 1,2\n"))
    expect replies == "a TRIP a 1 0,1 1,1 1,1 2,1 STOPS 2\nb TRIP b 3 1,0 1,1 1,1 1,2 STOPS 4\n"
      or replies == "b TRIP b 1 1,0 1,1 1,1 1,2 STOPS 2\na TRIP a 3 0,1 1,1 1,1 2,1 STOPS 4\n"
  })
}

test "a trip never comes after the reply to the tick at which it departs" with scenarios {
  with_server(corridor, () => {
    expect ask("PARK ann 0,0") == "OK"
    replies = simulate(only: [], () => send("a TRIP ann 1,0\nt TICK 1\n"))
    if replies.strip_prefix("t OK\n") is some(trip) {
      expect trip == "a TRIP ann 2 0,0 1,0\n" or trip == "a TRIP ann 3 0,0 1,0\n"
    } else {
      expect replies == "a TRIP ann 1 0,0 1,0\nt OK\n"
    }
  })
}

test "when a cancel races a search, the reservations agree with the replies" with scenarios {
  with_server(corridor, () => {
    expect ask("PARK ann 0,0") == "OK"
    replies = simulate(only: [], () => send("a TRIP ann 1,0\nc CANCEL ann\n"))
    if replies == "a ERR canceled\nc OK\n" {
      expect ask("PARK bob 1,0") == "OK"
    } else {
      expect replies == "a TRIP ann 1 0,0 1,0\nc ERR no_search\n"
      expect ask("PARK bob 1,0") == "ERR reserved"
    }
  })
}

test "when a delay races another robot's search, just one gets the crossing" with scenarios {
  with_server(crossing, () => {
    expect ask("PARK a 0,1") == "OK" and ask("PARK b 1,0") == "OK"
    expect ask("TRIP a 2,1") == "TRIP a 1 0,1 1,1 2,1"
    replies = simulate(only: [], () => send("b TRIP b 1,2\nd DELAY a 1\n"))
    expect replies == "b TRIP b 2 1,0 1,1 1,2\nd ERR reserved\n"
      or replies == "d TRIP a 2 0,1 1,1 2,1\nb TRIP b 1 1,0 1,1 1,2\n"
  })
}

test "when a delay races its own robot's search, the last TRIP line stands" with scenarios {
  with_server("...", () => {
    expect ask("PARK a 0,0") == "OK"
    replies = simulate(only: [], () => send("a TRIP a 1,0\nd DELAY a 1\n"))
    if replies == "d ERR no_trip\na TRIP a 1 0,0 1,0\n" {
      expect ask("STATUS") == "TRIP a 1 0,0 1,0\nOK 0"
    } else {
      expect replies == "a TRIP a 1 0,0 1,0\nd TRIP a 2 0,0 1,0\n"
      expect ask("STATUS") == "TRIP a 2 0,0 1,0\nOK 0"
    }
  })
}

test "the next controller gets none of the last one's answers" with scenarios {
  with_server(corridor, () => {
    expect ask("PARK ann 0,0") == "OK"
    replies = simulate(only: [], () => send("a TRIP ann 1,0\ngoodbye\n"))
    close("controller")
    expect ask("CANCEL ann") == "ERR no_search"

    // The search may have ended first. Either its whole trip is reserved, or nothing is.
    status = ask("STATUS")
    if status == "PARKED ann 0,0\nOK 0" {
      expect replies == "* BYE bad_line\n"
      expect ask("PARK bob 1,0") == "OK"
    } else {
      expect status == "TRIP ann 1 0,0 1,0\nOK 0"
      expect ask("PARK bob 1,0") == "ERR reserved"
    }
  })
}

// ## Searches that take a while

test "eight searches run at once, and the oldest goes next"
    with scenarios, Searches = SearchLog {}, Planning = SlowPlanner {} {
  with_ten_searches(() => {
    expect Searches.begun_so_far() == "a b c d e f g h"
    Searches.end("c")
    expect send("") == "c TRIP c 1 2,0 2,1\n"
    expect Searches.begun_so_far() == "a b c d e f g h i"
  })
}

test "a canceled search gives up its place at once"
    with scenarios, Searches = SearchLog {}, Planning = SlowPlanner {} {
  with_ten_searches(() => {
    expect send("1 CANCEL c\n") == "c ERR canceled\n1 OK\n"
    expect Searches.begun_so_far() == "a b c d e f g h i"
    Searches.end("c")
    Searches.end("i")
    expect send("") == "i TRIP i 1 8,0 8,1\n"
    expect ask("PARK k 2,1") == "OK"
  })
}

test "a search that's canceled in line never begins"
    with scenarios, Searches = SearchLog {}, Planning = SlowPlanner {} {
  with_ten_searches(() => {
    expect send("1 CANCEL i\n") == "i ERR canceled\n1 OK\n"
    expect Searches.begun_so_far() == "a b c d e f g h"
    expect send("2 CANCEL a\n") == "a ERR canceled\n2 OK\n"
    expect Searches.begun_so_far() == "a b c d e f g h j"
  })
}

test "a plan that's spoiled during its search is planned again before it's answered"
    with scenarios, Searches = SearchLog {}, Planning = SlowPlanner {} {
  with_server(crossing, () => {
    expect ask("PARK ann 0,1") == "OK" and ask("PARK bob 1,0") == "OK"
    expect send("a TRIP ann 2,1\n") + send("b TRIP bob 1,2\n") == ""
    Searches.end("bob")
    expect send("") == "b TRIP bob 1 1,0 1,1 1,2\n"
    Searches.end("ann")
    expect send("") == "a TRIP ann 2 0,1 1,1 2,1\n"
    expect Searches.begun_so_far() == "ann bob ann"
  })
}

test "canceling a trip with stops ends its whole search"
    with scenarios, Searches = SearchLog {}, Planning = SlowPlanner {} {
  with_server(corridor, () => {
    expect ask("PARK ann 0,0") == "OK"
    expect send("a TRIP ann 2,1:1 4,0:1 1,0\n") == ""
    expect send("2 CANCEL ann\n") == "a ERR canceled\n2 OK\n"
    Searches.end("ann")
    expect send("") == "" and Searches.begun_so_far() == "ann"
    expect ask("STATUS") == "PARKED ann 0,0\nOK 0"
  })
}

// ## Searches that fail

test "a search that panics or plans wrongly is answered, and reserves nothing"
    with scenarios, Planning = FaultyPlanner {} {
  robot = each("panics", "stops_short", "too_soon", "jumps")
  sim.allow_panics(1000)  // A run with damaged input may repeat a call, and so its panic.
  with_server(corridor, () => {
    expect ask("PARK {robot} 0,0") == "OK" and ask("PARK bob 4,0") == "OK"
    since = checkpoint()

    // If each of these kept its place, the last wouldn't get one.
    for _ in 0..9 { expect ask("TRIP {robot} 2,0 5") == "ERR search_failed" }

    expect since.was_logged("the search for {robot} was stopped")
    expect ask("STATUS") == "PARKED bob 4,0\nPARKED {robot} 0,0\nOK 0"
    expect ask("TRIP bob 2,0") == "TRIP bob 1 4,0 3,0 2,0"
    expect sim.panic_count() == 9
  })
}

test "whichever task is stopped, a trip's answer agrees with the reservations" with scenarios {
  with_server(corridor, () => {
    expect ask("PARK ann 0,0") == "OK"
    reply = simulate(only: [:task_panic], () => write_bytes("controller", "a TRIP ann 1,0\n", 1s))
    if reply.is_closed() { close("controller") }
    expect ask("CANCEL ann") == "ERR no_search"

    status = ask("STATUS")
    is_granted = status == "TRIP ann 1 0,0 1,0\nOK 0"
    expect is_granted or status == "PARKED ann 0,0\nOK 0"

    // The answer is lost only if it's the connection's own task that was stopped.
    answer = if is_granted { "a TRIP ann 1 0,0 1,0\n" } else { "a ERR search_failed\n" }
    expect reply.bytes() == answer or (reply.is_closed() and reply.bytes().is_empty())
  })
}

// ## Starting and stopping

test "a floor that's missing or isn't valid ends the server" with scenarios {
  (file, complaint) = each(
    ("missing.txt", "missing.txt"),
    ("uneven.txt", "line 2 of the floor isn't as long as the first"),
  )
  scenarios.run(main, autostart: false, files: [("uneven.txt", "..\n.\n".bytes)], () => {
    outcome = run_command("--listen 127.0.0.1:8090 --floor {file}")
    expect outcome.exit_code == 1 and outcome.stdout == ""
    expect outcome.stderr.contains(complaint)
  })
}

test "a shutdown doesn't wait for an idle controller" with scenarios {
  with_server(corridor, () => {
    expect ask("PARK ann 0,0") == "OK"
    since = checkpoint()
    send_sigterm()
    expect since.exit_codes() == [0]
    expect checkpoint().at - since.at < 1000
    expect send("") == "* BYE shutdown\n"
  })
}

test "a shutdown doesn't wait for searches"
    with scenarios, Searches = SearchLog {}, Planning = SlowPlanner {} {
  with_ten_searches(() => {
    since = checkpoint()
    send_sigterm()
    expect since.exit_codes() == [0]
    expect checkpoint().at - since.at < 1000
    expect send("") == "* BYE shutdown\n"
  })
}
