// Has the built server search on the largest floor while a tick goes by every 100 ms. run.stet runs
// these one after another, so that no other script takes their cores.
import random
import tasks
import server/listener { Connection }
import ./controller {
  Trip, ask_in_time, call, check_for_collisions, draw, max_robots, parse_trip, receive, shelves,
  side, with_server,
}

pub fn run() {
  with_server("a shut-in goal and a held robot", shelves(), shut_in_while_held)
  with_server("a held robot's station", shelves(), station_of_held_robot)
  with_server("a shut-in goal and robots that set off", shelves(), shut_in_while_setting_off)

  open = draw((_, _) => true)
  with_server("dead ends", dead_ends(), goals_in_dead_ends)
  for seed in 0..3 {
    drawing = yards(seed)
    with_server("errands in yards", drawing, link => errands_in_yards(edit link, drawing, seed))
  }

  with_server("errands anywhere", open, errands_anywhere)
  with_server("a busy floor", open, link => goals_crossed_later(edit link, step: 1))
  with_server(
    "the same, with time standing still",
    open,
    link => goals_crossed_later(edit link, step: 0),
  )
}

// Keeps time, and collects the answers that come in meanwhile.
type Ticker {
  now: Int,
  step: Int = 1,
  answers: Map<Text, Text> = Map(),             // by tag
  deadlines: Map<Text, MonotonicTime> = Map(),  // for the trips that are still to be answered
}

// Asks for a trip, without waiting for its answer.
fn Ticker.ask(edit self, edit link: Connection, tag: Str, trip: Str, deadline: MonotonicTime) {
  link.send("{tag} TRIP {trip}\n")
  @deadlines[tag] = deadline
}

fn Ticker.is_waiting(self) -> Bool { not @deadlines.is_empty() }

fn Ticker.tick(edit self, edit link: Connection) {
  for tag, deadline in @deadlines {
    if Clock.monotonic() > deadline {
      panic("call {tag} wasn't answered in time, and {@deadlines.size} are unanswered")
    }
  }

  link.flush()
  _ = tasks.sleep(100ms)
  @now += @step
  link.send("t TICK {@now}\n")
  loop {
    line = receive(edit link)
    if line == "t OK" { return }
    (tag, answer) = line.cut(' ')
    @answers[tag] = answer else panic("that isn't a reply: {line}")
    @deadlines.swap_remove(tag)
  }
}

fn book(edit link: Connection, trip: Str) {
  link.send("c TRIP {trip}\n")
  if not receive(edit link).starts_with("c TRIP ") { panic("TRIP {trip} wasn't granted") }
}

// ## A long trip, while room is made at every tick
//
// These show that a trip twice around the floor, and a short one after it, are answered promptly
// while a robot is held or others set off. The search ends within about a tick, so it seldom has to
// start over. Results that keep going stale are tested in src/dispatcher.tests.

const tour = "504,0:10 504,510:10 0,510:10 8,0:10 504,0:10 504,510:10 0,510:10"

// p and q shut in 100,99.
fn park_among_shelves(edit link: Connection) {
  for robot in ["a 0,0", "b 0,30", "p 98,99", "q 102,99", "h 60,60"] {
    call(edit link, "PARK {robot}")
  }
}

// Lets a tick go by. If h is held, it's delayed by that tick first.
fn Ticker.tick_on_tour(edit self, edit link: Connection, is_h_held: Bool) {
  if not is_h_held { return @tick(edit link) }

  link.send("d DELAY h 1\n")
  @tick(edit link)
  if @answers["d"].starts_with("TRIP h ") { return }

  // Once a has booked the station right after h, there's no room for another delay.
  is_booked = @answers.get("a") is some(answer) and answer.starts_with("TRIP a ")
  if not is_booked or @answers["d"] != "ERR reserved" { panic("h wasn't held") }
}

// Asks for a's tour, and five seconds later for b's one move. Returns a's answer.
fn ask_for_tour(edit link: Connection, ending: Str, is_h_held: Bool) -> Text {
  call(edit link, "TICK 2")
  var ticker = Ticker { now: 2 }
  start = Clock.monotonic()
  ticker.ask(edit link, "a", "a {tour} {ending}", deadline: start + 10s)
  while Clock.monotonic() < start + 5s { ticker.tick_on_tour(edit link, is_h_held) }

  ticker.ask(edit link, "b", "b 1,30", deadline: Clock.monotonic() + 2s)
  while ticker.is_waiting() { ticker.tick_on_tour(edit link, is_h_held) }

  if not ticker.answers["b"].ends_with(" 0,30 1,30") { panic("b didn't get its trip") }
  ticker.answers["a"]
}

fn shut_in_while_held(edit link: Connection) {
  park_among_shelves(edit link)
  book(edit link, "h 61,60:2 62,60")
  answer = ask_for_tour(edit link, "8,0:10 100,99", is_h_held: true)
  if answer != "ERR no_path" { panic("a's goal is shut in") }
}

fn station_of_held_robot(edit link: Connection) {
  park_among_shelves(edit link)
  book(edit link, "h 61,60:5000 62,60")
  answer = ask_for_tour(edit link, "61,60:3 0,0", is_h_held: true)
  if answer.starts_with("TRIP a ") { return }
  if answer != "ERR try_again" { panic("a got {answer}") }

  link.send("s STATUS\n")
  if receive(edit link) != "s PARKED a 0,0" { panic("try_again reserved something") }
  while not receive(edit link).starts_with("s OK ") {}

  book(edit link, "a {tour} 61,60:3 0,0")
}

fn shut_in_while_setting_off(edit link: Connection) {
  park_among_shelves(edit link)
  book(edit link, "h 61,60:2 62,60")
  for i in 0..200 {
    call(edit link, "PARK r{i} {10 + 2 * i},300")
    book(edit link, "r{i} {11 + 2 * i},300 {3 + i}")
  }

  answer = ask_for_tour(edit link, "8,0:10 100,99", is_h_held: false)
  if answer != "ERR no_path" { panic("a's goal is shut in") }
}

// ## Short errands on a busy floor

// 200 robots drive twice around rings of their own, which leave the middle of the floor free.
fn fill_floor(edit link: Connection) {
  for i in 0..200 { call(edit link, "PARK r{i} {i},{i}") }

  for i in 0..200 {
    j = side - 1 - i
    book(edit link, "r{i} {"{j},{i}:5 {j},{j}:5 {i},{j}:5 {i},{i}:5 ".repeat(2)}{i},{i}")
  }

  call(edit link, "TICK 100")
}

// Asks for all the trips without waiting, and returns their answers in the same order.
fn ask_at_once(
  edit link: Connection,
  trips: [Text],
  take ticker: Ticker,
  limit: Duration,
) -> List<Text> {
  start = Clock.monotonic()
  for i, trip in trips { ticker.ask(edit link, "{i}", trip, deadline: start + limit) }

  while ticker.is_waiting() { ticker.tick(edit link) }

  Console.print("{trips.size} trips were answered in {Clock.monotonic() - start}")
  List.filled_by(trips.size, i => ticker.answers["{i}"])
}

// Parks robots a and b in each of 24 rows in the middle of the floor, and books a trip for b
// that takes a's goal for a while. Returns the errands that the a's will ask for.
fn blocked_errands(
  edit link: Connection,
  goal_column: Int,
  trip_in_row: fn(Int) -> Text,
) -> List<Text> {
  fill_floor(edit link)
  List.filled_by(24, k => {
    y = 210 + 4 * k
    call(edit link, "PARK a{k} 250,{y}")
    call(edit link, "PARK b{k} 260,{y}")
    book(edit link, "b{k} {trip_in_row(y)}")
    "a{k} {"254,{y}:5 250,{y + 2}:5 ".repeat(4)}{goal_column},{y}"
  })
}

// Each errand's goal is due to be crossed at tick 3001.
fn goals_crossed_later(edit link: Connection, step: Int) {
  var trips = blocked_errands(edit link, goal_column: 261, y => "262,{y} 3000")
  call(edit link, "PARK z 300,300")
  trips.push("z 301,300")
  granted =
    ask_at_once(edit link, trips, Ticker { now: 100, step }, 10s).map(answer => parse_trip(answer))
  for errand in granted[..24] {
    if errand.arrival() != 3002 { panic("an errand arrives late") }

    // It waits beside its goal, and not at a stop, so it isn't put off.
    if errand.depart > 1000 { panic("an errand departs late") }
  }
}

// Each dead end runs from 261,y to 264,y, where y is 210, 214 and so on.
fn dead_ends() -> Text {
  draw((x, y) => not (209 <= y <= 303 and 261 <= x <= 265 and (y % 2 == 1 or x == 265)))
}

// Another robot works at each errand's goal for 3,000 ticks, and then has to come out first. So
// the goal is free well before the errand can get there.
fn goals_in_dead_ends(edit link: Connection) {
  trips = blocked_errands(edit link, goal_column: 264, y => "264,{y}:3000 260,{y - 1}")
  call(edit link, "TICK 101")
  for answer in ask_at_once(edit link, trips, Ticker { now: 101 }, 10s) {
    if parse_trip(answer).arrival() != 3114 { panic("an errand arrives late") }
  }
}

// ## Random errands on a busy floor

// The middle of the floor has 25 yards of 8 by 8, with walls at random, and lanes between them.
fn yards(seed: Int) -> Text {
  var rng = random.new(seed)
  is_wall = List.filled_by(side * side, _ => rng.below(4) == 0)
  draw((x, y) => not (is_in_yard(x) and is_in_yard(y) and is_wall[y * side + x]))
}

fn is_in_yard(coordinate: Int) -> Bool { 210 <= coordinate < 310 and (coordinate - 210) % 20 < 8 }

// In each yard, one robot has a trip that takes thousands of ticks, and then another asks for a
// short errand. So that may have to wait for its goal, for a stop, for a gap between walls, or for
// nothing, and it may have no path at all.
fn errands_in_yards(edit link: Connection, drawing: Str, seed: Int) {
  fill_floor(edit link)
  rows = drawing.lines()
  var rng = random.new(seed), trips = List<Text>()
  for k in 0..25 {
    yard = List.filled_by(64, i => (210 + k % 5 * 20 + i % 8, 210 + k / 5 * 20 + i / 8))
    cells = rng.sample(yard.filter(((x, y)) => rows[y][x] == '.'), 12).map(((x, y)) => "{x},{y}")
    call(edit link, "PARK a{k} {cells[0]}")
    call(edit link, "PARK b{k} {cells[1]}")

    holds = List.filled_by(3, _ => "{cells[3 + rng.below(9)]}:{rng.below(1000)} ").join("")
    _ = ask_in_time(edit link, "TRIP b{k} {holds}{cells[2]} {rng.below(1000)}")
    trips.push("a{k} {cells[3..11].map(stop => "{stop}:5 ").join("")}{cells[11]}")
  }

  answers = ask_at_once(edit link, trips, Ticker { now: 100 }, 10s)
  if not answers.all(answer => answer.starts_with("TRIP ") or answer == "ERR no_path") {
    panic("an errand was refused, though it may have a path")
  }
}

// Every robot asks for eight stops and a goal, anywhere on the open floor.
fn errands_anywhere(edit link: Connection) {
  var rng = random.new(1), trips = List<Text>()
  cells = rng.sample(List.filled_by(side * side, i => "{i % side},{i / side}"), 10 * max_robots)
  for i in 0..max_robots {
    own = cells[10 * i..10 * i + 10]
    call(edit link, "PARK r{i} {own[0]}")
    trips.push("r{i} {own[1..9].map(stop => "{stop}:5 ").join("")}{own[9]}")
  }

  answers = ask_at_once(edit link, trips, Ticker { now: 0 }, 60s)
  check_for_collisions(answers.map(answer => parse_trip(answer)))
}
