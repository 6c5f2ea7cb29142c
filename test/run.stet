// Drives the built server at its largest sizes, where searches really do run side by side.
import random
import server/listener { Connection }
import ./controller {
  Trip, ask_in_time, call, check_for_collisions, demand, draw, max_robots, parse_numbered_trip,
  receive, shelves, side, with_server,
}
import ./real_time

fn main() {
  with_server("rush hour", shelves(), rush_hour)
  with_server("corners", draw((_, _) => true), corners)
  with_server("stations", shelves(), stations)
  run_convoy(48)  // slow/full_convoy.stet runs it with every robot.
  real_time.run()
}

pub fn run_convoy(robot_count: Size) {
  with_server("convoy", switchbacks(), link => convoy(edit link, robot_count))
}

// ## Every robot asks at once, while the ticks go by

// The robots trade sides across the floor, so their paths keep meeting. Each starts and ends in the
// middle of its own stretch of aisle, so there's always a way around.
fn rush_hour(edit link: Connection) {
  var goals = List.filled_by(max_robots, i => "{if i % 2 == 0 { 508 } else { 4 }},{i / 2 * 3}")
  var rng = random.new(1)
  rng.shuffle(edit goals)
  var trips = List<Trip>()
  for i in 0..max_robots {
    origin = "{if i % 2 == 0 { 12 } else { 500 }},{i / 2 * 3}"
    call(edit link, "PARK r{i} {origin}")
    trips.push(Trip { depart: 0, cells: [origin] })
  }

  for i, goal in goals { link.send("{i} TRIP r{i} {goal}\n") }

  var answered = Set<Int>(), now = 0
  while answered.size < max_robots {
    line = receive(edit link)
    if line == "t OK" {
      now += 1
      continue
    }

    (i, trip) = parse_numbered_trip(line)
    if not answered.add(i) { panic("a call was answered twice") }
    if trip.depart <= now { panic("a trip departs in the past") }
    if not trip.runs_between(trips[i].cells[0], goals[i]) { panic("a trip has a wrong end") }
    if not trip.stop_ticks.is_empty() { panic("a trip has stops that weren't asked for") }
    trips[i] = trip
    if answered.size % 10 == 0 { link.send("t TICK {answered.size / 10}\n") }
  }

  check_for_collisions(trips)
}

// ## A trip with the most stops, twice around the largest floor

fn corners(edit link: Connection) {
  laps = "511,0:10 511,511:10 0,511:10 0,0:10 ".repeat(2)
  call(edit link, "PARK a 0,0")
  line = ask_in_time(edit link, "TRIP a {laps}0,1")
  if not line.starts_with("c TRIP a 1 0,0 ")
      or not line.ends_with(" 0,1 STOPS 512 1033 1554 2075 2596 3117 3638 4159")
      or line.count(",") != 4170 {
    panic("the trip around the corners is wrong")
  }

  call(edit link, "RELEASE a")
  call(edit link, "PARK b 0,1")
  if ask_in_time(edit link, "TRIP a {laps}0,1") != "c ERR no_path" { panic("the goal is taken") }

  // This goal is free but fenced in, so the last leg has to be searched across the whole floor
  // before the answer is known. That leaves the earlier legs nothing to gain.
  for i, cell in ["8,9", "10,9", "9,8", "9,10"] { call(edit link, "PARK fence{i} {cell}") }

  if ask_in_time(edit link, "TRIP a {laps}9,9") != "c ERR no_path" { panic("the goal is shut in") }
}

// ## 36 robots ask at once to visit two of six stations, and come back

fn stations(edit link: Connection) {
  stay = 20
  homes = List.filled_by(36, i => "12,{i * 3}")
  visits = List.filled_by(homes.size, i => ["100,{i % 6 * 15}", "100,{i / 6 * 15}"])
  for i, home in homes { call(edit link, "PARK r{i} {home}") }

  for i, home in homes {
    link.send("{i} TRIP r{i} {visits[i][0]}:{stay} {visits[i][1]}:{stay} {home}\n")
  }

  var trips = List<Trip>(), answered = Set<Int>()
  for _ in homes {
    (i, trip) = parse_numbered_trip(receive(edit link))
    if not answered.add(i) { panic("a call was answered twice") }
    if not trip.runs_between(homes[i], homes[i]) { panic("a trip has a wrong end") }

    [first, second] = trip.stop_ticks else panic("a trip has the wrong stops")
    if second < first + stay { panic("the stops are out of order") }
    for stayed in 0..=stay {
      if trip.at(first + stayed) != visits[i][0] or trip.at(second + stayed) != visits[i][1] {
        panic("a robot isn't at its station")
      }
    }

    trips.push(trip)
  }

  check_for_collisions(trips)
}

// ## Every robot has a trip of the greatest length

// One corridor that winds down the whole floor.
fn switchbacks() -> Text {
  draw((x, y) => y % 2 == 0 or x == (if y % 4 == 1 { side - 1 } else { 0 }))
}

// The cell that's this many moves along the corridor.
fn along(moves: Int) -> Text {
  (lap, offset) = (moves / (side + 1), moves % (side + 1))
  across = min(offset, side - 1)
  "{if lap % 2 == 0 { across } else { side - 1 - across }},{2 * lap + offset / side}"
}

fn convoy(edit link: Connection, robot_count: Size) {
  for i in 0..robot_count { call(edit link, "PARK r{i} {along(i)}") }

  // All but the last robot set off, each as soon as the one ahead has.
  for i in reverse 1..robot_count {
    link.send("c TRIP r{i} {along(i + 10_000)}\n")
    if receive(edit link).words().count() != 4 + 10_001 { panic("a trip has the wrong length") }
    call(edit link, "TICK {robot_count - i}")
  }

  // By now a search takes long enough to be canceled while it's running.
  for _ in 0..20 {
    link.send("a TRIP r0 {along(10_000)}\n")
    call(edit link, "TICK {robot_count - 1}")
    link.send("c CANCEL r0\n")
    if receive(edit link) == "a ERR canceled" {
      demand(edit link, "c OK")
    } else {
      demand(edit link, "c ERR no_search")
      call(edit link, "RELEASE r0")
    }
  }

  link.send("s STATUS\n")
  demand(edit link, "s PARKED r0 0,0")
  for _ in 1..robot_count {
    if receive(edit link).words().count() != 4 + 10_001 { panic("a trip has the wrong length") }
  }

  demand(edit link, "s OK {robot_count - 1}")
  delay_last_in_convoy(edit link, robot_count - 1)
}

// Each delay that's granted here is checked against all the other trips, from end to end.
fn delay_last_in_convoy(edit link: Connection, now: Int) {
  if ask_in_time(edit link, "DELAY r1 1") != "c ERR too_long" { panic("a trip grew too long") }

  longest = List.filled_by(10_001, along).join(" ")
  demand_trip(edit link, "TRIP r0 {along(10_000)}", "r0 {now + 1} {longest}")
  demand_trip(edit link, "DELAY r0 10000", "r0 {now + 10_001} {longest}")
  call(edit link, "RELEASE r0")

  demand_trip(edit link, "TRIP r0 1,0", "r0 {now + 1} 0,0 1,0")
  call(edit link, "TICK {now + 1}")
  demand_trip(edit link, "DELAY r0 9999", "r0 {now + 1} {"0,0 ".repeat(10_000)}1,0")
}

fn demand_trip(edit link: Connection, command: Str, wanted: Str) {
  if ask_in_time(edit link, command) != "c TRIP {wanted}" { panic("{command} got a wrong answer") }
}
