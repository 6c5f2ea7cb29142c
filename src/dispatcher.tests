// These tests play the searching tasks by hand, so they choose the order in which plans finish.
import random
import sim
import tasks
import ./helpers { cell_at, stops_at, trip }
import ./plain_search { soonest_arrival }

fn Dispatcher.replies(edit self) -> Text { @take_replies().map(reply => reply.text()).join("") }

fn Dispatcher.call(edit self, line: Str) -> Text {
  @handle(protocol.parse_call(line) else panic("that isn't a call"))
  @replies()
}

fn Dispatcher.start(edit self) -> Job { @next_job() else panic("no search is waiting") }

fn Dispatcher.complete(edit self, job: Job) -> Text {
  @finish(job, job.plan())
  @replies()
}

// Plays an attempt during which the controller makes these calls. Returns the search's answer.
fn Dispatcher.attempt_during(edit self, calls: Str) -> Text {
  job = @start()
  for call in calls.split(';') { expect not @call("c {call}").contains("ERR") }

  @complete(job)
}

// Asks for a trip, which has to be granted at its first attempt. Returns its departure and path.
fn Dispatcher.book(edit self, robot: Str, trip: Str) -> Text {
  expect @call("b TRIP {robot} {trip}") == ""
  answer = @complete(@start())
  expect answer.starts_with("b TRIP {robot} ") and answer.ends_with("\n")
  answer.trim_prefix("b TRIP {robot} ").trim_suffix("\n")
}

// Two aisles that cross, with Ann at the left end of one and Bob at the top of the other.
fn crossing() -> Dispatcher {
  var dispatcher = Dispatcher(Fleet(floor.parse("#.#\n...\n#.#")))
  expect dispatcher.call("1 PARK ann 0,1") + dispatcher.call("2 PARK bob 1,0") == "1 OK\n2 OK\n"
  dispatcher
}

test "the plan that finishes first is granted, and the one it spoils is planned again" {
  var dispatcher = crossing()
  expect dispatcher.call("a TRIP ann 2,1") + dispatcher.call("b TRIP bob 1,2") == ""
  anns = dispatcher.start()
  bobs = dispatcher.start()
  expect dispatcher.next_job() is none

  expect dispatcher.complete(bobs) == "b TRIP bob 1 1,0 1,1 1,2\n"
  expect dispatcher.complete(anns) == ""
  expect dispatcher.complete(dispatcher.start()) == "a TRIP ann 2 0,1 1,1 2,1\n"
}

test "a robot that's parked during a search upsets a plan through its cell" {
  var dispatcher = crossing()
  expect dispatcher.call("a TRIP ann 2,1") == ""
  job = dispatcher.start()
  expect dispatcher.call("3 PARK cy 1,1") == "3 OK\n"
  expect dispatcher.complete(job) == ""
  expect dispatcher.complete(dispatcher.start()) == "a ERR no_path\n"
}

test "a search that found no path tries again if the way was cleared meanwhile" {
  var dispatcher = crossing()
  (blocking, clearing, depart) = each(
    ("PARK cy 1,1", "REMOVE cy", 1),
    ("TRIP bob 1,1", "RELEASE bob", 1),
    ("PARK cy 1,1; TRIP cy 1,2", "TICK 1", 2),
  )
  for call in blocking.split(';') { _ = dispatcher.call("b {call}") }

  if dispatcher.next_job() is some(blocker) { _ = dispatcher.complete(blocker) }

  expect dispatcher.call("a TRIP ann 2,1") == ""
  job = dispatcher.start()
  expect dispatcher.call("c {clearing}") == "c OK\n"
  expect dispatcher.complete(job) == ""
  expect dispatcher.complete(dispatcher.start()) == "a TRIP ann {depart} 0,1 1,1 2,1\n"
}

test "a search that found no path by looking ahead tries the departures that it skipped" {
  var dispatcher = crossing()
  expect dispatcher.book("bob", "1,1 3") == "3 1,0 1,1"

  expect dispatcher.call("a TRIP ann 2,1") == ""
  late = dispatcher.start()
  expect dispatcher.call("t TICK 1") + dispatcher.complete(late) == "t OK\n"

  // This attempt departs at tick 3 or later, when Bob has the crossing. But tick 2 would still do.
  expect dispatcher.complete(dispatcher.start()) == ""
  expect dispatcher.complete(dispatcher.start()) == "a TRIP ann 2 0,1 1,1 2,1\n"
}

test "no_path stands if other robots have only taken more room meanwhile" {
  var dispatcher = crossing()
  expect dispatcher.call("p PARK cy 1,1") + dispatcher.call("a TRIP ann 2,1") == "p OK\n"
  job = dispatcher.start()
  expect dispatcher.call("c TRIP cy 1,2 5") + dispatcher.call("t TICK 4") == "t OK\n"
  expect dispatcher.complete(dispatcher.start()) == "c TRIP cy 5 1,1 1,2\n"
  expect dispatcher.complete(job) == "a ERR no_path\n"
}

test "no_path stands if room was made meanwhile, but no way was cleared" {
  var dispatcher = crossing()
  expect dispatcher.call("p PARK cy 1,1") + dispatcher.call("a TRIP ann 2,1") == "p OK\n"
  expect dispatcher.attempt_during("PARK di 1,2; REMOVE di") == "a ERR no_path\n"
}

test "robots that keep setting off don't put off a no_path forever" {
  var dispatcher = crossing()
  expect dispatcher.call("p PARK cy 2,1") + dispatcher.call("a TRIP ann 2,1") == "p OK\n"
  for lap, goal in ["1,2", "1,0", "1,2"] {
    anns = dispatcher.start()
    expect dispatcher.book("bob", goal).starts_with("{3 * lap + 1} ")
    expect dispatcher.call("t TICK {3 * lap + 3}") + dispatcher.complete(anns) == "t OK\n"
  }

  last_try = dispatcher.start()
  expect dispatcher.book("bob", "1,0") == "10 1,2 1,1 1,0"
  expect dispatcher.call("t TICK 12") + dispatcher.complete(last_try) == "t OK\na ERR no_path\n"
}

test "a search that's slower than the ticks plans further ahead, until it's in time" {
  var dispatcher = crossing()
  expect dispatcher.call("a TRIP ann 1,1") == ""
  answers = [3, 6, 9].map(tick => {
    job = dispatcher.start()
    expect dispatcher.call("t TICK {tick}") == "t OK\n"
    dispatcher.complete(job)
  })

  expect answers == ["", "", "a TRIP ann 10 0,1 1,1\n"]
}

test "a search that has been spoiled three times goes ahead of later ones" {
  var dispatcher = crossing()
  expect dispatcher.call("a TRIP ann 2,1") == ""

  // Each time that Ann is planning, Bob quickly takes the crossing at the tick she wants it.
  for _ in 0..3 {
    anns = dispatcher.start()
    expect dispatcher.book("bob", "1,2") == "1 1,0 1,1 1,2"
    expect dispatcher.complete(anns) == ""
    expect dispatcher.call("r RELEASE bob") == "r OK\n"
  }

  last_try = dispatcher.start()
  expect dispatcher.call("b TRIP bob 1,2") == ""
  expect dispatcher.next_job() is none
  expect dispatcher.complete(last_try) == "a TRIP ann 1 0,1 1,1 2,1\n"
  expect dispatcher.complete(dispatcher.start()) == "b TRIP bob 2 1,0 1,1 1,2\n"
}

test "a robot has one search or one trip at a time" {
  var dispatcher = crossing()
  expect dispatcher.call("a TRIP ann 1,1 5") == ""
  expect dispatcher.call("b TRIP ann 2,1") == "b ERR busy\n"
  expect dispatcher.complete(dispatcher.start()) == "a TRIP ann 5 0,1 1,1\n"
  expect dispatcher.call("t TICK 5") + dispatcher.call("c TRIP ann 2,1") == "t OK\nc ERR busy\n"
  expect dispatcher.call("t TICK 6") + dispatcher.call("d TRIP ann 2,1") == "t OK\n"
  expect dispatcher.complete(dispatcher.start()) == "d TRIP ann 7 1,1 2,1\n"
}

test "a robot can't be removed during its search" {
  var dispatcher = crossing()
  expect dispatcher.call("a TRIP ann 1,1") + dispatcher.call("r REMOVE ann") == "r ERR busy\n"
  expect dispatcher.complete(dispatcher.start()) == "a TRIP ann 1 0,1 1,1\n"
}

test "a trip needs a known robot and an open goal" {
  var dispatcher = crossing()
  expect dispatcher.call("a TRIP cy 1,1") == "a ERR unknown_robot\n"
  expect dispatcher.call("a TRIP ann {each("0,0", "3,1")}") == "a ERR not_floor\n"
  expect dispatcher.next_job() is none
}

test "a search that's stopped is answered, and its robot can ask again" {
  var dispatcher = crossing()
  expect dispatcher.call("a TRIP ann 1,1") == ""
  dispatcher.abandon(dispatcher.start().search)
  expect dispatcher.replies() == "a ERR search_failed\n"
  expect dispatcher.call("b TRIP ann 1,1") == ""
}

// Ann asks to go to the crossing at tick 5 or later. Returns none if `finish` panics at the plan.
fn answer_from(plan: Route, now: Tick = 0, stops: Str = "") -> Text? {
  tasks.isolated(() => {
    var dispatcher = crossing()
    expect dispatcher.call("t TICK {now}") + dispatcher.call("a TRIP ann {stops} 1,1 5") == "t OK\n"
    dispatcher.finish(dispatcher.start(), plan)
    dispatcher.replies()
  }) catch _ {
    none
  }
}

test "a plan may depart at the tick that was asked for, or later" {
  depart = each(5, 6)
  expect answer_from(trip(depart, "0,1 1,1")) == "a TRIP ann {depart} 0,1 1,1\n"
}

test "a plan that departs too soon, has a wrong end or can't be driven is never granted" {
  sim.allow_panics(1)
  plan = each(
    trip(4, "0,1 1,1"),
    trip(5, "0,1"),
    trip(5, "0,1 1,1 2,1"),
    trip(5, "2,1 1,1"),
    trip(5, "0,1 2,1 1,1"),
    trip(5, "0,1 0,2 1,2 1,1"),
  )
  expect answer_from(plan) is none
}

test "a plan that runs into a robot that was there all along isn't taken for a stale one" {
  sim.allow_panics(1)
  expect answer_from(trip(5, "0,1 1,1 1,0 1,1")) is none
}

test "a plan whose departure had passed before its attempt began isn't taken for a late one" {
  sim.allow_panics(1)
  expect answer_from(trip(5, "0,1 1,1"), now: 5) is none
}

test "a canceled search reserves nothing, even if its plan comes in afterward" {
  var dispatcher = crossing()
  before = dispatcher.fleet
  expect dispatcher.call("a TRIP ann 2,1") == ""
  job = dispatcher.start()
  expect dispatcher.call("c CANCEL ann") == "a ERR canceled\nc OK\n"
  expect dispatcher.complete(job) == ""
  expect dispatcher.fleet == before and dispatcher.next_job() is none
}

test "a canceled search's result isn't taken for that of the robot's next search" {
  var dispatcher = crossing()
  expect dispatcher.call("a TRIP ann 2,1") == ""
  canceled = dispatcher.start()
  expect dispatcher.call("c CANCEL ann") == "a ERR canceled\nc OK\n"
  expect dispatcher.call("b TRIP ann 1,2") == ""
  current = dispatcher.start()

  dispatcher.abandon(canceled.search)
  expect dispatcher.complete(canceled) == ""
  expect dispatcher.complete(current) == "b TRIP ann 1 0,1 1,1 1,2\n"
}

test "a cancel that comes after the grant leaves the trip, which can then be given back" {
  var dispatcher = crossing()
  expect dispatcher.book("ann", "1,1") == "1 0,1 1,1"
  expect dispatcher.call("c CANCEL ann") == "c ERR no_search\n"
  expect dispatcher.call("c CANCEL cy") == "c ERR unknown_robot\n"
  expect dispatcher.call("r RELEASE ann") == "r OK\n"
}

test "hanging up cancels the searches and drops unsent replies, but keeps the trips" {
  var dispatcher = crossing()
  expect dispatcher.call("a TRIP ann 2,1") + dispatcher.call("b TRIP bob 1,2") == ""
  anns = dispatcher.start()
  bobs = dispatcher.start()
  dispatcher.finish(anns, anns.plan())

  dispatcher.hang_up()
  expect dispatcher.complete(bobs) == "" and dispatcher.next_job() is none
  expect dispatcher.fleet.has_trip("ann") and not dispatcher.fleet.has_trip("bob")
}

// ## Trips with stops

test "a plan that's spoiled at a stop reserves nothing, and is made again with all its stops" {
  var dispatcher = crossing()
  expect dispatcher.call("a TRIP ann 2,1:0 1,1:1 0,1") + dispatcher.call("b TRIP bob 1,1:0 1,2 4")
    == ""
  anns = dispatcher.start()
  expect dispatcher.complete(dispatcher.start()) == "b TRIP bob 4 1,0 1,1 1,2 STOPS 5\n"

  before = dispatcher.fleet
  expect dispatcher.complete(anns) == "" and dispatcher.fleet == before
  expect dispatcher.complete(dispatcher.start())
    == "a TRIP ann 3 0,1 1,1 2,1 1,1 1,1 0,1 STOPS 5 6\n"
}

test "a plan that's late is made again with all its stops" {
  var dispatcher = crossing()
  expect dispatcher.call("a TRIP ann 0,1:1 1,1:1 2,1") == ""
  late = dispatcher.start()
  expect dispatcher.call("t TICK 1") + dispatcher.complete(late) == "t OK\n"
  expect dispatcher.complete(dispatcher.start()) == "a TRIP ann 3 0,1 0,1 1,1 1,1 2,1 STOPS 3 5\n"
}

test "a trip has started once its first stay has, even if the robot hasn't moved" {
  var dispatcher = crossing()
  expect dispatcher.book("ann", "0,1:2 0,1") == "1 0,1 0,1 0,1 STOPS 1"
  expect dispatcher.call("t TICK {each(1, 2)}") == "t OK\n"
  expect dispatcher.call("r RELEASE ann") == "r ERR started\n"
  expect dispatcher.call("r REMOVE ann") == "r ERR busy\n"
}

test "a trip's refusals come in order, and eight stops aren't too many" {
  var dispatcher = crossing()
  (eight, nine) = ("1,1:0 ".repeat(8), "0,0:0 ".repeat(9))
  expect dispatcher.call("a TRIP cy {nine}0,0") == "a ERR unknown_robot\n"
  expect dispatcher.call("a TRIP ann {nine}0,0") == "a ERR too_many_stops\n"
  expect dispatcher.call("a TRIP ann 1,1:0 {each("0,0", "3,1")}:0 2,1") == "a ERR not_floor\n"
  expect dispatcher.call("a TRIP ann {eight}2,1") == ""
  expect dispatcher.call("b TRIP ann {nine}0,0") == "b ERR busy\n"
  expect dispatcher.complete(dispatcher.start())
    == "a TRIP ann 1 0,1 1,1 2,1 STOPS{" 2".repeat(8)}\n"
}

test "a plan is granted only if it serves each stop in full, at the tick that it gives" {
  sim.allow_panics(1)
  (cells, timed_for, answer): (Str, Str, Text?) = each(
    ("0,1 1,1", "", none),
    ("0,1 1,1 2,1 1,1", "2,1:0", none),
    ("0,1 1,1 2,1 2,1 1,1", "1,1:0", none),
    ("0,1 1,1 2,1 2,1 1,1", "2,1:1 1,1:0", none),
    ("0,1 1,1 2,1 2,1 1,1", "2,1:1", "a TRIP ann 5 0,1 1,1 2,1 2,1 1,1 STOPS 7\n"),
  )
  plan = trip(5, cells).with_stops(stops_at(timed_for)) else panic("it serves those stops")
  expect answer_from(plan, stops: "2,1:1") == answer
}

// ## Delays during searches

test "a robot whose search is open has no trip to delay, and its search goes on" {
  var dispatcher = crossing()
  expect dispatcher.call("a TRIP ann 2,1") + dispatcher.call("d DELAY ann 1") == "d ERR no_trip\n"
  job = dispatcher.start()
  expect dispatcher.call("d DELAY ann 1") == "d ERR no_trip\n"
  expect dispatcher.complete(job) == "a TRIP ann 1 0,1 1,1 2,1\n"
}

test "a delay upsets a plan that was made around the trip as it was" {
  var dispatcher = crossing()
  expect dispatcher.book("ann", "2,1") == "1 0,1 1,1 2,1"
  expect dispatcher.call("t TICK 2") + dispatcher.call("b TRIP bob 1,2") == "t OK\n"
  job = dispatcher.start()
  expect dispatcher.call("d DELAY ann 3") == "d TRIP ann 1 0,1 1,1 1,1 1,1 1,1 2,1\n"
  expect dispatcher.complete(job) == ""
  expect dispatcher.complete(dispatcher.start()) == "b TRIP bob 5 1,0 1,1 1,2\n"
}

test "a search that found no path tries again if a delay has opened one" {
  var dispatcher = crossing()
  expect dispatcher.book("bob", "1,1") == "1 1,0 1,1"
  expect dispatcher.call("a TRIP ann 2,1") == ""
  job = dispatcher.start()
  expect dispatcher.call("d DELAY bob 1") == "d TRIP bob 2 1,0 1,1\n"
  expect dispatcher.complete(job) == ""
  expect dispatcher.complete(dispatcher.start()) == "a TRIP ann 1 0,1 1,1 2,1\n"
}

// ## Results that keep going stale

test "holding a robot doesn't put off a no_path forever, or hold up other trips" {
  var dispatcher = crossing()
  expect dispatcher.book("bob", "1,2") == "1 1,0 1,1 1,2"
  expect dispatcher.call("p PARK cy 2,1") + dispatcher.call("a TRIP ann 2,1") == "p OK\n"
  for _ in 0..3 { expect dispatcher.attempt_during("DELAY bob 1") == "" }

  last_try = dispatcher.start()
  expect dispatcher.book("cy", "2,1 9") == "9 2,1"
  expect dispatcher.call("d DELAY bob 1").starts_with("d TRIP ")
  expect dispatcher.complete(last_try) == "a ERR no_path\n"
}

test "a search whose plans keep being upset by delays gets try_again, and may ask again" {
  var dispatcher = crossing()
  expect dispatcher.book("bob", "1,1:5 1,2") == "1 1,0 {"1,1 ".repeat(6)}1,2 STOPS 2"
  expect dispatcher.call("t TICK 2") + dispatcher.call("a TRIP ann 2,1") == "t OK\n"
  for _ in 0..3 { expect dispatcher.attempt_during("DELAY bob 1") == "" }

  expect dispatcher.attempt_during("DELAY bob 1") == "a ERR try_again\n"
  expect dispatcher.call("s STATUS").starts_with("s PARKED ann 0,1\n")
  expect dispatcher.call("a TRIP ann 2,1") == ""
  expect dispatcher.attempt_during("DELAY bob 1") == ""
  expect dispatcher.complete(dispatcher.start()) == "a TRIP ann 12 0,1 1,1 2,1\n"
}

test "a search whose plans keep being upset by robots that are parked gets try_again" {
  var dispatcher = crossing()
  expect dispatcher.call("a TRIP ann 2,1") == ""
  for _ in 0..3 {
    expect dispatcher.attempt_during("PARK cy 1,1") == ""
    expect dispatcher.call("r REMOVE cy") == "r OK\n"
  }

  expect dispatcher.attempt_during("PARK cy 1,1") == "a ERR try_again\n"
}

// Ann can cross only by leaving at the next tick, before Bob takes the crossing for good. So she's
// late, looks further ahead, finds nothing, and begins again, and the delays keep that so.
test "a search that's late and looks too far ahead by turns is answered" {
  var dispatcher = crossing()
  expect dispatcher.book("bob", "1,1 2") == "2 1,0 1,1"
  expect dispatcher.call("a TRIP ann 2,1") == ""
  answers = [1, 2, 3, 4].map(tick => {
    expect dispatcher.attempt_during("DELAY bob 1; TICK {tick}") == ""
    dispatcher.complete(dispatcher.start())
  })

  expect answers == ["", "", "", "a ERR try_again\n"]
}

test "a search that's only late never gets try_again, however often it looks too far ahead" {
  var dispatcher = crossing()
  expect dispatcher.book("bob", "1,1 122") == "122 1,0 1,1"
  expect dispatcher.call("a TRIP ann 2,1") == ""

  // Ann has to leave by tick 121. The ticks slow down as that nears, so she looks past it six
  // times.
  for times_late in reverse 1..7 {
    for _ in 0..times_late {
      late = dispatcher.start()
      expect dispatcher.call("t TICK {late.earliest}") + dispatcher.complete(late) == "t OK\n"
    }

    expect dispatcher.complete(dispatcher.start()) == ""
  }

  expect dispatcher.complete(dispatcher.start()).starts_with("a TRIP ann ")
}

test "a search that's only spoiled, and not upset, never gets try_again" {
  var dispatcher = Dispatcher(Fleet(floor.parse("........\n........")))
  for x in 0..8 { expect dispatcher.call("p PARK r{x} {x},0") == "p OK\n" }

  // Seven older searches are granted one by one, and each crosses r7's goal later than the last.
  for x in 0..7 {
    expect dispatcher.call("b TRIP r{x} 7,1:0 {x},0 {100 * x}") == ""
  }

  expect dispatcher.call("a TRIP r7 7,1") == ""
  for older in List.filled_by(7, _ => dispatcher.start()) {
    job = dispatcher.start()
    expect dispatcher.complete(older).starts_with("b TRIP ") and dispatcher.complete(job) == ""
  }

  expect dispatcher.complete(dispatcher.start()).starts_with("a TRIP r7 ")
}

// ## Random calls, each of whose replies is worked out from what the controller has been told

const drawing = "....\n.#..\n...."
const open_cells = "0,0 1,0 2,0 3,0 0,1 2,1 3,1 0,2 1,2 2,2 3,2"

// The cells are as the replies spell them. A parked robot has one, and departed at tick 0.
data Told {
  depart: Int,
  cells: List<Text>,
  stops: List<Stop> = [],
  stop_ticks: List<Int> = [],
  is_as_granted: Bool = false,
}

fn Told.at(self, tick: Int) -> Str { @cells[(tick - @depart).clamp(0, @cells.size - 1)] }
fn Told.arrival(self) -> Int { @depart + @cells.size - 1 }

fn Told.text(self) -> Text {
  stops = if @stop_ticks.is_empty() { "" } else { " STOPS" }
  "{@depart} {@cells.join(" ")}{stops}{@stop_ticks.map(tick => " {tick}").join("")}"
}

// Finds the earliest tick for each stop, and returns the tick at which the last stay is over.
fn Told.find_stop_ticks(edit self) -> Int {
  @stop_ticks.clear()
  var tick = @depart
  for stop in @stops {
    while not every during in tick..tick + stop.stay + 1 { @at(during) == "{stop.cell}" } {
      expect tick < @arrival()
      tick += 1
    }

    @stop_ticks.push(tick)
    tick += stop.stay
  }

  expect tick <= @arrival()
  tick
}

fn Told.delayed(self, now: Int, ticks: Int) -> Told {
  var later = Told { ..self, is_as_granted: false }
  for _ in 0..ticks {
    if now < @depart { later.depart += 1 } else { later.cells.insert(now - @depart, @at(now)) }
  }

  later.stop_ticks = @stop_ticks.map(tick => if tick <= now { tick } else { tick + ticks })
  for i, stop in @stops {
    tick = later.stop_ticks[i]
    expect every during in tick..tick + stop.stay + 1 { later.at(during) == "{stop.cell}" }
  }

  later
}

// A TRIP call that hasn't been answered.
data Asked {
  tag: Text,
  stops: List<Stop>,
  goal: Text,
  not_before: Int,
  upsets_left: Int = 3,
  has_room_been_made: Bool = false,
}

type Controller {
  now: Int = 0,
  robots: Map<Text, Told> = Map(),
  unanswered: Map<Text, Asked> = Map(),  // by robot
}

fn Controller.is_due_in(self, told: Told, cell: Str) -> Bool {
  any tick in @now..max(@now, told.arrival()) + 1 { told.at(tick) == cell }
}

fn Controller.is_busy(self, robot: Str) -> Bool {
  @unanswered.has(robot) or @now < @robots[robot].arrival()
}

fn number(word: Str) -> Int { word.to_int() else panic("that isn't a number") }

fn Controller.refusal(self, words: [Str]) -> Str? {
  match words {
    ["PARK", robot, _] if @robots.has(robot) => "name_taken"
    ["PARK", _, cell] if not open_cells.words().has(cell) => "not_floor"
    ["PARK", _, cell] if @robots.any((_, told) => @is_due_in(told, cell)) => "reserved"
    ["PARK", ..] => none
    ["TICK", tick] if number(tick) < @now => "past_tick"
    ["TICK", _] => none
    [_, robot, ..] if not @robots.has(robot) => "unknown_robot"
    ["REMOVE" | "TRIP", robot, ..] if @is_busy(robot) => "busy"
    ["TRIP", ..] if words.count(word => word.has(':')) > 8 => "too_many_stops"
    ["TRIP", ..]
      if words.any(word => word.has(',') and not open_cells.words().has(word.cut(':').0)) =>
        "not_floor"
    ["CANCEL", robot] if not @unanswered.has(robot) => "no_search"
    ["RELEASE", robot] if @now >= @robots[robot].arrival() => "no_trip"
    ["RELEASE", robot] if @now >= @robots[robot].depart => "started"
    ["DELAY", robot, ticks] => @delay_refusal(robot, number(ticks))
    else => none
  }
}

fn Controller.delay_refusal(self, robot: Str, ticks: Int) -> Str? {
  told = @robots[robot]
  if @unanswered.has(robot) or @now >= told.arrival() { return "no_trip" }
  if @now >= told.depart and told.arrival() + ticks - told.depart > 10_000 { return "too_long" }
  if @is_blocked(robot, told.delayed(@now, ticks)) { "reserved" } else { none }
}

fn Controller.makes_room(self, words: [Str]) -> Bool {
  match words {
    ["REMOVE" | "RELEASE" | "DELAY", ..] => true
    ["TICK", tick] => @robots.any((_, told) => @now < told.depart <= number(tick))
    else => false
  }
}

// Returns the replies that a call should get at once.
fn Controller.call(edit self, tag: Str, call: Str) -> Text {
  words = call.words().list()
  if @refusal(words) is some(reason) { return "{tag} ERR {reason}\n" }

  if @makes_room(words) {
    for _, edit asked in @unanswered { asked.has_room_been_made = true }
  }

  match words {
    ["PARK", robot, cell] => @robots[robot] = Told { depart: 0, cells: [cell] }
    ["REMOVE", robot] => @robots.swap_remove(robot)
    ["TICK", tick] => @now = number(tick)
    ["RELEASE", robot] => @robots[robot] = Told { depart: 0, cells: [@robots[robot].at(@now)] }
    ["DELAY", robot, ticks] => {
      @robots[robot] = @robots[robot].delayed(@now, number(ticks))
      return "{tag} TRIP {robot} {@robots[robot].text()}\n"
    }
    ["CANCEL", robot] => return @answer(robot, "ERR canceled") + "{tag} OK\n"
    ["TRIP", robot, ..] => {
      [goal, tick] = words.last_items(2) else panic("that isn't a trip")
      stops = stops_at(words[2..words.size - 2].join(" "))
      @unanswered[robot] = Asked { tag, stops, goal, not_before: number(tick) }
      return ""
    }
    else => panic("that isn't a call")
  }

  "{tag} OK\n"
}

fn Controller.answer(edit self, robot: Str, answer: Str) -> Text {
  asked = @unanswered.swap_remove(robot) else panic("a call was answered twice")
  "{asked.tag} {answer}\n"
}

// Returns the reply that a finished plan should bring, which is nothing if it's to be made again.
fn Controller.finish(edit self, robot: Str, found: Route) -> Text {
  var told = Told { depart: found.depart, cells: found.cells.map(cell => "{cell}") }
  if @robots.any(
    (name, other) => name != robot and not other.is_as_granted and @is_in_the_way(other, told)
  ) {
    if @unanswered[robot].upsets_left == 0 { return @answer(robot, "ERR try_again") }
    @unanswered[robot].upsets_left -= 1
    return ""
  }

  if told.depart <= @now or @is_blocked(robot, told) { return "" }

  asked = @unanswered[robot]
  expect told.depart >= asked.not_before
  expect told.cells[0] == @robots[robot].at(@now) and told.cells.last() == asked.goal
  told.stops = asked.stops
  told.is_as_granted = true

  // The trip lasts no longer than it has to.
  (served, arrival) = (told.find_stop_ticks(), told.arrival())
  expect served == arrival or told.at(arrival - 1) != told.at(arrival)
  @robots[robot] = told
  @answer(robot, "TRIP {robot} {told.text()}")
}

fn Controller.is_blocked(self, robot: Str, plan: Told) -> Bool {
  @robots.any((name, other) => name != robot and @is_in_the_way(other, plan))
}

fn Controller.is_in_the_way(self, other: Told, plan: Told) -> Bool {
  @would_collide(plan, other)
    or (@now < plan.depart and @is_due_in(other, plan.cells[0]))
    or (@now < other.depart and @is_due_in(plan, other.cells[0]))
}

fn Controller.would_collide(self, a: Told, b: Told) -> Bool {
  any tick in @now..max(@now, max(a.arrival(), b.arrival())) + 1 {
    a.at(tick) == b.at(tick) or (a.at(tick) == b.at(tick + 1) and b.at(tick) == a.at(tick + 1))
  }
}

fn Controller.expect_no_collisions(self) {
  all_still = @robots.map((_, told) => told.depart + told.cells.size).max() else 0
  for name, a in @robots {
    for other_name, b in @robots {
      if name >= other_name { continue }
      for tick in @now..=max(@now, all_still) {
        expect a.at(tick) != b.at(tick)
        expect a.at(tick) != b.at(tick + 1) or b.at(tick) != a.at(tick + 1)
      }
    }
  }
}

fn Controller.expected_status(self) -> Text {
  lines = @robots.keys().sorted().map(robot => {
    told = @robots[robot]
    if @now < told.depart + told.cells.size - 1 {
      "s TRIP {robot} {told.text()}\n"
    } else {
      "s PARKED {robot} {told.at(@now)}\n"
    }
  })

  lines.join("") + "s OK {@now}\n"
}

// A search that found nothing may start over, unless the attempt would be just the same. On its
// last try, no_path need only have been true when the attempt began.
fn Controller.expect_no_path_only_if_true(edit self, fleet: Fleet, job: Job, replies: Str) {
  robot = job.search.robot
  Asked { stops, not_before, upsets_left, has_room_been_made, .. } = copy @unanswered[robot]
  soonest = max(not_before, @now + 1)
  may_be_stale = job.fleet != fleet or job.earliest != soonest
  is_last_try = upsets_left == 0 and has_room_been_made
  if replies == "" {
    expect may_be_stale and not is_last_try
    if has_room_been_made { @unanswered[robot].upsets_left -= 1 }
  } else if is_last_try and job.earliest == max(not_before, job.fleet.now + 1) {
    expect replies == @answer(robot, "ERR no_path")
  } else if replies.ends_with(" try_again\n") {
    expect may_be_stale and is_last_try and replies == @answer(robot, "ERR try_again")
  } else {
    expect replies == @answer(robot, "ERR no_path")
    expect soonest_arrival(fleet, robot, open_cells.words().map(cell_at), stops, job.goal, soonest)
      is none
  }
}

// ## Shifts of random calls

// A dispatcher and the model, which are given the same calls, and have to agree on each reply.
type Shift { dispatcher: Dispatcher, controller: Controller = Controller {}, next_tag: Int = 0 }

fn Shift.new() -> Shift {
  Shift { dispatcher: Dispatcher(Fleet(floor.parse(drawing))) }
}

fn Shift.call(edit self, call: Str) {
  @next_tag += 1
  expect @dispatcher.call("{@next_tag} {call}") == @controller.call("{@next_tag}", call)
}

fn Shift.hang_up(edit self) {
  @dispatcher.hang_up()
  @controller.unanswered.clear()
}

// A job that's running, and the tag of the call that it was started for.
data Attempt { job: Job, tag: Text }

fn Shift.next_attempt(edit self) -> Attempt? {
  job = try @dispatcher.next_job()
  Attempt { job, tag: @controller.unanswered[job.search.robot].tag }
}

// Whether the attempt's call is still to be answered.
fn Shift.is_wanted(self, attempt: Attempt) -> Bool {
  @controller.unanswered.get(attempt.job.search.robot)?.tag == attempt.tag
}

fn Shift.finish(edit self, attempt: Attempt) {
  job = attempt.job
  robot = job.search.robot
  plan = job.plan()
  cells = open_cells.words().map(cell_at)
  expect plan?.arrival()
    == soonest_arrival(job.fleet, robot, cells, job.stops, job.goal, job.earliest)

  @dispatcher.finish(job, plan)
  replies = @dispatcher.replies()
  if not @is_wanted(attempt) {
    expect replies == ""
  } else if plan is some(found) {
    expect replies == @controller.finish(robot, found)
  } else {
    @controller.expect_no_path_only_if_true(@dispatcher.fleet, job, replies)
  }
}

fn Shift.abandon(edit self, attempt: Attempt) {
  search = attempt.job.search
  @dispatcher.abandon(search)
  expect @dispatcher.replies()
    == if @is_wanted(attempt) { @controller.answer(search.robot, "ERR search_failed") } else { "" }
}

// Half of the trips have no stops, and a few have too many.
fn random_stops(edit rng: random.Rng) -> Text {
  count = [0, 0, 0, 0, 0, 0, 1, 1, 2, 3, 8, 9][rng.below(12)]
  List.filled_by(count, _ => "{random_cell(edit rng)}:{rng.below(3)} ").join("")
}

fn random_cell(edit rng: random.Rng) -> Text { "{rng.below(4)},{rng.below(3)}" }

fn Shift.random_call(self, edit rng: random.Rng) -> Text {
  (robot, cell, now) = ("r{rng.below(4)}", random_cell(edit rng), @controller.now)
  match rng.below(23) {
    0..=2 => "PARK {robot} {cell}"
    3 => "REMOVE {robot}"
    4..=5 => "TICK {now + 1}"
    6 => "TICK {max(now - 1 + rng.below(4), 0)}"
    7 => "CANCEL {robot}"
    8 => "RELEASE {robot}"
    9..=14 => {
      // A trip that has started is sometimes held for too long.
      has_started = @controller.robots.get(robot) is some(told) and now >= told.depart
      "DELAY {robot} {if has_started and rng.below(8) == 0 { 10_000 } else { 1 + rng.below(3) }}"
    }
    else => "TRIP {robot} {random_stops(edit rng)}{cell} {now + rng.below(3)}"
  }
}

test "however plans finish, robots never collide, and each call gets its one answer" (seed: u32) {
  var rng = random.new(seed), shift = Shift(), running = List<Attempt>()
  for _ in 0..140 {
    shift.call(shift.random_call(edit rng))
    if shift.next_attempt() is some(attempt) { running.push(attempt) }
    if rng.below(5) < running.size {
      attempt = running.swap_remove(rng.below(running.size))
      if rng.below(16) == 0 { shift.abandon(attempt) } else { shift.finish(attempt) }
    }

    if rng.below(70) == 0 { shift.hang_up() }

    shift.controller.expect_no_collisions()
    expect shift.dispatcher.call("s STATUS") == shift.controller.expected_status()
  }

  while (running.pop() else shift.next_attempt()) is some(attempt) { shift.finish(attempt) }

  shift.controller.expect_no_collisions()
  expect shift.controller.unanswered.is_empty()
}

// ## A controller whose calls never stop

// Makes a call of any kind, and finishes at once any search that it starts.
fn Shift.act(edit self, edit rng: random.Rng) {
  @call(@random_call(edit rng))
  if @next_attempt() is some(attempt) { @finish(attempt) }
}

// Finishes the attempt, after calls that make its result stale, if a few tries find any.
fn Shift.finish_stale(edit self, attempt: Attempt, edit rng: random.Rng) {
  for tries_left in reverse 0..12 {
    var tried = self
    for _ in 0..=rng.below(3) { tried.act(edit rng) }

    tried.finish(attempt)
    if tried.controller.unanswered.has("slow") or tries_left == 0 {
      self = tried
      return
    }
  }
}

test "whatever is called during each of its attempts, a search is answered" (seed: u32) {
  var rng = random.new(seed), shift = Shift()
  shift.call("PARK slow 0,0")
  for _ in 0..15 { shift.act(edit rng) }

  shift.call("TRIP slow {random_stops(edit rng)}{random_cell(edit rng)} 0")
  var attempts = 0
  while shift.controller.unanswered.has("slow") {
    attempt = shift.next_attempt() else panic("it isn't in line")
    shift.finish_stale(attempt, edit rng)

    // Three may be spoiled. Each of four tries may be late four times, since no more than eight
    // ticks pass during an attempt.
    attempts += 1
    expect attempts <= 3 + 4 * 5
  }
}
