// These tests play the searching tasks by hand, so they choose the order in which plans finish.
// random_calls.tests does the same at random.
import sim
import tasks
import ./helpers { stops_at, trip }

fn Dispatcher.replies(edit self) -> Text { @take_replies().map(reply => reply.text()).join("") }

fn Dispatcher.call(edit self, line: Str) -> Text {
  @handle(protocol.parse_call(line) else panic("that isn't a call"))
  @replies()
}

fn Dispatcher.start(edit self) -> Job { @next_job() else panic("no search is waiting") }

fn Dispatcher.complete(edit self, job: Job) -> Text {
  @finish(job, job.plan())
  @replies()
}

// Plays an attempt during which the controller makes these calls. Returns the search's answer.
fn Dispatcher.attempt_during(edit self, calls: Str) -> Text {
  job = @start()
  for call in calls.split(';') { expect not @call("c {call}").contains("ERR") }

  @complete(job)
}

// Asks for a trip, which has to be granted at its first attempt. Returns its departure and path.
fn Dispatcher.book(edit self, robot: Str, trip: Str) -> Text {
  expect @call("b TRIP {robot} {trip}") == ""
  answer = @complete(@start())
  expect answer.starts_with("b TRIP {robot} ") and answer.ends_with("\n")
  answer.trim_prefix("b TRIP {robot} ").trim_suffix("\n")
}

// These are for random_calls.tests, which can't see this file's methods or the private fields.
pub fn make_call(edit dispatcher: Dispatcher, line: Str) -> Text { dispatcher.call(line) }
pub fn replies_of(edit dispatcher: Dispatcher) -> Text { dispatcher.replies() }
pub fn fleet_of(dispatcher: Dispatcher) -> Fleet { dispatcher.fleet }

// Two aisles that cross, with Ann at the left end of one and Bob at the top of the other.
fn crossing() -> Dispatcher {
  var dispatcher = Dispatcher(Fleet(floor.parse("#.#\n...\n#.#")))
  expect dispatcher.call("1 PARK ann 0,1") + dispatcher.call("2 PARK bob 1,0") == "1 OK\n2 OK\n"
  dispatcher
}

test "the plan that finishes first is granted, and the one it spoils is planned again" {
  var dispatcher = crossing()
  expect dispatcher.call("a TRIP ann 2,1") + dispatcher.call("b TRIP bob 1,2") == ""
  anns = dispatcher.start()
  bobs = dispatcher.start()
  expect dispatcher.next_job() is none

  expect dispatcher.complete(bobs) == "b TRIP bob 1 1,0 1,1 1,2\n"
  expect dispatcher.complete(anns) == ""
  expect dispatcher.complete(dispatcher.start()) == "a TRIP ann 2 0,1 1,1 2,1\n"
}

test "a robot that's parked during a search upsets a plan through its cell" {
  var dispatcher = crossing()
  expect dispatcher.call("a TRIP ann 2,1") == ""
  job = dispatcher.start()
  expect dispatcher.call("3 PARK cy 1,1") == "3 OK\n"
  expect dispatcher.complete(job) == ""
  expect dispatcher.complete(dispatcher.start()) == "a ERR no_path\n"
}

test "a search that found no path tries again if the way was cleared meanwhile" {
  var dispatcher = crossing()
  (blocking, clearing, depart) = each(
    ("PARK cy 1,1", "REMOVE cy", 1),
    ("TRIP bob 1,1", "RELEASE bob", 1),
    ("PARK cy 1,1; TRIP cy 1,2", "TICK 1", 2),
  )
  for call in blocking.split(';') { _ = dispatcher.call("b {call}") }

  if dispatcher.next_job() is some(blocker) { _ = dispatcher.complete(blocker) }

  expect dispatcher.call("a TRIP ann 2,1") == ""
  job = dispatcher.start()
  expect dispatcher.call("c {clearing}") == "c OK\n"
  expect dispatcher.complete(job) == ""
  expect dispatcher.complete(dispatcher.start()) == "a TRIP ann {depart} 0,1 1,1 2,1\n"
}

test "a search that found no path by looking ahead tries the departures that it skipped" {
  var dispatcher = crossing()
  expect dispatcher.book("bob", "1,1 3") == "3 1,0 1,1"

  expect dispatcher.call("a TRIP ann 2,1") == ""
  late = dispatcher.start()
  expect dispatcher.call("t TICK 1") + dispatcher.complete(late) == "t OK\n"

  // This attempt departs at tick 3 or later, when Bob has the crossing. But tick 2 would still do.
  expect dispatcher.complete(dispatcher.start()) == ""
  expect dispatcher.complete(dispatcher.start()) == "a TRIP ann 2 0,1 1,1 2,1\n"
}

test "no_path stands if other robots have only taken more room meanwhile" {
  var dispatcher = crossing()
  expect dispatcher.call("p PARK cy 1,1") + dispatcher.call("a TRIP ann 2,1") == "p OK\n"
  job = dispatcher.start()
  expect dispatcher.call("c TRIP cy 1,2 5") + dispatcher.call("t TICK 4") == "t OK\n"
  expect dispatcher.complete(dispatcher.start()) == "c TRIP cy 5 1,1 1,2\n"
  expect dispatcher.complete(job) == "a ERR no_path\n"
}

test "no_path stands if room was made meanwhile, but no way was cleared" {
  var dispatcher = crossing()
  expect dispatcher.call("p PARK cy 1,1") + dispatcher.call("a TRIP ann 2,1") == "p OK\n"
  expect dispatcher.attempt_during("PARK di 1,2; REMOVE di") == "a ERR no_path\n"
}

test "robots that keep setting off don't put off a no_path forever" {
  var dispatcher = crossing()
  expect dispatcher.call("p PARK cy 2,1") + dispatcher.call("a TRIP ann 2,1") == "p OK\n"
  for lap, goal in ["1,2", "1,0", "1,2"] {
    anns = dispatcher.start()
    expect dispatcher.book("bob", goal).starts_with("{3 * lap + 1} ")
    expect dispatcher.call("t TICK {3 * lap + 3}") + dispatcher.complete(anns) == "t OK\n"
  }

  last_try = dispatcher.start()
  expect dispatcher.book("bob", "1,0") == "10 1,2 1,1 1,0"
  expect dispatcher.call("t TICK 12") + dispatcher.complete(last_try) == "t OK\na ERR no_path\n"
}

test "a search that's slower than the ticks plans further ahead, until it's in time" {
  var dispatcher = crossing()
  expect dispatcher.call("a TRIP ann 1,1") == ""
  answers = [3, 6, 9].map(tick => {
    job = dispatcher.start()
    expect dispatcher.call("t TICK {tick}") == "t OK\n"
    dispatcher.complete(job)
  })

  expect answers == ["", "", "a TRIP ann 10 0,1 1,1\n"]
}

test "a search that has been spoiled three times goes ahead of later ones" {
  var dispatcher = crossing()
  expect dispatcher.call("a TRIP ann 2,1") == ""

  // Each time that Ann is planning, Bob quickly takes the crossing at the tick she wants it.
  for _ in 0..3 {
    anns = dispatcher.start()
    expect dispatcher.book("bob", "1,2") == "1 1,0 1,1 1,2"
    expect dispatcher.complete(anns) == ""
    expect dispatcher.call("r RELEASE bob") == "r OK\n"
  }

  last_try = dispatcher.start()
  expect dispatcher.call("b TRIP bob 1,2") == ""
  expect dispatcher.next_job() is none
  expect dispatcher.complete(last_try) == "a TRIP ann 1 0,1 1,1 2,1\n"
  expect dispatcher.complete(dispatcher.start()) == "b TRIP bob 2 1,0 1,1 1,2\n"
}

test "a robot has one search or one trip at a time" {
  var dispatcher = crossing()
  expect dispatcher.call("a TRIP ann 1,1 5") == ""
  expect dispatcher.call("b TRIP ann 2,1") == "b ERR busy\n"
  expect dispatcher.complete(dispatcher.start()) == "a TRIP ann 5 0,1 1,1\n"
  expect dispatcher.call("t TICK 5") + dispatcher.call("c TRIP ann 2,1") == "t OK\nc ERR busy\n"
  expect dispatcher.call("t TICK 6") + dispatcher.call("d TRIP ann 2,1") == "t OK\n"
  expect dispatcher.complete(dispatcher.start()) == "d TRIP ann 7 1,1 2,1\n"
}

test "a robot can't be removed during its search" {
  var dispatcher = crossing()
  expect dispatcher.call("a TRIP ann 1,1") + dispatcher.call("r REMOVE ann") == "r ERR busy\n"
  expect dispatcher.complete(dispatcher.start()) == "a TRIP ann 1 0,1 1,1\n"
}

test "a trip needs a known robot and an open goal" {
  var dispatcher = crossing()
  expect dispatcher.call("a TRIP cy 1,1") == "a ERR unknown_robot\n"
  expect dispatcher.call("a TRIP ann {each("0,0", "3,1")}") == "a ERR not_floor\n"
  expect dispatcher.next_job() is none
}

test "a search that's stopped is answered, and its robot can ask again" {
  var dispatcher = crossing()
  expect dispatcher.call("a TRIP ann 1,1") == ""
  dispatcher.abandon(dispatcher.start().search)
  expect dispatcher.replies() == "a ERR search_failed\n"
  expect dispatcher.call("b TRIP ann 1,1") == ""
}

// Ann asks to go to the crossing at tick 5 or later. Returns none if `finish` panics at the plan.
fn answer_from(plan: Route, now: Tick = 0, stops: Str = "") -> Text? {
  tasks.isolated(() => {
    var dispatcher = crossing()
    expect dispatcher.call("t TICK {now}") + dispatcher.call("a TRIP ann {stops} 1,1 5") == "t OK\n"
    dispatcher.finish(dispatcher.start(), plan)
    dispatcher.replies()
  }) catch _ {
    none
  }
}

test "a plan may depart at the tick that was asked for, or later" {
  depart = each(5, 6)
  expect answer_from(trip(depart, "0,1 1,1")) == "a TRIP ann {depart} 0,1 1,1\n"
}

test "a plan that departs too soon, has a wrong end or can't be driven is never granted" {
  sim.allow_panics(1)
  plan = each(
    trip(4, "0,1 1,1"),
    trip(5, "0,1"),
    trip(5, "0,1 1,1 2,1"),
    trip(5, "2,1 1,1"),
    trip(5, "0,1 2,1 1,1"),
    trip(5, "0,1 0,2 1,2 1,1"),
  )
  expect answer_from(plan) is none
}

test "a plan that runs into a robot that was there all along isn't taken for a stale one" {
  sim.allow_panics(1)
  expect answer_from(trip(5, "0,1 1,1 1,0 1,1")) is none
}

test "a plan whose departure had passed before its attempt began isn't taken for a late one" {
  sim.allow_panics(1)
  expect answer_from(trip(5, "0,1 1,1"), now: 5) is none
}

test "a canceled search reserves nothing, even if its plan comes in afterward" {
  var dispatcher = crossing()
  before = dispatcher.fleet
  expect dispatcher.call("a TRIP ann 2,1") == ""
  job = dispatcher.start()
  expect dispatcher.call("c CANCEL ann") == "a ERR canceled\nc OK\n"
  expect dispatcher.complete(job) == ""
  expect dispatcher.fleet == before and dispatcher.next_job() is none
}

test "a canceled search's result isn't taken for that of the robot's next search" {
  var dispatcher = crossing()
  expect dispatcher.call("a TRIP ann 2,1") == ""
  canceled = dispatcher.start()
  expect dispatcher.call("c CANCEL ann") == "a ERR canceled\nc OK\n"
  expect dispatcher.call("b TRIP ann 1,2") == ""
  current = dispatcher.start()

  dispatcher.abandon(canceled.search)
  expect dispatcher.complete(canceled) == ""
  expect dispatcher.complete(current) == "b TRIP ann 1 0,1 1,1 1,2\n"
}

test "a cancel that comes after the grant leaves the trip, which can then be given back" {
  var dispatcher = crossing()
  expect dispatcher.book("ann", "1,1") == "1 0,1 1,1"
  expect dispatcher.call("c CANCEL ann") == "c ERR no_search\n"
  expect dispatcher.call("c CANCEL cy") == "c ERR unknown_robot\n"
  expect dispatcher.call("r RELEASE ann") == "r OK\n"
}

test "hanging up cancels the searches and drops unsent replies, but keeps the trips" {
  var dispatcher = crossing()
  expect dispatcher.call("a TRIP ann 2,1") + dispatcher.call("b TRIP bob 1,2") == ""
  anns = dispatcher.start()
  bobs = dispatcher.start()
  dispatcher.finish(anns, anns.plan())

  dispatcher.hang_up()
  expect dispatcher.complete(bobs) == "" and dispatcher.next_job() is none
  expect dispatcher.fleet.has_trip("ann") and not dispatcher.fleet.has_trip("bob")
}

// ## Trips with stops

test "a plan that's spoiled at a stop reserves nothing, and is made again with all its stops" {
  var dispatcher = crossing()
  expect dispatcher.call("a TRIP ann 2,1:0 1,1:1 0,1") + dispatcher.call("b TRIP bob 1,1:0 1,2 4")
    == ""
  anns = dispatcher.start()
  expect dispatcher.complete(dispatcher.start()) == "b TRIP bob 4 1,0 1,1 1,2 STOPS 5\n"

  before = dispatcher.fleet
  expect dispatcher.complete(anns) == "" and dispatcher.fleet == before
  expect dispatcher.complete(dispatcher.start())
    == "a TRIP ann 3 0,1 1,1 2,1 1,1 1,1 0,1 STOPS 5 6\n"
}

test "a plan that's late is made again with all its stops" {
  var dispatcher = crossing()
  expect dispatcher.call("a TRIP ann 0,1:1 1,1:1 2,1") == ""
  late = dispatcher.start()
  expect dispatcher.call("t TICK 1") + dispatcher.complete(late) == "t OK\n"
  expect dispatcher.complete(dispatcher.start()) == "a TRIP ann 3 0,1 0,1 1,1 1,1 2,1 STOPS 3 5\n"
}

test "a trip has started once its first stay has, even if the robot hasn't moved" {
  var dispatcher = crossing()
  expect dispatcher.book("ann", "0,1:2 0,1") == "1 0,1 0,1 0,1 STOPS 1"
  expect dispatcher.call("t TICK {each(1, 2)}") == "t OK\n"
  expect dispatcher.call("r RELEASE ann") == "r ERR started\n"
  expect dispatcher.call("r REMOVE ann") == "r ERR busy\n"
}

test "a trip's refusals come in order, and eight stops aren't too many" {
  var dispatcher = crossing()
  (eight, nine) = ("1,1:0 ".repeat(8), "0,0:0 ".repeat(9))
  expect dispatcher.call("a TRIP cy {nine}0,0") == "a ERR unknown_robot\n"
  expect dispatcher.call("a TRIP ann {nine}0,0") == "a ERR too_many_stops\n"
  expect dispatcher.call("a TRIP ann 1,1:0 {each("0,0", "3,1")}:0 2,1") == "a ERR not_floor\n"
  expect dispatcher.call("a TRIP ann {eight}2,1") == ""
  expect dispatcher.call("b TRIP ann {nine}0,0") == "b ERR busy\n"
  expect dispatcher.complete(dispatcher.start())
    == "a TRIP ann 1 0,1 1,1 2,1 STOPS{" 2".repeat(8)}\n"
}

test "a plan is granted only if it serves each stop in full, at the tick that it gives" {
  sim.allow_panics(1)
  (cells, timed_for, answer): (Str, Str, Text?) = each(
    ("0,1 1,1", "", none),
    ("0,1 1,1 2,1 1,1", "2,1:0", none),
    ("0,1 1,1 2,1 2,1 1,1", "1,1:0", none),
    ("0,1 1,1 2,1 2,1 1,1", "2,1:1 1,1:0", none),
    ("0,1 1,1 2,1 2,1 1,1", "2,1:1", "a TRIP ann 5 0,1 1,1 2,1 2,1 1,1 STOPS 7\n"),
  )
  plan = trip(5, cells).with_stops(stops_at(timed_for)) else panic("it serves those stops")
  expect answer_from(plan, stops: "2,1:1") == answer
}

// ## Delays during searches

test "a robot whose search is open has no trip to delay, and its search goes on" {
  var dispatcher = crossing()
  expect dispatcher.call("a TRIP ann 2,1") + dispatcher.call("d DELAY ann 1") == "d ERR no_trip\n"
  job = dispatcher.start()
  expect dispatcher.call("d DELAY ann 1") == "d ERR no_trip\n"
  expect dispatcher.complete(job) == "a TRIP ann 1 0,1 1,1 2,1\n"
}

test "a delay upsets a plan that was made around the trip as it was" {
  var dispatcher = crossing()
  expect dispatcher.book("ann", "2,1") == "1 0,1 1,1 2,1"
  expect dispatcher.call("t TICK 2") + dispatcher.call("b TRIP bob 1,2") == "t OK\n"
  job = dispatcher.start()
  expect dispatcher.call("d DELAY ann 3") == "d TRIP ann 1 0,1 1,1 1,1 1,1 1,1 2,1\n"
  expect dispatcher.complete(job) == ""
  expect dispatcher.complete(dispatcher.start()) == "b TRIP bob 5 1,0 1,1 1,2\n"
}

test "a search that found no path tries again if a delay has opened one" {
  var dispatcher = crossing()
  expect dispatcher.book("bob", "1,1") == "1 1,0 1,1"
  expect dispatcher.call("a TRIP ann 2,1") == ""
  job = dispatcher.start()
  expect dispatcher.call("d DELAY bob 1") == "d TRIP bob 2 1,0 1,1\n"
  expect dispatcher.complete(job) == ""
  expect dispatcher.complete(dispatcher.start()) == "a TRIP ann 1 0,1 1,1 2,1\n"
}

// ## Results that keep going stale

test "holding a robot doesn't put off a no_path forever, or hold up other trips" {
  var dispatcher = crossing()
  expect dispatcher.book("bob", "1,2") == "1 1,0 1,1 1,2"
  expect dispatcher.call("p PARK cy 2,1") + dispatcher.call("a TRIP ann 2,1") == "p OK\n"
  for _ in 0..3 { expect dispatcher.attempt_during("DELAY bob 1") == "" }

  last_try = dispatcher.start()
  expect dispatcher.book("cy", "2,1 9") == "9 2,1"
  expect dispatcher.call("d DELAY bob 1").starts_with("d TRIP ")
  expect dispatcher.complete(last_try) == "a ERR no_path\n"
}

test "a search whose plans keep being upset by delays gets try_again, and may ask again" {
  var dispatcher = crossing()
  expect dispatcher.book("bob", "1,1:5 1,2") == "1 1,0 {"1,1 ".repeat(6)}1,2 STOPS 2"
  expect dispatcher.call("t TICK 2") + dispatcher.call("a TRIP ann 2,1") == "t OK\n"
  for _ in 0..3 { expect dispatcher.attempt_during("DELAY bob 1") == "" }

  expect dispatcher.attempt_during("DELAY bob 1") == "a ERR try_again\n"
  expect dispatcher.call("s STATUS").starts_with("s PARKED ann 0,1\n")
  expect dispatcher.call("a TRIP ann 2,1") == ""
  expect dispatcher.attempt_during("DELAY bob 1") == ""
  expect dispatcher.complete(dispatcher.start()) == "a TRIP ann 12 0,1 1,1 2,1\n"
}

test "a search whose plans keep being upset by robots that are parked gets try_again" {
  var dispatcher = crossing()
  expect dispatcher.call("a TRIP ann 2,1") == ""
  for _ in 0..3 {
    expect dispatcher.attempt_during("PARK cy 1,1") == ""
    expect dispatcher.call("r REMOVE cy") == "r OK\n"
  }

  expect dispatcher.attempt_during("PARK cy 1,1") == "a ERR try_again\n"
}

// Ann can cross only by leaving at the next tick, before Bob takes the crossing for good. So she's
// late, looks further ahead, finds nothing, and begins again, and the delays keep that so.
test "a search that's late and looks too far ahead by turns is answered" {
  var dispatcher = crossing()
  expect dispatcher.book("bob", "1,1 2") == "2 1,0 1,1"
  expect dispatcher.call("a TRIP ann 2,1") == ""
  answers = [1, 2, 3, 4].map(tick => {
    expect dispatcher.attempt_during("DELAY bob 1; TICK {tick}") == ""
    dispatcher.complete(dispatcher.start())
  })

  expect answers == ["", "", "", "a ERR try_again\n"]
}

test "a search that's only late never gets try_again, however often it looks too far ahead" {
  var dispatcher = crossing()
  expect dispatcher.book("bob", "1,1 122") == "122 1,0 1,1"
  expect dispatcher.call("a TRIP ann 2,1") == ""

  // Ann has to leave by tick 121. The ticks slow down as that nears, so she looks past it six
  // times.
  for times_late in reverse 1..7 {
    for _ in 0..times_late {
      late = dispatcher.start()
      expect dispatcher.call("t TICK {late.earliest}") + dispatcher.complete(late) == "t OK\n"
    }

    expect dispatcher.complete(dispatcher.start()) == ""
  }

  expect dispatcher.complete(dispatcher.start()).starts_with("a TRIP ann ")
}

test "a search that's only spoiled, and not upset, never gets try_again" {
  var dispatcher = Dispatcher(Fleet(floor.parse("........\n........")))
  for x in 0..8 { expect dispatcher.call("p PARK r{x} {x},0") == "p OK\n" }

  // Seven older searches are granted one by one, and each crosses r7's goal later than the last.
  for x in 0..7 {
    expect dispatcher.call("b TRIP r{x} 7,1:0 {x},0 {100 * x}") == ""
  }

  expect dispatcher.call("a TRIP r7 7,1") == ""
  for older in List.filled_by(7, _ => dispatcher.start()) {
    job = dispatcher.start()
    expect dispatcher.complete(older).starts_with("b TRIP ") and dispatcher.complete(job) == ""
  }

  expect dispatcher.complete(dispatcher.start()).starts_with("a TRIP r7 ")
}
