// These tests play the searching tasks by hand, so they choose the order in which plans finish.
import random
import sim
import tasks
import ./helpers { trip }
import ./planner

fn Dispatcher.replies(edit self) -> Text { @take_replies().map(reply => reply.text()).join("") }

fn Dispatcher.call(edit self, line: Str) -> Text {
  @handle(protocol.parse_call(line) else panic("that isn't a call"))
  @replies()
}

fn Dispatcher.start(edit self) -> Job { @next_job() else panic("no search is waiting") }

fn Dispatcher.complete(edit self, job: Job) -> Text {
  @finish(job.search, planner.plan(job.fleet, job.search.robot, job.goal, job.earliest))
  @replies()
}

// Two aisles that cross, with Ann at the left end of one and Bob at the top of the other.
fn crossing() -> Dispatcher {
  var dispatcher = Dispatcher(Fleet(floor.parse("#.#\n...\n#.#")))
  expect dispatcher.call("1 PARK ann 0,1") + dispatcher.call("2 PARK bob 1,0") == "1 OK\n2 OK\n"
  dispatcher
}

test "the plan that finishes first is granted, and the one it spoils is planned again" {
  var dispatcher = crossing()
  expect dispatcher.call("a TRIP ann 2,1") + dispatcher.call("b TRIP bob 1,2") == ""
  anns = dispatcher.start()
  bobs = dispatcher.start()
  expect dispatcher.next_job() is none

  expect dispatcher.complete(bobs) == "b TRIP bob 1 1,0 1,1 1,2\n"
  expect dispatcher.complete(anns) == ""
  expect dispatcher.complete(dispatcher.start()) == "a TRIP ann 2 0,1 1,1 2,1\n"
}

test "a robot that's parked during a search spoils a plan through its cell" {
  var dispatcher = crossing()
  expect dispatcher.call("a TRIP ann 2,1") == ""
  job = dispatcher.start()
  expect dispatcher.call("3 PARK cy 1,1") == "3 OK\n"
  expect dispatcher.complete(job) == ""
  expect dispatcher.complete(dispatcher.start()) == "a ERR no_path\n"
}

test "a search that's slower than the ticks plans further ahead, until it's in time" {
  var dispatcher = crossing()
  expect dispatcher.call("a TRIP ann 1,1") == ""
  answers = [3, 6, 9].map(tick => {
    job = dispatcher.start()
    expect dispatcher.call("t TICK {tick}") == "t OK\n"
    dispatcher.complete(job)
  })

  expect answers == ["", "", "a TRIP ann 10 0,1 1,1\n"]
}

test "a search that has been spoiled three times goes ahead of later ones" {
  var dispatcher = crossing()
  expect dispatcher.call("a TRIP ann 2,1") == ""

  // Each time that Ann is planning, Bob quickly takes the crossing at the tick she wants it.
  for _ in 0..3 {
    anns = dispatcher.start()
    expect dispatcher.call("b TRIP bob 1,2") == ""
    expect dispatcher.complete(dispatcher.start()) == "b TRIP bob 1 1,0 1,1 1,2\n"
    expect dispatcher.complete(anns) == ""
    expect dispatcher.call("r RELEASE bob") == "r OK\n"
  }

  last_try = dispatcher.start()
  expect dispatcher.call("b TRIP bob 1,2") == ""
  expect dispatcher.next_job() is none
  expect dispatcher.complete(last_try) == "a TRIP ann 1 0,1 1,1 2,1\n"
  expect dispatcher.complete(dispatcher.start()) == "b TRIP bob 2 1,0 1,1 1,2\n"
}

test "a robot has one search or one trip at a time" {
  var dispatcher = crossing()
  expect dispatcher.call("a TRIP ann 1,1 5") == ""
  expect dispatcher.call("b TRIP ann 2,1") == "b ERR busy\n"
  expect dispatcher.complete(dispatcher.start()) == "a TRIP ann 5 0,1 1,1\n"
  expect dispatcher.call("t TICK 5") + dispatcher.call("c TRIP ann 2,1") == "t OK\nc ERR busy\n"
  expect dispatcher.call("t TICK 6") + dispatcher.call("d TRIP ann 2,1") == "t OK\n"
  expect dispatcher.complete(dispatcher.start()) == "d TRIP ann 7 1,1 2,1\n"
}

test "a robot can't be removed during its search" {
  var dispatcher = crossing()
  expect dispatcher.call("a TRIP ann 1,1") + dispatcher.call("r REMOVE ann") == "r ERR busy\n"
  expect dispatcher.complete(dispatcher.start()) == "a TRIP ann 1 0,1 1,1\n"
}

test "a trip needs a known robot and an open goal" {
  var dispatcher = crossing()
  expect dispatcher.call("a TRIP cy 1,1") == "a ERR unknown_robot\n"
  expect dispatcher.call("a TRIP ann {each("0,0", "3,1")}") == "a ERR not_floor\n"
  expect dispatcher.next_job() is none
}

test "a search that's stopped is answered, and its robot can ask again" {
  var dispatcher = crossing()
  expect dispatcher.call("a TRIP ann 1,1") == ""
  dispatcher.abandon(dispatcher.start().search)
  expect dispatcher.replies() == "a ERR search_failed\n"
  expect dispatcher.call("b TRIP ann 1,1") == ""
}

// Ann asks to go to the crossing at tick 5 or later. Returns none if `finish` panics at the plan.
fn answer_from(plan: Route) -> Text? {
  tasks.isolated(() => {
    var dispatcher = crossing()
    expect dispatcher.call("a TRIP ann 1,1 5") == ""
    dispatcher.finish(dispatcher.start().search, plan)
    dispatcher.replies()
  }) catch _ {
    none
  }
}

test "a plan may depart at the tick that was asked for, or later" {
  depart = each(5, 6)
  expect answer_from(trip(depart, "0,1 1,1")) == "a TRIP ann {depart} 0,1 1,1\n"
}

test "a plan that departs too soon, has a wrong end or can't be driven is never granted" {
  sim.allow_panics(1)
  plan = each(
    trip(4, "0,1 1,1"),
    trip(5, "0,1"),
    trip(5, "0,1 1,1 2,1"),
    trip(5, "2,1 1,1"),
    trip(5, "0,1 2,1 1,1"),
    trip(5, "0,1 0,2 1,2 1,1"),
  )
  expect answer_from(plan) is none
}

test "a canceled search reserves nothing, even if its plan comes in afterward" {
  var dispatcher = crossing()
  before = dispatcher.fleet
  expect dispatcher.call("a TRIP ann 2,1") == ""
  job = dispatcher.start()
  expect dispatcher.call("c CANCEL ann") == "a ERR canceled\nc OK\n"
  expect dispatcher.complete(job) == ""
  expect dispatcher.fleet == before and dispatcher.next_job() is none
}

test "a canceled search's result isn't taken for that of the robot's next search" {
  var dispatcher = crossing()
  expect dispatcher.call("a TRIP ann 2,1") == ""
  canceled = dispatcher.start()
  expect dispatcher.call("c CANCEL ann") == "a ERR canceled\nc OK\n"
  expect dispatcher.call("b TRIP ann 1,2") == ""
  current = dispatcher.start()

  dispatcher.abandon(canceled.search)
  expect dispatcher.complete(canceled) == ""
  expect dispatcher.complete(current) == "b TRIP ann 1 0,1 1,1 1,2\n"
}

test "a cancel that comes after the grant leaves the trip, which can then be given back" {
  var dispatcher = crossing()
  expect dispatcher.call("a TRIP ann 1,1") == ""
  expect dispatcher.complete(dispatcher.start()) == "a TRIP ann 1 0,1 1,1\n"
  expect dispatcher.call("c CANCEL ann") == "c ERR no_search\n"
  expect dispatcher.call("c CANCEL cy") == "c ERR unknown_robot\n"
  expect dispatcher.call("r RELEASE ann") == "r OK\n"
}

test "hanging up cancels the searches and drops unsent replies, but keeps the trips" {
  var dispatcher = crossing()
  expect dispatcher.call("a TRIP ann 2,1") + dispatcher.call("b TRIP bob 1,2") == ""
  anns = dispatcher.start()
  bobs = dispatcher.start()
  dispatcher.finish(anns.search, planner.plan(anns.fleet, "ann", anns.goal, anns.earliest))

  dispatcher.hang_up()
  expect dispatcher.complete(bobs) == "" and dispatcher.next_job() is none
  expect dispatcher.fleet.has_trip("ann") and not dispatcher.fleet.has_trip("bob")
}

// ## Random calls, judged only by what the controller is told

// The cells are as the replies spell them. A parked robot has one, and departed at tick 0.
data Told { depart: Int, cells: List<Text> }

fn Told.at(self, tick: Int) -> Str { @cells[(tick - @depart).clamp(0, @cells.size - 1)] }

type Controller {
  now: Int = 0,
  robots: Map<Text, Told> = Map(),
  unanswered: Map<Text, Text> = Map(),  // each call, by its tag
}

fn Controller.hear(edit self, replies: Str) {
  for line in replies.lines() {
    words = line.words().list()
    call = @unanswered.swap_remove(words[0]) else panic("a call was answered twice")
    match (call.words().list(), words[1]) {
      (["PARK", robot, cell], "OK") => @robots[robot] = Told { depart: 0, cells: [cell] }
      (["REMOVE", robot], "OK") => @robots.swap_remove(robot)
      (["TICK", _], "OK") => @now += 1
      (["CANCEL", robot], "OK") => {
        expect not @unanswered.any((_, other) => other.starts_with("TRIP {robot}"))
      }
      (["RELEASE", robot], outcome) => {
        expect (outcome == "OK") == (@robots.get(robot) is some(told) and @now < told.depart)
        if outcome == "OK" {
          @robots[robot] = Told { depart: 0, cells: [@robots[robot].at(@now)] }
        }
      }
      (["TRIP", robot, goal, not_before], "TRIP") => {
        depart = words[3].to_int() else panic("that isn't a tick")
        expect depart > @now and not_before.to_int() is some(tick) and depart >= tick
        expect words[2] == robot and words[4] == @robots[robot].at(@now) and words.last() == goal
        @robots[robot] = Told { depart, cells: words[4..].map(cell => "{cell}") }
      }
      (_, outcome) => expect outcome == "ERR"
    }
  }
}

fn Controller.expect_no_collisions(self) {
  all_still = @robots.map((_, told) => told.depart + told.cells.size).max() else 0
  for name, a in @robots {
    for other_name, b in @robots {
      if name >= other_name { continue }
      for tick in @now..=max(@now, all_still) {
        expect a.at(tick) != b.at(tick)
        expect a.at(tick) != b.at(tick + 1) or b.at(tick) != a.at(tick + 1)
      }
    }
  }
}

fn Controller.expected_status(self) -> Text {
  lines = @robots.keys().sorted().map(robot => {
    told = @robots[robot]
    if @now < told.depart + told.cells.size - 1 {
      "s TRIP {robot} {told.depart} {told.cells.join(" ")}\n"
    } else {
      "s PARKED {robot} {told.at(@now)}\n"
    }
  })

  lines.join("") + "s OK {@now}\n"
}

fn random_call(edit rng: random.Rng, now: Int) -> Text {
  robot = "r{rng.below(4)}"
  cell = "{rng.below(4)},{rng.below(3)}"
  match rng.below(16) {
    0..=2 => "PARK {robot} {cell}"
    3 => "REMOVE {robot}"
    4..=5 => "TICK {now + 1}"
    6 => "CANCEL {robot}"
    7 => "RELEASE {robot}"
    else => "TRIP {robot} {cell} {now + rng.below(3)}"
  }
}

test "however plans finish, robots never collide, and each call is answered once" (seed: u32) {
  var rng = random.new(seed), controller = Controller {}, running = List<Job>()
  var dispatcher = Dispatcher(Fleet(floor.parse("....\n.#..\n....")))
  for tag in 0..100 {
    call = random_call(edit rng, controller.now)
    controller.unanswered["{tag}"] = call
    controller.hear(dispatcher.call("{tag} {call}"))

    if dispatcher.next_job() is some(job) { running.push(job) }
    if rng.below(4) < running.size {
      controller.hear(dispatcher.complete(running.swap_remove(rng.below(running.size))))
    }

    controller.expect_no_collisions()
    expect dispatcher.call("s STATUS") == controller.expected_status()
  }

  while (running.pop() else dispatcher.next_job()) is some(job) {
    controller.hear(dispatcher.complete(job))
  }

  controller.expect_no_collisions()
  expect controller.unanswered.is_empty()
}
