// Gives the dispatcher random calls, and finishes its plans in a random order. Each reply is
// compared with the model's.
import random
import ./dispatcher { Dispatcher, Job, fleet_of, make_call, replies_of }
import ./fleet { Fleet }
import ./floor
import ./model { Controller }

// A dispatcher and the model, which are given the same calls, and have to agree on each reply.
type Shift { dispatcher: Dispatcher, controller: Controller = Controller {}, next_tag: Int = 0 }

fn Shift.new() -> Shift {
  Shift { dispatcher: Dispatcher(Fleet(floor.parse(model.drawing))) }
}

fn Shift.call(edit self, call: Str) {
  @next_tag += 1
  expect make_call(edit @dispatcher, "{@next_tag} {call}") == @controller.call("{@next_tag}", call)
}

fn Shift.hang_up(edit self) {
  @dispatcher.hang_up()
  @controller.unanswered.clear()
}

// A job that's running, and the tag of the call that it was started for.
data Attempt { job: Job, tag: Text }

fn Shift.next_attempt(edit self) -> Attempt? {
  job = try @dispatcher.next_job()
  Attempt { job, tag: @controller.unanswered[job.search.robot].tag }
}

// Whether the attempt's call is still to be answered.
fn Shift.is_wanted(self, attempt: Attempt) -> Bool {
  @controller.unanswered.get(attempt.job.search.robot)?.tag == attempt.tag
}

fn Shift.finish(edit self, attempt: Attempt) {
  job = attempt.job
  robot = job.search.robot
  plan = job.plan()
  expect plan?.arrival()
    == model.soonest_arrival(job.fleet, robot, job.stops, job.goal, job.earliest)

  @dispatcher.finish(job, plan)
  replies = replies_of(edit @dispatcher)
  if not @is_wanted(attempt) {
    expect replies == ""
  } else if plan is some(found) {
    expect replies == @controller.finish(robot, found)
  } else {
    @controller.expect_no_path_only_if_true(fleet_of(@dispatcher), job, replies)
  }
}

fn Shift.abandon(edit self, attempt: Attempt) {
  search = attempt.job.search
  @dispatcher.abandon(search)
  expect replies_of(edit @dispatcher)
    == if @is_wanted(attempt) { @controller.answer(search.robot, "ERR search_failed") } else { "" }
}

// ## Random calls

// Half of the trips have no stops, and a few have too many.
fn random_stops(edit rng: random.Rng) -> Text {
  count = [0, 0, 0, 0, 0, 0, 1, 1, 2, 3, 8, 9][rng.below(12)]
  List.filled_by(count, _ => "{random_cell(edit rng)}:{rng.below(3)} ").join("")
}

fn random_cell(edit rng: random.Rng) -> Text { "{rng.below(4)},{rng.below(3)}" }

fn Shift.random_call(self, edit rng: random.Rng) -> Text {
  (robot, cell, now) = ("r{rng.below(4)}", random_cell(edit rng), @controller.now)
  match rng.below(23) {
    0..=2 => "PARK {robot} {cell}"
    3 => "REMOVE {robot}"
    4..=5 => "TICK {now + 1}"
    6 => "TICK {max(now - 1 + rng.below(4), 0)}"
    7 => "CANCEL {robot}"
    8 => "RELEASE {robot}"
    9..=14 => {
      // A trip that has started is sometimes held for too long.
      has_started = @controller.robots.get(robot) is some(told) and now >= told.depart
      "DELAY {robot} {if has_started and rng.below(8) == 0 { 10_000 } else { 1 + rng.below(3) }}"
    }
    else => "TRIP {robot} {random_stops(edit rng)}{cell} {now + rng.below(3)}"
  }
}

test "however plans finish, robots never collide, and each call gets its one answer" (seed: u32) {
  var rng = random.new(seed), shift = Shift(), running = List<Attempt>()
  for _ in 0..140 {
    shift.call(shift.random_call(edit rng))
    if shift.next_attempt() is some(attempt) { running.push(attempt) }
    if rng.below(5) < running.size {
      attempt = running.swap_remove(rng.below(running.size))
      if rng.below(16) == 0 { shift.abandon(attempt) } else { shift.finish(attempt) }
    }

    if rng.below(70) == 0 { shift.hang_up() }

    shift.controller.expect_no_collisions()
    expect make_call(edit shift.dispatcher, "s STATUS") == shift.controller.expected_status()
  }

  while (running.pop() else shift.next_attempt()) is some(attempt) { shift.finish(attempt) }

  shift.controller.expect_no_collisions()
  expect shift.controller.unanswered.is_empty()
}

// ## A controller whose calls never stop

// Makes a call of any kind, and finishes at once any search that it starts.
fn Shift.act(edit self, edit rng: random.Rng) {
  @call(@random_call(edit rng))
  if @next_attempt() is some(attempt) { @finish(attempt) }
}

// Finishes the attempt, after calls that make its result stale, if a few tries find any.
fn Shift.finish_stale(edit self, attempt: Attempt, edit rng: random.Rng) {
  for tries_left in reverse 0..12 {
    var tried = self
    for _ in 0..=rng.below(3) { tried.act(edit rng) }

    tried.finish(attempt)
    if tried.controller.unanswered.has("slow") or tries_left == 0 {
      self = tried
      return
    }
  }
}

test "whatever is called during each of its attempts, a search is answered" (seed: u32) {
  var rng = random.new(seed), shift = Shift()
  shift.call("PARK slow 0,0")
  for _ in 0..15 { shift.act(edit rng) }

  shift.call("TRIP slow {random_stops(edit rng)}{random_cell(edit rng)} 0")
  var attempts = 0
  while shift.controller.unanswered.has("slow") {
    attempt = shift.next_attempt() else panic("it isn't in line")
    shift.finish_stale(attempt, edit rng)

    // Three may be spoiled. Each of four tries may be late four times, since no more than eight
    // ticks pass during an attempt.
    attempts += 1
    expect attempts <= 3 + 4 * 5
  }
}
