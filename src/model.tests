// A plain model of the controller, which works out each reply from what it has been told so far.
// It's there to check the dispatcher and the fleet, so it has to share none of their rules.
import ./dispatcher { Job }
import ./fleet { Fleet }
import ./floor { Cell }
import ./helpers { cell_at, stops_at }
import ./plain_search
import ./route { Route, Stop }

// The floor that the model knows.
pub const drawing = "....\n.#..\n...."
const open_cells = "0,0 1,0 2,0 3,0 0,1 2,1 3,1 0,2 1,2 2,2 3,2"

// When the plain search would have the robot arrive, if it can.
pub fn soonest_arrival(fleet: Fleet, robot: Str, stops: [Stop], goal: Cell, earliest: Int) -> Int? {
  plain_search.soonest_arrival(fleet, robot, open_cells.words().map(cell_at), stops, goal, earliest)
}

// The cells are as the replies spell them. A parked robot has one, and departed at tick 0.
pub data Told {
  depart: Int,
  cells: List<Text>,
  stops: List<Stop> = [],
  stop_ticks: List<Int> = [],
  is_as_granted: Bool = false,
}

fn Told.at(self, tick: Int) -> Str { @cells[(tick - @depart).clamp(0, @cells.size - 1)] }
fn Told.arrival(self) -> Int { @depart + @cells.size - 1 }

fn Told.text(self) -> Text {
  stops = if @stop_ticks.is_empty() { "" } else { " STOPS" }
  "{@depart} {@cells.join(" ")}{stops}{@stop_ticks.map(tick => " {tick}").join("")}"
}

// Finds the earliest tick for each stop, and returns the tick at which the last stay is over.
fn Told.find_stop_ticks(edit self) -> Int {
  @stop_ticks.clear()
  var tick = @depart
  for stop in @stops {
    while not every during in tick..tick + stop.stay + 1 { @at(during) == "{stop.cell}" } {
      expect tick < @arrival()
      tick += 1
    }

    @stop_ticks.push(tick)
    tick += stop.stay
  }

  expect tick <= @arrival()
  tick
}

fn Told.delayed(self, now: Int, ticks: Int) -> Told {
  var later = Told { ..self, is_as_granted: false }
  for _ in 0..ticks {
    if now < @depart { later.depart += 1 } else { later.cells.insert(now - @depart, @at(now)) }
  }

  later.stop_ticks = @stop_ticks.map(tick => if tick <= now { tick } else { tick + ticks })
  for i, stop in @stops {
    tick = later.stop_ticks[i]
    expect every during in tick..tick + stop.stay + 1 { later.at(during) == "{stop.cell}" }
  }

  later
}

// A TRIP call that hasn't been answered.
pub data Asked {
  tag: Text,
  stops: List<Stop>,
  goal: Text,
  not_before: Int,
  upsets_left: Int = 3,
  has_room_been_made: Bool = false,
}

pub data Controller {
  now: Int = 0,
  robots: Map<Text, Told> = Map(),
  unanswered: Map<Text, Asked> = Map(),  // by robot
}

fn Controller.is_due_in(self, told: Told, cell: Str) -> Bool {
  any tick in @now..max(@now, told.arrival()) + 1 { told.at(tick) == cell }
}

fn Controller.is_busy(self, robot: Str) -> Bool {
  @unanswered.has(robot) or @now < @robots[robot].arrival()
}

fn number(word: Str) -> Int { word.to_int() else panic("that isn't a number") }

fn Controller.refusal(self, words: [Str]) -> Str? {
  match words {
    ["PARK", robot, _] if @robots.has(robot) => "name_taken"
    ["PARK", _, cell] if not open_cells.words().has(cell) => "not_floor"
    ["PARK", _, cell] if @robots.any((_, told) => @is_due_in(told, cell)) => "reserved"
    ["PARK", ..] => none
    ["TICK", tick] if number(tick) < @now => "past_tick"
    ["TICK", _] => none
    [_, robot, ..] if not @robots.has(robot) => "unknown_robot"
    ["REMOVE" | "TRIP", robot, ..] if @is_busy(robot) => "busy"
    ["TRIP", ..] if words.count(word => word.has(':')) > 8 => "too_many_stops"
    ["TRIP", ..]
      if words.any(word => word.has(',') and not open_cells.words().has(word.cut(':').0)) =>
        "not_floor"
    ["CANCEL", robot] if not @unanswered.has(robot) => "no_search"
    ["RELEASE", robot] if @now >= @robots[robot].arrival() => "no_trip"
    ["RELEASE", robot] if @now >= @robots[robot].depart => "started"
    ["DELAY", robot, ticks] => @delay_refusal(robot, number(ticks))
    else => none
  }
}

fn Controller.delay_refusal(self, robot: Str, ticks: Int) -> Str? {
  told = @robots[robot]
  if @unanswered.has(robot) or @now >= told.arrival() { return "no_trip" }
  if @now >= told.depart and told.arrival() + ticks - told.depart > 10_000 { return "too_long" }
  if @is_blocked(robot, told.delayed(@now, ticks)) { "reserved" } else { none }
}

fn Controller.makes_room(self, words: [Str]) -> Bool {
  match words {
    ["REMOVE" | "RELEASE" | "DELAY", ..] => true
    ["TICK", tick] => @robots.any((_, told) => @now < told.depart <= number(tick))
    else => false
  }
}

// Returns the replies that a call should get at once.
pub fn Controller.call(edit self, tag: Str, call: Str) -> Text {
  words = call.words().list()
  if @refusal(words) is some(reason) { return "{tag} ERR {reason}\n" }

  if @makes_room(words) {
    for _, edit asked in @unanswered { asked.has_room_been_made = true }
  }

  match words {
    ["PARK", robot, cell] => @robots[robot] = Told { depart: 0, cells: [cell] }
    ["REMOVE", robot] => @robots.swap_remove(robot)
    ["TICK", tick] => @now = number(tick)
    ["RELEASE", robot] => @robots[robot] = Told { depart: 0, cells: [@robots[robot].at(@now)] }
    ["DELAY", robot, ticks] => {
      @robots[robot] = @robots[robot].delayed(@now, number(ticks))
      return "{tag} TRIP {robot} {@robots[robot].text()}\n"
    }
    ["CANCEL", robot] => return @answer(robot, "ERR canceled") + "{tag} OK\n"
    ["TRIP", robot, ..] => {
      [goal, tick] = words.last_items(2) else panic("that isn't a trip")
      stops = stops_at(words[2..words.size - 2].join(" "))
      @unanswered[robot] = Asked { tag, stops, goal, not_before: number(tick) }
      return ""
    }
    else => panic("that isn't a call")
  }

  "{tag} OK\n"
}

pub fn Controller.answer(edit self, robot: Str, answer: Str) -> Text {
  asked = @unanswered.swap_remove(robot) else panic("a call was answered twice")
  "{asked.tag} {answer}\n"
}

// Returns the reply that a finished plan should bring, which is nothing if it's to be made again.
pub fn Controller.finish(edit self, robot: Str, found: Route) -> Text {
  var told = Told { depart: found.depart, cells: found.cells.map(cell => "{cell}") }
  if @robots.any(
    (name, other) => name != robot and not other.is_as_granted and @is_in_the_way(other, told)
  ) {
    if @unanswered[robot].upsets_left == 0 { return @answer(robot, "ERR try_again") }
    @unanswered[robot].upsets_left -= 1
    return ""
  }

  if told.depart <= @now or @is_blocked(robot, told) { return "" }

  asked = @unanswered[robot]
  expect told.depart >= asked.not_before
  expect told.cells[0] == @robots[robot].at(@now) and told.cells.last() == asked.goal
  told.stops = asked.stops
  told.is_as_granted = true

  // The trip lasts no longer than it has to.
  (served, arrival) = (told.find_stop_ticks(), told.arrival())
  expect served == arrival or told.at(arrival - 1) != told.at(arrival)
  @robots[robot] = told
  @answer(robot, "TRIP {robot} {told.text()}")
}

fn Controller.is_blocked(self, robot: Str, plan: Told) -> Bool {
  @robots.any((name, other) => name != robot and @is_in_the_way(other, plan))
}

fn Controller.is_in_the_way(self, other: Told, plan: Told) -> Bool {
  @would_collide(plan, other)
    or (@now < plan.depart and @is_due_in(other, plan.cells[0]))
    or (@now < other.depart and @is_due_in(plan, other.cells[0]))
}

fn Controller.would_collide(self, a: Told, b: Told) -> Bool {
  any tick in @now..max(@now, max(a.arrival(), b.arrival())) + 1 {
    a.at(tick) == b.at(tick) or (a.at(tick) == b.at(tick + 1) and b.at(tick) == a.at(tick + 1))
  }
}

pub fn Controller.expect_no_collisions(self) {
  all_still = @robots.map((_, told) => told.depart + told.cells.size).max() else 0
  for name, a in @robots {
    for other_name, b in @robots {
      if name >= other_name { continue }
      for tick in @now..=max(@now, all_still) {
        expect a.at(tick) != b.at(tick)
        expect a.at(tick) != b.at(tick + 1) or b.at(tick) != a.at(tick + 1)
      }
    }
  }
}

pub fn Controller.expected_status(self) -> Text {
  lines = @robots.keys().sorted().map(robot => {
    told = @robots[robot]
    if @now < told.depart + told.cells.size - 1 {
      "s TRIP {robot} {told.text()}\n"
    } else {
      "s PARKED {robot} {told.at(@now)}\n"
    }
  })

  lines.join("") + "s OK {@now}\n"
}

// A search that found nothing may start over, unless the attempt would be just the same. On its
// last try, no_path need only have been true when the attempt began.
pub fn Controller.expect_no_path_only_if_true(edit self, fleet: Fleet, job: Job, replies: Str) {
  robot = job.search.robot
  Asked { stops, not_before, upsets_left, has_room_been_made, .. } = copy @unanswered[robot]
  soonest = max(not_before, @now + 1)
  may_be_stale = job.fleet != fleet or job.earliest != soonest
  is_last_try = upsets_left == 0 and has_room_been_made
  if replies == "" {
    expect may_be_stale and not is_last_try
    if has_room_been_made { @unanswered[robot].upsets_left -= 1 }
  } else if is_last_try and job.earliest == max(not_before, job.fleet.now + 1) {
    expect replies == @answer(robot, "ERR no_path")
  } else if replies.ends_with(" try_again\n") {
    expect may_be_stale and is_last_try and replies == @answer(robot, "ERR try_again")
  } else {
    expect replies == @answer(robot, "ERR no_path")
    expect soonest_arrival(fleet, robot, stops, job.goal, soonest) is none
  }
}
