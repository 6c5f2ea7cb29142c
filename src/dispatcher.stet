// Carries out the controller's calls, and follows each search from its call to its answer.
//
// Nothing here waits. A search works on a `Job`, which has a copy of the fleet, so it reserves
// nothing until its plan comes back to `finish`. By then the result may be stale, and the search
// starts over. What that costs it depends on why:
// - It's *late* if time has passed its plan's departure. The next attempt looks further ahead.
// - It's *spoiled* if another search was granted a cell that its plan needs. That earns priority.
// - It's *upset* if a robot was parked or delayed in its plan's way, or if it has to look again for
//   a path and room has been made since its call. That's limited, and then the call is refused.
// - If it only looked too far ahead to find a path, it begins again from the next tick.
import ./fleet {
  Fleet, delay_collides, fits, is_free, is_upset, max_robots, only_delays, only_reserves,
}
import ./floor { Cell }
import ./planner
import ./protocol { Answer, Call, Command, Reply }
import ./refusal { Refusal }
import ./route { Route, Stop, Tick, delayed_length, position, serves_at_earliest_ticks }

const max_stops = 8

// Quick searches could spoil a slow one forever. So once a search has been spoiled this often, no
// later one starts an attempt until it's answered.
const spoils_before_priority = 3

// Nothing can hold back the controller's other calls, or the robots that set off, so those could
// upset a search forever. It starts over for them only this often.
const max_upsets = 3

// A call for a trip that hasn't been answered yet.
data Search {
  serial: Int,  // Counts up, in the order of the calls.
  tag: Text,
  stops: List<Stop>,
  goal: Cell,
  not_before: Tick,
  times_room_made_at_call: Int,
  lead: Int = 1,  // How many ticks ahead of the present the next attempt has to depart, at least.
  times_spoiled: Int = 0,
  times_upset: Int = 0,
  is_running: Bool = false,
}

// Whether the plan is for the trip that was asked for.
fn Search.is_met_by(self, plan: Route) -> Bool {
  plan.goal() == @goal and plan.depart >= @not_before and plan.serves_at_earliest(@stops)
}

// Whether the attempt left out no departure that's possible at `now`.
fn Search.is_covered_by(self, job: Job, now: Tick) -> Bool {
  job.earliest <= max(@not_before, now + 1)
}

// Whether an attempt that found no path would find none in this fleet either.
fn Search.still_has_no_path(self, job: Job, fleet: Fleet) -> Bool {
  @is_covered_by(job, fleet.now) and not fleet.has_cleared_a_way_since(job.fleet)
}

// Whether looking again for a path counts as an upset. A search that's late and looks too far ahead
// by turns ends by itself, unless room keeps being made. That may happen during any of its attempts
// or between them, so this goes back to the call, and doesn't ask if a way was cleared.
fn Search.is_upset_by_looking_again(self, fleet: Fleet) -> Bool {
  fleet.times_room_made != @times_room_made_at_call
}

// The serial number tells a search from a later one for the same robot.
pub data SearchId { robot: Text, serial: Int }

// One attempt at a search.
pub data Job { search: SearchId, fleet: Fleet, stops: List<Stop>, goal: Cell, earliest: Tick }

// This can take seconds, so the server calls it on a helper thread.
pub fn Job.plan(self) -> Route? {
  planner.plan(@fleet, @search.robot, @stops, @goal, @earliest)
}

// Whether the plan could have been granted if nothing had changed during the attempt.
fn Job.allows(self, plan: Route) -> Bool {
  plan.depart >= @earliest and @fleet.has_room_for(@search.robot, plan)
}

pub type Dispatcher {
  fleet: Fleet,
  searches: Map<Text, Search> = Map(),  // by robot
  next_serial: Int = 0,
  outbox: List<Reply> = [],
}
  // A search that has been canceled or answered is never open again, whatever is asked later.
  claim every method {
    @next_serial >= old @next_serial and every id: SearchId {
      if id.serial < old @next_serial and @is_open(id) { (old self).is_open(id) }
    }
  }
  claim every _, search in @searches { search.serial < @next_serial and search.lead >= 1 }
  claim every _, search in @searches { 0 <= search.times_upset <= 3 }
  // Only the end of an attempt changes how often a search has been upset.
  claim every method except [finish, finish_without_plan, count_upset] {
    every robot, was in old @searches {
      if @searches.get(robot) is some(search) { search.times_upset == was.times_upset }
    }
  }
  claim every robot, _ in @searches { @fleet.routes.has(robot) }
  // However often a search is planned again, it's for the same call.
  claim every method {
    every robot, was in old @searches {
      if @searches.get(robot) is some(search) {
        is_for(search, was.tag, was.stops, was.goal, was.not_before)
      }
    }
  }
  // No call is forgotten or answered twice. The methods that are left out say what they add or
  // take away.
  claim every method except [handle, run, open_search, reply, take_replies, hang_up] {
    every tag: Text { owed(self, tag) == owed(old self, tag) }
  }

// How many replies with this tag are still to be sent: those that are queued, and one for each
// search. It's a count because the controller may use a tag more than once.
spec fn owed(dispatcher: Dispatcher, tag: Str) -> Int {
  dispatcher.outbox.count(reply => reply.tag == tag)
    + dispatcher.searches.values().count(search => search.tag == tag)
}

// One more reply is owed for this tag, and as many as before for any other.
spec fn owes_one_more(before: Dispatcher, after: Dispatcher, added: Str) -> Bool {
  every tag: Text {
    owed(after, tag) == owed(before, tag) + (if tag == added { 1 } else { 0 })
  }
}

spec fn is_for(search: Search, tag: Str, stops: [Stop], goal: Cell, not_before: Int) -> Bool {
  search.tag == tag
    and search.stops == stops
    and search.goal == goal
    and search.not_before == not_before
}

pub fn Dispatcher.new(take fleet: Fleet) -> Dispatcher { Dispatcher { fleet } }

// ## Calls

pub fn Dispatcher.handle(edit self, call: Call) {
  claim owes_one_more(old self, self, call.tag)

  // If there's a reason to refuse a call, it's given one that's true, and nothing else changes.
  claim if any reason: Refusal { is_reason(old self, call.command, reason) } {
    @outbox.last()?.answer is some(:refused(given))
      and is_reason(old self, call.command, given)
      and @outbox == old @outbox + [Reply { tag: call.tag, answer: :refused(given) }]
      and identical(self, Dispatcher { ..old self, outbox: @outbox })
  }

  // Any other call is carried out.
  claim if every reason: Refusal { not is_reason(old self, call.command, reason) } {
    changes_fleet(old @fleet, @fleet, call.command)
      and changes_searches(old @searches, @searches, call)
      and @outbox == old @outbox + replies_to(old self, @fleet, call)
  }

  answer = @run(call) catch refusal { :refused(refusal) }
  if answer is some(ready) { @reply(call.tag, ready) }
}

// Whether the refusal is true of the command. These are the refusals that README.md lists for it,
// apart from those that only a search can come to.
spec fn is_reason(dispatcher: Dispatcher, command: Command, refusal: Refusal) -> Bool {
  Dispatcher { fleet, searches, .. } = dispatcher
  match (command, refusal) {
    (:park(robot, _), :name_taken) => fleet.routes.has(robot)
    (:park(_, _), :too_many_robots) => fleet.routes.size >= max_robots
    (:park(_, cell), :not_floor) => not fleet.floor.is_open(cell)
    (:trip(_, stops, _, _), :too_many_stops) => stops.size > 8
    (:trip(_, stops, goal, _), :not_floor) => {
      not fleet.floor.is_open(goal) or any stop in stops { not fleet.floor.is_open(stop.cell) }
    }
    (:park(_, cell), :reserved) => not is_free(fleet, cell)
    (:remove(robot) | :trip(robot, _, _, _) | :cancel(robot) | :release(robot), :unknown_robot) => {
      not fleet.routes.has(robot)
    }
    (:remove(robot) | :trip(robot, _, _, _), :busy) => searches.has(robot) or fleet.has_trip(robot)
    (:cancel(robot), :no_search) => fleet.routes.has(robot) and not searches.has(robot)
    (:release(robot), :no_trip) => fleet.routes.has(robot) and not fleet.has_trip(robot)
    (:release(robot), :started) => fleet.has_trip(robot) and fleet.routes[robot].depart <= fleet.now
    (:delay(robot, _), :unknown_robot) => not fleet.routes.has(robot)
    (:delay(robot, _), :no_trip) => fleet.routes.has(robot) and not fleet.has_trip(robot)
    (:delay(robot, ticks), :too_long) => {
      fleet.has_trip(robot) and delayed_length(fleet.routes[robot], fleet.now, ticks) > 10_000
    }
    (:delay(robot, ticks), :reserved) => {
      fleet.has_trip(robot) and delay_collides(fleet, robot, ticks)
    }
    (:tick(tick), :past_tick) => tick < fleet.now
    else => false
  }
}

// What a call that isn't refused does to the reservations.
spec fn changes_fleet(before: Fleet, after: Fleet, command: Command) -> Bool {
  match command {
    :park(robot, cell) => only_reserves(before, after, robot, Route.parked(cell))
    :remove(robot) => only_reserves(before, after, robot, none)
    :release(robot) => {
      before.routes.get(robot) is some(trip)
        and only_reserves(before, after, robot, Route.parked(position(trip, before.now)))
    }
    :delay(robot, ticks) => only_delays(before, after, robot, ticks)
    :tick(tick) => after.now == tick and identical(after.routes, before.routes)
    :trip(_, _, _, _) | :cancel(_) | :status => identical(after, before)
  }
}

// What it does to the searches.
spec fn changes_searches(before: Map<Text, Search>, after: Map<Text, Search>, call: Call) -> Bool {
  every robot: Text {
    match call.command {
      :trip(asker, stops, goal, not_before) if asker == robot => {
        after.get(robot) is some(opened)
          and is_for(opened, call.tag, stops, goal, not_before)
          and not opened.is_running
      }
      :cancel(asker) if asker == robot => not after.has(robot)
      else => after.get(robot) == before.get(robot)
    }
  }
}

// The replies that it gets at once.
spec fn replies_to(before: Dispatcher, after: Fleet, call: Call) -> [Reply] {
  ok = Reply { tag: call.tag, answer: :ok }
  match call.command {
    :trip(_, _, _, _) => []
    :status => [Reply { tag: call.tag, answer: :status(before.fleet) }]
    :cancel(robot) if before.searches.get(robot) is some(search) => {
      [Reply { tag: search.tag, answer: :refused(:canceled) }, ok]
    }
    :delay(robot, _) if after.routes.get(robot) is some(delayed) => {
      [Reply { tag: call.tag, answer: :trip(robot, delayed) }]
    }
    else => [ok]
  }
}

// Returns none if the answer has to wait for a search.
fn Dispatcher.run(edit self, call: Call) -> Answer? {
  claim if succeeds and result is none {
    owes_one_more(old self, self, call.tag)
  } else {
    every tag: Text { owed(self, tag) == owed(old self, tag) }
  }

  match call.command {
    :park(robot, cell) => @fleet.park(robot, cell)
    :remove(robot) => {
      if @searches.has(robot) { fail Refusal.busy }
      @fleet.remove(robot)
    }
    :status => return :status(@fleet)
    :tick(tick) => @fleet.advance(tick)
    :cancel(robot) => @cancel(robot)
    :release(robot) => @fleet.give_back(robot)
    :delay(robot, ticks) => {
      @fleet.delay(robot, ticks)
      return :trip(robot, @fleet.routes[robot])
    }
    :trip(robot, stops, goal, not_before) => {
      @open_search(call.tag, robot, stops, goal, not_before)
      return none
    }
  }

  :ok
}

fn Dispatcher.open_search(
  edit self,
  tag: Str,
  robot: Str,
  stops: [Stop],
  goal: Cell,
  not_before: Tick,
) {
  claim identical(@fleet, old @fleet)
  claim if succeeds {
    @searches.get(robot) is some(opened) and is_for(opened, tag, stops, goal, not_before)
  }

  claim if succeeds { owes_one_more(old self, self, tag) } else { identical(self, old self) }

  if not @fleet.routes.has(robot) { fail Refusal.unknown_robot }
  if @searches.has(robot) or @fleet.has_trip(robot) { fail Refusal.busy }
  if stops.size > max_stops { fail Refusal.too_many_stops }
  if not @fleet.floor.is_open(goal) or stops.any(stop => not @fleet.floor.is_open(stop.cell)) {
    fail Refusal.not_floor
  }

  @searches[robot] = Search {
    serial: @next_serial,
    tag,
    stops,
    goal,
    not_before,
    times_room_made_at_call: @fleet.times_room_made,
  }

  @next_serial += 1
}

// An attempt that's still running may yet come to `finish`, which will ignore it.
fn Dispatcher.cancel(edit self, robot: Str) {
  claim succeeds == (old @searches).has(robot)
  claim not @searches.has(robot) and identical(@fleet, old @fleet)

  if not @searches.has(robot) {
    fail if @fleet.routes.has(robot) { Refusal.no_search } else { Refusal.unknown_robot }
  }

  @close_search(robot, :refused(:canceled))
}

// Cancels the searches of a controller that has gone. Its trips stay, since robots may be on them.
pub fn Dispatcher.hang_up(edit self) {
  claim @searches.is_empty() and @outbox.is_empty() and identical(@fleet, old @fleet)

  @searches.clear()
  @outbox.clear()
}

// ## Searches

pub fn Dispatcher.is_open(self, id: SearchId) -> Bool {
  @searches.get(id.robot)?.serial == id.serial
}

// Starts an attempt at the oldest search that's waiting for one.
pub fn Dispatcher.next_job(edit self) -> Job? {
  claim identical(@fleet, old @fleet) and identical(@outbox, old @outbox)
  claim if result is some(job) {
    @is_open(job.search)
      and identical(job.fleet, @fleet)
      and job.stops == @searches[job.search.robot].stops
      and job.goal == @searches[job.search.robot].goal
      and job.earliest >= @searches[job.search.robot].not_before
      and job.earliest > @fleet.now
  }

  // Searches never wait while none is running.
  claim if result is none and not @searches.is_empty() {
    any _, search in @searches { search.is_running }
  }

  // A search is marked as running only when it's given a job.
  claim every robot, search in @searches {
    search.is_running == ((old @searches)[robot].is_running or result?.search.robot == robot)
  }

  waiting = @searches.entry_list().filter(entry => not entry.value.is_running)
  MapEntry { key: robot, value: search } = try waiting.min_by(entry => entry.value.serial)
  if @has_priority_before(search.serial) { return none }
  @searches[robot].is_running = true
  Job {
    search: SearchId { robot, serial: search.serial },
    fleet: @fleet,
    stops: search.stops,
    goal: search.goal,
    earliest: max(search.not_before, @fleet.now + search.lead),
  }
}

fn Dispatcher.has_priority_before(self, serial: Int) -> Bool {
  @searches.any(
    (_, search) => search.serial < serial and search.times_spoiled >= spoils_before_priority
  )
}

// Takes an attempt's result. If that has gone stale, the search waits for another attempt, unless
// it has been upset too often. A plan that's wrong in itself can only come from a bug in the
// planner, so that panics.
pub fn Dispatcher.finish(edit self, job: Job, plan: Route?) {
  require job.fleet.now <= @fleet.now, job.fleet.now < job.earliest
  require job.fleet.routes.has(job.search.robot), not job.fleet.has_trip(job.search.robot)

  spec id = job.search
  spec was_upset = (old self).is_open(id) and upsets(old self, id.robot, plan)
  spec is_last_try = was_upset and (old @searches)[id.robot].times_upset == 3

  claim keeps_other_searches(old self, self, id.robot)

  // A search that was canceled leaves nothing behind.
  claim if not (old self).is_open(id) { identical(self, old self) }

  // A plan that fits is granted. A stale result leaves its search waiting, unanswered, unless
  // that's the fourth time that it's upset.
  claim if (old self).is_open(id) {
    match plan {
      none if is_last_try => {
        ends_search(old self, self, id.robot, :refused(:no_path))
          or (not began_at_soonest(old self, job)
            and ends_search(old self, self, id.robot, :refused(:try_again)))
      }
      none if not @is_open(id) => ends_search(old self, self, id.robot, :refused(:no_path))
      some(_) if is_last_try => ends_search(old self, self, id.robot, :refused(:try_again))
      some(proposed) if fits(old @fleet, id.robot, proposed) => {
        ends_search(old self, self, id.robot, :trip(id.robot, proposed))
      }
      else => {
        @is_open(id)
          and not @searches[id.robot].is_running
          and @searches[id.robot].times_upset
            == (old @searches)[id.robot].times_upset + (if was_upset { 1 } else { 0 })
          and @outbox == old @outbox
          and identical(@fleet, old @fleet)
      }
    }
  }

  // A plan is made again only if it was good when its attempt began, or it would never end.
  claim if plan is some(stale) and @is_open(id) {
    stale.depart >= job.earliest and fits(job.fleet, id.robot, stale)
  }

  // The answer is `no_path` only if the attempt could have found any trip that can be granted now,
  // or on the last try, any that could be when it began.
  claim if (old self).is_open(id) and ends_search(old self, self, id.robot, :refused(:no_path)) {
    (is_last_try and began_at_soonest(old self, job)) or every trip: Route {
      if was_asked_for(old self, id.robot, trip) and fits(old @fleet, id.robot, trip) {
        trip.depart >= job.earliest and fits(job.fleet, id.robot, trip)
      }
    }
  }

  // And it is `no_path` if nothing has changed, and the attempt skipped no tick.
  claim if (old self).is_open(id) and plan is none and identical(job.fleet, old @fleet) {
    ends_search(old self, self, id.robot, :refused(:no_path)) or not began_at_soonest(old self, job)
  }

  // The only route that's ever reserved is the one that the controller is told of.
  claim identical(@fleet, old @fleet)
    or (plan is some(reserved)
      and only_reserves(old @fleet, @fleet, id.robot, reserved)
      and @outbox.last()
        == Reply { tag: (old @searches)[id.robot].tag, answer: :trip(id.robot, reserved) })

  // And the controller is never told of a route that wasn't reserved, or that it didn't ask for.
  claim @outbox.starts_with(old @outbox)
  claim every reply in @outbox[old @outbox.size..] {
    if reply.answer is :trip(robot, told) {
      @fleet.routes.get(robot) == told and was_asked_for(old self, robot, told)
    }
  }

  if not @is_open(job.search) { return }
  found = plan else return @finish_without_plan(job)
  robot = job.search.robot
  if not @searches[robot].is_met_by(found) { panic("the plan is for another trip") }

  // allow(slow-guard): checking that the plan is drivable costs far less than finding it did.
  verdict = @fleet.grant(robot, found)
  if verdict is not :granted and not job.allows(found) {
    panic("the plan didn't fit even when its attempt began")
  }

  @searches[robot].is_running = false
  match verdict {
    :granted => @close_search(robot, :trip(robot, found))
    :upset => @count_upset(robot, or_else: :try_again)
    :spoiled => @searches[robot].times_spoiled += 1
    // If ticks came faster than a search could end, the same lead would be too short every time.
    :late => @searches[robot].lead *= 2
  }
}

// Finding no path can go stale too, so the search starts over if another attempt could do better.
fn Dispatcher.finish_without_plan(edit self, job: Job) {
  robot = job.search.robot
  search = @searches[robot]
  if search.still_has_no_path(job, @fleet) { return @close_search(robot, :refused(:no_path)) }

  @searches[robot].lead = 1
  @searches[robot].is_running = false
  if search.is_upset_by_looking_again(@fleet) {
    had_no_path = search.is_covered_by(job, job.fleet.now)  // when the attempt began
    @count_upset(robot, or_else: if had_no_path { :no_path } else { :try_again })
  }
}

// Lets the search start over, or else refuses its call, if it has done so too often.
fn Dispatcher.count_upset(edit self, robot: Str, or_else: Refusal) {
  if @searches[robot].times_upset >= max_upsets { return @close_search(robot, :refused(or_else)) }
  @searches[robot].times_upset += 1
}

// If the result is stale, it counts against the search: a robot that was parked or delayed is in
// the plan's way, or there's no plan, and room has been made since the call.
spec fn upsets(dispatcher: Dispatcher, robot: Str, plan: Route?) -> Bool {
  dispatcher.searches.get(robot) is some(search) and match plan {
    some(found) => is_upset(dispatcher.fleet, robot, found)
    none => dispatcher.fleet.times_room_made != search.times_room_made_at_call
  }
}

// The attempt left out no departure that was possible when it began.
spec fn began_at_soonest(dispatcher: Dispatcher, job: Job) -> Bool {
  dispatcher.searches.get(job.search.robot) is some(search)
    and job.earliest <= max(search.not_before, job.fleet.now + 1)
}

spec fn keeps_other_searches(before: Dispatcher, after: Dispatcher, robot: Str) -> Bool {
  every other: Text {
    other == robot or after.searches.get(other) == before.searches.get(other)
  }
}

// The robot's search is over, and the one new reply is this answer to its call.
spec fn ends_search(before: Dispatcher, after: Dispatcher, robot: Str, answer: Answer) -> Bool {
  before.searches.get(robot) is some(search)
    and not after.searches.has(robot)
    and after.outbox == before.outbox + [Reply { tag: search.tag, answer }]
}

// The trip takes the robot from where it stands to its search's goal, serves each of the search's
// stops at the tick that it gives for it, and doesn't depart too soon.
spec fn was_asked_for(dispatcher: Dispatcher, robot: Str, trip: Route) -> Bool {
  dispatcher.searches.get(robot) is some(search)
    and dispatcher.fleet.routes.get(robot) is some(current)
    and trip.cells[0] == position(current, dispatcher.fleet.now)
    and trip.cells.last() == search.goal
    and serves_at_earliest_ticks(trip, search.stops)
    and trip.depart >= search.not_before
    and trip.depart > dispatcher.fleet.now
}

// Answers a search whose attempt was stopped, since another would most likely be stopped too.
pub fn Dispatcher.abandon(edit self, id: SearchId) {
  claim identical(@fleet, old @fleet) and keeps_other_searches(old self, self, id.robot)
  claim if (old self).is_open(id) {
    ends_search(old self, self, id.robot, :refused(:search_failed))
  } else {
    identical(self, old self)
  }

  if @is_open(id) { @close_search(id.robot, :refused(:search_failed)) }
}

fn Dispatcher.close_search(edit self, robot: Str, take answer: Answer) {
  search = @searches.swap_remove(robot) else panic("the search is open")
  @reply(search.tag, answer)
}

// ## Replies

fn Dispatcher.reply(edit self, tag: Str, take answer: Answer) {
  claim owes_one_more(old self, self, tag)

  @outbox.push(Reply { tag, answer })
}

pub fn Dispatcher.has_replies(self) -> Bool { not @outbox.is_empty() }

// Returns the replies in the order that things happened, which is the order to send them in.
pub fn Dispatcher.take_replies(edit self) -> List<Reply> {
  claim identical(result, old @outbox)
  claim identical(self, Dispatcher { ..old self, outbox: [] })

  replace(edit @outbox, [])
}
