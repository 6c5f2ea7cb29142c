// Runs the searches on helper threads, so that calls are still answered meanwhile.
import cores
import shared_state
import tasks
import ./dispatcher { Job, SearchId }
import ./planner
import ./warehouse { Warehouse, updated }

// Each search has its own timetable, so this bounds their memory. The others wait in line.
const max_running = 8

pub fn run() {
  tasks.workers(
    max_tasks: max_running,
    () => updated.wait_for_item(
      () => shared_state.change(Warehouse, (dispatcher, _) => dispatcher.next_job())
    ),
    job => tasks.isolated(() => attempt(job)) catch stop {
      Log.line("the search for {job.search.robot} was stopped: {stop}")
      warehouse.update(dispatcher => dispatcher.abandon(job.search))
    },
  )
}

fn attempt(job: Job) {
  outcome = tasks.cancel_when(
    () => cores.compute(() => planner.plan(job.fleet, job.search.robot, job.goal, job.earliest)),
    () => wait_until_closed(job.search),
  )
  plan = outcome else return  // The search was canceled, or the server is shutting down.
  warehouse.update(dispatcher => dispatcher.finish(job.search, plan))
}

fn wait_until_closed(search: SearchId) {
  _ = updated.wait_until(
    () => shared_state.read(Warehouse, dispatcher => not dispatcher.is_open(search))
  )
}
