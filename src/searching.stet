// Runs the searches on helper threads, so that calls are still answered meanwhile.
import cores
import shared_state
import tasks
import ./dispatcher { Job, SearchId }
import ./route { Route }
import ./warehouse { Warehouse, updated }

// Each search has its own timetable, so this bounds their memory. The others wait in line.
const max_running = 8

// Works out an attempt's plan. It's a port so that a test can make a search slow, or wrong.
pub port Planning {
  plan(job: Job) within forever -> Route?
}

default Planning = HelperThreads {}

pub data HelperThreads {}

pub HelperThreads is Planning {
  fn plan(self, job: Job) -> Planning.plan {
    if cores.compute(() => job.plan()) is some(plan) { :ok(plan) } else { :canceled }
  }
}

pub fn run() {
  tasks.workers(
    max_tasks: max_running,
    () => updated.wait_for_item(
      () => shared_state.change(Warehouse, (dispatcher, _) => dispatcher.next_job())
    ),
    job => tasks.isolated(() => attempt(job)) catch stop {
      Log.line("the search for {job.search.robot} was stopped: {stop}")
      warehouse.update(dispatcher => dispatcher.abandon(job.search))
    },
  )
}

fn attempt(job: Job) {
  match tasks.cancel_when(() => Planning.plan(job), () => wait_until_closed(job.search)) {
    :ok(plan) => warehouse.update(dispatcher => dispatcher.finish(job, plan))
    :canceled | :timed_out => {}  // The search was canceled, or the server is shutting down.
    :malformed => panic("the planner gave no answer")
  }
}

fn wait_until_closed(search: SearchId) {
  _ = updated.wait_until(
    () => shared_state.read(Warehouse, dispatcher => not dispatcher.is_open(search))
  )
}
