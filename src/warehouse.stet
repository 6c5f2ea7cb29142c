// The one Dispatcher, which the controller's connection shares with the searching tasks.
import shared_state { SharedState }
import tasks
import ./dispatcher { Dispatcher }

pub shared port Warehouse = SharedState<Dispatcher>

// Woken by each `update`. Only the connection and a few searching tasks ever wait for it.
pub const updated = tasks.Notify.new()

// No other task runs during `apply`, so what it checks still holds when it acts.
pub fn update(apply: pure fn(edit Dispatcher)) {
  shared_state.change(Warehouse, (dispatcher, tx) => {
    apply(edit dispatcher)
    tx.wake_all(updated)
  })
}
