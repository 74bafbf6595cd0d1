// The one way to change the saved data.
import error
import tasks
import server/rules
import server/saved_state
import ./state { database, State }

// Runs `f` as one change, and returns its result once that's on disk. If a change meets a damaged
// row, the store stops its task instead of failing. So each change gets a task of its own.
pub fn change<T: Copy + Owned, E: Copy + Owned>(f: saved_state.Edit<State, T, E>) -> T {
  tasks.isolated(() => database.change(rules.no_caller(), f)) catch tasks.StopReport(stop) {
    if stop.code == "damaged_row" { fail error.failed("saved data is damaged", :damaged, :store) }
    fail error.outcome_unknown("a change was stopped: {stop.reason}", :other, :store)
  }
}

// The same, but it may use the room that's held back from new batches, so that those which were
// accepted can go on.
pub fn change_even_if_full<T: Copy + Owned, E: Copy + Owned>(
  f: saved_state.Edit<State, T, E>,
) -> T {
  change((state, tx) => {
    tx.allow_when_full()
    f(edit state, edit tx)
  })
}
