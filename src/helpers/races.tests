// Calls that are made at the same time.
import tasks
import server/scenarios { Call }

// Sends the calls at once, in many orders. Each time, `check` is told which of them worked.
pub fn race(calls_at_once: [Call], check: fn([Bool])) {
  simulate(only: [], () => {
    check(tasks.map_index(calls_at_once.size, i => calls_at_once[i].send().status() == 200))
  })
}
