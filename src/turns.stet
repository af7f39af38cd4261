// Runs the requests that change the store, a few at a time. One that runs out of memory takes
// another turn, so its connection stays open. Uploads leave room for the rest of the server, but
// any change may be given a step of compacting the log, and what that takes can't be known in full.
// It may include a design that has since been discarded, for example.
import tasks
import server/listener
import server/slots
import ./budget

const pause = 100ms
const max_wait = 5m

// Runs `request` in its turn, and again for as long as it's stopped for want of memory. It's told
// whether it's a retry, since a try that was stopped may have taken effect.
pub fn run<R: Copy + Owned, E: Copy>(request: concurrent fn(Bool) -> R fails E) -> R
    fails E | listener.EndReason {
  began = Clock.monotonic()
  var is_retry = false
  loop {
    return run_once(() => request(is_retry)) catch tasks.StopReport(report) {
      is_worth_waiting = report.reason is :memory and Clock.monotonic() - began < max_wait
      if not (is_worth_waiting and tasks.sleep(pause) is :woke) {
        fail listener.EndReason.stopped(report.reason)
      }

      is_retry = true
      continue
    }
  }
}

fn run_once<R: Copy + Owned, E: Copy>(request: concurrent fn() -> R fails E) -> R
    fails E | tasks.StopReport | listener.EndReason {
  turns = budget.turns_at_once()
  slots.run_when_free("requests", () => turns, forever, () => tasks.isolated(request))
    else fail listener.EndReason.aborted
}
