// Keeps a connection open when its request runs out of memory. Uploads leave room for the rest of
// the server, but any change may be given a step of compacting the log, and what that takes can't
// be known in full. It may include a design that has since been discarded, for example.
import tasks
import server/listener

const pause = 100ms
const max_wait = 5m

// Runs `request`, and again for as long as it's stopped for want of memory. It's told whether it's
// a repeat, since a try that was stopped may have taken effect.
pub fn outlast<R: Copy + Owned, E: Copy>(request: concurrent fn(Bool) -> R fails E) -> R
    fails E | listener.EndReason {
  began = Clock.monotonic()
  var is_repeat = false
  loop {
    return tasks.isolated(() => request(is_repeat)) catch tasks.StopReport(report) {
      is_worth_waiting = report.reason is :memory and Clock.monotonic() - began < max_wait
      if not (is_worth_waiting and tasks.sleep(pause) is :woke) {
        fail listener.EndReason.stopped(report.reason)
      }

      is_repeat = true
      continue
    }
  }
}
