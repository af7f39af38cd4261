// Keeps a connection open when its request runs out of memory. Uploads leave room for the rest of
// the server, but any change may be given a step of compacting the log, and what that takes can't
// be known in full. It may include a design that has since been discarded, for example.
import runtime
import tasks
import server/listener
import server/slots

const pause = 100ms
const max_wait = 5m
const small_allocation = 64 << 10  // The runtime allows this much even when memory is short.

// A request in progress takes several times what an idle connection does. So the server runs one
// for each this much of its memory, and the others wait their turn.
const memory_per_turn = 4 << 20

pub fn memory_limit() -> Int { runtime.read(:memory_limit) else Size.largest() }

// The runtime stops a task whose large allocation would take the memory in use past this.
pub fn ceiling() -> Int { memory_limit() / 4 * 3 }

// The memory that outlasts the requests in progress, which is mostly the store's.
pub fn lasting() -> Int { runtime.read(:memory_long_lived) else 0 }

// Whether a task can take this much more just now, for work that can't be tried again.
pub fn can_allocate(bytes: Int) -> Bool {
  in_use = runtime.read(:memory) else 0
  bytes <= small_allocation or in_use + bytes + margin(in_use - lasting(), bytes) <= ceiling()
}

// The runtime lets a lone request fill the free memory, but keeps a margin if it has company. That
// was measured at as much as the others hold, up to nearly a fifth of what they all hold.
pub fn margin(others: Int, own: Int) -> Int { min(others, (own + others) / 5) }

// Runs `request`, and again for as long as it's stopped for want of memory. It's told whether it's
// a repeat, since a try that was stopped may have taken effect.
pub fn outlast<R: Copy + Owned, E: Copy>(request: concurrent fn(Bool) -> R fails E) -> R
    fails E | listener.EndReason {
  began = Clock.monotonic()
  var is_repeat = false
  loop {
    return in_turn(() => request(is_repeat)) catch tasks.StopReport(report) {
      is_worth_waiting = report.reason is :memory and Clock.monotonic() - began < max_wait
      if not (is_worth_waiting and tasks.sleep(pause) is :woke) {
        fail listener.EndReason.stopped(report.reason)
      }

      is_repeat = true
      continue
    }
  }
}

fn in_turn<R: Copy + Owned, E: Copy>(request: concurrent fn() -> R fails E) -> R
    fails E | tasks.StopReport | listener.EndReason {
  turns = memory_limit().ceil_div(memory_per_turn)
  slots.run_when_free("requests", () => turns, forever, () => tasks.isolated(request))
    else fail listener.EndReason.aborted
}
