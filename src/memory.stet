// Reads how much memory the runtime has, and how much of it a task may take.
import runtime

const small_allocation = 64 << 10  // The runtime allows this much even when memory is short.

pub fn limit() -> Int { runtime.read(:memory_limit) else Size.largest() }

// The runtime stops a task whose large allocation would take the memory in use past this.
pub fn ceiling() -> Int { limit() / 4 * 3 }

// The memory that outlasts the requests in progress, which is mostly the store's.
pub fn lasting() -> Int { runtime.read(:memory_long_lived) else 0 }

// Whether a task can take this much more just now, for work that can't be tried again.
pub fn can_allocate(bytes: Int) -> Bool {
  in_use = runtime.read(:memory) else 0
  bytes <= small_allocation or in_use + bytes + margin(in_use - lasting(), bytes) <= ceiling()
}

// The runtime lets a lone request fill the free memory, but keeps a margin if it has company. That
// was measured at as much as the others hold, up to nearly a fifth of what they all hold.
pub fn margin(others: Int, own: Int) -> Int { min(others, (own + others) / 5) }
