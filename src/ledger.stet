// Keeps count of the memory that the uploads in progress hold.
import tasks

const max_wait_for_saves = 10s
const save_ended = tasks.Notify.new()

// In bytes. `saving` is what it takes to save the rows, and is 0 until they've all arrived.
pub data Usage { rows: Int = 0, saving: Int = 0 }

pub shared port Uploads = Ledger

pub port type Ledger { shares: Map<tasks.Notify, Usage> = Map(), total: Usage = Usage {} }
  claim @total.rows == @shares.values().sum(usage => usage.rows)
  claim @total.saving == @shares.values().sum(usage => usage.saving)

pub fn Ledger.new() -> Ledger { Ledger {} }

internal fn Ledger.used_by_all(self) -> Usage { @total }

internal fn Ledger.used_by_others(self, id: tasks.Notify) -> Usage {
  own = @shares.get(id) else Usage {}
  Usage { rows: @total.rows - own.rows, saving: @total.saving - own.saving }
}

internal fn Ledger.hold(edit self, id: tasks.Notify, usage: Usage) {
  others = @used_by_others(id)
  @shares[id] = usage
  @total = Usage { rows: others.rows + usage.rows, saving: others.saving + usage.saving }
}

internal fn Ledger.release(edit self, id: tasks.Notify) {
  @total = @used_by_others(id)
  if @shares.swap_remove(id) is some(usage) and usage.saving > 0 { save_ended.wake_all() }
}

// Saves don't wait for any client, so their room comes back soon. This waits until `is_settled`,
// which it asks again as each one ends, or else for ten seconds.
pub fn wait_for_saves(is_settled: concurrent nonblocking fn() -> Bool) {
  _ = save_ended.wait_until(max_wait_for_saves, is_settled)
}
