// The saved data, and the two ways to change it. The parts have its rules and its methods.
part state_rules, state_designs, state_orders, state_seconds, state_looms
part state_proofs, seconds_proofs

import error
import server/rules
import server/saved_state
import server/store
import ./block { Block }
import ./cloth { Cloth }
import ./counting
import ./order { Order, Tally }
import ./pattern { Pattern }
import ./plan { Place, Towel }
import ./refusal { Refusal }
import ./slips { Slip, Slips, SlipState, TowelId, TowelKey }
import ./units { ClothNumber, Name, Pick, Quantity, Revision, RowCount, TowelCount, Width }

pub type State {
  // Old revisions are kept, since a loom may be weaving one, or may back up into one.
  patterns: store.Table<(Name, Revision), Pattern, store.InMemory, PatternIndexes> = store.Table(),
  orders: store.Table<Name, Order, store.InMemory, OrderIndexes> = store.Table(),
  closed_orders: store.Table<Name, Tally> = store.Table(),
  sessions: store.Table<Name, Session> = store.Table(),  // Each loom's latest.

  // By order, loom and number: the towels that a cloth was left with when it ended. A cut drops the
  // unfinished ones first, and closing an order drops none. A cloth with no towels has no row.
  final_lengths: store.Table<(Name, Name, ClothNumber), TowelCount> = store.Table(),
  pub readonly slips: Slips = Slips(),

  // Room has been left for this many slips in all, counting those that are entered.
  slips_promised: Int = 0,
}

pub State is store.Tables { final_lengths as "ended_cloths" }

data PatternIndexes { bytes_to_save: store.Index<Int> }

PatternIndexes is store.Indexes<(Name, Revision), Pattern> {
  fn add_keys(edit self, _key: (Name, Revision), pattern: Pattern) {
    @bytes_to_save.add(pattern.bytes_to_save())
  }
}

data OrderIndexes { design: store.Index<Name> }

OrderIndexes is store.Indexes<Name, Order> {
  fn add_keys(edit self, _order_name: Name, order: Order) { @design.add(order.design) }
}

pub const database = saved_state.Database<State>.new()

// Runs `apply` on a draft of the State, and waits until its edits are on disk. If it fails, they're
// discarded. It works even when the store is full, so that too many designs can't stop the looms.
pub fn change<T: Copy + Owned>(apply: pure fn(edit State) -> T fails Refusal uses nothing) -> T {
  database.change(rules.no_caller(), (state, tx) => {
    tx.allow_when_full()
    apply(edit state)
  })
}

// The same for a change that adds a design, an order or a slip. It's refused when the store is
// full, unless it's a repeat that makes no edits.
pub fn change_if_room(apply: pure fn(edit State) fails Refusal uses nothing) {
  database.change(
    rules.no_caller(),
    (state, _) => apply(edit state),
  ) catch error.Error { status: 507, .. } {
    fail Refusal.full
  }
}
