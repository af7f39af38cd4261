// The saved data, and the rules that every change to it has to follow.
import server/rules
import server/saved_state
import server/store
import ./order { Order }
import ./pattern { Pattern }
import ./refusal { Refusal }
import ./units { Name, Quantity, Revision, RowCount, Width }

pub type State {
  // Old revisions are kept, since a loom may be weaving one, or may back up into one.
  patterns: store.Table<(Name, Revision), Pattern> = store.Table(),
  orders: store.Table<Name, Order> = store.Table(),
}

pub State is store.Tables

pub const database = saved_state.Database<State>.new()

// Runs `apply` on a draft of the State, and waits until its edits are on disk. If it fails, they're
// discarded.
pub fn change<T: Copy + Owned>(apply: pure fn(edit State) -> T fails Refusal uses nothing) -> T {
  database.change(rules.no_caller(), (state, _) => apply(edit state))
}

pub State is saved_state.Stored {
  // This runs after every change, and nothing is saved if a rule is broken.
  fn rules(before: State, after: State, edit tx: saved_state.Tx) {
    patterns_are_fixed = after.patterns.all_old_rows(before.patterns, _ => false)
    tx.guard_rule("a revision's rows never change", patterns_are_fixed)
  }
}

// ## Designs

pub data Design { revision: Revision, width: Width, rows: RowCount }

// Describes the design's latest revision.
pub fn State.design(self, name: Name) -> Design? {
  var newest_first = @patterns.all().under(name).reversed()
  newest = try newest_first.next()
  pattern = newest.value()
  Design { revision: newest.key().1, width: pattern.width, rows: pattern.rows }
}

// Adding the same revision again changes nothing, so an upload is safe to repeat.
pub fn State.add_revision(edit self, name: Name, revision: Revision, pattern: Pattern) {
  if @patterns.read((name, revision), saved => saved.has_same_rows(pattern)) is some(is_same) {
    if not is_same { fail Refusal.conflict }
    return
  }

  latest = @design(name)
  if revision != (latest?.revision else 0) + 1 { fail Refusal.gap }

  // The looms are threaded for one width, and go from one revision to the next without stopping.
  if latest is some(design) and design.width != pattern.width { fail Refusal.width }
  @patterns.insert((name, revision), pattern)
}

// ## Orders

pub fn State.order(self, name: Name) -> Order { @orders.get(name) else fail Refusal.missing }

// Adding the same order again changes nothing, so this is safe to repeat.
pub fn State.add_order(edit self, name: Name, design: Name, quantity: Quantity) {
  if @orders.get(name) is some(order) {
    if order.design != design or order.quantity != quantity { fail Refusal.conflict }
    return
  }

  if @design(design) is none { fail Refusal.missing }
  @orders.insert(name, Order(design, quantity))
}
