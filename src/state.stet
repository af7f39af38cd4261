// The saved data, and the rules that every change to it has to follow.
part state_proofs, seconds_proofs

import error
import server/rules
import server/saved_state
import server/store
import ./block { Block }
import ./cloth { Cloth }
import ./counting
import ./order { Order, Tally }
import ./pattern { Pattern }
import ./plan { Place, Towel }
import ./refusal { Refusal }
import ./slips { Slip, Slips, SlipState, TowelId, TowelKey }
import ./units { ClothNumber, Name, Pick, Quantity, Revision, RowCount, TowelCount, Width }

pub type State {
  // Old revisions are kept, since a loom may be weaving one, or may back up into one.
  patterns: store.Table<(Name, Revision), Pattern, store.InMemory, PatternIndexes> = store.Table(),
  orders: store.Table<Name, Order, store.InMemory, OrderIndexes> = store.Table(),
  closed_orders: store.Table<Name, Tally> = store.Table(),
  sessions: store.Table<Name, Session> = store.Table(),  // Each loom's latest.

  // By order, loom and number: the finished towels on each cloth that was cut off, and all those on
  // each that was on a loom when its order was closed.
  ended_cloths: store.Table<(Name, Name, ClothNumber), TowelCount> = store.Table(),
  pub readonly slips: Slips = Slips(),

  // Room has been left for this many slips in all, counting those that are entered.
  slips_promised: Int = 0,
}

pub State is store.Tables

data PatternIndexes { bytes_to_save: store.Index<Int> }

PatternIndexes is store.Indexes<(Name, Revision), Pattern> {
  fn add_keys(edit self, _key: (Name, Revision), pattern: Pattern) {
    @bytes_to_save.add(pattern.bytes_to_save())
  }
}

data OrderIndexes { design: store.Index<Name> }

OrderIndexes is store.Indexes<Name, Order> {
  fn add_keys(edit self, _name: Name, order: Order) { @design.add(order.design) }
}

pub const database = saved_state.Database<State>.new()

// Runs `apply` on a draft of the State, and waits until its edits are on disk. If it fails, they're
// discarded. It works even when the store is full, so that too many designs can't stop the looms.
pub fn change<T: Copy + Owned>(apply: pure fn(edit State) -> T fails Refusal uses nothing) -> T {
  database.change(rules.no_caller(), (state, tx) => {
    tx.allow_when_full()
    apply(edit state)
  })
}

// The same for a change that adds a design, an order or a slip. It's refused when the store is
// full, unless it's a repeat that makes no edits.
pub fn change_if_room(apply: pure fn(edit State) fails Refusal uses nothing) {
  database.change(
    rules.no_caller(),
    (state, _) => apply(edit state),
  ) catch error.Error { status: 507, .. } {
    fail Refusal.full
  }
}

pub State is saved_state.Stored {
  // These are proved for every change, including any that's added later. The first five also run
  // after each one, and nothing is saved if they're broken.
  fn rules(before: State, after: State, edit tx: saved_state.Tx) {
    // A rule runs for each row that changed, while every loom waits, so it mustn't walk a table.
    claim store.Table.all never called

    patterns_are_fixed = after.patterns.all_changes(before.patterns, ((design, _), was, now) => {
      was is none or (now is none and not after.is_ordered(design))
    })

    kept_patterns =
      tx.keeps_rule("a revision never changes, and is kept while it's on order", patterns_are_fixed)
    proved require kept_patterns

    orders_are_fixed = after.orders.all_changes(before.orders, (_, old_order, new_order) => {
      was = old_order else return true
      now = new_order else return true
      now.design == was.design
        and now.cut_off >= was.cut_off
        and (now.quantity == was.quantity or now.has_same_towels(was))
    })

    kept_orders = tx.keeps_rule(
      "an order keeps its design and the towels cut off, and a new quantity moves no towel",
      orders_are_fixed,
    )
    proved require kept_orders

    closes_once = after.orders.all_changes(before.orders, (name, was, now) => match (was, now) {
      (none, some(_)) => not after.closed_orders.has(name)
      (some(order), none) =>
        after.closed_orders.get(name)?.finished == order.counted(name, before.slips)
      else => true
    })

    counts_are_fixed = after.closed_orders.all_changes(before.closed_orders, (name, was, _) => {
      was is none and before.orders.has(name) and not after.orders.has(name)
    })

    kept_counts = tx.keeps_rule(
      "a closed order's count is kept for good, and its name isn't used again",
      closes_once and counts_are_fixed,
    )
    proved require kept_counts

    slips_are_kept = after.slips.entered.all_changes(
      before.slips.entered,
      ((order, _), was, now) => {
        slip = now else return false
        after.orders.has(order) and (was is none or (was?.towel == slip.towel and slip.is_passed))
      },
    )

    kept_slips = tx.keeps_rule(
      "a slip is kept for good, and changes only by being passed while its order is open",
      slips_are_kept,
    )
    proved require kept_slips

    seconds_have_slips = after.orders.all_changes(before.orders, (name, was, now) => {
      added = (now?.seconds else 0) - (was?.seconds else 0)
      added <= 0 or added == after.slips.count(name) - before.slips.count(name)
    })

    kept_seconds = tx.keeps_rule("each new second has a new slip", seconds_have_slips)
    proved require kept_seconds

    // These never run, since they'd read every pick of every cloth. Only tests may skip a proof.
    if not tx.skips_proof {
      proved require if before.is_valid() { after.is_valid() }
      proved require after.keeps_sent_rows(before)
      proved require after.keeps_cloth_numbers(before)
      proved require if before.ends_cloths_in_turn() {
        after.ends_cloths_in_turn() and after.keeps_final_slips(before)
      }

      proved require if before.ends_cloths_in_turn() and before.has_no_later_seconds() {
        after.has_no_later_seconds()
      }
    }
  }
}

// ## Designs

pub data Design { revision: Revision, width: Width, rows: RowCount }

// Describes the design's latest revision.
pub fn State.design(self, name: Name) -> Design? {
  claim if result is some(found) {
    @patterns.row((name, found.revision)) is some(pattern)
      and pattern.rows == found.rows
      and pattern.width == found.width
  }

  claim every revision: Revision {
    @patterns.row((name, revision)) is none
      or (result is some(found) and revision <= found.revision)
  }

  var newest_first = @patterns.all().under(name).reversed()
  key = (try newest_first.next()).key()

  // This runs for every block, so it reads the pattern in place. `value` would copy its rows.
  @patterns.read(key, pattern => Design {
    revision: key.1,
    width: pattern.width,
    rows: pattern.rows,
  })
}

pub fn State.pattern(self, name: Name, revision: Revision) -> Pattern? {
  @patterns.get((name, revision))
}

// The log is compacted a row at a time, so it takes what the largest revision does.
pub fn State.bytes_to_compact(self) -> Int {
  var largest_first = @patterns.all_by(it => it.bytes_to_save).reversed()
  largest = largest_first.next() else return 0
  largest.value().bytes_to_save()
}

// Adding the same revision again changes nothing, so an upload is safe to repeat.
pub fn State.add_revision(edit self, name: Name, revision: Revision, pattern: Pattern) {
  // **Uploading.** If it's accepted, the stored revision has exactly the rows that were uploaded.
  claim if succeeds {
    @patterns.row((name, revision)) is some(saved)
      and saved.width == pattern.width
      and saved.threads == pattern.threads
  }

  claim if succeeds and (old @patterns).row((name, revision)) is none {
    @promised_slips_left() == 1_000
  }

  claim @keeps_count_of_seconds(old self) and @keeps_quantities(old self)

  if @patterns.read((name, revision), saved => saved.has_same_rows(pattern)) is some(is_same) {
    if not is_same { fail Refusal.conflict }
    return
  }

  latest = @design(name)
  if revision != (latest?.revision else 0) + 1 { fail Refusal.gap }

  // The looms are threaded for one width, and go from one revision to the next without stopping.
  if latest is some(design) and design.width != pattern.width { fail Refusal.width }
  @patterns.insert((name, revision), pattern)
  @promise_slips()
}

pub fn State.discard_design(edit self, name: Name) {
  claim identical(self, State { ..old self, patterns: @patterns })
  claim @keeps_count_of_seconds(old self) and @keeps_quantities(old self)
  claim if succeeds { not @is_ordered(name) }
  claim every revision: Revision { fails or @patterns.row((name, revision)) is none }
  claim every key: (Name, Revision) {
    (succeeds and key.0 == name and @patterns.row(key) is none)
      or identical(@patterns.row(key), (old @patterns).row(key))
  }

  if @design(name) is none { fail Refusal.missing }
  if @is_ordered(name) { fail Refusal.ordered }
  keys = @patterns.all().under(name).keys()
  prove every key in keys { key.0 == name }
  for done, key in keys {
    invariant every at in 0..done { @patterns.row(keys[at]) is none }
    invariant every other: (Name, Revision) {
      (other.0 == name and @patterns.row(other) is none)
        or identical(@patterns.row(other), (old @patterns).row(other))
    }

    @patterns.remove(key)
  }
}

fn State.is_ordered(self, design: Name) -> Bool {
  // The rules and the code both call this, so only this claim would notice a mistake in it.
  claim result == any name: Name { @orders.row(name)?.design == design }

  @orders.count_by(it => it.design, design) > 0
}

// ## Orders

pub fn State.order(self, name: Name) -> Order { @orders.get(name) else fail Refusal.missing }

pub fn State.tally(self, name: Name) -> Tally { @order(name).tally(name, @slips) }

pub fn State.design_of(self, order: Order) -> Design {
  @design(order.design) else panic("an order's design exists")
}

pub fn State.closed_order(self, name: Name) -> Tally? {
  claim result == @closed_orders.row(name)

  @closed_orders.get(name)
}

pub fn State.has_order(self, name: Name) -> Bool { @orders.has(name) or @closed_orders.has(name) }

pub fn State.open_order_count(self) -> Size { @orders.size() }

// Adding the same order again changes nothing, so this is safe to repeat. `has_room` is whether
// there's memory for a new one.
pub fn State.add_order(edit self, name: Name, design: Name, quantity: Quantity, has_room: Bool) {
  // **Ordering.** A new order needs room, and a repeat doesn't.
  claim if not has_room { identical(self, old self) }
  claim succeeds == match (old @orders).row(name) {
    some(open) =>
      open.design == design and open.quantity == quantity and (old @closed_orders).row(name) is none
    none =>
      has_room and (old @closed_orders).row(name) is none and (old self).design(design) is not none
  }

  claim if succeeds and (old @orders).row(name) is none { @promised_slips_left() == 1_000 }
  claim @keeps_count_of_seconds(old self) and @keeps_quantities(old self)

  if @closed_orders.has(name) { fail Refusal.conflict }
  if @orders.get(name) is some(order) {
    if order.design != design or order.quantity != quantity { fail Refusal.conflict }
    return
  }

  if @design(design) is none { fail Refusal.missing }
  if not has_room { fail Refusal.full }
  @orders.insert(name, Order(design, quantity))
  @promise_slips()
  proof new_order_has_no_seconds(old self, name)
}

pub fn State.amend(edit self, name: Name, quantity: Quantity) {
  // **Amending.** An open order takes any quantity that covers the towels that it has started,
  // leaving out the seconds.
  spec was = (old @orders).row(name)
  claim succeeds == (was is some(open) and open.towels_started() - open.seconds <= quantity)
  claim if succeeds {
    was is some(open)
      and @orders.row(name) is some(now)
      and now.quantity == quantity
      and now.unstarted - open.unstarted == quantity - open.quantity
  }

  claim if fails or was?.quantity == quantity { identical(self, old self) }

  // It changes no count, no slip, no loom's place and no row that was sent.
  claim if succeeds { @differs_only_in_quantity(old self, name) }
  claim @has_same_slips(old self) and @keeps_count_of_seconds(old self)

  var order = @order(name)
  if order.quantity == quantity { return }
  order.amend(quantity)
  @orders.put(name, order)
  proof same_towels_have_same_seconds(old self, self)
}

pub fn State.cut(edit self, order: Name, loom: Name, cloth: ClothNumber) {
  // **Cutting off.** It takes the cloth that was named, and no towel is gained or lost.
  spec is_repeat = (old self).has_cut(order, loom, cloth)
  claim if succeeds { @has_cut(order, loom, cloth) }
  claim if succeeds and not is_repeat {
    @orders.row(order) is some(now) and not now.cloths.has(loom) and now.cloths_cut(loom) == cloth
  }

  claim if succeeds { @keeps_count_and_other_cloths(old self, order, loom) }
  claim @keeps_count_of_seconds(old self) and @keeps_quantities(old self)

  // **Repeating a cut.** It changes nothing, whatever the loom has done since.
  claim if is_repeat { succeeds and identical(self, old self) }

  var found = @order(order)
  if cloth < found.cloth_number(loom) { return }
  finished = found.cloth(loom).finished()
  (first_unfinished, towels) = (found.towel_on(loom, finished), found.cloth(loom).plan.towels)
  found.cut(loom, cloth)
  found.remove_seconds(@slips.count_pins(order, first_unfinished, towels))
  @end_cloth(order, loom, cloth, finished)
  @orders.put(order, found)
  proof shorter_cloth_loses_seconds(old self, self, order, first_unfinished, towels)
}

fn State.end_cloth(edit self, order: Name, loom: Name, cloth: ClothNumber, towels: TowelCount) {
  if towels > 0 { @ended_cloths.insert((order, loom, cloth), towels) }
}

// Takes the order off the looms, whether or not it's complete, and returns its final count.
pub fn State.close_order(edit self, name: Name) -> Tally {
  // **Closing.** What's returned is what's kept, and a repeat changes nothing.
  spec is_repeat = (old @closed_orders).row(name) is not none
  claim succeeds == (is_repeat or (old @orders).row(name) is not none)
  claim if succeeds { @closed_orders.row(name) == result }
  claim if is_repeat or fails { identical(self, old self) }
  claim @orders.differs_only_at(old @orders, name)

  // Every cloth keeps its length, so every slip keeps its state.
  claim identical(@slips, old @slips) and @has_same_lengths(old self)
  claim @has_ended_cloths_of(old self, name) and @keeps_count_of_seconds(old self)
  claim @keeps_quantities(old self)

  if @closed_order(name) is some(closed) { return closed }
  order = @order(name)
  tally = order.tally(name, @slips)
  for loom, cloth in order.cloths {
    invariant @has_ended_cloths_of(old self, name)
    invariant every done, ended in order.cloths {
      _rest.has(done)
        or ended.plan.towels == 0
        or @ended_cloths.row((name, done, order.cloth_number(done))) is not none
    }

    @end_cloth(name, loom, order.cloth_number(loom), cloth.plan.towels)
  }

  @orders.remove(name)
  @closed_orders.insert(name, tally)
  tally
}

// ## Seconds

// How many more slips the last new design or order left room for. It's negative once that's passed.
pub fn State.promised_slips_left(self) -> Int { @slips_promised - @slips.entered.size() }

fn State.promise_slips(edit self) {
  @slips_promised = @slips.entered.size() + units.slips_per_promise
}

// Makes a finished towel a second. Entering the same slip again changes nothing. `has_room` is
// whether there's memory for a new one.
pub fn State.reject(edit self, order: Name, slip: Name, towel: TowelId, has_room: Bool) {
  // **Rejecting.** A new slip makes a finished towel a second, and adds one to make it up.
  spec was = (old @slips).entered.row((order, slip))
  spec is_open = (old @orders).row(order) is not none
  claim if was is none {
    succeeds == (is_open and has_room and (old self).may_reject(order, towel))
  }

  claim if succeeds and was is none {
    @slips.entered.row((order, slip)) == Slip { towel }
      and @state_of(order, slip) == :second
      and @has_added_seconds(old self, order, 1)
  }

  claim @keeps_count_of_seconds(old self) and @keeps_quantities(old self)

  // **Repeating a slip.** It changes nothing, whatever has become of the slip or its towel.
  claim if was is some(used) { succeeds == (is_open and used.towel == towel) }
  claim if was is not none or fails { identical(self, old self) }

  var found = @order(order)
  if @slips.get(order, slip) is some(used) {
    if used.towel != towel { fail Refusal.conflict }
    return
  }

  if @slip_on(order, towel) is not none { fail Refusal.conflict }
  if not @is_finished(order, towel) { fail Refusal.missing }
  if not has_room { fail Refusal.full }
  @slips.enter(order, slip, towel)
  found.add_second()
  @orders.put(order, found)
  proof same_towels_have_same_seconds(old self, self)
}

// Makes a second an ordinary towel again. Passing the same slip again changes nothing.
pub fn State.pass(edit self, order: Name, slip: Name) {
  // **Passing.** It takes back the towel that was to make up the second, and a repeat changes
  // nothing.
  spec was = (old self).state_of(order, slip)
  claim succeeds
    == ((old @orders).row(order) is some(open)
      and (was == :passed or (was == :second and open.unstarted > 0)))
  claim if succeeds { @state_of(order, slip) == :passed }
  claim @keeps_count_of_seconds(old self) and @keeps_quantities(old self)
  claim if succeeds and was == :second {
    @has_added_seconds(old self, order, -1)
  } else {
    identical(self, old self)
  }

  var found = @order(order)
  entered = @slips.get(order, slip) else fail Refusal.missing
  match @slip_state(order, slip, entered) {
    :passed => {}
    :gone => fail Refusal.missing
    :second => {
      found.pass_second()
      @slips.pass(order, slip, entered)
      @orders.put(order, found)
      proof same_towels_have_same_seconds(old self, self)
    }
  }
}

// Fails unless there's such an order, open or closed.
pub fn State.slip_count(self, order: Name) -> Int {
  if not @has_order(order) { fail Refusal.missing }
  @slips.count(order)
}

pub fn State.slip_state(self, order: Name, name: Name, slip: Slip) -> SlipState {
  claim if @slips.entered.row((order, name)) == slip { result == @state_of(order, name) }

  if slip.is_passed { return :passed }
  if @slip_on(order, slip.towel) == name { :second } else { :gone }
}

// The name of this towel's slip, if it's a second.
fn State.slip_on(self, order: Name, towel: TowelId) -> Name? {
  if towel.index < @measure_cloth(order, towel, cloth => cloth.plan.towels) {
    @slips.pinned_at(order, towel)
  } else {
    none
  }
}

fn State.is_finished(self, order: Name, towel: TowelId) -> Bool {
  towel.index < @measure_cloth(order, towel, cloth => cloth.finished())
}

// The length that this towel's cloth ended with, or else its `measure` if it's on a loom, or 0.
fn State.measure_cloth(
  self,
  order: Name,
  towel: TowelId,
  measure: fn(Cloth) -> TowelCount,
) -> TowelCount {
  if @ended_cloths.get((order, towel.loom, towel.cloth)) is some(towels) { return towels }
  @orders.read(order, found => if found.cloth_with(towel) is some(cloth) {
    measure(cloth)
  } else {
    0
  }) else 0
}

// ## Looms

// One sign-in by a loom. Only its latest counts, so a report that's held up on an old connection
// can't arrive after the loom has backed up on a new one.
pub data Session { loom: Name, order: Name, number: Int }

pub fn State.begin_session(edit self, loom: Name, order: Name) -> Session {
  // **Signing in.** A loom comes back to its cloth as it left it, and shuts out its last session.
  claim succeeds == ((old @orders).row(order) is not none)
  claim if succeeds {
    result.loom == loom and result.order == order and @is_working(result)
  }

  claim if succeeds { @cloth_of(result) == (old self).cloth_of(result) }
  claim if succeeds and (old @sessions).row(loom) is some(last) { result.number > last.number }
  claim if succeeds { @keeps_count_and_other_cloths(old self, order, loom) }
  claim @keeps_count_of_seconds(old self) and @keeps_quantities(old self)

  if not @orders.update(order, found => found.join(loom)) { fail Refusal.missing }
  session = Session { loom, order, number: (@sessions.get(loom)?.number else 0) + 1 }
  @sessions.put(loom, session)
  proof same_towels_have_same_seconds(old self, self)
  session
}

// Each of a loom's requests begins here, and ends by putting the order back.
fn State.order_for(self, session: Session) -> Order {
  if @sessions.get(session.loom) != session { fail Refusal.replaced }
  @order(session.order)
}

// What a loom is told about its order.
pub data Progress { finished: Int, quantity: Quantity }

pub fn State.report(edit self, session: Session, woven: Pick) -> Progress {
  spec was = (old self).cloth_of(session)
  claim succeeds == ((old self).is_working(session) and was.woven <= woven <= was.fed)
  claim if succeeds {
    @cloth_of(session).woven == woven and @cloth_of(session).fed == was.fed
  }

  claim if succeeds { @cloth_of(session).plan == was.plan }
  claim identical(@slips, old @slips) and @keeps_count_of_seconds(old self)
  claim @keeps_quantities(old self)
  claim if succeeds { @is_progress_of(session, result) }
  claim if succeeds { @differs_only_for(old self, session) } else { identical(self, old self) }
  claim if (old self).is_valid() { @is_valid() }

  var order = @order_for(session)
  order.report(session.loom, woven)
  progress = @save_progress(session, order)
  proof same_towels_have_same_seconds(old self, self)
  progress
}

pub fn State.back_up(edit self, session: Session, pick: Pick) -> Progress {
  spec was = (old self).cloth_of(session)
  claim succeeds == ((old self).is_working(session) and pick <= was.fed)
  claim if succeeds {
    @cloth_of(session).woven == pick and @cloth_of(session).fed == pick
  }

  claim if succeeds { @cloth_of(session).plan.agrees_with(was.plan, pick) }
  claim identical(@slips, old @slips) and @keeps_count_of_seconds(old self)
  claim @keeps_quantities(old self)
  claim if succeeds { @is_progress_of(session, result) }
  claim if succeeds { @differs_only_for(old self, session) } else { identical(self, old self) }
  claim if (old self).is_valid() { @is_valid() }

  var order = @order_for(session)
  towels_before = order.cloth(session.loom).plan.towels
  order.back_up(session.loom, pick)
  first_undone = order.towel_on(session.loom, order.cloth(session.loom).plan.towels)
  order.remove_seconds(@slips.count_pins(session.order, first_undone, towels_before))
  progress = @save_progress(session, order)
  proof shorter_cloth_loses_seconds(old self, self, session.order, first_undone, towels_before)
  progress
}

fn State.save_progress(edit self, session: Session, take order: Order) -> Progress {
  progress = Progress { finished: order.counted(session.order, @slips), quantity: order.quantity }
  @orders.put(session.order, order)
  progress
}

// Returns the block that begins at this pick, and where that falls.
pub fn State.feed(edit self, session: Session, pick: Pick, free_memory: Size) -> (Place, Block) {
  // **No idle looms.** A loom that's owed a block is refused only if one row won't fit.
  spec is_owed = (old self).owes_block(session, pick)
  claim if is_owed and (old self).has_room_for_a_row(session, free_memory) { succeeds }
  claim if not is_owed { fails }

  // **Feeding.** The block fits, and holds the stored rows that this pick stands for on this loom.
  claim if succeeds { result.1.bytes.size <= free_memory }
  claim if succeeds { @is_right_block(session, pick, result.0, result.1) }
  claim if succeeds { result.1.bytes.be64(0) == some(u64(pick)) }

  // **Sending.** `fed` reaches the end of the block, and no row that was sent before has changed.
  spec was = (old self).cloth_of(session)
  claim if succeeds { @cloth_of(session).fed == max(was.fed, pick + result.1.rows) }
  claim if succeeds { @cloth_of(session).plan.agrees_with(was.plan, was.fed) }
  claim if succeeds { @cloth_of(session).woven == was.woven }

  // **New towels.** One starts at the first row of the latest revision, and is as long as that is.
  claim if succeeds and pick == was.plan.picks {
    result.0.row == 0
      and @is_latest(session, result.0.towel)
      and @cloth_of(session).plan.picks == pick + result.0.towel.rows
  }

  claim if succeeds and pick != was.plan.picks { @cloth_of(session).plan == was.plan }

  // A new towel isn't a second, and feeding changes no slip's state.
  claim if (old self).ends_cloths_in_turn() { @has_same_slips(old self) }
  claim @keeps_count_of_seconds(old self) and @keeps_quantities(old self)
  claim if succeeds { @differs_only_for(old self, session) } else { identical(self, old self) }
  claim if (old self).is_valid() { @is_valid() }

  var order = @order_for(session)
  design = @design_of(order)
  latest = Towel { revision: design.revision, rows: design.rows }
  next_towel = order.towel_on(session.loom, order.cloth(session.loom).plan.towels)
  place = order.begin_block(session.loom, pick, latest)
  built = @patterns.read(
    (order.design, place.towel.revision),
    pattern => block.build(pattern, place.row, pick, free_memory),
  ) else panic("a towel's revision is kept")
  order.end_block(session.loom, pick + built.rows)

  // A new towel is an ordinary one, even if it's in the place of a second that was undone.
  if order.cloth(session.loom).plan.towels > next_towel.index {
    @slips.unpin(session.order, next_towel)
  }

  @orders.put(session.order, order)
  proof feeding_keeps_slips(old self, self, session, next_towel)
  (place, built)
}
