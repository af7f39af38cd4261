// An order for towels, and the looms that share it. A towel is *finished* once its last row is
// woven, even if it's a second. It's *counted* if it's finished and isn't a second.
import server/store
import ./cloth { Cloth }
import ./plan { Place, Towel }
import ./refusal { Refusal }
import ./slips { Slips, TowelId, TowelKey }
import ./units { ClothNumber, Name, Pick, Quantity, SlipCount, TowelCount }

pub type Order {
  pub readonly design: Name,
  pub readonly quantity: Quantity,
  pub readonly unstarted: TowelCount,
  pub readonly cut_off: TowelCount = 0,  // Finished towels that have left their looms, seconds too.
  pub readonly cloths: Map<Name, Cloth> = Map(),  // By loom.
  pub readonly last_cuts: Map<Name, ClothNumber> = Map(),  // The last cloth cut off each loom.
  pub readonly seconds: SlipCount = 0,  // On the looms or cut off. Slips says which they are.
}
  // **Quantity.** Each towel that was ordered is in exactly one place. So is one for each second,
  // and there are no others.
  claim @unstarted + @cut_off + @cloths.values().sum(cloth => cloth.plan.towels)
    == @quantity + @seconds
  claim every method except [amend] { @quantity == old @quantity }

pub Order is store.Row, Equal

pub fn Order.new(design: Name, quantity: Quantity) -> Order {
  Order { design, quantity, unstarted: quantity }
}

// The towels that are cut off or on a loom, finished or not, and seconds or not.
pub spec fn Order.towels_started(self) -> Int {
  @cut_off + @cloths.values().sum(cloth => cloth.plan.towels)
}

// **Finished towels.** They're those cut off, and one for each last row in a loom's cloth.
pub spec fn Order.towels_finished(self) -> Int {
  @cut_off + @cloths.values().sum(cloth => cloth.plan.last_rows_before(cloth.woven))
}

// **The order's count.** It's the finished towels, less the seconds that are among them.
pub spec fn Order.towels_counted(self, order_name: Name, slips: Slips) -> Int {
  if @seconds == 0 { return @towels_finished() }
  unfinished_seconds = @cloths.entry_list()
    .count(entry => @is_weaving_second(order_name, slips, entry.key, entry.value))
  @towels_finished() - @seconds + unfinished_seconds
}

pub spec fn Order.is_weaving_second(
  self,
  order_name: Name,
  slips: Slips,
  loom: Name,
  cloth: Cloth,
) -> Bool {
  next = cloth.plan.last_rows_before(cloth.woven)
  next < cloth.plan.towels and any key: TowelKey {
    key.0 == order_name
      and key.1 == loom
      and key.2 == @cloths_cut(loom) + 1
      and key.3 == next
      and slips.pins.row(key) is not none
  }
}

// Whether nothing but this loom's cloth, and the numbers of seconds and of towels to start, has
// changed.
pub spec fn Order.differs_only_for(self, before: Order, loom: Name) -> Bool {
  @design == before.design
    and @quantity == before.quantity
    and @cut_off == before.cut_off
    and identical(@last_cuts, before.last_cuts)
    and @has_same_other_cloths(before, loom)
}

pub spec fn Order.has_same_other_cloths(self, before: Order, loom: Name) -> Bool {
  every other: Name {
    other == loom
      or (identical(@cloths.get(other), before.cloths.get(other))
        and @last_cuts.get(other) == before.last_cuts.get(other))
  }
}

pub fn Order.finished(self) -> Int {
  claim result == @towels_finished() and result <= @quantity + @seconds

  @cut_off + @cloths.values().sum(cloth => cloth.finished())
}

// The count that the looms and the office are told.
pub fn Order.counted(self, order_name: Name, slips: Slips) -> Int {
  claim result == @towels_counted(order_name, slips) and result <= @quantity

  if @seconds == 0 { return @finished() }

  // A second is only unfinished if its loom has backed into it, which drops the towels after it.
  unfinished_seconds = @cloths.count((loom, cloth) => {
    next = cloth.finished()
    next < cloth.plan.towels and slips.pinned_at(order_name, @towel_on(loom, next)) is not none
  })

  // Without this step, the proof takes a minute to find.
  prove unfinished_seconds == @cloths.entry_list()
    .count(entry => @is_weaving_second(order_name, slips, entry.key, entry.value))
  @finished() - (@seconds - unfinished_seconds)
}

// What the office is told about an order, and all that's kept of one that's closed.
pub data Tally {
  design: Name,
  quantity: Quantity,
  counted: TowelCount,
  unstarted: TowelCount,
  looms: List<LoomTally>,
}

// Earlier builds saved `counted` under another name.
pub Tally is store.Row { counted as "finished" }

pub data LoomTally { name: Name, counted: TowelCount, woven: Pick, fed: Pick, cloth: ClothNumber }
pub LoomTally is store.Row { counted as "finished" }

pub fn Order.tally(self, order_name: Name, slips: Slips) -> Tally {
  claim result.design == @design and result.quantity == @quantity
  claim result.counted == @towels_counted(order_name, slips) and result.unstarted == @unstarted

  looms = @cloths.map((loom, cloth) => LoomTally {
    name: loom,
    counted: cloth.finished() - slips.count_pins(order_name, @towel_on(loom, 0), cloth.finished()),
    woven: cloth.woven,
    fed: cloth.fed,
    cloth: @cloth_number(loom),
  })

  Tally {
    design: @design,
    quantity: @quantity,
    counted: @counted(order_name, slips),
    unstarted: @unstarted,
    looms,
  }
}

pub fn Order.cloth(self, loom: Name) -> read Cloth { @cloths.get(loom) else fail Refusal.missing }

// The number of the cloth that's on the loom, or else of the one that it will begin when it joins.
pub fn Order.cloth_number(self, loom: Name) -> ClothNumber {
  claim result == @cloths_cut(loom) + 1

  (@last_cuts.get(loom) else 0) + 1
}

pub spec fn Order.cloths_cut(self, loom: Name) -> Int { @last_cuts.get(loom) else 0 }

pub fn Order.towel_on(self, loom: Name, index: TowelCount) -> TowelId {
  TowelId { loom, cloth: @cloth_number(loom), index }
}

// The towel's cloth, if that's on its loom.
pub fn Order.cloth_with(self, towel: TowelId) -> read Cloth? {
  if towel.cloth == @cloth_number(towel.loom) { @cloths.get(towel.loom) } else { none }
}

// Only the towels that haven't been started can be taken off the order.
pub fn Order.amend(edit self, quantity: Quantity) {
  unstarted = @unstarted + quantity - @quantity
  if unstarted < 0 { fail Refusal.done }
  @unstarted = unstarted
  @quantity = quantity
}

// Whether no towel has been started, woven, undone, cut off, rejected or passed since `before`.
pub fn Order.has_same_towels(self, before: Order) -> Bool {
  @cloths == before.cloths
    and @cut_off == before.cut_off
    and @last_cuts == before.last_cuts
    and @seconds == before.seconds
}

// A loom that has joined before keeps its place.
pub fn Order.join(edit self, loom: Name) {
  claim @cloths.get(loom) == ((old @cloths).get(loom) else Cloth())
  claim @differs_only_for(old self, loom) and @towels_finished() == old @towels_finished()

  if not @cloths.has(loom) { @cloths[loom] = Cloth() }
}

// If the block begins a new towel, that towel is of the `latest` revision.
pub fn Order.begin_block(edit self, loom: Name, pick: Pick, latest: Towel) -> Place {
  claim succeeds
    == ((old @cloths).get(loom) is some(was) and was.may_ask_for(pick, old @unstarted > 0))
  claim if succeeds {
    @cloths.get(loom) is some(after) and after.plan.is_at(pick, result)
  }

  claim @differs_only_for(old self, loom) and @towels_finished() == old @towels_finished()

  var cloth = copy @cloth(loom)
  towels_before = cloth.plan.towels
  place = cloth.begin_block(pick, if @unstarted > 0 { latest } else { none })
  @unstarted -= cloth.plan.towels - towels_before
  @cloths[loom] = cloth
  place
}

pub fn Order.end_block(edit self, loom: Name, end: Pick) {
  claim succeeds == (old @cloths).has(loom)
  claim @differs_only_for(old self, loom) and @towels_finished() == old @towels_finished()

  edit cloth = @cloths.get(loom) else fail Refusal.missing
  cloth.end_block(end)
}

pub fn Order.report(edit self, loom: Name, woven: Pick) {
  spec was = (old @cloths).get(loom) else Cloth()
  claim succeeds == ((old @cloths).has(loom) and was.woven <= woven <= was.fed)
  claim if succeeds { @differs_only_for(old self, loom) } else { identical(self, old self) }
  claim if succeeds {
    @cloths.get(loom) is some(now)
      and now.woven == woven
      and now.fed == was.fed
      and now.plan == was.plan
  }

  // **Reporting.** The count gains the towels whose last rows the loom has passed, and no others.
  claim if succeeds {
    @towels_finished() == old @towels_finished() + was.plan.last_rows_between(was.woven, woven)
  }

  edit cloth = @cloths.get(loom) else fail Refusal.missing
  cloth.report(woven)
}

// A towel that's wholly undone goes back to the order, for any loom to start.
pub fn Order.back_up(edit self, loom: Name, pick: Pick) {
  spec was = (old @cloths).get(loom) else Cloth()
  claim succeeds == ((old @cloths).has(loom) and pick <= was.fed)
  claim if succeeds { @differs_only_for(old self, loom) } else { identical(self, old self) }
  claim if succeeds {
    @cloths.get(loom) is some(now) and now.woven == pick and now.fed == pick
  }

  // **Undoing.** The count loses the towels whose last rows were undone, and keeps the others.
  claim if succeeds {
    @towels_finished() == old @towels_finished() - was.plan.last_rows_between(pick, was.woven)
  }

  // Undoing work never earns the mill a towel.
  claim if pick <= was.woven { @towels_finished() <= old @towels_finished() }

  edit cloth = @cloths.get(loom) else fail Refusal.missing
  towels_before = cloth.plan.towels
  cloth.back_up(pick)
  @unstarted += towels_before - cloth.plan.towels
}

// The loom's cloth is cut off. Its finished towels can't be undone now, and the others have to be
// woven again. If the loom joins again, it starts its next cloth from pick 0.
pub fn Order.cut(edit self, loom: Name, number: ClothNumber) {
  claim succeeds == ((old @cloths).has(loom) and number == (old self).cloths_cut(loom) + 1)
  claim if succeeds {
    not @cloths.has(loom) and @cloths_cut(loom) == number
  } else {
    identical(self, old self)
  }

  claim @has_same_other_cloths(old self, loom)
  claim @finished() == old @finished()

  if number != @cloth_number(loom) { fail Refusal.missing }
  cloth = @cloths.swap_remove(loom) else fail Refusal.missing
  @cut_off += cloth.finished()
  @unstarted += cloth.plan.towels - cloth.finished()
  @last_cuts[loom] = number
}

// A finished towel has become a second, so another has to be woven.
pub fn Order.add_second(edit self) {
  @seconds += 1
  @unstarted += 1
}

// A second is an ordinary towel again, so one fewer has to be woven.
pub fn Order.pass_second(edit self) {
  if @unstarted == 0 { fail Refusal.done }
  @remove_seconds(1)
}

// Takes back the towels that were to make up these seconds. One that's undone or cut off unfinished
// has just gone back to the order like any other towel, and this stops it being made up twice.
pub fn Order.remove_seconds(edit self, count: Size) {
  @seconds -= count
  @unstarted -= count
}
