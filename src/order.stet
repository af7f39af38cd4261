// An order for towels, and the looms that share it.
import server/store
import ./cloth { Cloth }
import ./plan { Place, Towel }
import ./refusal { Refusal }
import ./units { Name, Pick, Quantity, TowelCount }

pub type Order {
  pub readonly design: Name,
  pub readonly quantity: Quantity,
  pub readonly unstarted: TowelCount,
  pub readonly cut_off: TowelCount = 0,           // Finished towels that have left their looms.
  pub readonly cloths: Map<Name, Cloth> = Map(),  // By loom.
}
  // **Quantity.** Each towel that was ordered is in exactly one place, and there are no others.
  claim @unstarted + @cut_off + @cloths.values().sum(cloth => cloth.plan.towels) == @quantity

pub Order is store.Row, Equal

pub fn Order.new(design: Name, quantity: Quantity) -> Order {
  Order { design, quantity, unstarted: quantity }
}

pub fn Order.finished(self) -> Int {
  claim result <= @quantity

  @cut_off + @cloths.values().sum(cloth => cloth.finished())
}

pub fn Order.cloth(self, loom: Name) -> read Cloth { @cloths.get(loom) else fail Refusal.missing }

// A loom that has joined before keeps its place.
pub fn Order.join(edit self, loom: Name) {
  if not @cloths.has(loom) { @cloths[loom] = Cloth() }
}

// If the block begins a new towel, that towel is of the `latest` revision.
pub fn Order.begin_block(edit self, loom: Name, pick: Pick, latest: Towel) -> Place {
  claim if succeeds {
    @cloths.get(loom) is some(after) and after.plan.is_at(pick, result)
  }

  var cloth = copy @cloth(loom)
  towels_before = cloth.plan.towels
  place = cloth.begin_block(pick, if @unstarted > 0 { latest } else { none })
  @unstarted -= cloth.plan.towels - towels_before
  @cloths[loom] = cloth
  place
}

pub fn Order.end_block(edit self, loom: Name, end: Pick) {
  edit cloth = @cloths.get(loom) else fail Refusal.missing
  cloth.end_block(end)
}

pub fn Order.report(edit self, loom: Name, woven: Pick) {
  edit cloth = @cloths.get(loom) else fail Refusal.missing
  cloth.report(woven)
}

// A towel that's wholly undone goes back to the order, for any loom to start.
pub fn Order.back_up(edit self, loom: Name, pick: Pick) {
  edit cloth = @cloths.get(loom) else fail Refusal.missing
  towels_before = cloth.plan.towels
  cloth.back_up(pick)
  @unstarted += towels_before - cloth.plan.towels
}

// The loom's cloth is cut off. Its finished towels count for good, and the others have to be woven
// again. If the loom joins again, it starts from pick 0.
pub fn Order.cut(edit self, loom: Name) {
  claim @finished() == old @finished()

  cloth = @cloths.swap_remove(loom) else fail Refusal.missing
  @cut_off += cloth.finished()
  @unstarted += cloth.plan.towels - cloth.finished()
}
