// One loom's progress on one order.
import server/store
import ./plan { Place, Plan, Towel }
import ./refusal { Refusal }
import ./units { Pick, TowelCount }

// A loom may fetch the next towel while it weaves one. If it could fetch more, it would hold up
// revisions, and take towels that other looms could be weaving.
const max_unfinished_towels = 2

pub type Cloth {
  pub readonly plan: Plan = Plan(),
  pub readonly woven: Pick = 0,  // The picks that the loom has reported.
  pub readonly fed: Pick = 0,    // The picks that it has been sent.
}
  claim @woven <= @fed <= @plan.picks

pub Cloth is store.Row, Equal

pub fn Cloth.new() -> Cloth { Cloth {} }

// This is worked out from the loom's position and never added up, so no report can count twice.
pub fn Cloth.finished(self) -> TowelCount { @plan.whole_towels(@woven) }

// Returns where a block that begins at `pick` falls. If that's past the loom's last towel, it
// begins `next_towel`, which is none once the order has no more to give.
pub fn Cloth.begin_block(edit self, pick: Pick, next_towel: Towel?) -> Place {
  @check_position(pick)
  if pick == @plan.picks {
    towel = next_towel else fail Refusal.done
    if @plan.towels - @finished() >= max_unfinished_towels { fail Refusal.early }
    @plan.add(towel)
  }

  @plan.place_of(pick)
}

// A block that's sent again may be shorter than before, and the loom may still hold later ones.
pub fn Cloth.end_block(edit self, end: Pick) {
  require end <= @plan.picks

  @fed = max(@fed, end)
}

pub fn Cloth.report(edit self, woven: Pick) {
  @check_position(woven)
  @woven = woven
}

// The loom has undone everything from `pick` on, and dropped its blocks. That can be past its last
// report, if it wove further than it said.
pub fn Cloth.back_up(edit self, pick: Pick) {
  if pick > @fed { fail Refusal.ahead }
  @woven = pick
  @fed = pick
  @plan.drop_from(pick)
}

fn Cloth.check_position(self, pick: Pick) {
  if pick < @woven { fail Refusal.behind }
  if pick > @fed { fail Refusal.ahead }
}
