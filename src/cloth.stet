// One loom's progress on one order.
import server/store
import ./plan { Place, Plan, Towel }
import ./refusal { Refusal }
import ./units { Pick, TowelCount }

// A loom may fetch the next towel while it weaves one. If it could fetch more, it would hold up
// revisions, and take towels that other looms could be weaving.
const max_unfinished_towels = 2

pub type Cloth {
  pub readonly plan: Plan = Plan(),
  pub readonly woven: Pick = 0,  // The picks that the loom has reported.
  pub readonly fed: Pick = 0,    // The picks that it has been sent.
}
  claim @woven <= @fed <= @plan.picks
  // **Revisions.** A row that has been sent and not undone never changes, whatever happens next.
  claim every method { @plan.agrees_with(old @plan, min(old @fed, @fed)) }

pub Cloth is store.Row, Equal

pub fn Cloth.new() -> Cloth { Cloth {} }

// This is worked out from the loom's position and never added up, so no report can count twice.
pub fn Cloth.finished(self) -> TowelCount {
  // **Counting.** There's one towel for each last row that's in the cloth.
  claim result == @plan.last_rows_before(@woven) and result <= @plan.towels

  @plan.whole_towels(@woven)
}

// Whether the loom is owed a block at this pick. It may resume anywhere from `woven` to `fed`, and
// may begin another towel if there's one left and it has at most one that's unfinished.
pub spec fn Cloth.may_ask_for(self, pick: Int, has_towels_left: Bool) -> Bool {
  unfinished = @plan.towels - @plan.last_rows_before(@woven)
  @woven <= pick <= @fed and (pick < @plan.picks or (has_towels_left and unfinished < 2))
}

// Returns where a block that begins at `pick` falls. If that's past the loom's last towel, it
// begins `next_towel`, which is none once the order has no more to give.
pub fn Cloth.begin_block(edit self, pick: Pick, next_towel: Towel?) -> Place {
  spec is_new_towel = pick == old @plan.picks
  claim succeeds == (old self).may_ask_for(pick, next_towel is not none)
  claim @woven == old @woven and @fed == old @fed

  // **Resuming.** The block begins at the row that this pick stands for.
  claim if succeeds { @plan.is_at(pick, result) }
  claim if succeeds and is_new_towel {
    result.row == 0 and next_towel == some(result.towel) and @plan.towels == old @plan.towels + 1
  }

  claim @plan.agrees_with(old @plan, old @plan.picks)
  claim every added in old @plan.picks..@plan.picks { next_towel == @plan.spot(added).towel }
  claim if fails or not is_new_towel { identical(self, old self) }

  @check_position(pick)
  if pick == @plan.picks {
    towel = next_towel else fail Refusal.done
    if @plan.towels - @finished() >= max_unfinished_towels { fail Refusal.early }
    @plan.add(towel)
  }

  @plan.place_of(pick)
}

// A block that's sent again may be shorter than before, and the loom may still hold later ones.
pub fn Cloth.end_block(edit self, end: Pick) {
  require end <= @plan.picks
  claim identical(self, Cloth { ..old self, fed: max(old @fed, end) })

  @fed = max(@fed, end)
}

pub fn Cloth.report(edit self, woven: Pick) {
  claim succeeds == (old @woven <= woven <= @fed)
  claim identical(self, if succeeds { Cloth { ..old self, woven } } else { old self })

  @check_position(woven)
  @woven = woven
}

// The loom has undone everything from `pick` on, and dropped its blocks. That can be past its last
// report, if it wove further than it said.
pub fn Cloth.back_up(edit self, pick: Pick) {
  claim succeeds == (pick <= old @fed)
  claim if succeeds { @woven == pick and @fed == pick } else { identical(self, old self) }
  claim @plan.picks <= old @plan.picks and @plan.agrees_with(old @plan, @plan.picks)

  // **Backing up.** The count is what it was when the loom first reached this pick.
  claim if succeeds { @finished() == (old @plan).last_rows_before(pick) }
  claim if succeeds { @plan.towels <= @finished() + 1 }

  if pick > @fed { fail Refusal.ahead }
  @woven = pick
  @fed = pick
  @plan.drop_from(pick)
}

fn Cloth.check_position(self, pick: Pick) {
  if pick < @woven { fail Refusal.behind }
  if pick > @fed { fail Refusal.ahead }
}
