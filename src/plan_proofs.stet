// What a plan means, pick by pick. This is only used by proofs.
part of plan

// A Place, with no limits on its numbers.
pub spec data Spot { index: Int, towel: Towel, row: Int }

spec fn towels_in(batches: [Batch]) -> Int { batches.sum(batch => batch.count) }
spec fn picks_in(batches: [Batch]) -> Int { batches.sum(batch => batch.count * batch.towel.rows) }

spec fn spot_in(batches: [Batch], pick: Int) -> Spot {
  last = batches.last() else return Spot { index: 0, towel: Towel { revision: 1, rows: 1 }, row: 0 }
  earlier = batches[..batches.size - 1]
  offset = pick - picks_in(earlier)
  if offset < 0 { return spot_in(earlier, pick) }
  Spot {
    index: towels_in(earlier) + offset / last.towel.rows,
    towel: last.towel,
    row: offset % last.towel.rows,
  }
}

pub spec fn Plan.spot(self, pick: Int) -> Spot { spot_in(@batches, pick) }

pub spec fn Plan.is_at(self, pick: Int, place: Place) -> Bool {
  @spot(pick) == Spot { index: place.index, towel: place.towel, row: place.row }
}

// Whether each pick before `end` is the same row of the same revision in both plans.
pub spec fn Plan.agrees_with(self, other: Plan, end: Int) -> Bool {
  every pick in 0..end { @spot(pick) == other.spot(pick) }
}

pub spec fn Spot.is_last_row(self) -> Bool { @row == @towel.rows - 1 }

// Counts the picks before `end` that finish a towel.
pub spec fn Plan.last_rows_before(self, end: Int) -> Int {
  if end <= 0 { return 0 }
  @last_rows_before(end - 1) + if @spot(end - 1).is_last_row() { 1 } else { 0 }
}

// The same for the picks from `first` up to `end`. It's negative if `end` is the earlier one.
pub spec fn Plan.last_rows_between(self, first: Int, end: Int) -> Int {
  claim if first <= end { result >= 0 }

  @last_rows_before(end) - @last_rows_before(first)
}

spec fn follows(previous: Spot, next: Spot) -> Bool {
  if previous.is_last_row() {
    next.index == previous.index + 1 and next.row == 0
  } else {
    next == Spot { ..previous, row: previous.row + 1 }
  }
}

// **Whole towels.** Each pick is the next row of the same towel, in the same revision, until that
// towel's last row. Only then can the revision change, at row 0 of the next towel.
pub proof fn towels_are_whole(plan: Plan, pick: Int) {
  require 0 <= pick < plan.picks
  claim if pick == 0 { plan.spot(0).index == 0 and plan.spot(0).row == 0 }
  claim if pick > 0 { follows(plan.spot(pick - 1), plan.spot(pick)) }
  claim 0 <= plan.spot(pick).index < plan.towels
  claim 0 <= plan.spot(pick).row < plan.spot(pick).towel.rows

  batches_are_whole(plan.batches, pick)
}

proof fn batches_are_whole(batches: [Batch], pick: Int) {
  require 0 <= pick < picks_in(batches)
  claim if pick == 0 {
    spot_in(batches, 0).index == 0 and spot_in(batches, 0).row == 0
  }

  claim if pick > 0 { follows(spot_in(batches, pick - 1), spot_in(batches, pick)) }
  claim 0 <= spot_in(batches, pick).index < towels_in(batches)
  claim 0 <= spot_in(batches, pick).row < spot_in(batches, pick).towel.rows

  earlier = batches[..batches.size - 1]
  if pick < picks_in(earlier) {
    batches_are_whole(earlier, pick)
  } else if pick == picks_in(earlier) and pick > 0 {
    batches_end_with_a_towel(earlier)
  }
}

proof fn batches_end_with_a_towel(batches: [Batch]) {
  require picks_in(batches) > 0
  claim spot_in(batches, picks_in(batches) - 1).is_last_row()
  claim spot_in(batches, picks_in(batches) - 1).index == towels_in(batches) - 1
}

proof fn last_rows_count_towels(plan: Plan, end: Int) {
  require 0 <= end <= plan.picks
  claim plan.last_rows_before(end)
    == if end == plan.picks { plan.towels } else { plan.spot(end).index }
  claim plan.last_rows_before(end) <= plan.towels

  if end > 0 { last_rows_count_towels(plan, end - 1) }
  if end < plan.picks { towels_are_whole(plan, end) }
}
