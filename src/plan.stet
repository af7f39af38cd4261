// The towels that one loom has been given, in the order that they lie on its cloth. A towel keeps
// its revision for as long as it's here, so a pick always stands for the same row.
part plan_proofs

import server/store
import ./units { Pick, Revision, RowCount, RowIndex, TowelCount }

pub data Towel { revision: Revision, rows: RowCount }

// Towels in a row that are alike. There's a batch for each revision, however large the order is.
data Batch { towel: Towel, count: BatchSize }
type BatchSize = Int where 1 <= it <= units.max_towels

// Where a pick falls. `index` is the number of towels that come before this one.
pub data Place { index: TowelCount, towel: Towel, row: RowIndex }

pub type Plan {
  batches: List<Batch> = [],
  pub readonly towels: TowelCount = 0,
  pub readonly picks: Pick = 0,
}
  claim @towels == @batches.sum(batch => batch.count)
  claim @picks == @batches.sum(batch => batch.count * batch.towel.rows)

pub Plan is store.Row, Equal

pub fn Plan.new() -> Plan { Plan {} }

pub fn Plan.place_of(self, pick: Pick) -> Place {
  require pick < @picks
  claim @is_at(pick, result)

  var index: Int = @towels, start: Int = @picks
  for at, batch in reverse @batches {
    invariant index == towels_in(@batches[..at]) and start == picks_in(@batches[..at])
    invariant pick < start and @spot(pick) == spot_in(@batches[..at], pick)

    index -= batch.count
    start -= batch.count * batch.towel.rows
    if pick >= start {
      (towel, offset) = (batch.towel, pick - start)
      return Place { index: index + offset / towel.rows, towel, row: offset % towel.rows }
    }
  }

  panic("the first batch starts at pick 0")
}

// Counts the towels that are complete once this many picks are woven.
pub fn Plan.whole_towels(self, picks: Pick) -> TowelCount {
  require picks <= @picks
  claim result == @last_rows_before(picks)
  claim result <= @towels

  proof last_rows_count_towels(self, picks)
  if picks == @picks { @towels } else { @place_of(picks).index }
}

pub fn Plan.add(edit self, towel: Towel) {
  claim @towels == old @towels + 1 and @picks == old @picks + towel.rows
  claim @agrees_with(old self, old @picks)
  claim every pick in old @picks..@picks {
    @spot(pick) == Spot { index: old @towels, towel, row: pick - old @picks }
  }

  if edit @batches.last() is some(batch) and batch.towel == towel {
    batch.count += 1
  } else {
    @batches.push(Batch { towel, count: 1 })
  }

  @towels += 1
  @picks += towel.rows
}

// Drops every towel whose first row is at `pick` or later.
pub fn Plan.drop_from(edit self, pick: Pick) {
  require pick <= @picks
  claim pick <= @picks <= old @picks and @towels <= old @towels
  claim @agrees_with(old self, @picks)
  claim every later in pick..@picks { @spot(later).row > 0 }

  while @batches.last() is some(batch) and @picks - batch.towel.rows >= pick {
    dropped = min(batch.count, (@picks - pick) / batch.towel.rows)
    @towels -= dropped
    @picks -= dropped * batch.towel.rows
    _ = @batches.pop()
    if dropped < batch.count {
      @batches.push(Batch { ..batch, count: batch.count - dropped })
    }
  }
}
