// Finds where a pattern repeats itself. What's found here only guides the choice of loops. The
// blocks are built from the rows themselves, so a mistake here can't change what's woven.
import ./units { RowCount, RowIndex, Width }

// The rows from `start` up to `end` are a motif of `period` rows, over and over. There are at least
// two whole repeats, and there may be part of another.
pub data Run { start: RowIndex, end: RowCount, period: RowCount }

// Returns each run at its full length and with its shortest motif, in the order that they start.
// Runs overlap where a motif has repeats of its own.
pub fn find_runs(threads: [u8], width: Width) -> List<Run> {
  ids = row_ids(threads, width)
  var runs = List<Run>(), seen = Set<(Int, Int)>()
  for period in 1..=ids.size / 2 {
    // In a run, at least `period` rows in a row match the ones a period later. So it's enough to
    // probe one row in every `period`, and to look around those that match.
    var probe = 0
    while probe + period < ids.size {
      if ids[probe] == ids[probe + period] {
        var start = probe
        while start > 0 and ids[start - 1] == ids[start - 1 + period] { start -= 1 }
        probe += ids[probe..].common_prefix(ids[probe + period..]).size
        end = probe + period
        if end - start >= 2 * period and seen.add((start, end)) {
          runs.push(Run { start, end, period })
        }
      }

      probe += period
    }
  }

  runs.sort_by(run => run.start)
  runs
}

// Gives each row a number that only equal rows share, so that wide rows are cheap to compare.
fn row_ids(threads: [u8], width: Width) -> List<u16> {
  var known = Map<[u8], u16>(), ids = List<u16>()
  for row in threads.chunks(width) {
    next_id = u16(known.size)
    ids.push(known.get_or_insert(row, next_id))
  }

  ids
}
