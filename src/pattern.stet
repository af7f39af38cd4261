// The rows of one towel, in the order that they're woven.
import server/store
import ./repeats { Run }
import ./units { RowCount, Width }

// Saving a pattern was measured to take this much memory for each run: the first while the runs are
// being written, and the second afterwards, while the threads are.
const peak_bytes_per_run = 64
const written_bytes_per_run = 12

// A copy shares the lists. The store copies a row to show it to the rules, even as it's removed,
// and a full store has no room for a second set of threads.
pub type Pattern {
  pub readonly width: Width,
  pub readonly rows: RowCount,
  pub readonly threads: Frozen<List<u8>>,  // Every row's bytes, end to end.
  pub readonly runs: Frozen<List<Run>>,
} where threads.size == rows * width

pub Pattern is Equal

pub Pattern is store.Row {
  // Fields are saved in the order of their names' hashes, and this name comes last. If anything
  // followed the threads, the store's buffer would double to hold it, and compacting the log would
  // take a copy more than budget.stet leaves for it.
  threads as "tail_bytes"

  version = 2
  fn upgrade(take old: PatternV1) -> Pattern {
    Pattern { width: old.width, rows: old.rows, threads: old.threads, runs: old.runs }
  }
}

// A pattern as it was saved before its threads came last.
data PatternV1 { width: Width, rows: RowCount, threads: Frozen<List<u8>>, runs: Frozen<List<Run>> }
  where threads.size == rows * width

pub PatternV1 is store.Row

// This can take a second for the longest patterns, so it makes no copy of their rows.
pub fn Pattern.new(width: Width, rows: RowCount, threads: Frozen<List<u8>>) -> Pattern {
  require threads.size == rows * width
  claim result.width == width and result.rows == rows and result.threads == threads

  runs = repeats.find_runs(threads, width)
  Pattern { width, rows, threads, runs: Frozen.of(runs) }
}

// The memory that the store was measured to take as it saves this, or compacts the log past it. The
// runs are written first, and their copies are freed before those of the threads are made.
pub fn Pattern.bytes_to_save(self) -> Int {
  writing_runs = peak_bytes_per_run * @runs.size
  writing_threads = written_bytes_per_run * @runs.size + bytes_to_save_threads(@threads.size)
  max(writing_runs, writing_threads)
}

pub fn bytes_to_save_threads(size: Size) -> Int { 3 * size + size / 4 }

pub fn Pattern.has_same_rows(self, other: Pattern) -> Bool {
  @width == other.width and @threads == other.threads
}

pub spec fn Pattern.rows_between(self, first: Int, end: Int) -> [u8] {
  if 0 <= first <= end <= @rows { @threads[first * @width..end * @width] } else { [] }
}
