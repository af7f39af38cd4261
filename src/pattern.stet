// The rows of one towel, in the order that they're woven.
import server/store
import ./units { RowCount, Width }

pub type Pattern {
  pub readonly width: Width,
  pub readonly rows: RowCount,
  pub readonly threads: List<u8>,  // Every row's bytes, end to end.
} where threads.size == rows * width

pub Pattern is store.Row, Equal

pub fn Pattern.new(width: Width, rows: RowCount, take threads: List<u8>) -> Pattern {
  require threads.size == rows * width

  Pattern { width, rows, threads }
}
