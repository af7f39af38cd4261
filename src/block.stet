// Builds the blocks that looms weave from. README.md has their layout.
import crc
import ./folding { Folder, loop_header_size }
import ./pattern { Pattern }
import ./refusal { Refusal }
import ./units { Pick, RowCount, RowIndex, Width }

const header_size = 10
const checksum_size = 4

// A loom with more memory than this just takes several blocks.
const max_block_size = 1 << 20

pub data Block { bytes: List<u8>, rows: RowCount }

// Builds a block that begins at `first_row`, which the loom will weave as its pick `first_pick`.
// It goes on until the loom's memory is full or the towel ends.
pub fn build(pattern: Pattern, first_row: RowIndex, first_pick: Pick, free_memory: Size) -> Block {
  require first_row < pattern.rows

  room = min(free_memory, max_block_size) - header_size - checksum_size
  if room < loop_header_size + pattern.width { fail Refusal.memory }
  loops = fold(pattern, first_row, room)

  var bytes = List<u8>()
  bytes.put_be64(u64(first_pick))
  bytes.put_be16(u16(pattern.width))
  bytes.extend(loops.bytes)
  bytes.put_be32(crc.crc32(0, bytes))
  Block { bytes, rows: loops.rows }
}

data Loops { bytes: List<u8>, rows: RowCount }

fn fold(pattern: Pattern, first_row: RowIndex, room: Size) -> Loops {
  width = pattern.width
  var folder = Folder(pattern.runs, width), bytes = List<u8>(), row: Int = first_row
  while row < pattern.rows and room - bytes.size >= loop_header_size + width {
    rows_that_fit = (room - bytes.size - loop_header_size) / width
    rows = folder.next_loop_rows(row, min(rows_that_fit, pattern.rows - row))
    rest = pattern.threads[row * width..]
    motif = rest[..rows * width]
    repeats = count_repeats(rest, motif)
    put_loop(edit bytes, repeats, rows, motif)
    row += repeats * rows
  }

  Loops { bytes, rows: row - first_row }
}

// Counts the copies of `motif` that `threads` begins with.
fn count_repeats(threads: [u8], motif: [u8]) -> Size {
  var repeats = 0, rest = threads
  while rest.starts_with(motif) {
    rest = rest[motif.size..]
    repeats += 1
  }

  repeats
}

fn put_loop(edit bytes: List<u8>, repeats: RowCount, rows: RowCount, motif: [u8]) {
  bytes.put_be16(u16(repeats))
  bytes.put_be16(u16(rows))
  bytes.extend(motif)
}
