// Builds the blocks that looms weave from. README.md has their layout.
import crc
import ./expansion { are_whole, expand }
import ./folding { Folder, loop_header_size }
import ./pattern { Pattern }
import ./refusal { Refusal }
import ./units { Pick, RowCount, RowIndex, Width }

const header_size = 10
const checksum_size = 4

// A loom with more memory than this just takes several blocks.
const max_block_size = 1 << 20

pub data Block { bytes: List<u8>, rows: RowCount }

pub spec fn holds_rows(block: Block, pattern: Pattern, first_row: Int) -> Bool {
  end_row = first_row + block.rows
  if first_row < 0 or end_row > pattern.rows or block.bytes.size < 14 { return false }
  loops = block.bytes[10..block.bytes.size - 4]
  256 * block.bytes[8] + block.bytes[9] == pattern.width
    and are_whole(loops, pattern.width)
    and expand(loops, pattern.width) == pattern.rows_between(first_row, end_row)
}

// Builds a block that begins at `first_row`, which the loom will weave as its pick `first_pick`.
// It goes on until the loom's memory is full or the towel ends.
pub fn build(pattern: Pattern, first_row: RowIndex, first_pick: Pick, free_memory: Size) -> Block {
  require first_row < pattern.rows

  // **Memory.** A block never exceeds the free memory, and there's always one if a row fits.
  claim if succeeds { result.bytes.size <= free_memory }
  claim fails == (free_memory < 18 + pattern.width)

  // **Rows.** Its bytes expand to exactly the designed rows, and stay within the towel.
  claim if succeeds { holds_rows(result, pattern, first_row) }
  claim if succeeds { result.bytes.be64(0) == some(u64(first_pick)) }

  room = min(free_memory, max_block_size) - header_size - checksum_size
  if room < loop_header_size + pattern.width { fail Refusal.memory }
  loops = fold(pattern, first_row, room)

  var bytes = List<u8>()
  bytes.put_be64(u64(first_pick))
  bytes.put_be16(u16(pattern.width))
  bytes.extend(loops.bytes)
  bytes.put_be32(crc.crc32(0, bytes))
  Block { bytes, rows: loops.rows }
}

data Loops { bytes: List<u8>, rows: RowCount }

fn fold(pattern: Pattern, first_row: RowIndex, room: Size) -> Loops {
  require first_row < pattern.rows, room >= loop_header_size + pattern.width
  claim result.bytes.size <= room and first_row + result.rows <= pattern.rows
  claim are_whole(result.bytes, pattern.width)
  claim expand(result.bytes, pattern.width)
    == pattern.rows_between(first_row, first_row + result.rows)

  width = pattern.width
  var folder = Folder(pattern.runs, width), bytes = List<u8>(), row: Int = first_row
  while row < pattern.rows and room - bytes.size >= loop_header_size + width {
    invariant first_row <= row <= pattern.rows and bytes.size <= room

    // The loops so far expand to the rows so far.
    invariant are_whole(bytes, width)
      and expand(bytes, width) == pattern.rows_between(first_row, row)

    rows_that_fit = (room - bytes.size - loop_header_size) / width
    rows = folder.next_loop_rows(row, min(rows_that_fit, pattern.rows - row))
    rest = pattern.threads[row * width..]
    motif = rest[..rows * width]
    repeats = count_repeats(rest, motif)
    put_loop(edit bytes, repeats, motif, width)
    row += repeats * rows
  }

  Loops { bytes, rows: row - first_row }
}

// Counts the copies of `motif` that `threads` begins with.
fn count_repeats(threads: [u8], motif: [u8]) -> Size {
  require not motif.is_empty()
  claim result * motif.size <= threads.size
    and threads[..result * motif.size] == motif.repeat(result)

  var repeats = 0, rest = threads
  while rest.starts_with(motif) {
    rest = rest[motif.size..]
    repeats += 1
  }

  repeats
}

fn put_loop(edit bytes: List<u8>, repeats: RowCount, motif: [u8], width: Width) {
  proved require are_whole(bytes, width) and motif.size % width == 0
  claim bytes.size == old bytes.size + loop_header_size + motif.size
  claim are_whole(bytes, width)
  claim expand(bytes, width) == expand(old bytes, width) + motif.repeat(repeats)

  bytes.put_be16(u16(repeats))
  bytes.put_be16(u16(motif.size / width))
  bytes.extend(motif)

  spec added = bytes[old bytes.size..]
  prove bytes == old bytes + added
  prove are_whole(added, width) and expand(added, width) == motif.repeat(repeats)
  proof expansion.loops_join(old bytes, added, width)
}
