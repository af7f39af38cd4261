import codec
import ./firmware

// Makes a pattern with a row for each letter.
fn pattern_of(rows: Str, width: Width) -> Pattern {
  Pattern(width, rows.size, Frozen.of(rows.bytes.flat_map(letter => List.filled(width, letter))))
}

// Describes a block's loops, as in "3*ab 1*c".
fn loops_of(rows: Str, first_row: RowIndex = 0, free_memory: Size = 10_000) -> Text {
  block = build(pattern_of(rows, 16), first_row, 0, free_memory)
  firmware.unpack(block.bytes).loops
    .map(found => {
      "{found.repeats}*{found.motif.chunks(16).map(row => row[0]).utf8_lossy()}"
    })
    .join(" ")
}

test "a block's bytes are as README.md lays them out" {
  // The checksum here comes from zlib.
  block = build(pattern_of("aaaaaab", 2), 0, 258, 100)
  expect codec.hex(block.bytes)
    == ["0000000000000102", "0002", "000600016161", "000100016262", "c8005709"].join("")
  expect block.rows == 7
}

test "plain stretches and borders fold into loops, and other rows share one" {
  expect loops_of("a".repeat(65_535)) == "65535*a"
  expect loops_of("xy" + "abc".repeat(50) + "pqrs" + "d".repeat(9)) == "1*xy 50*abc 1*pqrs 9*d"
}

test "a motif with repeats of its own is folded whichever way saves more" {
  expect loops_of("aabc".repeat(100)) == "100*aabc"
  expect loops_of(("a".repeat(100) + "b".repeat(100)).repeat(2)) == "100*a 100*b 100*a 100*b"
}

test "a block can begin partway through a repeat" {
  expect loops_of("abc".repeat(50) + "z", first_row: 31) == "39*bca 1*bcz"
}

test "a motif that doesn't fit is sent in pieces" {
  expect loops_of("abcd".repeat(9), free_memory: 18 + 4 * 16) == "9*abcd"
  expect loops_of("abcd".repeat(9), free_memory: 17 + 4 * 16) == "1*abc"
}

test "a loom needs room for one row" {
  expect loops_of("ab", free_memory: 18 + 16) == "1*a"
  expect loops_of("ab", free_memory: 17 + 16) fails Refusal.memory
}

test "repeats that would save less than their headers cost aren't folded" {
  expect firmware.unpack(build(pattern_of("aabbccdd", 1), 0, 0, 100).bytes).loops.size == 1
}

type Row = a | b | c
type Few = Int where 1 <= it <= 12

test "blocks fit, and add up to the pattern from any row" (
  stretches: List<(List<Row>, Few)>,
  width: Few,
  skipped: u8,
  spare_memory: u8,
) {
  rows = stretches.map(((motif, repeats)) => motif.map(row => row.name).join("").repeat(repeats))
  pattern = pattern_of(rows.join("") + "z", width)
  first_row = skipped % pattern.rows
  free_memory = 18 + width + spare_memory

  var woven = List<u8>(), row: Int = first_row
  while row < pattern.rows {
    block = build(pattern, row, 1_000 + row, free_memory)
    unpacked = firmware.unpack(block.bytes)
    expect block.bytes.size <= free_memory
    expect unpacked.first_pick == 1_000 + row and unpacked.width == width
    expect unpacked.threads().size == block.rows * width
    woven.extend(unpacked.threads())
    row += block.rows
  }

  expect woven == pattern.threads[first_row * width..]
}
