// What the loops in a block mean to a loom. This is only used by proofs.
import ./units { Width }

spec fn repeats_of(loops: [u8]) -> Int {
  if loops.size < 4 { 0 } else { 256 * loops[0] + loops[1] }
}

// The size of the first loop, with its header.
spec fn first_size(loops: [u8], width: Width) -> Int {
  claim result >= 4

  if loops.size < 4 { 4 } else { 4 + (256 * loops[2] + loops[3]) * width }
}

// Whether these bytes end exactly where a loop does.
pub spec fn are_whole(loops: [u8], width: Width) -> Bool {
  size = first_size(loops, width)
  if size > loops.size { loops.size == 0 } else { are_whole(loops[size..], width) }
}

// The rows that a loom weaves from these loops, end to end.
pub spec fn expand(loops: [u8], width: Width) -> [u8] {
  size = first_size(loops, width)
  if size > loops.size { return [] }
  loops[4..size].repeat(repeats_of(loops)) + expand(loops[size..], width)
}

pub proof fn loops_join(first: [u8], second: [u8], width: Width) {
  require are_whole(first, width), are_whole(second, width)
  claim are_whole(first + second, width)
  claim expand(first + second, width) == expand(first, width) + expand(second, width)

  size = first_size(first, width)
  if size <= first.size { loops_join(first[size..], second, width) }
}
