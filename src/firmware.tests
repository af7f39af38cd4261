// Reads a block as a loom would, going only by README.md.
import crc
import cursor

pub data Loop { repeats: Int, motif: List<u8> }
pub data Unpacked { first_pick: Int, width: Int, loops: List<Loop> }

pub fn unpack(block: [u8]) -> Unpacked {
  checked = block[..block.size - 4]
  expect block.be32(checked.size) == crc.crc32(0, checked)

  var input = cursor.new(checked), loops = List<Loop>()
  first_pick = Int(input.be64())
  width = Int(input.be16())
  while not input.is_at_end() {
    repeats = Int(input.be16())
    rows = Int(input.be16())
    expect repeats > 0 and rows > 0
    loops.push(Loop { repeats, motif: input.bytes(rows * width) })
  }

  Unpacked { first_pick, width, loops }
}

pub fn Unpacked.threads(self) -> List<u8> {
  @loops.flat_map(each_loop => each_loop.motif.repeat(each_loop.repeats))
}
