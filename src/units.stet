// Names and numbers. Each one's range is part of its type, so it's checked once, where it's read
// from a request or from the disk.

pub const max_width = 4_096  // That's 32,768 threads, at one bit each.
pub const max_rows = 65_535
pub const max_pattern_size = 32 << 20
pub const max_quantity = 1_000_000
pub const max_slips = 100_000  // For each order.
pub const max_towels = max_quantity + max_slips  // Each slip may have one more towel woven.
pub const slips_per_promise = 1_000  // Each new design or order leaves room for this many.

pub type Name = Text where is_name(it)
pub type Width = Int where 1 <= it <= max_width  // The bytes in one row.
pub type RowCount = Int where 1 <= it <= max_rows
pub type RowIndex = Int where 0 <= it < max_rows
pub type Revision = Int where 1 <= it <= 10_000
pub type Quantity = Int where 1 <= it <= max_quantity
pub type TowelCount = Int where 0 <= it <= max_towels
pub type TowelIndex = Int where 0 <= it  // The number of towels that come before one on its cloth.
pub type SlipCount = Int where 0 <= it <= max_slips
pub type ClothNumber = Int where 1 <= it  // Each loom's cloths on an order are numbered in turn.

// A pick is one pass across the cloth, which weaves one row. A loom counts its picks from 0, and
// its count runs on from one towel to the next.
pub type Pick = Int where 0 <= it <= max_towels * max_rows

fn is_name(text: Str) -> Bool {
  1 <= text.size <= 64 and text.bytes.all(c => c is 'a'..='z' | '0'..='9' | '-')
}
