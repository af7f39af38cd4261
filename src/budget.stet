// Shares out the server's memory. Whatever is stored has to leave room for compacting the log, even
// with every connection in use, and designs and orders also leave room for slips.
import ./memory
import ./state { database }
import ./units

// The server takes one connection for each this much of its memory.
pub const memory_per_place = 256 << 10

// A request in progress takes several times what an idle connection does. So the server runs one
// for each this much of its memory, and the others wait their turn.
const memory_per_turn = 4 << 20

// These two were measured with a weaving loom in every place. The second is for the program's code
// and the store's buffers.
const bytes_per_connection = 22 << 10
const bytes_to_run = 4 << 20

// An order grows by about this much as a loom signs in and its cloth is cut, which aren't refused.
const bytes_to_weave_an_order = 512

const bytes_per_slip = 600  // With the longest names.

pub fn turns_at_once() -> Int { memory.limit().ceil_div(memory_per_turn) }

// The memory that's left for more data and for compacting. What the open connections have taken is
// counted twice, since it can't be told from the data.
pub fn spare() -> Int {
  for_connections = memory.limit() / memory_per_place * bytes_per_connection
  for_orders = database.state().open_order_count() * bytes_to_weave_an_order
  memory.ceiling() - memory.lasting() - for_connections - for_orders - bytes_to_run
}

// What a design or an order has to leave free. Compacting takes what the largest save did.
pub fn room_to_leave(to_save: Int) -> Int {
  max(to_save, database.state().bytes_to_compact()) + units.slips_per_promise * bytes_per_slip
}
