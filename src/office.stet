// Carries out the requests of the mill's office.
import cores
import server/config
import server/listener
import ./order { Tally }
import ./pattern { Pattern }
import ./protocol { Upload }
import ./refusal { Refusal }
import ./state { change, change_if_room, database }
import ./units

// To compact its log, the store needs memory for this many copies of one revision. Without it, the
// request that's doing that work is ended, even if it's a loom's, and the log never shrinks.
const spare_copies = 3

// Returns the reply. For an upload, it first reads the rows from the connection.
pub fn respond(edit connection: listener.Connection, line: [u8]) -> Text {
  match protocol.office_request(line) {
    :upload(upload) => {
      pattern = read_pattern(edit connection, upload)
      change_if_room(state => state.add_revision(upload.design, upload.revision, pattern))
      "OK\n"
    }
    :show_design(name) => {
      design = database.state().design(name) else fail Refusal.missing
      "OK {design.revision} {design.width} {design.rows}\n"
    }
    :add_order(name, design, quantity) => {
      change_if_room(state => state.add_order(name, design, quantity))
      "OK\n"
    }
    :show_order(name) => {
      saved = database.state()
      if saved.closed_order(name) is some(tally) { return describe(tally, is_closed: true) }
      describe(saved.order(name).tally(), is_closed: false)
    }
    :cut(order, loom, cloth) => {
      change(state => state.cut(order, loom, cloth))
      "OK\n"
    }
    :close_order(name) => describe(change(state => state.close_order(name)), is_closed: true)
    :discard_design(name) => {
      change(state => state.discard_design(name))
      "OK\n"
    }
  }
}

fn has_room_for(upload: Upload) -> Bool {
  saved = database.state()
  size = upload.rows * upload.width

  // This may be a repeat, which mustn't be told that it wasn't saved. It adds nothing either way.
  if saved.revision_size(upload.design, upload.revision) == size { return true }
  config.has_memory_for_growth(size + spare_copies * max(size, saved.largest_revision_size()))
}

// Reads every row even if there's no room to keep them, since the next request comes after them.
fn read_pattern(edit connection: listener.Connection, upload: Upload) -> Pattern {
  has_room = has_room_for(upload)
  var threads = List<u8>()
  for _ in 0..upload.rows {
    row = protocol.row(connection.read_line(2 * units.max_width), upload.width)
    if has_room { threads.extend(row) }
  }

  if not has_room { fail Refusal.full }

  // The looms are still served while the repeats are found.
  cores.compute(() => Pattern(upload.width, upload.rows, threads)) else fail Refusal.busy
}

fn describe(order: Tally, is_closed: Bool) -> Text {
  counts = "{order.finished} {order.quantity} {order.unstarted}"
  var reply = "OK {counts} {order.design} {order.looms.size}"
  reply.add(if is_closed { " closed\n" } else { "\n" })
  for loom in order.looms {
    reply.add("{loom.name} {loom.finished} {loom.woven} {loom.fed} {loom.cloth}\n")
  }

  reply
}
