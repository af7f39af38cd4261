// Carries out the requests of the mill's office.
import tasks
import server/listener
import ./order { Tally }
import ./protocol
import ./refusal { Refusal }
import ./room
import ./state { change, change_if_room, database }
import ./turns
import ./units { Name }
import ./upload

const piece_size = 16 << 10

// Returns the reply. For an upload, it first reads the rows from the connection. For a long list,
// it sends the start itself, and returns the rest.
pub fn respond(edit connection: listener.Connection, line: [u8]) -> Text {
  match protocol.office_request(line) {
    :upload(header) => {
      upload.receive(edit connection, header)
      "OK\n"
    }
    :show_design(name) => {
      design = database.state().design(name) else fail Refusal.missing
      "OK {design.revision} {design.width} {design.rows}\n"
    }
    :add_order(name, design, quantity) => {
      has_room = not database.state().has_order(name) and room.wait_to_fit_order()
      turns.run(_ => change_if_room(state => state.add_order(name, design, quantity, has_room)))
      "OK\n"
    }
    :amend(order, quantity) => {
      turns.run(_ => change(state => state.amend(order, quantity)))
      "OK\n"
    }
    :show_order(name) => {
      saved = database.state()
      if saved.closed_order(name) is some(tally) { return describe(tally, is_closed: true) }
      describe(saved.tally(name), is_closed: false)
    }
    :cut(order, loom, cloth) => {
      turns.run(_ => change(state => state.cut(order, loom, cloth)))
      "OK\n"
    }
    :reject(order, slip, towel) => {
      // A repeat needs no room, so it doesn't wait for any.
      has_room = database.state().slips.get(order, slip) is none and room.wait_to_fit_slip()
      turns.run(_ => change_if_room(state => state.reject(order, slip, towel, has_room)))
      "OK\n"
    }
    :pass(order, slip) => {
      turns.run(_ => change(state => state.pass(order, slip)))
      "OK\n"
    }
    :list_seconds(order) => list_seconds(edit connection, order)
    :close_order(name) => {
      describe(turns.run(_ => change(state => state.close_order(name))), is_closed: true)
    }
    :discard_design(name) => {
      turns.run(is_retry => change(state => {
        is_done = is_retry and state.design(name) is none
        if not is_done { state.discard_design(name) }
      }))

      "OK\n"
    }
  }
}

// The list can take 16 MB, so it's sent in pieces, and the looms are served between them.
fn list_seconds(edit connection: listener.Connection, order: Name) -> Text {
  saved = database.state()  // This doesn't change during the waits.
  var piece = "OK {saved.slip_count(order)}\n"
  for row in saved.slips.entered.all().under(order) {
    if piece.size >= piece_size {
      connection.send(piece)
      piece.clear()
      if not tasks.yield_now() { fail listener.EndReason.aborted }
    }

    ((_, name), slip) = (row.key(), row.value())
    towel = "{slip.towel.loom} {slip.towel.cloth} {slip.towel.index}"
    piece.add("{name} {towel} {saved.slip_state(order, name, slip).name}\n")
  }

  piece
}

fn describe(order: Tally, is_closed: Bool) -> Text {
  counts = "{order.finished} {order.quantity} {order.unstarted}"
  var reply = "OK {counts} {order.design} {order.looms.size}"
  reply.add(if is_closed { " closed\n" } else { "\n" })
  for loom in order.looms {
    reply.add("{loom.name} {loom.finished} {loom.woven} {loom.fed} {loom.cloth}\n")
  }

  reply
}
