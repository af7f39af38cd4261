// Carries out the requests of the mill's office.
import tasks
import server/listener
import ./order { Tally }
import ./protocol { OfficeChange }
import ./refusal { Refusal }
import ./room
import ./state { change, change_if_room, database }
import ./turns
import ./units { Name }
import ./upload

const piece_size = 16 << 10

// Returns the reply. For an upload, it first reads the rows from the connection. For a long list,
// it sends the start itself, and returns the rest.
pub fn respond(edit connection: listener.Connection, line: [u8]) -> Text {
  match protocol.office_request(line) {
    :upload(header) => {
      upload.receive(edit connection, header)
      "OK\n"
    }
    :show_design(design_name) => {
      design = database.state().design(design_name) else fail Refusal.missing
      "OK {design.revision} {design.width} {design.rows}\n"
    }
    :show_order(order_name) => {
      saved = database.state()
      if saved.closed_order(order_name) is some(tally) { return describe(tally, is_closed: true) }
      describe(saved.tally(order_name), is_closed: false)
    }
    :list_seconds(order_name) => list_seconds(edit connection, order_name)
    :change(request) => {
      has_room = wait_for_room(request)  // This comes first, so that it doesn't hold up a turn.
      turns.run(is_retry => carry_out(request, has_room, is_retry))
    }
  }
}

// Returns whether the request may add an order or a slip. A repeat adds none, so it doesn't wait.
fn wait_for_room(request: OfficeChange) -> Bool {
  match request {
    :add_order(order_name, _, _) =>
      not database.state().has_order(order_name) and room.wait_to_fit_order()
    :reject(order_name, slip_name, _) =>
      database.state().slips.get(order_name, slip_name) is none and room.wait_to_fit_slip()
    :amend(_, _) | :cut(_, _, _) | :pass(_, _) | :close_order(_) | :discard_design(_) => false
  }
}

// Returns the reply.
fn carry_out(request: OfficeChange, has_room: Bool, is_retry: Bool) -> Text {
  match request {
    :add_order(order_name, design_name, quantity) =>
      change_if_room(state => state.add_order(order_name, design_name, quantity, has_room))
    :amend(order_name, quantity) => change(state => state.amend(order_name, quantity))
    :cut(order_name, loom, cloth) => change(state => state.cut(order_name, loom, cloth))
    :reject(order_name, slip_name, towel) =>
      change_if_room(state => state.reject(order_name, slip_name, towel, has_room))
    :pass(order_name, slip_name) => change(state => state.pass(order_name, slip_name))
    :close_order(order_name) =>
      return describe(change(state => state.close_order(order_name)), is_closed: true)
    :discard_design(design_name) => change(state => {
      is_done = is_retry and state.design(design_name) is none
      if not is_done { state.discard_design(design_name) }
    })
  }

  "OK\n"
}

// The list can take 16 MB, so it's sent in pieces, and the looms are served between them.
fn list_seconds(edit connection: listener.Connection, order_name: Name) -> Text {
  saved = database.state()  // This doesn't change during the waits.
  var piece = "OK {saved.slip_count(order_name)}\n"
  for row in saved.slips.entered.all().under(order_name) {
    if piece.size >= piece_size {
      connection.send(piece)
      piece.clear()
      if not tasks.yield_now() { fail listener.EndReason.aborted }
    }

    ((_, slip_name), slip) = (row.key(), row.value())
    towel = "{slip.towel.loom} {slip.towel.cloth} {slip.towel.index}"
    piece.add("{slip_name} {towel} {saved.slip_state(order_name, slip_name, slip).name}\n")
  }

  piece
}

fn describe(tally: Tally, is_closed: Bool) -> Text {
  counts = "{tally.counted} {tally.quantity} {tally.unstarted}"
  var reply = "OK {counts} {tally.design} {tally.looms.size}"
  reply.add(if is_closed { " closed\n" } else { "\n" })
  for loom in tally.looms {
    reply.add("{loom.name} {loom.counted} {loom.woven} {loom.fed} {loom.cloth}\n")
  }

  reply
}
