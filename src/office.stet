// Carries out the requests of the mill's office.
import server/listener
import ./order { Tally }
import ./protocol
import ./refusal { Refusal }
import ./shortage
import ./state { change, change_if_room, database }
import ./upload

// Returns the reply. For an upload, it first reads the rows from the connection.
pub fn respond(edit connection: listener.Connection, line: [u8]) -> Text {
  match protocol.office_request(line) {
    :upload(header) => {
      upload.receive(edit connection, header)
      "OK\n"
    }
    :show_design(name) => {
      design = database.state().design(name) else fail Refusal.missing
      "OK {design.revision} {design.width} {design.rows}\n"
    }
    :add_order(name, design, quantity) => {
      shortage.outlast(_ => change_if_room(state => state.add_order(name, design, quantity)))
      "OK\n"
    }
    :show_order(name) => {
      saved = database.state()
      if saved.closed_order(name) is some(tally) { return describe(tally, is_closed: true) }
      describe(saved.tally(name), is_closed: false)
    }
    :cut(order, loom, cloth) => {
      shortage.outlast(_ => change(state => state.cut(order, loom, cloth)))
      "OK\n"
    }
    :reject(order, slip, towel) => {
      shortage.outlast(_ => change_if_room(state => state.reject(order, slip, towel)))
      "OK\n"
    }
    :pass(order, slip) => {
      shortage.outlast(_ => change(state => state.pass(order, slip)))
      "OK\n"
    }
    :close_order(name) => {
      describe(shortage.outlast(_ => change(state => state.close_order(name))), is_closed: true)
    }
    :discard_design(name) => {
      shortage.outlast(is_repeat => change(state => {
        is_done = is_repeat and state.design(name) is none
        if not is_done { state.discard_design(name) }
      }))

      "OK\n"
    }
  }
}

fn describe(order: Tally, is_closed: Bool) -> Text {
  counts = "{order.finished} {order.quantity} {order.unstarted}"
  var reply = "OK {counts} {order.design} {order.looms.size}"
  reply.add(if is_closed { " closed\n" } else { "\n" })
  for loom in order.looms {
    reply.add("{loom.name} {loom.finished} {loom.woven} {loom.fed} {loom.cloth}\n")
  }

  reply
}
