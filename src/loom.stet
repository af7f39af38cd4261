// Carries out a loom's requests.
import ./order { Order }
import ./protocol
import ./state { change, Session }
import ./units { Name }

// Returns the loom's new session, and the reply that tells it where it was.
pub fn sign_in(loom: Name, order: Name) -> (Session, Text) {
  change(state => {
    session = state.begin_session(loom, order)
    joined = state.order(order)
    cloth = joined.cloth(loom)
    (session, "OK {cloth.woven} {cloth.fed} {state.design_of(joined).width}\n")
  })
}

// Returns the reply.
pub fn respond(session: Session, line: [u8]) -> List<u8> {
  match protocol.loom_request(line) {
    :feed(pick, free_memory) => {
      (place, block) = change(state => state.feed(session, pick, free_memory))
      position = "{place.index} {place.row} {place.towel.revision}"
      concat(["OK {block.bytes.size} {block.rows} {position}\n", block.bytes])
    }
    :woven(pick) => change(state => {
      edit order = state.order_to_edit(session)
      order.report(session.loom, pick)
      progress(order)
    })
    :back_up(pick) => change(state => {
      edit order = state.order_to_edit(session)
      order.back_up(session.loom, pick)
      progress(order)
    })
  }
}

fn progress(order: Order) -> List<u8> { "OK {order.finished()} {order.quantity}\n".into_bytes() }
