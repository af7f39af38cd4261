// Carries out a loom's requests.
import ./protocol { LoomRequest }
import ./state { change, Progress, Session }
import ./turns
import ./units { Name }

// Returns the loom's new session, and the reply that tells it where it was.
pub fn begin_session(loom: Name, order_name: Name) -> (Session, Text) {
  turns.run(_ => change(state => {
    session = state.begin_session(loom, order_name)
    order = state.order(order_name)
    cloth = order.cloth(loom)
    (session, "OK {cloth.woven} {cloth.fed} {state.design_of(order).width}\n")
  }))
}

// Returns the reply.
pub fn respond(session: Session, line: [u8]) -> List<u8> {
  turns.run(_ => carry_out(session, protocol.loom_request(line)))
}

// The reply is built in the request's turn too, since there may be no memory to copy a block.
fn carry_out(session: Session, request: LoomRequest) -> List<u8> {
  match request {
    :feed(pick, free_memory) => {
      (place, block) = change(state => state.feed(session, pick, free_memory))
      position = "{place.index} {place.row} {place.towel.revision}"
      concat(["OK {block.bytes.size} {block.rows} {position}\n", block.bytes])
    }
    :woven(pick) => describe(change(state => state.report(session, pick)))
    :back_up(pick) => describe(change(state => state.back_up(session, pick)))
  }
}

fn describe(progress: Progress) -> List<u8> {
  "OK {progress.counted} {progress.quantity}\n".into_bytes()
}
