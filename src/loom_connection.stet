// Serves a loom's connection, until it ends or the loom signs in on another and so replaces it.
// It's the store that shuts an older Session out. This is so that its connection doesn't wait to
// find out.
import tasks
import server/listener
import ./loom
import ./protocol
import ./refusal { Refusal }
import ./state { Session }
import ./units { Name }

// A loom says nothing while it weaves, and one small block can hold a long stretch.
const idle_timeout = 1h
const last_write_timeout = 100ms  // For a connection that has been replaced.

// This fails with a Refusal only if the sign-in is refused.
pub fn serve(edit connection: listener.Connection, name: Name, order_name: Name) {
  (session, welcome) = loom.begin_session(name, order_name)
  watch = Watch(session)
  connection.idle_timeout = idle_timeout
  watch.send(edit connection, welcome)
  loop {
    connection.mark_idle()
    reply = loom.respond(session, watch.read_request(edit connection)) catch Refusal(reason) {
      watch.send(edit connection, reason.reply())

      // Left to the listener, the connection would keep its place for some seconds more.
      if reason is :replaced { return Net.close(connection.socket) }
      if reason is :bad { return }
      continue
    }

    watch.send(edit connection, reply)
  }
}

// ## Being replaced

// Watches for a newer session of the same loom, which cuts this one's reads and writes short.
data Watch { session: Session, replaced: tasks.Notify }

// This also tells the loom's older connection that it has been replaced.
fn Watch.new(session: Session) -> Watch {
  watch = Watch { session, replaced: tasks.Notify.new() }
  Watches.enter(watch)
  watch
}

fn Watch.is_replaced(self) -> Bool { Watches.has_newer(@session) }

fn Watch.read_request(self, edit connection: listener.Connection) -> List<u8> {
  connection.read_line_or(protocol.max_line_size, @replaced, () => @is_replaced())
    else fail Refusal.replaced
}

// A loom that doesn't read its reply isn't waited for once it has signed in again.
fn Watch.send(self, edit connection: listener.Connection, reply: [u8]) {
  tasks.cancel_when(
    () => {
      connection.send(reply)
      connection.flush()
    },
    () => {
      if @replaced.wait_until(() => @is_replaced()) { _ = tasks.sleep(last_write_timeout) }
    },
  )
}

pub shared port Watches = Register

pub port type Register { newest: Map<Name, Watch> = Map() }  // By loom.

pub fn Register.new() -> Register { Register {} }

// Sessions that were saved together may get here in either order.
internal fn Register.enter(edit self, watch: Watch) {
  if @has_newer(watch.session) { return }
  if @newest.get(watch.session.loom) is some(older) { older.replaced.wake_all() }
  @newest[watch.session.loom] = watch
}

internal fn Register.has_newer(self, session: Session) -> Bool {
  @newest.get(session.loom) is some(newest) and newest.session.number > session.number
}
