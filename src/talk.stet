// Handles one connection. A request that changes something gets its reply once that's on disk.
import error
import net
import tasks
import server/listener
import ./budget
import ./loom
import ./office
import ./protocol
import ./refusal { Refusal }
import ./sign_ins { SignIn }
import ./tokens { Tokens }

const max_line_size = 512

// A loom says nothing while it weaves, and one small block can hold a long stretch.
const loom_idle_timeout = 1h
const last_write_timeout = 100ms  // For a connection that has been replaced.

pub const options: listener.Options = listener.Options {
  read_timeout: 60s,
  shutdown_timeout: 4s,
  // The listener shares out half of the memory.
  memory_per_connection: budget.memory_per_place / 2,
}

type Caller = stranger | office | loom(SignIn)

pub fn handle_connection(edit connection: listener.Connection, tokens: Tokens) {
  var caller = Caller.stranger
  loop {
    connection.mark_idle()  // A shutdown doesn't wait for a connection that is between requests.
    reply = respond(edit connection, edit caller, tokens) catch e {
      match e {
        Refusal(reason) => {
          send(edit connection, caller, "ERR {reason.name}\n")

          // Left to the listener, the connection would keep its place for some seconds more.
          if reason is :replaced { return Net.close(connection.socket) }

          // After a malformed line, there's no telling where the next request begins.
          if reason is :bad or caller is :stranger { return }
          continue
        }
        error.Error(failure) => {
          Log.line("can't save a change: {failure}")
          return connection.send("ERR down\n")
        }
        listener.EndReason(reason) => fail reason
      }
    }

    send(edit connection, caller, reply)
  }
}

// A loom that doesn't read its reply isn't waited for once it has signed in again.
fn send(edit connection: listener.Connection, caller: Caller, reply: [u8]) {
  :loom(signed_in) = caller else return connection.send(reply)
  tasks.cancel_when(
    () => {
      connection.send(reply)
      connection.flush()
    },
    () => {
      if signed_in.replaced.wait_until(() => signed_in.is_replaced()) {
        _ = tasks.sleep(last_write_timeout)
      }
    },
  )
}

// Reads a request, and returns the reply.
fn respond(edit connection: listener.Connection, edit caller: Caller, tokens: Tokens) -> List<u8> {
  line = read_request(edit connection, caller)
  match caller {
    :stranger => sign_in(edit connection, edit caller, tokens, line).into_bytes()
    :office => office.respond(edit connection, line).into_bytes()
    :loom(signed_in) => loom.respond(signed_in.session, line)
  }
}

fn read_request(edit connection: listener.Connection, caller: Caller) -> List<u8> {
  :loom(signed_in) = caller else return connection.read_line(max_line_size)
  connection.read_line_or(max_line_size, signed_in.replaced, () => signed_in.is_replaced())
    else fail Refusal.replaced
}

fn sign_in(
  edit connection: listener.Connection,
  edit caller: Caller,
  tokens: Tokens,
  line: [u8],
) -> Text {
  match protocol.greeting(line) {
    :office(token) => {
      tokens.check_office(connection.socket, token)
      caller = :office
      "OK\n"
    }
    :loom(token, order) => {
      name = tokens.loom_with(connection.socket, token)
      (session, reply) = loom.sign_in(name, order)
      caller = :loom(SignIn(session))
      connection.idle_timeout = loom_idle_timeout
      reply
    }
  }
}

// The listener calls this when a connection ends, unless handle_connection returned normally.
pub fn send_goodbye(socket: net.Conn, reason: listener.EndReason) {
  match reason {
    :full => _ = Net.write(socket, "ERR busy\n")
    :too_long => _ = Net.write(socket, "ERR bad\n")
    :draining | :idle | :stopped(_) | :closed | :aborted => {}
  }
}
