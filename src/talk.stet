// Handles one connection, whose first line says whether it's the office's or a loom's. A request
// that changes something gets its reply once that's on disk.
import error
import net
import server/listener
import ./budget
import ./loom_connection
import ./office
import ./protocol
import ./refusal { Refusal }
import ./tokens { Tokens }

pub const options: listener.Options = listener.Options {
  read_timeout: 60s,
  shutdown_timeout: 4s,
  // The listener shares out half of the memory.
  memory_per_connection: budget.memory_per_place / 2,
}

// A failure that gets this far is the connection's last reply.
pub fn handle_connection(edit connection: listener.Connection, tokens: Tokens) {
  greet_and_serve(edit connection, tokens) catch e {
    match e {
      Refusal(reason) => connection.send(reason.reply())
      error.Error(failure) => {
        Log.line("can't save a change: {failure}")
        connection.send("ERR down\n")
      }
      listener.EndReason(reason) => fail reason
    }
  }
}

fn greet_and_serve(edit connection: listener.Connection, tokens: Tokens) {
  match protocol.greeting(read_request(edit connection)) {
    :office(token) => {
      tokens.check_office(connection.socket, token)
      serve_office(edit connection)
    }
    :loom(token, order_name) => {
      name = tokens.loom_with(connection.socket, token)
      loom_connection.serve(edit connection, name, order_name)
    }
  }
}

fn serve_office(edit connection: listener.Connection) {
  connection.send("OK\n")
  loop {
    line = read_request(edit connection)
    reply = office.respond(edit connection, line) catch Refusal(reason) {
      // After a malformed line, there's no telling where the next request begins.
      if reason is :bad { fail reason }
      reason.reply()
    }

    connection.send(reply)
  }
}

fn read_request(edit connection: listener.Connection) -> List<u8> {
  connection.mark_idle()  // A shutdown doesn't wait for a connection that is between requests.
  connection.read_line(protocol.max_line_size)
}

// The listener calls this when a connection ends, unless handle_connection returned normally.
pub fn send_goodbye(socket: net.Conn, reason: listener.EndReason) {
  match reason {
    :full => _ = Net.write(socket, "ERR busy\n")
    :too_long => _ = Net.write(socket, "ERR bad\n")
    :draining | :idle | :stopped(_) | :closed | :aborted => {}
  }
}
