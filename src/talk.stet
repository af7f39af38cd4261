// Handles one connection. A request that changes something gets its reply once that's on disk.
import error
import net
import server/auth_throttle
import server/config
import server/listener
import ./office
import ./protocol
import ./refusal { Refusal }

const max_line_size = 512

pub const options: listener.Options = listener.Options { shutdown_timeout: 4s }

pub data Tokens { office: config.Tokens }

type Caller = stranger | office

pub fn handle_connection(edit connection: listener.Connection, tokens: Tokens) {
  var caller = Caller.stranger
  loop {
    connection.mark_idle()  // A shutdown doesn't wait for a connection that is between requests.
    line = connection.read_line(max_line_size)
    reply = respond(edit connection, edit caller, tokens, line) catch e {
      match e {
        Refusal(reason) => {
          connection.send("ERR {reason.name}\n")

          // After a malformed line, there's no telling where the next request begins.
          if reason is :bad or caller is :stranger { return }
          continue
        }
        error.Error(failure) => {
          Log.line("can't save a change: {failure}")
          return connection.send("ERR down\n")
        }
        listener.EndReason(reason) => fail reason
      }
    }

    connection.send(reply)
  }
}

fn respond(
  edit connection: listener.Connection,
  edit caller: Caller,
  tokens: Tokens,
  line: [u8],
) -> Text {
  match caller {
    :stranger => sign_in(edit connection, edit caller, tokens, line)
    :office => office.respond(edit connection, line)
  }
}

fn sign_in(
  edit connection: listener.Connection,
  edit caller: Caller,
  tokens: Tokens,
  line: [u8],
) -> Text {
  match protocol.greeting(line) {
    :office(token) => {
      _ = owner_of(connection, token, tokens.office)
      caller = :office
      "OK\n"
    }
  }
}

fn owner_of(connection: listener.Connection, token: Str, tokens: config.Tokens) -> Text {
  match auth_throttle.verify_token_text(connection.socket, token, tokens) {
    :valid(owner) => owner
    :invalid => fail Refusal.denied
    :try_later => fail Refusal.busy
  }
}

// The listener calls this when a connection ends, unless handle_connection returned normally.
pub fn send_goodbye(socket: net.Conn, reason: listener.EndReason) {
  match reason {
    :full => _ = Net.write(socket, "ERR busy\n")
    :too_long => _ = Net.write(socket, "ERR bad\n")
    :draining | :idle | :stopped(_) | :closed | :aborted => {}
  }
}
