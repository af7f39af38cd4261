// Handles one connection. A request that changes something gets its reply once that's on disk.
import error
import json
import net
import settings
import tasks
import server/auth_throttle
import server/config
import server/listener
import ./budget
import ./loom
import ./office
import ./protocol
import ./refusal { Refusal }
import ./sign_ins { SignIn }
import ./units { Name }

const max_line_size = 512
const max_token_size = 399  // This leaves room on a loom's first line for an order's name.

// A loom says nothing while it weaves, and one small block can hold a long stretch.
const loom_idle_timeout = 1h
const last_write_timeout = 100ms  // For a connection that has been replaced.

pub const options: listener.Options = listener.Options {
  read_timeout: 60s,
  shutdown_timeout: 4s,
  // The listener shares out half of the memory.
  memory_per_connection: budget.memory_per_place / 2,
}

pub type Tokens { office: config.Tokens, looms: config.Tokens }

pub fn Tokens.from_env() -> Tokens {
  office = read_tokens("OFFICE_TOKENS")
  looms = read_tokens("LOOM_TOKENS")
  if looms.overlaps(office) {
    fail config.exit_error(2, "a loom can't have an office token")
  }

  if looms.names().any(name => Name.of(name) is none) {
    fail config.exit_error(2, "a loom's name must be 1 to 64 of a-z, 0-9 and -")
  }

  Tokens { office, looms }
}

// A token is sent as one word of a line. The library only keeps each one's hash, so this looks at
// them first, and leaves it to report a setting that's malformed.
fn read_tokens(setting: Literal) -> config.Tokens {
  if settings.secret(setting) is some(list) {
    for (token, owner) in tokens_and_owners(list.expose()) {
      if token.size > max_token_size or token.chars.any(c => c.is_space()) {
        fail config.invalid(
          setting,
          "the token of {owner} has white space in it, or is over {max_token_size} bytes",
        )
      }
    }
  }

  config.tokens_from_env(setting)
}

// The library takes either name:token pairs, or a JSON object from each token to its name.
fn tokens_and_owners(list: Str) -> List<(Text, Text)> {
  if list.trim_start().starts_with("\{") {
    owners = json.try_decode<Map<Text, Text>>(list) else return []
    return owners.map((token, owner) => (token, owner))
  }

  list.split(',').filter_map(pair => {
    (owner, token) = pair.cut(':')
    (Text(try token), Text(owner))
  })
}

type Caller = stranger | office | loom(SignIn)

pub fn handle_connection(edit connection: listener.Connection, tokens: Tokens) {
  var caller = Caller.stranger
  loop {
    connection.mark_idle()  // A shutdown doesn't wait for a connection that is between requests.
    reply = respond(edit connection, edit caller, tokens) catch e {
      match e {
        Refusal(reason) => {
          send(edit connection, caller, "ERR {reason.name}\n")

          // Left to the listener, the connection would keep its place for some seconds more.
          if reason is :replaced { return Net.close(connection.socket) }

          // After a malformed line, there's no telling where the next request begins.
          if reason is :bad or caller is :stranger { return }
          continue
        }
        error.Error(failure) => {
          Log.line("can't save a change: {failure}")
          return connection.send("ERR down\n")
        }
        listener.EndReason(reason) => fail reason
      }
    }

    send(edit connection, caller, reply)
  }
}

// A loom that doesn't read its reply isn't waited for once it has signed in again.
fn send(edit connection: listener.Connection, caller: Caller, reply: [u8]) {
  :loom(signed_in) = caller else return connection.send(reply)
  tasks.cancel_when(
    () => {
      connection.send(reply)
      connection.flush()
    },
    () => {
      if signed_in.replaced.wait_until(() => signed_in.is_replaced()) {
        _ = tasks.sleep(last_write_timeout)
      }
    },
  )
}

// Reads a request, and returns the reply.
fn respond(edit connection: listener.Connection, edit caller: Caller, tokens: Tokens) -> List<u8> {
  line = read_request(edit connection, caller)
  match caller {
    :stranger => sign_in(edit connection, edit caller, tokens, line).into_bytes()
    :office => office.respond(edit connection, line).into_bytes()
    :loom(signed_in) => loom.respond(signed_in.session, line)
  }
}

fn read_request(edit connection: listener.Connection, caller: Caller) -> List<u8> {
  :loom(signed_in) = caller else return connection.read_line(max_line_size)
  connection.read_line_or(max_line_size, signed_in.replaced, () => signed_in.is_replaced())
    else fail Refusal.replaced
}

fn sign_in(
  edit connection: listener.Connection,
  edit caller: Caller,
  tokens: Tokens,
  line: [u8],
) -> Text {
  match protocol.greeting(line) {
    :office(token) => {
      _ = owner_of(connection, token, tokens.office)
      caller = :office
      "OK\n"
    }
    :loom(token, order) => {
      name = Name.of(owner_of(connection, token, tokens.looms)) else panic("checked at startup")
      (session, reply) = loom.sign_in(name, order)
      caller = :loom(SignIn(session))
      connection.idle_timeout = loom_idle_timeout
      reply
    }
  }
}

fn owner_of(connection: listener.Connection, token: Str, tokens: config.Tokens) -> Text {
  match auth_throttle.verify_token_text(connection.socket, token, tokens) {
    :valid(owner) => owner
    :invalid => fail Refusal.denied
    :try_later => fail Refusal.busy
  }
}

// The listener calls this when a connection ends, unless handle_connection returned normally.
pub fn send_goodbye(socket: net.Conn, reason: listener.EndReason) {
  match reason {
    :full => _ = Net.write(socket, "ERR busy\n")
    :too_long => _ = Net.write(socket, "ERR bad\n")
    :draining | :idle | :stopped(_) | :closed | :aborted => {}
  }
}
