// Reads the settings that say who may sign in, and checks a client's token against them.
import json
import net
import settings
import server/auth_throttle
import server/config
import ./refusal { Refusal }
import ./units { Name }

const max_token_size = 399  // This leaves room on a loom's first line for an order's name.

pub type Tokens { office: config.Tokens, looms: config.Tokens }

pub fn Tokens.from_env() -> Tokens {
  office = read_tokens("OFFICE_TOKENS")
  looms = read_tokens("LOOM_TOKENS")
  if looms.overlaps(office) {
    fail config.exit_error(2, "a loom can't have an office token")
  }

  if looms.names().any(name => Name.of(name) is none) {
    fail config.exit_error(2, "a loom's name must be 1 to 64 of a-z, 0-9 and -")
  }

  Tokens { office, looms }
}

// A token is sent as one word of a line. The library only keeps each one's hash, so this looks at
// them first, and leaves it to report a setting that's malformed.
fn read_tokens(setting: Literal) -> config.Tokens {
  if settings.secret(setting) is some(list) {
    for (token, owner) in tokens_and_owners(list.expose()) {
      if token.size > max_token_size or token.chars.any(c => c.is_space()) {
        fail config.invalid(
          setting,
          "the token of {owner} has white space in it, or is over {max_token_size} bytes",
        )
      }
    }
  }

  config.tokens_from_env(setting)
}

// The library takes either name:token pairs, or a JSON object from each token to its name.
fn tokens_and_owners(list: Str) -> List<(Text, Text)> {
  if list.trim_start().starts_with("\{") {
    owners = json.try_decode<Map<Text, Text>>(list) else return []
    return owners.map((token, owner) => (token, owner))
  }

  list.split(',').filter_map(pair => {
    (owner, token) = pair.cut(':')
    (Text(try token), Text(owner))
  })
}

pub fn Tokens.check_office(self, socket: net.Conn, token: Str) {
  _ = owner_of(socket, token, @office)
}

// Returns the name of the loom whose token this is.
pub fn Tokens.loom_with(self, socket: net.Conn, token: Str) -> Name {
  Name.of(owner_of(socket, token, @looms)) else panic("checked at startup")
}

fn owner_of(socket: net.Conn, token: Str, tokens: config.Tokens) -> Text {
  match auth_throttle.verify_token_text(socket, token, tokens) {
    :valid(owner) => owner
    :invalid => fail Refusal.denied
    :try_later => fail Refusal.busy
  }
}
