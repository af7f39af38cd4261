// loom-feed --listen HOST:PORT [--data DIR]
//
// Feeds weaving patterns to towel looms, and counts their towels. README.md has the protocol.
// OFFICE_TOKENS and LOOM_TOKENS list who may sign in, as in `ann:TOKEN,bo:TOKEN`.
import cli
import net
import system
import tasks
import server/listener
import server/saved_state
import ./ledger
import ./loom_connection
import ./state { database }
import ./talk
import ./tokens { Tokens }

data Options is cli.Cli {
  listen: net.Address,  // where the looms and the office connect
  data: cli.File?,      // the folder that holds the designs and orders (data by default)
}

// The exit code is 2 for a bad setting, 3 if the data is in use, 4 if it's damaged, and 1 for any
// other failure.
fn main() {
  system.private_file_modes()  // so that this machine's other users can't read the designs
  options = cli.read<Options>("loom-feed")
  tokens = Tokens.from_env()
  folder: Path = options.data?.path() else "data"
  with saved_state.Store = database.open_in(folder, saved_state.Options {}),
      ledger.Uploads = ledger.Ledger.new(),
      loom_connection.Watches = loom_connection.Register.new() {
    database.upkeep().run(() => listen(options.listen, tokens))
  }
}

fn listen(address: net.Address, tokens: Tokens) {
  has_listened = listener.serve(
    address.host,
    address.port,
    talk.options,
    port => Console.line("listening on {address.line_with_port(port)}"),
    connection => talk.handle_connection(edit connection, tokens),
    talk.send_goodbye,
  )
  if not has_listened { tasks.quit(1) }
}
