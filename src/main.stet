// rains --listen HOST:PORT
//
// Collects rain gauge counts, and decides drought relief from them. STAFF_TOKENS says who may sign
// in, and DATA names the folder for what's saved. README.md has the protocol.

import cli
import net
import system
import tasks
import server/config
import server/listener
import server/saved_state
import ./state { database }
import ./talk

data Options is cli.Cli {
  listen: net.Address,  // where staff connect
}

fn serve(address: net.Address, staff: config.Tokens) {
  has_listened = listener.serve(
    address.host,
    address.port,
    talk.options,
    port => Console.line("listening on {address.line_with_port(port)}"),
    connection => talk.handle_connection(edit connection, staff),
    talk.send_goodbye,
  )
  if not has_listened { tasks.quit(1) }
}

// The exit code is 2 for a bad setting, 3 if the data is in use, 4 if it's damaged, and 1 for any
// other failure.
fn main() {
  system.private_file_modes()  // The saved data includes the gauges' keys.
  options = cli.read<Options>("rains")
  staff = config.tokens_from_env("STAFF_TOKENS")
  with saved_state.Store = database.open() {
    database.upkeep().run(() => serve(options.listen, staff))
  }
}
