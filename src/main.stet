// rains --listen HOST:PORT --gauges HOST:PORT
//
// Collects rain gauge counts, and decides drought relief from them. STAFF_TOKENS says who may sign
// in, and DATA names the folder for what's saved. README.md has the protocol.

import cli
import net
import system
import tasks
import server/config
import server/listener
import server/saved_state
import server/saved_state_disk
import ./collector
import ./commands
import ./gauge_keys { Gauge }
import ./log_filter { WithoutFailedWrites }
import ./state { database, State }
import ./talk

// **Keys.** A key is only looked at to check a signature, or a gauge that's added again.
claim never uses Gauge.has_key except [State.add_gauge]
claim never uses Gauge.has_signed except [collector.check_signature]

// **Access.** Readings only come in by `collector.answer`, which checks their signatures, and all
// else is behind `talk.handle_connection`, which signs staff in. Each has a claim that it does.
claim never uses State.add_reading except [collector.save]
claim never uses collector.save except [collector.answer]
claim never uses commands.run except [talk.handle_connection]
claim never uses state.change except [collector.save, commands.run]
claim never uses saved_state.Database.state except [collector.answer, commands.run]

// **Damage.** No write can skip the function that outlives a read of damaged data.
claim never uses saved_state.Database.change except [state.change]

data Options is cli.Cli {
  listen: net.Address,  // where staff connect, by TCP
  gauges: net.Address,  // where gauges send their readings, by UDP
}

fn serve(options: Options, staff: config.Tokens) {
  socket = net.listen_udp(options.gauges.host, options.gauges.port)
  address = options.listen
  has_listened = listener.serve(
    address.host,
    address.port,
    talk.options,
    port => Console.line("listening on {address.line_with_port(port)}"),
    connection => talk.handle_connection(edit connection, staff),
    talk.send_goodbye,
    background: () => collector.serve(socket),
  )
  if not has_listened { tasks.quit(1) }
}

// The exit code is 2 for a bad setting, 3 if the data is in use, 4 if it's damaged, and 1 for any
// other failure.
fn main() {
  system.private_file_modes()  // The saved data includes the gauges' keys.
  options = cli.read<Options>("rains")
  staff = config.tokens_from_env("STAFF_TOKENS")
  with Log = WithoutFailedWrites {}, saved_state.Store = saved_state_disk.open(database) {
    database.upkeep().run(() => serve(options, staff))
  }
}
