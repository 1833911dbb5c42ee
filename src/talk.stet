// Handles one connection from staff: it signs them in, and then answers each line.
import error
import net
import server/auth_throttle
import server/config
import server/listener
import ./commands
import ./protocol
import ./rejection { Rejection }

const max_line_size = 4_096

pub const options: listener.Options = listener.Options {
  idle_timeout: 5m,
  request_read_timeout: 30s,
  shutdown_timeout: 4s,
}

pub fn handle_connection(edit connection: listener.Connection, staff: config.Tokens) {
  claim before commands.run(_, _) {
    auth_throttle.verify_token_text(tokens: staff) returned :valid(_)
  }

  user = sign_in(edit connection, staff) else return
  loop {
    connection.mark_idle()  // A shutdown doesn't wait for a connection that is between requests.
    line = connection.read_line(max_line_size)
    reply = commands.run(protocol.parse(line), user) catch e {
      match e {
        // The client may be speaking another protocol, so its later lines mustn't run as commands.
        Rejection(:unknown) => return connection.send("ERR unknown\n")
        Rejection(reason) => "ERR {reason.name}"
        error.Error(failure) => {
          Log.line("can't reach the saved data for {user}: {failure}")
          "ERR down"
        }
      }
    }

    connection.send("{reply}\n")
  }
}

// Reads and answers the first line. Returns who the client is, or none if it was refused.
fn sign_in(edit connection: listener.Connection, staff: config.Tokens) -> Text? {
  connection.mark_idle()
  line = connection.read_line(max_line_size).utf8_lossy()
  outcome = match line.strip_prefix("AUTH ") {
    some(token) => auth_throttle.verify_token_text(connection.socket, token, staff)
    none => :invalid
  }

  match outcome {
    :valid(user) => {
      connection.send("OK\n")
      return user
    }
    :invalid => connection.send("ERR denied\n")
    :try_later => connection.send("ERR busy\n")
  }

  none
}

pub fn send_goodbye(socket: net.Conn, reason: listener.EndReason) {
  match reason {
    :full => _ = Net.write(socket, "ERR busy\n")
    :too_long => _ = Net.write(socket, "ERR bad\n")
    :draining | :idle | :stopped(_) | :closed | :aborted => {}
  }
}
