// Handles one connection: it reads each command, and sends the reply.
import net
import tasks
import server/listener
import ./library { Library }
import ./protocol { Refusal }

pub const options: listener.Options = listener.Options {
  shutdown_timeout: 4s,
  limits: tasks.Limits { cpu: :per_slice(10s), memory: 32 << 20 },
}

pub fn handle_connection(edit connection: listener.Connection, library: Library) {
  loop {
    connection.mark_idle()  // A shutdown doesn't wait for a connection that is between requests.
    line = connection.read_line(protocol.max_line_size)

    // A bad line closes the connection, since the client may be speaking some other protocol.
    command =
      protocol.parse_command(line) else return connection.send(protocol.refusal_line(:bad_command))
    match command {
      :hello => connection.send(protocol.catalog(library))
    }
  }
}

pub fn send_goodbye(socket: net.Conn, reason: listener.EndReason) {
  refusal: Refusal = match reason {
    :full => :full
    :too_long => :too_long
    :draining | :idle | :stopped(_) | :closed | :aborted => return
  }

  _ = Net.write(socket, protocol.refusal_line(refusal))
}
