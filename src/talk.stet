// Handles one connection: it reads each line, carries it out, and sends the reply.
import net
import server/listener
import ./protocol
import ./state { database }

const max_line_size = 4_096

// A planner may think for a long time between two commands.
pub const options: listener.Options = listener.Options {
  idle_timeout: 1h,
  request_read_timeout: 30s,
}

pub fn handle_connection(edit connection: listener.Connection) {
  loop {
    connection.mark_idle()  // A shutdown doesn't wait for a connection that is between requests.
    line = connection.read_line(max_line_size)

    // The client may be speaking another protocol, so its later lines mustn't run as commands.
    request = protocol.parse(line) catch reason { return connection.send("ERR {reason.reply()}\n") }
    match request else continue {
      :revision => connection.send("OK revision={database.state().latest.number}\n")
      :quit => return connection.send("OK\n")
    }
  }
}

pub fn send_goodbye(socket: net.Conn, reason: listener.EndReason) {
  match reason {
    :full => _ = Net.write(socket, "ERR full the server has no room\n")
    :too_long => _ = Net.write(socket, "ERR long a line may have {max_line_size} bytes\n")
    :draining | :idle | :stopped(_) | :closed | :aborted => {}
  }
}
