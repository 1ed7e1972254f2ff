// Handles a supervisor's connection: it reads each line, parses it, and sends the reply.
import logging
import net
import server/listener
import server/state_machine
import ./state { Engine }

const max_line_size = 1_024

pub const options: listener.Options = listener.Options {
  idle_timeout: 10m,
  request_read_timeout: 30s,
  shutdown_timeout: 4s,
  files_per_connection: 0,
}

type Request = monitors

fn parse_request(line: [u8]) -> Request? {
  match (try line.utf8()).words().list() {
    ["MONITORS"] => :monitors
    else => none
  }
}

pub fn handle_connection(edit connection: listener.Connection) {
  loop {
    connection.mark_idle()  // A shutdown doesn't wait for a connection that is between requests.
    line = connection.read_line(max_line_size)

    // A bad line closes the connection, since the client may be speaking some other protocol.
    request = parse_request(line) else return connection.send("ERR bad_request\n")
    reply = respond(request) catch e {
      logging.error("can't answer a supervisor", [("error", "{e}")])
      "ERR unavailable\n"
    }

    connection.send(reply)
  }
}

fn respond(request: Request) -> Text {
  match request {
    :monitors => listing(state_machine.look_up(Engine, :monitors))
  }
}

fn listing(lines: [Text]) -> Text { "OK {lines.size}\n" + lines.map(line => "{line}\n").join("") }

pub fn send_goodbye(socket: net.Conn, reason: listener.EndReason) {
  match reason {
    :full => _ = Net.write(socket, "ERR unavailable\n")
    :too_long => _ = Net.write(socket, "ERR bad_request\n")
    :draining | :idle | :stopped(_) | :closed | :aborted => {}
  }
}
