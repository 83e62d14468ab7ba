// Handles one connection: it reads each line, carries out its request, and sends the reply.
import error
import net
import server/listener
import server/rules
import ./protocol
import ./rejection { Rejection }
import ./state { database }

const max_line_size = 64 << 10

pub const options: listener.Options = listener.Options {
  idle_timeout: 5m,
  request_read_timeout: 2m,
  shutdown_timeout: 4s,
  files_per_connection: 0,
}

pub fn handle_connection(edit connection: listener.Connection) {
  loop {
    connection.mark_idle()  // A shutdown doesn't wait for a connection that is between requests.
    line = connection.read_line(max_line_size)
    reply = respond(line) catch e {
      match e {
        Rejection(reason) => {
          // The client may be speaking another protocol, so its later lines mustn't run.
          if reason is :unknown_command { return connection.send("ERR {reason.name}\n") }
          "ERR {reason.name}"
        }
        error.Error(failure) => {
          Log.line("can't save a change: {failure}")
          if failure.had_no_effect() { "ERR not_saved" } else { "ERR maybe_saved" }
        }
      }
    }

    connection.send("{reply}\n")
  }
}

fn respond(line: [u8]) -> Text {
  match protocol.parse(line) {
    :begin(id, declaration) => {
      database.change(rules.no_caller(), (state, _) => state.begin(id, declaration))
      "OK {declaration.piece_count()}"
    }
  }
}

pub fn send_goodbye(socket: net.Conn, reason: listener.EndReason) {
  match reason {
    :full => _ = Net.write(socket, "ERR busy\n")
    :too_long => _ = Net.write(socket, "ERR too_long\n")
    :draining | :idle | :stopped(_) | :closed | :aborted => {}
  }
}
