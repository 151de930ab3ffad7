// Handles one connection. A write gets its reply only once it's on disk.
import error
import net
import server/listener
import server/rules
import ./decision { Decision }
import ./protocol { Request }
import ./rejection { Rejection }
import ./state { database }

const max_line_size = 8_192

pub const options: listener.Options = listener.Options {
  request_read_timeout: 30s,
  shutdown_timeout: 4s,
  files_per_connection: 0,
}

pub fn handle_connection(edit connection: listener.Connection) {
  loop {
    connection.mark_idle()
    line = connection.read_line(max_line_size)
    reply = respond(protocol.parse(line)) catch e {
      match e {
        Rejection(rejection) if rejection.reason is :syntax =>
          return connection.send("{rejection.reply()}\n")
        Rejection(rejection) => rejection.reply()
        error.Error(failure) => {
          Log.line("can't serve a request: {failure}")
          effect = if failure.had_no_effect() {
            "nothing was saved"
          } else {
            "it may have been saved"
          }

          return connection.send("ERR down {effect}\n")
        }
      }
    }

    connection.send("{reply}\n")
  }
}

fn respond(request: Request) -> Text {
  match request {
    :decision(build, name, source) => {
      uploaded = Decision.parse(source)
      database.change(rules.no_caller(), (state, _) => state.add_decision(build, name, uploaded))
      "OK {uploaded.conditions.join(" ")}"
    }
  }
}

pub fn send_goodbye(socket: net.Conn, reason: listener.EndReason) {
  match reason {
    :full => _ = Net.write(socket, "ERR down the server is full\n")
    :too_long => _ = Net.write(socket, "ERR syntax a line has at most {max_line_size} bytes\n")
    :draining | :idle | :stopped(_) | :closed | :aborted => {}
  }
}
