// Handles one connection. A write gets its reply only once it's on disk.
import error
import net
import server/listener
import server/rules
import ./rejection { Rejection }
import ./requests
import ./state { database }

const max_line_size = 8_192

pub const options: listener.Options = listener.Options {
  request_read_timeout: 30s,
  shutdown_timeout: 4s,
  files_per_connection: 0,
}

pub fn handle_connection(edit connection: listener.Connection) {
  loop {
    connection.mark_idle()  // A shutdown doesn't wait for a connection that is between requests.
    line = connection.read_line(max_line_size)
    reply = respond(line) catch e {
      match e {
        Rejection(reason) => {
          connection.send("ERR {reason.name} {reason.explanation}\n")

          // The client may be speaking another protocol, so its later lines mustn't be run.
          if reason is :unknown { return }
        }
        error.Error(failure) => {
          Log.line("can't save a change: {failure}")
          connection.send(
            if failure.had_no_effect() {
              "ERR unavailable nothing was saved, so try again later\n"
            } else {
              "ERR unsure that may or may not have been saved\n"
            }
          )
        }
      }

      continue
    }

    connection.send(reply)
  }
}

fn respond(line: [u8]) -> Text {
  match requests.parse(line) {
    :publish(remnant) => {
      id = database.change(rules.no_caller(), (state, _) => state.stock.publish(remnant))
      "OK {id}\n"
    }
  }
}

pub fn send_goodbye(socket: net.Conn, reason: listener.EndReason) {
  match reason {
    :full => _ = Net.write(socket, "BYE full\n")
    :idle => _ = Net.write(socket, "BYE idle\n")
    :draining => _ = Net.write(socket, "BYE stopping\n")
    :too_long => _ = Net.write(socket, "BYE too_long\n")
    :stopped(_) | :closed | :aborted => {}
  }
}
