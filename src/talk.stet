// Handles one connection: it reads each line, and sends the reply.
import error
import net
import tasks
import server/auth_throttle
import server/config
import server/listener
import ./commands
import ./delivery
import ./rejection { Rejection }
import ./replies
import ./requests
import ./seats { Seat }
import ./session { Session }

const max_line_size = 8_192

pub const options: listener.Options = listener.Options {
  request_read_timeout: 30s,
  shutdown_timeout: 4s,
  evict_when_full: :any_idle,  // until the client signs in
  files_per_connection: 0,
  memory_per_connection: 1 << 20,  // A search for the largest project holds most of this.
}

// A connection that's stuck sending to a client who doesn't read can't notice that its token was
// replaced. So all of its waits are canceled when `seats.cut_off_old_tokens` wakes `cut_off`.
pub fn handle_connection(
  edit connection: listener.Connection,
  staff_tokens: config.Tokens,
  hold_term: Duration,
) {
  cut_off = tasks.Notify.new()
  tasks.cancel_on_wake(cut_off, () => converse(edit connection, cut_off, staff_tokens, hold_term))
}

// Answers each line in turn, until the connection has to end.
fn converse(
  edit connection: listener.Connection,
  cut_off: tasks.Notify,
  staff_tokens: config.Tokens,
  hold_term: Duration,
) {
  // Nobody acts as staff until this connection has given a staff token.
  claim before commands.run_for_staff(_, _) { auth_throttle.verify_token_text returned :valid(_) }

  // After its first line, a client is served only in one of its party's seats.
  claim before read_request(_, client) {
    read_request never returned _ or last seats.assign(_, client.party(), _, _) returned _
  }

  capacity = options.effective_max_connections()
  var session = Session.stranger, seat: Seat? = none
  loop {
    line = read_request(edit connection, edit session) catch Rejection(reason) {
      return connection.send(replies.goodbye(reason))
    }

    reply = answer(edit session, line, connection.socket, staff_tokens, hold_term) catch reason {
      return connection.send(replies.rejected(reason))
    }

    seats.assign(edit seat, session.party(), capacity, cut_off) catch reason {
      return connection.send(replies.rejected(reason))
    }

    connection.send(reply)
    if session is not :stranger { allow_silence(edit connection) }
  }
}

fn read_request(edit connection: listener.Connection, edit session: Session) -> List<u8> {
  if edit session is :student(feed) {
    return delivery.send_news_until_request(edit connection, edit feed, max_line_size)
  }

  connection.mark_idle()  // A shutdown doesn't wait for a connection that is between requests.
  connection.read_line(max_line_size)
}

// Returns the reply to a line, which may be a refusal. Fails if the refusal ends the connection.
fn answer(
  edit session: Session,
  line: [u8],
  socket: net.Conn,
  staff_tokens: config.Tokens,
  hold_term: Duration,
) -> Text {
  if line.trim().is_empty() { return "" }

  is_from_student = session is :student(_)
  session.respond(requests.parse(line, is_from_student), socket, staff_tokens, hold_term) catch e {
    match e {
      Rejection(reason) if reason.ends_connection() => fail reason
      Rejection(reason) => replies.rejected(reason)
      error.Error(failure) => report_failed_save(failure)
    }
  }
}

fn report_failed_save(failure: error.Error) -> Text {
  Log.line("can't save a change: {failure}")
  if failure.had_no_effect() { replies.not_saved } else { replies.maybe_saved }
}

// Whoever has signed in may stay silent all day. TCP keepalive drops a dead connection.
fn allow_silence(edit connection: listener.Connection) {
  connection.idle_timeout = forever
  connection.evict_when_full = :never
}

pub fn send_goodbye(socket: net.Conn, reason: listener.EndReason) {
  match reason {
    :full => _ = Net.write(socket, "BYE full\n")
    :idle => _ = Net.write(socket, "BYE idle\n")
    :draining => _ = Net.write(socket, "BYE stopping\n")
    :too_long => _ = Net.write(socket, "BYE too_long\n")
    :stopped(_) | :closed | :aborted => {}
  }
}
