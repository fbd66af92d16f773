// Notices when a client hangs up during work that neither reads nor writes.
import tasks
import server/listener { Connection }

const check_interval = 2s
const never_woken = tasks.Notify.new()

pub type Presence { checked_at: MonotonicTime, has_stopped_sending: Bool = false }

pub fn Presence.new() -> Presence { Presence { checked_at: Clock.monotonic() } }

// Call this between steps of the work. It fails within a few checks of the client's leaving.
pub fn Presence.confirm(edit self, edit connection: Connection) {
  if Clock.monotonic() - @checked_at < check_interval { return }
  @checked_at = Clock.monotonic()
  if connection.wait_for(never_woken, 0s, () => false) is :peer_closed {
    @has_stopped_sending = true
  }

  // A client such as netcat may stop sending and go on reading. Only a write can tell.
  if @has_stopped_sending {
    connection.send("\n")
    connection.flush()
  }
}
