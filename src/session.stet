// Who is at the other end of a connection, and what they may do.
import net
import server/auth_throttle
import server/config
import ./commands
import ./feed { Feed }
import ./rejection { Rejection }
import ./replies
import ./requests { Credentials, Request }
import ./roster { Pass }
import ./state { database }

pub type Session = stranger | staff | student(Feed)

// Returns the reply.
pub fn Session.respond(
  edit self,
  request: Request,
  socket: net.Conn,
  staff_tokens: config.Tokens,
) -> Text {
  match request {
    :ping => replies.ok
    :sign_in(credentials) => {
      if self is not :stranger { fail Rejection.signed_in }
      self = sign_in(credentials, socket, staff_tokens)
      replies.ok
    }
    :for_staff(command) => {
      if self is not :staff { fail Rejection.staff_only }
      commands.run_for_staff(command)
    }
    :for_student(command) => {
      :student(feed) = self else fail Rejection.students_only
      commands.run_for_student(feed.pass, command)
    }
  }
}

fn sign_in(credentials: Credentials, socket: net.Conn, staff_tokens: config.Tokens) -> Session {
  match credentials {
    :staff(token) => match auth_throttle.verify_token_text(socket, token, staff_tokens) {
      :valid(_) => :staff
      :invalid => fail Rejection.bad_token
      :try_later => fail Rejection.throttled
    }
    :student(name, token) => {
      // A student's token is always 16 random bytes, so guesses needn't be slowed.
      pass = Pass(name, token)
      _ = database.state().roster.admit(pass)
      :student(Feed(pass))
    }
  }
}
