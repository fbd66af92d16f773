// Who is at the other end of a connection, and what they may do.
import net
import server/auth_throttle
import server/config
import ./commands
import ./feed { Feed }
import ./rejection { Rejection }
import ./replies
import ./requests { Credentials, Request, StudentCommand }
import ./roster { Pass }
import ./seats { Party }
import ./state { database }

pub type Session = stranger | staff | student(Feed)

pub fn Session.party(self) -> Party {
  match self {
    :stranger => :strangers
    :staff => :staff
    :student(feed) => :student(feed.pass)
  }
}

// Returns the reply.
pub fn Session.respond(
  edit self,
  request: Request,
  socket: net.Conn,
  staff_tokens: config.Tokens,
  hold_term: Duration,
) -> Text {
  // A command is run as it was given, and only for the client whom it's meant for.
  claim before commands.run_for_staff(command, _) {
    old self is :staff and request == :for_staff(command)
  }

  claim before commands.run_for_student(pass, command, _) {
    old self is :student(feed) and identical(pass, feed.pass) and request == :for_student(command)
  }

  // The reply to a command is that command's own.
  claim if succeeds and request is :for_staff(_) {
    any commands.run_for_staff(_, _) returned reply { result == reply }
  }

  claim if succeeds and request is :for_student(_) {
    any commands.run_for_student(_, _, _) returned reply { result == reply }
  }

  match request {
    :ping => replies.ok
    :sign_in(credentials) => {
      if self is not :stranger { fail Rejection.signed_in }
      self = sign_in(credentials, socket, staff_tokens)
      replies.ok
    }
    :for_staff(command) => {
      if self is not :staff { fail Rejection.staff_only }
      commands.run_for_staff(command, hold_term)
    }
    :for_student(command) => {
      :student(feed) = edit self else fail Rejection.students_only
      respond_to_student(edit feed, command, hold_term)
    }
  }
}

fn respond_to_student(edit feed: Feed, command: StudentCommand, hold_term: Duration) -> Text {
  reply = commands.run_for_student(feed.pass, command, hold_term)

  // These replies tell of a place in line, so this connection has to tell of the sale that ends it.
  match command {
    :hold(id) => feed.mark_told_of(id)
    :list_holds => feed.mark_places_told_of(database.state())
    else => {}
  }

  reply
}

fn sign_in(credentials: Credentials, socket: net.Conn, staff_tokens: config.Tokens) -> Session {
  claim if succeeds and result is :staff {
    credentials is :staff(token) and auth_throttle.verify_token_text(_, token, _) returned :valid(_)
  }

  claim if succeeds and result is :student(feed) {
    credentials is :student(name, token) and identical(feed.pass, Pass(name, token))
  }

  match credentials {
    :staff(token) => match auth_throttle.verify_token_text(socket, token, staff_tokens) {
      :valid(_) => :staff
      :invalid => fail Rejection.bad_token
      :try_later => fail Rejection.throttled
    }
    :student(name, token) => {
      // A student's token is always 16 random bytes, so guesses needn't be slowed.
      :student(Feed(Pass(name, token), database.state()))
    }
  }
}
