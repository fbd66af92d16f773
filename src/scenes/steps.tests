// The steps that scenes share. A connection goes by a name, and is opened when it's first used.
import time
import server/scenarios { checkpoint, close, kill, power_loss, start, wait, write_bytes }

pub const staff_token = "a-token-for-the-staff-in-tests"

// ## Requests

// Sends a request on the named connection, which stays open, and returns the lines that arrive.
pub fn send(connection: Str, request: Str) -> Text {
  write_bytes(connection, "{request}\n", 10s).bytes().utf8_lossy().trim_end()
}

pub fn receive(connection: Str) -> Text {
  write_bytes(connection, "", 10s).bytes().utf8_lossy().trim_end()
}

// Returns the code of an ERR that came with no other line.
pub fn refusal(connection: Str, request: Str) -> Text {
  reply = send(connection, request)
  expect reply.starts_with("ERR ") and not reply.has('\n')
  reply.words().list()[1]
}

// ## Signing in

pub fn sign_in_staff(connection: Str) { expect send(connection, "STAFF {staff_token}") == "OK" }

// Returns the token in a reply to ENROLL or REISSUE.
pub fn token_in(reply: Str) -> Text { reply.strip_prefix("OK ") else panic("there's no token") }

// Enrolls a student, signs in on a connection with their name, and returns the line that does so.
pub fn enroll(name: Str) -> Text {
  sign_in = "STUDENT {name} {token_in(send("staff", "ENROLL {name}"))}"
  expect send(name, sign_in) == "OK"
  sign_in
}

// Signs in on a new connection, and returns the news that's waiting.
pub fn news_at_sign_in(connection: Str, sign_in: Str) -> Text {
  heard = send(connection, sign_in)
  news = heard.strip_prefix("OK") else panic("the student wasn't signed in")
  news.trim_start()
}

// Replaces a student's token, and returns the line that signs them in with the new one.
pub fn reissue(name: Str) -> Text { "STUDENT {name} {token_in(send("staff", "REISSUE {name}"))}" }

// Closes a connection, and gives the server time to notice.
pub fn hang_up(connection: Str) {
  close(connection)
  wait(1s)
}

// ## Restarts

pub type Crash = kill | power_loss

// Starts the server again, and signs staff in on the connection "till".
pub fn restart() {
  start([])
  sign_in_staff("till")
}

pub fn restart_after(crash: Crash) {
  match crash {
    :kill => kill()
    :power_loss => power_loss()
  }

  restart()
}

// ## Clients who fall behind

// Gives a student 20 projects that fit nothing, and whose listing is more than the network holds.
pub fn subscribe_long_listing(student: Str) {
  pieces = " {"p".repeat(40)}:999x999:free".repeat(100)
  for number in 1..=20 {
    expect send(student, "SUBSCRIBE tent-{number}{pieces}") == "OK"
  }
}

// Leaves a connection waiting to send a long listing, so that it looks for no news until it's read.
pub fn stall(connection: Str) { _ = write_bytes(connection, "PROJECTS\n", 0s) }

// ## Times

pub fn server_time() -> Moment { Moment.from_ms(checkpoint().at) }

// Returns the first TIME in these lines.
pub fn time_in(lines: Str) -> Text {
  word = lines.words().first_where(word => word.ends_with("Z")) else panic("there's no TIME")
  expect word.size == "2027-01-10T14:00:00Z".size
  word
}

pub fn moment_of(word: Str) -> Moment { time.parse(word) else panic("that isn't a TIME") }

// Whether this TIME is that of a hold which began between `since` and now.
pub fn is_term_after(word: Str, term: Duration, since: Moment) -> Bool {
  since + term <= moment_of(word) < server_time() + term + 1s
}
