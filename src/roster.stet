// The students whom staff have enrolled. Only the hash of a token is saved.
import codec
import sha256
import server/store
import ./name { Name }
import ./rejection { Rejection }

data Enrollment { token_hash: [u8; 32] }

pub type Roster { students: store.Table<Name, Enrollment> = store.Table() }

pub Roster is store.Tables

pub fn Roster.new() -> Roster { Roster {} }

pub fn new_token() -> Text { codec.hex(Random.bytes(16)) }

pub fn Roster.enroll(edit self, name: Name, token: Str) {
  if @students.has(name) { fail Rejection.exists }
  @students.insert(name, Enrollment { token_hash: sha256.sha256(token) })
}

pub fn Roster.reissue(edit self, name: Name, token: Str) {
  edit enrollment = @students.get_to_edit(name) else fail Rejection.no_student
  enrollment.token_hash = sha256.sha256(token)
}

// What a student signed in with. A connection can outlive its token, so it keeps the pass and has
// it checked at each use.
pub type Pass { pub readonly name: Name, token_hash: [u8; 32] }

pub fn Pass.new(name: Name, token: Str) -> Pass { Pass { name, token_hash: sha256.sha256(token) } }

// Whatever reads or changes a student's rows takes one of these, which only `admit` makes.
pub check Student { pub name: Name }

pub fn Roster.admit(self, pass: Pass) -> Student {
  if not @accepts(pass) { fail Rejection.bad_token }
  Student { name: pass.name }
}

pub fn Roster.accepts(self, pass: Pass) -> Bool {
  enrollment = @students.get(pass.name) else return false
  sha256.constant_time_eq(enrollment.token_hash, pass.token_hash)
}
