// The students whom staff have enrolled. Only the hash of a token is saved.
import codec
import sha256
import server/store
import ./name { Name }
import ./rejection { Rejection }

data Enrollment { token_hash: [u8; 32] }

pub type Roster { students: store.Table<Name, Enrollment> = store.Table() }

pub Roster is store.Tables

pub fn Roster.new() -> Roster { Roster {} }

pub fn new_token() -> Text { codec.hex(Random.bytes(16)) }

// Whether this is the token that the student was last given, as far as its hash can tell.
pub spec fn Roster.has_token(self, name: Name, token: Str) -> Bool {
  @students.row(name) is some(enrollment) and enrollment.token_hash == sha256.sha256(token)
}

pub fn Roster.has(self, name: Name) -> Bool { @students.has(name) }

pub fn Roster.enroll(edit self, name: Name, token: Str) {
  // Enrolling can't take over a name.
  claim succeeds == not (old @students).has(name)
  claim if succeeds { @has_token(name, token) } else { identical(self, old self) }
  claim @students.differs_only_at(old @students, name)

  if @students.has(name) { fail Rejection.exists }
  @students.insert(name, Enrollment { token_hash: sha256.sha256(token) })
}

pub fn Roster.reissue(edit self, name: Name, token: Str) {
  claim succeeds == (old @students).has(name)
  claim if succeeds { @has_token(name, token) }
  claim @students.differs_only_at(old @students, name)

  edit enrollment = @students.get_to_edit(name) else fail Rejection.no_student
  enrollment.token_hash = sha256.sha256(token)
}

// What a student signed in with. A connection can outlive its token, so it keeps the pass and has
// it checked at each use.
pub type Pass { pub readonly name: Name, token_hash: [u8; 32] }

pub fn Pass.new(name: Name, token: Str) -> Pass { Pass { name, token_hash: sha256.sha256(token) } }

// Whatever reads or changes a student's rows takes one of these, which only `admit` makes.
pub check Student { pub name: Name }

pub fn Roster.admit(self, pass: Pass) -> Student {
  claim succeeds == @accepts(pass)
  claim if succeeds { result.name == pass.name }

  if not @accepts(pass) { fail Rejection.bad_token }
  Student { name: pass.name }
}

pub fn Roster.accepts(self, pass: Pass) -> Bool {
  enrollment = @students.get(pass.name) else return false
  sha256.constant_time_eq(enrollment.token_hash, pass.token_hash)
}

pub proof fn a_pass_needs_the_latest_token(roster: Roster, name: Name, token: Str) {
  claim Pass(name, token).name == name
  claim roster.accepts(Pass(name, token)) == roster.has_token(name, token)
}
