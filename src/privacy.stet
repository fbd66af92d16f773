// Proves that nobody sees or changes a student's projects without their token. Nothing calls this
// code.
import ./commands
import ./feed { Feed, Search }
import ./holds { Timing }
import ./name { Name }
import ./projects { Project, ProjectId, Projects }
import ./rejection { Rejection }
import ./replies
import ./requests { StudentCommand }
import ./roster { Pass, Student }
import ./state { State }

type Outcome<T> = told(T) | refused(Rejection)

// Does what `commands.run_for_student` does, with no store.
fn run(
  edit state: State,
  pass: Pass,
  command: StudentCommand,
  new_id: ProjectId,
  timing: Timing,
) -> Text {
  match command {
    :subscribe(name, pieces) =>
      commands.subscribe(edit state, pass, name, Project { id: new_id, pieces })
    :unsubscribe(name) => commands.unsubscribe(edit state, pass, name)
    :acknowledge_sale(id) => commands.acknowledge_sale(edit state, pass, id)
    :list_projects => return commands.list_projects(state, pass)
    :hold(id) => return commands.hold(edit state, pass, id, timing)
    :leave_line(id) => commands.leave_line(edit state, pass, id, timing)
    :list_holds => return commands.list_holds(state, pass)
  }

  replies.ok
}

fn reply(
  edit state: State,
  pass: Pass,
  command: StudentCommand,
  new_id: ProjectId,
  timing: Timing,
) -> Outcome<Text> {
  :told(run(edit state, pass, command, new_id, timing) catch reason { return :refused(reason) })
}

fn next_search(state: State, feed: Feed) -> Outcome<Search?> {
  :told(feed.next_search(state) catch reason { return :refused(reason) })
}

// The refusal is the same whatever is saved, and even if there's no such student.
pub fn a_wrong_token_sees_and_changes_nothing(
  edit state: State,
  pass: Pass,
  command: StudentCommand,
  new_id: ProjectId,
  timing: Timing,
) -> ProofOnly<Bool> fails nothing {
  claim result

  if state.roster.accepts(pass) { return proof_only(true) }
  outcome = reply(edit state, pass, command, new_id, timing)
  proof_only(outcome == :refused(:bad_token) and identical(state, old state))
}

pub fn a_command_leaves_others_alone(
  edit state: State,
  pass: Pass,
  command: StudentCommand,
  new_id: ProjectId,
  timing: Timing,
  other: Name,
) -> ProofOnly<Bool> fails nothing {
  claim result

  if other == pass.name { return proof_only(true) }
  _ = reply(edit state, pass, command, new_id, timing)
  proof_only(
    every name: Name {
      state.projects.rows.row((other, name)) == (old state).projects.rows.row((other, name))
    }
  )
}

fn is_about_lines(command: StudentCommand) -> Bool {
  command is :hold(_) | :leave_line(_) | :list_holds
}

// Whatever one student does, another gets the same reply or the same refusal, unless both of their
// commands are about lines.
pub fn replies_give_nothing_away(
  edit state: State,
  owner: Pass,
  secret: StudentCommand,
  outsider: Pass,
  probe: StudentCommand,
  new_ids: [ProjectId; 3],
  timing: Timing,
) -> ProofOnly<Bool> fails nothing {
  claim result

  if outsider.name == owner.name { return proof_only(true) }
  if is_about_lines(secret) and is_about_lines(probe) { return proof_only(true) }
  var unchanged = copy state
  _ = reply(edit state, owner, secret, new_ids[0], timing)

  // The outsider's reply comes from their own rows, which are the same in both states.
  prove state.projects.count(outsider.name) == unchanged.projects.count(outsider.name)
  prove every student: Student {
    if student.name == outsider.name {
      identical(state.projects.owned_by(student), unchanged.projects.owned_by(student))
    }
  } by {
    same_rows_are_listed_alike(state.projects, unchanged.projects, student)
  }

  // allow(lost-edit): only the reply is wanted.
  without = reply(edit unchanged, outsider, probe, new_ids[1], timing)
  with_secret = reply(edit state, outsider, probe, new_ids[2], timing)
  prove identical(without, with_secret) by { cases probe }
  proof_only(identical(without, with_secret))
}

// Nor does it change the search that another's offers come from.
pub fn searches_give_nothing_away(
  edit state: State,
  owner: Pass,
  secret: StudentCommand,
  outsider: Feed,
  new_id: ProjectId,
  timing: Timing,
) -> ProofOnly<Bool> fails nothing {
  claim result

  if outsider.pass.name == owner.name { return proof_only(true) }
  without = next_search(state, outsider)
  _ = reply(edit state, owner, secret, new_id, timing)
  with_secret = next_search(state, outsider)
  proof_only(identical(without, with_secret))
}

proof fn same_rows_are_listed_alike(first: Projects, second: Projects, student: Student) {
  require every name: Name {
    first.rows.row((student.name, name)) == second.rows.row((student.name, name))
  }

  claim identical(first.owned_by(student), second.owned_by(student))

  same_members_sorted(first.owned_by(student), second.owned_by(student), (a, b) => a.0 < b.0)
}
