// Carries out the commands of a client who has signed in. A write gets its reply only once it's on
// disk.
import server/saved_state { Database, Tx }
import ./cutting_rules { is_rest }
import ./geometry { Length }
import ./holds { Holds, Timing }
import ./lapses
import ./name { Name }
import ./offer_book { OfferBook }
import ./projects { Project, Projects }
import ./rejection { Rejection }
import ./replies
import ./requests { StaffCommand, StudentCommand }
import ./roster { Pass, Roster }
import ./sewing { Cloth }
import ./state { State, change, database }
import ./stock { Remnant, RemnantId, Stock }
import ./turn_rules { gives_full_terms, has_lapsed, is_holder, keeps_others_places, keeps_place }

// A change that may begin or end a hold, and so needs the time.
inline fn change_lines<T: Copy + Owned>(
  hold_term: Duration,
  f: pure fn(edit State, Timing) -> T fails Rejection,
) -> T {
  change((state, tx) => f(edit state, Timing { now: tx.now, term: hold_term }))
}

pub fn run_for_staff(command: StaffCommand, hold_term: Duration) -> Text {
  // All that goes on sale is the remnant that was given, or the rest that's left by the given cut.
  claim before Stock.publish(_, remnant) {
    command == :publish(remnant)
      or (command is :sell_part(_, length, _)
        and any Cloth.below(_, cut) returned some(rest) { cut == length and rest == remnant.cloth })
  }

  claim before Stock.sell(_, id) {
    command is :sell(asked, _) | :sell_part(asked, _, _) and asked == id
  }

  claim before sell(_, id, buyer, timing) {
    (command is :sell(asked, named) | :sell_part(asked, _, named)
        and asked == id
        and named == buyer)
      and timing.term == hold_term
  }

  claim before sell_part(_, id, length, buyer, timing) {
    command == :sell_part(id, length, buyer) and timing.term == hold_term
  }

  claim before release_hold(_, id, holder, timing) {
    command == :release_hold(id, holder) and timing.term == hold_term
  }

  // The sale and the rest are one change to the store.
  claim if command is :sell_part(_, _, _) { Database<State>.change.calls.size == 1 }

  // OK means that it was done.
  claim if succeeds and command is :sell(_, _) { Stock.sell returned _ }
  claim if succeeds and command is :release_hold(_, _) { Holds.release returned _ }
  claim if succeeds and command is :publish(_) {
    any Stock.publish(_, _) returned id { result == "OK {id}\n" }
  }

  claim if succeeds and command is :sell_part(_, _, _) {
    any sell_part(_, _, _, _, _) returned id { result == "OK {id}\n" }
  }

  // The token that's handed out is the one that was saved, for that student.
  claim if succeeds and command is :enroll(name) {
    any Roster.enroll(_, student, token) returned _ { student == name and result == "OK {token}\n" }
  }

  claim if succeeds and command is :reissue(name) {
    any Roster.reissue(_, student, token) returned _ {
      student == name and result == "OK {token}\n"
    }
  }

  match command {
    :publish(remnant) => {
      id = change((state, _) => state.stock.publish(remnant))
      "OK {id}\n"
    }
    :sell(id, buyer) => {
      change_lines(hold_term, (state, timing) => sell(edit state, id, buyer, timing))
      replies.ok
    }
    :sell_part(id, length, buyer) => {
      rest_id =
        change_lines(hold_term, (state, timing) => sell_part(edit state, id, length, buyer, timing))
      "OK {rest_id}\n"
    }
    :release_hold(id, holder) => {
      change_lines(hold_term, (state, timing) => release_hold(edit state, id, holder, timing))
      replies.ok
    }
    :list_stock => {
      state = database.state()
      lines = state.stock.for_sale.all().map(row => replies.remnant_line(row.key(), row.value()))
      lines.join("") + replies.ok
    }
    :list_holds => {
      lapses.save(hold_term)
      replies.place_lines(database.state().holds.all_places()) + replies.ok
    }
    :enroll(name) => {
      token = roster.new_token()
      change((state, _) => state.roster.enroll(name, token))
      "OK {token}\n"
    }
    :reissue(name) => {
      token = roster.new_token()
      change((state, _) => state.roster.reissue(name, token))
      "OK {token}\n"
    }
  }
}

fn sell(edit state: State, id: RemnantId, buyer: Name?, timing: Timing) {
  spec before = (old state).holds

  // While a hold lasts, only its holder can buy. Once it lapses, only the next student can.
  claim if succeeds and before.lines.row(id) is some(line) {
    turn = if line.lapses_at <= timing.now { 1 } else { 0 }
    turn == line.students.size or buyer == some(line.students[turn])
  }

  claim if succeeds and buyer is some(name) { state.roster.has(name) }

  // A holder can always buy, and so can anyone if there's no line.
  claim if (old state).stock.for_sale.has(id) {
    match buyer {
      some(name) => if state.roster.has(name)
          and (not before.lines.has(id)
            or (is_holder(before, id, name) and not has_lapsed(before, id, timing.now))) {
        succeeds
      }
      none => if not before.lines.has(id) { succeeds }
    }
  }

  claim every other: Int {
    every name: Name {
      other == id or keeps_place(before, state.holds, other, name, timing.now)
    }
  }

  claim gives_full_terms(before, state.holds, timing)

  state.stock.check_for_sale(id)
  if buyer is some(name) and not state.roster.has(name) { fail Rejection.no_student }
  state.holds.end_lapsed(timing)
  state.holds.end_for_sale(id, buyer)
  state.stock.sell(id)
}

// Returns the number of the rest. If it fails, the store drops the whole change, sale and all.
fn sell_part(
  edit state: State,
  id: RemnantId,
  length: Length,
  buyer: Name?,
  timing: Timing,
) -> RemnantId {
  spec before = old state

  // The old number is sold as by SELL, and only if it was for sale, so a repeat cuts nothing.
  claim if succeeds { sell(_, id, buyer, timing) returned _ }
  claim if succeeds and before.stock.is_numbered() { state.stock.is_sold(id) }
  claim if not before.stock.for_sale.has(id) { fails and identical(state, before) }

  // The rest has the next number, and no other remnant is affected.
  claim if succeeds {
    result == before.stock.last_id + 1
      and before.stock.for_sale.row(id) is some(original)
      and state.stock.for_sale.row(result) is some(left)
      and left.name == original.name
      and is_rest(left.cloth, original.cloth, length)
  }

  claim every other: Int {
    other == id
      or (succeeds and other == result)
      or state.stock.for_sale.row(other) == before.stock.for_sale.row(other)
  }

  claim if succeeds and before.stock.is_numbered() and before.has_sound_lines() {
    not state.holds.lines.has(result)
  }

  // If SELL would take it and something would be left, it isn't refused, even with a full stock.
  claim if before.stock.for_sale.row(id) is some(original)
      and length < original.cloth.length
      and before.stock.is_within_limits() {
    succeeds or sell failed
  }

  state.stock.check_for_sale(id)
  whole = state.stock.for_sale.get(id) else panic("the remnant is for sale")

  // The sale comes first, since its refusals do, and it frees the name and a place in the stock.
  sell(edit state, id, buyer, timing)
  rest = whole.cloth.below(length) else fail Rejection.nothing_left
  state.stock.publish(Remnant { name: whole.name, cloth: rest })
}

fn release_hold(edit state: State, id: RemnantId, holder: Name, timing: Timing) {
  claim keeps_others_places((old state).holds, state.holds, id, holder, timing.now)
  claim gives_full_terms((old state).holds, state.holds, timing)

  state.stock.check_for_sale(id)
  state.holds.end_lapsed(timing)
  state.holds.release(holder, id, timing)
}

pub fn run_for_student(pass: Pass, command: StudentCommand, hold_term: Duration) -> Text {
  claim before Projects.subscribe(_, student, name, project) {
    student.name == pass.name and command == :subscribe(name, project.pieces)
  }

  claim before Projects.unsubscribe(_, student, name) {
    student.name == pass.name and command == :unsubscribe(name)
  }

  claim before OfferBook.acknowledge_sale(_, student, id, _) {
    student.name == pass.name and command == :acknowledge_sale(id)
  }

  claim before hold(_, asker, id, timing) {
    identical(asker, pass) and command == :hold(id) and timing.term == hold_term
  }

  claim before leave_line(_, asker, id, timing) {
    identical(asker, pass) and command == :leave_line(id) and timing.term == hold_term
  }

  // A project with an old one's id would skip the remnants that the old one was tried on.
  claim before Projects.subscribe(_, _, _, project) {
    any Tx.new_id(_) returned id { id == project.id }
  }

  // OK means that it was done.
  claim if succeeds and command is :subscribe(_, _) { Projects.subscribe returned _ }
  claim if succeeds and command is :unsubscribe(_) { Projects.unsubscribe returned _ }
  claim if succeeds and command is :acknowledge_sale(_) { OfferBook.acknowledge_sale returned _ }
  claim if succeeds and command is :hold(_) { Holds.join returned _ }
  claim if succeeds and command is :leave_line(_) { Holds.leave returned _ }

  // Nothing is added to the replies that privacy.stet compares.
  claim if succeeds {
    match command {
      :list_projects => any list_projects(_, asker) returned listing {
        identical(asker, pass) and result == listing
      }
      :list_holds => any list_holds(_, asker) returned listing {
        identical(asker, pass) and result == listing
      }
      :hold(_) => any hold(_, _, _, _) returned reply { result == reply }
      else => result == replies.ok
    }
  }

  match command {
    :subscribe(name, pieces) => {
      change((state, tx) => subscribe(edit state, pass, name, Project { id: tx.new_id(), pieces }))
      replies.ok
    }
    :unsubscribe(name) => {
      change((state, _) => unsubscribe(edit state, pass, name))
      replies.ok
    }
    :acknowledge_sale(id) => {
      change((state, _) => acknowledge_sale(edit state, pass, id))
      replies.ok
    }
    :list_projects => list_projects(database.state(), pass)
    :hold(id) => change_lines(hold_term, (state, timing) => hold(edit state, pass, id, timing))
    :leave_line(id) => {
      change_lines(hold_term, (state, timing) => leave_line(edit state, pass, id, timing))
      replies.ok
    }
    :list_holds => {
      lapses.save(hold_term)
      list_holds(database.state(), pass)
    }
  }
}

// ## What each of a student's commands does with the state
// privacy.stet proves things of these functions, so a command should use the state only in them.

pub fn subscribe(edit state: State, pass: Pass, name: Name, project: Project) {
  state.projects.subscribe(state.roster.admit(pass), name, project)
}

pub fn unsubscribe(edit state: State, pass: Pass, name: Name) {
  state.projects.unsubscribe(state.roster.admit(pass), name)
}

pub fn acknowledge_sale(edit state: State, pass: Pass, id: RemnantId) {
  state.offers.acknowledge_sale(state.roster.admit(pass), id, state.stock)
}

pub fn list_projects(state: State, pass: Pass) -> Text {
  replies.project_lines(state.projects.owned_by(state.roster.admit(pass))) + replies.ok
}

pub fn hold(edit state: State, pass: Pass, id: RemnantId, timing: Timing) -> Text {
  claim if succeeds { state.offers.entries.has((pass.name, id)) }
  claim if succeeds {
    state.holds.lines.row(id) is some(line)
      and line.students.find(pass.name) is some(at)
      and result == "OK {at + 1}\n"
  }

  claim every other: Int {
    every name: Name {
      keeps_place((old state).holds, state.holds, other, name, timing.now)
    }
  }

  claim gives_full_terms((old state).holds, state.holds, timing)

  student = state.roster.admit(pass)
  state.stock.check_for_sale(id)
  if not state.offers.entries.has((student.name, id)) { fail Rejection.not_offered }
  state.holds.end_lapsed(timing)
  place = state.holds.join(student, id, timing)
  "OK {place}\n"
}

pub fn leave_line(edit state: State, pass: Pass, id: RemnantId, timing: Timing) {
  claim keeps_others_places((old state).holds, state.holds, id, pass.name, timing.now)
  claim gives_full_terms((old state).holds, state.holds, timing)

  student = state.roster.admit(pass)
  state.stock.check_for_sale(id)
  state.holds.end_lapsed(timing)
  state.holds.leave(student, id, timing)
}

pub fn list_holds(state: State, pass: Pass) -> Text {
  claim if succeeds {
    any Holds.places_of(_, student) returned places {
      student.name == pass.name and result == replies.place_lines(places) + replies.ok
    }
  }

  replies.place_lines(state.holds.places_of(state.roster.admit(pass))) + replies.ok
}
