// What a student in a line can count on. Only claims use these definitions, and they call none of
// the code that changes a line.
import ./holds { Holds, Line, Timing }
import ./name { Name }
import ./stock { RemnantId }

pub spec fn is_in_line(holds: Holds, id: RemnantId, name: Name) -> Bool {
  holds.lines.row(id) is some(line) and line.students.has(name)
}

pub spec fn is_holder(holds: Holds, id: RemnantId, name: Name) -> Bool {
  holds.lines.row(id) is some(line) and line.students[0] == name
}

pub spec fn holds_until(holds: Holds, id: RemnantId, name: Name, time: Moment) -> Bool {
  holds.lines.row(id) is some(line) and line.students[0] == name and line.lapses_at == time
}

pub spec fn has_lapsed(holds: Holds, id: RemnantId, now: Moment) -> Bool {
  holds.lines.row(id) is some(line) and line.lapses_at <= now
}

// Whether a hold that begins now would lapse at this time.
pub spec fn is_full_term(timing: Timing, time: Moment) -> Bool {
  time == (timing.now + timing.term).round_up(1s)
}

// Whether `after` is the line `before` once its holder has gone.
pub spec fn is_passed_on(before: Line, after: Line?, timing: Timing) -> Bool {
  match after {
    some(line) => line.students == before.students[1..] and is_full_term(timing, line.lapses_at)
    none => before.students.size == 1
  }
}

// Nobody is in a line twice, or after their turn.
pub spec fn has_one_turn_each(holds: Holds) -> Bool {
  every id: Int {
    if holds.lines.row(id) is some(line) {
      every at, name in line.students {
        not holds.releases.has((name, id))
          and every earlier in 0..at { line.students[earlier] != name }
      }
    }
  }
}

// Whether the student is in the line, and the other is behind them or not in it.
pub spec fn is_ahead(holds: Holds, id: RemnantId, name: Name, other: Name) -> Bool {
  holds.lines.row(id) is some(line)
    and line.students.find(name) is some(at)
    and every earlier in 0..at { line.students[earlier] != other }
}

// While a student stays in a line, nobody gets ahead of them.
pub spec fn keeps_order(before: Holds, after: Holds) -> Bool {
  every id: Int {
    every name: Name {
      every other: Name {
        if is_ahead(before, id, name, other) and is_in_line(after, id, name) {
          is_ahead(after, id, name, other)
        }
      }
    }
  }
}

// Unless the student's own hold has lapsed, they're still in the line, and their hold is as it was.
pub spec fn keeps_place(
  before: Holds,
  after: Holds,
  id: RemnantId,
  name: Name,
  now: Moment,
) -> Bool {
  if is_holder(before, id, name) {
    has_lapsed(before, id, now)
      or (before.lines.row(id) is some(line) and holds_until(after, id, name, line.lapses_at))
  } else {
    not is_in_line(before, id, name) or is_in_line(after, id, name)
  }
}

// The same, of every place but the leaver's in that one line.
pub spec fn keeps_others_places(
  before: Holds,
  after: Holds,
  left: RemnantId,
  leaver: Name,
  now: Moment,
) -> Bool {
  every id: Int {
    every name: Name {
      (id == left and name == leaver) or keeps_place(before, after, id, name, now)
    }
  }
}

// Each hold that has begun has its full time.
pub spec fn gives_full_terms(before: Holds, after: Holds, timing: Timing) -> Bool {
  every id: Int {
    if after.lines.row(id) is some(line) and not is_holder(before, id, line.students[0]) {
      is_full_term(timing, line.lapses_at)
    }
  }
}
