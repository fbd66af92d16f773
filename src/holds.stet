// The line for each remnant. The student in place 1 holds it, and the others wait.
import server/store
import ./name { Name }
import ./rejection { Rejection }
import ./roster { Student }
import ./stock { RemnantId }
import ./turn_rules {
  has_lapsed, has_one_turn_each, is_full_term, is_holder, is_in_line, is_passed_on,
}

const max_lines_per_student = 5

// When a change is made, and how long a hold lasts if it begins then.
pub data Timing { now: Moment, term: Duration }

fn Timing.lapse_time(self) -> Moment { (@now + @term).round_up(1s) }

pub data Line { students: List<Name>, lapses_at: Moment } where not students.is_empty()

pub fn Line.holder(self) -> Name { @students[0] }

pub data LineIndexes { holder: store.Index<Text>, lapses_at: store.Index<Moment> }

pub LineIndexes is store.Indexes<RemnantId, Line> {
  fn add_keys(edit self, _id: RemnantId, line: Line) {
    @holder.add(line.holder())
    @lapses_at.add(line.lapses_at)
  }
}

// The record of a hold that ended other than by a sale. It outlasts the remnant, since a connection
// that's behind may have yet to hear of it.
pub data Release {}

pub type Holds {
  pub readonly lines: store.Table<RemnantId, Line, store.InMemory, LineIndexes> = store.Table(),
  pub readonly releases: store.Table<(Name, RemnantId), Release> = store.Table(),
}

pub Holds is store.Tables

pub fn Holds.new() -> Holds { Holds {} }

pub fn Holds.line_of(self, id: RemnantId) -> Line {
  @lines.get(id) else panic("the remnant is held")
}

pub fn Holds.held_by(self, student: Student) -> List<RemnantId> {
  claim every id: Int { result.has(id) == is_holder(self, id, student.name) }

  @lines.all_with_key(it => it.holder, student.name).keys()
}

pub fn Holds.released_by(self, student: Student) -> List<RemnantId> {
  claim every id: Int { result.has(id) == @releases.has((student.name, id)) }

  @releases.all().under(student.name).keys().map(((_, id)) => id)
}

pub fn Holds.release_count(self, student: Student) -> Int { @releases.count_under(student.name) }

// ## Places

// Only the holder's place has a time.
pub data Place { remnant_id: RemnantId, student: Name, number: Int, lapses_at: Moment? }

fn Line.place(self, id: RemnantId, at: Int) -> Place {
  lapses_at = if at == 0 { some(@lapses_at) } else { none }
  Place { remnant_id: id, student: @students[at], number: at + 1, lapses_at }
}

// They're in order of remnant, and then of place.
pub fn Holds.all_places(self) -> List<Place> {
  var places = List<Place>()
  for (id, line) in @lines.all().to_list() {
    for at in 0..line.students.size { places.push(line.place(id, at)) }
  }

  places
}

pub fn Holds.places_of(self, student: Student) -> List<Place> {
  // They're all the student's own places, and only a holder's has a time.
  claim every place in result {
    place.student == student.name
      and @lines.row(place.remnant_id) is some(line)
      and line.students.find(student.name) == some(place.number - 1)
      and place.lapses_at == if place.number == 1 { some(line.lapses_at) } else { none }
  }

  claim every id: Int {
    if is_in_line(self, id, student.name) {
      any place in result { place.remnant_id == id }
    }
  }

  @lines.all().to_list().filter_map(((id, line)) => {
    line.students.find(student.name).map(at => line.place(id, at))
  })
}

// ## Joining and leaving

// Returns the student's place.
pub fn Holds.join(edit self, student: Student, id: RemnantId, timing: Timing) -> Int {
  spec is_repeat = is_in_line(old self, id, student.name)
  spec had_turn = (old @releases).has((student.name, id))

  // It's refused only for a student who has had their turn, or is in 5 other lines.
  claim succeeds == (is_repeat or (not had_turn and (old self).places_of(student).size < 5))
  claim if fails or is_repeat { identical(self, old self) }
  claim if succeeds {
    @lines.row(id) is some(line) and line.students.find(student.name) == some(result - 1)
  }

  // A newcomer goes to the back, and holds the remnant only if nobody else does.
  claim if succeeds and not is_repeat {
    @lines.row(id) is some(line) and match (old @lines).row(id) {
      some(ahead) =>
        line.students == ahead.students + [student.name] and line.lapses_at == ahead.lapses_at
      none => line.students == [student.name] and is_full_term(timing, line.lapses_at)
    }
  }

  claim @lines.differs_only_at(old @lines, id) and identical(@releases, old @releases)

  line = @lines.get(id)
  if line is some(joined) and joined.students.find(student.name) is some(at) { return at + 1 }
  if @releases.has((student.name, id)) { fail Rejection.had_turn }
  if @places_of(student).size >= max_lines_per_student { fail Rejection.too_many_holds }

  longer = match line {
    some(ahead) => Line { ..ahead, students: ahead.students + [student.name] }
    none => Line { students: [student.name], lapses_at: timing.lapse_time() }
  }

  @lines.put(id, longer)
  longer.students.size
}

pub fn Holds.leave(edit self, student: Student, id: RemnantId, timing: Timing) {
  claim succeeds == is_in_line(old self, id, student.name)
  claim if succeeds and has_one_turn_each(old self) { not is_in_line(self, id, student.name) }

  // Only a holder uses up their turn.
  claim every key: (Name, RemnantId) {
    @releases.has(key)
      == ((old @releases).has(key)
        or (key == (student.name, id) and is_holder(old self, id, student.name)))
  }

  line = @lines.get(id) else fail Rejection.not_in_line
  at = line.students.find(student.name) else fail Rejection.not_in_line
  if at == 0 { return @pass_on(id, line, timing) }
  @lines.put(id, Line { ..line, students: line.students[..at] + line.students[at + 1..] })
}

// ## Ending a hold

pub fn Holds.release(edit self, holder: Name, id: RemnantId, timing: Timing) {
  claim succeeds == is_holder(old self, id, holder)
  claim if succeeds {
    (old @lines).row(id) is some(line) and is_passed_on(line, @lines.row(id), timing)
  }

  line = @lines.get(id) else fail Rejection.not_holder
  if line.holder() != holder { fail Rejection.not_holder }
  @pass_on(id, line, timing)
}

pub fn Holds.end_for_sale(edit self, id: RemnantId, buyer: Name?) {
  claim succeeds
    == (not (old @lines).has(id) or (buyer is some(name) and is_holder(old self, id, name)))
  claim if succeeds { not @lines.has(id) }

  line = @lines.get(id) else return
  if buyer != some(line.holder()) { fail Rejection.held }
  @lines.remove(id)
}

pub fn Holds.lapsed(self, now: Moment) -> Set<RemnantId> {
  claim every id: Int { result.has(id) == has_lapsed(self, id, now) }

  Set.of(@lines.all_by(it => it.lapses_at).through(now).keys())
}

// Each change to a line begins with this, since it may come just before the timer's.
pub fn Holds.end_lapsed(edit self, timing: Timing) {
  // Each hold whose time is up is passed on, and no other is touched.
  claim every id: Int {
    if (old @lines).row(id) is some(line) and line.lapses_at <= timing.now {
      is_passed_on(line, @lines.row(id), timing)
    } else {
      @lines.row(id) == (old @lines).row(id)
    }
  }

  claim every key: (Name, RemnantId) {
    @releases.has(key)
      == ((old @releases).has(key)
        or (has_lapsed(old self, key.1, timing.now) and is_holder(old self, key.1, key.0)))
  }

  lapsed = @lapsed(timing.now)
  for id in lapsed {
    invariant every other: Int {
      if lapsed.has(other) and not _rest.has(other) {
        (old @lines).row(other) is some(line) and is_passed_on(line, @lines.row(other), timing)
      } else {
        @lines.row(other) == (old @lines).row(other)
      }
    }

    invariant every key: (Name, RemnantId) {
      @releases.has(key)
        == ((old @releases).has(key)
          or (lapsed.has(key.1) and not _rest.has(key.1) and is_holder(old self, key.1, key.0)))
    }

    @pass_on(id, @line_of(id), timing)
  }
}

// Ends the holder's turn, and begins the next student's.
fn Holds.pass_on(edit self, id: RemnantId, line: Line, timing: Timing) {
  @releases.put((line.holder(), id), Release {})
  if line.students.size == 1 {
    @lines.remove(id)
  } else {
    @lines.put(id, Line { students: line.students[1..], lapses_at: timing.lapse_time() })
  }
}
