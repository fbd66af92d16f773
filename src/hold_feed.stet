// Works out what one connection has yet to be told of its student's holds.
import ./holds { Holds }
import ./roster { Student }
import ./stock { RemnantId, Stock }
import ./turn_rules { holds_until, is_holder }

pub type HoldNews = held(id: RemnantId, lapses_at: Moment) | released(RemnantId)

pub fn HoldNews.remnant_id(self) -> RemnantId {
  match self {
    :held(id, _) | :released(id) => id
  }
}

pub type HoldFeed {
  // The holds and the releases that there's no more to say about.
  held: List<RemnantId> = [],
  released: Set<RemnantId>,

  // The student's count of releases, as of the last call to `take_news`.
  release_count: Int = 0,
}

// Call this as the student signs in. They aren't told again of a remnant that's sold by then.
pub fn HoldFeed.new(student: Student, holds: Holds, stock: Stock) -> HoldFeed {
  HoldFeed { released: Set.of(holds.released_by(student).filter(id => stock.is_sold(id))) }
}

pub fn HoldFeed.is_behind(self, student: Student, holds: Holds) -> Bool {
  @release_count != holds.release_count(student)
    or holds.held_by(student).any(id => not @held.has(id))
}

pub fn HoldFeed.take_news(
  edit self,
  student: Student,
  holds: Holds,
  now: Moment,
) -> List<HoldNews> {
  // The news is just the student's own running holds and releases that this connection hasn't had.
  claim every id: Int {
    every time: Moment {
      result.has(:held(id, time))
        == (holds_until(holds, id, student.name, time) and now < time and not (old @held).has(id))
    }
  }

  claim every id: Int {
    result.has(:released(id))
      == (holds.releases.has((student.name, id)) and not (old @released).has(id))
  }

  // Only what has already happened counts as told.
  claim every id: Int {
    @held.has(id) == is_holder(holds, id, student.name)
      and @released.has(id) == holds.releases.has((student.name, id))
  }

  released = holds.released_by(student)
  var news = released.filter(id => not @released.has(id)).map(id => HoldNews.released(id))

  held = holds.held_by(student)
  for at, id in held {
    invariant every other: Int {
      every time: Moment {
        news.has(:held(other, time))
          == (held[..at].has(other)
            and holds_until(holds, other, student.name, time)
            and now < time
            and not @held.has(other))
      }
    }

    // A hold is over once it lapses, even if that isn't saved yet.
    lapses_at = holds.line_of(id).lapses_at
    if now < lapses_at and not @held.has(id) { news.push(:held(id, lapses_at)) }
  }

  self = HoldFeed { held, released: Set.of(released), release_count: holds.release_count(student) }
  news
}
