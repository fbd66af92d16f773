// Works out what one connection has yet to be told of its student's holds.
import ./holds { Holds }
import ./roster { Student }
import ./stock { RemnantId, Stock }

pub type HoldNews = held(id: RemnantId, lapses_at: Moment) | released(RemnantId)

pub type HoldFeed {
  // The holds and the releases that there's no more to say about.
  held: List<RemnantId> = [],
  released: Set<RemnantId>,

  // The student's count of releases, as of the last call to `take_news`.
  release_count: Int = 0,
}

// Call this as the student signs in. They aren't told again of a remnant that's sold by then.
pub fn HoldFeed.new(student: Student, holds: Holds, stock: Stock) -> HoldFeed {
  HoldFeed { released: Set.of(holds.released_by(student).filter(id => stock.is_sold(id))) }
}

pub fn HoldFeed.is_behind(self, student: Student, holds: Holds) -> Bool {
  @release_count != holds.release_count(student)
    or holds.held_by(student).any(id => not @held.has(id))
}

pub fn HoldFeed.take_news(
  edit self,
  student: Student,
  holds: Holds,
  now: Moment,
) -> List<HoldNews> {
  released = holds.released_by(student)
  ended = released.filter(id => not @released.has(id)).map(id => HoldNews.released(id))

  held = holds.held_by(student)
  begun = held.filter_map(id => {
    line = holds.line_of(id)

    // A hold is over once it lapses, even if that isn't saved yet.
    if @held.has(id) or line.lapses_at <= now { none } else { HoldNews.held(id, line.lapses_at) }
  })

  self = HoldFeed { held, released: Set.of(released), release_count: holds.release_count(student) }
  ended + begun
}
