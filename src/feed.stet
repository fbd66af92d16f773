// Works out what one of a student's connections has yet to be told, by comparing what it has been
// told with the saved state. Nothing is queued, so a student who is away or slow costs nothing.
import ./hold_feed { HoldFeed, HoldNews }
import ./name { Name }
import ./offer { Offer }
import ./packing
import ./projects { Project, ProjectId }
import ./roster { Pass }
import ./state { State }
import ./stock { Remnant, RemnantId, Stock }
import ./turn_rules { is_in_line }

// This bounds the memory that a connection holds, and how long its offers wait for a search.
const remnants_per_search = 16

pub type Feed {
  pub readonly pass: Pass,

  // The last remnant that each project was tried on.
  searched_through: Map<ProjectId, RemnantId> = Map(),

  // The remnants that this connection has told of in any way, until it hears of their sale. The
  // offer book isn't enough, since the student may acknowledge a sale on a quicker connection.
  told_of: Set<RemnantId> = Set(),

  // The sales that this connection has heard of, and that may not be acknowledged yet.
  announced: Set<RemnantId> = Set(),

  // The stock's count of sales, as of the last call to `take_sales`.
  sale_count: Int = 0,

  holds: HoldFeed,
}

pub fn Feed.new(pass: Pass, state: State) -> Feed {
  claim succeeds == state.roster.accepts(pass)
  claim if succeeds {
    every project: ProjectId { result.last_tried(project) == 0 }
  }

  Feed { pass, holds: HoldFeed(state.roster.admit(pass), state.holds, state.stock) }
}

pub fn Feed.has_news(self, state: State) -> Bool {
  // There's news exactly if the token was replaced, there was a sale, a hold has begun or ended, or
  // a search is due.
  claim result
    == (not state.roster.accepts(@pass)
      or @sale_count != state.stock.sale_count()
      or @is_behind_on_holds(state) returns true
      or @next_search(state) returns some(_))

  @has_urgent_news(state) or ((@next_search(state) is not none) catch _ { true })
}

// ## Urgent news

// What can't wait for a search, in the order that it has to be sent.
pub data UrgentNews { holds: List<HoldNews>, sales: List<RemnantId> }

// A sale, a hold or a new token can be told even while nothing can be saved.
pub fn Feed.has_urgent_news(self, state: State) -> Bool {
  // The check of holds fails if the token was replaced.
  @is_behind_on_sales(state) or (@is_behind_on_holds(state) catch _ { true })
}

// A sale goes ahead of the offers, and takes the news of holds with it. A new feed is behind on
// every sale, so this is true at each sign-in once the store has made one.
pub fn Feed.has_news_before_offers(self, state: State) -> Bool {
  claim result == (@sale_count != state.stock.sale_count())

  @is_behind_on_sales(state)
}

// Both kinds come from one state, or the end of a hold could be found after its remnant's sale was
// sent.
pub fn Feed.take_urgent_news(edit self, state: State, now: Moment) -> UrgentNews {
  claim if succeeds {
    any Feed.take_hold_news(_, _, _) returned holds { holds == result.holds }
  }

  claim if succeeds and (old self).is_behind_on_sales(state) {
    any Feed.take_sales(_, _) returned sales { sales == result.sales }
  }

  claim if succeeds and not (old self).is_behind_on_sales(state) { result.sales.is_empty() }

  holds = @take_hold_news(state, now)

  // Finding sales reads all of the student's offers, so it's skipped unless there's a new one.
  sales = if @is_behind_on_sales(state) { @take_sales(state) } else { [] }
  UrgentNews { holds, sales }
}

// ## Offers

// A project, and the next remnants to try it on.
pub type Search {
  project_name: Name,
  project: Project,
  pub readonly remnants: List<(RemnantId, Remnant)>,
} where not remnants.is_empty()

fn Search.last_id(self) -> RemnantId { @remnants[@remnants.size - 1].0 }

// delivery.stet does this in steps, and is proved to find the same offers.
pub fn Search.run(self) -> List<Offer> {
  // Each offer is of this project on one of these remnants, under that remnant's number.
  claim every offer in result {
    offer.project_name == @project_name
      and offer.pieces == @project.pieces
      and @remnants.has((offer.remnant_id, offer.remnant))
  }

  // No layout that the packer finds is left out.
  claim every (id, remnant) in @remnants {
    if packing.lay_out(@project.pieces, remnant.cloth) returns some(_) {
      any offer in result { offer.remnant_id == id }
    }
  }

  @remnants.filter_map(((id, remnant)) => @offer_on(id, remnant))
}

pub fn Search.offer_on(self, id: RemnantId, remnant: Remnant) -> Offer? {
  Offer.find(@project_name, @project.pieces, id, remnant)
}

spec fn Search.has(self, id: RemnantId) -> Bool {
  any (each, _) in @remnants { each == id }
}

fn Feed.last_tried(self, project: ProjectId) -> RemnantId { @searched_through.get(project) else 0 }

spec fn Feed.last_tried_after(self, search: Search, project: ProjectId) -> Int {
  if project == search.project.id { search.last_id() } else { @last_tried(project) }
}

// Whether this project has yet to be tried on this remnant.
spec fn Feed.is_due(self, project: ProjectId, id: RemnantId, stock: Stock) -> Bool {
  stock.for_sale.has(id) and id > @last_tried(project)
}

// Returns the same search until it's passed to `finish`.
pub fn Feed.next_search(self, state: State) -> Search? {
  claim succeeds == state.roster.accepts(@pass)

  // A search has one of this student's saved projects, and saved remnants that it's due on.
  claim if succeeds and result is some(search) {
    state.projects.rows.row((@pass.name, search.project_name)) == some(search.project)
      and every (id, remnant) in search.remnants {
        state.stock.for_sale.row(id) == some(remnant)
          and @is_due(search.project.id, id, state.stock)
      }
  }

  // It passes over none that's due.
  claim if succeeds and result is some(search) {
    every id: Int {
      if @is_due(search.project.id, id, state.stock) { search.has(id) == (id <= search.last_id()) }
    }
  }

  // There's none only once each project has been tried on everything that's for sale.
  claim if succeeds and result is none {
    every name: Name {
      if state.projects.rows.row((@pass.name, name)) is some(project) {
        every id: Int { not @is_due(project.id, id, state.stock) }
      }
    }
  }

  for (project_name, project) in state.projects.owned_by(state.roster.admit(@pass)) {
    remnants = state.stock.next_after(@last_tried(project.id), remnants_per_search)
    if not remnants.is_empty() { return Search { project_name, project, remnants } }
  }

  none
}

pub fn Feed.finish(edit self, search: Search, state: State) {
  claim succeeds == state.roster.accepts(@pass)

  // Only the search's project moves on, and no further than the search went.
  claim every project: ProjectId {
    @last_tried(project) == 0
      or @last_tried(project) == (old self).last_tried_after(search, project)
  }

  // A project that's still subscribed doesn't start again.
  claim every name: Name {
    if state.projects.rows.row((@pass.name, name)) is some(project) {
      @last_tried(project.id) == (old self).last_tried_after(search, project.id)
    }
  }

  claim identical(self, Feed { ..old self, searched_through: @searched_through })

  @searched_through[search.project.id] = search.last_id()

  // Forget the projects that were unsubscribed, or a long connection would keep growing.
  owned = state.projects.owned_by(state.roster.admit(@pass))
  @searched_through.retain((id, _) => owned.any(((_, project)) => project.id == id))
}

// Whatever is published or sold during a search, a remnant that's due stays due unless it was in
// that search. Nothing calls this, which is only here to be proved.
pub fn no_remnant_is_skipped(
  feed: Feed,
  start: State,
  end: State,
  project: ProjectId,
  id: RemnantId,
) -> ProofOnly<Bool> {
  proved require start.stock.is_numbered() and end.stock.follows(start.stock)
  proved require feed.is_due(project, id, end.stock)
  claim if succeeds { result }

  search = feed.next_search(start) else return proof_only(true)
  var finished = copy feed
  finished.finish(search, end)
  proof_only(
    finished.is_due(project, id, end.stock) or (search.project.id == project and search.has(id))
  )
}

// The student's project or token can be replaced while an offer waits to be sent.
pub fn Feed.may_offer(self, offer: Offer, state: State) -> Bool {
  claim result
    == (state.roster.accepts(@pass)
      and state.projects.rows.row((@pass.name, offer.project_name)) is some(saved)
      and saved.pieces == offer.pieces)

  student = state.roster.admit(@pass) catch _ { return false }
  project = state.projects.rows.get((student.name, offer.project_name)) else return false
  project.pieces == offer.pieces
}

// ## Holds

fn Feed.is_behind_on_holds(self, state: State) -> Bool {
  @holds.is_behind(state.roster.admit(@pass), state.holds)
}

pub fn Feed.take_hold_news(edit self, state: State, now: Moment) -> List<HoldNews> {
  // Whatever is told of is remembered until its sale, and nothing is forgotten.
  claim if succeeds {
    every news in result { @told_of.has(news.remnant_id()) }
  }

  claim every id: Int {
    if (old @told_of).has(id) { @told_of.has(id) }
  }

  if not @is_behind_on_holds(state) { return [] }
  news = @holds.take_news(state.roster.admit(@pass), state.holds, now)
  @told_of.extend(news.map(item => item.remnant_id()))
  news
}

// ## Sales

// Whatever tells of a remnant has to mark it, so that this connection tells of its sale.
pub fn Feed.mark_told_of(edit self, id: RemnantId) {
  claim every other: Int {
    @told_of.has(other) == (other == id or (old @told_of).has(other))
  }

  claim identical(self, Feed { ..old self, told_of: @told_of })

  @told_of.add(id)
}

pub fn Feed.mark_places_told_of(edit self, state: State) {
  claim if succeeds {
    every id: Int {
      @told_of.has(id) == ((old @told_of).has(id) or is_in_line(state.holds, id, @pass.name))
    }
  }

  claim identical(self, Feed { ..old self, told_of: @told_of })

  places = state.holds.places_of(state.roster.admit(@pass))
  @told_of.extend(places.map(place => place.remnant_id))
}

fn Feed.is_behind_on_sales(self, state: State) -> Bool { @sale_count != state.stock.sale_count() }

// Returns the sales to announce.
pub fn Feed.take_sales(edit self, state: State) -> List<RemnantId> {
  claim succeeds == state.roster.accepts(@pass)

  // They're just the sold remnants that the student was offered or that this connection told of,
  // less those whose sales it has announced.
  claim if succeeds {
    every id: Int {
      result.has(id)
        == (state.stock.is_sold(id)
          and not (old @announced).has(id)
          and (state.offers.entries.has((@pass.name, id)) or (old @told_of).has(id)))
    }
  }

  // No later sale is written off: what was told of is remembered until its sale, and only a sale
  // that was returned counts as announced.
  claim if succeeds {
    every id: Int {
      @told_of.has(id) == ((old @told_of).has(id) and not state.stock.is_sold(id))
    }
  }

  claim if succeeds {
    every id: Int {
      if @announced.has(id) { result.has(id) or (old @announced).has(id) }
    }
  }

  // Nor is one returned again while it waits to be acknowledged.
  claim if succeeds {
    every id: Int {
      if state.stock.is_sold(id) and state.offers.entries.has((@pass.name, id)) {
        @announced.has(id)
      }
    }
  }

  claim if succeeds { @sale_count == state.stock.sale_count() }
  claim identical(@pass, old @pass) and identical(@searched_through, old @searched_through)

  offered = Set.of(state.offers.offered_to(state.roster.admit(@pass)))
  known = offered.union(@told_of)
  sold = known.keys().filter(id => state.stock.is_sold(id))
  unheard = sold.filter(id => not @announced.has(id))

  prove every id: Int { sold.has(id) == (known.has(id) and state.stock.is_sold(id)) }

  prove every id: Int { unheard.has(id) == (sold.has(id) and not @announced.has(id)) }

  @told_of.retain(id => not state.stock.is_sold(id))
  @announced = Set.of(sold)
  @sale_count = state.stock.sale_count()
  unheard.sorted()
}
