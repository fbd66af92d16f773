// Works out what one of a student's connections has yet to be told, by comparing what it has been
// told with the saved state. Nothing is queued, so a student who is away or slow costs nothing.
import ./name { Name }
import ./offer { Offer }
import ./projects { Project, ProjectId }
import ./roster { Pass }
import ./state { State }
import ./stock { Remnant, RemnantId }

// This bounds the memory that a connection holds, and how long other news waits for a search.
const remnants_per_search = 16

pub type Feed {
  pub readonly pass: Pass,

  // The last remnant that each project was tried on.
  searched_through: Map<ProjectId, RemnantId> = Map(),

  // The remnants that this connection was offered, until it hears of their sale. The offer book
  // isn't enough, since the student may acknowledge a sale on a quicker connection.
  shown: Set<RemnantId> = Set(),

  // The sales that this connection has heard of, and that may not be acknowledged yet.
  announced: Set<RemnantId> = Set(),

  // The stock's count of sales, as of the last call to `take_sales`.
  sale_count: Int = 0,
}

pub fn Feed.new(pass: Pass) -> Feed { Feed { pass } }

// It's news too that the student's token has been replaced.
pub fn Feed.has_news(self, state: State) -> Bool {
  @is_behind_on_sales(state) or ((@next_search(state) is not none) catch _ { true })
}

// ## Offers

// A project, and the next remnants to try it on.
pub type Search { project_name: Name, project: Project, remnants: List<(RemnantId, Remnant)> }
  where not remnants.is_empty()

pub fn Search.run(self) -> List<Offer> {
  @remnants.filter_map(((id, remnant)) => Offer.find(@project_name, @project.pieces, id, remnant))
}

// Returns the same search until it's passed to `finish`.
pub fn Feed.next_search(self, state: State) -> Search? {
  for (project_name, project) in state.projects.owned_by(state.roster.admit(@pass)) {
    untried = state.stock.for_sale.all().after(@searched_through.get(project.id) else 0)
    remnants = untried.limit(remnants_per_search).to_list()
    if not remnants.is_empty() { return Search { project_name, project, remnants } }
  }

  none
}

pub fn Feed.finish(edit self, search: Search, state: State) {
  (last_id, _) = search.remnants[search.remnants.size - 1]
  @searched_through[search.project.id] = last_id

  // Forget the projects that were unsubscribed, or a long connection would keep growing.
  owned = state.projects.owned_by(state.roster.admit(@pass))
  @searched_through.retain((id, _) => owned.any(((_, project)) => project.id == id))
}

pub fn Feed.mark_shown(edit self, id: RemnantId) { @shown.add(id) }

// ## Sales

pub fn Feed.is_behind_on_sales(self, state: State) -> Bool {
  @sale_count != state.stock.sale_count()
}

// Returns the sales to announce.
pub fn Feed.take_sales(edit self, state: State) -> List<RemnantId> {
  claim succeeds == state.roster.accepts(@pass)

  // They're just the sold remnants that the student was offered, and hasn't heard of here.
  claim if succeeds {
    every id: Int {
      result.has(id)
        == (state.stock.is_sold(id)
          and not (old @announced).has(id)
          and (state.offers.entries.has((@pass.name, id)) or (old @shown).has(id)))
    }
  }

  offered = Set.of(state.offers.offered_to(state.roster.admit(@pass))).union(@shown)
  sold = offered.keys().filter(id => state.stock.is_sold(id))
  unheard = sold.filter(id => not @announced.has(id))

  prove every id: Int {
    sold.has(id) == (offered.has(id) and state.stock.is_sold(id))
  }

  prove every id: Int { unheard.has(id) == (sold.has(id) and not @announced.has(id)) }

  @shown.retain(id => not state.stock.is_sold(id))
  @announced = Set.of(sold)
  @sale_count = state.stock.sale_count()
  unheard.sorted()
}
