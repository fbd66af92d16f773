// Works out what one of a student's connections has yet to be told, by comparing what it has been
// told with the saved state. Nothing is queued, so a student who is away or slow costs nothing.
import ./name { Name }
import ./offer { Offer }
import ./projects { Project, ProjectId }
import ./roster { Pass }
import ./state { State }
import ./stock { Remnant, RemnantId }

// This bounds the memory that a connection holds, and how long other news waits for a search.
const remnants_per_search = 16

pub type Feed {
  pub readonly pass: Pass,

  // The last remnant that each project was tried on.
  searched_through: Map<ProjectId, RemnantId> = Map(),
}

pub fn Feed.new(pass: Pass) -> Feed { Feed { pass } }

// A project, and the next remnants to try it on.
pub type Search { project_name: Name, project: Project, remnants: List<(RemnantId, Remnant)> }
  where not remnants.is_empty()

pub fn Search.run(self) -> List<Offer> {
  @remnants.filter_map(((id, remnant)) => Offer.find(@project_name, @project.pieces, id, remnant))
}

// Returns the same search until it's passed to `finish`.
pub fn Feed.next_search(self, state: State) -> Search? {
  for (project_name, project) in state.projects.owned_by(state.roster.admit(@pass)) {
    untried = state.stock.for_sale.all().after(@searched_through.get(project.id) else 0)
    remnants = untried.limit(remnants_per_search).to_list()
    if not remnants.is_empty() { return Search { project_name, project, remnants } }
  }

  none
}

pub fn Feed.finish(edit self, search: Search, state: State) {
  (last_id, _) = search.remnants[search.remnants.size - 1]
  @searched_through[search.project.id] = last_id

  // Forget the projects that were unsubscribed, or a long connection would keep growing.
  owned = state.projects.owned_by(state.roster.admit(@pass))
  @searched_through.retain((id, _) => owned.any(((_, project)) => project.id == id))
}

// It's news too that the student's token has been replaced.
pub fn Feed.has_news(self, state: State) -> Bool {
  (@next_search(state) is not none) catch _ { true }
}
