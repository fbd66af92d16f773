// Runs two connections of one student through random histories, in which either may fall behind.
import ./samples { on_grain, plain }

type Few = Int where 0 <= it <= 2
type Device = Int where 0 <= it <= 1

// Project n fits the remnants whose size is n or more.
type Step =
  | publish(size: Few)
  | sell(position: Few)
  | subscribe(project: Few)
  | unsubscribe(project: Few)
  | catch_up(Device, acknowledges: Bool)
  | reconnect(Device)

type Client {
  feed: Feed,
  offers: Set<(ProjectId, RemnantId)> = Set(),
  sales: Set<RemnantId> = Set(),
}

// What the student has heard, on any connection.
type History { offered: Set<RemnantId> = Set(), acknowledged: Set<RemnantId> = Set() }

fn ann() -> Pass { Pass("ann", "token") }

fn Client.new(state: State) -> Client { Client { feed: Feed(ann(), state) } }

fn Client.catch_up(edit self, edit state: State, edit history: History) {
  while @feed.has_news(state) {
    for id in @feed.take_sales(state) { expect history.offered.has(id) and @sales.add(id) }

    search = @feed.next_search(state) else continue
    found = search.run().map(offer => offer.remnant_id)
    for id in state.offers.record(state.roster.admit(ann()), found, state.stock) {
      expect not @sales.has(id) and @offers.add((search.project.id, id))
      @feed.mark_told_of(id)
      history.offered.add(id)
    }

    @feed.finish(search, state)
  }
}

fn Client.expect_up_to_date(self, state: State, history: History) {
  for (_, project) in state.projects.owned_by(state.roster.admit(ann())) {
    for (id, remnant) in state.stock.for_sale.all().to_list() {
      expect @offers.has((project.id, id)) == (project.pieces[0].width <= remnant.cloth.width)
    }
  }

  for (_, id) in @offers.keys() { expect @sales.has(id) != state.stock.for_sale.has(id) }
  for id in history.offered.difference(history.acknowledged) {
    expect @sales.has(id) != state.stock.for_sale.has(id)
  }
}

test "a connection that has caught up has had each offer and each sale once" (steps: List<Step>) {
  var state = State {}, history = History {}
  state.roster.enroll("ann", "token")
  student = state.roster.admit(ann())
  var clients = [Client(state), Client(state)]
  for at, step in steps + [:catch_up(0, true), :catch_up(1, true)] {
    match step {
      :publish(size) =>
        _ = state.stock.publish(Remnant { name: "r{at}", cloth: plain(size + 1, 1) })
      :sell(position) => if state.stock.for_sale.all().keys().get(position) is some(id) {
        state.stock.sell(id)
      }
      :subscribe(number) => {
        project = Project { id: "{at}", pieces: [on_grain(number + 1, 1)] }
        state.projects.subscribe(student, "p{number}", project) catch :exists {}
      }
      :unsubscribe(number) => state.projects.unsubscribe(student, "p{number}") catch :no_project {}
      :reconnect(device) => clients[device] = Client(state)
      :catch_up(device, acknowledges) => {
        clients[device].catch_up(edit state, edit history)
        clients[device].expect_up_to_date(state, history)
        if acknowledges {
          for id in clients[device].sales {
            state.offers.acknowledge_sale(student, id, state.stock)
          }

          history.acknowledged.add_all(clients[device].sales)
        }
      }
    }
  }
}
