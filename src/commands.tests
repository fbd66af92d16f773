// Runs random histories of holds and sales against a plain model of the rules in README.md.
import ./feed { Feed }
import ./samples { plain, rect_at }

type Who = Int where 0 <= it <= 2
type Number = Int where 1 <= it <= 7
type Few = Int where 1 <= it <= 2
type Cut = Int where 1 <= it <= 10
type Tenths = Int where 0 <= it <= 25

// Most steps are about the first two remnants, so that lines form. Once part of one is sold, they
// are about its rest.
type Step =
  | hold(Who, first: Few, last: Number)
  | leave(Who, Few)
  | release(Who, Few)
  | sell(buyer: Who?, Few)
  | sell_part(buyer: Who?, Few, Cut)
  | wait(Tenths)
  | run_timer
  | catch_up(Who)
  | reconnect(Who)

const names: List<Name> = ["ann", "anna", "bo"]
const remnant_count = 7
const term_in_ms = 2_000

// Each remnant is published as 9x9, with flaws at its left edge that cover these rows.
const flawed_rows: List<List<Int>> = [[5, 6, 7], [0], [2, 3], [8]]

fn pass_of(who: Who) -> Pass { Pass(names[who], "token") }

type Model {
  now_in_ms: Int = 0,
  waiting: List<(Who, RemnantId)> = [],  // everyone in a line, in the order that they joined
  lapse_seconds: Map<RemnantId, Int> = Map(),
  had_turn: Set<(Who, RemnantId)> = Set(),
  sold: Set<RemnantId> = Set(),

  // For each number, the published remnant that it came from, and the rows of that which it has.
  cloths: List<(Number, List<Int>)> =
    List.filled_by(remnant_count, at => (at + 1, List.filled_by(9, row => row))),
}

fn Model.last_id(self) -> RemnantId { @cloths.size }

// The number of what's left of a published remnant.
fn Model.latest(self, origin: Number) -> RemnantId {
  (@cloths.find_last_where(cloth => cloth.0 == origin) else panic("it was published")) + 1
}

fn Model.line(self, id: RemnantId) -> List<Who> {
  @waiting.filter(entry => entry.1 == id).map(entry => entry.0)
}

fn Model.holder(self, id: RemnantId) -> Who? { @line(id).first() }

fn Model.begin_hold(edit self, id: RemnantId) {
  @lapse_seconds[id] = (@now_in_ms + term_in_ms + 999) / 1000
}

fn Model.remove(edit self, who: Who, id: RemnantId) {
  if @holder(id) == some(who) {
    @had_turn.add((who, id))
    @begin_hold(id)
  }

  @waiting.retain(entry => entry != (who, id))
}

fn Model.run_timer(edit self) {
  for id in 1..=@last_id() {
    if @holder(id) is some(who) and @lapse_seconds[id] * 1000 <= @now_in_ms { @remove(who, id) }
  }
}

fn Model.hold(edit self, who: Who, id: RemnantId) -> Text {
  if @sold.has(id) { return "sold" }
  if not @waiting.has((who, id)) {
    if @had_turn.has((who, id)) { return "had_turn" }
    if @waiting.count(entry => entry.0 == who) == 5 { return "too_many_holds" }
    if @line(id).is_empty() { @begin_hold(id) }
    @waiting.push((who, id))
  }

  "OK {(@line(id).find(who) else panic("they're in line")) + 1}\n"
}

fn Model.leave(edit self, who: Who, id: RemnantId) -> Text {
  if @sold.has(id) { return "sold" }
  if not @waiting.has((who, id)) { return "not_in_line" }
  @remove(who, id)
  "OK"
}

fn Model.release(edit self, who: Who, id: RemnantId) -> Text {
  if @sold.has(id) { return "sold" }
  if @holder(id) != some(who) { return "not_holder" }
  @remove(who, id)
  "OK"
}

fn Model.sell(edit self, buyer: Who?, id: RemnantId) -> Text {
  if @sold.has(id) { return "sold" }
  if @holder(id) is some(who) and buyer != some(who) { return "held" }
  @waiting.retain(entry => entry.1 != id)
  @sold.add(id)
  "OK"
}

fn Model.sell_part(edit self, buyer: Who?, id: RemnantId, cut: Cut) -> Text {
  reply = @sell(buyer, id)
  if reply != "OK" { return reply }
  (origin, rows) = @cloths[id - 1]
  if cut >= rows.size { return "nothing_left" }
  @cloths.push((origin, rows[cut..]))
  "OK {@last_id()}"
}

fn Model.stock_lines(self) -> List<Text> {
  var lines = List<Text>()
  for at, (origin, rows) in @cloths {
    var line = "REMNANT {at + 1} r{origin} 9x{rows.size} plain"
    for flaw in flawed_rows {
      if rows.find_where(row => flaw.has(row)) is some(y) {
        line.add(" 1x{rows.count(row => flaw.has(row))}@0,{y}")
      }
    }

    if not @sold.has(at + 1) { lines.push("{line}\n") }
  }

  lines
}

fn Model.time_word(self, id: RemnantId) -> Text {
  seconds = @lapse_seconds[id]
  "1970-01-01T00:{(seconds / 60).zero_pad(2)}:{(seconds % 60).zero_pad(2)}Z"
}

fn Model.listing(self, asker: Who?) -> Text {
  var listing = ""
  for id in 1..=@last_id() {
    for at, who in @line(id) {
      ending = if at == 0 { " {@time_word(id)}" } else { "" }
      if asker is none or asker == some(who) {
        listing.add("PLACE {id} {names[who]} {at + 1}{ending}\n")
      }
    }
  }

  listing
}

// One connection of a student's, and the lines that it has had or isn't due.
type Client { feed: Feed, settled: Set<Text> }

fn Client.new(who: Who, state: State, model: Model) -> Client {
  Client {
    feed: Feed(pass_of(who), state),
    settled: Set.of(
      model.sold.keys().filter(id => model.had_turn.has((who, id))).map(id => "RELEASED {id}")
    ),
  }
}

fn Client.catch_up(edit self, who: Who, state: State, model: Model) {
  var due = List<Text>()
  for id in 1..=model.last_id() {
    if model.had_turn.has((who, id)) { due.push("RELEASED {id}") }
    if model.holder(id) == some(who) and model.now_in_ms < model.lapse_seconds[id] * 1000 {
      due.push("HELD {id} {model.time_word(id)}")
    }
  }

  due.retain(line => not @settled.has(line))
  expect due.is_empty() or @feed.has_urgent_news(state)
  news = @feed.take_hold_news(state, Moment.from_ms(model.now_in_ms))
  expect replies.hold_lines(news).lines().sorted() == due.sorted().map(line => line[..])
  @settled.extend(due)
  _ = @feed.take_sales(state)
  expect not @feed.has_news(state)
}

fn offer_to_everyone(edit state: State, id: RemnantId) {
  for who in 0..names.size {
    _ = state.offers.record(state.roster.admit(pass_of(who)), [id], state.stock)
  }
}

fn stocked() -> State {
  var state = State {}
  for name in names { state.roster.enroll(name, "token") }
  cloth = plain(9, 9, flawed_rows.map(rows => rect_at(0, rows[0], 1, rows.size)))
  for number in 1..=remnant_count {
    id = state.stock.publish(Remnant { name: "r{number}", cloth })
    offer_to_everyone(edit state, id)
  }

  state
}

// Runs a request on both, and saves neither's changes if it's refused, as the store does.
fn compare(
  edit state: State,
  edit model: Model,
  real: fn(edit State) -> Text fails Rejection,
  modeled: fn(edit Model) -> Text,
) {
  var state_draft = copy state, model_draft = copy model
  model_draft.run_timer()
  reply = real(edit state_draft) catch reason { "{reason.name}" }
  expect reply == modeled(edit model_draft)
  if reply.starts_with("OK") {
    state = state_draft
    model = model_draft
  }
}

test "replies, listings and news agree with a plain model" (steps: List<Step>) {
  var state = stocked(), model = Model {}
  var clients = List.filled_by(names.size, who => Client(who, state, model))
  for step in steps + [:catch_up(0), :catch_up(1), :catch_up(2)] {
    timing = Timing { now: Moment.from_ms(model.now_in_ms), term: Duration.from_ms(term_in_ms) }
    latest = List.filled_by(remnant_count, at => model.latest(at + 1))
    match step {
      :hold(who, first, last) => for origin in first..=max(first, last) {
        id = latest[origin - 1]
        compare(
          edit state,
          edit model,
          draft => hold(edit draft, pass_of(who), id, timing),
          draft => draft.hold(who, id),
        )
      }
      :leave(who, origin) => compare(
        edit state,
        edit model,
        draft => {
          leave_line(edit draft, pass_of(who), latest[origin - 1], timing)
          "OK"
        },
        draft => draft.leave(who, latest[origin - 1]),
      )
      :release(who, origin) => compare(
        edit state,
        edit model,
        draft => {
          release_hold(edit draft, latest[origin - 1], names[who], timing)
          "OK"
        },
        draft => draft.release(who, latest[origin - 1]),
      )
      :sell(buyer, origin) => compare(
        edit state,
        edit model,
        draft => {
          sell(edit draft, latest[origin - 1], buyer.map(who => copy names[who]), timing)
          "OK"
        },
        draft => draft.sell(buyer, latest[origin - 1]),
      )

      // It's sent twice, as if the first reply were lost.
      :sell_part(buyer, origin, cut) => for _ in 0..2 {
        compare(
          edit state,
          edit model,
          draft => {
            name = buyer.map(who => copy names[who])
            rest_id = sell_part(edit draft, latest[origin - 1], cut, name, timing)
            offer_to_everyone(edit draft, rest_id)
            "OK {rest_id}"
          },
          draft => draft.sell_part(buyer, latest[origin - 1], cut),
        )
      }
      :wait(tenths) => model.now_in_ms += tenths * 100
      :run_timer => {
        state.holds.end_lapsed(timing)
        model.run_timer()
      }
      :catch_up(who) => clients[who].catch_up(who, state, model)
      :reconnect(who) => clients[who] = Client(who, state, model)
    }

    expect state.stock.for_sale.all().map(row => replies.remnant_line(row.key(), row.value()))
      == model.stock_lines()
    expect replies.place_lines(state.holds.all_places()) == model.listing(none)
    for who in 0..names.size {
      expect list_holds(state, pass_of(who)) == model.listing(who) + "OK\n"
    }
  }
}
