// These tests break each rule that `State.rules` checks as it runs, which the commands never do.
import ./roster { Pass }
import ./samples { plain }
import ./stock { Remnant }

fn is_allowed(before: State, after: State) -> Bool {
  var tx = saved_state.fake_tx("", Moment.epoch())
  tx.skip_proof()
  saved_state.run_rules(before, after, edit tx)
  tx.broken_rule is none
}

fn published(width: Int = 9) -> State {
  var state = State {}
  state.roster.enroll("ann", "token")
  _ = state.stock.publish(Remnant { name: "linen", cloth: plain(width, 9) })
  state
}

fn offered() -> State {
  var state = published()
  expect state.offers.record(state.roster.admit(Pass("ann", "token")), [1], state.stock) == [1]
  state
}

fn sold(take state: State) -> State {
  state.stock.sell(1)
  state
}

test "an offer can't be forgotten before the sale" {
  expect is_allowed(sold(offered()), sold(published()))
  expect not is_allowed(offered(), published())
}

test "a sold remnant can't be offered" {
  expect is_allowed(published(), offered())
  expect not is_allowed(sold(published()), sold(offered()))
}

test "a remnant can't change, or come back once it's sold" {
  expect is_allowed(published(), sold(published()))
  expect not is_allowed(published(), published(width: 8))
  expect not is_allowed(sold(published()), published())
}
