// Ends holds when their time is up, with no request needed.
import tasks
import ./holds { Timing }
import ./state { change, database }

// A hold lapses on a whole second, so this looks at the start of each. It runs until it's canceled.
pub fn watch(hold_term: Duration) {
  while tasks.sleep(time_to_next_second(Clock.now())) is :woke { try_to_save(hold_term) }
}

fn time_to_next_second(now: Moment) -> Duration { now.round_down(1s) + 1s - now }

pub fn try_to_save(hold_term: Duration) {
  save(hold_term) catch failure { Log.line("can't end the holds that have lapsed: {failure}") }
}

// Ends each hold that has lapsed, and begins the next.
pub fn save(hold_term: Duration) {
  if database.state().holds.lapsed(Clock.now()).is_empty() { return }
  change((state, tx) => {
    tx.allow_when_full()
    state.holds.end_lapsed(Timing { now: tx.now, term: hold_term })
  })
}
