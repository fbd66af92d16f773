// Shares the machine's cores among the students who are searching. Their work is done in short
// steps, and a core that comes free goes to the student who has had the least time. So one
// student's share doesn't depend on the size of another's projects.
import cores
import sorted { SortedSet }
import tasks
import server/listener
import ./name { Name }

// What a step should take. Longer ones keep others waiting, and shorter ones waste the cores.
const step_time = 5ms

// A step is sized by the one before it, but slow items can follow quick ones. So a step of several
// is given up if it takes this long, or it would keep the other students from its core.
const max_step_time = 100ms

// How far a student may fall behind the others and still catch up. It has to cover a long step, or
// whoever paused to send offers would lose what they were owed for waiting.
const max_credit = max_step_time

const given_a_core = tasks.Notify.new()

pub shared port CoreShare = Rota { ask, is_running, step_size, finish_step, give_up_step, leave }

// However a student's work ends, this is dropped, and that frees their core.
unique type Visit { student: Name } cleanup CoreShare.leave(student)

// Does `items.filter_map(f)` on this student's share. A student's calls mustn't overlap. Returns
// none if the task is canceled or the server is stopping.
pub fn filter_map<T, R: Copy + Owned>(student: Name, items: [T], f: pure fn(T) -> R?) -> List<R>? {
  claim if result is some(all) { identical(all, items.filter_map(f)) }

  _visit = Visit { student }
  var found = List<R>(), done = 0
  while done < items.size {
    invariant 0 <= done <= items.size and identical(found, items[..done].filter_map(f))

    if not wait_for_core(student) { return none }
    step = items[done..].first_items(CoreShare.step_size(student))
    results =
      run_step(student, step.size, () => cores.compute(() => step.filter_map(f))) else continue
    found.append(results)
    done += step.size
  }

  found
}

// Runs a step of `size` items, and charges the student for its time. Returns none if it's given up.
// A single item never is for being slow, since it can't be split.
fn run_step<R>(student: Name, size: Size, work: fn() -> R?) -> R? {
  began = Clock.monotonic()
  outcome = tasks.limit_waits(if size > 1 { max_step_time } else { forever }, work)
  time = Clock.monotonic() - began
  if outcome is none {
    CoreShare.give_up_step(student, time)
  } else {
    CoreShare.finish_step(student, size, time)
  }

  outcome
}

fn wait_for_core(student: Name) -> Bool {
  CoreShare.ask(student)
  given_a_core.derive_from_text(student).wait_until(forever, () => CoreShare.is_running(student))
    and not tasks.is_canceled()
    and not listener.is_stopping()
}

pub type StepSize = Int where it >= 1

type Account { time_had: Duration = 0s, step_size: StepSize = 1 }

pub type Rota {
  core_count: Int,
  accounts: Map<Name, Account> = Map(),
  running: Set<Name> = Set(),

  // The students who want a core, in order of the time that they've had.
  waiting: SortedSet<(Duration, Name)> = SortedSet(),

  // Nobody counts as having had less than this, or they could save up while they were away, and
  // then keep the others waiting.
  least_time: Duration = 0s,
}

pub fn Rota.new(core_count: Int) -> Rota { Rota { core_count } }

// A student who has a core keeps it, unless someone who has had less time is waiting.
pub fn Rota.ask(edit self, student: Name) {
  @running.swap_remove(student)
  edit account = @accounts.get_or_insert(student, Account {})
  account.time_had = max(account.time_had, @least_time)
  _ = @waiting.add((account.time_had, student))
  @fill_cores()
}

pub fn Rota.is_running(self, student: Name) -> Bool { @running.has(student) }

pub fn Rota.step_size(self, student: Name) -> StepSize {
  (@accounts.get(student) else Account {}).step_size
}

// The step's `count` of items and its time decide the size of the next.
pub fn Rota.finish_step(edit self, student: Name, count: Size, time: Duration) {
  edit account = @accounts.get_or_insert(student, Account {})
  account.time_had += time
  account.step_size = if time <= step_time / 2 {
    max(count * 2, 1)
  } else {
    max(count / time.micros().ceil_div(step_time.micros()), 1)
  }
}

// The step's items are tried again, beginning with one by itself.
pub fn Rota.give_up_step(edit self, student: Name, time: Duration) {
  edit account = @accounts.get_or_insert(student, Account {})
  account.time_had += time
  account.step_size = 1
}

pub fn Rota.leave(edit self, student: Name) {
  @running.swap_remove(student)
  if @accounts.get(student) is some(account) { _ = @waiting.remove((account.time_had, student)) }
  @fill_cores()
}

fn Rota.fill_cores(edit self) {
  while @running.size < @core_count and @waiting.pop_first() is some((time_had, student)) {
    @least_time = max(@least_time, time_had - max_credit)
    @running.add(student)
    given_a_core.derive_from_text(student).wake_all()
  }
}
