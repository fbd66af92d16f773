// Runs classes through a Rota, as `filter_map` does, with work whose time is only counted.
import sim

type CoreCount = Int where 1 <= it <= 4
type Micros = Int where 1 <= it <= 50_000
type Searches = Int where 1 <= it <= 20
type Arrival = Int where 0 <= it <= 2_000_000

// A student's work, which comes in searches of 16 items.
data Load { arrives_at: Arrival, item_time: Micros, searches: Searches }

type Progress { done: Int = 0, step: (Int, Int)? = none, ended_at: Int? = none }

fn name_at(at: Int) -> Name { "s{at}" }

// Returns how many microseconds each student takes.
fn run_class(loads: [Load], core_count: Int) -> List<Int> {
  var rota = Rota(core_count), class = loads.map(_ => Progress {}), now = 0
  loop {
    for at, load in loads {
      edit progress = class[at]
      if load.arrives_at == now { rota.ask(name_at(at)) }
      if progress.step is some((size, ends_at)) and ends_at == now {
        rota.finish_step(name_at(at), size, 1us * (size * load.item_time))
        progress = Progress { done: progress.done + size }
        if progress.done % 16 == 0 { rota.leave(name_at(at)) }
        if progress.done < 16 * load.searches {
          rota.ask(name_at(at))
        } else {
          progress.ended_at = now
        }
      }
    }

    for at, load in loads {
      edit progress = class[at]
      if rota.is_running(name_at(at)) and progress.step is none {
        size = min(rota.step_size(name_at(at)), 16 - progress.done % 16)
        progress.step = (size, now + size * load.item_time)
      }
    }

    // Every core is used that can be, and no more.
    step_ends = class.filter_map(progress => progress.step.map(step => step.1))
    arrivals = loads.map(load => load.arrives_at).filter(time => time > now)
    present = class.count(progress => progress.ended_at is none) - arrivals.size
    expect step_ends.size == min(present, core_count)
    now = (step_ends + arrivals).min() else break
  }

  List.filled_by(
    loads.size,
    at => (class[at].ended_at else panic("everyone finishes")) - loads[at].arrives_at,
  )
}

// Beyond their share, a student may wait for a step in progress before each search, and for each of
// the others' first and last steps.
fn fair_time(load: Load, loads: [Load], core_count: Int) -> Int {
  longest_step = max(loads.map(other => other.item_time).max() else 0, step_time.micros())
  share = 16 * load.searches * load.item_time * loads.size / min(loads.size, core_count)
  share + (load.searches + 2 * loads.size) * longest_step
}

test "each student's wait goes by their own work and the size of the class" (
  class: List<Load>,
  core_count: CoreCount,
) {
  loads = class.first_items(10)
  credit = loads.size * max_credit.micros()  // Those who arrive later may have some.
  for at, time in run_class(loads, core_count) {
    expect time <= fair_time(loads[at], loads, core_count) + credit
  }
}

test "a small search gets its share beside thirty large ones that keep in step" {
  small = Load { arrives_at: each(0, 2_000_000), item_time: each(3, 300), searches: 20 }
  large = Load { arrives_at: 0, item_time: each(3_500, 46_000), searches: 5 }
  loads = List.filled(30, large) + [small]
  core_count = each(1, 4)
  expect run_class(loads, core_count)[30] <= fair_time(small, loads, core_count)
}

test "a student who was away has saved up only a little time" {
  early = Load { arrives_at: 0, item_time: 10_000, searches: 15 }
  late = Load { ..early, arrives_at: 2_000_000 }

  // The first has 0.4 s of work left when the second arrives, and then gets half of the core.
  expect run_class([early, late], 1)[0] <= 2_820_000 + max_credit.micros()
}

test "students who share a core each get their own results in order, even if one gives up"
    with CoreShare = Rota(1) {
  items = List.filled_by(40, at => at)
  results = simulate(only: [], () => tasks.map_index(4, at => {
    patience = if at == 0 { 1ms } else { forever }
    tasks.limit_waits(patience, () => filter_map(name_at(at), items, item => if item % 4 == at {
      some(item)
    } else {
      none
    }))
  }))

  for at, result in results {
    expect result == some(items.filter(item => item % 4 == at)) or (at == 0 and result is none)
    expect not CoreShare.is_running(name_at(at))
  }
}

// Takes the steps that `filter_map` would for items that take these times, and returns the size of
// each that finishes. Real work takes no time in a test, so this sleeps instead.
fn sleep_through(student: Name, item_times: [Duration]) -> List<Int> {
  _visit = Visit { student }
  var sizes = List<Int>()
  while sizes.sum() < item_times.size {
    expect wait_for_core(student)
    step = item_times[sizes.sum()..].first_items(CoreShare.step_size(student))
    size = run_step(student, step.size, () => {
      if step.all(time => tasks.sleep(time) is :woke) { some(step.size) } else { none }
    })

    sizes.push(size else continue)
  }

  sizes
}

test "when slow items follow quick ones, another student waits for at most 100 ms of them"
    with CoreShare = Rota(1) {
  sim.set_max_delay(0ms)
  (sizes, waited) = tasks.all(
    () => sleep_through("quilter", List.filled(15, 0ms) + List.filled(16, 40ms)),
    () => {
      expect tasks.sleep(10ms) is :woke
      asked_at = Clock.monotonic()
      expect sleep_through("fay", [0ms]) == [1]
      Clock.monotonic() - asked_at
    },
  )

  // The quick items lead to a step of all 16 slow ones, which would keep the core for 640 ms.
  expect waited <= 100ms
  expect sizes == [1, 2, 4, 8] + List.filled(16, 1)
}

test "a single item is never given up, however slow it is" with CoreShare = Rota(1) {
  expect sleep_through("quilter", [10s, 10s]) == [1, 1]
}
