// Which failure a run ends with, and what's drained before it.
import cores
import stagering { Graph, Options, Ring, Unfinished }
import tasks

// The steps are the feed, three stages that may run side by side, and the drain.
type Step = Int where 0 <= it <= 4
type Batch = Int where 0 <= it < 5
data Broken { batch: Batch, step: Step }
type Lanes = Size where 1 <= it <= 6
type Threads = Size where 1 <= it <= 4

locked port Drained = Batches { add, all }

type Batches { numbers: List<Int> = [] }

fn Batches.add(edit self, number: Int) { @numbers.push(number) }

fn Batches.all(self) -> List<Int> { @numbers }

// Earlier jobs take longer, so later ones tend to fail first.
fn attempt(broken: [Broken], batch: Int, step: Int) {
  _ = tasks.sleep(1ms * (50 - 5 * batch - step))
  if broken.first_where(it => it.batch == batch and it.step == step) is some(it) { fail it }
}

locked port Steps = Ring<Int>

fn ring(lanes: [Lanes]) -> Ring<Int> {
  var graph = Graph<Int>.new()
  for step in 1..=3 {
    graph.stage_with_lanes("stage {step}", List.filled(lanes[step - 1], step))
  }

  graph.plan().ring((), ())
}

// Five batches of one record come at once, and a sixth would come after a day.
fn run(broken: [Broken], threads: Size) {
  cores.each(
    threads,
    _ => stagering.serve(
      Steps,
      feed: (edit _, edit writes) => {
        if writes.first == 5 { _ = tasks.sleep(24h) } else { attempt(broken, writes.first, 0) }
        1
      },
      work: (edit step, reads, edit _) => attempt(broken, reads.first, step),
      drain: (edit _, reads) => {
        attempt(broken, reads.first, 4)
        Drained.add(reads.first)
      },
    ),
  )
}

test "a run fails where a plain loop over the batches would, and doesn't wait for more input" (
  one: Broken,
  others: List<Broken>,
  threads: Threads,
  lanes: [Lanes; 3],
) with Drained = Batches {}, Steps = ring(each([1; 3], lanes)) {
  broken = others + [one]
  first = broken.min_by(it => (it.batch, it.step)) else panic("there's at least one")
  start = Clock.monotonic()
  var failure: Broken? = none
  simulate(only: [], () => run(broken, threads) catch Broken(it) { failure = it })
  expect failure == first
  expect run(broken, 1) succeeds  // A ring runs only once.
  expect Drained.all() == List.filled_by(first.batch, batch => batch)
  expect Clock.monotonic() - start < 1h
  expect Steps.collect() fails Unfinished {}
  expect Steps.report().batches == first.batch
}

test "a lane's failure gives way to a slower one on an earlier batch" with Drained = Batches {} {
  var graph = Graph<Int>.new()
  graph.stage_with_lanes("stage", [1, 1, 1, 1])
  with Steps = graph.plan().ring((), (), Options { batch_size: 1 }) {
    failures = simulate(only: [], () => tasks.map_index(4, _ => serve_twenty()))
    expect failures.filter_map(failure => failure) == [5]
    expect Drained.all() == [0, 1, 2, 3, 4]
    expect Steps.collect_lanes() fails Unfinished {}
  }
}

data BadRecord { number: Int }

// Returns the record whose failure this thread ends with, if any.
fn serve_twenty() -> Int? {
  stagering.serve(
    Steps,
    feed: (edit _, edit writes) => if writes.first < 20 { 1 } else { 0 },
    work: (edit _, reads, edit _) => {
      if reads.first == 4 { _ = tasks.sleep(200ms) }
      if reads.first == 5 { _ = tasks.sleep(100ms) }
      if reads.first is 5 | 6 { fail BadRecord { number: reads.first } }
    },
    drain: (edit _, reads) => Drained.add(reads.first),
  ) catch BadRecord { number } {
    return number
  }

  none
}
