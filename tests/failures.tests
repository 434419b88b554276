// Which failure a run ends with, and what's drained before it.
import cores
import stagering { Graph, Ring, Unfinished }
import tasks

// The steps are the feed, three stages that may run side by side, and the drain.
type Step = Int where 0 <= it <= 4
type Batch = Int where 0 <= it < 5
data Broken { batch: Batch, step: Step }
type Threads = Size where 1 <= it <= 4

locked port Drained = Batches { add, all }

type Batches { numbers: List<Int> = [] }

fn Batches.add(edit self, number: Int) { @numbers.push(number) }

fn Batches.all(self) -> List<Int> { @numbers }

// Earlier jobs take longer, so later ones tend to fail first.
fn attempt(broken: [Broken], batch: Int, step: Int) {
  _ = tasks.sleep(1ms * (50 - 5 * batch - step))
  if broken.first_where(it => it.batch == batch and it.step == step) is some(it) { fail it }
}

locked port Steps = Ring<Int>

fn ring() -> Ring<Int> {
  var graph = Graph<Int>.new()
  for step in 1..=3 { graph.stage("stage {step}", step) }
  graph.plan().ring((), ())
}

// Five batches of one record come at once, and a sixth would come after a day.
fn run(broken: [Broken], threads: Size) {
  cores.each(
    threads,
    _ => stagering.serve(
      Steps,
      feed: (edit _, edit writes) => {
        if writes.first == 5 { _ = tasks.sleep(24h) } else { attempt(broken, writes.first, 0) }
        1
      },
      work: (edit step, reads, edit _) => attempt(broken, reads.first, step),
      drain: (edit _, reads) => {
        attempt(broken, reads.first, 4)
        Drained.add(reads.first)
      },
    ),
  )
}

test "a run fails where a plain loop over the batches would, and doesn't wait for more input" (
  one: Broken,
  others: List<Broken>,
  threads: Threads,
) with Drained = Batches {}, Steps = ring() {
  broken = others + [one]
  first = broken.min_by(it => (it.batch, it.step)) else panic("there's at least one")
  start = Clock.monotonic()
  var failure: Broken? = none
  simulate(only: [], () => run(broken, threads) catch Broken(it) { failure = it })
  expect failure == first
  expect run(broken, 1) succeeds  // A ring runs only once.
  expect Drained.all() == List.filled_by(first.batch, batch => batch)
  expect Clock.monotonic() - start < 1h
  expect Steps.collect() fails Unfinished {}
  expect Steps.report().batches == first.batch
}
