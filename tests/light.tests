// Runs whose stages are so brief that one thread takes a batch through them all.
import cores
import sim
import stagering { Canceled, Graph, Options, Ring, Unfinished }
import tasks
import ./helpers/ticks { SlowClock }

with Clock = SlowClock.new(tick: 25us)

// The steps are the feed, three stages that may run side by side, and the drain. Each counts the
// batches that it has finished.
type Step = Int where 0 <= it <= 4
type Threads = Size where 1 <= it <= 4
data Broken {}

locked port Steps = Ring<(Int, Int), Int, Int>

fn ring() -> Ring<(Int, Int), Int, Int> {
  var graph = Graph<(Int, Int)>.new()
  for step in 1..=3 { graph.stage("stage {step}", (step, 0)) }
  graph.plan().ring(0, 0, Options { batch_size: 1 })
}

// A job takes 50 us by the clock, and then whatever `extra` does, given its batch and step.
fn run<E: Copy>(threads: Size, batches: Int, extra: concurrent fn(Int, Int) fails E) {
  sim.set_max_delay(0ms)
  cores.each(threads, _ => serve(batches, extra))
}

fn serve<E: Copy>(batches: Int, extra: concurrent fn(Int, Int) fails E) {
  stagering.serve(
    Steps,
    feed: (edit count, edit writes) => {
      if writes.first == batches { return 0 }
      do_job(edit count, writes.first, () => extra(writes.first, 0))
      1
    },
    work: (edit stage, reads, edit _) => {
      step = stage.0
      do_job(edit stage.1, reads.first, () => extra(reads.first, step))
    },
    drain: (edit count, reads) => do_job(edit count, reads.first, () => extra(reads.first, 4)),
  )
}

fn do_job<E>(edit count: Int, batch: Int, extra: fn() fails E) {
  expect batch == count
  _ = tasks.sleep(2ms)
  extra()
  count += 1
}

test "a failure partway through a light batch stops the run just there" (
  broken: Step,
  threads: Threads,
) with Steps = ring() {
  expect simulate(only: [], () => run(threads, 50, (batch, step) => {
    if batch == 40 and step == broken { fail Broken {} }
  })) fails Broken {}

  expect Steps.report().batches == 40
  expect Steps.collect() fails Unfinished {}
}

// These batches come once the ring has settled on its pace.
type Late = Int where 40 <= it <= 43
data BrokenAt { batch: Late, step: Step }

test "of several failures in light batches, the run ends with the one that a plain loop would meet" (
  one: BrokenAt,
  others: List<BrokenAt>,
  threads: Threads,
) with Steps = ring() {
  broken = others + [one]
  first = broken.min_by(it => (it.batch, it.step)) else panic("there's at least one")
  var failure: BrokenAt? = none
  simulate(
    only: [],
    () => run(threads, 50, (batch, step) => {
      here = broken.first_where(it => it.batch == batch and it.step == step) else return

      // This gives the later ones time to fail first.
      if here == first { _ = tasks.sleep(50ms) }
      fail here
    }) catch BrokenAt(it) {
      failure = it
    },
  )

  expect failure == first and Steps.report().batches == first.batch
}

test "every batch is drained while a feed that was brief waits" with Steps = ring() {
  pause_at = each(40..44)
  run(each(1..=4), 50, (batch, step) => if batch == pause_at and step == 0 {
    _ = tasks.sleep(1s)
    expect Steps.report().batches == batch
  })

  expect Steps.collect().stages == [(1, 50), (2, 50), (3, 50)]
}

test "a light ring holds at most a batch for each thread, before a stall and after it"
    with Steps = ring() {
  threads = each(1..=4)
  run(threads, 80, (batch, step) => {
    drained = Steps.report().batches
    if batch == 50 and step == 4 { _ = tasks.sleep(1s) }
    if batch >= 40 and step == 0 and drained != 50 { expect batch - drained < threads }
  })
}

test "stages that turn heavy are spread over the threads again" with Steps = ring() {
  run(3, 80, (batch, step) => if batch >= 40 and 1 <= step <= 3 { _ = tasks.sleep(1s) })

  // One thread would need 120 s.
  expect Sim.now() < 50_000
}

test "each step of a light batch is charged its own time" with Steps = ring() {
  run(each(1..=4), 100, (_, step) => if step == 2 { _ = tasks.sleep(2ms) })
  expect Steps.report().timings.map(timing => timing.busy) == [5ms, 5ms, 10ms, 5ms, 5ms]
}

test "no job starts once its thread is past its deadline" with Steps = ring() {
  limit = 401ms + 2ms * each(0..4)
  expect tasks.within(limit, () => run(1, 100, (_, _) => {})) fails Canceled {}
  expect Steps.report().batches == 40
}

test "a panic that the program contains cancels the threads that keep watch" with Steps = ring() {
  buggy = each(0..=4)
  sim.allow_panics(1)
  were_canceled = tasks.map_index(3, _ => {
    tasks.isolated(() => serve(50, (batch, step) => {
      if batch == 40 and step == buggy { panic("a bug") }
    })) catch problem {
      return problem is Canceled {}
    }

    false
  })

  expect were_canceled.count(it => it) == 2
}

locked port Plain = Ring<Int>

test "a stage can't read a field that only its thread's last job declared" {
  var graph = Graph<Int>.new()
  raw = graph.input("raw", 8)
  graph.stage("reader", 0, reads: [raw])
  graph.stage("nosy", 1)
  plan = graph.plan()
  sim.allow_panics(1)
  expect tasks.isolated(() => with Plain = plan.ring((), (), Options { batch_size: 1 }) {
    stagering.serve(
      Plain,
      feed: (edit _, edit writes) => if tasks.sleep(2ms) is :woke and writes.first < 50 {
        1
      } else {
        0
      },
      work: (edit stage, reads, edit _) => if stage == 0 or reads.first == 40 {
        expect reads.number(raw, 0) == 0
      },
      drain: (edit _, _) => {},
    )
  }) fails tasks.StopReport { .. }
}

test "changes of pace never copy a page" with Clock = SlowClock.new(tick: 5us) {
  var graph = Graph<Int>.new()
  raw = graph.input("raw", 100_000)
  graph.stage("left", 0, reads: [raw])
  graph.stage("right", 0, reads: [raw])
  graph.stage("change", 0, reads: [raw], writes: [raw])
  plan = graph.plan()
  allocated = sim.bytes_allocated(() => {
    with Plain = plan.ring((), (), Options { batch_size: 10, batches: 2 }) {
      cores.each(
        3,
        _ => stagering.serve(
          Plain,
          feed: (edit _, edit writes) => if writes.first < 3000 { 10 } else { 0 },
          work: (edit _, reads, edit _) => {
            is_light = reads.first % 1000 < 900
            _ = tasks.sleep(if is_light { 2ms } else { 100ms })
          },
          drain: (edit _, _) => {},
        ),
      )
    }
  })

  // One copy of a column would be a third megabyte.
  expect 2_000_000 <= allocated < 3_000_000
}
