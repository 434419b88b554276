// Runs that lose a thread to a panic, which the program contains.
import cores
import sim
import stagering { Canceled, Graph, Options, Ring, Unfinished }
import tasks

const batch_count = 4

// The steps are the feed, two stages that may run side by side, and the drain.
type Step = Int where 0 <= it <= 3
type Batch = Int where 0 <= it < batch_count
type Threads = Size where 1 <= it <= 4
type Millis = Size where it <= 20
data Job { batch: Batch, step: Step }

type Ending = finished | canceled | panicked

locked port Steps = Ring<Int>

with Steps = ring()

fn ring() -> Ring<Int> {
  var graph = Graph<Int>.new()
  for step in 1..=2 { graph.stage("stage {step}", step) }
  graph.plan().ring((), (), Options { batch_size: 1, batches: 2 })
}

fn do_job(batch: Int, step: Int, buggy: Job?) {
  _ = tasks.sleep(1ms)
  if buggy == Job { batch, step } { panic("a bug") }
}

fn serve(buggy: Job?) {
  stagering.serve(
    Steps,
    feed: (edit _, edit writes) => {
      if writes.first == batch_count { return 0 }
      do_job(writes.first, 0, buggy)
      1
    },
    work: (edit step, reads, edit _) => do_job(reads.first, step, buggy),
    drain: (edit _, reads) => do_job(reads.first, 3, buggy),
  )
}

fn contain(thread: concurrent fn() fails Canceled) -> Ending {
  tasks.isolated(() => thread()) catch problem {
    return if problem is Canceled {} { :canceled } else { :panicked }
  }

  :finished
}

test "a panic in any job cancels the other threads" (buggy: Job, threads: Threads) {
  sim.allow_panics(1)
  endings = simulate(only: [], () => tasks.map_index(threads, _ => contain(() => serve(buggy))))
  expect endings.count(ending => ending == :canceled) == threads - 1 and endings.has(:panicked)
  expect Steps.collect() fails Unfinished {}
}

// Another task's panic can stop a thread while it works, while it waits, or just after it's woken.
test "a run that loses a thread at any moment either finishes or is canceled" (
  after: Millis,
  others: Threads,
) {
  sim.allow_panics(1)
  sim.set_max_delay(0ms)
  endings = simulate(only: [], () => tasks.map_index(others + 1, thread => contain(() => {
    if thread > 0 { return serve(none) }
    _ = tasks.all(
      () => serve(none),
      () => {
        _ = tasks.sleep(1ms * after)
        panic("a bug")
      },
    )
  })))

  if endings.has(:finished) {
    expect endings.count(ending => ending == :finished) == others
    expect Steps.report().batches == batch_count
    expect Steps.collect() succeeds
  } else {
    expect endings.count(ending => ending == :canceled) == others
    expect Steps.collect() fails Unfinished {}
  }
}

test "a panic that's passed on isn't hidden by another thread's `Canceled`" (
  buggy: Job,
  threads: Threads,
) {
  sim.allow_panics(1)
  expect simulate(only: [], () => cores.each(threads, _ => {
    tasks.isolated(() => serve(buggy)) catch tasks.StopReport(report) {
      // The program may log it first.
      _ = tasks.sleep(10ms)
      fail report
    }
  })) fails tasks.StopReport { .. }
}
