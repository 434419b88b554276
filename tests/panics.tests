// Runs that lose a thread to a panic, which the program contains.
import cores
import sim
import stagering { Canceled, Unfinished }
import tasks
import ./helpers/jobs { Job, Steps, all_steps, readers, ring_of, serve }
import ./helpers/ticks { spend }

const batch_count = 4

with Steps = ring_of(readers(lanes: [1, 1]), batches: 2)

// Picks a job of the feed, either stage or the drain.
data Bug { batch: Batch, row: Row }
type Batch = Int where 0 <= it < batch_count
type Row = Size where it <= 3

fn Bug.job(self) -> Job { Job { batch: @batch, step: all_steps(2)[@row] } }

type Threads = Size where 1 <= it <= 4
type Millis = Size where it <= 20
type Ending = finished | canceled | panicked

fn serve_with(bug: Bug?) {
  serve(Steps, batch_count, job => {
    spend(1)
    if bug?.job() == job { panic("a bug") }
  })
}

fn contain(thread: concurrent fn() fails Canceled) -> Ending {
  tasks.isolated(() => thread()) catch problem {
    return if problem is Canceled {} { :canceled } else { :panicked }
  }

  :finished
}

test "a panic in any job cancels the other threads" (bug: Bug, threads: Threads) {
  sim.allow_panics(1)
  endings = simulate(only: [], () => tasks.map_index(threads, _ => contain(() => serve_with(bug))))
  expect endings.count(ending => ending == :canceled) == threads - 1 and endings.has(:panicked)
  expect Steps.collect() fails Unfinished {}
}

// Another task's panic can stop a thread while it works, while it waits, or just after it's woken.
test "a run that loses a thread at any moment either finishes or is canceled" (
  after: Millis,
  others: Threads,
) {
  sim.allow_panics(1)
  sim.set_max_delay(0ms)
  endings = simulate(only: [], () => tasks.map_index(others + 1, thread => contain(() => {
    if thread > 0 { return serve_with(bug: none) }
    _ = tasks.all(
      () => serve_with(bug: none),
      () => {
        _ = tasks.sleep(1ms * after)
        panic("a bug")
      },
    )
  })))

  if endings.has(:finished) {
    expect endings.count(ending => ending == :finished) == others
    expect Steps.report().batches == batch_count
    expect Steps.collect() succeeds
  } else {
    expect endings.count(ending => ending == :canceled) == others
    expect Steps.collect() fails Unfinished {}
  }
}

test "a panic that's passed on isn't hidden by another thread's `Canceled`" (
  bug: Bug,
  threads: Threads,
) {
  sim.allow_panics(1)
  expect simulate(only: [], () => cores.each(threads, _ => {
    tasks.isolated(() => serve_with(bug)) catch tasks.StopReport(report) {
      // The program may log it first.
      _ = tasks.sleep(10ms)
      fail report
    }
  })) fails tasks.StopReport { .. }
}
