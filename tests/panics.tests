// Runs that lose a thread to a panic. foreign_fields.tests and ../batch.tests have more of the
// mistakes that cause one.
import cores
import sim
import stagering { Canceled, Graph, Options, Ring, Unfinished }
import tasks
import ./helpers/full_batches { Timed, feed_batches, serve_batches, timed }
import ./helpers/jobs { Job, Steps, all_steps, readers, ring_of, serve }
import ./helpers/ticks { SlowClock, spend }

const batch_count = 4

with Steps = ring_of(readers(lanes: [1, 1]), batches: 2)

// Picks a job of the feed, either stage or the drain.
data Bug { batch: Batch, row: Row }
type Batch = Int where 0 <= it < batch_count
type Row = Size where it <= 3

fn Bug.job(self) -> Job { Job { batch: @batch, step: all_steps(2)[@row] } }

type Threads = Size where 1 <= it <= 4
type Millis = Size where it <= 20
type Ending = finished | canceled | panicked

fn serve_with(bug: Bug?) {
  serve(Steps, batch_count, job => {
    spend(1)
    if bug?.job() == job { panic("a bug") }
  })
}

fn contain(thread: concurrent fn() fails Canceled) -> Ending {
  tasks.isolated(() => thread()) catch problem {
    return if problem is Canceled {} { :canceled } else { :panicked }
  }

  :finished
}

test "a panic in any job cancels the other threads" (bug: Bug, threads: Threads) {
  sim.allow_panics(1)
  endings = simulate(only: [], () => tasks.map_index(threads, _ => contain(() => serve_with(bug))))
  expect endings.count(ending => ending == :canceled) == threads - 1 and endings.has(:panicked)
  expect Steps.collect() fails Unfinished {}
}

// Another task's panic can stop a thread while it works, while it waits, or just after it's woken.
test "a run that loses a thread at any moment either finishes or is canceled" (
  after: Millis,
  others: Threads,
) {
  sim.allow_panics(1)
  sim.set_max_delay(0ms)
  endings = simulate(only: [], () => tasks.map_index(others + 1, thread => contain(() => {
    if thread > 0 { return serve_with(bug: none) }
    _ = tasks.all(
      () => serve_with(bug: none),
      () => {
        _ = tasks.sleep(1ms * after)
        panic("a bug")
      },
    )
  })))

  if endings.has(:finished) {
    expect endings.count(ending => ending == :finished) == others
    expect Steps.report().batches == batch_count
    expect Steps.collect() succeeds
  } else {
    expect endings.count(ending => ending == :canceled) == others
    expect Steps.collect() fails Unfinished {}
  }
}

test "a panic that's passed on isn't hidden by another thread's `Canceled`" (
  bug: Bug,
  threads: Threads,
) {
  sim.allow_panics(1)
  expect simulate(only: [], () => cores.each(threads, _ => {
    tasks.isolated(() => serve_with(bug)) catch tasks.StopReport(report) {
      // The program may log it first.
      _ = tasks.sleep(10ms)
      fail report
    }
  })) fails tasks.StopReport { .. }
}

test "a feed that claims more records than there are slots panics" {
  sim.allow_panics(1)
  expect tasks.isolated(() => with Timed = timed(readers(lanes: [1])) {
    stagering.serve(
      Timed,
      feed: (edit _, edit writes) => writes.size + 1,
      work: (edit _, _, edit _) => {},
      drain: (edit _, _) => {},
    )
  }) fails tasks.StopReport { .. }
}

test "a stage's panic ends the run, even if only its own thread is isolated"
    with Timed = timed(readers(lanes: [1, 1])) {
  sim.allow_panics(1)
  expect cores.each(
    each(1..=4),
    _ => tasks.isolated(
      () => stagering.serve(
        Timed,
        feed: (edit _, edit writes) => feed_batches(100, writes),
        work: (edit lane, reads, edit _) => if lane.position == 1 and reads.first > 0 {
          panic("a bug")
        },
        drain: (edit _, _) => {},
      )
    ),
  ) fails tasks.StopReport { .. }

  expect Timed.collect() fails Unfinished {}
}

test "a panic that the program contains doesn't leave the next thread waiting for ever"
    with Timed = timed(readers(lanes: [1])) {
  sim.allow_panics(1)
  expect tasks.isolated(
    () => stagering.serve(
      Timed,
      feed: (edit _, edit writes) => feed_batches(3, writes),
      work: (edit _, reads, edit _) => if reads.first == 0 { panic("a bug") },
      drain: (edit _, _) => {},
    )
  ) fails tasks.StopReport { .. }

  expect serve_batches(3, 1s) fails Canceled {}
}

test "a panic that the program contains cancels the threads that keep watch"
    with Clock = SlowClock.new(tick: 25us), Steps = ring_of(readers(lanes: [1, 1, 1])) {
  buggy = Job { batch: 40, step: each(all_steps(3)) }
  sim.allow_panics(1)
  were_canceled = tasks.map_index(3, _ => {
    tasks.isolated(() => serve(Steps, 50, job => {
      spend(2)
      if job == buggy { panic("a bug") }
    })) catch problem {
      return problem is Canceled {}
    }

    false
  })

  expect were_canceled.count(it => it) == 2
}

locked port Plain = Ring<Int>

test "a stage can't read a field that only its thread's last job declared"
    with Clock = SlowClock.new(tick: 25us) {
  var graph = Graph<Int>.new()
  raw = graph.input("raw", 8)
  graph.stage("reader", 0, reads: [raw])
  graph.stage("nosy", 1)
  plan = graph.plan()
  sim.allow_panics(1)
  expect tasks.isolated(() => with Plain = plan.ring((), (), Options { batch_size: 1 }) {
    stagering.serve(
      Plain,
      feed: (edit _, edit writes) => if tasks.sleep(2ms) is :woke and writes.first < 50 {
        1
      } else {
        0
      },
      work: (edit stage, reads, edit _) => if stage == 0 or reads.first == 40 {
        expect reads.number(raw, 0) == 0
      },
      drain: (edit _, _) => {},
    )
  }) fails tasks.StopReport { .. }
}
