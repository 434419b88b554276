// Runs whose stages are so brief that one thread takes a batch through them all.
import sim
import stagering { Canceled, Unfinished }
import tasks
import ./helpers/jobs { Broken, Job, Steps, all_steps, readers, ring_of, run }
import ./helpers/ticks { SlowClock, spend }

with Clock = SlowClock.new(tick: 25us), Steps = ring_of(readers(lanes: [1, 1, 1]))

const steps = all_steps(3)

type Row = Size where it <= 4
type Threads = Size where 1 <= it <= 4

// A job takes 50 us by the clock, and then whatever `extra` does.
fn run_lightly<E: Copy>(threads: Size, input: Int, extra: concurrent fn(Job) fails E) {
  run(threads, input, job => {
    spend(2)
    extra(job)
  })
}

test "a failure partway through a light batch stops the run just there" (
  row: Row,
  threads: Threads,
) {
  expect simulate(only: [], () => run_lightly(threads, 50, job => {
    if job == Job { batch: 40, step: steps[row] } { fail Broken { job } }
  })) fails Broken { .. }

  expect Steps.report().batches == 40
  expect Steps.collect() fails Unfinished {}
}

// These batches come once the ring has settled on its pace.
type Late = Int where 40 <= it <= 43

test "of several failures in light batches, the run ends with the one that a plain loop would meet" (
  one: (Late, Row),
  others: List<(Late, Row)>,
  threads: Threads,
) {
  broken = (others + [one]).sorted().map(((batch, row)) => Job { batch, step: steps[row] })
  expect simulate(only: [], () => run_lightly(threads, 50, job => if broken.has(job) {
    // This gives the later ones time to fail first.
    if job == broken[0] { spend(50) }
    fail Broken { job }
  })) fails Broken(failure) and failure.job == broken[0]

  expect Steps.report().batches == broken[0].batch
}

test "every batch is drained while a feed that was brief waits" {
  pause = Job { batch: each(40..44), step: :feed }
  run_lightly(each(1..=4), 50, job => if job == pause {
    spend(1000)
    expect Steps.report().batches == job.batch
  })

  expect Steps.collect().stages.map(lane => (lane.position, lane.next_batch))
    == [(0, 50), (1, 50), (2, 50)]
}

test "a light ring holds at most a batch for each thread, before a stall and after it" {
  threads = each(1..=4)
  run_lightly(threads, 80, job => {
    drained = Steps.report().batches
    if job == Job { batch: 50, step: :drain } { spend(1000) }
    if job.batch >= 40 and job.step == :feed and drained != 50 {
      expect job.batch - drained < threads
    }
  })
}

test "stages that turn heavy are spread over the threads again" {
  run_lightly(3, 80, job => if job.batch >= 40 and job.step is :stage(_) { spend(1000) })

  // One thread would need 120,000 ticks.
  expect Sim.now() < 50_000
}

test "each step of a light batch is charged its own time" {
  run_lightly(each(1..=4), 100, job => if job.step == :stage(1) { spend(2) })
  expect Steps.report().timings.map(timing => timing.busy) == [5ms, 5ms, 10ms, 5ms, 5ms]
}

test "no job starts once its thread is past its deadline" {
  limit = 401ms + 2ms * each(0..4)
  expect tasks.within(limit, () => run_lightly(1, 100, _ => {})) fails Canceled {}
  expect Steps.report().batches == 40
}
