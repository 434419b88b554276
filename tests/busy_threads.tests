// Runs in which a thread is busy elsewhere, between the ring's jobs.
import sim
import tasks
import ./helpers/history { History, JobLog, end_time, logged, ready_time }
import ./helpers/jobs { Job, JobRing, Steps, all_steps, readers, ring_of, serve, serve_every_job }
import ./helpers/sketches { Example, FullSketch }
import ./helpers/ticks { compute, keep_busy, on_own_cores }

with History = JobLog.new()

fn two_stages() -> JobRing { ring_of(readers(lanes: [1, 1])) }

// Each stage takes a millisecond for every `spacing` batches. A simulated call can't take less than
// that, so quick stages take theirs in one go.
fn serve_steadily(input: Int, spacing: Int) {
  expect serve(Steps, input, job => match job.step {
    :feed => {}
    :stage(_) => if job.batch % spacing == 0 { compute(1) }
    :drain => History.finish(job, Sim.now())
  }) succeeds
}

fn longest_drain_gap() -> Int {
  times = History.finished(:drain).map(batch => end_time(Job { batch, step: :drain }))
  var longest = 0
  for at in 1..times.size { longest = max(longest, times[at] - times[at - 1]) }
  longest
}

test "the ring goes on while another task computes on one of its threads"
    with Steps = two_stages() {
  (input, spacing) = each((1000, 1), (50_000, 100))
  busy = each(0..4)
  on_own_cores(4, thread => {
    _ = tasks.all(
      () => serve_steadily(input, spacing),
      () => if thread == busy and tasks.sleep(100ms) is :woke { compute(500) },
    )
  })

  expect Steps.collect().sink == input and longest_drain_gap() <= 10
}

locked port Stalling = JobRing

test "a stall in one ring doesn't stop another that has the same threads"
    with Stalling = two_stages(), Steps = two_stages() {
  stalled = Job { batch: each(100..104), step: :stage(each(0, 1)) }
  on_own_cores(4, _ => {
    _ = tasks.all(
      () => {
        expect serve(Stalling, 1000, job => if job.step is :stage(_) {
          compute(if job == stalled { 500 } else { 1 })
        }) succeeds
      },
      () => serve_steadily(1000, spacing: 1),
    )
  })

  expect Stalling.collect().sink == 1000 and Steps.collect().sink == 1000
  expect longest_drain_gap() <= 10
}

// A light ring may keep the feed waiting until it's empty.
fn due_time(example: Example, job: Job) -> Int {
  if job.step != :feed { return ready_time(example.awaited_by(job)) }
  History.end_of(Job { batch: job.batch - 1, step: :drain }) else Sim.now()
}

type Millis = Int where 1 <= it <= 40
type Batches = Size where 1 <= it <= 8
type Late = Int where 40 <= it <= 60

// A thread's other task rests and then computes, over and over.
data Spells { rest: Millis, length: Millis }
type BusyThreads = List<Spells> where 1 <= it.size <= 3

type Load = heavy | light

// One thread may do all of a light batch's jobs in turn, so together they take at most 1 ms.
fn Load.time_of(self, job: Job) -> Int {
  turn = match job.step {
    :feed => 0
    :stage(position) => 1 + position
    :drain => 9
  }

  if self == :heavy or job.batch % 10 == turn { 1 } else { 0 }
}

test "however other threads are kept busy, the free ones start each job within 10 ms" (
  sketch: FullSketch,
  busy: BusyThreads,
  load: Load,
  batches: Batches,
  stalled_batch: Late,
  pick: u8,
) {
  example = sketch.each_example()
  steps = all_steps(example.stages.size)
  stalled = Job { batch: stalled_batch, step: steps[Int(pick) % steps.size] }
  free = min(example.stages.sum(use => use.lanes), example.stages.size * batches) + 2
  with Steps = ring_of(example.graph, batches) {
    on_own_cores(busy.size + free, thread => {
      _ = tasks.race(
        () => {
          expect serve_every_job(Steps, 100, job => logged(job, () => {
            expect Sim.now() - due_time(example, job) <= 10
            compute(load.time_of(job))
            if job == stalled { stall(job, batches) }
          })) succeeds
        },
        () => if busy.get(thread) is some(spells) {
          keep_busy(spells.rest, spells.length)
        } else {
          _ = tasks.sleep(forever)
        },
      )
    })

    expect Steps.collect().sink == 100
  }
}

// A stall gives the feed time to fill the ring, even if each batch is kept waiting.
fn stall(job: Job, batches: Size) {
  compute(200)
  if job.step == :feed { return }
  expect History.end_of(Job { batch: job.batch + batches - 1, step: :feed }) is not none
  expect History.end_of(Job { batch: job.batch + batches, step: :feed }) is none
}
