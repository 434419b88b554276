// Runs in which a thread is busy elsewhere, between the ring's jobs.
import sim
import stagering { Graph, Options, Ring }
import tasks
import ./helpers/sketches { Example, FullSketch, Mixer }
import ./helpers/ticks { compute, keep_busy, on_own_cores }

// The drain keeps the millisecond at which it got each record.
type Timed = Ring<Mixer, (), List<Int>>

locked port First = Timed
locked port Second = Timed

// A batch is one record. The steps are the feed, up to eight stages and the drain.
data Job { record: Int, step: Size }

const drain = 9

fn serve(ring: port Timed, records: Int, work: concurrent fn(Job)) {
  expect stagering.serve(
    ring,
    feed: (edit _, edit writes) => {
      work(Job { record: writes.first, step: 0 })
      if writes.first < records { 1 } else { 0 }
    },
    work: (edit stage, reads, edit _) => work(Job {
      record: reads.first,
      step: stage.position + 1,
    }),
    drain: (edit times, reads) => {
      expect reads.first == times.size
      work(Job { record: reads.first, step: drain })
      times.push(Sim.now())
    },
  ) succeeds
}

fn longest_gap(times: [Int]) -> Int {
  var longest = 0
  for at in 1..times.size { longest = max(longest, times[at] - times[at - 1]) }
  longest
}

fn two_stages() -> Timed {
  var graph = Graph<Mixer>.new()
  raw = graph.input("raw", 8)
  for position in 0..2 {
    graph.stage("stage {position}", Mixer { position }, reads: [raw])
  }

  graph.plan().ring((), List<Int>(), Options { batch_size: 1, batches: 8 })
}

// A simulated call can't take less than a millisecond, so quick stages take theirs in one go.
test "the ring goes on while another task computes on one of its threads"
    with First = two_stages() {
  (records, spacing) = each((1000, 1), (50_000, 100))
  busy = each(0..4)
  on_own_cores(4, thread => {
    _ = tasks.all(
      () => serve(First, records, job => if job.step is 1 | 2 and job.record % spacing == 0 {
        compute(1)
      }),
      () => if thread == busy and tasks.sleep(100ms) is :woke { compute(500) },
    )
  })

  times = First.collect().sink
  expect times.size == records and longest_gap(times) <= 10
}

test "a stall in one ring doesn't stop another that has the same threads"
    with First = two_stages(), Second = two_stages() {
  stalled = Job { record: each(100..104), step: each(1, 2) }
  on_own_cores(4, _ => {
    _ = tasks.all(
      () => serve(First, 1000, job => if job.step is 1 | 2 {
        compute(if job == stalled { 500 } else { 1 })
      }),
      () => serve(Second, 1000, job => if job.step is 1 | 2 { compute(1) }),
    )
  })

  times = Second.collect().sink
  expect First.collect().sink.size == 1000 and times.size == 1000 and longest_gap(times) <= 10
}

locked port Ends = EndTimes { note, time_of }

type EndTimes { times: Map<Job, Int> = Map() }

fn EndTimes.note(edit self, job: Job, time: Int) { @times[job] = time }

fn EndTimes.time_of(self, job: Job) -> Int? { @times.get(job) }

// When the last of the jobs that this one waits for had ended. A light ring may keep the feed
// waiting until it's empty.
fn ready_time(example: Example, job: Job) -> Int {
  if job.step == 0 {
    return Ends.time_of(Job { record: job.record - 1, step: drain }) else Sim.now()
  }

  is_drain = job.step == drain
  lanes = if is_drain { 1 } else { example.stages[job.step - 1].lanes }
  var time = Ends.time_of(Job { ..job, record: job.record - lanes }) else 0
  for step in 0..=example.stages.size {
    if step == 0 or is_drain or example.leads(step - 1, job.step - 1) {
      time = max(time, Ends.time_of(Job { ..job, step }) else panic("the job hasn't ended"))
    }
  }

  time
}

type Millis = Int where 1 <= it <= 40
type Batches = Size where 1 <= it <= 8
type Late = Int where 40 <= it <= 60

// A thread's other task rests and then computes, over and over.
data Spells { rest: Millis, length: Millis }
type BusyThreads = List<Spells> where 1 <= it.size <= 3

type Load = heavy | light

// One thread may do all of a light batch's jobs in turn, so together they take at most 1 ms.
fn Load.time_of(self, job: Job) -> Int {
  if self == :heavy or job.record % 10 == job.step { 1 } else { 0 }
}

test "however other threads are kept busy, the free ones start each job within 10 ms" (
  sketch: FullSketch,
  busy: BusyThreads,
  load: Load,
  batches: Batches,
  stalled_record: Late,
  pick: u8,
) with Ends = EndTimes {} {
  example = sketch.each_example()
  steps = List.filled_by(example.stages.size + 1, step => Size(step)) + [drain]
  stalled = Job { record: stalled_record, step: steps[Int(pick) % steps.size] }
  free = min(example.stages.sum(use => use.lanes), example.stages.size * batches) + 2
  with First = example.graph.plan().ring((), List<Int>(), Options { batch_size: 1, batches }) {
    on_own_cores(busy.size + free, thread => {
      _ = tasks.race(
        () => serve(First, 100, job => {
          expect Sim.now() - ready_time(example, job) <= 10
          compute(load.time_of(job))
          if job == stalled { stall(job, batches) }
          Ends.note(job, Sim.now())
        }),
        () => if busy.get(thread) is some(spells) {
          keep_busy(spells.rest, spells.length)
        } else {
          _ = tasks.sleep(forever)
        },
      )
    })

    expect First.collect().sink.size == 100
  }
}

// A stall gives the feed time to fill the ring, even if each batch is kept waiting.
fn stall(job: Job, batches: Size) {
  compute(200)
  if job.step == 0 { return }
  expect Ends.time_of(Job { record: job.record + batches - 1, step: 0 }) is not none
  expect Ends.time_of(Job { record: job.record + batches, step: 0 }) is none
}
