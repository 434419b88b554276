// Runs in which a thread is busy elsewhere, between the ring's jobs.
import cores
import sim
import stagering { Graph, Options, Ring }
import tasks
import ./sketches { Mixer }

// The drain keeps the millisecond at which it got each record.
type Timed = Ring<Mixer, (), List<Int>>

locked port First = Timed
locked port Second = Timed

// A batch is one record. A step is the feed, which is 0, or one of the stages.
data Job { record: Int, step: Size }

// Only in a simulated process does each thread have a core of its own.
fn on_threads(count: Size, work: concurrent fn(Int)) {
  sim.set_max_delay(0ms)
  expect sim.process(() => {
    cores.each(count, work)
    0
  }) == 0
}

fn compute(ms: Int) {
  if ms > 0 { sim.block_core(1ms * ms) }
}

fn serve(ring: port Timed, records: Int, work: concurrent fn(Job)) {
  expect stagering.serve(
    ring,
    feed: (edit _, edit writes) => {
      work(Job { record: writes.first, step: 0 })
      if writes.first < records { 1 } else { 0 }
    },
    work: (edit stage, reads, edit _) => work(Job {
      record: reads.first,
      step: stage.position + 1,
    }),
    drain: (edit times, reads) => {
      expect reads.first == times.size
      times.push(Sim.now())
    },
  ) succeeds
}

fn longest_gap(times: [Int]) -> Int {
  var longest = 0
  for at in 1..times.size { longest = max(longest, times[at] - times[at - 1]) }
  longest
}

fn two_stages() -> Timed {
  var graph = Graph<Mixer>.new()
  raw = graph.input("raw", 8)
  for position in 0..2 {
    graph.stage("stage {position}", Mixer { position }, reads: [raw])
  }

  graph.plan().ring((), List<Int>(), Options { batch_size: 1, batches: 8 })
}

// A simulated call can't take less than a millisecond, so quick stages take theirs in one go.
test "the ring goes on while another task computes on one of its threads"
    with First = two_stages() {
  (records, spacing) = each((1000, 1), (50_000, 100))
  busy = each(0..4)
  on_threads(4, thread => {
    _ = tasks.all(
      () => serve(First, records, job => if job.step > 0 and job.record % spacing == 0 {
        compute(1)
      }),
      () => if thread == busy and tasks.sleep(100ms) is :woke { compute(500) },
    )
  })

  times = First.collect().sink
  expect times.size == records and longest_gap(times) <= 10
}

test "a stall in one ring doesn't stop another that has the same threads"
    with First = two_stages(), Second = two_stages() {
  stalled = Job { record: each(100..104), step: each(1, 2) }
  on_threads(4, _ => {
    _ = tasks.all(
      () => serve(First, 1000, job => if job.step > 0 {
        compute(if job == stalled { 500 } else { 1 })
      }),
      () => serve(Second, 1000, job => if job.step > 0 { compute(1) }),
    )
  })

  times = Second.collect().sink
  expect First.collect().sink.size == 1000 and times.size == 1000 and longest_gap(times) <= 10
}
