// Times how a ring of four threads copes with a stall, and with a thread that's busy elsewhere.
import cores
import stagering { Graph, Options, Ring }
import tasks

// The steps are the feed, the stages and the drain. A batch is one record.
data Job { record: Int, step: Int }

// The feed and the drain each keep the times at which their calls ended.
type Times = List<MonotonicTime>

locked port Steps = Ring<Int, Times, Times>

fn main() {
  for step in [1, 2] {
    name = if step == 1 { "stage" } else { "drain" }
    Console.print("after a stall of the {name}, a record was up to {worst_delay(step)} late")
    for batches in [65_536, 262_144] {
      Console.print("stalls of the {name} filled {batches} batches in {fill_times(step, batches)}")
    }
  }

  for (time, records) in [(1ms, 1000), (10us, 50_000)] {
    gap = longest_gap(time, records)
    Console.print("beside a busy task, stages of {time} left the drain idle for up to {gap}")
  }
}

// A record is due every 400 microseconds. The slow step takes half of that, but once 2 seconds.
fn worst_delay(slow_step: Int) -> Duration {
  start = Clock.monotonic()
  with Steps = ring(stages: 1, batches: 16_384) {
    cores.each(4, _ => serve(12_000, job => {
      if job.step == 0 { compute(start + 400us * job.record - Clock.monotonic()) }
      if job.step == slow_step {
        compute(if job.record == 1000 { 2s } else { 200us })
      }
    }))

    var worst = 0s
    for record, time in Steps.collect().source { worst = max(worst, time - start - 400us * record) }

    worst
  }
}

// The feed is always ready, and a step stalls twice for a second.
fn fill_times(slow_step: Int, batches: Int) -> List<Duration> {
  stalls: List<Int> = [1000, 2 * batches + 1000]
  with Steps = ring(stages: 1, batches: Size(batches)) {
    cores.each(4, _ => serve(3 * batches + 2000, job => {
      if job.step == slow_step and stalls.has(job.record) { _ = tasks.sleep(1s) }
    }))

    times = Steps.collect()
    stalls.map(record => times.source[record + batches - 1] - times.sink[record - 1])
  }
}

// Another task computes for 500 ms on one of the threads.
fn longest_gap(stage_time: Duration, records: Int) -> Duration {
  with Steps = ring(stages: 2, batches: 8) {
    cores.each(4, thread => {
      _ = tasks.all(
        () => serve(records, job => if job.step is 1 | 2 { compute(stage_time) }, drain: 3),
        () => if thread == 0 and tasks.sleep(100ms) is :woke { compute(500ms) },
      )
    })

    times = Steps.collect().sink
    var longest = 0s
    for record in 1..records { longest = max(longest, times[record] - times[record - 1]) }
    longest
  }
}

fn compute(time: Duration) {
  end = Clock.monotonic() + time
  while Clock.monotonic() < end {}
}

fn ring(stages: Int, batches: Size) -> Ring<Int, Times, Times> {
  var graph = Graph<Int>.new()
  raw = graph.input("raw", 8)
  for step in 1..=stages { graph.stage("stage {step}", step, reads: [raw]) }
  graph.plan().ring(Times(), Times(), Options { batch_size: 1, batches })
}

fn serve(records: Int, work: concurrent fn(Job), drain: Int = 2) {
  stagering.serve(
    Steps,
    feed: (edit times, edit writes) => {
      if writes.first == records { return 0 }
      work(Job { record: writes.first, step: 0 })
      times.push(Clock.monotonic())
      1
    },
    work: (edit step, reads, edit _) => work(Job { record: reads.first, step }),
    drain: (edit times, reads) => {
      work(Job { record: reads.first, step: drain })
      times.push(Clock.monotonic())
    },
  )
}
