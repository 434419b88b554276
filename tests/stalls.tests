// Quick runs in which a job suddenly takes long.
import cores
import sim
import tasks
import ./helpers/history { History, JobLog, serve_quickly }
import ./helpers/jobs { Job, Step, Steps, all_steps, ring_of }
import ./helpers/sketches { Example, FullSketch }

with History = JobLog.new()

// Of the first `limit` batches, just the jobs that don't wait for the stalled one have to finish.
fn stall(example: Example, stalled: Job, limit: Int) {
  steps = [Step.feed] + example.loop_order().map(position => Step.stage(position)) + [Step.drain]
  var expected = Set<Job>()
  for batch in 0..limit {
    for step in steps {
      job = Job { batch, step }
      if job != stalled and example.awaited_by(job).all(other => expected.has(other)) {
        expected.add(job)
      }
    }
  }

  for time in [10ms, 190ms] {
    _ = tasks.sleep(time)
    expect History.all_finished() == expected
  }
}

fn has_finished_all(example: Example, input: Int) -> Bool {
  all_steps(example.stages.size).all(step => History.finished(step).size == input)
}

type Threads = Size where 2 <= it <= 5
type Batches = Size where 1 <= it <= 16
type Late = Int where 80 <= it <= 84
type Input = Int where 85 <= it <= 105

// The number picks a stage or the drain.
data Stall { batch: Late, pick: u8 }

fn Stall.job(self, example: Example) -> Job {
  after_feed = all_steps(example.stages.size)[1..]
  Job { batch: @batch, step: after_feed[Int(@pick) % after_feed.size] }
}

test "within 10 ms of any stall, the steps that don't wait for it have filled the ring" (
  sketch: FullSketch,
  first: Stall,
  second: Stall,
  batches: Batches,
  threads: Threads,
  input: Input,
) {
  sim.set_max_delay(0ms)
  example = sketch.each_example()

  // The second comes once the first is over, so that a thread is free.
  later = Job { ..second.job(example), batch: max(first.batch + batches, second.batch) }
  with Steps = ring_of(example.graph, batches) {
    simulate(only: [], () => cores.each(threads, _ => serve_quickly(input, job => {
      if job == first.job(example) or job == later {
        stall(example, job, min(job.batch + batches, input))
      }
    })))

    expect has_finished_all(example, input)
  }
}

test "so they have if the free thread only comes once the stall has begun" (
  sketch: FullSketch,
  only: Stall,
  batches: Batches,
) {
  sim.set_max_delay(0ms)
  example = sketch.each_example()
  with Steps = ring_of(example.graph, batches) {
    cores.each(2, thread => {
      _ = tasks.sleep(5ms * thread)
      serve_quickly(105, job => if job == only.job(example) {
        stall(example, job, job.batch + batches)
      })
    })

    expect has_finished_all(example, 105)
  }
}

test "idle threads stop keeping watch while the feed is quiet, and begin again afterward" (
  sketch: FullSketch,
  only: Stall,
  threads: Threads,
) {
  sim.set_max_delay(0ms)
  example = sketch.each_example()
  with Steps = ring_of(example.graph, 8) {
    cores.each(threads, _ => serve_quickly(105, job => {
      // The test would run out of time if any thread were to poll through this.
      if job == Job { batch: 80, step: :feed } { _ = tasks.sleep(1000h) }
      if job == only.job(example) { stall(example, job, job.batch + 8) }
    }))
  }
}
