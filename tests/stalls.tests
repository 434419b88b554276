// Quick runs in which a job suddenly takes long.
import cores
import sim
import stagering { Options, Ring }
import tasks
import ./helpers/sketches { Example, FullSketch, Mixer }

// The steps are the feed, the stages and the drain. A batch is one record.
data Job { batch: Int, step: Size }

locked port Steps = Ring<Mixer>
locked port Progress = Tally { finish, finished }

// How many batches each lane of each step has finished.
type Counts = List<List<Int>>
type Tally { counts: Counts }

fn Tally.new(example: Example) -> Tally {
  Tally { counts: [[0]] + example.stages.map(use => List.filled(use.lanes, 0)) + [[0]] }
}

fn Tally.is_due(self, job: Job) -> Bool {
  lanes = @counts[job.step]
  lanes[job.batch % lanes.size] == job.batch / lanes.size
}

fn Tally.finish(edit self, job: Job) {
  expect @is_due(job)
  edit lanes = @counts[job.step]
  lanes[job.batch % lanes.size] += 1
}

fn Tally.finished(self) -> Counts { @counts }

fn drain_of(example: Example) -> Size { example.stages.size + 1 }

fn ring(example: Example, batches: Size) -> Ring<Mixer> {
  example.graph.plan().ring((), (), Options { batch_size: 1, batches })
}

fn serve(example: Example, input: Int, extra: concurrent fn(Job)) {
  stagering.serve(
    Steps,
    feed: (edit _, edit writes) => {
      if writes.first == input { return 0 }

      // Without this no time would pass, and the ring would never learn that its batches are quick.
      if writes.first % 40 == 39 { _ = tasks.sleep(1ms) }
      do_job(Job { batch: writes.first, step: 0 }, extra)
      1
    },
    work: (edit stage, reads, edit _) => {
      do_job(Job { batch: reads.first, step: stage.position + 1 }, extra)
    },
    drain: (edit _, reads) => do_job(Job { batch: reads.first, step: drain_of(example) }, extra),
  )
}

fn do_job(job: Job, extra: fn(Job)) {
  extra(job)
  Progress.finish(job)
}

// Of the first `limit` batches, just the jobs that don't wait for the stalled one have to finish.
fn stall(example: Example, stalled: Job, limit: Int) {
  drain = drain_of(example)
  steps = [0] + example.loop_order().map(position => position + 1) + [drain]
  var expected = Tally.new(example)
  for batch in 0..limit {
    var held_up = List<Size>()
    for step in steps {
      job = Job { batch, step }
      is_held_up = job == stalled
        or not expected.is_due(job)
        or held_up.any(earlier => step == drain or example.leads(earlier - 1, step - 1))
      if is_held_up { held_up.push(step) } else { expected.finish(job) }
    }
  }

  for time in [10ms, 190ms] {
    _ = tasks.sleep(time)
    expect Progress.finished() == expected.finished()
  }
}

type Threads = Size where 2 <= it <= 5
type Batches = Size where 1 <= it <= 16
type Late = Int where 80 <= it <= 84
type Input = Int where 85 <= it <= 105

// The number picks a stage or the drain.
data Stall { batch: Late, pick: u8 }

fn Stall.job(self, example: Example) -> Job {
  Job { batch: @batch, step: 1 + Int(@pick) % drain_of(example) }
}

test "within 10 ms of any stall, the steps that don't wait for it have filled the ring" (
  sketch: FullSketch,
  first: Stall,
  second: Stall,
  batches: Batches,
  threads: Threads,
  input: Input,
) {
  sim.set_max_delay(0ms)
  example = sketch.each_example()

  // The second comes once the first is over, so that a thread is free.
  later = Job { ..second.job(example), batch: max(first.batch + batches, second.batch) }
  with Steps = ring(example, batches), Progress = Tally.new(example) {
    simulate(only: [], () => cores.each(threads, _ => serve(example, input, job => {
      if job == first.job(example) or job == later {
        stall(example, job, min(job.batch + batches, input))
      }
    })))

    expect Progress.finished().all(counts => counts.sum() == input)
  }
}

test "so they have if the free thread only comes once the stall has begun" (
  sketch: FullSketch,
  only: Stall,
  batches: Batches,
) {
  sim.set_max_delay(0ms)
  example = sketch.each_example()
  with Steps = ring(example, batches), Progress = Tally.new(example) {
    cores.each(2, thread => {
      _ = tasks.sleep(5ms * thread)
      serve(example, 105, job => if job == only.job(example) {
        stall(example, job, job.batch + batches)
      })
    })

    expect Progress.finished().all(counts => counts.sum() == 105)
  }
}

test "idle threads stop keeping watch while the feed is quiet, and begin again afterward" (
  sketch: FullSketch,
  only: Stall,
  threads: Threads,
) {
  sim.set_max_delay(0ms)
  example = sketch.each_example()
  with Steps = ring(example, 8), Progress = Tally.new(example) {
    cores.each(threads, _ => serve(example, 105, job => {
      // The test would run out of time if any thread were to poll through this.
      if job == Job { batch: 80, step: 0 } { _ = tasks.sleep(1000h) }
      if job == only.job(example) { stall(example, job, job.batch + 8) }
    }))
  }
}
