// Quick runs in which a job suddenly takes long.
import cores
import sim
import stagering { Options, Ring }
import tasks
import ./sketches { Example, Mixer, Sketch }

// The steps are the feed, the stages and the drain. A batch is one record.
data Job { batch: Int, step: Size }

locked port Steps = Ring<Mixer>
locked port Progress = Tally { finish, finished }

// How many batches each step has finished.
type Tally { counts: List<Int> }

fn Tally.new(example: Example) -> Tally { Tally { counts: List.filled(drain_of(example) + 1, 0) } }

fn Tally.finish(edit self, job: Job) {
  expect job.batch == @counts[job.step]
  @counts[job.step] += 1
}

fn Tally.finished(self) -> List<Int> { @counts }

fn drain_of(example: Example) -> Size { example.stages.size + 1 }

fn ring(example: Example, batches: Size) -> Ring<Mixer> {
  example.graph.plan().ring((), (), Options { batch_size: 1, batches })
}

fn serve(example: Example, input: Int, extra: concurrent fn(Job)) {
  stagering.serve(
    Steps,
    feed: (edit _, edit writes) => {
      if writes.first == input { return 0 }

      // Without this no time would pass, and the ring would never learn that its batches are quick.
      if writes.first % 40 == 39 { _ = tasks.sleep(1ms) }
      do_job(Job { batch: writes.first, step: 0 }, extra)
      1
    },
    work: (edit stage, reads, edit _) => {
      do_job(Job { batch: reads.first, step: stage.position + 1 }, extra)
    },
    drain: (edit _, reads) => do_job(Job { batch: reads.first, step: drain_of(example) }, extra),
  )
}

fn do_job(job: Job, extra: fn(Job)) {
  extra(job)
  Progress.finish(job)
}

// Each step that doesn't wait for the stalled one has to finish `limit` batches, and stop there.
fn stall(example: Example, stalled: Job, limit: Int) {
  drain = drain_of(example)
  expected = List.filled_by(drain + 1, step => {
    is_held_up = step == drain
      or step == stalled.step
      or (step > stalled.step and example.leads(stalled.step - 1, step - 1))
    if is_held_up { stalled.batch } else { limit }
  })

  for time in [10ms, 190ms] {
    _ = tasks.sleep(time)
    expect Progress.finished() == expected
  }
}

type Threads = Size where 2 <= it <= 5
type Batches = Size where 1 <= it <= 16
type Late = Int where 80 <= it <= 84
type Input = Int where 85 <= it <= 105

// The number picks a stage or the drain.
data Stall { batch: Late, pick: u8 }

fn Stall.job(self, example: Example) -> Job {
  Job { batch: @batch, step: 1 + Int(@pick) % drain_of(example) }
}

test "within 10 ms of any stall, the steps that don't wait for it have filled the ring" (
  sketch: Sketch,
  first: Stall,
  second: Stall,
  batches: Batches,
  threads: Threads,
  input: Input,
) {
  sim.set_max_delay(0ms)
  example = sketch.example()

  // The second comes once the first is over, so that a thread is free.
  later = Job { ..second.job(example), batch: max(first.batch + batches, second.batch) }
  with Steps = ring(example, batches), Progress = Tally.new(example) {
    simulate(only: [], () => cores.each(threads, _ => serve(example, input, job => {
      if job == first.job(example) or job == later {
        stall(example, job, min(job.batch + batches, input))
      }
    })))

    expect Progress.finished().all(count => count == input)
  }
}

test "so they have if the free thread only comes once the stall has begun" (
  sketch: Sketch,
  only: Stall,
  batches: Batches,
) {
  sim.set_max_delay(0ms)
  example = sketch.example()
  with Steps = ring(example, batches), Progress = Tally.new(example) {
    cores.each(2, thread => {
      _ = tasks.sleep(5ms * thread)
      serve(example, 105, job => if job == only.job(example) {
        stall(example, job, job.batch + batches)
      })
    })

    expect Progress.finished().all(count => count == 105)
  }
}

test "idle threads stop keeping watch while the feed is quiet, and begin again afterward" (
  sketch: Sketch,
  only: Stall,
  threads: Threads,
) {
  sim.set_max_delay(0ms)
  example = sketch.example()
  with Steps = ring(example, 8), Progress = Tally.new(example) {
    cores.each(threads, _ => serve(example, 105, job => {
      // The test would run out of time if any thread were to poll through this.
      if job == Job { batch: 80, step: 0 } { _ = tasks.sleep(1000h) }
      if job == only.job(example) { stall(example, job, job.batch + 8) }
    }))
  }
}
