// Stages that are worth a thread each, though a whole batch takes under a millisecond.
import cores
import sim
import stagering { Graph, Options, Ring }
import tasks
import ./helpers/sketches { Example, FieldSketch, Mixer, Sketch, StageSketch, starting_states }
import ./helpers/ticks { SlowClock, spend }

const tick = 100us

with Clock = SlowClock.new(tick)

locked port Steps = Ring<Mixer>

// The steps are the feed and then the stages. A batch is one record.
data Job { batch: Int, step: Size }

fn run(threads: Size, input: Int, work: concurrent fn(Job)) {
  sim.set_max_delay(0ms)
  cores.each(
    threads,
    _ => stagering.serve(
      Steps,
      feed: (edit _, edit writes) => {
        if writes.first == input { return 0 }
        work(Job { batch: writes.first, step: 0 })
        1
      },
      work: (edit stage, reads, edit _) => work(Job {
        batch: reads.first,
        step: stage.position + 1,
      }),
      drain: (edit _, _) => {},
    ),
  )
}

test "three side-by-side stages take as long as one of them" {
  (ticks, batches) = each((3, 1), (1, 1), (1, 8))
  var graph = Graph<Mixer>.new()
  for position in 0..3 { graph.stage("stage {position}", Mixer { position }) }
  with Steps = graph.plan().ring((), (), Options { batch_size: 1, batches }) {
    run(4, 2000, job => if job.step > 0 { spend(ticks) })
    expect Steps.report().elapsed == tick * ticks * 2000
  }
}

locked port Ends = EndTimes { note, time_of }

type EndTimes { times: Map<Job, Int> = Map() }

fn EndTimes.note(edit self, job: Job, time: Int) { @times[job] = time }

fn EndTimes.time_of(self, job: Job) -> Int { @times.get(job) else panic("the job hasn't ended") }

// When the last of the jobs that a stage's job waits for had ended.
fn ready_time(example: Example, job: Job) -> Int {
  var time = Ends.time_of(Job { ..job, batch: job.batch - 1 })
  for step in 0..job.step {
    if step == 0 or example.leads(step - 1, job.step - 1) {
      time = max(time, Ends.time_of(Job { ..job, step }))
    }
  }

  time
}

fn has_slow_neighbor(example: Example, ticks: [Ticks], stage: Size) -> Bool {
  for other in 0..example.stages.size {
    is_beside = other != stage and not example.leads(min(stage, other), max(stage, other))
    if is_beside and ticks[other] > 0 { return true }
  }

  false
}

type Ticks = Int where 0 <= it <= 3
type Batches = Size where 1 <= it <= 4
type QuickBatches = Size where it <= 30

test "once they've been timed, slow stages that are side by side never wait for a thread" (
  sketch: Sketch,
  ticks: [Ticks; 8],
  quick: QuickBatches,
  batches: Batches,
) {
  expect_no_waits(sketch.example(), ticks, quick, batches)
}

test "nor do they if a few quick batches make their first timing just too short" {
  sketch = Sketch {
    fields: [FieldSketch { kind: :input, width: 1 }; 8],
    stages: List.filled(2, StageSketch { reads: [], writes: [] }),
    padding: :all_near,
  }

  expect_no_waits(sketch.example(), [1, 1], quick: 3, batches: 2)
}

fn expect_no_waits(example: Example, ticks: [Ticks], quick: Size, batches: Size) {
  ring = example.graph.plan().ring((), (), Options { batch_size: 1, batches })
  with Steps = take ring, Ends = EndTimes {} {
    simulate(only: [], () => run(example.stages.size + 1, quick + 40, job => {
      // Only the feed takes any time on the first batches, and only the stages on the rest.
      if job.step == 0 and job.batch < quick { spend(1) }
      if job.step > 0 and job.batch >= quick {
        stage = job.step - 1
        if job.batch >= quick + 20
            and ticks[stage] > 0
            and has_slow_neighbor(example, ticks, stage) {
          expect Sim.now() == ready_time(example, job)
        }

        spend(ticks[stage])
      }

      Ends.note(job, Sim.now())
    }))
  }
}

test "four slow lanes work at once, as far as the ring has room" {
  (ticks, batches, at_once) = each((10, 8, 4), (10, 2, 2), (1, 8, 4))
  var graph = Graph<Mixer>.new()
  digest = graph.output("digest", 8)
  graph.stage_with_lanes("digest", starting_states(0, 4), writes: [digest])
  graph.stage("quick", Mixer { position: 1 }, reads: [digest])
  with Steps = graph.plan().ring((), (), Options { batch_size: 1, batches }) {
    run(4, 2000, job => if job.step == 1 { spend(ticks) })
    expect Steps.report().elapsed == tick * ticks * 2000 / at_once
  }
}

type LaneTicks = List<Ticks> where 2 <= it.size <= 8
type Room = Size where 1 <= it <= 12

test "once they've been timed, slow lanes wait neither for a thread nor for the feed" (
  ticks: LaneTicks,
  quick: QuickBatches,
  batches: Room,
) {
  expect_no_lane_waits(ticks, quick, batches)
}

test "nor do they if quick lanes make their stage's mean time short" {
  expect_no_lane_waits([1, 0, 0, 0, 1, 0, 0, 0], quick: 30, batches: 8)
}

// `ticks` has each lane's time on a batch. There's a thread for each slow lane, and one more.
fn expect_no_lane_waits(ticks: [Ticks], quick: Size, batches: Size) {
  var graph = Graph<Mixer>.new()
  graph.stage_with_lanes("stage", starting_states(0, ticks.size))
  ring = graph.plan().ring((), (), Options { batch_size: 1, batches })

  // A round of the lanes takes a tick or more, so this gives the ring 2 ms to notice.
  timed = quick + 20 * ticks.size + batches
  with Steps = take ring, Ends = EndTimes {} {
    simulate(only: [], () => run(ticks.count(it => it > 0) + 1, timed + 80, job => {
      if job.batch >= timed {
        expect Sim.now() == lane_ready_time(job, ticks.size, batches)
      }

      if job.step == 0 and job.batch < quick { spend(1) }
      if job.step == 1 and job.batch >= quick { spend(ticks[job.batch % ticks.size]) }
      Ends.note(job, Sim.now())
    }))
  }
}

// A lane waits for the feed and its own last batch. The feed waits for room in the ring.
fn lane_ready_time(job: Job, lanes: Size, batches: Size) -> Int {
  awaited: List<Job> = if job.step == 1 {
    [Job { ..job, step: 0 }, Job { ..job, batch: job.batch - lanes }]
  } else {
    List.filled_by(lanes, back => Job { batch: job.batch - batches - back, step: 1 })
  }

  awaited.map(it => Ends.time_of(it)).max() else panic("a stage has lanes")
}
