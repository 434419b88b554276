// Stages that are worth a thread each, though a whole batch takes under a millisecond.
import sim
import stagering { Graph }
import ./helpers/history { History, JobLog, logged, ready_time }
import ./helpers/jobs { Job, Lane, Steps, new_lanes, readers, ring_of, run }
import ./helpers/sketches { Example, FieldSketch, Sketch, StageSketch }
import ./helpers/ticks { SlowClock, spend }

const tick = 100us

with Clock = SlowClock.new(tick)

test "three side-by-side stages take as long as one of them" {
  (ticks, batches) = each((3, 1), (1, 1), (1, 8))
  with Steps = ring_of(readers(lanes: [1, 1, 1]), batches) {
    run(4, 2000, job => if job.step is :stage(_) { spend(ticks) })
    expect Steps.report().elapsed == tick * ticks * 2000
  }
}

fn has_slow_neighbor(example: Example, ticks: [Ticks], stage: Size) -> Bool {
  for other in 0..example.stages.size {
    is_beside = other != stage and not example.leads(min(stage, other), max(stage, other))
    if is_beside and ticks[other] > 0 { return true }
  }

  false
}

type Ticks = Int where 0 <= it <= 3
type Batches = Size where 1 <= it <= 4
type QuickBatches = Size where it <= 30

test "once they've been timed, slow stages that are side by side never wait for a thread" (
  sketch: Sketch,
  ticks: [Ticks; 8],
  quick: QuickBatches,
  batches: Batches,
) {
  expect_no_waits(sketch.example(), ticks, quick, batches)
}

test "nor do they if a few quick batches make their first timing just too short" {
  sketch = Sketch {
    fields: [FieldSketch { kind: :input, width: 1 }; 8],
    stages: List.filled(2, StageSketch { reads: [], writes: [] }),
    padding: :all_near,
  }

  expect_no_waits(sketch.example(), [1, 1], quick: 3, batches: 2)
}

fn expect_no_waits(example: Example, ticks: [Ticks], quick: Size, batches: Size) {
  with Steps = ring_of(example.graph, batches), History = JobLog.new() {
    simulate(only: [], () => run(example.stages.size + 1, quick + 40, job => logged(job, () => {
      // Only the feed takes any time on the first batches, and only the stages on the rest.
      if job.step == :feed and job.batch < quick { spend(1) }
      if job.step is :stage(stage) and job.batch >= quick {
        if job.batch >= quick + 20
            and ticks[stage] > 0
            and has_slow_neighbor(example, ticks, stage) {
          expect Sim.now() == ready_time(example.awaited_by(job))
        }

        spend(ticks[stage])
      }
    })))
  }
}

test "four slow lanes work at once, as far as the ring has room" {
  (ticks, batches, at_once) = each((10, 8, 4), (10, 2, 2), (1, 8, 4))
  var graph = Graph<Lane>.new()
  digest = graph.output("digest", 8)
  graph.stage_with_lanes("digest", new_lanes(0, 4), writes: [digest])
  graph.stage_with_lanes("quick", new_lanes(1), reads: [digest])
  with Steps = ring_of(graph, batches) {
    run(4, 2000, job => if job.step == :stage(0) { spend(ticks) })
    expect Steps.report().elapsed == tick * ticks * 2000 / at_once
  }
}

type LaneTicks = List<Ticks> where 2 <= it.size <= 8
type Room = Size where 1 <= it <= 12

test "once they've been timed, slow lanes wait neither for a thread nor for the feed" (
  ticks: LaneTicks,
  quick: QuickBatches,
  batches: Room,
) {
  expect_no_lane_waits(ticks, quick, batches)
}

test "nor do they if quick lanes make their stage's mean time short" {
  expect_no_lane_waits([1, 0, 0, 0, 1, 0, 0, 0], quick: 30, batches: 8)
}

// `ticks` has each lane's time on a batch. There's a thread for each slow lane, and one more.
fn expect_no_lane_waits(ticks: [Ticks], quick: Size, batches: Size) {
  // A round of the lanes takes a tick or more, so this gives the ring 2 ms to notice.
  timed = quick + 20 * ticks.size + batches
  with Steps = ring_of(readers(lanes: [ticks.size]), batches), History = JobLog.new() {
    simulate(
      only: [],
      () => run(ticks.count(it => it > 0) + 1, timed + 80, job => logged(job, () => {
        if job.step != :drain and job.batch >= timed {
          expect Sim.now() == lane_ready_time(job, ticks.size, batches)
        }

        if job.step == :feed and job.batch < quick { spend(1) }
        if job.step == :stage(0) and job.batch >= quick { spend(ticks[job.batch % ticks.size]) }
      })),
    )
  }
}

// A lane waits for the feed and its own last batch. The feed waits for room in the ring.
fn lane_ready_time(job: Job, lanes: Size, batches: Size) -> Int {
  awaited: List<Job> = if job.step == :stage(0) {
    [Job { ..job, step: :feed }, Job { ..job, batch: job.batch - lanes }]
  } else {
    List.filled_by(lanes, back => Job { batch: job.batch - batches - back, step: :stage(0) })
  }

  ready_time(awaited)
}
