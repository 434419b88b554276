// What a report says of a run whose threads have other tasks too.
import cores
import sim
import stagering { Graph, Options, Ring }
import tasks
import ./slow_clock { SlowClock }

// Times are counted in ticks.
const tick = 10us

with Clock = SlowClock.new(tick)

locked port Steps = Ring<Size>

// The steps are the feed, two stages and the drain. A batch is one record.
fn ring() -> Ring<Size> {
  sim.set_max_delay(0ms)
  var graph = Graph<Size>.new()
  raw = graph.input("raw", 8)
  graph.stage("slow", 1, reads: [raw], writes: [raw])
  graph.stage("quick", 2, reads: [raw])
  graph.plan().ring((), (), Options { batch_size: 1 })
}

fn serve(records: Int, work: concurrent fn(Size)) {
  stagering.serve(
    Steps,
    feed: (edit _, edit writes) => {
      work(0)
      if writes.first < records { 1 } else { 0 }
    },
    work: (edit step, _, edit _) => work(step),
    drain: (edit _, _) => work(3),
  )
}

fn compute(ticks: Int) {
  if ticks > 0 { sim.block_core(1ms * ticks) }
}

fn keep_busy(rest: Int, ticks: Int) {
  while tasks.sleep(1ms * rest) is :woke { compute(ticks) }
}

fn charges() -> List<Duration> { Steps.report().timings.map(timing => timing.busy) }

test "no stage is charged for a busy task on its thread" with Steps = ring() {
  _ = tasks.race(() => serve(2000, step => compute([0, 8, 3, 0][step])), () => keep_busy(100, 500))
  expect charges() == [0s, 160ms, 60ms, 0s] and Steps.report().slowest().name == "slow"
}

test "nor for the jobs of another task that serves the ring" with Steps = ring() {
  tasks.each_index(2, _ => serve(200, step => compute([0, 90, 20, 0][step])))
  expect charges() == [0s, 180ms, 40ms, 0s]
}
