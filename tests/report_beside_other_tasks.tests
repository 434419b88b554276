// What a report says of a run whose threads have other tasks too.
import sim
import stagering { Graph, Options, Ring }
import tasks
import ./helpers/ticks { SlowClock, compute, keep_busy, on_own_cores, spend }

// Times are counted in ticks.
const tick = 10us

with Clock = SlowClock.new(tick)

// Each step adds up the time that its calls took, by their own readings of the clock.
data Stopwatch { step: Size, total: Duration = 0s }
type Timed = Ring<Stopwatch, Stopwatch, Stopwatch>

locked port Steps = Timed

// The steps are the feed, two stages and the drain. A batch is one record.
fn ring() -> Timed {
  sim.set_max_delay(0ms)
  var graph = Graph<Stopwatch>.new()
  raw = graph.input("raw", 8)
  graph.stage("slow", Stopwatch { step: 1 }, reads: [raw], writes: [raw])
  graph.stage("quick", Stopwatch { step: 2 }, reads: [raw])
  graph.plan().ring(Stopwatch { step: 0 }, Stopwatch { step: 3 }, Options { batch_size: 1 })
}

fn Stopwatch.time(edit self, work: fn(Size)) {
  start = Clock.monotonic()
  work(@step)
  @total += Clock.monotonic() - start
}

fn serve(records: Int, work: concurrent fn(Size)) {
  stagering.serve(
    Steps,
    feed: (edit watch, edit writes) => {
      watch.time(work)
      if writes.first < records { 1 } else { 0 }
    },
    work: (edit watch, _, edit _) => watch.time(work),
    drain: (edit watch, _) => watch.time(work),
  )
}

fn charges() -> List<Duration> { Steps.report().timings.map(timing => timing.busy) }

test "no stage is charged for a busy task on its thread" with Steps = ring() {
  _ = tasks.race(() => serve(2000, step => compute([0, 8, 3, 0][step])), () => keep_busy(100, 500))
  expect charges() == [0s, 160ms, 60ms, 0s] and Steps.report().slowest().name == "slow"
}

test "nor for the jobs of another task that serves the ring" with Steps = ring() {
  tasks.each_index(2, _ => serve(200, step => compute([0, 90, 20, 0][step])))
  expect charges() == [0s, 180ms, 40ms, 0s]
}

type Ticks = Int where 0 <= it <= 40
type Few = Int where 1 <= it <= 3
type Rest = Int where 1 <= it <= 100
type Burst = Int where 0 <= it <= 500

data Call { computes: Ticks, waits: Ticks }

// A thread has some tasks that serve the ring, and one that computes in bursts.
data Thread { servers: Few, rest: Rest, burst: Burst }
type Threads = List<Thread> where 1 <= it.size <= 3

test "each row has just the time inside its calls, whatever else the threads do" (
  calls: [Call; 4],
  threads: Threads,
) with Steps = ring() {
  on_own_cores(threads.size, number => {
    thread = threads[number]
    _ = tasks.race(
      () => tasks.each_index(thread.servers, _ => serve(60, step => {
        compute(calls[step].computes)
        spend(calls[step].waits)
      })) catch _ {},
      () => keep_busy(thread.rest, thread.burst),
    )
  })

  finished = Steps.collect()
  watches = [finished.source] + finished.stages + [finished.sink]
  expect Steps.report().records == 60 and charges() == watches.map(watch => watch.total)
}
