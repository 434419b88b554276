// Runs of full batches, on which every stage does the same.
import stagering { Graph, Options, Ring, Writes }
import tasks
import ./jobs { Lane }

// The feed and the drain can each note the seconds at which they ran.
pub type TimedRing = Ring<Lane, List<Int>, List<Int>>

pub locked port Timed = TimedRing

pub fn timed(take graph: Graph<Lane>, options: Options = Options {}) -> TimedRing {
  graph.plan().ring(List<Int>(), List<Int>(), options)
}

pub fn feed_batches(count: Int, writes: Writes) -> Size {
  if writes.first < count * writes.size { writes.size } else { 0 }
}

// Serves some full batches, on each of which every stage spends the same time.
pub fn serve_batches(count: Int, time: Duration) {
  stagering.serve(
    Timed,
    feed: (edit _, edit writes) => feed_batches(count, writes),
    work: (edit _, _, edit _) => { _ = tasks.sleep(time) },
    drain: (edit _, _) => {},
  )
}
