// When a run's states can be collected, and what a program can do with them.
import stagering { Finished, Graph, Report, Ring, Timing, Unfinished }
import tasks
import ./helpers/full_batches { Timed, serve_batches, timed }
import ./helpers/jobs { Lane, Steps, new_lanes, readers, ring_of, run }
import ./helpers/ticks { spend }

test "the states can be collected once, after the run" with Timed = timed(readers(lanes: [1, 1])) {
  expect Timed.collect() fails Unfinished {}
  _ = tasks.all(
    () => serve_batches(3, 1s),
    () => {
      _ = tasks.sleep(5s)
      expect Timed.collect() fails Unfinished {}
      expect Timed.report().batches == 2
    },
  )

  expect Timed.collect().stages.map(lane => lane.position) == [0, 1]
  expect Timed.collect() fails Unfinished {}

  // A thread that comes late finds nothing to do, and nothing to cancel.
  serve_batches(9, 1s)
  tasks.limit_waits(0s, () => serve_batches(9, 1s))
  expect Timed.report().batches == 3
}

fn progress(lane: Lane) -> (Int, Int) { (lane.position, lane.next_batch) }

test "a run is collected once, with every lane's state or with each stage's first" {
  var graph = readers(lanes: [3])
  expect graph.stage("single", new_lanes(1)[0]) == 1
  with Steps = ring_of(graph) {
    expect Steps.collect_lanes() fails Unfinished {}
    run(3, 10, job => if job.step is :stage(_) { spend(1) })
    if each(true, false) {
      expect Steps.collect_lanes().stages.map(lanes => lanes.map(progress))
        == [[(0, 12), (0, 10), (0, 11)], [(1, 10)]]
    } else {
      expect Steps.collect().stages.map(progress) == [(0, 12), (1, 10)]
    }

    expect Steps.collect_lanes() fails Unfinished {}
    expect Steps.collect() fails Unfinished {}
  }
}

unique type Counter { batches: Int = 0 }

locked port Counters = Ring<Counter, Counter, Counter>

test "states needn't be copyable, and the results can be taken apart and compared" {
  var graph = Graph<Counter>.new()
  graph.stage("count", Counter {})
  with Counters = graph.plan().ring(Counter {}, Counter {}) {
    stagering.serve(
      Counters,
      feed: (edit _, edit writes) => if writes.first < 3 { 1 } else { 0 },
      work: (edit counter, _, edit _) => counter.batches += 1,
      drain: (edit _, _) => {},
    )

    Finished { source, stages, sink } = Counters.collect()
    expect (source.batches, stages[0].batches, sink.batches) == (0, 3, 0)

    report = Counters.report()
    timings = report.timings.map((Timing { name, busy }) => Timing { name, busy })
    expect report == Report { records: 3, batches: 3, elapsed: 0s, timings }
  }
}

test "with no input, only the feed is called, and the lanes keep their starting states" {
  var graph = Graph<Lane>.new()
  lanes = new_lanes(0, 2).map(lane => Lane { ..lane, memory: lane.memory + 6 })
  graph.stage_with_lanes("only", lanes, reads: [graph.input("n", 8)])
  with Steps = ring_of(graph) {
    expect simulate(only: [], () => run(4, 0, _ => {})) succeeds
    Finished { source: feed_calls, stages, sink: drain_calls } = Steps.collect_lanes()
    expect feed_calls == 1 and drain_calls == 0
    expect stages == [lanes] and stages[0].map(lane => lane.memory) == [7, 8]
    expect Steps.report().records == 0 and Steps.report().batches == 0
  }
}
