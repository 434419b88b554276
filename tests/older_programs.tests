// What a program that was written before lanes may rely on.
import stagering { Finished, Graph, Report, Ring, Timing }

unique type Counter { batches: Int = 0 }

locked port Counters = Ring<Counter, Counter, Counter>

test "states needn't be copyable, and the results can be taken apart and compared" {
  var graph = Graph<Counter>.new()
  graph.stage("count", Counter {})
  with Counters = graph.plan().ring(Counter {}, Counter {}) {
    stagering.serve(
      Counters,
      feed: (edit _, edit writes) => if writes.first < 3 { 1 } else { 0 },
      work: (edit counter, _, edit _) => counter.batches += 1,
      drain: (edit _, _) => {},
    )

    Finished { source, stages, sink } = Counters.collect()
    expect (source.batches, stages[0].batches, sink.batches) == (0, 3, 0)

    report = Counters.report()
    timings = report.timings.map((Timing { name, busy }) => Timing { name, busy })
    expect report == Report { records: 3, batches: 3, elapsed: 0s, timings }
  }
}
