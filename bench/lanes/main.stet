// Times a stage whose lanes each keep a core busy, and a quick stage after it, on four threads.
import cores
import stagering { Graph, Options, Ring }

// How long the slow stage takes over the whole input, however that's cut into batches.
const total_time = 2s

locked port Stages = Ring<Duration>

fn main() {
  for time in [1ms, 100us, 20us, 2us] {
    for (lanes, batches) in [(1, 8), (2, 8), (4, 8), (4, 2)] {
      elapsed = run(time, Size(lanes), Options { batch_size: 1, batches: Size(batches) })
      load = "{lanes.with_noun("lane", "lanes")} of {time.micros()} us in a ring of {batches}"
      Console.print("{load}: {elapsed.ms()} ms")
    }
  }
}

fn run(time: Duration, lanes: Size, options: Options) -> Duration {
  batch_count = total_time.micros() / time.micros()
  var graph = Graph<Duration>.new()
  message = graph.input("message", 64)
  digest = graph.output("digest", 8)
  graph.stage_with_lanes("digest", List.filled(lanes, time), reads: [message], writes: [digest])
  graph.stage("position", 0s, reads: [digest])
  with Stages = graph.plan().ring((), (), options) {
    cores.each(
      4,
      _ => stagering.serve(
        Stages,
        feed: (edit _, edit writes) => if writes.first < batch_count { 1 } else { 0 },
        work: (edit stage_time, _, edit _) => {
          end = Clock.monotonic() + stage_time
          while Clock.monotonic() < end {}
        },
        drain: (edit _, _) => {},
      ),
    )

    Stages.report().elapsed
  }
}
