// Times three side-by-side stages that each keep a core busy, on four threads.
import cores
import stagering { Graph, Options, Ring }

const batch_count = 2000

locked port Stages = Ring<Duration>

fn main() {
  for time in [20us, 100us, 300us] {
    for batches in [1, 8] {
      elapsed = run(time, Options { batch_size: 1, batches: Size(batches) })
      Console.print("stages of {time.micros()} us in a ring of {batches}: {elapsed.ms()} ms")
    }
  }
}

fn run(time: Duration, options: Options) -> Duration {
  var graph = Graph<Duration>.new()
  raw = graph.input("raw", 8)
  for name in ["left", "middle", "right"] { graph.stage(name, time, reads: [raw]) }
  with Stages = graph.plan().ring((), (), options) {
    cores.each(
      4,
      _ => stagering.serve(
        Stages,
        feed: (edit _, edit writes) => if writes.first < batch_count { 1 } else { 0 },
        work: (edit stage_time, _, edit _) => {
          end = Clock.monotonic() + stage_time
          while Clock.monotonic() < end {}
        },
        drain: (edit _, _) => {},
      ),
    )

    Stages.report().elapsed
  }
}
