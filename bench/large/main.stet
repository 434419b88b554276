// Times the ring's own work on graphs of a thousand stages or more.
import cores
import stagering { Graph, Options, Ring }

const batch_count = 100

locked port Stages = Ring<()>

fn main() {
  for stage_time in [0us, 2us] {
    for threads in [1, 2, 4] {
      load = "stages of {stage_time.micros()} us on {threads.with_noun("thread", "threads")}"
      Console.print("{load}: {time_for_a_batch(stage_time, threads)} a batch")
    }
  }

  Console.print("planning two chains: {time_to_plan(has_wait: false)}")
  Console.print("with a wait for a later stage: {time_to_plan(has_wait: true)}")
}

// 500 stages each wait for 500 others.
fn time_for_a_batch(stage_time: Duration, threads: Int) -> Duration {
  var graph = Graph<()>.new()
  n = graph.input("n", 8)
  for position in 0..1000 { graph.stage("{position}", (), reads: [n]) }
  for waiting in 500..1000 {
    for awaited in 0..500 { graph.add_wait("{waiting}", waits_for: "{awaited}") }
  }

  with Stages = graph.plan().ring((), (), Options { batch_size: 1 }) {
    cores.each(
      threads,
      _ => stagering.serve(
        Stages,
        feed: (edit _, edit writes) => if writes.first < batch_count { 1 } else { 0 },
        work: (edit _, _, edit _) => {
          end = Clock.monotonic() + stage_time
          while Clock.monotonic() < end {}
        },
        drain: (edit _, _) => {},
      ),
    )

    Stages.report().elapsed / batch_count
  }
}

// There are two chains of 1,500 stages. With the wait, the first chain comes after the second.
fn time_to_plan(has_wait: Bool) -> Duration {
  var graph = Graph<()>.new()
  for chain in ["first", "second"] {
    var field = graph.input(chain, 8)
    for link in 0..1500 {
      next = graph.temporary("{chain} {link}", 8)
      graph.stage("{chain} {link}", (), reads: [field], writes: [next])
      field = next
    }
  }

  if has_wait { graph.add_wait("first 0", waits_for: "second 1499") }
  start = Clock.monotonic()
  _ = graph.plan()
  Clock.monotonic() - start
}
