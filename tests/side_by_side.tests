// Stages that are worth a thread each, though a whole batch takes under a millisecond.
import cores
import sim
import stagering { Graph, Options, Ring }
import tasks
import ./sketches { Mixer }
import ./slow_clock { SlowClock }

const tick = 100us

with Clock = SlowClock.new(tick)

locked port Steps = Ring<Mixer>

// A batch is one record, and `work` is given its number and the stage's position.
fn run(threads: Size, input: Int, work: concurrent fn(Int, Size)) {
  sim.set_max_delay(0ms)
  cores.each(
    threads,
    _ => stagering.serve(
      Steps,
      feed: (edit _, edit writes) => if writes.first < input { 1 } else { 0 },
      work: (edit stage, reads, edit _) => work(reads.first, stage.position),
      drain: (edit _, _) => {},
    ),
  )
}

fn spend(ticks: Int) {
  if ticks > 0 { _ = tasks.sleep(1ms * ticks) }
}

test "three side-by-side stages take as long as one of them" {
  (ticks, batches) = each((3, 1), (1, 1), (1, 8))
  var graph = Graph<Mixer>.new()
  for position in 0..3 { graph.stage("stage {position}", Mixer { position }) }
  with Steps = graph.plan().ring((), (), Options { batch_size: 1, batches }) {
    run(4, 2000, (_, _) => spend(ticks))
    expect Steps.report().elapsed == tick * ticks * 2000
  }
}
