// Stalls a large ring again and again on real threads, and times how long it takes to fill.
import cores
import stagering { Graph, Options, Ring }
import tasks

// The steps are the feed, one stage and the drain. A batch is one record.
data Case { batches: Size, stalled_step: Int }

// A fill takes a few hundred milliseconds at most, but other scripts run beside this one.
const patience = 5s

locked port Steps = Ring<Int>
locked port Feed = Calls { add, count }

type Calls { calls: Int = 0 }

fn Calls.add(edit self) { @calls += 1 }

fn Calls.count(self) -> Int { @calls }

fn main() {
  for batches in [65_536, 262_144] {
    for stalled_step in [1, 2] { check(Case { batches: Size(batches), stalled_step }) }
  }
}

fn check(case: Case) {
  records = 7 * case.batches + 2000
  var graph = Graph<Int>.new()
  graph.stage("journal", 1, reads: [graph.input("message", 8)])
  ring = graph.plan().ring((), (), Options { batch_size: 1, batches: case.batches })
  with Steps = take ring, Feed = Calls {} {
    cores.each(
      4,
      _ => stagering.serve(
        Steps,
        feed: (edit _, edit writes) => {
          Feed.add()
          if writes.first < records { 1 } else { 0 }
        },
        work: (edit step, reads, edit _) => do_job(case, step, reads.first),
        drain: (edit _, reads) => do_job(case, 2, reads.first),
      ),
    )

    if Steps.report().records != records { panic("{case} lost records") }
  }
}

// The stalls are two laps apart, so that each begins with a ring that has emptied.
fn do_job(case: Case, step: Int, record: Int) {
  if step != case.stalled_step or record % (2 * case.batches) != 1000 { return }

  full = record + case.batches
  end = Clock.monotonic() + patience
  while Feed.count() < full and Clock.monotonic() < end and tasks.sleep(10ms) is :woke {}
  _ = tasks.sleep(20ms)
  if Feed.count() != full {
    panic("the stall on record {record} took in {Feed.count() - record} records in {case}")
  }
}
