// Keeps one of four real threads busy until a ring that it serves has drained all of its input.
// tests/busy_threads.tests has the exact times.
import cores
import stagering { Graph, Options, Ring }
import tasks

// The ring needs a second or two, but other scripts run beside this one.
const patience = 20s

// The drain counts its records.
type Counted = Ring<(), (), Int>

locked port First = Counted
locked port Second = Counted

fn main() {
  for busy in 0..4 {
    beside_a_task(busy, 1ms, 300)
    beside_a_task(busy, 10us, 15_000)
  }

  beside_a_stall()
}

fn beside_a_task(busy: Int, stage_time: Duration, records: Int) {
  with Second = two_stages() {
    cores.each(4, thread => {
      _ = tasks.all(
        () => serve(Second, records, _ => compute(stage_time)),
        () => if thread == busy and tasks.sleep(50ms) is :woke { compute_until_drained(records) },
      )
    })
  }
}

// The thread is busy in a stage of another ring.
fn beside_a_stall() {
  with First = two_stages(), Second = two_stages() {
    cores.each(4, _ => {
      _ = tasks.all(
        () => serve(First, 300, record => {
          if record == 30 { compute_until_drained(300) } else { compute(1ms) }
        }),
        () => serve(Second, 300, _ => compute(1ms)),
      )
    })
  }
}

fn compute(time: Duration) {
  end = Clock.monotonic() + time
  while Clock.monotonic() < end {}
}

fn compute_until_drained(records: Int) {
  end = Clock.monotonic() + patience
  while Second.report().records < records {
    if Clock.monotonic() > end { panic("the ring has stopped for a busy thread") }
    compute(1ms)
  }
}

fn two_stages() -> Counted {
  var graph = Graph<()>.new()
  raw = graph.input("raw", 8)
  for name in ["left", "right"] { graph.stage(name, (), reads: [raw]) }
  graph.plan().ring((), 0, Options { batch_size: 1, batches: 8 })
}

fn serve(ring: port Counted, records: Int, work: fn(Int)) {
  stagering.serve(
    ring,
    feed: (edit _, edit writes) => if writes.first < records { 1 } else { 0 },
    work: (edit _, reads, edit _) => work(reads.first),
    drain: (edit count, reads) => {
      if reads.first != count { panic("a record was drained out of turn") }
      count += 1
    },
  )
}
