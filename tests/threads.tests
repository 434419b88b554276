// What runs at the same time, and what happens when a run is cut short.
import sim
import stagering { Canceled, Graph, Options, Plan, Writes }
import tasks

// Stages that all read one input, and so may all run side by side.
fn readers(count: Size) -> Plan<Int> {
  var graph = Graph<Int>.new()
  raw = graph.input("raw", 1)
  for number in 0..count { graph.stage("reader {number}", number, reads: [raw]) }
  graph.plan()
}

fn feed_batches(edit left: Int, writes: Writes) -> Size {
  if left == 0 { return 0 }
  left -= 1
  writes.size
}

// How long one batch takes, if each of two readers needs a second for it.
fn time_two_readers(threads: Size) -> Duration {
  start = Clock.monotonic()
  _ = readers(2)
    .run(
      source: 1,
      feed: (edit left, edit writes) => feed_batches(edit left, writes),
      work: (edit _, _, edit _) => { _ = tasks.sleep(1s) },
      sink: (),
      drain: (edit _, _) => {},
      Options { threads },
    )

  Clock.monotonic() - start
}

test "stages that may run side by side do, given the threads" {
  expect time_two_readers(2).seconds() == 1
  expect time_two_readers(1).seconds() == 2
}

test "the feed runs ahead of a slow drain by the size of the ring, and no more" {
  sim.set_max_delay(0ms)
  start = Clock.monotonic()
  finished = readers(1)
    .run(
      source: List<Int>(),
      feed: (edit seconds, edit _) => {
        seconds.push((Clock.monotonic() - start).seconds())
        if seconds.size <= 5 { 1 } else { 0 }
      },
      work: (edit _, _, edit _) => {},
      sink: (),
      drain: (edit _, _) => { _ = tasks.sleep(1s) },
      Options { batches: 3, threads: 3 },
    )

  expect finished.source == [0, 0, 0, 1, 2, 3]
}

test "a batch is drained while the feed waits for the next" {
  start = Clock.monotonic()
  finished = readers(2)
    .run(
      source: (),
      feed: (edit _, edit writes) => {
        _ = tasks.sleep(10s)
        if writes.first < 3 { 1 } else { 0 }
      },
      work: (edit _, _, edit _) => {},
      sink: List<Int>(),
      drain: (edit seconds, _) => seconds.push((Clock.monotonic() - start).seconds()),
      Options { threads: each(1..=4) },
    )

  expect finished.sink == [10, 20, 30]
}

fn run_until_interrupted(threads: Size) {
  _ = readers(2)
    .run(
      source: (),
      feed: (edit _, edit _) => if tasks.sleep(1s) is :woke { 1 } else { 0 },
      work: (edit _, _, edit _) => {},
      sink: (),
      drain: (edit _, _) => {},
      Options { threads },
    )
}

test "a deadline isn't mistaken for the end of the input" {
  threads = Size(each(1..=4))
  expect simulate(
    only: [],
    () => tasks.within(3500ms, () => run_until_interrupted(threads)),
  ) fails Canceled {}
}

test "a run allocates its ring, and doesn't copy it" {
  var graph = Graph<Int>.new()
  raw = graph.input("raw", 1000)
  graph.stage("left", 0, reads: [raw])
  graph.stage("right", 0, reads: [raw])
  graph.stage("change", 0, reads: [raw], writes: [raw])
  plan = graph.plan()
  allocated = sim.bytes_allocated(() => {
    _ = plan.run(
      source: 10,
      feed: (edit left, edit writes) => feed_batches(edit left, writes),
      work: (edit _, _, edit _) => { _ = tasks.sleep(1ms) },
      sink: (),
      drain: (edit _, _) => {},
      Options { batch_size: 1000, batches: 2, threads: 3 },
    )
  })

  // One copy of a column would be a third megabyte.
  expect 2_000_000 <= allocated < 3_000_000
}

test "a feed that claims more records than there are slots panics" {
  sim.allow_panics(1)
  expect tasks.isolated(() => {
    _ = readers(1).run(
      (),
      (edit _, edit writes) => writes.size + 1,
      (edit _, _, edit _) => {},
      (),
      (edit _, _) => {},
    )
  }) fails tasks.StopReport { .. }
}
