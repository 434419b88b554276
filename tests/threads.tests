// What runs at the same time, and what happens when a run is cut short.
import cores
import sim
import stagering { Canceled, Graph, Options, Plan, Ring, Unfinished, Writes }
import tasks

// The feed and the drain can each note the seconds at which they ran.
locked port Timed = Ring<Int, List<Int>, List<Int>>

fn timed(take plan: Plan<Int>, options: Options = Options {}) -> Ring<Int, List<Int>, List<Int>> {
  plan.ring(List<Int>(), List<Int>(), options)
}

// Stages that all read one input, and so may all run side by side.
fn readers(count: Size) -> Plan<Int> {
  var graph = Graph<Int>.new()
  raw = graph.input("raw", 1)
  for number in 0..count { graph.stage("reader {number}", number, reads: [raw]) }
  graph.plan()
}

fn feed_batches(count: Int, writes: Writes) -> Size {
  if writes.first < count * writes.size { writes.size } else { 0 }
}

// Serves some full batches, on each of which every stage spends the same time.
fn serve_batches(count: Int, time: Duration) {
  stagering.serve(
    Timed,
    feed: (edit _, edit writes) => feed_batches(count, writes),
    work: (edit _, _, edit _) => { _ = tasks.sleep(time) },
    drain: (edit _, _) => {},
  )
}

test "stages that may run side by side do, given the threads" with Timed = timed(readers(2)) {
  (threads, seconds) = each((1, 2), (2, 1), (9, 1))
  start = Clock.monotonic()
  cores.each(threads, _ => serve_batches(1, 1s))
  expect (Clock.monotonic() - start).seconds() == seconds
}

test "the feed runs ahead of a slow drain by the size of the ring, and no more" {
  sim.set_max_delay(0ms)
  start = Clock.monotonic()
  with Timed = timed(readers(1), Options { batches: 3 }) {
    cores.each(
      3,
      _ => stagering.serve(
        Timed,
        feed: (edit seconds, edit _) => {
          seconds.push((Clock.monotonic() - start).seconds())
          if seconds.size <= 5 { 1 } else { 0 }
        },
        work: (edit _, _, edit _) => {},
        drain: (edit _, _) => { _ = tasks.sleep(1s) },
      ),
    )

    expect Timed.collect().source == [0, 0, 0, 1, 2, 3]
  }
}

test "a batch is drained while the feed waits for the next" with Timed = timed(readers(2)) {
  start = Clock.monotonic()
  cores.each(
    each(1..=4),
    _ => stagering.serve(
      Timed,
      feed: (edit _, edit writes) => {
        _ = tasks.sleep(10s)
        if writes.first < 3 { 1 } else { 0 }
      },
      work: (edit _, _, edit _) => {},
      drain: (edit seconds, _) => seconds.push((Clock.monotonic() - start).seconds()),
    ),
  )

  expect Timed.collect().sink == [10, 20, 30]
}

fn serve_until_interrupted() {
  stagering.serve(
    Timed,
    feed: (edit _, edit _) => if tasks.sleep(1s) is :woke { 1 } else { 0 },
    work: (edit _, _, edit _) => {},
    drain: (edit _, _) => {},
  )
}

test "a deadline isn't mistaken for the end of the input" with Timed = timed(readers(2)) {
  threads = each(1..=4)
  expect simulate(only: [], () => {
    tasks.within(3500ms, () => cores.each(threads, _ => serve_until_interrupted()))
  }) fails Canceled {}

  expect Timed.collect() fails Unfinished {}
}

test "canceling one thread stops the others" with Timed = timed(readers(2)) {
  simulate(only: [], () => cores.each(3, thread => {
    limit = if thread == 0 { 3500ms } else { forever }
    expect tasks.limit_waits(limit, () => serve_until_interrupted()) fails Canceled {}
  }))

  expect Timed.collect() fails Unfinished {}
}

test "a finished run isn't lost when its first thread to return cancels the other"
    with Timed = timed(readers(2)) {
  _ = tasks.race(() => serve_batches(3, 1s) catch _ {}, () => serve_batches(3, 1s) catch _ {})
  expect Timed.report().batches == 3
  expect Timed.collect() succeeds
}

type Millis = Size where it <= 8

test "whenever a deadline passes, the threads and `collect` agree on whether the run finished" (
  threads: [(Millis, Millis); 3],
) with Timed = timed(readers(2)) {
  finishes = simulate(only: [], () => tasks.map(threads, ((delay, limit)) => {
    _ = tasks.sleep(1ms * delay)
    tasks.limit_waits(1ms * limit, () => serve_batches(2, 1ms)) catch Canceled {} { return false }
    true
  }))

  if finishes.has(true) {
    expect not finishes.has(false) and Timed.report().batches == 2
    expect Timed.collect() succeeds
  } else {
    expect Timed.collect() fails Unfinished {}
  }
}

test "the states can be collected once, after the run" with Timed = timed(readers(2)) {
  expect Timed.collect() fails Unfinished {}
  _ = tasks.all(
    () => serve_batches(3, 1s),
    () => {
      _ = tasks.sleep(5s)
      expect Timed.collect() fails Unfinished {}
      expect Timed.report().batches == 2
    },
  )

  expect Timed.collect().stages == [0, 1]
  expect Timed.collect() fails Unfinished {}

  // A thread that comes late finds nothing to do, and nothing to cancel.
  serve_batches(9, 1s)
  tasks.limit_waits(0s, () => serve_batches(9, 1s))
  expect Timed.report().batches == 3
}

test "a run allocates its ring, and doesn't copy it" {
  var graph = Graph<Int>.new()
  raw = graph.input("raw", 1000)
  graph.stage("left", 0, reads: [raw])
  graph.stage("right", 0, reads: [raw])
  graph.stage("change", 0, reads: [raw], writes: [raw])
  plan = graph.plan()
  allocated = sim.bytes_allocated(() => {
    with Timed = timed(plan, Options { batch_size: 1000, batches: 2 }) {
      cores.each(3, _ => serve_batches(10, 1ms))
    }
  })

  // One copy of a column would be a third megabyte.
  expect 2_000_000 <= allocated < 3_000_000
}

test "one thread needs only one page" {
  var graph = Graph<Int>.new()
  _ = graph.input("raw", 1000)
  plan = graph.plan()
  allocated = sim.bytes_allocated(() => {
    with Timed = timed(plan, Options { batch_size: 1000 }) { serve_batches(10, 1ms) }
  })

  expect 1_000_000 <= allocated < 2_000_000
}

test "a feed that claims more records than there are slots panics" {
  sim.allow_panics(1)
  expect tasks.isolated(() => with Timed = timed(readers(1)) {
    stagering.serve(
      Timed,
      feed: (edit _, edit writes) => writes.size + 1,
      work: (edit _, _, edit _) => {},
      drain: (edit _, _) => {},
    )
  }) fails tasks.StopReport { .. }
}

test "a stage's panic ends the run, even if only its own thread is isolated"
    with Timed = timed(readers(2)) {
  sim.allow_panics(1)
  expect cores.each(
    each(1..=4),
    _ => tasks.isolated(
      () => stagering.serve(
        Timed,
        feed: (edit _, edit writes) => feed_batches(100, writes),
        work: (edit stage, reads, edit _) => if stage == 1 and reads.first > 0 { panic("a bug") },
        drain: (edit _, _) => {},
      )
    ),
  ) fails tasks.StopReport { .. }

  expect Timed.collect() fails Unfinished {}
}

test "a panic that the program contains doesn't leave the next thread waiting for ever"
    with Timed = timed(readers(1)) {
  sim.allow_panics(1)
  expect tasks.isolated(
    () => stagering.serve(
      Timed,
      feed: (edit _, edit writes) => feed_batches(3, writes),
      work: (edit _, reads, edit _) => if reads.first == 0 { panic("a bug") },
      drain: (edit _, _) => {},
    )
  ) fails tasks.StopReport { .. }

  expect serve_batches(3, 1s) fails Canceled {}
}
