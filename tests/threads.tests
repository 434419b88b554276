// What runs at the same time.
import cores
import sim
import stagering { Options }
import tasks
import ./helpers/full_batches { Timed, serve_batches, timed }
import ./helpers/jobs { readers }

test "stages that may run side by side do, given the threads"
    with Timed = timed(readers(lanes: [1, 1])) {
  (threads, seconds) = each((1, 2), (2, 1), (9, 1))
  start = Clock.monotonic()
  cores.each(threads, _ => serve_batches(1, 1s))
  expect (Clock.monotonic() - start).seconds() == seconds
}

test "the feed runs ahead of a slow drain by the size of the ring, and no more" {
  sim.set_max_delay(0ms)
  start = Clock.monotonic()
  with Timed = timed(readers(lanes: [1]), Options { batches: 3 }) {
    cores.each(
      3,
      _ => stagering.serve(
        Timed,
        feed: (edit seconds, edit _) => {
          seconds.push((Clock.monotonic() - start).seconds())
          if seconds.size <= 5 { 1 } else { 0 }
        },
        work: (edit _, _, edit _) => {},
        drain: (edit _, _) => { _ = tasks.sleep(1s) },
      ),
    )

    expect Timed.collect().source == [0, 0, 0, 1, 2, 3]
  }
}

test "a batch is drained while the feed waits for the next"
    with Timed = timed(readers(lanes: [1, 1])) {
  start = Clock.monotonic()
  cores.each(
    each(1..=4),
    _ => stagering.serve(
      Timed,
      feed: (edit _, edit writes) => {
        _ = tasks.sleep(10s)
        if writes.first < 3 { 1 } else { 0 }
      },
      work: (edit _, _, edit _) => {},
      drain: (edit seconds, _) => seconds.push((Clock.monotonic() - start).seconds()),
    ),
  )

  expect Timed.collect().sink == [10, 20, 30]
}
