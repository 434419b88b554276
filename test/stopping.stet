// Stops endless runs on real threads, whose stages never wait. No time would pass in a simulation.
import cores
import stagering { Canceled, Graph, Options, Ring }
import tasks

// The steps are the feed, three stages that may run side by side, and the drain.
data Broken { batch: Int, step: Int }

// A run that nothing stops fails here, and doesn't hang the test.
const too_late = Broken { batch: 10_000_000, step: 0 }

locked port Steps = Ring<Int>

fn main() {
  for lanes in [1, 3] { check_all(Size(lanes)) }
}

fn check_all(lanes: Size) {
  for threads in [1, 2, 4, 9] {
    // The first failures come before the ring has timed itself, and the others long after.
    for batch in [0, 3, 10_000] {
      for step in 0..=4 { check_failure(lanes, threads, Broken { batch, step }) }
    }

    check_deadline(lanes, threads)
  }

  check_cancel_by_neighbor(lanes)
  check_contained_panic(lanes)
}

// Every job from `first` on fails, but the run has to end with that one.
fn check_failure(lanes: Size, threads: Int, first: Broken) {
  with Steps = ring(lanes) {
    var failure: Broken? = none
    cores.each(threads, _ => serve(first)) catch Broken(it) { failure = it }
    if failure != first or Steps.report().batches != first.batch {
      panic("{threads} threads didn't stop at {first}")
    }
  }
}

// One thread's deadline has to stop them all.
fn check_deadline(lanes: Size, threads: Int) {
  with Steps = ring(lanes) {
    cores.each(threads, thread => {
      limit = if thread == 0 { 20ms } else { forever }
      tasks.limit_waits(limit, () => serve(too_late)) catch Canceled {} { return }
      panic("one of {threads} threads missed the deadline")
    })
  }
}

// A task on the same thread has to get a turn before it can cancel the run.
fn check_cancel_by_neighbor(lanes: Size) {
  with Steps = ring(lanes) {
    _ = tasks.race(
      () => serve(too_late) catch problem {
        if problem is not Canceled {} { panic("the ring kept its thread from another task") }
      },
      () => { _ = tasks.sleep(20ms) },
    )
  }
}

// The other threads are waiting for the drain by the time that it panics.
fn check_contained_panic(lanes: Size) {
  with Steps = ring(lanes) {
    cores.each(4, _ => tasks.limit_waits(30s, () => {
      tasks.isolated(
        () => stagering.serve(
          Steps,
          feed: (edit _, edit _) => 1,
          work: (edit _, _, edit _) => {},
          drain: (edit _, reads) => if reads.first == 3 {
            _ = tasks.sleep(20ms)
            panic("this one is meant")
          },
        )
      ) catch _ {
        if not tasks.is_canceled() { return }
      }

      panic("a thread wasn't told that another had panicked")
    }))
  }
}

fn ring(lanes: Size) -> Ring<Int> {
  var graph = Graph<Int>.new()
  for step in 1..=3 {
    graph.stage_with_lanes("stage {step}", List.filled(lanes, step))
  }

  graph.plan().ring((), (), Options { batch_size: 1 })
}

fn serve(first: Broken) {
  stagering.serve(
    Steps,
    feed: (edit _, edit writes) => {
      attempt(writes.first, 0, first)
      1
    },
    work: (edit step, reads, edit _) => attempt(reads.first, step, first),
    drain: (edit _, reads) => attempt(reads.first, 4, first),
  )
}

fn attempt(batch: Int, step: Int, first: Broken) {
  if (batch, step) >= (first.batch, first.step) { fail Broken { batch, step } }
}
