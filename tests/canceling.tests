// Runs in which a thread is canceled, or passes its deadline.
import cores
import stagering { Canceled, Unfinished }
import tasks
import ./helpers/full_batches { Timed, serve_batches, timed }
import ./helpers/history { History, JobLog, run_quickly }
import ./helpers/jobs { Broken, Job, Steps, named_readers, readers, ring_of }

with Timed = timed(readers(lanes: [1, 1]))

fn serve_until_interrupted() {
  stagering.serve(
    Timed,
    feed: (edit _, edit _) => if tasks.sleep(1s) is :woke { 1 } else { 0 },
    work: (edit _, _, edit _) => {},
    drain: (edit _, _) => {},
  )
}

test "a deadline isn't mistaken for the end of the input" {
  threads = each(1..=4)
  expect simulate(only: [], () => {
    tasks.within(3500ms, () => cores.each(threads, _ => serve_until_interrupted()))
  }) fails Canceled {}

  expect Timed.collect() fails Unfinished {}
}

test "canceling one thread stops the others" {
  simulate(only: [], () => cores.each(3, thread => {
    limit = if thread == 0 { 3500ms } else { forever }
    expect tasks.limit_waits(limit, () => serve_until_interrupted()) fails Canceled {}
  }))

  expect Timed.collect() fails Unfinished {}
}

test "a finished run isn't lost when its first thread to return cancels the other" {
  _ = tasks.race(() => serve_batches(3, 1s) catch _ {}, () => serve_batches(3, 1s) catch _ {})
  expect Timed.report().batches == 3
  expect Timed.collect() succeeds
}

type Millis = Size where it <= 8

test "whenever a deadline passes, the threads and `collect` agree on whether the run finished" (
  threads: [(Millis, Millis); 3],
) {
  finishes = simulate(only: [], () => tasks.map(threads, ((delay, limit)) => {
    _ = tasks.sleep(1ms * delay)
    tasks.limit_waits(1ms * limit, () => serve_batches(2, 1ms)) catch Canceled {} { return false }
    true
  }))

  if finishes.has(true) {
    expect not finishes.has(false) and Timed.report().batches == 2
    expect Timed.collect() succeeds
  } else {
    expect Timed.collect() fails Unfinished {}
  }
}

test "a deadline hides a failure that's waiting for an earlier batch"
    with Steps = ring_of(named_readers(["journal", "check"], lanes: [1, 1])),
      History = JobLog.new() {
  expect tasks.limit_waits(200ms, () => run_quickly(4, 20, job => {
    if job == Job { batch: 4, step: :stage(0) } { _ = tasks.sleep(1s) }
    if job == Job { batch: 5, step: :stage(1) } { fail Broken { job } }
  })) fails Canceled {}

  expect History.started(:stage(1)).last() == 5
}
