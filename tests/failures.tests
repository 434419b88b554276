// Which failure a run ends with, and what's drained before it.
import cores
import stagering { Unfinished }
import tasks
import ./helpers/history { History, JobLog, first_batches, logged, run_quickly }
import ./helpers/jobs {
  Broken, Job, Steps, all_steps, named_readers, readers, ring_of, run_and_catch, serve,
  serve_and_catch,
}
import ./helpers/ticks { spend }

with History = JobLog.new()

// There are three stages, which may run side by side.
const steps = all_steps(3)

type Row = Size where it <= 4
type Batch = Int where 0 <= it < 5
type Lanes = Int where 1 <= it <= 6
type Threads = Size where 1 <= it <= 4

// Five batches of one record come at once, and a sixth would come after a day.
fn attempt(broken: [Job], threads: Size) {
  cores.each(threads, _ => serve(Steps, Int.max_value(), job => logged(job, () => {
    if job == Job { batch: 5, step: :feed } { _ = tasks.sleep(24h) }

    // Earlier jobs take longer, so later ones tend to fail first.
    row = steps.find(job.step) else panic("each step has a row")
    spend(50 - 5 * job.batch - row)
    if broken.has(job) { fail Broken { job } }
  })))
}

test "a run fails where a plain loop over the batches would, and doesn't wait for more input" (
  one: (Batch, Row),
  others: List<(Batch, Row)>,
  threads: Threads,
  lanes: [Lanes; 3],
) with Steps = readers(each([1; 3], lanes).map(count => Int(count))).plan().ring(0, 0) {
  broken = (others + [one]).sorted().map(((batch, row)) => Job { batch, step: steps[row] })
  first = broken[0]
  start = Clock.monotonic()
  expect simulate(only: [], () => attempt(broken, threads)) fails Broken { job } and job == first
  expect attempt(broken, 1) succeeds  // A ring runs only once.
  expect History.finished(:drain) == first_batches(Size(first.batch))
  expect Clock.monotonic() - start < 1h
  expect Steps.collect() fails Unfinished {}
  expect Steps.report().batches == first.batch
}

test "a lane's failure gives way to a slower one on an earlier batch"
    with Steps = ring_of(readers(lanes: [4])) {
  failures = simulate(only: [], () => tasks.map_index(4, _ => {
    serve_and_catch(20, job => logged(job, () => if job.step is :stage(_) {
      if job.batch == 4 { spend(200) }
      if job.batch == 5 { spend(100) }
      if job.batch is 5 | 6 { fail Broken { job } }
    }))
  }))

  expect failures.filter_map(job => job?.batch) == [5]
  expect History.finished(:drain) == [0, 1, 2, 3, 4]
  expect Steps.collect_lanes() fails Unfinished {}
}

test "lanes work past a failure, on batches that are never drained" {
  var graph = named_readers(["journal", "reply"], lanes: [2, 2])
  graph.add_wait("reply", waits_for: "journal")
  broken = Job { batch: 5, step: :stage(0) }
  with Steps = ring_of(graph) {
    expect run_quickly(4, 20, job => if job == broken {
      spend(100)
      expect History.finished(:stage(1)).sorted() == [0, 1, 2, 3, 4, 6, 8, 10, 12]
      fail Broken { job }
    }) fails Broken { .. }

    expect History.finished(:drain) == [0, 1, 2, 3, 4]
  }
}

test "a failure doesn't interrupt a waiting feed, if each thread catches its own"
    with Steps = ring_of(readers(lanes: [1])) {
  broken = Job { batch: 5, step: :stage(0) }
  exits = run_and_catch(4, 20, job => {
    if job == Job { batch: 6, step: :feed } { spend(3000) }
    if job != broken { return }

    spend(20)
    fail Broken { job }
  })

  expect exits.filter_map(exit => exit.failure) == [broken]
  expect exits.map(exit => exit.time) == [20, 20, 20, 3000]
  expect Steps.report().records == 5
  expect Steps.collect() fails Unfinished {}
}
