// Stalls one job of a quick run on real threads, and looks at how far the other steps get.
import cores
import stagering { Graph, Options, Ring, Unfinished }
import tasks

const record_count = 2000
const stalled_record = 1000

// The steps are the feed, three stages and the drain. A batch is one record.
const drain = 4
type Counts = [Int; 5]

// In a `join`, the last stage is told to wait for the other two.
type Shape = side_by_side | chain | join

// `reached` is how many records each step should have finished when the stall ends.
data Case {
  shape: Shape = :side_by_side,
  lanes: Counts = [1; 5],
  stage_time: Duration = 20us,
  batches: Size = 64,
  threads: Int = 4,
  stalled_step: Int = drain,
  then_fails: Bool = false,
  reached: Counts = [1064, 1064, 1064, 1064, 1000],
}

data Broken {}

locked port Steps = Ring<Int>
locked port Progress = Tally { finish, finished, add_failure, failures }

type Tally {
  lanes: Counts,
  jobs: Set<(Int, Int)> = Set(),
  counts: Counts = [0; 5],
  failure_count: Int = 0,
}

fn Tally.finish(edit self, step: Int, record: Int) {
  is_due = record < @lanes[step] or @jobs.has((step, record - @lanes[step]))
  if not is_due or @jobs.has((step, record)) {
    panic("step {step} was given record {record} out of turn")
  }

  @jobs.add((step, record))
  @counts[step] += 1
}

fn Tally.finished(self) -> Counts { @counts }

fn Tally.add_failure(edit self) { @failure_count += 1 }

fn Tally.failures(self) -> Int { @failure_count }

fn main() {
  check(Case {})
  check(Case { stage_time: 0s })
  check(Case { then_fails: true })
  check(Case {
    shape: :chain,
    stage_time: 0s,
    batches: 8,
    threads: 2,
    stalled_step: 2,
    reached: [1008, 1008, 1000, 1000, 1000],
  })

  check(Case {
    shape: :chain,
    lanes: [1, 2, 3, 1, 1],
    stage_time: 0s,
    batches: 8,
    stalled_step: 1,
    reached: [1008, 1004, 1001, 1000, 1000],
  })

  join = Case { shape: :join, stage_time: 0s, batches: 8, stalled_step: 1 }
  check(Case { ..join, reached: [1008, 1000, 1008, 1000, 1000] })
  check(Case { ..join, reached: [1008, 1000, 1008, 1000, 1000], then_fails: true })
  check(Case { ..join, lanes: [1, 2, 1, 3, 1], reached: [1008, 1004, 1008, 1001, 1000] })
  check(Case { ..join, lanes: [1, 2, 1, 1, 1], reached: [1008, 1004, 1008, 1000, 1000] })
}

fn check(case: Case) {
  with Steps = ring(case), Progress = Tally { lanes: case.lanes } {
    cores.each(case.threads, _ => serve(case) catch Broken {} { Progress.add_failure() })
    ending = (Progress.failures(), can_collect(), Progress.finished()[drain])
    expected = if case.then_fails { (1, false, stalled_record) } else { (0, true, record_count) }
    if ending != expected { panic("{case} ended with {ending}") }
  }
}

fn can_collect() -> Bool {
  _ = Steps.collect() catch Unfinished {} { return false }
  true
}

fn ring(case: Case) -> Ring<Int> {
  var graph = Graph<Int>.new()
  var source = graph.input("raw", 8)
  for step in 1..drain {
    output = graph.output("output {step}", 8)
    graph.stage_with_lanes(
      "stage {step}",
      List.filled(case.lanes[step], step),
      reads: [source],
      writes: [output],
    )
    if case.shape == :chain { source = output }
    if case.shape == :join and step < 3 { graph.add_wait("stage 3", waits_for: "stage {step}") }
  }

  graph.plan().ring((), (), Options { batch_size: 1, batches: case.batches })
}

fn serve(case: Case) {
  stagering.serve(
    Steps,
    feed: (edit _, edit writes) => {
      if writes.first == record_count { return 0 }
      do_job(case, 0, writes.first)
      1
    },
    work: (edit step, reads, edit _) => {
      end = Clock.monotonic() + case.stage_time
      while Clock.monotonic() < end {}
      do_job(case, step, reads.first)
    },
    drain: (edit _, reads) => do_job(case, drain, reads.first),
  )
}

fn do_job(case: Case, step: Int, record: Int) {
  if step == case.stalled_step and record == stalled_record { stall(case) }
  Progress.finish(step, record)
}

// A busy machine is given longer. tests/stalls.tests has the exact times.
fn stall(case: Case) {
  for _ in 0..25 {
    _ = tasks.sleep(200ms)
    if Progress.finished() != case.reached { continue }
    if case.then_fails { fail Broken {} }
    return
  }

  panic("the steps had finished {Progress.finished()} records at the end of the stall in {case}")
}
