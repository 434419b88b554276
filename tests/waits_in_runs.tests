// Runs in which stages have been told to wait for others.
import cores
import sim
import stagering { Graph, Options, Ring, Unfinished }
import tasks
import ./helpers/history { History, JobLog, first_batches, run_quickly }
import ./helpers/jobs { Broken, Job, JobRing, Step, Steps, named_readers, ring_of }
import ./waits_in_plans { codec, two_chains }

with History = JobLog.new()

const journal = Step.stage(0)
const replicate = Step.stage(1)
const reply = Step.stage(2)

// Each stage only reads the input, and "reply" waits for the other two.
fn ring(journal_lanes: Int = 1, reply_lanes: Int = 1) -> JobRing {
  var graph = named_readers(["journal", "replicate", "reply"], [journal_lanes, 1, reply_lanes])
  for name in ["journal", "replicate"] { graph.add_wait("reply", waits_for: name) }
  ring_of(graph)
}

// The journal stalls on record 1,000 of 2,000, and `look` is called just before it goes on.
fn run_with_stall(look: concurrent fn()) {
  run_quickly(4, 2000, job => if job == Job { batch: 1000, step: journal } {
    _ = tasks.sleep(200ms)
    expect History.started(:feed) == first_batches(1008)
    expect History.finished(:feed) == first_batches(1008)
    expect History.finished(replicate) == first_batches(1008)
    look()
  })

  expect History.finished(:drain) == first_batches(2000)
}

test "a stall holds up just the stage that waits for it" with Steps = ring() {
  run_with_stall(() => {
    expect History.started(reply) == first_batches(1000)
    expect History.finished(reply) == first_batches(1000)
  })
}

test "a waiting stage's lanes go on with the batches that the other's lanes have finished" {
  lanes = each(3, 1)
  replied = if lanes == 3 { first_batches(1000) + [1001] } else { first_batches(1000) }
  with Steps = ring(journal_lanes: 2, reply_lanes: lanes) {
    run_with_stall(() => {
      expect History.finished(journal).sorted() == first_batches(1000) + [1001, 1003, 1005, 1007]
      expect History.started(reply).sorted() == replied
      expect History.finished(reply).sorted() == replied
    })
  }
}

test "a stage isn't given a batch on which one that it waits for fails" with Steps = ring() {
  broken = Job { batch: 5, step: journal }
  expect simulate(only: [], () => run_quickly(4, 20, job => if job == broken {
    _ = tasks.sleep(100ms)
    fail Broken { job }
  })) fails Broken(failure) and failure.job == broken

  expect History.started(reply) == first_batches(5) and History.finished(:drain) == first_batches(5)
  expect Steps.collect() fails Unfinished {}
}

// Here "reply" is declared first, has two lanes and waits for just the journal, which is last.
const early_reply = Step.stage(0)
const late_journal = Step.stage(2)

fn ring_with_reply_first() -> JobRing {
  var graph = named_readers(["reply", "replicate", "journal"], lanes: [2, 1, 1])
  graph.add_wait("reply", waits_for: "journal")
  ring_of(graph)
}

test "a stage that waits for a later one keeps its place in the results and the report" {
  with Steps = ring_with_reply_first() {
    run_quickly(4, 20, job => {
      if job.step == late_journal { _ = tasks.sleep(5ms) }
      if job.step == early_reply { expect History.finished(late_journal).has(job.batch) }
    })

    expect Steps.collect_lanes().stages.map(lanes => lanes.map(lane => lane.position))
      == [[0, 0], [1], [2]]
    report = Steps.report()
    expect report.timings[1..4].map(row => (row.name, row.busy, report.lanes_of(row).count))
      == [("reply", 0s, 2), ("replicate", 0s, 1), ("journal", 100ms, 1)]
  }
}

test "its failure gives way to that of a stage which wasn't put off, whichever comes sooner" {
  (other, slow) = (each(early_reply, late_journal), each(early_reply, replicate, late_journal))
  with Steps = ring_with_reply_first() {
    expect run_quickly(4, 20, job => if job.batch == 5 {
      if job.step == slow { _ = tasks.sleep(100ms) }
      if job.step == replicate or job.step == other { fail Broken { job } }
    }) fails Broken(failure) and failure.job.step == replicate

    expect History.finished(:drain) == first_batches(5)
  }
}

locked port Chains = Ring<Int, (), Int>

// How "c" reaches for t, which it didn't list.
type Prying = by_reads | by_writes

test "a stage finds the bytes that a wait frees wiped, and can't reach their former field" {
  sim.allow_panics(1)
  prying = each(Prying.all)
  expect tasks.isolated(() => run_two_chains(none)) == 20
  expect tasks.isolated(() => run_two_chains(prying)) fails tasks.StopReport { .. }
}

// Returns how many records were drained.
fn run_two_chains(prying: Prying?) -> Int {
  var (graph, t, u) = two_chains()
  graph.add_wait("c", waits_for: "b")
  with Chains = graph.plan().ring((), 0, Options { batch_size: 1 }) {
    cores.each(
      4,
      _ => stagering.serve(
        Chains,
        feed: (edit _, edit writes) => if writes.first < 20 { 1 } else { 0 },
        work: (edit position, reads, edit writes) => {
          _ = tasks.sleep(1ms)
          match position {
            0 => writes.set_number(t, 0, u64.max_value())
            1 => expect reads.number(t, 0) == u64.max_value()
            2 => {
              if prying == :by_reads { _ = reads.number(t, 0) }
              if prying == :by_writes { _ = writes.number(t, 0) }
              expect writes.number(u, 0) == 0
              writes.set_number(u, 0, 7)
            }
            else => expect reads.number(u, 0) == 7
          }
        },
        drain: (edit count, reads) => count += reads.size,
      ),
    )

    Chains.collect().sink
  }
}

test "a stage finds shared bytes wiped, whether or not one beside it has a wait" {
  (graph, t, u) = codec(has_wait: each(false, true))
  with Chains = graph.plan().ring((), 0, Options { batch_size: 1 }) {
    cores.each(
      4,
      _ => stagering.serve(
        Chains,
        feed: (edit _, edit writes) => if writes.first < 20 { 1 } else { 0 },
        work: (edit position, _, edit writes) => {
          _ = tasks.sleep(1ms)
          if position == 1 { return }
          edit bytes = writes.bytes(if position == 0 { t } else { u }, 0)
          expect bytes.size == 4096 and bytes.all(byte => byte == 0)
          bytes.fill(255)
        },
        drain: (edit count, reads) => count += reads.size,
      ),
    )

    expect Chains.collect().sink == 20
  }
}
