// Runs in which stages have been told to wait for others.
import cores
import sim
import stagering { Graph, Options, Ring, Unfinished }
import tasks
import ./waits { codec, two_chains }

type Step = feed | journal | replicate | reply | drain

// A batch is one record.
data Job { step: Step, record: Int }
data Broken { step: Step }

locked port Steps = Ring<Step>
locked port Progress = History { start, finish, started, finished }

type History { starts: List<Job> = [], ends: List<Job> = [] }

fn History.start(edit self, job: Job) { @starts.push(job) }

fn History.finish(edit self, job: Job) { @ends.push(job) }

fn History.started(self, step: Step) -> List<Int> { records_of(@starts, step) }

fn History.finished(self, step: Step) -> List<Int> { records_of(@ends, step) }

fn records_of(jobs: [Job], step: Step) -> List<Int> {
  jobs.filter(job => job.step == step).map(job => job.record)
}

with Progress = History {}

fn first(count: Size) -> List<Int> { List.filled_by(count, record => record) }

// Each stage only reads the message, and "reply" waits for the other two.
fn ring(journal_lanes: Size = 1, reply_lanes: Size = 1) -> Ring<Step> {
  var graph = Graph<Step>.new()
  reads = [graph.input("message", 8)]
  graph.stage_with_lanes("journal", List.filled(journal_lanes, Step.journal), reads)
  graph.stage("replicate", :replicate, reads)
  graph.stage_with_lanes("reply", List.filled(reply_lanes, Step.reply), reads)
  for name in ["journal", "replicate"] { graph.add_wait("reply", waits_for: name) }
  graph.plan().ring((), (), Options { batch_size: 1, batches: 8 })
}

fn run(input: Int, extra: concurrent fn(Job) fails Broken) {
  sim.set_max_delay(0ms)
  cores.each(
    4,
    _ => stagering.serve(
      Steps,
      feed: (edit _, edit writes) => {
        if writes.first == input { return 0 }
        do_job(Job { step: :feed, record: writes.first }, extra)
        1
      },
      work: (edit step, reads, edit _) => do_job(Job { step, record: reads.first }, extra),
      drain: (edit _, reads) => do_job(Job { step: :drain, record: reads.first }, extra),
    ),
  )
}

fn do_job(job: Job, extra: fn(Job) fails Broken) {
  Progress.start(job)

  // Without this no time would pass, and the ring would never learn that its batches are quick.
  if job.step == :feed and job.record % 40 == 39 { _ = tasks.sleep(1ms) }
  extra(job)
  Progress.finish(job)
}

// The journal stalls on record 1,000 of 2,000, and `look` is called just before it goes on.
fn run_with_stall(look: concurrent fn()) {
  run(2000, job => if job == Job { step: :journal, record: 1000 } {
    _ = tasks.sleep(200ms)
    expect Progress.started(:feed) == first(1008) and Progress.finished(:feed) == first(1008)
    expect Progress.finished(:replicate) == first(1008)
    look()
  })

  expect Progress.finished(:drain) == first(2000)
}

test "a stall holds up just the stage that waits for it" with Steps = ring() {
  run_with_stall(() => {
    expect Progress.started(:reply) == first(1000) and Progress.finished(:reply) == first(1000)
  })
}

test "a waiting stage's lanes go on with the batches that the other's lanes have finished" {
  lanes = each(3, 1)
  replied = if lanes == 3 { first(1000) + [1001] } else { first(1000) }
  with Steps = ring(journal_lanes: 2, reply_lanes: lanes) {
    run_with_stall(() => {
      expect Progress.finished(:journal).sorted() == first(1000) + [1001, 1003, 1005, 1007]
      expect Progress.started(:reply).sorted() == replied
      expect Progress.finished(:reply).sorted() == replied
    })
  }
}

test "a stage isn't given a batch on which one that it waits for fails" with Steps = ring() {
  expect simulate(only: [], () => run(20, job => if job == Job { step: :journal, record: 5 } {
    _ = tasks.sleep(100ms)
    fail Broken { step: job.step }
  })) fails Broken { step: :journal }

  expect Progress.started(:reply) == first(5) and Progress.finished(:drain) == first(5)
  expect Steps.collect() fails Unfinished {}
}

// "reply" is declared first, has two lanes and waits for just the journal.
fn ring_with_reply_first() -> Ring<Step> {
  var graph = Graph<Step>.new()
  graph.stage_with_lanes("reply", [:reply, :reply])
  graph.stage("replicate", :replicate)
  graph.stage("journal", :journal)
  graph.add_wait("reply", waits_for: "journal")
  graph.plan().ring((), (), Options { batch_size: 1, batches: 8 })
}

test "a stage that waits for a later one keeps its place in the results and the report" {
  with Steps = ring_with_reply_first() {
    run(20, job => {
      if job.step == :journal { _ = tasks.sleep(5ms) }
      if job.step == :reply { expect Progress.finished(:journal).has(job.record) }
    })

    expect Steps.collect_lanes().stages == [[:reply, :reply], [:replicate], [:journal]]
    report = Steps.report()
    expect report.timings[1..4].map(row => (row.name, row.busy, report.lanes_of(row).count))
      == [("reply", 0s, 2), ("replicate", 0s, 1), ("journal", 100ms, 1)]
  }
}

test "its failure gives way to that of a stage which wasn't put off, whichever comes sooner" {
  (other, slow) = (each(Step.reply, Step.journal), each(Step.reply, Step.replicate, Step.journal))
  with Steps = ring_with_reply_first() {
    expect run(20, job => if job.record == 5 {
      if job.step == slow { _ = tasks.sleep(100ms) }
      if job.step == :replicate or job.step == other { fail Broken { step: job.step } }
    }) fails Broken { step: :replicate }

    expect Progress.finished(:drain) == first(5)
  }
}

locked port Chains = Ring<Int, (), Int>

// How "c" reaches for t, which it didn't list.
type Prying = by_reads | by_writes

test "a stage finds the bytes that a wait frees wiped, and can't reach their former field" {
  sim.allow_panics(1)
  prying = each(Prying.all)
  expect tasks.isolated(() => run_two_chains(none)) == 20
  expect tasks.isolated(() => run_two_chains(prying)) fails tasks.StopReport { .. }
}

// Returns how many records were drained.
fn run_two_chains(prying: Prying?) -> Int {
  var (graph, t, u) = two_chains()
  graph.add_wait("c", waits_for: "b")
  with Chains = graph.plan().ring((), 0, Options { batch_size: 1 }) {
    cores.each(
      4,
      _ => stagering.serve(
        Chains,
        feed: (edit _, edit writes) => if writes.first < 20 { 1 } else { 0 },
        work: (edit position, reads, edit writes) => {
          _ = tasks.sleep(1ms)
          match position {
            0 => writes.set_number(t, 0, u64.max_value())
            1 => expect reads.number(t, 0) == u64.max_value()
            2 => {
              if prying == :by_reads { _ = reads.number(t, 0) }
              if prying == :by_writes { _ = writes.number(t, 0) }
              expect writes.number(u, 0) == 0
              writes.set_number(u, 0, 7)
            }
            else => expect reads.number(u, 0) == 7
          }
        },
        drain: (edit count, reads) => count += reads.size,
      ),
    )

    Chains.collect().sink
  }
}

test "a stage finds shared bytes wiped, whether or not one beside it has a wait" {
  (graph, t, u) = codec(has_wait: each(false, true))
  with Chains = graph.plan().ring((), 0, Options { batch_size: 1 }) {
    cores.each(
      4,
      _ => stagering.serve(
        Chains,
        feed: (edit _, edit writes) => if writes.first < 20 { 1 } else { 0 },
        work: (edit position, _, edit writes) => {
          _ = tasks.sleep(1ms)
          if position == 1 { return }
          edit bytes = writes.bytes(if position == 0 { t } else { u }, 0)
          expect bytes.size == 4096 and bytes.all(byte => byte == 0)
          bytes.fill(255)
        },
        drain: (edit count, reads) => count += reads.size,
      ),
    )

    expect Chains.collect().sink == 20
  }
}
