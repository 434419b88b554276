// A live feed, and the backlog that a stall leaves in the ring.
import cores
import sim
import stagering { Graph, Options, Ring }
import tasks
import ./sketches { Mixer }
import ./slow_clock { SlowClock }

// Times are counted in ticks.
const tick = 200us
const ten_ms = 50

with Clock = SlowClock.new(tick)

// The drain counts its records.
locked port Steps = Ring<Mixer, (), Int>

// The steps are the feed, the stages and the drain. A batch is one record.
data Job { record: Int, step: Size }
data Broken { record: Int }

fn spend(ticks: Int) {
  if ticks > 0 { _ = tasks.sleep(1ms * ticks) }
}

fn serve<E: Copy>(records: Int, drain: Size, work: concurrent fn(Job) fails E) {
  stagering.serve(
    Steps,
    feed: (edit _, edit writes) => {
      if writes.first == records { return 0 }
      work(Job { record: writes.first, step: 0 })
      1
    },
    work: (edit stage, reads, edit _) => work(Job {
      record: reads.first,
      step: stage.position + 1,
    }),
    drain: (edit count, reads) => {
      expect reads.first == count
      work(Job { record: reads.first, step: drain })
      count += 1
    },
  )
}

fn journal_ring() -> Ring<Mixer, (), Int> {
  sim.set_max_delay(0ms)
  var graph = Graph<Mixer>.new()
  graph.stage("journal", Mixer { position: 0 }, reads: [graph.input("message", 8)])
  graph.plan().ring((), 0, Options { batch_size: 1, batches: 16_384 })
}

// A record is due every 400 microseconds. The slow step takes half of that, but once 2 seconds.
fn do_journal_job(job: Job, slow_step: Size) {
  if job.step == 0 {
    spend(2 * job.record - Sim.now())
    expect Sim.now() - 2 * job.record <= ten_ms
  }

  if job.step == slow_step {
    spend(if job.record == 1000 { 10_000 } else { 1 })
  }
}

test "no record is brought 10 ms late while a stall's backlog clears" with Steps = journal_ring() {
  slow_step = each(1, 2)
  cores.each(4, _ => serve(12_000, 2, job => do_journal_job(job, slow_step)))
  expect Steps.collect().sink == 12_000
}

locked port Failures = Tally { add, all }

type Tally { failures: List<Broken> = [] }

fn Tally.add(edit self, failure: Broken) { @failures.push(failure) }

fn Tally.all(self) -> List<Broken> { @failures }

test "a failure while it clears stops the run just there"
    with Steps = journal_ring(), Failures = Tally {} {
  cores.each(
    4,
    _ => serve(12_000, 2, job => {
      do_journal_job(job, slow_step: 1)
      if job == Job { record: 3000, step: 1 } { fail Broken { record: job.record } }
    }) catch Broken(failure) {
      Failures.add(failure)
    },
  )

  expect Failures.all() == [Broken { record: 3000 }] and Steps.report().records == 3000
}
