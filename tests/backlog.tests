// A live feed, and the backlog that a stall leaves in the ring.
import cores
import sim
import stagering { Graph, Options, Ring }
import tasks
import ./helpers/sketches { FullSketch, Mixer }
import ./helpers/ticks { SlowClock, spend }

// Times are counted in ticks.
const tick = 200us
const ten_ms = 50

with Clock = SlowClock.new(tick)

// The drain counts its records.
locked port Steps = Ring<Mixer, (), Int>

// The steps are the feed, the stages and the drain. A batch is one record.
data Job { record: Int, step: Size }
data Broken { record: Int }

fn serve<E: Copy>(records: Int, drain: Size, work: concurrent fn(Job) fails E) {
  stagering.serve(
    Steps,
    feed: (edit _, edit writes) => {
      if writes.first == records { return 0 }
      work(Job { record: writes.first, step: 0 })
      1
    },
    work: (edit stage, reads, edit _) => work(Job {
      record: reads.first,
      step: stage.position + 1,
    }),
    drain: (edit count, reads) => {
      expect reads.first == count
      work(Job { record: reads.first, step: drain })
      count += 1
    },
  )
}

fn journal_ring() -> Ring<Mixer, (), Int> {
  sim.set_max_delay(0ms)
  var graph = Graph<Mixer>.new()
  graph.stage("journal", Mixer { position: 0 }, reads: [graph.input("message", 8)])
  graph.plan().ring((), 0, Options { batch_size: 1, batches: 16_384 })
}

// A record is due every 400 microseconds. The slow step takes half of that, but once 2 seconds.
fn do_journal_job(job: Job, slow_step: Size) {
  if job.step == 0 {
    spend(2 * job.record - Sim.now())
    expect Sim.now() - 2 * job.record <= ten_ms
  }

  if job.step == slow_step {
    spend(if job.record == 1000 { 10_000 } else { 1 })
  }
}

test "no record is brought 10 ms late while a stall's backlog clears" with Steps = journal_ring() {
  slow_step = each(1, 2)
  cores.each(4, _ => serve(12_000, 2, job => do_journal_job(job, slow_step)))
  expect Steps.collect().sink == 12_000
}

locked port Failures = Tally { add, all }

type Tally { failures: List<Broken> = [] }

fn Tally.add(edit self, failure: Broken) { @failures.push(failure) }

fn Tally.all(self) -> List<Broken> { @failures }

test "a failure while it clears stops the run just there"
    with Steps = journal_ring(), Failures = Tally {} {
  cores.each(
    4,
    _ => serve(12_000, 2, job => {
      do_journal_job(job, slow_step: 1)
      if job == Job { record: 3000, step: 1 } { fail Broken { record: job.record } }
    }) catch Broken(failure) {
      Failures.add(failure)
    },
  )

  expect Failures.all() == [Broken { record: 3000 }] and Steps.report().records == 3000
}

locked port Feed = FeedLog { note_call, note_end_of_delay, pause }

// `since` is when the delay or the feed's last call ended, whichever was later.
type FeedLog { since: Int = 0, is_delay_over: Bool = false, has_been_full: Bool = false }

fn FeedLog.note_call(edit self, now: Int, is_full: Bool) {
  (@since, @has_been_full) = (now, @has_been_full or is_full)
}

fn FeedLog.note_end_of_delay(edit self, now: Int) { (@since, @is_delay_over) = (now, true) }

// How long the feed has been kept waiting since the delay, in a ring that has always had room.
fn FeedLog.pause(self, now: Int) -> Int {
  if @is_delay_over and not @has_been_full { now - @since } else { 0 }
}

type Threads = Size where 2 <= it <= 5
type Period = Int where 1 <= it <= 4
type Record = Int where 0 <= it <= 40

// A step is slow on some records in a row. Only the last kind is too short to count as a stall.
table Delay | records: Int | ticks: Int {
  one_stall | 1            | 300
  stalls    | 3            | 100
  slowness  | 50           | 8
}

test "whatever leaves a backlog, the feed never pauses for 10 ms until the ring has been full" (
  sketch: FullSketch,
  takes_a_tick: [Bool; 9],
  threads: Threads,
  period: Period,
  delay: Delay,
  pick: u8,
  first: Record,
) with Feed = FeedLog {} {
  sim.set_max_delay(0ms)
  example = sketch.each_example()
  batches = sim.one_of([100, 1000])
  drain = example.stages.size + 1
  last = Job { record: first + delay.records - 1, step: 1 + Int(pick) % drain }

  // Without a stall, the feed is only owed a thread that has nothing else to do.
  crew = if delay == :slowness { example.stages.sum(use => use.lanes) + 2 } else { threads }
  with Steps = example.graph.plan().ring((), 0, Options { batch_size: 1, batches: Size(batches) }) {
    cores.each(crew, _ => serve(400, drain, job => {
      if job.step == 0 {
        expect Feed.pause(Sim.now()) <= ten_ms
        spend(period * job.record - Sim.now())
        Feed.note_call(Sim.now(), is_full: job.record + 1 - Steps.report().batches == batches)
      } else if job.step == last.step and first <= job.record <= last.record {
        spend(delay.ticks)
        if job == last { Feed.note_end_of_delay(Sim.now()) }
      } else if takes_a_tick[job.step - 1] {
        spend(1)
      }
    }))

    expect Steps.collect().sink == 400
  }
}
