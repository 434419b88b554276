// A live feed, and the backlog that a stall leaves in the ring.
import sim
import ./helpers/jobs {
  Broken, Job, JobRing, Step, Steps, all_steps, readers, ring_of, run, run_and_catch,
}
import ./helpers/sketches { FullSketch }
import ./helpers/ticks { SlowClock, spend }

// Times are counted in ticks.
const tick = 200us
const ten_ms = 50

with Clock = SlowClock.new(tick)

fn journal_ring() -> JobRing { ring_of(readers(lanes: [1]), batches: 16_384) }

// A record is due every 400 microseconds. The slow step takes half of that, but once 2 seconds.
fn do_journal_job(job: Job, slow_step: Step) {
  if job.step == :feed {
    spend(2 * job.batch - Sim.now())
    expect Sim.now() - 2 * job.batch <= ten_ms
  }

  if job.step == slow_step {
    spend(if job.batch == 1000 { 10_000 } else { 1 })
  }
}

test "no record is brought 10 ms late while a stall's backlog clears" with Steps = journal_ring() {
  slow_step: Step = each(:stage(0), :drain)
  run(4, 12_000, job => do_journal_job(job, slow_step))
  expect Steps.collect().sink == 12_000
}

test "a failure while it clears stops the run just there" with Steps = journal_ring() {
  broken = Job { batch: 3000, step: :stage(0) }
  exits = run_and_catch(4, 12_000, job => {
    do_journal_job(job, slow_step: :stage(0))
    if job == broken { fail Broken { job } }
  })

  expect exits.filter_map(exit => exit.failure) == [broken] and Steps.report().records == 3000
}

locked port Feed = FeedLog { note_call, note_end_of_delay, pause }

// `since` is when the delay or the feed's last call ended, whichever was later.
type FeedLog { since: Int = 0, is_delay_over: Bool = false, has_been_full: Bool = false }

fn FeedLog.note_call(edit self, now: Int, is_full: Bool) {
  (@since, @has_been_full) = (now, @has_been_full or is_full)
}

fn FeedLog.note_end_of_delay(edit self, now: Int) { (@since, @is_delay_over) = (now, true) }

// How long the feed has been kept waiting since the delay, in a ring that has always had room.
fn FeedLog.pause(self, now: Int) -> Int {
  if @is_delay_over and not @has_been_full { now - @since } else { 0 }
}

type Threads = Size where 2 <= it <= 5
type Period = Int where 1 <= it <= 4
type Record = Int where 0 <= it <= 40

// A step is slow on some records in a row. Only the last kind is too short to count as a stall.
table Delay | records: Int | ticks: Int {
  one_stall | 1            | 300
  stalls    | 3            | 100
  slowness  | 50           | 8
}

test "whatever leaves a backlog, the feed never pauses for 10 ms until the ring has been full" (
  sketch: FullSketch,
  takes_a_tick: [Bool; 9],
  threads: Threads,
  period: Period,
  delay: Delay,
  pick: u8,
  first: Record,
) with Feed = FeedLog {} {
  example = sketch.each_example()
  batches = sim.one_of([100, 1000])
  after_feed = all_steps(example.stages.size)[1..]
  last = Job { batch: first + delay.records - 1, step: after_feed[Int(pick) % after_feed.size] }

  // Without a stall, the feed is only owed a thread that has nothing else to do.
  crew = if delay == :slowness { example.stages.sum(use => use.lanes) + 2 } else { threads }
  with Steps = ring_of(example.graph, Size(batches)) {
    run(crew, 400, job => {
      if job.step == :feed {
        expect Feed.pause(Sim.now()) <= ten_ms
        spend(period * job.batch - Sim.now())
        Feed.note_call(Sim.now(), is_full: job.batch + 1 - Steps.report().batches == batches)
      } else if job.step == last.step and first <= job.batch <= last.batch {
        spend(delay.ticks)
        if job == last { Feed.note_end_of_delay(Sim.now()) }
      } else if after_feed.find(job.step) is some(at) and takes_a_tick[at] {
        spend(1)
      }
    })

    expect Steps.collect().sink == 400
  }
}
