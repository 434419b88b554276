// Decides, from the run's own timings, how widely its work is shared among threads.
//
// Passing a stage to another core can cost more than the stage's work on a batch. So a ring of
// light batches keeps only as many of them going at once as it finds to be fastest. None of this
// can change a result.
import ./numbering { just_stages }

// A Duration has only whole microseconds, and a step may take less than one on a batch.
type Micros = F64

// Timings are reviewed this often, which is long beside the clock's microsecond.
const review_interval = 1ms

// A batch that takes this long is *heavy*: moving it between cores costs little beside its work.
const heavy_batch: Micros = 1000.0

// So is one with two stages or lanes that take this long, since they may need a thread each. That's
// promised from 100 microseconds, and this leaves room for error in the timings.
const slow_stage: Micros = 75.0

// A stage that takes this long is worth passing to a thread that could have no batch of its own.
const middling_stage: Micros = 15.0

// A trial comes after this many reviews. That doubles each time that one finds nothing better.
const first_patience = 2
const most_patience = 64

// How many batches a step has worked on, and how long they took it. Lanes' slow jobs are counted
// apart, since quick lanes would hide them in the mean.
pub data Usage { batches: Size = 0, busy: Duration = 0s, slow_lane_jobs: Size = 0 }

pub inline fn Usage.add(edit self, time: Duration, lanes: Size) {
  @batches += 1
  @busy += time
  if lanes > 1 and F64(time.micros()) >= slow_stage { @slow_lane_jobs += 1 }
}

// A step's usage when it was last timed, and its time on a batch until then. `slow_lane_jobs` has
// those of its last two timings.
data Meter {
  usage: Usage = Usage {},
  last: Micros = F64.infinity(),
  usual: Micros = 0.0,
  slow_lane_jobs: [Int; 2] = [0, 0],
}

fn Meter.update(edit self, usage: Usage) {
  // A step that has been waiting for others hasn't become quick.
  if usage.batches == @usage.batches { return }

  last = F64((usage.busy - @usage.busy).micros()) / F64(usage.batches - @usage.batches)
  slow_lane_jobs = [@slow_lane_jobs[1], usage.slow_lane_jobs - @usage.slow_lane_jobs]

  // One slow timing may only mean that the thread lost its core for a while.
  self = Meter { usage, last, usual: min(last, @last), slow_lane_jobs }
}

// A trial tries another `depth` until the next review, and goes back unless that was faster.
data Trial { former_depth: Size, time_to_beat: Micros }

// While batches are light, `depth` is how many of them may be in the ring at once.
pub type Pace {
  pub readonly is_light: Bool = false,
  pub readonly depth: Size,
  pages: Size,
  meters: List<Meter>,
  reviewed_at: Duration = 0s,
  reviewed_batches: Size = 0,
  last_batch_time: Micros = F64.infinity(),
  trial: Trial? = none,
  tries_deeper: Bool = false,
  patience: Size = first_patience,
  reviews_since_trial: Size = 0,
} where pages >= 1, meters.size >= 2
  // Whatever the timings, an empty ring may be fed.
  claim @depth >= 1 and if @trial is some(trial) { trial.former_depth >= 1 }

// Until they've been timed, batches count as heavy.
pub fn Pace.new(steps: Size, pages: Size) -> Pace {
  require steps >= 2, pages >= 1

  Pace { depth: pages, pages, meters: List.filled(steps, Meter {}) }
}

// Whether batches have been timed, and are heavy.
pub fn Pace.is_found_heavy(self) -> Bool { not @is_light and @reviewed_batches > 0 }

// Call this when a batch has been drained, with the run's totals so far.
pub fn Pace.review(
  edit self,
  elapsed: Duration,
  batches: Size,
  threads: Size,
  usage_of: fn(Size) -> Usage,
) {
  require threads >= 1

  if elapsed - @reviewed_at < review_interval { return }

  for step, edit meter in @meters { meter.update(usage_of(step)) }
  is_cramped = @pages < threads and @pages < @stages_taking(middling_stage)
  @is_light = @meters.sum(meter => meter.usual) < heavy_batch
    and @stages_taking(slow_stage) < 2
    and @meters.sum(meter => meter.slow_lane_jobs.sum()) < 2
    and not is_cramped

  new_batches = F64(batches - replace(edit @reviewed_batches, batches))
  batch_time = F64((elapsed - replace(edit @reviewed_at, elapsed)).micros()) / new_batches
  @choose_depth(batch_time, min(threads, @pages))
}

// This leaves out the feed and the drain, which are never side by side with another step. One
// timing will do, since several stages seldom look slow by chance.
fn Pace.stages_taking(self, least: Micros) -> Int {
  just_stages(@meters).count(meter => meter.last >= least)
}

fn Pace.choose_depth(edit self, batch_time: Micros, most: Size) {
  require most >= 1

  if @trial.take() is some(trial) {
    if batch_time < trial.time_to_beat {
      (@last_batch_time, @patience) = (batch_time, first_patience)
    } else {
      (@depth, @patience) = (trial.former_depth, min(2 * @patience, most_patience))
      @tries_deeper = not @tries_deeper
    }

    return
  }

  @depth = min(@depth, most)
  time_to_beat = min(batch_time, replace(edit @last_batch_time, batch_time))
  @reviews_since_trial += 1
  if most == 1 or @reviews_since_trial < @patience { return }

  @trial = Trial { former_depth: @depth, time_to_beat }
  @reviews_since_trial = 0
  @tries_deeper = @depth == 1 or (@tries_deeper and @depth < most)
  @depth = if @tries_deeper { min(2 * @depth, most) } else { @depth.ceil_div(2) }
}
