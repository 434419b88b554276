// The lanes' cursors, and the rule for which of them may move.
//
// Batches are numbered from 0, and take the ring's pages in rotation.

part proofs/schedule

import ./cursors { Cursors }
import ./fields { Access }
import ./numbering { drain_among, feed }
import ./order { contend, has_to_wait }

// One step's work on one batch.
pub data Job { batch: Size, step: Size }

pub inline fn Job.is_feed(self) -> Bool { @step == feed }

// The order in which a plain loop would do the jobs.
pub fn Job.is_before(self, other: Job) -> Bool {
  @batch < other.batch or (@batch == other.batch and @step < other.step)
}

// The order in which jobs are offered to threads: later steps first, and a step's oldest batch.
pub spec fn Job.outranks(self, other: Job) -> Bool {
  @step > other.step or (@step == other.step and @batch < other.batch)
}

// A step's lanes, and the earlier steps that they trail.
data Track { cursors: Cursors, waits_for: List<Size> }

// The steps give the columns that they use. No job from `stop` on is started.
pub type Schedule {
  pub readonly steps: List<Access>,
  pub readonly pages: Size,
  pub readonly stop: Job?,
  tracks: List<Track>,
} where pages >= 1, tracks.size >= 2, tracks.size == steps.size
  claim @lane_count(feed) == 1 and @lane_count(@drain()) == 1
  // A step's track lists just the steps that it has to wait for.
  claim every step, track in @tracks {
    (every earlier in track.waits_for { has_to_wait(@steps, step, earlier) })
      and every earlier in 0..step {
        if has_to_wait(@steps, step, earlier) { track.waits_for.has(earlier) }
      }
  }
  // On each batch it trails them, and the feed is at most a lap ahead of the drain.
  claim every job: Job {
    if @has_started(job) { @is_clear(job) }
  }
  claim every track in @tracks { @drained() <= track.cursors.oldest }
  claim if @stop is some(stop) { stop.step < @tracks.size }
  claim every method { @steps == old @steps and @pages == old @pages }
  claim every method {
    every step in 0..@tracks.size { @lane_count(step) == (old self).lane_count(step) }
  }

pub spec fn Schedule.lane_count(self, step: Int) -> Int {
  if 0 <= step < @tracks.size { @tracks[step].cursors.count() } else { 0 }
}

pub spec fn Schedule.are_in_one_lane(self, a: Job, b: Job) -> Bool {
  a.step == b.step
    and a.step < @tracks.size
    and a.batch % @lane_count(a.step) == b.batch % @lane_count(a.step)
}

// The drain's step.
pub inline fn Schedule.drain(self) -> Size { drain_among(@tracks.size) }

pub fn Schedule.page_of(self, job: Job) -> Size { job.batch % @pages }

fn Schedule.fed(self) -> Size { @tracks[feed].cursors.oldest }

pub fn Schedule.drained(self) -> Size { @tracks[@drain()].cursors.oldest }

// Whether every page holds a batch that has been fed.
pub fn Schedule.is_full(self) -> Bool { @fed() - @drained() == @pages }

pub fn Schedule.next_feed(self) -> Job { Job { batch: @fed(), step: feed } }

// Whether the feed has started on a batch, and the drain hasn't finished it.
pub spec fn Schedule.is_in_ring(self, batch: Int) -> Bool {
  @drained() <= batch and (batch < @fed() or (batch == @fed() and @is_running(@next_feed())))
}

// Whether the run has stopped with this batch next to be fed, and room for it.
pub spec fn Schedule.is_left_unfed(self, batch: Int) -> Bool {
  batch == @fed() and batch < @drained() + @pages and not @is_wanted(@next_feed())
}

pub fn Schedule.is_running(self, job: Job) -> Bool {
  job.step < @tracks.size and @tracks[job.step].cursors.is_running(job.batch)
}

pub fn Schedule.has_finished(self, job: Job) -> Bool {
  job.step < @tracks.size and @tracks[job.step].cursors.has_finished(job.batch)
}

spec fn Schedule.has_started(self, job: Job) -> Bool { @is_running(job) or @has_finished(job) }

// `lanes` has each step's number of lanes.
pub fn Schedule.new(take steps: List<Access>, lanes: [Size], pages: Size) -> Schedule {
  require steps.size >= 2, pages >= 1
  require lanes.size == steps.size, lanes[feed] == 1, lanes[drain_among(lanes.size)] == 1
  claim result.steps == steps and result.pages == pages and result.stop is none
  claim every step, count in lanes { result.lane_count(step) == count }
  claim every job: Job { not result.is_running(job) and not result.has_finished(job) }

  tracks = List.filled_by(steps.size, step => Track {
    cursors: Cursors.new(lanes[step]),
    waits_for: order.waits_for(steps, step),
  })

  Schedule { steps, pages, stop: none, tracks }
}

// The feed needs a free page, and any other step needs those that it waits for to have finished the
// batch. They may still be on earlier ones.
spec fn Schedule.is_clear(self, job: Job) -> Bool {
  (not job.is_feed() or job.batch < @drained() + @pages) and every earlier in 0..job.step {
    if has_to_wait(@steps, job.step, earlier) { @has_finished(Job { ..job, step: earlier }) }
  }
}

pub spec fn Schedule.may_start(self, job: Job) -> Bool {
  job.step < @tracks.size
    and @tracks[job.step].cursors.is_due(job.batch)
    and @is_wanted(job)
    and @is_clear(job)
}

pub spec fn Schedule.is_all_taken(self) -> Bool {
  every job: Job { not @may_start(job) }
}

pub inline fn Schedule.is_ready(self, job: Job) -> Bool {
  claim result == @may_start(job)

  track = @tracks.get(job.step) else return false
  if not track.cursors.is_due(job.batch) or not @is_wanted(job) { return false }
  if job.is_feed() { return job.batch - @drained() < @pages }

  track.waits_for.all(earlier => @tracks[earlier].cursors.has_finished(job.batch))
}

// The highest-ranking job that can start, leaving out those that outrank `from`.
pub fn Schedule.first_ready(self, from: Job) -> Job? {
  require from.step < @tracks.size
  claim if result is some(job) { @may_start(job) and not job.outranks(from) }
  claim every other: Job {
    if @may_start(other) and not other.outranks(from) {
      result is some(job) and not other.outranks(job)
    }
  }

  if @oldest_ready(from.step, from.batch) is some(job) { return job }

  // A light ring is often empty, and then only the feed can start.
  end = if @fed() == @drained() { min(from.step, 1) } else { from.step }
  for step in reverse 0..end {
    if @oldest_ready(step, 0) is some(job) { return job }
  }

  none
}

// Of a step's jobs that can start, the first from this batch on.
inline fn Schedule.oldest_ready(self, step: Size, from: Size) -> Job? {
  claim @is_oldest_ready(result, step, from)

  cursors = @tracks[step].cursors
  if cursors.count() > 1 { return @search_lanes(step, from) }
  job = Job { batch: cursors.oldest, step }
  if job.batch >= from and @is_ready(job) { job } else { none }
}

// This only looks at the lanes of the batches in the ring, however many others there are.
fn Schedule.search_lanes(self, step: Size, from: Size) -> Job? {
  require feed < step < @tracks.size
  claim @is_oldest_ready(result, step, from)

  cursors = @tracks[step].cursors
  start = max(from, cursors.oldest)
  var first: Job? = none
  for batch in start..min(start + cursors.count(), @fed()) {
    invariant if first is some(found) {
      found.step == step and found.batch >= from and @may_start(found)
    }

    invariant every other: Job {
      if other.step == step
          and other.batch >= start
          and @may_start(other)
          and cursors.first_turn(start, other.batch) < batch {
        other.batch >= start + cursors.count()
          and first is some(found)
          and found.batch <= other.batch
      }
    }

    job = Job { batch: cursors.next_in_lane(batch), step }
    if job.batch < batch or not @is_ready(job) { continue }
    if job.batch == batch { return job }

    // This lane is a round or more ahead, so one that's yet to be seen may come before it.
    if first is not some(found) or job.batch < found.batch { first = job }
  }

  first
}

spec fn Schedule.is_oldest_ready(self, first: Job?, step: Size, from: Size) -> Bool {
  (if first is some(job) { job.step == step and job.batch >= from and @may_start(job) })
    and every other: Job {
      if other.step == step and other.batch >= from and @may_start(other) {
        first is some(job) and job.batch <= other.batch
      }
    }
}

fn Schedule.is_wanted(self, job: Job) -> Bool {
  if @stop is some(stop) { job.is_before(stop) } else { true }
}

pub fn Schedule.start(edit self, job: Job) {
  proved require @may_start(job)
  claim @stop == old @stop and @fed() == (old self).fed() and @drained() == (old self).drained()
  claim @is_in_ring(job.batch) and (job.is_feed()) == (job.batch == @fed())
  claim not (old self).is_running(job) and not @has_finished(job)
  claim every other: Job {
    @is_running(other) == ((old self).is_running(other) or other == job)
  }

  claim every other: Job { @has_finished(other) == (old self).has_finished(other) }

  @tracks[job.step].cursors.start(job.batch)
}

// Moves a lane's cursor past the batch that it was working on.
pub fn Schedule.finish(edit self, job: Job) {
  proved require @is_running(job)
  claim @stop == old @stop
  claim @fed() == (old self).fed() + if job.is_feed() { 1 } else { 0 }
  claim @drained() == (old self).drained() + if job.step == @drain() { 1 } else { 0 }
  claim every other: Job {
    @is_running(other) == ((old self).is_running(other) and other != job)
  }

  claim every other: Job {
    @has_finished(other) == ((old self).has_finished(other) or other == job)
  }

  @tracks[job.step].cursors.finish(job.batch)
}

// Gives up a job, as when it fails or the feed has run dry. The jobs before it are still done.
pub fn Schedule.stop_at(edit self, job: Job) {
  proved require @is_running(job)
  claim @stop == if (old @stop) is some(stop) and stop.is_before(job) { stop } else { job }
  claim @fed() == (old self).fed() and @drained() == (old self).drained()
  claim every other: Job {
    @is_running(other) == ((old self).is_running(other) and other != job)
  }

  claim every other: Job { @has_finished(other) == (old self).has_finished(other) }

  @tracks[job.step].cursors.give_up(job.batch)
  if @is_wanted(job) { @stop = job }
}

// Whether every job before the stop is finished.
pub fn Schedule.is_over(self) -> Bool {
  claim result == every job: Job {
    if job.step < @steps.size and @is_wanted(job) { @has_finished(job) }
  }

  prove not @has_finished(Job { batch: @drained(), step: @drain() })
  stop = @stop else return false
  if @drained() < stop.batch { return false }

  for step in 0..stop.step {
    if not @has_finished(Job { ..stop, step }) { return false }
  }

  true
}
