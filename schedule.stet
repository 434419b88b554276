// The steps' cursors, and the rule for which of them may move.
//
// Batches are numbered from 0, and take the ring's pages in rotation.

part proofs/schedule

import ./fields { Access }
import ./order { contend, has_to_wait }

// One step's work on one batch.
pub data Job { batch: Size, step: Size }

// The order in which a plain loop would do the jobs.
pub fn Job.is_before(self, other: Job) -> Bool {
  @batch < other.batch or (@batch == other.batch and @step < other.step)
}

// A step has finished the batches before `next`, and is working on that one if it's busy.
data Cursor { next: Size = 0, is_busy: Bool = false, waits_for: List<Size> }

spec fn Cursor.started(self) -> Int {
  if @is_busy { @next + 1 } else { @next }
}

// The steps give the columns that they use. No job from `stop` on is started.
pub type Schedule {
  pub readonly steps: List<Access>,
  pub readonly pages: Size,
  pub readonly stop: Job?,
  cursors: List<Cursor>,
} where pages >= 1, cursors.size >= 2, cursors.size == steps.size
  // A cursor lists just the steps that it has to wait for.
  claim every step, cursor in @cursors {
    (every earlier in cursor.waits_for { has_to_wait(@steps, step, earlier) })
      and every earlier in 0..step {
        if has_to_wait(@steps, step, earlier) { cursor.waits_for.has(earlier) }
      }
  }
  // It trails each of them.
  claim every step, cursor in @cursors {
    every earlier in 0..step {
      if has_to_wait(@steps, step, earlier) { cursor.started() <= @cursors[earlier].next }
    }
  }
  // The feed is at most a lap ahead of the drain.
  claim @cursors[0].started() <= @drained() + @pages
  claim every method { @steps == old @steps and @pages == old @pages }

pub spec fn Schedule.drained(self) -> Int { @cursors[@cursors.size - 1].next }

// Whether the feed has started on a batch, and the drain hasn't finished it.
pub spec fn Schedule.is_in_ring(self, batch: Int) -> Bool {
  @drained() <= batch < @cursors[0].started()
}

// Whether the run has stopped with this batch next to be fed, and room for it.
pub spec fn Schedule.is_left_unfed(self, batch: Int) -> Bool {
  batch == @cursors[0].next and batch < @drained() + @pages and not @is_wanted(@next_job(0))
}

pub spec fn Schedule.has_finished(self, job: Job) -> Bool {
  job.step < @cursors.size and job.batch < @cursors[job.step].next
}

pub fn Schedule.new(take steps: List<Access>, pages: Size) -> Schedule {
  require steps.size >= 2, pages >= 1
  claim result.steps == steps and result.pages == pages and result.stop is none
  claim every job: Job { not result.is_running(job) and not result.has_finished(job) }

  cursors = List.filled_by(steps.size, step => Cursor { waits_for: order.waits_for(steps, step) })
  Schedule { steps, pages, stop: none, cursors }
}

pub fn Schedule.page_of(self, job: Job) -> Size { job.batch % @pages }

// Whether a job on the oldest batch can start.
spec fn Schedule.has_ready_job(self) -> Bool {
  any step in 0..@cursors.size { @may_start(step) and @cursors[step].next == @drained() }
}

// The feed needs a free page, and any other step needs those that it waits for to be ahead of it.
pub spec fn Schedule.may_start(self, step: Size) -> Bool {
  step < @cursors.size
    and not @cursors[step].is_busy
    and @is_wanted(Job { batch: @cursors[step].next, step })
    and (step > 0 or @cursors[0].next < @drained() + @pages)
    and every earlier in 0..step {
      if has_to_wait(@steps, step, earlier) { @cursors[earlier].next > @cursors[step].next }
    }
}

pub fn Schedule.is_ready(self, step: Size) -> Bool {
  claim result == @may_start(step)

  cursor = @cursors[step]
  if cursor.is_busy or not @is_wanted(@next_job(step)) { return false }
  if step == 0 {
    return cursor.next - @cursors[@cursors.size - 1].next < @pages
  }

  cursor.waits_for.all(earlier => @cursors[earlier].next > cursor.next)
}

// Whether the step after a job's is ready for the same batch.
pub fn Schedule.is_next_ready(self, job: Job) -> Bool {
  step = job.step + 1
  step < @cursors.size and @cursors[step].next == job.batch and @is_ready(step)
}

pub fn Schedule.next_job(self, step: Size) -> Job { Job { batch: @cursors[step].next, step } }

fn Schedule.is_wanted(self, job: Job) -> Bool {
  if @stop is some(stop) { job.is_before(stop) } else { true }
}

// Claims a step's next job.
pub fn Schedule.start(edit self, step: Size) -> Job {
  proved require @may_start(step)
  claim result == (old self).next_job(step) and @stop == old @stop
  claim not (old self).is_running(result) and not @has_finished(result)
  claim every job: Job {
    @is_running(job) == ((old self).is_running(job) or result == job)
  }

  claim every job: Job { @has_finished(job) == (old self).has_finished(job) }

  @cursors[step].is_busy = true
  @next_job(step)
}

pub fn Schedule.is_running(self, job: Job) -> Bool {
  job.step < @cursors.size and @cursors[job.step].is_busy and @cursors[job.step].next == job.batch
}

// Moves a step's cursor past the batch that it was working on.
pub fn Schedule.finish(edit self, job: Job) {
  require @is_running(job)
  claim @stop == old @stop
  claim every other: Job {
    @is_running(other) == ((old self).is_running(other) and other != job)
  }

  claim every other: Job {
    @has_finished(other) == ((old self).has_finished(other) or other == job)
  }

  @cursors[job.step].is_busy = false
  @cursors[job.step].next += 1
}

// Gives up a job, as when it fails or the feed has run dry. The jobs before it are still done.
pub fn Schedule.stop_at(edit self, job: Job) {
  require @is_running(job)
  claim @stop == if (old @stop) is some(stop) and stop.is_before(job) { stop } else { job }
  claim every other: Job {
    @is_running(other) == ((old self).is_running(other) and other != job)
  }

  claim every other: Job { @has_finished(other) == (old self).has_finished(other) }

  @cursors[job.step].is_busy = false
  if @is_wanted(job) { @stop = job }
}

pub spec fn Schedule.is_busy(self, step: Int) -> Bool {
  0 <= step < @cursors.size and @cursors[step].is_busy
}

// Whether every job before the stop is finished.
pub fn Schedule.is_over(self) -> Bool {
  claim result == every step in 0..@cursors.size { not @is_wanted(@next_job(step)) }

  for step in 0..@cursors.size {
    if @is_wanted(@next_job(step)) { return false }
  }

  true
}
