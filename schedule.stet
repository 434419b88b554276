// The steps' cursors, and the rule for which of them may move.
//
// Batches are numbered from 0, and take the ring's pages in rotation. A thread may claim several
// steps in a row on one batch, and do them in order. Those jobs are a *leg*.

part proofs/schedule

import ./fields { Access }
import ./order { contend, has_to_wait }

// One step's work on one batch.
pub data Job { batch: Size, step: Size }

// The order in which a plain loop would do the jobs.
pub fn Job.is_before(self, other: Job) -> Bool {
  @batch < other.batch or (@batch == other.batch and @step < other.step)
}

// One batch's jobs, from one step up to another.
pub data Leg { batch: Size, from: Size, to: Size } where from < to

pub spec fn Leg.has(self, step: Int) -> Bool { @from <= step < @to }

// A step has finished the batches before `next`, and is working on that one if it's busy. Then
// `leader` is the first step of its leg.
data Cursor { next: Size = 0, is_busy: Bool = false, leader: Size = 0, waits_for: List<Size> }

spec fn Cursor.started(self) -> Int {
  if @is_busy { @next + 1 } else { @next }
}

fn Cursor.is_in_leg_of(self, other: Cursor) -> Bool {
  @is_busy and other.is_busy and @next == other.next and @leader == other.leader
}

// The steps give the columns that they use. No job from `stop` on is started.
pub type Schedule {
  pub readonly steps: List<Access>,
  pub readonly pages: Size,
  pub readonly stop: Job?,
  cursors: List<Cursor>,
} where pages >= 1, cursors.size >= 2, cursors.size == steps.size
  // A cursor lists just the steps that it has to wait for.
  claim every step, cursor in @cursors {
    (every earlier in cursor.waits_for { has_to_wait(@steps, step, earlier) })
      and every earlier in 0..step {
        if has_to_wait(@steps, step, earlier) { cursor.waits_for.has(earlier) }
      }
  }
  // It trails each of them, unless the two are in one leg.
  claim every step, cursor in @cursors {
    every earlier in 0..step {
      if has_to_wait(@steps, step, earlier) {
        cursor.started() <= @cursors[earlier].next or @cursors[earlier].is_in_leg_of(cursor)
      }
    }
  }
  // A leg's first job has been started, so no other leg can begin with it.
  claim every step, cursor in @cursors {
    if cursor.is_busy {
      cursor.leader <= step
        and (@cursors[cursor.leader].next > cursor.next
          or @cursors[cursor.leader].is_in_leg_of(cursor))
    }
  }
  // The feed is at most a lap ahead of the drain.
  claim @cursors[0].started() <= @drained() + @pages
  claim every method { @steps == old @steps and @pages == old @pages }
  // Legs never merge or split.
  claim every method {
    every a: Job, b: Job {
      if (old self).is_running(a)
          and (old self).is_running(b)
          and @is_running(a)
          and @is_running(b) {
        @in_one_leg(a, b) == (old self).in_one_leg(a, b)
      }
    }
  }

pub spec fn Schedule.drained(self) -> Int { @cursors[@cursors.size - 1].next }

// Whether the feed has started on a batch, and the drain hasn't finished it.
pub spec fn Schedule.is_in_ring(self, batch: Int) -> Bool {
  @drained() <= batch < @cursors[0].started()
}

// Whether the run has stopped with this batch next to be fed, and room for it.
pub spec fn Schedule.is_left_unfed(self, batch: Int) -> Bool {
  batch == @cursors[0].next and batch < @drained() + @pages and not @is_wanted(@next_job(0))
}

pub spec fn Schedule.has_finished(self, job: Job) -> Bool {
  job.step < @cursors.size and job.batch < @cursors[job.step].next
}

pub fn Schedule.new(take steps: List<Access>, pages: Size) -> Schedule {
  require steps.size >= 2, pages >= 1
  claim result.steps == steps and result.pages == pages and result.stop is none
  claim every job: Job { not result.is_running(job) and not result.has_finished(job) }

  cursors = List.filled_by(steps.size, step => Cursor { waits_for: order.waits_for(steps, step) })
  Schedule { steps, pages, stop: none, cursors }
}

pub fn Schedule.page_of(self, job: Job) -> Size { job.batch % @pages }

// Whether a job on the oldest batch can start.
spec fn Schedule.has_ready_job(self) -> Bool {
  any step in 0..@cursors.size { @may_start(step) and @cursors[step].next == @drained() }
}

// The feed needs a free page, and any other step needs those that it waits for to be ahead of it.
pub spec fn Schedule.may_start(self, step: Size) -> Bool {
  step < @cursors.size
    and not @cursors[step].is_busy
    and @is_wanted(Job { batch: @cursors[step].next, step })
    and (step > 0 or @cursors[0].next < @drained() + @pages)
    and every earlier in 0..step {
      if has_to_wait(@steps, step, earlier) { @cursors[earlier].next > @cursors[step].next }
    }
}

pub fn Schedule.is_ready(self, step: Size) -> Bool {
  claim result == @may_start(step)

  cursor = @cursors[step]
  if cursor.is_busy or not @is_wanted(@next_job(step)) { return false }
  if step == 0 {
    return cursor.next - @cursors[@cursors.size - 1].next < @pages
  }

  @is_clear(step)
}

// Whether the steps that this one waits for have finished its next batch.
pub fn Schedule.is_clear(self, step: Size) -> Bool {
  cursor = @cursors[step]
  cursor.waits_for.all(earlier => @cursors[earlier].next > cursor.next)
}

pub fn Schedule.next_job(self, step: Size) -> Job { Job { batch: @cursors[step].next, step } }

fn Schedule.is_wanted(self, job: Job) -> Bool {
  if @stop is some(stop) { job.is_before(stop) } else { true }
}

// Claims a step's next job.
pub fn Schedule.start(edit self, step: Size) -> Job {
  require @is_ready(step)
  claim result == (old self).next_job(step) and @stop == old @stop
  claim not (old self).is_running(result) and not @has_finished(result)
  claim every job: Job { @in_one_leg(result, job) == (result == job) }
  claim every job: Job {
    @is_running(job) == ((old self).is_running(job) or result == job)
  }

  claim every job: Job { @has_finished(job) == (old self).has_finished(job) }

  @cursors[step].is_busy = true
  @cursors[step].leader = step
  @next_job(step)
}

// Adds the next step to a job's leg, if it has nothing else to wait for.
pub fn Schedule.extend(edit self, job: Job) -> Bool {
  require @is_running(job), job.step + 1 < @steps.size

  spec next = Job { ..job, step: job.step + 1 }
  claim @stop == old @stop
  claim if result {
    not (old self).is_running(next) and not @has_finished(next) and @in_one_leg(job, next)
  }

  claim every other: Job {
    @is_running(other) == ((old self).is_running(other) or (result and other == next))
  }

  claim every other: Job { @has_finished(other) == (old self).has_finished(other) }

  step = job.step + 1
  (cursor, last) = (@cursors[step], @cursors[job.step])
  if cursor.is_busy or cursor.next != job.batch or not @is_wanted(@next_job(step)) { return false }
  is_free = cursor.waits_for.all(earlier => {
    @cursors[earlier].next > job.batch or @cursors[earlier].is_in_leg_of(last)
  })

  if not is_free { return false }
  @cursors[step].leader = @cursors[job.step].leader
  @cursors[step].is_busy = true
  true
}

// Whether one thread has claimed both jobs together.
pub spec fn Schedule.in_one_leg(self, a: Job, b: Job) -> Bool {
  @is_running(a) and @is_running(b) and @cursors[a.step].is_in_leg_of(@cursors[b.step])
}

pub fn Schedule.is_running(self, job: Job) -> Bool {
  job.step < @cursors.size and @cursors[job.step].is_busy and @cursors[job.step].next == job.batch
}

// Moves a step's cursor past the batch that it was working on. A leg's jobs finish in order.
pub fn Schedule.finish(edit self, job: Job) {
  require @is_running(job), @is_clear(job.step)

  claim @stop == old @stop
  claim every other: Job {
    @is_running(other) == ((old self).is_running(other) and other != job)
  }

  claim every other: Job {
    @has_finished(other) == ((old self).has_finished(other) or other == job)
  }

  @cursors[job.step].is_busy = false
  @cursors[job.step].next += 1
}

// Gives up a job and what's left of its leg, as when it fails or the feed has run dry. The jobs
// before it are still done.
pub fn Schedule.stop_at(edit self, job: Job) {
  require @is_running(job)
  claim @stop == if (old @stop) is some(stop) and stop.is_before(job) { stop } else { job }
  claim every other: Job {
    @is_running(other) == ((old self).is_running(other) and not (old self).in_one_leg(job, other))
  }

  claim every other: Job { @has_finished(other) == (old self).has_finished(other) }

  leader = @cursors[job.step].leader
  for edit cursor in @cursors {
    if cursor.next == job.batch and cursor.leader == leader { cursor.is_busy = false }
  }

  if @is_wanted(job) { @stop = job }
}

// Whether just these jobs are running as one leg.
pub spec fn Schedule.has_leg(self, leg: Leg) -> Bool {
  leg.to <= @cursors.size and every step, cursor in @cursors {
    leg.has(step) == (cursor.is_busy and cursor.next == leg.batch and cursor.leader == leg.from)
  }
}

pub spec fn Schedule.is_busy(self, step: Int) -> Bool {
  0 <= step < @cursors.size and @cursors[step].is_busy
}

spec fn Schedule.is_same_beside(self, leg: Leg, former: Schedule) -> Bool {
  @cursors.size == former.cursors.size
    and every step, cursor in @cursors { leg.has(step) or cursor == former.cursors[step] }
}

// Claims a step's next job, and as many after it as can join that, up to the step `limit`.
pub fn Schedule.start_leg(edit self, from: Size, limit: Size) -> Leg {
  claim (old self).may_start(from) and @stop == old @stop
  claim result.from == from and @has_leg(result) and @is_same_beside(result, old self)
  claim every step in from..result.to {
    not (old self).is_busy(step) and (old @cursors)[step].next == result.batch
  }

  // allow(slow-guard): it only looks at the steps that this one waits for.
  var last = @start(from)
  while last.step + 1 < limit and @extend(last) {
    invariant from <= last.step < @cursors.size and @stop == old @stop
    invariant every step, cursor in @cursors {
      former = (old @cursors)[step]
      if from <= step <= last.step {
        cursor.is_busy
          and cursor.leader == from
          and cursor.next == last.batch
          and former.next == last.batch
          and not former.is_busy
      } else {
        cursor == former
      }
    }

    last.step += 1
  }

  Leg { batch: last.batch, from, to: last.step + 1 }
}

// Finishes a leg's jobs before the step `reached`, and gives up any others.
pub fn Schedule.end_leg(edit self, leg: Leg, reached: Size) {
  require leg.from <= reached <= leg.to
  proved require @has_leg(leg)
  claim @is_same_beside(leg, old self)
  claim every step in leg.from..leg.to {
    not @is_busy(step)
      and @cursors[step].next == if step < reached { leg.batch + 1 } else { leg.batch }
  }

  spec left = Job { batch: leg.batch, step: reached }
  claim @stop
    == if reached < leg.to and (old self).is_wanted(left) { some(left) } else { old @stop }

  for step in leg.from..reached {
    // allow(slow-guard): it only looks at the steps that this one waits for.
    @finish(Job { batch: leg.batch, step })
  }

  if reached < leg.to { @stop_at(Job { batch: leg.batch, step: reached }) }
}

// Whether every job before the stop is finished.
pub fn Schedule.is_over(self) -> Bool {
  claim result == every step in 0..@cursors.size { not @is_wanted(@next_job(step)) }

  for step in 0..@cursors.size {
    if @is_wanted(@next_job(step)) { return false }
  }

  true
}
