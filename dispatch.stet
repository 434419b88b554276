// Which ready job a thread is given, and which threads are woken for the others.
//
// While batches are light, each is kept for one thread, and the feed is held to the pace's depth.
// That's only right while they keep moving, so the threads that it leaves idle watch for a stall.

part of stagering

// A job that takes this long has stalled. It's twice what a whole light batch may take.
const stall_time = 2ms

// Whether any thread may have any ready job.
fn Ring.is_eager(self) -> Bool { not @pace.is_light or @stalled is not none }

// Whether the ring holds just one batch, and the pace wants no more.
fn Ring.is_solo(self) -> Bool {
  not @is_eager() and @pace.depth == 1 and @pages.in_use() == 1
}

// Whether a step is ready for the batch that a thread is carrying.
spec fn Ring.is_ready_for(self, thread: Int, step: Size) -> Bool {
  step > 0
    and @schedule.may_start(step)
    and @pages.is_carrier(thread, @schedule.page_of(@schedule.next_job(step)))
    and @crew.was_last_on(thread, @schedule.next_job(step).batch)
}

spec fn Ring.has_job_for(self, thread: Int) -> Bool {
  any step in 0..@kits.size { @is_ready_for(thread, step) }
}

// Whether a thread is working, or is on its way to a job that's kept for it.
spec fn Ring.is_moving(self) -> Bool {
  any thread in 0..@crew.size() {
    @crew.works(thread) or (@has_job_for(thread) and not @crew.waits(thread))
  }
}

// A ready job may be kept for its batch's carrier, and the feed may be held while the ring has a
// batch.
spec fn Ring.may_withhold(self, step: Size) -> Bool {
  if not @schedule.may_start(step) { return true }
  if step == 0 { return @schedule.is_in_ring(@schedule.drained()) }
  any thread in 0..@crew.size() { @is_ready_for(thread, step) }
}

spec fn Ring.is_all_taken(self) -> Bool {
  every step in 0..@kits.size { not @schedule.may_start(step) }
}

spec fn Ring.may_withhold_all(self) -> Bool {
  every step in 0..@kits.size { @may_withhold(step) }
}

// A thread usually goes straight on from its last job. One that would be left idle looks for a
// stall first.
fn Ring.find_step(edit self, thread: Size, last: Job?, now: MonotonicTime) -> Size? {
  claim identical(self, Ring { ..old self, stalled: @stalled })
  claim @is_eager() or not (old self).is_eager()
  claim if result is some(step) {
    @schedule.may_start(step)
  } else {
    @may_withhold_all()
      and not @has_job_for(thread)
      and if @is_eager() { @is_all_taken() } else { not @crew.has_worked_since(now - stall_time) }
  }

  if last is some(job) and @schedule.is_next_ready(job) { return job.step + 1 }

  step = @step_for(thread)
  if step is not none or @is_eager() { return step }

  @stalled = try @crew.job_since(now - stall_time)
  @step_for(thread)
}

// A thread stays with its batch, which is in its cache. Otherwise later steps come first, so that a
// batch leaves the ring as soon as it can, and no thread waits in the feed while there's other
// work.
fn Ring.step_for(self, thread: Size) -> Size? {
  claim if result is some(step) {
    @schedule.may_start(step)
  } else {
    @may_withhold_all() and not @has_job_for(thread) and (@is_all_taken() or not @is_eager())
  }

  // The feed may wait for long, so it's never put ahead of a job that this thread should do.
  claim if result == 0 {
    not @has_job_for(thread) and every step in 1..@kits.size { @may_withhold(step) }
  }

  var latest: Size? = none
  for step in reverse 0..@kits.size {
    invariant if latest is some(found) { @schedule.may_start(found) and step <= found }
    invariant every seen in step..@kits.size {
      (latest is some(found) and seen <= found)
        or (@may_withhold(seen)
          and not @is_ready_for(thread, seen)
          and not (@is_eager() and @schedule.may_start(seen)))
    }

    if not @schedule.is_ready(step) { continue }
    if @carrier(step) == thread { return step }
    if latest is none and @may_take(thread, step) { latest = step }
  }

  latest
}

// Whether a thread may start a ready step on a batch that isn't its own.
fn Ring.may_take(self, thread: Size, step: Size) -> Bool {
  if @is_eager() { return true }
  if step > 0 { return @carrier(step) is none }

  has_batch = @crew.batch_of(thread) is some(batch) and batch >= @totals.batches
  not has_batch and @pages.in_use() < @pace.depth
}

// The thread that last worked on a ready step's batch, unless it has gone on to another.
fn Ring.carrier(self, step: Size) -> Size? {
  claim if @schedule.may_start(step) {
    if result is some(it) {
      @is_ready_for(it, step)
    } else {
      every it: Size { not @is_ready_for(it, step) }
    }
  }

  if step == 0 { return none }
  job = @schedule.next_job(step)
  thread = @pages.carrier(@schedule.page_of(job))
  if @crew.batch_of(thread) == job.batch { thread } else { none }
}

fn Ring.call_for_ready_jobs(edit self, edit bells: List<tasks.Notify>) {
  claim identical(self, Ring { ..old self, crew: @crew }) and @crew.has_only_called(old @crew)
  claim every thread in 0..@crew.size() { not (@has_job_for(thread) and @crew.waits(thread)) }
  claim every thread in 0..@crew.size() { @crew.remembers(thread, old @crew, bells) }
  claim every bell in old bells { bells.has(bell) }
  claim if @is_eager() and @crew.has_idle() and bells.is_empty() { @is_all_taken() }

  for step in reverse 0..@kits.size {
    invariant every thread in 0..@crew.size(), seen in step..@kits.size {
      not (@is_ready_for(thread, seen) and @crew.waits(thread))
    }

    invariant if @is_eager() and @crew.has_idle() and bells.is_empty() {
      every seen in step..@kits.size { not @schedule.may_start(seen) }
    }

    if not @crew.has_idle() { return }
    if not @schedule.is_ready(step) { continue }
    if @carrier(step) is some(carrier) and @crew.is_idle(carrier) {
      bells.push(@crew.call(carrier))
    } else if @crew.latest_idle(thread => @may_take(thread, step)) is some(thread) {
      bells.push(@crew.call(thread))
    }
  }
}
