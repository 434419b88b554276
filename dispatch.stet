// Which ready job a thread is given, and which threads are woken for the others.
//
// While batches are light, each is kept for one thread, and the feed is held to the pace's depth.
// That's only right while they keep moving, so the threads that it leaves idle watch for a stall.
// Nor is it right while a stall's backlog clears, since a live feed can't wait for that.
//
// Any thread may be busy with other tasks when it's called. So idle threads keep watch in an eager
// ring too, until all of its running jobs have stalled. They're woken when one of those ends.

part of stagering

// A job that takes this long has stalled. It's twice what a whole light batch may take.
const stall_time = 2ms

// Whether any thread may have any ready job.
fn Ring.is_eager(self) -> Bool { not @pace.is_light or @stalled is not none or @has_backlog }

// A backlog has cleared once there's a running job for each batch. It's also forgotten once the
// ring is full, or a feed that's always ready would keep the ring full, and slow, for good.
fn Ring.is_behind(self) -> Bool {
  @pages.in_use() > @crew.job_count() and not @schedule.is_full()
}

// Whether the ring holds just one batch, and the pace wants no more.
fn Ring.is_solo(self) -> Bool {
  not @is_eager() and @pace.depth == 1 and @pages.in_use() == 1
}

// Whether a job can start, on the batch that a thread is carrying.
spec fn Ring.is_ready_for(self, thread: Int, job: Job) -> Bool {
  job.step > 0
    and @schedule.may_start(job)
    and @pages.is_carrier(thread, @schedule.page_of(job))
    and @crew.was_last_on(thread, job.batch)
}

spec fn Ring.has_job_for(self, thread: Int) -> Bool {
  any job: Job { @is_ready_for(thread, job) }
}

// Whether a thread is working, or is on its way to a job that's kept for it.
spec fn Ring.is_moving(self) -> Bool {
  any thread in 0..@crew.size() {
    @crew.works(thread) or (@has_job_for(thread) and not @crew.waits(thread))
  }
}

// A ready job may be kept for its batch's carrier, and the feed may be held while the ring has a
// batch.
spec fn Ring.may_withhold(self, job: Job) -> Bool {
  if not @schedule.may_start(job) { return true }
  if job.step == 0 { return @schedule.is_in_ring(@schedule.drained()) }
  any thread in 0..@crew.size() { @is_ready_for(thread, job) }
}

spec fn Ring.is_all_taken(self) -> Bool {
  every job: Job { not @schedule.may_start(job) }
}

spec fn Ring.may_withhold_all(self) -> Bool {
  every job: Job { @may_withhold(job) }
}

// A thread usually goes straight on from its last job. One that would be left idle looks for a
// stall first, and for a batch whose carrier may be busy elsewhere.
inline fn Ring.find_job(edit self, thread: Size, last: Job?, now: MonotonicTime) -> Job? {
  claim identical(self, Ring { ..old self, stalled: @stalled, crew: @crew })
  claim @crew.has_only_released(old @crew)
  claim if (old self).has_job_for(thread) { result is not none }
  claim @is_eager() or not (old self).is_eager()
  claim if result is some(job) {
    @schedule.may_start(job)
  } else {
    @may_withhold_all()
      and not @has_job_for(thread)
      and if @is_eager() { @is_all_taken() } else { not @crew.has_worked_since(now - stall_time) }
      and (@is_eager() or not @crew.keeps_batch_since(now - stall_time))
  }

  // A backlog can have work for every thread. So the feed comes first, as long as another thread
  // that hasn't stalled is there to do that work.
  if @has_backlog
      and @schedule.is_ready(@schedule.next_feed())
      and @crew.has_job_after(now - stall_time) {
    return @schedule.next_feed()
  }

  if last is some(done) {
    next = Job { ..done, step: done.step + 1 }
    if @schedule.is_ready(next) { return next }
  }

  job = @job_for(thread)
  if job is not none or @is_eager() { return job }

  if @crew.job_since(now - stall_time) is some(slow) {
    @stalled = slow
  } else if not @crew.release_batches(now - stall_time) {
    return none
  }

  @job_for(thread)
}

// A thread stays with its batch, which is in its cache. Otherwise later steps come first, and a
// step's oldest batch, so that a batch leaves the ring as soon as it can, and no thread waits in
// the feed while there's other work.
fn Ring.job_for(self, thread: Size) -> Job? {
  claim if result is some(job) {
    @schedule.may_start(job)
  } else {
    @may_withhold_all() and not @has_job_for(thread) and (@is_all_taken() or not @is_eager())
  }

  // The feed may wait for long, so it's never put ahead of a job that this thread should do.
  claim if result?.step == 0 {
    not @has_job_for(thread) and every job: Job { job.step == 0 or @may_withhold(job) }
  }

  var latest: Job? = none, from = Job { batch: 0, step: @kits.size - 1 }
  while @schedule.first_ready(from) is some(job) {
    invariant from.step < @kits.size
      and if latest is some(found) { @schedule.may_start(found) and found.outranks(from) }
    invariant every seen: Job {
      if @schedule.may_start(seen) and seen.outranks(from) {
        not @is_ready_for(thread, seen)
          and ((latest is some(found) and seen.step <= found.step)
            or (@may_withhold(seen) and not @is_eager()))
      }
    }

    if @carrier(job) == thread { return job }
    if latest is none and @may_take(thread, job) { latest = job }
    from = Job { ..job, batch: job.batch + 1 }
  }

  latest
}

// Whether a thread may start a ready job on a batch that isn't its own.
fn Ring.may_take(self, thread: Size, job: Job) -> Bool {
  if @is_eager() { return true }
  if job.step > 0 { return @carrier(job) is none }

  has_batch = @crew.batch_of(thread) is some(batch) and batch >= @totals.batches_drained
  not has_batch and @pages.in_use() < @pace.depth
}

// The thread that last worked on a ready job's batch, unless it has gone on to another or been
// away too long.
fn Ring.carrier(self, job: Job) -> Size? {
  claim if @schedule.may_start(job) {
    if result is some(it) {
      @is_ready_for(it, job)
    } else {
      every it: Size { not @is_ready_for(it, job) }
    }
  }

  if job.step == 0 { return none }
  thread = @pages.carrier(@schedule.page_of(job))
  if @crew.batch_of(thread) == job.batch { thread } else { none }
}

fn Ring.call_for_ready_jobs(edit self, edit bells: List<tasks.Notify>) {
  claim identical(self, Ring { ..old self, crew: @crew }) and @crew.has_only_called(old @crew)
  claim every thread in 0..@crew.size() { not (@has_job_for(thread) and @crew.waits(thread)) }
  claim every thread in 0..@crew.size() { @crew.remembers(thread, old @crew, bells) }
  claim every bell in old bells { bells.has(bell) }
  claim if @is_eager() and @crew.has_idle() and bells.is_empty() { @is_all_taken() }

  var from = Job { batch: 0, step: @kits.size - 1 }
  while @crew.has_idle() and @schedule.first_ready(from) is some(job) {
    invariant every thread in 0..@crew.size(), seen: Job {
      not (seen.outranks(from) and @is_ready_for(thread, seen) and @crew.waits(thread))
    }

    invariant if @is_eager() and @crew.has_idle() and bells.is_empty() {
      every seen: Job { not (seen.outranks(from) and @schedule.may_start(seen)) }
    }

    if @carrier(job) is some(carrier) and @crew.is_idle(carrier) {
      bells.push(@crew.call(carrier))
    } else if @crew.latest_idle(thread => @may_take(thread, job)) is some(thread) {
      bells.push(@crew.call(thread))
    }

    from = Job { ..job, batch: job.batch + 1 }
  }
}
