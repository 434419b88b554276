// Decides which ready job a thread is given, and which idle threads are called for the others.
//
// While batches are light, each is kept for one thread, and the feed is held to the pace's depth.
// That's only right while they keep moving. So the ring is *eager*, and lets any thread have any
// ready job, while batches are heavy, while a job stalls, and while a backlog clears.
//
// A thread that's given no job is *idle* until it's called or asks again, in one of two ways:
// - It usually *keeps watch*, and asks again on a timer. A running job may stall, and a thread
//   that's called for a job may be busy with its other tasks.
// - It *sleeps*, with no timer, if the ring is eager and all of its running jobs have stalled. No
//   other can start until one of those ends, and then every sleeper is called.
import tasks
import ./crew { Crew }
import ./pace { Pace, Usage }
import ./pages { Pages }
import ./schedule { Job, Schedule }

// A job that takes this long has stalled. It's twice what a whole light batch may take.
const stall_time = 2ms

pub type Idling = keeps_watch | sleeps

pub type Dispatcher {
  pub readonly crew: Crew = Crew.new(),
  pace: Pace,
  stalled: Job? = none,  // A running job that's taking too long for a light batch.
  has_backlog: Bool = false,  // Whether batches have piled up, and haven't yet filled the ring.
  pub readonly has_sleepers: Bool = false,  // Whether any idle thread may be sleeping.
}

pub fn Dispatcher.new(schedule: Schedule) -> Dispatcher {
  Dispatcher { pace: Pace.new(schedule.steps.size, schedule.pages) }
}

// Returns the new thread's number.
pub fn Dispatcher.join(edit self, bell: tasks.Notify, unit: tasks.UnitId) -> Size {
  @crew.join(bell, unit)
}

pub fn Dispatcher.is_eager(self) -> Bool {
  not @pace.is_light or @stalled is not none or @has_backlog
}

// Whether the ring holds just one batch, and the pace wants no more.
pub fn Dispatcher.is_solo(self, pages: Pages) -> Bool {
  not @is_eager() and @pace.depth == 1 and pages.in_use() == 1
}

// Whether a job can start, on the batch that a thread is carrying.
spec fn Dispatcher.is_ready_for(
  self,
  schedule: Schedule,
  pages: Pages,
  thread: Int,
  job: Job,
) -> Bool {
  not job.is_feed()
    and schedule.may_start(job)
    and pages.is_carrier(thread, schedule.page_of(job))
    and @crew.was_last_on(thread, job.batch)
}

pub spec fn Dispatcher.has_job_for(self, schedule: Schedule, pages: Pages, thread: Int) -> Bool {
  any job: Job { @is_ready_for(schedule, pages, thread, job) }
}

// Whether a thread is working, or is on its way to a job that's kept for it.
pub spec fn Dispatcher.is_moving(self, schedule: Schedule, pages: Pages) -> Bool {
  any thread in 0..@crew.size() {
    @crew.works(thread) or (@has_job_for(schedule, pages, thread) and not @crew.idles(thread))
  }
}

// A ready job may be kept for its batch's carrier, and the feed may be held while the ring has a
// batch.
spec fn Dispatcher.may_withhold(self, schedule: Schedule, pages: Pages, job: Job) -> Bool {
  if not schedule.may_start(job) { return true }
  if job.is_feed() { return schedule.is_in_ring(schedule.drained()) }
  any thread in 0..@crew.size() { @is_ready_for(schedule, pages, thread, job) }
}

pub spec fn Dispatcher.may_withhold_all(self, schedule: Schedule, pages: Pages) -> Bool {
  every job: Job { @may_withhold(schedule, pages, job) }
}

// A thread usually goes straight on from its last job. One that would be left idle looks for a
// stall first, and for a batch whose carrier may be busy elsewhere.
pub inline fn Dispatcher.find_job(
  edit self,
  schedule: Schedule,
  pages: Pages,
  thread: Size,
  last: Job?,
  now: MonotonicTime,
) -> Job? {
  proved require pages.follow(schedule), @crew.follows(schedule)
  claim identical(self, Dispatcher { ..old self, stalled: @stalled, crew: @crew })
  claim @crew.has_only_released(old @crew)
  claim if (old self).has_job_for(schedule, pages, thread) { result is not none }
  claim @is_eager() or not (old self).is_eager()
  claim if result is some(job) {
    schedule.may_start(job)
  } else {
    @may_withhold_all(schedule, pages)
      and not @has_job_for(schedule, pages, thread)
      and if @is_eager() {
        schedule.is_all_taken()
      } else {
        not @crew.has_worked_since(now - stall_time)
      }
      and (@is_eager() or not @crew.keeps_batch_since(now - stall_time))
  }

  // A backlog can have work for every thread. So the feed comes first, as long as another thread
  // that hasn't stalled is there to do that work.
  if @has_backlog
      and schedule.is_ready(schedule.next_feed())
      and @crew.has_job_after(now - stall_time) {
    return schedule.next_feed()
  }

  if last is some(done) {
    next = Job { ..done, step: done.step + 1 }
    if schedule.is_ready(next) { return next }
  }

  job = @job_for(schedule, pages, thread)
  if job is not none or @is_eager() { return job }

  if @crew.job_since(now - stall_time) is some(slow) {
    @stalled = slow
  } else if not @crew.release_batches(now - stall_time) {
    return none
  }

  @job_for(schedule, pages, thread)
}

// A thread stays with its batch, which is in its cache. Otherwise later steps come first, and a
// step's oldest batch, so that a batch leaves the ring as soon as it can, and no thread waits in
// the feed while there's other work.
fn Dispatcher.job_for(self, schedule: Schedule, pages: Pages, thread: Size) -> Job? {
  proved require pages.follow(schedule), @crew.follows(schedule)
  claim if result is some(job) {
    schedule.may_start(job)
  } else {
    @may_withhold_all(schedule, pages)
      and not @has_job_for(schedule, pages, thread)
      and (schedule.is_all_taken() or not @is_eager())
  }

  // The feed may wait for long, so it's never put ahead of a job that this thread should do.
  claim if result is some(chosen) and chosen.is_feed() {
    not @has_job_for(schedule, pages, thread)
      and every job: Job { job.is_feed() or @may_withhold(schedule, pages, job) }
  }

  var latest: Job? = none, from = Job { batch: 0, step: schedule.drain() }
  while schedule.first_ready(from) is some(job) {
    invariant from.step < schedule.steps.size
      and if latest is some(found) { schedule.may_start(found) and found.outranks(from) }
    invariant every seen: Job {
      if schedule.may_start(seen) and seen.outranks(from) {
        not @is_ready_for(schedule, pages, thread, seen)
          and ((latest is some(found) and seen.step <= found.step)
            or (@may_withhold(schedule, pages, seen) and not @is_eager()))
      }
    }

    if @carrier(schedule, pages, job) == thread { return job }
    if latest is none and @may_take(schedule, pages, thread, job) { latest = job }
    from = Job { ..job, batch: job.batch + 1 }
  }

  latest
}

// Whether a thread may start a ready job on a batch that isn't its own.
fn Dispatcher.may_take(self, schedule: Schedule, pages: Pages, thread: Size, job: Job) -> Bool {
  if @is_eager() { return true }
  if not job.is_feed() { return @carrier(schedule, pages, job) is none }

  has_batch = @crew.batch_of(thread) is some(batch) and batch >= schedule.drained()
  not has_batch and pages.in_use() < @pace.depth
}

// The thread that last worked on a ready job's batch, unless it has gone on to another or been
// away too long.
fn Dispatcher.carrier(self, schedule: Schedule, pages: Pages, job: Job) -> Size? {
  claim if schedule.may_start(job) {
    if result is some(it) {
      @is_ready_for(schedule, pages, it, job)
    } else {
      every it: Size { not @is_ready_for(schedule, pages, it, job) }
    }
  }

  if job.is_feed() { return none }
  thread = pages.carrier(schedule.page_of(job))
  if @crew.batch_of(thread) == job.batch { thread } else { none }
}

// Calls an idle thread for each job that can start, if there's one that may take it.
pub fn Dispatcher.call_for_ready_jobs(
  edit self,
  schedule: Schedule,
  pages: Pages,
  edit bells: List<tasks.Notify>,
) {
  claim identical(self, Dispatcher { ..old self, crew: @crew }) and @crew.has_only_called(old @crew)
  claim every thread in 0..@crew.size() {
    not (@has_job_for(schedule, pages, thread) and @crew.idles(thread))
  }

  claim every thread in 0..@crew.size() { @crew.remembers(thread, old @crew, bells) }
  claim every bell in old bells { bells.has(bell) }
  claim if @is_eager() and @crew.has_idle() and bells.is_empty() { schedule.is_all_taken() }

  var from = Job { batch: 0, step: schedule.drain() }
  while @crew.has_idle() and schedule.first_ready(from) is some(job) {
    invariant every thread in 0..@crew.size(), seen: Job {
      not (seen.outranks(from)
        and @is_ready_for(schedule, pages, thread, seen)
        and @crew.idles(thread))
    }

    invariant if @is_eager() and @crew.has_idle() and bells.is_empty() {
      every seen: Job { not (seen.outranks(from) and schedule.may_start(seen)) }
    }

    if @carrier(schedule, pages, job) is some(carrier) and @crew.is_idle(carrier) {
      bells.push(@crew.call(carrier))
    } else if @crew.latest_idle(thread => @may_take(schedule, pages, thread, job)) is some(thread) {
      bells.push(@crew.call(thread))
    }

    from = Job { ..job, batch: job.batch + 1 }
  }
}

pub inline fn Dispatcher.call_all(edit self, edit bells: List<tasks.Notify>) {
  @crew.call_all(edit bells)
}

// This has to come before any job ends, since that may let another start.
pub inline fn Dispatcher.call_sleepers(edit self, edit bells: List<tasks.Notify>) {
  if not @has_sleepers { return }

  @has_sleepers = false
  @crew.call_all(edit bells)
}

// Leaves a thread without a job, and tells it how to wait.
pub inline fn Dispatcher.set_idle(edit self, thread: Size, now: MonotonicTime) -> Idling {
  @crew.set_idle(thread)
  if not @is_eager() or @crew.has_job_after(now - stall_time) { return :keeps_watch }

  @has_sleepers = true
  :sleeps
}

pub inline fn Dispatcher.start_job(edit self, thread: Size, job: Job, now: MonotonicTime) {
  @crew.set_working(thread, job, now)
}

// Frees a thread of its job, which took `time`. This has to come before the schedule hears of that,
// since the drain would make room, and a full ring wouldn't be seen to be.
pub inline fn Dispatcher.end_job(
  edit self,
  schedule: Schedule,
  pages: Pages,
  thread: Size,
  job: Job,
  time: Duration,
) {
  proved require @crew.works_on(thread, job)

  // Batches pile up behind any stall but the feed's.
  if @has_backlog or (time >= stall_time and not job.is_feed()) {
    @look_for_backlog(schedule, pages)
  }

  @crew.end_work(thread)
  if @stalled == job { @stalled = none }
}

// Call this when a batch has been drained, and its page freed.
pub inline fn Dispatcher.review_pace(
  edit self,
  schedule: Schedule,
  pages: Pages,
  elapsed: Duration,
  usage_of: fn(Size) -> Usage,
) {
  was_heavy = @pace.is_found_heavy()
  @pace.review(elapsed, schedule.drained(), @crew.size(), usage_of)

  // Batches pile up behind heavy ones too. Once they turn light, the pace would leave the feed
  // unread until those had been drained, and a live feed can't wait for that.
  if was_heavy and @pace.is_light { @look_for_backlog(schedule, pages) }
}

// A backlog has cleared once there's a running job for each batch. It's also forgotten once the
// ring is full, or a feed that's always ready would keep the ring full, and slow, for good.
fn Dispatcher.look_for_backlog(edit self, schedule: Schedule, pages: Pages) {
  @has_backlog = pages.in_use() > @crew.job_count() and not schedule.is_full()
}
