// The threads that serve a ring, which are numbered as they join.
//
// Each has a bell of its own, so that a job wakes only the thread that should have it.
import tasks
import ./schedule { Job, Schedule }

// An `idle` thread was given no job. To *call* it is to make it `due`, and have its bell rung. One
// that's due is on its way to the ring, or has been told that the run has ended.
type Status = due | idle | working(Job)

// `batch` is the last that it worked on, until that's released, and it came for its last job at
// `since`. A panic or a limit that ends its `unit` stops it too.
type Member {
  bell: tasks.Notify,
  unit: tasks.UnitId,
  batch: Size? = none,
  since: MonotonicTime = MonotonicTime.distant_future(),
  status: Status = :due,
}

// `idle` is in the order that they became so.
pub type Crew { members: List<Member> = [], idle: List<Size> = [] }
  claim every thread: Size { @idle.has(thread) == @idles(thread) }

pub spec fn Crew.idles(self, thread: Int) -> Bool {
  0 <= thread < @members.size and @members[thread].status is :idle
}

pub spec fn Crew.works(self, thread: Int) -> Bool {
  0 <= thread < @members.size and @members[thread].status is :working(_)
}

pub spec fn Crew.works_on(self, thread: Int, job: Job) -> Bool {
  0 <= thread < @members.size and @members[thread].status == :working(job)
}

pub spec fn Crew.was_last_on(self, thread: Int, batch: Size) -> Bool {
  0 <= thread < @members.size and @members[thread].batch == batch
}

// No thread has been on a batch that the feed hasn't begun.
pub spec fn Crew.follows(self, schedule: Schedule) -> Bool {
  every thread in 0..@size(), batch: Size {
    if @was_last_on(thread, batch) {
      batch < schedule.drained() or schedule.is_in_ring(batch) or schedule.is_left_unfed(batch)
    }
  }
}

pub fn Crew.new() -> Crew { Crew {} }

pub fn Crew.size(self) -> Size { @members.size }

pub fn Crew.join(edit self, bell: tasks.Notify, unit: tasks.UnitId) -> Size {
  @members.push(Member { bell, unit })
  @members.size - 1
}

pub fn Crew.has_ended_member(self) -> Bool uses tasks {
  @members.any(member => member.unit.has_ended())
}

pub fn Crew.batch_of(self, thread: Size) -> Size? { @members[thread].batch }

pub fn Crew.is_idle(self, thread: Size) -> Bool { @members[thread].status is :idle }

pub fn Crew.job_of(self, thread: Size) -> Job? {
  require thread < @members.size

  if @members[thread].status is :working(job) { job } else { none }
}

pub spec fn Crew.holds(self, thread: Int, step: Int) -> Bool {
  0 <= thread < @members.size and @members[thread].status is :working(job) and job.step == step
}

pub spec fn Crew.is_same_beside(self, thread: Size, former: Crew) -> Bool {
  @members.size == former.members.size and every other, member in former.members {
    other == thread or identical(@members[other], member)
  }
}

// Whether nothing has changed, but that some idle threads are now due.
pub spec fn Crew.has_only_called(self, former: Crew) -> Bool {
  @members.size == former.members.size and every thread, member in former.members {
    identical(@members[thread], member)
      or (member.status is :idle and identical(@members[thread], Member { ..member, status: :due }))
  }
}

// Whether nothing has changed, but that some threads have lost their batches.
pub spec fn Crew.has_only_released(self, former: Crew) -> Bool {
  @members.size == former.members.size and every thread, member in former.members {
    identical(@members[thread], member)
      or identical(@members[thread], Member { ..member, batch: none })
  }
}

// Whether a thread that was idle either still is, or has its bell among these.
pub spec fn Crew.remembers(self, thread: Size, former: Crew, bells: [tasks.Notify]) -> Bool {
  not former.idles(thread) or @idles(thread) or bells.has(former.members[thread].bell)
}

pub spec fn Crew.is_all_woken_by(self, bells: [tasks.Notify]) -> Bool {
  every member in @members { member.status is not :idle or bells.has(member.bell) }
}

pub fn Crew.has_idle(self) -> Bool { not @idle.is_empty() }

// The latest to become idle is the likeliest to be awake still.
pub fn Crew.latest_idle(self, is_suitable: fn(Size) -> Bool) -> Size? {
  @idle.last_where(is_suitable)
}

// A job that has been running ever since this time.
pub fn Crew.job_since(self, time: MonotonicTime) -> Job? {
  claim (result is not none) == @has_worked_since(time)

  for member in @members {
    if member.status is :working(job) and member.since <= time { return job }
  }

  none
}

pub spec fn Crew.has_worked_since(self, time: MonotonicTime) -> Bool {
  any member in @members { member.status is :working(_) and member.since <= time }
}

// Whether a job that's running was begun after this time.
pub fn Crew.has_job_after(self, time: MonotonicTime) -> Bool {
  @members.any(member => member.status is :working(_) and member.since > time)
}

pub fn Crew.job_count(self) -> Int { @members.count(member => member.status is :working(_)) }

// Whether a thread still has a batch that it has begun no job on after this time.
pub spec fn Crew.keeps_batch_since(self, time: MonotonicTime) -> Bool {
  any member in @members { member.batch is not none and member.since <= time }
}

// Leaves each such batch to the other threads, and returns whether there was one.
pub fn Crew.release_batches(edit self, time: MonotonicTime) -> Bool {
  claim result == (old self).keeps_batch_since(time) and not @keeps_batch_since(time)
  claim @has_only_released(old self) and (result or identical(self, old self))

  var has_released = false
  for edit member in @members {
    if member.batch is not none and member.since <= time {
      member.batch = none
      has_released = true
    }
  }

  has_released
}

pub fn Crew.set_working(edit self, thread: Size, job: Job, now: MonotonicTime) {
  @end_idling(thread)
  @members[thread].status = :working(job)
  @members[thread].batch = job.batch
  @members[thread].since = now
}

pub fn Crew.end_work(edit self, thread: Size) {
  proved require @works(thread)

  @members[thread].status = :due
}

pub fn Crew.set_idle(edit self, thread: Size) {
  if replace(edit @members[thread].status, :idle) is not :idle { @idle.push(thread) }
}

// Returns a thread's bell, which the caller has to ring.
pub fn Crew.call(edit self, thread: Size) -> tasks.Notify {
  @end_idling(thread)
  @members[thread].bell
}

// Adds the bell of each idle thread.
pub fn Crew.call_all(edit self, edit bells: List<tasks.Notify>) {
  claim @has_only_called(old self) and not @has_idle()
  claim every thread in 0..@size() { not @idles(thread) and @remembers(thread, old self, bells) }

  while @idle.last() is some(thread) { bells.push(@call(thread)) }
}

fn Crew.end_idling(edit self, thread: Size) {
  if not @is_idle(thread) { return }
  @members[thread].status = :due
  @idle.retain(other => other != thread)
}

pub fn wake_each(edit bells: List<tasks.Notify>) uses tasks {
  claim bells.is_empty() and every bell in old bells { wake(bell) called }

  while bells.pop() is some(bell) {
    invariant every listed in old bells { bells.has(listed) or wake(listed) called }

    wake(bell)
  }
}

// A claim can't name the calls of the `tasks` function itself.
fn wake(bell: tasks.Notify) uses tasks { bell.wake_all() }
