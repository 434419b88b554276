// What can never happen under a schedule, in whatever order its jobs start and end.

part of schedule

// Two threads never work on the same bytes at once if either writes them.
pub proof fn writers_work_alone(schedule: Schedule, a: Job, b: Job, column: Size) {
  require schedule.is_running(a), schedule.is_running(b), a != b
  require schedule.page_of(a) == schedule.page_of(b)
  require schedule.steps[a.step].writes.has(column)
  claim not schedule.steps[b.step].reads.has(column)
  claim not schedule.steps[b.step].writes.has(column)

  // Jobs on one page have the same batch, so one of these steps would have waited for the other.
  prove a.batch == b.batch by {
    // Both are less than a lap ahead of the drain.
    within_a_lap(schedule, a)
    within_a_lap(schedule, b)  // So they can't be a whole lap apart.
  }
}

// A page is reused only after every step has finished with the batches that it held before.
pub proof fn pages_are_finished_with(schedule: Schedule, job: Job, former: Job) {
  require schedule.is_running(job), former.step < schedule.steps.size
  require former.batch < job.batch, schedule.page_of(former) == schedule.page_of(job)
  claim schedule.has_finished(former)
}

// Where two steps contend, they take each batch in the order that they were declared.
pub proof fn order_is_kept(schedule: Schedule, earlier: Job, later: Job) {
  require earlier.batch == later.batch, earlier.step < later.step < schedule.steps.size
  require contend(schedule.steps[earlier.step], schedule.steps[later.step])
  claim if schedule.is_running(later) or schedule.has_finished(later) {
    schedule.has_finished(earlier)
  }
}

// A lane takes its batches in order and one at a time.
pub proof fn lanes_take_turns(schedule: Schedule, earlier: Job, later: Job) {
  require schedule.is_running(later) or schedule.has_finished(later)
  require schedule.are_in_one_lane(earlier, later), earlier.batch < later.batch
  claim schedule.has_finished(earlier) and not schedule.is_running(earlier)
}

// A lane is held up by no other lane of its step, nor by earlier batches of the steps that it waits
// for.
pub proof fn lanes_go_ahead(schedule: Schedule, job: Job) {
  require feed < job.step < schedule.steps.size, schedule.is_wanted(job)
  require not schedule.is_running(job), not schedule.has_finished(job)
  require job.batch < schedule.lane_count(job.step)
    or schedule.has_finished(Job { ..job, batch: job.batch - schedule.lane_count(job.step) })
  require every step in 0..job.step {
    if has_to_wait(schedule.steps, job.step, step) { schedule.has_finished(Job { ..job, step }) }
  }

  claim schedule.may_start(job)
}

// A run isn't over while a job before its stop is unfinished.
pub proof fn no_job_is_dropped(schedule: Schedule, job: Job) {
  require schedule.is_over(), job.step < schedule.steps.size
  claim schedule.stop is some(stop) and if job.is_before(stop) { schedule.has_finished(job) }

  prove not schedule.has_finished(Job { batch: schedule.drained(), step: schedule.drain() })
}

// Whether a job on the oldest batch can start.
spec fn Schedule.has_ready_job(self) -> Bool {
  any step in 0..@tracks.size { @may_start(Job { batch: @drained(), step }) }
}

// Until the run is over, some job is running or can start.
pub proof fn is_never_stuck(schedule: Schedule) {
  require not schedule.is_over()
  require every job: Job { not schedule.is_running(job) }
  claim schedule.has_ready_job()

  // If any job is still wanted, so is one on the oldest batch in the ring.
  prove every step in 0..schedule.tracks.size {
    job = Job { batch: schedule.drained(), step }
    if schedule.is_wanted(job) and not schedule.has_finished(job) { schedule.has_ready_job() }
  } by {
    hindmost_can_move(schedule, Job { batch: schedule.drained(), step })
  }
}

// A job that's running or can start is between the drain's and a lap ahead of it.
proof fn within_a_lap(schedule: Schedule, job: Job) {
  require schedule.is_running(job) or schedule.may_start(job)
  claim schedule.drained() <= job.batch < schedule.drained() + schedule.pages
}

// Of the unfinished jobs on the oldest batch, the first has nothing to wait for.
proof fn hindmost_can_move(schedule: Schedule, job: Job) {
  require job.step < schedule.tracks.size, job.batch == schedule.drained()
  require every other: Job { not schedule.is_running(other) }
  claim if schedule.is_wanted(job) and not schedule.has_finished(job) { schedule.has_ready_job() }

  decreases job.step

  waits_for = schedule.tracks[job.step].waits_for
  if waits_for.first_where(step => not schedule.has_finished(Job { ..job, step })) is some(step) {
    hindmost_can_move(schedule, Job { ..job, step })
  }
}
