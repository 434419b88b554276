// What can never happen under a schedule, in whatever order its jobs start and end.

part of schedule

// Two threads never work on the same bytes at once if either writes them.
pub proof fn writers_work_alone(schedule: Schedule, a: Job, b: Job, column: Size) {
  require schedule.is_running(a), schedule.is_running(b), a != b
  require schedule.page_of(a) == schedule.page_of(b)
  require schedule.steps[a.step].writes.has(column)
  claim not schedule.steps[b.step].reads.has(column)
  claim not schedule.steps[b.step].writes.has(column)

  // Jobs on one page have the same batch, so one of these steps would have waited for the other.
  prove a.batch == b.batch by {
    // Both are less than a lap ahead of the drain.
    within_a_lap(schedule, a.step)
    within_a_lap(schedule, b.step)
  }
}

// A page is reused only after every step has finished with the batches that it held before.
pub proof fn pages_are_finished_with(schedule: Schedule, job: Job, former: Job) {
  require schedule.is_running(job), former.step < schedule.steps.size
  require former.batch < job.batch, schedule.page_of(former) == schedule.page_of(job)
  claim schedule.has_finished(former)
}

// Where two steps contend, they take each batch in the order that they were declared.
pub proof fn order_is_kept(schedule: Schedule, earlier: Job, later: Job) {
  require earlier.batch == later.batch, earlier.step < later.step < schedule.steps.size
  require contend(schedule.steps[earlier.step], schedule.steps[later.step])
  claim if schedule.is_running(later) or schedule.has_finished(later) {
    schedule.has_finished(earlier)
  }
}

// A run isn't over while a job before its stop is unfinished.
pub proof fn no_job_is_dropped(schedule: Schedule, job: Job) {
  require schedule.is_over(), job.step < schedule.steps.size
  claim schedule.stop is some(stop) and if job.is_before(stop) { schedule.has_finished(job) }
}

// Until the run is over, some job is running or can start.
pub proof fn is_never_stuck(schedule: Schedule) {
  require not schedule.is_over()
  require every job: Job { not schedule.is_running(job) }
  claim schedule.has_ready_job()

  prove every step in 0..schedule.cursors.size { not schedule.cursors[step].is_busy } by {
    prove not schedule.is_running(schedule.next_job(step))
  }

  prove every step in 0..schedule.cursors.size {
    if schedule.is_wanted(schedule.next_job(step)) { schedule.has_ready_job() }
  } by {
    // If any job is still wanted, so is one on the oldest batch in the ring.
    within_a_lap(schedule, step)
    is_level = schedule.cursors[step].next == schedule.drained()

    // That's this step's job, or else the drain's.
    hindmost_can_move(schedule, if is_level { step } else { schedule.cursors.size - 1 })
  }
}

// Every cursor is between the drain's and a lap ahead of it.
proof fn within_a_lap(schedule: Schedule, step: Size) {
  require step < schedule.cursors.size
  claim schedule.drained() <= schedule.cursors[step].next
  claim schedule.cursors[step].started() <= schedule.drained() + schedule.pages
}

// Of the cursors that are level with the drain's, the first has nothing to wait for.
proof fn hindmost_can_move(schedule: Schedule, step: Size) {
  require step < schedule.cursors.size, schedule.is_wanted(schedule.next_job(step))
  require schedule.cursors[step].next == schedule.drained()
  require every cursor in schedule.cursors { not cursor.is_busy }
  claim schedule.has_ready_job()

  decreases step

  (waits_for, drained) = (schedule.cursors[step].waits_for, schedule.drained())
  if waits_for.first_where(earlier => schedule.cursors[earlier].next <= drained) is some(earlier) {
    hindmost_can_move(schedule, earlier)
  } else {
    // All that it waits for are ahead of it.
    prove schedule.may_start(step)
  }
}
