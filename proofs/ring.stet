// What can never happen in a ring, whichever threads come for work, and in whatever order.

part of stagering

// A ring makes one step wait for another just where its plan says that they aren't side by side.
internal proof fn follows_its_plan(ring: Ring<Int>, first: Size, last: Size) {
  claim leads(ring.schedule.steps, first, last) == leads(ring.route.steps, first, last)

  route = ring.route
  layout.sharing_keeps_the_order(
    route.layout, route.declared, route.steps, ring.schedule.steps, first, last,
  )
}

// While one thread has a job that writes a field, no other has one that uses the same bytes.
internal proof fn threads_never_clash(
  ring: Ring<Int>,
  a: Size,
  b: Size,
  ours: Job,
  theirs: Job,
  written: Size,
  used: Size,
) {
  spec route = ring.route

  require a != b, ring.crew().works_on(a, ours), ring.crew().works_on(b, theirs)
  require ours.step < route.steps.size, route.steps[ours.step].writes.has(written)
  require theirs.step < route.steps.size, layout.touches(route.steps[theirs.step], used)
  require ring.schedule.page_of(ours) == ring.schedule.page_of(theirs)

  claim route.layout.column_of[written] != route.layout.column_of[used]

  writers_work_alone(ring.schedule, ours, theirs, route.layout.column_of[written])
}

// No two threads have jobs in the same lane.
internal proof fn a_lane_has_one_thread(ring: Ring<Int>, a: Size, b: Size, ours: Job, theirs: Job) {
  require a != b, ring.crew().works_on(a, ours), ring.crew().works_on(b, theirs)
  claim not ring.schedule.are_in_one_lane(ours, theirs)
}

// If a thread has a job, each step that it has to wait for has finished that batch. That covers
// the waits that come from fields and those that a program gave, as well as every step's wait for
// the feed and the drain's for every step.
internal proof fn threads_keep_the_order(
  ring: Ring<Int>,
  thread: Size,
  earlier: Size,
  later: Size,
) {
  require ring.crew().holds(thread, later), order.has_to_wait(ring.route.steps, later, earlier)
  claim ring.crew().job_of(thread) is some(job)
    and ring.schedule.has_finished(Job { batch: job.batch, step: earlier })
}

// If a thread has a stage's job, each stage that it was told to wait for has finished that batch.
internal proof fn threads_keep_the_waits(
  plan: Plan<Int>,
  ring: Ring<Int>,
  thread: Size,
  wait: Wait,
  a: Size,
  b: Size,
) {
  spec stages = plan.graph.stages

  require ring.route.steps == plan.steps, plan.graph.waits.has(wait)
  require a < stages.size, stages[a].name == wait.stage, ring.crew().holds(thread, plan.step_at(a))
  require b < stages.size, stages[b].name == wait.waits_for

  claim ring.crew().job_of(thread) is some(job)
    and ring.schedule.has_finished(Job { batch: job.batch, step: plan.step_at(b) })

  threads_keep_the_order(ring, thread, plan.step_at(b), plan.step_at(a))
}

// Once any step has had a batch, its page is kept for it until every step has finished it. So that
// memory is neither a spare nor another batch's.
internal proof fn batches_keep_their_pages(ring: Ring<Int>, begun: Job, unfinished: Job) {
  require begun.batch == unfinished.batch, unfinished.step < ring.schedule.steps.size
  require ring.schedule.is_running(begun) or ring.schedule.has_finished(begun)
  require not ring.schedule.has_finished(unfinished)
  claim ring.pages.batch_at(ring.schedule.page_of(unfinished)) == unfinished.batch
}

proof fn some_thread_can_move<S: Owned, Source: Owned, Sink: Owned>(ring: Ring<S, Source, Sink>) {
  require not ring.has_ended(), ring.dispatcher.may_withhold_all(ring.schedule, ring.pages)
  require every thread in 0..ring.crew().size() {
    not (ring.has_job_for(thread) and ring.crew().idles(thread))
  }

  claim ring.dispatcher.is_moving(ring.schedule, ring.pages)

  if every job: Job { not ring.schedule.is_running(job) } { is_never_stuck(ring.schedule) }
}
