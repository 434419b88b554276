// The ring itself, which lives behind a lock.
//
// The lock is held only to hand a job out or take it back, and never while a stage works.
//
// Code under the lock avoids storing what hasn't changed, since each other core would then have to
// fetch it again.

part of stagering

import tasks
import ./batch { Loan, Needs }
import ./crew { Crew, wake_each }
import ./fields { Access, Declared }
import ./kit { Kit, State, new_kits }
import ./pace { Pace }
import ./pages { Pages }
import ./schedule { Job, Schedule, is_never_stuck, writers_work_alone }
import ./totals { Totals }

// The ring has slots for `batches` batches of `batch_size` records each.
pub data Options { batch_size: Size = 4096, batches: Size = 8 } where batch_size >= 1, batches >= 1

// One of the ring's threads was canceled or passed its deadline, which stops them all.
pub data Canceled {}

Canceled is Shown {
  fn text(self) -> Text { "the ring was canceled before it had finished" }
}

// What a plan has worked out. The steps give the fields that they use.
type Route { declared: List<Declared>, sequence: Sequence, steps: List<Access>, layout: Layout }
  claim @layout.shares_safely(@declared, @steps)
  claim @sequence.step_of.size == @steps.size

type Turn = work(Job) | leave

// Only the feed can run dry.
type Outcome = finished | ran_dry | failed

data Done { outcome: Outcome, start: MonotonicTime, end: MonotonicTime }

// What a thread has taken from the ring, and has to hand back. That's never more than one job
// needs, since the job may stall.
data Hands<S, Source, Sink> {
  thread: Size,
  loan: Loan,
  now: MonotonicTime,  // When it last read the clock.
  state: State<S, Source, Sink>? = none,
  done: Done? = none,
  last: Job? = none,               // A job that it has handed back without asking for the next.
  bells: List<tasks.Notify> = [],  // Those of the threads that it has to wake.
  keeps_watch: Bool = false,       // Whether it has to come back unwoken, to look for work.
  is_solo: Bool = false,           // Whether no other thread is working, or has to be woken.
}

// The records, the cursors and the stages' states. Make a locked port from it, and have each thread
// pass that to `serve`.
pub port type Ring<S: Owned, Source: Owned = (), Sink: Owned = ()> {
  route: Route,
  schedule: Schedule,
  pages: Pages,
  needs: List<Needs>,
  kits: List<Kit<S, Source, Sink>>,
  pace: Pace,
  crew: Crew = Crew.new(),
  alarm: tasks.Notify,  // The runtime rings this for a thread that's stopped before it can leave.
  stalled: Job? = none,  // A running job that's taking too long for a light batch.
  has_backlog: Bool = false,  // Whether batches have piled up, and haven't yet filled the ring.
  has_sleepers: Bool = false,  // Whether a thread may be waiting without keeping watch.
  has_failed: Bool = false,
  is_canceled: Bool = false,
  totals: Totals = Totals.new(),
  names: List<Text>,  // These go by row, and not by step.
}
  // The schedule goes by the columns of the fields that each step declared.
  claim @route.layout.places_all(@route.steps, @schedule.steps)
  claim every method { @route == old @route }
  // No thread has been on a batch that the feed hasn't begun.
  claim every thread in 0..@crew.size(), batch: Size {
    if @crew.was_last_on(thread, batch) {
      batch < @schedule.drained() or @schedule.is_in_ring(batch) or @schedule.is_left_unfed(batch)
    }
  }
  // Each of the schedule's running jobs is with just one thread.
  claim every thread in 0..@crew.size() {
    if @crew.job_of(thread) is some(job) { @schedule.is_running(job) }
  }
  claim every job: Job {
    if @schedule.is_running(job) {
      any thread in 0..@crew.size() { @crew.works_on(thread, job) }
    }
  }
  claim every a in 0..@crew.size(), b in 0..a {
    @crew.job_of(a) is none or @crew.job_of(a) != @crew.job_of(b)
  }
  claim @kits.size == @schedule.steps.size and @totals.batches_drained == @schedule.drained()
  claim every step, kit in @kits { kit.lane_count() == @schedule.lane_count(step) }
  claim @pages.follow(@schedule)
  // A thread that's called for a job may never come, so the rest keep watch while one could start.
  claim if @has_sleepers { @is_eager() and @is_all_taken() }
  claim every method { @has_failed or not old @has_failed }
  // Once a run has ended, no thread is needed again, and nothing changes how it ended.
  claim every method {
    if (old self).has_ended() {
      @has_ended()
        and @is_canceled == old @is_canceled
        and (@is_canceled or @schedule.stop == old @schedule.stop)
    }
  }

spec fn Ring.has_ended(self) -> Bool { @is_canceled or @schedule.is_over() }

fn new_ring<S: Owned, Source: Owned, Sink: Owned>(
  take route: Route,
  take needs: List<Needs>,
  take names: List<Text>,
  take kits: List<Kit<S, Source, Sink>>,
  options: Options,
) -> Ring<S, Source, Sink> {
  require names.size == route.steps.size, kits.size == route.steps.size

  step_count = route.steps.size
  steps = route.steps.map(step => route.layout.columns(step))
  schedule = Schedule.new(steps, kits.map(kit => kit.lane_count()), options.batches)
  pages = Pages.new(route.layout.widths, options.batch_size, options.batches)
  Ring {
    route,
    schedule,
    pages,
    needs,
    kits,
    pace: Pace.new(step_count, options.batches),
    alarm: tasks.Notify.new(),
    names,
  }
}

// Returns the thread's number, and what it needs to know outside the lock.
internal fn Ring.join(
  edit self,
  bell: tasks.Notify,
  unit: tasks.UnitId,
) -> (Size, Route, tasks.Notify) {
  (@crew.join(bell, unit), @route, @alarm)
}

// Whether a panic or a limit has stopped a thread that the others might wait for.
internal fn Ring.has_lost_thread(self) -> Bool uses tasks {
  not (@is_canceled or @schedule.is_over()) and @crew.has_ended_member()
}

// Takes back a thread's last job, and gives it the next. Returns none if it has to wait.
internal fn Ring.trade(edit self, edit hands: Hands<S, Source, Sink>) -> Turn? {
  claim match result {
    // A thread only waits while another keeps the ring going, and it's listed to be woken.
    none => @is_moving() and @crew.waits(hands.thread) and not @has_ended()
    some(:work(job)) => @crew.works_on(hands.thread, job)
    some(:leave) => @is_canceled or (@schedule.is_over() and not @crew.has_idle())
  }

  // Any job may stall, so a thread is never left to wait for a wake while there's one for it to do.
  claim if result is none and not hands.keeps_watch { @has_sleepers }

  // Such a thread is woken before any job can start again.
  claim if old @has_sleepers and (old @crew).works(hands.thread) {
    every thread in 0..@crew.size() { thread == hands.thread or not @crew.waits(thread) }
  }

  claim if old @has_sleepers and not (old @crew).works(hands.thread) { @has_sleepers }

  // Once a job has run for 2 ms, a thread is only turned away if no other job can start.
  claim if result is none and @crew.has_worked_since(hands.now - 2ms) { @is_all_taken() }

  // Nor is a job kept from it for a thread that hasn't begun one for as long.
  claim if result is none {
    @is_all_taken() or not @crew.keeps_batch_since(hands.now - 2ms)
  }

  // An eager ring calls a waiting thread whenever it has a job left over.
  claim if result is some(:work(_)) and @is_eager() and @crew.has_idle() {
    @is_all_taken() or not hands.bells.is_empty()
  }

  // A thread that comes for a job that was kept for it isn't sent away.
  claim if (old self).has_job_for(hands.thread) and not (old @crew).works(hands.thread) {
    result is not none
  }

  // No other thread is taken off the idle list without being woken.
  claim every thread in 0..@crew.size() {
    thread == hands.thread or @crew.remembers(thread, old @crew, hands.bells)
  }

  last = @crew.job_of(hands.thread) else hands.last.take()
  if @crew.job_of(hands.thread) is not none { @wake_sleepers(edit hands.bells) }
  @take_back(edit hands)
  if @is_canceled { return :leave }
  if @schedule.is_over() {
    @crew.call_all(edit hands.bells)
    return :leave
  }

  var turn: Turn? = none
  if @find_job(hands.thread, last, hands.now) is some(job) {
    @hand_out(job, edit hands)
    turn = :work(job)
  }

  hands.is_solo = turn is not none and @is_solo() and hands.bells.is_empty()
  if not hands.is_solo { @call_for_ready_jobs(edit hands.bells) }

  // This comes last, since a thread would miss a wake from itself.
  if turn is none {
    @crew.set_idle(hands.thread)
    hands.keeps_watch = not @is_eager() or @crew.has_job_after(hands.now - stall_time)
    if not hands.keeps_watch { @has_sleepers = true }
    proof some_thread_can_move(self)
  }

  turn
}

// Takes back the job of a thread that's about to run its other tasks, which may take any time.
//
// It's usually back at once, so no other thread is called for its next job. They're keeping watch.
internal fn Ring.hand_back(edit self, edit hands: Hands<S, Source, Sink>) {
  claim not @crew.works(hands.thread) and if @schedule.is_over() { not @crew.has_idle() }
  claim if old @has_sleepers { not @crew.has_idle() }
  claim every thread in 0..@crew.size() { @crew.remembers(thread, old @crew, hands.bells) }

  hands.last = @crew.job_of(hands.thread)
  @wake_sleepers(edit hands.bells)
  @take_back(edit hands)
  if @schedule.is_over() { @crew.call_all(edit hands.bells) }
}

// Returns where the run stopped, if it's over. A thread that leaves any sooner cancels it.
internal fn Ring.leave(edit self, edit hands: Hands<S, Source, Sink>) -> Job? uses tasks {
  claim @is_canceled == (old @is_canceled or not (old @schedule).is_over())
  claim result == if @is_canceled { none } else { old @schedule.stop }
  claim not @crew.has_idle() and wake_each called
  claim before wake_each(bells) { (old @crew).is_all_woken_by(bells) }

  // This comes first, since the job in the thread's hands may have been cut short.
  if not @schedule.is_over() { @is_canceled = true }
  @wake_sleepers(edit hands.bells)
  @take_back(edit hands)
  @crew.call_all(edit hands.bells)
  wake_each(edit hands.bells)
  if @is_canceled { none } else { @schedule.stop }
}

// The end of any job may let another start, so the waiting threads have to begin keeping watch.
inline fn Ring.wake_sleepers(edit self, edit bells: List<tasks.Notify>) {
  if not @has_sleepers { return }

  @has_sleepers = false
  @crew.call_all(edit bells)
}

inline fn Ring.hand_out(edit self, job: Job, edit hands: Hands<S, Source, Sink>) {
  proved require @schedule.may_start(job), not @crew.works(hands.thread)
  claim hands.thread == old hands.thread and @crew.works_on(hands.thread, job)
  claim @crew.has_worked_since(old hands.now)
  claim identical(hands.bells, old hands.bells) and @is_eager() == (old self).is_eager()
  claim @crew.is_same_beside(hands.thread, old @crew)

  @schedule.start(job)
  place = @schedule.page_of(job)
  if job.step == 0 { @pages.open(place, job.batch, hands.thread, @crew.size()) }
  if @pages.carrier(place) != hands.thread { @pages.carrier(place) = hands.thread }
  @crew.set_working(hands.thread, job, hands.now)

  batch_size = @pages.batch_size
  edit page = @pages.page(place)
  if job.step == 0 { (page.first, page.size) = (@totals.records_fed, batch_size) }
  page.lend(@needs[job.step], edit hands.loan)
  @kits[job.step].lend(job.batch, edit hands.state)
}

inline fn Ring.take_back(edit self, edit hands: Hands<S, Source, Sink>) {
  proved require not (@has_sleepers and @crew.works(hands.thread))
  claim hands.thread == old hands.thread and not @crew.works(hands.thread)
  claim (old @crew).works(hands.thread) or identical(self, old self)
  claim @crew.is_same_beside(hands.thread, old @crew)

  // A job counts as finished just if the thread finished it, and its failure isn't forgotten.
  claim if (old @crew).job_of(hands.thread) is some(held) and (old hands).done is some(told) {
    @has_failed == (old @has_failed or told.outcome == :failed)
      and (told.outcome != :finished or @schedule.stop == old @schedule.stop)
      and @schedule.has_finished(held) == (told.outcome == :finished)
  }

  job = @crew.job_of(hands.thread) else return
  done = hands.done.take() else panic("a thread says how each job ended")
  (place, size, time) = (@schedule.page_of(job), hands.loan.size(), done.end - done.start)
  @pages.page(place).take_back(@needs[job.step], edit hands.loan)
  @kits[job.step].take_back(job.batch, edit hands.state, time)
  @totals.add_job(done.start, done.end)

  // This comes before the drain makes room, so that a full ring is seen to be.
  if @has_backlog or (time >= stall_time and job.step > 0) { @has_backlog = @is_behind() }
  @crew.end_work(hands.thread)
  if @stalled == job { @stalled = none }
  if done.outcome == :failed { @has_failed = true }
  if done.outcome != :finished { return @schedule.stop_at(job) }

  @schedule.finish(job)
  if job.step == 0 { @totals.add_fed_batch(size) }
  if job.step == @kits.size - 1 {
    @totals.add_drained_batch(size)
    @pages.close(place)
    was_heavy = @pace.is_found_heavy()
    @pace.review(@totals.elapsed, @totals.batches_drained, @crew.size(), step => @kits[step].usage)
    if was_heavy and @pace.is_light { @has_backlog = @is_behind() }
  }
}
