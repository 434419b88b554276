// The ring itself, which lives behind a lock.
//
// The lock is held only to hand a job out or take it back, and never while a stage works.
//
// Code under the lock avoids storing what hasn't changed, since each other core would then have to
// fetch it again.

part of stagering

import tasks
import ./batch { Loan, Needs }
import ./crew { Crew, wake_each }
import ./dispatch { Dispatcher, Idling }
import ./fields { Access, Declared }
import ./kit { Kit, State, new_kits }
import ./pages { Pages }
import ./schedule { Job, Schedule, is_never_stuck, writers_work_alone }
import ./totals { Totals }

// The ring has slots for `batches` batches of `batch_size` records each.
pub data Options { batch_size: Size = 4096, batches: Size = 8 } where batch_size >= 1, batches >= 1

// One of the ring's threads was canceled or passed its deadline, which stops them all.
pub data Canceled {}

Canceled is Shown {
  fn text(self) -> Text { "the ring was canceled before it had finished" }
}

// What a plan has worked out. The steps give the fields that they use.
type Route {
  declared: List<Declared>,
  sequence: Sequence,
  steps: List<Access>,
  layout: Layout,
  first_writers: List<Size>,
}
  claim @layout.shares_safely(@declared, @steps)
  claim @sequence.step_of.size == @steps.size

type Turn = work(Job) | leave

// Only the feed can run dry.
type Outcome = finished | ran_dry | failed

data Done { outcome: Outcome, start: MonotonicTime, end: MonotonicTime }

// What a thread has taken from the ring, and has to hand back. That's never more than one job
// needs, since the job may stall.
data Hands<S, Source, Sink> {
  thread: Size,
  loan: Loan,
  now: MonotonicTime,  // When it last read the clock.
  state: State<S, Source, Sink>? = none,
  done: Done? = none,
  last: Job? = none,               // A job that it has handed back without asking for the next.
  bells: List<tasks.Notify> = [],  // Those of the threads that it has to wake.
  idling: Idling = :keeps_watch,   // How it has to wait, if it's given no job.
  is_solo: Bool = false,           // Whether no other thread is working, or has to be woken.
}

// The records, the cursors and the stages' states. Make a locked port from it, and have each thread
// pass that to `serve`.
pub port type Ring<S: Owned, Source: Owned = (), Sink: Owned = ()> {
  route: Route,
  schedule: Schedule,
  pages: Pages,
  needs: List<Needs>,
  kits: List<Kit<S, Source, Sink>>,
  dispatcher: Dispatcher,
  alarm: tasks.Notify,  // The runtime rings this for a thread that's stopped before it can leave.
  has_failed: Bool = false,
  is_canceled: Bool = false,
  totals: Totals = Totals.new(),
  names: List<Text>,  // These go by row, and not by step.
}
  // The schedule goes by the columns of the fields that each step declared.
  claim @route.layout.places_all(@route.steps, @schedule.steps)
  claim every method { @route == old @route }
  claim @crew().follows(@schedule)
  // Each of the schedule's running jobs is with just one thread.
  claim every thread in 0..@crew().size() {
    if @crew().job_of(thread) is some(job) { @schedule.is_running(job) }
  }
  claim every job: Job {
    if @schedule.is_running(job) {
      any thread in 0..@crew().size() { @crew().works_on(thread, job) }
    }
  }
  claim every a in 0..@crew().size(), b in 0..a {
    @crew().job_of(a) is none or @crew().job_of(a) != @crew().job_of(b)
  }
  claim @kits.size == @schedule.steps.size and @totals.batches_drained == @schedule.drained()
  claim every step, kit in @kits { kit.lane_count() == @schedule.lane_count(step) }
  claim @pages.follow(@schedule)
  // A thread that's called for a job may never come, so the rest keep watch while one could start.
  claim if @dispatcher.has_sleepers { @dispatcher.is_eager() and @schedule.is_all_taken() }
  claim every method { @has_failed or not old @has_failed }
  // Once a run has ended, no thread is needed again, and nothing changes how it ended.
  claim every method {
    if (old self).has_ended() {
      @has_ended()
        and @is_canceled == old @is_canceled
        and (@is_canceled or @schedule.stop == old @schedule.stop)
    }
  }

spec fn Ring.crew(self) -> Crew { @dispatcher.crew }

spec fn Ring.has_job_for(self, thread: Int) -> Bool {
  @dispatcher.has_job_for(@schedule, @pages, thread)
}

spec fn Ring.has_ended(self) -> Bool { @is_canceled or @schedule.is_over() }

fn new_ring<S: Owned, Source: Owned, Sink: Owned>(
  take route: Route,
  take needs: List<Needs>,
  take names: List<Text>,
  take kits: List<Kit<S, Source, Sink>>,
  options: Options,
) -> Ring<S, Source, Sink> {
  require names.size == route.steps.size, kits.size == route.steps.size

  steps = route.steps.map(step => route.layout.columns(step))
  schedule = Schedule.new(steps, kits.map(kit => kit.lane_count()), options.batches)
  pages = Pages.new(route.layout.widths, options.batch_size, options.batches)
  dispatcher = Dispatcher.new(schedule)
  Ring { route, schedule, pages, needs, kits, dispatcher, alarm: tasks.Notify.new(), names }
}

// Returns the thread's number, and what it needs to know outside the lock.
internal fn Ring.join(
  edit self,
  bell: tasks.Notify,
  unit: tasks.UnitId,
) -> (Size, Route, tasks.Notify) {
  (@dispatcher.join(bell, unit), @route, @alarm)
}

// Whether a panic or a limit has stopped a thread that the others might wait for.
internal fn Ring.has_lost_thread(self) -> Bool uses tasks {
  not (@is_canceled or @schedule.is_over()) and @dispatcher.crew.has_ended_member()
}

// Takes back a thread's last job, and gives it the next. Returns none if it's left idle.
//
// The claims say `2ms`, which is what users are promised. If they said dispatch.stet's
// `stall_time`, a change to that could break the promise and still be proved.
internal fn Ring.trade(edit self, edit hands: Hands<S, Source, Sink>) -> Turn? {
  claim match result {
    // A thread is only left idle while another keeps the ring going, and it's listed to be called.
    none =>
      @dispatcher.is_moving(@schedule, @pages) and @crew().idles(hands.thread) and not @has_ended()
    some(:work(job)) => @crew().works_on(hands.thread, job)
    some(:leave) => @is_canceled or (@schedule.is_over() and not @crew().has_idle())
  }

  // Any job may stall, so a thread is never left to sleep while there's one for it to do.
  claim if result is none and hands.idling == :sleeps { @dispatcher.has_sleepers }

  // A sleeper is called before any job can start again.
  claim if old @dispatcher.has_sleepers and (old self).crew().works(hands.thread) {
    every thread in 0..@crew().size() { thread == hands.thread or not @crew().idles(thread) }
  }

  claim if old @dispatcher.has_sleepers and not (old self).crew().works(hands.thread) {
    @dispatcher.has_sleepers
  }

  // Once a job has run for 2 ms, a thread is only turned away if no other job can start.
  claim if result is none and @crew().has_worked_since(hands.now - 2ms) { @schedule.is_all_taken() }

  // Nor is a job kept from it for a thread that hasn't begun one for as long.
  claim if result is none {
    @schedule.is_all_taken() or not @crew().keeps_batch_since(hands.now - 2ms)
  }

  // An eager ring calls an idle thread whenever it has a job left over.
  claim if result is some(:work(_)) and @dispatcher.is_eager() and @crew().has_idle() {
    @schedule.is_all_taken() or not hands.bells.is_empty()
  }

  // A thread that comes for a job that was kept for it isn't sent away.
  claim if (old self).has_job_for(hands.thread) and not (old self).crew().works(hands.thread) {
    result is not none
  }

  // No other thread is taken off the idle list without being woken.
  claim every thread in 0..@crew().size() {
    thread == hands.thread or @crew().remembers(thread, (old self).crew(), hands.bells)
  }

  held = @dispatcher.crew.job_of(hands.thread)
  last = held else hands.last.take()
  if held is not none { @dispatcher.call_sleepers(edit hands.bells) }
  @take_back(edit hands)
  if @is_canceled { return :leave }
  if @schedule.is_over() {
    @dispatcher.call_all(edit hands.bells)
    return :leave
  }

  job = @dispatcher.find_job(@schedule, @pages, hands.thread, last, hands.now) else {
    // The calls come first, since a thread would miss one from itself.
    @dispatcher.call_for_ready_jobs(@schedule, @pages, edit hands.bells)
    hands.idling = @dispatcher.set_idle(hands.thread, hands.now)
    hands.is_solo = false
    proof some_thread_can_move(self)
    return none
  }

  @hand_out(job, edit hands)
  hands.is_solo = @dispatcher.is_solo(@pages) and hands.bells.is_empty()
  if not hands.is_solo {
    @dispatcher.call_for_ready_jobs(@schedule, @pages, edit hands.bells)
  }

  :work(job)
}

// Takes back the job of a thread that's about to run its other tasks, which may take any time.
//
// It's usually back at once, so no other thread is called for its next job. They're keeping watch.
internal fn Ring.hand_back(edit self, edit hands: Hands<S, Source, Sink>) {
  claim not @crew().works(hands.thread) and if @schedule.is_over() { not @crew().has_idle() }
  claim if old @dispatcher.has_sleepers { not @crew().has_idle() }
  claim every thread in 0..@crew().size() {
    @crew().remembers(thread, (old self).crew(), hands.bells)
  }

  hands.last = @dispatcher.crew.job_of(hands.thread)
  @dispatcher.call_sleepers(edit hands.bells)
  @take_back(edit hands)
  if @schedule.is_over() { @dispatcher.call_all(edit hands.bells) }
}

// Returns where the run stopped, if it's over. A thread that leaves any sooner cancels it.
internal fn Ring.leave(edit self, edit hands: Hands<S, Source, Sink>) -> Job? uses tasks {
  claim @is_canceled == (old @is_canceled or not (old @schedule).is_over())
  claim result == if @is_canceled { none } else { old @schedule.stop }
  claim not @crew().has_idle() and wake_each called
  claim before wake_each(bells) { (old self).crew().is_all_woken_by(bells) }

  // This comes first, since the job in the thread's hands may have been cut short.
  if not @schedule.is_over() { @is_canceled = true }
  @dispatcher.call_sleepers(edit hands.bells)
  @take_back(edit hands)
  @dispatcher.call_all(edit hands.bells)
  wake_each(edit hands.bells)
  if @is_canceled { none } else { @schedule.stop }
}

inline fn Ring.hand_out(edit self, job: Job, edit hands: Hands<S, Source, Sink>) {
  proved require @schedule.may_start(job), not @crew().works(hands.thread)
  claim hands.thread == old hands.thread and @crew().works_on(hands.thread, job)
  claim @crew().has_worked_since(old hands.now)
  claim identical(hands.bells, old hands.bells)
    and @dispatcher.is_eager() == (old @dispatcher).is_eager()
  claim @crew().is_same_beside(hands.thread, (old self).crew())

  @schedule.start(job)
  place = @schedule.page_of(job)
  if job.is_feed() {
    @pages.open(place, job.batch, hands.thread, @dispatcher.crew.size())
  }

  if @pages.carrier(place) != hands.thread { @pages.carrier(place) = hands.thread }
  @dispatcher.start_job(hands.thread, job, hands.now)

  batch_size = @pages.batch_size
  edit page = @pages.page(place)
  if job.is_feed() { (page.first, page.size) = (@totals.records_fed, batch_size) }
  page.lend(@needs[job.step], edit hands.loan)
  @kits[job.step].lend(job.batch, edit hands.state)
}

inline fn Ring.take_back(edit self, edit hands: Hands<S, Source, Sink>) {
  proved require not (@dispatcher.has_sleepers and @crew().works(hands.thread))
  claim hands.thread == old hands.thread and not @crew().works(hands.thread)
  claim (old self).crew().works(hands.thread) or identical(self, old self)
  claim @crew().is_same_beside(hands.thread, (old self).crew())

  // A job counts as finished just if the thread finished it, and its failure isn't forgotten.
  claim if (old self).crew().job_of(hands.thread) is some(held) and (old hands).done is some(told) {
    @has_failed == (old @has_failed or told.outcome == :failed)
      and (told.outcome != :finished or @schedule.stop == old @schedule.stop)
      and @schedule.has_finished(held) == (told.outcome == :finished)
  }

  job = @dispatcher.crew.job_of(hands.thread) else return
  done = hands.done.take() else panic("a thread says how each job ended")
  (place, size, time) = (@schedule.page_of(job), hands.loan.size(), done.end - done.start)
  @pages.page(place).take_back(@needs[job.step], edit hands.loan)
  @kits[job.step].take_back(job.batch, edit hands.state, time)
  @totals.add_job(done.start, done.end)
  @dispatcher.end_job(@schedule, @pages, hands.thread, job, time)
  if done.outcome == :failed { @has_failed = true }
  if done.outcome != :finished { return @schedule.stop_at(job) }

  @schedule.finish(job)
  if job.is_feed() { @totals.add_fed_batch(size) }
  if job.step == @schedule.drain() {
    @totals.add_drained_batch(size)
    @pages.close(place)
    @dispatcher.review_pace(@schedule, @pages, @totals.elapsed, step => @kits[step].usage)
  }
}
