// The ring itself, which lives behind a lock, and the loop by which a thread claims jobs from it.
//
// The lock is held only to hand a job out or take it back, and never while a stage works. The
// program starts the threads, since a package that did would need all of the program's rights.

part of stagering

import tasks
import ./batch { Loan }
import ./crew { Crew }
import ./pages { Pages }
import ./fields { Access, Declared }
import ./schedule { Job, Schedule }

// The ring has slots for `batches` batches of `batch_size` records each.
pub data Options { batch_size: Size = 4096, batches: Size = 8 } where batch_size >= 1, batches >= 1

// One of the ring's threads was canceled or passed its deadline, which stops them all.
pub data Canceled {}

Canceled is Shown {
  fn text(self) -> Text { "the ring was canceled before it had finished" }
}

pub data Unfinished {}

Unfinished is Shown {
  fn text(self) -> Text { "the ring has no finished run to collect" }
}

// What the feed, each stage and the drain were left with.
pub data Finished<S, Source, Sink> { source: Source, stages: List<S>, sink: Sink }

// What a plan has worked out. The steps give the fields that they use.
type Route { declared: List<Declared>, steps: List<Access>, layout: Layout }

// What a step keeps from one batch to the next.
type State<S, Source, Sink> = source(Source) | stage(S) | sink(Sink)

// What goes with a step from thread to thread.
data Kit<S, Source, Sink> { state: State<S, Source, Sink>? = none, busy: Duration = 0s }

// A run is over once it has done every job before its stop.
type Turn = work(Job) | over(stop: Job) | canceled

// How a job went. `size` is how many records its batch has, which is none if the job failed.
data Done { job: Job, size: Size?, start: MonotonicTime, end: MonotonicTime }

// What a thread has taken from the ring, and has to hand back. `kits` goes by step.
data Hands<S, Source, Sink> {
  thread: Size,
  loan: Loan,
  kits: List<Kit<S, Source, Sink>>,
  done: Done? = none,
}

// The records, the cursors and the stages' states. Make a locked port from it, and have each thread
// pass that to `serve`.
pub port type Ring<S: Owned, Source: Owned = (), Sink: Owned = ()> {
  route: Route,
  schedule: Schedule,
  pages: Pages,
  kits: List<Kit<S, Source, Sink>>,
  crew: Crew = Crew.new(),
  has_failed: Bool = false,
  is_canceled: Bool = false,
  records_fed: Size = 0,
  totals: Report,
  began: MonotonicTime = MonotonicTime.distant_future(),
}

// `names` and `states` have an item for each step.
fn new_ring<S: Owned, Source: Owned, Sink: Owned>(
  take route: Route,
  names: [Text],
  take states: List<State<S, Source, Sink>>,
  options: Options,
) -> Ring<S, Source, Sink> {
  schedule = Schedule.new(route.steps.map(step => route.layout.columns(step)), options.batches)
  var kits = List<Kit<S, Source, Sink>>()
  for state in take states { kits.push(Kit { state }) }
  pages = Pages.new(route.layout.widths, options.batch_size, options.batches)
  Ring {
    route,
    schedule,
    pages,
    kits,
    totals: Report { timings: names.map(name => Timing { name }) },
  }
}

// Where the time has gone so far. It can be called while the ring runs, and however that ended.
pub fn Ring.report(self) -> Report {
  var totals = @totals
  for step, kit in @kits { totals.timings[step].busy = kit.busy }
  totals
}

// Takes the states out of a ring that has drained all of its input. It fails if the ring is still
// running, has failed or was canceled, or if they've been taken already.
pub fn Ring.collect(edit self) -> Finished<S, Source, Sink> fails Unfinished {
  if @has_failed or @is_canceled or not @schedule.is_over() { fail Unfinished {} }

  var source: Source? = none, stages = List<S>(), sink: Sink? = none
  for edit kit in @kits {
    state = kit.state.take() else fail Unfinished {}
    match take state {
      :source(it) => source = it
      :stage(it) => stages.push(it)
      :sink(it) => sink = it
    }
  }

  Finished {
    source: source else panic("the first step is the feed"),
    stages,
    sink: sink else panic("the last step is the drain"),
  }
}

// Returns the thread's number, and what it needs to know outside the lock.
internal fn Ring.join(edit self, bell: tasks.Notify) -> (Size, Route) { (@crew.join(bell), @route) }

// Takes back a thread's last job, and gives it the next. Returns none if it has to wait.
internal fn Ring.trade(edit self, edit hands: Hands<S, Source, Sink>) -> Turn? uses tasks {
  @take_back(edit hands)
  if @is_canceled { return :canceled }
  if @schedule.stop is some(stop) and @schedule.is_over() {
    @crew.wake_all()
    return :over(stop)
  }

  var turn: Turn? = none
  if @step_for(hands.thread) is some(step) { turn = :work(@hand_out(step, edit hands)) }
  @wake_for_ready_jobs()

  // This comes last, since a thread would miss a wake from itself.
  if turn is none { @crew.set_idle(hands.thread) }
  turn
}

internal fn Ring.cancel(edit self, edit hands: Hands<S, Source, Sink>) uses tasks {
  @is_canceled = true
  @take_back(edit hands)
  @crew.wake_all()
}

// A thread stays with its batch, which is in its cache. Otherwise later steps come first, so that a
// batch leaves the ring as soon as it can, and no thread waits in the feed while there's other
// work.
fn Ring.step_for(self, thread: Size) -> Size? {
  var latest: Size? = none
  for step in reverse 0..@kits.size {
    if not @schedule.is_ready(step) { continue }
    carrier = @carrier(step)
    if carrier == thread { return step }
    if latest is none and not (carrier is some(other) and @crew.is_idle(other)) { latest = step }
  }

  latest
}

// The thread that last worked on a ready step's batch, unless it has gone on to another.
fn Ring.carrier(self, step: Size) -> Size? {
  if step == 0 { return none }
  job = @schedule.next_job(step)
  thread = @pages.carrier(@schedule.page_of(job))
  if @crew.batch_of(thread) == job.batch { thread } else { none }
}

fn Ring.wake_for_ready_jobs(edit self) uses tasks {
  for step in reverse 0..@kits.size {
    if not @crew.has_idle() { return }
    if not @schedule.is_ready(step) { continue }
    if @carrier(step) is some(carrier) and @crew.is_idle(carrier) {
      @crew.wake(carrier)
    } else if @crew.latest_idle(_ => true) is some(thread) {
      @crew.wake(thread)
    }
  }
}

fn Ring.hand_out(edit self, step: Size, edit hands: Hands<S, Source, Sink>) -> Job {
  // allow(slow-guard): it only looks at the steps that this one waits for.
  job = @schedule.start(step)
  place = @schedule.page_of(job)
  if step == 0 { @pages.open(place, hands.thread, @crew.size()) }
  @pages.carrier(place) = hands.thread
  @crew.set_working(hands.thread, job.batch)

  batch_size = @pages.batch_size
  edit page = @pages.page(place)
  if step == 0 { (page.first, page.size) = (@records_fed, batch_size) }
  page.lend(@schedule.steps[step], edit hands.loan)
  swap(edit hands.kits[step].state, edit @kits[step].state)
  job
}

fn Ring.take_back(edit self, edit hands: Hands<S, Source, Sink>) {
  done = hands.done.take() else return
  job = done.job
  place = @schedule.page_of(job)
  edit page = @pages.page(place)
  page.take_back(@schedule.steps[job.step], edit hands.loan)
  swap(edit hands.kits[job.step].state, edit @kits[job.step].state)
  @kits[job.step].busy += hands.kits[job.step].busy
  if done.size is some(size) and size > 0 {
    page.size = size
    if job.step == 0 { @records_fed += size }
    if job.step == @kits.size - 1 {
      @totals.records += size
      @totals.batches += 1
      @pages.close(place)
    }

    @schedule.finish(job)
  } else {
    if done.size is none { @has_failed = true }
    @schedule.stop_at(job)
  }

  @began = min(@began, done.start)
  @totals.elapsed = max(@totals.elapsed, done.end - @began)
}

// Does jobs until the run is over. `perform` returns how many records its batch has, which is up to
// the feed.
//
// A failure is held back until the jobs before it are done, since one of those may fail too.
fn do_jobs<S: Owned, Source: Owned, Sink: Owned, E>(
  ring: port Ring<S, Source, Sink>,
  perform: fn(edit State<S, Source, Sink>, Reads, edit Writes) -> Size fails E,
) fails E | Canceled uses tasks, Clock.monotonic {
  bell = tasks.Notify.new()
  (thread, route) = ring.join(bell)
  kits = route.steps.map(_ => Kit<S, Source, Sink> {})
  var hands = Hands { thread, loan: Loan.new(route.declared.size), kits }, failure: (Job, E)? = none
  loop {
    match bell.wait_for_item(() => ring.trade(edit hands)) {
      :ok(:work(job)) => {
        edit loan = hands.loan
        edit state = hands.kits[job.step].state else panic("a step has one job at a time")
        loan.exchange(route.steps[job.step], route.layout.column_of)
        start = Clock.monotonic()
        size: Size? = do_job(route, job.step, edit state, edit loan, perform) catch problem {
          failure = (job, problem)
          none
        }

        end = Clock.monotonic()
        loan.exchange(route.steps[job.step], route.layout.column_of)
        hands.kits[job.step].busy = end - start
        hands.done = Done { job, size, start, end }

        // A job that was cut short may look finished, as when a feed's read gets nothing.
        if not tasks.yield_now() { ring.cancel(edit hands) }
      }
      :ok(:over(stop)) => {
        if take failure is some((job, problem)) and job == stop { fail problem }
        return
      }
      :ok(:canceled) | :not_yet | :done => {
        ring.cancel(edit hands)
        fail Canceled {}
      }
    }
  }
}

fn do_job<T: Owned, E>(
  route: Route,
  step: Size,
  edit state: T,
  edit loan: Loan,
  perform: fn(edit T, Reads, edit Writes) -> Size fails E,
) -> Size fails E {
  written = route.steps[step].writes[..]
  for field in written {
    if route.layout.first_writer[field] == step { loan.zero(field, route.declared[field].width) }
  }

  size = perform(edit state, loan.reads, edit loan.writes)
  if size > loan.writes.size { panic("the feed returned more records than a batch holds") }
  if size < loan.writes.size {
    for field in written { loan.shorten(field, size) }
  }

  size
}
