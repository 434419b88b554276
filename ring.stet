// The ring itself, which lives behind a lock, and the loop by which a thread claims jobs from it.
//
// The lock is held only to hand a job out or take it back, and never while a stage works. The
// program starts the threads, since a package that did would need all of the program's rights.

part of stagering

import tasks
import ./batch { Loan, Page }
import ./fields { Access, Declared }
import ./schedule { Job, Schedule }

// The ring has slots for `batches` batches of `batch_size` records each.
pub data Options { batch_size: Size = 4096, batches: Size = 8 } where batch_size >= 1, batches >= 1

// One of the ring's threads was canceled or passed its deadline, which stops them all.
pub data Canceled {}

Canceled is Shown {
  fn text(self) -> Text { "the ring was canceled before it had finished" }
}

pub data Unfinished {}

Unfinished is Shown {
  fn text(self) -> Text { "the ring has no finished run to collect" }
}

// What the feed, each stage and the drain were left with.
pub data Finished<S, Source, Sink> { source: Source, stages: List<S>, sink: Sink }

// What a plan has worked out. The steps give the fields that they use.
type Route { declared: List<Declared>, steps: List<Access>, layout: Layout }

// What a step keeps from one batch to the next.
type State<S, Source, Sink> = source(Source) | stage(S) | sink(Sink)

// A job comes with its step's state. A run is over once it has done every job before its stop.
type Turn<S, Source, Sink> = work(Job, State<S, Source, Sink>) | over(stop: Job) | canceled

// How a job went. `size` is how many records its batch has, which is none if the job failed.
data Done { job: Job, size: Size?, start: MonotonicTime, end: MonotonicTime }

// The records, the cursors and the stages' states. Make a locked port from it, and have each thread
// pass that to `serve`.
pub port type Ring<S: Owned, Source: Owned = (), Sink: Owned = ()> {
  route: Route,
  batch_size: Size,
  schedule: Schedule,
  pages: List<Page>,
  states: List<State<S, Source, Sink>?>,
  changed: tasks.Notify,
  has_failed: Bool = false,
  is_canceled: Bool = false,
  records_fed: Size = 0,
  totals: Report,
  began: MonotonicTime = MonotonicTime.distant_future(),
}

// `names` and `states` have an item for each step.
fn new_ring<S: Owned, Source: Owned, Sink: Owned>(
  take route: Route,
  names: [Text],
  take states: List<State<S, Source, Sink>?>,
  options: Options,
) -> Ring<S, Source, Sink> uses tasks {
  schedule = Schedule.new(route.steps.map(step => route.layout.columns(step)), options.batches)
  pages = List.filled_by(options.batches, _ => Page.new(route.layout.widths, options.batch_size))
  Ring {
    route,
    batch_size: options.batch_size,
    schedule,
    pages,
    states,
    changed: tasks.Notify.new(),
    totals: Report { timings: names.map(name => Timing { name }) },
  }
}

// Where the time has gone so far. It can be called while the ring runs, and however that ended.
pub fn Ring.report(self) -> Report { @totals }

// Takes the states out of a ring that has drained all of its input. It fails if the ring is still
// running, has failed or was canceled, or if they've been taken already.
pub fn Ring.collect(edit self) -> Finished<S, Source, Sink> fails Unfinished {
  if @has_failed or @is_canceled or not @schedule.is_over() { fail Unfinished {} }

  var source: Source? = none, stages = List<S>(), sink: Sink? = none
  for edit resting in @states {
    state = resting.take() else fail Unfinished {}
    match take state {
      :source(it) => source = it
      :stage(it) => stages.push(it)
      :sink(it) => sink = it
    }
  }

  Finished {
    source: source else panic("the first step is the feed"),
    stages,
    sink: sink else panic("the last step is the drain"),
  }
}

// What a thread needs to know outside the lock.
internal fn Ring.briefing(self) -> (Route, tasks.Notify) { (@route, @changed) }

// Returns none if the thread has to wait.
internal fn Ring.start(edit self, edit loan: Loan) -> Turn<S, Source, Sink>? {
  if @is_canceled { return :canceled }
  if @schedule.is_over() {
    return :over(@schedule.stop else panic("only a stop ends a run"))
  }

  job = try @schedule.start()
  edit page = @pages[@schedule.page_of(job)]
  if job.step == 0 { (page.first, page.size) = (@records_fed, @batch_size) }
  page.lend(@schedule.steps[job.step], edit loan)
  :work(job, @states[job.step].take() else panic("a step has one job at a time"))
}

internal fn Ring.finish(edit self, done: Done, take state: State<S, Source, Sink>, edit loan: Loan)
    uses tasks {
  job = done.job
  edit page = @pages[@schedule.page_of(job)]
  page.take_back(@schedule.steps[job.step], edit loan)
  @states[job.step] = state
  if done.size is some(size) and size > 0 {
    page.size = size
    if job.step == 0 { @records_fed += size }
    if job.step == @states.size - 1 {
      @totals.records += size
      @totals.batches += 1
    }

    @schedule.finish(job)
  } else {
    if done.size is none { @has_failed = true }
    @schedule.stop_at(job)
  }

  @began = min(@began, done.start)
  @totals.elapsed = max(@totals.elapsed, done.end - @began)
  @totals.timings[job.step].busy += done.end - done.start
  @changed.wake_all()
}

internal fn Ring.cancel(edit self) uses tasks {
  @is_canceled = true
  @changed.wake_all()
}

// Does jobs until the run is over. `perform` returns how many records its batch has, which is up to
// the feed.
//
// A failure is held back until the jobs before it are done, since one of those may fail too.
fn do_jobs<S: Owned, Source: Owned, Sink: Owned, E>(
  ring: port Ring<S, Source, Sink>,
  perform: fn(edit State<S, Source, Sink>, Reads, edit Writes) -> Size fails E,
) fails E | Canceled uses tasks, Clock.monotonic {
  (route, changed) = ring.briefing()
  var loan = Loan.new(route.declared.size), failure: (Job, E)? = none
  loop {
    match changed.wait_for_item(() => ring.start(edit loan)) {
      :ok(:work(job, taken)) => {
        var state = taken
        loan.exchange(route.steps[job.step], route.layout.column_of)
        start = Clock.monotonic()
        size: Size? = do_job(route, job.step, edit state, edit loan, perform) catch problem {
          failure = (job, problem)
          none
        }

        done = Done { job, size, start, end: Clock.monotonic() }
        loan.exchange(route.steps[job.step], route.layout.column_of)

        // A job that was cut short may look finished, as when a feed's read gets nothing.
        if not tasks.yield_now() { ring.cancel() }
        ring.finish(done, state, edit loan)
      }
      :ok(:over(stop)) => {
        if take failure is some((job, problem)) and job == stop { fail problem }
        return
      }
      :ok(:canceled) | :not_yet | :done => {
        ring.cancel()
        fail Canceled {}
      }
    }
  }
}

fn do_job<T: Owned, E>(
  route: Route,
  step: Size,
  edit state: T,
  edit loan: Loan,
  perform: fn(edit T, Reads, edit Writes) -> Size fails E,
) -> Size fails E {
  written = route.steps[step].writes[..]
  for field in written {
    if route.layout.first_writer[field] == step { loan.zero(field, route.declared[field].width) }
  }

  size = perform(edit state, loan.reads, edit loan.writes)
  if size > loan.writes.size { panic("the feed returned more records than a batch holds") }
  if size < loan.writes.size {
    for field in written { loan.shorten(field, size) }
  }

  size
}
