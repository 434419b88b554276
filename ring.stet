// The ring itself, behind its lock, and the threads that claim jobs from it.
//
// The lock is held only to hand a job out or take it back, and never while a stage works.
import cores
import tasks
import ./batch { Loan, Page, Reads, Writes }
import ./fields { Access, Declared }
import ./layout { Layout }
import ./report { Report, Timing }
import ./schedule { Job, Schedule }

// The ring has slots for `batches` batches of `batch_size` records each. `threads` is an upper
// limit, and without it there's one for each core.
pub data Options { batch_size: Size = 4096, batches: Size = 8, threads: Size? = none }
  where batch_size >= 1, batches >= 1, threads != 0

// The run's task was canceled or passed its deadline, so some records may not have been drained.
pub data Canceled {}

Canceled is Shown {
  fn text(self) -> Text { "the ring was canceled before it had finished" }
}

// What a plan has worked out. There's a name for each step, and the steps give the fields that they
// use.
pub data Route { names: List<Text>, declared: List<Declared>, steps: List<Access>, layout: Layout }

// A job comes with its step's state, which only the thread that has the job can touch. A run
// is over once it has done every job before the one that it stopped at.
type Turn<S> = work(Job, S) | over(stop: Job)

port Jobs<S: Owned> {
  // Returns none if the thread has to wait.
  start(edit loan: Loan) -> Turn<S>?
  finish(job: Job, size: Size, busy: Duration, take state: S, edit loan: Loan)

  // Gives back the states. Returns none unless the run is over.
  close(elapsed: Duration) -> (List<S>, Report)?
}

locked type Ring<S: Owned> {
  route: Route,
  batch_size: Size,
  schedule: Schedule,
  pages: List<Page>,
  states: List<S?>,
  records: Size = 0,
  timings: List<Timing>,
  changed: tasks.Notify,
}

Ring is Jobs<S> {
  fn start(edit self, edit loan: Loan) -> Turn<S>? {
    job = @schedule.start()
      else return if @schedule.is_over() { :over(try @schedule.stop) } else { none }
    edit page = @pages[@schedule.page_of(job)]
    if job.step == 0 { (page.first, page.size) = (@records, @batch_size) }
    page.lend(@route.steps[job.step], @route.layout.column_of, edit loan)
    :work(job, @states[job.step].take() else panic("a step has one job at a time"))
  }

  fn finish(edit self, job: Job, size: Size, busy: Duration, take state: S, edit loan: Loan) {
    edit page = @pages[@schedule.page_of(job)]
    page.take_back(@route.steps[job.step], @route.layout.column_of, edit loan)
    @states[job.step] = state
    @timings[job.step].busy += busy
    if job.step == 0 {
      page.size = size
      @records += size
    }

    if size == 0 { @schedule.stop_at(job) } else { @schedule.finish(job) }
    @changed.wake_all()
  }

  fn close(edit self, elapsed: Duration) -> (List<S>, Report)? {
    if not @schedule.is_over() { return none }
    stop = try @schedule.stop
    var states = List<S>()
    for edit state in @states { states.push(state.take() else panic("no job is running")) }
    (states, Report { records: @records, batches: stop.batch, elapsed, timings: @timings })
  }
}

// Runs every step on each batch, and returns the steps' states. `perform` returns how many records
// its batch has, which is up to the feed.
pub fn run<S: Copy + Owned, E: Copy>(
  route: Route,
  options: Options,
  take states: List<S>,
  perform: concurrent fn(edit S, Reads, edit Writes) -> Size fails E,
) -> (List<S>, Report) fails E | Canceled uses tasks, Clock.monotonic {
  start = Clock.monotonic()
  var resting = List<S?>()
  for state in take states { resting.push(state) }
  changed = tasks.Notify.new()
  ring = Ring {
    route,
    batch_size: options.batch_size,
    schedule: Schedule.new(route.steps.map(step => route.layout.columns(step)), options.batches),
    pages: List.filled_by(options.batches, _ => Page.new(route.layout.widths, options.batch_size)),
    states: resting,
    timings: route.names.map(name => Timing { name }),
    changed,
  }

  // Any thread can do any job, so the run also ends where `cores.map` makes its calls in turn.
  threads = List.filled_by(min(options.threads else cores.count(), route.steps.size), n => n)
  with Jobs<S> = take ring {
    _ = cores.map(threads, _ => work_through(route, changed, perform))

    // A cancel can make the feed's input look as if it had ended.
    if tasks.is_canceled() { fail Canceled {} }
    Jobs<S>.close(Clock.monotonic() - start) else fail Canceled {}
  }
}

// Does jobs until the run is over or canceled.
//
// A failure is held back until the jobs before it are done, since one of those may fail too.
// Passing it up then cancels any later job that's still waiting, such as a feed with no input.
fn work_through<S: Owned, E: Copy>(
  route: Route,
  changed: tasks.Notify,
  perform: concurrent fn(edit S, Reads, edit Writes) -> Size fails E,
) fails E {
  var loan = Loan.new(route.declared.size), failure: (Job, E)? = none
  while tasks.yield_now() {
    match changed.wait_for_item(() => Jobs<S>.start(edit loan)) {
      :ok(:work(job, taken)) => {
        var state = taken
        start = Clock.monotonic()
        size = do_job(route, job.step, edit state, edit loan, perform) catch problem {
          failure = (job, problem)
          0
        }

        Jobs<S>.finish(job, size, Clock.monotonic() - start, state, edit loan)
      }
      :ok(:over(stop)) => {
        if failure is some((job, problem)) and job == stop { fail problem }
        return
      }
      :not_yet | :done => return
    }
  }
}

fn do_job<S: Owned, E>(
  route: Route,
  step: Size,
  edit state: S,
  edit loan: Loan,
  perform: concurrent fn(edit S, Reads, edit Writes) -> Size fails E,
) -> Size fails E {
  written = route.steps[step].writes[..]
  for field in written {
    if route.layout.first_writer[field] == step { loan.zero(field, route.declared[field].width) }
  }

  size = perform(edit state, loan.reads, edit loan.writes)
  if size > loan.writes.size { panic("the feed returned more records than a batch holds") }
  if size < loan.writes.size {
    for field in written { loan.shorten(field, route.declared[field].width, size) }
  }

  size
}
