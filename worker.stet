// The loop by which a thread claims jobs from the ring, and works on them outside its lock.
//
// The program starts the threads, since a package that did would need all of the program's rights.

part of stagering

// How long the program has to pass on a lost thread's panic, which `Canceled` would otherwise hide.
const time_to_report = 1s

// How often a thread that keeps watch looks for a stall, or for a job that another hasn't come for.
const watch_interval = 5ms

// How often a thread offers its other tasks a turn. That costs too much to do after every job.
const yield_interval = 100us

// Does jobs until the run is over. `perform` returns how many records its batch has, which is up to
// the feed.
//
// A failure is held back until the jobs before it are done, since one of those may fail too.
fn do_jobs<S: Owned, Source: Owned, Sink: Owned, E>(
  ring: port Ring<S, Source, Sink>,
  perform: fn(edit State<S, Source, Sink>, Reads, edit Writes) -> Size fails E,
) fails E | Canceled uses tasks, Clock.monotonic {
  // The run has ended by the time that a thread goes, and only one that's over is a success.
  claim leave_ring called and if succeeds { last leave_ring returned some(_) }

  bell = tasks.Notify.new()
  (thread, route, alarm) = ring.join(bell, tasks.current_unit())
  wake_if_lost = alarm.wake_one_at_end()
  loan = Loan.new(route.declared.size, route.layout.widths.size)
  var hands = Hands<S, Source, Sink> { thread, loan, now: Clock.monotonic() }
  var failure: (Job, E)? = none, next_yield = hands.now
  while wait_for_turn(ring, bell, alarm, edit hands) is :work(job) {
    if take work_on(route, job.step, edit hands, perform) is some(problem) {
      failure = (job, problem)
    }

    if hands.now >= next_yield {
      if not give_way(ring, edit hands) { break }
      hands.now = Clock.monotonic()
      next_yield = hands.now + yield_interval
    }
  }

  reached = leave_ring(ring, edit hands)
  wake_if_lost.cancel()
  stop = reached else fail Canceled {}
  if take failure is some((job, problem)) and job == stop { fail problem }
}

// Offers the thread's other tasks a turn, with nothing in its hands that the ring could be waiting
// for. Returns false if it has been canceled.
fn give_way<S: Owned, Source: Owned, Sink: Owned>(
  ring: port Ring<S, Source, Sink>,
  edit hands: Hands<S, Source, Sink>,
) -> Bool uses tasks {
  // A job that was cut short mustn't be handed back as finished.
  if tasks.is_canceled() { return false }

  ring.hand_back(edit hands)
  wake_each(edit hands.bells)
  tasks.yield_now()
}

// A claim can't name the calls of a port that's a parameter.
fn leave_ring<S: Owned, Source: Owned, Sink: Owned>(
  ring: port Ring<S, Source, Sink>,
  edit hands: Hands<S, Source, Sink>,
) -> Job? uses tasks {
  ring.leave(edit hands)
}

fn wait_for_turn<S: Owned, Source: Owned, Sink: Owned>(
  ring: port Ring<S, Source, Sink>,
  bell: tasks.Notify,
  alarm: tasks.Notify,
  edit hands: Hands<S, Source, Sink>,
) -> Turn uses tasks, Clock.monotonic {
  // A thread works on each job that it's given, and on no other.
  claim before next_turn { next_turn never returned some(_) }
  claim last next_turn returned some(result)
    or (result is :leave and next_turn never returned some(_))

  // A job that was cut short may look finished, as when a feed's read gets nothing.
  while not tasks.is_canceled() {
    if next_turn(ring, edit hands) is some(turn) { return turn }
    if ring.has_lost_thread() {
      _ = tasks.sleep(time_to_report)
      break
    }

    timeout = if hands.idling == :keeps_watch { watch_interval } else { forever }
    _ = tasks.cancel_on_wake(alarm, () => bell.wait(timeout))
    hands.now = Clock.monotonic()
  }

  :leave
}

// Other threads are woken outside the lock, since the first thing that they do is ask for it.
fn next_turn<S: Owned, Source: Owned, Sink: Owned>(
  ring: port Ring<S, Source, Sink>,
  edit hands: Hands<S, Source, Sink>,
) -> Turn? uses tasks {
  claim hands.bells.is_empty() and wake_each called

  turn = ring.trade(edit hands)
  wake_each(edit hands.bells)
  turn
}

// Does and times the job that's in a thread's hands. Returns its failure, if it has one.
fn work_on<S: Owned, Source: Owned, Sink: Owned, E>(
  route: Route,
  step: Size,
  edit hands: Hands<S, Source, Sink>,
  perform: fn(edit State<S, Source, Sink>, Reads, edit Writes) -> Size fails E,
) -> E? uses Clock.monotonic {
  // The job is done once, and the ring and the caller are both told how it ended.
  claim before do_job(_, begun) { begun == step }
  claim do_job.calls.size == 1 and (result is not none) == (do_job failed)
  claim hands.done is some(done)
    and (done.outcome == :failed) == (do_job failed)
    and (done.outcome == :ran_dry) == (do_job returned 0)

  // A solo thread's trade takes little longer than reading the clock again would.
  start = if hands.is_solo { hands.now } else { Clock.monotonic() }
  edit state = hands.state else panic("a lane has one job at a time")
  var failure: E? = none
  hands.loan.exchange(route.steps[step].writes, route.layout.column_of)
  size = do_job(route, step, edit state, edit hands.loan, perform) catch problem {
    failure = problem
    0
  }

  hands.loan.exchange(route.steps[step].writes, route.layout.column_of)
  outcome: Outcome = if failure is not none {
    :failed
  } else if size == 0 {
    :ran_dry
  } else {
    :finished
  }

  hands.now = Clock.monotonic()
  hands.done = Done { outcome, start, end: hands.now }
  failure
}

// The program's own loops are inlined here, and `simd` lets them use the processor's vectors.
simd fn do_job<T: Owned, E>(
  route: Route,
  step: Size,
  edit state: T,
  edit loan: Loan,
  perform: fn(edit T, Reads, edit Writes) -> Size fails E,
) -> Size fails E {
  // A job lends its columns just once, and ends as the work on them did.
  claim Loan.use.calls.size == 1
    and if succeeds { Loan.use<Size> returned result } else { Loan.use failed }

  written = route.steps[step].writes[..]
  for field in written {
    if route.first_writers[field] == step { loan.zero(field, route.declared[field].width) }
  }

  size = loan.use(
    route.steps[step].reads,
    route.layout.column_of,
    (reads, edit writes) => perform(edit state, reads, edit writes),
  )
  if size > loan.size() { panic("the feed returned more records than a batch holds") }
  if size < loan.size() { loan.shorten(written, size) }
  size
}
