// The loop by which a thread claims legs from the ring, and works on them outside its lock.
//
// The program starts the threads, since a package that did would need all of the program's rights.

part of stagering

// Does jobs until the run is over. `perform` returns how many records its batch has, which is up to
// the feed.
//
// A failure is held back until the jobs before it are done, since one of those may fail too.
fn do_jobs<S: Owned, Source: Owned, Sink: Owned, E>(
  ring: port Ring<S, Source, Sink>,
  perform: fn(edit State<S, Source, Sink>, Reads, edit Writes) -> Size fails E,
) fails E | Canceled uses tasks, Clock.monotonic {
  bell = tasks.Notify.new()
  (thread, route) = ring.join(bell)
  kits = route.steps.map(_ => Kit<S, Source, Sink> {})
  loan = Loan.new(route.declared.size, route.layout.widths.size)
  var hands = Hands { thread, loan, kits }, failure: (Job, E)? = none
  loop {
    match bell.wait_for_item(() => next_turn(ring, edit hands)) {
      :ok(:work(leg)) => {
        if take do_leg(route, leg, edit hands, perform) is some(met) { failure = met }

        // A job that was cut short may look finished, as when a feed's read gets nothing.
        if not tasks.yield_now() { ring.cancel(edit hands) }
      }
      :ok(:over(stop)) => {
        if take failure is some((job, problem)) and job == stop { fail problem }
        return
      }
      :ok(:canceled) | :not_yet | :done => {
        ring.cancel(edit hands)
        fail Canceled {}
      }
    }
  }
}

// Other threads are woken outside the lock, since the first thing that they do is ask for it.
fn next_turn<S: Owned, Source: Owned, Sink: Owned>(
  ring: port Ring<S, Source, Sink>,
  edit hands: Hands<S, Source, Sink>,
) -> Turn? uses tasks {
  turn = ring.trade(edit hands)
  while hands.bells.pop() is some(bell) { bell.wake_all() }
  turn
}

// Returns the job that failed, if one did, and its failure.
fn do_leg<S: Owned, Source: Owned, Sink: Owned, E>(
  route: Route,
  leg: Leg,
  edit hands: Hands<S, Source, Sink>,
  perform: fn(edit State<S, Source, Sink>, Reads, edit Writes) -> Size fails E,
) -> (Job, E)? uses tasks, Clock.monotonic {
  start = Clock.monotonic()
  var step = leg.from, end = start, failure: (Job, E)? = none
  while step < leg.to and not tasks.is_canceled() {
    edit kit = hands.kits[step]
    edit state = kit.state else panic("a step has one job at a time")
    hands.loan.exchange(route.steps[step].writes, route.layout.column_of)
    size = do_job(route, step, edit state, edit hands.loan, perform) catch problem {
      failure = (Job { batch: leg.batch, step }, problem)
      0
    }

    hands.loan.exchange(route.steps[step].writes, route.layout.column_of)
    now = Clock.monotonic()
    kit.busy = now - replace(edit end, now)
    if size == 0 { break }
    step += 1
  }

  hands.done = Done { leg, reached: step, has_failed: failure is not none, start, end }
  failure
}

// The program's own loops are inlined here, and `simd` lets them use the processor's vectors.
simd fn do_job<T: Owned, E>(
  route: Route,
  step: Size,
  edit state: T,
  edit loan: Loan,
  perform: fn(edit T, Reads, edit Writes) -> Size fails E,
) -> Size fails E {
  written = route.steps[step].writes[..]
  for field in written {
    if route.layout.first_writer[field] == step { loan.zero(field, route.declared[field].width) }
  }

  size = loan.use(
    route.steps[step].reads,
    route.layout.column_of,
    (reads, edit writes) => perform(edit state, reads, edit writes),
  )
  if size > loan.size() { panic("the feed returned more records than a batch holds") }
  if size < loan.size() { loan.shorten(written, size) }
  size
}
