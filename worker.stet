// The loop by which a thread claims legs from the ring, and works on them outside its lock.
//
// The program starts the threads, since a package that did would need all of the program's rights.

part of stagering

// How long the program has to pass on a lost thread's panic, which `Canceled` would otherwise hide.
const time_to_report = 1s

// Does jobs until the run is over. `perform` returns how many records its batch has, which is up to
// the feed.
//
// A failure is held back until the jobs before it are done, since one of those may fail too.
fn do_jobs<S: Owned, Source: Owned, Sink: Owned, E>(
  ring: port Ring<S, Source, Sink>,
  perform: fn(edit State<S, Source, Sink>, Reads, edit Writes) -> Size fails E,
) fails E | Canceled uses tasks, Clock.monotonic {
  // The run has ended by the time that a thread goes, and only one that's over is a success.
  claim leave_ring called and if succeeds { last leave_ring returned some(_) }

  bell = tasks.Notify.new()
  (thread, route, alarm) = ring.join(bell, tasks.current_unit())
  wake_if_lost = alarm.wake_one_at_end()
  kits = route.steps.map(_ => Kit<S, Source, Sink> {})
  loan = Loan.new(route.declared.size, route.layout.widths.size)
  var hands = Hands { thread, loan, kits }, failure: (Job, E)? = none
  while wait_for_turn(ring, bell, alarm, edit hands) is :work(leg) {
    if take do_leg(route, leg, edit hands, perform) is some(met) { failure = met }

    // A job that was cut short may look finished, as when a feed's read gets nothing.
    if not tasks.yield_now() { break }
  }

  reached = leave_ring(ring, edit hands)
  wake_if_lost.cancel()
  stop = reached else fail Canceled {}
  if take failure is some((job, problem)) and job == stop { fail problem }
}

// A claim can't name the calls of a port that's a parameter.
fn leave_ring<S: Owned, Source: Owned, Sink: Owned>(
  ring: port Ring<S, Source, Sink>,
  edit hands: Hands<S, Source, Sink>,
) -> Job? uses tasks {
  ring.leave(edit hands)
}

fn wait_for_turn<S: Owned, Source: Owned, Sink: Owned>(
  ring: port Ring<S, Source, Sink>,
  bell: tasks.Notify,
  alarm: tasks.Notify,
  edit hands: Hands<S, Source, Sink>,
) -> Turn uses tasks {
  // A thread works on each leg that it's given, and on no other.
  claim before next_turn { next_turn never returned some(_) }
  claim last next_turn returned some(result)
    or (result is :leave and next_turn never returned some(_))

  while not is_canceled() {
    if next_turn(ring, edit hands) is some(turn) { return turn }
    if ring.has_lost_thread() {
      _ = tasks.sleep(time_to_report)
      break
    }

    _ = tasks.cancel_on_wake(alarm, () => bell.wait())
  }

  :leave
}

// Other threads are woken outside the lock, since the first thing that they do is ask for it.
fn next_turn<S: Owned, Source: Owned, Sink: Owned>(
  ring: port Ring<S, Source, Sink>,
  edit hands: Hands<S, Source, Sink>,
) -> Turn? uses tasks {
  claim hands.bells.is_empty() and wake_each called

  turn = ring.trade(edit hands)
  wake_each(edit hands.bells)
  turn
}

// Returns the job that failed, if one did, and its failure.
fn do_leg<S: Owned, Source: Owned, Sink: Owned, E>(
  route: Route,
  leg: Leg,
  edit hands: Hands<S, Source, Sink>,
  perform: fn(edit State<S, Source, Sink>, Reads, edit Writes) -> Size fails E,
) -> (Job, E)? uses tasks, Clock.monotonic {
  // The leg's jobs are done once each and in order, and none after a failure or a dry feed.
  claim before do_job(_, next) { next == leg.from + do_job.calls.size and next < leg.to }
  claim before do_job { not has_stopped_short() }

  // None is left out for any other reason than a cancel.
  claim do_job.calls.size >= leg.to - leg.from or has_stopped_short() or is_canceled returned true

  // The ring is told just which were finished, and the caller which one failed.
  claim hands.done is some(done)
    and done.reached == leg.from + do_job.calls.size - (if has_stopped_short() { 1 } else { 0 })
    and done.has_failed == (do_job failed)
    and if result is some((job, _)) {
      done.has_failed and job == Job { batch: leg.batch, step: done.reached }
    } else {
      not done.has_failed
    }

  start = Clock.monotonic()
  var step = leg.from, end = start, failure: (Job, E)? = none
  while step < leg.to and not is_canceled() {
    invariant step == leg.from + do_job.calls.size and not has_stopped_short() and failure is none

    edit kit = hands.kits[step]
    edit state = kit.state else panic("a step has one job at a time")
    hands.loan.exchange(route.steps[step].writes, route.layout.column_of)
    size = do_job(route, step, edit state, edit hands.loan, perform) catch problem {
      failure = (Job { batch: leg.batch, step }, problem)
      0
    }

    hands.loan.exchange(route.steps[step].writes, route.layout.column_of)
    now = Clock.monotonic()
    kit.busy = now - replace(edit end, now)
    if size == 0 { break }
    step += 1
  }

  hands.done = Done { reached: step, has_failed: failure is not none, start, end }
  failure
}

// A claim can't name the calls of the `tasks` function itself.
fn is_canceled() -> Bool uses tasks { tasks.is_canceled() }

spec fn has_stopped_short() -> Bool { do_job failed or do_job returned 0 }

// The program's own loops are inlined here, and `simd` lets them use the processor's vectors.
simd fn do_job<T: Owned, E>(
  route: Route,
  step: Size,
  edit state: T,
  edit loan: Loan,
  perform: fn(edit T, Reads, edit Writes) -> Size fails E,
) -> Size fails E {
  // A job lends its columns just once, and ends as the work on them did.
  claim Loan.use.calls.size == 1
    and if succeeds { Loan.use<Size> returned result } else { Loan.use failed }

  written = route.steps[step].writes[..]
  for field in written {
    if route.layout.first_writer[field] == step { loan.zero(field, route.declared[field].width) }
  }

  size = loan.use(
    route.steps[step].reads,
    route.layout.column_of,
    (reads, edit writes) => perform(edit state, reads, edit writes),
  )
  if size > loan.size() { panic("the feed returned more records than a batch holds") }
  if size < loan.size() { loan.shorten(written, size) }
  size
}
