// Works out which steps have to finish a batch before another may start on it.
import ./fields { Access }
import ./numbering { drain_among, feed }

// Whether two steps use the same thing, and either writes it.
pub spec fn contend(a: Access, b: Access) -> Bool {
  (any number in a.writes { b.reads.has(number) or b.writes.has(number) })
    or (any number in a.reads { b.writes.has(number) })
}

// A step waits for those that it contends with, and those that it was told to. Besides, every step
// waits for the feed, and the drain waits for all.
pub spec fn has_to_wait(steps: [Access], step: Int, earlier: Int) -> Bool {
  0 <= earlier < step < steps.size
    and (earlier == feed
      or step == drain_among(steps.size)
      or contend(steps[earlier], steps[step])
      or steps[step].after.has(earlier))
}

// Whether a chain of steps runs from `first` to `last`, each of which waits for the one before it.
pub spec fn leads(steps: [Access], first: Int, last: Int) -> Bool {
  claim if result { 0 <= first < last < steps.size }
  decreases last

  any earlier in 0..last {
    has_to_wait(steps, last, earlier) and (earlier == first or leads(steps, first, earlier))
  }
}

pub proof fn chains_join(steps: [Access], first: Int, middle: Int, last: Int) {
  require leads(steps, first, middle), leads(steps, middle, last)
  claim leads(steps, first, last)
  decreases last

  prove every earlier in 0..last {
    if leads(steps, middle, earlier) { leads(steps, first, earlier) }
  } by {
    chains_join(steps, first, middle, earlier)
  }
}

fn clash(a: Access, b: Access) -> Bool {
  claim result == contend(a, b)

  a.writes.any(number => b.uses(number)) or b.writes.any(number => a.uses(number))
}

pub fn must_wait(steps: [Access], step: Size, earlier: Size) -> Bool {
  require earlier < step < steps.size
  claim result == has_to_wait(steps, step, earlier)

  earlier == feed
    or step == drain_among(steps.size)
    or clash(steps[earlier], steps[step])
    or steps[step].after.has(earlier)
}

// Returns the earlier steps that `step` waits for, the latest first.
pub fn waits_for(steps: [Access], step: Size) -> List<Size> {
  require step < steps.size
  claim every earlier in result { has_to_wait(steps, step, earlier) }
  claim every earlier in 0..step {
    if has_to_wait(steps, step, earlier) { result.has(earlier) }
  }

  var found = List<Size>()
  for earlier in reverse 0..step {
    if must_wait(steps, step, earlier) { found.push(earlier) }
  }

  found
}

// Who waits for whom, directly or by way of other steps. A step's trail has a cell for each earlier
// one.
pub type Order { trails: List<List<Bool>> }

pub spec fn Order.is_of(self, steps: [Access]) -> Bool {
  @trails.size == steps.size and every step, trail in @trails { is_trail_of(trail, steps, step) }
}

spec fn is_trail_of(trail: [Bool], steps: [Access], step: Int) -> Bool {
  trail.size == step and every earlier in 0..step { trail[earlier] == leads(steps, earlier, step) }
}

pub fn Order.new(steps: [Access]) -> Order {
  claim result.is_of(steps)

  var trails = List<List<Bool>>()
  for step in 0..steps.size {
    invariant trails.size == step
      and every done, trail in trails { is_trail_of(trail, steps, done) }

    trails.push(next_trail(steps, trails))
  }

  Order { trails }
}

fn next_trail(steps: [Access], trails: [List<Bool>]) -> List<Bool> {
  proved require every step, trail in trails { is_trail_of(trail, steps, step) }
  claim is_trail_of(result, steps, trails.size)

  step = trails.size
  awaited = waits_for(steps, step)
  var trail = List.filled(step, false)
  for at, earlier in awaited {
    invariant every other in 0..step {
      trail[other] == any done in awaited[..at] { done == other or leads(steps, other, done) }
    }

    // A later step has brought this one in already, along with all that it trails.
    prove every other in 0..step, done in awaited[..at] {
      if leads(steps, other, earlier) and leads(steps, earlier, done) { leads(steps, other, done) }
    } by {
      chains_join(steps, other, earlier, done)
    }

    if trail[earlier] { continue }

    trail[earlier] = true
    for next, is_trailed in trails[earlier] {
      if is_trailed { trail[next] = true }
    }
  }

  trail
}

pub spec fn Order.has(self, a: Size, b: Size) -> Bool {
  b < @trails.size and a < @trails[b].size and @trails[b][a]
}

// Whether step `a` always finishes a batch before step `b` starts on it.
pub fn Order.is_before(self, a: Size, b: Size) -> Bool { a < b and @trails[b][a] }

// Whether a step that may run side by side with this one reads a field.
pub fn Order.is_read_beside(self, steps: [Access], step: Size, field: Size) -> Bool {
  proved require @is_of(steps)
  claim result == any other, access in steps {
    other != step and not @has(other, step) and not @has(step, other) and access.reads.has(field)
  }

  for other, access in steps {
    if other == step or @is_before(other, step) or @is_before(step, other) { continue }
    if access.reads.has(field) { return true }
  }

  false
}
