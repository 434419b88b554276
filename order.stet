// Works out which steps have to finish a batch before another may start on it.
import ./fields { Access }

// Whether two steps use the same thing, and either writes it.
pub spec fn contend(a: Access, b: Access) -> Bool {
  (any number in a.writes { b.reads.has(number) or b.writes.has(number) })
    or (any number in a.reads { b.writes.has(number) })
}

// Besides those that it contends with, every step waits for the feed, and the drain waits for all.
pub spec fn has_to_wait(steps: [Access], step: Int, earlier: Int) -> Bool {
  0 <= earlier < step < steps.size
    and (earlier == 0 or step == steps.size - 1 or contend(steps[earlier], steps[step]))
}

fn clash(a: Access, b: Access) -> Bool {
  claim result == contend(a, b)

  a.writes.any(number => b.uses(number)) or b.writes.any(number => a.uses(number))
}

// Returns the earlier steps that `step` waits for, the latest first.
pub fn waits_for(steps: [Access], step: Size) -> List<Size> {
  require step < steps.size
  claim every earlier in result { has_to_wait(steps, step, earlier) }
  claim every earlier in 0..step {
    if has_to_wait(steps, step, earlier) { result.has(earlier) }
  }

  var found = List<Size>()
  for earlier in reverse 0..step {
    if earlier == 0 or step == steps.size - 1 or clash(steps[earlier], steps[step]) {
      found.push(earlier)
    }
  }

  found
}

// Who waits for whom, directly or by way of other steps. Row n has a cell for each step before n.
pub type Order { trails: List<List<Bool>> }

pub fn Order.new(steps: [Access]) -> Order {
  var trails = List<List<Bool>>()
  for step in 0..steps.size {
    var row = List.filled(step, false)
    for earlier in waits_for(steps, step) {
      // A later step has brought this one in already, along with all that it trails.
      if row[earlier] { continue }
      row[earlier] = true
      for other, is_trailed in trails[earlier] {
        if is_trailed { row[other] = true }
      }
    }

    trails.push(row)
  }

  Order { trails }
}

// Whether step `a` always finishes a batch before step `b` starts on it.
pub fn Order.is_before(self, a: Size, b: Size) -> Bool { a < b and @trails[b][a] }
