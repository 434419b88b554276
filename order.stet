// Works out which steps have to finish a batch before another may start on it.
import ./fields { Access }

// Whether either step writes something that the other uses.
pub fn clash(a: Access, b: Access) -> Bool {
  a.writes.any(number => b.uses(number)) or b.writes.any(number => a.uses(number))
}

// Returns the earlier steps that `step` waits for, the latest first. Those are the ones that it
// clashes with. Besides, every step waits for the feed, and the drain waits for every step.
pub fn waits_for(steps: [Access], step: Size) -> List<Size> {
  require step < steps.size

  var found = List<Size>()
  for earlier in reverse 0..step {
    if earlier == 0 or step == steps.size - 1 or clash(steps[earlier], steps[step]) {
      found.push(earlier)
    }
  }

  found
}

// Who waits for whom, directly or by way of other steps. Row n has a cell for each step before n.
pub type Order { trails: List<List<Bool>> }

pub fn Order.new(steps: [Access]) -> Order {
  var trails = List<List<Bool>>()
  for step in 0..steps.size {
    var row = List.filled(step, false)
    for earlier in waits_for(steps, step) {
      // A later step has brought this one in already, along with all that it trails.
      if row[earlier] { continue }
      row[earlier] = true
      for other, is_trailed in trails[earlier] {
        if is_trailed { row[other] = true }
      }
    }

    trails.push(row)
  }

  Order { trails }
}

// Whether step `a` always finishes a batch before step `b` starts on it.
pub fn Order.is_before(self, a: Size, b: Size) -> Bool { a < b and @trails[b][a] }
