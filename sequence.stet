// Puts the steps in the order of a plain loop, in which each comes after all that it waits for.
//
// A step's number is that of its row, unless some stage was told to wait for a later one.

part proofs/sequence

import ./fields { Access, is_written_before, writes_come_first }
import ./order { has_to_wait, must_wait }

pub type Sequence { pub readonly row_of: List<Size>, pub readonly step_of: List<Size> }
  // Each row has just one step.
  claim @row_of.size == @step_of.size
  claim every step, row in @row_of { row < @step_of.size and @step_of[row] == step }
  claim every row, step in @step_of { step < @row_of.size and @row_of[step] == row }

// Whether one row waits for another, which may be a later one.
pub spec fn awaits(rows: [Access], row: Size, other: Size) -> Bool {
  has_to_wait(rows, row, other)
    or (row < rows.size and other < rows.size and rows[row].after.has(other))
}

// Whether each row ranks after all that it waits for.
pub spec fn are_ranked(rows: [Access], ranks: [Int]) -> Bool {
  ranks.size == rows.size and every row in 0..rows.size, other in 0..rows.size {
    if awaits(rows, row, other) { ranks[other] < ranks[row] }
  }
}

pub spec fn Sequence.is_of(self, rows: [Access]) -> Bool {
  @step_of.size == rows.size and every row in 0..rows.size, other in 0..rows.size {
    if awaits(rows, row, other) { @step_of[other] < @step_of[row] }
  }
}

spec fn only_wait_for_earlier(rows: [Access]) -> Bool {
  every row, access in rows {
    every other in access.after { other < row }
  }
}

// A wait that was given, and by which a row would come to wait for itself.
pub data Circle { row: Size, waits_for: Size }

// Each step is the first row that has nothing left to wait for.
pub fn Sequence.new(rows: [Access]) -> Sequence fails Circle {
  claim if succeeds {
    result.is_of(rows)
  } else {
    every ranks: List<Int> { not are_ranked(rows, ranks) }
  }

  claim if only_wait_for_earlier(rows) {
    succeeds and every row, step in result.step_of { step == row }
  }

  var row_of = List<Size>(), step_of = List<Size>.filled(rows.size, 0)
  var is_left = List.filled(rows.size, true)
  while is_left.find(true) is some(first) {
    invariant row_of.size + is_left.count(it => it) == rows.size
    invariant every step, placed in row_of {
      placed < rows.size and not is_left[placed] and step_of[placed] == step
    }

    invariant every placed in 0..rows.size {
      is_left[placed] or (step_of[placed] < row_of.size and row_of[step_of[placed]] == placed)
    }

    invariant every placed in 0..rows.size, other in 0..rows.size {
      if not is_left[placed] and awaits(rows, placed, other) {
        not is_left[other] and step_of[other] < step_of[placed]
      }
    }

    invariant if only_wait_for_earlier(rows) {
      every step, placed in row_of { placed == step }
    }

    row = first_free(rows, is_left, first) else {
      prove every ranks: List<Int> { not are_ranked(rows, ranks) } by {
        stuck_rows_have_no_ranks(rows, is_left, ranks, first)
      }

      fail find_circle(rows, is_left, first)
    }

    prove if only_wait_for_earlier(rows) { row == row_of.size } by {
      prove row_of.get(first) is none and is_left[row_of.size]
    }

    is_left[row] = false
    step_of[row] = row_of.size
    row_of.push(row)
  }

  Sequence { row_of, step_of }
}

spec fn is_blocked(rows: [Access], is_left: [Bool], row: Size) -> Bool {
  any other in 0..is_left.size { is_left[other] and awaits(rows, row, other) }
}

// Here and below, `first` is the first row that's left.
fn first_free(rows: [Access], is_left: [Bool], first: Size) -> Size? {
  proved require is_left.size == rows.size, every row in 0..first { is_left.get(row) == false }
  claim if result is some(row) {
    row < rows.size and is_left[row] and not is_blocked(rows, is_left, row)
  }

  claim every row in 0..(result else rows.size) {
    if is_left[row] { is_blocked(rows, is_left, row) }
  }

  for row in first..rows.size {
    if is_left[row] and blocker(rows, is_left, first, row) is none { return row }
  }

  none
}

// One of the rows that are left which this one waits for.
fn blocker(rows: [Access], is_left: [Bool], first: Size, row: Size) -> Size? {
  proved require is_left.size == rows.size,
    every placed in 0..first { is_left.get(placed) == false }
  claim if result is some(other) {
    awaits(rows, row, other) and is_left[other]
  } else {
    not is_blocked(rows, is_left, row)
  }

  if rows[row].after.first_where(other => is_left[other]) is some(other) { return other }

  for earlier in first..row {
    if is_left[earlier] and must_wait(rows, row, earlier) { return earlier }
  }

  none
}

// Each row that's left waits for another, so following their waits leads round a circle. One of the
// circle's waits isn't for an earlier row, and so can't have come from a field.
fn find_circle(rows: [Access], is_left: [Bool], first: Size) -> Circle {
  proved require is_left.size == rows.size, every row in 0..first { is_left.get(row) == false }

  var row = first, is_seen = List.filled(rows.size, false)
  loop {
    next = blocker(rows, is_left, first, row) else panic("no row is free")
    if is_seen[row] and next >= row { return Circle { row, waits_for: next } }
    is_seen[row] = true
    row = next
  }
}

// Takes a value for each row, and returns them by step.
pub fn Sequence.arrange<T: Owned>(self, take by_row: List<T>) -> List<T> {
  require by_row.size == @row_of.size
  claim result.size == @row_of.size
  claim every step, row in @row_of { identical(result[step], (old by_row)[row]) }

  var left = List<T?>(), by_step = List<T>()
  for at, value in take by_row {
    invariant left.size == at
      and every row, held in left { held is some(it) and identical(it, (old by_row)[row]) }

    left.push(value)
  }

  for at, row in @row_of {
    invariant by_step.size == at and left.size == old by_row.size
    invariant every other, held in left {
      if held is some(it) { identical(it, (old by_row)[other]) }
    }

    invariant every step, value in by_step { identical(value, (old by_row)[@row_of[step]]) }

    by_step.push(left[row].take() else panic("a row has just one step"))
  }

  by_step
}

pub spec fn Sequence.arranges(self, rows: [Access], steps: [Access]) -> Bool {
  steps.size == @row_of.size and rows.size == steps.size and every row, step in @step_of {
    steps[step].reads == rows[row].reads
      and steps[step].writes == rows[row].writes
      and every other in 0..rows.size {
        steps[step].after.has(@step_of[other]) == rows[row].after.has(other)
      }
  }
}

// Returns the rows by step, with their waits by step too.
pub fn Sequence.steps(self, rows: [Access]) -> List<Access> {
  require rows.size == @row_of.size
  claim @arranges(rows, result)

  @row_of.map(row => Access { ..rows[row], after: rows[row].after.map(other => @step_of[other]) })
}
