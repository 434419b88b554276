// Puts the steps in the order of a plain loop, in which each comes after all that it waits for.
//
// A step's *row* is its number in the order of declaration, as in a report. That's its number in
// the loop too, unless some stage was told to wait for a later one.
import ./fields { Access }
import ./order { must_wait }

pub type Sequence { pub readonly row_of: List<Size>, pub readonly step_of: List<Size> }

// A wait that was given, and by which a row would come to wait for itself.
pub data Circle { row: Size, waits_for: Size }

// Each step is the first row that has nothing left to wait for.
pub fn Sequence.new(rows: [Access]) -> Sequence fails Circle {
  var row_of = List<Size>(), step_of = List<Size>.filled(rows.size, 0)
  var is_left = List.filled(rows.size, true)
  while is_left.find(true) is some(first) {
    row = first_free(rows, is_left, first) else fail find_circle(rows, is_left, first)
    is_left[row] = false
    step_of[row] = row_of.size
    row_of.push(row)
  }

  Sequence { row_of, step_of }
}

// Here and below, `first` is the first row that's left.
fn first_free(rows: [Access], is_left: [Bool], first: Size) -> Size? {
  for row in first..rows.size {
    if is_left[row] and blocker(rows, is_left, first, row) is none { return row }
  }

  none
}

// One of the rows that are left which this one waits for.
fn blocker(rows: [Access], is_left: [Bool], first: Size, row: Size) -> Size? {
  if rows[row].after.first_where(other => is_left[other]) is some(other) { return other }

  for earlier in first..row {
    if is_left[earlier] and must_wait(rows, row, earlier) { return earlier }
  }

  none
}

// Each row that's left waits for another, so following their waits leads round a circle. One of the
// circle's waits isn't for an earlier row, and so can't have come from a field.
fn find_circle(rows: [Access], is_left: [Bool], first: Size) -> Circle {
  var row = first, is_seen = List.filled(rows.size, false)
  loop {
    next = blocker(rows, is_left, first, row) else panic("no row is free")
    if is_seen[row] and next >= row { return Circle { row, waits_for: next } }
    is_seen[row] = true
    row = next
  }
}

// Takes a value for each row, and returns them by step.
pub fn Sequence.arrange<T: Owned>(self, take by_row: List<T>) -> List<T> {
  var left = List<T?>(), by_step = List<T>()
  for value in take by_row { left.push(value) }
  for row in @row_of {
    by_step.push(left[row].take() else panic("a row has just one step"))
  }

  by_step
}

// Returns the rows by step, with their waits by step too.
pub fn Sequence.steps(self, rows: [Access]) -> List<Access> {
  @row_of.map(row => Access { ..rows[row], after: rows[row].after.map(other => @step_of[other]) })
}
