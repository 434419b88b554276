// Why a sequence keeps every wait and adds none, and is only refused if there could be none.

part of sequence

pub proof fn keeps_the_waits(sequence: Sequence, rows: [Access], steps: [Access]) {
  require rows.size >= 2, sequence.is_of(rows), sequence.arranges(rows, steps)
  claim sequence.step_of[0] == 0 and sequence.step_of[rows.size - 1] == rows.size - 1
  claim every row in 0..rows.size, other in 0..rows.size {
    has_to_wait(steps, sequence.step_of[row], sequence.step_of[other]) == awaits(rows, row, other)
  }

  // Nothing can come before the feed, or after the drain.
  prove not awaits(rows, sequence.row_of[0], 0)
    and not awaits(rows, rows.size - 1, sequence.row_of[rows.size - 1])
}

pub proof fn keeps_writes_first(sequence: Sequence, rows: [Access], steps: [Access]) {
  require sequence.is_of(rows), sequence.arranges(rows, steps), writes_come_first(rows)
  claim writes_come_first(steps)

  prove every row in 0..rows.size, field in rows[row].reads {
    is_written_before(steps, sequence.step_of[row], field)
  }
}

// If each row that's left waits for another, none of them can have the lowest rank.
proof fn stuck_rows_have_no_ranks(rows: [Access], is_left: [Bool], ranks: [Int], row: Size) {
  require is_left.size == rows.size, row < rows.size, is_left[row]
  require every left in 0..rows.size {
    if is_left[left] { is_blocked(rows, is_left, left) }
  }

  claim not are_ranked(rows, ranks)
  decreases (ranks.get(row) else 0) - (ranks.min() else 0)

  awaited =
    range_list(0, rows.size).first_where(other => is_left[other] and awaits(rows, row, other))
  if are_ranked(rows, ranks) and awaited is some(other) {
    stuck_rows_have_no_ranks(rows, is_left, ranks, other)
  }
}
