// Why a graph's rows can be put in sequence just if its stages can, and why its waits never
// make it unsafe to share bytes.

part of stagering

spec fn wait_alike(rows: [Access], stages: [fields.Stage], given: [Wait]) -> Bool {
  rows.size == row_count(stages.size) and every a in 0..stages.size, b in 0..stages.size {
    awaits(rows, stage_row(a), stage_row(b)) == must_follow(stages, given, a, b)
  }
}

proof fn rows_wait_as_stages_do(
  rows: [Access],
  declared: [Declared],
  stages: [fields.Stage],
  given: [Wait],
) {
  require fields.are_rows_of(rows, declared, stages), waits.are_in(rows, stages, given)
  claim wait_alike(rows, stages, given)
}

// The feed ranks before every stage, and the drain after.
proof fn stages_rank_the_rows(
  rows: [Access],
  stages: [fields.Stage],
  given: [Wait],
  ranks: [Size],
) {
  require wait_alike(rows, stages, given), waits.are_in(rows, stages, given)
  claim if waits.are_ranked(stages, given, ranks) {
    sequence.are_ranked(rows, [-1] + ranks.map(rank => Int(rank)) + [Int.max_value()])
  }
}

// Whether these are the rows of a graph with none of its waits, and its steps with all of them.
spec fn only_add_waits(plain_rows: [Access], sequence: Sequence, steps: [Access]) -> Bool {
  plain_rows.size == steps.size
    and sequence.step_of.size == steps.size
    and every row, step in sequence.step_of {
      steps[step].reads == plain_rows[row].reads
        and steps[step].writes == plain_rows[row].writes
        and every other in 0..row {
          if has_to_wait(plain_rows, row, other) {
            has_to_wait(steps, step, sequence.step_of[other])
          }
        }
    }
}

proof fn waits_keep_chains(
  plain_rows: [Access],
  sequence: Sequence,
  steps: [Access],
  first: Size,
  last: Size,
) {
  require only_add_waits(plain_rows, sequence, steps)
  claim if leads(plain_rows, first, last) {
    leads(steps, sequence.step_of[first], sequence.step_of[last])
  }

  decreases last

  prove every earlier in 0..last {
    if leads(plain_rows, first, earlier) {
      leads(steps, sequence.step_of[first], sequence.step_of[earlier])
    }
  } by {
    waits_keep_chains(plain_rows, sequence, steps, first, earlier)
  }
}

// Temporaries that may share bytes without a graph's waits may share them with its waits too.
proof fn waits_keep_sharing_safe(
  plain: Layout,
  declared: [Declared],
  plain_rows: [Access],
  sequence: Sequence,
  steps: [Access],
) {
  require only_add_waits(plain_rows, sequence, steps), plain.shares_safely(declared, plain_rows)
  claim plain.shares_safely(declared, steps)

  prove every i in 0..steps.size, j in 0..steps.size {
    if leads(plain_rows, sequence.row_of[i], sequence.row_of[j]) { leads(steps, i, j) }
  } by {
    waits_keep_chains(plain_rows, sequence, steps, sequence.row_of[i], sequence.row_of[j])
  }

  prove every a in 0..declared.size, b in 0..declared.size {
    if ends_before(plain_rows, a, b) { ends_before(steps, a, b) }
  }
}
