// Why a graph's rows can be put in sequence just if its stages can.

part of stagering

spec fn wait_alike(rows: [Access], stages: [fields.Stage], given: [Wait]) -> Bool {
  rows.size == stages.size + 2 and every a in 0..stages.size, b in 0..stages.size {
    awaits(rows, a + 1, b + 1) == must_follow(stages, given, a, b)
  }
}

proof fn rows_wait_as_stages_do(
  rows: [Access],
  declared: [Declared],
  stages: [fields.Stage],
  given: [Wait],
) {
  require fields.are_steps_of(rows, declared, stages), waits.are_in(rows, stages, given)
  claim wait_alike(rows, stages, given)
}

// The feed ranks before every stage, and the drain after.
proof fn stages_rank_the_rows(
  rows: [Access],
  stages: [fields.Stage],
  given: [Wait],
  ranks: [Size],
) {
  require wait_alike(rows, stages, given), waits.are_in(rows, stages, given)
  claim if waits.are_ranked(stages, given, ranks) {
    sequence.are_ranked(rows, [-1] + ranks.map(rank => Int(rank)) + [Int.max_value()])
  }
}
