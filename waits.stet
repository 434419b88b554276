// The waits that a program gives by its stages' names, besides those that come from fields.
import ./fields { Access, Problem, Stage, lists }
import ./numbering { row_count, stage_position, stage_row }

pub data Wait { stage: Text, waits_for: Text }

spec fn has_stage(stages: [Stage], name: Text) -> Bool {
  any stage in stages { stage.name == name }
}

pub spec fn are_known(stages: [Stage], waits: [Wait]) -> Bool {
  every wait in waits {
    has_stage(stages, wait.stage) and has_stage(stages, wait.waits_for)
  }
}

// Whether the stage at position `a` was told to wait for the one at `b`.
pub spec fn is_told(stages: [Stage], waits: [Wait], a: Int, b: Int) -> Bool {
  0 <= a < stages.size and 0 <= b < stages.size and any wait in waits {
    wait.stage == stages[a].name and wait.waits_for == stages[b].name
  }
}

spec fn writes_for(writer: Stage, user: Stage) -> Bool {
  any number: Size {
    lists(writer.writes, number) and (lists(user.reads, number) or lists(user.writes, number))
  }
}

// Whether it was told to, or a field makes it.
pub spec fn must_follow(stages: [Stage], waits: [Wait], a: Int, b: Int) -> Bool {
  is_told(stages, waits, a, b)
    or (0 <= b < a < stages.size
      and (writes_for(stages[a], stages[b]) or writes_for(stages[b], stages[a])))
}

// Whether each stage ranks after all that it must follow.
pub spec fn are_ranked(stages: [Stage], waits: [Wait], ranks: [Size]) -> Bool {
  ranks.size == stages.size and every a in 0..stages.size, b in 0..stages.size {
    if must_follow(stages, waits, a, b) { ranks[b] < ranks[a] }
  }
}

pub spec fn has_no_circle(stages: [Stage], waits: [Wait]) -> Bool {
  any ranks: List<Size> { are_ranked(stages, waits, ranks) }
}

// Whether the rows have just these waits.
pub spec fn are_in(rows: [Access], stages: [Stage], waits: [Wait]) -> Bool {
  every row in 0..rows.size, other: Size {
    rows[row].after.has(other) == is_told(stages, waits, stage_position(row), stage_position(other))
  }
}

spec fn have_same_fields(rows: [Access], former: [Access]) -> Bool {
  rows.size == former.size and every row, access in rows {
    access.reads == former[row].reads and access.writes == former[row].writes
  }
}

// Puts each wait in its stage's row. Fails with the first name that isn't a stage's.
pub fn add_all(edit rows: [Access], stages: [Stage], waits: [Wait]) fails Problem {
  proved require rows.size == row_count(stages.size), every row in rows { row.after.is_empty() }
  proved require every a in 0..stages.size, b in 0..a { stages[a].name != stages[b].name }
  claim succeeds == are_known(stages, waits)
  claim have_same_fields(rows, old rows) and if succeeds { are_in(rows, stages, waits) }

  var position_of = Map<Text, Size>()
  for position, stage in stages {
    invariant every earlier in 0..position { position_of.get(stages[earlier].name) == earlier }
    invariant every name: Text {
      if position_of.get(name) is some(earlier) {
        earlier < position and stages[earlier].name == name
      }
    }

    position_of[stage.name] = position
  }

  for at, wait in waits {
    invariant are_known(stages, waits[..at]) and are_in(rows, stages, waits[..at])

    waiting = position_of.get(wait.stage) else fail :unknown_stage(wait.stage)
    awaited = position_of.get(wait.waits_for) else fail :unknown_stage(wait.waits_for)
    rows[stage_row(waiting)].after.push_unique(stage_row(awaited))
  }
}
