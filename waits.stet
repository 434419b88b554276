// The waits that a program gives by its stages' names, besides those that come from fields.
import ./fields { Access, Problem, Stage }

pub data Wait { stage: Text, waits_for: Text }

// Puts each wait in its stage's row. Fails with the first name that isn't a stage's.
pub fn add_all(edit rows: [Access], stages: [Stage], waits: [Wait]) fails Problem {
  var row_of = Map<Text, Size>()
  for position, stage in stages { row_of[stage.name] = position + 1 }

  for wait in waits {
    row = row_of.get(wait.stage) else fail :unknown_stage(wait.stage)
    awaited = row_of.get(wait.waits_for) else fail :unknown_stage(wait.waits_for)
    rows[row].after.push_unique(awaited)
  }
}
