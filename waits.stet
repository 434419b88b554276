// The waits that a program gives by its stages' names, besides those that come from fields.
import ./fields { Access, Problem, Stage }

pub data Wait { stage: Text, waits_for: Text }

// Puts each wait in its stage's step. Fails with the first name that isn't a stage's.
pub fn add_all(edit steps: [Access], stages: [Stage], waits: [Wait]) fails Problem {
  var step_of = Map<Text, Size>()
  for position, stage in stages { step_of[stage.name] = position + 1 }

  for wait in waits {
    step = step_of.get(wait.stage) else fail :unknown_stage(wait.stage)
    awaited = step_of.get(wait.waits_for) else fail :unknown_stage(wait.waits_for)
    if awaited >= step { fail :waits_for_later(wait.stage, wait.waits_for) }
    steps[step].after.push_unique(awaited)
  }
}
