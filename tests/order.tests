// Which stages may run side by side.
import stagering { Graph }
import ./helpers/sketches { Example, Sketch, WaitSketch, WaitSketches }

test "the two sides of a diamond run side by side" {
  var graph = Graph<Int>.new()
  raw = graph.input("raw", 8)
  parsed = graph.temporary("parsed", 8)
  left = graph.temporary("left", 8)
  right = graph.temporary("right", 8)
  top = graph.stage("parse", 0, reads: [raw], writes: [parsed])
  one = graph.stage("left", 0, reads: [parsed], writes: [left])
  other = graph.stage("right", 0, reads: [parsed], writes: [right])
  bottom = graph.stage("join", 0, reads: [left, right])
  plan = graph.plan()
  expect plan.are_side_by_side(one, other) and plan.are_side_by_side(other, one)
  expect not plan.are_side_by_side(top, one) and not plan.are_side_by_side(bottom, other)
  expect not plan.are_side_by_side(top, bottom) and not plan.are_side_by_side(top, top)
}

test "two stages can use a field at once only if neither writes it" {
  (first_writes, second_writes) = (each(false, true), each(false, true))
  var graph = Graph<Int>.new()
  raw = [graph.input("raw", 8)].list()
  graph.stage("first", 0, reads: raw, writes: raw.filter(_ => first_writes))
  graph.stage("second", 0, reads: raw, writes: raw.filter(_ => second_writes))
  expect graph.plan().are_side_by_side(0, 1) == not (first_writes or second_writes)
}

test "stages run side by side unless a chain of fields links them" (sketch: Sketch) {
  expect_model_order(sketch.example())
}

test "or a chain of fields and waits" (sketch: Sketch, waits: WaitSketches) {
  expect_model_order(sketch.example().with_waits(waits))
}

fn expect_model_order(example: Example) {
  plan = example.graph.plan()
  for later in 0..example.stages.size {
    for earlier in 0..later {
      expect plan.are_side_by_side(earlier, later)
        == not (example.leads(earlier, later) or example.leads(later, earlier))
    }
  }
}

test "a wait is refused just if it closes a circle" (
  sketch: Sketch,
  waits: WaitSketches,
  last: WaitSketch,
) {
  var example = sketch.example().with_waits(waits)
  (stage, other) = example.pick(last) else return
  example.graph.add_wait("stage {stage}", waits_for: "stage {other}")
  if stage == other or example.leads(stage, other) {
    expect example.graph.plan() fails :circular_wait(_, _)
  } else {
    expect example.graph.plan() succeeds
  }
}
