// What waits that are given by name do to a plan.
import stagering { Field, Graph, Plan }

// Each stage only reads the message.
fn add_readers(edit graph: Graph<Int>, names: [Str] = ["journal", "replicate", "reply"]) {
  message = graph.input("message", 8)
  for name in names { graph.stage(name, 0, reads: [message]) }
}

fn side_by_side(plan: Plan<Int>, stage_count: Size) -> List<(Int, Int)> {
  var pairs = List<(Int, Int)>()
  for a in 0..stage_count {
    for b in a..stage_count {
      expect plan.are_side_by_side(a, b) == plan.are_side_by_side(b, a)
      if plan.are_side_by_side(a, b) { pairs.push((a, b)) }
    }
  }

  pairs
}

test "waits take no room, and may be given before their stages, after them or twice" {
  (is_early, is_late) = each((false, true), (true, false), (true, true))
  var graph = Graph<Int>.new()
  for name in ["journal", "replicate"] {
    if is_early { graph.add_wait("reply", waits_for: name) }
  }

  add_readers(edit graph)
  for name in ["journal", "replicate"] {
    if is_late { graph.add_wait("reply", waits_for: name) }
  }

  plan = graph.plan()
  expect side_by_side(plan, 3) == [(0, 1)] and plan.slot_size() == 8
}

test "stages that wait for the same one are side by side" {
  var graph = Graph<Int>.new()
  add_readers(edit graph)
  for name in ["replicate", "reply"] { graph.add_wait(name, waits_for: "journal") }
  expect side_by_side(graph.plan(), 3) == [(1, 2)]
}

// "a" passes t to "b", and "c" passes u to "d". Returns the graph, t and u.
pub fn two_chains() -> (Graph<Int>, Field, Field) {
  var graph = Graph<Int>.new()
  (n, t, u) = (graph.input("n", 8), graph.temporary("t", 8), graph.temporary("u", 8))
  graph.stage("a", 0, reads: [n], writes: [t])
  graph.stage("b", 1, reads: [t], writes: [graph.output("x", 8)])
  graph.stage("c", 2, reads: [n], writes: [u])
  graph.stage("d", 3, reads: [u], writes: [graph.output("y", 8)])
  (graph, t, u)
}

test "a wait that the fields already bring about changes nothing" {
  var (graph, t, u) = two_chains()
  if each(false, true) { graph.add_wait("b", waits_for: "a") }
  plan = graph.plan()
  expect side_by_side(plan, 4) == [(0, 2), (0, 3), (1, 2), (1, 3)]
  expect not plan.share_bytes(t, u) and plan.slot_size() == 40
}

test "a wait for a temporary's last user frees its bytes" {
  var (graph, t, u) = two_chains()
  graph.add_wait("c", waits_for: "b")
  plan = graph.plan()
  expect side_by_side(plan, 4) == []
  expect plan.share_bytes(t, u) and plan.slot_size() == 32
}

test "a wait for just its writer doesn't" {
  var (graph, t, u) = two_chains()
  graph.add_wait("c", waits_for: "a")
  plan = graph.plan()
  expect side_by_side(plan, 4) == [(1, 2), (1, 3)]
  expect not plan.share_bytes(t, u) and plan.slot_size() == 40
}

// "decode" passes x to "encode", and each has a wide temporary. Returns the graph and those two.
pub fn codec(has_wait: Bool) -> (Graph<Int>, Field, Field) {
  var graph = Graph<Int>.new()
  (n, x) = (graph.input("n", 8), graph.output("x", 8))
  (t, u, s) = (graph.temporary("t", 4096), graph.temporary("u", 4096), graph.temporary("s", 4))
  graph.stage("decode", 0, reads: [n], writes: [t, x])
  graph.stage("journal", 1, reads: [n], writes: [s])
  graph.stage("encode", 2, reads: [x], writes: [u])
  if has_wait { graph.add_wait("journal", waits_for: "decode") }
  (graph, t, u)
}

test "a wait doesn't let a narrow temporary take the bytes that two wide ones share" {
  (graph, t, u) = codec(has_wait: each(false, true))
  plan = graph.plan()
  expect plan.slot_size() == 4116 and plan.share_bytes(t, u) and plan.are_side_by_side(1, 2)
}

test "a wait is refused if either name isn't a declared stage's" {
  var graph = Graph<Int>.new()
  add_readers(edit graph)
  for name in ["journal", "replicate"] { graph.add_wait("reply", waits_for: name) }
  stray = each("jornal", "(feed)", "(drain)", "message", "")
  (stage, other) = each(("reply", stray), (stray, "reply"), (stray, stray), (stray, "replay"))
  graph.add_wait(stage, waits_for: other)
  expect graph.plan() fails :unknown_stage(name) and name == stray
}

test "any other problem is reported before a wait's" {
  var graph = Graph<Int>.new()
  graph.add_wait("reply", waits_for: each("jornal", "reply"))
  add_readers(edit graph, ["journal", "reply"])
  if each(true, false) {
    graph.stage_with_lanes("replicate", [])
    expect graph.plan() fails :no_lanes("replicate")
  } else {
    _ = graph.output("receipt", 8)
    expect graph.plan() fails :never_written("receipt")
  }
}

test "a stage may wait for later ones, and keeps its position" {
  var graph = Graph<Int>.new()
  add_readers(edit graph, ["reply", "journal", "replicate"])
  for name in ["journal", "replicate"] { graph.add_wait("reply", waits_for: name) }
  expect side_by_side(graph.plan(), 3) == [(1, 2)]
}

test "a wait for a later stage holds up those that trail the waiting one, and frees bytes too" {
  var (graph, t, u) = two_chains()
  graph.add_wait("a", waits_for: "d")
  plan = graph.plan()
  expect side_by_side(plan, 4) == []
  expect plan.share_bytes(t, u) and plan.slot_size() == 32
}

test "a stage can't wait for itself, nor for one that a field puts after it" {
  var graph = two_chains().0
  other = each("c", "d")
  graph.add_wait("c", waits_for: other)
  expect graph.plan() fails :circular_wait("c", name) and name == other
}

test "a wait can't turn round a reader and a later writer, which would change what's read" {
  var graph = Graph<Int>.new()
  message = graph.input("message", 8)
  graph.stage("journal", 0, reads: [message])
  graph.stage("redact", 0, writes: [message])
  graph.add_wait("journal", waits_for: "redact")
  expect graph.plan() fails :circular_wait("journal", "redact")
}

test "the wait that's refused is on the circle, and doesn't just lead to it" {
  var graph = Graph<Int>.new()
  add_readers(edit graph, ["a", "b", "c", "d"])
  for (stage, other) in [("a", "b"), ("b", "d"), ("d", "c"), ("c", "b")] {
    graph.add_wait(stage, waits_for: other)
  }

  expect graph.plan() fails :circular_wait("b", "d")
  graph.add_wait("a", waits_for: "e")
  expect graph.plan() fails :unknown_stage("e")
}
