// What `plan` accepts and refuses.
import stagering { Graph }

test "a stage may read inputs, and what earlier stages wrote" {
  var graph = Graph<Int>.new()
  raw = graph.input("raw", 8)
  half = graph.temporary("half", 4)
  total = graph.output("total", 8)
  expect graph.stage("halve", 0, reads: [raw], writes: [half]) == 0
  expect graph.stage("add", 0, reads: [raw, half, half], writes: [total, raw]) == 1
  expect graph.plan() succeeds
}

test "a graph needs no fields and no stages" { expect Graph<Int>.new().plan() succeeds }

test "a read that comes before the first write is refused" {
  var graph = Graph<Int>.new()
  total = if each(true, false) { graph.output("total", 8) } else { graph.temporary("total", 8) }
  graph.stage("early", 0, reads: [total], writes: each([], [total].list()))
  graph.stage("late", 0, writes: [total])
  expect graph.plan() fails :read_before_write("early", "total")
}

test "a field that nothing writes is refused" {
  var graph = Graph<Int>.new()
  _ = graph.input("raw", 8)
  _ = if each(true, false) { graph.output("total", 8) } else { graph.temporary("total", 8) }
  expect graph.plan() fails :never_written("total")
}

test "two stages can't have one name" {
  var graph = Graph<Int>.new()
  for name in ["parse", "count", "parse"] { graph.stage(name, 0) }
  expect graph.plan() fails :duplicate_stage("parse")
}

test "nor can a stage have the name that a report gives the feed or the drain" {
  var graph = Graph<Int>.new()
  graph.stage(each("(feed)", "(drain)"), 0)
  expect graph.plan() fails :duplicate_stage(_)
}

test "a stage with no lanes is refused" {
  var graph = Graph<Int>.new()
  message = graph.input("message", 64)
  graph.stage_with_lanes("digest", [], reads: [message], writes: [graph.output("digest", 8)])
  expect graph.plan() fails :no_lanes("digest")
}

test "a field that this graph doesn't have is refused" {
  var graph = Graph<Int>.new(), other = Graph<Int>.new()
  _ = graph.input("raw", 8)
  narrower = other.input("narrower", 4)
  extra = other.input("extra", 8)
  stray = each(narrower, extra)
  if each(true, false) {
    graph.stage("parse", 0, reads: [stray])
  } else {
    graph.stage("parse", 0, writes: [stray])
  }

  expect graph.plan() fails :foreign_field("parse")
}

test "of one stage's problems, a repeated name comes first, then no lanes, and then its fields" {
  (name, lanes, expected) = each(
    ("parse", 0, "two stages are named parse"),
    ("check", 0, "stage check has no lanes"),
    ("check", 1, "stage check reads t before anything writes it"),
  )

  var graph = Graph<Int>.new()
  graph.stage("parse", 0, reads: [graph.input("n", 8)])
  graph.stage_with_lanes(name, List.filled(lanes, 0), reads: [graph.temporary("t", 8)])
  expect graph.plan() fails problem and "{problem}" == expected
}

test "a problem names the stage and the field" {
  problems: List<stagering.Problem> = [
    :duplicate_stage("add"),
    :foreign_field("add"),
    :read_before_write("add", "total"),
    :never_written("total"),
    :no_lanes("digest"),
    :unknown_stage("jornal"),
    :circular_wait("journal", "reply"),
  ]

  expect problems.map(problem => "{problem}") == [
    "two stages are named add",
    "stage add lists a field of another graph",
    "stage add reads total before anything writes it",
    "no stage writes total",
    "stage digest has no lanes",
    "a wait names jornal, which isn't a declared stage",
    "stage journal would wait for itself by waiting for reply",
  ]
}
