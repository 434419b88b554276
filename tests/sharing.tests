// Which temporaries share bytes.
import stagering { Field, Graph }
import ./helpers/sketches { Example, Pick, Sketch, WaitSketches, Width, no_waits }

// Each stage reads the temporary that the one before it wrote, and writes the next.
fn chain(widths: [Int]) -> (Graph<Int>, List<Field>) {
  var graph = Graph<Int>.new(), links = List<Field>()
  for number, width in widths {
    link = graph.temporary("link {number}", width)
    graph.stage("stage {number}", 0, reads: links.last_items(1), writes: [link])
    links.push(link)
  }

  (graph, links)
}

test "a chain of any length needs the bytes of two temporaries" {
  (graph, links) = chain(List.filled(50, 8))
  plan = graph.plan()
  expect plan.slot_size() == 16
  expect plan.share_bytes(links[0], links[2]) and not plan.share_bytes(links[0], links[1])
}

test "shared bytes are as wide as the widest field in them" {
  expect chain([2, 1, 9, 1, 4]).0.plan().slot_size() == 10
}

test "each temporary takes the free bytes that fit it best" {
  var graph = Graph<Int>.new()
  baton = graph.input("baton", 1)
  before = [graph.temporary("a", 100), graph.temporary("b", 4), graph.temporary("c", 30)]
  after = [graph.temporary("d", 3), graph.temporary("e", 90)]
  graph.stage("first", 0, writes: before.list() + [baton])
  graph.stage("second", 0, reads: [baton], writes: after)
  plan = graph.plan()
  expect plan.share_bytes(before[0], after[1]) and plan.share_bytes(before[1], after[0])
  expect plan.slot_size() == 135
}

test "two narrow temporaries don't split a wide one's bytes" {
  var graph = Graph<Int>.new()
  (n, x) = (graph.input("n", 8), graph.output("x", 8))
  (w, p, q) = (graph.temporary("w", 16), graph.temporary("p", 8), graph.temporary("q", 4))
  graph.stage("first", 0, reads: [n], writes: [w, x])
  graph.stage("second", 0, reads: [x], writes: [p, q])
  plan = graph.plan()
  expect plan.share_bytes(p, w) and not plan.share_bytes(q, w) and plan.slot_size() == 36
}

test "stages that run side by side don't share their scratch space" {
  var graph = Graph<Int>.new()
  graph.stage("left", 0, writes: [graph.temporary("left", 8)])
  graph.stage("right", 0, writes: [graph.temporary("right", 8)])
  plan = graph.plan()
  expect plan.are_side_by_side(0, 1) and plan.slot_size() == 16
}

// Whether every stage that uses `a` leads to every stage that uses `b`.
fn is_over_before(example: Example, a: Size, b: Size) -> Bool {
  for user, use in example.stages {
    for other, other_use in example.stages {
      if use.has(a) and other_use.has(b) and not example.leads(user, other) { return false }
    }
  }

  true
}

test "only temporaries that are never in use together share bytes" (
  drawn: Sketch,
  waits: WaitSketches,
) {
  // Few of the sketches that are drawn have enough temporaries to share anything.
  var sketch = copy drawn
  if each(false, true) {
    for edit field in sketch.fields { field.kind = :temporary }
  }

  example = sketch.example().with_waits(each(no_waits, waits))
  plan = example.graph.plan()
  for a, field in example.fields {
    for b, other in example.fields[..a] {
      if not plan.share_bytes(field, other) { continue }
      expect example.kinds[a] == :temporary and example.kinds[b] == :temporary
      expect is_over_before(example, a, b) or is_over_before(example, b, a)
    }
  }

  expect plan.slot_size() - sketch.padding.count <= example.fields.sum(field => field.width)
}

// A stage with a temporary of its own and an output, which may read an earlier stage's output. With
// so few links, a wait often changes which bytes are free.
data Link { width: Width, source: Pick? }
type Links = List<Link> where 3 <= it.size <= 8

fn linked(links: [Link]) -> Graph<Int> {
  var graph = Graph<Int>.new(), outputs = List<Field>()
  for position, link in links {
    var reads = List<Field>()
    if link.source is some(pick) and position > 0 { reads.push(outputs[pick % position]) }
    outputs.push(graph.output("output {position}", 1))
    scratch = graph.temporary("scratch {position}", link.width)
    graph.stage("stage {position}", 0, reads, writes: [outputs[position], scratch])
  }

  graph
}

test "no waits make a slot larger than it is with none" (links: Links, waits: WaitSketches) {
  var graph = linked(links)
  limit = graph.plan().slot_size()
  for wait in waits {
    var longer = graph
    longer.add_wait("stage {wait.stage % links.size}", "stage {wait.waits_for % links.size}")
    plan = longer.plan() catch :circular_wait(_, _) { continue }
    expect plan.slot_size() <= limit
    graph = longer
  }
}
