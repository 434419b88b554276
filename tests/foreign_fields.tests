// Fields of another graph, which are used by mistake.
import sim
import stagering { Field, Graph, Options, Reads, Ring, Width, Writes }
import tasks

// A graph of inputs, all of which its only stage changes in place.
data Inputs { graph: Graph<Int>, fields: List<Field> }

fn inputs(widths: [Int]) -> Inputs {
  var graph = Graph<Int>.new(), fields = List<Field>()
  for position, width in widths { fields.push(graph.input("field {position}", Width(width))) }
  graph.stage("change", 0, reads: fields, writes: fields)
  Inputs { graph, fields }
}

locked port Steps = Ring<Int>

// Passes one record through a graph, and fails if that panics.
fn run(ours: Inputs, work: concurrent fn(edit Writes), drain: concurrent fn(Reads)) {
  plan = ours.graph.plan()
  tasks.isolated(() => with Steps = plan.ring((), (), Options { batch_size: 1 }) {
    stagering.serve(
      Steps,
      feed: (edit _, edit writes) => 1 - writes.first,
      work: (edit _, _, edit writes) => work(edit writes),
      drain: (edit _, reads) => drain(reads),
    )
  })
}

type Way =
  | store
  | written_number
  | written_bytes
  | written_column
  | first_of_two
  | second_of_two
  | read_number
  | read_bytes
  | read_column
  | first_to_share
  | second_to_share

// A call that takes two fields is given our graph's first as the other.
fn reach(ours: Inputs, field: Field, way: Way) {
  (other, plan) = (ours.fields[0], ours.graph.plan())
  run(
    ours,
    (edit writes) => match way {
      :store => writes.set_number(field, 0, 9)
      :written_number => { _ = writes.number(field, 0) }
      :written_bytes => writes.bytes(field, 0).fill(9)
      :written_column => writes.column(field).fill(9)
      :first_of_two => writes.edit_two(field, other, (edit _, edit _) => {})
      :second_of_two => writes.edit_two(other, field, (edit _, edit _) => {})
      :first_to_share => { _ = plan.share_bytes(field, other) }
      :second_to_share => { _ = plan.share_bytes(other, field) }
      :read_number | :read_bytes | :read_column => {}
    },
    reads => match way {
      :read_number => { _ = reads.number(field, 0) }
      :read_bytes => { _ = reads.bytes(field, 0) }
      :read_column => { _ = reads.column(field) }
      else => {}
    },
  )
}

test "a field of 4 bytes can't be reached through another graph's of 1" {
  way = each(Way.all)
  sim.allow_panics(1)
  expect reach(inputs([4]), inputs([1]).fields[0], way) fails tasks.StopReport { .. }
}

test "nor can a 40th field of 8 bytes through one of 2" {
  (ours, theirs) = (inputs([8; 40]), inputs(List.filled(39, 8) + [2]))
  sim.allow_panics(1)
  expect reach(ours, theirs.fields[39], each(Way.all)) fails tasks.StopReport { .. }
}

test "another graph's field of the same width stands for ours" {
  (ours, theirs) = (inputs([8; 40]), inputs(List.filled(39, 8) + [2]))
  run(
    ours,
    (edit writes) => writes.set_number(theirs.fields[0], 0, 9),
    reads => { expect reads.number(ours.fields[0], 0) == 9 },
  )
}

// These are on both sides of the 31st field, past which fields are reached another way.
type Position = Size where 29 <= it <= 33
type Narrow = Int where 1 <= it <= 10

test "a field can be reached just if our graph has one of its width in its position" (
  position: Position,
  our_width: Narrow?,
  their_width: Narrow,
) {
  before = List.filled(position, their_width)
  ours = inputs(if our_width is some(width) { before + [width] } else { before })
  field = inputs(before + [their_width]).fields[position]
  sim.allow_panics(Way.all.size)
  for way in Way.all {
    is_number = way is :store | :written_number | :read_number
    if our_width == their_width and (their_width <= 8 or not is_number) {
      expect reach(ours, field, way) succeeds
    } else {
      expect reach(ours, field, way) fails tasks.StopReport { .. }
    }
  }
}
