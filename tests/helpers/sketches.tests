// Small graphs for generated tests.
import stagering { Field, Graph }
import ./jobs { Job, Lane, new_lanes }

pub type Kind = input | output | temporary
pub type Width = Int where 1 <= it <= 9
pub data FieldSketch { kind: Kind, width: Width }

// The numbers pick fields. With so few, stages often use the same one.
pub type Pick = Size where it < 8
pub type Picks = List<Pick> where it.size <= 3
pub data StageSketch { reads: Picks, writes: Picks }
pub type StageSketches = List<StageSketch> where it.size <= 8

// How many unused fields are declared first, since those past the 31st are reached another way.
pub table Padding | count: Size {
  all_near        | 0
  some_far        | 27
  all_far         | 31
}

pub data Sketch { fields: [FieldSketch; 8], stages: StageSketches, padding: Padding }

// How many lanes each stage has.
pub type LaneCount = Size where 1 <= it <= 5
pub type LaneCounts = [LaneCount; 8]
const single_lanes: LaneCounts = [1; 8]

// The numbers pick stages.
pub data WaitSketch { stage: Pick, waits_for: Pick }
pub type WaitSketches = List<WaitSketch> where it.size <= 6
pub const no_waits: WaitSketches = []

// A graph that can be planned.
pub data Example { kinds: List<Kind>, fields: List<Field>, stages: List<Use>, graph: Graph<Lane> }
pub data Use { reads: List<Size>, writes: List<Size>, lanes: Size, waits_for: List<Size> = [] }

// Leaves out the reads that come too early, and makes an input of a field that nothing writes.
pub fn Sketch.example(self, lanes: LaneCounts = single_lanes) -> Example {
  var graph = Graph<Lane>.new(), kinds = List<Kind>(), fields = List<Field>(), stages = List<Use>()
  for number in 0..@padding.count { _ = graph.input("unused {number}", 1) }
  for number, field in @fields {
    is_written = @stages.any(stage => stage.writes.any(pick => pick == number))
    kind: Kind = if is_written { field.kind } else { :input }
    kinds.push(kind)
    fields.push(match kind {
      :input => graph.input("field {number}", field.width)
      :output => graph.output("field {number}", field.width)
      :temporary => graph.temporary("field {number}", field.width)
    })
  }

  for position, stage in @stages {
    var use = Use { reads: [], writes: [], lanes: lanes[position] }
    for pick in stage.writes { use.writes.push_unique(pick) }
    for pick in stage.reads {
      if kinds[pick] == :input or stages.any(earlier => earlier.writes.has(pick)) {
        use.reads.push_unique(pick)
      }
    }

    reads = use.reads.map(number => fields[number])
    graph.stage_with_lanes(
      "stage {position}",
      new_lanes(position, use.lanes),
      reads,
      use.writes.map(number => fields[number]),
    )
    stages.push(use)
  }

  Example { kinds, fields, stages, graph }
}

pub fn Use.has(self, field: Size) -> Bool { @reads.has(field) or @writes.has(field) }

// Returns the positions that a wait picks, unless there are no stages.
pub fn Example.pick(self, wait: WaitSketch) -> (Size, Size)? {
  if @stages.is_empty() { return none }
  (wait.stage % @stages.size, wait.waits_for % @stages.size)
}

// Leaves out each wait that would close a circle.
pub fn Example.with_waits(self, waits: [WaitSketch]) -> Example {
  var example = self
  for wait in waits {
    (stage, other) = @pick(wait) else continue
    if stage == other or example.leads(stage, other) { continue }
    example.stages[stage].waits_for.push(other)
    example.graph.add_wait("stage {stage}", waits_for: "stage {other}")
  }

  example
}

pub data FullSketch { plain: Sketch, lanes: LaneCounts, waits: WaitSketches }

// The test runs four times: with the lanes and without, and with the waits and without.
pub fn FullSketch.each_example(self) -> Example {
  @plain.example(each(single_lanes, @lanes)).with_waits(each(no_waits, @waits))
}

// Whether a chain of stages leads from `from` to `to`. Each was told to wait for the one before it,
// or else is declared after it, and they have a field in common that one of them writes.
pub fn Example.leads(self, from: Size, to: Size) -> Bool {
  for next in 0..@stages.size {
    (a, b) = (@stages[from], @stages[next])
    is_shared = a.writes.any(field => b.has(field)) or a.reads.any(field => b.writes.has(field))
    is_linked = b.waits_for.has(from) or (next > from and is_shared)
    if is_linked and (next == to or @leads(next, to)) { return true }
  }

  false
}

// The jobs that have to end before this one can start, given room in the ring.
pub fn Example.awaited_by(self, job: Job) -> List<Job> {
  var awaited = List<Job>()
  lanes = if job.step is :stage(position) { @stages[position].lanes } else { 1 }
  if job.batch >= lanes { awaited.push(Job { ..job, batch: job.batch - lanes }) }
  if job.step == :feed { return awaited }

  awaited.push(Job { ..job, step: :feed })
  for other in 0..@stages.size {
    if job.step is not :stage(position) or @leads(other, position) {
      awaited.push(Job { ..job, step: :stage(other) })
    }
  }

  awaited
}

// The stages' positions in a plain loop, which runs the first that has nothing left to wait for.
pub fn Example.loop_order(self) -> List<Size> {
  var left = List.filled_by(@stages.size, position => Size(position)), order = List<Size>()
  while left.find_where(stage => not left.any(other => @leads(other, stage))) is some(at) {
    order.push(left.remove(at))
  }

  order
}
