// A ring whose records stay put while a graph of stages works on them, on several threads.
//
// Declare the fields and the stages in a Graph, and have `plan` check it. Make a Ring from the
// plan, put it behind a locked port, and call `serve` on each thread.

pub module

part ring, worker, results, proofs/plan, proofs/ring

import ./batch
import ./fields
import ./layout { Layout, are_first_writers, ends_before }
import ./numbering { drain_among, just_stages, row_count, stage_position, stage_row }
import ./order { Order, has_to_wait, leads }
import ./report
import ./sequence { Circle, Sequence, awaits, keeps_the_waits, keeps_writes_first }
import ./waits { Wait, must_follow }

pub type Field = fields.Field
pub type Width = fields.Width
pub type Problem = fields.Problem
pub type Reads = batch.Reads
pub type Writes = batch.Writes
pub type Report = report.Report
pub type Timing = report.Timing
pub type Lanes = report.Lanes

// A record's fields and the stages that work on them. S tells the stages apart and holds what each
// lane keeps from one batch to the next, so it's usually a variant with a case for each stage.
pub type Graph<S: Owned> {
  declared: List<fields.Declared>,
  stages: List<fields.Stage>,
  states: List<List<S>>,  // By stage, and then by lane.
  waits: List<Wait>,
}

pub fn Graph.new() -> Graph<S> { Graph { declared: [], stages: [], states: [], waits: [] } }

// Adds a field of `width` bytes that the feed fills in. Stages may change it, and the drain sees
// it.
pub fn Graph.input(edit self, name: Str, width: Width) -> Field {
  fields.add(edit @declared, name, :input, width)
}

// Adds a field that stages write and the drain sees.
pub fn Graph.output(edit self, name: Str, width: Width) -> Field {
  fields.add(edit @declared, name, :output, width)
}

// Adds a field that only stages see. It may share its bytes with other temporaries.
pub fn Graph.temporary(edit self, name: Str, width: Width) -> Field {
  fields.add(edit @declared, name, :temporary, width)
}

// Adds a stage of one lane after those so far, and returns its position among them. A field that it
// changes in place goes in both lists.
pub fn Graph.stage(
  edit self,
  name: Str,
  take state: S,
  reads: [Field] = [],
  writes: [Field] = [],
) -> ignorable Size {
  @stage_with_lanes(name, [state], reads, writes)
}

// Adds a stage that can work on several batches at once, with a lane for each of these starting
// states. Of n lanes, batch b goes to lane b modulo n. So a stage that must see every record, such
// as a running total, needs a single lane.
pub fn Graph.stage_with_lanes(
  edit self,
  name: Str,
  take states: List<S>,
  reads: [Field] = [],
  writes: [Field] = [],
) -> ignorable Size {
  position = @stages.size
  @stages.push(fields.Stage { name, lanes: states.size, reads, writes })
  @states.push(states)
  position
}

// Has one stage start each batch only once another has finished it, as if a field linked them. It
// goes by their names, so they needn't have been declared yet, and may be declared in either order.
pub fn Graph.add_wait(edit self, stage: Str, waits_for: Str) {
  @waits.push(Wait { stage, waits_for })
}

// A graph that has been checked. `rows` and `steps` both give the fields that are used.
pub type Plan<S: Owned> {
  graph: Graph<S>,
  rows: ProofOnly<List<fields.Access>>,
  sequence: Sequence,
  steps: List<fields.Access>,
  order: Order,
  layout: Layout,
  first_writers: List<Size>,  // By field.
}
  claim fields.is_sound(@graph.declared, @graph.stages)
  claim fields.are_rows_of(@rows, @graph.declared, @graph.stages)
  claim @sequence.arranges(@rows, @steps)
  claim every end in [numbering.feed, drain_among(@steps.size)] { @sequence.step_of[end] == end }
  // A stage waits for just those that a field or the program has told it to.
  claim every a in 0..@graph.stages.size, b in 0..@graph.stages.size {
    has_to_wait(@steps, @step_at(a), @step_at(b)) == must_follow(@graph.stages, @graph.waits, a, b)
  }
  claim @order.is_of(@steps)
  claim @layout.shares_safely(@graph.declared, @steps) and @layout.has_room_for(@graph.declared)
  claim @first_writers.size == @graph.declared.size and are_first_writers(@first_writers, @steps)

// Checks who owns each field, and works out which stages wait for which, and which temporaries
// share bytes.
pub fn Graph.plan(take self) -> Plan<S> fails Problem {
  claim succeeds
    == (fields.is_sound(@declared, @stages)
      and waits.are_known(@stages, @waits)
      and waits.has_no_circle(@stages, @waits))
  claim if succeeds {
    result.graph.declared == @declared
      and result.graph.stages == @stages
      and result.graph.waits == @waits
  }

  fields.check(@declared, @stages)
  plain_rows = fields.rows(@declared, @stages)
  var rows = copy plain_rows
  waits.add_all(edit rows, @stages, @waits)
  proof rows_wait_as_stages_do(rows, @declared, @stages, @waits)
  sequence = Sequence.new(rows) catch Circle { row, waits_for } {
    prove every ranks: List<Size> { not waits.are_ranked(@stages, @waits, ranks) } by {
      stages_rank_the_rows(rows, @stages, @waits, ranks)
    }

    fail :circular_wait(@stages[stage_position(row)].name, @stages[stage_position(waits_for)].name)
  }

  steps = sequence.steps(rows)
  proof fields.sound_rows_write_first(rows, @declared, @stages)
  proof keeps_writes_first(sequence, rows, steps)
  proof keeps_the_waits(sequence, rows, steps)
  prove waits.are_ranked(@stages, @waits, just_stages(sequence.step_of))
  order = Order.new(steps)
  first_writers = layout.first_writers(@declared.size, steps)
  smallest = @smallest_layout(plain_rows, proof_only(sequence), steps, order)
  Plan {
    graph: self,
    rows: proof_only(rows),
    sequence,
    steps,
    order,
    layout: smallest,
    first_writers,
  }
}

// Lays the fields out with the program's waits and without them, and returns the smaller layout, or
// the first in a tie. `plain_rows` has none of those waits.
//
// A wait usually saves bytes, but it can free a column for a field that makes poor use of it. Waits
// only add to the order, so the layout that has none is safe with them too.
fn Graph.smallest_layout(
  self,
  plain_rows: [Access],
  sequence: ProofOnly<Sequence>,
  steps: [Access],
  order: Order,
) -> Layout {
  proved require only_add_waits(plain_rows, sequence, steps), order.is_of(steps)
  proved require fields.writes_come_first(plain_rows), fields.writes_come_first(steps)
  claim result.shares_safely(@declared, steps) and result.has_room_for(@declared)

  with_waits = Layout.new(@declared, steps, order)
  if @waits.is_empty() { return with_waits }

  without = Layout.new(@declared, plain_rows, Order.new(plain_rows))
  proof waits_keep_sharing_safe(without, @declared, plain_rows, sequence, steps)
  if without.slot_size() < with_waits.slot_size() { without } else { with_waits }
}

// Whether the stages at two positions may work on the same records at the same time.
pub fn Plan.are_side_by_side(self, a: Size, b: Size) -> Bool {
  require a < @graph.stages.size, b < @graph.stages.size
  claim result
    == not (a == b
      or leads(@steps, @step_at(a), @step_at(b))
      or leads(@steps, @step_at(b), @step_at(a)))

  // Neither uses a field that the other writes.
  claim if result {
    every (writer, other) in [(a, b), (b, a)], field in @graph.stages[writer].writes {
      not fields.lists(@graph.stages[other].reads, field.number)
        and not fields.lists(@graph.stages[other].writes, field.number)
    }
  }

  a != b and not @order.is_before(min(@step_at(a), @step_at(b)), max(@step_at(a), @step_at(b)))
}

fn Plan.step_at(self, position: Size) -> Size { @sequence.step_of[stage_row(position)] }

// Whether two fields are kept in the same bytes.
pub fn Plan.share_bytes(self, a: Field, b: Field) -> Bool {
  claim every field in [a, b] {
    field.number < @graph.declared.size and @graph.declared[field.number].width == field.width
  }

  claim if result and a.number != b.number {
    @graph.declared[a.number].kind == :temporary
      and @graph.declared[b.number].kind == :temporary
      and (ends_before(@steps, a.number, b.number) or ends_before(@steps, b.number, a.number))
  }

  if not (fields.is_declared(@graph.declared, a) and fields.is_declared(@graph.declared, b)) {
    fields.refuse_foreign()
  }

  @layout.column_of[a.number] == @layout.column_of[b.number]
}

// How many bytes of the ring a record takes. That's never more than it would be without waits.
pub fn Plan.slot_size(self) -> Size { @layout.slot_size() }

fn Plan.needs(self, step: Size) -> Needs {
  var needs = Needs { sole: @steps[step].writes.map(field => @layout.column_of[field]) }
  for field in @steps[step].reads {
    edit columns = if @order.is_read_beside(@steps, step, field) {
      needs.shared
    } else {
      needs.sole
    }

    columns.push(@layout.column_of[field])
  }

  needs
}

// Makes a ring for one run. `source` is the feed's state, and `sink` is the drain's.
pub fn Plan.ring<S: Owned, Source: Owned, Sink: Owned>(
  take self,
  take source: Source,
  take sink: Sink,
  options: Options = Options {},
) -> Ring<S, Source, Sink> uses tasks {
  claim result.route.steps == old @steps and result.route.layout == old @layout
  claim result.route.declared == old @graph.declared and result.schedule.pages == options.batches
  claim result.route.sequence == old @sequence and result.route.first_writers == old @first_writers
  claim every position, states in old @graph.states {
    result.schedule.lane_count((old self).step_at(position)) == states.size
  }

  // A name in a report stands for just one row.
  claim every row, name in result.names {
    every earlier in 0..row { result.names[earlier] != name }
  }

  var names: List<Text> = [fields.feed_name]
  for stage in @graph.stages { names.push(stage.name) }
  names.push(fields.drain_name)

  needs = List.filled_by(@steps.size, step => @needs(step))
  kits = @sequence.arrange(new_kits(source, take @graph.states, sink))
  route = Route {
    declared: take @graph.declared,
    sequence: take @sequence,
    steps: take @steps,
    layout: take @layout,
    first_writers: take @first_writers,
  }

  new_ring(route, needs, names, kits, options)
}

// Works on a ring until its feed has run dry and every record is drained. Call it on as many
// threads as you like, with the same functions.
//
// - `feed` fills in the inputs of up to `size` records, and returns how many. 0 ends the input.
// - `work` does one stage's work on a batch. It's given the state of the batch's lane.
// - `drain` reads the inputs and outputs of a batch that every stage has finished.
//
// The feed, each lane and the drain get their batches in order and one at a time, on any thread.
//
// During a stall, and while its backlog clears, a free thread goes on calling the feed. But once
// the ring has been full, the feed may be held back until the backlog has cleared.
//
// If any of them fails, the earlier batches are still drained, and the later ones aren't. Then just
// one thread fails, with the first stage's failure in the first batch that has one. A stage that
// waits for a later one counts as coming after it. A ring runs only once, so a later call just
// returns.
pub fn serve<S: Owned, Source: Owned, Sink: Owned, E>(
  ring: port Ring<S, Source, Sink>,
  feed: fn(edit Source, edit Writes) -> Size fails E,
  work: fn(edit S, Reads, edit Writes) fails E,
  drain: fn(edit Sink, Reads) fails E,
) fails E | Canceled uses tasks, Clock.monotonic {
  do_jobs(ring, (edit state, reads, edit writes) => {
    match edit state {
      :source(it) => return feed(edit it, edit writes)
      :stage(it) => work(edit it, reads, edit writes)
      :sink(it) => drain(edit it, reads)
    }

    reads.size
  })
}
