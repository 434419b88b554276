// A ring whose records stay put while a graph of stages works on them, on several threads.
//
// Declare the fields and the stages in a Graph, and have `plan` check it.

pub module

import ./fields
import ./layout { Layout }
import ./order { Order }

pub type Field = fields.Field
pub type Width = fields.Width
pub type Problem = fields.Problem

// A record's fields and the stages that work on them. S tells the stages apart and holds what each
// keeps from one batch to the next, so it's usually a variant with a case for each stage.
pub type Graph<S: Owned> {
  declared: List<fields.Declared>,
  stages: List<fields.Stage>,
  states: List<S>,
}

pub fn Graph.new() -> Graph<S> { Graph { declared: [], stages: [], states: [] } }

// Adds a field of `width` bytes that the feed fills in. Stages may change it, and the drain sees
// it.
pub fn Graph.input(edit self, name: Str, width: Width) -> Field {
  fields.add(edit @declared, name, :input, width)
}

// Adds a field that stages write and the drain sees.
pub fn Graph.output(edit self, name: Str, width: Width) -> Field {
  fields.add(edit @declared, name, :output, width)
}

// Adds a field that only stages see. It may share its bytes with other temporaries.
pub fn Graph.temporary(edit self, name: Str, width: Width) -> Field {
  fields.add(edit @declared, name, :temporary, width)
}

// Adds a stage after those so far, and returns its position among them. A field that it changes in
// place goes in both lists.
pub fn Graph.stage(
  edit self,
  name: Str,
  take state: S,
  reads: [Field] = [],
  writes: [Field] = [],
) -> ignorable Size {
  position = @stages.size
  @stages.push(fields.Stage { name, reads, writes })
  @states.push(state)
  position
}

// A graph that has been checked.
pub type Plan<S: Owned> { graph: Graph<S>, order: Order, layout: Layout }

// Checks who owns each field, and works out which stages wait for which, and which temporaries
// share bytes.
pub fn Graph.plan(take self) -> Plan<S> fails Problem {
  fields.check(@declared, @stages)
  steps = fields.steps(@declared, @stages)
  order = Order.new(steps)
  layout = Layout.new(@declared, steps, order)
  Plan { graph: self, order, layout }
}

// Whether the stages at two positions may work on the same records at the same time.
pub fn Plan.are_side_by_side(self, a: Size, b: Size) -> Bool {
  require a < @graph.stages.size, b < @graph.stages.size

  a != b and not @order.is_before(min(a, b) + 1, max(a, b) + 1)
}

// Whether two fields are kept in the same bytes.
pub fn Plan.share_bytes(self, a: Field, b: Field) -> Bool {
  @layout.column_of[a.number] == @layout.column_of[b.number]
}

// How many bytes of the ring a record takes.
pub fn Plan.slot_size(self) -> Size { @layout.widths.sum() }
