// A ring whose records stay put while a graph of stages works on them, on several threads.
//
// Declare the fields and the stages in a Graph, and have `plan` check it. Then `run` the plan.

pub module

import ./batch
import ./fields
import ./layout { Layout }
import ./order { Order }
import ./report
import ./ring

pub type Field = fields.Field
pub type Width = fields.Width
pub type Problem = fields.Problem
pub type Reads = batch.Reads
pub type Writes = batch.Writes
pub type Options = ring.Options
pub type Canceled = ring.Canceled
pub type Report = report.Report
pub type Timing = report.Timing

// A record's fields and the stages that work on them. S tells the stages apart and holds what each
// keeps from one batch to the next, so it's usually a variant with a case for each stage.
pub type Graph<S: Owned> {
  declared: List<fields.Declared>,
  stages: List<fields.Stage>,
  states: List<S>,
}

pub fn Graph.new() -> Graph<S> { Graph { declared: [], stages: [], states: [] } }

// Adds a field of `width` bytes that the feed fills in. Stages may change it, and the drain sees
// it.
pub fn Graph.input(edit self, name: Str, width: Width) -> Field {
  fields.add(edit @declared, name, :input, width)
}

// Adds a field that stages write and the drain sees.
pub fn Graph.output(edit self, name: Str, width: Width) -> Field {
  fields.add(edit @declared, name, :output, width)
}

// Adds a field that only stages see. It may share its bytes with other temporaries.
pub fn Graph.temporary(edit self, name: Str, width: Width) -> Field {
  fields.add(edit @declared, name, :temporary, width)
}

// Adds a stage after those so far, and returns its position among them. A field that it changes in
// place goes in both lists.
pub fn Graph.stage(
  edit self,
  name: Str,
  take state: S,
  reads: [Field] = [],
  writes: [Field] = [],
) -> ignorable Size {
  position = @stages.size
  @stages.push(fields.Stage { name, reads, writes })
  @states.push(state)
  position
}

// A graph that has been checked.
pub type Plan<S: Owned> {
  graph: Graph<S>,
  steps: List<fields.Access>,
  order: Order,
  layout: Layout,
}

// Checks who owns each field, and works out which stages wait for which, and which temporaries
// share bytes.
pub fn Graph.plan(take self) -> Plan<S> fails Problem {
  fields.check(@declared, @stages)
  steps = fields.steps(@declared, @stages)
  order = Order.new(steps)
  layout = Layout.new(@declared, steps, order)
  Plan { graph: self, steps, order, layout }
}

// Whether the stages at two positions may work on the same records at the same time.
pub fn Plan.are_side_by_side(self, a: Size, b: Size) -> Bool {
  require a < @graph.stages.size, b < @graph.stages.size

  a != b and not @order.is_before(min(a, b) + 1, max(a, b) + 1)
}

// Whether two fields are kept in the same bytes.
pub fn Plan.share_bytes(self, a: Field, b: Field) -> Bool {
  @layout.column_of[a.number] == @layout.column_of[b.number]
}

// How many bytes of the ring a record takes.
pub fn Plan.slot_size(self) -> Size { @layout.widths.sum() }

// What the feed, each stage and the drain were left with, and how long each took.
pub data Finished<Source, S, Sink> { source: Source, stages: List<S>, sink: Sink, report: Report }

type State<Source, S, Sink> = source(Source) | stage(S) | sink(Sink)

// Passes records through the ring until `feed` has no more.
//
// - `feed` fills in the inputs of up to `size` records, and returns how many. 0 ends the run.
// - `work` does one stage's work on a batch. It's given that stage's state.
// - `drain` reads the inputs and outputs of a batch that every stage has finished.
//
// The feed, each stage and the drain get the batches in order and one at a time, on any thread.
//
// If any of them fails, the earlier batches are still drained, and that batch and the later ones
// aren't. The run fails with the first stage's failure in the first batch that has one, however the
// threads were timed.
pub fn Plan.run<S: Copy + Owned, Source: Copy + Owned, Sink: Copy + Owned, E: Copy>(
  take self,
  take source: Source,
  feed: concurrent fn(edit Source, edit Writes) -> Size fails E,
  work: concurrent fn(edit S, Reads, edit Writes) fails E,
  take sink: Sink,
  drain: concurrent fn(edit Sink, Reads) fails E,
  options: Options = Options {},
) -> Finished<Source, S, Sink> fails E | Canceled uses tasks, Clock.monotonic {
  var states: List<State<Source, S, Sink>> = [:source(source)]
  for state in take @graph.states { states.push(:stage(state)) }
  states.push(:sink(sink))

  var names: List<Text> = ["(feed)"]
  for stage in @graph.stages { names.push(stage.name) }
  names.push("(drain)")

  route = ring.Route {
    names,
    declared: take @graph.declared,
    steps: take @steps,
    layout: take @layout,
  }

  (left, timed) = ring.run(route, options, states, (edit state, reads, edit writes) => {
    match edit state {
      :source(it) => return feed(edit it, edit writes)
      :stage(it) => work(edit it, reads, edit writes)
      :sink(it) => drain(edit it, reads)
    }

    reads.size
  })

  sort_out(left, timed)
}

fn sort_out<Source: Owned, S: Owned, Sink: Owned>(
  take states: List<State<Source, S, Sink>>,
  take timed: Report,
) -> Finished<Source, S, Sink> {
  var source: Source? = none, stages = List<S>(), sink: Sink? = none
  for state in take states {
    match take state {
      :source(it) => source = it
      :stage(it) => stages.push(it)
      :sink(it) => sink = it
    }
  }

  Finished {
    source: source else panic("the ring gives back every state"),
    stages,
    sink: sink else panic("the ring gives back every state"),
    report: timed,
  }
}
