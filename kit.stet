// A step's *kit* has the state of each of its lanes, and the time that they've been busy.
import ./dealt { Dealt }
import ./numbering { row_count, stage_row }
import ./pace { Usage }
import ./report { Lanes }

// What a lane keeps from one batch to the next.
pub type State<S, Source, Sink> = source(Source) | stage(S) | sink(Sink)

// A lane's state is away while a thread works on it.
data Lane<S, Source, Sink> { state: State<S, Source, Sink>?, busy: Duration = 0s }

// `usage` is that of all the lanes together.
pub type Kit<S: Owned, Source: Owned, Sink: Owned> {
  pub readonly usage: Usage = Usage {},
  lanes: Dealt<Lane<S, Source, Sink>>,
}

pub fn Kit.lane_count(self) -> Size { @lanes.count() }

fn Kit.new(take states: List<State<S, Source, Sink>>) -> Kit<S, Source, Sink> {
  claim result.lane_count() == old states.size

  var lanes = List<Lane<S, Source, Sink>>()
  for state in take states { lanes.push(Lane { state }) }
  Kit { lanes: Dealt.new(lanes) }
}

// Returns a kit for each row.
pub fn new_kits<S: Owned, Source: Owned, Sink: Owned>(
  take source: Source,
  take stages: List<List<S>>,
  take sink: Sink,
) -> List<Kit<S, Source, Sink>> {
  claim result.size == row_count(old stages.size)
  claim every position, states in old stages {
    result[stage_row(position)].lane_count() == states.size
  }

  var kits: List<Kit<S, Source, Sink>> = [Kit.new([:source(source)])]
  for at, stage in take stages {
    invariant kits.size == at + 1

    var states = List<State<S, Source, Sink>>()
    for state in take stage { states.push(:stage(state)) }
    kits.push(Kit.new(states))
  }

  kits.push(Kit.new([:sink(sink)]))
  kits
}

// Lends the state of a batch's lane.
pub inline fn Kit.lend(edit self, batch: Size, edit state: State<S, Source, Sink>?) {
  swap(edit state, edit @lanes.for_batch(batch).state)
}

// Takes back the state of a batch's lane, which has been busy for `time`.
pub fn Kit.take_back(edit self, batch: Size, edit state: State<S, Source, Sink>?, time: Duration) {
  @usage.add(time, @lanes.count())
  edit lane = @lanes.for_batch(batch)
  lane.busy += time
  swap(edit state, edit lane.state)
}

// Takes a lane's state out for good. Returns none if it's away.
pub fn Kit.collect(edit self, lane: Size) -> State<S, Source, Sink>? {
  @lanes.at(lane).state.take()
}

pub fn Kit.report(self) -> Lanes {
  var busiest = @lanes.at(0).busy
  for lane in 1..@lanes.count() { busiest = max(busiest, @lanes.at(lane).busy) }
  Lanes { count: @lanes.count(), busiest }
}
