// What a program gets out of a ring: the report, and the states that the run has left.

part of stagering

pub data Unfinished {}

Unfinished is Shown {
  fn text(self) -> Text { "the ring has no finished run to collect" }
}

// What the feed, each stage and the drain were left with.
pub data Finished<S, Source, Sink> { source: Source, stages: List<S>, sink: Sink }

// Where the time has gone so far. It can be called while the ring runs, and however that ended.
pub fn Ring.report(self) -> Report {
  claim result.batches == @schedule.drained()
  claim every row, step in @route.sequence.step_of {
    result.timings[row] == Timing { name: @names[row], busy: @kits[step].usage.busy }
  }

  var timings = List<Timing>(), lanes = Map<Text, Lanes>()
  for row, step in @route.sequence.step_of {
    kit = @kits[step]
    timings.push(Timing { name: @names[row], busy: kit.usage.busy })
    if kit.lane_count() > 1 { lanes[@names[row]] = kit.report() }
  }

  Report {
    records: @totals.records_drained,
    batches: @totals.batches_drained,
    elapsed: @totals.elapsed,
    timings,
    lanes,
  }
}

// Takes the states out of a ring that has drained all of its input. It fails if the ring is still
// running, has failed or was canceled, or if they've been taken already.
//
// Of a stage with several lanes, it gives lane 0's and drops the rest. `collect_lanes` gives all.
pub fn Ring.collect(edit self) -> Finished<S, Source, Sink> fails Unfinished {
  claim if succeeds { @schedule.is_over() and not @is_canceled and not @has_failed }

  var all = @collect_lanes(), stages = List<S>()
  for edit lanes in all.stages { stages.push(lanes.swap_remove(0)) }
  Finished { source: take all.source, stages, sink: take all.sink }
}

// Like `collect`, but gives every lane's state, as `stages[position][lane]`.
pub fn Ring.collect_lanes(edit self) -> Finished<List<S>, Source, Sink> fails Unfinished {
  claim if succeeds { @schedule.is_over() and not @is_canceled and not @has_failed }

  if @has_failed or @is_canceled or not @schedule.is_over() { fail Unfinished {} }

  var source: Source? = none, sink: Sink? = none
  var stages = just_stages(@kits).map(_ => List<S>())
  for row, step in @route.sequence.step_of {
    edit kit = @kits[step]
    for lane in 0..kit.lane_count() {
      state = kit.collect(lane) else fail Unfinished {}
      match take state {
        :source(it) => source = it
        :stage(it) => stages[stage_position(row)].push(it)
        :sink(it) => sink = it
      }
    }
  }

  Finished {
    source: source else panic("a ring has a feed"),
    stages,
    sink: sink else panic("a ring has a drain"),
  }
}
