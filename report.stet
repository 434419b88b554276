// Where a run's time went.
import unicode

// `busy` is the time spent in the stage's calls, including any waits inside them. It leaves out the
// time spent waiting for other stages, or for a thread.
pub data Timing { name: Text, busy: Duration = 0s }

// It counts the records and batches that have been drained. `elapsed` is from the start of the
// first call to the end of the latest. The timings are the feed's, each stage's and the drain's, in
// that order.
pub data Report {
  records: Size = 0,
  batches: Size = 0,
  elapsed: Duration = 0s,
  timings: List<Timing>,
} where timings.size >= 1

// The stage that was busy for longest, which may be the feed or the drain. A stage has one thread
// at a time, so no number of threads makes a run shorter than this. The earliest wins a tie.
pub fn Report.slowest(self) -> Timing {
  claim @timings.has(result) and every timing in @timings { timing.busy <= result.busy }

  @timings[@slowest_position()]
}

fn Report.slowest_position(self) -> Size {
  var slowest: Size = 0
  for position, timing in @timings {
    if timing.busy > @timings[slowest].busy { slowest = position }
  }

  slowest
}

Report is Shown {
  fn text(self) -> Text {
    slowest = @slowest_position()
    var rows = List<List<Text>>()
    for position, timing in @timings {
      var row: List<Text> = [timing.name, milliseconds(timing.busy)]
      if position == slowest { row.push("slowest") }
      rows.push(row)
    }

    "{@records.with_noun("record", "records")} in {@batches.with_noun("batch", "batches")}, "
      + "{milliseconds(@elapsed)}\n"
      + unicode.format_table(rows, [:left, :right]).trim_end()
  }
}

fn milliseconds(time: Duration) -> Text { "{(time.float_seconds() * 1000.0).to_fixed(1)} ms" }
