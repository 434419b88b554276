// Where a run's time went.
import unicode

// `busy` is the time spent in the stage's calls, in all of its lanes, including any waits inside
// them, and in wiping the fields that it's the first to write. It leaves out a call that hasn't
// returned yet, the time spent waiting for other stages or for a thread, and any that a thread
// gives to its other tasks between calls.
pub data Timing { name: Text, busy: Duration = 0s }

// How many lanes a stage has, and the longest that any of them was busy.
pub data Lanes { count: Size, busiest: Duration }

// It counts the records and batches that have been drained. `elapsed` is from the start of the
// first call to the end of the latest. The timings are the feed's, each stage's and the drain's, in
// that order. `lanes` goes by name, and has just the stages with several.
pub data Report {
  records: Size = 0,
  batches: Size = 0,
  elapsed: Duration = 0s,
  timings: List<Timing>,
  lanes: Map<Text, Lanes> = Map(),
} where timings.size >= 1

// The lanes of the stage that has this timing.
pub fn Report.lanes_of(self, timing: Timing) -> Lanes {
  @lanes.get(timing.name) else Lanes { count: 1, busiest: timing.busy }
}

// The stage whose busiest lane took longest, which may be the feed or the drain. A lane has one
// thread at a time, so no number of threads makes a run shorter than that. The earliest wins a tie.
pub fn Report.slowest(self) -> Timing {
  spec longest = @lanes_of(result).busiest

  claim every timing in @timings { @lanes_of(timing).busiest <= longest }
  claim @timings.first_where(timing => @lanes_of(timing).busiest == longest) == result

  @timings[@slowest_row()]
}

fn Report.slowest_row(self) -> Size {
  var slowest: Size = 0
  for row, timing in @timings {
    if @lanes_of(timing).busiest > @lanes_of(@timings[slowest]).busiest { slowest = row }
  }

  slowest
}

Report is Shown {
  fn text(self) -> Text {
    slowest = @slowest_row()
    var rows = List<List<Text>>()
    for row, timing in @timings {
      var cells: List<Text> = [timing.name, milliseconds(timing.busy)]
      var notes = List<Text>()
      if row == slowest { notes.push("slowest") }
      Lanes { count, busiest } = @lanes_of(timing)
      if count > 1 {
        notes.push("{count} lanes, the busiest {milliseconds(busiest)}")
      }

      if not notes.is_empty() { cells.push(notes.join("; ")) }
      rows.push(cells)
    }

    "{@records.with_noun("record", "records")} in {@batches.with_noun("batch", "batches")}, "
      + "{milliseconds(@elapsed)}\n"
      + unicode.format_table(rows, [:left, :right]).trim_end()
  }
}

fn milliseconds(time: Duration) -> Text { "{(time.float_seconds() * 1000.0).to_fixed(1)} ms" }
