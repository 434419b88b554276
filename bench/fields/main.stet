// Times each way of reaching a field a record at a time, for near fields and for far ones.
import stagering { Graph, Ring }

const record_count = 20_000_000

// Each is a stage. A store is timed by itself, and the others each add up what they find.
type Way = set_number | written_number | written_bytes | read_number | read_bytes
data Stage { way: Way, sum: u64 = 0 }

locked port Stages = Ring<Stage>

fn main() {
  Console.print("nanoseconds a record for {Way.all.map(way => way.name).join(", ")}")
  for (place, fields_before) in [("near", 0), ("far ", 31)] {
    for width in [8, 4, 2, 3] {
      times = run(fields_before, stagering.Width(width)).map(time => {
        (time.float_seconds() * 1e9 / F64(record_count)).to_fixed(2).pad_start(6)
      })

      Console.print("{place} {width} bytes {times.join(" ")}")
    }
  }
}

// Returns each stage's time.
fn run(fields_before: Int, width: stagering.Width) -> List<Duration> {
  var graph = Graph<Stage>.new()
  for number in 0..fields_before { _ = graph.input("unused {number}", 1) }
  (seen, changed) = (graph.input("seen", width), graph.input("changed", width))
  for way in Way.all {
    graph.stage(way.name, Stage { way }, reads: [seen], writes: [changed])
  }

  with Stages = graph.plan().ring((), ()) {
    stagering.serve(
      Stages,
      feed: (edit _, edit writes) => min(writes.size, record_count - writes.first),
      work: (edit stage, reads, edit writes) => {
        var sum: u64 = 0
        match stage.way {
          :set_number => for i in 0..reads.size { writes.set_number(changed, i, u64(i)) }
          :written_number => for i in 0..reads.size { sum = sum +% writes.number(changed, i) }
          :written_bytes => for i in 0..reads.size { sum = sum +% u64(writes.bytes(changed, i)[0]) }
          :read_number => for i in 0..reads.size { sum = sum +% reads.number(seen, i) }
          :read_bytes => for i in 0..reads.size { sum = sum +% u64(reads.bytes(seen, i)[0]) }
        }

        stage.sum = sum
      },
      drain: (edit _, _) => {},
    )

    Stages.report().timings[1..=Way.all.size].map(timing => timing.busy)
  }
}
