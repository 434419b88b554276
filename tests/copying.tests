// That records and states aren't copied, going by how much a run allocates.
import cores
import sim
import stagering { Graph, Options, Ring }
import tasks
import ./helpers/full_batches { Timed, feed_batches, serve_batches, timed }
import ./helpers/jobs { Lane, new_lanes }
import ./helpers/ticks { SlowClock }

// Two readers share a column, and then a writer has to get it back to itself.
fn readers_and_writer(width: stagering.Width) -> Graph<Lane> {
  var graph = Graph<Lane>.new()
  raw = graph.input("raw", width)
  graph.stage_with_lanes("left", new_lanes(0), reads: [raw])
  graph.stage_with_lanes("right", new_lanes(1), reads: [raw])
  graph.stage_with_lanes("change", new_lanes(2), reads: [raw], writes: [raw])
  graph
}

test "a run allocates its ring, and doesn't copy it" {
  allocated = sim.bytes_allocated(() => {
    with Timed = timed(readers_and_writer(1000), Options { batch_size: 1000, batches: 2 }) {
      cores.each(3, _ => serve_batches(10, 1ms))
    }
  })

  // One copy of a column would be a third megabyte.
  expect 2_000_000 <= allocated < 3_000_000
}

test "one thread needs only one page" {
  var graph = Graph<Lane>.new()
  _ = graph.input("raw", 1000)
  allocated = sim.bytes_allocated(() => {
    with Timed = timed(graph, Options { batch_size: 1000 }) { serve_batches(10, 1ms) }
  })

  expect 1_000_000 <= allocated < 2_000_000
}

test "changes of pace never copy a page" with Clock = SlowClock.new(tick: 5us) {
  allocated = sim.bytes_allocated(() => {
    with Timed = timed(readers_and_writer(100_000), Options { batch_size: 10, batches: 2 }) {
      cores.each(
        3,
        _ => stagering.serve(
          Timed,
          feed: (edit _, edit writes) => feed_batches(300, writes),
          work: (edit _, reads, edit _) => {
            is_light = reads.first % 1000 < 900
            _ = tasks.sleep(if is_light { 2ms } else { 100ms })
          },
          drain: (edit _, _) => {},
        ),
      )
    }
  })

  // One copy of a column would be a third megabyte.
  expect 2_000_000 <= allocated < 3_000_000
}

locked port Buffers = Ring<List<u8>>

// Each of ten batches adds 1 to the first byte of its lane's buffer.
fn count_batches() {
  cores.each(
    3,
    _ => stagering.serve(
      Buffers,
      feed: (edit _, edit writes) => feed_batches(10, writes),
      work: (edit buffer, _, edit _) => {
        _ = tasks.sleep(1ms)
        buffer[0] += 1
      },
      drain: (edit _, _) => {},
    ),
  )
}

test "neither records nor states are copied between lanes" {
  allocated = sim.bytes_allocated(() => {
    var graph = Graph<List<u8>>.new()
    raw = graph.input("raw", 1000)
    buffers = List.filled_by(3, _ => List.filled(1_000_000, u8(0)))
    graph.stage_with_lanes("change", buffers, reads: [raw], writes: [raw])
    with Buffers = graph.plan().ring((), (), Options { batch_size: 1000, batches: 2 }) {
      count_batches()
      expect Buffers.collect_lanes().stages[0].map(buffer => buffer[0]) == [4, 3, 3]
    }
  })

  // The three buffers and the two batches take a megabyte each, as would any copy.
  expect 5_000_000 <= allocated < 6_000_000
}
