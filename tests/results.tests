// The ring against a plain loop, which gives each field its own bytes and does one record at a
// time.
import cores
import stagering { Graph, Options, Ring, Reads, Writes }
import tasks
import ./helpers/jobs { Lane, new_lanes }
import ./helpers/sketches { Example, FullSketch }
import ./helpers/ticks { SlowClock }

// A record, as the bytes of each field.
type Record = List<List<u8>>

// `feed` and `stages` have the final memories.
data Outcome { records: List<Record>, feed: u64, stages: List<List<Lane>> }

// A lane's memory depends on every byte that it has seen, and on their order.
fn see(edit memory: u64, bytes: [u8]) {
  for byte in bytes {
    memory = (memory ^ u64(byte)).rotate_left(23) *% 0x9e37_79b9_7f4a_7c15 +% 1
  }
}

// Some bytes are left as they were, to show up whatever an earlier record or field left in them.
fn change(edit memory: u64, edit bytes: [u8]) {
  see(edit memory, bytes)
  for edit byte in bytes {
    see(edit memory, [0])
    if (memory >> 40) % 3 != 0 { byte = u8.wrap(memory >> 48) }
  }
}

// Every third batch or so isn't full.
fn size_of_batch(first: Size, room: Size) -> Size {
  if first % 3 == 1 { 1 } else { room }
}

// It ignores the waits that were given, since those mustn't change a result.
fn by_plain_loop(example: Example, count: Size, batch_size: Size) -> Outcome {
  var records = List<Record>(), feed: u64 = 1
  var stages = List.filled_by(example.stages.size, at => new_lanes(at, example.stages[at].lanes))
  var batch = 0, batch_end = size_of_batch(0, batch_size)
  for number in 0..count {
    if number == batch_end {
      batch += 1
      batch_end += size_of_batch(number, batch_size)
    }

    var record = example.fields.map(field => List.filled(field.width, u8(0)))
    for field, kind in example.kinds {
      if kind == :input { change(edit feed, edit record[field]) }
    }

    for position, use in example.stages {
      edit memory = stages[position][batch % use.lanes].memory
      for field in use.reads { see(edit memory, record[field]) }
      for field in use.writes { change(edit memory, edit record[field]) }
    }

    for field, kind in example.kinds {
      if kind == :temporary { record[field].clear() }
    }

    records.push(record)
  }

  Outcome { records, feed, stages }
}

// Lets the other threads go on for a while, in the middle of a job.
fn dawdle(memory: u64) { _ = tasks.sleep(1ms * Int((memory >> 32) % 4)) }

fn feed(example: Example, count: Size, edit memory: u64, edit writes: Writes) -> Size {
  size = min(size_of_batch(writes.first, writes.size), count - writes.first)
  for record in 0..size {
    for field, kind in example.kinds {
      if kind == :input {
        change(edit memory, edit writes.bytes(example.fields[field], record))
      }
    }
  }

  dawdle(memory)
  size
}

fn work(example: Example, edit lane: Lane, reads: Reads, edit writes: Writes) {
  use = example.stages[lane.position]
  for record in 0..reads.size {
    for number in use.reads {
      field = example.fields[number]
      see(
        edit lane.memory,
        if use.writes.has(number) {
          writes.bytes(field, record)
        } else {
          reads.bytes(field, record)
        },
      )
    }

    for number in use.writes {
      change(edit lane.memory, edit writes.bytes(example.fields[number], record))
    }
  }

  dawdle(lane.memory)
}

fn drain(example: Example, edit records: List<Record>, reads: Reads) {
  expect reads.first == records.size and reads.size > 0
  for record in 0..reads.size {
    var fields: Record = []
    for number, field in example.fields {
      if example.kinds[number] == :temporary {
        fields.push([])
      } else {
        expect reads.column(field).size == reads.size * field.width
        fields.push(copy reads.bytes(field, record))
      }
    }

    records.push(fields)
  }
}

locked port Mixing = Ring<Lane, u64, List<Record>>

fn by_ring(example: Example, count: Size, options: Options, threads: Size) -> Outcome {
  with Mixing = example.graph.plan().ring(u64(1), List<Record>(), options) {
    cores.each(
      threads,
      _ => stagering.serve(
        Mixing,
        feed: (edit memory, edit writes) => feed(example, count, edit memory, edit writes),
        work: (edit lane, reads, edit writes) => work(example, edit lane, reads, edit writes),
        drain: (edit records, reads) => drain(example, edit records, reads),
      ),
    )

    finished = Mixing.collect_lanes()
    Outcome { records: finished.sink, feed: finished.source, stages: finished.stages }
  }
}

type Few = Size where 1 <= it <= 4
type Count = Size where it <= 30

test "the results are a plain loop's" (
  sketch: FullSketch,
  count: Count,
  batch_size: Few,
  batches: Few,
  threads: Few,
) {
  example = sketch.each_example()
  options = Options { batch_size, batches }
  expect simulate(only: [], () => by_ring(example, count, options, threads))
    == by_plain_loop(example, count, batch_size)
}

test "so are they when the batches are light" (
  sketch: FullSketch,
  batch_size: Few,
  batches: Few,
  threads: Few,
) with Clock = SlowClock.new(tick: each(5us, 30us)) {
  example = sketch.each_example()
  options = Options { batch_size, batches }
  expect simulate(only: [], () => by_ring(example, 160, options, threads))
    == by_plain_loop(example, 160, batch_size)
}

locked port Numbers = Ring<(), (), List<u64>>

test "a graph with no stages drains just what it's fed" {
  var graph = Graph<()>.new()
  n = graph.input("n", 8)
  with Numbers = graph.plan().ring((), List<u64>(), Options { batch_size: 2 }) {
    cores.each(
      4,
      _ => stagering.serve(
        Numbers,
        feed: (edit _, edit writes) => {
          size = min(writes.size, 5 - writes.first)
          for i in 0..size { writes.set_number(n, i, u64(10 + writes.first + i)) }
          size
        },
        work: (edit _, _, edit _) => {},
        drain: (edit seen, reads) => for i in 0..reads.size { seen.push(reads.number(n, i)) },
      ),
    )

    expect Numbers.collect().sink == [10, 11, 12, 13, 14]
    report = Numbers.report()
    expect report.records == 5 and report.batches == 3
    expect report.timings.map(timing => timing.name) == ["(feed)", "(drain)"]
  }
}
