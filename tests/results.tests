// The ring against a plain loop, which gives each field its own bytes and does one record at a
// time.
import cores
import stagering { Options, Ring, Reads, Writes }
import tasks
import ./helpers/sketches { Example, FullSketch, Mixer, starting_states }
import ./helpers/ticks { SlowClock }

// A record, as the bytes of each field.
type Record = List<List<u8>>

data Outcome { records: List<Record>, feed: Mixer, stages: List<List<Mixer>> }

// Every third batch or so isn't full.
fn size_of_batch(first: Size, room: Size) -> Size {
  if first % 3 == 1 { 1 } else { room }
}

// It ignores the waits that were given, since those mustn't change a result.
fn by_plain_loop(example: Example, count: Size, batch_size: Size) -> Outcome {
  var records = List<Record>(), feed = Mixer { position: 0 }
  var stages =
    List.filled_by(example.stages.size, at => starting_states(at, example.stages[at].lanes))
  var batch = 0, batch_end = size_of_batch(0, batch_size)
  for number in 0..count {
    if number == batch_end {
      batch += 1
      batch_end += size_of_batch(number, batch_size)
    }

    var record = example.fields.map(field => List.filled(field.width, u8(0)))
    for field, kind in example.kinds {
      if kind == :input { feed.change(edit record[field]) }
    }

    for position, use in example.stages {
      edit mixer = stages[position][batch % use.lanes]
      for field in use.reads { mixer.see(record[field]) }
      for field in use.writes { mixer.change(edit record[field]) }
    }

    for field, kind in example.kinds {
      if kind == :temporary { record[field].clear() }
    }

    records.push(record)
  }

  Outcome { records, feed, stages }
}

// Lets the other threads go on for a while, in the middle of a job.
fn dawdle(mixer: Mixer) { _ = tasks.sleep(1ms * Int((mixer.memory >> 32) % 4)) }

fn feed(example: Example, count: Size, edit mixer: Mixer, edit writes: Writes) -> Size {
  size = min(size_of_batch(writes.first, writes.size), count - writes.first)
  for record in 0..size {
    for field, kind in example.kinds {
      if kind == :input {
        mixer.change(edit writes.bytes(example.fields[field], record))
      }
    }
  }

  dawdle(mixer)
  size
}

fn work(example: Example, edit mixer: Mixer, reads: Reads, edit writes: Writes) {
  use = example.stages[mixer.position]
  for record in 0..reads.size {
    for number in use.reads {
      field = example.fields[number]
      mixer.see(
        if use.writes.has(number) {
          writes.bytes(field, record)
        } else {
          reads.bytes(field, record)
        }
      )
    }

    for number in use.writes {
      mixer.change(edit writes.bytes(example.fields[number], record))
    }
  }

  dawdle(mixer)
}

fn drain(example: Example, edit records: List<Record>, reads: Reads) {
  expect reads.first == records.size and reads.size > 0
  for record in 0..reads.size {
    var fields: Record = []
    for number, field in example.fields {
      if example.kinds[number] == :temporary {
        fields.push([])
      } else {
        expect reads.column(field).size == reads.size * field.width
        fields.push(copy reads.bytes(field, record))
      }
    }

    records.push(fields)
  }
}

locked port Mixing = Ring<Mixer, Mixer, List<Record>>

fn by_ring(example: Example, count: Size, options: Options, threads: Size) -> Outcome {
  with Mixing = example.graph.plan().ring(Mixer { position: 0 }, List<Record>(), options) {
    cores.each(
      threads,
      _ => stagering.serve(
        Mixing,
        feed: (edit mixer, edit writes) => feed(example, count, edit mixer, edit writes),
        work: (edit mixer, reads, edit writes) => work(example, edit mixer, reads, edit writes),
        drain: (edit records, reads) => drain(example, edit records, reads),
      ),
    )

    finished = Mixing.collect_lanes()
    Outcome { records: finished.sink, feed: finished.source, stages: finished.stages }
  }
}

type Few = Size where 1 <= it <= 4
type Count = Size where it <= 30

test "the results are a plain loop's" (
  sketch: FullSketch,
  count: Count,
  batch_size: Few,
  batches: Few,
  threads: Few,
) {
  example = sketch.each_example()
  options = Options { batch_size, batches }
  expect simulate(only: [], () => by_ring(example, count, options, threads))
    == by_plain_loop(example, count, batch_size)
}

test "so are they when the batches are light" (
  sketch: FullSketch,
  batch_size: Few,
  batches: Few,
  threads: Few,
) with Clock = SlowClock.new(tick: each(5us, 30us)) {
  example = sketch.each_example()
  options = Options { batch_size, batches }
  expect simulate(only: [], () => by_ring(example, 160, options, threads))
    == by_plain_loop(example, 160, batch_size)
}
