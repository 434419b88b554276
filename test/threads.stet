// Runs random graphs on real threads, which the other tests only simulate, against a plain loop.
import cores
import random
import stagering { Field, Graph, Options, Reads, Ring, Writes }
import tasks

// Each lane folds what it reads into its memory, and adds that to the field that it writes.
data Stage {
  reads: List<Size>,
  writes: Size,
  lanes: Size = 1,
  waits_for: List<Int> = [],
  memory: u64 = 1,
  stalls_at: Size? = none,
}

// The first field is the input, and the last is the output. The others are temporaries.
data Chain { field_count: Size, stages: List<Stage> }

data Outcome { memories: List<List<u64>>, digest: u64 }

locked port Stages = Ring<Stage, (), u64>

fn main() {
  var rng = random.new(1)
  for most_lanes in [1, 5] { compare_many(edit rng, most_lanes) }

  // Far more lanes than the ring has batches mustn't slow it down.
  compare(random_chain(edit rng, 4, 200_000), 300_000, Options { batch_size: 1 }, 4)
}

fn compare_many(edit rng: random.Rng, most_lanes: Int) {
  for batch_size in [1, 7, 500] {
    for batches in [1, 2, 8] {
      for threads in [2, 4, 9] {
        options = Options { batch_size: Size(batch_size), batches: Size(batches) }
        compare(
          random_chain(edit rng, 12, most_lanes),
          Size(500 * batch_size + 3),
          options,
          threads,
        )
      }
    }
  }

  // These last long enough for the ring to change its pace many times.
  for batch_size in [16, 256, 1024] {
    for threads in [1, 2, 4, 9] {
      options = Options { batch_size: Size(batch_size) }
      compare(random_chain(edit rng, 12, most_lanes), 2_000_003, options, threads)
    }
  }

  // In these, a stage stalls now and then.
  for batches in [3, 64] {
    for threads in [2, 4, 9] {
      var chain = random_chain(edit rng, 6, most_lanes)
      for edit stage in chain.stages { stage.stalls_at = Size(16 * rng.below(5000)) }
      compare(chain, 80_000, Options { batch_size: 16, batches: Size(batches) }, threads)
    }
  }

  // In these, stages are told to wait for others.
  for (stage_count, records) in [(6, 500_000), (12, 500_000), (30, 100_000), (1000, 10_000)] {
    var chain = random_chain(edit rng, Size(stage_count), most_lanes)
    add_waits(edit rng, edit chain.stages)
    compare(chain, Size(records), Options { batch_size: 256 }, 4)
  }

  compare(random_chain(edit rng, 1000, most_lanes), 10_000, Options { batch_size: 256 }, 4)
  compare(random_chain(edit rng, 4, most_lanes), 5_000_000, Options {}, 4)
}

fn compare(chain: Chain, records: Size, options: Options, threads: Int) {
  if by_ring(chain, records, options, threads)
      != by_plain_loop(chain, records, options.batch_size) {
    panic("the ring disagrees with a plain loop, given {chain}, {options} and {threads} threads")
  }
}

// Stages read recent fields, so that some run side by side and old temporaries are given up.
fn random_chain(edit rng: random.Rng, stage_count: Size, most_lanes: Int) -> Chain {
  var field_count: Size = 1, stages = List<Stage>()
  for position in 0..stage_count {
    reads = List.filled_by(2, _ => Size(field_count - 1 - rng.below(min(field_count, 4))))
    if position < stage_count - 1 and rng.below(3) == 0 {
      stages.push(Stage { reads: [reads[0]], writes: reads[1] })
    } else {
      stages.push(Stage { reads, writes: field_count })
      field_count += 1
    }
  }

  for edit stage in stages { stage.lanes = Size(1 + rng.below(most_lanes)) }
  Chain { field_count, stages }
}

// The first of each two stages waits for the second, unless a field links them, and the second
// waits for one before both. So there's no circle.
fn add_waits(edit rng: random.Rng, edit stages: [Stage]) {
  for first in 0..stages.size - 1 by 2 {
    (a, b) = (stages[first], stages[first + 1])
    is_linked = a.writes == b.writes or a.reads.has(b.writes) or b.reads.has(a.writes)
    if not is_linked { stages[first].waits_for.push(first + 1) }
    if first > 0 { stages[first + 1].waits_for.push(rng.below(first)) }
  }
}

fn Stage.starting_states(self) -> List<Stage> {
  List.filled_by(@lanes, lane => Stage { ..self, memory: @memory + u64(lane) })
}

fn fold(memory: u64, number: u64) -> u64 {
  (memory ^ number).rotate_left(23) *% 0x9e37_79b9_7f4a_7c15 +% 1
}

fn by_plain_loop(chain: Chain, records: Size, batch_size: Size) -> Outcome {
  var memories = chain.stages.map(stage => stage.starting_states().map(lane => lane.memory))
  var record = List.filled(chain.field_count, u64(0)), digest: u64 = 0
  for number in 0..records {
    record.fill(0)
    record[0] = u64(number)
    for position, stage in chain.stages {
      edit memory = memories[position][number / batch_size % stage.lanes]
      for field in stage.reads { memory = fold(memory, record[field]) }
      record[stage.writes] = record[stage.writes] +% memory
    }

    digest = fold(digest, record[chain.field_count - 1])
  }

  Outcome { memories, digest }
}

fn by_ring(chain: Chain, records: Size, options: Options, threads: Int) -> Outcome {
  var graph = Graph<Stage>.new(), fields: List<Field> = [graph.input("input", 8)]
  for number in 1..chain.field_count - 1 { fields.push(graph.temporary("field {number}", 8)) }
  output = graph.output("output", 8)
  fields.push(output)
  for position, stage in chain.stages {
    graph.stage_with_lanes(
      "{position}",
      stage.starting_states(),
      stage.reads.map(field => fields[field]),
      [fields[stage.writes]],
    )
    for other in stage.waits_for { graph.add_wait("{position}", waits_for: "{other}") }
  }

  with Stages = graph.plan().ring((), u64(0), options) {
    cores.each(
      threads,
      _ => stagering.serve(
        Stages,
        feed: (edit _, edit writes) => {
          size = min(writes.size, records - writes.first)
          for i in 0..size { writes.set_number(fields[0], i, u64(writes.first + i)) }
          size
        },
        work: (edit stage, reads, edit writes) => work(fields, edit stage, reads, edit writes),
        drain: (edit digest, reads) => {
          for i in 0..reads.size { digest = fold(digest, reads.number(output, i)) }
        },
      ),
    )

    finished = Stages.collect_lanes()
    Outcome {
      memories: finished.stages.map(lanes => lanes.map(lane => lane.memory)),
      digest: finished.sink,
    }
  }
}

fn work(fields: [Field], edit stage: Stage, reads: Reads, edit writes: Writes) {
  if stage.stalls_at == reads.first { _ = tasks.sleep(15ms) }
  written = fields[stage.writes]
  for i in 0..reads.size {
    before = writes.number(written, i)
    for position in 0..stage.reads.size {
      field = stage.reads[position]
      number = if field == stage.writes { before } else { reads.number(fields[field], i) }
      stage.memory = fold(stage.memory, number)
    }

    writes.set_number(written, i, before +% stage.memory)
  }
}
