// Times a diamond of stages against a plain loop that does the same sums.
//
//     bench [RECORDS [BATCH_SIZE]]
import cores
import stagering { Field, Graph, Options, Reads, Ring, Writes }

data Usage {}

Usage is Shown {
  fn text(self) -> Text { "usage: bench [RECORDS [BATCH_SIZE]], each from 1 up" }
}

// `rounds` is how hard each stage works on a record.
data Load { records: Size, rounds: Size, options: Options }
data Record { seed: Field, left: Field, right: Field, joined: Field }
type Stage = left | right | join

locked port Diamond = Ring<Stage, (), u64>

fn main() {
  records = argument(0, 50_000_000)
  options = Options { batch_size: argument(1, Options {}.batch_size) }
  for rounds in [1, 16] {
    load = Load { records, rounds: Size(rounds), options }
    Console.print("{load.rounds.with_noun("round", "rounds")} in each stage")
    expected = timed("plain loop", load, () => by_plain_loop(load))
    for threads in [1, 2, 4] {
      sum = timed(threads.with_noun("thread", "threads"), load, () => by_ring(load, threads))
      if sum != expected { panic("the ring and the plain loop disagree") }
    }
  }
}

fn argument(position: Size, usual: Size) -> Size {
  word = Env.args().get(position) else return usual
  if word.to_int() is some(number) and number >= 1 and Size.of(number) is some(size) { return size }
  fail Usage {}
}

fn timed<E>(name: Str, load: Load, run: fn() -> u64 fails E) -> u64 {
  start = Clock.monotonic()
  sum = run()
  nanoseconds = (Clock.monotonic() - start).float_seconds() * 1e9 / F64(load.records)
  Console.print("  {name.pad_end(10)} {nanoseconds.to_fixed(2).pad_start(7)} ns a record")
  sum
}

inline fn mix(number: u64, rounds: Size) -> u64 {
  var mixed = number
  for _ in 0..rounds { mixed = (mixed ^ (mixed >> 29)) *% 0x9e37_79b9_7f4a_7c15 }
  mixed
}

fn by_plain_loop(load: Load) -> u64 {
  var sum: u64 = 0
  for number in 0..load.records {
    seed = u64(number)
    sum = sum +% mix(mix(seed, load.rounds) +% mix(~seed, load.rounds), load.rounds)
  }

  sum
}

fn by_ring(load: Load, threads: Int) -> u64 {
  var graph = Graph<Stage>.new()
  record = Record {
    seed: graph.input("seed", 8),
    left: graph.temporary("left", 8),
    right: graph.temporary("right", 8),
    joined: graph.output("joined", 8),
  }

  graph.stage("left", :left, reads: [record.seed], writes: [record.left])
  graph.stage("right", :right, reads: [record.seed], writes: [record.right])
  graph.stage("join", :join, reads: [record.left, record.right], writes: [record.joined])
  with Diamond = graph.plan().ring((), u64(0), load.options) {
    cores.each(
      threads,
      _ => stagering.serve(
        Diamond,
        feed: (edit _, edit writes) => {
          (first, size) = (writes.first, min(writes.size, load.records - writes.first))
          fill(edit writes.column(record.seed), i => u64(first + i))
          size
        },
        work: (edit stage, reads, edit writes) => work(
          record,
          load.rounds,
          stage,
          reads,
          edit writes,
        ),
        drain: (edit sum, reads) => {
          joined = reads.column(record.joined)
          for i in 0..reads.size { sum = sum +% joined.load_le64(8 * i) }
        },
      ),
    )

    Diamond.collect().sink
  }
}

fn work(record: Record, rounds: Size, stage: Stage, reads: Reads, edit writes: Writes) {
  match stage {
    :left => {
      seeds = reads.column(record.seed)
      fill(edit writes.column(record.left), i => mix(seeds.load_le64(8 * i), rounds))
    }
    :right => {
      seeds = reads.column(record.seed)
      fill(edit writes.column(record.right), i => mix(~seeds.load_le64(8 * i), rounds))
    }
    :join => {
      (left, right) = (reads.column(record.left), reads.column(record.right))
      fill(edit writes.column(record.joined), i => {
        mix(left.load_le64(8 * i) +% right.load_le64(8 * i), rounds)
      })
    }
  }
}

// Taking a column once, outside the loop, is faster than a call of `set_number` for each record.
inline fn fill(edit column: [u8], number_of: fn(Int) -> u64) {
  for i in 0..column.size / 8 { column.store_le64(8 * i, number_of(i)) }
}
