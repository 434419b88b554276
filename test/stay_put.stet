// Checks on real threads that handing a batch on never copies it, by the process's peak memory.
//
// The column is so large that even a brief copy of it would stand out from all else.
import cores
import io
import stagering { Graph, Options, Ring }
import tasks

const width = 1000
const batch_size = 32_000
const batch_count = 40
const column_size = width * batch_size

// Two readers share the column, and then a writer has to get it back to itself.
type Stage = look | change | copy_it

locked port Stages = Ring<Stage, (), u64>

// By this clock the batches are light, so a thread takes them all the way round.
type SlowClock { start: MonotonicTime }

SlowClock is Clock {
  forward now, monotonic_micros

  fn monotonic(self) -> MonotonicTime { @start + (Clock.monotonic() - @start) / 20 }
}

fn main() {
  base = peak_memory() else {
    file = Env.get("SKIP_FILE") else panic("this test needs /proc")
    return io.save("{file}", "there's no /proc to measure by")
  }

  // The peak never falls, so the smallest ring comes first.
  for batches in 1..=2 {
    for threads in [1, 2, 4] {
      // Without a pause, the stages are brief enough for one thread to do them all.
      for pause in [0ms, 2ms] {
        run(:change, batches, threads, pause)
        with Clock = SlowClock { start: Clock.monotonic() } {
          run(:change, batches, threads, pause)
        }

        if columns_since(base) > batches {
          panic("{threads} threads copied a column in a ring of {batches}, with pauses of {pause}")
        }
      }
    }
  }

  run(:copy_it, 2, 4, 2ms)
  if columns_since(base) <= 2 { panic("a copy that's made on purpose goes unnoticed") }
}

fn run(last: Stage, batches: Size, threads: Int, pause: Duration) {
  var graph = Graph<Stage>.new()
  raw = graph.input("raw", width)
  graph.stage("left", :look, reads: [raw])
  graph.stage("right", :look, reads: [raw])
  graph.stage("last", last, reads: [raw], writes: [raw])
  with Stages = graph.plan().ring((), u64(0), Options { batch_size, batches }) {
    cores.each(
      threads,
      _ => stagering.serve(
        Stages,
        feed: (edit _, edit writes) => if writes.first < batch_count * batch_size {
          batch_size
        } else {
          0
        },
        work: (edit stage, _, edit writes) => match stage {
          :look => if pause > 0ms { _ = tasks.sleep(pause) }
          :change => writes.column(raw)[0] = 1
          :copy_it => {
            var bytes = copy writes.column(raw)
            bytes[0] = 1
            writes.column(raw).copy_from(bytes)
          }
        },
        drain: (edit changed, reads) => changed += reads.column(raw)[0],
      ),
    )

    if Stages.collect().sink != batch_count { panic("a batch was lost") }
  }
}

// How far the peak has risen, to the nearest column.
fn columns_since(base: Int) -> Int {
  peak = peak_memory() else panic("it was read before")
  (peak - base + column_size / 2) / column_size
}

// `Process.resource_usage` won't do, since on Linux its peak starts at the parent's.
fn peak_memory() -> Int? {
  status = io.read_text("/proc/self/status") catch io.Error { reason: :missing, .. } { return none }
  line = status.lines().first_where(it => it.starts_with("VmHWM:")) else return none
  1024 * try (try line.words().get(1)).to_int()
}
