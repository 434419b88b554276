// How batches are dealt to a stage's lanes, and what the lanes are left with.
import cores
import stagering { Finished, Graph, Options, Ring }
import tasks

// The feed keeps the sizes of the batches that it has yet to bring.
locked port Numbers = Ring<u64, List<Size>, List<u64>>

const squares: List<u64> = [0, 1, 4, 9, 16, 25, 36, 49, 64, 81]

// Each record holds its number. Three lanes write its square, and add the number to their state.
fn square(
  sizes: [Size],
  batches: Size,
  threads: Size,
) -> Finished<List<u64>, List<Size>, List<u64>> {
  var graph = Graph<u64>.new()
  (number, squared) = (graph.input("number", 8), graph.output("squared", 8))
  expect graph.stage_with_lanes("square", [100, 200, 300], [number], [squared]) == 0
  with Numbers = graph.plan().ring(copy sizes, List<u64>(), Options { batch_size: 2, batches }) {
    simulate(
      only: [],
      () => cores.each(
        threads,
        _ => stagering.serve(
          Numbers,
          feed: (edit left, edit writes) => {
            size = if left.is_empty() { 0 } else { left.remove(0) }
            for i in 0..size { writes.set_number(number, i, u64(writes.first + i)) }
            size
          },
          work: (edit sum, reads, edit writes) => for i in 0..reads.size {
            _ = tasks.sleep(1ms)
            writes.set_number(squared, i, reads.number(number, i).pow(2))
            sum += reads.number(number, i)
          },
          drain: (edit seen, reads) => for i in 0..reads.size {
            seen.push(reads.number(squared, i))
          },
        ),
      ),
    )

    Numbers.collect_lanes()
  }
}

test "batches go to the lanes in rotation, whatever the threads and the ring" {
  finished = square([2; 5], batches: each(1, 2, 8), threads: each(1, 4))
  expect finished.sink == squares and finished.stages == [[114, 222, 309]]
}

test "a batch that isn't full takes its turn like any other" {
  finished = square([1, 2, 1, 2, 2, 2], batches: each(1, 2, 8), threads: each(1, 4))
  expect finished.sink == squares and finished.stages == [[109, 216, 320]]
}

test "a lane that gets no batch keeps its starting state" {
  finished = square([2], batches: each(1, 2, 8), threads: each(1, 4))
  expect finished.sink == [0, 1] and finished.stages == [[101, 200, 300]]
}

locked port Chain = Ring<Size>

test "lanes change nothing in a plan, and find a shared temporary wiped" {
  var graph = Graph<Size>.new()
  links = [
    graph.input("input", 8),
    graph.temporary("first", 8),
    graph.temporary("second", 8),
    graph.temporary("third", 8),
    graph.output("output", 8),
  ]

  for position, lanes in each([1, 1, 1, 1], [2, 3, 1, 4]) {
    states = List<Size>.filled(lanes, position)
    graph.stage_with_lanes("stage {position}", states, [links[position]], [links[position + 1]])
  }

  plan = graph.plan()
  expect plan.share_bytes(links[1], links[3]) and plan.slot_size() == 32
  for a in 0..4 {
    for b in 0..4 { expect not plan.are_side_by_side(a, b) }
  }

  with Chain = plan.ring((), (), Options { batch_size: 3 }) {
    cores.each(
      4,
      _ => stagering.serve(
        Chain,
        feed: (edit _, edit writes) => min(writes.size, 100 - writes.first),
        work: (edit position, reads, edit writes) => for i in 0..reads.size {
          _ = tasks.sleep(1ms)
          expect writes.number(links[position + 1], i) == 0
          writes.set_number(links[position + 1], i, reads.number(links[position], i) + 1)
        },
        drain: (edit _, reads) => for i in 0..reads.size { expect reads.number(links[4], i) == 4 },
      ),
    )

    expect Chain.report().records == 100
  }
}
