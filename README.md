# stagering

stagering is a Stet package for passing a stream of records through several processing stages, on
several threads. A queue between each two stages would copy every record again and again. Here the
records stay put in one ring of slots, and the stages come to them, a batch at a time.

You say which fields of a record each stage reads and writes. From that the package works out,
before any thread starts, which stages may run side by side and which temporary fields can share
bytes. You get the results of running the stages one after another on each record, and a report that
names the slowest stage.

## Using it
Add the package with `stet add PATH/TO/THIS/FOLDER me/stagering`, and put `may use Clock, tasks`
under its entry in your package.stet.

A program declares its fields and stages in a graph, makes a ring from that, and calls `serve` on
each thread. It gives `serve` three functions: the *feed* brings records in, `work` does a stage's
work on a batch, and the *drain* takes the results out. This program adds up the squares and cubes
of the numbers below 10,000. Save it as src/main.stet, and run it with `stet run src/main.stet`.

```stet
import cores
import me/stagering { Graph, Ring }

type Stage = square | cube | add

// The types are those of the stages' states, the feed's and the drain's.
locked port Numbers = Ring<Stage, (), u64>

fn main() {
  var graph = Graph<Stage>.new()
  n = graph.input("n", 4)  // Widths are in bytes.
  square = graph.temporary("square", 8)
  cube = graph.temporary("cube", 8)
  sum = graph.output("sum", 8)
  graph.stage("square", :square, reads: [n], writes: [square])
  graph.stage("cube", :cube, reads: [n], writes: [cube])  // This runs beside "square".
  graph.stage("add", :add, reads: [square, cube], writes: [sum])

  with Numbers = graph.plan().ring(source: (), sink: u64(0)) {
    cores.each(cores.count(), _ => stagering.serve(
      Numbers,
      feed: (edit _, edit writes) => {
        size = min(writes.size, 10_000 - writes.first)
        for i in 0..size { writes.set_number(n, i, u64(writes.first + i)) }
        size  // 0 ends the input.
      },
      work: (edit stage, reads, edit writes) => for i in 0..reads.size {
        match stage {
          :square => writes.set_number(square, i, reads.number(n, i).pow(2))
          :cube => writes.set_number(cube, i, reads.number(n, i).pow(3))
          :add => writes.set_number(sum, i, reads.number(square, i) + reads.number(cube, i))
        }
      },
      drain: (edit total, reads) => for i in 0..reads.size { total += reads.number(sum, i) },
    ))

    Console.print("{Numbers.collect().sink}")  // 2499833308335000
    Console.print("slowest: {Numbers.report().slowest().name}")
  }
}
```

- **Fields.** The feed fills in each `input`, the drain sees those and each `output`, and only
  stages see a `temporary`. A field's bytes are 0 until they're written. Use a field only with its
  own graph: **another graph's field silently stands for yours if its position and width match.**
- **Stages** are declared in the order that a plain loop would run them, unless a wait puts one off
  (see Waits). One that's declared by `stage` gets every batch, in order and one at a time, so it
  can keep state in its case, as `discount(given: u64)` does in the demo. A field that's changed in
  place goes in both lists, and is reached through `writes`.
- **`plan`** fails if a stage reads a field before anything writes it, a field is never written, a
  stage has no lanes or lists a field that the graph doesn't have, a wait can't be kept, or two
  stages have one name. `(feed)` and `(drain)` count as taken. A plan can tell you
  `are_side_by_side`, `share_bytes` and `slot_size`.
- **`Reads` and `Writes`** give a field as a `number`, as one record's `bytes`, or as a `column`
  for the whole batch, which is the fastest. `Writes.edit_two` lends two columns at once.
- **`ring`** also takes `Options { batch_size: 4096, batches: 8 }`, which set its size.
  Its memory is taken a batch at a time, as it's needed, but for some 50 bytes a batch at the start.
- **Stalls.** If a stage or the drain stalls, free threads go on with the feed and with all the work
  that doesn't wait for it, until the ring holds `batches` batches. They start within about 10 ms.
  Once the stall ends, a free thread goes on reading the feed, with no longer a pause than that,
  until the backlog has cleared or the ring is full. So a feed that's always ready fills the ring
  after any stall. **Once the ring has been full, the feed may go unread until the backlog has
  cleared,** so give a live feed more `batches` than can arrive in your longest stall.
- **Other tasks** can share a thread with `serve`, and get their turns between its jobs. If one
  keeps that thread busy, the free threads take over its work within about 10 ms.
- **The report** has a row for the feed, each stage and the drain. A stage's time includes wiping
  the fields that it's the first to write. A call is only counted once it returns, so a report
  that's taken during a stall leaves the stall out, and may name another stage as the slowest.

demo/main.stet prices a million orders in five stages, and prints a whole report:

    stet build demo/main.stet -o tmp/demo && tmp/demo

## Failures
The feed, a stage or the drain may fail. The earlier batches are still drained, and the later ones
aren't. Then one of the calls of `serve` fails with the first stage's failure in the first batch
that has one. The others return as usual, and so does a later call, since a ring runs only once. So
go by `collect` to know that all of the input went through.

- **A failed run's states can't be collected,** so whatever the drain kept in its state is lost.
- **Stages may already have worked on later batches,** which are never drained. With lanes, so may
  a stage that waits for the one that failed. If you resume from the failure, that work is repeated.
- **A deadline can hide a failure.** If it passes while earlier batches are still being finished,
  the run ends with `Canceled`, and the failure is lost.
- **The ring doesn't interrupt a feed that's waiting for input.** If each thread catches its own
  `serve`'s failure, the feed's thread only leaves once that call of the feed has returned.

## Waits
Stages that only read the same fields run side by side, so a reply could go out before its message
is journaled. To prevent that, tell the graph which stage waits for which, by their names:

```stet
message = graph.input("message", 8)
graph.stage("journal", :journal, reads: [message])
graph.stage("replicate", :replicate, reads: [message])  // This still runs beside "journal".
graph.stage("reply", :reply, reads: [message])
graph.add_wait("reply", waits_for: "journal")
graph.add_wait("reply", waits_for: "replicate")
```

"reply" now starts a batch only once both of the others have finished that batch.

- **It counts like a wait that comes from a field,** for lanes, stalls and failures, for which
  stages are side by side, and for which temporaries share bytes. But it lets a stage reach no
  more fields than it listed, and a slot is never larger than it would be with none of your waits.
- **Give it at any point before `plan`,** even before its stages are declared. Giving it twice
  changes nothing, and nor does one that the fields already bring about.
- **A stage may wait for one that's declared later.** The plain loop then puts it off, and always
  runs the first-declared stage that has nothing left to wait for. If two stages fail on one batch,
  the run ends with the failure that this loop comes to first. Positions, collected states and a
  report's rows stay in the order that you declared.
- **`plan` refuses** a name that isn't one of your stages', with `:unknown_stage`. It refuses a
  stage that would wait for itself, directly or by way of other waits or fields, with
  `:circular_wait`, which names one of your waits on the circle. Any other problem comes first.

## Lanes
A slow stage that needs nothing from earlier records can work on several batches at once. Declare
it with a starting state for each of its *lanes*. Any other stage has one lane, as do the feed and
the drain.

```stet
type Stage = digest(count: Int) | position

lanes = List.filled(4, Stage.digest(count: 0))
digester = graph.stage_with_lanes("digest", lanes, reads: [message], writes: [digest])

// After the run:
last_lane = Messages.collect_lanes().stages[digester][3]
```

**A stage that must see every record, such as a running total, needs a single lane.** With several,
each lane would silently total just its own batches.

- **Dealing.** Batches are numbered from 0, full or not. Of n lanes, batch b goes to lane b modulo
  n, whatever the threads and timings. `work` is given that lane's state.
- **Order.** A lane takes its batches in order and one at a time. It can start the next once the
  stages that it waits for have finished that batch, even if they're still on an earlier one. A
  stage of one lane and the drain still get every batch in order, and a run fails just as it would
  without lanes. No stage or lane may wait for another to make progress.
- **Results.** `collect_lanes` gives every lane's state, as `stages[position][lane]`. Call it in
  place of `collect`, which gives only each stage's lane 0 and drops the others.
- **The report** has one row for a stage, whose `busy` is the sum over its lanes.
  `report.lanes_of(timing)` gives their `count` and the time of the `busiest`, which is what
  `slowest` goes by:

      (feed)      0.0 ms
      digest    300.0 ms  4 lanes, the busiest 75.0 ms
      position  100.0 ms  slowest
      (drain)     0.0 ms

In bench/lanes, a stage has 2 seconds of work to do. On four threads and four cores, a run took:

| A batch takes | 1 lane | 2 lanes | 4 lanes | 4 lanes, in a ring of 2 batches |
|-|-|-|-|-|
| 1 ms | 2,020 ms | 1,005 ms | 505 ms | 1,005 ms |
| 100 microseconds | 2,045 ms | 1,045 ms | 520 ms | 1,030 ms |
| 20 microseconds | 2,100 ms | 1,145 ms | 585 ms | 1,135 ms |
| 2 microseconds | 2,110 ms | 2,025 ms | 2,380 ms | 2,335 ms |

    stet build bench/lanes/main.stet -o tmp/lanes && tmp/lanes

## Speed
bench/market passes 64-byte messages through six light stages, which reach their fields a record at
a time as the example above does. bench/main.stet times three stages that take whole columns. On
four cores they gave these nanoseconds a record, in about 4 MB of memory:

| Load | 1 thread | 2 threads | 4 threads |
|-|-|-|-|
| The market, with the default options | 12.0 | 6.9 | 4.0 |
| The market, in batches of 256 | 16.5 | 13 to 17 | 17.5 |
| Three stages of 1 multiplication (a plain loop takes 1.2) | 3.2 | 2.0 | 1.6 |
| Three stages of 16 multiplications (a plain loop takes 17) | 25 | 13 | 10 |

    stet build bench/market/main.stet -o tmp/market && tmp/market 300000000 4096 4

- The ring beats a plain loop only if the stages have real work to do.
- Keep batches large. Passing a stage to another core can take a few microseconds, so small batches
  gain only from cores that share a cache. In a small graph of quick stages, the ring times itself
  as it runs, and leaves idle the threads that it finds don't help.
- Side-by-side stages that take 100 microseconds a batch get a thread each. In bench/side_by_side,
  three of them finish 2,000 batches in 210 ms, or in 615 ms if they take 300 microseconds.
- Threads that are left idle look for a stall or a busy thread every 5 ms, so don't start many more
  than can help. They stop looking while the feed is quiet.
- In bench/holdups, a live feed's records were at most 7 ms late after a stall of 2 s, and a busy
  thread held up the drain for at most 8 ms. First stalls and later ones both filled 65,536 batches
  in 13 to 75 ms, and 262,144 in 70 to 285 ms.
- A lane has one thread at a time, so give the slowest stage more lanes, or split it, to go faster.
- Even a million lanes hardly add to the ring's own time on a batch. The exception is a stall in a
  ring with thousands of both lanes and batches: with 10,000 of each, it took 0.5 s to fill.
- Numbers of 8, 4 or 2 bytes are the quickest to reach. A field past a graph's 31st takes over
  twice as long a record, so declare the busiest first, or take it as a `column`.
- A whole batch's inputs are wiped before each call of the feed. If it only brings a few records at
  a time, make `batch_size` small too.
- **More threads can make a very large graph much slower.** The ring's own time on a batch grows
  with the numbers of stages, waits and threads. With 500 brief stages that each wait for 500
  others, a batch takes about 2 ms on one thread, and 50 to 100 ms on four.
- **A wait for a later stage can make a huge graph slow to plan.** Two chains of 1,500 stages take
  up to about 20 seconds with one, and under 0.1 without. bench/large times both of these graphs.
- In a server's request or an isolated task, only serve a ring that was provided inside it.
  Otherwise Stet copies fields and states for each job, so a sink that grows takes quadratic time.

## What's proved and what's only tested
The package makes three promises. Its proofs hold however the threads are timed.

1. **The results equal running the stages one after another on each record.** The order of the work
   is proved: a stage only gets a batch once every stage that it waits for has finished that batch,
   and each lane takes its batches in order and one at a time. That the results and the final states
   then equal a plain loop's is only tested, with random graphs on simulated threads and real ones.
2. **Two stages never work on the same bytes at once if either writes them.** It's proved that the
   ring never gives two threads such work. Moving just the right bytes to each thread is only
   tested.
3. **A slot is reused only after every stage has finished with it.** This is proved, and so is that
   a ring never sets up memory for more batches than `Options.batches`.

These are proved too:
- `plan` accepts a graph exactly when it has none of the problems above. Which of several problems
  it reports is only tested.
- Two stages are side by side exactly when no chain of waits links them. A stage waits for another
  if you told it to, or if it's declared later and one of them writes a field that the other uses.
- Only temporaries share bytes, and only if every stage that uses one waits for every stage that
  uses the other. Sharing never adds a wait. How small a slot is, and that your waits never make it
  larger, are only tested.
- A number reads back as it was stored, and storing it leaves other records and fields alone. No
  field's bytes are reached through a field of another width.
- The ring only leaves a thread idle while another is working, or is on its way to work. While a call
  runs on past 2 ms, a thread that asks for work gets some if any can start.
- `collect` only succeeds if every batch was drained and nothing failed. That it does succeed after
  a good run is only tested.
- `slowest` names the stage whose busiest lane has the longest time in the report.

The rest is only tested:
- Records and states aren't copied, and a field is wiped before it's first written.
- Threads do wake when they're needed. All of the times in this file are only tested or measured,
  as are those in a report.
- A run ends with the right failure, and stops if a thread is canceled or panics.
- The code between the proved parts is right. It records what you declare, takes the lock, and calls
  the right one of your functions with the right fields and state.
- A valid call doesn't panic. Each proof is only about calls that return.

## What's checked as it runs
A stage panics if it reaches for a field that it didn't declare or a record outside its batch, or
stores a number that doesn't fit. So does a feed that returns more records than a batch holds.
`Reads`, `Writes` and `share_bytes` panic on another graph's field, unless this graph has one of the
same width in the same position.

The ring also checks itself. It panics if it would let a stage use a column that another thread
has to itself.
