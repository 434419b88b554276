# stagering

A ring whose records stay put while a graph of stages works on them, on several threads. Each stage
says which fields it reads and writes. From that the package works out, before any thread starts,
which stages may run side by side and which temporary fields can share bytes. You get the results of
running the stages one after another on each record, and a report that names the slowest.

## Using it
Add the package with `stet add PATH/TO/THIS/FOLDER me/stagering`, and put `may use Clock, tasks`
under its entry in your package.stet.

```stet
import cores
import me/stagering { Graph, Ring }

type Stage = square | cube | add

// The types are those of the stages' states, the feed's and the drain's.
locked port Numbers = Ring<Stage, (), u64>

fn main() {
  var graph = Graph<Stage>.new()
  n = graph.input("n", 4)  // Widths are in bytes.
  square = graph.temporary("square", 8)
  cube = graph.temporary("cube", 8)
  sum = graph.output("sum", 8)
  graph.stage("square", :square, reads: [n], writes: [square])
  graph.stage("cube", :cube, reads: [n], writes: [cube])  // This runs beside "square".
  graph.stage("add", :add, reads: [square, cube], writes: [sum])

  with Numbers = graph.plan().ring(source: (), sink: u64(0)) {
    cores.each(cores.count(), _ => stagering.serve(
      Numbers,
      feed: (edit _, edit writes) => {
        size = min(writes.size, 10_000 - writes.first)
        for i in 0..size { writes.set_number(n, i, u64(writes.first + i)) }
        size  // 0 ends the input.
      },
      work: (edit stage, reads, edit writes) => for i in 0..reads.size {
        match stage {
          :square => writes.set_number(square, i, reads.number(n, i).pow(2))
          :cube => writes.set_number(cube, i, reads.number(n, i).pow(3))
          :add => writes.set_number(sum, i, reads.number(square, i) + reads.number(cube, i))
        }
      },
      drain: (edit total, reads) => for i in 0..reads.size { total += reads.number(sum, i) },
    ))

    Console.print("{Numbers.collect().sink}")  // 2499833308335000
    Console.print("slowest: {Numbers.report().slowest().name}")
  }
}
```

- **Fields.** The feed fills in each `input`, the drain sees those and each `output`, and only
  stages see a `temporary`. A field's bytes are 0 until they're written. Use a field only with its
  own graph: **another graph's field silently stands for yours if its position and width match.**
- **Stages** are declared in the order that a plain loop would run them, unless a wait puts one off
  (see Waits). One that's declared by `stage` gets every batch, in order and one at a time, so it
  can keep state in its case, as `discount(given: u64)` does in the demo. A field that's changed in
  place goes in both lists, and is reached through `writes`.
- **`plan`** fails if a stage reads a field before anything writes it, a field is never written, a
  stage has no lanes, a wait can't be kept, or two stages have one name. `(feed)` and `(drain)`
  count as taken. A plan can tell you `are_side_by_side`, `share_bytes` and `slot_size`.
- **`Reads` and `Writes`** give a field as a `number`, as one record's `bytes`, or as a `column`
  for the whole batch, which is the fastest. `Writes.edit_two` lends two columns at once.
- **`ring`** also takes `Options { batch_size: 4096, batches: 8 }`, which set its size.
  Its memory is taken a batch at a time, as it's needed, but for some 50 bytes a batch at the start.
- **Stalls.** If a lane or the drain stalls, free threads go on with the feed and with every lane
  that doesn't wait for it, until the ring holds `batches` batches. They start within about 10 ms.
  Once the stall ends, a free thread goes on reading the feed, with no longer a pause than that,
  until the backlog has cleared or the ring is full. So a feed that's always ready fills the ring
  after any stall. **Once the ring has been full, the feed may go unread until the backlog has
  cleared,** so give a live feed more `batches` than can arrive in your longest stall.
- **Other tasks** can share a thread with `serve`, and get their turns between its jobs. If one
  keeps that thread busy, the free threads take over its work within about 10 ms.
- **Failures.** The feed, a stage or the drain may fail. The earlier batches are still drained, and
  the later ones aren't. Then one of the calls of `serve` fails with the first stage's failure in
  the first batch that has one. The others return as usual, and so does a later call, since a ring
  runs only once. So go by `collect` to know that all of the input went through.

demo/main.stet prices a million orders in five stages, and prints a whole report:

    stet build demo/main.stet -o tmp/demo && tmp/demo

## Waits
Stages that only read the same fields run side by side, so a reply could go out before its message
is journaled. To prevent that, tell the graph which stage waits for which, by their names:

```stet
message = graph.input("message", 8)
graph.stage("journal", :journal, reads: [message])
graph.stage("replicate", :replicate, reads: [message])  // This still runs beside "journal".
graph.stage("reply", :reply, reads: [message])
graph.add_wait("reply", waits_for: "journal")
graph.add_wait("reply", waits_for: "replicate")
```

"reply" now starts a batch only once both of the others have finished that batch.

- **It counts like a wait that comes from a field,** for lanes, stalls and failures, for which
  stages are side by side, and for which temporaries share bytes. But it lets a stage reach no
  more fields than it listed, and a slot is never larger than it would be with none of your waits.
- **Give it at any point before `plan`,** even before its stages are declared. Giving it twice
  changes nothing, and nor does one that the fields already bring about.
- **A stage may wait for one that's declared later.** The plain loop then puts it off, and always
  runs the first-declared stage that has nothing left to wait for. If two stages fail on one batch,
  the run ends with the failure that this loop comes to first. Positions, collected states and a
  report's rows stay in the order that you declared.
- **`plan` refuses** a name that isn't one of your stages', with `:unknown_stage`. It refuses a
  stage that would wait for itself, directly or by way of other waits or fields, with
  `:circular_wait`, which names one of your waits on the circle. Any other problem comes first.

## Lanes
A slow stage that needs nothing from earlier records can work on several batches at once. Declare
it with a starting state for each of its *lanes*. Any other stage has one lane, as do the feed and
the drain.

```stet
type Stage = digest(count: Int) | position

lanes = List.filled(4, Stage.digest(count: 0))
digester = graph.stage_with_lanes("digest", lanes, reads: [message], writes: [digest])

// After the run:
last_lane = Messages.collect_lanes().stages[digester][3]
```

**A stage that must see every record, such as a running total, needs a single lane.** With several,
each lane would silently total just its own batches.

- **Dealing.** Batches are numbered from 0, full or not. Of n lanes, batch b goes to lane b modulo
  n, whatever the threads and timings. `work` is given that lane's state.
- **Order.** A lane takes its batches in order and one at a time. It can start the next once the
  stages that it waits for have finished that batch, even if they're still on an earlier one. A
  stage of one lane and the drain still get every batch in order, and a run fails just as it would
  without lanes. Don't have one lane wait for another to make progress.
- **Results.** `collect_lanes` gives every lane's state, as `stages[position][lane]`. Call it in
  place of `collect`, which gives only each stage's lane 0 and drops the others.
- **The report** has one row for a stage, whose `busy` is the sum over its lanes.
  `report.lanes_of(timing)` gives their `count` and the time of the `busiest`, which is what
  `slowest` goes by:

      (feed)      0.0 ms
      digest    300.0 ms  4 lanes, the busiest 75.0 ms
      position  100.0 ms  slowest
      (drain)     0.0 ms

In bench/lanes, a stage has 2 seconds of work to do. On four threads and four cores, a run took:

| A batch takes | 1 lane | 2 lanes | 4 lanes | 4 lanes, in a ring of 2 batches |
|-|-|-|-|-|
| 1 ms | 2,020 ms | 1,005 ms | 505 ms | 1,005 ms |
| 100 microseconds | 2,045 ms | 1,045 ms | 520 ms | 1,030 ms |
| 20 microseconds | 2,100 ms | 1,145 ms | 585 ms | 1,135 ms |
| 2 microseconds | 2,110 ms | 2,025 ms | 2,380 ms | 2,335 ms |

    stet build bench/lanes/main.stet -o tmp/lanes && tmp/lanes

## Speed
bench/market passes 64-byte messages through six light stages, which reach their fields a record at
a time as the example above does. bench/main.stet times three stages that take whole columns. On
four cores they gave these nanoseconds a record, in about 4 MB of memory:

| Load | 1 thread | 2 threads | 4 threads |
|-|-|-|-|
| The market, with the default options | 12.0 | 6.9 | 4.0 |
| The same, if fields' widths weren't checked | 11.1 | 6.6 | 3.8 |
| The market, in batches of 256 | 16.5 | 13 to 17 | 17.5 |
| The same, if fields' widths weren't checked | 15.1 | 13 to 16 | 16 |
| Three stages of 1 multiplication (a plain loop takes 1.2) | 3.2 | 2.0 | 1.6 |
| Three stages of 16 multiplications (a plain loop takes 17) | 25 | 13 | 10 |

    stet build bench/market/main.stet -o tmp/market && tmp/market 300000000 4096 4

- The ring beats a plain loop only if the stages have real work to do.
- Keep batches large. Passing a stage to another core can take a few microseconds, so small batches
  gain only from cores that share a cache. The ring times itself as it runs, and leaves idle any
  threads that would slow it down.
- Side-by-side stages that take 100 microseconds a batch get a thread each. In bench/side_by_side,
  three of them finish 2,000 batches in 210 ms, or in 615 ms if they take 300 microseconds.
- Threads that are left idle look for a stall or a busy thread every 5 ms, so don't start many more
  than can help. They stop looking while the feed is quiet.
- In bench/holdups, a live feed's records were at most 7 ms late after a stall of 2 s, and a busy
  thread held up the drain for at most 8 ms. First stalls and later ones both filled 65,536 batches
  in 13 to 75 ms, and 262,144 in 70 to 285 ms.
- A lane has one thread at a time, so give the slowest stage more lanes, or split it, to go faster.
- Even a million lanes hardly add to the ring's own time on a batch. The exception is a stall in a
  ring with thousands of both lanes and batches: with 10,000 of each, it took 0.5 s to fill.
- Checking a field's width costs the market about 8%, and up to 35% in a loop that does nothing but
  reach fields. A `column` is checked only once.
- Numbers of 8, 4 or 2 bytes are the quickest to reach. A field past a graph's 31st takes over
  twice as long a record, so declare the busiest first, or take it as a `column`.
- A whole batch's inputs are wiped before each call of the feed. If it only brings a few records at
  a time, make `batch_size` small too.
- The ring's own time on a batch grows with the square of the number of stages, to as much as
  2 ms for 1,000.
- In a server's request or an isolated task, only serve a ring that was provided inside it.
  Otherwise Stet copies fields and states for each job, so a sink that grows takes quadratic time.

## What's proved
**The plan**
- A graph is accepted exactly when all of these hold:
  - Its stages, feed and drain have different names.
  - Each stage has a lane, and lists only declared fields, going by position and width.
  - Every field is written, and none is read before that.
  - Every wait names declared stages, and the waits, yours and the fields', make no circle.
- A stage waits directly for another exactly when you told it to, or when it's declared later and
  one of them writes a field that the other uses. Two stages `are_side_by_side` exactly when no
  chain of such waits leads from one to the other.
- Two fields share bytes only if both are temporaries, and every stage that uses one waits for every
  stage that uses the other. Each field has room for its width. That any bytes do get shared, how
  small a slot is, and that waits never make it larger, are only tested.
- A ring orders its stages just as its plan says, so sharing bytes never adds a wait. It gives each
  stage as many lanes as it has starting states.

**The threads.** A *job* is the work of one stage, the feed or the drain on one batch. A thread holds
one job at a time. These hold however the threads are timed:
- Two threads never hold jobs on the same bytes if either job writes them.
- A stage is only given a batch once each stage that it waits for has finished that batch. That goes
  for your waits and the fields'.
- Once they have, and its lane has finished its earlier batches, the job can start, unless it comes
  after a failure.
- A lane takes its batches in order and one at a time, so two threads never hold jobs in one lane.
- A thread does its job once. The job only counts as finished if it didn't fail or end the input.
- A batch's memory is kept for it until every stage has finished it. A ring never sets up memory for
  more batches than `Options.batches`.

**Waiting for work.** These are about what the ring tells its threads. That a thread does wake, and
how soon, are only tested.
- A thread is only told to wait while another is working, or is on its way to a job that's kept for
  it.
- The ring never forgets a waiting thread, and calls them all when the run ends.
- A job that has run for 2 ms has stalled. While it runs on, a thread that asks for work gets some
  if any job can start.
- During a stall or a backlog that it has noticed, or while it finds the batches slow, the ring
  calls a waiting thread whenever it hands out one job and has another ready.
- At other times it may hold jobs back for speed. But a thread that asks for work is never refused
  a job because it's kept for another that has begun none for 2 ms.
- A thread is only told to wait without a timer if no job can start, and it's called before one can.

**The end of a run**
- A run is only *over* once every job before the end of the input, or before the first failure, is
  finished. A thread that leaves sooner cancels the ring. Once a run is over, nothing can cancel it.
- `serve` only succeeds if the run is over, which a failed run can be too. `collect` only succeeds
  if the run is over and no job has failed. That one `serve` does report a failure, and that
  `collect` does succeed after a good run, are only tested.

**The fields**, whatever their widths and however many there are
- A number reads back as it was stored, and `Reads` and `Writes` give the same number for the same
  bytes. Storing a number, or changing a record's `bytes`, leaves other records and fields alone.
- `Reads` shows a stage just the fields that it only reads, each from its own column. That it's
  handed the right stage's list of fields is only tested.
- `Reads` and `Writes` never reach a field's bytes through a field of another width. `share_bytes`
  only answers for fields whose widths and positions the graph has.

**The report**
- `slowest` names the stage whose busiest lane has the longest time in the report, or the first of
  them in a tie. The times themselves are only tested.
- A ring starts with a different name for each row of its report.

## What's only tested
Each proof is about a call that returns, either under the ring's lock or on one thread. That a valid
call doesn't panic is only tested, and so is the code between the proved parts:
- recording the fields, stages and waits that you declare in the graph that `plan` then checks
- moving a batch's columns and its lane's state to a thread and back, wiping a field before its
  first write, which also gives its column the declared width, shortening a batch, and `edit_two`
- collecting each lane's state, and adding up the lanes' times and finding the busiest
- giving each stage its own states when a wait has put one off
- passing each job to the right one of `feed`, `work` and `drain`
- the lock, and getting a wake from that list to the thread that waits for it
- a thread's telling the ring the time, and coming back when its timer runs out
- a thread's handing its job back before its other tasks get a turn
- noticing that a panic has stopped a thread, which the proofs count as still working.

Which problem `plan` reports for a graph that it refuses is only tested.

A whole run is only tested too:
- The results and every lane's final state equal a plain loop's. Random graphs, with lanes and
  waits and without, are tried on simulated threads and on real ones.
- Records aren't copied. Simulated threads count their allocations, and real ones their peak memory,
  on Linux. Nor are lanes' states, on simulated threads.
- Which failure a run ends with, and cancellation, on simulated threads and on real ones.
- That a stall fills the ring, within 10 ms on simulated threads, and untimed on real ones. Later
  stalls fill a large ring too, within 5 s on real threads.
- That the feed is read while a backlog clears, on simulated threads.
- That free threads take over from a busy one, within 10 ms on simulated threads, and untimed on
  real ones.
- That a report's rows have just the time inside their calls, on simulated threads with other tasks.
- That free threads do take up lanes and stages that may run side by side, the timings themselves,
  and how the ring chooses its pace from them.

## What's checked as it runs
A stage panics if it reaches for a field that it didn't declare or a record outside its batch, or
stores a number that doesn't fit. So does a feed that returns more records than a batch holds.
`Reads`, `Writes` and `share_bytes` panic on another graph's field, unless this graph has one of the
same width in the same position.

The ring also checks itself. It panics if it would let a stage use a column that another thread
has to itself.
