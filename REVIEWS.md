# Reviews

## 2027-01-08, at a529562
I found three bugs. None of them changes a record or a stage's state.

I called the package from another project, on four cores. 20,000 random graphs agreed with a plain
loop of my own: 6,922 were refused for a circle, and the rest ran on 1 to 7 real threads. They mixed
waits, lanes, widths of 1 to 20, up to 45 fields, partial batches, stalls, several failures in one
batch and isolated threads. I also tried README.md's example, a graph with no stages, odd names in
waits, a ring inside a stage, a second `serve`, large graphs and rings, and the gaps listed below.

### 1. A large ring's second stall can take minutes to fill it
**Input.** One stage, "journal", reads an input of 8 bytes. The options are
`{ batch_size: 1, batches: 524_288 }`, there are four threads, and the feed has 2,000,000 records
ready. "journal" stalls on records 1,000 and 1,001,000, each time until the ring is full.

**Right answer.** The ring fills about as quickly both times. Rule 8 of NOTES.md says that the feed
is read until the ring is full, and README.md only warns of a slow fill with thousands of lanes. A
ring this large is how one would ride out a journal's stalls, if messages come one at a time.

**What it did.**

| `batches` | Filling it in the first stall | In the second |
|-|-|-|
| 65,536 | 40 ms | 1.4 s |
| 131,072 | 80 ms | 11 s |
| 262,144 | 140 ms | 31 s and 44 s, in two runs |
| 524,288 | 230 ms | 73% full after 200 s, when I ended the stall |

With 262,144 batches and stalls cut off at 1 s, the first stall took in 262,144 records, and the
second just 44,797 in one run and 13,789 in another. Stalls in the drain slow down too.

### 2. The report charges stages for another task's time, and can name the wrong slowest
**Input.** Stage "slow" changes an input in place and computes for 80 microseconds. Stage "quick"
reads it and computes for 30. Neither ever waits. 2,000 batches of one record go through one `serve`,
which is one side of a `tasks.race`. The other side keeps sleeping for 1 ms and computing for 5 ms.

**Right answer.** "slow" has 160 ms and is the slowest, and "quick" has 60 ms, as they do without
the other task. SPEC.md says that the report identifies the slowest stage, and `Timing.busy` is
documented as the time spent in the stage's calls, without any spent waiting for a thread.

**What it did.** It reported `slow 160.3 ms` and `quick 731.4 ms  slowest`. Three runs of four named
"quick", and the fourth gave "slow" 726 ms.

Two calls of `serve` in one `tasks.all` get wrong times too, with no other task. Stages of 900 and
200 microseconds on 200 batches were given 200 ms and 174 ms, where 180 ms and 40 ms are right.

### 3. Adding a wait can double a slot's size
**Input.** A graph has an input n and an output x of 8 bytes, temporaries t and u of 4,096, and a
temporary s of 4.

```stet
graph.stage("decode", 0, reads: [n], writes: [t, x])
graph.stage("journal", 1, reads: [n], writes: [s])
graph.stage("encode", 2, reads: [x], writes: [u])
graph.add_wait("journal", waits_for: "decode")
```

**Right answer.** `slot_size()` is 4,116, as it is without the last line. README.md says that a wait
"takes no room in a slot", and t is still finished with before u is written.

**What it did.** t and u stopped sharing their bytes, and `slot_size()` was 8,208. Waits also made
the slot larger in 6 of the 13,078 random graphs that ran.

### For the owner to decide
I tried each of these. All but the last three are documented, but each could hurt a user.
- **Another graph's field is accepted** if its position and width match. A stage that wrote 99 to
  another graph's "account" changed this graph's "price" from 5 to 99, with no warning.
- **`collect` drops all lanes but the first.** Four lanes counted 100 records, and it gave 25.
- **A second `serve` on a failed ring succeeds,** here with 5 records of 20 drained. So a retry looks
  like a success, unless the program calls `collect`.
- **A failed run's sink can't be had,** since `collect` fails. What the drain kept there is lost.
- **Lanes work past a failure.** With two lanes each for "journal" and "reply", which waits for it,
  the journal stalled and then failed on record 5. "reply" had by then done 6, 8, 10 and 12, which
  were journaled but never drained. A program that resumes from record 5 would reply to them again.
- **An isolated thread isn't refused,** though its copying takes quadratic time. Gathering 8 million
  numbers in the sink took 29 s in `tasks.isolated`, and 12 ms outside it.
- **A report that's taken during a stall leaves the stall out.** 200 ms into the journal's stall
  above, it gave "journal" 0.0 ms and named "reply" as the slowest.
- **A failure doesn't interrupt a quiet feed** if each thread catches its own `serve`'s failure. The
  run failed after 20 ms, and the feed's thread only returned once its wait of 3 s was over.
- **One wait for a later stage can make a huge graph slow to plan.** Two chains of 1,500 stages took
  40 ms, and 16 s once the first stage waited for the last. Two of 500 took 7 ms and 0.6 s.

## 2027-01-08, at 8c8244e
I found one more bug, which costs time and changes no result. The code is as it was for the review
above, so I looked elsewhere, again from another project on four cores.

These all came out right:
- files kept in the feed's and a stage's state, on plain threads and isolated ones
- a feed that reads standard input and a drain that prints, with 200,000 lines kept in order
- sums of floats, which equaled a plain loop's exactly
- a CPU limit that stops one of four threads, in some 1,700 runs, none of which left another waiting
- the ticket's stall in case 2, with one, two or four calls of `serve` on each thread
- 16 to 512 lanes that each wait for 10 ms, with a task for each.

### 1. More threads can make a large graph many times slower
**Input.** 1,000 stages each read one input of 8 bytes, and compute for about 2 microseconds on a
batch. Each of the last 500 is told to wait for each of the first 500. The options are
`{ batch_size: 1, batches: 8 }`, and the feed has 3,000 records ready. Nothing stalls.

**Right answer.** Four threads take no longer than one, which took 6.8 s. README.md says that the
ring "leaves idle any threads that would slow it down", and that its own time on a batch is "as much
as 2 ms for 1,000" stages.

**What it did.** Four threads took 125 s, or 42 ms a batch. Smaller graphs and graphs without
`add_wait` slow down too. These are the milliseconds a batch, in two runs of 300 batches:

| Graph | 1 thread | 2 threads | 4 threads |
|-|-|-|-|
| The one above | 2.5 to 2.8 | 16 to 20 | 37 to 39 |
| 200 stages that wait for 200 others, each taking 4 microseconds | 1.6 | 2.3 | 6.2 to 6.6 |
| 1,000 stages of 2 microseconds, all side by side | 2.1 to 2.2 | 5.1 | 7.8 to 8.3 |
| 500 empty stages write a temporary each, and 500 more list all of those as read | 9.3 to 9.8 | 40 to 44 | 64 to 78 |

Many lanes do the same. One stage had 1,024 lanes that each sleep for 10 ms, in a ring of 1,024
batches, with 1,024 tasks calling `serve`. 102,400 batches took 1.1 s with the tasks on one thread,
and 2.6 s with them spread over four.

### For the owner to decide
- **Another task on one thread can stop the whole ring,** though the other threads are free. Four
  threads served two side-by-side stages of 1 ms, and a task on one of them computed for 500 ms,
  outside any stage. Nothing was drained for those 500 ms, in 19 runs of 20. Likewise, when four
  threads each served two rings, a 500 ms stall in one stopped the other in 5 runs of 20. README.md
  doesn't say that a ring needs threads of its own.
- **After a stall, the feed can go unread while the backlog clears,** though the ring has room.
  Records came every 400 microseconds into a ring of 16,384 batches of one, and a journal of 200
  microseconds stalled for 2 s. The feed was read all through the stall. Then it wasn't called for
  1 s, with the ring under a third full, in two runs of three, and for 0.35 s in the third. NOTES.md
  allows this for light batches, but a feed that reads datagrams would lose them.
- **A stage's time includes wiping the fields that it's the first to write.** A stage that did
  nothing, but listed an output of 1,024 bytes, was given 337 ms and named the slowest. One that
  computed for 100 ms was given that. The wiping does hold the run up, but `Timing.busy` is
  documented as the time in the stage's calls, so a user would look in the wrong place.
- **A deadline hides a failure that has already happened.** "check" failed on batch 5 while
  "journal" stalled on batch 4, and then a deadline of 200 ms passed. The run ended with `Canceled`,
  as NOTES.md says, and the failure couldn't be had from `serve`, `collect` or the report.
