# Notes

## Rules that always hold
1. I get the results that I'd get by running my stages one after another on each record, with
   the state of its batch's lane. The same goes for the final states.
2. Two stages never work on the same bytes at once if either writes them.
3. A slot is reused only after every stage has finished with it, in whatever order lanes finish.
4. Temporary fields share bytes only if one is finished with before the other is first written.
5. A stage that reads a field which nothing has written is refused before any thread starts.
6. My records stay put: handing a batch from stage to stage never copies it, unless a thread is
   isolated from its ring (see below).
7. The ring never gets stuck while there's work left.
8. While a lane or the drain stalls and a thread is free, my feed is read until the ring is full,
   and never beyond that. Every lane that can start goes on too. That starts within about 10 ms,
   however quick the earlier batches were. Every stall fills the ring about as quickly as the first.
9. No field's bytes are read or changed through a field of another width.
10. A lane gets just its own batches, each once and in order, and no two threads ever hold its state
    at once. Of n lanes, batch b goes to lane b modulo n.
11. A stage never starts a batch before each stage that I told it to wait for has finished it.
12. Stages that no chain of waits links, whether mine or the fields', are side by side.
13. Once a stall ends, a free thread goes on reading my feed, with no pause of more than about
    10 ms, until the backlog has cleared or the ring is full. Once the ring has been full, the feed
    may be held back.
14. A thread that's busy elsewhere, between the ring's jobs, doesn't hold the ring up. Within about
    10 ms, the free threads go on with all the work that can start.
15. A slot is never larger than it is in the same graph with none of my waits.

## Other rules
- A record's bytes needn't be next to each other. A batch keeps each field in a column of its own.
- A lane can start its next batch once the stages that it waits for have finished that batch, even
  if they're still on an earlier one.
- A stage may wait for one that's declared after it. It's then put off in the plain loop of rule 1,
  which always runs the first-declared stage that has nothing left to wait for. That order also
  decides between two failures in one batch. Positions and a report's rows stay as declared.
- `plan` refuses a stage that would wait for itself, directly or by way of other waits or fields. A
  wait never turns round two stages that a field puts in order.
- Of one stage's problems, `plan` reports a repeated name first, then no lanes, and then its fields.
- A wait's problems come after all others: first the earliest name that isn't a stage's, and then a
  circle. A wait can't name `(feed)` or `(drain)`.
- A new version may add a case to `Problem` or a field to `Report`, so a program that lists them all
  may need a line changed.
- A ring runs once. A later `serve` on a failed ring just returns, and `collect` tells whether all
  went well.
- A failure is exact to the batch, and not to the record: none of its batch is drained.
- Stages that are side by side are in no order, and nor are their other effects, such as printing.
  To order two, use `add_wait`.
- A field of another graph stands for this graph's field in the same position. If there's none,
  or if their widths differ, `plan` refuses it, and `Reads`, `Writes` and `share_bytes` panic.
- A temporary takes over the whole of another's bytes. Two narrow ones never split a wide one.
- The feed may fill only part of a batch. That batch goes round as it is, and the input goes on.
- When a run fails, stages may already have worked on later batches.
- Canceling one thread's `serve`, or its deadline passing, stops the whole ring with `Canceled`.
  Once the run is over, it changes nothing.
- If a panic or a limit stops one thread, and the program contains it, the others fail with
  `Canceled` a second after one of them runs out of work, unless the run is over by then. That
  second lets the program pass on the panic itself. Earlier batches may be left undrained.
- Rule 6 doesn't hold if `serve` is called in a server's request, a pool task or `tasks.isolated`,
  and the ring was provided outside that. Stet's runtime then copies the columns and the states that
  a thread takes for itself, each time. Such a thread isn't refused, and the results are the same.
- Stages that may run side by side, and that each take 100 microseconds or more on a batch, do so
  when there are free threads. The ring goes by their mean times, and takes about 2 ms to notice
  that those have changed.
- So do lanes that take 100 microseconds or more on a batch, if the ring has room. For those it goes
  by each batch's time, so quick lanes don't hide slow ones.
- While a batch takes under a millisecond in all, no two stages take 75 microseconds, and stages of
  several lanes haven't taken that long twice in about 2 ms, one thread takes a batch through all
  the stages, and threads work side by side only on different batches. The ring then holds at most
  one batch for each thread, and fewer if that's faster, until a job stalls. But stages of 15
  microseconds are shared out too, if they and the threads both outnumber `batches`.
- A backlog has cleared once the ring holds no more batches than it has jobs running. Until then the
  feed comes before other work, as long as another thread is on a job that hasn't stalled. The same
  goes for a backlog that's left when slow batches turn quick.
- A job has stalled once it has run for 2 ms, even if its thread has only lost its core.
- A thread that runs another task while a call of the feed, a stage or the drain waits is still in
  that job, which then stalls. A `serve` only returns once its own thread is free.
- No stage or lane may wait for another to make progress.
- A report times the feed and the drain too, and a stage's time includes any waits inside it. While
  one thread does all the work, that also has the ring's own time between jobs, some 30 ns each.
  Time that a thread gives to other tasks between calls belongs to no row.
