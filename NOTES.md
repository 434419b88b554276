# Notes

## Open questions
- **Is rule 8 worth its cost in small batches?** bench/market was to keep its speed, apart from the
  width check. It has in batches of 4,096, but in batches of 256 rule 8 costs about 4%, and about
  25% where two threads' cores share a cache. Any job may stall, so a thread has to hand each back
  under the lock before it starts the next. Claiming several at once would be as fast as before,
  but a stall would then stop the other stages that its thread had claimed. Here rule 8 wins.

## Rules that always hold
1. I get the results that I'd get by running my stages one after another on each record.
2. Two stages never work on the same bytes at once if either writes them.
3. A slot is reused only after every stage has finished with it.
4. Temporary fields share bytes only if one is finished with before the other is first written.
5. A stage that reads a field which nothing has written is refused before any thread starts.
6. My records stay put: handing a batch from stage to stage never copies it, unless a thread is
   isolated from its ring (see below).
7. The ring never gets stuck while there's work left.
8. While a stage or the drain stalls and a thread is free, my feed is read until the ring is full,
   and never beyond that. Every stage that doesn't wait for the stalled one goes on too. That starts
   within about 10 ms, however quick the earlier batches were.
9. No field's bytes are read or changed through a field of another width.

## Other rules
- A record's bytes needn't be next to each other. A batch keeps each field in a column of its own.
- A stage has one thread at a time, and takes its batches in order.
- A ring runs once. A later `serve` on a failed ring just returns, and `collect` tells whether all
  went well.
- A failure is exact to the batch, and not to the record: none of its batch is drained.
- Stages that share no written field are in no order, and nor are their other effects, such as
  printing. To order two, have the first write a field that the second reads.
- A field of another graph stands for this graph's field in the same position. If there's none,
  or if their widths differ, `plan` refuses it, and `Reads`, `Writes` and `share_bytes` panic.
- A temporary takes over the whole of another's bytes. Two narrow ones never split a wide one.
- The feed may fill only part of a batch. That batch goes round as it is, and the input goes on.
- When a run fails, stages may already have worked on later batches.
- Canceling one thread's `serve`, or its deadline passing, stops the whole ring with `Canceled`.
  Once the run is over, it changes nothing.
- If a panic or a limit stops one thread, and the program contains it, the others fail with
  `Canceled` a second after one of them runs out of work, unless the run is over by then. That
  second lets the program pass on the panic itself. Earlier batches may be left undrained.
- Rule 6 doesn't hold if `serve` is called in a server's request, a pool task or `tasks.isolated`,
  and the ring was provided outside that. Stet's runtime then copies the columns and the states that
  a thread takes for itself, each time. Such a thread isn't refused, and the results are the same.
- Stages that may run side by side, and that each take 100 microseconds or more on a batch, do so
  when there are free threads. The ring goes by their mean times, and takes about 2 ms to notice
  that those have changed.
- While a batch takes under a millisecond in all, and no two stages take 75 microseconds, one thread
  takes it through all of them, and threads work side by side only on different batches. The ring
  then holds at most one batch for each thread, and fewer if that's faster, until a job stalls. But
  stages of 15 microseconds are shared out too, if they and the threads both outnumber `batches`.
- A job has stalled once it has run for 2 ms, even if its thread has only lost its core.
- No stage may wait for another stage to make progress.
- A report times the feed and the drain too, and a stage's time includes any waits inside it. While
  one thread does all the work, that also has the ring's own time between jobs, some 30 ns each.
