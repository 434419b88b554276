# Notes

## Rules that always hold
1. I get the results that I'd get by running my stages one after another on each record, with
   the state of its batch's lane. The same goes for the final states.
2. Two stages never work on the same bytes at once if either writes them.
3. A slot is reused only after every stage has finished with it, in whatever order lanes finish.
4. Temporary fields share bytes only if one is finished with before the other is first written.
5. A slot is never larger than it is in the same graph with none of my waits.
6. A stage that reads a field which nothing has written is refused before any thread starts.
7. No field's bytes are read or changed through a field of another width.
8. My records stay put: handing a batch from stage to stage never copies it. The exception is a
   `serve` in a server's request, a pool task or `tasks.isolated`, on a ring that was provided
   outside that. Such a thread isn't refused, and the results are the same.
9. A lane gets just its own batches, each once and in order, and no two threads ever hold its state
   at once. Of n lanes, batch b goes to lane b modulo n.
10. A stage never starts a batch before each stage that I told it to wait for has finished it.
    Stages that no chain of waits links, whether mine or the fields', are side by side.
11. The ring never gets stuck while there's work left. If a job stalls, or a thread is busy
    elsewhere between jobs, the free threads go on with all the work that can start. They do so
    within about 10 ms, however quick the earlier batches were.
12. While a lane or the drain stalls, and then until its backlog has cleared, a free thread reads my
    feed with no pause of more than about 10 ms. It never reads beyond a full ring, and once the
    ring has been full, the feed may be held back. Every stall fills the ring about as quickly as
    the first.

## Other rules
**Fields**
- A record's bytes needn't be next to each other. A batch keeps each field in a column of its own.
- A temporary takes over the whole of another's bytes. Two narrow ones never split a wide one.
- The feed may fill only part of a batch. That batch goes round as it is, and the input goes on.

**Problems**
- Of one stage's problems, `plan` reports a repeated name first, then no lanes, and then its fields.
  Of the waits' problems, it reports the earliest name that isn't a stage's, and then a circle.
- A wait can't name `(feed)` or `(drain)`, and never turns round two stages that a field puts in
  order.
- A new version may add a case to `Problem` or a field to `Report`, so a program that lists them all
  may need a line changed.

**A run that ends early**
- A failure is exact to the batch, and not to the record: none of its batch is drained.
- Canceling one thread's `serve`, or its deadline passing, stops the whole ring with `Canceled`.
  Once the run is over, it changes nothing.
- If a panic or a limit stops one thread, and the program contains it, the others fail with
  `Canceled` a second after one of them runs out of work, unless the run is over by then. That
  second lets the program pass on the panic itself. Earlier batches may be left undrained.

**Threads**
- Stages that are side by side are in no order, and nor are their other effects, such as printing.
- Stages that may run side by side, and that each take 100 microseconds or more on a batch, do so
  when there are free threads. So do lanes that take that long, if the ring has room. The ring goes
  by stages' mean times, and takes about 2 ms to notice that those have changed. For lanes it goes
  by each batch's time, so quick lanes don't hide slow ones.
- While a batch takes under a millisecond in all, no two stages take 75 microseconds, and stages of
  several lanes haven't taken that long twice in about 2 ms, one thread takes a batch through all
  the stages, and threads work side by side only on different batches. The ring then holds at most
  one batch for each thread, and fewer if that's faster, until a job stalls. But stages of 15
  microseconds are shared out too, if they and the threads both outnumber `batches`.
- A job has stalled once it has run for 2 ms, even if its thread has only lost its core, or is
  running another task while my call waits.
- A backlog has cleared once the ring holds no more batches than it has jobs running. Until then the
  feed comes before other work, as long as another thread is on a job that hasn't stalled. The same
  goes for a backlog that's left when slow batches turn quick.
- A `serve` only returns once its own thread is free.

**The report**
- A stage's time includes any waits inside its calls. While one thread does all the work, it also
  has the ring's own time between jobs, some 30 ns each. Time that a thread gives to other tasks
  between calls belongs to no row.
