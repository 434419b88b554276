# Notes

## Open questions
- **Must a record's bytes be next to each other?** SPEC.md doesn't say. Here the ring is cut into
  pages of one batch each, and a page keeps each field in a column of its own. That's what lets two
  threads own different fields of the same records.
- **May one stage run on several threads?** SPEC.md gives each stage one cursor, so no: a stage
  takes its batches one at a time and in order, and may keep state from one to the next.

## Rules that always hold
1. I get the results that I'd get by running my stages one after another on each record.
2. Two stages never work on the same bytes at once if either writes them.
3. A slot is reused only after every stage has finished with it.
4. Temporary fields share bytes only if one is finished with before the other is first written.
5. A stage that reads a field which nothing has written is refused before any thread starts.
6. My records stay put: handing a batch from stage to stage never copies it.
7. The ring never gets stuck while there's work left.

## Other rules
- Stages that share no written field are in no order, and nor are their other effects, such as
  printing. To order two, have the first write a field that the second reads.
- A field of another graph is refused, unless this graph has one of the same width in the same
  position. Then it stands for that one.
- A temporary takes over the whole of another's bytes. Two narrow ones never split a wide one.
- The feed may fill only part of a batch. That batch goes round as it is, and the input goes on.
- When a run fails, stages may already have worked on later batches.
- Canceling one thread's `serve`, or its deadline passing, stops the whole ring with `Canceled`.
  Once the run is over, it changes nothing.
- If a panic or a limit stops one thread, and the program contains it, the others fail with
  `Canceled` a second after one of them runs out of work, unless the run is over by then. That
  second lets the program pass on the panic itself. Earlier batches may be left undrained.
- Rule 6 doesn't hold if `serve` is called in a server's request, a pool task or `tasks.isolated`.
  There Stet's runtime copies the columns that a stage writes. The results are the same.
- While a batch's stages take under a millisecond in all, one thread takes it through all of them,
  and threads work side by side only on different batches. The ring then holds at most one batch
  for each thread, and fewer if that's faster. So no stage may wait for another to make progress.
- A report times the feed and the drain too, and a stage's time includes any waits inside it.
