# Notes

## Open questions
- **Must a record's bytes be next to each other?** SPEC.md doesn't say. Here the ring is cut into
  pages of one batch each, and a page keeps each field in a column of its own. That's what lets two
  threads own different fields of the same records.
- **May one stage run on several threads?** SPEC.md gives each stage one cursor, so no: a stage
  takes its batches one at a time and in order, and may keep state from one to the next.

## Rules that always hold
1. I get the results that I'd get by running my stages one after another on each record.
2. Two stages never work on the same bytes at once if either writes them.
3. A slot is reused only after every stage has finished with it.
4. Temporary fields share bytes only if one is finished with before the other is first written.
5. A stage that reads a field which nothing has written is refused before any thread starts.
6. My records stay put: handing a batch from stage to stage never copies it.
7. The ring never gets stuck while there's work left.
