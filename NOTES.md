# Notes

## Open questions
- **How long is a row "in use"?** SPEC.md doesn't say. Trainers look up the next batch while the last one is still training, so here a row is in use from a batch's lookup until the caller finishes that batch, and several batches may be open.
- **Whose count does a newcomer have?** Its fingerprint's, since that's all that probation holds. Two newcomers with the same bucket and fingerprint share a count, and whichever is admitted takes all of it. So an item that's seen once can displace a resident that was seen 500 times, if it matches a newcomer that's waiting with more. Only exact entries for every newcomer could rule that out.
- **Is 65,535 high enough for a newcomer's count?** It stops there. So a newcomer can't displace a resident with that count or more until aging lowers it, and one that waited beyond the limit starts too low as a resident, and may lose its row to a rarer one. That takes a table whose idle residents all have such counts, or whose rows are all in use. 32-bit counters would take 8 more bytes for each private row.
- **Does a stronger newcomer have to get in?** SPEC.md only says when it may. Here it challenges eight rows in rotation, so traffic that repeats exactly can show it the same strong residents forever, while weaker ones stay. Challenging at random would end that, but would find a lone weak resident more slowly.
- **Should a table be saved with the weights?** It can't be today, so training can't resume after a restart. `owner` can list the rows for serving, but nothing loads them back.

## Rules that must always hold
1. No two admitted identifiers ever share a private row.
2. An identifier keeps one row throughout a batch.
3. A row that an unfinished batch uses is never freed or given to another identifier, and a batch holds no other rows.
4. A newcomer displaces a resident only when its aged count is strictly higher.
5. Nobody trains on another identifier's weights: a batch reports exactly the rows that got a new owner.
6. An identifier earns a private row only by being seen often enough, and no row is ever lost to the table.

## Other rules that a user would notice
- An identifier that earns its row partway through a batch has it for the whole batch. An earlier batch that's still open keeps the shared row that it was given.
- A newcomer is admitted at the sighting that earns it a row, and competes with the count that it has then. The rest of its sightings in the batch count as a resident's.
- With no row free, each sighting at or above the admit count challenges the next eight rows in rotation, and displaces the weakest idle one that it beats. A weaker resident elsewhere may stay.
- A resident keeps the count that it had in probation. One that's displaced or freed starts again from 0.
- A row is reported for resetting when it gets an owner, including its first, and not when it's freed.
- A table knows its batches by a random 63-bit token in each. Finishing another table's batch panics, and releases nothing.
- A copy of a table has the batches that were open when it was made. Such a batch can be finished on either, and holds its own rows on the other for good, so copy a table between batches if both will go on training.
- Automatic aging comes at the end of the lookup that completes a period, and only once, however large the batch is. Any aging starts a new period.
- The same settings and calls always give the same rows.
