# Notes

## Open questions
None.

## Rules that must always hold
1. No two admitted identifiers ever share a private row.
2. An identifier keeps one row throughout a batch.
3. A row that an unfinished batch uses is never freed or given to another identifier, and a batch holds no other rows.
4. A newcomer displaces a resident only when its aged count is strictly higher.
5. An identifier earns a private row only by being seen often enough, and no row is ever lost to the table.
6. A batch reports exactly the rows that got a new owner, so nobody trains on, is served or archives another identifier's private weights. That holds however training fails in `with_batch`. It holds after a save if the weights were saved at the same moment, and after a restore once the owed resets are applied too.
7. Retiring returns exactly the rows that it freed, each once, and changes no other resident's row or count.
8. Saving changes nothing in the table, and restoring changes no later answer, beyond finishing the open batches.
9. Whatever bytes are loaded, the result is a refusal, or keeps every rule that a table always keeps. A refusal is never a panic.
10. The same settings and calls give the same rows, resets, freed rows and saved bytes, in every run and every version.
11. Later versions load the bytes that this one saves.

## Other rules that a user would notice
### Counting and admission
- Newcomers with one bucket and fingerprint share a count, and whichever is admitted takes all of it. So an item that's seen once can displace a resident, if it matches a stronger newcomer that's waiting.
- A newcomer can't displace a resident whose count is 65,535 or more until aging lowers it, and one that waited beyond that limit starts too low as a resident.
- A newcomer is admitted at the sighting that earns it a row, and competes with the count that it has then. It keeps that count, and the rest of its sightings in the batch count as a resident's.
- An identifier that earns its row partway through a batch has it for the whole batch. An earlier batch that's still open keeps the shared row that it was given.
- With no row free, each sighting at or above the admit count challenges the next eight rows in rotation, and displaces the weakest idle one that it beats. So a stronger newcomer isn't promised a row: traffic that repeats exactly can show it the same strong residents forever, while weaker ones stay.
- A resident that's displaced or freed starts again from 0.
- A row is reported for resetting when it gets an owner, including its first, and not when it's freed.
- Automatic aging comes at the end of the lookup that completes a period, and only once, however large the batch is. Any aging starts a new period.

### Retiring
- Retiring clears the count of any newcomer with the identifier's bucket and fingerprint, even if the retired one was a resident or was never seen.
- A retired resident whose row is in use stays an ordinary resident, also in what's saved, and its later sightings count.
- Retiring isn't a sighting. It doesn't move the next aging, or change who is challenged next.
- Listing an identifier twice is the same as listing it once.

### Copying and saving
- A copy of a table has the batches that were open when it was made. Such a batch can be finished on either, and on the other it holds its rows and owes its resets for good, so copy a table between batches if both will go on training.
- A batch's owed resets keep their order. The restored table owes nothing, and treats the original's batches as another table's.
- Loading refuses the other form, an unknown version, damage and another step, in that order.
- A checkpoint counts as damaged if a resident's count, or the sightings since the last aging, are above 2^55. No real table gets there, and a later lookup could overflow.

### Time and size
- With a million private rows, default settings and no batch open, a checkpoint takes at most 40 MB and a serving map at most 13 MB. Saving or loading takes about a second at most.
- Retiring takes time in proportion to the list. A million identifiers take about a second at most, in one call or in a call each.
- For a million items that were split off by their shared row, admitting, restoring, loading a map, peeking and retiring each take about a second at most.
- No call needs to be quick for identifiers that were built to collide under the seed. Bytes that hold them still load, if they keep every rule.
