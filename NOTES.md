# Notes

## Open questions
None.

## Rules that must always hold
1. No two admitted identifiers ever share a private row.
2. An identifier keeps one row throughout a batch.
3. A row that an unfinished batch uses is never freed or given to another identifier, and a batch holds no other rows.
4. A newcomer displaces a resident only when its aged count is strictly higher.
5. Nobody trains on another identifier's weights: a batch reports exactly the rows that got a new owner.
6. An identifier earns a private row only by being seen often enough, and no row is ever lost to the table.
7. Saving and restoring changes no later answer, beyond finishing the open batches.
8. Whatever bytes are loaded, the result is a refusal, or keeps every rule that a table always keeps. A refusal is never a panic.
9. With weights saved at the same moment and the owed resets applied, nobody trains on or is served another identifier's private weights.
10. Later versions load the bytes that this one saves.
11. Retiring returns exactly the rows that it freed, each once.
12. Retiring changes no other resident's row or count.
13. However training fails in `with_batch`, nobody trains on, is served or archives another identifier's private weights.
14. The same settings and calls give the same rows, resets, freed rows and saved bytes, in every run and as earlier versions did.
15. After a restore whose owed resets are applied, a row that retiring returns never has another identifier's weights.

## Other rules that a user would notice
- A row is in use until every batch that was given it is finished. Several batches may be open at once.
- Newcomers with one bucket and fingerprint share a count, and whichever is admitted takes all of it. So an item that's seen once can displace a resident, if it matches a stronger newcomer that's waiting.
- A newcomer's count stops at 65,535. So it can't displace a resident with that count or more until aging lowers it, and one that waited beyond the limit starts too low as a resident.
- An identifier that earns its row partway through a batch has it for the whole batch. An earlier batch that's still open keeps the shared row that it was given.
- A newcomer is admitted at the sighting that earns it a row, and competes with the count that it has then. The rest of its sightings in the batch count as a resident's.
- With no row free, each sighting at or above the admit count challenges the next eight rows in rotation, and displaces the weakest idle one that it beats. So a stronger newcomer isn't promised a row: traffic that repeats exactly can show it the same strong residents forever, while weaker ones stay.
- A resident keeps the count that it had in probation. One that's displaced or freed starts again from 0.
- A row is reported for resetting when it gets an owner, including its first, and not when it's freed.
- Retiring frees each listed resident's row, unless it's in use, and returns those rows with their former owners in the order of the list. The row freed last is given out first.
- A retired identifier's count goes to 0, whether it's a resident or a newcomer. So does the count of any newcomer with its bucket and fingerprint, even if the retired one was a resident or was never seen.
- A retired resident whose row is in use stays an ordinary resident with a count of 0, also in what's saved. Its later sightings count. Once its row is idle, aging or a newcomer can take it as usual, and then nothing returns it for archiving.
- Retiring isn't a ban or a sighting. It doesn't move the next aging, or change who is challenged next. An unknown identifier is no error, and listing one twice is the same as listing it once.
- Retiring takes time in proportion to the list. A million identifiers take about a second at most, in one call or in a call each.
- A table knows its batches by a random 63-bit token in each. Finishing another table's batch panics, and releases nothing.
- A copy of a table has the batches that were open when it was made. Such a batch can be finished on either, and on the other it holds its rows and owes its resets for good, so copy a table between batches if both will go on training.
- Automatic aging comes at the end of the lookup that completes a period, and only once, however large the batch is. Any aging starts a new period.
- Saving changes nothing in the table.
- A reset is owed from its batch's lookup until that batch is finished, whether or not the caller has applied it.
- Restoring a checkpoint returns the resets that were owed at the save, oldest batch first and each in its own order. The restored table has no batch open and owes nothing, and treats the original's batches as another table's.
- A serving map answers as the table did at the save, except that an identifier whose reset was owed gets its shared row, and its private row has no owner. It holds no counts and no probation.
- Loading refuses the other form, an unknown version, damage and another step, in that order. Bytes that name neither form count as damaged, and so do forged ones that would break a rule.
- A checkpoint counts as forged if a resident's count, or the sightings since the last aging, are above 2^55. No real table gets there, and a later lookup could overflow.
- No call needs to be quick for identifiers that were built to collide under the seed. Bytes that hold them still load, if they keep every rule.
- For a million items that were split off by their shared row, admitting, restoring, loading a map, peeking and retiring each take about a second at most.
- With a million private rows, default settings and no batch open, a checkpoint takes at most 40 MB and a serving map at most 13 MB. Saving or loading takes about a second at most.
