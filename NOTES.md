# Notes

## Open questions
- **How long is a row "in use"?** SPEC.md doesn't say. Trainers look up the next batch while the last one is still training, so here a row is in use from a batch's lookup until the caller finishes that batch, and several batches may be open.
- **Whose count does a newcomer have?** Its fingerprint's, since that's all that probation holds. Two newcomers with the same bucket and fingerprint share a count, so one may be admitted early, or displace a resident that was really seen more often. Only exact entries for every newcomer could rule that out.

## Rules that must always hold
1. No two admitted identifiers ever share a private row.
2. An identifier keeps one row throughout a batch.
3. A row that an unfinished batch uses is never freed or given to another identifier.
4. A newcomer displaces a resident only when its aged count is strictly higher.
5. Nobody trains on another identifier's weights: a batch reports exactly the rows that got a new owner.
6. An identifier earns a private row only by being seen often enough, and no row is ever lost to the table.
