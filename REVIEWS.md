# Reviews

## 2027-01-08, at b94e37d
**No bug found.** The cases under "For the owner to decide" can hurt a user, but each is documented, or needs unusual use.

### What I tried
- README.md's first example and its retiring loop from another project, both demos, and six ways to drop a batch or finish it twice. None of the six compiles.
- 10,000 random runs of 200 steps, with overlapping batches, retiring, aging and restarts beside a table that isn't restarted. Most identifiers were built to share a bucket and a few fingerprints. They included 0 and 2^64 - 1, with 1 or 2^31 shared rows. Rows, resets, freed rows, maps and saved bytes always kept the rules.
- An `admit_count` of 65,535, and an aging period of 2^56.
- A checkpoint cut at every length, changed in each byte to every other value, and doubled. All were refused.
- A million residents in seven patterns of identifiers. Saving, restoring and retiring them all each took under 0.25 s, and the forms took at most 28 MB and 9 MB. Empty and emptied tables load, and so do 30 million residents.

### For the owner to decide
I saw each of these, and the likeliest to hurt come first. Unless a case gives another table, it has 1 private row, 4 shared rows and no automatic aging. A reset is written (row, identifier).

1. **Retiring an item that an open batch uses can lose its weights.** This is the open question in NOTES.md. Look up 100,000 sightings of 1, and leave a batch of [1] open. Retiring [1] returns nothing, just as for an unknown item, and a map saved after that batch is finished still serves 1 from row 0. Then [2, 2, 2] gives the reset (0, 2), and retiring [1] again returns nothing, so it's never archived. A trainer that always looks one batch ahead, with 1 in each batch, retired it 1,000 times and never freed the row. The ticket says that a retired resident loses its row, and SPEC.md that rows in use aren't reclaimed.
2. **A failure in `with_batch` can lose a reset.** Look up [1, 1, 1], and then pass [2, 2, 2, 2] to a closure that fails before it applies the resets. A retry reports no reset, a checkpoint owes none, and a map serves 2 from row 0, which was never reset after 1 had it. Nothing warns of it.
3. **Restoring can wipe a finished batch's training.** Leave [1, 1, 1] open, look up and finish [1], and save. Restoring owes (0, 1), even if the trainer applied that reset at once, as README.md says to, and has trained the row since.
4. **Colliding identifiers slow lookups and retiring too, and can come by accident.** README.md and NOTES.md give this limit only for loading. Split the items among four trainers by `shared_row` on `Table(Settings(1, 4))`, and give one of them 200,000 private rows with all the defaults. Admitting its first 200,000 items took 16 s, restoring 3 s and retiring them 5 s. Those times grow about fourfold as the size doubles. With seed 1 on the trainer's table, each took under 0.05 s.
5. **Newcomers can share a count.** After [5, 5], one sighting of 53008 gives the reset (0, 53008). Retiring 53008 instead, though it was never seen, clears 5's count, so a third 5 isn't admitted.
6. **A stronger newcomer can be kept out.** A million sightings of 2 don't displace a resident with a count of 65,535. With 16 private rows, a newcomer that led eight idle residents by nearly 1,000 displaced none in 10,000 rounds of repeating traffic.
7. **A freed row doesn't go to the strongest waiting item.** Look up 1,000 sightings of 1 and 999 of 2, and retire [1]. Row 0 stays free after [9], and [3, 3, 3] then takes it. The next sighting of 2 displaces 3.
8. **Crowded probation can leave most rows free.** With 1,000 private rows and all the defaults, 100 passes over 0 to 15,999 in batches of 256 left 169 residents. Passes over 0 to 7,999 filled the table.
9. **Two saves at one step can't be told apart.** A checkpoint of step 10 owes (0, 2). Restored and saved again at step 10, it owes nothing. If that replaces the first, and the job stops before it saves the reset weights, 2 resumes on the former owner's weights.
10. **Finishing is slow if very many batches are open.** With a million private rows, finishing 25,000 open batches, oldest first, took 0.5 s, and 200,000 took 55 s.
11. **A copy keeps the original's open batches.** Copy a table while [1, 1, 1] is open, and finish that on the original. Neither 20 agings nor retiring [1] frees the copy's row.
12. **A forgery that keeps the rules loads.** With its owner 77 changed to 78 and its checksum mended, a map serves 78 from 77's row.

## 2027-01-08, a second review, at b492e6f
**No bug found.** I looked where the first review didn't. An owner could fairly want each case below, or it needs a caller's mistake.

### What I tried
- 200,000 checkpoints and maps from an encoder of my own, with sound checksums, up to three forged fields or lists, and lists that claimed up to 2^64 - 1 items. Just those that my own check of the rules passed were loaded, and they kept the rules in use. Nothing panicked, and the process stayed under 30 MB.
- Four tasks on several cores sharing one table through a locked port, for 400,000 batches, with retiring and both saves while batches were open. Nobody trained on, archived or was served another's weights.
- 40 random runs with restarts and retiring, built as optimized, development, JavaScript and Wasm code. All four gave the same rows and saved bytes. `stet release` passes too.
- Open batches kept in a List and a Deque, which works, and saving from inside `with_batch`, which doesn't compile.
- Zipf traffic whose favorites all change, on 100 to a million rows, in batches of 64 to 50 million. Private rows served at least 94% as many sightings as the best choice of residents would.
- Retiring and refilling a million rows 30 times. The last round was as fast as the first. The full table took 62 MB, and about twice that while it saved a checkpoint.

### For the owner to decide
I saw each of these, and the likeliest to hurt come first. The table and the notation are as above.

1. **A log that's sorted by item can wipe every item's weights in every epoch, with rows to spare.** With 1,000 private rows and all the defaults, send 1,000 sightings of each of 0 to 499 in turn, in batches of 256, three times over. Each epoch resets all 500 items, and the last one's map has rows for just 316, though half the table was never needed. Shuffled, or with no automatic aging, all 500 keep their rows after one reset each. README.md doesn't warn that the order matters.
2. **A caught panic leaves its batch open for good.** Share the table through a port, and have a `tasks.isolated` job look up [1, 1, 1] and panic. The next 1,000 batches of [1] get row 0 with no reset, yet a map saved after them serves 1 from its shared row, and a checkpoint still owes (0, 1), so resuming wipes that training. Neither 64 agings nor retiring frees the row, and no call shows or closes the lost batch.
3. **Retiring just after a restore can archive another item's weights.** Look up [1, 1, 1], leave [2, 2, 2, 2] open, and save before applying its reset. Retiring [2] returns nothing on the original, but (0, 2) on the restored table, where row 0 has 1's weights until the owed reset is applied. README.md says to apply those "before you train or save again", and doesn't mention retiring. Its "Saved weights" rule reads as if it covered this, but the claim counts only an open batch's resets as owed.
4. **Another table's bytes load if the step is the same.** Give two tables 2 private rows, as for users and items. Look up [1, 1, 1, 2, 2, 2] in one and [2, 2, 2, 1, 1, 1] in the other, and save at step 10. With the files swapped, both forms load, and give 1 and 2 each other's rows.
5. **A narrowly displaced bestseller has to earn its whole count again.** After 1,000 sightings of 1 and 1,001 of 2, it takes 1,002 more of 1 to win the row back. By then it has been seen twice as often as 2.
6. **Stale counts in probation can keep a frequent item from a free row.** Look up 1,000 sightings of 1 and 999 of each of 2 to 9, and retire [1]. The table is empty, yet 100 is admitted only at its 7,830th sighting.
7. **A batch can favor a far weaker item.** One batch of three 9s and then 1,000 2s gives just (0, 9). And a resident that's seen once in each batch kept its row through 1,000 batches that each had 1,000 sightings of 2, even with the default aging.
