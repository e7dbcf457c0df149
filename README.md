# admission

A Stet package that gives frequently seen identifiers their own rows in a fixed weight array, and sends rare ones to shared rows. Newcomers are counted by 16-bit fingerprints in a probation table, and those seen often enough earn an exact entry and a private row. Aging frees the rows that have fallen out of use, and you can retire items that are discontinued. You keep the weights, and each batch tells you which rows to reset.

## Using it
Add it to your project with `stet add DIR features/admission`, where DIR is this folder, and put `may use Random` below its entry in your package.stet. Random numbers only tie each batch to its table, and never affect a row.

```stet
import features/admission { Settings, Table }

fn main() {
  var items = Table(Settings(private_rows: 1_000_000, shared_rows: 1000))
  var weights = List.filled(items.row_count(), 0.0)

  batch = items.look_up([42, 7, 42, 42])
  for reset in batch.resets { weights[reset.row] = 0.0 }  // Always reset before you train.
  for row in batch.rows { weights[row] += 0.1 }
  items.finish(take batch)

  Console.print("{items.peek([42, 7])}")  // This prints [0, 1000389].
}
```

An identifier is any u64. The private rows come first in the array, and the shared rows follow. demo/main.stet is a small trainer to start from: `stet build demo/main.stet -o tmp/demo && tmp/demo`.

| Call | What it does |
|-|-|
| `look_up(ids)` | Counts the identifiers, admits those that have earned it, and returns a batch with `rows` and `resets`. |
| `finish(batch)` | Lets the batch's rows be reclaimed. A program that drops a batch doesn't compile. |
| `with_batch(ids, edit weights, reset_row, train)` | Looks up, resets, trains and finishes in one go, as shown below. |
| `peek(ids)` | Returns the current rows without counting, for evaluation and serving. |
| `age()` | Halves every count now, and frees the idle rows that reach 0. |
| `retire(ids)` | Takes their counts to 0, frees their idle rows, and returns those rows with their former owners. |
| `private_row(id)`, `shared_row(id)`, `owner(row)` | Say where an identifier goes, and whose a row is. |
| `row_count()`, `resident_count()` | Give the size of the array, and how many private rows are taken. |

`with_batch` calls `reset_row` once for each of its batch's resets, in order, and then calls `train`. `reset_row` can't fail. If `train` fails, the batch is still finished, and you get the failure. Both are passed `weights`, which may be of any type.

```stet
items.with_batch(
  [42, 7, 42, 42],
  edit weights,
  reset_row: (edit w, reset) => { w[reset.row] = 0.0 },
  train: (edit w, batch) => {
    for row in batch.rows { w[row] += 0.1 }
  },
)
```

Several batches may be open at once, and may finish in any order. Apply a batch's resets as soon as `look_up` returns it, since a later batch may use those rows too, and `with_batch` applies only its own. `finish` panics if the batch came from another table.

To change a default, write `Settings { ..Settings(1_000_000, 1000), admit_count: 5 }`.

| Setting | Default | Meaning |
|-|-|-|
| `admit_count` | 3 | The count at which a newcomer takes a free row, or challenges residents if there's none. |
| `probation_slots` | 4 for each private row | How many newcomers can be counted at once. |
| `aging_period` | 32 for each private row | The sightings between agings. With `none`, you call `age()`. If your log is sorted by item, see Limits. |
| `seed` | 0 | Decides which identifiers share a row or a fingerprint. Keep it secret if outsiders choose your identifiers. |

A resident's count is exact from its admission on, but a newcomer's is an estimate. It stops at 65,535, it loses sightings when probation is crowded, and a sighting has up to a 1 in 8,000 chance of matching another newcomer's fingerprint.

## Retiring
When items are discontinued, retire them, so that live ones can have their rows.

```stet
for freed in items.retire(discontinued) {
  archive[freed.id] = weights[freed.row]  // Do this before you apply a later batch's resets.
}
```

The rows come in the order of your list, and the last is given out first. Unknown and repeated identifiers are fine. It isn't a ban, so an item that comes back earns a row as any newcomer does. A newcomer that shares a retired item's count in probation loses it too.

**A row that an open batch uses isn't freed or returned.** Its owner's count goes to 0, but it stays a resident, as `private_row(id)` shows. Retire it again once its batches are finished, before the next lookup or aging, since either may take the row before you've archived it. If your batches overlap, an item that's in every one stays until you drop it from the traffic, or finish them all.

## Saving
Weights are useless without the table that says whose each row is, so save both at the same moment. Batches may be open. You store the bytes, and `step` is your training step, which ties them to the weights.

```stet
saved = items.save_checkpoint(step)

// In a later process, with the weights of that step:
var (items, owed) = Table.restore(saved, step)
for reset in owed { weights[reset.row] = 0.0 }  // Do this first.
```

**Apply the owed resets before any other use of the table or its weights,** such as a lookup, training, peeking, retiring, archiving or saving. Until then those rows may hold their last owners' weights, and the restored table doesn't know it. Retiring after a restore is safe only once they're applied.

demo/resume.stet saves to files, resumes and serves: `stet build demo/resume.stet -o tmp/resume && tmp/resume`.

| Call | What it does |
|-|-|
| `save_checkpoint(step)` | Returns the whole table as bytes, settings included. |
| `Table.restore(bytes, step)` | Returns the table as if its open batches had been finished, and those batches' resets, oldest first. These are the *owed* resets, and nothing reports them again. |
| `save_serving_map(step)` | Returns a smaller form, with no counts and no probation. |
| `ServingMap.load(bytes, step)` | Returns a read-only map with `peek(ids)`, `owner(row)` and `row_count()`. An identifier whose reset was owed gets its shared row, and its private row has no owner. |

Loading fails with a `LoadError`:

| Case | Meaning |
|-|-|
| `damaged` | The bytes are cut short, lengthened or changed, aren't a saved table, or would break a rule. |
| `wrong_form` | They're the other form. |
| `unknown_version(version)` | They're in a format that this version doesn't know. |
| `wrong_step(step)` | They were saved at this other step. |

Both forms hold the seed and the residents' identifiers in the clear. Their checksum only catches accidents, so a forgery that keeps the rules will load.

## Limits
**Aging frees idle rows even when there are rows to spare.** So a log that's sorted by item can lose every item's training in every epoch. With 1,000 private rows and the defaults, 1,000 sightings of each of 500 items in turn reset all 500 each time. Shuffle the log, or age at most once an epoch: set `aging_period` to at least an epoch's sightings, or set it to `none` and call `age()` between epochs.

**A caught panic leaves its job's batch open for good,** since a shared table can't tell a lost batch from a slow one. That batch's rows are never freed, and maps serve the items that it admitted from their shared rows. Every checkpoint owes its resets too, so resuming would wipe all that those items have learned since. To recover, do this before any more lookups:
1. Finish the other batches.
2. Save a checkpoint.
3. Restore it, and put that table in the old one's place.
4. Apply the owed resets.

**Split items among trainers under a seed that none of their tables has.** If you split them four ways by `shared_row` in a small table with the same seed, each trainer's items reach just a quarter of its shared rows, such as 250 of 1,000. They also reach just a quarter of its probation, so it's crowded four times as soon, and until then newcomers share a count about four times as often. With 4,000 slots, three passes over 2,000 such items admitted 178, and 1,947 if they were split under another seed. More parts make both limits worse. They can't be lifted, since saved weights and checkpoints depend on where each item falls.

**Only the step ties saved bytes to their weights.** Another table's bytes load if the step is the same, and two saves at one step can't be told apart.

**Restoring can wipe some training.** It owes an open batch's reset even if you had applied it, and a finished batch has trained that row since.

**Finishing is slow with tens of thousands of batches open.**

**A frequent item can wait while a row is free,** if probation is crowded or full of stale counts. A free row goes to the first newcomer to earn it, and not to the strongest.

## Speed
With the defaults, a table takes about 62 bytes for each private row, and up to 4 for each identifier and each reset in an open batch. bench/main.stet sends 300 million sightings of four billion items to a million rows, in batches of 4,096. On one core of a shared Xeon looking up and finishing took 25 to 40 ns an identifier, and up to 20 ms for a batch that aged the table. Build it as you would the demo.

With a million residents, bench/saving.stet's checkpoint takes 29 MB and its serving map 9 MB. Saving or loading either took about 0.1 s or less, and the map's `peek` is as fast as the table's. Retiring them all took about 0.1 s in one call, and under 0.2 s in a call each, in test/retire_a_million.stet.

Items that were split among trainers by their shared row are as fast as any others, and test/split_items.stet admits a million in about 0.5 s. But identifiers that were built to collide under your seed can slow any call, in a table or a map. Admitting, loading or retiring them takes quadratic time, which is seconds for 200,000 and minutes for a million.

## What's proved
These hold for any settings and any order of calls, for each call that returns. `stet doc admission.stet --list-claims` prints the claims.

- **Rows.** `look_up` and `peek` return the private row that each identifier owns, or its shared row if it owns none. So an identifier has one row throughout a batch, and no two share a private row. No identifier owns two rows.
- **Rows in use.** A row is in use just while a batch that was given it is open, and no call frees or reassigns it then. A batch stays open until it's finished, and finishing it closes no other.
- **Resets.** A batch lists exactly the rows that got a new owner, each once and with that owner's identifier.
- **Admission.** A newcomer gets a row only if its count in probation has reached `admit_count`. It displaces a resident only if that count is strictly higher than the resident's, and the resident is neither in the batch nor in use.
- **Counts.** From the batch after its admission, a resident's count rises by exactly its sightings. A newcomer's starts at 0, and is shared with any newcomers that have its fingerprint and fall in its bucket of probation. It rises by no more than their sightings together, so another's sightings can still win it a row, even a resident's. Aging halves every count, and a lookup ages the table just when it completes a period.
- **Free rows.** Aging frees just the idle rows that reach 0, and no row is ever lost. If a lookup doesn't use up the free rows:
  - It displaces nobody.
  - It leaves none of that batch's newcomers waiting at `admit_count`. One that isn't in the batch goes on waiting, however high its count is.
  - It admits each newcomer whose sightings bring it to that count, provided that probation had room for it, and no other newcomer in the batch had fallen in its bucket by then.
- **Retiring.** It frees just the listed residents' rows that aren't in use, and returns exactly those, each once, with its former owner and in the order of the list. Every listed identifier's count goes to 0, and so does any count in probation that's shared with one. No other owner or count changes, and nor do the next challenge, the time until aging or the open batches.
- **Checkpoints.** A checkpoint restores with the same settings, owners, counts, probation, order of free rows, next challenge and time until aging, and with no batch open. The owed resets are just the open batches' resets, in order. This holds unless a count has passed 2^55, which would take decades.
- **Serving maps.** A map loads with the table's array size, shared rows and owners, except that a row whose reset is owed has no owner. Its `peek` returns the row that each identifier owns there, or else its shared row.
- **Saved weights.** Suppose that each resident's row has its own weights, or that an open batch has its reset. Then a map that's saved now serves nobody another's private weights, a checkpoint restores each resident with its own weights or an owed reset, and a row that `retire` returns has its former owner's weights. `look_up` and `retire` keep that supposition true. If you call `finish` yourself, apply that batch's resets first, even if training fails.
- **Resuming.** The table that such a checkpoint restores has no open batch, so you can rely on the supposition only once you've applied the owed resets. Each resident's row then has its own weights, and a row that `retire` returns has its former owner's.
- **Training in one go.** `with_batch` applies each of its batch's resets once, in order, before training starts. Whether or not training fails, it finishes the batch and keeps that supposition true, and it fails just if training does. If each resident's row had its own weights before the call, then nobody trains on another's, and each has its own afterward. This is proved for a trainer that records its resets, and then either fails or doesn't.
- **Any bytes.** Whatever is loaded is refused, or else is a table or a map that keeps the rules above from then on, though a forged one may name the wrong owners. Each owed reset names a different row and its owner. Saved bytes are refused if they're cut short, lengthened or changed in one byte, or loaded as the other form or for another step.
- **Panics.** `peek`, `age`, `retire` and loading never panic.

## What's checked at run time
- `finish` panics on another table's batch. It goes by a random token, so it has a 1 in 2^63 chance of missing one. That two tables draw different tokens is only tested.
- `look_up` isn't proved free of panics. Its unproved indexes and counters are checked as it runs.

## What's only tested
- That a frequent newcomer gets a row in the end, if others compete for its bucket in probation.
- That a new resident's count includes the rest of the batch that admitted it.
- That a stronger newcomer does displace a resident, which one it displaces, and which free row is given out.
- That listing an identifier twice saves the same bytes as listing it once, and how long retiring takes.
- That identifiers are spread evenly over the shared rows, that those with one shared row are as fast as any others, and that the hash stays the same.
- The examples and the remedies for sorted logs, caught panics and split items.
- That a restored table goes on to give the same answers as the original. Its index from identifiers to rows is rebuilt, and it isn't proved that the index's layout never affects an admission.
- That a trainer which applies each batch's resets before finishing it always has weights that it may save.
- That every run saves the same bytes, and that today's still load. tests/samples/ has one of each form.
- Which `LoadError` a loader gives, that it doesn't reserve the memory that bad bytes ask for, and the sizes and times. Damage to several bytes is left to a 64-bit CRC.
- That `with_batch` keeps its rules for a trainer that really changes its weights, and fails before or after doing so.

The tests compare overlapping batches with a plain version that counts exactly, compare a batch with its sightings one at a time, and check the rules on a million rows. They also retire at random moments, restart beside a table that isn't restarted, and load a million rows in another process.
