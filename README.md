# admission

A recommender learns a row of weights for each item, but a catalog can have billions of item numbers when there's room for just a million rows. This Stet package decides which items get a row. It gives each frequently seen item a *private row* of its own, and sends the rare ones to a few *shared rows*. You keep the weights, and the table tells you which row to use for each item, and which rows to reset because they have a new owner.

## Training
Add the package to your project with `stet add DIR features/admission`, where DIR is this folder, and put `may use Random` below its entry in your package.stet. Random numbers only tie each batch to its table, and never affect a row. Then save this as src/main.stet, and run it with `stet run src/main.stet`.

```stet
import features/admission { Settings, Table }

fn main() {
  var items = Table(Settings(private_rows: 1_000_000, shared_rows: 1000))
  var weights = List.filled(items.row_count(), 0.0)

  batch = items.look_up([42, 7, 42, 42])
  for reset in batch.resets { weights[reset.row] = 0.0 }  // Always reset before you train.
  for row in batch.rows { weights[row] += 0.1 }
  items.finish(take batch)

  Console.print("{items.peek([42, 7])}")  // This prints [0, 1000389].
}
```

An item's identifier is any u64. Item 42 was seen three times, so it earned private row 0. Item 7 uses a shared row, and those come after the private ones in the array.

A batch is *open* until you finish it, and a program that drops one doesn't compile. Several may be open at once, and may finish in any order. **Apply a batch's resets as soon as `look_up` returns it,** since a later batch may use those rows too, and won't report them again.

`with_batch` looks up, resets, trains and finishes in one go. It calls `reset_row`, which can't fail, for each of its own batch's resets in order, and then calls `train`. If `train` fails, the batch is still finished, and you get the failure. The weights may be of any type.

```stet
items.with_batch(
  [42, 7, 42, 42],
  edit weights,
  reset_row: (edit w, reset) => { w[reset.row] = 0.0 },
  train: (edit w, open_batch) => {
    for row in open_batch.rows { w[row] += 0.1 }
  },
)
```

For evaluation, `peek(ids)` returns the current rows without counting anything. You can also ask for `private_row(id)`, `shared_row(id)`, `owner(row)` and `resident_count()`. demo/main.stet is a small trainer to start from: `stet build demo/main.stet -o tmp/demo && tmp/demo`.

## How an item earns a row
Each appearance of an item in a lookup is a *sighting*. An item with a private row is a *resident*, and any other is a *newcomer*.

Newcomers' sightings are counted in a compact table called *probation*, which knows an item only by its *fingerprint*, a 16-bit hash. So a newcomer's count is an estimate. It stops at 65,535, it loses sightings when its *bucket* of eight slots is crowded, and a sighting has up to a 1 in 8,000 chance of adding to another newcomer's count.

A newcomer whose count reaches `admit_count` takes a free row. If there's none, it *challenges* a few residents, which means that it takes the weakest one's row if its own count is strictly higher. A row that an open batch was given is *in use*, and is never taken or freed.

From time to time the table *ages*, so that old favorites make room. That halves every count, and frees the rows whose counts reach 0. You can also call `age()` yourself.

To change a default, write `Settings { ..Settings(1_000_000, 1000), admit_count: 5 }`.

| Setting | Default | Meaning |
|-|-|-|
| `admit_count` | 3 | The count that a newcomer needs for a private row. |
| `probation_slots` | 4 for each private row | How many newcomers can be counted at once. |
| `aging_period` | 32 for each private row | The sightings between agings. With `none`, only `age()` ages the table. |
| `seed` | 0 | Decides which items share a row or a fingerprint. Keep it secret if outsiders choose your identifiers. |

## Retiring
When items are discontinued, retire them. That takes their counts to 0, and frees their rows for live ones.

```stet
for freed in items.retire(discontinued) {
  archive[freed.id] = weights[freed.row]  // Do this before you apply a later batch's resets.
}
```

The rows come in the order of your list, and the last is given out first. Unknown and repeated identifiers are fine. It isn't a ban, so an item that comes back earns a row as any newcomer does.

**A row that's in use isn't freed or returned,** and its owner stays a resident with a count of 0. Retire it again once its batches are finished, before the next lookup or aging, since either may take the row before you've archived it. If your batches overlap, an item that's in every one stays until you drop it from the traffic, or finish them all.

## Saving and serving
Weights are useless without the table that says whose each row is, so save both at the same moment. Batches may be open. A *checkpoint* is the whole table as bytes for you to store, and `step` is your training step, which ties them to the weights.

```stet
saved = items.save_checkpoint(step)

// In a later process, with the weights of that step:
var (restored, owed) = Table.restore(saved, step)
for reset in owed { weights[reset.row] = 0.0 }  // Do this first.
```

The table comes back as if its open batches had been finished. Their resets, oldest first, are the *owed* resets, and nothing reports them again. **Apply the owed resets before any other use of the table or its weights,** including retiring and saving. Until then those rows may hold their last owners' weights.

A server only needs a *serving map*, which is smaller, since it has no counts and no probation. Save one with `save_serving_map(step)`, and load it with `ServingMap.load(bytes, step)`. Its `peek(ids)`, `owner(row)` and `row_count()` answer as the table did, except that an item whose reset was owed gets its shared row, and its private row has no owner. demo/resume.stet saves to files, resumes and serves, and is built as the other demo is.

Loading either form can fail with a `LoadError`:

| Case | Meaning |
|-|-|
| `damaged` | The bytes are cut short, lengthened or changed, aren't a saved table, or would break a rule. |
| `wrong_form` | They're the other form. |
| `unknown_version(version)` | They're in a format that this version doesn't know. |
| `wrong_step(step)` | They were saved at this other step. |

## Limits
**Aging frees rows even when there are rows to spare.** So a log that's sorted by item can lose every item's training in every epoch. Shuffle the log, or age at most once an epoch: set `aging_period` to at least an epoch's sightings, or set it to `none` and call `age()` between epochs.

**A frequent item can wait while a row is free,** if probation is crowded or full of stale counts. A free row goes to the first newcomer to earn it, and not to the strongest.

**Split items among trainers under a seed that none of their tables has.** If you split them four ways by `shared_row` under the same seed, each trainer's items reach just a quarter of its shared rows and of its probation. Newcomers then crowd each other four times as soon, and share a count more often. In one test that admitted 178 of 2,000 items, against 1,947 under another seed. More parts make it worse.

**A caught panic leaves its job's batch open for good.** Its rows are never freed, and maps serve the items that it admitted from their shared rows. Every checkpoint owes its resets too, so resuming would wipe all that those items have learned since. To recover, before any more lookups, finish the other batches, save a checkpoint, put the table that it restores in the old one's place, and apply the owed resets.

**Restoring can wipe some training.** It owes an open batch's reset even if you had applied it, and a finished batch has trained that row since.

**Only the step ties saved bytes to their weights.** Another table's bytes load if the step is the same, and two saves at one step can't be told apart.

**Saved bytes aren't secret or signed.** They show the seed and the residents' identifiers, and a forgery that keeps the rules will load.

**Finishing is slow with tens of thousands of batches open.**

**Identifiers that were built to collide under your seed can slow any call.** Admitting, loading or retiring them takes seconds for 200,000, and minutes for a million.

## Speed
With the defaults, a table takes about 62 bytes for each private row, and up to 4 for each identifier and each reset in an open batch. These figures are for a million private rows, on one core of a shared Xeon.

- Looking up and finishing took 25 to 40 ns an identifier in batches of 4,096, and up to 20 ms for a batch that aged the table (bench/main.stet).
- A checkpoint took 29 MB and a serving map 9 MB. Saving or loading either took about 0.1 s or less (bench/saving.stet).
- Retiring every resident took about 0.1 s in one call, and under 0.2 s in a call each (test/retire_a_million.stet).

## What's proved
The compiler proves these for any settings and any order of calls, for each call that returns. `stet doc admission.stet --list-claims -v` prints the exact claims, and proved.stet has those about weights.

- **No two items share a private row, and an item keeps one row throughout a batch.** That's its private row if it has one, and otherwise its shared row.
- **A row in use keeps its owner** until every batch that was given it is finished.
- **A batch reports exactly the rows that got a new owner,** each once.
- **A newcomer has to earn its row.** Its count has to reach `admit_count`, and be strictly higher than that of any resident that it displaces. That count can include the sightings of other items with its bucket and fingerprint.
- **A lookup that doesn't use up the free rows displaces nobody.** It admits each of its newcomers whose sightings bring it to `admit_count`, unless others compete for its bucket.
- **A resident's sightings are counted exactly,** from the batch after its admission. Aging comes when it's due, halves every count, and frees just the rows that reach 0 and aren't in use. No row is ever lost.
- **Retiring frees and returns just the listed items' rows that aren't in use,** and changes no other resident's row or count.
- **What's saved loads again.** A checkpoint keeps the settings, owners, counts and owed resets, unless a count has passed 2^55, which would take decades. A serving map answers as described above.
- **Bytes are refused if they're cut short, lengthened or changed in one byte,** or are for another form or step. Whatever does load keeps the rules above, though a forgery may name the wrong owners.
- **`with_batch` trains nobody on another's private weights, and leaves nobody with them even if training fails,** so long as each resident had its own before. The proof uses a trainer that just records its resets, and then fails or doesn't.
- **Serving maps and retiring never hand out another's private weights, and nor does a restored table once its owed resets are applied.** This needs weights that were up to date when you saved or retired, apart from the open batches' resets. `look_up`, `retire` and `with_batch` keep them so.
- **`peek`, `age`, `retire` and loading never panic.**

## What's checked at run time
- `finish` panics on another table's batch, and releases nothing. It goes by a random token, so it has a 1 in 2^63 chance of missing one.
- `look_up` isn't proved free of panics. Its unproved indexes and counters are checked as it runs.

## What's only tested
The tests run random traffic beside a plain version that counts exactly, and check the rules on a million rows. Only they show the following.

- A stronger newcomer does displace the weakest resident that it challenges, and free rows are given out in the right order.
- A frequent newcomer can get a row from a crowded bucket, and a new resident's count includes the rest of the batch that admitted it.
- Weights stay up to date if you call `finish` yourself after applying the resets, or use `with_batch` with a trainer that really changes them.
- A restored table goes on to give the same answers as the original.
- Every run saves the same bytes, even if it retires an item twice in one list, and today's bytes still load.
- Loading gives the right `LoadError`, and doesn't reserve the memory that bad bytes ask for. Damage to several bytes is left to a 64-bit checksum.
- Items are spread evenly over the shared rows, the hash stays the same, and two tables draw different tokens.
- The remedies for sorted logs, split items and caught panics work.
- Saving, loading and retiring a million rows keep to the sizes and times in NOTES.md.
