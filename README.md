# admission

A Stet package that gives frequently seen identifiers their own rows in a fixed weight array, and sends rare ones to shared rows. Newcomers are counted by 16-bit fingerprints in a probation table, and those seen often enough earn an exact entry and a private row. Aging frees the rows that have fallen out of use. You keep the weights, and each batch tells you which rows to reset.

## Using it
Add it to your project with `stet add DIR features/admission`, where DIR is this folder, and put `may use Random` below its entry in your package.stet. Random numbers only tie each batch to its table, and never affect a row.

```stet
import features/admission { Settings, Table }

fn main() {
  var items = Table(Settings(private_rows: 1_000_000, shared_rows: 1000))
  var weights = List.filled(items.row_count(), 0.0)

  batch = items.look_up([42, 7, 42, 42])
  for reset in batch.resets { weights[reset.row] = 0.0 }  // Always reset before you train.
  for row in batch.rows { weights[row] += 0.1 }
  items.finish(take batch)

  Console.print("{items.peek([42, 7])}")  // This prints [0, 1000389].
}
```

An identifier is any u64. The private rows come first in the array, and the shared rows follow. demo/main.stet is a small trainer to start from: `stet build demo/main.stet -o tmp/demo && tmp/demo`.

| Call | What it does |
|-|-|
| `look_up(ids)` | Counts the identifiers, admits those that have earned it, and returns a batch with `rows` and `resets`. |
| `finish(batch)` | Lets the batch's rows be reclaimed. A program that drops a batch doesn't compile. |
| `with_batch(ids, train)` | Does both around your closure, even if it fails. |
| `peek(ids)` | Returns the current rows without counting, for evaluation and serving. |
| `age()` | Halves every count now, and frees the idle rows that reach 0. |
| `private_row(id)`, `shared_row(id)`, `owner(row)` | Say where an identifier goes, and whose a row is. |
| `row_count()`, `resident_count()` | Give the size of the array, and how many private rows are taken. |

Several batches may be open at once, and may finish in any order. Apply a batch's resets as soon as you get it, since a later batch may use those rows too. `finish` panics if the batch came from another table.

To change a default, write `Settings { ..Settings(1_000_000, 1000), admit_count: 5 }`.

| Setting | Default | Meaning |
|-|-|-|
| `admit_count` | 3 | The count at which a newcomer takes a free row, or challenges residents if there's none. |
| `probation_slots` | 4 for each private row | How many newcomers can be counted at once. |
| `aging_period` | 32 for each private row | The sightings between agings. With `none`, you call `age()`. |
| `seed` | 0 | Decides which identifiers share a row or a fingerprint. Keep it secret if outsiders choose your identifiers. |

A resident's count is exact from its admission on, but a newcomer's is an estimate. It loses sightings when probation is crowded, and a sighting has up to a 1 in 8,000 chance of matching another newcomer's fingerprint. A table can't be saved to disk.

## Speed
With the defaults, a table takes about 62 bytes for each private row. bench/main.stet sends 300 million sightings of four billion items to a million rows, in batches of 4,096. On one core of a shared Xeon that took about 40 ns an identifier, and up to 20 ms for a batch that aged the table. Build it as you would the demo.

## What's proved
- `private_row` never gives two identifiers the same row, and `shared_row` always gives a shared row.
- `look_up` and `age` never free or reassign a row that's marked as in use. That a batch marks all of its private rows is only tested.
- A row that gets a new owner in `look_up` is among that batch's resets.
- The step that places a newcomer displaces only an idle resident with a strictly lower count, and displaces nobody while the free list has a row. The counting that feeds it is only tested.
- The step that ages the residents halves each count, and frees just the idle rows that reach 0.

## What's only tested
- A batch and `peek` return each identifier's private row, or else its shared one. So an identifier keeps one row throughout a batch.
- Each reset names the right identifier, no row is reset needlessly, and none is lost.
- Probation's counts, the index, and when admission and aging happen.

The tests compare overlapping batches with a plain version that counts exactly, and check the rules on a million rows. Indexes and counters that aren't proved safe are checked at run time.
