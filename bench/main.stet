// Times a table of a million private rows, as it fills and as the favorites change.
import admission { Settings, Table }
import random
import ./catalog

const batch_size = 4096
const batches_per_season = 25_000

fn run_season(edit items: Table, edit rng: random.Rng, season: Int) {
  var total = 0s, slowest = 0s, private = 0, resets = 0
  for _ in 0..batches_per_season {
    ids = catalog.draw_batch(edit rng, batch_size, season)
    start = Clock.monotonic()
    batch = items.look_up(ids)
    lookup_time = Clock.monotonic() - start

    private += batch.rows.count(row => row < items.settings.private_rows)
    resets += batch.resets.size

    finish_start = Clock.monotonic()
    items.finish(take batch)
    elapsed = lookup_time + (Clock.monotonic() - finish_start)
    total += elapsed
    slowest = max(slowest, elapsed)
  }

  sightings = batch_size * batches_per_season
  Console.print("Season {season}: {total.micros() * 1000 / sightings} ns an identifier")
  Console.print("  the slowest batch took {slowest}")
  Console.print("  {100 * private / sightings}% of {sightings.with_commas()} went to private rows")
  Console.print("  {resets.with_commas()} resets, {items.resident_count().with_commas()} residents")
}

fn main() {
  var items = Table(Settings(1_000_000, 65_536)), rng = random.new(1)
  for season in 1..=3 { run_season(edit items, edit rng, season) }
}
