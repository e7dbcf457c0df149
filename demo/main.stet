// A tiny recommender, which learns each item's click rate. It has only two private rows, and its
// customers' tastes change over three days.
import admission { Batch, Reset, Settings, Table }

const initial_weight = 0.5
const learning_rate = 0.2

const umbrella: u64 = 3_100_000_007
const boots: u64 = 2_400_000_019
const sun_hat: u64 = 3_900_000_041

data Impression { item: u64, was_clicked: Bool }

fn impressions(item: u64, shown: Size, clicked: Size) -> List<Impression> {
  List.filled_by(shown, n => Impression { item, was_clicked: n < clicked })
}

// Without this, a newcomer would start from the last owner's weights.
fn reset_row(edit weights: [F64], reset: Reset) {
  weights[reset.row] = initial_weight
  Console.print("  item {reset.id} gets row {reset.row}")
}

fn train(edit weights: [F64], batch: Batch, day: [Impression]) {
  for at, row in batch.rows {
    target = if day[at].was_clicked { 1.0 } else { 0.0 }
    weights[row] += learning_rate * (target - weights[row])
  }
}

fn main() {
  var items = Table(Settings(private_rows: 2, shared_rows: 2))
  var weights = List.filled(items.row_count(), initial_weight)
  days = [
    impressions(umbrella, 6, 6) + impressions(boots, 3, 1),
    impressions(sun_hat, 3, 3),  // This only ties with the boots.
    impressions(sun_hat, 2, 2) + impressions(umbrella, 1, 0),
  ]

  for at, day in days {
    Console.print("Day {at + 1}")
    ids = day.map(seen => seen.item)
    items.with_batch(
      ids,
      edit weights,
      reset_row,
      (edit rates, batch) => train(edit rates, batch, day),
    )
  }

  Console.print("Click rates")
  catalog = [umbrella, boots, sun_hat]
  for at, row in items.peek(catalog) {
    kind = if items.owner(row) is none { "shared" } else { "private" }
    Console.print("  item {catalog[at]}: {weights[row].to_fixed(2)} in {kind} row {row}")
  }
}
