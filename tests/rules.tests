// Watches for harm as a trainer would see it, whatever the table's policy is. Probation is crowded
// here, and batches overlap.
import admission { Batch, Settings, Table }
import random
import ./traffic
import ./weights { Weights }

const id_count = 40

data Lookup { ids: List<u64>, rows: List<u32> }

// This trainer applies a batch's resets as soon as it has looked it up.
data Trainer {
  weights: Weights,
  // Counts each identifier's sightings since it was last admitted or retired, without aging.
  sightings: Map<u64, Int> = Map(),
  unfinished: List<Lookup> = [],
}

fn Trainer.receive(edit self, ids: [u64], batch: Batch, settings: Settings) {
  for id in ids { @sightings.increment(id) }
  expect Set.of(batch.resets.map(reset => reset.row)).size == batch.resets.size
  for reset in batch.resets {
    expect batch.rows.has(reset.row)
    expect @unfinished.all(lookup => not lookup.rows.has(reset.row))
    expect (@sightings.swap_remove(reset.id) else 0) >= settings.admit_count
    @weights.reset_row(reset)
  }

  var first_rows = Map<u64, u32>()
  for at, id in ids {
    expect first_rows.get_or_insert(id, batch.rows[at]) == batch.rows[at]
  }

  @unfinished.push(Lookup { ids, rows: batch.rows })
}

// Retires them, and checks that just the rows that are returned have changed hands.
fn Trainer.retire(edit self, edit items: Table, ids: [u64]) {
  var owners = List.filled_by(items.row_count(), row => items.owner(row))
  for freed in items.retire(ids) {
    expect ids.has(freed.id) and owners[freed.row].take() == freed.id
  }

  for row, owner in owners { expect items.owner(row) == owner }
  for id in ids {
    @sightings[id] = 0
    if items.private_row(id) is some(row) { expect @unfinished.any(lookup => lookup.rows.has(row)) }
  }
}

fn Trainer.expect_own_weights(self, items: Table) {
  for lookup in @unfinished {
    @weights.expect_own(lookup.ids, lookup.rows)
    for at, row in lookup.rows {
      expect row < items.row_count()
      if row < items.settings.private_rows { expect items.owner(row) == lookup.ids[at] }
    }
  }
}

fn expect_no_row_shared_or_lost(items: Table) {
  rows = List.filled_by(id_count, id => u64(id)).filter_map(id => items.private_row(id))
  owners = List.filled_by(items.row_count(), row => row).filter_map(row => items.owner(row))
  expect Set.of(rows).size == rows.size
  expect owners.size == rows.size and items.resident_count() == rows.size
}

test "overlapping batches never disturb each other's weights" (seed: u64) {
  var rng = random.new(seed)

  // Under seed 0, no two of these identifiers share a fingerprint. Under another, one could be
  // admitted on its twin's sightings, which the trainer would take for too few.
  settings = Settings { ..traffic.crowded_settings(edit rng), seed: 0 }
  var items = Table(settings), trainer = Trainer { weights: Weights(items) }, open = List<Batch>()
  for step in traffic.steps(edit rng, id_count) {
    match step {
      :look_up(ids) => {
        batch = items.look_up(ids)
        trainer.receive(ids, batch, settings)
        open.push(take batch)
      }
      :finish(position) => {
        items.finish(open.remove(position))
        trainer.unfinished.remove(position)
      }
      :age => items.age()
      :retire(ids) => trainer.retire(edit items, ids)
      :restart => {
        _ = traffic.restart(edit items, edit open)  // This trainer has applied every reset.
        trainer.unfinished.clear()
      }
    }

    trainer.expect_own_weights(items)
    expect_no_row_shared_or_lost(items)
  }

  for batch in take open { items.finish(take batch) }
}
