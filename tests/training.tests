// Trains through `with_batch`, which applies a batch's resets just before its training starts.
import admission { Batch, Freed, Reset, Table }
import random
import ./tables { map_of, new_table, reload, see }
import ./traffic
import ./weights { Weights }

const id_count = 40

fn train(edit items: Table, edit weights: Weights, ids: [u64]) {
  items.with_batch(ids, edit weights, Weights.reset_row, (edit trained, batch) => {
    trained.train(ids, batch.rows)
  })
}

// Runs a batch. For each time that it trains, returns the resets applied by then, and the rows.
fn watch(edit items: Table, edit weights: Weights, ids: [u64]) -> List<(List<Reset>, List<u32>)> {
  var calls = List<(List<Reset>, List<u32>)>()
  items.with_batch(ids, edit weights, Weights.reset_row, (seen, batch) => {
    calls.push((seen.applied, batch.rows))
  })

  calls
}

data Diverged {}

fn diverge(edit _weights: Weights, _batch: Batch) { fail Diverged {} }

fn start(private_rows: Int) -> (Table, Weights) {
  items = new_table(private_rows)
  (items, Weights(items))
}

test "with_batch finishes its batch, whether or not training fails" {
  var (items, weights) = start(1)
  items.with_batch([1, 1, 1], edit weights, Weights.reset_row, (_, batch) => {
    expect batch.rows == [0, 0, 0]
  })

  expect items.with_batch([1], edit weights, Weights.reset_row, diverge) fails Diverged {}
  expect see(edit items, 2, 5) == [Reset { row: 0, id: 2 }]
}

test "a row is reset for its new owner, even if training fails before it does anything" {
  var (items, weights) = start(1)
  train(edit items, edit weights, [1, 1, 1])
  expect items.with_batch([2, 2, 2, 2], edit weights, Weights.reset_row, diverge) fails Diverged {}

  resets = [Reset { row: 0, id: 1 }, Reset { row: 0, id: 2 }]
  expect map_of(items).peek([2]) == [0]
  expect weights.rows[0].trained_on == []
  expect weights.applied == resets
  expect reload(items).1 == []

  train(edit items, edit weights, [2, 2, 2, 2])
  expect weights.rows[0].trained_on == [2, 2, 2, 2] and weights.applied == resets
  expect items.retire([2]) == [Freed { row: 0, id: 2 }]
}

test "each reset is applied once, in order, before training starts" {
  var (items, weights) = start(2)
  ids: List<u64> = [7, 7, 7, 8, 8, 8, 9]
  resets = [Reset { row: 0, id: 7 }, Reset { row: 1, id: 8 }]
  expect watch(edit items, edit weights, ids) == [(resets, [0, 0, 0, 1, 1, 1, items.shared_row(9)])]
  expect weights.applied == resets
}

test "an empty batch applies no reset, and still trains" {
  var (items, weights) = start(2)
  expect watch(edit items, edit weights, []) == [([], [])]
  expect weights.applied == []
}

test "with_batch applies only its own resets" {
  var (items, weights) = start(2)
  earlier = items.look_up([1, 1, 1])
  weights.apply(earlier.resets)

  resets = earlier.resets + [Reset { row: 1, id: 2 }]
  expect watch(edit items, edit weights, [1, 2, 2, 2]) == [(resets, [0, 1, 1, 1])]
  expect weights.applied == resets
  expect reload(items).1 == [Reset { row: 0, id: 1 }]
  expect items.retire([1, 2]) == [Freed { row: 1, id: 2 }]
  items.finish(take earlier)
}

test "once the owed resets are applied, retiring returns a row with fresh weights" {
  var (items, weights) = start(1)
  train(edit items, edit weights, [1, 1, 1])
  ahead = items.look_up([2, 2, 2, 2])
  saved = items.save_checkpoint(10)
  items.finish(take ahead)

  var (restored, owed) = Table.restore(saved, 10)
  expect owed == [Reset { row: 0, id: 2 }] and weights.rows[0].trained_on == [1, 1, 1]
  weights.apply(owed)
  expect restored.retire([2]) == [Freed { row: 0, id: 2 }] and weights.rows[0].trained_on == []
}

test "wherever training fails, nobody trains on, is served or archives another's weights" (
  seed: u64,
) {
  var rng = random.new(seed)
  var items = Table(traffic.crowded_settings(edit rng)), weights = Weights(items)
  everyone = List.filled_by(id_count, id => u64(id))
  for step in traffic.steps(edit rng, id_count) {
    match step {
      :look_up(ids) => {
        items.with_batch(ids, edit weights, Weights.reset_row, (edit trained, batch) => {
          trained.expect_own(ids, batch.rows)
          if rng.chance(0.3) { fail Diverged {} }
          trained.train(ids, batch.rows)
          if rng.chance(0.3) { fail Diverged {} }
        }) catch Diverged(_) {}
      }
      :finish(_) => {}  // Every batch is finished already.
      :age => items.age()
      :retire(ids) => {
        for freed in items.retire(ids) { weights.expect_own([freed.id], [freed.row]) }
      }
      :restart => {
        (restored, owed) = reload(items)
        expect owed == []
        items = restored
      }
    }

    map = map_of(items)
    weights.expect_own(everyone, map.peek(everyone))
  }
}
