// Follows a trainer's weights, to see that nobody is given another's.
import admission { Batch, Freed, Reset, Settings, Table }
import random
import ./tables { map_of, new_table, reload }
import ./traffic

const id_count = 40

data Diverged {}

data Model {
  // The identifiers that each row has been trained on since it was last reset.
  weights: List<List<u64>>,
  applied: List<Reset> = [],
}

fn Model.reset_row(edit self, reset: Reset) {
  @weights[reset.row] = []
  @applied.push(reset)
}

fn Model.train(edit self, ids: [u64], batch: Batch) {
  for at, row in batch.rows { @weights[row].push(ids[at]) }
}

fn Model.run(edit self, edit items: Table, ids: [u64]) {
  items.with_batch(ids, edit self, Model.reset_row, (edit model, batch) => model.train(ids, batch))
}

// Runs a batch. For each time that it trains, returns the resets applied by then, and the rows.
fn Model.watch(edit self, edit items: Table, ids: [u64]) -> List<(List<Reset>, List<u32>)> {
  var calls = List<(List<Reset>, List<u32>)>()
  items.with_batch(ids, edit self, Model.reset_row, (model, batch) => {
    calls.push((model.applied, batch.rows))
  })

  calls
}

fn Model.expect_own(self, settings: Settings, ids: [u64], rows: [u32]) {
  for at, row in rows {
    expect row >= settings.private_rows or @weights[row].all(id => id == ids[at])
  }
}

fn start(private_rows: Int) -> (Table, Model) {
  items = new_table(private_rows)
  (items, Model { weights: List.filled(items.row_count(), []) })
}

test "a row is reset for its new owner, even if training fails before it does anything" {
  var (items, model) = start(1)
  model.run(edit items, [1, 1, 1])
  expect items.with_batch([2, 2, 2, 2], edit model, Model.reset_row, (_, _) => {
    fail Diverged {}
  }) fails Diverged {}

  resets = [Reset { row: 0, id: 1 }, Reset { row: 0, id: 2 }]
  expect map_of(items).peek([2]) == [0]
  expect model.weights[0] == []
  expect model.applied == resets
  expect reload(items).1 == []

  model.run(edit items, [2, 2, 2, 2])
  expect model.weights[0] == [2, 2, 2, 2] and model.applied == resets
  expect items.retire([2]) == [Freed { row: 0, id: 2 }]
}

test "each reset is applied once, in order, before training starts" {
  var (items, model) = start(2)
  ids: List<u64> = [7, 7, 7, 8, 8, 8, 9]
  resets = [Reset { row: 0, id: 7 }, Reset { row: 1, id: 8 }]
  expect model.watch(edit items, ids) == [(resets, [0, 0, 0, 1, 1, 1, items.shared_row(9)])]
  expect model.applied == resets
}

test "an empty batch applies no reset, and still trains" {
  var (items, model) = start(2)
  expect model.watch(edit items, []) == [([], [])]
  expect model.applied == []
}

test "with_batch applies only its own resets" {
  var (items, model) = start(2)
  earlier = items.look_up([1, 1, 1])
  for reset in earlier.resets { model.reset_row(reset) }
  model.applied.clear()

  expect model.watch(edit items, [1, 2, 2, 2]) == [([Reset { row: 1, id: 2 }], [0, 1, 1, 1])]
  expect model.applied == [Reset { row: 1, id: 2 }]
  (_, owed) = reload(items)
  expect owed == [Reset { row: 0, id: 1 }]
  expect items.retire([1, 2]) == [Freed { row: 1, id: 2 }]
  items.finish(take earlier)
}

test "once the owed resets are applied, retiring returns a row with fresh weights" {
  var (items, model) = start(1)
  model.run(edit items, [1, 1, 1])
  ahead = items.look_up([2, 2, 2, 2])
  saved = items.save_checkpoint(10)
  items.finish(take ahead)

  var (restored, owed) = Table.restore(saved, 10)
  expect owed == [Reset { row: 0, id: 2 }] and model.weights[0] == [1, 1, 1]
  for reset in owed { model.reset_row(reset) }
  expect restored.retire([2]) == [Freed { row: 0, id: 2 }] and model.weights[0] == []
}

test "wherever training fails, nobody trains on, is served or archives another's weights" (
  seed: u64,
) {
  var rng = random.new(seed)
  settings = traffic.crowded_settings(edit rng)
  var items = Table(settings), model = Model { weights: List.filled(items.row_count(), []) }
  everyone = List.filled_by(id_count, id => u64(id))
  for step in traffic.steps(edit rng, id_count) {
    match step {
      :look_up(ids) => {
        items.with_batch(ids, edit model, Model.reset_row, (edit trained, batch) => {
          trained.expect_own(settings, ids, batch.rows)
          if rng.chance(0.3) { fail Diverged {} }
          trained.train(ids, batch)
          if rng.chance(0.3) { fail Diverged {} }
        }) catch Diverged(_) {}
      }
      :finish(_) => {}  // Every batch is finished already.
      :age => items.age()
      :retire(ids) => {
        for freed in items.retire(ids) { model.expect_own(settings, [freed.id], [freed.row]) }
      }
      :restart => {
        (restored, owed) = reload(items)
        expect owed == []
        items = restored
      }
    }

    map = map_of(items)
    model.expect_own(settings, everyone, map.peek(everyone))
  }
}
