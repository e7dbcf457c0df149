// Follows a trainer's weights, to see that nobody is given another's.
import admission { Batch, Freed, Reset, ServingMap, Settings, Table }

data Diverged {}

data Model {
  // The identifiers that each row has been trained on since it was last reset.
  weights: List<List<u64>>,
  applied: List<Reset> = [],
}

fn Model.reset(edit self, reset: Reset) {
  @weights[reset.row] = []
  @applied.push(reset)
}

fn Model.train(edit self, ids: [u64], batch: Batch) {
  for at, row in batch.rows { @weights[row].push(ids[at]) }
}

fn Model.run(edit self, edit items: Table, ids: [u64]) {
  items.with_batch(ids, batch => {
    for reset in batch.resets { @reset(reset) }
    @train(ids, batch)
  })
}

fn start(private_rows: Int) -> (Table, Model) {
  items = Table(Settings { ..Settings(private_rows, 4), aging_period: none })
  (items, Model { weights: List.filled(items.row_count(), []) })
}

test "a row is reset for its new owner, even if training fails before it does anything" {
  var (items, model) = start(1)
  model.run(edit items, [1, 1, 1])
  expect items.with_batch([2, 2, 2, 2], _ => { fail Diverged {} }) fails Diverged {}

  resets = [Reset { row: 0, id: 1 }, Reset { row: 0, id: 2 }]
  expect ServingMap.load(items.save_serving_map(10), 10).peek([2]) == [0]
  expect model.weights[0] == []
  expect model.applied == resets
  expect Table.restore(items.save_checkpoint(10), 10).1 == []

  model.run(edit items, [2, 2, 2, 2])
  expect model.weights[0] == [2, 2, 2, 2] and model.applied == resets
  expect items.retire([2]) == [Freed { row: 0, id: 2 }]
}
