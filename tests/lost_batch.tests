// A job that panics loses its batch. These tests follow README.md's way out of that.
import admission { Batch, Freed, Reset, Table }
import sim
import tasks
import ./tables { map_of, new_table, reload }

shared port Items = SharedTable {
  look_up,
  apply,
  train_and_finish,
  retire,
  restart,
  owed,
  served_row,
  weight,
}

// What a row holds until it's reset. From then on, it counts its sightings.
const stale = 1_000_000

type SharedTable { items: Table, weights: List<Int> }

fn SharedTable.new(private_rows: Int) -> SharedTable {
  items = new_table(private_rows)
  SharedTable { items, weights: List.filled(items.row_count(), stale) }
}

fn SharedTable.look_up(edit self, ids: [u64]) -> Batch { @items.look_up(ids) }

fn SharedTable.apply(edit self, resets: [Reset]) {
  for reset in resets { @weights[reset.row] = 0 }
}

fn SharedTable.train_and_finish(edit self, take batch: Batch) {
  for row in batch.rows { @weights[row] += 1 }
  @items.finish(take batch)
}

fn SharedTable.weight(self, row: u32) -> Int { @weights[row] }

fn SharedTable.retire(edit self, ids: [u64]) -> List<Freed> { @items.retire(ids) }

fn SharedTable.owed(self) -> List<Reset> { reload(@items).1 }

// Saves, goes on with the restored table, and returns the owed resets.
fn SharedTable.restart(edit self) -> List<Reset> {
  (restored, owed) = reload(@items)
  @items = restored
  owed
}

fn SharedTable.served_row(self, id: u64) -> u32 { map_of(@items).peek([id])[0] }

// Other jobs run while this one's batch is open. Returns its rows and resets.
fn run_job(ids: [u64], panics: Bool = false) -> (List<u32>, List<Reset>) {
  tasks.isolated(() => {
    batch = Items.look_up(ids)
    _ = tasks.yield_now()
    if panics { panic("the job has a bug") }
    outcome = (batch.rows, batch.resets)
    Items.apply(batch.resets)
    Items.train_and_finish(take batch)
    outcome
  })
}

test "saving and restoring closes a batch that a panic left open" with Items = SharedTable(1) {
  sim.allow_panics(1)
  expect run_job([1, 1, 1], panics: true) fails tasks.StopReport { .. }
  expect Items.retire([1]) == [] and Items.served_row(1) != 0

  owed = Items.restart()
  expect owed == [Reset { row: 0, id: 1 }]
  Items.apply(owed)

  for _ in 0..1000 { expect run_job([1]) == ([0], []) }
  expect Items.served_row(1) == 0 and Items.weight(0) == 1000
  expect Items.owed() == []
  expect Items.retire([1]) == [Freed { row: 0, id: 1 }]
}

test "when one of several jobs panics, just its own reset is owed" with Items = SharedTable(3) {
  sim.allow_panics(1)
  ids: List<u64> = [1, 2, 3]
  lost = each(ids)
  simulate(only: [], () => {
    tasks.map(ids, id => {
      _ = run_job([id, id, id], panics: id == lost) catch _ {}
    })
  })

  owed = Items.restart()
  expect owed == [Reset { row: Items.served_row(lost), id: lost }]
  Items.apply(owed)
  for id in ids {
    expect Items.weight(Items.served_row(id)) == if id == lost { 0 } else { 3 }
  }

  expect Items.retire(ids).map(freed => freed.id) == ids
}
