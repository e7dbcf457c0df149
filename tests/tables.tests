// Makes, runs and reloads tables, for the tests in this folder and those beside admission.stet.
import admission { PositiveSize, Reset, RowCount, ServingMap, Settings, Table }

// It has four shared rows, and doesn't age itself unless it's given a period.
pub fn new_table(private_rows: RowCount, aging_period: PositiveSize? = none) -> Table {
  Table(Settings { ..Settings(private_rows, 4), aging_period })
}

// Runs a whole batch, and returns its rows and resets.
pub fn run(edit items: Table, ids: [u64]) -> (List<u32>, List<Reset>) {
  batch = items.look_up(ids)
  outcome = (batch.rows, batch.resets)
  items.finish(take batch)
  outcome
}

// Runs a batch that holds one identifier several times, and returns its resets.
pub fn see(edit items: Table, id: u64, times: Size) -> List<Reset> {
  run(edit items, List.filled(times, id)).1
}

// Saves a checkpoint, and returns the table that it restores, with the owed resets. A refusal
// panics, since a caller with a batch open can't pass a failure on.
pub fn reload(items: Table) -> (Table, List<Reset>) {
  Table.restore(items.save_checkpoint(10), 10) catch e { panic("{e}") }
}

// Saves a serving map, and loads it. A refusal panics here too.
pub fn map_of(items: Table) -> ServingMap {
  ServingMap.load(items.save_serving_map(10), 10) catch e { panic("{e}") }
}
