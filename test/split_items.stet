// Times a million items that were dealt to one trainer by their shared row in a small table, which
// has the same seed as the trainer's.
import admission { Freed, ServingMap, Settings, Table }
import ./checks { ensure, timed }

const private_rows = 1_000_000
const step: u64 = 10

// Returns the first million identifiers in one part. The parts are numbered from 1, as the small
// table's shared rows are.
fn first_in_part(part: Int, part_count: Int) -> List<u64> {
  splitter = Table(Settings(1, part_count))
  var ids = List<u64>(), id: u64 = 0
  while ids.size < private_rows {
    if splitter.shared_row(id) == part { ids.push(id) }
    id += 1
  }

  ids
}

fn check(part: Int, part_count: Int) {
  Log.line("Part {part} of {part_count}")
  ids = first_in_part(part, part_count)
  rows = List.filled_by(private_rows, row => u32(row))
  sightings = ids.flat_map(id => [id, id, id])

  var items = Table(Settings(private_rows, 1000))
  given = timed("admitting", () => {
    batch = items.look_up(sightings)
    batch_rows = batch.rows
    items.finish(take batch)
    batch_rows
  })

  ensure(given == rows.flat_map(row => [row, row, row]), "they get the rows in order")
  ensure(timed("asking the table", () => items.peek(ids)) == rows, "the table has their rows")

  checkpoint = items.save_checkpoint(step)
  (restored, _) = timed("restoring", () => Table.restore(checkpoint, step))
  ensure(restored.peek(ids) == rows, "the restored table has their rows")

  saved_map = items.save_serving_map(step)
  map = timed("loading the map", () => ServingMap.load(saved_map, step))
  ensure(timed("asking the map", () => map.peek(ids)) == rows, "the map has their rows")

  freed = timed("retiring", () => items.retire(ids))
  ensure(freed == rows.map(row => Freed { row, id: ids[row] }), "every row is returned, in order")
}

fn main() {
  for part_count in [4, 2, 64] {
    for part in [1, part_count] { check(part, part_count) }
  }
}
