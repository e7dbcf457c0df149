// Retires all the residents of a million private rows, in one call and then in a call each.
import admission { Freed, Settings, Table }
import ./checks { ensure, timed }

const private_rows = 1_000_000

fn retire_everyone(job: Literal, retire: fn(edit Table, [u64]) -> List<Freed>) {
  ids = List.filled_by(private_rows, id => u64(id))
  var items = Table(Settings { ..Settings(private_rows, 4), aging_period: none })
  items.finish(items.look_up(ids.flat_map(id => [id, id, id])))

  freed = timed(job, () => retire(edit items, ids))
  ensure(freed == ids.map(id => Freed { row: u32(id), id }), "every row is returned, in order")
  ensure(items.resident_count() == 0, "no resident is left")
}

fn main() {
  retire_everyone("one call", (edit items, ids) => items.retire(ids))
  retire_everyone("a call each", (edit items, ids) => ids.flat_map(id => items.retire([id])))
}
