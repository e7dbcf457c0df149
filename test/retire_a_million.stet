// Retires all the residents of a million private rows, in one call and then in a call each.
import admission { Freed, Settings, Table }

const private_rows = 1_000_000

// The aim is "about a second".
const time_limit = 2s

fn ensure(holds: Bool, rule: Str) {
  if not holds { panic("expected that {rule}") }
}

fn check(job: Literal, retire: fn(edit Table, [u64]) -> List<Freed>) {
  ids = List.filled_by(private_rows, id => u64(id))
  var items = Table(Settings { ..Settings(private_rows, 4), aging_period: none })
  items.finish(items.look_up(ids.flat_map(id => [id, id, id])))

  start = Clock.monotonic()
  freed = retire(edit items, ids)
  elapsed = Clock.monotonic() - start
  Log.line("{job} took {elapsed}")

  ensure(freed == ids.map(id => Freed { row: u32(id), id }), "every row is returned, in order")
  ensure(items.resident_count() == 0, "no resident is left")
  ensure(elapsed <= time_limit, "it takes about a second at most")
}

fn main() {
  check("one call", (edit items, ids) => items.retire(ids))
  check("a call each", (edit items, ids) => ids.flat_map(id => items.retire([id])))
}
