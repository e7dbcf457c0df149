// Fills a table of a million private rows, displaces its residents and drains it, in batches of
// millions.
import admission { Batch, Settings, Table }
import ./checks { ensure }

const private_rows = 1_000_000

// Returns a million identifiers that no other wave has, each one `times` times.
fn wave(number: Size, times: Size) -> List<u64> {
  List.filled_by(times * private_rows, at => u64((at % private_rows) * 40_000 + number))
}

// Applies the resets, and checks that each identifier then has one row, with nobody else's weights.
fn audit(items: Table, ids: [u64], batch: Batch, edit trained_for: [u64]) {
  for reset in batch.resets { trained_for[reset.row] = reset.id }
  for at, row in batch.rows {
    id = ids[at]
    ensure(row == (items.private_row(id) else items.shared_row(id)), "an identifier keeps one row")
    ensure(row >= private_rows or trained_for[row] == id, "a row is reset for its new owner")
  }
}

// Runs a batch, and returns how many identifiers it admitted.
fn run(edit items: Table, ids: [u64], edit trained_for: [u64]) -> Int {
  batch = items.look_up(ids)
  audit(items, ids, batch, edit trained_for)
  admitted = batch.resets.size
  items.finish(take batch)
  admitted
}

fn main() {
  var items = Table(Settings { ..Settings(private_rows, 65_536), aging_period: none })
  var trained_for = List.filled(private_rows, u64(0))
  ensure(run(edit items, wave(1, 2), edit trained_for) < 100, "few are admitted early")
  _ = run(edit items, wave(1, 6), edit trained_for)
  _ = run(edit items, wave(1, 3), edit trained_for)
  ensure(items.resident_count() == private_rows, "every row is given out")
  ensure(run(edit items, wave(2, 3), edit trained_for) < 100, "weaker newcomers are refused")

  held = items.look_up(wave(1, 1))
  ensure(run(edit items, wave(2, 12), edit trained_for) == 0, "rows in use aren't displaced")
  items.finish(take held)
  ensure(run(edit items, wave(2, 1), edit trained_for) > 990_000, "stronger newcomers get in")

  for _ in 0..6 { items.age() }
  ensure(items.resident_count() == 0, "aging frees every unused row")
  ensure(run(edit items, wave(3, 3), edit trained_for) > 990_000, "freed rows are used again")
}
