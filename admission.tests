fn new_table(private_rows: RowCount) -> Table { Table(Settings(private_rows, 4)) }

// Runs a whole batch, and returns its rows and resets.
fn Table.run(edit self, ids: [u64]) -> (List<u32>, List<Reset>) {
  batch = @look_up(ids)
  (batch.rows, batch.resets)
}

// Returns two identifiers with the same fingerprint.
fn twins() -> (u64, u64) {
  var seen = Map<u16, u64>()
  for n in 0..1 << 16 {
    fingerprint = Hash(u64(n), 0).fingerprint()
    if seen.get(fingerprint) is some(earlier) { return (earlier, u64(n)) }
    seen[fingerprint] = u64(n)
  }

  panic("there are fewer fingerprints than that")
}

test "an identifier uses a shared row until its third sighting, and is reset once" {
  id: u64 = each(0, 42, u64.max_value())
  var items = new_table(2)
  expect 2 <= items.shared_row(id) < 6 and items.row_count() == 6
  expect items.run([id]) == ([items.shared_row(id)], [])
  expect items.run([id]) == ([items.shared_row(id)], [])
  expect items.run([id]) == ([0], [Reset { row: 0, id }])
  expect items.run([id]) == ([0], [])
  expect items.owner(0) == id and items.private_row(id) == 0 and items.resident_count() == 1
  expect [-1, 1, 2, 6].all(row => items.owner(row) is none)
}

test "an identifier that's admitted partway through a batch has its row throughout" {
  var items = new_table(2)
  (rows, resets) = items.run([7, 7, 8, 7, 7, 7, 7])
  expect rows == [0, 0, items.shared_row(8), 0, 0, 0, 0]
  expect resets == [Reset { row: 0, id: 7 }]
}

test "identifiers with one fingerprint share a count, but never a private row" {
  (first, second) = twins()
  var items = new_table(2)
  shared = items.shared_row(first)
  expect items.run([first, first, second]) == ([shared, shared, 0], [Reset { row: 0, id: second }])
  expect items.run([first, second]) == ([shared, 0], [])
  expect items.run([first, second, first]) == ([1, 0, 1], [Reset { row: 1, id: first }])
}

test "an empty batch has no rows" {
  var items = new_table(1)
  expect items.run([]) == ([], [])
}

test "peeking finds private and shared rows" {
  var items = new_table(2)
  _ = items.run([1, 1, 1])
  expect items.peek([2, 1]) == [items.shared_row(2), 0]
}

test "the seed decides the shared rows" {
  ids = List.filled_by(100, id => u64(id))
  rows = new_table(2).peek(ids)
  expect Set.of(rows) == Set.of([2, 3, 4, 5])
  expect Table(Settings { ..Settings(2, 4), seed: 1 }).peek(ids) != rows
}
