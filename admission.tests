import random
import ./tests/tables { new_table, run, see }

// Returns two identifiers with the same fingerprint.
fn twins() -> (u64, u64) {
  var seen = Map<u16, u64>()
  for n in 0..1 << 16 {
    fingerprint = Hash(u64(n), 0).fingerprint()
    if seen.get(fingerprint) is some(earlier) { return (earlier, u64(n)) }
    seen[fingerprint] = u64(n)
  }

  panic("there are fewer fingerprints than that")
}

test "an identifier uses a shared row until its third sighting, and is reset once" {
  id: u64 = each(0, 42, u64.max_value())
  var items = new_table(2)
  expect 2 <= items.shared_row(id) < 6 and items.row_count() == 6
  expect run(edit items, [id]) == ([items.shared_row(id)], [])
  expect run(edit items, [id]) == ([items.shared_row(id)], [])
  expect run(edit items, [id]) == ([0], [Reset { row: 0, id }])
  expect run(edit items, [id]) == ([0], [])
  expect items.owner(0) == id and items.private_row(id) == 0 and items.resident_count() == 1
  expect [-1, 1, 2, 6].all(row => items.owner(row) is none)
}

test "an identifier that's admitted partway through a batch has its row throughout" {
  var items = new_table(2)
  (rows, resets) = run(edit items, [7, 7, 8, 7, 7, 7, 7])
  expect rows == [0, 0, items.shared_row(8), 0, 0, 0, 0]
  expect resets == [Reset { row: 0, id: 7 }]
}

test "a newcomer that has earned a free row gets it, whatever follows in the batch" {
  var items = new_table(2)
  crowd = List.filled_by(100, n => u64(100 + n))
  expect run(edit items, [7, 7, 7] + crowd).1 == [Reset { row: 0, id: 7 }]
}

test "identifiers with one fingerprint share a count, but never a private row" {
  (first, second) = twins()
  var items = new_table(2)
  shared = items.shared_row(first)
  expect run(edit items, [first, first, second])
    == ([shared, shared, 0], [Reset { row: 0, id: second }])
  expect run(edit items, [first, second]) == ([shared, 0], [])
  expect run(edit items, [first, second, first]) == ([1, 0, 1], [Reset { row: 1, id: first }])
}

test "an empty batch has no rows" {
  var items = new_table(1)
  expect run(edit items, []) == ([], [])
}

test "peeking finds private and shared rows" {
  var items = new_table(2)
  _ = run(edit items, [1, 1, 1])
  expect items.peek([2, 1]) == [items.shared_row(2), 0]
}

test "the seed decides the shared rows" {
  ids = List.filled_by(100, id => u64(id))
  rows = new_table(2).peek(ids)
  expect Set.of(rows) == Set.of([2, 3, 4, 5])
  expect Table(Settings { ..Settings(2, 4), seed: 1 }).peek(ids) != rows
}

test "a tie leaves the resident in place, and one more sighting displaces it" {
  var items = new_table(1)
  _ = see(edit items, 1, 5)
  expect see(edit items, 2, 5) == []
  expect see(edit items, 2, 1) == [Reset { row: 0, id: 2 }]
  expect items.peek([1, 2]) == [items.shared_row(1), 0]
}

test "a displaced resident starts again from 0" {
  var items = new_table(1)
  expect see(edit items, 1, 5) == [Reset { row: 0, id: 1 }]
  expect see(edit items, 2, 6) == [Reset { row: 0, id: 2 }]
  expect see(edit items, 1, 6) == []
  expect see(edit items, 1, 1) == [Reset { row: 0, id: 1 }]
}

test "the weakest resident is the one that's displaced" {
  var items = new_table(3)
  _ = run(edit items, [1, 1, 1, 1, 2, 2, 2, 3, 3, 3, 3])
  expect see(edit items, 4, 9) == [Reset { row: 1, id: 4 }]
}

test "a newcomer that keeps coming finds the only weaker resident" {
  var items = new_table(50)
  for id in 0..50 {
    _ = see(edit items, u64(id), if id == 45 { 3 } else { 30 })
  }

  expect see(edit items, 99, 20) == [Reset { row: 45, id: 99 }]
}

test "a resident at the end of a batch is safe from a newcomer at its start" {
  var items = new_table(1)
  _ = see(edit items, 1, 3)
  (rows, resets) = run(edit items, [2, 2, 2, 2, 2, 2, 1])
  expect rows.last() == 0 and resets == []
}

test "a row is given out only once in a batch" {
  var items = new_table(1)
  expect run(edit items, [1, 1, 1, 2, 2, 2, 2, 2]).1 == [Reset { row: 0, id: 1 }]
}

test "a row can't be displaced until every batch that uses it is finished" {
  var items = new_table(1)
  var first = items.look_up([1, 1, 1]), second = items.look_up([1])
  if each(false, true) { swap(edit first, edit second) }
  expect see(edit items, 2, 9) == []
  items.finish(take first)
  expect see(edit items, 2, 1) == []
  items.finish(take second)
  expect see(edit items, 2, 1) == [Reset { row: 0, id: 2 }]
}

test "an open batch holds only its own rows" {
  var items = new_table(2)
  held = items.look_up([1, 1, 1])
  _ = see(edit items, 2, 3)
  expect see(edit items, 3, 4) == [Reset { row: 1, id: 3 }]
  for _ in 0..3 { items.age() }
  expect items.owner(0) == 1 and items.owner(1) is none
  items.finish(take held)
}

test "aging frees an unused row, and its next owner is told to reset it" {
  var items = new_table(1)
  _ = see(edit items, 1, 3)
  items.age()
  expect items.owner(0) == 1
  _ = items.peek([1, 1, 1])  // This doesn't count.
  items.age()
  expect items.owner(0) is none and items.private_row(1) is none and items.resident_count() == 0

  next: u64 = each(1, 2)
  expect see(edit items, next, 2) == []
  expect see(edit items, next, 1) == [Reset { row: 0, id: next }]
}

test "aging never frees a row that's in use" {
  var items = new_table(1)
  batch = items.look_up([1, 1, 1])
  for _ in 0..5 { items.age() }
  expect items.owner(0) == 1
  items.finish(take batch)
  items.age()
  expect items.owner(0) is none
}

test "a challenge compares aged counts on both sides" {
  var items = new_table(1)
  _ = see(edit items, 1, 20)
  _ = see(edit items, 2, 12)
  items.age()  // It's now 10 against 6.
  expect see(edit items, 2, 4) == []
  expect see(edit items, 2, 1) == [Reset { row: 0, id: 2 }]
}

test "the table ages itself in the batch that completes a period" {
  var items = new_table(4, aging_period: 5)
  _ = run(edit items, [1, 1, 1, 2, 3])
  _ = run(edit items, [4, 5, 6, 7])
  expect items.owner(0) == 1
  _ = run(edit items, [8])
  expect items.owner(0) is none
}

test "a large batch ages the table only once" {
  var items = new_table(1, aging_period: 5)
  _ = see(edit items, 1, 20)
  expect see(edit items, 2, 10) == []
  expect see(edit items, 2, 1) == [Reset { row: 0, id: 2 }]
}

test "aging by hand starts a new period" {
  var items = new_table(1, aging_period: 5)
  _ = run(edit items, [1, 1, 1])
  items.age()
  _ = run(edit items, [2, 3, 4, 5])
  expect items.owner(0) == 1
  _ = run(edit items, [6])
  expect items.owner(0) is none
}

test "identifiers that take turns in an overfull probation bucket are all admitted in the end" {
  ids = List.filled_by(each(9, 10, 16, 18), id => u64(id))
  var items = Table(Settings { ..Settings(20, 4), probation_slots: 8, aging_period: none })
  for _ in 0..50 { _ = run(edit items, ids) }
  expect items.resident_count() == ids.size
}

// Trained weights depend on the shared rows, so a change to them has to be deliberate.
test "README.md's example and defaults are right" {
  settings = Settings(private_rows: 1_000_000, shared_rows: 1000)
  expect settings.admit_count == 3 and settings.seed == 0
  expect settings.probation_slots == 4_000_000 and settings.aging_period == 32_000_000

  // With fewer private rows, an identifier has the same place among the shared ones.
  var items = Table(Settings(private_rows: 1000, shared_rows: 1000))
  _ = run(edit items, [42, 7, 42, 42])
  expect items.peek([42, 7]) == [0, 1389]
}

test "a newcomer whose counter is full displaces nobody that it only ties with" {
  var items = new_table(1)
  _ = see(edit items, 1, 65_535)
  expect see(edit items, 2, 70_000) == []
  items.age()  // Both counts are now 32,767.
  expect see(edit items, 2, 1) == [Reset { row: 0, id: 2 }]
}

test "a resident's count has all of its first batch, even beyond a probation counter's limit" {
  var items = new_table(1)
  _ = see(edit items, 1, 100_000)
  items.age()
  expect see(edit items, 2, 50_000) == []
  expect see(edit items, 2, 1) == [Reset { row: 0, id: 2 }]
}

test "with rows to spare, owners and counts don't depend on how sightings are batched" (seed: u64) {
  var rng = random.new(seed)
  settings = Settings {
    ..Settings(60, 4),
    admit_count: u16(1 + rng.below(5)),
    probation_slots: 1 + rng.below(24),
    aging_period: none,
  }

  var together = Table(settings), apart = Table(settings)
  for _ in 0..3 {
    runs = List.filled_by(rng.below(80), _ => (u64(rng.below(60)), 1 + rng.below(1 + rng.below(5))))
    ids = runs.flat_map(((id, times)) => List.filled(times, id))
    expect run(edit together, ids).1 == ids.flat_map(id => run(edit apart, [id]).1)
    expect together.private_rows == apart.private_rows
  }
}

test "a retired resident goes to its shared row, and the next newcomer gets its private one" {
  var items = new_table(2)
  _ = run(edit items, [7, 7, 7, 8, 8, 8])
  expect items.retire([7]) == [Freed { row: 0, id: 7 }]
  expect items.owner(0) is none and items.resident_count() == 1
  expect items.peek([7, 8]) == [items.shared_row(7), 1]
  expect see(edit items, 9, 3) == [Reset { row: 0, id: 9 }]
}

test "a retired bestseller that comes back earns a row as any newcomer does" {
  var items = new_table(1)
  _ = see(edit items, 1, 100_000)
  expect items.retire([1]) == [Freed { row: 0, id: 1 }]
  expect items.retire([1]) == []
  expect run(edit items, [1, 1]) == ([items.shared_row(1), items.shared_row(1)], [])
  expect see(edit items, 1, 1) == [Reset { row: 0, id: 1 }]
}

test "retired rows are returned once each in the list's order, and the last is given out first" {
  var items = new_table(3)
  _ = run(edit items, [1, 1, 1, 2, 2, 2, 3, 3, 3])
  expect items.retire([]) == []
  expect items.retire([3, 99, 1, 3]) == [Freed { row: 2, id: 3 }, Freed { row: 0, id: 1 }]
  expect run(edit items, [4, 4, 4, 5, 5, 5]).1 == [Reset { row: 0, id: 4 }, Reset { row: 2, id: 5 }]
}

test "a free row goes to the first newcomer to earn it, and not to the strongest" {
  var items = new_table(1)
  _ = see(edit items, 1, 1000)
  _ = see(edit items, 2, 999)
  _ = items.retire([1])
  expect see(edit items, 9, 1) == []
  expect see(edit items, 3, 3) == [Reset { row: 0, id: 3 }]
  expect see(edit items, 2, 1) == [Reset { row: 0, id: 2 }]
}

test "a retired newcomer starts again from 0, and another keeps its count" {
  var items = new_table(2)
  _ = run(edit items, [5, 5, 6, 6])
  expect items.retire([5]) == []
  expect run(edit items, [5, 6]).1 == [Reset { row: 0, id: 6 }]
  expect see(edit items, 5, 1) == []
  expect see(edit items, 5, 1) == [Reset { row: 1, id: 5 }]
}

test "retiring clears the count that its fingerprint has, whether it was a resident or not" {
  (retired, twin) = twins()
  var items = new_table(2)
  _ = see(edit items, retired, each(0, 3))
  _ = see(edit items, twin, 2)
  _ = items.retire([retired])

  next = each(retired, twin)
  expect see(edit items, next, 2) == []
  expect see(edit items, next, 1) == [Reset { row: 0, id: next }]
}

test "retiring leaves a resident with the same fingerprint alone" {
  (retired, twin) = twins()
  var items = new_table(2)
  _ = see(edit items, twin, 5)
  _ = see(edit items, retired, each(0, 2, 3))
  expect items.retire([retired]).all(freed => freed == Freed { row: 1, id: retired })
  expect items.peek([twin, retired]) == [0, items.shared_row(retired)]
  expect items.private_rows.resident(0) == Resident { id: twin, count: 5 }
}

test "retiring doesn't move the next aging" {
  var items = new_table(2, aging_period: 5)
  _ = run(edit items, [1, 1, 1])
  _ = run(edit items, [2, 2])
  _ = run(edit items, [3, 3, 3, 4])
  expect items.retire([3, 8, 9]) == [Freed { row: 1, id: 3 }]
  expect items.owner(0) == 1
  _ = run(edit items, [9])
  expect items.owner(0) is none
}

test "retiring doesn't change who is challenged next" {
  var items = new_table(16)
  for id in 0..16 { _ = see(edit items, u64(id), 3) }
  expect see(edit items, 100, 3) == []
  expect items.retire([2]) == [Freed { row: 2, id: 2 }]
  expect see(edit items, 101, 3) == [Reset { row: 2, id: 101 }]
  expect see(edit items, 100, 1) == [Reset { row: 8, id: 100 }]
}

test "a row can't be retired until every batch that uses it is finished" {
  var items = new_table(2)
  _ = see(edit items, 2, 3)
  var first = items.look_up([1, 1, 1]), second = items.look_up([1])
  if each(false, true) { swap(edit first, edit second) }
  expect items.retire([1, 2]) == [Freed { row: 0, id: 2 }]
  items.finish(take first)
  expect items.retire([1]) == []
  expect run(edit items, [3, 3, 3, 4, 4, 4]).1 == [Reset { row: 0, id: 3 }]
  items.finish(take second)
  expect items.private_row(1) == 1
  expect items.retire([1]) == [Freed { row: 1, id: 1 }]
}

test "a batch that was given a shared row doesn't hold the private one" {
  var items = new_table(1)
  earlier = items.look_up([1, 1])
  expect earlier.rows == [items.shared_row(1), items.shared_row(1)]
  expect run(edit items, [1]) == ([0], [Reset { row: 0, id: 1 }])
  expect items.retire([1]) == [Freed { row: 0, id: 1 }]
  items.finish(take earlier)
}

test "an item that's in every overlapping batch can't be retired until they're all finished" {
  var items = new_table(1)
  _ = see(edit items, 1, 3)
  first = items.look_up([1])
  expect items.retire([1]) == []
  second = items.look_up([1])
  items.finish(take first)
  expect items.retire([1]) == []
  items.finish(take second)
  expect items.retire([1]) == [Freed { row: 0, id: 1 }]
}

test "a bestseller that's retired while in use loses its count, and so soon loses its row" {
  var items = new_table(1)
  batch = items.look_up(List.filled(100_000, u64(1)))
  expect items.retire([1]) == []
  items.finish(take batch)
  if each(false, true) {
    items.age()
    expect items.owner(0) is none
  }

  expect see(edit items, 2, 3) == [Reset { row: 0, id: 2 }]
}
