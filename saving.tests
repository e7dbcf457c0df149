import ./tests/tables { map_of, new_table, reload, run, see }

test "a checkpoint keeps the settings, the owners and the newcomers' counts" {
  var items = new_table(2)
  _ = run(edit items, [7, 7, 7, 8, 8])
  var (restored, owed) = reload(items)
  expect owed == [] and restored.settings == items.settings and restored.owner(0) == 7
  expect restored.save_checkpoint(10) == items.save_checkpoint(10)
  expect run(edit restored, [8]) == ([1], [Reset { row: 1, id: 8 }])
  expect run(edit items, [8]) == ([1], [Reset { row: 1, id: 8 }])
}

test "a checkpoint keeps a resident's count, even beyond a probation counter's limit" {
  var items = new_table(1)
  _ = see(edit items, 1, 100_000)
  items = reload(items).0
  items.age()
  expect see(edit items, 2, 50_000) == []
  expect see(edit items, 2, 1) == [Reset { row: 0, id: 2 }]
}

test "a checkpoint keeps the highest admit count and identifier, and the most shared rows" {
  id = u64.max_value()
  var items = Table(Settings { ..Settings(1, 1 << 31), admit_count: 65_535, aging_period: none })
  expect items.row_count() == 2_147_483_649
  expect run(edit items, List.filled(65_534, id)) == (List.filled(65_534, items.shared_row(id)), [])
  var (restored, owed) = reload(items)
  expect owed == []
  expect run(edit restored, [id]) == ([0], [Reset { row: 0, id }])
}

test "a checkpoint keeps the time of the next aging" {
  var items = new_table(4, aging_period: 5)
  _ = run(edit items, [1, 1, 1, 2, 3])
  _ = run(edit items, [4, 5, 6, 7])
  items = reload(items).0
  expect items.owner(0) == 1
  _ = run(edit items, [8])
  expect items.owner(0) is none
}

test "a checkpoint keeps the order of the free rows" {
  var items = new_table(3)
  _ = run(edit items, [1, 1, 1, 2, 2, 2, 2, 2, 2, 2, 2, 3, 3, 3])
  for _ in 0..2 { items.age() }
  items = reload(items).0
  expect run(edit items, [4, 4, 4, 5, 5, 5]).1 == [Reset { row: 2, id: 4 }, Reset { row: 0, id: 5 }]
}

test "a checkpoint keeps who is challenged next" {
  var items = new_table(16)
  for id in 0..16 { _ = see(edit items, u64(id), 3) }
  expect see(edit items, 100, 3) == []
  items = reload(items).0
  expect see(edit items, 100, 1) == [Reset { row: 8, id: 100 }]
}

test "open batches' resets are owed once, and their rows are held only on the original" {
  var items = new_table(2)
  first = items.look_up([1, 1, 1])
  second = items.look_up([2, 2, 2, 1])
  both_open = items.save_checkpoint(10)
  expect see(edit items, 3, 4) == []
  items.finish(take first)
  second_open = items.save_checkpoint(10)
  items.finish(take second)

  var (restored, owed) = Table.restore(both_open, 10)
  expect owed == [Reset { row: 0, id: 1 }, Reset { row: 1, id: 2 }]
  expect reload(restored).1 == []
  expect see(edit restored, 3, 4) == [Reset { row: 1, id: 3 }]
  expect run(edit restored, [1]) == ([0], [])
  expect Table.restore(second_open, 10).1 == [Reset { row: 1, id: 2 }]
}

// Tries every shorter beginning, every change of one byte, and every extra byte.
fn expect_damage_refused(saved: [u8], load: fn([u8]) fails LoadError) {
  for byte in 0..256 { expect load(concat([saved, [u8(byte)]])) fails :damaged }

  var changed = copy saved
  for at in 0..saved.size {
    expect load(saved[..at]) fails :damaged
    for flipped in 1..256 {
      changed[at] = saved[at] ^ u8(flipped)
      if at == 3 and changed[at] is 'C' | 'S' {
        expect load(changed) fails :wrong_form
      } else if 4 <= at < 8 {
        expect load(changed) fails LoadError.unknown_version(changed.load_le32(4))
      } else {
        expect load(changed) fails :damaged
      }
    }

    changed[at] = saved[at]
  }
}

test "a checkpoint is refused if it's damaged, or from another step" {
  var items = new_table(2)
  _ = run(edit items, [7, 7, 7, 8, 8])
  saved = items.save_checkpoint(10)
  expect_damage_refused(saved, damaged => { _ = Table.restore(damaged, 10) })
  expect Table.restore(saved, 11) fails :wrong_step(10)
}

// 7 and 8 own rows 0 and 1, and rows 2 and 3 are free.
fn honest_checkpoint() -> Checkpoint {
  var items = new_table(4)
  _ = run(edit items, [7, 7, 7, 8, 8, 8])
  items.checkpoint()
}

fn restore_forged(body: [u8]) -> (Table, List<Reset>) {
  Table.restore(envelope.wrap(:checkpoint, 10, body), 10)
}

fn expect_forgery_refused(forge: fn(edit Checkpoint)) {
  var checkpoint = honest_checkpoint()
  expect restore_forged(bytes.encode(checkpoint)) succeeds
  forge(edit checkpoint)
  expect restore_forged(bytes.encode(checkpoint)) fails :damaged
}

test "a checkpoint that gives one identifier two rows is refused" {
  expect_forgery_refused(forged => { forged.rows.residents[1] = Resident { id: 7, count: 1 } })
}

test "a free list that has an owned row, repeats a row or loses one is refused" {
  free: List<u32> = each([3, 2, 1], [3, 1], [3, 3], [3], [3, 4])
  expect_forgery_refused(forged => { forged.rows.free = free })
}

test "an owed reset that isn't for its row's owner, or is repeated, is refused" {
  reset = Reset { row: each(0, 1, 2, 4, u32.max_value()), id: 7 }
  expect_forgery_refused(forged => { forged.owed_resets = [Reset { row: 0, id: 7 }, reset] })
}

test "settings that don't fit the saved parts are refused, however much memory they ask for" {
  for size in [3, 5, 1 << 31] {
    expect_forgery_refused(forged => { forged.settings.private_rows = size })
  }

  for size in [8, 17, 1 << 56] {
    expect_forgery_refused(forged => { forged.settings.probation_slots = size })
  }
}

test "counters that no table could have are refused" {
  expect_forgery_refused(forged => { forged.rows.hand = 4 })
  expect_forgery_refused(forged => { forged.settings.aging_period = 6 })
  expect_forgery_refused(forged => { forged.sightings_since_aging = 1 << 56 })
  expect_forgery_refused(forged => {
    forged.rows.residents[0] = Resident { id: 7, count: 1 << 56 }
  })
}

// Probation's fields are private, so this puts a bucket in place of each empty one in the bytes.
fn with_buckets(checkpoint: Checkpoint, fingerprints: [u16; 8], counts: [u16; 8]) -> List<u8> {
  empty = bytes.encode([u16(0); 8])
  bucket = bytes.encode(fingerprints) + bytes.encode(counts)
  bytes.encode(checkpoint).replace(empty + empty, bucket)
}

test "a fingerprint with two counts is refused, and so is a count with no fingerprint" {
  empty = new_table(1).checkpoint()
  counts: [u16; 8] = [1, 2, 0, 0, 0, 0, 0, 0]
  expect restore_forged(with_buckets(empty, [5, 6, 7, 0, 0, 0, 0, 0], counts)) succeeds
  expect restore_forged(with_buckets(empty, [5, 5, 7, 0, 0, 0, 0, 0], counts)) fails :damaged
  expect restore_forged(with_buckets(empty, [5, 0, 7, 0, 0, 0, 0, 0], counts)) fails :damaged
}

test "a checkpoint with any byte forged is refused, or else trains soundly" {
  var body =
    bytes.encode(Checkpoint { ..honest_checkpoint(), owed_resets: [Reset { row: 1, id: 8 }] })
  at = each(0..body.size)
  expect restore_forged(body[..at]) fails :damaged
  for byte in 0..256 {
    body[at] = u8(byte)
    var (items, owed) = restore_forged(body) catch :damaged { continue }
    expect owed.all(reset => items.private_row(reset.id) == reset.row)
    _ = run(edit items, [7, 8] + List.filled_by(200, n => u64(1000 + n / 10)))
    for row in 0..items.row_count() {
      if items.owner(row) is some(id) { expect items.peek([id]) == [u32(row)] }
    }

    for _ in 0..64 { items.age() }
    expect items.resident_count() == 0
  }
}

// Returns the serving maps from before and after the batch that admits 2 is finished.
fn two_maps() -> (List<u8>, List<u8>) {
  var items = new_table(2)
  _ = run(edit items, [1, 1, 1])
  batch = items.look_up([2, 2, 2, 1])
  while_open = items.save_serving_map(10)
  items.finish(take batch)
  (while_open, items.save_serving_map(10))
}

test "an identifier is served from its shared row while its reset is owed" {
  (while_open, after_finish) = two_maps()
  map = ServingMap.load(while_open, 10)
  expect map.row_count() == 6 and map.peek([]) == []
  expect map.peek([1, 2, 9]) == [0, new_table(2).shared_row(2), new_table(2).shared_row(9)]
  expect map.owner(0) == 1 and [-1, 1, 2, 6].all(row => map.owner(row) is none)
  expect ServingMap.load(after_finish, 10).peek([1, 2]) == [0, 1]
}

test "finishing a later batch doesn't settle an earlier one's reset" {
  var items = new_table(1)
  earlier = items.look_up([1, 1, 1])
  expect run(edit items, [1]) == ([0], [])
  expect map_of(items).peek([1]) == [items.shared_row(1)]
  expect reload(items).1 == [Reset { row: 0, id: 1 }]
  items.finish(take earlier)
}

test "a serving map is refused if it's damaged, or from another step" {
  saved = two_maps().0
  expect_damage_refused(saved, damaged => { _ = ServingMap.load(damaged, 10) })
  expect ServingMap.load(saved, 11) fails :wrong_step(10)
}

test "neither form loads as the other" {
  var items = new_table(2)
  _ = run(edit items, [7, 7, 7, 8, 8])
  expect ServingMap.load(items.save_checkpoint(10), 10) fails :wrong_form
  expect Table.restore(two_maps().0, 10) fails :wrong_form
}

// Larger numbers take more bytes, and the full-size script's counts are small.
test "a checkpoint takes at most 40 bytes a row, even if every resident is seen 2^47 times" {
  var checkpoint = Table(Settings(1000, 4)).checkpoint()
  checkpoint.rows.free = []
  for row in 0..1000 {
    checkpoint.rows.residents[row] = Resident { id: ~u64(row), count: 1 << 47 }
  }

  widest = with_buckets(checkpoint, [1, 2, 3, 4, 5, 6, 7, 65_535], [65_535; 8])
  expect restore_forged(widest).0.save_checkpoint(10).size <= 40 * 1000
}

test "both forms show what was retired" {
  var items = new_table(3)
  _ = run(edit items, [1, 1, 1, 2, 2, 2, 3, 3, 3])
  _ = items.retire([3, 99, 1, 3])

  map = map_of(items)
  expect map.owner(0) is none and map.owner(2) is none
  expect map.peek([1, 2, 3]) == [items.shared_row(1), 1, items.shared_row(3)]

  var (restored, owed) = reload(items)
  expect owed == []
  expect run(edit restored, [4, 4, 4, 5, 5, 5]).1
    == [Reset { row: 0, id: 4 }, Reset { row: 2, id: 5 }]
}

test "a resident that's retired while its reset is owed is restored with that reset and no count" {
  var items = new_table(1)
  batch = items.look_up(List.filled(9, u64(1)))
  expect items.retire([1]) == []
  saved = items.save_checkpoint(10)
  items.finish(take batch)

  var (restored, owed) = Table.restore(saved, 10)
  expect owed == [Reset { row: 0, id: 1 }]
  expect see(edit restored, 2, 3) == [Reset { row: 0, id: 2 }]
}
