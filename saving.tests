fn Table.restored(self) -> (Table, List<Reset>) { Table.restore(@save_checkpoint(10), 10) }

test "a checkpoint keeps the settings, the owners and the newcomers' counts" {
  var items = new_table(2)
  _ = items.run([7, 7, 7, 8, 8])
  var (restored, owed) = items.restored()
  expect owed == [] and restored.settings == items.settings and restored.owner(0) == 7
  expect restored.save_checkpoint(10) == items.save_checkpoint(10)
  expect restored.run([8]) == ([1], [Reset { row: 1, id: 8 }])
  expect items.run([8]) == ([1], [Reset { row: 1, id: 8 }])
}

test "a checkpoint keeps a resident's count, even beyond a probation counter's limit" {
  var items = new_table(1)
  _ = items.see(1, 100_000)
  items = items.restored().0
  items.age()
  expect items.see(2, 50_000) == []
  expect items.see(2, 1) == [Reset { row: 0, id: 2 }]
}

test "a checkpoint keeps the time of the next aging" {
  var items = Table(Settings { ..Settings(4, 4), aging_period: 5 })
  _ = items.run([1, 1, 1, 2, 3])
  _ = items.run([4, 5, 6, 7])
  items = items.restored().0
  expect items.owner(0) == 1
  _ = items.run([8])
  expect items.owner(0) is none
}

test "a checkpoint keeps the order of the free rows" {
  var items = new_table(3)
  _ = items.run([1, 1, 1, 2, 2, 2, 2, 2, 2, 2, 2, 3, 3, 3])
  for _ in 0..2 { items.age() }
  items = items.restored().0
  expect items.run([4, 4, 4, 5, 5, 5]).1 == [Reset { row: 2, id: 4 }, Reset { row: 0, id: 5 }]
}

test "a checkpoint keeps who is challenged next" {
  var items = new_table(16)
  for id in 0..16 { _ = items.see(u64(id), 3) }
  expect items.see(100, 3) == []
  items = items.restored().0
  expect items.see(100, 1) == [Reset { row: 8, id: 100 }]
}

test "open batches' resets are owed once, and their rows are held only on the original" {
  var items = new_table(2)
  first = items.look_up([1, 1, 1])
  second = items.look_up([2, 2, 2, 1])
  both_open = items.save_checkpoint(10)
  expect items.see(3, 4) == []
  items.finish(take first)
  second_open = items.save_checkpoint(10)
  items.finish(take second)

  var (restored, owed) = Table.restore(both_open, 10)
  expect owed == [Reset { row: 0, id: 1 }, Reset { row: 1, id: 2 }]
  expect restored.restored().1 == []
  expect restored.see(3, 4) == [Reset { row: 1, id: 3 }]
  expect restored.run([1]) == ([0], [])
  expect Table.restore(second_open, 10).1 == [Reset { row: 1, id: 2 }]
}
