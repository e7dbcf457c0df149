// A batch may only be finished on the table that it came from.
import admission { Reset, Settings, Table }
import runtime
import sim
import tasks
import ./tables { new_table, reload, run }

fn expect_wrong_table(job: fn()) {
  sim.allow_panics(1)
  expect tasks.isolated(() => job()) fails tasks.StopReport { .. }
  expect runtime.last_stop() is some(stop) and stop.message.contains("the table that it came from")
}

type Other = separate | twin | copied

// Opens the first batch of two tables, and finishes each on the wrong one.
fn swap_batches(other: Other) {
  var items = Table(Settings(1, 1))
  var users = if other is :copied { copy items } else { Table(Settings(1, 1)) }
  first = items.look_up([1, 1, 1])
  second = if other is :separate { users.look_up([9]) } else { users.look_up([1, 1, 1]) }
  items.finish(take second)
  users.finish(take first)
}

test "a table refuses another's batch, even if the two have had the same calls" {
  other = each(Other.all)
  expect_wrong_table(() => swap_batches(other))
}

test "a restored table treats the original's batches as another table's" {
  expect_wrong_table(() => {
    var items = new_table(1)
    original = items.look_up([1, 1, 1])
    var restored = reload(items).0
    own = restored.look_up([1, 1, 1])
    restored.finish(take original)
    restored.finish(take own)
  })
}

test "finishing a batch on a copy of its table releases its rows only there" {
  var items = Table(Settings(1, 1))
  batch = items.look_up([1, 1, 1])
  var snapshot = copy items
  snapshot.finish(take batch)
  expect run(edit snapshot, [2, 2, 2, 2]).1 == [Reset { row: 0, id: 2 }]
  expect run(edit items, [2, 2, 2, 2]).1 == []
}

test "a copy that's made while a batch is open goes on reclaiming the other rows" {
  var items = Table(Settings(2, 1))
  batch = items.look_up([1, 1, 1])
  var snapshot = copy items
  items.finish(take batch)
  expect run(edit snapshot, [2, 2, 2]).1 == [Reset { row: 1, id: 2 }]
  expect run(edit snapshot, [3, 3, 3, 3]).1 == [Reset { row: 1, id: 3 }]
}
