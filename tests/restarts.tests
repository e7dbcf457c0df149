// Saves at random moments, with probation crowded and batches open.
import admission { Batch, Table }
import random
import ./tables { map_of, run }
import ./traffic
import ./weights { Weights }

const id_count = 40

test "a table that's restarted answers and saves just as one that isn't" (seed: u64, at_step: u64) {
  var rng = random.new(seed)
  settings = traffic.crowded_settings(edit rng)
  var steady = Table(settings), steady_open = List<Batch>()
  var restarted = Table(settings), restarted_open = List<Batch>()
  for step in traffic.steps(edit rng, id_count) {
    match step {
      :look_up(ids) => {
        expected = steady.look_up(ids)
        batch = restarted.look_up(ids)
        expect batch.rows == expected.rows and batch.resets == expected.resets
        steady_open.push(take expected)
        restarted_open.push(take batch)
      }
      :finish(position) => {
        steady.finish(steady_open.remove(position))
        restarted.finish(restarted_open.remove(position))
      }
      :age => {
        steady.age()
        restarted.age()
      }
      :retire(ids) => { expect restarted.retire(ids) == steady.retire(ids) }
      :restart => {
        owed = traffic.restart(edit restarted, edit restarted_open)
        expect owed == steady_open.flat_map(batch => batch.resets)
        while steady_open.pop() is some(batch) { steady.finish(take batch) }
      }
    }

    expect restarted.save_checkpoint(at_step) == steady.save_checkpoint(at_step)
    expect restarted.save_serving_map(at_step) == steady.save_serving_map(at_step)
  }

  for batch in take steady_open { steady.finish(take batch) }
  for batch in take restarted_open { restarted.finish(take batch) }
}

test "retiring a list is the same as retiring each identifier in it once, by itself" (seed: u64) {
  var rng = random.new(seed)
  var together = Table(traffic.crowded_settings(edit rng))
  for step in traffic.steps(edit rng, id_count) {
    :look_up(ids) = step else continue
    _ = run(edit together, ids)

    var apart = copy together
    listed = List.filled_by(rng.below(12), _ => u64(rng.below(id_count)))
    expect together.retire(listed + listed)
      == Set.of(listed).keys().flat_map(id => apart.retire([id]))
    expect together.save_checkpoint(10) == apart.save_checkpoint(10)
  }
}

// This trainer takes its batches in order, and applies their resets at the last possible moment.
test "nobody trains on or is served another's weights, however far the trainer looks ahead" (
  seed: u64,
) {
  var rng = random.new(seed)
  var items = Table(traffic.crowded_settings(edit rng))
  var open = List<Batch>()
  var open_ids = List<List<u64>>()
  var weights = Weights(items)
  everyone = List.filled_by(id_count, id => u64(id))
  for step in traffic.steps(edit rng, id_count) {
    match step {
      :look_up(ids) => {
        open.push(items.look_up(ids))
        open_ids.push(ids)
      }
      :finish(_) => {
        batch = open.remove(0)
        weights.apply(batch.resets)
        weights.expect_own(open_ids.remove(0), batch.rows)
        items.finish(take batch)
      }
      :age => items.age()
      :retire(ids) => {
        // What's archived is the former owner's.
        freed = items.retire(ids)
        weights.expect_own(freed.map(entry => entry.id), freed.map(entry => entry.row))
      }
      :restart => {
        weights.apply(traffic.restart(edit items, edit open))
        open_ids.clear()
      }
    }

    map = map_of(items)
    weights.expect_own(everyone, map.peek(everyone))
  }

  for batch in take open { items.finish(take batch) }
}
