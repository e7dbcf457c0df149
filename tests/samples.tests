// Every later version has to load the files in samples/, so never rewrite them. A new format gets
// new samples beside them.
import admission { Reset, ServingMap, Settings, Table }
import ./tables { run }

const checkpoint_1: [u8] = embed "samples/version_1.checkpoint"
const map_1: [u8] = embed "samples/version_1.map"

const step: u64 = 0xffff_ffff_0000_000a

const settings = Settings {
  private_rows: 10,
  shared_rows: 1000,
  admit_count: 4,
  probation_slots: 8,
  aging_period: 400_000,
  seed: 0xfeed_face_cafe_beef,
}

fn sightings(ids: [u64], times: Size) -> List<u64> { ids.flat_map(id => List.filled(times, id)) }

// Returns both forms of a table that has something in every part: a large count, a challenge, freed
// rows, crowded probation and two open batches.
fn save_samples() -> (List<u8>, List<u8>) {
  var items = Table(settings)
  residents = sightings([u64.max_value()], 300_000)
    + sightings([1, 2, 3], 4)
    + sightings([0, 4, 5, 6], 64)
    + sightings([7, 8], 4)
  _ = run(edit items, residents + sightings([9], 4))
  for _ in 0..3 { items.age() }
  crowd = sightings(List.filled_by(12, n => u64(100 + n)), 3)
  _ = run(edit items, sightings([u64.max_value()], 70_000) + crowd)

  first = items.look_up(sightings([20], 20))
  second = items.look_up(sightings([21], 20))
  saved = (items.save_checkpoint(step), items.save_serving_map(step))
  items.finish(take first)
  items.finish(take second)
  saved
}

test "the same settings, calls and step give the bytes that another run saved" {
  (checkpoint, map) = save_samples()
  expect checkpoint == checkpoint_1 and map == map_1
}

test "a checkpoint of version 1 restores, and trains on" {
  var (items, owed) = Table.restore(checkpoint_1, step)
  expect items.settings == settings
  expect owed == [Reset { row: 9, id: 20 }, Reset { row: 8, id: 21 }]
  expect List.filled_by(10, row => items.owner(row))
    == [u64.max_value(), none, none, none, 0, 4, 5, 6, 21, 20]

  ids = sightings(List.filled_by(12, n => u64(100 + n)), 2) + sightings([30], 30)
  (_, resets) = run(edit items, ids)
  expect resets.map(reset => (reset.row, reset.id)) == [(3, 101), (2, 106), (1, 107), (6, 30)]
}

test "a serving map of version 1 loads" {
  map = ServingMap.load(map_1, step)
  expect map.row_count() == 1010
  expect List.filled_by(10, row => map.owner(row))
    == [u64.max_value(), none, none, none, 0, 4, 5, 6, none, none]
  expect map.peek([u64.max_value(), 0, 6, 20, 21, 1]) == [0, 4, 7, 179, 533, 785]
}
