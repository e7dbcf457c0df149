// The traffic that README.md warns of, and what it advises.
import admission { Settings, Table }
import random
import ./tables { run }

// Runs the log in batches of 256, and returns how many resets it gave.
fn run_epoch(edit items: Table, log: [u64]) -> Int {
  var resets = 0
  for ids in log.chunks(256) { resets += run(edit items, ids).1.size }
  resets
}

// Returns one trainer's items, out of 40,000 that are split four ways under this seed.
fn first_part(seed: u64) -> List<u64> {
  splitter = Table(Settings { ..Settings(1, 4), seed })
  List.filled_by(40_000, id => u64(id)).filter(id => splitter.shared_row(id) == 1)
}

fn shared_rows_reached(ids: [u64]) -> Int { Set.of(Table(Settings(1000, 1000)).peek(ids)).size }

// Returns how many have a row after three sightings each. Probation has 4,000 slots.
fn admitted_on_time(ids: [u64]) -> Int {
  var items = Table(Settings { ..Settings(ids.size, 1000), probation_slots: 4000 })
  run_epoch(edit items, ids + ids + ids)
}

test "a four-way split reaches a quarter of the shared rows, unless it has another seed" {
  expect shared_rows_reached(first_part(seed: 0)) == 250
  expect shared_rows_reached(first_part(seed: 1)) == 1000
}

test "a four-way split is crowded into a quarter of probation, unless it has another seed" {
  expect admitted_on_time(first_part(seed: 0)[..2000]) == 178
  expect admitted_on_time(first_part(seed: 1)[..2000]) == 1947
}

// It has 1,000 sightings of each of 500 items.
fn sorted_log() -> List<u64> { List.filled_by(500_000, at => u64(at / 1000)) }

// Returns how many resets they give, and how many residents they leave.
fn three_epochs(settings: Settings, log: [u64]) -> (Int, Int) {
  var items = Table(settings), resets = 0
  for _ in 0..3 { resets += run_epoch(edit items, log) }
  (resets, items.resident_count())
}

test "a sorted log resets every item in every epoch, even with rows to spare" {
  expect three_epochs(Settings(1000, 4), sorted_log()) == (1500, 316)
}

test "a sorted log keeps its rows if the table ages once an epoch" {
  settings = Settings { ..Settings(1000, 4), aging_period: 500_000 }
  expect three_epochs(settings, sorted_log()) == (500, 500)
}

test "a shuffled log keeps its rows" {
  var log = sorted_log(), rng = random.new(1)
  rng.shuffle(edit log)
  expect three_epochs(Settings(1000, 4), log) == (500, 500)
}
