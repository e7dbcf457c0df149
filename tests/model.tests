// Compares the table with a plain version, which has no hashes and counts every identifier exactly.
import admission { Batch, Freed, Reset, Settings, Table }
import random
import ./tables { map_of }
import ./traffic

const id_count = 30

data PlainTable {
  settings: Settings,
  owners: List<u64?>,
  free: List<Int>,
  counts: Map<u64, Int> = Map(),
  // The identifiers that each unfinished batch was given a private row for.
  open_batches: List<List<u64>> = [],
  // The resets that each unfinished batch reported.
  open_resets: List<List<Reset>> = [],
  rows_challenged: Int = 0,
  sightings: Int = 0,
}

fn PlainTable.new(settings: Settings) -> PlainTable {
  rows = List.filled_by(settings.private_rows, row => Int(row))
  PlainTable { settings, owners: List.filled(rows.size, none), free: rows.reversed() }
}

fn PlainTable.count(self, id: u64) -> Int { @counts.get(id) else 0 }

fn PlainTable.resident(self, row: Int) -> u64 { @owners[row] else panic("no row is free") }

fn PlainTable.is_in_use(self, id: u64) -> Bool { @open_batches.any(ids => ids.has(id)) }

fn PlainTable.look_up(edit self, ids: [u64]) -> List<Reset> {
  @open_batches.push(ids)
  var resets = List<Reset>()
  for id in ids {
    @counts.increment(id)
    if @owners.has(id) or @count(id) < @settings.admit_count { continue }
    row = (@free.pop() else @challenge(id)) else continue
    if @owners[row] is some(displaced) { @counts[displaced] = 0 }
    @owners[row] = id
    resets.push(Reset { row: u32(row), id })
  }

  @open_batches[@open_batches.size - 1].retain(id => @owners.has(id))
  @open_resets.push(resets)
  @sightings += ids.size
  if @settings.aging_period is some(period) and @sightings >= period { @age() }
  resets
}

fn PlainTable.challenge(edit self, id: u64) -> Int? {
  rows = List.filled_by(min(8, @owners.size), n => (@rows_challenged + n) % @owners.size)
  @rows_challenged += rows.size
  idle = rows.filter(row => not @is_in_use(@resident(row)))
  weakest = try idle.min_by(row => @count(@resident(row)))
  if @count(id) > @count(@resident(weakest)) { weakest } else { none }
}

fn PlainTable.age(edit self) {
  @sightings = 0
  for id in @counts.keys() { @counts[id] = @count(id) / 2 }
  for row in 0..@owners.size {
    if @owners[row] is some(id) and @count(id) == 0 and not @is_in_use(id) {
      @owners[row] = none
      @free.push(row)
    }
  }
}

fn PlainTable.retire(edit self, ids: [u64]) -> List<Freed> {
  listed = Set.of(ids).keys()
  for id in listed { @counts[id] = 0 }
  rows = listed.filter(id => not @is_in_use(id)).filter_map(id => @owners.find(id))
  freed = rows.map(row => Freed { row: u32(row), id: @resident(row) })
  for row in rows { @owners[row] = none }
  @free.extend(rows)
  freed
}

fn PlainTable.owed(self) -> List<Reset> { @open_resets.flat_map(resets => resets) }

fn PlainTable.expect_served_by(self, items: Table) {
  map = map_of(items)
  served = @owners.map(owner => if @owed().any(reset => reset.id == owner) { none } else { owner })
  ids = List.filled_by(id_count, id => u64(id))
  expect map.row_count() == @owners.size + @settings.shared_rows
  expect map.peek(ids) == ids.map(id => u32(served.find(id) else items.shared_row(id)))
  for row, owner in served { expect map.owner(row) == owner }
}

test "with room in probation, the table agrees with the plain version" (seed: u64) {
  var rng = random.new(seed)
  settings = Settings {
    ..Settings(1 + rng.below(14), 3),
    admit_count: u16(1 + rng.below(4)),
    probation_slots: 256,
    aging_period: if rng.chance(0.5) { 1 + rng.below(200) } else { none },
  }

  var items = Table(settings), plain = PlainTable(settings), open = List<Batch>()
  for step in traffic.steps(edit rng, id_count) {
    match step {
      :look_up(ids) => {
        batch = items.look_up(ids)
        expect batch.resets == plain.look_up(ids)
        expect batch.rows == ids.map(id => u32(plain.owners.find(id) else items.shared_row(id)))
        open.push(take batch)
      }
      :finish(position) => {
        items.finish(open.remove(position))
        plain.open_batches.remove(position)
        plain.open_resets.remove(position)
      }
      :age => {
        items.age()
        plain.age()
      }
      :retire(ids) => { expect items.retire(ids) == plain.retire(ids) }
      :restart => {
        expect traffic.restart(edit items, edit open) == plain.owed()
        plain.open_batches.clear()
        plain.open_resets.clear()
      }
    }

    for row, owner in plain.owners { expect items.owner(row) == owner }
    plain.expect_served_by(items)
  }

  for batch in take open { items.finish(take batch) }
}
