// Gives frequently seen identifiers their own rows in a fixed weight array, and sends rare ones to
// shared rows. The private rows come first in the array, and the shared rows follow them.
//
// This file has the calls for training, and saving.stet has those that save and load. specs.stet
// defines the terms in their claims.

pub module

part lookup, saving, specs, proofs/lookup

import bytes { Bytes }
import ./proofs/lists { filter_by_position }
import ./src/envelope
import ./src/hashing { Hash }
import ./src/layout { max_rows }
import ./src/open_batches { OpenBatches, Ticket }
import ./src/prefetching { prefetch_distance }
import ./src/private_rows { Placement, PrivateRows, Resident, SavedRows }
import ./src/probation { Probation }
import ./src/row_index { RowIndex, are_distinct }
import ./src/serving_map { SavedMap }

// There may be up to 2^31 rows of each kind.
pub type RowCount = Int where 1 <= it <= max_rows

// A probation counter has 16 bits.
pub type AdmitCount = u16 where it >= 1

pub type PositiveSize = Size where it >= 1

pub data Settings {
  private_rows: RowCount,
  shared_rows: RowCount,
  // The count at which a newcomer earns a private row.
  admit_count: AdmitCount,
  // How many newcomers can be counted at once. It's rounded up to a multiple of 8.
  probation_slots: PositiveSize,
  // The table ages itself after this many sightings. With none, only a call of `age` does that.
  aging_period: PositiveSize?,
  // Decides which identifiers share a row or a fingerprint.
  seed: u64,
}

// Returns the default settings for a weight array of this shape.
pub fn Settings.new(private_rows: RowCount, shared_rows: RowCount) -> Settings {
  Settings {
    private_rows,
    shared_rows,
    admit_count: 3,
    probation_slots: 4 * private_rows,
    aging_period: 32 * private_rows,
    seed: 0,
  }
}

// Says that a private row now belongs to `id`, so its weights have to start afresh.
pub data Reset { row: u32, id: u64 }

// Says that the private row `row` is now free, and that `id` owned it.
pub type Freed = private_rows.Freed

// A batch's rows are in use until it's passed to `finish`, on the table that it came from.
pub unique type Batch {
  // The row of each identifier, in the order that they were given.
  pub readonly rows: List<u32>,
  // The rows to reset before training on this batch. No row is listed twice.
  pub readonly resets: List<Reset>,
  ticket: Ticket,
} must finish

pub type Table {
  pub readonly settings: Settings,
  probation: Probation,
  index: RowIndex,
  private_rows: PrivateRows,
  batches: OpenBatches,
  sightings_since_aging: Size = 0,
}
  where private_rows.size() == settings.private_rows
    and batches.row_count() == settings.private_rows
  // The index has every resident, and nothing else.
  claim @index.hashes().size == @settings.private_rows
  claim every row in 0..@settings.private_rows {
    @index.hashes()[row] == @settings.indexed_as(@private_rows.resident(row))
  }
  // Every row that's in use has an owner.
  claim every row in 0..@settings.private_rows { not @is_in_use(row) or @owner(row) is not none }
  // No identifier has two rows.
  claim @private_rows.has_distinct_owners()
  claim @probation.is_sized_for(@settings.probation_slots)
  // Aging is never overdue.
  claim if @settings.aging_period is some(period) { @sightings_since_aging < period }
  // No call frees or reassigns a row that an open batch uses.
  claim every method {
    @settings == old @settings and keeps_rows_in_use(old self, self)
  }
  // Only `finish` closes a batch that was already open, or changes its rows.
  claim every pub method except [finish] {
    every open in old @batches.list { @batches.list.has(open) }
  }

pub fn Table.new(settings: Settings) -> Table {
  claim result.settings == settings
    and result.batches.list == []
    and result.sightings_since_aging == 0
  claim every id: u64 {
    result.is_newcomer(id) and result.probation_count(id) == 0 and result.has_room(id)
  }

  Table {
    settings,
    probation: Probation(settings.probation_slots),
    index: RowIndex(settings.private_rows),
    private_rows: PrivateRows(settings.private_rows),
    batches: OpenBatches(settings.private_rows),
  }
}

// Returns how many rows the weight array needs.
pub fn Table.row_count(self) -> Int { @settings.private_rows + @settings.shared_rows }

// Returns how many identifiers have a private row.
pub fn Table.resident_count(self) -> Int {
  claim result == range_list(0, @settings.private_rows).count(row => @owner(row) is not none)

  @private_rows.size() - @private_rows.free_count()
}

// Returns the identifier that owns a row, or none if it's free or isn't a private row.
pub fn Table.owner(self, row: Int) -> u64? { @private_rows.resident(row)?.id }

// Returns the identifier's private row, if it has one. This doesn't count as a sighting.
pub fn Table.private_row(self, id: u64) -> u32? {
  claim if result is some(row) { @owner(row) == id }
  claim every row: u32 {
    if @owner(row) == id { result == row }
  }

  @index.find(@settings.hash(id), row => @private_rows.is_owned_by(row, id))
}

pub proof fn no_private_row_is_shared(items: Table, first: u64, second: u64) {
  require first != second

  claim if items.private_row(first) is some(row) { items.private_row(second) != row }
}

// Returns the row that the identifier uses whenever it has no private one.
pub fn Table.shared_row(self, id: u64) -> u32 {
  claim @settings.private_rows <= result < @row_count()

  layout.shared_row(@settings.hash(id), @settings.private_rows, @settings.shared_rows)
}

// Counts a batch of identifiers, admits those that have earned it, and returns their rows. Several
// batches may be open at once.
pub fn Table.look_up(edit self, ids: [u64]) -> Batch uses Random {
  spec before = old self

  // A row depends only on its identifier, so an identifier keeps one row throughout the batch.
  claim @are_rows_of(result.rows, ids)
  claim @are_consistent(result.rows, ids)

  // The batch's rows are in use, and its resets are owed, for as long as it's open.
  claim @is_open(result)
  claim opens_one_batch(before, self, result)

  claim reports_new_owners(before, self, ids, result.resets)
  claim admits_only_the_deserving(before, ids, result.resets)
  claim counts_residents_exactly(before, self, ids, result.resets)
  claim overcounts_no_newcomer(before, self, ids, result.resets)
  claim if before.resident_count() + result.resets.size < before.settings.private_rows {
    gives_out_spare_rows(before, self, ids, result.resets)
  }

  claim @sightings_since_aging
    == if before.completes_period(ids) { 0 } else { before.sightings_since_aging + ids.size }

  // The residents come first, so that no newcomer can displace one that appears later in the batch.
  var rows = @peek(ids)
  (ticket, positions) = @open_batch(rows)
  proof opening_counts_the_residents(before, self, ids, rows)
  spec opened = self

  newcomers = positions.map(at => ids[at])
  resets = @count_newcomers(newcomers)
  proof admissions_were_earned(before, opened, self, ids, resets)

  // The newcomers' rows are settled only after the last admission, so that an identifier which
  // earns its row late in the batch has that row from the start.
  if not resets.is_empty() { @settle_rows(edit rows, positions, newcomers) }
  proof rows_follow_owners(self, rows, ids)

  // Aging comes last, when this batch's rows are already in use.
  sightings = @sightings_since_aging + ids.size
  if @settings.is_time_to_age(sightings) { @age() } else { @sightings_since_aging = sightings }

  Batch { rows, resets, ticket }
}

// Says that the batch's weights have been updated, so its rows may be reclaimed once no other open
// batch uses them. This panics, and releases nothing, if the batch came from another table.
pub fn Table.finish(edit self, take batch: Batch) {
  // It returns only for one of this table's open batches, and closes just that one.
  claim any open in old @batches.list { open.ticket == batch.ticket }
  claim @batches.list == (old @batches.list).filter(open => open.ticket != batch.ticket)

  // It changes no owner or count.
  claim @private_rows == old @private_rows and @probation == old @probation
  claim @sightings_since_aging == old @sightings_since_aging

  Batch { ticket, .. } = take batch
  @batches.close(ticket)
}

// Looks up a batch, passes each of its resets to `reset_row` in order, and then passes the batch to
// `train`. It finishes the batch even if `train` fails. Both are given `weights`, since two
// closures in one call can't capture a value that either of them changes.
pub fn Table.with_batch<W: Any, E>(
  edit self,
  ids: [u64],
  edit weights: W,
  reset_row: fn(edit W, Reset),
  train: fn(edit W, Batch) fails E,
) fails E uses Random {
  claim @batches.list == old @batches.list

  batch = @look_up(ids)
  for reset in batch.resets { reset_row(edit weights, reset) }
  train(edit weights, batch) catch failure {
    @finish(take batch)
    fail failure
  }

  @finish(take batch)
}

// Halves the counts of residents and newcomers alike, frees each row whose count is then 0 unless
// it's in use, and starts a new aging period.
pub fn Table.age(edit self) {
  claim every row in 0..@settings.private_rows {
    count = (old self).count_in(row) / 2
    is_freed = count == 0 and not (old self).is_in_use(row)
    @count_in(row) == count and @owner(row) == if is_freed { none } else { (old self).owner(row) }
  }

  claim every id: u64 { @probation_count(id) == (old self).probation_count(id) / 2 }
  claim @sightings_since_aging == 0
  claim never panics

  @probation.age()
  freed = @private_rows.age(@batches)
  spec indexed = @index.hashes()
  for at, entry in freed {
    invariant @index.hashes().size == indexed.size
    invariant every i, other in freed {
      @index.hashes()[other.row] == if i < at { none } else { indexed[other.row] }
    }

    invariant every row in 0..indexed.size {
      @index.hashes()[row] == indexed[row] or any other in freed { other.row == row }
    }

    if freed.get(at + prefetch_distance) is some(later) {
      @index.prefetch(@settings.hash(later.id))
    }

    @index.remove(@settings.hash(entry.id), entry.row)
  }

  @sightings_since_aging = 0
}

// Takes these identifiers' counts to 0, and frees their private rows. Returns those rows in the
// order of the list, so that their weights can be archived before another batch resets them.
//
// A row that an open batch uses keeps its owner, and isn't returned. Retire that identifier again
// once its batches are finished, before the next lookup or aging.
pub fn Table.retire(edit self, ids: [u64]) -> List<Freed> {
  spec before = old self

  // It returns exactly the rows that it freed, each once and with the owner that it had.
  claim every entry in result {
    before.owner(entry.row) == entry.id and @owner(entry.row) is none
  }

  claim result.all_distinct(entry => entry.row)
  claim every row in 0..@settings.private_rows {
    @owner(row) == before.owner(row) or result.any(entry => entry.row == row)
  }

  claim has_retired(before, self, ids)
  claim are_in_order(result, ids)
  claim @private_rows.free == before.private_rows.free + result.map(entry => entry.row)

  // It isn't a sighting.
  claim @sightings_since_aging == before.sightings_since_aging
  claim @private_rows.hand == before.private_rows.hand and @batches == before.batches
  claim never panics

  var freed = List<Freed>()
  for at, id in ids {
    invariant has_retired(before, self, ids[..at])

    // This is for a resident too, or it would come back to any count that its fingerprint has.
    hash = @settings.hash(id)
    @probation.forget(hash)

    row = @private_row(id) else continue
    if @private_rows.retire(row, @batches) {
      @index.remove(hash, row)
      freed.push(Freed { row, id })
    }
  }

  freed
}

// Returns each identifier's current row without counting it, as evaluation and serving need.
pub simd fn Table.peek(self, ids: [u64]) -> List<u32> {
  claim @are_rows_of(result, ids)
  claim @are_consistent(result, ids)
  claim never panics

  @index.rows_of(
    ids,
    @settings.seed,
    shared_row: hash => layout.shared_row(hash, @settings.private_rows, @settings.shared_rows),
    is_owned_by: (row, id) => @private_rows.is_owned_by(row, id),
    prefetch_owner: row => @private_rows.prefetch(row),
  )
}

fn Settings.hash(self, id: u64) -> Hash { Hash(id, @seed) }

fn Settings.is_time_to_age(self, sightings: Int) -> Bool {
  @aging_period is some(period) and sightings >= period
}
