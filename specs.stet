// Defines the terms that a table's claims use. None of this is compiled.
part of admission

// Rows and their owners

spec fn Settings.indexed_as(self, resident: Resident?) -> Hash? { @hash((try resident).id) }

spec fn Table.is_newcomer(self, id: u64) -> Bool {
  every row in 0..@settings.private_rows { @owner(row) != id }
}

spec fn Table.newcomers_in(self, ids: [u64]) -> [u64] { ids.filter(id => @is_newcomer(id)) }

// Whether the identifier owns this row, or else owns none and this is its shared row.
spec fn Table.is_row_of(self, row: u32, id: u64) -> Bool {
  @owner(row) == id or (@is_newcomer(id) and row == @shared_row(id))
}

spec fn Table.are_rows_of(self, rows: [u32], ids: [u64]) -> Bool {
  rows.size == ids.size and every at, id in ids { @is_row_of(rows[at], id) }
}

// Whether an identifier has the same row wherever it appears, and no two share a private row.
spec fn Table.are_consistent(self, rows: [u32], ids: [u64]) -> Bool {
  rows.size == ids.size and every i, row in rows {
    row < @row_count() and every j, other in rows {
      if ids[i] == ids[j] { row == other } else { row != other or row >= @settings.private_rows }
    }
  }
}

// Open batches

spec fn Table.is_in_use(self, row: Int) -> Bool { @batches.is_in_use(row) }

spec fn keeps_rows_in_use(before: Table, after: Table) -> Bool {
  every row in 0..before.settings.private_rows {
    if before.is_in_use(row) { after.owner(row) == before.owner(row) }
  }
}

// Whether this batch is open, and its private rows are in use because of it.
pub spec fn Table.is_open(self, batch: Batch) -> Bool {
  any open in @batches.list {
    open.ticket == batch.ticket and every row in batch.rows {
      row >= @settings.private_rows or open.rows.any(used => used == row)
    }
  }
}

// Whether each private row has its owner's weights, unless an open batch has its reset.
// `trained_for` says whose weights each one has.
pub spec fn Table.fits_weights(self, trained_for: [u64?]) -> Bool {
  trained_for.size == @settings.private_rows and every row, id in trained_for {
    @owner(row) is none or @owner(row) == id or @batches.is_owed(row)
  }
}

spec fn Table.is_in_newest_batch(self, row: Int) -> Bool {
  @batches.list.last() is some(newest) and newest.rows.any(used => used == row)
}

spec fn Table.newest_reset_rows(self) -> [u32] {
  if @batches.list.last() is some(newest) { newest.reset_rows } else { [] }
}

// Counts

// The count of the row's resident, or 0 if it's free.
spec fn Table.count_in(self, row: Int) -> Int { @private_rows.resident(row)?.count else 0 }

spec fn Table.probation_count(self, id: u64) -> Int { @probation.count(@settings.hash(id)) }

spec fn Table.shares_count(self, first: u64, second: u64) -> Bool {
  @probation.shares_count(@settings.hash(first), @settings.hash(second))
}

// What a newcomer's count will be after these sightings of newcomers, if probation loses none of
// it.
spec fn Table.earned_count(self, id: u64, newcomers: [u64]) -> Int {
  @probation_count(id) + newcomers.count(seen => @shares_count(seen, id))
}

spec fn Table.has_room(self, id: u64) -> Bool { @probation.has_room(@settings.hash(id)) }

// Whether probation has room for the newcomer, and none of these others falls in its bucket.
spec fn Table.is_uncontested(self, id: u64, newcomers: [u64]) -> Bool {
  @has_room(id) and every other in newcomers {
    other == id or not @probation.shares_bucket(@settings.hash(other), @settings.hash(id))
  }
}

// Whether these sightings of newcomers are sure to bring this one to the admit count.
spec fn Table.is_due(self, id: u64, newcomers: [u64]) -> Bool {
  newcomers.has(id)
    and @is_uncontested(id, newcomers)
    and @probation_count(id) + newcomers.count(seen => seen == id) >= @settings.admit_count
}

spec fn Table.completes_period(self, ids: [u64]) -> Bool {
  @settings.aging_period is some(period) and @sightings_since_aging + ids.size >= period
}

spec fn halved_if(ages: Bool, count: Int) -> Int {
  if ages { count / 2 } else { count }
}

// What a lookup does

// One more batch is open, which uses just the private rows that are returned, and owes its resets.
spec fn opens_one_batch(before: Table, after: Table, batch: Batch) -> Bool {
  after.batches.list.last() is some(newest)
    and newest.ticket == batch.ticket
    and newest.reset_rows == batch.resets.map(reset => reset.row)
    and after.batches.list == before.batches.list + [newest]
    and before.batches.list.all(open => open.ticket != batch.ticket)
    and every row in 0..after.settings.private_rows {
      after.is_in_newest_batch(row) == batch.rows.any(used => used == row)
    }
}

// Each reset names its row's new owner, who is in the batch, and no row is listed twice. No row
// gets a new owner without a reset.
spec fn reports_new_owners(before: Table, after: Table, ids: [u64], resets: [Reset]) -> Bool {
  (every reset in resets {
    after.owner(reset.row) == reset.id and before.is_newcomer(reset.id) and ids.has(reset.id)
  })
    and resets.all_distinct(reset => reset.row)
    and every row in 0..after.settings.private_rows {
      after.owner(row) is none
        or after.owner(row) == before.owner(row)
        or any reset in resets { reset.row == row }
    }
}

// A newcomer has earned its row, with a count that's strictly higher than the last owner's. That
// owner isn't in the batch, so its count is up to date.
spec fn admits_only_the_deserving(before: Table, ids: [u64], resets: [Reset]) -> Bool {
  every reset in resets {
    earned = before.earned_count(reset.id, before.newcomers_in(ids))
    earned >= before.settings.admit_count
      and earned > before.count_in(reset.row)
      and every id in ids { before.owner(reset.row) != id }
  }
}

// A resident that isn't displaced has each sighting counted, and is freed only if it's idle and
// aging takes its count to 0.
spec fn counts_residents_exactly(before: Table, after: Table, ids: [u64], resets: [Reset]) -> Bool {
  ages = before.completes_period(ids)
  every row in 0..after.settings.private_rows {
    if before.owner(row) is some(id) and resets.all(reset => reset.row != row) {
      count = halved_if(ages, before.count_in(row) + ids.count(seen => seen == id))
      is_idle = not before.is_in_use(row) and not ids.has(id)
      after.count_in(row) == count
        and (after.owner(row) is none) == (ages and count == 0 and is_idle)
    }
  }
}

// No newcomer is left with a higher count than it has earned, whether or not it's admitted.
spec fn overcounts_no_newcomer(before: Table, after: Table, ids: [u64], resets: [Reset]) -> Bool {
  ages = before.completes_period(ids)
  sighted = before.newcomers_in(ids)
  (every id: u64 {
    after.probation_count(id) <= halved_if(ages, before.earned_count(id, sighted))
  })
    and every reset in resets {
      after.count_in(reset.row) + after.probation_count(reset.id)
        <= halved_if(ages, before.earned_count(reset.id, sighted))
    }
}

// Nobody is displaced, and nobody who has reached the admit count is left waiting. A newcomer
// that's due a row at any point gets one, whatever follows in the batch.
spec fn gives_out_spare_rows(before: Table, after: Table, ids: [u64], resets: [Reset]) -> Bool {
  resets.all(reset => before.owner(reset.row) is none)
    and (every id in ids {
      not before.is_newcomer(id) or after.probation_count(id) < after.settings.admit_count
    })
    and every end in 0..=ids.size {
      every id in ids {
        if before.is_due(id, before.newcomers_in(ids[..end])) {
          resets.any(reset => reset.id == id)
        }
      }
    }
}

// What retiring does

// Whether these identifiers have lost their counts and their idle rows. Nobody else has lost
// anything, except a count in probation that's shared with one of them.
spec fn has_retired(before: Table, after: Table, ids: [u64]) -> Bool {
  (every row in 0..before.settings.private_rows {
    if before.owner(row) is some(id) and ids.has(id) {
      after.count_in(row) == 0 and after.owner(row) == if before.is_in_use(row) { id } else { none }
    } else {
      after.private_rows.resident(row) == before.private_rows.resident(row)
    }
  })
    and every other: u64 {
      is_lost = ids.any(id => before.shares_count(other, id))
      after.probation_count(other) == if is_lost { 0 } else { before.probation_count(other) }
    }
}

// Whether the rows are in the order that their owners first appear in the list.
spec fn are_in_order(freed: [Freed], ids: [u64]) -> Bool {
  every at, entry in freed {
    ids.find(entry.id) is some(position) and every i in 0..at { ids[..position].has(freed[i].id) }
  }
}
