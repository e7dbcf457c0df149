// Says what the stages of a lookup leave behind, and why that adds up to what `look_up` claims.
part of admission

spec fn Table.shared_positions(self, rows: [u32]) -> [Int] {
  range_list(0, rows.size).filter(at => rows[at] >= @settings.private_rows)
}

// Whether one more batch is open, which uses the private rows among these, and has counted them.
spec fn has_opened(before: Table, after: Table, rows: [u32]) -> Bool {
  after.settings == before.settings
    and after.probation == before.probation
    and after.private_rows.free == before.private_rows.free
    and after.batches.list.last() is some(newest)
    and after.batches.list == before.batches.list + [newest]
    and every row in 0..before.settings.private_rows {
      after.is_in_newest_batch(row) == rows.any(used => used == row)
        and after.owner(row) == before.owner(row)
        and after.count_in(row) == before.count_in(row) + rows.count(seen => seen == row)
    }
}

// Whether the newest batch uses just the rows that these identifiers own, and no other row has
// gone into use or out of it.
spec fn uses_rows_of(before: Table, after: Table, ids: [u64]) -> Bool {
  every row in 0..before.settings.private_rows {
    after.is_in_newest_batch(row) == (after.owner(row) is some(id) and ids.has(id))
      and after.is_in_use(row) == (before.is_in_use(row) or after.is_in_newest_batch(row))
  }
}

// Whether the residents among these identifiers have been counted, and no newcomer has.
spec fn has_counted_residents(before: Table, after: Table, ids: [u64]) -> Bool {
  after.settings == before.settings
    and after.probation == before.probation
    and after.private_rows.free == before.private_rows.free
    and every row in 0..before.settings.private_rows {
      sightings = if before.owner(row) is some(id) { ids.count(seen => seen == id) } else { 0 }
      after.owner(row) == before.owner(row)
        and after.count_in(row) == before.count_in(row) + sightings
    }
}

// Whether these newcomers have been counted, and those that earned a row have been admitted.
spec fn has_counted_newcomers(before: Table, after: Table, seen: [u64], resets: [Reset]) -> Bool {
  has_admitted(before, after, resets)
    and are_counts_earned(before, after, seen, resets)
    and if resets.size < before.private_rows.free_count() {
      has_turned_nobody_away(before, after, seen, resets)
        and has_admitted_all_due(before, seen, resets)
    }
}

// Whether the same batches are open, and only the newest one's rows differ.
spec fn has_same_batches(before: Table, after: Table) -> Bool {
  size = before.batches.list.size
  size > 0
    and after.batches.list.size == size
    and after.batches.list[size - 1].ticket == before.batches.list[size - 1].ticket
    and every at in 0..size - 1 { after.batches.list[at] == before.batches.list[at] }
}

// Whether just these rows have changed, each from idle to a new owner in the newest batch.
spec fn has_admitted(before: Table, after: Table, resets: [Reset]) -> Bool {
  after.settings == before.settings
    and has_same_batches(before, after)
    and after.newest_reset_rows() == before.newest_reset_rows() + resets.map(reset => reset.row)
    and resets.all_distinct(reset => reset.row)
    and resets.all(reset => after.owner(reset.row) == reset.id and not before.is_in_use(reset.row))
    and every row in 0..before.settings.private_rows {
      is_reset = resets.any(reset => reset.row == row)
      (is_reset or after.private_rows.resident(row) == before.private_rows.resident(row))
        and after.is_in_use(row) == (is_reset or before.is_in_use(row))
        and after.is_in_newest_batch(row) == (is_reset or before.is_in_newest_batch(row))
    }
}

// Whether these sightings account for every newcomer's count, and for each admission.
spec fn are_counts_earned(before: Table, after: Table, seen: [u64], resets: [Reset]) -> Bool {
  (every id: u64 { after.probation_count(id) <= before.earned_count(id, seen) })
    and every reset in resets {
      count = after.count_in(reset.row)
      seen.has(reset.id)
        and count >= before.settings.admit_count
        and count > before.count_in(reset.row)
        and count + after.probation_count(reset.id) <= before.earned_count(reset.id, seen)
    }
}

spec fn has_turned_nobody_away(before: Table, after: Table, seen: [u64], resets: [Reset]) -> Bool {
  resets.all(reset => before.owner(reset.row) is none)
    and every id in seen { after.probation_count(id) < before.settings.admit_count }
}

spec fn has_admitted_all_due(before: Table, seen: [u64], resets: [Reset]) -> Bool {
  every end in 0..=seen.size {
    every id in seen {
      if before.is_due(id, seen[..end]) { resets.any(reset => reset.id == id) }
    }
  }
}

// Counting the private rows counts their owners, and the shared rows are just the newcomers'.
proof fn opening_counts_the_residents(before: Table, opened: Table, ids: [u64], rows: [u32]) {
  spec positions = before.shared_positions(rows)

  require before.are_rows_of(rows, ids), has_opened(before, opened, rows)

  claim has_counted_residents(before, opened, ids) and uses_rows_of(before, opened, ids)
  claim positions.all_distinct(at => at)
  claim positions.map(at => ids[at]) == before.newcomers_in(ids)

  rows_follow_owners(before, rows, ids)

  prove positions == range_list(0, ids.size).filter(at => before.is_newcomer(ids[at]))
  filter_by_position(ids, id => before.is_newcomer(id), ids.size)
}

// The newcomers are counted in the opened table, but `look_up` answers for the one before it.
proof fn admissions_were_earned(
  before: Table,
  opened: Table,
  after: Table,
  ids: [u64],
  resets: [Reset],
) {
  spec sighted = before.newcomers_in(ids)

  require has_counted_residents(before, opened, ids), uses_rows_of(before, opened, ids)
  require has_counted_newcomers(opened, after, sighted, resets)

  claim uses_rows_of(before, after, ids)
  claim are_counts_earned(before, after, sighted, resets)
  claim reports_new_owners(before, after, ids, resets)
  claim admits_only_the_deserving(before, ids, resets)
  claim if resets.size < before.private_rows.free_count() {
    gives_out_spare_rows(before, after, ids, resets)
  }

  // The newcomers in the batch's first few sightings come first among all of its newcomers.
  prove every end in 0..=ids.size {
    earlier = before.newcomers_in(ids[..end])
    earlier.size <= sighted.size and earlier == sighted[..earlier.size]
  }
}

// A private row is among a batch's rows just if its owner is among the identifiers.
proof fn rows_follow_owners(items: Table, rows: [u32], ids: [u64]) {
  require items.are_rows_of(rows, ids)
  claim items.are_consistent(rows, ids)
  claim every row in 0..items.settings.private_rows {
    rows.any(used => used == row) == (items.owner(row) is some(id) and ids.has(id))
  }
}
