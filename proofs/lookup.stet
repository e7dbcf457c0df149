// Says what the stages of a lookup leave behind, and why that adds up to what `look_up` claims.
part of admission

// Whether the same batches are open, and only the newest one's rows differ.
spec fn has_same_batches(before: Table, after: Table) -> Bool {
  size = before.batches.list.size
  size > 0
    and after.batches.list.size == size
    and after.batches.list[size - 1].ticket == before.batches.list[size - 1].ticket
    and every at in 0..size - 1 { after.batches.list[at] == before.batches.list[at] }
}

// Whether just these rows have changed, each from idle to a new owner in the newest batch.
spec fn has_admitted(before: Table, after: Table, resets: [Reset]) -> Bool {
  after.settings == before.settings
    and has_same_batches(before, after)
    and after.newest_reset_rows() == before.newest_reset_rows() + resets.map(reset => reset.row)
    and resets.all_distinct(reset => reset.row)
    and resets.all(reset => after.owner(reset.row) == reset.id and not before.is_in_use(reset.row))
    and every row in 0..before.settings.private_rows {
      is_reset = resets.any(reset => reset.row == row)
      (is_reset or after.private_rows.resident(row) == before.private_rows.resident(row))
        and after.is_in_use(row) == (is_reset or before.is_in_use(row))
        and after.is_in_newest_batch(row) == (is_reset or before.is_in_newest_batch(row))
    }
}

// Whether these sightings account for every newcomer's count, and for each admission.
spec fn has_counted(before: Table, after: Table, seen: [u64], resets: [Reset]) -> Bool {
  (every id: u64 { after.probation_count(id) <= before.earned_count(id, seen) })
    and every reset in resets {
      count = after.count_in(reset.row)
      seen.has(reset.id)
        and count >= before.settings.admit_count
        and count > before.count_in(reset.row)
        and count + after.probation_count(reset.id) <= before.earned_count(reset.id, seen)
    }
}

spec fn has_turned_nobody_away(before: Table, after: Table, seen: [u64], resets: [Reset]) -> Bool {
  resets.all(reset => before.owner(reset.row) is none)
    and every id in seen { after.probation_count(id) < before.settings.admit_count }
}

spec fn has_admitted_all_due(before: Table, seen: [u64], resets: [Reset]) -> Bool {
  every end in 0..=seen.size {
    every id in seen {
      if before.is_due(id, seen[..end]) { resets.any(reset => reset.id == id) }
    }
  }
}

// A private row is among a batch's rows just if its owner is among the identifiers.
proof fn rows_follow_owners(items: Table, rows: [u32], ids: [u64]) {
  require items.are_rows_of(rows, ids)
  claim items.are_consistent(rows, ids)
  claim every row in 0..items.settings.private_rows {
    rows.any(used => used == row) == (items.owner(row) is some(id) and ids.has(id))
  }
}
