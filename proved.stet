// States the harm that overlapping batches must never do, as a trainer would see it. It uses only
// the public calls, so it doesn't depend on how a table marks its rows.
import ./admission { Table }

// Holds one batch open while an earlier and a later one finish and the table ages, and then looks
// up another. The table may be in any state, with any other batches open.
pub fn open_batch_is_undisturbed(
  edit items: Table,
  earlier_ids: [u64],
  held_ids: [u64],
  later_ids: [u64],
  next_ids: [u64],
) -> ProofOnly<Bool> {
  claim result

  earlier = items.look_up(earlier_ids)
  held = items.look_up(held_ids)
  later = items.look_up(later_ids)
  items.finish(take later)
  prove items.is_open(held)
  items.finish(take earlier)
  items.age()
  prove items.is_open(held)
  prove every at, row in held.rows {
    row >= items.settings.private_rows or items.owner(row) == held_ids[at]
  }

  next = items.look_up(next_ids)

  // The next batch wipes none of the held rows, and trains nobody else on a private one.
  spec is_undisturbed = every at, row in held.rows {
    next.resets.all(reset => reset.row != row) and every i, other in next.rows {
      if other == row and row < items.settings.private_rows { next_ids[i] == held_ids[at] }
    }
  }

  items.finish(take held)
  items.finish(take next)
  proof_only(is_undisturbed)
}
