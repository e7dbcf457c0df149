// States the harm that overlapping batches, failures, retiring and saving must never do, as a
// trainer would see it. It uses only the public calls, so it doesn't depend on how a table marks
// its rows.
import ./admission { Batch, Freed, Reset, ServingMap, Table }

// What the proofs share. `trained_for` always says whose weights each private row has.

// Whose weights each row has, once these resets are applied.
spec fn after_resets(trained_for: [u64?], resets: [Reset]) -> [u64?] {
  claim result.size == trained_for.size
  claim every row, id in result {
    if resets.any(reset => reset.row == row) {
      any reset in resets { reset.row == row and reset.id == id }
    } else {
      id == trained_for[row]
    }
  }

  last = resets.last() else return trained_for
  earlier = after_resets(trained_for, resets[..resets.size - 1])
  if last.row < earlier.size { earlier.with_item_at(last.row, last.id) } else { earlier }
}

// Whether each resident's row has its own weights, with no reset left to apply.
spec fn has_owners_weights(items: Table, trained_for: [u64?]) -> Bool {
  trained_for.size == items.settings.private_rows
    and every row, id in trained_for { items.owner(row) is none or items.owner(row) == id }
}

fn record_reset(edit applied: List<Reset>, reset: Reset) { applied.push(reset) }

// The resets that had been applied when training started, and the batch that it was given.
pub data TrainingStart { applied: List<Reset>, resets: List<Reset>, rows: List<u32> }

pub data Diverged {}

// Overlapping batches

// Holds one batch open while an earlier and a later one finish, anyone is retired and the table
// ages, and then looks up another. The table may be in any state, with any other batches open.
pub fn open_batch_is_undisturbed(
  edit items: Table,
  earlier_ids: [u64],
  held_ids: [u64],
  later_ids: [u64],
  retired_ids: [u64],
  next_ids: [u64],
) -> ProofOnly<Bool> {
  claim result

  earlier = items.look_up(earlier_ids)
  held = items.look_up(held_ids)
  later = items.look_up(later_ids)
  items.finish(take later)
  prove items.is_open(held)
  items.finish(take earlier)
  _ = items.retire(retired_ids)
  items.age()
  prove items.is_open(held)
  prove every at, row in held.rows {
    row >= items.settings.private_rows or items.owner(row) == held_ids[at]
  }

  next = items.look_up(next_ids)

  // The next batch wipes none of the held rows, and trains nobody else on a private one.
  spec is_undisturbed = every at, row in held.rows {
    next.resets.all(reset => reset.row != row) and every i, other in next.rows {
      if other == row and row < items.settings.private_rows { next_ids[i] == held_ids[at] }
    }
  }

  items.finish(take held)
  items.finish(take next)
  proof_only(is_undisturbed)
}

// A trainer that looks ahead may save its weights before it has applied the new resets.
pub fn weights_fit_after_looking_ahead(
  edit items: Table,
  trained_for: [u64?],
  ids: [u64],
) -> Batch {
  claim if (old items).fits_weights(trained_for) { items.fits_weights(trained_for) }

  items.look_up(ids)
}

// Training in one go

pub fn training_starts_on_the_right_weights(
  edit items: Table,
  trained_for: [u64?],
  ids: [u64],
) -> TrainingStart? {
  claim result is some(start) and start.applied == start.resets
  claim if has_owners_weights(old items, trained_for) and result is some(start) {
    weights = after_resets(trained_for, start.applied)
    every at, id in ids {
      start.rows[at] >= weights.size or weights[start.rows[at]] == id
    }
  }

  var applied = List<Reset>(), seen: TrainingStart? = none
  items.with_batch(ids, edit applied, record_reset, (so_far, batch) => {
    seen = TrainingStart { applied: so_far, resets: batch.resets, rows: batch.rows }
  })

  seen
}

// The weights may be trained on, saved, served and archived afterward, even if training fails.
pub fn weights_fit_however_training_ends(
  edit items: Table,
  trained_for: [u64?],
  edit applied: List<Reset>,
  ids: [u64],
  diverges: Bool,
) {
  require applied.is_empty()

  claim if (old items).fits_weights(trained_for) {
    items.fits_weights(after_resets(trained_for, applied))
  }

  claim if has_owners_weights(old items, trained_for) {
    has_owners_weights(items, after_resets(trained_for, applied))
  }

  claim fails == diverges

  items.with_batch(ids, edit applied, record_reset, (_, _) => {
    if diverges { fail Diverged {} }
  })
}

// Serving and resuming

pub proof fn nobody_is_served_anothers_weights(
  items: Table,
  trained_for: [u64?],
  step: u64,
  ids: [u64],
) {
  require items.fits_weights(trained_for)

  claim every at, row in ServingMap.load(items.save_serving_map(step), step).peek(ids) {
    row >= trained_for.size or trained_for[row] == ids[at]
  }

  admission.a_serving_map_loads(items, step)
}

// Once the owed resets are applied, each resident's row has its own weights, so nobody resumes on
// another's.
pub proof fn owed_resets_are_enough(items: Table, trained_for: [u64?], step: u64) {
  require items.fits_weights(trained_for), items.has_real_counts()

  claim if Table.restore(items.save_checkpoint(step), step) returns (restored, owed) {
    has_owners_weights(restored, after_resets(trained_for, owed))
  }

  admission.a_checkpoint_restores(items, step)
}

// Retiring

// A row that's returned holds its former owner's weights, so nobody archives another's. The
// trainer may still save its weights afterward.
pub fn retiring_returns_the_owners_weights(
  edit items: Table,
  trained_for: [u64?],
  ids: [u64],
) -> List<Freed> {
  claim if (old items).fits_weights(trained_for) {
    items.fits_weights(trained_for) and every freed in result { trained_for[freed.row] == freed.id }
  }

  items.retire(ids)
}

// Returns the owed resets, and the rows that the restored table then gives up for archiving.
pub fn retiring_after_a_restore_returns_the_owners_weights(
  items: Table,
  trained_for: [u64?],
  step: u64,
  ids: [u64],
) -> (List<Reset>, List<Freed>) {
  proved require items.fits_weights(trained_for) and items.has_real_counts()
  claim succeeds
    and every freed in result.1 { after_resets(trained_for, result.0)[freed.row] == freed.id }

  proof admission.a_checkpoint_restores(items, step)
  var (restored, owed) = Table.restore(items.save_checkpoint(step), step)
  (owed, restored.retire(ids))
}
