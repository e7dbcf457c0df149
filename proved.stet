// States the harm that overlapping batches, failures, retiring and saving must never do, as a
// trainer would see it. It uses only the public calls, so it doesn't depend on how a table marks
// its rows.
import ./admission { Batch, Freed, ServingMap, Table }

// Holds one batch open while an earlier and a later one finish, anyone is retired and the table
// ages, and then looks up another. The table may be in any state, with any other batches open.
pub fn open_batch_is_undisturbed(
  edit items: Table,
  earlier_ids: [u64],
  held_ids: [u64],
  later_ids: [u64],
  retired_ids: [u64],
  next_ids: [u64],
) -> ProofOnly<Bool> {
  claim result

  earlier = items.look_up(earlier_ids)
  held = items.look_up(held_ids)
  later = items.look_up(later_ids)
  items.finish(take later)
  prove items.is_open(held)
  items.finish(take earlier)
  _ = items.retire(retired_ids)
  items.age()
  prove items.is_open(held)
  prove every at, row in held.rows {
    row >= items.settings.private_rows or items.owner(row) == held_ids[at]
  }

  next = items.look_up(next_ids)

  // The next batch wipes none of the held rows, and trains nobody else on a private one.
  spec is_undisturbed = every at, row in held.rows {
    next.resets.all(reset => reset.row != row) and every i, other in next.rows {
      if other == row and row < items.settings.private_rows { next_ids[i] == held_ids[at] }
    }
  }

  items.finish(take held)
  items.finish(take next)
  proof_only(is_undisturbed)
}

// A trainer that looks ahead may save its weights before it has applied the new resets.
pub fn weights_fit_after_looking_ahead(
  edit items: Table,
  trained_for: [u64?],
  ids: [u64],
) -> Batch {
  claim if (old items).fits_weights(trained_for) { items.fits_weights(trained_for) }

  items.look_up(ids)
}

pub data Diverged {}

// The weights may be saved, served and archived afterward, even if training fails at once.
pub fn weights_fit_however_training_ends(
  edit items: Table,
  edit trained_for: List<u64?>,
  ids: [u64],
  diverges: Bool,
) {
  claim if (old items).fits_weights(old trained_for) { items.fits_weights(trained_for) }
  claim fails == diverges

  items.with_batch(ids, batch => {
    if diverges { fail Diverged {} }
    for reset in batch.resets { trained_for[reset.row] = reset.id }
  })
}

// A row that's returned holds its former owner's weights, so nobody archives another's. The
// trainer may still save its weights afterward.
pub fn retiring_returns_the_owners_weights(
  edit items: Table,
  trained_for: [u64?],
  ids: [u64],
) -> List<Freed> {
  claim if (old items).fits_weights(trained_for) {
    items.fits_weights(trained_for) and every freed in result { trained_for[freed.row] == freed.id }
  }

  items.retire(ids)
}

pub proof fn nobody_is_served_anothers_weights(
  items: Table,
  trained_for: [u64?],
  step: u64,
  ids: [u64],
) {
  require items.fits_weights(trained_for)

  claim every at, row in ServingMap.load(items.save_serving_map(step), step).peek(ids) {
    row >= trained_for.size or trained_for[row] == ids[at]
  }

  admission.a_serving_map_loads(items, step)
}

// Each resident's row has its own weights, or else is reset for it.
pub proof fn nobody_resumes_on_anothers_weights(items: Table, trained_for: [u64?], step: u64) {
  require items.fits_weights(trained_for), items.has_real_counts()

  claim if Table.restore(items.save_checkpoint(step), step) returns (restored, owed) {
    every row, id in trained_for {
      if restored.owner(row) is some(owner) and id != owner {
        any reset in owed { reset.row == row and reset.id == owner }
      }
    }
  }

  admission.a_checkpoint_restores(items, step)
}
