// Saves a table as bytes, and loads it again. Every later version has to load those bytes.
part of admission

// Why some bytes were refused: `damaged`, `wrong_form`, `unknown_version(version)` or
// `wrong_step(step)`. The last two hold what the bytes have.
pub type LoadError = envelope.LoadError

// A read-only table with no counts, which has `load`, `peek`, `owner` and `row_count`.
pub type ServingMap = serving_map.ServingMap

// A table would take decades to count this far, so a higher count is forged. It could be so near a
// Size's limit that a later lookup would panic.
const highest_real_count = 1 << 55

// The index is left out, since it follows from the rows. So are the batches, whose tokens are
// random.
data Checkpoint is Bytes {
  settings: Settings,
  probation: Probation,
  rows: SavedRows,
  sightings_since_aging: Size,
  owed_resets: List<Reset>,
}

// Returns all that training needs to resume from `step`. Batches may be open. Store it with the
// weights as they are at this moment.
pub fn Table.save_checkpoint(self, step: u64) -> List<u8> {
  envelope.wrap(:checkpoint, step, bytes.encode(@checkpoint()))
}

// Loads the checkpoint for the weights of `step`. Returns the table, as if its open batches had
// been finished, and those batches' resets. Apply them before any other use of the table or its
// weights, since nothing will report them again.
pub fn Table.restore(saved: [u8], step: u64) -> (Table, List<Reset>) fails LoadError {
  // Whatever the bytes are, the table also meets all the claims on its type.
  claim if succeeds {
    result.0.batches.list == [] and are_owners_resets(result.1, result.0.private_rows)
  }

  claim if succeeds { envelope.is_intact(:checkpoint, step, saved) }
  claim never panics

  body = envelope.unwrap(:checkpoint, step, saved)
  checkpoint = bytes.try_decode<Checkpoint>(body) else fail :damaged
  checkpoint.restore() else fail :damaged
}

// Returns the bytes for `ServingMap.load`. Batches may be open, and an identifier that one of them
// admitted is served from its shared row, since its own may still have another's weights.
pub fn Table.save_serving_map(self, step: u64) -> List<u8> {
  envelope.wrap(:serving_map, step, bytes.encode(@saved_map()))
}

fn Table.saved_map(self) -> SavedMap {
  claim result.owners.size == @settings.private_rows
    and every row, owner in result.owners { owner == @served_owner(row) }

  claim are_distinct(result.owners)
  claim result.shared_rows == @settings.shared_rows and result.seed == @settings.seed

  var owners = @private_rows.owners()
  owed = @batches.owed_rows()
  for done, row in owed {
    invariant owners.size == @settings.private_rows and every at, owner in owners {
      owner == if owed[..done].has(u32(at)) { none } else { @owner(at) }
    }

    owners[row] = none
  }

  SavedMap { owners, shared_rows: @settings.shared_rows, seed: @settings.seed }
}

spec fn Table.served_owner(self, row: Int) -> u64? {
  if @batches.is_owed(row) { none } else { @owner(row) }
}

fn Table.checkpoint(self) -> Checkpoint {
  claim @is_saved_in(result)

  Checkpoint {
    settings: @settings,
    probation: @probation,
    rows: @private_rows.saved(),
    sightings_since_aging: @sightings_since_aging,
    owed_resets: @owed_resets(),
  }
}

fn Table.owed_resets(self) -> List<Reset> {
  claim @owes(result)
  claim never panics

  @batches.owed_rows().map(row => {
    Reset { row, id: @owner(row) else panic("a row that's in use has an owner") }
  })
}

// Anyone can forge a checksum, so this returns none if the parts would break a rule.
fn Checkpoint.restore(take self) -> (Table, List<Reset>)? {
  claim every items: Table {
    if items.has_real_counts() and items.is_saved_in(old self) {
      result is some(outcome) and items.is_restored_as(outcome)
    }
  }

  Checkpoint { settings, probation, rows, sightings_since_aging, owed_resets } = take self
  if rows.residents.size != settings.private_rows { return none }
  if not probation.is_sized_for(settings.probation_slots) { return none }
  if settings.is_time_to_age(sightings_since_aging) { return none }
  if sightings_since_aging > highest_real_count { return none }
  if rows.residents.any(resident => (resident?.count else 0) > highest_real_count) { return none }

  private_rows = try PrivateRows.restore(rows)
  if not can_be_owed(owed_resets, private_rows) { return none }
  index = try RowIndex.of(private_rows.owners(), settings.seed)
  batches = OpenBatches(settings.private_rows)
  (Table { settings, probation, index, private_rows, batches, sightings_since_aging }, owed_resets)
}

// Whether each reset names its row's owner, and no row is listed twice.
spec fn are_owners_resets(resets: [Reset], private_rows: PrivateRows) -> Bool {
  resets.all_distinct(reset => reset.row)
    and every reset in resets { private_rows.is_owned_by(reset.row, reset.id) }
}

fn can_be_owed(resets: [Reset], private_rows: PrivateRows) -> Bool {
  claim result == are_owners_resets(resets, private_rows)

  var is_listed = List.filled(private_rows.size(), false)
  for reset in resets {
    if not private_rows.is_owned_by(reset.row, reset.id) or is_listed[reset.row] { return false }
    is_listed[reset.row] = true
  }

  true
}

// This is true of any table that has had no more than 2^55 sightings.
pub spec fn Table.has_real_counts(self) -> Bool {
  @sightings_since_aging <= highest_real_count
    and every row in 0..@settings.private_rows { @count_in(row) <= highest_real_count }
}

spec fn Table.is_saved_in(self, checkpoint: Checkpoint) -> Bool {
  checkpoint.settings == @settings
    and checkpoint.probation == @probation
    and @private_rows.is_saved_in(checkpoint.rows)
    and checkpoint.sightings_since_aging == @sightings_since_aging
    and @owes(checkpoint.owed_resets)
}

// Whether these are just the open batches' resets, oldest batch first.
spec fn Table.owes(self, resets: [Reset]) -> Bool {
  resets.map(reset => reset.row) == @batches.list.flat_map(batch => batch.reset_rows)
    and are_owners_resets(resets, @private_rows)
    and every row in 0..@settings.private_rows {
      @batches.is_owed(row) == resets.any(reset => reset.row == row)
    }
}

// The index is rebuilt, and the batches are gone. Every other field is as it was.
spec fn Table.is_restored_as(self, outcome: (Table, List<Reset>)) -> Bool {
  (restored, owed) = outcome
  restored.settings == @settings
    and restored.probation == @probation
    and restored.private_rows == @private_rows
    and restored.sightings_since_aging == @sightings_since_aging
    and @owes(owed)
}

pub proof fn a_checkpoint_restores(items: Table, step: u64) {
  require items.has_real_counts()

  claim items.is_restored_as(Table.restore(items.save_checkpoint(step), step))
}

spec fn Table.is_served_by(self, map: ServingMap) -> Bool {
  map.row_count() == @row_count()
    and (every row: Int { map.owner(row) == @served_owner(row) })
    and every id: u64 { map.shared_row(id) == @shared_row(id) }
}

pub proof fn a_serving_map_loads(items: Table, step: u64) {
  claim items.is_served_by(ServingMap.load(items.save_serving_map(step), step))

  map = items.saved_map()
  saved = items.save_serving_map(step)
  prove envelope.unwrap(:serving_map, step, saved) == bytes.encode(map)
  prove bytes.try_decode<SavedMap>(bytes.encode(map)) == map
  prove RowIndex.of(map.owners, map.seed) is not none
  prove serving_map.contents(ServingMap.load(saved, step)) == map
}
