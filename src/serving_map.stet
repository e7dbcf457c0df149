// What a server needs of a table: whose each private row is, and where everyone else goes.
import bytes { Bytes }
import ./envelope { LoadError }
import ./hashing { Hash }
import ./layout { max_rows }
import ./row_index { RowIndex, are_distinct }

// Every later version has to load these bytes.
pub data SavedMap { owners: List<u64?>, shared_rows: Size, seed: u64 }
  where 1 <= owners.size <= max_rows and 1 <= shared_rows <= max_rows

pub SavedMap is Bytes

pub type ServingMap { saved: SavedMap, index: RowIndex }
  claim @index.is_index_of(@saved.owners, @saved.seed)
  // No identifier has two rows.
  claim are_distinct(@saved.owners)

pub spec fn contents(map: ServingMap) -> SavedMap { map.saved }

pub spec fn ServingMap.shared_row(self, id: u64) -> u32 {
  layout.shared_row(Hash(id, @saved.seed), @saved.owners.size, @saved.shared_rows)
}

// Whether the identifier owns this row, or else owns none and this is its shared row.
spec fn ServingMap.is_row_of(self, row: u32, id: u64) -> Bool {
  @owner(row) == id or (not @saved.owners.has(id) and row == @shared_row(id))
}

// Loads the serving map for the weights of `step`.
pub fn ServingMap.load(saved: [u8], step: u64) -> ServingMap fails LoadError {
  claim if succeeds { envelope.is_intact(:serving_map, step, saved) }
  claim never panics

  body = envelope.unwrap(:serving_map, step, saved)
  map = bytes.try_decode<SavedMap>(body) else fail :damaged
  index = RowIndex.of(map.owners, map.seed) else fail :damaged
  ServingMap { saved: map, index }
}

// Returns how many rows the weight array has.
pub fn ServingMap.row_count(self) -> Int { @saved.owners.size + @saved.shared_rows }

// Returns the identifier that's served from a private row. That's none if the row was free or its
// reset was owed, or if it isn't a private row.
pub fn ServingMap.owner(self, row: Int) -> u64? { try @saved.owners.get(row) }

// Returns each identifier's row.
pub simd fn ServingMap.peek(self, ids: [u64]) -> List<u32> {
  claim result.size == ids.size and every at, id in ids { @is_row_of(result[at], id) }
  claim every row in result { row < @row_count() }
  claim never panics

  @index.rows_of(
    ids,
    @saved.seed,
    shared_row: hash => layout.shared_row(hash, @saved.owners.size, @saved.shared_rows),
    is_owned_by: (row, id) => @owner(row) == id,
    prefetch_owner: row => @saved.owners.prefetch(row),
  )
}
