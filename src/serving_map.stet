// What a server needs of a table: whose each private row is, and where everyone else goes.
import bytes { Bytes }
import ./envelope { LoadError }
import ./hashing { Hash }
import ./row_index { RowIndex, prefetch_distance }

// Every later version has to load these bytes.
pub data SavedMap { owners: List<u64?>, shared_rows: Size, seed: u64 }
  where 1 <= owners.size <= 1 << 31 and 1 <= shared_rows <= 1 << 31

pub SavedMap is Bytes

pub type ServingMap { saved: SavedMap, index: RowIndex }

// Loads the serving map for the weights of `step`.
pub fn ServingMap.load(saved: [u8], step: u64) -> ServingMap fails LoadError {
  body = envelope.unwrap(:serving_map, step, saved)
  map = bytes.try_decode<SavedMap>(body) else fail :damaged
  index = RowIndex.of(map.owners, map.seed) else fail :damaged
  ServingMap { saved: map, index }
}

// Returns how many rows the weight array has.
pub fn ServingMap.row_count(self) -> Int { @saved.owners.size + @saved.shared_rows }

// Returns the identifier that's served from a private row. That's none if the row was free or its
// reset was owed, or if it isn't a private row.
pub fn ServingMap.owner(self, row: Int) -> u64? { try @saved.owners.get(row) }

// Returns each identifier's row.
pub simd fn ServingMap.peek(self, ids: [u64]) -> List<u32> {
  hashes = ids.map(id => Hash(id, @saved.seed))
  var rows = hashes.map(hash => @shared_row_for(hash))
  guesses = @index.guess_all(hashes)
  for done, (at, _) in guesses {
    if guesses.get(done + prefetch_distance) is some((_, later)) { @saved.owners.prefetch(later) }
    if @index.find(hashes[at], row => @owner(row) == ids[at]) is some(found) { rows[at] = found }
  }

  rows
}

fn ServingMap.shared_row_for(self, hash: Hash) -> u32 {
  u32(@saved.owners.size + hash.pick(@saved.shared_rows))
}
