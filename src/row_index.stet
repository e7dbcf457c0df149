// Leads from an admitted identifier's hash to its private row.
//
// The index holds only fingerprints, so it proposes rows, and the caller checks each against the
// row's exact entry. A mistake here could hide a resident, but couldn't give it another's row.
//
// An entry that finds its bucket full goes on to the next, and each bucket counts the entries that
// went past it. So a removal leaves no tombstone, and the index never has to be rebuilt.
import ./hashing { Hash }
import ./slots { bucket_size, matching }

// With this many entries to a bucket on average, about one bucket in 250 overflows.
const planned_load = 3

const vacant: u16 = 0

type Bucket {
  fingerprints: [u16; bucket_size] = [vacant; bucket_size],
  overflowed: u32 = 0,
  rows: [u32; bucket_size] = [0; bucket_size],
}

pub type RowIndex { buckets: List<Bucket> } where buckets.size > 0

pub fn RowIndex.new(capacity: Size) -> RowIndex {
  require capacity > 0

  RowIndex { buckets: List.filled(capacity.ceil_div(planned_load), Bucket {}) }
}

pub inline fn RowIndex.prefetch(self, hash: Hash) { @buckets.prefetch(@home(hash)) }

// If `is_possible` is false, the hash has no entry. Otherwise `row` is nearly always its row.
pub data Guess { is_possible: Bool, row: u32 }

// Looks in just one bucket. It has no branch, since hits and misses come in no predictable order.
pub inline fn RowIndex.guess(self, hash: Hash) -> Guess {
  bucket = @buckets[@home(hash)]
  found = matching(bucket.fingerprints, hash.fingerprint())
  Guess {
    is_possible: (found != 0) | (bucket.overflowed != 0),
    row: bucket.rows[found.trailing_zeros() % bucket_size],  // With no match, any slot will do.
  }
}

// Returns the row that was inserted with this hash and passes the test.
pub fn RowIndex.find(self, hash: Hash, is_wanted: pure fn(u32) -> Bool) -> u32? {
  claim if result is some(row) { is_wanted(row) }

  var at = @home(hash)
  for _ in 0..@buckets.size {
    bucket = @buckets[at]
    var found = matching(bucket.fingerprints, hash.fingerprint())
    while found != 0 {
      decreases found

      row = bucket.rows[found.trailing_zeros()]
      if is_wanted(row) { return row }
      found &= found - 1
    }

    if bucket.overflowed == 0 { break }
    at = @after(at)
  }

  none
}

pub fn RowIndex.insert(edit self, hash: Hash, row: u32) {
  var at = @home(hash)
  for _ in 0..@buckets.size {
    edit bucket = @buckets[at]
    found = matching(bucket.fingerprints, vacant)
    if found != 0 {
      bucket.fingerprints[found.trailing_zeros()] = hash.fingerprint()
      bucket.rows[found.trailing_zeros()] = row
      return
    }

    bucket.overflowed += 1
    at = @after(at)
  }

  panic("the index has more slots than there are private rows")
}

// Removes an entry, which has to be there.
pub fn RowIndex.remove(edit self, hash: Hash, row: u32) {
  var at = @home(hash)
  for _ in 0..@buckets.size {
    edit bucket = @buckets[at]
    for slot in 0..bucket_size {
      if bucket.fingerprints[slot] == hash.fingerprint() and bucket.rows[slot] == row {
        bucket.fingerprints[slot] = vacant
        return
      }
    }

    bucket.overflowed -= 1
    at = @after(at)
  }

  panic("every resident is in the index")
}

fn RowIndex.home(self, hash: Hash) -> Size { hash.pick(@buckets.size) }

fn RowIndex.after(self, at: Size) -> Size {
  if at + 1 < @buckets.size { at + 1 } else { 0 }
}
