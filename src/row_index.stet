// Leads from an admitted identifier's hash to its private row.
//
// The index holds only fingerprints, so it proposes rows, and the caller checks each against the
// row's exact entry.
//
// An entry that finds its bucket full goes on to the next, and each bucket counts the entries that
// went past it. So a removal leaves no tombstone, and the index never has to be rebuilt.
import ./hashing { Hash }
import ./layout { max_rows }
import ./prefetching { prefetch_distance }
import ./slots { bucket_size, has_slot, matching }

// With this many entries to a bucket on average, about one bucket in 250 overflows.
const planned_load = 3

const vacant: u16 = 0

type Bucket {
  fingerprints: [u16; bucket_size] = [vacant; bucket_size],
  overflowed: u32 = 0,
  rows: [u32; bucket_size] = [0; bucket_size],
}

// Where a row's entry is stored.
data Entry { hash: Hash, bucket: Size, slot: Size }

pub type RowIndex {
  buckets: List<Bucket>,
  // Each row's entry, if it has one.
  entries: ProofOnly<List<Entry?>>,
} where buckets.size > 0
  claim @entries.size < @buckets.size * bucket_size and @entries.size <= max_rows
  // The slots hold those entries, and no others.
  claim every row in 0..@entries.size {
    if @entries[row] is some(entry) {
      entry.bucket < @buckets.size
        and entry.slot < bucket_size
        and @buckets[entry.bucket].fingerprints[entry.slot] == entry.hash.fingerprint()
        and @buckets[entry.bucket].rows[entry.slot] == row
    }
  }
  claim every at, bucket in @buckets {
    every slot in 0..bucket_size {
      if bucket.fingerprints[slot] != vacant {
        bucket.rows[slot] < @entries.size
          and @entries[bucket.rows[slot]] is some(entry)
          and entry.bucket == at
          and entry.slot == slot
      }
    }
  }
  claim every at, bucket in @buckets {
    bucket.overflowed == @entries.count(entry => went_past(entry, at, @buckets.size))
  }

// How many steps lead from one bucket to another, in a ring of `size`.
spec fn distance(from: Int, to: Int, size: Int) -> Int {
  if from <= to { to - from } else { to - from + size }
}

spec fn went_past(entry: Entry?, at: Int, size: Size) -> Bool {
  require size > 0

  stored = entry else return false
  home = stored.hash.pick_afresh(size)
  distance(home, at, size) < distance(home, stored.bucket, size)
}

// The hash that each row was inserted with, or none if it isn't in the index.
pub spec fn RowIndex.hashes(self) -> [Hash?] { @entries.map(entry => entry?.hash) }

pub fn RowIndex.new(capacity: Size) -> RowIndex {
  require 1 <= capacity <= max_rows
  claim result.hashes().size == capacity and every hash in result.hashes() { hash is none }

  RowIndex {
    buckets: List.filled(capacity.ceil_div(planned_load), Bucket {}),
    entries: proof_only(range_list(0, capacity).map(_ => none)),
  }
}

// Whether it has each row's owner, and nothing else.
pub spec fn RowIndex.is_index_of(self, owners: [u64?], seed: u64) -> Bool {
  @hashes().size == owners.size
    and every row, owner in owners { @hashes()[row] == owner_hash(owner, seed) }
}

spec fn owner_hash(owner: u64?, seed: u64) -> Hash? { Hash(try owner, seed) }

pub spec fn are_distinct(owners: [u64?]) -> Bool {
  every row, owner in owners {
    owner is none or every other in 0..row { owners[other] != owner }
  }
}

// Indexes each row's owner. Returns none if an identifier has two rows.
pub fn RowIndex.of(owners: [u64?], seed: u64) -> RowIndex? {
  require 1 <= owners.size <= max_rows
  claim (result is not none) == are_distinct(owners)
  claim if result is some(index) { index.is_index_of(owners, seed) }
  claim never panics

  var index = RowIndex(owners.size)
  for row, owner in owners {
    invariant are_distinct(owners[..row]) and index.hashes().size == owners.size
    invariant every at in 0..owners.size {
      index.hashes()[at] == if at < row { owner_hash(owners[at], seed) } else { none }
    }

    id = owner else continue
    hash = Hash(id, seed)
    if index.find(hash, other => other < row and owners[other] == id) is not none { return none }
    index.insert(hash, u32(row))
  }

  index
}

pub inline fn RowIndex.prefetch(self, hash: Hash) { @buckets.prefetch(@home(hash)) }

// If `is_possible` is false, the hash has no entry. Otherwise `row` is nearly always its row.
data Guess { is_possible: Bool, row: u32 }

// Looks in just one bucket. It has no branch, since hits and misses come in no predictable order.
inline fn RowIndex.guess(self, hash: Hash) -> Guess {
  claim if @hashes().has(hash) { result.is_possible }

  bucket = @buckets[@home(hash)]
  found = matching(bucket.fingerprints, hash.fingerprint())
  Guess {
    is_possible: (found != 0) | (bucket.overflowed != 0),
    row: bucket.rows[found.trailing_zeros() % bucket_size],  // With no match, any slot will do.
  }
}

// Returns the position of each hash that may have an entry, with the guess at its row.
inline fn RowIndex.guess_all(self, hashes: [Hash]) -> List<(Int, u32)> {
  claim every (at, _) in result { 0 <= at < hashes.size }
  claim every at, hash in hashes {
    not @hashes().has(hash) or any k in 0..result.size { result[k].0 == at }
  }

  // This filters without a branch: every guess is stored, and the next overwrites a hopeless one.
  var guesses = List.filled(hashes.size, (0, u32(0))), kept = 0
  for at, hash in hashes {
    // The guesses that are kept cover every hash so far that has an entry.
    invariant kept <= at and guesses.size == hashes.size
    invariant every k in 0..kept { 0 <= guesses[k].0 < at }
    invariant every i in 0..at {
      not @hashes().has(hashes[i]) or any k in 0..kept { guesses[k].0 == i }
    }

    if hashes.get(at + prefetch_distance) is some(later) { @prefetch(later) }
    guess = @guess(hash)
    guesses[kept] = (at, guess.row)
    kept += Int(guess.is_possible)
  }

  guesses.truncate(kept)
  guesses
}

// Returns the row that was inserted with this hash and passes the test.
pub fn RowIndex.find(self, hash: Hash, is_wanted: pure fn(u32) -> Bool) -> u32? {
  claim if result is some(row) { is_wanted(row) }
  claim every row: u32 {
    if row < @hashes().size and @hashes()[row] == hash and is_wanted(row) { result is not none }
  }

  var at = @home(hash)
  for step in 0..@buckets.size {
    invariant step == @buckets.size or distance(@home(hash), at, @buckets.size) == step
    invariant every row: u32 {
      if row < @entries.size
          and @entries[row] is some(entry)
          and entry.hash == hash
          and is_wanted(row) {
        distance(@home(hash), entry.bucket, @buckets.size) >= step
      }
    }

    bucket = @buckets[at]
    var found = matching(bucket.fingerprints, hash.fingerprint())
    while found != 0 {
      decreases found
      invariant every slot in 0..bucket_size {
        if bucket.fingerprints[slot] == hash.fingerprint() and is_wanted(bucket.rows[slot]) {
          has_slot(found, slot)
        }
      }

      row = bucket.rows[found.trailing_zeros()]
      if is_wanted(row) { return row }
      found &= found - 1
    }

    if bucket.overflowed == 0 { break }
    at = next_bucket(at, @buckets.size)
  }

  none
}

// Returns the row that each identifier owns, or else its shared row. A table and a serving map keep
// their owners differently, so each says how to test one, and how to ask for its memory early.
pub inline fn RowIndex.rows_of(
  self,
  ids: [u64],
  seed: u64,
  shared_row: pure fn(Hash) -> u32,
  is_owned_by: pure fn(u32, u64) -> Bool,
  prefetch_owner: fn(u32),
) -> List<u32> {
  claim result.size == ids.size and every at, id in ids {
    is_owned_by(result[at], id)
      or (result[at] == shared_row(Hash(id, seed)) and @has_no_row(id, seed, is_owned_by))
  }

  hashes = ids.map(id => Hash(id, seed))
  var rows = hashes.map(hash => shared_row(hash))
  guesses = @guess_all(hashes)
  for done, (at, guess) in guesses {
    invariant rows.size == ids.size
    invariant every i, id in ids { is_owned_by(rows[i], id) or rows[i] == shared_row(hashes[i]) }
    invariant every i, id in ids {
      is_owned_by(rows[i], id)
        or @has_no_row(id, seed, is_owned_by)
        or any k in done..guesses.size { guesses[k].0 == i }
    }

    if guesses.get(done + prefetch_distance) is some((_, later)) { prefetch_owner(later) }

    // A search would find the same row, but the guess is nearly always right, and costs less.
    id = ids[at]
    if is_owned_by(guess, id) {
      rows[at] = guess
    } else if @find(Hash(id, seed), row => is_owned_by(row, id)) is some(found) {
      rows[at] = found
    }
  }

  rows
}

// Whether the identifier owns none of the rows that were inserted with its hash.
spec fn RowIndex.has_no_row(self, id: u64, seed: u64, is_owned_by: fn(u32, u64) -> Bool) -> Bool {
  every row: u32 {
    not (row < @hashes().size and @hashes()[row] == Hash(id, seed) and is_owned_by(row, id))
  }
}

pub fn RowIndex.insert(edit self, hash: Hash, row: u32) {
  proved require row < @hashes().size and @hashes()[row] is none
  claim @hashes() == (old self).hashes().with_item_at(row, hash)
  claim never panics

  var at = @home(hash)
  spec home = at
  for step in 0..@buckets.size {
    invariant step == @buckets.size or distance(home, at, @buckets.size) == step
    invariant is_recounted(old @buckets, @buckets, home, step, 1)
    invariant every passed, bucket in old @buckets {
      distance(home, passed, @buckets.size) >= step or not bucket.fingerprints.has(vacant)
    }

    edit bucket = @buckets[at]
    found = matching(bucket.fingerprints, vacant)
    if found != 0 {
      bucket.fingerprints[found.trailing_zeros()] = hash.fingerprint()
      bucket.rows[found.trailing_zeros()] = row
      spec entry = Entry { hash, bucket: at, slot: found.trailing_zeros() }
      @entries = proof_only(@entries.with_item_at(row, entry))
      return
    }

    bucket.overflowed += 1
    at = next_bucket(at, @buckets.size)
  }

  proof has_vacant_slot(old self)
  panic("the index has more slots than there are private rows")
}

// Removes an entry, which has to be there.
pub fn RowIndex.remove(edit self, hash: Hash, row: u32) {
  proved require row < @hashes().size and @hashes()[row] == hash
  claim @hashes() == (old self).hashes().with_item_at(row, none)
  claim never panics

  var at = @home(hash)
  spec home = at
  for step in 0..@buckets.size {
    invariant step == @buckets.size or distance(home, at, @buckets.size) == step
    invariant is_recounted(old @buckets, @buckets, home, step, -1)
    invariant @entries[row] is some(entry) and step <= distance(home, entry.bucket, @buckets.size)

    proof count_range(@entries, entry => went_past(entry, at, @buckets.size))
    edit bucket = @buckets[at]
    for slot in 0..bucket_size {
      if bucket.fingerprints[slot] == hash.fingerprint() and bucket.rows[slot] == row {
        bucket.fingerprints[slot] = vacant
        @entries = proof_only(@entries.with_item_at(row, none))
        return
      }
    }

    bucket.overflowed -= 1
    at = next_bucket(at, @buckets.size)
  }

  panic("every resident is in the index")
}

// A caller may have chosen its identifiers by their shared row, and `pick` would crowd those into
// a few buckets.
fn RowIndex.home(self, hash: Hash) -> Size { hash.pick_afresh(@buckets.size) }

fn next_bucket(at: Size, size: Size) -> Size {
  if at + 1 < size { at + 1 } else { 0 }
}

// Whether all that has changed is the overflow count of the first `steps` buckets from `home`.
spec fn is_recounted(
  before: [Bucket],
  after: [Bucket],
  home: Int,
  steps: Int,
  change: Int,
) -> Bool {
  after.size == before.size and every at in 0..after.size {
    after[at].fingerprints == before[at].fingerprints
      and after[at].rows == before[at].rows
      and after[at].overflowed - before[at].overflowed
        == if distance(home, at, after.size) < steps { change } else { 0 }
  }
}

// If every slot were taken, they'd hold more different rows than there are.
proof fn has_vacant_slot(index: RowIndex) {
  claim any bucket in index.buckets { bucket.fingerprints.has(vacant) }

  if every bucket in index.buckets { not bucket.fingerprints.has(vacant) } {
    slots = range_list(0, index.buckets.size * bucket_size)
    pigeonhole_in_range(slots, slot => row_in(index.buckets, slot), 0, index.entries.size)
  }
}

// The row in a slot, if the slots of all the buckets are numbered in order.
spec fn row_in(buckets: [Bucket], slot: Int) -> Int {
  if not 0 <= slot < buckets.size * bucket_size { return 0 }
  buckets[slot / bucket_size].rows[slot % bucket_size]
}
