// Counts the sightings of newcomers by their fingerprints, in four bytes each.
//
// A newcomer that finds its bucket full takes one from a count there, and gets that slot if nothing
// is left. So rare identifiers replace each other, and frequent ones outlast them. The slot is
// picked at random, since under a fixed rule identifiers that take turns, as they do from one epoch
// to the next, can keep each other out forever.
import bytes { Bytes }
import ./hashing { Hash }
import ./slots { bucket_size, matching }

// A slot whose count is 0 is vacant, whatever its fingerprint.
type Bucket {
  fingerprints: [u16; bucket_size] = [0; bucket_size],
  counts: [u16; bucket_size] = [0; bucket_size],
}
  // No fingerprint has two counts.
  claim every i in 0..bucket_size {
    every j in 0..i {
      @fingerprints[i] == 0 or @fingerprints[i] != @fingerprints[j]
    }
  }
  // Every count is some fingerprint's.
  claim every slot in 0..bucket_size { @fingerprints[slot] != 0 or @counts[slot] == 0 }

pub type Probation { buckets: List<Bucket>, draws: u64 = 0 } where buckets.size > 0

// It's saved just as it is, since even a vacant slot's fingerprint can decide where a count goes.
// The reader tests a bucket's claims.
pub Probation is Bytes
pub Bucket is Bytes

pub spec fn Probation.shares_bucket(self, first: Hash, second: Hash) -> Bool {
  first.pick(@buckets.size) == second.pick(@buckets.size)
}

// Whether probation can't tell these two apart.
pub spec fn Probation.shares_count(self, first: Hash, second: Hash) -> Bool {
  @shares_bucket(first, second) and first.fingerprint() == second.fingerprint()
}

// Whether this hash has a count already, or else its bucket has a vacant slot.
pub spec fn Probation.has_room(self, hash: Hash) -> Bool {
  @count(hash) > 0 or @buckets[hash.pick(@buckets.size)].counts.has(0)
}

pub fn Probation.new(capacity: Size) -> Probation {
  require capacity > 0
  claim every hash: Hash { result.count(hash) == 0 and result.has_room(hash) }

  Probation { buckets: List.filled(capacity.ceil_div(bucket_size), Bucket {}) }
}

// Whether it has the size that `new` gives it for this capacity.
pub fn Probation.is_sized_for(self, capacity: Size) -> Bool {
  @buckets.size == capacity.ceil_div(bucket_size)
}

pub inline fn Probation.prefetch(self, hash: Hash) { @buckets.prefetch(hash.pick(@buckets.size)) }

// Counts a sighting, and returns the new count. That's 0 if there was no room for it.
pub inline fn Probation.record(edit self, hash: Hash) -> u16 {
  spec before = old self
  spec is_crowded = not before.has_room(hash)

  claim result == @count(hash)
  claim result == min(before.count(hash) + 1, 65_535) or (is_crowded and result == 0)

  // A sighting raises no other fingerprint's count, and takes one from it only for lack of room.
  claim every other: Hash {
    if @shares_count(other, hash) {
      @count(other) == result and before.count(other) == before.count(hash)
    } else {
      before.count(other) - Int(is_crowded) <= @count(other) <= before.count(other)
    }
  }

  claim every other: Hash {
    @shares_bucket(other, hash)
      or (@count(other) == before.count(other) and @has_room(other) == before.has_room(other))
  }

  edit bucket = @buckets[hash.pick(@buckets.size)]
  own = matching(bucket.fingerprints, hash.fingerprint())
  vacant = matching(bucket.counts, 0)
  usable = if own != 0 { own } else { vacant }
  var slot = usable.trailing_zeros()
  if usable == 0 {
    @draws = @draws +% 1  // It's a random generator's state, and a checkpoint may hold any.
    slot = Hash(@draws, 0).pick(bucket_size)
    bucket.counts[slot] -= 1
    if bucket.counts[slot] > 0 { return 0 }
  }

  bucket.fingerprints[slot] = hash.fingerprint()

  // A counter stops at its highest value, which can only make a newcomer look weaker than it is.
  bucket.counts[slot] = bucket.counts[slot].saturating_add(1)
  bucket.counts[slot]
}

pub inline fn Probation.count(self, hash: Hash) -> u16 {
  bucket = @buckets[hash.pick(@buckets.size)]
  own = matching(bucket.fingerprints, hash.fingerprint())
  if own == 0 { 0 } else { bucket.counts[own.trailing_zeros()] }
}

pub fn Probation.forget(edit self, hash: Hash) {
  claim every other: Hash {
    @count(other) == if @shares_count(other, hash) { 0 } else { (old self).count(other) }
  }

  claim every other: Hash { @has_room(other) or not (old self).has_room(other) }

  edit bucket = @buckets[hash.pick(@buckets.size)]
  own = matching(bucket.fingerprints, hash.fingerprint())
  if own != 0 { bucket.counts[own.trailing_zeros()] = 0 }
}

// Halves every count, rounding down.
pub simd fn Probation.age(edit self) {
  claim every hash: Hash { @count(hash) == (old self).count(hash) / 2 }

  for edit bucket in @buckets {
    for slot in 0..bucket_size { bucket.counts[slot] /= 2 }
  }
}
