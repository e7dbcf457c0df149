const capacity = 24

type TestRow = u32 where it < capacity

// These hashes all belong in the last two buckets, so entries overflow and wrap around. Each
// appears twice, so that two rows share a fingerprint.
fn crowded_hashes(index: RowIndex) -> List<Hash> {
  crowded = List
    .filled_by(200, id => Hash(u64(id), 0))
    .filter(hash => index.home(hash) >= index.buckets.size - 2)
  List.filled_by(capacity, row => crowded[row / 2])
}

test "a crowded index finds just the rows that are in it" (toggles: List<TestRow>) {
  var index = RowIndex(capacity), is_present = [true; capacity]
  hashes = crowded_hashes(index)
  for row, hash in hashes { index.insert(hash, u32(row)) }

  for toggled in toggles {
    if is_present[toggled] {
      index.remove(hashes[toggled], toggled)
    } else {
      index.insert(hashes[toggled], toggled)
    }

    is_present[toggled] = not is_present[toggled]
    for row, hash in hashes {
      expect (index.find(hash, found => found == row) is not none) == is_present[row]
      if is_present[row] { expect index.guess(hash).is_possible }
    }
  }
}

test "removals leave nothing behind to slow a search" {
  var index = RowIndex(capacity)
  hashes = crowded_hashes(index)
  for row, hash in hashes { index.insert(hash, u32(row)) }
  expect index.buckets[index.buckets.size - 1].overflowed > 0

  for row, hash in hashes { index.remove(hash, u32(row)) }
  expect index.buckets.all(bucket => bucket.overflowed == 0)
  expect hashes.all(hash => not index.guess(hash).is_possible)
}

test "nearly every guess in a full index is right" {
  var index = RowIndex(3000)
  hashes = List.filled_by(6000, id => Hash(u64(id), 0))
  rows = List.filled_by(3000, row => u32(row))
  for row in rows { index.insert(hashes[row], row) }

  expect rows.count(row => index.guess(hashes[row]).row != row) < 30
  expect hashes[3000..].count(hash => index.guess(hash).is_possible) < 30
}

type PartCount = Int where 1 <= it <= 100

// A wrong guess means a search, and searches are long only where many entries have overflowed.
test "guesses are as good when all the identifiers have one shared row" (
  seed: u64,
  part_count: PartCount,
  first_id: u32,
) {
  part = Hash(first_id, seed).pick(part_count)
  var hashes = List<Hash>(), id = u64(first_id)
  while hashes.size < 6000 {
    if Hash(id, seed).pick(part_count) == part { hashes.push(Hash(id, seed)) }
    id += 1
  }

  var index = RowIndex(3000)
  rows = List.filled_by(3000, row => u32(row))
  for row in rows { index.insert(hashes[row], row) }

  // On average, any 3,000 hashes give about 5 wrong guesses and 12 needless searches.
  expect rows.count(row => index.guess(hashes[row]).row != row) < 50
  expect hashes[3000..].count(hash => index.guess(hash).is_possible) < 100
}

test "an index is built from owners, unless one has two rows" {
  index = RowIndex.of([7, none, 0, none], 5) else panic("the owners are distinct")
  expect [7, 0, 8].map(id => index.find(Hash(u64(id), 5), _ => true)) == [0, 2, none]
  expect RowIndex.of([7, none, 0, 7], 5) is none
}
