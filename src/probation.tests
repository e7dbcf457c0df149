type FewIds = u64 where it < 8
type ManyIds = u64 where it < 20

fn Probation.total_except(self, id: u64) -> Int {
  @buckets[0].counts.sum(count => Int(count)) - @count(Hash(id, 0))
}

test "counts are exact while a bucket has room" (ids: List<FewIds>) {
  var probation = Probation(8)
  for at, id in ids {
    expect probation.record(Hash(id, 0)) == ids[..at + 1].count(seen => seen == id)
  }
}

test "a crowded count is never too high, and a sighting costs the others one count at most" (
  ids: [ManyIds; 60],
) {
  var probation = Probation(8)
  for at, id in ids {
    before = probation.total_except(id)
    count = probation.record(Hash(id, 0))
    expect count == probation.count(Hash(id, 0))
    expect count <= ids[..at + 1].count(seen => seen == id)
    expect before - 1 <= probation.total_except(id) <= before
  }
}

test "two frequent identifiers both rise through a flood of rare ones" {
  var probation = Probation(8)
  for n in 100..190 {
    for id in [1, 2, n, n + 1000] { _ = probation.record(Hash(u64(id), 0)) }
  }

  expect probation.count(Hash(1, 0)) >= 50 and probation.count(Hash(2, 0)) >= 50
}

test "forgetting an identifier makes room, and leaves the others alone" {
  var probation = Probation(8)
  for id in 0..8 { _ = probation.record(Hash(u64(id), 0)) }
  probation.forget(Hash(3, 0))
  expect probation.record(Hash(8, 0)) == 1
  for id in 0..8 { expect probation.count(Hash(u64(id), 0)) == Int(id != 3) }
}

test "a counter stops at 65,535" {
  var probation = Probation(1)
  for _ in 0..65_540 { _ = probation.record(Hash(1, 0)) }
  expect probation.count(Hash(1, 0)) == 65_535
}

test "a crowded bucket works from any state of the random generator" {
  var probation = Probation { ..Probation(8), draws: u64.max_value() }
  for id in 0..9 { expect probation.record(Hash(u64(id), 0)) == 1 }
}
