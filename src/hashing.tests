// Trained weights depend on the shared rows, so the hash must never change. These are SplitMix64's
// published first outputs from the state 0.
expect Hash(0, 0).bits == 0xe220_a839_7b1d_cdaf
expect Hash(0, 1).bits == 0x6e78_9e6a_a1b9_65f4

expect Hash { bits: 1 << 16 }.fingerprint() == 1
expect Hash { bits: u64.max_value() }.pick(10) == 9

test "evenly spaced identifiers are spread over all choices" {
  stride: u64 = each(1, 16, 1000, 1 << 32, 1 << 50)
  var loads = [0; 16]
  for n in 0..8000 { loads[Hash(u64(n) * stride, 0).pick(16)] += 1 }
  expect loads.all(load => 400 < load < 600)
}

test "hashes with one shared row are spread afresh, however many shared rows there are" {
  alike_bits = each(1..=31)
  part = each(0, u64.max_value()) <<% (64 - alike_bits)
  var loads = [0; 16]
  for n in 0..8000 {
    loads[Hash { bits: part | (Hash(u64(n), 0).bits >> alike_bits) }.pick_afresh(16)] += 1
  }

  expect loads.all(load => 400 < load < 600)
}
