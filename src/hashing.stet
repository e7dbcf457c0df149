// An identifier is hashed once. The high bits choose its shared row and its bucket in probation,
// the low bits are its fingerprint, and all of them choose its bucket in the index.

pub type Hash { bits: u64 }

// This is SplitMix64's finalizer, which also scatters identifiers that are nearly alike.
pub fn Hash.new(id: u64, seed: u64) -> Hash {
  var bits = id +% ((seed +% 1) *% 0x9e37_79b9_7f4a_7c15)
  bits = (bits ^ (bits >> 30)) *% 0xbf58_476d_1ce4_e5b9
  bits = (bits ^ (bits >> 27)) *% 0x94d0_49bb_1331_11eb
  Hash { bits: bits ^ (bits >> 31) }
}

// Picks one of `choices` evenly, without a division.
pub fn Hash.pick(self, choices: Size) -> Size {
  require choices > 0
  claim result < choices

  Size(@bits.mul_high(u64(choices)))
}

// Picks evenly even among hashes that `pick` has put together, such as those with one shared row.
// Their high bits are alike, and multiplying carries the others up.
pub fn Hash.pick_afresh(self, choices: Size) -> Size {
  require choices > 0
  claim result < choices

  Hash { bits: @bits *% 0x9e37_79b9_7f4a_7c15 }.pick(choices)
}

// A fingerprint is never 0, so that 0 can mark a vacant slot.
pub fn Hash.fingerprint(self) -> u16 {
  claim result != 0

  max(u16.wrap(@bits), 1)
}
