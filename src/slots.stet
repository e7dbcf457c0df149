// Searches all of a bucket's slots at once.

// Eight u16s fill the smallest vector register.
pub const bucket_size = 8

pub spec fn has_slot(mask: u8, slot: Int) -> Bool {
  0 <= slot < bucket_size and ((mask >> slot) & 1) == 1
}

// Returns a mask whose bit k is set if slot k holds `wanted`.
pub inline fn matching(slots: [u16; bucket_size], wanted: u16) -> u8 {
  claim every slot in 0..bucket_size { has_slot(result, slot) == (slots[slot] == wanted) }
  claim if result == 0 { not slots.has(wanted) } else { slots[result.trailing_zeros()] == wanted }

  var found: u8 = 0
  for k in 0..bucket_size {
    found |= if slots[k] == wanted { u8(1) << k } else { 0 }
  }

  found
}

expect matching([7, 0, 7, 1, 2, 3, 4, 7], 7) == 0b1000_0101
expect matching([7, 0, 7, 1, 2, 3, 4, 7], 9) == 0
