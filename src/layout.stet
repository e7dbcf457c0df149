// The weight array has the private rows first, and the shared rows after them.
import ./hashing { Hash }

// The most rows of either kind. The limit lets a u32 number the private and shared rows together.
pub const max_rows = 1 << 31

// Trained weights depend on this choice, so it must never change.
pub fn shared_row(hash: Hash, private_rows: Size, shared_rows: Size) -> u32 {
  require private_rows <= max_rows and 1 <= shared_rows <= max_rows

  u32(private_rows + hash.pick(shared_rows))
}
