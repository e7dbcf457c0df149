// Makes up traffic for a catalog of four billion items.
import random

const item_count = 4_000_000_000

// The item of rank n is drawn about 1/n as often as the first, which is Zipf's law. Each season has
// different favorites.
pub fn draw_batch(edit rng: random.Rng, size: Size, season: Int) -> List<u64> {
  log_item_count = F64(item_count).ln()
  List.filled_by(size, _ => {
    rank = (rng.float() * log_item_count).exp().to_int() else panic("a rank is finite")
    u64((rank + season * 1_000_000_007) % item_count)
  })
}
