// Lemmas about lists, which know nothing of a table.

// Picking items by their filtered positions is the same as filtering the items.
pub proof fn filter_by_position(ids: [u64], is_kept: fn(u64) -> Bool, size: Int) {
  require 0 <= size <= ids.size
  claim range_list(0, size).filter(at => is_kept(ids[at])).map(at => ids[at])
    == ids[..size].filter(is_kept)

  if size > 0 { filter_by_position(ids, is_kept, size - 1) }
}
