// A large table doesn't fit in the cache, so each pass over the index, probation or the private
// rows asks for memory this many items ahead.
pub const prefetch_distance = 16
