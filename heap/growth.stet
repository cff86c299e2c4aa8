// When the heap should grow, and by how much. These rules keep the time that's spent collecting in
// proportion to what the program allocates.

// Says whether another collection would cost more than it's likely to free. `traced` is the size of
// what the last one had to look at, which is the survivors and the table of roots.
pub fn is_crowded(traced: Size, heap_size: Size) -> Bool { traced > heap_size / 2 }

// Says whether the heap ran out of room too soon after a collection. That can happen with few
// survivors, if they're scattered over blocks of other sizes than the program now wants.
pub fn is_fragmented(allocated: Size, heap_size: Size) -> Bool { allocated < heap_size / 4 }

// Says whether a heap that collects early has allocated enough to do so. A dead watched object
// holds its room until the second collection, so two such batches leave half of the heap for the
// rest.
pub fn is_batch_full(allocated: Int, heap_size: Size) -> Bool { allocated >= heap_size / 4 }

// Returns how many blocks to add for a request that's `missing` blocks short, or none if the limit
// doesn't leave room for it.
pub fn blocks_to_add(block_count: Size, missing: Size, limit: Size) -> Size? {
  claim (result is none) == (block_count + missing > limit)
  claim if result is some(added) { added >= missing and block_count + added <= limit }

  if block_count + missing > limit { return none }
  min(max(missing, block_count.ceil_div(2)), limit - block_count)
}
