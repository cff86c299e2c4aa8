// A program whose live data stays small has to run in a small heap, however its survivors are
// spread among its garbage.

import marksweep { Heap, Shape, block_size }
import random
import ./helpers { string_shape }

type Keeper = cache | list

// Returns the most bytes that a node of this length can take in the heap.
fn most_taken(length: Int) -> Int {
  size = 12 + length
  if size > 2048 { size.round_up(block_size) } else { 2 * size }
}

test "a few survivors among much garbage need only a small heap" (seed: u32, keeper: Keeper) {
  set_time_limit(120s)
  var heap = Heap.new(), rng = random.new(seed)
  node = heap.declare(Shape { references: 1, bytes_per_item: 1 })
  string = heap.declare(string_shape)
  length = rng.below(try rng.choice([100, 1000, 10_000]))
  request = rng.below(try rng.choice([100, 10_000, 300_000]))
  entries = rng.between(1, if length > 1000 { 20 } else { 100 })
  survivors = heap.allocate(heap.declare(Shape { references: entries }))
  _ = heap.add_root(survivors)

  for round in 1..=12 {
    // Each round would fill the heap, whatever its size, and keeps objects from all through that.
    garbage = heap.stats().size / (16 + length) / entries
    for entry in 0..entries {
      for _ in 0..garbage { _ = heap.allocate(node, length: length) }
      earlier = if keeper is :list { heap.get(survivors, entry) } else { none }
      heap.set(survivors, entry, heap.allocate(node, [earlier], length))
    }

    _ = heap.allocate(string, length: request)
    kept = if keeper is :list { round * entries } else { entries }
    expect heap.stats().size <= 6 * (kept * most_taken(length) + request) + 64 * block_size
  }
}
