// A program whose live data stays small has to run in a small heap, however its survivors are
// spread among its garbage.

import marksweep { Heap, Options, Shape, block_size }
import random
import ./helpers { pair_shape, string_shape }

type Keeper = cache | list

// Returns the most bytes that a node of this length can take in the heap.
fn most_taken(length: Int) -> Int {
  size = 12 + length
  if size > 2048 { size.round_up(block_size) } else { 2 * size }
}

test "a few survivors among much garbage need only a small heap" (seed: u32, keeper: Keeper) {
  set_time_limit(120s)
  var heap = Heap.new(), rng = random.new(seed)
  node = heap.declare(Shape { references: 1, bytes_per_item: 1 })
  string = heap.declare(string_shape)
  length = rng.below(try rng.choice([100, 1000, 10_000]))
  request = rng.below(try rng.choice([100, 10_000, 300_000]))
  entries = rng.between(1, if length > 1000 { 20 } else { 100 })
  survivors = heap.allocate(heap.declare(Shape { references: entries }))
  _ = heap.add_root(survivors)

  for round in 1..=12 {
    // Each round would fill the heap, whatever its size, and keeps objects from all through that.
    garbage = heap.stats().size / (16 + length) / entries
    for entry in 0..entries {
      for _ in 0..garbage { _ = heap.allocate(node, length: length) }
      earlier = if keeper is :list { heap.get(survivors, entry) } else { none }
      heap.set(survivors, entry, heap.allocate(node, [earlier], length))
    }

    _ = heap.allocate(string, length: request)
    kept = if keeper is :list { round * entries } else { entries }
    expect heap.stats().size <= 6 * (kept * most_taken(length) + request) + 64 * block_size
  }
}

// Returns a heap that has just grown for a string, because each of its blocks had a survivor.
fn grown_past_survivors(blocks: Int, survivors_per_block: Int) -> Heap {
  var heap = Heap.new(Options { initial_blocks: blocks })
  pair = heap.declare(pair_shape)
  list = heap.add_root(none)
  for index in 0..blocks * 256 {
    object = heap.allocate(pair, [heap.get_root(list)])
    if index % 256 < survivors_per_block { heap.set_root(list, object) }
  }

  _ = heap.allocate(heap.declare(string_shape), length: 20)
  heap
}

// Collects, and returns how many bytes of pairs can be made before the heap does so again.
fn bytes_between_collections(edit heap: Heap) -> Int {
  pair = heap.declare(pair_shape)
  heap.collect()
  collections = heap.stats().collections
  var bytes = 0
  loop {
    _ = heap.allocate(pair)
    if heap.stats().collections > collections { return bytes }
    bytes += 16
  }
}

test "a heap collects early once a request couldn't use half of it, and at least 16 blocks" {
  (blocks, survivors_per_block, batch) = each(
    (16, 1, 24 * block_size - 16 * 16),
    (17, 1, 16 * block_size),
    (100, 16, 3 * (100 * 16 * 16 + 8) + 8),
    (1000, 1, 500 * block_size / 4),
  )

  var heap = grown_past_survivors(blocks, survivors_per_block)
  expect bytes_between_collections(edit heap) == batch
  expect not heap.stats().should_grow
}

test "growing for a large object doesn't make a heap collect early" {
  var heap = Heap.new()
  string = heap.declare(string_shape)
  _ = heap.add_root(heap.allocate(string))
  for blocks in [100, 200] { _ = heap.allocate(string, length: blocks * block_size - 8) }
  expect bytes_between_collections(edit heap) == 201 * block_size - 16
}

test "a scattered heap's early collection waits for 16 bytes for each root" {
  var heap = grown_past_survivors(blocks: 17, survivors_per_block: 1)
  expect heap.stats().size == 26 * block_size and heap.stats().collections == 1

  heap.collect()
  for _ in 1..5000 { _ = heap.add_root(none) }
  pair = heap.declare(pair_shape)
  for _ in 0..5000 { _ = heap.allocate(pair) }
  expect heap.stats().collections == 2
  _ = heap.allocate(pair)
  expect heap.stats().collections == 3 and heap.stats().size == 26 * block_size
}

test "a heap stays scattered even if the request's own collection frees the survivors" {
  var heap = Heap.new(Options { initial_blocks: 17 })
  pair = heap.declare(pair_shape)
  pairs = List.filled_by(17 * 256, _ => heap.allocate(pair))
  roots = List.filled_by(17, block => heap.add_root(pairs[block * 256]))
  heap.collect()
  for root in take roots { heap.remove_root(root) }

  _ = heap.allocate(heap.declare(string_shape), length: 20)
  expect heap.stats().size == 17 * block_size and heap.stats().collections == 2
  expect bytes_between_collections(edit heap) == 16 * block_size
}
