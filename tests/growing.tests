import marksweep { Heap, Layout, Options, OutOfMemory, Root, block_size }
import ./helpers { pair_shape, string_shape }

fn push(edit heap: Heap, pair: Layout, list: Root) {
  heap.set_root(list, heap.allocate(pair, [heap.get_root(list)]))
}

test "garbage alone never makes the heap grow" {
  var heap = Heap.new()
  pair = heap.declare(pair_shape)
  for _ in 0..10 * 256 { _ = heap.allocate(pair) }
  expect heap.stats().size == block_size and heap.stats().collections == 9
  expect not heap.stats().should_grow
}

test "the references for a new object survive the collection that it causes" {
  var heap = Heap.new()
  pair = heap.declare(pair_shape)
  var list = heap.allocate(pair)
  for _ in 1..2000 { list = heap.allocate(pair, [none, list]) }
  expect heap.stats().collections > 0 and heap.stats().bytes.live == 2000 * 8
}

test "a heap that should grow first uses every unswept block" {
  var heap = Heap.new(Options { initial_blocks: 4 })
  pair = heap.declare(pair_shape)
  list = heap.add_root(none)
  for _ in 0..256 {
    for _ in 0..3 { push(edit heap, pair, list) }
    _ = heap.allocate(pair)
  }

  heap.collect()
  expect heap.stats().should_grow and heap.stats().unswept_blocks == 4
  for _ in 0..256 { _ = heap.allocate(pair) }
  expect heap.stats().size == 4 * block_size and heap.stats().unswept_blocks == 0

  _ = heap.allocate(pair)
  expect heap.stats().size == 6 * block_size and heap.stats().collections == 1
  expect not heap.stats().should_grow
}

test "a heap is filled to its limit before it fails, and then recovers" {
  var heap = Heap.new(Options { initial_blocks: each(0, 1, 7), max_blocks: 7 })
  pair = heap.declare(pair_shape)
  list = heap.add_root(none)
  for _ in 0..7 * 256 { push(edit heap, pair, list) }
  expect heap.allocate(pair) fails OutOfMemory {}
  expect heap.stats().size == 7 * block_size and heap.stats().bytes.live == 7 * 256 * 8
  expect heap.stats().should_grow

  heap.set_root(list, none)
  expect heap.allocate(pair) succeeds
}

test "a large object uses the empty blocks at the end, and one that can't fit adds none" {
  var heap = Heap.new(Options { initial_blocks: 4, max_blocks: 10 })
  string = heap.declare(string_shape)
  _ = heap.add_root(heap.allocate(string))
  expect heap.allocate(string, length: 9 * block_size - 7) fails OutOfMemory {}
  expect heap.stats().size == 4 * block_size
  expect heap.allocate(string, length: 9 * block_size - 8).address == block_size
}

test "scattered survivors don't cause a collection for every block that's allocated" {
  var heap = Heap.new(Options { initial_blocks: 33 })
  pair = heap.declare(pair_shape)
  list = heap.add_root(none)
  for _ in 0..32 {
    push(edit heap, pair, list)
    for _ in 1..256 { _ = heap.allocate(pair) }
  }

  // Only one block is left for these, though the heap is nearly all garbage.
  string = heap.declare(string_shape)
  for _ in 0..200 { _ = heap.allocate(string, length: 4000) }
  expect heap.stats().collections <= 15 and heap.stats().size == 50 * block_size
}

test "many roots don't cause a collection for every block that's allocated" {
  var heap = Heap.new()
  for _ in 0..10_000 { _ = heap.add_root(none) }
  string = heap.declare(string_shape)
  for _ in 0..200 { _ = heap.allocate(string, length: 4000) }
  expect heap.stats().collections <= 15
}

test "a heap should grow once its survivors and roots come to more than half of it" {
  var heap = Heap.new()
  _ = heap.add_root(heap.allocate(heap.declare(string_shape), length: 1024 - 8))
  for _ in 1..128 { _ = heap.add_root(none) }
  heap.collect()
  expect not heap.stats().should_grow

  _ = heap.add_root(none)
  heap.collect()
  expect heap.stats().should_grow
}

test "a heap should grow if it has to collect before a quarter of it has been allocated" {
  // Three blocks have one small survivor each, and the fourth is empty.
  var heap = Heap.new(Options { initial_blocks: 4 })
  string = heap.declare(string_shape)
  for length in [8, 24, 56] { _ = heap.add_root(heap.allocate(string, length: length)) }
  heap.collect()

  // This takes the empty block, so an object of another size has to collect. That object brings
  // what's been allocated to a quarter of the heap, or to one byte less.
  _ = heap.allocate(string, length: 1024 - 8)
  shortfall = each(0, 1)
  _ = heap.allocate(string, length: 3072 - 8 - shortfall)
  expect heap.stats().collections == 2 and heap.stats().size == 4 * block_size
  expect heap.stats().should_grow == (shortfall == 1)
}

test "roots that have been removed still count toward growing" {
  var heap = Heap.new()
  count = each(256, 257)
  roots = List.filled_by(count, _ => heap.add_root(none))
  for root in take roots { heap.remove_root(root) }
  heap.collect()
  expect heap.stats().should_grow == (count == 257) and heap.stats().bytes.live == 0
}
