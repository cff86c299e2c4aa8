// A heap at its limit can refuse a request while little of it is live.

import marksweep { Heap, Options, OutOfMemory, Usage, block_size }
import ./helpers { pair_shape, string_shape }

test "a large object is refused until enough empty blocks are in a row" {
  var heap = Heap.new(Options { initial_blocks: 4, max_blocks: 4 })
  string = heap.declare(string_shape)
  strings = List.filled_by(4, _ => heap.allocate(string, length: block_size - 8))
  second = heap.add_root(strings[1])
  _ = heap.add_root(strings[3])
  expect heap.allocate(string, length: 2 * block_size - 8) fails OutOfMemory {}
  expect heap.stats().empty_blocks == 2

  heap.remove_root(second)
  expect heap.allocate(string, length: 2 * block_size - 8).address == 0
  expect heap.stats().empty_blocks == 1
}

test "a heap of one block refuses a second slot size until the block is empty" {
  var heap = Heap.new(Options { max_blocks: 1 })
  string = heap.declare(string_shape)
  root = heap.add_root(heap.allocate(heap.declare(pair_shape)))
  expect heap.allocate(string, length: 8) succeeds
  expect heap.allocate(string, length: 9) fails OutOfMemory {}
  expect heap.stats().bytes.live == 8

  heap.remove_root(root)
  expect heap.allocate(string, length: 9) succeeds
  expect heap.stats().bytes.live == 9
}

expect "{OutOfMemory {}}" == "the heap has no room for the object within max_blocks"

test "a heap of no blocks refuses an object, and can still collect and sweep" {
  var heap = Heap.new(Options { initial_blocks: 0, max_blocks: 0 })
  expect heap.allocate(heap.declare(pair_shape)) fails OutOfMemory {}
  heap.collect()
  heap.sweep_all()
  stats = heap.stats()
  expect stats.collections == 2 and stats.size == 0 and stats.empty_blocks == 0
  expect stats.bytes == Usage { live: 0, free: 0, overhead: 0, unswept: 0 }
}
