// A program that keeps dropping watched objects mustn't make the heap grow without end.

import marksweep { Heap, Options, Shape, block_size }
import random
import ./helpers { file_shape, pair_shape, retry_closes, string_shape, take_all }

test "two million watched pairs pass through a small heap" {
  set_time_limit(120s)
  var heap = Heap.new(), taken = 0
  pair = heap.declare(pair_shape)
  list = heap.add_root(none)
  for _ in 0..1000 {
    heap.set_root(list, heap.allocate(pair, [heap.get_root(list)]))
  }

  for _ in 0..2_000_000 {
    heap.watch(heap.allocate(pair))
    taken += take_all(edit heap).size
  }

  heap.collect()
  taken += take_all(edit heap).size
  expect taken == 2_000_000 and heap.stats().size <= 64 * block_size
}

test "watched objects with buffers of mixed sizes do too" {
  set_time_limit(120s)
  var heap = Heap.new(), rng = random.new(1)
  pair = heap.declare(pair_shape)
  string = heap.declare(string_shape)
  longest = each(300, 20_000)
  for _ in 0..100_000 {
    buffer = heap.allocate(string, length: rng.below(longest))
    heap.watch(heap.allocate(pair, [buffer]))
    _ = take_all(edit heap)
  }

  expect heap.stats().size <= 64 * block_size
}

test "so do those of a program that collects until nothing waits" {
  var heap = Heap.new()
  pair = heap.declare(pair_shape)
  for _ in 0..100_000 {
    heap.watch(heap.allocate(pair))
    while take_all(edit heap).size > 0 { heap.collect() }
  }

  expect heap.stats().size == 2 * block_size
}

type Takings = Int where 1 <= it <= 30

test "the heap levels off, though each object is handed back many times" (
  seed: u32,
  most_takings: Takings,
  are_alike: Bool,
) {
  set_time_limit(120s)
  var heap = Heap.new(), rng = random.new(seed)
  file = heap.declare(Shape { references: 1, bytes: 1 })
  string = heap.declare(string_shape)
  length = rng.between(200, 2000)
  for _ in 0..4_000_000 / length {
    object = heap.allocate(file, [heap.allocate(string, length: length)])
    takings = if are_alike { most_takings } else { rng.between(1, most_takings) }

    // A file that's to be taken fewer times starts with a higher count.
    heap.bytes(object)[0] = u8(most_takings - takings)
    heap.watch(object)
    _ = retry_closes(edit heap, most_takings)
  }

  expect heap.stats().size <= 64 * block_size
}

test "a heap that can't grow stops refusing files that are watched anew" {
  var heap = Heap.new(Options { initial_blocks: 16, max_blocks: 16 }), last_refusal = 0
  file = heap.declare(file_shape)
  for turn in 0..50_000 {
    heap.watch(heap.allocate(file)) catch _ { last_refusal = turn }
    _ = retry_closes(edit heap, takings: 4)
  }

  expect last_refusal < 5000
}

test "the heap levels off for a program that takes one object for each that it makes" {
  set_time_limit(120s)
  var heap = Heap.new(), rng = random.new(1)
  string = heap.declare(string_shape)
  longest = each(20, 3000)
  for _ in 0..100_000 {
    heap.watch(heap.allocate(string, length: rng.below(longest)))
    _ = heap.take_waiting()
  }

  expect heap.stats().size <= 64 * block_size
}

test "a heap collects early only once it has grown for queued objects, and while any is watched" {
  var heap = Heap.new(Options { initial_blocks: 2 })
  pair = heap.declare(pair_shape)
  for _ in 0..512 { heap.watch(heap.allocate(pair)) }
  expect heap.stats().collections == 0

  // The first of these collects and grows, and together they fill a quarter of the heap.
  for _ in 0..192 { heap.watch(heap.allocate(pair)) }
  expect heap.stats().collections == 1 and take_all(edit heap).size == 512
  _ = heap.allocate(pair)
  expect heap.stats().collections == 2 and take_all(edit heap).size == 192

  // Nothing is watched now, so all of the room is used.
  for _ in 193..768 { _ = heap.allocate(pair) }
  expect heap.stats().collections == 2 and heap.stats().size == 3 * block_size
}

test "an early collection waits for 16 bytes for each root" {
  var heap = Heap.new(Options { initial_blocks: 2 })
  pair = heap.declare(pair_shape)
  for _ in 0..513 { heap.watch(heap.allocate(pair)) }
  for _ in 0..200 { _ = heap.add_root(none) }

  // A quarter of the heap is 192 pairs.
  for _ in 1..200 { _ = heap.allocate(pair) }
  expect heap.stats().collections == 1
  _ = heap.allocate(pair)
  expect heap.stats().collections == 2
}
