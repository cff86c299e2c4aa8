import marksweep { Heap, Options, OutOfMemory, Shape, block_size }
import ./helpers { box_shape, make_string, pair_shape, references_of, string_shape }

test "a weak reference gives its object until a collection finds that unreachable" {
  var heap = Heap.new(Options { initial_blocks: 16 })
  string = heap.declare(string_shape)
  a = make_string(edit heap, string, "a")
  bb = make_string(edit heap, string, "bb")
  ccc = make_string(edit heap, string, "ccc")
  _ = heap.add_root(a)
  layout = heap.declare(Shape { references: 1, weak_references_per_item: 1 })
  symbols = heap.allocate(layout, [bb, a, bb, ccc], 3)
  _ = heap.add_root(symbols)
  expect references_of(heap, symbols) == [bb, a, bb, ccc] and heap.stats().bytes.live == 22

  heap.collect()
  expect references_of(heap, symbols) == [bb, a, bb, none] and heap.stats().bytes.live == 19

  heap.set(symbols, 0, none)
  heap.collect()
  expect references_of(heap, symbols) == [none, a, none, none] and heap.stats().bytes.live == 17

  for _ in 0..10_000 { _ = make_string(edit heap, string, "new") }
  expect references_of(heap, symbols) == [none, a, none, none]
}

test "a reference given for a weak place survives that allocation's collection" {
  var heap = Heap.new(Options { max_blocks: 1 })
  pair = heap.declare(pair_shape)
  pairs = List.filled_by(256, _ => heap.allocate(pair))
  box = heap.allocate(heap.declare(box_shape), [pairs[255]])
  expect heap.stats().collections == 1 and heap.get(box, 0) == pairs[255] and heap.has(pairs[255])

  _ = heap.add_root(box)
  heap.collect()
  expect heap.get(box, 0) is none and heap.stats().bytes.live == 4
}

test "an allocation that fails has still cleared weak references" {
  var heap = Heap.new(Options { max_blocks: 1 })
  box = heap.allocate(heap.declare(box_shape), [heap.allocate(heap.declare(pair_shape))])
  _ = heap.add_root(box)
  expect heap.allocate(heap.declare(string_shape), length: 3000) fails OutOfMemory {}
  expect heap.get(box, 0) is none
}

test "a table of weak symbols doesn't fill the heap" {
  var heap = Heap.new(Options { max_blocks: 256 })
  string = heap.declare(string_shape)
  symbols = heap.allocate(heap.declare(Shape { weak_references_per_item: 1 }), length: 100_000)
  _ = heap.add_root(symbols)
  for index in 0..100_000 {
    heap.set(symbols, index, make_string(edit heap, string, "name"))
  }

  heap.collect()
  expect heap.stats().bytes.live == 4 * 100_000
}

test "weak references that no heap could hold are refused" {
  var heap = Heap.new()
  layout = heap.declare(Shape { references_per_item: 1 << 32, weak_references_per_item: 1 << 32 })
  expect heap.allocate(layout, length: each(1, 1 << 56)) fails OutOfMemory {}
  expect heap.reference_count(heap.allocate(layout)) == 0 and heap.stats().size == block_size
}
