// Changes the layouts of objects. misuse.tests tries the layouts that don't fit.

import marksweep { Heap, Options, Shape }
import ./helpers {
  box_shape, file_shape, make_string, pair_shape, record_shape, references_of, string_shape,
  table_shape, take_all,
}

const promise_shape = Shape { references: 2, bytes: 4 }
const half_weak_shape = Shape { references: 1, weak_references: 1 }

test "an object changes its layout in place, and can change back" {
  var heap = Heap.new(Options { initial_blocks: 16 })
  promise = heap.declare(promise_shape)
  forced = heap.declare(promise_shape)
  string = heap.declare(string_shape)
  a = make_string(edit heap, string, "a")
  bb = make_string(edit heap, string, "bb")
  object = heap.allocate(promise, [a, bb])
  heap.bytes(object).copy_from([1, 2, 3, 4])
  holder = heap.allocate(heap.declare(pair_shape), [object])
  _ = heap.add_root(holder)

  for layout in [forced, promise] {
    heap.set_layout(object, layout)
    for does_collect in [false, true] {
      if does_collect { heap.collect() }
      expect heap.get(holder, 0) == object and heap.layout(object) == layout
      expect references_of(heap, object) == [a, bb] and heap.bytes(object) == [1, 2, 3, 4]
      expect heap.stats().bytes.live == 23
    }
  }
}

test "no other object of the layout changes" {
  var heap = Heap.new(Options { initial_blocks: 16 })
  promise = heap.declare(promise_shape)
  forced = heap.declare(promise_shape)
  first = heap.allocate(promise)
  second = heap.allocate(promise)
  for _ in 0..2 { heap.set_layout(first, forced) }
  third = heap.allocate(promise)
  expect [first, second, third].map(object => heap.layout(object)) == [forced, promise, promise]
}

test "changing a layout leaves every statistic as it was" {
  var heap = Heap.new(Options { initial_blocks: 16 })
  string = heap.declare(string_shape)
  frozen = heap.declare(string_shape)
  long = heap.allocate(string, length: 5000)
  heap.bytes(long).fill(7)
  short = make_string(edit heap, string, "abc")
  for object in [long, short] { _ = heap.add_root(object) }
  heap.collect()

  before = heap.stats()
  for object in [long, short] { heap.set_layout(object, frozen) }
  expect heap.layout(long) == frozen and heap.layout(short) == frozen
  expect heap.length(long) == 5000 and heap.bytes(long) == [7; 5000]
  expect heap.length(short) == 3 and heap.bytes(short) == "abc".bytes
  expect heap.stats() == before and before.bytes.live == 5003 and before.unswept_blocks == 1
}

test "another shape fits if it gives the same counts at the object's length" {
  var heap = Heap.new(Options { initial_blocks: 16 })
  string = heap.declare(string_shape)
  texts = ["a", "b", "c", "d"]
  object = heap.allocate(heap.declare(record_shape), length: 2)
  _ = heap.add_root(object)
  for index, text in texts {
    heap.set(object, index, make_string(edit heap, string, text))
  }

  layout = heap.declare(table_shape)
  heap.set_layout(object, layout)
  heap.collect()
  expect heap.layout(object) == layout and heap.length(object) == 2
  expect heap.reference_count(object) == 4 and heap.stats().bytes.live == 20
  for index, text in texts {
    expect heap.get(object, index) is some(target) and heap.bytes(target) == text.bytes
  }
}

test "a full heap needn't collect to change a layout" {
  var heap = Heap.new(Options { max_blocks: 1 })
  pair = heap.declare(pair_shape)
  other = heap.declare(pair_shape)
  pairs = List.filled_by(256, _ => heap.allocate(pair))
  for object in pairs { heap.set_layout(object, other) }
  expect pairs.all(object => heap.has(object) and heap.layout(object) == other)
  expect heap.stats().collections == 0
}

test "a watched or waiting object keeps its place" {
  var heap = Heap.new(Options { initial_blocks: 16 })
  open = heap.declare(file_shape)
  closed = heap.declare(file_shape)
  a = heap.allocate(open)
  b = heap.allocate(open)
  c = heap.allocate(open)
  for file in [a, b, c] { heap.watch(file) }
  heap.set_layout(a, closed)
  expect heap.stats().watched == 3

  heap.collect()
  heap.set_layout(b, closed)
  expect heap.stats().waiting == 3
  expect take_all(edit heap) == [c, b, a]
  expect [c, b, a].map(file => heap.layout(file)) == [open, closed, closed]
}

test "an object of length 0 fits layouts with and without items" {
  var heap = Heap.new(Options { initial_blocks: 16 })
  object = heap.allocate(heap.declare(string_shape))
  for shape in [Shape {}, Shape { references_per_item: 1 << 32 }] {
    layout = heap.declare(shape)
    heap.set_layout(object, layout)
    expect heap.layout(object) == layout and heap.length(object) == 0
  }
}

test "a reference that becomes weak reads as before, until a collection clears it" {
  var heap = Heap.new()
  string = heap.declare(string_shape)

  // The object is in a part of the heap that's newer than any weak reference.
  if each(false, true) { _ = heap.add_root(heap.allocate(heap.declare(box_shape))) }
  _ = heap.add_root(heap.allocate(string, length: 100_000))
  object = heap.allocate(heap.declare(Shape { ..pair_shape, bytes: 100 }))
  _ = heap.add_root(object)
  for index in 0..2 { heap.set(object, index, make_string(edit heap, string, "a")) }
  before = references_of(heap, object)
  expect object.address > 100_000

  heap.set_layout(object, heap.declare(Shape { ..half_weak_shape, bytes: 100 }))
  expect references_of(heap, object) == before
  heap.collect()
  expect references_of(heap, object) == [before[0], none]
  expect before[1] is some(dropped) and not heap.has(dropped)
}

test "a reference that stops being weak keeps its object" {
  var heap = Heap.new()
  string = heap.declare(string_shape)
  a = make_string(edit heap, string, "a")
  bb = make_string(edit heap, string, "bb")
  object = heap.allocate(heap.declare(half_weak_shape), [a, bb])
  _ = heap.add_root(object)
  heap.watch(bb)

  heap.set_layout(object, heap.declare(pair_shape))
  heap.collect()
  expect references_of(heap, object) == [a, bb] and heap.bytes(bb) == "bb".bytes
  expect heap.take_waiting() is none
}
