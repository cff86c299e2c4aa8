import marksweep { Heap, Options, OutOfMemory, Shape, Stats }
import ./helpers {
  box_shape, file_shape, make_string, pair_shape, references_of, string_shape, take_all,
}

// Returns how many objects are watched, and how many are waiting.
fn counts(heap: Heap) -> (Int, Int) { (heap.stats().watched, heap.stats().waiting) }

test "a watched object waits whole, though weak references to its parts are cleared" {
  var heap = Heap.new(Options { initial_blocks: 16 })
  file = heap.allocate(heap.declare(file_shape))
  heap.bytes(file).fill(7)
  text = make_string(edit heap, heap.declare(string_shape), "abc")
  writer = heap.allocate(heap.declare(pair_shape), [file, text])
  box = heap.allocate(heap.declare(box_shape), [text])
  _ = heap.add_root(box)
  for object in [file, writer, file] { heap.watch(object) }
  expect counts(heap) == (2, 0)

  for _ in 0..2 {
    heap.collect()
    expect heap.get(box, 0) is none and counts(heap) == (0, 2) and heap.stats().bytes.live == 23
  }

  heap.sweep_all()
  expect take_all(edit heap) == [writer, file]
  expect references_of(heap, writer) == [file, text]
  expect heap.bytes(file) == [7; 8] and heap.bytes(text) == "abc".bytes

  heap.collect()
  expect heap.stats().bytes.live == 4 and counts(heap) == (0, 0)
}

test "earlier collections come first, and within one the latest watched" {
  var heap = Heap.new(Options { initial_blocks: 16 })
  pair = heap.declare(pair_shape)
  c = heap.allocate(pair)
  b = heap.allocate(pair, [c])
  a = heap.allocate(pair, [b])
  heap.set(c, 0, a)
  d = heap.allocate(pair)
  root = heap.add_root(d)
  for object in [a, b, c, d] { heap.watch(object) }
  heap.collect()
  expect counts(heap) == (1, 3)

  heap.remove_root(root)
  heap.collect()
  expect counts(heap) == (0, 4)
  heap.unwatch(b)
  expect take_all(edit heap) == [c, a, d]

  heap.watch(c)
  heap.collect()
  expect not heap.has(d)
  expect heap.get(a, 0) == b and heap.get(b, 0) == c and heap.get(c, 0) == a
  expect take_all(edit heap) == [c]
}

test "a queued object keeps only its weak references to reachable objects" {
  var heap = Heap.new(Options { initial_blocks: 16 })
  pair = heap.declare(pair_shape)
  rooted = heap.allocate(pair)
  _ = heap.add_root(rooted)
  object = heap.allocate(heap.declare(Shape { weak_references: 3 }), [rooted, heap.allocate(pair)])
  heap.set(object, 2, object)
  heap.watch(object)
  heap.collect()
  expect heap.take_waiting() == object and references_of(heap, object) == [rooted, none, none]
}

test "an allocation fails while a waiting object holds the room" {
  var heap = Heap.new(Options { max_blocks: 1 })
  string = heap.declare(string_shape)
  text = "abc".repeat(1000)
  first = make_string(edit heap, string, text)
  heap.watch(first)
  expect heap.allocate(string, length: 3000) fails OutOfMemory {}
  expect counts(heap) == (0, 1)
  expect heap.take_waiting() == first and heap.bytes(first) == text.bytes
  expect heap.allocate(string, length: 3000) succeeds
  expect counts(heap) == (0, 0)
}

test "a request can be refused more than once before the waiting objects have let go" {
  var heap = Heap.new(Options { initial_blocks: 2, max_blocks: 2 })
  pair = heap.declare(pair_shape)
  string = heap.declare(string_shape)
  file = heap.allocate(heap.declare(file_shape))
  writer = heap.allocate(pair, [file])
  heap.watch(writer)
  heap.collect()
  heap.watch(file)
  for dead in [writer, file] {
    expect heap.allocate(string, length: 8184) fails OutOfMemory {}
    expect heap.stats().waiting == 1 and take_all(edit heap) == [dead]
  }

  _ = heap.add_root(heap.allocate(string, length: 8184))
  for _ in 0..2 {
    expect heap.allocate(pair) fails OutOfMemory {}
    expect heap.stats().waiting == 0
  }
}

test "in later collections a waiting object counts as a root" {
  var heap = Heap.new()
  pair = heap.declare(pair_shape)
  first = heap.allocate(pair)
  heap.watch(first)
  heap.collect()

  second = heap.allocate(pair)
  heap.set(first, 0, second)
  heap.watch(second)
  both = heap.allocate(heap.declare(Shape { weak_references: 2 }), [first, second])
  _ = heap.add_root(both)
  heap.collect()
  expect counts(heap) == (1, 1) and references_of(heap, both) == [first, second]

  expect heap.take_waiting() == first
  heap.collect()
  expect take_all(edit heap) == [second] and references_of(heap, both) == [none, none]
}

test "a watched object that's given to an allocation isn't queued by its collection" {
  var heap = Heap.new(Options { max_blocks: 1 })
  pair = heap.declare(pair_shape)
  pairs = List.filled_by(256, _ => heap.allocate(pair))
  heap.watch(pairs[0])
  heap.watch(pairs[1])
  _ = heap.allocate(heap.declare(each(pair_shape, box_shape)), [pairs[0]])
  expect take_all(edit heap) == [pairs[1]] and counts(heap) == (1, 0)
}

test "watching, unwatching and taking change no statistics but their own" {
  var heap = Heap.new()
  object = heap.allocate(heap.declare(pair_shape))
  heap.watch(object)
  heap.collect()
  before = heap.stats()
  expect before.unswept_blocks == 1

  heap.watch(object)
  expect heap.stats() == before
  expect take_all(edit heap) == [object]
  heap.unwatch(object)
  expect heap.stats() == Stats { ..before, waiting: 0 }
  heap.watch(object)
  expect heap.stats() == Stats { ..before, watched: 1, waiting: 0 }
}
