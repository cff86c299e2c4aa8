import marksweep { Heap, Options, OutOfMemory, Shape }

test "an object holds what it's given, and is otherwise blank" {
  var heap = Heap.new()
  node = heap.declare(Shape { references: 2, bytes: 3 })
  first = heap.allocate(node)
  second = heap.allocate(node, [first])

  // The first object is at address 0, which mustn't be mistaken for none.
  expect first.address == 0
  expect heap.get(second, 0) == first and heap.get(second, 1) is none
  expect heap.bytes(second) == [0, 0, 0]

  heap.set(second, 0, none)
  heap.set(second, 1, second)
  heap.bytes(first).copy_from("abc")
  expect heap.get(second, 0) is none and heap.get(second, 1) == second
  expect heap.bytes(first) == "abc".bytes and heap.bytes(second) == [0, 0, 0]
}

test "items add to an object's references and bytes" {
  var heap = Heap.new()
  shape = Shape { references: 1, bytes: 2, references_per_item: 2, bytes_per_item: 3 }
  object = heap.allocate(heap.declare(shape), length: 5)
  expect heap.length(object) == 5
  expect heap.reference_count(object) == 11 and heap.bytes(object).size == 17
  expect heap.stats().bytes.live == 11 * 4 + 17

  heap.bytes(object).fill(0xff)
  for index in 0..11 { expect heap.get(object, index) is none }
}

test "two layouts of one shape can be told apart" {
  var heap = Heap.new()
  yes = heap.declare(Shape {})
  no = heap.declare(Shape {})
  expect yes != no
  expect heap.layout(heap.allocate(yes)) == yes and heap.layout(heap.allocate(no)) == no
}

test "an object keeps its layout and length, when those need more than 16 bits" {
  var heap = Heap.new()
  layouts = List.filled_by(70_000, number => {
    heap.declare(Shape { references: number % 7, bytes_per_item: 1 })
  })

  number = each(255, 256, 65_535, 65_536, 69_999)
  object = heap.allocate(layouts[number], length: 70_000)
  _ = heap.add_root(object)
  heap.collect()
  expect heap.layout(object) == layouts[number] and heap.length(object) == 70_000
  expect heap.reference_count(object) == number % 7 and heap.bytes(object).size == 70_000
}

test "a length that no heap could hold is refused" {
  var heap = Heap.new(Options { initial_blocks: 1 })
  layout = heap.declare(each(Shape { bytes_per_item: 1 }, Shape { references_per_item: 1 << 32 }))
  before = heap.stats()
  expect heap.allocate(layout, length: each(1 << 32, 1 << 56)) fails OutOfMemory {}
  expect heap.stats() == before
}

test "a root holds a reference until it's changed" {
  var heap = Heap.new()
  cell = heap.declare(Shape {})
  object = heap.allocate(cell)
  first = heap.add_root(object)
  second = heap.add_root(none)
  expect heap.get_root(first) == object and heap.get_root(second) is none

  heap.set_root(second, object)
  heap.remove_root(first)
  expect heap.get_root(heap.add_root(none)) is none and heap.get_root(second) == object
}
