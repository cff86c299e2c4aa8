import marksweep { Heap, Layout, Options, Ref, Shape, Usage }
import ./helpers { file_shape, pair_shape }

// With its header, each of these fills a slot: 256 cells make a block, and so do 4 pages.
const cell_shape = Shape { references: 1, bytes: 4 }
const page_shape = Shape { references: 1, bytes: 1012 }

// Allocates objects full of ones, and keeps the first of each `step` alive in a rooted chain.
fn fill(edit heap: Heap, layout: Layout, count: Size, step: Size) -> List<Ref> {
  chain = heap.add_root(none)
  var objects = List<Ref>()
  for index in 0..count {
    object = heap.allocate(layout, [heap.get_root(chain)])
    heap.bytes(object).fill(1)
    if index % step == 0 { heap.set_root(chain, object) }
    objects.push(object)
  }

  objects
}

test "a cycle lives as long as its root" {
  var heap = Heap.new()
  cell = heap.declare(cell_shape)
  first = heap.allocate(cell)
  root = heap.add_root(first)
  second = heap.allocate(cell, [first])
  heap.set(first, 0, second)
  heap.collect()
  expect heap.get(first, 0) == second and heap.get(second, 0) == first
  expect heap.stats().bytes.live == 16

  heap.remove_root(root)
  heap.collect()
  expect not heap.has(first) and not heap.has(second)
  expect heap.stats().bytes == Usage { free: 4096 } and heap.stats().empty_blocks == 1
}

test "bytes that look like a reference keep nothing alive" {
  var heap = Heap.new()
  cell = heap.declare(cell_shape)
  garbage = heap.allocate(cell)
  holder = heap.allocate(cell)
  _ = heap.add_root(holder)
  heap.bytes(holder).store_le32(0, garbage.address + each(0, 1))
  heap.collect()
  expect not heap.has(garbage)
}

test "blocks are swept one at a time, as their size is asked for" {
  var heap = Heap.new(Options { initial_blocks: 6 })
  cell = heap.declare(cell_shape)
  page = heap.declare(page_shape)
  cells = fill(edit heap, cell, 3 * 256, 2)
  pages = fill(edit heap, page, 2 * 4, 2)
  heap.collect()
  expect heap.stats().unswept_blocks == 5

  // Each block of cells has 128 dead ones, which come back blank.
  for index in 0..3 * 128 {
    object = heap.allocate(cell)
    expect object.address == cells[2 * index + 1].address
    expect heap.get(object, 0) is none and heap.bytes(object) == [0, 0, 0, 0]
    expect heap.stats().unswept_blocks == 4 - index / 128
  }

  // Now a cell takes the empty block, and leaves the pages alone.
  expect heap.stats().empty_blocks == 1
  _ = heap.allocate(cell)
  expect heap.stats().empty_blocks == 0 and heap.stats().unswept_blocks == 2
  expect heap.allocate(page).address == pages[1].address and heap.stats().unswept_blocks == 1
}

test "a block with no survivors can be used for another size" {
  var heap = Heap.new()
  cell = heap.declare(cell_shape)
  for _ in 0..256 { heap.bytes(heap.allocate(cell)).fill(1) }
  heap.collect()
  page = heap.allocate(heap.declare(page_shape))
  expect page.address == 0 and heap.bytes(page).all(byte => byte == 0)
}

test "after a full sweep, live, free and overhead bytes add up" {
  var heap = Heap.new(Options { initial_blocks: 3 })

  // These take 21 bytes of a slot of 24, and a block has 170 slots and a tail of 16.
  layout = heap.declare(Shape { references: 1, bytes: 9 })
  objects = fill(edit heap, layout, 200, 10)
  heap.collect()
  live = 20 * 13
  overhead = 20 * 11 + 2 * 16
  expect heap.stats().bytes == Usage { live, overhead, free: 4096, unswept: 320 * 24 }

  heap.sweep_all()
  expect heap.stats().bytes == Usage { live, overhead, free: 3 * 4096 - live - overhead }
  expect heap.stats().unswept_blocks == 0
  for index in 0..200 by 10 { expect heap.bytes(objects[index]).all(byte => byte == 1) }

  // The slots that it freed are used before the empty block.
  for _ in 0..320 { _ = heap.allocate(layout) }
  expect heap.stats().bytes.free == 4096 and heap.stats().empty_blocks == 1
}

test "a large vector keeps its items alive, though they overflow the stack" {
  var heap = Heap.new(Options { initial_blocks: 32, mark_stack_size: 4 })
  cell = heap.declare(cell_shape)
  vector = heap.allocate(heap.declare(Shape { references_per_item: 1 }), length: 3000)
  root = heap.add_root(vector)
  for index in 0..3000 {
    inner = heap.allocate(cell)
    heap.bytes(inner).store_le32(0, u32(index))
    heap.set(vector, index, heap.allocate(cell, [inner]))
  }

  heap.collect()
  heap.sweep_all()
  expect heap.stats().stack_overflows == 2996 and heap.stats().bytes.live == 3000 * (4 + 8 + 8)
  for index in 0..3000 {
    inner = try heap.get(try heap.get(vector, index), 0)
    expect heap.bytes(inner).load_le32(0) == index
  }

  heap.remove_root(root)
  heap.collect()
  expect heap.stats().empty_blocks == 32
}

test "stack overflows are counted over all roots and collections" {
  var heap = Heap.new(Options { mark_stack_size: 1 })
  pair = heap.declare(pair_shape)

  // The second child of each pair finds the stack full.
  for _ in 0..3 {
    _ = heap.add_root(heap.allocate(pair, [heap.allocate(pair), heap.allocate(pair)]))
  }

  for round in 1..=2 {
    heap.collect()
    expect heap.stats().stack_overflows == 3 * round
  }
}

test "a collected object's Ref refers to the next object that takes its address" {
  var heap = Heap.new()
  pair = heap.allocate(heap.declare(pair_shape))
  heap.collect()
  expect not heap.has(pair)

  file = heap.declare(file_shape)
  expect heap.allocate(file) == pair
  expect heap.has(pair) and heap.layout(pair) == file
}
