// Fills the largest heap that there can be, where addresses use all of their 32 bits.

import marksweep { Heap, Options, OutOfMemory, Shape }

const heap_size = 1 << 32

fn check(is_right: Bool) {
  if not is_right { panic("the largest heap gave a wrong answer") }
}

fn check_total(edit heap: Heap, live: Int) {
  heap.sweep_all()
  bytes = heap.stats().bytes
  check(bytes.live == live and bytes.live + bytes.free + bytes.overhead == heap_size)
}

// Grows the heap with one list of numbered cells, until it has no room for another.
fn fill_with_cells(edit heap: Heap) {
  cell = heap.declare(Shape { references: 1, bytes: 4 })
  list = heap.add_root(none)
  var count = 0
  loop {
    object = heap.allocate(cell, [heap.get_root(list)]) catch OutOfMemory {} { break }
    heap.bytes(object).store_le32(0, u32(count))
    heap.set_root(list, object)
    count += 1
  }

  check(count * 16 == heap_size)
  check_total(edit heap, count * 8)

  var rest = heap.get_root(list)
  while rest is some(object) {
    count -= 1
    check(heap.bytes(object).load_le32(0) == count and object.address == count * 16)
    rest = heap.get(object, 0)
  }

  check(count == 0)
  heap.remove_root(list)
}

fn fill_with_one_vector(edit heap: Heap) {
  length = (heap_size - 8) / 4
  vector = heap.allocate(heap.declare(Shape { references_per_item: 1 }), length: length)
  root = heap.add_root(vector)
  check(heap.get(vector, length - 1) is none)
  heap.set(vector, length - 1, vector)
  heap.collect()
  check(heap.get(vector, length - 1) == vector)
  check_total(edit heap, length * 4)
  heap.remove_root(root)
}

fn main() {
  var heap = Heap.new(Options { mark_stack_size: 0 })
  fill_with_cells(edit heap)
  fill_with_one_vector(edit heap)
  heap.collect()
  check_total(edit heap, 0)
  Console.print("{heap.stats().empty_blocks} empty blocks")
}
