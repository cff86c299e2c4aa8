// Fills the largest heap that there can be, where addresses use all of their 32 bits.

import marksweep { Heap, Options, OutOfMemory, Shape }
import ../helpers { check }

const heap_size = 1 << 32

fn check_total(edit heap: Heap, live: Int) {
  heap.sweep_all()
  bytes = heap.stats().bytes
  check("{live} live bytes", bytes.live == live)
  check("the bytes to add up", bytes.live + bytes.free + bytes.overhead == heap_size)
}

// Grows the heap with one list of numbered cells, until it has no room for another.
fn fill_with_cells(edit heap: Heap) {
  cell = heap.declare(Shape { references: 1, bytes: 4 })
  list = heap.add_root(none)
  var count = 0
  loop {
    object = heap.allocate(cell, [heap.get_root(list)]) catch OutOfMemory {} { break }
    heap.bytes(object).store_le32(0, u32(count))
    heap.set_root(list, object)
    count += 1
  }

  check("the cells to fill the heap", count * 16 == heap_size)
  check_total(edit heap, count * 8)

  var rest = heap.get_root(list)
  while rest is some(object) {
    count -= 1
    is_in_place = heap.bytes(object).load_le32(0) == count and object.address == count * 16
    check("each cell to keep its number and address", is_in_place)
    rest = heap.get(object, 0)
  }

  check("every cell to be in the list", count == 0)
  heap.remove_root(list)
}

fn fill_with_one_vector(edit heap: Heap) {
  length = (heap_size - 8) / 4
  vector = heap.allocate(heap.declare(Shape { references_per_item: 1 }), length: length)
  root = heap.add_root(vector)
  check("a blank vector", heap.get(vector, length - 1) is none)
  heap.set(vector, length - 1, vector)
  heap.collect()
  check("the vector to keep its last item", heap.get(vector, length - 1) == vector)
  check_total(edit heap, length * 4)
  heap.remove_root(root)
}

fn main() {
  var heap = Heap.new(Options { mark_stack_size: 0 })
  fill_with_cells(edit heap)
  fill_with_one_vector(edit heap)
  heap.collect()
  check_total(edit heap, 0)
  Console.print("{heap.stats().empty_blocks} empty blocks")
}
