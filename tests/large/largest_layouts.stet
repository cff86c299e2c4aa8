// Changes the layouts of the largest objects, and of the last object in the largest heap.

import marksweep { Heap, Options, Shape }
import ../helpers { check, string_shape }

const heap_size = 1 << 32

// The large objects take all but the last block.
const field_size = heap_size - 4096 - 8

fn weaken_the_largest_vector(edit heap: Heap) {
  ordinary = heap.declare(Shape { references_per_item: 1 })
  weak = heap.declare(Shape { weak_references_per_item: 1 })
  length = field_size / 4
  vector = heap.allocate(ordinary, length: length)
  cells = List.filled_by(256, _ => heap.allocate(ordinary, length: 1))
  last = cells[255]
  check("a cell in the last slot", last.address == heap_size - 16)
  heap.set(vector, length - 1, cells[0])
  heap.set(last, 0, cells[0])

  // If a change took longer for a larger object or heap, this would take hours.
  for _ in 0..1_000_000 {
    heap.set_layout(vector, ordinary)
    heap.set_layout(vector, weak)
  }

  heap.set_layout(last, weak)
  vector_root = heap.add_root(vector)
  _ = heap.add_root(last)
  heap.collect()
  check(
    "a weak vector of the same length",
    heap.layout(vector) == weak and heap.length(vector) == length,
  )
  check(
    "the weak references to be cleared",
    heap.get(vector, length - 1) is none and heap.get(last, 0) is none,
  )
  heap.remove_root(vector_root)
}

fn main() {
  var heap = Heap.new(Options { initial_blocks: heap_size / 4096 })
  weaken_the_largest_vector(edit heap)

  string = heap.allocate(heap.declare(string_shape), length: field_size)
  heap.bytes(string)[field_size - 1] = 7
  frozen = heap.declare(string_shape)
  heap.set_layout(string, frozen)
  check(
    "a frozen string of the same length",
    heap.layout(string) == frozen and heap.length(string) == field_size,
  )
  check("the string to keep its last byte", heap.bytes(string)[field_size - 1] == 7)
  Log.line("all were changed")

  // This has to panic with the usual message, though its count of references would overflow.
  heap.set_layout(string, heap.declare(Shape { references_per_item: 1 << 32, bytes_per_item: 1 }))
}
