// Uses weak references and watches by the million, and at the end of the largest heap.

import marksweep { Heap, Options, Shape }
import random
import ../helpers { check, pair_shape }

const million = 1_000_000
const heap_size = 1 << 32
const table_shape = Shape { weak_references_per_item: 1 }

fn watch_a_long_list() {
  var heap = Heap.new(Options { initial_blocks: 16, mark_stack_size: 0 })
  pair = heap.declare(pair_shape)
  cells = heap.allocate(heap.declare(table_shape), length: million)
  _ = heap.add_root(cells)
  list = heap.add_root(none)
  for index in 0..million {
    heap.set_root(list, heap.allocate(pair, [heap.get_root(list)]))
    heap.set(cells, index, heap.get_root(list))
  }

  head = heap.get_root(list) else panic("the list isn't empty")
  heap.watch(head)
  heap.remove_root(list)
  heap.collect()
  for index in 0..million {
    check("each weak reference to be cleared", heap.get(cells, index) is none)
  }

  check("one waiting object", heap.stats().waiting == 1)

  heap.sweep_all()
  bytes = heap.stats().bytes
  check("the list and the table to be live", bytes.live == 12 * million)
  check("the bytes to add up", bytes.live + bytes.free + bytes.overhead == heap.stats().size)

  var rest = heap.take_waiting()
  check("the list's head to be taken", rest == head)
  for _ in 0..million { rest = heap.get(rest else panic("the list is too short"), 0) }
  check("the list to end", rest is none)
}

// If any of these calls searched the watches or the queue, this would take hours.
fn watch_a_million_objects() {
  var heap = Heap.new(Options { initial_blocks: million / 256 + 1 }), rng = random.new(1)
  pair = heap.declare(pair_shape)
  var objects = List.filled_by(million, _ => heap.allocate(pair))
  rng.shuffle(edit objects)
  for object in objects { heap.watch(object) }
  for index in 0..million by 4 { heap.unwatch(objects[index]) }
  heap.collect()
  for index in 2..million by 4 { heap.unwatch(objects[index]) }
  for index in reverse 0..million / 2 {
    check("the latest watched first", heap.take_waiting() == objects[2 * index + 1])
  }

  check("an empty queue", heap.take_waiting() is none)
}

// One table of weak references takes all but the last block, which has the pairs that it refers to.
fn watch_the_largest_table() {
  var heap = Heap.new(Options { initial_blocks: heap_size / 4096, mark_stack_size: 0 })
  length = (heap_size - 4096 - 8) / 4
  cells = heap.allocate(heap.declare(table_shape), length: length)
  pair = heap.declare(pair_shape)
  pairs = List.filled_by(256, _ => heap.allocate(pair))
  check("a pair in the last slot", pairs[255].address == heap_size - 16)
  heap.set(cells, length - 2, pairs[254])
  heap.set(cells, length - 1, pairs[255])
  _ = heap.add_root(pairs[254])
  heap.watch(cells)
  heap.watch(pairs[255])
  heap.collect()
  check("the last pair to be taken first", heap.take_waiting() == pairs[255])
  check("the table to be taken next", heap.take_waiting() == cells)
  check("the rooted pair to stay in the table", heap.get(cells, length - 2) == pairs[254])
  check("the dead pair to be cleared", heap.get(cells, length - 1) is none)
}

fn main() {
  watch_a_long_list()
  watch_a_million_objects()
  watch_the_largest_table()
  Console.print("all were handed back")
}
