// A caller's mistake has to panic before it can damage another object.

import marksweep { Heap, Shape }
import runtime
import sim
import tasks

const dangling = "this Ref's object has been collected, or is in another heap"

table Mistake        | message: Str {
  negative_index     | "the object has no reference at this index"
  index_past_the_end | "the object has no reference at this index"
  too_many_given     | "the object has fewer references than it was given"
  length_of_no_items | "this layout has no items, so it has no length"
  dangling_written   | dangling
  dangling_stored    | dangling
  dangling_given     | dangling
  dangling_rooted    | dangling
}

fn make(mistake: Mistake) {
  var heap = Heap.new()
  pair = heap.declare(Shape { references: 2, bytes: 8 })
  object = heap.allocate(pair)
  root = heap.add_root(object)
  collected = heap.allocate(pair)
  heap.collect()
  match mistake {
    :negative_index => _ = heap.get(object, -1)
    :index_past_the_end => heap.set(object, 2, none)
    :too_many_given => _ = heap.allocate(pair, [object, object, object])
    :length_of_no_items => _ = heap.allocate(pair, length: 1)
    :dangling_written => heap.bytes(collected).fill(1)
    :dangling_stored => heap.set(object, 0, collected)
    :dangling_given => _ = heap.allocate(pair, [collected])
    :dangling_rooted => heap.set_root(root, collected)
  }
}

test "each mistake panics, and says what it was" {
  mistake = each(Mistake.all)
  sim.allow_panics(1)
  expect tasks.isolated(() => make(mistake)) fails tasks.StopReport { .. }
  expect runtime.last_stop() is some(stop) and stop.message == mistake.message
}
