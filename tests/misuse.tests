// A caller's mistake has to panic before it can damage another object.

import marksweep { Heap, Options, Ref, Shape }
import runtime
import sim
import tasks
import ./helpers { pair_shape, record_shape, string_shape, table_shape }

const dangling = "this Ref's object has been collected, or is in another heap"
const foreign_root = "this Root is from another heap"
const foreign_layout = "this Layout is from another heap"

// Returns where and why a call panicked, and fails the test if it didn't.
fn panic_of(call: concurrent fn()) -> tasks.StopDetails {
  sim.allow_panics(1)
  expect tasks.isolated(call) fails tasks.StopReport { .. }
  runtime.last_stop() else panic("the call has just been stopped")
}

table Mistake        | message: Str {
  negative_index     | "the object has no reference at this index"
  index_past_the_end | "the object has no reference at this index"
  too_many_given     | "the object has fewer references than it was given"
  length_of_no_items | "this layout has no items, so it has no length"
  dangling_written   | dangling
  dangling_stored    | dangling
  dangling_given     | dangling
  dangling_rooted    | dangling
  dangling_new_root  | dangling
  dangling_read      | dangling
  dangling_set       | dangling
  dangling_layout    | dangling
  dangling_changed   | dangling
  dangling_length    | dangling
  dangling_count     | dangling
  dangling_watched   | dangling
  dangling_unwatched | dangling
}

// Returns another heap's Ref, whose address is past the end of a heap of one block.
fn distant_ref() -> Ref {
  var other = Heap.new()
  string = other.declare(string_shape)
  _ = other.add_root(other.allocate(string, length: 100_000))
  other.allocate(string)
}

fn make(mistake: Mistake, is_distant: Bool) {
  var heap = Heap.new()
  pair = heap.declare(Shape { references: 2, bytes: 8 })
  object = heap.allocate(pair)
  root = heap.add_root(object)
  collected = if is_distant { distant_ref() } else { heap.allocate(pair) }
  heap.collect()

  match mistake {
    :negative_index => _ = heap.get(object, -1)
    :index_past_the_end => heap.set(object, 2, none)
    :too_many_given => _ = heap.allocate(pair, [object, object, object])
    :length_of_no_items => _ = heap.allocate(pair, length: 1)
    :dangling_written => heap.bytes(collected).fill(1)
    :dangling_stored => heap.set(object, 0, collected)
    :dangling_given => _ = heap.allocate(pair, [collected])
    :dangling_rooted => heap.set_root(root, collected)
    :dangling_new_root => _ = heap.add_root(collected)
    :dangling_read => _ = heap.get(collected, 0)
    :dangling_set => heap.set(collected, 0, object)
    :dangling_layout => _ = heap.layout(collected)
    :dangling_changed => heap.set_layout(collected, pair)
    :dangling_length => _ = heap.length(collected)
    :dangling_count => _ = heap.reference_count(collected)
    :dangling_watched => heap.watch(collected)
    :dangling_unwatched => heap.unwatch(collected)
  }
}

test "each mistake panics, and says what it was" {
  mistake = each(Mistake.all)
  is_distant = each(false, true)
  expect panic_of(() => make(mistake, is_distant)).message == mistake.message
}

table ForeignUse | message: Str {
  allocate       | foreign_layout
  set_layout     | foreign_layout
  get_root       | foreign_root
  set_root       | foreign_root
  remove_root    | foreign_root
}

// Gives a heap that has `own` layouts and roots the last of those of a heap that has `others`. It
// has also had `removed` more roots, so the foreign root's index may be that of a vacant entry.
fn use_foreign(use: ForeignUse, own: Size, others: Size, removed: Size) {
  var heap = Heap.new(), other = Heap.new()
  layouts = List.filled_by(own, _ => heap.declare(pair_shape))
  object = if own > 0 { heap.allocate(layouts[0]) } else { none }
  for _ in 0..own { _ = heap.add_root(object) }
  roots = List.filled_by(removed, _ => heap.add_root(none))
  for root in take roots { heap.remove_root(root) }
  for _ in 1..others {
    _ = other.declare(pair_shape)
    _ = other.add_root(none)
  }

  layout = other.declare(pair_shape)
  root = other.add_root(none)
  match use {
    :allocate => _ = heap.allocate(layout)
    :set_layout => heap.set_layout(object else heap.allocate(layout), layout)
    :get_root => _ = heap.get_root(root)
    :set_root => heap.set_root(root, object)
    :remove_root => heap.remove_root(root)
  }
}

test "a second layout or root panics in a heap that has one, and says that it's another heap's" {
  use = each(ForeignUse.all)
  removed = each(0, 1)
  expect panic_of(() => use_foreign(use, own: 1, others: 2, removed)).message == use.message
}

type Few = Int where 0 <= it <= 300

test "so does any that this heap doesn't have, in each call that takes one" (own: Few, more: Few) {
  use = each(ForeignUse.all)
  stop = panic_of(() => use_foreign(use, own, others: own + more + 1, removed: 0))
  expect stop.message == use.message
}

test "a layout that doesn't fit the object panics, and says so" {
  (from, length, to) = each(
    (record_shape, 3, table_shape),
    (pair_shape, 0, Shape { bytes: 8 }),
    (pair_shape, 0, Shape { references: 3 }),
    (pair_shape, 0, Shape { references: 1 }),
    (pair_shape, 0, Shape { references: 2, weak_references: 1 }),
    (Shape { bytes: 3 }, 0, Shape { bytes: 4 }),
    (Shape { bytes: 4 }, 0, Shape { bytes: 3 }),
    (Shape { bytes: 4 }, 0, Shape { weak_references: 1 }),
    (string_shape, 4, Shape { bytes: 4 }),
    (string_shape, 4, Shape { references_per_item: 1 << 32, bytes_per_item: 1 }),
  )

  stop = panic_of(() => {
    var heap = Heap.new()
    object = heap.allocate(heap.declare(from), length: length)
    heap.set_layout(object, heap.declare(to))
  })

  expect stop.message == "this layout doesn't fit the object"
}

test "options with more initial blocks than their limit panic" {
  (initial_blocks, max_blocks) = each((2, 1), (1, 0))
  expect panic_of(() => { _ = Options { initial_blocks, max_blocks } }).kind == "Where"
}
