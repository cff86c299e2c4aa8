// What it takes for a space to hold a graph of objects, and why each kind of write keeps that so.
// Nothing here runs.

import ./bitmap { Bitmap }
import ./graph { is_closed, reaches }
import ./objects { Objects, SizedShape, header_size, word_at }
import ./sizes { max_heap_size }
import ./space { Space }
import ./weak

// Each marked object is whole, and refers only to marked ones.
pub spec fn holds_objects(space: Space, shapes: [SizedShape]) -> Bool {
  shapes.size <= Size.max_items() and space.is_sound() and every address: Int {
    if space.marks.contains(address) {
      is_whole(space, shapes, address) and is_anchored(view(space, shapes), space.marks, address)
    }
  }
}

// Says whether each of an object's references, weak or not, is none or has a marked target.
pub spec fn is_anchored(heap: Objects, marks: Bitmap, address: Int) -> Bool {
  every target: Int {
    if heap.mentions(address, target) { marks.contains(target) }
  }
}

// The holders are just the objects whose shapes have weak references.
pub spec fn lists_holders(space: Space, shapes: [SizedShape], holders: Bitmap) -> Bool {
  every address: Int {
    holders.contains(address)
      == (space.marks.contains(address) and view(space, shapes).has_weak_shape(address))
  }
}

pub inline spec fn view(space: Space, shapes: [SizedShape]) -> Objects {
  Objects { memory: space.memory, shapes }
}

// The object has a declared layout, and all of its bytes are its own.
pub spec fn is_whole(space: Space, shapes: [SizedShape], address: Int) -> Bool {
  end = view(space, shapes).end_of(address)
  word_at(space.memory, address) < shapes.size
    and end <= space.memory.size
    and every at in address..end { space.owner(at) == address }
}

pub spec fn has_same_bytes(before: [u8], after: [u8], from: Int, to: Int) -> Bool {
  0 <= from
    and to <= min(before.size, after.size)
    and every at in from..to { after[at] == before[at] }
}

// The header says where an object's fields are.
pub proof fn same_header(before: Objects, after: Objects, address: Int) {
  require has_same_bytes(before.memory, after.memory, address, address + header_size)
  require word_at(before.memory, address) < before.shapes.size,
    before.shapes.is_prefix_of(after.shapes)
  claim word_at(after.memory, address) == word_at(before.memory, address)
  claim word_at(after.memory, address + 4) == word_at(before.memory, address + 4)
  claim after.weak_start_of(address) == before.weak_start_of(address)
  claim after.bytes_start_of(address) == before.bytes_start_of(address)
  claim after.end_of(address) == before.end_of(address)
}

pub proof fn same_references(before: Objects, after: Objects, address: Int) {
  require has_same_bytes(before.memory, after.memory, address, before.bytes_start_of(address))
  require word_at(before.memory, address) < before.shapes.size,
    before.shapes.is_prefix_of(after.shapes)
  claim word_at(after.memory, address) == word_at(before.memory, address)
  claim after.bytes_start_of(address) == before.bytes_start_of(address)
  claim after.end_of(address) == before.end_of(address)
  claim every target: Int {
    after.refers_to(address, target) == before.refers_to(address, target)
  }

  claim every target: Int {
    after.mentions(address, target) == before.mentions(address, target)
  }

  same_header(before, after, address)
}

// Says whether an object is still there, with all of its bytes.
pub spec fn is_kept(before: Space, after: Space, shapes: [SizedShape], address: Int) -> Bool {
  claim if result {
    word_at(after.memory, address) == word_at(before.memory, address)
  }

  after.marks.contains(address)
    and has_same_bytes(before.memory, after.memory, address, view(before, shapes).end_of(address))
}

// Sweeping, growing and taking a slot leave the objects as they were.
pub proof fn spared_objects(before: Space, after: Space, shapes: [SizedShape]) {
  require holds_objects(before, shapes), after.spares(before)
  require every address: Int {
    if before.marks.contains(address) { after.marks.contains(address) }
  }

  claim every address: Int {
    if before.marks.contains(address) {
      is_kept(before, after, shapes, address)
        and is_whole(after, shapes, address)
        and is_anchored(view(after, shapes), after.marks, address)
    }
  } by {
    same_references(view(before, shapes), view(after, shapes), address)
  }
}

// If every object is kept, then so is every chain of references.
proof fn kept_graph(before: Space, after: Space, shapes: [SizedShape]) {
  require holds_objects(before, shapes)
  require every address: Int {
    if before.marks.contains(address) { is_kept(before, after, shapes, address) }
  }

  claim every from: Int {
    every to: Int {
      if before.marks.contains(from) and reaches(view(before, shapes), from, to) {
        reaches(view(after, shapes), from, to)
      }
    }
  }

  prove every from: Int {
    every to: Int {
      if before.marks.contains(from) {
        view(after, shapes).refers_to(from, to) == view(before, shapes).refers_to(from, to)
      }
    }
  } by {
    same_references(view(before, shapes), view(after, shapes), from)
  }

  graph.same_reach(view(before, shapes), view(after, shapes), before.marks)
}

// If no object has been added either, there's no new chain.
pub proof fn same_graph(before: Space, after: Space, shapes: [SizedShape]) {
  require holds_objects(before, shapes), holds_objects(after, shapes)
  require identical(after.marks, before.marks)
  require every address: Int {
    if before.marks.contains(address) { is_kept(before, after, shapes, address) }
  }

  claim every from: Int {
    every to: Int {
      if before.marks.contains(from) {
        reaches(view(after, shapes), from, to) == reaches(view(before, shapes), from, to)
      }
    }
  }

  // The objects are also kept from `after` back to `before`.
  prove every address: Int {
    if after.marks.contains(address) { is_kept(after, before, shapes, address) }
  }

  kept_graph(before, after, shapes)
  kept_graph(after, before, shapes)
}

pub proof fn more_shapes(space: Space, before: [SizedShape], after: [SizedShape]) {
  require holds_objects(space, before), before.is_prefix_of(after), after.size <= Size.max_items()
  claim holds_objects(space, after)
}

// Nothing has changed but the bytes in from..to.
pub spec fn is_write(before: Space, after: Space, from: Int, to: Int) -> Bool {
  after.has_tables_of(before) and objects.differs_only_in(before.memory, after.memory, from, to)
}

// A write inside one object's slot leaves all the others as they were.
pub proof fn other_objects(
  before: Space,
  after: Space,
  shapes: [SizedShape],
  object: Int,
  from: Int,
  to: Int,
) {
  require holds_objects(before, shapes), is_write(before, after, from, to)
  require before.marks.contains(object), object <= from, to <= view(before, shapes).end_of(object)
  claim after.is_sound()
  claim every address: Int {
    if before.marks.contains(address) and address != object {
      is_kept(before, after, shapes, address)
        and is_whole(after, shapes, address)
        and is_anchored(view(after, shapes), after.marks, address)
    }
  } by {
    same_references(view(before, shapes), view(after, shapes), address)
  }
}

// A program may write anything in an object's bytes.
pub proof fn bytes_written(before: Space, after: Space, shapes: [SizedShape], object: Int) {
  spec heap = view(before, shapes)

  require holds_objects(before, shapes), before.marks.contains(object)
  require is_write(before, after, heap.bytes_start_of(object), heap.end_of(object))

  about holds_objects(before, shapes), holds_objects(after, shapes), before.marks.contains(object)
  claim holds_objects(after, shapes)
  claim every address: Int {
    if before.marks.contains(address) {
      word_at(after.memory, address) == word_at(before.memory, address)
    }
  }

  other_objects(before, after, shapes, object, heap.bytes_start_of(object), heap.end_of(object))
  same_references(heap, view(after, shapes), object)
}

pub proof fn reference_written(
  before: Space,
  after: Space,
  shapes: [SizedShape],
  object: Int,
  at: Int,
) {
  spec heap = view(before, shapes)

  require holds_objects(before, shapes), before.marks.contains(object)
  require heap.has_reference_at(object, at),
    is_write(before, after, at, at + objects.reference_size)
  require word_at(after.memory, at) == 0 or before.marks.contains(word_at(after.memory, at) - 1)

  claim holds_objects(after, shapes)
  claim every address: Int {
    if before.marks.contains(address) and address != object {
      is_kept(before, after, shapes, address)
    }
  }

  claim view(after, shapes).bytes_start_of(object) == heap.bytes_start_of(object)
  claim view(after, shapes).end_of(object) == heap.end_of(object)
  claim every other in object..heap.bytes_start_of(object) by 4 {
    other == at or word_at(after.memory, other) == word_at(before.memory, other)
  }

  other_objects(before, after, shapes, object, at, at + objects.reference_size)
  same_header(heap, view(after, shapes), object)
  prove every other in object..heap.bytes_start_of(object) {
    if heap.has_reference_at(object, other) and other != at {
      word_at(after.memory, other) == word_at(before.memory, other)
    }
  }

  prove is_anchored(view(after, shapes), after.marks, object)
}

// An object may get any header that leaves its references and its bytes where they are.
pub proof fn layout_written(before: Space, after: Space, shapes: [SizedShape], object: Int) {
  spec heap = view(before, shapes)

  require holds_objects(before, shapes), before.marks.contains(object)
  require is_write(before, after, object, object + header_size)
  require word_at(after.memory, object) < shapes.size
  require view(after, shapes).bytes_start_of(object) == heap.bytes_start_of(object)
  require view(after, shapes).end_of(object) == heap.end_of(object)

  claim holds_objects(after, shapes)
  claim every address: Int {
    if before.marks.contains(address) and address != object {
      is_kept(before, after, shapes, address)
    }
  }

  claim every at in object + header_size..heap.bytes_start_of(object) - 3 {
    word_at(after.memory, at) == word_at(before.memory, at)
  }

  other_objects(before, after, shapes, object, object, object + header_size)
  objects.same_words(before.memory, after.memory, object + header_size, heap.bytes_start_of(object))
  prove is_anchored(view(after, shapes), after.marks, object)
}

// A header turns the blank bytes that the space has just given into an object.
pub proof fn header_written(
  before: Space,
  given: Space,
  after: Space,
  shapes: [SizedShape],
  object: Int,
  size: Int,
) {
  require holds_objects(before, shapes),
    given.is_sound(),
    given.spares(before),
    given.has_given(before, object, size)
  require is_write(given, after, object, object + header_size)
  require word_at(after.memory, object) < shapes.size,
    view(after, shapes).end_of(object) == object + size
  claim holds_objects(after, shapes)
  claim every address: Int {
    if before.marks.contains(address) { is_kept(before, after, shapes, address) }
  }

  spared_objects(before, after, shapes)
  prove every at in object..object + size {
    if view(after, shapes).has_reference_at(object, at) { word_at(after.memory, at) == 0 }
  }
}

// An object is as it was, but that each weak reference to one that wasn't `reached` is now none.
pub spec fn is_kept_but_weak(before: Objects, after: [u8], reached: Bitmap, address: Int) -> Bool {
  from = before.weak_start_of(address)
  to = before.bytes_start_of(address)
  has_same_bytes(before.memory, after, address, from)
    and weak.is_cleared(before.memory, after, reached, from, to)
    and has_same_bytes(before.memory, after, to, before.end_of(address))
}

pub proof fn objects_are_apart(space: Space, shapes: [SizedShape]) {
  spec heap = view(space, shapes)

  require holds_objects(space, shapes)

  claim weak.are_apart(heap, space.marks)
}

// Clearing the holders' weak references clears them all, and harms no object.
pub proof fn holders_cleared(
  space: Space,
  shapes: [SizedShape],
  after: [u8],
  holders: Bitmap,
  reached: Bitmap,
) {
  spec heap = view(space, shapes)

  require holds_objects(space, shapes), lists_holders(space, shapes, holders)
  require weak.is_cleared_below(heap, after, holders, reached, max_heap_size)

  claim every address: Int {
    if space.marks.contains(address) { is_kept_but_weak(heap, after, reached, address) }
  }

  objects_are_apart(space, shapes)
}

// It leaves an object's ordinary references, and no weak one that could dangle.
pub proof fn object_cleared(before: Objects, memory: [u8], reached: Bitmap, address: Int) {
  spec after = Objects { memory, shapes: before.shapes }

  require is_kept_but_weak(before, memory, reached, address)
  require word_at(before.memory, address) < before.shapes.size

  claim word_at(memory, address) == word_at(before.memory, address)
  claim after.end_of(address) == before.end_of(address)
  claim every target: Int {
    after.refers_to(address, target) == before.refers_to(address, target)
  }

  claim every target: Int {
    if after.mentions(address, target) {
      before.mentions(address, target)
        and (before.refers_to(address, target) or reached.contains(bitmap.granule_of(target)))
    }
  }

  prove every at in address..before.weak_start_of(address) - 3 {
    word_at(memory, at) == word_at(before.memory, at)
  }
}

// So it leaves every chain of references as it was.
pub proof fn graph_cleared(space: Space, shapes: [SizedShape], memory: [u8], reached: Bitmap) {
  spec before = view(space, shapes)
  spec after = Objects { memory, shapes }

  require holds_objects(space, shapes)
  require every address: Int {
    if space.marks.contains(address) { is_kept_but_weak(before, memory, reached, address) }
  }

  claim graph.has_same_references(before, after, space.marks)
  claim every from: Int {
    every to: Int {
      if space.marks.contains(from) { reaches(after, from, to) == reaches(before, from, to) }
    }
  }

  prove every from: Int {
    if space.marks.contains(from) {
      every to: Int { after.refers_to(from, to) == before.refers_to(from, to) }
    }
  } by {
    object_cleared(before, memory, reached, from)
  }

  graph.same_reach(before, after, space.marks)
  graph.same_reach(after, before, space.marks)
}

// A collection may keep any closed set of objects that has all those that it reached.
pub proof fn survivors_are_whole(
  before: Space,
  after: Space,
  shapes: [SizedShape],
  reached: Bitmap,
) {
  spec heap = view(before, shapes)

  require holds_objects(before, shapes), after.is_sound(), is_closed(heap, after.marks)
  require every address: Int {
    if reached.contains(address) { after.marks.contains(address) }
  }

  require every address: Int {
    if after.marks.contains(address) {
      before.marks.contains(address) and is_kept_but_weak(heap, after.memory, reached, address)
    }
  }

  require every at in 0..before.memory.size {
    if after.marks.contains(before.owner(at)) { after.owner(at) == before.owner(at) }
  }

  claim every address: Int {
    if after.marks.contains(address) {
      word_at(after.memory, address) == word_at(before.memory, address)
        and is_whole(after, shapes, address)
        and is_anchored(view(after, shapes), after.marks, address)
    }
  } by {
    object_cleared(heap, after.memory, reached, address)
  }
}

// It makes no difference if an object is kept, before or after its weak references are cleared.
pub proof fn kept_then_cleared(
  before: Objects,
  between: [u8],
  after: [u8],
  reached: Bitmap,
  address: Int,
) {
  spec kept = Objects { memory: between, shapes: before.shapes }

  require word_at(before.memory, address) < before.shapes.size
  require has_same_bytes(before.memory, between, address, before.end_of(address))
  require is_kept_but_weak(kept, after, reached, address)

  claim is_kept_but_weak(before, after, reached, address)

  prove every at in address..before.bytes_start_of(address) - 3 {
    word_at(between, at) == word_at(before.memory, at)
  }
}

pub proof fn cleared_then_kept(
  before: Objects,
  between: [u8],
  after: [u8],
  reached: Bitmap,
  address: Int,
) {
  spec cleared = Objects { memory: between, shapes: before.shapes }

  require word_at(before.memory, address) < before.shapes.size
  require is_kept_but_weak(before, between, reached, address)
  require has_same_bytes(between, after, address, cleared.end_of(address))

  claim is_kept_but_weak(before, after, reached, address)

  same_header(before, cleared, address)
}
