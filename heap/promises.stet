// The terms in which a Heap's claims are written, and lemmas about them. Nothing here runs.

part of marksweep

// This is true of every heap that a program can have, so the claims that suppose it always apply.
pub spec fn Heap.is_intact(self) -> Bool {
  // The heap is no larger than its limit.
  @space.block_count() <= @max_blocks
    // Each of its bytes is counted once.
    and @space.adds_up()
    // It can find all the room that there is.
    and @space.loses_no_room()
    // The marker's backlog has room for every object.
    and @marker.covered_blocks() >= @space.block_count()
    // Its objects don't overlap, and no root or reference in it dangles.
    and holds_objects(@space, @shapes)
    and every index: Int {
      if @roots.target(index) is some(root) { @space.marks.contains(root) }
    }
}

// Says whether a chain of references leads to the address, from a root or from one of `kept`.
pub spec fn Heap.is_reachable(self, address: Int, kept: [Ref?]) -> Bool {
  is_reached(view(@space, @shapes), @roots, @roots.index_limit(), kept, address)
}

spec fn is_reached(heap: Objects, roots: Roots, limit: Int, kept: [Ref?], address: Int) -> Bool {
  (any index in 0..min(limit, roots.index_limit()) {
    roots.target(index) is some(root) and reaches(heap, root, address)
  })
    or any target in kept {
      target is some(object) and reaches(heap, object.address, address)
    }
}

// The object that was at this address is still there, with the same header and fields.
pub spec fn Heap.keeps(self, before: Heap, address: Int) -> Bool {
  integrity.is_kept(before.space, @space, before.shapes, address)
    and before.shapes.is_prefix_of(@shapes)
}

spec fn Heap.keeps_all(self, before: Heap) -> Bool {
  every address: Int {
    if before.space.marks.contains(address) { @keeps(before, address) }
  }
}

pub spec fn Heap.refers_to(self, object: Ref, target: Ref) -> Bool {
  view(@space, @shapes).refers_to(object.address, target.address)
}

spec fn Heap.holds_all(self, references: [Ref?]) -> Bool {
  every target in references {
    if target is some(object) { @space.marks.contains(object.address) }
  }
}

spec fn has_marked(marks: Bitmap, heap: Objects, roots: Roots, limit: Int, kept: [Ref?]) -> Bool {
  is_closed(heap, marks)
    and (every address: Int {
      marks.contains(address) == is_reached(heap, roots, limit, kept, address)
    })
    and (every index in 0..min(limit, roots.index_limit()) {
      if roots.target(index) is some(root) { marks.contains(root) }
    })
    and every target in kept {
      if target is some(object) { marks.contains(object.address) }
    }
}

// The size of an object with its header, or 0 if there's no such layout.
pub spec fn Heap.size_of(self, layout: Layout, length: Int) -> Int {
  shape = @shapes.get(layout.number)?.declared else return 0
  references = shape.reference_count(length)
  header_size + references * objects.reference_size + shape.bytes + shape.bytes_per_item * length
}

spec fn Heap.is_size_of(self, header: Header, size: Int) -> Bool {
  header.layout < @shapes.size and size == @size_of(Layout { number: header.layout }, header.length)
}

// The space has no room for an object with this header, which takes `size` bytes.
spec fn Heap.has_refused(self, header: Header, size: Int) -> Bool {
  @is_intact() and @is_size_of(header, size) and @space.is_full_for(size)
}

// Says whether this many bytes would fit, if the heap grew as far as it may.
pub spec fn Heap.can_fit(self, size: Int) -> Bool {
  @space.has_room(size) or @space.can_grow_for(size, @max_blocks)
}

// The heap holds only what was reachable, and each block that has none of that is empty.
pub spec fn Heap.has_no_garbage(self, before: Heap, kept: [Ref?]) -> Bool {
  @space.has_reclaimed_from(0) and every address: Int {
    if @space.marks.contains(address) { before.is_reachable(address, kept) }
  }
}

// An object with this header is at the address, in a slot of its size, and its fields are zeros.
spec fn Heap.is_blank(self, address: Int, header: Header) -> Bool {
  end = view(@space, @shapes).end_of(address)
  @space.marks.contains(address)
    and end <= @space.memory.size
    and @space.has_right_slot(address, @size_of(Layout { number: header.layout }, header.length))
    and word_at(@space.memory, address) == header.layout
    and word_at(@space.memory, address + 4) == header.length
    and every at in address + header_size..end { @space.memory[at] == 0 }
}

spec fn stored(target: Ref?) -> Int {
  if target is some(object) { object.address + 1 } else { 0 }
}

proof fn Heap.reachable_are_marked(self, kept: [Ref?]) {
  spec heap = view(@space, @shapes)

  claim every address: Int {
    if @is_intact() and @holds_all(kept) and @is_reachable(address, kept) {
      @space.marks.contains(address) and @keeps(self, address)
    }
  }

  if @is_intact() {
    prove every from: Int {
      every to: Int {
        if @space.marks.contains(from) and reaches(heap, from, to) { @space.marks.contains(to) }
      }
    } by {
      graph.stays_inside(heap, @space.marks, from)
    }
  }
}

// An object that one change keeps, and then another, is kept.
proof fn Heap.keeps_still(self, between: Heap, before: Heap, address: Int) {
  require before.is_intact(),
    before.space.marks.contains(address),
    between.keeps(before, address),
    @keeps(between, address)
  claim @keeps(before, address)

  integrity.same_header(
    view(before.space, before.shapes),
    view(between.space, between.shapes),
    address,
  )
}

proof fn Heap.keeps_survivors(self, between: Heap, before: Heap) {
  require before.is_intact(), @keeps_all(between)
  claim every address: Int {
    if before.space.marks.contains(address) and between.keeps(before, address) {
      @keeps(before, address)
    }
  } by {
    @keeps_still(between, before, address)
  }
}

pub proof fn Heap.reaches_target(self, object: Ref, target: Ref, kept: [Ref?]) {
  spec heap = view(@space, @shapes)

  require @is_reachable(object.address, kept), @refers_to(object, target)

  claim @is_reachable(target.address, kept)

  prove every from: Int {
    if reaches(heap, from, object.address) { reaches(heap, from, target.address) }
  } by {
    graph.reaches_target(heap, from, object.address, target.address)
  }
}

// An object's header and references are what they were.
pub spec fn Heap.keeps_links(self, before: Heap, address: Int) -> Bool {
  before.shapes.is_prefix_of(@shapes)
    and integrity.has_same_bytes(
      before.space.memory,
      @space.memory,
      address,
      view(before.space, before.shapes).middle_of(address),
    )
}

pub proof fn Heap.same_words(self, before: Heap, object: Ref) {
  spec earlier = view(before.space, before.shapes)
  spec now = view(@space, @shapes)

  require before.is_intact(), before.has(object), @keeps_links(before, object.address)

  claim now.middle_of(object.address) == earlier.middle_of(object.address)
  claim now.end_of(object.address) == earlier.end_of(object.address)
  claim every at in object.address..now.middle_of(object.address) - 3 {
    word_at(now.memory, at) == word_at(earlier.memory, at)
  }
}
