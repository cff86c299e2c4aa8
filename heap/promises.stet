// The terms in which a Heap's claims are written, and lemmas about them. Nothing here runs.

part of marksweep

// This is true of every heap that a program can have, so the claims that suppose it always apply.
pub spec fn Heap.is_intact(self) -> Bool {
  // The heap is no larger than its limit.
  @space.block_count() <= @max_blocks
    // Each of its bytes is counted once.
    and @space.adds_up()
    // It can find all the room that there is.
    and @space.loses_no_room()
    // The marker's backlog has room for every object.
    and @marker.covered_blocks() >= @space.block_count()
    // Its objects don't overlap, and no root or reference in it dangles.
    and holds_objects(@space, @shapes)
    and (every index: Int {
      if @roots.target(index) is some(root) { @space.marks.contains(root) }
    })
    // It knows which of them have weak references.
    and integrity.lists_holders(@space, @shapes, @weak_holders)
    // It has every object that's watched or waiting.
    and every address: u32 {
      if @watches.has(address) { @space.marks.contains(address) }
    }
}

// Says whether a chain of ordinary references leads to the address, from a root, a waiting object
// or one of `kept`.
pub spec fn Heap.is_reachable(self, address: Int, kept: [Ref?]) -> Bool {
  is_reached(view(@space, @shapes), @roots, @roots.index_limit(), kept, address)
    or is_reached_from(view(@space, @shapes), @watches.queue(), address)
}

// Says whether a collection has to keep an object: it's reachable, or a watched one reaches it.
pub spec fn Heap.is_retained(self, address: Int, kept: [Ref?]) -> Bool {
  @is_reachable(address, kept)
    or is_reached_from(view(@space, @shapes), @watches.watch_list(), address)
}

spec fn is_reached_from(heap: Objects, starts: [u32], address: Int) -> Bool {
  any start: u32 { starts.has(start) and reaches(heap, start, address) }
}

spec fn is_reached(heap: Objects, roots: Roots, limit: Int, kept: [Ref?], address: Int) -> Bool {
  (any index in 0..min(limit, roots.index_limit()) {
    roots.target(index) is some(root) and reaches(heap, root, address)
  })
    or any target in kept {
      target is some(object) and reaches(heap, object.address, address)
    }
}

// The object that was at this address is still there, with the same header and fields.
pub spec fn Heap.keeps(self, before: Heap, address: Int) -> Bool {
  integrity.is_kept(before.space, @space, before.shapes, address)
    and before.shapes.is_prefix_of(@shapes)
}

spec fn Heap.keeps_all(self, before: Heap) -> Bool {
  every address: Int {
    if before.space.marks.contains(address) { @keeps(before, address) }
  }
}

// There's been one collection since `before`, and it did just what it should.
pub spec fn Heap.has_collected(self, before: Heap, kept: [Ref?]) -> Bool {
  @collections == before.collections + 1
    and @shapes == before.shapes
    // It found just the reachable objects.
    and (every address: Int {
      @reached.contains(address) == before.is_reachable(address, kept)
    })
    // It queued the watched objects that weren't among those, the latest watched first.
    and @watches.has_queued(before.watches, @reached)
    // In the objects that it had to keep, it changed only the weak references to unreachable ones.
    and every address: Int {
      if before.is_retained(address, kept) { @keeps_but_weak(before, address) }
    }
}

pub spec fn Heap.keeps_but_weak(self, before: Heap, address: Int) -> Bool {
  heap = view(before.space, before.shapes)
  @space.marks.contains(address)
    and integrity.is_kept_but_weak(heap, @space.memory, @reached, address)
}

// No byte of the heap has changed but in weak references.
pub spec fn Heap.has_only_written_weak(self, before: Heap) -> Bool {
  heap = view(before.space, before.shapes)
  weak.has_only_written_weak(heap, @space.memory, before.weak_holders, sizes.max_heap_size)
}

// The watches and the retained objects are as they were, but for what one collection has to do.
pub spec fn Heap.preserves(self, before: Heap, kept: [Ref?]) -> Bool {
  opaque

  if @collections != before.collections { return @has_collected(before, kept) }
  identical(@watches, before.watches) and every address: Int {
    if before.is_retained(address, kept) { @keeps(before, address) }
  }
}

// There's been no collection since `before`, and no change to the layouts, roots or watches.
spec fn Heap.continues(self, before: Heap) -> Bool {
  @collections == before.collections
    and identical(@reached, before.reached)
    and identical(@shapes, before.shapes)
    and identical(@roots, before.roots)
    and identical(@watches, before.watches)
}

// Says whether the reference at this index is a weak one.
pub spec fn Heap.is_weak(self, object: Ref, index: Int) -> Bool {
  at = object.address + header_size + index * objects.reference_size
  at >= view(@space, @shapes).weak_start_of(object.address)
}

pub spec fn Heap.is_watched(self, object: Ref) -> Bool { @watches.watch_list().has(object.address) }

pub spec fn Heap.is_waiting(self, object: Ref) -> Bool { @watches.queue().has(object.address) }

pub spec fn Heap.refers_to(self, object: Ref, target: Ref) -> Bool {
  view(@space, @shapes).refers_to(object.address, target.address)
}

spec fn Heap.holds_all(self, references: [Ref?]) -> Bool {
  every target in references {
    if target is some(object) { @space.marks.contains(object.address) }
  }
}

spec fn has_marked(marks: Bitmap, heap: Objects, roots: Roots, limit: Int, kept: [Ref?]) -> Bool {
  is_closed(heap, marks)
    and (every address: Int {
      marks.contains(address) == is_reached(heap, roots, limit, kept, address)
    })
    and (every index in 0..min(limit, roots.index_limit()) {
      if roots.target(index) is some(root) { marks.contains(root) }
    })
    and every target in kept {
      if target is some(object) { marks.contains(object.address) }
    }
}

// The size of an object with its header, or 0 if there's no such layout.
pub spec fn Heap.size_of(self, layout: Layout, length: Int) -> Int {
  shape = @shapes.get(layout.number)?.declared else return 0
  references = shape.reference_count(length)
  header_size + references * objects.reference_size + shape.bytes + shape.bytes_per_item * length
}

spec fn Heap.is_size_of(self, header: Header, size: Int) -> Bool {
  header.layout < @shapes.size and size == @size_of(Layout { number: header.layout }, header.length)
}

spec fn Heap.is_request(self, header: Header, size: Int, kept: [Ref?]) -> Bool {
  @is_intact() and @is_size_of(header, size) and @holds_all(kept)
}

// A request has got a new blank object at `answer`, or none if there was no way to make room.
spec fn Heap.has_answered(
  self,
  before: Heap,
  header: Header,
  size: Int,
  kept: [Ref?],
  answer: u32?,
) -> Bool {
  @is_intact()
    and @holds_all(kept)
    and @preserves(before, kept)
    // If there was room, it neither refused nor grew.
    and (not before.space.has_room(size)
      or (answer is not none and @space.memory.size == before.space.memory.size))
    and if answer is some(address) {
      @is_blank(address, header) and not before.is_retained(address, kept)
    } else {
      not @can_fit(size) and @has_no_garbage(before, kept)
    }
}

// The space has no room for an object with this header, which takes `size` bytes.
spec fn Heap.has_refused(self, header: Header, size: Int) -> Bool {
  @is_intact() and @is_size_of(header, size) and @space.is_full_for(size)
}

// Says whether this many bytes would fit, if the heap grew as far as it may.
pub spec fn Heap.can_fit(self, size: Int) -> Bool {
  @space.has_room(size) or @space.can_grow_for(size, @max_blocks)
}

// The heap holds only what was retained, and each block that has none of that is empty.
pub spec fn Heap.has_no_garbage(self, before: Heap, kept: [Ref?]) -> Bool {
  @space.has_reclaimed_from(0) and every address: Int {
    if @space.marks.contains(address) { before.is_retained(address, kept) }
  }
}

// An object with this header is at the address, in a slot of its size, and its fields are zeros.
spec fn Heap.is_blank(self, address: Int, header: Header) -> Bool {
  end = view(@space, @shapes).end_of(address)
  @space.marks.contains(address)
    and end <= @space.memory.size
    and @space.has_right_slot(address, @size_of(Layout { number: header.layout }, header.length))
    and word_at(@space.memory, address) == header.layout
    and word_at(@space.memory, address + 4) == header.length
    and every at in address + header_size..end { @space.memory[at] == 0 }
}

spec fn stored(target: Ref?) -> Int {
  if target is some(object) { object.address + 1 } else { 0 }
}

proof fn Heap.reachable_are_marked(self, kept: [Ref?]) {
  spec heap = view(@space, @shapes)

  claim every address: Int {
    if @is_intact() and @holds_all(kept) and @is_retained(address, kept) {
      @space.marks.contains(address) and @keeps(self, address)
    }
  }

  if @is_intact() { graph.all_stay_inside(heap, @space.marks) }
}

// An object that one change keeps, and then another, is kept.
proof fn Heap.keeps_still(self, between: Heap, before: Heap, address: Int) {
  require before.is_intact(),
    before.space.marks.contains(address),
    between.keeps(before, address),
    @keeps(between, address)
  claim @keeps(before, address)

  integrity.same_header(
    view(before.space, before.shapes),
    view(between.space, between.shapes),
    address,
  )
}

proof fn Heap.keeps_survivors(self, between: Heap, before: Heap) {
  require before.is_intact(), @keeps_all(between)
  claim every address: Int {
    if before.space.marks.contains(address) and between.keeps(before, address) {
      @keeps(before, address)
    }
  } by {
    @keeps_still(between, before, address)
  }
}

// After a change that preserves the heap, one that keeps the retained objects does too.
proof fn Heap.preserves_still(self, between: Heap, before: Heap, kept: [Ref?]) {
  spec heap = view(before.space, before.shapes)

  require before.is_intact(), before.holds_all(kept), between.preserves(before, kept)
  require @continues(between)
  require every address: Int {
    if before.is_retained(address, kept) and between.space.marks.contains(address) {
      @keeps(between, address)
    }
  }

  claim @preserves(before, kept)

  before.reachable_are_marked(kept)
  if @collections == before.collections {
    prove every address: Int {
      if before.is_retained(address, kept) { @keeps(before, address) }
    } by {
      @keeps_still(between, before, address)
    }
  } else {
    prove every address: Int {
      if before.is_retained(address, kept) { @keeps_but_weak(before, address) }
    } by {
      integrity.cleared_then_kept(heap, between.space.memory, @space.memory, @reached, address)
    }
  }
}

// The heap has the same objects as before, though it may have swept.
spec fn Heap.has_only_swept(self, before: Heap) -> Bool {
  @is_intact()
    and @continues(before)
    and @keeps_all(before)
    and identical(@space.marks, before.space.marks)
}

proof fn Heap.same_retained(self, before: Heap, kept: [Ref?]) {
  require before.is_intact(), before.holds_all(kept), @has_only_swept(before)
  claim every address: Int {
    @is_reachable(address, kept) == before.is_reachable(address, kept)
  }

  claim every address: Int {
    @is_retained(address, kept) == before.is_retained(address, kept)
  }

  integrity.same_graph(before.space, @space, @shapes)
}

// A sweep makes no difference to what a later change has to preserve.
proof fn Heap.preserves_unswept(self, swept: Heap, before: Heap, kept: [Ref?]) {
  spec heap = view(before.space, before.shapes)

  require before.is_intact(), before.holds_all(kept), swept.has_only_swept(before)
  require @preserves(swept, kept)

  claim @preserves(before, kept)

  swept.same_retained(before, kept)
  before.reachable_are_marked(kept)
  if @collections == before.collections {
    prove every address: Int {
      if before.is_retained(address, kept) { @keeps(before, address) }
    } by {
      @keeps_still(swept, before, address)
    }
  } else {
    prove every address: Int {
      if before.is_retained(address, kept) { @keeps_but_weak(before, address) }
    } by {
      integrity.kept_then_cleared(heap, swept.space.memory, @space.memory, @reached, address)
    }
  }
}

pub proof fn Heap.reaches_target(self, object: Ref, target: Ref, kept: [Ref?]) {
  spec heap = view(@space, @shapes)

  require @refers_to(object, target)

  claim if @is_reachable(object.address, kept) { @is_reachable(target.address, kept) }
  claim if @is_retained(object.address, kept) { @is_retained(target.address, kept) }

  prove every from: Int {
    if reaches(heap, from, object.address) { reaches(heap, from, target.address) }
  } by {
    graph.reaches_target(heap, from, object.address, target.address)
  }
}

pub proof fn Heap.same_ordinary_words(self, before: Heap, object: Ref) {
  spec earlier = view(before.space, before.shapes)
  spec now = view(@space, @shapes)

  require before.is_intact(), before.has(object), before.shapes.is_prefix_of(@shapes)
  require @keeps_but_weak(before, object.address)

  claim now.bytes_start_of(object.address) == earlier.bytes_start_of(object.address)
  claim every at in object.address..earlier.weak_start_of(object.address) - 3 {
    word_at(now.memory, at) == word_at(earlier.memory, at)
  }

  integrity.same_header(earlier, now, object.address)
}

pub proof fn Heap.same_bytes(self, before: Heap, object: Ref) {
  spec earlier = view(before.space, before.shapes)
  spec now = view(@space, @shapes)
  spec from = earlier.bytes_start_of(object.address)
  spec to = earlier.end_of(object.address)

  require before.is_intact(), before.has(object), @has(object), before.shapes.is_prefix_of(@shapes)
  require integrity.has_same_bytes(
    earlier.memory,
    now.memory,
    object.address,
    object.address + header_size,
  )
  require integrity.has_same_bytes(before.space.memory, @space.memory, from, to)

  claim @bytes(object) == before.bytes(object)

  integrity.same_header(earlier, now, object.address)
  earlier.totals_agree(object.address)
}

// An object's header and references are what they were.
pub spec fn Heap.keeps_links(self, before: Heap, address: Int) -> Bool {
  before.shapes.is_prefix_of(@shapes)
    and integrity.has_same_bytes(
      before.space.memory,
      @space.memory,
      address,
      view(before.space, before.shapes).bytes_start_of(address),
    )
}

pub proof fn Heap.same_words(self, before: Heap, object: Ref) {
  spec earlier = view(before.space, before.shapes)
  spec now = view(@space, @shapes)

  require before.is_intact(), before.has(object), @keeps_links(before, object.address)

  claim now.bytes_start_of(object.address) == earlier.bytes_start_of(object.address)
  claim now.end_of(object.address) == earlier.end_of(object.address)
  claim every at in object.address..now.bytes_start_of(object.address) - 3 {
    word_at(now.memory, at) == word_at(earlier.memory, at)
  }
}
