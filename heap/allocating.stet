// How a Heap finds room for a new object. growth.stet decides when it collects and when it grows.

part of marksweep

// Gives a new object its first references.
inline fn Heap.write_references(edit self, address: u32, references: [Ref?]) {
  spec start = address + header_size
  spec end = start + references.size * objects.reference_size
  spec is_ready = (old self).is_intact()
    and (old self).holds_all(references)
    and old @space.marks.contains(address)
    and end <= view(old @space, old @shapes).middle_of(address)

  claim if is_ready { @is_intact() }
  claim every other: Int {
    if is_ready and old @space.marks.contains(other) and other != address {
      @keeps(old self, other)
    }
  }

  claim @space.has_tables_of(old @space)
  claim objects.differs_only_in(old @space.memory, @space.memory, start, end)
  claim every index, target in references {
    word_at(@space.memory, start + index * objects.reference_size) == stored(target)
  }

  for index, target in references {
    // Each write leaves the heap sound.
    invariant @space.has_tables_of(old @space) and if is_ready { holds_objects(@space, @shapes) }

    // Only the references so far have been written.
    invariant objects.differs_only_in(
      old @space.memory,
      @space.memory,
      start,
      start + index * objects.reference_size,
    )

    // Each holds what it was given.
    invariant every done in 0..index {
      word_at(@space.memory, start + done * objects.reference_size) == stored(references[done])
    }

    at = Int(address) + header_size + index * objects.reference_size
    spec before = @space
    proof if is_ready {
      integrity.same_header(view(old @space, @shapes), view(@space, @shapes), address)
    }

    objects.write_reference(edit @space.memory, at, target?.address)
    proof if is_ready {
      integrity.reference_written(before, @space, @shapes, address, at)
    }
  }

  proof if is_ready {
    integrity.other_objects(old @space, @space, @shapes, address, start, end)
  }
}

// Makes a blank object, collecting or growing if it has to.
inline fn Heap.make_blank(edit self, header: Header, size: Size, kept: [Ref?]) -> u32
    fails OutOfMemory {
  spec is_ready = (old self).is_request(header, size, kept)

  claim before Space.grow(full, _) { not is_ready or full.is_full_for(size) }
  claim before Space.sweep_next(_, class) { sizes.is_class_for(size, class) }
  claim if is_ready {
    @is_intact() and @holds_all(kept) and @preserves(old self, kept)
  }

  claim if is_ready and fails { not @can_fit(size) and @has_no_garbage(old self, kept) }
  claim if is_ready and succeeds {
    @is_blank(result, header) and not (old self).is_retained(result, kept)
  }

  claim if is_ready and (old @space).has_room(size) {
    succeeds
      and @space.memory.size == old @space.memory.size
      and (@collections == old @collections or (old self).is_collection_due())
  }

  proof @reachable_are_marked(kept)
  if @is_collection_due() { return @collect_for(header, size, kept, is_early: true) }
  if @place(header, size) is some(address) { return address }
  @pacer.note_no_room(@space, size)

  spec swept = self
  proof if is_ready {
    swept.same_retained(old self, kept)
    prove every after: Heap {
      if after.preserves(swept, kept) { after.preserves(old self, kept) }
    } by {
      after.preserves_unswept(swept, old self, kept)
    }
  }

  @make_room(header, size, kept)
}

// Makes a blank object, unless the space has no room for it.
inline fn Heap.place(edit self, header: Header, size: Size) -> u32? {
  spec is_ready = (old self).is_intact() and (old self).is_size_of(header, size)

  claim before Space.sweep_next(_, class) { sizes.is_class_for(size, class) }
  claim if is_ready { @is_intact() and @keeps_all(old self) }
  claim if is_ready {
    if result is some(address) {
      @is_blank(address, header) and not old @space.marks.contains(address)
    } else {
      not (old @space).has_room(size) and @space.is_full_for(size)
    }
  }

  claim if result is none { identical(@space.marks, old @space.marks) }
  claim if is_ready and result is none and (old @space).has_reclaimed_from(0) {
    @space.has_reclaimed_from(0)
  }

  claim @space.memory.size == old @space.memory.size and @collections == old @collections

  address = @space.allocate(size, header_size) else {
    proof if is_ready { integrity.spared_objects(old @space, @space, @shapes) }
    return none
  }

  spec given = @space
  objects.write_header(edit @space.memory, address, header)
  if @shapes[header.layout].has_weak_references { @add_weak_holder(address) }

  proof if is_ready {
    integrity.header_written(old @space, given, @space, @shapes, address, size)
  }

  address
}

// Collects or grows for a request that the space has just refused, and then allocates it.
fn Heap.make_room(edit self, header: Header, size: Size, kept: [Ref?]) -> u32 fails OutOfMemory {
  spec is_ready = (old self).has_refused(header, size) and (old self).holds_all(kept)

  claim before Space.grow(full, _) { not is_ready or full.is_full_for(size) }
  claim before Space.sweep_next(_, class) { sizes.is_class_for(size, class) }
  claim if is_ready {
    @is_intact() and @holds_all(kept) and @preserves(old self, kept)
  }

  claim if is_ready and fails { not @can_fit(size) and @has_no_garbage(old self, kept) }
  claim if is_ready and succeeds {
    @is_blank(result, header) and not (old self).is_retained(result, kept)
  }

  proof @reachable_are_marked(kept)
  if @pacer.should_grow and @grow_for(header, size) is some(address) { return address }
  @collect_for(header, size, kept, is_early: false)
}

// Says whether an allocation should collect, even if there's room for it.
fn Heap.is_collection_due(self) -> Bool {
  // A program that watches nothing only has to if its survivors have been scattered.
  claim if result { @pacer.is_scattered or @watches.watch_list().size > 0 }

  // Whatever makes it due, the program has allocated enough to pay for a visit to every root.
  claim if result {
    @pacer.allocated_bytes(@space) >= growth.root_table_size(@roots.index_limit())
  }

  @pacer.is_collection_due(@space, @roots.index_limit(), @watches.watched_count())
}

// Collects and then allocates, growing the heap if there's still no room.
fn Heap.collect_for(edit self, header: Header, size: Size, kept: [Ref?], is_early: Bool) -> u32
    fails OutOfMemory {
  spec is_ready = (old self).is_request(header, size, kept)

  claim before Space.grow(full, _) { not is_ready or full.is_full_for(size) }
  claim before Space.sweep_next(_, class) { sizes.is_class_for(size, class) }
  claim if is_ready {
    @is_intact() and @holds_all(kept) and @preserves(old self, kept)
  }

  claim if is_ready and fails { not @can_fit(size) and @has_no_garbage(old self, kept) }
  claim if is_ready and succeeds {
    @is_blank(result, header) and not (old self).is_retained(result, kept)
  }

  claim if is_ready and (old @space).has_room(size) {
    succeeds and @space.memory.size == old @space.memory.size
  }

  proof @reachable_are_marked(kept)
  @collect_keeping(kept)
  if not is_early { @pacer.note_forced(@space, size) }
  proof if is_ready and (old @space).has_room(size) { @space.keeps_room(old @space, size) }

  spec collected = self
  placed = @place(header, size)
  proof if is_ready { @preserves_still(collected, old self, kept) }
  if placed is some(address) { return address }
  @pacer.note_no_room(@space, size)

  spec refused = self
  address = @grow_for(header, size) else {
    @pacer.note_shortage(@space)
    fail OutOfMemory {}
  }

  proof if is_ready { @preserves_still(refused, old self, kept) }
  address
}

// Grows the heap and allocates in the new part, or does nothing if the limit is too low for that.
fn Heap.grow_for(edit self, header: Header, size: Size) -> u32? {
  spec is_ready = (old self).has_refused(header, size)

  claim before Space.grow(full, _) { not is_ready or full.is_full_for(size) }
  claim before Space.sweep_next(_, class) { sizes.is_class_for(size, class) }
  claim if result is none {
    identical(self, old self) and not @space.can_grow_for(size, @max_blocks)
  }

  claim if is_ready { @is_intact() }
  claim if is_ready and result is some(address) {
    @keeps_all(old self) and @is_blank(address, header) and not old @space.marks.contains(address)
  }

  @grow(try growth.blocks_to_add(@space.block_count(), @space.missing_blocks(size), @max_blocks))
  @pacer.note_growth(@space)
  spec grown = self
  address = @place(header, size) else panic("the heap has grown by enough")
  proof if is_ready { @keeps_survivors(grown, old self) }
  address
}

fn Heap.grow(edit self, blocks: Size) {
  require @space.block_count() + blocks <= @max_blocks
  claim if (old self).is_intact() { @is_intact() and @keeps_all(old self) }

  @space.grow(blocks)
  proof if (old self).is_intact() { integrity.spared_objects(old @space, @space, @shapes) }
  @marker.cover(@space.block_count())
}
