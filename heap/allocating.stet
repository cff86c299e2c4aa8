// How a Heap finds room for a new object. growth.stet decides when it collects and when it grows.

part of marksweep

// Makes a blank object, collecting or growing if it has to. Returns none if neither makes room.
inline fn Heap.place_or_make_room(edit self, header: Header, size: Size, kept: [Ref?]) -> u32? {
  spec is_ready = (old self).is_request(header, size, kept)

  claim if is_ready { @has_answered(old self, header, size, kept, result) }
  claim if is_ready and (old @space).has_room(size) {
    @collections == old @collections or (old self).is_collection_due()
  }

  proof @reachable_are_marked(kept)
  if @is_collection_due() {
    return @collect_and_place(header, size, kept, is_early: true)
  }

  if @place(header, size) is some(address) { return address }
  @pacer.note_no_room(@space, size)

  spec swept = self
  proof if is_ready {
    swept.same_retained(old self, kept)
    prove every after: Heap {
      if after.preserves(swept, kept) { after.preserves(old self, kept) }
    } by {
      after.preserves_unswept(swept, old self, kept)
    }
  }

  proof @reachable_are_marked(kept)
  if @pacer.should_grow and @grow_and_place(header, size) is some(address) { return address }
  @collect_and_place(header, size, kept, is_early: false)
}

// Says whether an allocation should collect, even if there's room for it.
fn Heap.is_collection_due(self) -> Bool {
  // A program that watches nothing only has to if its survivors have been scattered.
  claim if result { @pacer.is_scattered or @watches.watch_list().size > 0 }

  // Whatever makes it due, the program has allocated enough to pay for a visit to every root.
  claim if result {
    @pacer.allocated_bytes(@space) >= growth.root_table_size(@roots.index_limit())
  }

  @pacer.is_collection_due(@space, @roots, @watches)
}

// Collects and then makes a blank object, growing the heap if there's still no room. An early
// collection is one that was due, and not one that a lack of room forced.
fn Heap.collect_and_place(
  edit self,
  header: Header,
  size: Size,
  kept: [Ref?],
  is_early: Bool,
) -> u32? {
  spec is_ready = (old self).is_request(header, size, kept)

  claim if is_ready { @has_answered(old self, header, size, kept, result) }

  proof @reachable_are_marked(kept)
  @collect_keeping(kept)
  if not is_early { @pacer.note_forced(@space, size) }
  proof if is_ready and (old @space).has_room(size) { @space.keeps_room(old @space, size) }

  spec collected = self
  placed = @place(header, size)
  proof if is_ready { @preserves_still(collected, old self, kept) }
  if placed is some(address) { return address }
  @pacer.note_no_room(@space, size)

  spec refused = self
  address = @grow_and_place(header, size) else {
    @pacer.note_shortage(@space)
    return none
  }

  proof if is_ready { @preserves_still(refused, old self, kept) }
  address
}

// Grows the heap and makes a blank object in the new part, or does nothing if the limit is too low.
fn Heap.grow_and_place(edit self, header: Header, size: Size) -> u32? {
  spec is_ready = (old self).has_refused(header, size)

  claim if result is none {
    identical(self, old self) and not @space.can_grow_for(size, @max_blocks)
  }

  claim if is_ready { @is_intact() }
  claim if is_ready and result is some(address) {
    @keeps_all(old self) and @is_blank(address, header) and not old @space.marks.contains(address)
  }

  @grow(try growth.blocks_to_add(@space.block_count(), @space.missing_blocks(size), @max_blocks))
  @pacer.note_growth(@space)
  spec grown = self
  address = @place(header, size) else panic("the heap has grown by enough")
  proof if is_ready { @keeps_survivors(grown, old self) }
  address
}

fn Heap.grow(edit self, blocks: Size) {
  require @space.block_count() + blocks <= @max_blocks
  claim if (old self).is_intact() { @is_intact() and @keeps_all(old self) }

  @space.grow(blocks)
  proof if (old self).is_intact() { integrity.spared_objects(old @space, @space, @shapes) }
  @marker.cover(@space.block_count())
}

// Makes a blank object in the room that the heap already has, or returns none if there isn't any.
inline fn Heap.place(edit self, header: Header, size: Size) -> u32? {
  spec is_ready = (old self).is_intact() and (old self).is_size_of(header, size)

  claim if is_ready { @is_intact() and @keeps_all(old self) }
  claim if is_ready {
    if result is some(address) {
      @is_blank(address, header) and not old @space.marks.contains(address)
    } else {
      not (old @space).has_room(size) and @space.is_full_for(size)
    }
  }

  claim if result is none { identical(@space.marks, old @space.marks) }
  claim if is_ready and result is none and (old @space).has_reclaimed_from(0) {
    @space.has_reclaimed_from(0)
  }

  claim @space.memory.size == old @space.memory.size and @collections == old @collections

  address = @space.allocate(size, header_size) else {
    proof if is_ready { integrity.spared_objects(old @space, @space, @shapes) }
    return none
  }

  spec given = @space
  objects.write_header(edit @space.memory, address, header)
  if @shapes[header.layout].has_weak_references { @add_weak_holder(address) }

  proof if is_ready {
    integrity.header_written(old @space, given, @space, @shapes, address, size)
  }

  address
}

// Gives a new object its first references.
inline fn Heap.write_references(edit self, address: u32, references: [Ref?]) {
  spec start = address + header_size
  spec end = start + references.size * objects.reference_size
  spec is_ready = (old self).is_intact()
    and (old self).holds_all(references)
    and old @space.marks.contains(address)
    and end <= view(old @space, old @shapes).bytes_start_of(address)

  claim if is_ready { @is_intact() }
  claim every other: Int {
    if is_ready and old @space.marks.contains(other) and other != address {
      @keeps(old self, other)
    }
  }

  claim @space.has_tables_of(old @space)
  claim objects.differs_only_in(old @space.memory, @space.memory, start, end)
  claim every index, target in references {
    word_at(@space.memory, start + index * objects.reference_size) == stored(target)
  }

  for index, target in references {
    // Each write leaves the heap sound.
    invariant @space.has_tables_of(old @space) and if is_ready { holds_objects(@space, @shapes) }

    // Only the references so far have been written.
    invariant objects.differs_only_in(
      old @space.memory,
      @space.memory,
      start,
      start + index * objects.reference_size,
    )

    // Each holds what it was given.
    invariant every done in 0..index {
      word_at(@space.memory, start + done * objects.reference_size) == stored(references[done])
    }

    at = Int(address) + header_size + index * objects.reference_size
    spec before = @space
    proof if is_ready {
      integrity.same_header(view(old @space, @shapes), view(@space, @shapes), address)
    }

    objects.write_reference(edit @space.memory, at, target?.address)
    proof if is_ready {
      integrity.reference_written(before, @space, @shapes, address, at)
    }
  }

  proof if is_ready {
    integrity.other_objects(old @space, @space, @shapes, address, start, end)
  }
}
