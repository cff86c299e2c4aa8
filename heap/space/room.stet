// What the claims say about whether a request would fit. Nothing here runs.

part of space

// The heap may grow for a request only if this is true.
pub spec fn Space.is_full_for(self, size: Int) -> Bool {
  not @has_room(size)
    and not (any stage in @stages { stage is :unswept(class) and sizes.is_class_for(size, class) })
}

// Says whether any block could take this many bytes, whether or not it has been swept. This looks
// at the blocks and their marks, and not at the lists or the counts that `allocate` goes by.
pub spec fn Space.has_room(self, size: Int) -> Bool {
  if 1 <= size <= max_slot_size { return @has_room_in(sizes.class_for(size)) }
  any first in 0..@blocks.size { is_empty_run(@blocks, first, size.ceil_div(block_size)) }
}

// Says whether new blocks, with any empty ones before them, could take this many bytes.
pub spec fn Space.can_grow_for(self, size: Int, limit: Int) -> Bool {
  any first in 0..=@blocks.size {
    @blocks.size < first + size.ceil_div(block_size) <= limit
      and is_empty_run(@blocks, first, @blocks.size - first)
  }
}

spec fn Space.has_room_in(self, class: SizeClass) -> Bool {
  (any address: Int { is_unused_slot(@marks, @blocks, class, address) })
    or any block in @blocks { block.contents is :empty }
}

spec fn is_unused_slot(marks: Bitmap, blocks: [Block], class: SizeClass, address: Int) -> Bool {
  is_slot_start(class, address)
    and address / block_size < blocks.size
    and blocks[address / block_size].contents == :slots(class)
    and not marks.contains(address)
}

spec fn is_empty_run(blocks: [Block], first: Int, count: Int) -> Bool {
  0 <= first
    and first + count <= blocks.size
    and every block in first..first + count { blocks[block].contents is :empty }
}

// The lists and the counts lead to all the room that there is.
pub spec fn Space.loses_no_room(self) -> Bool { @loses_no_block() and @loses_no_slot(none) }

spec fn Space.loses_no_block(self) -> Bool {
  @empty_blocks == empty_count(@blocks) and searches_miss_nothing(@search_starts, @blocks)
}

pub spec fn Space.count_empty(self) -> Int { empty_count(@blocks) }

spec fn empty_count(blocks: [Block]) -> Int { blocks.count(block => block.contents is :empty) }

spec fn searches_miss_nothing(search_starts: [u32], blocks: [Block]) -> Bool {
  search_starts.size == blocks.size and every index, start in search_starts {
    every first in 0..start { has_used_block(blocks, first, first + index + 1) }
  }
}

spec fn has_used_block(blocks: [Block], from: Int, to: Int) -> Bool {
  any block in max(from, 0)..min(to, blocks.size) { blocks[block].contents is not :empty }
}

// Each unused slot is in a listed block, or ahead of its pool, or in the block that's been `taken`.
spec fn Space.loses_no_slot(self, taken: Size?) -> Bool {
  every class: SizeClass {
    every address: Int {
      if is_unused_slot(@marks, @blocks, class, address) {
        @stages.get(address / block_size) is some(:unswept(_) | :swept(_))
          or @pools[class].will_reach(address)
          or taken == address / block_size
      }
    }
  }
}

spec fn Pool.will_reach(self, address: Int) -> Bool {
  is_in_word(@word, @free_bits, address) or @word < address / word_span <= @word + @words_left
}

// Each block from this one on that has no marked object in it counts as empty.
pub spec fn Space.has_reclaimed_from(self, first: Int) -> Bool {
  every index, block in @blocks {
    index < first or match block.contents {
      :empty => true
      :slots(_) => any address: Int { @marks.contains(address) and address / block_size == index }
      :part_of(object) => @marks.contains(bitmap.granule_of(object))
    }
  }
}

// Each block has the contents that it had, or is empty.
pub spec fn Space.has_only_emptied(self, before: Space) -> Bool {
  @blocks.size == before.blocks.size and every index, block in @blocks {
    block.contents is :empty or block.contents == before.blocks[index].contents
  }
}

// Whatever fitted before a collection fits after it.
pub proof fn Space.keeps_room(self, before: Space, size: Int) {
  require @has_only_emptied(before), before.has_room(size)
  require every address: Int {
    if @marks.contains(address) { before.marks.contains(address) }
  }

  claim @has_room(size)
}

// No slot of this size is unused, and every block has a marked object.
spec fn Space.is_packed(self, class: SizeClass) -> Bool {
  @has_reclaimed_from(0) and not @has_room_in(class)
}

proof fn runs_are_counted(blocks: [Block], count: Size) {
  claim every first in 0..blocks.size {
    if is_empty_run(blocks, first, count) { empty_count(blocks) >= count }
  } by {
    prove blocks == blocks[..first] + blocks[first..first + count] + blocks[first + count..]
    prove empty_count(blocks[first..first + count]) == count
  }
}

// A run of empty blocks has been given contents, and the other blocks are as they were.
spec fn has_filled(before: [Block], after: [Block], first: Int, count: Int) -> Bool {
  after.size == before.size and is_empty_run(before, first, count) and every index, block in after {
    if first <= index < first + count {
      block.contents is not :empty
    } else {
      block == before[index]
    }
  }
}

proof fn run_is_filled(before: [Block], after: [Block], first: Int, count: Int) {
  require count >= 0, has_filled(before, after, first, count)
  claim empty_count(after) == empty_count(before) - count
}
