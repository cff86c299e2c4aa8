// What the claims say about who each byte belongs to. Nothing here runs.

part of space

// The address of the slot or the run that a byte is in, or -1 if it's in neither. A byte has only
// one owner, so objects that each own their bytes can't overlap.
pub inline spec fn Space.owner(self, at: Int) -> Int { owner_in(@blocks, at) }

spec fn owner_in(blocks: [Block], at: Int) -> Int {
  if not 0 <= at < blocks.size * block_size { return -1 }
  match blocks[at / block_size].contents {
    :empty => -1
    :slots(class) => slot_around(class, at)
    :part_of(object) => Int(object)
  }
}

// Each byte of a slot or a run that was marked still has its owner and its value.
pub spec fn Space.spares(self, before: Space) -> Bool {
  @memory.size >= before.memory.size and every at in 0..before.memory.size {
    if before.marks.contains(before.owner(at)) {
      @owner(at) == before.owner(at) and @memory[at] == before.memory[at]
    }
  }
}

// Says whether two spaces differ at most in their memory.
pub spec fn Space.has_tables_of(self, other: Space) -> Bool {
  identical(self, Space { ..other, memory: @memory })
}

// These bytes are zeros, and belong to the address, which is the only one to have been marked.
pub spec fn Space.has_given(self, before: Space, address: Int, size: Int) -> Bool {
  not before.marks.contains(address)
    and (every other: Int {
      @marks.contains(other) == (other == address or before.marks.contains(other))
    })
    and 0 <= address <= @memory.size - size
    and @has_right_slot(address, size)
    and every at in address..address + size { @owner(at) == address and @memory[at] == 0 }
}

// Unless it's too large for any, an object of this size is in the smallest slot that holds it.
pub spec fn Space.has_right_slot(self, address: Int, size: Int) -> Bool {
  size > max_slot_size
    or (@blocks.get(address / block_size) is some(block)
      and block.contents is :slots(class)
      and sizes.is_class_for(size, class))
}

// Whatever a pool hands out next is a whole slot that's unmarked and blank, and the bytes that are
// counted as unswept are those that sweeping will free.
pub spec fn Space.is_sound(self) -> Bool {
  @memory.size == @blocks.size * block_size
    and @usage.unswept == @unswept_bytes()
    and marks_are_placed(@marks, @blocks)
    and cursors_are_right(@pools, @marks, @blocks, @stages)
    and every at in 0..@memory.size {
      if is_free(@marks, @blocks, @stages, at) { @memory[at] == 0 }
    }
}

spec fn marks_are_placed(marks: Bitmap, blocks: [Block]) -> Bool {
  every address: Int {
    if marks.contains(address) { owner_in(blocks, address) == address }
  }
}

// Says whether a byte is in an unmarked slot that isn't waiting to be swept.
spec fn is_free(marks: Bitmap, blocks: [Block], stages: [Stage], at: Int) -> Bool {
  block = at / block_size
  0 <= at
    and block < min(blocks.size, stages.size)
    and blocks[block].contents is :slots(class)
    and stages[block] is not :unswept(_)
    and is_garbage(marks, block, class, at)
}

spec fn cursors_are_right(
  pools: [Pool; class_count],
  marks: Bitmap,
  blocks: [Block],
  stages: [Stage],
) -> Bool {
  every class: SizeClass {
    pool = pools[class]
    if not pool.is_idle() {
      is_open(blocks, stages, pool.word / words_per_block, class)
        and pool.word % words_per_block + pool.words_left < words_per_block
        and every address: Int {
          if is_in_word(pool.word, pool.free_bits, address) {
            is_slot_start(class, address) and not marks.contains(address)
          }
        }
    }
  }
}

spec fn Pool.is_idle(self) -> Bool { @free_bits == 0 and @words_left == 0 }

// Says whether a pool may work through this block.
spec fn is_open(blocks: [Block], stages: [Stage], block: Int, class: SizeClass) -> Bool {
  0 <= block < min(blocks.size, stages.size)
    and blocks[block].contents == :slots(class)
    and stages[block] is :unlisted
}

// Says whether each block from this one on is empty, full or waiting to be swept.
spec fn Space.is_settled_from(self, block: Int) -> Bool {
  every at in block * block_size..@blocks.size * block_size {
    not is_free(@marks, @blocks, @stages, at)
  }
}

proof fn marks_fit_their_block(marks: Bitmap, blocks: [Block], block: Size, class: SizeClass) {
  require marks_are_placed(marks, blocks),
    block < blocks.size,
    blocks[block].contents == :slots(class)
  claim marks_fit(marks, block, class)
}
