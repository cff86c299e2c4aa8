// What the claims say about the bytes that are waiting to be swept. Nothing here runs.

part of space

// The unused slots of the unswept blocks below `end`, in bytes.
spec fn unswept_below(marks: Bitmap, stages: [Stage], end: Int) -> Int {
  if end <= 0 {
    0
  } else {
    unswept_below(marks, stages, end - 1) + unswept_in(marks, stages, end - 1)
  }
}

spec fn unswept_in(marks: Bitmap, stages: [Stage], block: Int) -> Int {
  if stages.get(block) is some(:unswept(class)) { unused_in(marks, block, class) } else { 0 }
}

spec fn unused_in(marks: Bitmap, block: Int, class: SizeClass) -> Int {
  marked = marks.count_in_words(block * words_per_block, (block + 1) * words_per_block)
  (sizes.slots_per_block(class) - marked) * sizes.slot_size(class)
}

pub spec fn Space.count_unswept(self) -> Int { @stages.count(stage => stage is :unswept(_)) }

spec fn Space.unswept_bytes(self) -> Int { unswept_below(@marks, @stages, sizes.max_block_count) }

proof fn none_unswept(marks: Bitmap, stages: [Stage], end: Int) {
  require every stage in stages { stage is not :unswept(_) }
  claim unswept_below(marks, stages, end) == 0
}

// A change to one block's stage and marks changes the total by that block's part.
proof fn one_block_differs(before: Space, after: Space, block: Int) {
  spec change =
    unswept_in(after.marks, after.stages, block) - unswept_in(before.marks, before.stages, block)

  require 0 <= block < sizes.max_block_count
  require every other in 0..sizes.max_block_count {
    other == block
      or (after.stages.get(other) else Stage.unlisted)
        == (before.stages.get(other) else Stage.unlisted)
  }

  require every word: Int {
    word / words_per_block == block or after.marks.bits(word) == before.marks.bits(word)
  }

  claim after.unswept_bytes() == before.unswept_bytes() + change

  prove every other in 0..sizes.max_block_count {
    other == block
      or unswept_in(after.marks, after.stages, other)
        == unswept_in(before.marks, before.stages, other)
  }

  prove every end in 0..sizes.max_block_count + 1 {
    unswept_below(after.marks, after.stages, end)
      == unswept_below(before.marks, before.stages, end) + if block < end { change } else { 0 }
  }
}
