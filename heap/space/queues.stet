// What the claims say about the pools' lists of blocks. Nothing here runs.

part of space

// A collection lists blocks from the last one down. This says how far it has got.
spec fn Space.is_listed_from(self, first: Int) -> Bool {
  every block, stage in @stages {
    stage is :unlisted or (block >= first and stage is :unswept(_))
  }
}

// How many more blocks the pools could move on to.
spec fn Space.blocks_ahead(self) -> Int {
  @empty_blocks + @stages.count(stage => stage is not :unlisted)
}

spec fn stages_match(stages: [Stage], blocks: [Block]) -> Bool {
  every block in 0..min(stages.size, blocks.size) {
    match stages[block] {
      :unlisted => true
      :unswept(class) | :swept(class) => blocks[block].contents == :slots(class)
    }
  }
}

// Blocks are swept from the lowest up, so one list rises and the other falls.
spec fn links_are_right(stages: [Stage], blocks: [Block]) -> Bool {
  every block in 0..min(stages.size, blocks.size) {
    match stages[block] {
      :unlisted => true
      :unswept(class) => is_next_above(stages, class, block, blocks[block].next)
      :swept(class) => is_next_below(stages, class, block, blocks[block].next)
    }
  }
}

spec fn firsts_are_right(stages: [Stage], pools: [Pool; class_count]) -> Bool {
  every class: SizeClass {
    is_next_above(stages, class, -1, pools[class].first_unswept)
      and is_next_below(stages, class, stages.size, pools[class].first_swept)
      and (pools[class].first_swept else -1) < (pools[class].first_unswept else stages.size)
  }
}

// Says whether `link` is the lowest unswept block of this size above `block`.
spec fn is_next_above(stages: [Stage], class: SizeClass, block: Int, link: u32?) -> Bool {
  (if link is some(next) {
    block < next < stages.size and stages[next] == :unswept(class)
  } else {
    true
  })
    and every other in 0..stages.size {
      if other > block and stages[other] == :unswept(class) { link is some(next) and next <= other }
    }
}

// Says whether `link` is the highest swept block of this size below `block`.
spec fn is_next_below(stages: [Stage], class: SizeClass, block: Int, link: u32?) -> Bool {
  (if link is some(next) {
    next < min(block, stages.size) and stages[next] == :swept(class)
  } else {
    true
  })
    and every other in 0..stages.size {
      if other < block and stages[other] == :swept(class) { link is some(next) and next >= other }
    }
}
