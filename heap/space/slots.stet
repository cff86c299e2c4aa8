// What the claims say about the marks in a block of slots. Nothing here runs.

part of space

// Says whether each mark in a block is at the start of a slot of this size.
spec fn marks_fit(marks: Bitmap, block: Int, class: SizeClass) -> Bool {
  every address: Int {
    if marks.contains(address) and address / block_size == block { is_slot_start(class, address) }
  }
}

// Says whether a byte is in one of this block's unmarked slots.
spec fn is_garbage(marks: Bitmap, block: Int, class: SizeClass, at: Int) -> Bool {
  slot = slot_around(class, at)
  at / block_size == block and slot >= 0 and not marks.contains(slot)
}

// The block's garbage below `end` has become zeros, and no other byte has changed.
spec fn is_wiped_below(
  before: [u8],
  after: [u8],
  marks: Bitmap,
  block: Int,
  class: SizeClass,
  end: Int,
) -> Bool {
  after.size == before.size and every at in 0..after.size {
    after[at] == if at < end and is_garbage(marks, block, class, at) { 0 } else { before[at] }
  }
}

// The marks that a sweep has yet to pass, in `bits` or a later word, are those from `start` on. The
// other marked slots end by then.
spec fn is_gap(
  marks: Bitmap,
  block: Int,
  class: SizeClass,
  start: Int,
  word: Int,
  bits: u64,
) -> Bool {
  block * block_size <= start <= (block + 1) * block_size - sizes.tail_size(class)
    and (every address: Int {
      if is_in_word(word, bits, address) { marks.contains(address) }
    })
    and every address: Int {
      if marks.contains(address) and address / block_size == block {
        if address / word_span > word or is_in_word(word, bits, address) {
          start <= address
        } else {
          address + sizes.slot_size(class) <= start
        }
      }
    }
}

// Counting the marks says whether a block is full.
proof fn count_shows_room(marks: Bitmap, block: Size, class: SizeClass) {
  spec first = block * words_per_block
  spec count = marks.count_in_words(first, first + words_per_block)

  require block < sizes.max_block_count, marks_fit(marks, block, class)

  claim count <= sizes.slots_per_block(class)
  claim if count == sizes.slots_per_block(class) {
    every address: Int {
      if is_slot_start(class, address) and address / block_size == block { marks.contains(address) }
    }
  }

  counts_of_words(marks, block, class, words_per_block)
  sizes.starts_add_up(class)
}

proof fn counts_of_words(marks: Bitmap, block: Size, class: SizeClass, words: Int) {
  spec first = block * words_per_block
  spec count = marks.count_in_words(first, first + words)

  require block < sizes.max_block_count,
    marks_fit(marks, block, class),
    0 <= words <= words_per_block
  decreases words

  claim count <= sizes.count_starts(class, words)
  claim if count == sizes.count_starts(class, words) {
    every address: Int {
      if is_slot_start(class, address) and first <= address / word_span < first + words {
        marks.contains(address)
      }
    }
  }

  if words > 0 {
    counts_of_words(marks, block, class, words - 1)
    word = first + words - 1
    starts = sizes.slot_starts(class, word)
    bitmap.compare_word(marks, word, starts)
  }
}
