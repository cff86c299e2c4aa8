// The heap's geometry: how large a block is, and the sizes of slot that one can be cut into.

pub const block_size = 4096

// Every slot starts at a multiple of this, so a side bitmap needs one bit for each granule.
pub const granule_size = 8

// A block's part of a side bitmap is this many words.
pub const words_per_block = block_size / granule_size / 64

// An address is 32 bits, which limits a heap to 4 GiB.
pub const max_heap_size = 1 << 32
pub const max_block_count = max_heap_size / block_size

pub const class_count = 26
pub const max_slot_size = 2048

pub type SizeClass = u8 where it < class_count
pub type SmallSize = Int where 1 <= it <= max_slot_size

// From 288 up, each size is the largest that fits a block some number of times.
const slot_sizes: [u16; class_count] = [
  16, 24, 32, 40, 48, 56, 64, 80, 96, 112, 128, 160, 192, 224, 256, 288, 336, 408, 448, 512, 584,
  680, 816, 1024, 1360, 2048,
]

// The sizes rise, so the first that holds an object is the smallest.
claim every class in 1..class_count { slot_sizes[class - 1] < slot_sizes[class] }

const class_by_granules: List<SizeClass> = List.filled_by(max_slot_size / granule_size + 1, n => {
  SizeClass(slot_sizes.count(size => size < n * granule_size))
})

const start_masks: List<u64> = build_start_masks()

pub fn slot_size(class: SizeClass) -> Int { slot_sizes[class] }

pub fn slots_per_block(class: SizeClass) -> Int { block_size / slot_size(class) }

// Returns the bytes at the end of a block that are too few for another slot.
pub fn tail_size(class: SizeClass) -> Int { block_size % slot_size(class) }

// Returns the class with the smallest slot that holds `size` bytes.
pub fn class_for(size: SmallSize) -> SizeClass {
  claim slot_size(result) >= size
  claim result == 0 or slot_size(result - 1) < size

  class_by_granules[(size + granule_size - 1) / granule_size]
}

// Returns the bits at which slots start, in one word of a side bitmap.
pub fn slot_starts(class: SizeClass, word: Size) -> u64 {
  claim every bit in 0..64 {
    has_bit(result, bit) == is_slot_start(class, (word * 64 + bit) * granule_size)
  }

  start_masks[Int(class) * words_per_block + word % words_per_block]
}

fn build_start_masks() -> List<u64> {
  var masks = List.filled(class_count * words_per_block, u64(0))
  for class, size in slot_sizes {
    for slot in 0..block_size / size {
      granule = slot * size / granule_size
      masks[class * words_per_block + granule / 64] |= u64(1) << (granule % 64)
    }
  }

  masks
}

// The claims about slots are written in these terms.

pub spec fn is_class_for(size: Int, class: SizeClass) -> Bool {
  1 <= size <= max_slot_size and class == class_for(size)
}

pub spec fn is_slot_start(class: SizeClass, address: Int) -> Bool {
  opaque

  claim if result { address >= 0 and address % granule_size == 0 }
  claim if result {
    address % block_size + slot_size(class) <= block_size - tail_size(class)
  }

  offset = address % block_size
  address >= 0 and offset % slot_size(class) == 0 and offset + slot_size(class) <= block_size
}

// The start of the slot that a byte is in, or -1 for one in its block's tail.
pub spec fn slot_around(class: SizeClass, at: Int) -> Int {
  opaque

  claim if at >= 0 and at % block_size < block_size - tail_size(class) {
    is_slot_start(class, result)
      and result <= at < result + slot_size(class)
      and result / block_size == at / block_size
  } else {
    result == -1
  }

  if at < 0 or at % block_size >= block_size - tail_size(class) { return -1 }
  at - at % block_size % slot_size(class)
}

pub proof fn slots_are_apart(class: SizeClass, low: Int, high: Int) {
  require is_slot_start(class, low), is_slot_start(class, high), low < high

  about is_slot_start(class, low), is_slot_start(class, high)
  claim low + slot_size(class) <= high
}

// The number of slots that start in a block's first words.
pub spec fn count_starts(class: SizeClass, words: Int) -> Int {
  require words <= words_per_block

  if words <= 0 {
    0
  } else {
    count_starts(class, words - 1) + slot_starts(class, words - 1).count_ones()
  }
}

pub proof fn starts_add_up(class: SizeClass) {
  claim count_starts(class, words_per_block) == slots_per_block(class)
}
