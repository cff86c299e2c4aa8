// A side bitmap, which is a set of addresses that's kept outside the heap.

import ./sizes { block_size, granule_size, max_heap_size, words_per_block }

// One word of a bitmap covers this many bytes of the heap.
pub const word_span = 64 * granule_size

pub type Bitmap { words: List<u64> = [] }

// The set that the words stand for. Only the start of a granule can be in it.
pub spec fn Bitmap.contains(self, address: Int) -> Bool {
  opaque

  claim if result { 0 <= address < max_heap_size and address % granule_size == 0 }

  0 <= address < max_heap_size
    and address % granule_size == 0
    and @words.get(address / word_span) is some(word)
    and has_bit(word, address / granule_size % 64)
}

pub spec fn Bitmap.is_empty(self) -> Bool {
  every address: Int { not @contains(address) }
}

pub inline spec fn granule_of(address: Int) -> Int { address - address % granule_size }

pub fn Bitmap.new() -> Bitmap {
  claim result.is_empty()

  Bitmap {}
}

// Makes the bitmap cover this many blocks.
pub fn Bitmap.cover(edit self, block_count: Size) {
  claim every address: Int { @contains(address) == (old self).contains(address) }

  @words.grow_to(block_count * words_per_block, 0)
}

pub fn Bitmap.has(self, address: u32) -> Bool {
  claim result == @contains(granule_of(address))

  @words.get(address / word_span) is some(word) and (word & bit_of(address)) != 0
}

pub fn Bitmap.add(edit self, address: u32) {
  claim every other: Int {
    @contains(other) == (other == granule_of(address) or (old self).contains(other))
  }

  @words[address / word_span] |= bit_of(address)
}

pub fn Bitmap.remove(edit self, address: u32) {
  claim every other: Int {
    @contains(other) == (other != granule_of(address) and (old self).contains(other))
  }

  @words[address / word_span] &= ~bit_of(address)
}

pub fn Bitmap.clear(edit self) {
  claim @is_empty()

  @words.fill(0)
}

pub fn Bitmap.word(self, index: Size) -> u64 { @words[index] }

pub fn Bitmap.count_in_block(self, block: Size) -> Int {
  @words.chunk(block, words_per_block).sum(word => word.count_ones())
}

pub fn Bitmap.first_in_block(self, block: Size) -> u32? {
  proved require block < max_heap_size / block_size
  claim if result is some(address) { @contains(address) and address / block_size == block }
  claim if result is none {
    every address: Int {
      if @contains(address) { address / block_size != block }
    }
  }

  for word in block * words_per_block..(block + 1) * words_per_block {
    if @words[word] != 0 { return lowest_address(word, @words[word]) }
  }

  none
}

// Returns the address that the lowest of these bits stands for, in the word with this index.
pub fn lowest_address(word: Size, bits: u64) -> u32 {
  u32(word * word_span + bits.trailing_zeros() * granule_size)
}

fn bit_of(address: u32) -> u64 { u64(1) << (address / granule_size % 64) }
