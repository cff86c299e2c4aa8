// A side bitmap, which is a set of addresses that's kept outside the heap.

import ./sizes { granule_size, words_per_block }

// One word of a bitmap covers this many bytes of the heap.
pub const word_span = 64 * granule_size

pub type Bitmap { words: List<u64> = [] }

pub fn Bitmap.new() -> Bitmap { Bitmap {} }

// Makes the bitmap cover this many blocks.
pub fn Bitmap.cover(edit self, block_count: Size) {
  @words.grow_to(block_count * words_per_block, 0)
}

pub fn Bitmap.has(self, address: u32) -> Bool {
  @words.get(address / word_span) is some(word) and (word & bit_of(address)) != 0
}

pub fn Bitmap.add(edit self, address: u32) { @words[address / word_span] |= bit_of(address) }

pub fn Bitmap.remove(edit self, address: u32) { @words[address / word_span] &= ~bit_of(address) }

pub fn Bitmap.clear(edit self) { @words.fill(0) }

pub fn Bitmap.word(self, index: Size) -> u64 { @words[index] }

pub fn Bitmap.count_in_block(self, block: Size) -> Int {
  @words.chunk(block, words_per_block).sum(word => word.count_ones())
}

pub fn Bitmap.first_in_block(self, block: Size) -> u32? {
  for word in block * words_per_block..(block + 1) * words_per_block {
    if @words[word] != 0 { return lowest_address(word, @words[word]) }
  }

  none
}

// Returns the address that the lowest of these bits stands for, in the word with this index.
pub fn lowest_address(word: Size, bits: u64) -> u32 {
  u32(word * word_span + bits.trailing_zeros() * granule_size)
}

fn bit_of(address: u32) -> u64 { u64(1) << (address / granule_size % 64) }
