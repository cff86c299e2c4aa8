// A side bitmap, which is a set of addresses that's kept outside the heap.

import ./sizes { block_size, granule_size, max_heap_size, words_per_block }

// One word of a bitmap covers this many bytes of the heap.
pub const word_span = 64 * granule_size

pub type Bitmap { words: List<u64> = [] }

// The set that the words stand for. Only the start of a granule can be in it.
pub spec fn Bitmap.contains(self, address: Int) -> Bool {
  opaque

  claim if result { 0 <= address < max_heap_size and address % granule_size == 0 }

  0 <= address < max_heap_size
    and address % granule_size == 0
    and @words.get(address / word_span) is some(word)
    and has_bit(word, address / granule_size % 64)
}

pub fn Bitmap.word_count(self) -> Size { @words.size }

// How many bits are set, and how many aren't.
pub spec fn Bitmap.ones(self) -> Int {
  claim result >= 0

  @words.sum(word => word.count_ones())
}

pub spec fn Bitmap.zeros(self) -> Int {
  claim result >= 0

  @words.sum(word => 64 - word.count_ones())
}

pub spec fn Bitmap.is_empty(self) -> Bool {
  every address: Int { not @contains(address) }
}

pub inline spec fn granule_of(address: Int) -> Int { address - address % granule_size }

pub fn Bitmap.new() -> Bitmap {
  claim result.is_empty() and result.word_count() == 0

  Bitmap {}
}

// Makes the bitmap cover this many blocks.
pub fn Bitmap.cover(edit self, block_count: Size) {
  claim @word_count() == max((old self).word_count(), block_count * words_per_block)
  claim every word: Int { @bits(word) == (old self).bits(word) }
  claim every address: Int { @contains(address) == (old self).contains(address) }

  @words.grow_to(block_count * words_per_block, 0)
}

pub fn Bitmap.has(self, address: u32) -> Bool {
  claim result == @contains(granule_of(address))

  @words.get(address / word_span) is some(word) and (word & bit_of(address)) != 0
}

pub fn Bitmap.add(edit self, address: u32) {
  claim @ones() <= (old self).ones() + 1
  claim if not (old self).has(address) { @zeros() < (old self).zeros() }
  claim every word: Int {
    word == address / word_span or @bits(word) == (old self).bits(word)
  }

  claim every other: Int {
    @contains(other) == (other == granule_of(address) or (old self).contains(other))
  }

  @words[address / word_span] |= bit_of(address)
}

pub fn Bitmap.remove(edit self, address: u32) {
  claim if (old self).has(address) { @ones() < (old self).ones() }
  claim every other: Int {
    @contains(other) == (other != granule_of(address) and (old self).contains(other))
  }

  @words[address / word_span] &= ~bit_of(address)
}

pub fn Bitmap.clear(edit self) {
  claim @is_empty()

  @words.fill(0)
}

// Removes each address that isn't in `other`, which has to cover at least as many blocks.
pub fn Bitmap.intersect(edit self, other: Bitmap) {
  claim every address: Int {
    @contains(address) == ((old self).contains(address) and other.contains(address))
  }

  for index in 0..@words.size { @words[index] &= other.words[index] }
}

pub fn Bitmap.word(self, index: Size) -> u64 {
  claim result == @bits(index)
  claim every address: Int {
    is_in_word(index, result, address) == (@contains(address) and address / word_span == index)
  }

  @words[index]
}

pub fn Bitmap.count_in_block(self, block: Size) -> Int {
  claim if result > 0 and block < max_heap_size / block_size {
    any address: Int { @contains(address) and address / block_size == block }
  }

  claim result == @count_in_words(block * words_per_block, (block + 1) * words_per_block)

  prove every word in block * words_per_block..(block + 1) * words_per_block {
    if @bits(word) != 0 and block < max_heap_size / block_size {
      @contains(word * word_span + @bits(word).trailing_zeros() * granule_size)
    }
  }

  @words.chunk(block, words_per_block).sum(word => word.count_ones())
}

pub fn Bitmap.first_in_block(self, block: Size) -> u32? {
  claim if result is some(address) { @contains(address) and address / block_size == block }
  claim if result is none {
    every address: Int {
      if @contains(address) { address / block_size != block }
    }
  }

  for word in block * words_per_block..(block + 1) * words_per_block {
    if @words[word] != 0 { return lowest_address(word, @words[word]) }
  }

  none
}

// Returns the address that the lowest of these bits stands for, in the word with this index.
pub fn lowest_address(word: Size, bits: u64) -> u32 {
  claim if bits != 0 {
    is_in_word(word, bits, result) and every address: Int {
      is_in_word(word, bits & (bits - 1), address)
          == (is_in_word(word, bits, address) and address != result)
        and (address >= result or not is_in_word(word, bits, address))
    }
  }

  u32(word * word_span + bits.trailing_zeros() * granule_size)
}

fn bit_of(address: u32) -> u64 { u64(1) << (address / granule_size % 64) }

// Says whether one of these bits stands for the address, in the word with this index.
pub spec fn is_in_word(word: Int, bits: u64, address: Int) -> Bool {
  claim if result { bits != 0 }

  0 <= address < max_heap_size
    and address % granule_size == 0
    and address / word_span == word
    and has_bit(bits, address / granule_size % 64)
}

pub spec fn Bitmap.bits(self, word: Int) -> u64 { @words.get(word) else 0 }

pub spec fn Bitmap.count_in_words(self, from: Int, to: Int) -> Int {
  decreases to - from
  claim result >= 0
  claim if result == 0 {
    every address: Int {
      if @contains(address) { not from <= address / word_span < to }
    }
  }

  if to <= from { 0 } else { @count_in_words(from, to - 1) + @bits(to - 1).count_ones() }
}

// If a word has nothing outside a mask, its count says whether it has all of the mask.
pub proof fn compare_word(bitmap: Bitmap, word: Size, mask: u64) {
  require word < max_heap_size / word_span
  require every bit in 0..64 {
    if bitmap.contains((word * 64 + bit) * granule_size) { has_bit(mask, bit) }
  }

  claim bitmap.bits(word).count_ones() <= mask.count_ones()
  claim if bitmap.bits(word).count_ones() == mask.count_ones() {
    every address: Int {
      if is_in_word(word, mask, address) { bitmap.contains(address) }
    }
  }

  fewer_bits(bitmap.bits(word), mask)
}

proof fn fewer_bits(bits: u64, mask: u64) {
  require every bit in 0..64 {
    if has_bit(bits, bit) { has_bit(mask, bit) }
  }

  claim bits.count_ones() <= mask.count_ones() by bits
  claim if bits.count_ones() == mask.count_ones() { bits == mask } by bits
}
