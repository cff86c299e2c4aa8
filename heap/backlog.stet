// Where objects wait when the mark stack is full.
//
// It has a bit for every address, so it can't overflow in turn. It also lists the blocks that have
// any bit set, so finding the next object never means searching the heap.

import ./bitmap { Bitmap, granule_of }
import ./sizes { block_size, words_per_block }

// blocks[..block_count] are the blocks in which an object is waiting, each listed once.
pub type Backlog {
  pub readonly waiting: Bitmap = Bitmap.new(),
  blocks: List<u32> = [],
  block_count: Size = 0,
}
  claim @block_count <= @blocks.size and @waiting.word_count() == @blocks.size * words_per_block
  claim every block in @blocks { block < sizes.max_block_count }
  claim every address: Int {
    if @waiting.contains(address) {
      any i in 0..@block_count { @blocks[i] == address / block_size }
    }
  }
  claim every i in 0..@block_count {
    @blocks[i] < @blocks.size
      and (any address: Int {
        @waiting.contains(address) and address / block_size == @blocks[i]
      })
      and every j in 0..i { @blocks[j] != @blocks[i] }
  }

pub spec fn Backlog.covered_blocks(self) -> Int { @blocks.size }

pub fn Backlog.new() -> Backlog {
  claim result.waiting.is_empty()

  Backlog {}
}

// Makes room for every object in this many blocks.
pub fn Backlog.cover(edit self, block_count: Size) {
  claim @covered_blocks() >= block_count
  claim if (old @waiting).is_empty() { @waiting.is_empty() }

  @waiting.cover(block_count)
  @blocks.grow_to(block_count, 0)
}

pub fn Backlog.add(edit self, address: u32) {
  require address / block_size < @blocks.size

  // It can't overflow.
  claim never panics
  claim @waiting.ones() <= (old @waiting).ones() + 1
  claim every other: Int {
    @waiting.contains(other) == (other == granule_of(address) or (old @waiting).contains(other))
  }

  block = address / block_size
  if @waiting.first_in_block(block) is none {
    proof pigeonhole_in_range(@blocks[..@block_count] + [block], it => Int(it), 0, @blocks.size)
    @blocks[@block_count] = block
    @block_count += 1
  }

  @waiting.add(address)
  prove @waiting.contains(granule_of(address)) and granule_of(address) / block_size == block
}

pub fn Backlog.pop(edit self) -> u32? {
  claim never panics
  claim @waiting.ones() + Int(result is not none) <= (old @waiting).ones()
  claim if result is some(address) { (old @waiting).contains(address) } else { @waiting.is_empty() }
  claim every other: Int {
    @waiting.contains(other) == ((old @waiting).contains(other) and result != other)
  }

  if @block_count == 0 { return none }
  block = @blocks[@block_count - 1]
  address = @waiting.first_in_block(block) else panic("a listed block has an object waiting")
  @waiting.remove(address)
  if @waiting.first_in_block(block) is none { @block_count -= 1 }
  address
}
