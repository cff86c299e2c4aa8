// The simulated memory, and which parts of it are in use. It knows nothing of what objects hold.
//
// Memory is cut into blocks, and a block into slots of one size. An object is marked when it's
// allocated, so a slot is in use exactly when its address is marked, and there are no free lists.

import ./bitmap { Bitmap, lowest_address }
import ./sizes { SizeClass, block_size, class_count, max_slot_size, words_per_block }

// Says what each byte of the heap is used for.
pub data Usage {
  // The fields of objects.
  live: Int = 0,
  // Empty blocks, and unused slots.
  free: Int = 0,
  // Headers, padding, and the ends of blocks that are too short for a slot.
  overhead: Int = 0,
}

type Contents = empty | slots(SizeClass)
type Block { contents: Contents = :empty }

// Hands out the slots of one size. It works through a block one word of marks at a time, and
// `free_bits` has the slots of that word that are left.
type Pool { free_bits: u64 = 0, word: Size = 0, words_left: Size = 0 }

pub type Space {
  pub memory: List<u8> = [],
  pub readonly marks: Bitmap = Bitmap.new(),
  pub readonly usage: Usage = Usage {},
  pub readonly empty_blocks: Size = 0,
  blocks: List<Block> = [],
  pools: [Pool; class_count] = [Pool {}; class_count],
  // No block below this one is empty.
  search_start: Size = 0,
}

pub fn Space.new() -> Space { Space {} }

pub fn Space.block_count(self) -> Size { @blocks.size }

// Adds empty blocks at the end, so every address keeps its meaning.
pub fn Space.grow(edit self, count: Size) {
  require @blocks.size + count <= sizes.max_block_count

  @memory.reserve_exact(count * block_size)
  @memory.grow_by(count * block_size, 0)
  @blocks.grow_by(count, Block {})
  @marks.cover(@blocks.size)
  @empty_blocks += count
  @usage.free += count * block_size
}

// Returns the address of `size` bytes of zeros, or none if there's no room. The first
// `header_size` of them count as overhead.
pub fn Space.allocate(edit self, size: sizes.SmallSize, header_size: Size) -> u32? {
  class = sizes.class_for(size)
  if @pools[class].free_bits == 0 and not @refill(class) { return none }

  edit pool = @pools[class]
  address = lowest_address(pool.word, pool.free_bits)
  pool.free_bits &= pool.free_bits - 1
  @occupy(address, sizes.slot_size(class), size - header_size)
  address
}

fn Space.occupy(edit self, address: u32, slot_size: Int, field_size: Int) {
  @marks.add(address)
  @usage.free -= slot_size
  @usage.live += field_size
  @usage.overhead += slot_size - field_size
}

// Moves a pool on to the next word that has a free slot, and returns whether there was one.
fn Space.refill(edit self, class: SizeClass) -> Bool {
  while @pools[class].free_bits == 0 {
    if @pools[class].words_left > 0 {
      @pools[class].word += 1
      @pools[class].words_left -= 1
    } else {
      block = @start_block(class) else return false
      @pools[class].word = block * words_per_block
      @pools[class].words_left = words_per_block - 1
    }

    edit pool = @pools[class]
    pool.free_bits = sizes.slot_starts(class, pool.word) & ~@marks.word(pool.word)
  }

  true
}

// Cuts an empty block into slots.
fn Space.start_block(edit self, class: SizeClass) -> Size? {
  block = @search_start + try @blocks[@search_start..].find_where(it => it.contents is :empty)
  @search_start = block + 1
  @empty_blocks -= 1
  @memory.chunk(block, block_size).fill(0)
  @blocks[block].contents = :slots(class)
  @usage.free -= sizes.tail_size(class)
  @usage.overhead += sizes.tail_size(class)
  block
}
