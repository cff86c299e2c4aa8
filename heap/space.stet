// The simulated memory, and which parts of it are in use. It knows nothing of what objects hold.
//
// Memory is cut into blocks, and a block into slots of one size. An object is marked when it's
// allocated, so a slot is in use exactly when its address is marked, and there are no free lists.
// Sweeping a block wipes its unmarked slots, and only then may they be handed out. An object that's
// too large for any slot gets a run of whole blocks.

part space/owners, space/queues, space/room, space/slots, space/totals

import ./bitmap { Bitmap, is_in_word, lowest_address, word_span }
import ./sizes {
  SizeClass, block_size, class_count, is_slot_start, max_slot_size, slot_around, words_per_block,
}

// Says what each byte of the heap is used for.
pub data Usage {
  // The fields of objects.
  live: Int = 0,
  // Empty blocks, and unused slots.
  free: Int = 0,
  // Headers, padding, and the ends of blocks that are too short for a slot.
  overhead: Int = 0,
  // Unused slots in the blocks that haven't been swept since the last collection.
  unswept: Int = 0,
}

// Each block of a large object holds that object's address.
type Contents = empty | slots(SizeClass) | part_of(u32)

// `next` links the block into one of its pool's two lists.
type Block { contents: Contents = :empty, next: u32? = none }

// Which of a pool's lists a block belongs in. Only proofs keep this.
type Stage = unlisted | unswept(SizeClass) | swept(SizeClass)

// Hands out the slots of one size. It works through a block one word of marks at a time, and
// `free_bits` has the slots of that word that are left.
type Pool {
  free_bits: u64 = 0,
  word: u32 = 0,
  words_left: Size = 0,
  // The blocks that it goes to next. Each has at least one unused slot.
  first_swept: u32? = none,
  first_unswept: u32? = none,
}

pub type Space {
  pub memory: List<u8> = [],
  pub readonly marks: Bitmap = Bitmap.new(),
  pub readonly usage: Usage = Usage {},
  pub readonly empty_blocks: Size = 0,
  pub readonly unswept_blocks: Size = 0,
  blocks: List<Block> = [],
  pools: [Pool; class_count] = [Pool {}; class_count],
  // No run of n empty blocks starts below search_starts[n - 1]. This keeps each search from going
  // over the same short gaps again.
  search_starts: List<u32> = [],
  stages: ProofOnly<List<Stage>> = proof_only([]),
}
  // Every block that's waiting to be swept, or swept and waiting to be used, is in its pool's list.
  claim @stages.size == @blocks.size <= sizes.max_block_count
  claim stages_match(@stages, @blocks)
  claim links_are_right(@stages, @blocks) and firsts_are_right(@stages, @pools)
  claim @unswept_blocks == @stages.count(stage => stage is :unswept(_))

// Says whether every byte of the memory is counted once.
pub spec fn Space.adds_up(self) -> Bool {
  total(@usage) == @memory.size and @memory.size == @blocks.size * block_size
}

spec fn total(usage: Usage) -> Int { usage.live + usage.free + usage.overhead + usage.unswept }

pub fn Space.new() -> Space { Space {} }

pub fn Space.block_count(self) -> Size { @blocks.size }

// Adds empty blocks at the end, so every address keeps its meaning.
pub fn Space.grow(edit self, count: Size) {
  require @blocks.size + count <= sizes.max_block_count
  claim if (old self).is_sound() and (old self).loses_no_room() { @loses_no_room() }
  claim if (old self).is_sound() { @is_sound() and @spares(old self) }
  claim every address: Int { @marks.contains(address) == (old @marks).contains(address) }

  @memory.reserve_exact(count * block_size)
  @memory.grow_by(count * block_size, 0)
  @blocks.grow_by(count, Block {})
  @search_starts.grow_by(count, 0)
  @stages = proof_only(@stages + range_list(0, count).map(_ => Stage.unlisted))
  @marks.cover(@blocks.size)
  @empty_blocks += count
  @usage.free += count * block_size
  proof one_block_differs(old self, self, 0)
}

// Returns the bytes that are neither free nor waiting to be swept.
pub fn Space.used_bytes(self) -> Int { @usage.live + @usage.overhead }

// Returns how many blocks have to be added for `size` bytes to fit at the end.
pub fn Space.missing_blocks(self, size: Size) -> Size {
  claim every limit: Int {
    if @can_grow_for(size, limit) { @blocks.size + result <= limit }
  }

  count = size.ceil_div(block_size)
  last = @blocks.last_items(count)
  last_used = last.find_last_where(block => block.contents is not :empty) else -1
  count - (last.size - last_used - 1)
}

// Returns the address of `size` bytes of zeros, or none if there's no room. The first
// `header_size` of them count as overhead.
pub inline fn Space.allocate(edit self, size: Size, header_size: Size) -> u32? {
  claim if (old self).is_sound() and (old self).loses_no_room() { @loses_no_room() }
  claim if (old self).is_sound() and (old self).loses_no_room() and result is none {
    not (old self).has_room(size) and @is_full_for(size)
  }

  claim if (old self).is_sound() { @is_sound() and @spares(old self) }
  claim if result is some(address) {
    not (old self).is_sound() or @has_given(old self, address, size)
  } else {
    identical(@marks, old @marks)
  }

  claim if (old self).has_reclaimed_from(0) and not (old self).has_room(size) and result is none {
    @has_reclaimed_from(0)
  }

  claim before Space.sweep_next(_, class) { sizes.is_class_for(size, class) }
  claim if (old self).adds_up() { @adds_up() }

  if size > max_slot_size { return @allocate_large(size, header_size) }

  class = sizes.class_for(size)
  if @pools[class].free_bits == 0 and not @refill(class) { return none }

  spec was_sound = (old self).is_sound()
  edit pool = @pools[class]
  address = lowest_address(pool.word, pool.free_bits)
  prove if was_sound {
    is_slot_start(class, address) and not @marks.contains(address)
  }

  prove if was_sound {
    every at in address..address + size {
      slot_around(class, at) == address and is_free(@marks, @blocks, @stages, at)
    }
  }

  pool.free_bits &= pool.free_bits - 1
  @occupy(address, sizes.slot_size(class), size - header_size)
  address
}

fn Space.allocate_large(edit self, size: Size, header_size: Size) -> u32? {
  proved require size > max_slot_size
  claim if result is none { @blocks == old @blocks }
  claim if (old self).is_sound() and (old self).loses_no_room() { @loses_no_room() }
  claim if (old self).is_sound() and (old self).loses_no_room() and result is none {
    not (old self).has_room(size) and @is_full_for(size)
  }

  claim if (old self).is_sound() { @is_sound() and @spares(old self) }
  claim if result is some(address) {
    not (old self).is_sound() or @has_given(old self, address, size)
  } else {
    identical(@marks, old @marks)
  }

  claim if (old self).adds_up() { @adds_up() }

  count = size.ceil_div(block_size)
  proof runs_are_counted(@blocks, count)
  address = u32(try @take_run(count) * block_size)
  for edit block in @blocks[address / block_size..][..count] { block.contents = :part_of(address) }
  proof run_is_filled(old @blocks, @blocks, address / block_size, count)
  @occupy(address, count * block_size, size - header_size)
  address
}

fn Space.occupy(edit self, address: u32, slot_size: Int, field_size: Int) {
  spec before = self
  @marks.add(address)
  proof one_block_differs(before, self, address / block_size)
  @usage.free -= slot_size
  @usage.live += field_size
  @usage.overhead += slot_size - field_size
}

// Moves a pool on to the next word that has a free slot, and returns whether there was one.
fn Space.refill(edit self, class: SizeClass) -> Bool {
  claim if (old self).is_packed(class) { @is_packed(class) }
  claim if (old self).is_sound() and (old self).has_room_in(class) { @has_room_in(class) }
  claim if (old self).is_sound() and (old self).loses_no_room() {
    @loses_no_room() and (result or not @has_room_in(class))
  }

  claim if (old self).is_sound() { @is_sound() and @spares(old self) }
  claim identical(@marks, old @marks)
  claim if result { @pools[class].free_bits != 0 }
  claim result or @pools[class].first_unswept is none
  claim before Space.sweep_next(_, swept) { swept == class }
  claim if (old self).adds_up() { @adds_up() }

  while @pools[class].free_bits == 0 {
    decreases (@blocks_ahead(), @pools[class].words_left)
    invariant if (old self).is_sound() { @is_sound() and @spares(old self) }
    invariant if (old self).is_sound() and (old self).loses_no_room() { @loses_no_room() }

    if @pools[class].words_left > 0 {
      @pools[class].word += 1
      @pools[class].words_left -= 1
    } else {
      block = @next_block(class) else return false
      @pools[class].word = u32(block * words_per_block)
      @pools[class].words_left = words_per_block - 1
    }

    edit pool = @pools[class]
    pool.free_bits = sizes.slot_starts(class, pool.word) & ~@marks.word(pool.word)
  }

  true
}

// Returns a swept block that has a free slot. Empty blocks come last, since any size can use them.
fn Space.next_block(edit self, class: SizeClass) -> Size? {
  claim if result is not none { @blocks_ahead() < (old self).blocks_ahead() }
  claim if (old self).is_packed(class) { @is_packed(class) }
  claim if (old self).is_sound() and (old self).has_room_in(class) { @has_room_in(class) }
  claim if (old self).is_sound() and (old self).loses_no_room() {
    @loses_no_block() and @loses_no_slot(result)
  }

  claim if (old self).is_sound()
      and (old self).loses_no_room()
      and result is none
      and old @pools[class].is_idle() {
    not @has_room_in(class)
  }

  claim if (old self).is_sound() { @is_sound() and @spares(old self) }
  claim identical(@marks, old @marks)
  claim if result is some(block) { is_open(@blocks, @stages, block, class) }
  claim if result is none { @pools[class].first_unswept is none }
  claim before Space.sweep_next(_, swept) { swept == class }
  claim if (old self).adds_up() { @adds_up() }

  if @pools[class].first_swept is none { _ = @sweep_next(class) }
  block = @pools[class].first_swept else return @start_block(class)
  spec before = self
  @pools[class].first_swept = @blocks[block].next
  @stages = proof_only(@stages.with_item_at(block, :unlisted))
  proof one_block_differs(before, self, block)
  block
}

// Cuts an empty block into slots.
fn Space.start_block(edit self, class: SizeClass) -> Size? {
  claim if (old self).is_packed(class) { @is_packed(class) }
  claim if (old self).is_sound() and (old self).has_room_in(class) { @has_room_in(class) }
  claim if (old self).is_sound() and (old self).loses_no_room() {
    @loses_no_block() and @loses_no_slot(result)
  }

  claim if (old self).loses_no_room() and result is none {
    every block in @blocks { block.contents is not :empty }
  }

  claim if (old self).is_sound() { @is_sound() and @spares(old self) }
  claim identical(@marks, old @marks)
  claim if result is some(block) { is_open(@blocks, @stages, block, class) }
  claim @pools == old @pools
  claim if (old self).adds_up() { @adds_up() }

  block = try @take_run(1)
  @blocks[block].contents = :slots(class)
  prove is_unused_slot(@marks, @blocks, class, block * block_size) or not (old self).is_sound()
  @usage.free -= sizes.tail_size(class)
  @usage.overhead += sizes.tail_size(class)
  block
}

// Wipes the lowest run of `count` empty blocks, and returns its first. The caller gives them their
// contents.
fn Space.take_run(edit self, count: Size) -> Size? {
  if count > @empty_blocks { return none }
  first = try find_run(@blocks, @search_starts[count - 1], count)
  @search_starts[count - 1] = u32(first + count)
  @empty_blocks -= count
  @memory[first * block_size..(first + count) * block_size].fill(0)
  first
}

fn find_run(blocks: [Block], from: Size, count: Size) -> Size? {
  claim if result is some(first) { from <= first and is_empty_run(blocks, first, count) }
  claim every start in from..(result else blocks.size) { not is_empty_run(blocks, start, count) }

  var first = from
  while first + count <= blocks.size {
    // Each run that's been skipped has a used block in it.
    invariant every start in from..first { not is_empty_run(blocks, start, count) }

    run = blocks[first..first + count]
    last_used = run.find_last_where(block => block.contents is not :empty) else return first
    first += last_used + 1
  }

  none
}

// Starts a collection, which goes on with `mark` and has to end with `classify_all`. None of those
// sweeps, or writes in the memory.
pub fn Space.unmark_all(edit self) { @marks.clear() }

// Adds the marks that `trace` sets, which returns the size of their objects' fields.
pub fn Space.mark(edit self, trace: fn([u8], edit Bitmap) -> Int) -> Int {
  trace(@memory, edit @marks)
}

// Starts the pools and the counts again from the marks. `live` is the size of their objects'
// fields.
pub fn Space.classify_all(edit self, live: Int) {
  spec is_placed =
    old @memory.size == old @blocks.size * block_size and marks_are_placed(old @marks, old @blocks)
  claim if is_placed and old @search_starts.size == old @blocks.size { @loses_no_room() }
  claim @has_reclaimed_from(0) and @has_only_emptied(old self)
  claim if is_placed { @is_sound() and @spares(old self) }
  claim identical(@marks, old @marks) and @memory == old @memory
  claim if (old self).adds_up() { @adds_up() }

  @pools.fill(Pool {})
  @search_starts.fill(0)
  @empty_blocks = 0
  @unswept_blocks = 0
  @usage = Usage {}
  @stages = proof_only(@stages.map(_ => Stage.unlisted))
  proof none_unswept(@marks, @stages, sizes.max_block_count)

  // In reverse, so that each list starts at its lowest block.
  for block in reverse 0..@blocks.size {
    invariant total(@usage) == (@blocks.size - block) * block_size
    invariant @is_listed_from(block) and @has_only_emptied(old self)
    invariant @empty_blocks == empty_count(@blocks[block..]) and @has_reclaimed_from(block)
    invariant every pool in @pools { pool.is_idle() }
    invariant if is_placed {
      marks_are_placed(@marks, @blocks)
        and @spares(old self)
        and @is_settled_from(block)
        and @usage.unswept == @unswept_bytes()
    }

    @classify(block)
  }

  // So far, the whole of each marked slot or run has been counted as overhead.
  @usage.overhead -= live
  @usage.live = live
  prove if is_placed {
    every class: SizeClass {
      every address: Int {
        if is_unused_slot(@marks, @blocks, class, address) {
          is_garbage(@marks, address / block_size, class, address)
            and not is_free(@marks, @blocks, @stages, address)
        }
      }
    }
  }
}

// Finds from its marks whether a block is empty, full or waiting to be swept.
fn Space.classify(edit self, block: Size) {
  proved require block < @blocks.size and @is_listed_from(block + 1)
  claim @is_listed_from(block) and @has_only_emptied(old self)
  claim @blocks.size == old @blocks.size and @blocks[block + 1..] == (old @blocks)[block + 1..]
  claim @empty_blocks == old @empty_blocks + Int(@blocks[block].contents is :empty)
  claim if (old self).has_reclaimed_from(block + 1) { @has_reclaimed_from(block) }
  claim if every pool in old @pools { pool.is_idle() } {
    every pool in @pools { pool.is_idle() }
  }

  claim if marks_are_placed(old @marks, old @blocks)
      and (old self).is_settled_from(block + 1)
      and old @usage.unswept == (old self).unswept_bytes() {
    marks_are_placed(@marks, @blocks)
      and @spares(old self)
      and @is_settled_from(block)
      and @usage.unswept == @unswept_bytes()
  }

  claim total(@usage) == total(old @usage) + block_size

  proof if marks_are_placed(@marks, @blocks) and @blocks[block].contents is :slots(class) {
    marks_fit_their_block(@marks, @blocks, block, class)
    count_shows_room(@marks, block, class)
  }

  marked = match @blocks[block].contents {
    :empty => 0
    :slots(_) => @marks.count_in_block(block)
    :part_of(object) => Int(@marks.has(object))
  }

  if marked == 0 { @blocks[block].contents = :empty }

  match @blocks[block].contents {
    :empty => {
      @empty_blocks += 1
      @usage.free += block_size
    }
    :part_of(_) => @usage.overhead += block_size
    :slots(class) => {
      unused = (sizes.slots_per_block(class) - marked) * sizes.slot_size(class)
      @usage.unswept += unused
      @usage.overhead += block_size - unused
      if unused > 0 {
        @blocks[block].next = replace(edit @pools[class].first_unswept, u32(block))
        @unswept_blocks += 1
        @stages = proof_only(@stages.with_item_at(block, :unswept(class)))
        proof one_block_differs(old self, self, block)
      }
    }
  }
}

pub fn Space.sweep_all(edit self) {
  claim if (old self).is_sound() and (old self).loses_no_room() { @loses_no_room() }
  claim if (old self).is_sound() { @is_sound() and @spares(old self) }
  claim identical(@marks, old @marks)
  claim @unswept_blocks == 0
  claim if (old self).is_sound() { @usage.unswept == 0 }
  claim if (old self).adds_up() { @adds_up() }

  for class in 0..class_count {
    // The smaller sizes have no block left to sweep.
    invariant every done in 0..class { @pools[done].first_unswept is none }

    // No object has been harmed.
    invariant if (old self).is_sound() { @is_sound() and @spares(old self) }

    // No room has been lost.
    invariant if (old self).is_sound() and (old self).loses_no_room() { @loses_no_room() }

    while @sweep_next(SizeClass(class)) { decreases @unswept_blocks }
  }

  prove every stage in @stages { stage is not :unswept(_) }
}

// Sweeps one block of this size, and returns false if there was none.
fn Space.sweep_next(edit self, class: SizeClass) -> Bool {
  claim if (old self).is_packed(class) { @is_packed(class) }
  claim if (old self).is_sound() and (old self).loses_no_room() { @loses_no_room() }
  claim if (old self).has_room_in(class) { @has_room_in(class) }
  claim @pools[class].is_idle() == old @pools[class].is_idle()
  claim if (old self).is_sound() { @is_sound() and @spares(old self) }
  claim identical(@marks, old @marks)
  claim if result { @pools[class].first_swept is not none } else { identical(self, old self) }
  claim result == (old @pools[class].first_unswept is not none)
  claim @unswept_blocks == old @unswept_blocks - Int(result)
  claim every other: SizeClass { other == class or @pools[other] == old @pools[other] }
  claim if (old self).adds_up() { @adds_up() }

  edit pool = @pools[class]
  block = pool.first_unswept else return false
  proof if (old self).is_sound() { marks_fit_their_block(@marks, @blocks, block, class) }
  pool.first_unswept = @blocks[block].next
  @blocks[block].next = replace(edit pool.first_swept, block)
  @stages = proof_only(@stages.with_item_at(block, :swept(class)))

  freed = wipe_unmarked(edit @memory, @marks, block, class)
  @unswept_blocks -= 1
  @usage.unswept -= freed
  @usage.free += freed
  proof one_block_differs(old self, self, block)
  true
}

// Fills the gaps between a block's marked slots with zeros, and returns their total size.
fn wipe_unmarked(edit memory: [u8], marks: Bitmap, block: Size, class: SizeClass) -> Int {
  spec fits = block < sizes.max_block_count and marks_fit(marks, block, class)
  claim result == unused_in(marks, block, class)
  claim if fits {
    is_wiped_below(old memory, memory, marks, block, class, memory.size)
  }

  var gap_start = block * block_size, wiped = 0
  spec first = block * words_per_block
  for word in block * words_per_block..(block + 1) * words_per_block {
    invariant gap_start - wiped
      == block * block_size + marks.count_in_words(first, word) * sizes.slot_size(class)

    // Everything below the current gap has been swept, and nothing above it has been touched.
    invariant if fits {
      is_wiped_below(old memory, memory, marks, block, class, gap_start)
    }

    invariant if fits { is_gap(marks, block, class, gap_start, word - 1, 0) }

    var bits = marks.word(word)
    while bits != 0 {
      spec passed = marks.count_in_words(first, word + 1) - bits.count_ones()

      invariant gap_start - wiped == block * block_size + passed * sizes.slot_size(class)
      invariant if fits {
        is_wiped_below(old memory, memory, marks, block, class, gap_start)
      }

      invariant if fits { is_gap(marks, block, class, gap_start, word, bits) }

      survivor = Int(lowest_address(word, bits))
      prove if fits {
        marks.contains(survivor) and is_slot_start(class, survivor) and survivor >= gap_start
      }

      prove if fits {
        every at in gap_start..survivor { is_garbage(marks, block, class, at) }
      }

      bits &= bits - 1
      if survivor > gap_start { memory[gap_start..survivor].fill(0) }
      wiped += survivor - gap_start
      gap_start = survivor + sizes.slot_size(class)
    }
  }

  end = (block + 1) * block_size - sizes.tail_size(class)
  memory[gap_start..end].fill(0)
  wiped + end - gap_start
}
