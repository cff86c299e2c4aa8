// When the heap should collect or grow, and by how much. These rules keep its size in proportion to
// what the program keeps, and the time that's spent collecting to what it allocates.

import ./sizes { block_size }

// Survivors may spread over this much room before it's worth collecting early to prevent that.
const harmless_spread = 16 * block_size

// Every collection visits the whole table of roots, which counts as this many bytes for each root.
const bytes_traced_per_root = 8

// An early collection waits until this many bytes have been allocated for each root.
const bytes_allocated_per_root = 16

// A part of the heap. A collection may have to trace all of it, so there has to be a smallest part.
pub table Share | halvings: Int | next: Share {
  quarter       | 2             | :eighth
  eighth        | 3             | :sixteenth
  sixteenth     | 4             | :thirty_second
  thirty_second | 5             | :sixty_fourth
  sixty_fourth  | 6             | :sixty_fourth
}

// What a collection showed of the dead watched objects.
pub type DeadObjects = none_queued | not_piling_up | piling_up

// `root_count` is the most roots that there have been at once, since their table never shrinks.
pub fn root_table_size(root_count: Size) -> Int { root_count * bytes_traced_per_root }

// Says whether another collection would cost more than it's likely to free. `traced` is the size of
// what the last one had to look at, which is the survivors and the table of roots.
pub fn is_crowded(traced: Size, heap_size: Size) -> Bool { traced > heap_size / 2 }

// Says whether the heap ran out of room too soon after a collection. That can happen with few
// survivors, if they hold blocks of other sizes than the program now wants.
pub fn ran_out_too_soon(allocated: Size, heap_size: Size) -> Bool { allocated < heap_size / 4 }

// Says whether survivors are so spread out that growing alone won't help, since the next ones would
// spread over the new room too. `stranded` is the unused room that a request couldn't use.
pub fn is_scattered(stranded: Int, heap_size: Size) -> Bool {
  stranded >= max(heap_size / 2, harmless_spread)
}

// Returns how many bytes a scattered heap allocates between collections. Allocation starts again
// from the lowest blocks after each, so survivors stay among those and the rest stay empty.
pub fn scattered_batch(traced: Size, empty_bytes: Size, heap_size: Size) -> Int {
  // A collection visits every block, as well as all that it traces.
  worth_collecting = max(3 * traced, heap_size / 32)
  max(worth_collecting, max(empty_bytes / 4, harmless_spread))
}

// Returns how many bytes to allocate between collections while objects are watched. `reachable`
// leaves out what the last one kept just for the objects that it queued, or else each batch would
// make the next one larger.
pub fn watched_batch(share: Share, reachable: Int, heap_size: Size) -> Int {
  max(heap_size >> share.halvings, max(reachable, block_size / 2))
}

// Says what a collection's survivors show of the watched objects. `queued` is what it kept just for
// those that it queued, and `allocated` is the batch that led up to it. `queued` and `reachable`
// leave out overhead, so only `survivors` can be compared with that batch.
pub fn judge_dead(queued: Int, reachable: Int, survivors: Int, allocated: Int) -> DeadObjects {
  if queued == 0 { return :none_queued }
  is_piling_up = queued > reachable and survivors > reachable + 2 * allocated
  if is_piling_up { :piling_up } else { :not_piling_up }
}

// Returns the share for a heap that has had to grow, or to refuse a request.
//
// A dead watched object holds its room until the second collection, so batches of a quarter leave
// half of the heap for the rest. But it holds it for one more each time that it's watched anew, and
// then the batches have to be smaller.
pub fn next_share(share: Share?, dead: DeadObjects) -> Share? {
  current = share else return if dead is :none_queued { none } else { :quarter }
  if dead is :piling_up { current.next } else { current }
}

// Says whether enough has been allocated for an early collection to visit every root. A heap that
// the roots make crowded fills up before that, and so it grows.
pub fn pays_for_roots(allocated: Int, root_count: Size) -> Bool {
  allocated >= root_count * bytes_allocated_per_root
}

// Returns how many blocks to add for a request that's `missing` blocks short, or none if the limit
// doesn't leave room for it.
pub fn blocks_to_add(block_count: Size, missing: Size, limit: Size) -> Size? {
  claim (result is none) == (block_count + missing > limit)
  claim if result is some(added) { added >= missing and block_count + added <= limit }

  if block_count + missing > limit { return none }
  min(max(missing, block_count.ceil_div(2)), limit - block_count)
}
