// When the heap should collect or grow, and by how much. These rules keep its size in proportion to
// what the program keeps, and the time that's spent collecting to what it allocates.

import ./roots { Roots }
import ./sizes { block_size }
import ./space { Space }
import ./watches { Watches }

// Survivors may spread over this much room before it's worth collecting early to prevent that.
const harmless_spread = 16 * block_size

// Every collection visits the whole table of roots, which counts as this many bytes for each root.
const bytes_traced_per_root = 8

// An early collection waits until this many bytes have been allocated for each root.
const bytes_allocated_per_root = 16

// A part of the heap. A collection may have to trace all of it, so there has to be a smallest part.
table Share     | halvings: Int | next: Share {
  quarter       | 2             | :eighth
  eighth        | 3             | :sixteenth
  sixteenth     | 4             | :thirty_second
  thirty_second | 5             | :sixty_fourth
  sixty_fourth  | 6             | :sixty_fourth
}

// What a collection showed of the dead watched objects.
type DeadObjects = none_queued | not_piling_up | piling_up

// What a collection found, beyond what the space shows afterward.
pub data Findings {
  // The bytes that were in use when it began, with their overhead.
  used_before: Int,
  // The fields of the reachable objects.
  reachable: Int,
  // The fields that it kept just for the objects that it queued, and those objects' headers.
  queued: Int,
}

// Decides when to collect and when to grow. The heap tells it of each event, and nothing else
// changes it.
pub type Pacer {
  // When the heap next finds no room, it should grow and not collect.
  pub readonly should_grow: Bool = false,
  used_after_collection: Size = 0,
  // The bytes that were allocated between the last two collections.
  last_batch: Int = 0,
  // A request has found no room although most of the heap was unused. From then on the heap
  // collects each time that it has allocated `scattered_batch` bytes.
  pub readonly is_scattered: Bool = false,
  scattered_batch: Int = 0,
  // The size of the fields of the objects that the last collection found reachable.
  reachable_bytes: Int = 0,
  dead_objects: DeadObjects = :none_queued,
  // How much of the heap to allocate between collections while objects are watched. It's none until
  // the heap has run short after queuing some. If it went on collecting only when it's full, dead
  // watched objects could fill it at any size, and it would have to grow each time.
  watched_share: Share? = none,
  // That share in bytes, so that no allocation has to work it out.
  watched_batch: Int = 0,
}

pub fn Pacer.new() -> Pacer { Pacer {} }

// Returns the bytes that have been allocated since the last collection, with their overhead.
pub fn Pacer.allocated_bytes(self, space: Space) -> Int {
  space.used_bytes() - @used_after_collection
}

// Says whether an allocation should collect, even if there's room for it.
pub fn Pacer.is_collection_due(self, space: Space, roots: Roots, watches: Watches) -> Bool {
  is_batch_full = (@is_scattered and @allocated_bytes(space) >= @scattered_batch)
    or (@watched_share is not none
      and watches.watched_count() > 0
      and @allocated_bytes(space) >= @watched_batch)

  is_batch_full and pays_for_roots(@allocated_bytes(space), roots.index_limit())
}

// A request for `size` bytes has found no room in the space.
pub fn Pacer.note_no_room(edit self, space: Space, size: Size) {
  // The empty blocks at the end aren't stranded, since the heap can add to them.
  empty_at_end = size.ceil_div(block_size) - space.missing_blocks(size)
  stranded = space.memory.size - space.used_bytes() - empty_at_end * block_size
  if is_scattered(stranded, space.memory.size) { @is_scattered = true }
}

// A collection has just ended.
pub fn Pacer.note_collection(edit self, space: Space, roots: Roots, found: Findings) {
  survivors = space.used_bytes()
  traced = survivors + root_table_size(roots.index_limit())
  @last_batch = found.used_before - @used_after_collection
  @used_after_collection = survivors
  @should_grow = is_crowded(traced, space.memory.size)
  @scattered_batch = scattered_batch(traced, space.empty_blocks * block_size, space.memory.size)
  @reachable_bytes = found.reachable
  @dead_objects = judge_dead(found.queued, found.reachable, survivors, @last_batch)
  @update_watched_batch(space)
}

// The collection that has just ended was forced by a request for `size` bytes that had no room.
pub fn Pacer.note_forced(edit self, space: Space, size: Size) {
  if ran_out_too_soon(@last_batch + size, space.memory.size) { @should_grow = true }
}

// The heap has grown for a request.
pub fn Pacer.note_growth(edit self, space: Space) {
  @should_grow = false
  @note_shortage(space)
}

// The heap has run short, so it has had to grow or to refuse a request.
pub fn Pacer.note_shortage(edit self, space: Space) {
  @watched_share = next_share(@watched_share, @dead_objects)
  @update_watched_batch(space)
}

fn Pacer.update_watched_batch(edit self, space: Space) {
  share = @watched_share else return
  @watched_batch = watched_batch(share, @reachable_bytes, space.memory.size)
}

// Returns roughly how many bytes a visit to every root reads.
pub fn root_table_size(root_count: Size) -> Int { root_count * bytes_traced_per_root }

// Says whether another collection would cost more than it's likely to free. `traced` is the size of
// what the last one had to look at, which is the survivors and the table of roots.
fn is_crowded(traced: Size, heap_size: Size) -> Bool { traced > heap_size / 2 }

// Says whether the heap ran out of room too soon after a collection. That can happen with few
// survivors, if they hold blocks of other sizes than the program now wants.
fn ran_out_too_soon(allocated: Size, heap_size: Size) -> Bool { allocated < heap_size / 4 }

// Says whether survivors are so spread out that growing alone won't help, since the next ones would
// spread over the new room too. `stranded` is the unused room that a request couldn't use.
fn is_scattered(stranded: Int, heap_size: Size) -> Bool {
  stranded >= max(heap_size / 2, harmless_spread)
}

// Returns how many bytes a scattered heap allocates between collections. Allocation starts again
// from the lowest blocks after each, so survivors stay among those and the rest stay empty.
fn scattered_batch(traced: Size, empty_bytes: Size, heap_size: Size) -> Int {
  // A collection visits every block, as well as all that it traces.
  worth_collecting = max(3 * traced, heap_size / 32)
  max(worth_collecting, max(empty_bytes / 4, harmless_spread))
}

// Returns how many bytes to allocate between collections while objects are watched. `reachable`
// leaves out what the last one kept just for the objects that it queued, or else each batch would
// make the next one larger.
fn watched_batch(share: Share, reachable: Int, heap_size: Size) -> Int {
  max(heap_size >> share.halvings, max(reachable, block_size / 2))
}

// Says what a collection's survivors show of the watched objects. `queued` is what it kept just for
// those that it queued, and `allocated` is the batch that led up to it. `queued` and `reachable`
// leave out overhead, so only `survivors` can be compared with that batch.
fn judge_dead(queued: Int, reachable: Int, survivors: Int, allocated: Int) -> DeadObjects {
  if queued == 0 { return :none_queued }
  is_piling_up = queued > reachable and survivors > reachable + 2 * allocated
  if is_piling_up { :piling_up } else { :not_piling_up }
}

// Returns the share for a heap that has had to grow, or to refuse a request.
//
// A dead watched object holds its room until the second collection, so batches of a quarter leave
// half of the heap for the rest. But it holds it for one more each time that it's watched anew, and
// then the batches have to be smaller.
fn next_share(share: Share?, dead: DeadObjects) -> Share? {
  current = share else return if dead is :none_queued { none } else { :quarter }
  if dead is :piling_up { current.next } else { current }
}

// Says whether enough has been allocated for an early collection to visit every root. A heap that
// the roots make crowded fills up before that, and so it grows.
fn pays_for_roots(allocated: Int, root_count: Size) -> Bool {
  allocated >= root_count * bytes_allocated_per_root
}

// Returns how many blocks to add for a request that's `missing` blocks short, or none if the limit
// doesn't leave room for it.
pub fn blocks_to_add(block_count: Size, missing: Size, limit: Size) -> Size? {
  claim (result is none) == (block_count + missing > limit)
  claim if result is some(added) { added >= missing and block_count + added <= limit }

  if block_count + missing > limit { return none }
  min(max(missing, block_count.ceil_div(2)), limit - block_count)
}
