// A plain model of when a heap collects and grows, from the rules in NOTES.md. It shares none of
// the package's code.

import marksweep { Ref }
import ./objects { Kept, Object, Objects, block }

// How things stood just after a collection, in bytes.
data Collection {
  // What had been allocated since the one before.
  batch: Int = 0,
  kept: Kept = Kept {},
  used: Int = 0,
  empty: Int = 0,
  traced: Int = 0,
  heap_size: Int = 0,
}

pub type Pacing {
  pub readonly should_grow: Bool = false,
  pub readonly collections: Int = 0,
  last: Collection = Collection {},
  // The heap's table has an entry for each root that there has ever been at once.
  most_roots: Int = 0,
  is_scattered: Bool = false,
  // How many batches the heap's size is split into for watched objects, once it is.
  batches: Int? = none,
}

pub fn Pacing.new() -> Pacing { Pacing {} }

pub fn Pacing.count_roots(edit self, count: Int) { @most_roots = max(@most_roots, count) }

pub fn Pacing.collect(edit self, edit objects: Objects, given: [Ref?], heap_size: Int) {
  batch = @allocated(objects, heap_size)
  kept = objects.collect(given)
  used = objects.used_bytes(heap_size)
  empty = block * objects.empty_blocks(heap_size)
  @last = Collection { batch, kept, used, empty, traced: used + 8 * @most_roots, heap_size }
  @collections += 1
  @should_grow = 2 * @last.traced > heap_size
}

// Decides whether an allocation collects and grows, and returns the size that the heap should have
// afterward, or none if the object should be refused. `limit` is in bytes.
pub fn Pacing.make_room(
  edit self,
  edit objects: Objects,
  object: Object,
  given: [Ref?],
  heap_size: Int,
  limit: Int,
) -> Int? {
  slot_size = object.slot_size()
  is_due = @is_collection_due(objects, heap_size)
  if not is_due and @finds_room(objects, slot_size, heap_size) { return heap_size }
  if is_due or not (@should_grow and objects.has_room(slot_size, limit)) {
    allocated = @allocated(objects, heap_size) + 8 + object.field_size()
    @collect(edit objects, given, heap_size)
    if not is_due and 4 * allocated < heap_size { @should_grow = true }
    if @finds_room(objects, slot_size, heap_size) { return heap_size }
  }

  @split_batches()
  if not objects.has_room(slot_size, limit) { return none }
  @should_grow = false
  var grown = min((heap_size * 3 / 2).round_up(block), limit)
  while not objects.has_room(slot_size, grown) { grown += block }
  grown
}

fn Pacing.allocated(self, objects: Objects, heap_size: Int) -> Int {
  objects.used_bytes(heap_size) - @last.used
}

fn Pacing.is_collection_due(self, objects: Objects, heap_size: Int) -> Bool {
  batch = @allocated(objects, heap_size)
  is_due_for_scattering = @is_scattered
    and batch >= 16 * block
    and batch >= 3 * @last.traced
    and 4 * batch >= @last.empty
    and 32 * batch >= @last.heap_size

  is_due_for_watches = not objects.watched.is_empty()
    and @batches is some(batches)
    and batches * batch >= heap_size
    and batch >= @last.kept.reachable
    and batch >= 2048

  (is_due_for_scattering or is_due_for_watches) and batch >= 16 * @most_roots
}

// Says whether there's room, and if there isn't, notices whether that's for scattered survivors.
fn Pacing.finds_room(edit self, objects: Objects, slot_size: Int, heap_size: Int) -> Bool {
  if objects.has_room(slot_size, heap_size) { return true }
  last_used = objects.occupants(heap_size).find_last_where(sizes => not sizes.is_empty()) else -1
  unused = (last_used + 1) * block - objects.used_bytes(heap_size)
  if 2 * unused >= heap_size and unused >= 16 * block { @is_scattered = true }
  false
}

// A heap that has to grow or refuse may start to collect in batches, or make them smaller.
fn Pacing.split_batches(edit self) {
  kept = @last.kept
  if @batches is some(batches) {
    is_piling_up = kept.queued > kept.reachable and @last.used - kept.reachable > 2 * @last.batch
    if is_piling_up { @batches = min(2 * batches, 64) }
  } else if kept.queued > 0 {
    @batches = 4
  }
}
