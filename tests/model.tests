// Runs random programs on the heap and on a plain model of it, and checks the rules in NOTES.md.
// The model uses only the package's public calls, and shares none of its code.

import marksweep { Heap, Layout, Options, OutOfMemory, Ref, Root, Shape, Stats }
import random

const block = 4096

// The model has to know how objects are packed, to say whether one would have fitted.
const slots = [
  16, 24, 32, 40, 48, 56, 64, 80, 96, 112, 128, 160, 192, 224, 256, 288, 336, 408, 448, 512, 584,
  680, 816, 1024, 1360, 2048,
]

const shapes = [
  Shape {},
  Shape { references: 2 },
  Shape { references: 3, bytes: 1 },
  Shape { references: 2, bytes: 1000 },
  Shape { bytes_per_item: 1 },
  Shape { references: 1, bytes: 3, references_per_item: 1, bytes_per_item: 2 },
  Shape { weak_references: 1 },
  Shape { references: 1, weak_references_per_item: 1 },
  Shape { bytes: 5, references_per_item: 1, weak_references: 2, weak_references_per_item: 1 },
]

// Every one of an object's bytes is `filler`. Its references after the first `ordinary` are weak.
data Object {
  layout: Layout,
  length: Int,
  references: List<Ref?>,
  ordinary: Int,
  byte_count: Int,
  filler: u8,
}

fn Object.field_size(self) -> Int { 4 * @references.size + @byte_count }

fn Object.slot_size(self) -> Int {
  size = 8 + @field_size()
  slots.first_where(slot => slot >= size) else size.round_up(block)
}

type World {
  heap: Heap,
  max_blocks: Int,
  layouts: List<Layout>,
  rng: random.Rng,
  roots: List<Root> = [],
  root_targets: List<Ref?> = [],
  objects: Map<Ref, Object> = Map(),
  watched: List<Ref> = [],
  waiting: List<Ref?> = [],
  // The heap's table has an entry for each root that there has ever been at once.
  most_roots: Int = 0,
  used_after_collection: Int = 0,
  should_grow: Bool = false,
  collections: Int = 0,
  empty_after_collection: Int = 0,
  traced: Int = 0,
  size_at_collection: Int = 0,
  is_scattered: Bool = false,
  reachable_bytes: Int = 0,
  queued_bytes: Int = 0,
  last_batch: Int = 0,
  // How many batches the heap's size is split into for watched objects, or 0 if it isn't yet.
  batches: Int = 0,
}

// Returns none or any object, even an unreachable one, which may be used until it's collected.
fn World.pick(edit self) -> Ref? {
  if @rng.chance(0.15) { none } else { @rng.choice(@objects.keys()) }
}

fn World.reached_from(self, starts: [Ref?]) -> Set<Ref> {
  var found = Set<Ref>(), pending = copy starts
  while pending.pop() is some(next) {
    if next is some(object) and not found.has(object) {
      found.add(object)
      pending.extend(@objects[object].references[..@objects[object].ordinary])
    }
  }

  found
}

fn World.forget_unreachable(edit self, kept: [Ref?]) {
  found = @reached_from(@root_targets + kept + @waiting)
  queued = @watched.count(object => not found.has(object))
  for object in reverse @watched {
    if not found.has(object) { @waiting.push(object) }
  }

  @watched.retain(object => found.has(object))
  held = @reached_from(@waiting)
  @objects.retain((object, _) => found.has(object) or held.has(object))
  @reachable_bytes = found.keys().sum(ref => @objects[ref].field_size())
  @queued_bytes = 8 * queued + @objects.values().sum(it => it.field_size()) - @reachable_bytes
  for ref in @objects.keys() {
    edit object = @objects[ref]
    for edit target in object.references[object.ordinary..] {
      if target is some(other) and not found.has(other) { target = none }
    }
  }
}

// Returns the slot sizes of the objects that are in each block.
fn World.occupants(self, heap_size: Int) -> List<List<Int>> {
  var blocks = List.filled(heap_size / block, List<Int>())
  for ref, object in @objects {
    start = Int(ref.address)
    for index in start / block..(start + object.slot_size()).ceil_div(block) {
      blocks[index].push(object.slot_size())
    }
  }

  blocks
}

// Returns the bytes of the objects' slots, and of the ends of their blocks that no slot fits.
fn World.used_bytes(self, heap_size: Int) -> Int {
  tails = @occupants(heap_size)
    .sum(sizes => if sizes is [size, ..] and size < block { block % size } else { 0 })
  tails + @objects.values().sum(object => object.slot_size())
}

fn World.has_room(self, slot_size: Int, heap_size: Int) -> Bool {
  var empty_run = 0
  for sizes in @occupants(heap_size) {
    empty_run = if sizes.is_empty() { empty_run + 1 } else { 0 }
    if empty_run * block >= slot_size { return true }
    if sizes.has(slot_size) and (sizes.size + 1) * slot_size <= block { return true }
  }

  false
}

fn World.follow_collection(edit self, kept: [Ref?], heap_size: Int) {
  @last_batch = @used_bytes(heap_size) - @used_after_collection
  @forget_unreachable(kept)
  @collections += 1
  @used_after_collection = @used_bytes(heap_size)
  @empty_after_collection = block * @occupants(heap_size).count(sizes => sizes.is_empty())
  @traced = @used_after_collection + 8 * @most_roots
  @size_at_collection = heap_size
  @should_grow = 2 * @traced > heap_size
}

fn World.is_collection_due(self, heap_size: Int) -> Bool {
  batch = @used_bytes(heap_size) - @used_after_collection
  is_due_for_scattering = @is_scattered
    and batch >= 16 * block
    and batch >= 3 * @traced
    and 4 * batch >= @empty_after_collection
    and 32 * batch >= @size_at_collection

  is_due_for_watches = not @watched.is_empty()
    and @batches * batch >= heap_size
    and batch >= @reachable_bytes
    and batch >= 2048

  (is_due_for_scattering or is_due_for_watches) and batch >= 16 * @most_roots
}

// Says whether there's room, and if there isn't, notices whether that's for scattered survivors.
fn World.finds_room(edit self, slot_size: Int, heap_size: Int) -> Bool {
  if @has_room(slot_size, heap_size) { return true }
  last_used = @occupants(heap_size).find_last_where(sizes => not sizes.is_empty()) else -1
  unused = (last_used + 1) * block - @used_bytes(heap_size)
  if 2 * unused >= heap_size and unused >= 16 * block { @is_scattered = true }
  false
}

// Decides whether an allocation collects and grows, and returns the size that the heap should have
// afterward, or none if the object should be refused.
fn World.make_room(edit self, object: Object, kept: [Ref?], heap_size: Int) -> Int? {
  slot_size = object.slot_size()
  limit = @max_blocks * block
  is_due = @is_collection_due(heap_size)
  if not is_due and @finds_room(slot_size, heap_size) { return heap_size }
  if is_due or not (@should_grow and @has_room(slot_size, limit)) {
    allocated = @used_bytes(heap_size) - @used_after_collection + 8 + object.field_size()
    @follow_collection(kept, heap_size)
    if not is_due and 4 * allocated < heap_size { @should_grow = true }
    if @finds_room(slot_size, heap_size) { return heap_size }
  }

  if @batches == 0 and @queued_bytes > 0 {
    @batches = 4
  } else if @queued_bytes > @reachable_bytes
      and @used_after_collection - @reachable_bytes > 2 * @last_batch {
    @batches = min(2 * @batches, 64)
  }

  if not @has_room(slot_size, limit) { return none }
  @should_grow = false
  var grown = min((heap_size * 3 / 2).round_up(block), limit)
  while not @has_room(slot_size, grown) { grown += block }
  grown
}

fn World.allocate(edit self) {
  kind = @rng.below(shapes.size)
  shape = shapes[kind]
  longest = if @rng.chance(0.2) { 3000 } else { 12 }
  per_item = shape.bytes_per_item + shape.references_per_item + shape.weak_references_per_item
  length = if per_item > 0 { @rng.below(longest) } else { 0 }
  ordinary = shape.references + length * shape.references_per_item
  weak = shape.weak_references + length * shape.weak_references_per_item
  var object = Object {
    layout: @layouts[kind],
    length,
    references: List.filled(ordinary + weak, none),
    ordinary,
    byte_count: shape.bytes + length * shape.bytes_per_item,
    filler: 0,
  }

  given = List.filled_by(@rng.below(min(object.references.size, 3) + 1), _ => @pick())
  for index, target in given { object.references[index] = target }

  before = @heap.stats()
  expected_size = @make_room(object, given, before.size)
  ref = @heap.allocate(object.layout, given, length) catch _ {
    expect expected_size is none
    expect not @has_room(object.slot_size(), @max_blocks * block)
    expect @heap.stats().size == before.size

    // A refusal that leaves nothing waiting is final. A copy asks again, so the run isn't changed.
    if @heap.stats().waiting == 0 {
      var again = copy @heap
      for _ in 0..2 {
        expect again.allocate(object.layout, given, length) fails OutOfMemory {}
        expect again.stats().waiting == 0
      }
    }

    return
  }

  after = @heap.stats()
  expect expected_size == after.size
  @check_allocation(before, after, ref, object.slot_size())
  @check_object(ref, object)

  object.filler = u8(@rng.between(1, 255))
  @heap.bytes(ref).fill(object.filler)
  @objects[ref] = object
}

fn World.check_allocation(self, before: Stats, after: Stats, ref: Ref, slot_size: Int) {
  start = Int(ref.address)
  for other, object in @objects {
    expect start + slot_size <= other.address or Int(other.address) + object.slot_size() <= start
  }

  if after.size > before.size { expect not @has_room(slot_size, before.size) }
  if after.collections == before.collections {
    expect (after.size > before.size) == not @has_room(slot_size, before.size)

    // If it swept, that was one block, and the one that the object is in.
    swept = before.unswept_blocks - after.unswept_blocks
    expect swept == 0 or swept == 1
    if swept == 1 {
      neighbors = @occupants(after.size)[start / block]
      expect neighbors.has(slot_size)
      expect before.bytes.unswept - after.bytes.unswept
        == (block / slot_size - neighbors.size) * slot_size
    }
  }
}

fn World.check_object(self, ref: Ref, object: Object) {
  expect @heap.layout(ref) == object.layout and @heap.length(ref) == object.length
  expect List.filled_by(@heap.reference_count(ref), i => @heap.get(ref, i)) == object.references
  expect @heap.bytes(ref) == List.filled(object.byte_count, object.filler)
}

fn World.check_stats(self) {
  stats = @heap.stats()
  blocks = @occupants(stats.size)
  live = @objects.values().sum(object => object.field_size())
  used = @used_bytes(stats.size)
  expect stats.size <= @max_blocks * block
  expect stats.empty_blocks == blocks.count(sizes => sizes.is_empty())
  expect stats.bytes.live == live and stats.bytes.overhead == used - live
  expect stats.bytes.free + stats.bytes.unswept == stats.size - used
  expect stats.should_grow == @should_grow and stats.collections == @collections
  expect stats.watched == @watched.size and stats.waiting == @waiting.size
}

fn World.link(edit self) {
  source = @pick() else return
  count = @objects[source].references.size
  if count == 0 { return }
  index = @rng.below(count)
  target = @pick()
  @heap.set(source, index, target)
  @objects[source].references[index] = target
}

// Splits a total at random into a fixed part, and a part for each of `length` items.
fn World.split(edit self, total: Int, length: Int) -> (Int, Int) {
  per_item = @rng.below(if length == 0 { 2 } else { total / length + 1 })
  (total - per_item * length, per_item)
}

// Gives an object a new layout that fits it, or sometimes the one that it has.
fn World.change_layout(edit self) {
  ref = @pick() else return
  var object = @objects[ref]
  ordinary = @rng.below(object.references.size + 1)
  weak = object.references.size - ordinary
  (references, references_per_item) = @split(ordinary, object.length)
  (weak_references, weak_references_per_item) = @split(weak, object.length)
  (bytes, bytes_per_item) = @split(object.byte_count, object.length)
  has_items = references_per_item + weak_references_per_item + bytes_per_item > 0
  if (has_items or object.length == 0) and @rng.chance(0.9) {
    object.ordinary = ordinary
    object.layout = @heap.declare(Shape {
      references,
      references_per_item,
      weak_references,
      weak_references_per_item,
      bytes,
      bytes_per_item,
    })
  }

  before = @heap.stats()
  @heap.set_layout(ref, object.layout)
  expect @heap.stats() == before
  @check_object(ref, object)
  @objects[ref] = object
}

fn World.change_roots(edit self) {
  target = @pick()
  index = @rng.below(16)
  if index >= @roots.size {
    @roots.push(@heap.add_root(target))
    @root_targets.push(target)
    @most_roots = max(@most_roots, @roots.size)
  } else if @rng.chance(0.5) {
    @heap.set_root(@roots[index], target)
    @root_targets[index] = target
  } else {
    @heap.remove_root(@roots.remove(index))
    @root_targets.remove(index)
  }
}

fn World.change_watches(edit self) {
  object = @pick() else return
  match @rng.below(5) {
    0 => {
      @heap.unwatch(object)
      @watched.retain(other => other != object)
      @waiting.retain(other => other != object)
    }
    1 | 2 => {
      expected = if @waiting.is_empty() { none } else { @waiting.remove(0) }
      expect @heap.take_waiting() == expected
      if expected is some(taken) { @check_object(taken, @objects[taken]) }
    }
    else => {
      @heap.watch(object)
      if not @waiting.has(object) { @watched.push_unique(object) }
    }
  }
}

fn World.collect(edit self) {
  known = @objects.keys()
  @heap.collect()
  @follow_collection([], @heap.stats().size)
  for ref in known { expect @heap.has(ref) == @objects.has(ref) }
  for ref, object in @objects { @check_object(ref, object) }

  // No block has been swept yet, so the only free bytes are those of empty blocks.
  expect @heap.stats().bytes.free == @heap.stats().empty_blocks * block

  // Each block that has both a survivor and an unused slot is waiting.
  expect @heap.stats().unswept_blocks == @occupants(@heap.stats().size)
    .count(sizes => sizes is [size, ..] and (sizes.size + 1) * size <= block)
}

fn World.sweep_all(edit self) {
  @heap.sweep_all()
  stats = @heap.stats()
  expect stats.bytes.live + stats.bytes.free + stats.bytes.overhead == stats.size
  expect stats.unswept_blocks == 0
  for ref, object in @objects { @check_object(ref, object) }
}

type StackSize = Int where 0 <= it <= 4
type Limit = Int where 1 <= it <= 64

test "the heap agrees with a plain model" (seed: u32, mark_stack_size: StackSize, limit: Limit) {
  set_time_limit(120s)
  var heap = Heap.new(Options { max_blocks: limit, mark_stack_size })
  layouts = shapes.map(shape => heap.declare(shape))
  var world = World { heap, max_blocks: limit, layouts, rng: random.new(seed) }
  does_watch = world.rng.chance(0.7)
  does_change_layouts = world.rng.chance(0.5)
  for _ in 0..600 {
    if does_watch and world.rng.chance(0.4) { world.change_watches() }
    if does_change_layouts and world.rng.chance(0.3) { world.change_layout() }
    match world.rng.below(100) {
      0..=1 => world.collect()
      2 => world.sweep_all()
      3..=14 => world.change_roots()
      15..=44 => world.link()
      else => world.allocate()
    }

    world.check_stats()
  }

  world.collect()
  world.sweep_all()
  for index, root in world.roots {
    expect world.heap.get_root(root) == world.root_targets[index]
  }
}
