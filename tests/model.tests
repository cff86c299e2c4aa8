// Runs random programs on the heap and on a plain model of it, and checks the rules in NOTES.md.
// The model is in model/. It uses only the package's public calls, and shares none of its code.

import marksweep { Heap, Layout, Options, OutOfMemory, Ref, Root, Shape, Stats }
import random
import ./model/objects { Object, Objects, block }
import ./model/pacing { Pacing }

const shapes = [
  Shape {},
  Shape { references: 2 },
  Shape { references: 3, bytes: 1 },
  Shape { references: 2, bytes: 1000 },
  Shape { bytes_per_item: 1 },
  Shape { references: 1, bytes: 3, references_per_item: 1, bytes_per_item: 2 },
  Shape { weak_references: 1 },
  Shape { references: 1, weak_references_per_item: 1 },
  Shape { bytes: 5, references_per_item: 1, weak_references: 2, weak_references_per_item: 1 },
]

// A heap, and the models that each call on it is checked against.
type World {
  heap: Heap,
  max_blocks: Int,
  layouts: List<Layout>,
  rng: random.Rng,
  roots: List<Root> = [],
  objects: Objects = Objects {},
  pacing: Pacing = Pacing.new(),
}

// Returns none or any object, even an unreachable one, which may be used until it's collected.
fn World.pick(edit self) -> Ref? {
  if @rng.chance(0.15) { none } else { @rng.choice(@objects.by_ref.keys()) }
}

fn World.allocate(edit self) {
  kind = @rng.below(shapes.size)
  shape = shapes[kind]
  longest = if @rng.chance(0.2) { 3000 } else { 12 }
  per_item = shape.bytes_per_item + shape.references_per_item + shape.weak_references_per_item
  length = if per_item > 0 { @rng.below(longest) } else { 0 }
  ordinary = shape.references + length * shape.references_per_item
  weak = shape.weak_references + length * shape.weak_references_per_item
  var object = Object {
    layout: @layouts[kind],
    length,
    references: List.filled(ordinary + weak, none),
    ordinary,
    byte_count: shape.bytes + length * shape.bytes_per_item,
    filler: 0,
  }

  given = List.filled_by(@rng.below(min(object.references.size, 3) + 1), _ => @pick())
  for index, target in given { object.references[index] = target }

  before = @heap.stats()
  expected_size = @pacing.make_room(edit @objects, object, given, before.size, @max_blocks * block)
  ref = @heap.allocate(object.layout, given, length) catch _ {
    expect expected_size is none
    expect not @objects.has_room(object.slot_size(), @max_blocks * block)
    expect @heap.stats().size == before.size

    // A refusal that leaves nothing waiting is final. A copy asks again, so the run isn't changed.
    if @heap.stats().waiting == 0 {
      var again = copy @heap
      for _ in 0..2 {
        expect again.allocate(object.layout, given, length) fails OutOfMemory {}
        expect again.stats().waiting == 0
      }
    }

    return
  }

  after = @heap.stats()
  expect expected_size == after.size
  @check_allocation(before, after, ref, object.slot_size())
  @check_object(ref, object)

  object.filler = u8(@rng.between(1, 255))
  @heap.bytes(ref).fill(object.filler)
  @objects.by_ref[ref] = object
}

fn World.check_allocation(self, before: Stats, after: Stats, ref: Ref, slot_size: Int) {
  start = Int(ref.address)
  for other, object in @objects.by_ref {
    expect start + slot_size <= other.address or Int(other.address) + object.slot_size() <= start
  }

  if after.size > before.size { expect not @objects.has_room(slot_size, before.size) }
  if after.collections == before.collections {
    expect (after.size > before.size) == not @objects.has_room(slot_size, before.size)

    // If it swept, that was one block, and the one that the object is in.
    swept = before.unswept_blocks - after.unswept_blocks
    expect swept == 0 or swept == 1
    if swept == 1 {
      neighbors = @objects.occupants(after.size)[start / block]
      expect neighbors.has(slot_size)
      expect before.bytes.unswept - after.bytes.unswept
        == (block / slot_size - neighbors.size) * slot_size
    }
  }
}

fn World.check_object(self, ref: Ref, object: Object) {
  expect @heap.layout(ref) == object.layout and @heap.length(ref) == object.length
  expect List.filled_by(@heap.reference_count(ref), i => @heap.get(ref, i)) == object.references
  expect @heap.bytes(ref) == List.filled(object.byte_count, object.filler)
}

fn World.check_stats(self) {
  stats = @heap.stats()
  live = @objects.live_bytes()
  used = @objects.used_bytes(stats.size)
  expect stats.size <= @max_blocks * block
  expect stats.empty_blocks == @objects.empty_blocks(stats.size)
  expect stats.bytes.live == live and stats.bytes.overhead == used - live
  expect stats.bytes.free + stats.bytes.unswept == stats.size - used
  expect stats.should_grow == @pacing.should_grow and stats.collections == @pacing.collections
  expect stats.watched == @objects.watched.size and stats.waiting == @objects.waiting.size
}

fn World.link(edit self) {
  source = @pick() else return
  count = @objects.by_ref[source].references.size
  if count == 0 { return }
  index = @rng.below(count)
  target = @pick()
  @heap.set(source, index, target)
  @objects.by_ref[source].references[index] = target
}

// Splits a total at random into a fixed part, and a part for each of `length` items.
fn World.split(edit self, total: Int, length: Int) -> (Int, Int) {
  per_item = @rng.below(if length == 0 { 2 } else { total / length + 1 })
  (total - per_item * length, per_item)
}

// Gives an object a new layout that fits it, or sometimes the one that it has.
fn World.change_layout(edit self) {
  ref = @pick() else return
  var object = @objects.by_ref[ref]
  ordinary = @rng.below(object.references.size + 1)
  weak = object.references.size - ordinary
  (references, references_per_item) = @split(ordinary, object.length)
  (weak_references, weak_references_per_item) = @split(weak, object.length)
  (bytes, bytes_per_item) = @split(object.byte_count, object.length)
  has_items = references_per_item + weak_references_per_item + bytes_per_item > 0
  if (has_items or object.length == 0) and @rng.chance(0.9) {
    object.ordinary = ordinary
    object.layout = @heap.declare(Shape {
      references,
      references_per_item,
      weak_references,
      weak_references_per_item,
      bytes,
      bytes_per_item,
    })
  }

  before = @heap.stats()
  @heap.set_layout(ref, object.layout)
  expect @heap.stats() == before
  @check_object(ref, object)
  @objects.by_ref[ref] = object
}

fn World.change_roots(edit self) {
  target = @pick()
  index = @rng.below(16)
  if index >= @roots.size {
    @roots.push(@heap.add_root(target))
    @objects.root_targets.push(target)
    @pacing.count_roots(@roots.size)
  } else if @rng.chance(0.5) {
    @heap.set_root(@roots[index], target)
    @objects.root_targets[index] = target
  } else {
    @heap.remove_root(@roots.remove(index))
    @objects.root_targets.remove(index)
  }
}

fn World.change_watches(edit self) {
  object = @pick() else return
  match @rng.below(5) {
    0 => {
      @heap.unwatch(object)
      @objects.watched.retain(other => other != object)
      @objects.waiting.retain(other => other != object)
    }
    1 | 2 => {
      expected = if @objects.waiting.is_empty() { none } else { @objects.waiting.remove(0) }
      expect @heap.take_waiting() == expected
      if expected is some(taken) { @check_object(taken, @objects.by_ref[taken]) }
    }
    else => {
      @heap.watch(object)
      if not @objects.waiting.has(object) { @objects.watched.push_unique(object) }
    }
  }
}

fn World.collect(edit self) {
  known = @objects.by_ref.keys()
  @heap.collect()
  @pacing.collect(edit @objects, [], @heap.stats().size)
  for ref in known { expect @heap.has(ref) == @objects.by_ref.has(ref) }
  for ref, object in @objects.by_ref { @check_object(ref, object) }

  // No block has been swept yet, so the only free bytes are those of empty blocks.
  expect @heap.stats().bytes.free == @heap.stats().empty_blocks * block

  // Each block that has both a survivor and an unused slot is waiting.
  expect @heap.stats().unswept_blocks == @objects.occupants(@heap.stats().size)
    .count(sizes => sizes is [size, ..] and (sizes.size + 1) * size <= block)
}

fn World.sweep_all(edit self) {
  @heap.sweep_all()
  stats = @heap.stats()
  expect stats.bytes.live + stats.bytes.free + stats.bytes.overhead == stats.size
  expect stats.unswept_blocks == 0
  for ref, object in @objects.by_ref { @check_object(ref, object) }
}

type StackSize = Int where 0 <= it <= 4
type Limit = Int where 1 <= it <= 64

test "the heap agrees with a plain model" (seed: u32, mark_stack_size: StackSize, limit: Limit) {
  set_time_limit(120s)
  var heap = Heap.new(Options { max_blocks: limit, mark_stack_size })
  layouts = shapes.map(shape => heap.declare(shape))
  var world = World { heap, max_blocks: limit, layouts, rng: random.new(seed) }
  does_watch = world.rng.chance(0.7)
  does_change_layouts = world.rng.chance(0.5)
  for _ in 0..600 {
    if does_watch and world.rng.chance(0.4) { world.change_watches() }
    if does_change_layouts and world.rng.chance(0.3) { world.change_layout() }
    match world.rng.below(100) {
      0..=1 => world.collect()
      2 => world.sweep_all()
      3..=14 => world.change_roots()
      15..=44 => world.link()
      else => world.allocate()
    }

    world.check_stats()
  }

  world.collect()
  world.sweep_all()
  for index, root in world.roots {
    expect world.heap.get_root(root) == world.objects.root_targets[index]
  }
}
