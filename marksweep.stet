// A garbage-collected heap for small interpreters. Objects live in a simulated byte array, and
// never move.

pub module

part heap/allocating, heap/collecting, heap/promises

import ./heap/bitmap { Bitmap }
import ./heap/graph { is_closed, reaches }
import ./heap/growth { Findings, Pacer }
import ./heap/integrity { holds_objects, view }
import ./heap/marker { Marker }
import ./heap/objects { Header, Objects, SizedShape, header_size, word_at }
import ./heap/roots { Roots }
import ./heap/sizes
import ./heap/space { Space }
import ./heap/watches { Watches }
import ./heap/weak

// The heap is measured in blocks of this many bytes.
pub const block_size = sizes.block_size

pub type BlockCount = Int where 0 <= it <= sizes.max_block_count
pub type Count = objects.Count
pub type Shape = objects.Shape
pub type Usage = space.Usage

pub data Options {
  initial_blocks: BlockCount = 1,
  // The default is all that 32-bit addresses can reach, which is 4 GiB.
  max_blocks: BlockCount = sizes.max_block_count,
  // How many objects the marker's work stack holds. Any size finds the same objects.
  mark_stack_size: Size = 1024,
} where initial_blocks <= max_blocks

// A shape that has been declared. Use it only with the heap that it came from.
pub type Layout { number: u32 }

Layout is Equal

// Refers to an object. Use it only with the heap that it came from.
pub type Ref { pub readonly address: u32 } where address % sizes.granule_size == 0

Ref is Equal

// A reference that the program holds directly. Whatever it reaches stays in the heap until it's
// passed to `remove_root`. It can't be copied, so it can't be used after that.
pub unique type Root { index: u32 }

// There's no room for the object, even if the heap collects and then grows to `max_blocks`. If any
// objects are waiting, take them and ask again. If none is, it's final until something changes.
pub data OutOfMemory {}

OutOfMemory is Shown {
  fn text(self) -> Text { "the heap has no room for the object within max_blocks" }
}

pub data Stats {
  // The size of the heap, in bytes.
  size: Size,
  // An object counts as live until a collection frees it, so one that's waiting does too.
  bytes: Usage,
  empty_blocks: Size,
  unswept_blocks: Size,
  // The last collection left too little room. So when that runs out the heap will grow, if its
  // limit allows, and not collect again.
  should_grow: Bool,
  collections: Size,
  // How many times an object has found the mark stack full, in all collections.
  stack_overflows: Size,
  // How many objects are watched, and how many are waiting to be taken. None is both.
  watched: Size = 0,
  waiting: Size = 0,
}

pub type Heap {
  space: Space,
  marker: Marker,
  max_blocks: BlockCount,
  shapes: List<SizedShape> = [],
  roots: Roots = Roots.new(),
  watches: Watches = Watches.new(),
  // The objects that have weak references. This takes no memory until there's been one.
  weak_holders: Bitmap = Bitmap.new(),
  pacer: Pacer = Pacer.new(),
  collections: Size = 0,
  // What the last collection found to be reachable.
  reached: ProofOnly<Bitmap> = proof_only(Bitmap.new()),
}
  // A heap starts intact and stays so. That can't be a claim on every value of the type, because
  // `bytes` lends part of the memory, and each program that wrote there would have to prove it.
  // proved.stet covers those writes.
  claim every pub method except [bytes] {
    if (old self).is_intact() { @is_intact() }
  }
  // An object keeps its address and contents if it's reachable, or a watched one reaches it. The
  // exceptions are the program's own writes, and the two calls that may clear weak references,
  // whose claims say just which.
  claim every pub method except [set, set_layout, bytes, allocate, collect] {
    every address: Int {
      if (old self).is_intact() and (old self).is_retained(address, []) {
        @keeps(old self, address)
      }
    }
  }
  // Only the program and a collection change what's watched or waiting.
  claim every pub method except [watch, unwatch, take_waiting, allocate, collect, bytes] {
    identical(@watches, old @watches)
  }
  // A root keeps its target until the program changes it.
  claim every pub method except [add_root, set_root, remove_root, bytes] {
    identical(@roots, old @roots)
  }
  // Its limit is the one that it was made with, and a layout always has the shape that it was
  // given.
  claim every pub method except [bytes] {
    @max_blocks == old @max_blocks and (old @shapes).is_prefix_of(@shapes)
  }
  // Only an allocation grows it, and only that or a full sweep sweeps a block.
  claim every pub method except [allocate, bytes] { @space.memory.size == old @space.memory.size }
  claim every pub method except [allocate, sweep_all, bytes] { Space.sweep_next never called }

pub fn Heap.new(options: Options = Options {}) -> Heap {
  claim result.is_intact() and result.max_blocks == options.max_blocks
  claim result.stats().size == options.initial_blocks * block_size
  claim result.stats().watched == 0 and result.stats().waiting == 0

  marker = Marker.new(options.mark_stack_size)
  var heap = Heap { space: Space.new(), marker, max_blocks: options.max_blocks }
  heap.grow(options.initial_blocks)
  heap
}

// Each call returns a different layout, so a program can use layouts as its type tags.
pub fn Heap.declare(edit self, shape: Shape) -> Layout {
  claim @shapes == old @shapes + [SizedShape.new(shape)] and result.number == old @shapes.size

  proof @reachable_are_marked([])
  @shapes.push(SizedShape.new(shape))
  proof if (old self).is_intact() { integrity.more_shapes(@space, old @shapes, @shapes) }
  Layout { number: u32(@shapes.size - 1) }
}

// Makes an object with `length` items. It starts with the given references, and its other
// references are none and its bytes are zeros.
//
// This is the only call besides `collect` that may collect. It keeps the given references alive,
// even those for weak places, but any other Ref that's needed afterward has to be reachable from a
// root.
pub fn Heap.allocate(edit self, layout: Layout, references: [Ref?] = [], length: Size = 0) -> Ref
    fails OutOfMemory {
  spec was_intact = (old self).is_intact()
  spec needed = (old self).size_of(layout, length)

  // The heap grows only if none of its blocks, swept or not, could take the object. If one could at
  // the start, there's no collection either, unless an early one is due.
  claim before Space.grow(full, _) { not was_intact or full.is_full_for(needed) }

  claim if was_intact and (old @space).has_room(needed) {
    succeeds
      and @space.memory.size == old @space.memory.size
      and (@collections == old @collections or (old self).is_collection_due())
  }

  // It fails only if neither collecting nor growing can make room.
  claim if was_intact and fails {
    not @can_fit(needed) and (needed > sizes.max_heap_size or @has_no_garbage(old self, references))
  }

  // It sweeps only blocks of the object's own size.
  claim before Space.sweep_next(_, class) { sizes.is_class_for(needed, class) }

  // It keeps what it has to, even if it fails, and the new object is just what was asked for.
  claim if was_intact { @preserves(old self, references) }
  claim if was_intact and succeeds {
    @has(result) and not (old self).is_retained(result.address, references)
  }

  claim if was_intact and succeeds { @space.has_right_slot(result.address, needed) }
  claim if was_intact and succeeds { @layout(result) == layout and @length(result) == length }
  claim if was_intact and succeeds {
    @shapes.get(layout.number)?.declared is some(declared)
      and @reference_count(result) == declared.reference_count(length)
      and @bytes(result).size == declared.bytes + declared.bytes_per_item * length
  }

  claim if was_intact and succeeds {
    every index in 0..@reference_count(result) {
      @get(result, index) == if index < references.size { references[index] } else { none }
    }
  }

  claim if was_intact and succeeds {
    @shapes.get(layout.number)?.declared is some(declared) and every index: Int {
      @is_weak(result, index)
        == (index >= declared.references + declared.references_per_item * length)
    }
  }

  claim if was_intact and succeeds {
    every byte in @bytes(result) { byte == 0 }
  }

  claim terminates

  shape = @shape(layout)
  if length > 0 and not shape.declared.has_items() {
    panic("this layout has no items, so it has no length")
  }

  for target in references {
    if target is some(object) { @check(object) }
  }

  proof @reachable_are_marked(references)
  size = objects.object_size(shape, length) else fail OutOfMemory {}
  if references.size > shape.fixed_references + shape.item_references * length {
    panic("the object has fewer references than it was given")
  }

  header = Header { layout: layout.number, length: u32(length) }
  address = @place_or_make_room(header, size, references) else fail OutOfMemory {}
  spec blank = self
  @write_references(address, references)
  proof if was_intact {
    integrity.same_header(view(blank.space, @shapes), view(@space, @shapes), address)
    @preserves_still(blank, old self, references)
  }

  Ref { address }
}

// Says whether an object is at this address. That's false once the object has been collected, but
// only until another takes its place.
pub fn Heap.has(self, object: Ref) -> Bool { @space.marks.has(object.address) }

pub fn Heap.layout(self, object: Ref) -> Layout {
  claim @has(object)

  Layout { number: @header(object).layout }
}

// Gives an object another layout, in place. At the object's length, the layout has to give it as
// many references and bytes as it has now, and one without items only fits a length of 0. The new
// layout decides which of the references are weak.
pub fn Heap.set_layout(edit self, object: Ref, layout: Layout) {
  spec was_intact = (old self).is_intact()

  // The object has the new layout, and otherwise reads as it did.
  claim @has(object) and @layout(object) == layout and @length(object) == (old self).length(object)
  claim if was_intact {
    @reference_count(object) == (old self).reference_count(object)
  }

  claim if was_intact {
    every index in 0..(old self).reference_count(object) {
      @get(object, index) == (old self).get(object, index)
    }
  }

  claim if was_intact { @bytes(object) == (old self).bytes(object) }

  // It has the fields of an object that was allocated with that layout, so the layout did fit.
  claim if was_intact {
    @shapes.get(layout.number)?.declared is some(declared)
      and (declared.has_items() or @length(object) == 0)
      and @reference_count(object) == declared.reference_count(@length(object))
      and @bytes(object).size == declared.bytes + declared.bytes_per_item * @length(object)
  }

  claim @shapes.get(layout.number)?.declared is some(declared) and every index: Int {
    @is_weak(object, index)
      == (index >= declared.references + declared.references_per_item * @length(object))
  }

  // Nothing else changes, and nothing at all if the object already had the layout.
  claim every address: Int {
    if was_intact and old @space.marks.contains(address) and address != object.address {
      @keeps(old self, address)
    }
  }

  claim @space.has_tables_of(old @space) and @stats() == (old self).stats()
  claim if was_intact and layout == (old self).layout(object) { @keeps(old self, object.address) }

  length = @header(object).length
  shape = @shape(layout)
  if not shape.fits(@fields(object), length) { panic("this layout doesn't fit the object") }

  objects.write_header(edit @space.memory, object.address, Header { layout: layout.number, length })
  if shape.has_weak_references {
    @add_weak_holder(object.address)
  } else if @weak_holders.has(object.address) {
    @weak_holders.remove(object.address)
  }

  proof if was_intact {
    integrity.layout_written(old @space, @space, @shapes, object.address)
  }

  proof if was_intact and layout.number == word_at(old @space.memory, object.address) {
    objects.same_word_bytes(old @space.memory, @space.memory, object.address)
    objects.same_word_bytes(old @space.memory, @space.memory, object.address + 4)
  }
}

// Returns the number of items that the object was allocated with.
pub fn Heap.length(self, object: Ref) -> Size {
  claim @has(object)

  @header(object).length
}

pub fn Heap.reference_count(self, object: Ref) -> Size {
  claim @has(object)

  @fields(object).reference_count()
}

// Returns one of an object's references. The ordinary ones come before the weak ones. Within each
// kind, the fixed ones come first, and then those of its items.
pub fn Heap.get(self, object: Ref, index: Int) -> Ref? {
  claim @has(object)
  claim if result is some(target) and not @is_weak(object, index) { @refers_to(object, target) }
  claim if @is_intact() and result is some(target) { @has(target) }

  at = @fields(object).reference_at(index)
  address = try objects.read_reference(@space.memory, at)
  Ref { address }
}

pub fn Heap.set(edit self, object: Ref, index: Int, target: Ref?) {
  spec was_intact = (old self).is_intact()

  claim @has(object)
  claim if was_intact {
    @layout(object) == (old self).layout(object) and @length(object) == (old self).length(object)
  }

  claim if was_intact {
    every other in 0..(old self).reference_count(object) {
      @get(object, other) == if other == index { target } else { (old self).get(object, other) }
    }
  }

  claim if was_intact { @bytes(object) == (old self).bytes(object) }
  claim every address: Int {
    if was_intact and old @space.marks.contains(address) and address != object.address {
      @keeps(old self, address)
    }
  }

  at = @fields(object).reference_at(index)
  objects.write_reference(edit @space.memory, at, @address_of(target))
  proof if was_intact {
    integrity.reference_written(old @space, @space, @shapes, object.address, at)
    integrity.same_header(view(old @space, @shapes), view(@space, @shapes), object.address)
  }
}

// Returns an object's bytes, which can be changed in place. The fixed ones come first.
pub fn Heap.bytes(self, object: Ref) -> edit [u8] {
  fields = @fields(object)
  @space.memory[fields.bytes_start..fields.end]
}

pub fn Heap.add_root(edit self, target: Ref?) -> Root {
  claim @get_root(result) == target and @roots.has_set(old @roots, result.index, target?.address)

  // Two roots never share an entry.
  claim not (old @roots).is_held(result.index) and @roots.is_held(result.index)

  proof @reachable_are_marked([])
  Root { index: @roots.add(@address_of(target)) }
}

pub fn Heap.get_root(self, root: Root) -> Ref? {
  claim if result is some(object) { @is_reachable(object.address, []) }

  address = try @roots.get(root.index)
  Ref { address }
}

pub fn Heap.set_root(edit self, root: Root, target: Ref?) {
  claim @get_root(root) == target and @roots.has_set(old @roots, root.index, target?.address)
  claim @roots.is_held(root.index)

  proof @reachable_are_marked([])
  @roots.set(root.index, @address_of(target))
}

pub fn Heap.remove_root(edit self, take root: Root) {
  claim @roots.has_set(old @roots, root.index, none)

  proof @reachable_are_marked([])
  @roots.remove(root.index)
}

// Asks to get an object back when it dies. The first collection that finds it unreachable ends the
// watch and puts it in a queue, where it waits for `take_waiting`, with all that it reaches. This
// does nothing if it's already watched or waiting.
pub fn Heap.watch(edit self, object: Ref) {
  claim @watches.has_added(old @watches, object.address)
  claim identical(self, Heap { ..old self, watches: @watches })

  proof @reachable_are_marked([])
  @check(object)
  @watches.add(object.address)
}

// Ends an object's watch, or withdraws it from the queue. Otherwise this does nothing.
pub fn Heap.unwatch(edit self, object: Ref) {
  claim @watches.has_removed(old @watches, object.address)
  claim identical(self, Heap { ..old self, watches: @watches })

  proof @reachable_are_marked([])
  @check(object)
  @watches.remove(object.address)
}

// Takes the next object from the queue. Those of an earlier collection come first, and within one
// collection the latest watched does. It's an ordinary object again, so root it if it's needed
// after the next `allocate`.
pub fn Heap.take_waiting(edit self) -> Ref? {
  // It never hands out a freed object, or one that it could hand out again.
  claim if (old self).is_intact() and result is some(object) {
    @has(object) and not @is_waiting(object) and not @is_watched(object)
  }

  claim result?.address == (old @watches).queue().first()
  claim if result is some(object) {
    @watches.has_removed(old @watches, object.address)
  } else {
    identical(@watches, old @watches)
  }

  claim identical(self, Heap { ..old self, watches: @watches })

  proof @reachable_are_marked([])
  address = try @watches.take_waiting()
  Ref { address }
}

// Marks everything that the roots and the waiting objects reach, and clears the weak references to
// the rest. It queues the watched objects among those, and keeps what they reach. What's left is
// swept later, as allocations need its slots.
pub fn Heap.collect(edit self) {
  claim if (old self).is_intact() {
    every object: Ref { @has(object) == (old self).is_retained(object.address, []) }
  }

  claim if (old self).is_intact() {
    @has_collected(old self, []) and @has_only_written_weak(old self)
  }

  claim @space.has_reclaimed_from(0)
  claim terminates
  claim never allocates

  @collect_keeping([])
}

// Sweeps every block that's still waiting. Allocation never needs this, but afterward no bytes are
// reported as unswept.
pub fn Heap.sweep_all(edit self) {
  spec was_intact = (old self).is_intact()

  claim if was_intact { @stats().unswept_blocks == 0 and @stats().bytes.unswept == 0 }
  claim if was_intact {
    @stats().bytes.live + @stats().bytes.free + @stats().bytes.overhead == @stats().size
  }

  claim terminates
  claim never allocates

  proof @reachable_are_marked([])
  @space.sweep_all()
  proof if was_intact { integrity.spared_objects(old @space, @space, @shapes) }
}

pub fn Heap.stats(self) -> Stats {
  claim result.size == @space.memory.size and result.bytes == @space.usage
  claim if @is_intact() { result.size <= @max_blocks * block_size }
  claim if @is_intact() { result.empty_blocks == @space.count_empty() }
  claim result.unswept_blocks == @space.count_unswept()
  claim result.watched == @watches.watch_list().size and result.waiting == @watches.queue().size
  claim if @is_intact() {
    result.size
      == result.bytes.live + result.bytes.free + result.bytes.overhead + result.bytes.unswept
  }

  Stats {
    size: @space.memory.size,
    bytes: @space.usage,
    empty_blocks: @space.empty_blocks,
    unswept_blocks: @space.unswept_blocks,
    should_grow: @pacer.should_grow,
    collections: @collections,
    stack_overflows: @marker.overflows,
    watched: @watches.watched_count(),
    waiting: @watches.waiting_count(),
  }
}

// Lists an object as having weak references. The list covers the heap only once it has to.
inline fn Heap.add_weak_holder(edit self, address: u32) {
  @weak_holders.cover(@space.block_count())
  @weak_holders.add(address)
}

// Every Ref from the program passes through here. If a dangling one were stored or written through,
// it could damage whatever has taken its object's memory.
fn Heap.check(self, object: Ref) {
  if not @has(object) {
    panic("this Ref's object has been collected, or is in another heap")
  }
}

inline fn Heap.shape(self, layout: Layout) -> read SizedShape {
  @shapes.get(layout.number) else panic("this Layout is from another heap")
}

fn Heap.address_of(self, target: Ref?) -> u32? {
  object = try target
  @check(object)
  object.address
}

fn Heap.header(self, object: Ref) -> Header {
  claim @has(object)
  claim result.layout == word_at(@space.memory, object.address)
    and result.length == word_at(@space.memory, object.address + 4)

  @check(object)
  objects.read_header(@space.memory, object.address)
}

inline fn Heap.fields(self, object: Ref) -> objects.Fields {
  @check(object)
  Objects { memory: @space.memory, shapes: @shapes }.fields(object.address)
}
