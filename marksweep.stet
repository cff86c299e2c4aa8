// A garbage-collected heap for small interpreters. Objects live in a simulated byte array, and
// never move.

pub module

import ./heap/growth
import ./heap/marker { Marker }
import ./heap/objects { Header, Objects, header_size }
import ./heap/roots { Roots }
import ./heap/sizes
import ./heap/space { Space }

// The heap is measured in blocks of this many bytes.
pub const block_size = sizes.block_size

pub type BlockCount = Int where 0 <= it <= sizes.max_block_count
pub type Count = objects.Count
pub type Shape = objects.Shape
pub type Usage = space.Usage

pub data Options {
  initial_blocks: BlockCount = 1,
  // The default is all that 32-bit addresses can reach, which is 4 GiB.
  max_blocks: BlockCount = sizes.max_block_count,
  // How many objects the marker's work stack holds. Any size finds the same objects.
  mark_stack_size: Size = 1024,
} where initial_blocks <= max_blocks

// A shape that has been declared. Use it only with the heap that it came from.
pub type Layout { number: u32 }

Layout is Equal

// Refers to an object. Use it only with the heap that it came from.
pub type Ref { pub readonly address: u32 }

Ref is Equal

// A reference that the program holds directly. Whatever it reaches stays in the heap until it's
// passed to `remove_root`. It can't be copied, so it can't be used after that.
pub unique type Root { index: u32 }

// There's no room for the object, even if the heap collects and then grows to `max_blocks`.
pub data OutOfMemory {}

OutOfMemory is Shown {
  fn text(self) -> Text { "the heap has no room for the object within max_blocks" }
}

pub data Stats {
  // The size of the heap, in bytes.
  size: Size,
  // An object counts as live until a collection finds that it's unreachable.
  bytes: Usage,
  empty_blocks: Size,
  unswept_blocks: Size,
  // The last collection left too little room. So when that runs out the heap will grow, if its
  // limit allows, and not collect again.
  should_grow: Bool,
  collections: Size,
  // How many times an object has found the mark stack full, in all collections.
  stack_overflows: Size,
}

pub type Heap {
  space: Space,
  marker: Marker,
  max_blocks: BlockCount,
  shapes: List<Shape> = [],
  roots: Roots = Roots.new(),
  should_grow: Bool = false,
  used_after_collection: Size = 0,
  collections: Size = 0,
}
  // The heap is never larger than its limit.
  claim @space.block_count() <= @max_blocks
  // Each of its bytes is counted once.
  claim @space.adds_up()
  claim @space.is_linked()

pub fn Heap.new(options: Options = Options {}) -> Heap {
  marker = Marker.new(options.mark_stack_size)
  var heap = Heap { space: Space.new(), marker, max_blocks: options.max_blocks }
  heap.grow(options.initial_blocks)
  heap
}

// Each call returns a different layout, so a program can use layouts as its type tags.
pub fn Heap.declare(edit self, shape: Shape) -> Layout {
  @shapes.push(shape)
  Layout { number: u32(@shapes.size - 1) }
}

// Makes an object with `length` items. It starts with the given references, and its other
// references are none and its bytes are zeros.
//
// This is the only call besides `collect` that may collect. It keeps the given references alive,
// but any other Ref that's needed afterward has to be reachable from a root.
pub fn Heap.allocate(edit self, layout: Layout, references: [Ref?] = [], length: Size = 0) -> Ref
    fails OutOfMemory {
  shape = @shapes[layout.number]
  if length > 0 and not shape.has_items() { panic("this layout has no items, so it has no length") }
  for target in references {
    if target is some(object) { @check(object) }
  }

  size = objects.object_size(shape, length) else fail OutOfMemory {}
  if references.size > shape.references + shape.references_per_item * length {
    panic("the object has fewer references than it was given")
  }

  address = @space.allocate(size, header_size) else @make_room(size, references)
  header = Header { layout: layout.number, length: u32(length) }
  objects.write_header(edit @space.memory, address, header)
  for index, target in references {
    at = Int(address) + header_size + index * objects.reference_size
    objects.write_reference(edit @space.memory, at, target?.address)
  }

  Ref { address }
}

// Says whether an object is at this address. That's false once the object has been collected, but
// only until another takes its place.
pub fn Heap.has(self, object: Ref) -> Bool { @space.marks.has(object.address) }

pub fn Heap.layout(self, object: Ref) -> Layout { Layout { number: @header(object).layout } }

// Returns the number of items that the object was allocated with.
pub fn Heap.length(self, object: Ref) -> Size { @header(object).length }

pub fn Heap.reference_count(self, object: Ref) -> Size { @fields(object).reference_count() }

// Returns one of an object's references. The fixed ones come first, and then those of its items.
pub fn Heap.get(self, object: Ref, index: Int) -> Ref? {
  at = @fields(object).reference_at(index)
  Ref { address: try objects.read_reference(@space.memory, at) }
}

pub fn Heap.set(edit self, object: Ref, index: Int, target: Ref?) {
  at = @fields(object).reference_at(index)
  objects.write_reference(edit @space.memory, at, @address_of(target))
}

// Returns an object's bytes, which can be changed in place. The fixed ones come first.
pub fn Heap.bytes(self, object: Ref) -> edit [u8] {
  fields = @fields(object)
  @space.memory[fields.middle..fields.end]
}

pub fn Heap.add_root(edit self, target: Ref?) -> Root {
  Root { index: @roots.add(@address_of(target)) }
}

pub fn Heap.get_root(self, root: Root) -> Ref? { Ref { address: try @roots.get(root.index) } }

pub fn Heap.set_root(edit self, root: Root, target: Ref?) {
  @roots.set(root.index, @address_of(target))
}

pub fn Heap.remove_root(edit self, take root: Root) { @roots.remove(root.index) }

// Marks everything that the roots reach. The rest is swept later, as allocations need its slots.
pub fn Heap.collect(edit self) {
  claim never allocates
  claim @space.memory == old @space.memory

  @collect_keeping([])
}

// Sweeps every block that's still waiting. Allocation never needs this, but afterward no bytes are
// reported as unswept.
pub fn Heap.sweep_all(edit self) {
  claim @stats().unswept_blocks == 0
  claim never allocates

  @space.sweep_all()
}

pub fn Heap.stats(self) -> Stats {
  claim result.size
    == result.bytes.live + result.bytes.free + result.bytes.overhead + result.bytes.unswept

  Stats {
    size: @space.memory.size,
    bytes: @space.usage,
    empty_blocks: @space.empty_blocks,
    unswept_blocks: @space.unswept_blocks,
    should_grow: @should_grow,
    collections: @collections,
    stack_overflows: @marker.overflows,
  }
}

fn Heap.collect_keeping(edit self, kept: [Ref?]) {
  claim never allocates
  claim @space.memory == old @space.memory

  @space.remark((memory, edit marks) => {
    heap = Objects { memory, shapes: @shapes }
    var live = 0
    @roots.each_target(root => { live += @marker.mark(root, heap, edit marks) })
    for target in kept {
      object = target else continue
      live += @marker.mark(object.address, heap, edit marks)
    }

    live
  })

  @collections += 1
  @used_after_collection = @space.used_bytes()
  @should_grow = growth.is_crowded(@space.used_bytes() + @roots.table_size(), @space.memory.size)
}

// Collects or grows for a request that the space has just refused, and then allocates it.
fn Heap.make_room(edit self, size: Size, kept: [Ref?]) -> u32 fails OutOfMemory {
  proved require not @space.has_unswept_for(size)

  if @should_grow and @grow_for(size) is some(address) { return address }

  allocated = @space.used_bytes() - @used_after_collection + size
  @collect_keeping(kept)
  if growth.is_fragmented(allocated, @space.memory.size) { @should_grow = true }
  @space.allocate(size, header_size) else @grow_for(size) else fail OutOfMemory {}
}

// Grows the heap and allocates in the new part, or does nothing if the limit is too low for that.
fn Heap.grow_for(edit self, size: Size) -> u32? {
  proved require not @space.has_unswept_for(size)

  @grow(try growth.blocks_to_add(@space.block_count(), @space.missing_blocks(size), @max_blocks))
  @should_grow = false
  @space.allocate(size, header_size) else panic("the heap has grown by enough")
}

fn Heap.grow(edit self, blocks: Size) {
  require @space.block_count() + blocks <= @max_blocks

  @space.grow(blocks)
  @marker.cover(@space.block_count())
}

// Every Ref from the program passes through here. If a dangling one were stored or written through,
// it could damage whatever has taken its object's memory.
fn Heap.check(self, object: Ref) {
  if not @has(object) {
    panic("this Ref's object has been collected, or is in another heap")
  }
}

fn Heap.address_of(self, target: Ref?) -> u32? {
  object = try target
  @check(object)
  object.address
}

fn Heap.header(self, object: Ref) -> Header {
  @check(object)
  objects.read_header(@space.memory, object.address)
}

inline fn Heap.fields(self, object: Ref) -> objects.Fields {
  @check(object)
  Objects { memory: @space.memory, shapes: @shapes }.fields(object.address)
}
