// How an object is stored: a header, its ordinary references, its weak ones, and then its bytes.
//
// The header is the number of the object's layout and then its length, in 32 bits each. A reference
// is stored as its target's address plus one, so that memory full of zeros refers to nothing.

import ./sizes { max_heap_size }

pub const header_size = 8
pub const reference_size = 4

pub type Count = Int where 0 <= it <= max_heap_size

// Describes a kind of object. Each has a fixed number of references, weak references and bytes, and
// may have more of them for each of its items, as a vector or a string does. The collector follows
// the ordinary references, clears the weak ones whose targets are unreachable, and never looks at
// the bytes.
pub data Shape {
  references: Count = 0,
  bytes: Count = 0,
  references_per_item: Count = 0,
  bytes_per_item: Count = 0,
  weak_references: Count = 0,
  weak_references_per_item: Count = 0,
}

pub fn Shape.has_items(self) -> Bool {
  @references_per_item > 0 or @bytes_per_item > 0 or @weak_references_per_item > 0
}

// The number of references of both kinds, in an object with this many items.
pub spec fn Shape.reference_count(self, length: Int) -> Int {
  @references + @weak_references + (@references_per_item + @weak_references_per_item) * length
}

type Total = Int where 0 <= it <= header_size + (2 * reference_size + 1) * max_heap_size

// A shape with its totals, which are added up once so that no use of an object has to.
pub data SizedShape {
  declared: Shape,
  fixed_references: Total,
  item_references: Total,
  fixed_size: Total,
  item_size: Total,
  has_weak_references: Bool,
}
  where fixed_references == declared.references + declared.weak_references
    and item_references == declared.references_per_item + declared.weak_references_per_item
    and fixed_size == header_size + fixed_references * reference_size + declared.bytes
    and item_size == item_references * reference_size + declared.bytes_per_item
    and has_weak_references == (declared.weak_references + declared.weak_references_per_item > 0)

pub fn SizedShape.new(shape: Shape) -> SizedShape {
  claim result.declared == shape

  fixed_references = shape.references + shape.weak_references
  item_references = shape.references_per_item + shape.weak_references_per_item
  SizedShape {
    declared: shape,
    fixed_references,
    item_references,
    fixed_size: header_size + fixed_references * reference_size + shape.bytes,
    item_size: item_references * reference_size + shape.bytes_per_item,
    has_weak_references: shape.weak_references + shape.weak_references_per_item > 0,
  }
}

// Returns the size of an object with its header, or none if no heap could hold it.
pub fn object_size(shape: SizedShape, length: Size) -> Count? {
  spec bytes = shape.declared.bytes + shape.declared.bytes_per_item * length
  spec size = header_size + shape.declared.reference_count(length) * reference_size + bytes
  claim if result is some(found) { found == size } else { size > max_heap_size }

  if length == 0 { return Count.of(shape.fixed_size) }
  Count.of(i128(length) * shape.item_size + shape.fixed_size)
}

pub data Header { layout: u32, length: u32 }

pub fn read_header(memory: [u8], address: u32) -> Header {
  claim result.layout == word_at(memory, address) and result.length == word_at(memory, address + 4)

  word = memory.load_le64(address)
  Header { layout: u32.wrap(word), length: u32(word >> 32) }
}

pub fn write_header(edit memory: [u8], address: u32, header: Header) {
  claim word_at(memory, address) == header.layout and word_at(memory, address + 4) == header.length
  claim differs_only_in(old memory, memory, address, address + header_size)

  memory.store_le64(address, (u64(header.length) << 32) | header.layout)
}

// Says where an object's fields are. Its references of both kinds are at start..bytes_start, and
// its bytes at bytes_start..end.
pub data Fields { start: Int, bytes_start: Int, end: Int }

// A heap's memory, with the shapes that its headers name. Only the heap writes headers and
// references, so they're trusted: this isn't for reading bytes from outside.
pub data Objects { memory: [u8], shapes: [SizedShape] }

pub inline fn Objects.fields(self, address: u32) -> Fields {
  claim result.start == address + header_size
  claim result.bytes_start == @bytes_start_of(address) and result.end == @end_of(address)

  Fields {
    start: Int(address) + header_size,
    bytes_start: @bytes_start(address),
    end: @end(address),
  }
}

// Returns where an object's ordinary references end, and its weak ones start. It isn't in Fields,
// because only a collection needs it, and working it out would slow every other use of an object.
pub inline fn Objects.weak_start(self, address: u32) -> Int {
  claim result == @weak_start_of(address)

  header = read_header(@memory, address)
  shape = @shapes[header.layout].declared
  count = shape.references + shape.references_per_item * header.length
  Int(address) + header_size + count * reference_size
}

// Returns where an object's references end, and its bytes start.
pub inline fn Objects.bytes_start(self, address: u32) -> Int {
  claim result == @bytes_start_of(address)

  header = read_header(@memory, address)
  shape = @shapes[header.layout]
  count = shape.fixed_references + shape.item_references * header.length
  Int(address) + header_size + count * reference_size
}

pub inline fn Objects.end(self, address: u32) -> Int {
  claim result == @end_of(address)

  header = read_header(@memory, address)
  shape = @shapes[header.layout]
  address + shape.fixed_size + shape.item_size * header.length
}

pub fn Fields.size(self) -> Int { @end - @start }

pub fn Fields.reference_count(self) -> Int { (@bytes_start - @start) / reference_size }

// Returns the position of a reference. Any other index would reach into another object.
pub fn Fields.reference_at(self, index: Int) -> Int {
  if not 0 <= index < @reference_count() { panic("the object has no reference at this index") }
  @start + index * reference_size
}

// Says whether this shape, with `length` items, has as many references and bytes as `fields`. It
// doesn't matter which of the references are weak.
pub fn SizedShape.fits(self, fields: Fields, length: Size) -> Bool {
  spec bytes = @declared.bytes + @declared.bytes_per_item * length
  spec is_object = (fields.bytes_start - fields.start) % reference_size == 0
    and header_size + fields.end - fields.start <= max_heap_size

  claim if is_object {
    result
      == ((length == 0 or @declared.has_items())
        and fields.bytes_start - fields.start == @declared.reference_count(length) * reference_size
        and fields.end - fields.bytes_start == bytes)
  }

  if length > 0 and not @declared.has_items() { return false }

  // This comes first, since counting the references of a larger object could overflow.
  size = object_size(self, length) else return false
  size == header_size + fields.size()
    and @fixed_references + @item_references * length == fields.reference_count()
}

pub fn read_reference(memory: [u8], at: Int) -> u32? {
  claim if result is some(target) {
    word_at(memory, at) == target + 1
  } else {
    word_at(memory, at) == 0
  }

  stored = memory.load_le32(at)
  if stored == 0 { none } else { stored - 1 }
}

pub fn write_reference(edit memory: [u8], at: Int, target: u32?) {
  claim word_at(memory, at) == if target is some(address) { address + 1 } else { 0 }
  claim differs_only_in(old memory, memory, at, at + reference_size)

  memory.store_le32(at, if target is some(address) { address + 1 } else { 0 })
}

// The claims about objects are written in these terms.

// The 32 bits that are stored here, or 0 outside the memory.
pub spec fn word_at(memory: [u8], at: Int) -> Int {
  opaque

  claim 0 <= result < 1 << 32

  if 0 <= at <= memory.size - 4 { Int(memory.load_le32(at)) } else { 0 }
}

pub spec fn differs_only_in(before: [u8], after: [u8], from: Int, to: Int) -> Bool {
  after.size == before.size
    and every at in 0..after.size { from <= at < to or after[at] == before[at] }
}

pub proof fn same_words(before: [u8], after: [u8], from: Int, to: Int) {
  require after.size == before.size
  require every at in max(from, 0)..min(to, after.size) { after[at] == before[at] }
  claim every at in from..to - 3 { word_at(after, at) == word_at(before, at) }
}

// There's only one way to store a word.
pub proof fn same_word_bytes(before: [u8], after: [u8], at: Int) {
  require 0 <= at <= min(before.size, after.size) - 4, word_at(after, at) == word_at(before, at)
  claim every byte in at..at + 4 { after[byte] == before[byte] }
}

spec fn Objects.shape_of(self, address: Int) -> Shape {
  @shapes.get(word_at(@memory, address))?.declared else Shape {}
}

pub spec fn Objects.has_weak_shape(self, address: Int) -> Bool {
  claim result or @weak_start_of(address) == @bytes_start_of(address)

  @shapes.get(word_at(@memory, address)) is some(shape) and shape.has_weak_references
}

// Where an object's references end, and its bytes start.
pub spec fn Objects.bytes_start_of(self, address: Int) -> Int {
  opaque

  claim result >= address + header_size and (result - address) % reference_size == 0

  count = @shape_of(address).reference_count(word_at(@memory, address + 4))
  address + header_size + count * reference_size
}

// Where an object's ordinary references end, and its weak ones start.
pub spec fn Objects.weak_start_of(self, address: Int) -> Int {
  opaque

  claim address + header_size <= result <= @bytes_start_of(address)
  claim (result - address) % reference_size == 0

  shape = @shape_of(address)
  count = shape.references + shape.references_per_item * word_at(@memory, address + 4)
  address + header_size + count * reference_size
}

pub spec fn Objects.end_of(self, address: Int) -> Int {
  opaque

  claim result >= @bytes_start_of(address)

  shape = @shape_of(address)
  @bytes_start_of(address) + shape.bytes + shape.bytes_per_item * word_at(@memory, address + 4)
}

// A shape's totals put an object's fields where its declaration does.
pub proof fn Objects.totals_agree(self, address: Int) {
  spec length = word_at(@memory, address + 4)

  claim if @shapes.get(word_at(@memory, address)) is some(shape) {
    count = shape.fixed_references + shape.item_references * length
    @bytes_start_of(address) == address + header_size + count * reference_size
      and @end_of(address) == address + shape.fixed_size + shape.item_size * length
  }
}

// Says whether one of an object's references, of either kind, is stored at this position.
pub spec fn Objects.has_reference_at(self, address: Int, at: Int) -> Bool {
  address + header_size <= at < @bytes_start_of(address) and (at - address) % reference_size == 0
}

pub spec fn Objects.has_ordinary_at(self, address: Int, at: Int) -> Bool {
  address + header_size <= at < @weak_start_of(address) and (at - address) % reference_size == 0
}

// Says whether one object has an ordinary reference to another.
pub spec fn Objects.refers_to(self, from: Int, to: Int) -> Bool {
  opaque

  claim if result { @mentions(from, to) }

  to >= 0 and any at in from..@weak_start_of(from) {
    @has_ordinary_at(from, at) and word_at(@memory, at) == to + 1
  }
}

// Says whether one object has a reference of either kind to another.
pub spec fn Objects.mentions(self, from: Int, to: Int) -> Bool {
  opaque

  to >= 0 and any at in from..@bytes_start_of(from) {
    @has_reference_at(from, at) and word_at(@memory, at) == to + 1
  }
}
