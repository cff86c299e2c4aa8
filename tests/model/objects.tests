// A plain model of a heap's objects: which there are, what a collection does to them, and how they
// fill the blocks. It shares none of the package's code.

import marksweep { Layout, Ref }

pub const block = 4096

// The model has to know how objects are packed, to say whether one would have fitted.
const slots = [
  16, 24, 32, 40, 48, 56, 64, 80, 96, 112, 128, 160, 192, 224, 256, 288, 336, 408, 448, 512, 584,
  680, 816, 1024, 1360, 2048,
]

// Every one of an object's bytes is `filler`. Its references after the first `ordinary` are weak.
pub data Object {
  layout: Layout,
  length: Int,
  references: List<Ref?>,
  ordinary: Int,
  byte_count: Int,
  filler: u8,
}

pub fn Object.field_size(self) -> Int { 4 * @references.size + @byte_count }

pub fn Object.slot_size(self) -> Int {
  size = 8 + @field_size()
  slots.first_where(slot => slot >= size) else size.round_up(block)
}

pub data Objects {
  by_ref: Map<Ref, Object> = Map(),
  root_targets: List<Ref?> = [],
  watched: List<Ref> = [],
  waiting: List<Ref?> = [],
}

// What a collection kept, in bytes of fields. Each object that it queued adds 8 to `queued`.
pub data Kept { reachable: Int = 0, queued: Int = 0 }

pub fn Objects.collect(edit self, given: [Ref?]) -> Kept {
  found = @reached_from(@root_targets + given + @waiting)
  queued = @queue_watched_outside(found)
  held = @reached_from(@waiting)
  @by_ref.retain((ref, _) => found.has(ref) or held.has(ref))
  @clear_weak_outside(found)
  reachable = found.keys().sum(ref => @by_ref[ref].field_size())
  Kept { reachable, queued: 8 * queued + @live_bytes() - reachable }
}

fn Objects.reached_from(self, starts: [Ref?]) -> Set<Ref> {
  var found = Set<Ref>(), pending = copy starts
  while pending.pop() is some(next) {
    if next is some(object) and not found.has(object) {
      found.add(object)
      pending.extend(@by_ref[object].references[..@by_ref[object].ordinary])
    }
  }

  found
}

// Returns how many objects it queued.
fn Objects.queue_watched_outside(edit self, found: Set<Ref>) -> Int {
  dead = @watched.filter(ref => not found.has(ref))
  for ref in reverse dead { @waiting.push(ref) }
  @watched.retain(ref => found.has(ref))
  dead.size
}

fn Objects.clear_weak_outside(edit self, found: Set<Ref>) {
  for ref in @by_ref.keys() {
    edit object = @by_ref[ref]
    for edit target in object.references[object.ordinary..] {
      if target is some(other) and not found.has(other) { target = none }
    }
  }
}

pub fn Objects.live_bytes(self) -> Int { @by_ref.values().sum(object => object.field_size()) }

// Returns the slot sizes of the objects that are in each block.
pub fn Objects.occupants(self, heap_size: Int) -> List<List<Int>> {
  var blocks = List.filled(heap_size / block, List<Int>())
  for ref, object in @by_ref {
    start = Int(ref.address)
    for index in start / block..(start + object.slot_size()).ceil_div(block) {
      blocks[index].push(object.slot_size())
    }
  }

  blocks
}

// Returns the bytes of the objects' slots, and of the ends of their blocks that no slot fits.
pub fn Objects.used_bytes(self, heap_size: Int) -> Int {
  tails = @occupants(heap_size)
    .sum(sizes => if sizes is [size, ..] and size < block { block % size } else { 0 })
  tails + @by_ref.values().sum(object => object.slot_size())
}

pub fn Objects.has_room(self, slot_size: Int, heap_size: Int) -> Bool {
  var empty_run = 0
  for sizes in @occupants(heap_size) {
    empty_run = if sizes.is_empty() { empty_run + 1 } else { 0 }
    if empty_run * block >= slot_size { return true }
    if sizes.has(slot_size) and (sizes.size + 1) * slot_size <= block { return true }
  }

  false
}

pub fn Objects.empty_blocks(self, heap_size: Int) -> Int {
  @occupants(heap_size).count(sizes => sizes.is_empty())
}
