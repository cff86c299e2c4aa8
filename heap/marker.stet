// Finds every object that a root reaches, with a work stack that never grows.
//
// An object is marked when it's first seen, and then waits on the stack to be scanned. If the stack
// is full, it waits in the backlog instead. Either way it's scanned exactly once, so marking takes
// linear time however often the stack overflows.

import ./backlog { Backlog }
import ./bitmap { Bitmap }
import ./graph { is_closed, is_scanned, reaches }
import ./objects { Objects, header_size, reference_size, word_at }
import ./sizes { granule_size }

// How many objects are fetched ahead of the one being scanned. It has to be a power of two.
const ring_size = 16

pub type Marker {
  stack: List<u32>,
  backlog: Backlog = Backlog.new(),
  // How many times an object has found the stack full.
  pub readonly overflows: Size = 0,
}
  claim @backlog.waiting.is_empty()

pub fn Marker.new(stack_size: Size) -> Marker { Marker { stack: List.filled(stack_size, 0) } }

pub spec fn Marker.covered_blocks(self) -> Int { @backlog.covered_blocks() }

// Gets ready for a heap of this many blocks. Nothing else takes memory.
pub fn Marker.cover(edit self, block_count: Size) { @backlog.cover(block_count) }

// Marks what `root` reaches, and returns the size of the fields of the objects that it marked.
pub fn Marker.mark(edit self, root: u32, heap: Objects, edit marks: Bitmap) -> Int {
  // The marks are those of earlier calls, and the references that it will follow are sound.
  spec is_ready = is_closed(heap, old marks) and every address: Int {
    if reaches(heap, root, address) { address % granule_size == 0 }
  }

  // It adds all that the root reaches and nothing else, whatever the size of the stack.
  claim if is_ready {
    is_closed(heap, marks) and every address: Int {
      marks.contains(address) == ((old marks).contains(address) or reaches(heap, root, address))
    }
  }

  claim terminates
  claim never allocates

  proof graph.reaches_itself(heap, root)
  if marks.has(root) {
    proof if is_ready { graph.stays_inside(heap, marks, root) }
    return 0
  }

  marks.add(root)

  // Objects pass through this ring on their way to be scanned, so that their cache misses overlap.
  var ring = [root; ring_size], entered = 1, scanned = 0
  var depth = 0, live_bytes = 0
  while scanned < entered {
    spec work = @work(ring, scanned, entered, depth)

    invariant 0 <= scanned <= entered <= scanned + ring_size and 0 <= depth <= @stack.size
    invariant entered > scanned or (depth == 0 and @backlog.waiting.is_empty())
    decreases work.size() + marks.zeros()
    invariant if is_ready { has_only_added(heap, root, old marks, marks) }
    invariant if is_ready { is_tracked(heap, root, marks, work, none) }

    spec left = work.size() + marks.zeros()
    source = ring[scanned & (ring_size - 1)]
    start = Int(source) + header_size
    weak_start = heap.weak_start(source)
    scanned += 1
    live_bytes += heap.end(source) - start
    for at in start..weak_start by reference_size {
      spec rest = @work(ring, scanned, entered, depth)

      invariant 0 <= depth <= @stack.size
      invariant rest.size() + marks.zeros() < left
      invariant if is_ready { has_only_added(heap, root, old marks, marks) }
      invariant if is_ready { is_tracked(heap, root, marks, rest, source) }
      invariant if is_ready { is_scanned_up_to(heap, marks, source, at) }

      prove heap.has_ordinary_at(source, at)
      target = objects.read_reference(heap.memory, at) else continue
      proof if is_ready { graph.follows_reference(heap, root, source, at, target) }
      prove if is_ready { target % granule_size == 0 }
      if marks.has(target) { continue }
      marks.add(target)
      if depth < @stack.size {
        @stack[depth] = target
        depth += 1
      } else {
        @backlog.add(target)
        @overflows += 1
      }
    }

    while entered - scanned < ring_size {
      spec rest = @work(ring, scanned, entered, depth)

      invariant 0 <= scanned <= entered <= scanned + ring_size and 0 <= depth <= @stack.size
      invariant rest.size() + marks.zeros() < left
      invariant if is_ready { is_tracked(heap, root, marks, rest, none) }

      object = if depth > 0 {
        depth -= 1
        @stack[depth]
      } else {
        @backlog.pop() else break
      }

      heap.memory.prefetch(object)
      proof enters_ring(ring, scanned, entered, object)
      ring[entered & (ring_size - 1)] = object
      entered += 1
    }
  }

  proof if is_ready { graph.stays_inside(heap, marks, root) }
  live_bytes
}

// The three places where an object can wait to be scanned.
spec data Work {
  ring: List<u32>,
  scanned: Int,
  entered: Int,
  stack: List<u32>,
  depth: Int,
  backlog: Bitmap,
}

inline spec fn Marker.work(self, ring: [u32], scanned: Int, entered: Int, depth: Int) -> Work {
  Work { ring, scanned, entered, stack: @stack, depth, backlog: @backlog.waiting }
}

spec fn Work.size(self) -> Int { @entered - @scanned + @depth + @backlog.ones() }

spec fn Work.has(self, address: Int) -> Bool {
  is_in_ring(@ring, @scanned, @entered, address)
    or (any i in 0..min(@depth, @stack.size) { @stack[i] == address })
    or @backlog.contains(address)
}

spec fn is_in_ring(ring: [u32], scanned: Int, entered: Int, address: Int) -> Bool {
  any n in scanned..entered {
    ring.get(n % ring_size) is some(object) and object == address
  }
}

proof fn enters_ring(ring: [u32], scanned: Int, entered: Int, object: u32) {
  require ring.size == ring_size, 0 <= scanned <= entered < scanned + ring_size
  claim every address: Int {
    is_in_ring(ring.with_item_at(entered % ring_size, object), scanned, entered + 1, address)
      == (address == object or is_in_ring(ring, scanned, entered, address))
  }
}

// Only reachable objects wait, and each marked one is waiting, being scanned or done.
spec fn is_tracked(heap: Objects, root: Int, marks: Bitmap, work: Work, scanning: u32?) -> Bool {
  every address: Int {
    if work.has(address) {
      reaches(heap, root, address)
    } else {
      not marks.contains(address) or scanning == address or is_scanned(heap, marks, address)
    }
  }
}

// No mark has been lost, and each new one is of an object that the root reaches.
spec fn has_only_added(heap: Objects, root: Int, before: Bitmap, marks: Bitmap) -> Bool {
  marks.contains(root) and every address: Int {
    if before.contains(address) {
      marks.contains(address)
    } else {
      not marks.contains(address) or reaches(heap, root, address)
    }
  }
}

spec fn is_scanned_up_to(heap: Objects, marks: Bitmap, address: Int, end: Int) -> Bool {
  every at in address..end {
    if heap.has_ordinary_at(address, at) and word_at(heap.memory, at) > 0 {
      marks.contains(word_at(heap.memory, at) - 1)
    }
  }
}
