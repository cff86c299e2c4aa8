// Finds every object that a root reaches, with a work stack that never grows.
//
// An object is marked when it's first seen, and then waits on the stack to be scanned. If the stack
// is full, it waits in the backlog instead. Either way it's scanned exactly once, so marking takes
// linear time however often the stack overflows.

import ./backlog { Backlog }
import ./bitmap { Bitmap }
import ./objects { Objects, reference_size }

// How many objects are fetched ahead of the one being scanned. It has to be a power of two.
const ring_size = 16

pub type Marker {
  stack: List<u32>,
  backlog: Backlog = Backlog.new(),
  // How many times an object has found the stack full.
  pub readonly overflows: Size = 0,
}

pub fn Marker.new(stack_size: Size) -> Marker { Marker { stack: List.filled(stack_size, 0) } }

// Gets ready for a heap of this many blocks. Nothing else takes memory.
pub fn Marker.cover(edit self, block_count: Size) { @backlog.cover(block_count) }

// Marks what `root` reaches, and returns the size of the fields of the objects that it marked.
pub fn Marker.mark(edit self, root: u32, heap: Objects, edit marks: Bitmap) -> Int {
  claim never allocates

  if marks.has(root) { return 0 }
  marks.add(root)

  // Objects pass through this ring on their way to be scanned, so that their cache misses overlap.
  var ring = [root; ring_size], entered = 1, scanned = 0
  var depth = 0, live_bytes = 0
  while scanned < entered {
    fields = heap.fields(ring[scanned & (ring_size - 1)])
    scanned += 1
    live_bytes += fields.size()
    for at in fields.start..fields.middle by reference_size {
      target = objects.read_reference(heap.memory, at) else continue
      if marks.has(target) { continue }
      marks.add(target)
      if depth < @stack.size {
        @stack[depth] = target
        depth += 1
      } else {
        @backlog.add(target)
        @overflows += 1
      }
    }

    while entered - scanned < ring_size {
      object = if depth > 0 {
        depth -= 1
        @stack[depth]
      } else {
        @backlog.pop() else break
      }

      heap.memory.prefetch(object)
      ring[entered & (ring_size - 1)] = object
      entered += 1
    }
  }

  live_bytes
}
