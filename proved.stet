// Laws that put the heap's claims in terms of the calls that a program makes. This file is only
// here for its proofs, and the package's users can't import it.

import ./marksweep { Heap, Ref }

// Whatever a program can get from a reachable object's ordinary references is reachable too.
pub proof fn targets_are_reachable(heap: Heap, object: Ref, index: Int, kept: [Ref?]) {
  require heap.is_reachable(object.address, kept), not heap.is_weak(object, index)
  claim if heap.get(object, index) returns some(target) { heap.is_reachable(target.address, kept) }

  if heap.get(object, index) returns some(target) { heap.reaches_target(object, target, kept) }
}

// So are the references that it passes to `allocate`.
pub proof fn given_references_are_reachable(heap: Heap, kept: [Ref?], object: Ref) {
  require kept.has(object)
  claim heap.is_reachable(object.address, kept)
}

// To "keep" an object is to give the same answer to every question about it.
pub proof fn kept_objects_read_the_same(before: Heap, after: Heap, object: Ref) {
  require before.is_intact(), before.has(object), after.keeps(before, object.address)
  claim after.has(object)
  claim after.layout(object) == before.layout(object)
    and after.length(object) == before.length(object)
  claim after.reference_count(object) == before.reference_count(object)
  claim every index in 0..before.reference_count(object) {
    after.get(object, index) == before.get(object, index)
  }

  claim after.bytes(object) == before.bytes(object)

  after.same_words(before, object)
  after.same_bytes(before, object)
}

// Writing to an object's bytes changes nothing else, in that object or any other.
pub fn write_bytes(edit heap: Heap, object: Ref, contents: [u8]) {
  spec was_intact = (old heap).is_intact()

  claim if was_intact {
    heap.is_intact() and heap.has(object) and heap.bytes(object) == contents
  }

  claim if was_intact {
    heap.layout(object) == (old heap).layout(object)
      and heap.length(object) == (old heap).length(object)
      and heap.reference_count(object) == (old heap).reference_count(object)
  }

  claim if was_intact {
    every index in 0..(old heap).reference_count(object) {
      heap.get(object, index) == (old heap).get(object, index)
    }
  }

  claim every other: Ref {
    if was_intact and other != object and (old heap).has(other) {
      heap.keeps(old heap, other.address)
    }
  }

  heap.bytes(object).copy_from(contents)
  proof if was_intact { heap.same_words(old heap, object) }
}
