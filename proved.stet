// Laws that put the heap's claims in terms of the calls that a program makes. This file is only
// here for its proofs, and the package's users can't import it.

import ./marksweep { Heap, Ref }

// Whatever a program can get from a reachable object's ordinary references is reachable too.
pub proof fn targets_are_reachable(heap: Heap, object: Ref, index: Int, kept: [Ref?]) {
  require heap.is_reachable(object.address, kept), not heap.is_weak(object, index)
  claim if heap.get(object, index) returns some(target) { heap.is_reachable(target.address, kept) }

  if heap.get(object, index) returns some(target) { heap.reaches_target(object, target, kept) }
}

// So are the references that it passes to `allocate`.
pub proof fn given_references_are_reachable(heap: Heap, kept: [Ref?], object: Ref) {
  require kept.has(object)
  claim heap.is_reachable(object.address, kept)
}

// To "keep" an object is to give the same answer to every question about it.
pub proof fn kept_objects_read_the_same(before: Heap, after: Heap, object: Ref) {
  require before.is_intact(), before.has(object), after.keeps(before, object.address)
  claim after.has(object)
  claim after.layout(object) == before.layout(object)
    and after.length(object) == before.length(object)
  claim after.reference_count(object) == before.reference_count(object)
  claim every index in 0..before.reference_count(object) {
    after.get(object, index) == before.get(object, index)
  }

  claim after.bytes(object) == before.bytes(object)

  after.same_words(before, object)
  after.same_bytes(before, object)
}

// A collection clears a weak reference just if its target is unreachable. Every other reference
// gives the very object that it did, and nothing else about an object changes.
pub proof fn survivors_read_the_same(before: Heap, after: Heap, kept: [Ref?], object: Ref) {
  require before.is_intact(), before.has(object), before.is_retained(object.address, kept)
  require after.has_collected(before, kept)
  claim after.has(object)
  claim after.layout(object) == before.layout(object)
    and after.length(object) == before.length(object)
  claim after.reference_count(object) == before.reference_count(object)
  claim every index in 0..before.reference_count(object) {
    stored = before.get(object, index)
    is_dead = stored is some(target) and not before.is_reachable(target.address, kept)
    after.get(object, index)
      == if is_dead and before.is_weak(object, index) { none } else { stored }
  }

  claim after.bytes(object) == before.bytes(object)

  after.same_ordinary_words(before, object)
  after.same_bytes(before, object)
}

// An object that's watched or waiting is there, and is among those that every call has to keep.
pub proof fn watched_objects_are_retained(heap: Heap, object: Ref, kept: [Ref?]) {
  require heap.is_intact(), heap.is_watched(object) or heap.is_waiting(object)
  claim heap.has(object) and heap.is_retained(object.address, kept)
}

// So is all that it reaches.
pub proof fn targets_are_retained(heap: Heap, object: Ref, index: Int, kept: [Ref?]) {
  require heap.is_retained(object.address, kept), not heap.is_weak(object, index)
  claim if heap.get(object, index) returns some(target) { heap.is_retained(target.address, kept) }

  if heap.get(object, index) returns some(target) { heap.reaches_target(object, target, kept) }
}

// A collection queues a watched object just if it's unreachable, and that ends the watch.
pub proof fn dead_objects_are_queued_once(before: Heap, after: Heap, kept: [Ref?], object: Ref) {
  spec has_died = before.is_watched(object) and not before.is_reachable(object.address, kept)

  require after.has_collected(before, kept)

  claim after.is_waiting(object) == (has_died or before.is_waiting(object))
  claim after.is_watched(object) == (before.is_watched(object) and not has_died)
}

// Writing to an object's bytes changes nothing else, in that object or any other.
pub fn write_bytes(edit heap: Heap, object: Ref, contents: [u8]) {
  spec was_intact = (old heap).is_intact()

  claim if was_intact {
    heap.is_intact() and heap.has(object) and heap.bytes(object) == contents
  }

  claim if was_intact {
    heap.layout(object) == (old heap).layout(object)
      and heap.length(object) == (old heap).length(object)
      and heap.reference_count(object) == (old heap).reference_count(object)
  }

  claim if was_intact {
    every index in 0..(old heap).reference_count(object) {
      heap.get(object, index) == (old heap).get(object, index)
    }
  }

  claim every other: Ref {
    if was_intact and other != object and (old heap).has(other) {
      heap.keeps(old heap, other.address)
    }
  }

  heap.bytes(object).copy_from(contents)
  proof if was_intact { heap.same_words(old heap, object) }
}
