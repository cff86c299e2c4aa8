// How a Heap collects: it marks, clears weak references and queues the dead watched objects.

part of marksweep

// Collects, with `kept` as extra roots.
fn Heap.collect_keeping(edit self, kept: [Ref?]) {
  spec is_ready = (old self).is_intact() and (old self).holds_all(kept)

  claim if is_ready { @is_intact() and @holds_all(kept) }
  claim if is_ready {
    @has_collected(old self, kept) and @has_only_written_weak(old self)
  }

  claim every address: Int {
    if is_ready {
      @space.marks.contains(address) == (old self).is_retained(address, kept)
    }
  }

  claim @space.has_reclaimed_from(0) and @space.has_only_emptied(old @space)
  claim terminates
  claim never allocates

  proof @reachable_are_marked(kept)
  used_before = @space.used_bytes()
  @space.unmark_all()
  var reachable = @space.mark((memory, edit marks) => {
    mark_all(edit @marker, @roots, kept, Objects { memory, shapes: @shapes }, edit marks)
  })

  reachable += @mark_waiting()

  // Just the reachable objects are marked now. Those that join the queue are kept too, but only
  // after every weak reference and watch has seen them as unreachable.
  @reached = proof_only(@space.marks)
  prove every address: Int {
    if is_ready {
      @reached.contains(address) == (old self).is_reachable(address, kept)
    }
  }

  // Objects don't overlap, so clearing one can't harm another.
  proof if is_ready { integrity.objects_are_apart(old @space, @shapes) }
  weak.clear_all(edit @space.memory, @shapes, @weak_holders, @space.marks)
  proof if is_ready {
    integrity.holders_cleared(old @space, @shapes, @space.memory, @weak_holders, @reached)
    integrity.graph_cleared(old @space, @shapes, @space.memory, @reached)
  }

  waiting_before = @watches.waiting_count()
  @watches.queue_unmarked(@space.marks)
  prove if is_ready { is_closed(view(@space, @shapes), @space.marks) }
  prove every address: Int {
    if is_ready and is_reached_from(view(@space, @shapes), @watches.queue(), address) {
      (old self).is_retained(address, kept)
    }
  }

  held = @mark_waiting()
  proof if is_ready { graph.all_stay_inside(view(old @space, @shapes), @reached) }
  prove every address: Int {
    if is_ready {
      @space.marks.contains(address) == (old self).is_retained(address, kept)
    }
  }

  @space.classify_all(reachable + held)
  proof if is_ready {
    integrity.survivors_are_whole(old @space, @space, @shapes, @reached)
  }

  @weak_holders.intersect(@space.marks)
  @collections += 1

  // The headers count too, since the queued objects may have no fields.
  queued = held + (@watches.waiting_count() - waiting_before) * header_size
  @pacer.note_collection(@space, @roots, Findings { used_before, reachable, queued })
}

// Returns the size of the fields of the objects that it marked.
fn mark_all(
  edit marker: Marker,
  roots: Roots,
  kept: [Ref?],
  heap: Objects,
  edit marks: Bitmap,
) -> Int {
  spec is_ready = (old marks).is_empty() and every address: Int {
    if is_reached(heap, roots, roots.index_limit(), kept, address) {
      address % sizes.granule_size == 0
    }
  }

  claim if is_ready { has_marked(marks, heap, roots, roots.index_limit(), kept) }

  var live = 0
  for index in 0..roots.index_limit() {
    invariant if is_ready { has_marked(marks, heap, roots, index, []) }

    root = roots.target(index) else continue
    live += marker.mark(root, heap, edit marks)
  }

  for index, target in kept {
    invariant if is_ready {
      has_marked(marks, heap, roots, roots.index_limit(), kept[..index])
    }

    object = target else continue
    live += marker.mark(object.address, heap, edit marks)
  }

  live
}

// Marks what the waiting objects reach, and returns the size of the fields of those that it marked.
fn Heap.mark_waiting(edit self) -> Int {
  @space.mark((memory, edit marks) => {
    mark_queue(edit @marker, @watches, Objects { memory, shapes: @shapes }, edit marks)
  })
}

fn mark_queue(edit marker: Marker, watches: Watches, heap: Objects, edit marks: Bitmap) -> Int {
  spec is_ready = is_closed(heap, old marks) and every address: Int {
    if is_reached_from(heap, watches.queue(), address) { address % sizes.granule_size == 0 }
  }

  claim if is_ready { is_closed(heap, marks) }
  claim every address: u32 {
    if is_ready and watches.queue().has(address) { marks.contains(address) }
  }

  claim every address: Int {
    if is_ready {
      marks.contains(address)
        == ((old marks).contains(address) or is_reached_from(heap, watches.queue(), address))
    }
  }

  var live = 0
  for index in 0..watches.index_limit() {
    invariant if is_ready { is_closed(heap, marks) }
    invariant every done in 0..index {
      if is_ready and watches.waiting_at(done) is some(address) { marks.contains(address) }
    }

    invariant every address: Int {
      if is_ready and marks.contains(address) != (old marks).contains(address) {
        marks.contains(address) and is_reached_from(heap, watches.queue(), address)
      }
    }

    object = watches.waiting_at(index) else continue
    live += marker.mark(object, heap, edit marks)
  }

  proof if is_ready { graph.all_stay_inside(heap, marks) }
  live
}
