// The time that's spent collecting has to stay in proportion to what the program allocates.

import marksweep { Heap }
import random
import ./helpers { file_shape, pair_shape, retry_closes, string_shape }

// Watches and drops objects, each of which is handed back this many times.
fn drop_watched(edit heap: Heap, count: Int, takings: Int) {
  file = heap.declare(file_shape)
  for _ in 0..count {
    heap.watch(heap.allocate(file))
    _ = retry_closes(edit heap, takings)
  }
}

test "collections visit little for each byte allocated, whatever came before" (
  seed: u32,
  is_watching: Bool,
  removes_roots: Bool,
) {
  set_time_limit(120s)
  var heap = Heap.new(), rng = random.new(seed)
  pair = heap.declare(pair_shape)
  string = heap.declare(string_shape)
  first = heap.allocate(pair)
  _ = heap.add_root(first)
  if is_watching { heap.watch(first) }
  drop_watched(edit heap, rng.below(3000), rng.between(1, 12))

  // The list's pairs may be dense, or spread among garbage.
  garbage = try rng.choice([0, 30])
  for _ in 0..rng.below(10_000 / (garbage + 1)) {
    heap.set(first, 0, heap.allocate(pair, [heap.get(first, 0)]))
    for _ in 0..garbage { _ = heap.allocate(pair) }
  }

  root_count = rng.below(try rng.choice([100, 50_000]))
  roots = List.filled_by(root_count, _ => heap.add_root(first))
  if removes_roots {
    for root in take roots { heap.remove_root(root) }
  }

  // A collection reads the roots, the survivors, and a bit for each 8 bytes of the heap.
  var allocated = 0, visited = 0
  while allocated < 8_000_000 {
    before = heap.stats().collections
    length = rng.below(3000)
    _ = heap.allocate(string, length: length)
    allocated += length
    stats = heap.stats()
    visited += (stats.collections - before) * (8 * root_count + stats.bytes.live + stats.size / 64)
  }

  expect visited <= 2 * allocated
}
