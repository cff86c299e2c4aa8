// Times the heap on large workloads, each of which checks its own answer.

import marksweep { Heap, Layout, Options, Ref, Shape }
import random
import ../tests/helpers { check, pair_shape, string_shape }

const vector_shape = Shape { references_per_item: 1 }

fn print_time(name: Str, start: MonotonicTime, objects: Int, heap: Heap) {
  each = F64((Clock.monotonic() - start).micros()) * 1000.0 / F64(objects)
  stats = heap.stats()
  counts = "{stats.collections} collections, {stats.stack_overflows} overflows"
  Console.print("{name}: {each.to_fixed(1)} ns an object, {stats.size >> 10} KiB, {counts}")
}

// Times one collection of a heap in which everything is reachable.
fn time_marking(name: Str, edit heap: Heap, objects: Int) {
  live = heap.stats().bytes.live
  start = Clock.monotonic()
  heap.collect()
  print_time(name, start, objects, heap)
  check("every object to survive", heap.stats().bytes.live == live)
}

fn short_lived_pairs(count: Int) {
  var heap = Heap.new(Options { initial_blocks: 256 })
  pair = heap.declare(pair_shape)
  start = Clock.monotonic()
  for _ in 0..count { _ = heap.allocate(pair) }
  print_time("allocate short-lived pairs", start, count, heap)
  check("garbage not to grow the heap", heap.stats().size == 1 << 20)
}

// allow(may-not-terminate): `depth` counts down, from at most 19.
fn grow_tree(edit heap: Heap, pair: Layout, node: Ref, depth: Int) {
  if depth <= 0 { return }
  for side in 0..2 {
    child = heap.allocate(pair)
    heap.set(node, side, child)
    grow_tree(edit heap, pair, child, depth - 1)
  }
}

// allow(may-not-terminate): it's only given the trees from grow_tree, which have no cycles.
fn tree_size(heap: Heap, tree: Ref?) -> Int {
  node = tree else return 0
  1 + tree_size(heap, heap.get(node, 0)) + tree_size(heap, heap.get(node, 1))
}

// Builds and walks many trees, while a larger one stays alive.
fn binary_trees(rounds: Int) {
  var heap = Heap.new()
  pair = heap.declare(pair_shape)
  start = Clock.monotonic()
  lasting = heap.allocate(pair)
  _ = heap.add_root(lasting)
  grow_tree(edit heap, pair, lasting, 19)

  root = heap.add_root(none)
  for _ in 0..rounds {
    tree = heap.allocate(pair)
    heap.set_root(root, tree)
    grow_tree(edit heap, pair, tree, 15)
    check("a whole tree", tree_size(heap, tree) == (1 << 16) - 1)
  }

  check("the lasting tree to be whole", tree_size(heap, lasting) == (1 << 20) - 1)
  print_time("build and walk trees", start, (rounds << 16) + (1 << 20), heap)
}

// Keeps replacing random entries of a table with strings, a few of which take several blocks.
fn mixed_strings(count: Int) {
  var heap = Heap.new(), rng = random.new(1), lengths = List.filled(100_000, 0)
  string = heap.declare(string_shape)
  start = Clock.monotonic()
  strings = heap.allocate(heap.declare(vector_shape), length: lengths.size)
  _ = heap.add_root(strings)
  for _ in 0..count {
    index = rng.below(lengths.size)
    lengths[index] = rng.below(if rng.below(200) == 0 { 20_000 } else { 200 })
    heap.set(strings, index, heap.allocate(string, length: lengths[index]))
  }

  print_time("replace strings of mixed sizes", start, count, heap)
  heap.collect()
  check(
    "just the table and its strings to be live",
    heap.stats().bytes.live == 4 * lengths.size + lengths.sum(),
  )
}

// Each cell of the list leaves its item on the stack, and points back to a lower address.
fn long_list(count: Int, mark_stack_size: Size) {
  var heap = Heap.new(Options { mark_stack_size })
  pair = heap.declare(pair_shape)
  list = heap.add_root(none)
  for _ in 0..count / 2 {
    item = heap.allocate(pair)
    heap.set_root(list, heap.allocate(pair, [item, heap.get_root(list)]))
  }

  time_marking("mark a list, with a stack of {mark_stack_size}", edit heap, count)
}

// Nearly every reference leads to a cache miss. The first of each makes one cycle through them all.
fn random_graph(count: Int, mark_stack_size: Size) {
  var heap = Heap.new(Options { initial_blocks: count / 256 + 1, mark_stack_size })
  pair = heap.declare(pair_shape)
  var rng = random.new(1), nodes = List.filled_by(count, _ => heap.allocate(pair))
  rng.shuffle(edit nodes)
  for index, node in nodes {
    heap.set(node, 0, nodes[(index + 1) % count])
    heap.set(node, 1, rng.choice(nodes))
  }

  _ = heap.add_root(nodes[0])
  time_marking("mark a random graph, with a stack of {mark_stack_size}", edit heap, count)
}

// Each object is watched, has a weak reference to it cleared, and is queued and taken.
fn watched_pairs(count: Int) {
  var heap = Heap.new(Options { initial_blocks: count / 200 })
  pair = heap.declare(pair_shape)
  cells = heap.allocate(heap.declare(Shape { weak_references_per_item: 1 }), length: count)
  _ = heap.add_root(cells)
  start = Clock.monotonic()
  for index in 0..count {
    object = heap.allocate(pair)
    heap.set(cells, index, object)
    heap.watch(object)
  }

  heap.collect()
  for _ in 0..count {
    check("each pair to be queued", heap.take_waiting() is not none)
  }

  print_time("watch, queue and take pairs", start, count, heap)
}

fn main() {
  short_lived_pairs(100_000_000)
  binary_trees(500)
  mixed_strings(10_000_000)
  watched_pairs(1_000_000)
  for mark_stack_size in [1024, 1] {
    long_list(10_000_000, mark_stack_size)
    random_graph(10_000_000, mark_stack_size)
  }
}
