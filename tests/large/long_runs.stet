// Runs programs that allocate for a long time and keep little. Each needs only a small heap.

import marksweep { Heap, Options, Shape, block_size }
import ../helpers { check, file_shape, pair_shape, retry_closes, string_shape }

fn check_end(edit heap: Heap, most_blocks: Int, live: Int) {
  check("at most {most_blocks} blocks", heap.stats().size <= most_blocks * block_size)
  heap.collect()
  check("{live} live bytes", heap.stats().bytes.live == live)
}

// Overwrites each entry of a table many times in a round, and then needs one string.
fn run_cache(options: Options, entries: Int, pairs: Int, string_length: Int) -> Heap {
  var heap = Heap.new(options)
  pair = heap.declare(pair_shape)
  string = heap.declare(string_shape)
  cache = heap.allocate(heap.declare(Shape { references: entries }))
  _ = heap.add_root(cache)
  for _ in 0..30 {
    for entry in 0..entries {
      for _ in 0..pairs { heap.set(cache, entry, heap.allocate(pair)) }
    }

    _ = heap.allocate(string, length: string_length)
  }

  heap
}

fn cache_with_a_short_string() {
  var heap = run_cache(Options { max_blocks: 256 }, entries: 1000, pairs: 100, string_length: 20)
  check_end(edit heap, most_blocks: 64, live: 12_000)
}

fn cache_with_a_long_string(options: Options) {
  var heap = run_cache(options, entries: 500, pairs: 2000, string_length: 100_000)
  check_end(edit heap, most_blocks: 256, live: 6000)
}

fn list_that_keeps_few_pairs() {
  var heap = Heap.new(Options { max_blocks: 2048 })
  pair = heap.declare(pair_shape)
  string = heap.declare(string_shape)
  list = heap.add_root(none)
  for _ in 0..30 {
    for _ in 0..500 {
      for _ in 0..1999 { _ = heap.allocate(pair) }
      heap.set_root(list, heap.allocate(pair, [heap.get_root(list)]))
    }

    _ = heap.allocate(string, length: 100_000)
  }

  check_end(edit heap, most_blocks: 512, live: 120_000)
}

// Returns how many collections it took. Nearly all the work of each is to visit the roots.
fn run_with_many_roots(is_watched: Bool, removes_roots: Bool) -> Int {
  var heap = Heap.new()
  file = heap.declare(file_shape)
  pair = heap.declare(pair_shape)
  first = heap.allocate(file)
  _ = heap.add_root(first)
  if is_watched { heap.watch(first) }
  for _ in 0..300 {
    heap.watch(heap.allocate(file))
    while heap.take_waiting() is not none {}
  }

  roots = List.filled_by(1_000_000, _ => heap.add_root(first))
  if removes_roots {
    for root in take roots { heap.remove_root(root) }
  }

  for _ in 0..20_000_000 { _ = heap.allocate(pair) }
  check("no watch but that of the first file", heap.stats().watched == Int(is_watched))
  heap.stats().collections
}

fn one_watch_among_many_roots(removes_roots: Bool) {
  unwatched = run_with_many_roots(is_watched: false, removes_roots)
  watched = run_with_many_roots(is_watched: true, removes_roots)
  check("one watch to at most double the collections", watched <= 2 * unwatched)
}

fn files_that_are_watched_anew(count: Int) {
  var heap = Heap.new(), takings = 0
  file = heap.declare(file_shape)
  for _ in 0..count {
    heap.watch(heap.allocate(file))
    takings += retry_closes(edit heap, takings: 4)
  }

  while heap.stats().watched > 0 {
    heap.collect()
    takings += retry_closes(edit heap, takings: 4)
  }

  check("each file to be taken four times", takings == 4 * count)
  check_end(edit heap, most_blocks: 64, live: 0)
}

fn main() {
  cache_with_a_short_string()
  cache_with_a_long_string(Options { max_blocks: 2048 })
  cache_with_a_long_string(Options {})
  list_that_keeps_few_pairs()
  one_watch_among_many_roots(removes_roots: true)
  one_watch_among_many_roots(removes_roots: false)
  files_that_are_watched_anew(1_000_000)
  files_that_are_watched_anew(4_000_000)
  Console.print("all ran well")
}
