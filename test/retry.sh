#!/bin/sh
# Runs the README's loop for a refused allocation, on a request that succeeds at the third try and
# then on one that never can.
set -e
mkdir -p tmp
cat > tmp/retry.stet <<'END'
import ../marksweep { Heap, Layout, Options, Ref, Shape }

fn close(heap: Heap, dead: Ref) { Console.print("closed {heap.bytes(dead).size} bytes") }

fn main() {
  var heap = Heap.new(Options { initial_blocks: 2, max_blocks: 2 })
  pair = heap.declare(Shape { references: 2 })
  string = heap.declare(Shape { bytes_per_item: 1 })
  file = heap.allocate(heap.declare(Shape { bytes: 8 }))
  heap.watch(heap.allocate(pair, [file]))
  heap.collect()
  heap.watch(file)
  _ = heap.add_root(allocate_patiently(edit heap, string, [], 8184))
  _ = allocate_patiently(edit heap, pair, [], 0) catch _ { Console.print("refused") }
}

END
sed -n '/^fn allocate_patiently/,/^}$/p' README.md >> tmp/retry.stet
stet build tmp/retry.stet --dev -o tmp/retry
output=$(tmp/retry)
test "$output" = "closed 0 bytes
closed 8 bytes
refused"
