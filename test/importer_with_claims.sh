#!/bin/sh
# A program that has claims of its own has to pass `stet prove`, however it uses the heap.
set -e
package=$(pwd)
work=$(mktemp -d)
trap 'rm -rf "$work"' EXIT
stet new "$work/app" tool empty
cd "$work/app"
stet add "$package" gc/marksweep

cat > src/main.stet <<'END'
import gc/marksweep { Heap, Ref, Shape }

// This has nothing to do with the heap.
fn twice(n: Size) -> Int {
  claim result == n + n

  2 * n
}

fn fill(edit heap: Heap, object: Ref, count: Size) {
  for index in 0..count { heap.bytes(object)[index] = 1 }
}

fn main() {
  var heap = Heap.new()
  object = heap.allocate(heap.declare(Shape { bytes: 8 }))
  fill(edit heap, object, twice(4))
}
END

stet prove
