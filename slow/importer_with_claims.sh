#!/bin/sh
# A program that has claims of its own has to pass `stet prove`, however it uses the heap.
# Run this from the package's folder, after any change to the claims.
set -e
package=$(pwd)
work=$(mktemp -d)
trap 'rm -rf "$work"' EXIT
stet new "$work/app" tool empty
cd "$work/app"
stet add "$package" gc/marksweep

cat > src/main.stet <<'END'
import gc/marksweep { Heap, Layout, Ref, Shape }

// This has nothing to do with the heap.
fn twice(n: Size) -> Int {
  claim result == n + n

  2 * n
}

fn scribble(edit bytes: [u8], n: Size) {
  for at in 0..bytes.size { bytes[at] = u8.wrap(n * at) }
}
END

# There's a function for each way of writing an object's bytes, beside each other use of the heap.
count=0
for write in \
  'heap.bytes(object)[index] = 1' \
  'heap.bytes(object).fill(u8(index))' \
  'heap.bytes(object).store_le32(index, 7)' \
  'heap.bytes(object).copy_from([u8(index); 8])' \
  'for edit byte in heap.bytes(object) { byte ^= u8(index) }' \
  'scribble(edit heap.bytes(object), index)'
do
  for other in \
    '_ = heap.stats()' \
    'object = heap.allocate(layout, [object])' \
    'heap.set(object, 0, heap.get(object, 0))' \
    'heap.set_layout(object, layout)' \
    'heap.set_root(root, heap.get_root(root))' \
    'if index == 2 { heap.collect() } else { heap.sweep_all() }'
  do
    count=$((count + 1))
    cat >> src/main.stet <<END

fn use_$count(edit heap: Heap, layout: Layout) {
  var object = heap.allocate(layout)
  root = heap.add_root(object)
  for index in 0..twice(2) {
    $write
    $other
  }

  object = heap.allocate(layout, [object])
  heap.remove_root(root)
}
END
  done
done

cat >> src/main.stet <<END

fn main() {
  var heap = Heap.new()
  layout = heap.declare(Shape { references: 1, bytes: 8 })
$(seq -f '  use_%g(edit heap, layout)' "$count")
}
END

stet prove
