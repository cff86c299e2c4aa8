# marksweep

A garbage-collected heap for small interpreters. Objects live in a simulated byte array and never move. A collection marks what your roots reach, in side bitmaps, and each block is swept later, when an allocation asks for its size. If the small mark stack overflows, objects wait in a second bitmap, so marking still takes linear time and no extra memory.

Add it to your project with `stet add PATH_TO_THIS_FOLDER gc/marksweep`.

```stet
import gc/marksweep { Heap, Options, Shape }

fn main() {
  var heap = Heap.new(Options { max_blocks: 256 })  // A block is 4096 bytes.
  pair = heap.declare(Shape { references: 2 })
  string = heap.declare(Shape { bytes_per_item: 1 })

  name = heap.allocate(string, length: 3)
  heap.bytes(name).copy_from("ann")
  list = heap.add_root(heap.allocate(pair, [name, none]))

  for _ in 0..100_000 { _ = heap.allocate(pair) }  // These are collected along the way.

  heap.collect()
  Console.print("{heap.bytes(name).utf8_lossy()}: {heap.stats().bytes.live} bytes are live")
  heap.remove_root(list)
}
```

That prints `ann: 11 bytes are live`. demo/main.stet is a tiny stack machine to start from: `stet build demo/main.stet -o tmp/demo && tmp/demo`.

**Any `allocate` may collect.** A `Ref` that you need afterward has to be reachable from a root, or from the references that you pass to that call. Using a collected `Ref` panics, unless a new object has taken its address, and then it refers to that object.

| Call | What it does |
|-|-|
| `Heap.new(options)` | Makes a heap. The options are `initial_blocks` (1), `max_blocks` (4 GiB, the most that 32-bit addresses reach) and `mark_stack_size` (1024). |
| `declare(shape)` | Returns a new `Layout`. A `Shape` has `references` and `bytes`, and for a vector or a string, `references_per_item` and `bytes_per_item`. |
| `allocate(layout, references, length)` | Makes an object that's blank apart from the given references. It collects or grows the heap if it has to, and fails with `OutOfMemory` if neither makes room. |
| `get(object, index)`, `set(object, index, target)` | Reads or writes a reference, which may be none. |
| `bytes(object)` | Returns the object's bytes, to read or change in place. To copy from one object to another, write `heap.bytes(a).copy_from(copy heap.bytes(b))`. |
| `layout(object)`, `length(object)`, `reference_count(object)`, `has(object)` | Describes an object, or says whether one is at that address. |
| `add_root(target)`, `get_root(root)`, `set_root(root, target)`, `remove_root(root)` | Registers a reference that your program holds. |
| `collect()`, `sweep_all()` | Marks now, or finishes sweeping now. You never have to call either. |
| `stats()` | Reports the heap's size, its live, free, overhead and unswept bytes, its empty blocks, and `should_grow`. |

An object takes 8 bytes for its header and 4 for each reference, and is rounded up to one of 26 slot sizes, or above 2048 bytes to whole blocks. The side tables take about 4% more than the heap, and grow only when it does.

## What's proved
- A collection writes nothing in the heap's bytes. Neither it nor `sweep_all` allocates memory.
- The heap is never larger than `max_blocks`, and an allocation never grows it while a block of its slot size is queued to be swept. That every unswept block with room is in that queue is only tested.
- Live, free, overhead and unswept bytes always add up to the heap's size. That each of them is right, and that a full sweep leaves none unswept, is only tested.
- The slot size that's chosen for an object is the smallest that holds it.

## What's only tested
- A reachable object keeps its address and contents, even when the mark stack overflows, and an unreachable one is collected.
- A new object is blank and overlaps no other, and an allocation sweeps at most one block, of its own size.
- `OutOfMemory` comes only when the object can't fit.

tests/model.tests checks those by running random programs beside a plain model, with mark stacks of 0 to 4 entries. test/largest.sh fills a heap of 4 GiB. Each `Ref` and index that you pass is checked at run time.

## Speed
These are rough times from one core of the development machine, by `stet build bench/main.stet -o tmp/bench && tmp/bench`.

| Workload | Time for each object |
|-|-|
| Allocating short-lived pairs, with their collections | 9 ns |
| Building, walking and collecting binary trees | 30 ns |
| Marking a list of ten million objects | 8 ns, or 14 ns with a stack of one entry |
| Marking a random graph of ten million objects | 30 ns, or 35 ns with a stack of one entry |
