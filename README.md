# marksweep

A garbage-collected heap for small interpreters. Objects live in a simulated byte array and never move. A collection marks what your roots reach, in side bitmaps, and each block is swept later, when an allocation asks for its size. If the small mark stack overflows, objects wait in a second bitmap, so marking still takes linear time and no extra memory.

Add it to your project with `stet add PATH_TO_THIS_FOLDER gc/marksweep`.

```stet
import gc/marksweep { Heap, Options, Shape }

fn main() {
  var heap = Heap.new(Options { max_blocks: 256 })  // A block is 4096 bytes.
  pair = heap.declare(Shape { references: 2 })
  string = heap.declare(Shape { bytes_per_item: 1 })

  name = heap.allocate(string, length: 3)
  heap.bytes(name).copy_from("ann")
  list = heap.add_root(heap.allocate(pair, [name, none]))

  for _ in 0..100_000 { _ = heap.allocate(pair) }  // These are collected along the way.

  heap.collect()
  Console.print("{heap.bytes(name).utf8_lossy()}: {heap.stats().bytes.live} bytes are live")
  heap.remove_root(list)
}
```

That prints `ann: 11 bytes are live`. demo/main.stet is a tiny stack machine to start from: `stet build demo/main.stet -o tmp/demo && tmp/demo`.

**Any `allocate` may collect.** A `Ref` that you need afterward has to be reachable from a root, or from the references that you pass to that call. Using a collected `Ref` panics, unless a new object has taken its address, and then it refers to that object.

| Call | What it does |
|-|-|
| `Heap.new(options)` | Makes a heap. The options are `initial_blocks` (1), `max_blocks` (4 GiB, the most that 32-bit addresses reach) and `mark_stack_size` (1024). |
| `declare(shape)` | Returns a new `Layout`. A `Shape` has `references` and `bytes`, and for a vector or a string, `references_per_item` and `bytes_per_item`. It may also have `weak_references` and `weak_references_per_item`. |
| `allocate(layout, references, length)` | Makes an object that's blank apart from the given references. It collects or grows the heap if it has to, and fails with `OutOfMemory` if neither makes room. |
| `get(object, index)`, `set(object, index, target)` | Reads or writes a reference, which may be none. |
| `bytes(object)` | Returns the object's bytes, to read or change in place. To copy from one object to another, write `heap.bytes(a).copy_from(copy heap.bytes(b))`. |
| `layout(object)`, `length(object)`, `reference_count(object)`, `has(object)` | Describes an object, or says whether one is at that address. |
| `set_layout(object, layout)` | Gives an object another layout that fits it, in place. |
| `add_root(target)`, `get_root(root)`, `set_root(root, target)`, `remove_root(root)` | Registers a reference that your program holds. |
| `watch(object)`, `unwatch(object)`, `take_waiting()` | Asks to get an object back when it dies, cancels that, or takes the next one that has died. |
| `collect()`, `sweep_all()` | Marks now, or finishes sweeping now. You never have to call either. |
| `stats()` | Reports the heap's size, its live, free, overhead and unswept bytes, its empty blocks, `should_grow`, and how many objects are `watched` and `waiting`. |

An object takes 8 bytes for its header and 4 for each reference, and is rounded up to one of 26 slot sizes, or above 2048 bytes to whole blocks. The side tables add about 4% to the heap's size, and grow only when it does. Once an object has weak references, they add up to 1/64 more. Watched and waiting objects are in a hash table of their own, which only `watch` grows.

## Weak references
A weak reference keeps nothing alive. It takes 4 bytes, and you read, write, count and give it to `allocate` like any other. An object's weak references are numbered after all its ordinary ones, the fixed ones first. Each gives its object until a collection finds that unreachable, and from then on it's none.

*Reachable* means that a chain of ordinary references leads to an object from a root, a waiting object, or any reference that you pass to the `allocate` under way, even one for a weak place.

## Watched objects
```
heap.watch(file)
…
while heap.take_waiting() is some(dead) { close(heap, dead) }
```

A collection that finds a watched object unreachable ends the watch, and puts the object in a queue. It waits there whole, with all that it reaches, and all of that counts as live. That collection still clears the weak references to whatever of it was unreachable.
- Objects of an earlier collection are taken first. Within one collection the latest watched comes first, so watch a file before its writer.
- A taken object is an ordinary one again. Root it if you need it after the next `allocate`.
- Watching an object that's watched or waiting changes nothing. `unwatch` also withdraws an object from the queue.
- Take promptly, since `allocate` can fail while waiting objects hold the room.

If it does fail, take them and ask again, **for as long as a refusal leaves something waiting.** One more try isn't always enough, since a waiting object may be all that kept a watched one reachable. A refusal that leaves nothing waiting is final, until your program changes something.
```
fn allocate_patiently(edit heap: Heap, layout: Layout, references: [Ref?], length: Size) -> Ref {
  loop {
    return heap.allocate(layout, references, length) catch refusal {
      if heap.stats().waiting == 0 { fail refusal }
      while heap.take_waiting() is some(dead) { close(heap, dead) }
      continue
    }
  }
}
```
If `close` allocates, root what's in `references` first. If it watches an object anew every time, the loop may never end, so limit its retries.

## Changing a layout
`heap.set_layout(promise, forced)` changes an object's type in place, for every reference to it. A layout fits if, at the object's length, it gives as many references and bytes as the object has now. The shapes needn't be equal, but a layout without items fits only an object of length 0. One that doesn't fit panics.
- The object keeps its address, length, bytes and references, and its place if it's watched or waiting. The call never collects, sweeps or grows the heap.
- Weak and ordinary references count alike, and the new layout says which are which. One that has become weak reads as before until a collection finds its object unreachable, and one that has become ordinary keeps its object alive.

## When the heap collects
At first the heap collects only when an allocation finds no room. But objects never move, so a few survivors among much garbage, as in a cache, can hold every block, and leave none for another size. Once a request finds no room in a heap that's mostly unused, the heap collects early from then on, which keeps new survivors together in its lowest blocks.

Dead watched objects could also fill the heap again and again. So once it has grown or refused a request after queuing some, it collects each time a quarter of it has been allocated, as long as any object is watched. If they still fill it, as they do when you watch taken objects anew, that share halves, down to 1/64. NOTES.md has the exact rules.

The heap can't foresee what you'll keep, so this is where that stops helping:
- The heap notices scattered survivors only afterward, and has to grow past them once. If it's already at `max_blocks`, as when `initial_blocks` is as large or your data once filled it, requests can be refused until those survivors die.
- Allow about six times your live objects and your largest request, plus 64 blocks. A tighter limit can refuse a request while little is live.
- Each slot size that you use in a long phase of its own can hold blocks for three times all your live objects, or more. A cache of eight sizes, filled one size at a time, took about 40 times its live data.
- A dead object holds its room for one more collection each time that it's handed back. The heap levels off if that's up to about 60 times for each, or fewer for large objects, and beyond that it can grow without end. Allow for your reachable data once more for each of those times. A large structure that you keep only by watching it anew is marked again by each of those early collections.
- Every collection visits as many roots as you've ever had at once. The heap grows to keep that cheap, to between 16 and 24 bytes for each. If `max_blocks` is too low for that, or your live objects nearly fill it, collecting takes most of the time.

## Limits
- Only `allocate` grows the heap, up to `max_blocks`, and `should_grow` reports that it will if it runs out of room before its next collection. You can't grow it by hand.
- A block holds slots of one size until it's empty, so a heap that's limited to one block refuses a second size, however little of it is used. A block with no survivor counts as empty as soon as a collection ends, without being swept.
- Overhead is headers, padding, and the end of a block that's too short for a slot. The side tables are outside the heap, so neither `stats` nor `max_blocks` counts them.
- The mark stack is fixed, but the bitmap that takes its overflow grows with the heap, and is 1/64 of its size.
- A `Ref`, `Layout` or `Root` from another heap isn't always refused. Passing such a `Root` to `remove_root` can free an object that's still rooted.
- A collected `Ref` refers to whichever object next takes its address, so a write through it changes that object.
- A `Root` that you drop without `remove_root` keeps its object for good. That's easy to do when `OutOfMemory` passes between the two calls.

## What's proved
These hold for any shapes, any order of calls and any size of mark stack, including 0.
- **A reachable object keeps its address and contents,** through collections, sweeps, growth and other allocations, even one that fails. So does all that a watched object reaches.
- **Only you change those objects,** apart from the weak references that a collection clears. `set`, `set_layout` and a write through `bytes` change just the reference, the layout or the bytes that you name. Only you change a root, and changing one changes no other.
- **A collection ends, and keeps exactly the reachable objects and what the watched ones reach,** cycles or not. Each block that has no survivor then counts as empty. A collection changes none of the heap's bytes but weak references, and neither it nor `sweep_all` allocates memory. The bitmap that takes the mark stack's overflow can't overflow in turn.
- **A weak reference gives the very object that you stored, or none.** A collection clears it if that object is unreachable, and never otherwise. That includes a collection in an allocation that fails.
- **A watched or waiting object is never freed,** until you take or unwatch it. A collection queues exactly the watched objects that are unreachable, and ends their watches. Objects are taken once each, in the order above, and `stats` counts them exactly. Watching, unwatching and taking change nothing else in the heap.
- **Changing an object's layout keeps its address, length, bytes and references,** and changes no other object, root, watch or statistic. If `set_layout` returns, the layout did fit, the object has it, and its references are weak just where that layout says. Giving an object the layout that it already has changes nothing.
- **A new object is blank** apart from the references that you gave, has the layout, length and size that you asked for, and overlaps no other. Its slot size is the smallest that holds it. No root or stored reference, weak or not, ever dangles.
- **The heap grows only when no block, swept or not, could take the request,** and never past `max_blocks`. Only `allocate` grows it. If a block has room when you call, `allocate` doesn't fail or grow, and nor does it collect unless an object is watched or the heap has noticed scattered survivors. When it notices them is only tested. Room is an unused slot of the object's slot size, or enough empty blocks in a row.
- **`OutOfMemory` comes only when there's no room, even after collecting and with the heap grown to `max_blocks`.** Dead watched objects still hold their room after that collection. An object of over 4 GiB is always refused.
- **Only `allocate` and `sweep_all` sweep,** and both end. An allocation sweeps only blocks of its own slot size.
- **After `sweep_all`, live, free and overhead bytes add up to the heap's size.** At any other time they do with the unswept bytes, which are the unused slots of the blocks that are waiting.

**An unreachable object is only tested to last, unchanged, until the next collection,** unless a watched object reaches it. You rely on that when you use an object that you've made or taken and not yet rooted, or one that only a weak reference gives you.

The claims are on `Heap` and its methods in marksweep.stet, in terms that heap/promises.stet defines. proved.stet ties those terms to what `get`, `bytes` and the other calls return. Most suppose `is_intact()`, which is proved of a new heap, and to be kept by every call and by any write through `bytes`.

Your program has nothing to prove about how it uses the heap. If it has claims of its own, its first `stet prove` also repeats the heap's proofs, which takes two or three minutes.

The proofs stop at calls that return or fail, and don't show that a correct call never panics. Nor can they tell that a `Ref`, `Layout` or `Root` is from another heap, or that a collected `Ref`'s address has been reused. The heap stays sound then, but the call acts on another object or root.

## What's only tested
- How the bytes that aren't unswept divide into live, free and overhead, and the count that `stats` gives of stack overflows.
- When the heap collects and when it grows instead, by how much, and `should_grow`. That includes that a cache or a list that keeps little runs in a small heap, that dropping watched objects doesn't make it grow without end, even if each is handed back 30 times, and that an object of over 4 GiB is refused without a collection.
- The time spent collecting stays in proportion to what you allocate.
- A refusal that leaves nothing waiting is final, until you change something.
- An allocation sweeps at most one block.
- A correct call doesn't panic, which includes that `set_layout` accepts every layout that fits.
- Marking scans each object once, and changing a layout stays quick for an object of 4 GiB.
- Collecting, watching, unwatching and taking stay quick with a million objects watched.

tests/model.tests runs random programs beside a plain model, with mark stacks of 0 to 4 entries, and checks the proved rules too. test/long_runs.sh makes tens of millions of objects in small heaps. test/largest.sh fills a heap of 4 GiB, and test/largest_watched.sh does so with weak references, and watches a million objects. test/largest_layouts.sh changes the layouts of objects that fill it. test/importer.sh builds the first example in a new project, and test/retry.sh runs the loop for a refusal. slow/importer_with_claims.sh, which the gate doesn't run, proves a program that has a claim of its own and writes bytes in many ways.

## What's checked at run time
Each `Ref`, `Layout`, `Root`, index and length that you pass is checked, and one that this heap doesn't have panics, and says why. tests/misuse.tests tries those. Another heap's handle passes if it matches one of this heap's own.

## Speed
These are rough times from one core of the development machine, by `stet build bench/main.stet -o tmp/bench && tmp/bench`.

| Workload | Time for each object |
|-|-|
| Allocating short-lived pairs, with their collections | 9 ns |
| Building, walking and collecting binary trees | 30 ns |
| Allocating, watching, queuing and taking a million pairs | 400 ns |
| Marking a list of ten million objects | 8 ns, or 14 ns with a stack of one entry |
| Marking a random graph of ten million objects | 30 ns, or 35 ns with a stack of one entry |
