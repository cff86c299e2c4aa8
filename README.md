# marksweep

This package is a garbage-collected heap for small interpreters. You declare the layouts of your objects, allocate them in a simulated byte array, and register roots, which are the references that your program holds directly. The heap frees whatever the roots no longer reach, and it never moves an object.

## Getting started
Add the package to your project with `stet add PATH_TO_THIS_FOLDER gc/marksweep`. Then put this in src/main.stet, and run it with `stet run`.

```stet
import gc/marksweep { Heap, Options, Shape }

fn main() {
  var heap = Heap.new(Options { max_blocks: 256 })  // A block is 4096 bytes.
  pair = heap.declare(Shape { references: 2 })
  string = heap.declare(Shape { bytes_per_item: 1 })

  name = heap.allocate(string, length: 3)
  heap.bytes(name).copy_from("ann")
  list = heap.add_root(heap.allocate(pair, [name, none]))

  for _ in 0..100_000 { _ = heap.allocate(pair) }  // These are collected along the way.

  heap.collect()
  Console.print("{heap.bytes(name).utf8_lossy()}: {heap.stats().bytes.live} bytes are live")
  heap.remove_root(list)
}
```

It prints `ann: 11 bytes are live`. For a larger example, demo/main.stet is a tiny stack machine, which `stet run demo/main.stet` runs.

Every program has to follow three rules, and the heap can't always tell when one is broken.
- **Keep what you need reachable, because any `allocate` may collect.** An object is *reachable* if a chain of ordinary references leads to it from a root, a waiting object, or any reference that you pass to that `allocate`. Using a collected `Ref` panics, unless a new object has taken its address, and then you read or change that object.
- **Remove each root that you add.** A `Root` that you drop without `remove_root` keeps its object for good. That's easy to do when `OutOfMemory` passes between the two calls.
- **Use a `Ref`, `Layout` or `Root` only with its own heap.** One from another heap panics, unless it matches one of this heap's own, and then the call acts on that. So `remove_root` could free an object that's still rooted.

It also panics, and says why, if you give an index outside an object's references, more initial references than it has, or a length for a layout without items. Options with `initial_blocks` above `max_blocks` panic too.

## The calls
| Call | What it does |
|-|-|
| `Heap.new(options)` | Makes a heap. The options are `initial_blocks` (1), `max_blocks` (4 GiB, the most that 32-bit addresses reach) and `mark_stack_size` (1024). |
| `declare(shape)` | Returns a new `Layout`. A `Shape` has `references`, `weak_references` and `bytes`. For a vector or a string, each also has a `_per_item` form. |
| `allocate(layout, references, length)` | Makes an object that's blank apart from the given references. It collects or grows the heap if it has to, and fails with `OutOfMemory` if neither makes room. |
| `get(object, index)`, `set(object, index, target)` | Reads or writes a reference, which may be none. |
| `bytes(object)` | Returns the object's bytes, to read or change in place. To copy from one object to another, write `heap.bytes(a).copy_from(copy heap.bytes(b))`. |
| `layout(object)`, `length(object)`, `reference_count(object)`, `has(object)` | Describes an object, or says whether one is at that address. |
| `set_layout(object, layout)` | Gives an object another layout, in place. |
| `add_root(target)`, `get_root(root)`, `set_root(root, target)`, `remove_root(root)` | Registers a reference that your program holds. |
| `watch(object)`, `unwatch(object)`, `take_waiting()` | Asks to get an object back when it dies, cancels that, or takes the next one that has died. |
| `collect()`, `sweep_all()` | Marks now, or finishes sweeping now. You never have to call either. |
| `stats()` | Reports the heap's size, its live, free, overhead and unswept bytes, its empty blocks, `should_grow`, and how many objects are `watched` and `waiting`. |

### Weak references
A weak reference keeps nothing alive. It gives its object until a collection finds that unreachable, and from then on it's none. You read, write and count it like any other, and one that you pass to `allocate` survives that call. An object's weak references are numbered after all its ordinary ones, the fixed ones first.

### Watched objects
Watch an object, such as a file, if you have to clean up after it. A collection that finds it unreachable ends the watch, and puts it in a queue for `take_waiting`. It waits there whole, with all that it reaches, and all of that counts as live. That collection still clears the weak references to whatever of it was unreachable.
- Objects of an earlier collection are taken first. Within one collection the latest watched comes first, so watch a file before its writer.
- A taken object is an ordinary one again, so root it if you need it after the next `allocate`.
- Watching an object that's watched or waiting changes nothing. `unwatch` also withdraws an object from the queue.

Take objects promptly, since `allocate` can fail while they hold the room. If it does, take them and ask again, **for as long as a refusal leaves something waiting.** One more try isn't always enough, since a waiting object may be all that kept a watched one reachable.
```
fn allocate_patiently(edit heap: Heap, layout: Layout, references: [Ref?], length: Size) -> Ref {
  loop {
    return heap.allocate(layout, references, length) catch refusal {
      if heap.stats().waiting == 0 { fail refusal }
      while heap.take_waiting() is some(dead) { close(heap, dead) }
      continue
    }
  }
}
```
If your `close` allocates, root what's in `references` first. If it watches an object anew every time, the loop may never end, so limit its retries.

### Changing a layout
`set_layout` changes an object's type for every reference to it, and never collects, sweeps or grows the heap. The new layout has to fit, or the call panics. It fits if, at the object's length, it gives as many references and bytes as the object has now, but a layout without items fits only a length of 0.

Weak and ordinary references count alike here, and the new layout says which are which. One that has become weak reads as before until a collection finds its object unreachable, and one that has become ordinary keeps its object alive.

## How it works
An object takes 8 bytes for its header and 4 for each reference. It's rounded up to one of 26 slot sizes, or above 2048 bytes to whole blocks. Headers, padding and the end of a block that's too short for a slot count as overhead.

A collection marks objects in side bitmaps. If the small mark stack overflows, they wait in a second bitmap, so marking still takes linear time and no extra memory. A block with no survivor is empty at once, and any other is swept when an allocation asks for its size.

At first the heap collects only when an allocation finds no room. It starts to collect early if a few scattered survivors leave no room in a mostly unused heap, or if dead watched objects fill it. NOTES.md has the exact rules.

## Limits
- **You can't grow the heap by hand.** Only `allocate` grows it, up to `max_blocks`, and `should_grow` reports that it will if it runs out of room before its next collection.
- **Set `max_blocks` generously.** Allow about six times your live objects and your largest request, plus 64 blocks. A tighter limit can refuse a request while little is live.
- **A block holds slots of one size until it's empty,** so a heap of one block refuses a second size. Each size that you use in a long phase of its own can hold blocks for three times all your live objects, or more. A cache of eight sizes, filled one size at a time, took about 40 times its live data.
- **A large object needs its blocks in a row,** so it can be refused while that many empty blocks lie apart.
- **The heap notices scattered survivors only afterward,** and has to grow past them once. If it's already at `max_blocks`, as when `initial_blocks` is as large or your data once filled it, requests can be refused until those survivors die.
- **A dead object holds its room for one more collection each time that it's handed back.** The heap levels off if that's up to about 60 times for each, or fewer for large objects, and beyond that it can grow without end. Allow for your reachable data once more for each of those times. A large structure that you keep only by watching it anew is marked again by each early collection.
- **Every collection visits as many roots as you've ever had at once.** The heap grows to keep that cheap, to between 16 and 24 bytes for each. If `max_blocks` is too low for that, or your live objects nearly fill it, collecting takes most of the time.
- **Neither `stats` nor `max_blocks` counts the side tables.** They add about 4% to the heap's size and grow only when it does, which includes 1/64 for the mark stack's overflow. Weak references add up to 1/64 more, and watched and waiting objects are in a hash table that only `watch` grows.
- **If your program has claims of its own,** its first `stet prove` repeats the heap's proofs, which takes about three minutes. It has nothing to prove about how it uses the heap.

## What's proved
These hold for any shapes, any order of calls and any size of mark stack, including 0. They cover the calls that return or fail, and they can't show that you've followed the three rules above, though the heap stays sound if you haven't.
- **A reachable object keeps its address and contents,** through collections, sweeps, growth and other allocations, even one that fails. So does all that a watched object reaches.
- **Only you change those objects,** apart from the weak references that a collection clears. `set` and a write through `bytes` change just what you name. Only you change a root, and changing one changes no other.
- **A collection ends, and keeps exactly the reachable objects and what the watched ones reach,** cycles or not. Each block that has no survivor then counts as empty. A collection changes none of the heap's bytes but weak references, and neither it nor `sweep_all` allocates memory. The bitmap that takes the mark stack's overflow can't overflow in turn.
- **A weak reference gives the very object that you stored, or none.** A collection clears it if that object is unreachable, and never otherwise, even in an allocation that fails.
- **A watched or waiting object is never freed,** until you take or unwatch it. A collection queues exactly the watched objects that are unreachable. Objects are taken once each, in the order above, and `stats` counts them exactly. Watching, unwatching and taking change nothing else in the heap.
- **Changing an object's layout keeps its address, length, bytes and references,** and changes no other object, root, watch or statistic. If `set_layout` returns, the layout did fit, the object has it, and its references are weak just where that layout says.
- **A new object is blank** apart from the references that you gave, has the layout, length and size that you asked for, and overlaps no other. Its slot size is the smallest that holds it. No root or stored reference ever dangles.
- **The heap grows only when no block, swept or not, could take the request,** and never past `max_blocks`. If there's room when you call, `allocate` doesn't fail or grow, and nor does it collect unless an object is watched or the heap has noticed scattered survivors. Room is an unused slot of the object's size, or enough empty blocks.
- **`OutOfMemory` comes only when there's no room, even after collecting and with the heap grown to `max_blocks`.** Dead watched objects still hold their room after that collection. An object of over 4 GiB is always refused.
- **Only `allocate` and `sweep_all` sweep,** and both end. An allocation sweeps only blocks of its own slot size.
- **After `sweep_all`, live, free and overhead bytes add up to the heap's size.** At any other time they do with the unswept bytes, which are the unused slots of the blocks still to be swept.

The claims are in marksweep.stet, in terms that heap/promises.stet defines, and proved.stet ties those terms to what the calls return. Most suppose `is_intact()`, which is proved to be true of a new heap and to stay true.

## What's only tested
- **An unreachable object lasts, unchanged, until the next collection.** You rely on that when you use an object that you've made or taken and not yet rooted, or one that only a weak reference gives you.
- A correct call doesn't panic, so `set_layout` accepts every layout that fits. A mistaken one panics as described above.
- The heap collects, grows, notices scattered survivors and reports `should_grow` as NOTES.md says. So a program that keeps little runs in a small heap, even if each watched object is handed back 30 times.
- A refusal that leaves nothing waiting is final, until you change something. An object of over 4 GiB is refused without a collection.
- `stats` divides the bytes correctly into live, free and overhead, and counts the stack's overflows correctly.
- The time spent collecting stays in proportion to what you allocate. Marking scans each object once, and an allocation sweeps at most one block.
- The calls stay quick with a million objects watched, and so does changing the layout of an object of 4 GiB.

The tests compare random programs with a plain model, fill a heap of 4 GiB, and run the code on this page. `stet test --scripts` runs them. After a change to the claims, also run slow/importer_with_claims.sh.

## Speed
These are rough times from one core of the development machine, by `stet build bench/main.stet -o tmp/bench && tmp/bench`.

| Workload | Time for each object |
|-|-|
| Allocating short-lived pairs, with their collections | 9 ns |
| Building, walking and collecting binary trees | 30 ns |
| Allocating, watching, queuing and taking a million pairs | 400 ns |
| Marking a list of ten million objects | 8 ns, or 14 ns with a stack of one entry |
| Marking a random graph of ten million objects | 30 ns, or 35 ns with a stack of one entry |
