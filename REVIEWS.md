# Reviews

## 2027-01-06, at a120616
Two bugs, both in programs that watch objects. I found no lost object, wrong answer or wrong panic, and nothing wrong with `set_layout`.

### Bug 1. One watched object and many roots make allocation 240 times slower
**Input.** In a heap with the default options, where a file has 8 bytes and a pair has two references:
1. Make a file, root it and watch it, as an interpreter would its standard output.
2. 300 times, make a file, watch it, and take all that are waiting.
3. Add a million roots to the first file, as the frames of one deep recursion might, and remove them all.
4. Make 20 million pairs, and keep none.

**Right answer.** Step 4 takes about a second. It takes 0.6 s and 32 collections if the first file isn't watched, or if step 2 is left out. SPEC.md has the heap report when it should grow, and README.md says that `should_grow` "reports that it will". tests/growing.tests expects that "many roots don't cause a collection for every block that's allocated".

**What it did.** Step 4 took **146 s**, with 156,251 collections in all, two for each block allocated. The heap ended at 2 blocks, with `should_grow` true and a limit of 4 GiB. With 100,000 roots it took 15 s, and with 10,000 it took 2 s. This follows the letter of NOTES.md's rule for collecting early, but it's minutes of work where a second would do.

### Bug 2. The heap grows without end if taken objects are watched anew three times
**Input.** In a heap with the default options, each object is handed back four times and then dropped, as with a close that's retried or done in stages:
```
file = heap.declare(Shape { bytes: 8 })
for _ in 0..16_000_000 {
  heap.watch(heap.allocate(file))
  while heap.take_waiting() is some(dead) {
    heap.bytes(dead)[0] += 1
    if heap.bytes(dead)[0] < 4 { heap.watch(dead) }
  }
}
```
**Right answer.** The heap's size levels off. Nothing is rooted, and every object is taken at once and is dropped for good in the end. README.md and NOTES.md say that dropping watched objects, and taking them promptly, doesn't grow the heap without end. The ticket that asked for that (cd6d8c7) also lets a taken object be watched anew. If the loop calls `collect` once in 100 turns, 2 blocks are enough.

**What it did.** The heap had 2,397 blocks after a million turns, 12,137 after 4 million and **40,964 (160 MiB)** after 16 million. With `< 3` it stays at 3 blocks, and with `< 5` it grows faster. Few programs would do this to every object.

### Known gaps, for the owner to decide
README.md names each of these, and each happened when I tried it. The first two were accepted before `set_layout` existed, which gives them a new way to lose data.
- **A collected `Ref` whose address was reused.** `set_layout` through it changed a rooted pair to a layout of two weak references, and the next collection freed that pair's child, with no panic.
- **Another heap's handle.** Its `Layout` for pairs matched this heap's layout of two weak references, with the same loss. Its `Root`, given to `remove_root`, freed a rooted object.
- **`OutOfMemory` with little or nothing reachable.** A heap limited to one block refuses a string of 9 bytes while it holds one rooted pair, and a string of 3,000 bytes while it holds a dead watched one, even though nothing was waiting before the call.

### What else I tried
All of it was through a separate program that imports the package.
- 10,000 random programs of 1,500 steps, beside a model of my own, with limits of 0 blocks and up, mark stacks of 0 to 3, and 8.8 million changes of layout among ordinary and weak shapes. Contents, weak references and the queue's order matched, and so did the exact live and overhead bytes and empty blocks.
- 600 workloads that drop watched objects, with sizes up to 200,000 bytes, some survivors, collections by hand, and allocation while taking. None showed runaway growth.
- The largest counts per item, lengths up to 2^56, an object one byte over 4 GiB, and a weak pair in the last slot of a full heap of 4 GiB.
- Up to 4 million watched objects, watched objects a block apart, and watching and unwatching beside them. All stayed quick.
- README.md's example, the demo, and slow/importer_with_claims.sh.
