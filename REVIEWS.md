# Reviews
Bugs 1 to 3 have since been fixed, and so has the advice to "take them and ask again". test/long_runs.sh and test/retry.sh run programs like theirs.

## 2027-01-07, at 49dd10e
One new bug, in programs that watch nothing. I looked mostly at long runs, the rules for growing, and ways of importing the package. The program hasn't changed since the review below, so its two bugs are still open.

### Bug 3. A small cache makes the heap grow to its limit, and then `allocate` fails with almost nothing live
**Input.** A program overwrites the entries of one fixed table with new pairs, and now and then needs one temporary string:
```
var heap = Heap.new(Options { max_blocks })
pair = heap.declare(Shape { references: 2 })
string = heap.declare(Shape { bytes_per_item: 1 })
cache = heap.allocate(heap.declare(Shape { references: entries }))
_ = heap.add_root(cache)
for round in 1..=30 {
  for entry in 0..entries {
    for _ in 0..pairs { heap.set(cache, entry, heap.allocate(pair)) }
  }

  _ = heap.allocate(string, length: size)
}
```
**Right answer.** The heap stays small, and every allocation succeeds. What's reachable is the same in every round, and SPEC.md asks for "a heap that cleans up after itself". README.md says that you never have to call `collect`. Yet calling it after every tenth entry is enough to run case A in 12 blocks and case B in 776, with no failure.

**What it did.** The heap grew by half in nearly every round, up to its limit, and then the string was refused with `OutOfMemory`.

| Case | `max_blocks` | `entries` | `pairs` | `size` | First refused | Live bytes then |
|-|-|-|-|-|-|-|
| A | 256 (1 MiB, as in README.md's example) | 1,000 | 100 | 20 | round 11 | 12,000 |
| B | 65,536 (256 MiB) | 2,000 | 10,000 | 1,000,000 | round 18 | 24,000 |
| C | the default (4 GiB) | 30,000 | 10,000 | 1,000,000 | round 29 | 360,000 |

In B and C, 97% of the blocks were empty. When I caught the failure and went on, every later round failed too, even after `collect` and `sweep_all`. With the default limit, B doesn't fail, but takes **393 MiB for its 24,000 live bytes**. A list that keeps one pair in 10,000 for good, in place of the table, fails in the same way. A takes under a second to run, B about 15 s and C four minutes.

Each step follows the letter of NOTES.md, which allows a refusal when empty blocks are scattered, as README.md does when blocks hold another size. I count it as a bug because the heap's own growth leads there, on an ordinary program, and neither page warns of that.

### Known gaps, for the owner to decide
These are beside the ones that the review below lists.
- **A dropped `Root`.** When `OutOfMemory` passed between `add_root` and `remove_root` and was caught further out, ten such failures left a heap of 1 MiB full of strings of 100,000 bytes. No call can release them.
- **"Take them and ask again" can need more than one more try.** In a heap of 2 blocks, a waiting writer referred to a watched file, and nothing was rooted. A request for both blocks failed twice, with the queue emptied after each failure, and then succeeded. A caller that retries once gives up too soon.

### What else I tried
All of it was through separate programs that import the package, and none of it went wrong.
- 200 random programs of 5,000 steps, checked call by call against NOTES.md's rules for `should_grow`, for collecting early and for how much the heap grows. They made 193,638 collections in allocations.
- 150 workloads of 1 GB each with no watches, with mixed sizes in phases and a table of survivors. None collected too often, and the heap was at most 57 times its survivors.
- Marking a vector of 8 million pairs that refer to each other at random, with stacks of 0, 1 and 1,024. Each took under a second.
- 700 different large sizes in a heap of 4 GiB, half of it cut into gaps that were too short for them. That took under a second too.
- Copying a heap that has roots and watches, and then changing the copy. The original was untouched.
- An importer under `stet run`, `stet test`, `stet build` and `stet release`. Another, with a claim of its own and heaps in a record and in an array, passed `stet prove` in just over three minutes.

## 2027-01-06, at a120616
Two bugs, both in programs that watch objects. I found no lost object, wrong answer or wrong panic, and nothing wrong with `set_layout`.

### Bug 1. One watched object and many roots make allocation 240 times slower
**Input.** In a heap with the default options, where a file has 8 bytes and a pair has two references:
1. Make a file, root it and watch it, as an interpreter would its standard output.
2. 300 times, make a file, watch it, and take all that are waiting.
3. Add a million roots to the first file, as the frames of one deep recursion might, and remove them all.
4. Make 20 million pairs, and keep none.

**Right answer.** Step 4 takes about a second. It takes 0.6 s and 32 collections if the first file isn't watched, or if step 2 is left out. SPEC.md has the heap report when it should grow, and README.md says that `should_grow` "reports that it will". tests/growing.tests expects that "many roots don't cause a collection for every block that's allocated".

**What it did.** Step 4 took **146 s**, with 156,251 collections in all, two for each block allocated. The heap ended at 2 blocks, with `should_grow` true and a limit of 4 GiB. With 100,000 roots it took 15 s, and with 10,000 it took 2 s. This follows the letter of NOTES.md's rule for collecting early, but it's minutes of work where a second would do.

### Bug 2. The heap grows without end if taken objects are watched anew three times
**Input.** In a heap with the default options, each object is handed back four times and then dropped, as with a close that's retried or done in stages:
```
file = heap.declare(Shape { bytes: 8 })
for _ in 0..16_000_000 {
  heap.watch(heap.allocate(file))
  while heap.take_waiting() is some(dead) {
    heap.bytes(dead)[0] += 1
    if heap.bytes(dead)[0] < 4 { heap.watch(dead) }
  }
}
```
**Right answer.** The heap's size levels off. Nothing is rooted, and every object is taken at once and is dropped for good in the end. README.md and NOTES.md say that dropping watched objects, and taking them promptly, doesn't grow the heap without end. The ticket that asked for that (cd6d8c7) also lets a taken object be watched anew. If the loop calls `collect` once in 100 turns, 2 blocks are enough.

**What it did.** The heap had 2,397 blocks after a million turns, 12,137 after 4 million and **40,964 (160 MiB)** after 16 million. With `< 3` it stays at 3 blocks, and with `< 5` it grows faster. Few programs would do this to every object.

### Known gaps, for the owner to decide
README.md names each of these, and each happened when I tried it. The first two were accepted before `set_layout` existed, which gives them a new way to lose data.
- **A collected `Ref` whose address was reused.** `set_layout` through it changed a rooted pair to a layout of two weak references, and the next collection freed that pair's child, with no panic.
- **Another heap's handle.** Its `Layout` for pairs matched this heap's layout of two weak references, with the same loss. Its `Root`, given to `remove_root`, freed a rooted object.
- **`OutOfMemory` with little or nothing reachable.** A heap limited to one block refuses a string of 9 bytes while it holds one rooted pair, and a string of 3,000 bytes while it holds a dead watched one, even though nothing was waiting before the call.

### What else I tried
All of it was through a separate program that imports the package.
- 10,000 random programs of 1,500 steps, beside a model of my own, with limits of 0 blocks and up, mark stacks of 0 to 3, and 8.8 million changes of layout among ordinary and weak shapes. Contents, weak references and the queue's order matched, and so did the exact live and overhead bytes and empty blocks.
- 600 workloads that drop watched objects, with sizes up to 200,000 bytes, some survivors, collections by hand, and allocation while taking. None showed runaway growth.
- The largest counts per item, lengths up to 2^56, an object one byte over 4 GiB, and a weak pair in the last slot of a full heap of 4 GiB.
- Up to 4 million watched objects, watched objects a block apart, and watching and unwatching beside them. All stayed quick.
- README.md's example, the demo, and slow/importer_with_claims.sh.
