# Notes

## Rules that must always hold
1. An object that my program can still reach keeps its address and contents, even when the marking stack overflows. All that a collection changes in any object is to clear weak references.
2. Whatever my program can't reach is given back by the next collection, cycles included, unless a watched or waiting object reaches it.
3. An allocation that has room, even in an unswept block, never fails or grows the heap. The heap never grows past my limit.
4. A block is swept only when I allocate its size, or ask for a full sweep.
5. After a full sweep, live, free and overhead bytes add up to the heap's size.
6. A collection always finishes, in linear time and with no extra memory, whatever the shape of my data and the size of the mark stack.
7. A new object is blank, and overlaps no other.
8. However my program uses the heap, it has nothing to prove about that, even if it has claims of its own.
9. A weak reference gives the very object that I stored, or none, and a collection never clears it while that object is reachable. The first collection that finds the object unreachable does clear it.
10. Unless I unwatch it, a watched object is never freed before I've taken it, whole. It's queued once for each watch, by the first collection that finds it unreachable and no earlier.
11. Watching, unwatching, taking and changing a layout never collect, sweep or grow the heap.
12. Changing an object's layout keeps its address, length, bytes and references, and changes no other object, no watch and no statistic.
13. A program whose live data stays small runs in a small heap without collecting by hand, within the limits that README.md gives.
14. The time spent collecting stays in proportion to what I allocate, however many roots I have or have had, and whether or not I watch anything, as long as my limit lets the heap grow.
15. If a refusal leaves nothing waiting, asking again at once is refused too.

"Reachable" means by ordinary references alone, from a root, a waiting object or any reference given to the allocation under way.

## Other rules
- `should_grow` is true if the last collection's survivors, with their overhead and the table of roots, came to more than half of the heap. That table counts as 8 bytes for each root that there has been at once. It's also true if an allocation that had no room forced that collection before a quarter of the heap had been allocated since the one before, counting overhead and the new object. Growing clears it, and it can stay true at the limit.
- When an allocation finds no room, the heap grows if `should_grow` is true and its limit leaves room for the object. Otherwise it collects, and grows only if there's still no room.
- An early collection comes at the start of an allocation, room or not, and the heap grows only if there's then no room. One is due when a batch of bytes, counting overhead, has been allocated since the last collection, by either of the next two rules. It also waits for 16 bytes for each root that there has been at once.
- The heap counts as scattered, for good, once an allocation finds no room although half of the heap, and at least 16 blocks, is unused. Empty blocks at its end don't count as unused here. Its batch is then the largest of these, as of the last collection: three times the survivors and the table of roots, a quarter of the empty blocks, 1/32 of the heap, and 16 blocks.
- Once the heap has grown, or refused a request, when its last collection had queued an object, it collects early whenever any object is watched. The batch is a share of the heap, but at least 2,048 bytes, and at least the live bytes that the last collection found reachable. The share starts at a quarter.
- That share halves, for good and down to 1/64, each time that the heap grows or refuses again while dead objects are piling up. That's when two things exceed the live bytes that the last collection found reachable: those that it kept just for the objects that it queued, plus 8 for each, and its survivors with their overhead, less twice what had been allocated since the one before.
- The heap grows by half, or by what the request needs if that's more, but not past its limit. It doesn't grow for a request that then wouldn't fit, and it never shrinks.
- An object counts as live until a collection frees it, even if it's unreachable.
