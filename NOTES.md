# Notes

## Open questions about the spec
- **Who grows the heap?** The spec says that the collector reports when the heap should grow, and also that the heap never grows while an unswept block could satisfy "the request". Here `allocate` grows it, up to a limit that the program sets, and `should_grow` reports that it will. There's no call to grow it by hand, since that could break the second rule.
- **Is a block with no marks swept lazily too?** Here it counts as empty as soon as marking ends, so that any size can use it. That reads only the side bitmap. Its bytes aren't touched until an allocation takes it.
- **Could a free slot of another size "satisfy the request"?** Here it can't. A block holds slots of one size until it's empty, so a heap that's limited to one block refuses a second size, however little of it is used. The alternative is to hand out a larger slot as a last resort.
- **What is overhead?** Here it's the bytes of the heap that are neither an object's fields nor free: headers, padding, and the end of a block that's too short for a slot. The side bitmaps are outside the heap, and aren't counted.
- **Is the working memory "fixed" if it grows with the heap?** Here the mark stack is fixed and a collection allocates nothing, but overflow goes to a second bitmap, which is 1/64 of the heap's size. The alternative is to rescan the heap after an overflow, which can take quadratic time.
- **Should a `Ref`, `Layout` or `Root` from another heap always be refused?** Here it isn't, so passing another heap's `Root` to `remove_root` can free an object that's still rooted. The alternative is an id in each handle, which the program would have to give `Heap.new`.
- **Should a collected `Ref` always be refused?** Here it refers to whichever object next takes its address, so a write through it changes that object. The alternative is a generation in each `Ref` and header.
- **Should dropping a `Root` be a compile error?** Here it keeps its object for good, which is easy to do when `OutOfMemory` passes between `add_root` and `remove_root`. The alternative is `must finish`, which makes every caller remove each root on every path.

## Rules that must always hold
1. An object that my program can still reach keeps its address and contents, even when the marking stack overflows, and marking always finishes.
2. Whatever my program can't reach is given back by the next collection, cycles included.
3. The heap never grows while an unswept block could satisfy my request, and never past my limit.
4. A block is swept only when I allocate its size, or ask for a full sweep.
5. After a full sweep, live, free and overhead bytes add up to the heap's size.
6. Collecting takes no extra memory, whatever the shape of my data.
7. A new object is blank, and overlaps no other.
8. However my program uses the heap, it has nothing to prove about that, even if it has claims of its own.

## Other rules
- `should_grow` is true if the last collection's survivors, with their overhead and the table of roots, came to more than half of the heap. That table counts as 8 bytes for each root that there has been at once. It's also true if an allocation forced that collection before a quarter of the heap had been allocated since the one before, counting overhead and the new object. Growing clears it, and it can stay true at the limit.
- When an allocation finds no room, the heap grows if `should_grow` is true and its limit leaves room for the object. Otherwise it collects, and grows only if there's still no room.
- The heap grows by half, or by what the request needs if that's more, but not past its limit. It doesn't grow for a request that then wouldn't fit, and it never shrinks.
- An object counts as live, and may be used, until a collection finds that it's unreachable.
- A large object needs its blocks in a row, so it can be refused while that many empty blocks are scattered.
- These are a caller's mistakes, and panic: an index outside an object's references, more initial references than it has, a length for a layout without items, and `initial_blocks` above `max_blocks`.
