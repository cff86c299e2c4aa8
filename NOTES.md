# Notes

## Open questions about the spec
- **Who grows the heap?** The spec says that the collector reports when the heap should grow, and also that the heap never grows while an unswept block could satisfy "the request". Here `allocate` grows it, up to a limit that the program sets, and `should_grow` reports that it will. There's no call to grow it by hand, since that could break the second rule.
- **Is a block with no marks swept lazily too?** Here it counts as empty as soon as marking ends, so that any size can use it. That reads only the side bitmap. Its bytes aren't touched until an allocation takes it.
- **Could a free slot of another size "satisfy the request"?** Here it can't. A block holds slots of one size until it's empty.
- **What is overhead?** Here it's the bytes of the heap that are neither an object's fields nor free: headers, padding, and the end of a block that's too short for a slot. The side bitmaps are outside the heap, and aren't counted.

## Rules that must always hold
1. An object that my program can still reach keeps its address and contents, even when the marking stack overflows.
2. Whatever my program can't reach is given back by the next collection, cycles included.
3. The heap never grows while an unswept block could satisfy my request, and never past my limit.
4. A block is swept only when I allocate its size, or ask for a full sweep.
5. After a full sweep, live, free and overhead bytes add up to the heap's size.
6. Collecting takes no extra memory, whatever the shape of my data.
7. A new object is blank, and overlaps no other.
