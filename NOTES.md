# Notes

## Rules that must always hold
1. My object keeps its address and its contents until I free it, through any number of merges, and
   whatever I do between the steps of a pass.
2. No two live objects share a physical byte, even when later allocations go into meshed pages, or
   come between the steps of a pass.
3. A frame is released only when no page maps to it, and no frame is kept once it holds nothing,
   even in the middle of a pass. Its memory may be kept for reuse, within the limits that README.md
   gives.
4. Meshing does no more than I allow, and never makes the footprint larger. A pass keeps to my
   tries, and a step to my budget, however large the heap is. Steps always bring a pass to its end.
5. A call with a bad address or range is refused and changes nothing, so it can't reach a neighbor.
6. Fuller frames don't keep a pass from merging my sparse ones, and a nearly full frame can still
   take in a sparse one that fits it. README.md gives the numbers.
7. Allocating and freeing one size over and over uses no more page numbers than doing it once.
8. A free's work follows the frames that it releases, and not the size of the heap.
9. Naming a neighbor never takes a new frame when a plain allocation wouldn't, and finding the slot
   takes no search through the heap.
10. The same seed and calls give the same addresses, whether or not they name neighbors.
11. The tables take at most 256 bytes for each page number up to the highest ever used, plus 64 KiB,
    whichever sizes were used and whatever is still live. Reserved room counts. A free or a step
    never grows them, except in a copy of an allocator.
12. I can ask what the tables hold, in constant time. The answer is within a factor of two of what
    the program is charged for them, give or take 64 KiB, and leaves out spare memory and an
    unfinished pass.
13. A call that doesn't name a large object never does work in proportion to its size, apart from
    the tables' growth and the giving back of memory that README.md describes. The object's own
    allocation may.

## Other rules
- The address space has 2^32 pages, and the largest object is 8 TiB.
- An object of 0 bytes gets a 16-byte slot.
- A small object takes a new frame only if every frame of its size class is full, meshed ones too.
- A neighbor that isn't live is refused as "not allocated" whatever the size, even one that's too
  large for the address space.
- An object that named a neighbor has no lasting tie to it.
- In a pass, a frame tries the emptiest frames first, and then fuller ones that have room for it.
- Frames that appear or thin out after a pass has started, and memory freed since, may wait for the
  next pass.
- A step that finishes a pass doesn't start the next, whatever is left of its budget. `mesh` drops
  an unfinished pass, and the next step starts a new one.
- A released frame's memory is reused, and goes back to the program in segments of up to 4 MiB. A
  pass gives it back if that would save more than a sixteenth of what's in use. A free or a step
  gives back whatever is over 4 MiB more than all that's in use. That changes no physical address.
- With `--budget`, the chat workload takes a step after every 100 messages, with its `--tries`, and
  reports the steps, the passes that they finished and the longest step's time.
