# Reviews

## 2027-01-07, at bd88b01
**No bug found.**

### What I tried
All of it was from callers that aren't committed, one of which added the package with `stet add`.
- 65 million random allocations and frees on 1,200 seeds, with 800,000 merges, against a model of my
  own. They mixed in replies, passes, steps with budgets and tries from 0 to 2^56, double frees,
  copies of the allocator, and reads and writes at and past each end of an object. Contents, physical
  overlap, the footprint and each refusal were right, and a repeated seed repeated its addresses. In
  a sample of the replies, each reached its neighbor's page just when the frame had room for it.
- Rule 6 on 499 heaps whose sparse and fuller frames were each unevenly filled. The worst released
  97% of what the sparse ones gave alone. Undisturbed steps always left a whole pass's footprint.
- Heaps of up to 4 GB, 16-byte objects with over 200 pages to a frame, and a 5 GiB object written
  across its 4 GiB mark. No step of budget 256 took over 3 ms.
- A step after every free, on heaps at the edge of a segment. It didn't thrash.
- The process's real memory. A 1 GB heap fell to 150 MB between 1 and 5 s after its pass, and the
  benchmark's peak and fall are as README.md says.
- The demo, the benchmark's report, and the chat workload with 0 to 30 million messages and extreme
  options.

### For the owner to decide
None of these loses data. The first is the one most likely to hurt.

1. **Meshing in steps all but turns off `allocate_beside`.** This is NOTES.md's open question, but it
   needs no whole pass. Run the ticket's case 6 with `mesh_step(256)` after each reply, as in
   README.md's server loop. Only 311 of the 63,000 replies reach their message's page, and deleting
   every second thread leaves 1,000 frames, not 500, even after another pass. README.md's advice, to
   name neighbors before their pages are meshed, is hard to follow in a server that steps as it runs.

   A reply also misses its page where the ticket's rule on new frames doesn't force that. On a new
   allocator, allocate four objects of 2,048 bytes, free those at 6,144 and 8,192, and call `mesh()`.
   Then `allocate_beside(2048, Address(4096))` takes a second frame, as `allocate` would, and returns
   14,336. By the ticket's words it would return 6,144, the neighbor's page's one empty slot.
2. **A size that's too large for the machine ends the program, unless it's over 8 TiB.** README.md
   says so, but a caller who catches `AllocateError` may think that a size from outside is safe.
   Under a limit of 256 MiB, `allocate(1 << 30)` and `allocate(1 << 43)` ran out of memory, and only
   `allocate((1 << 43) + 1)` and up were refused. Should an allocator take a limit on its frames?
3. **A small allocation can pause for a large one before it.** Call `allocate(1 << 30)`, don't write
   to it, and call `allocate(16)`. The second call takes about 160 ms, against under 0.01 ms if the
   large object has been written to, in which case its first write takes that time. README.md names
   only the tables' growth as a reason for an allocation to pause.

I also tried the tables' growth, which the owner has settled. Filling 256 MiB and freeing it, with
each of 16 sizes of large object in turn, left the process at 250 MB with no object live, as
README.md warns.

### What's called proved
One sentence said more than its claims: that a step reports exactly the bytes that it moved. In a
copy, I stopped `Storage.shrink_to_fit` from counting its bytes, and every claim was still proved.
The limits on moved bytes, for a step and for a `free`, are proved of that same count. README.md
now says so.
