# Reviews

## 2027-01-07, at bd88b01
**No bug found.**

### What I tried
All of it was from callers that aren't committed, one of which added the package with `stet add`.
- 65 million random allocations and frees on 1,200 seeds, with 800,000 merges, against a model of my
  own. They mixed in replies, passes, steps with budgets and tries from 0 to 2^56, double frees,
  copies of the allocator, and reads and writes at and past each end of an object. Contents, physical
  overlap, the footprint and each refusal were right, and a repeated seed repeated its addresses. In
  a sample of the replies, each reached its neighbor's page just when the frame had room for it.
- Rule 6 on 499 heaps whose sparse and fuller frames were each unevenly filled. The worst released
  97% of what the sparse ones gave alone. Undisturbed steps always left a whole pass's footprint.
- Heaps of up to 4 GB, 16-byte objects with over 200 pages to a frame, and a 5 GiB object written
  across its 4 GiB mark. No step of budget 256 took over 3 ms.
- A step after every free, on heaps at the edge of a segment. It didn't thrash.
- The process's real memory. A 1 GB heap fell to 150 MB between 1 and 5 s after its pass, and the
  benchmark's peak and fall are as README.md says.
- The demo, the benchmark's report, and the chat workload with 0 to 30 million messages and extreme
  options.

### For the owner to decide
None of these loses data. The first is the one most likely to hurt.

1. **Meshing in steps all but turns off `allocate_beside`.** This is NOTES.md's open question, but it
   needs no whole pass. Run the ticket's case 6 with `mesh_step(256)` after each reply, as in
   README.md's server loop. Only 311 of the 63,000 replies reach their message's page, and deleting
   every second thread leaves 1,000 frames, not 500, even after another pass. README.md's advice, to
   name neighbors before their pages are meshed, is hard to follow in a server that steps as it runs.

   A reply also misses its page where the ticket's rule on new frames doesn't force that. On a new
   allocator, allocate four objects of 2,048 bytes, free those at 6,144 and 8,192, and call `mesh()`.
   Then `allocate_beside(2048, Address(4096))` takes a second frame, as `allocate` would, and returns
   14,336. By the ticket's words it would return 6,144, the neighbor's page's one empty slot.
2. **A size that's too large for the machine ends the program, unless it's over 8 TiB.** README.md
   says so, but a caller who catches `AllocateError` may think that a size from outside is safe.
   Under a limit of 256 MiB, `allocate(1 << 30)` and `allocate(1 << 43)` ran out of memory, and only
   `allocate((1 << 43) + 1)` and up were refused. Should an allocator take a limit on its frames?
3. **A small allocation can pause for a large one before it.** Call `allocate(1 << 30)`, don't write
   to it, and call `allocate(16)`. The second call takes about 160 ms, against under 0.01 ms if the
   large object has been written to, in which case its first write takes that time. README.md names
   only the tables' growth as a reason for an allocation to pause.

I also tried the tables' growth, which the owner has settled. Filling 256 MiB and freeing it, with
each of 16 sizes of large object in turn, left the process at 250 MB with no object live, as
README.md warns.

### What's called proved
One sentence said more than its claims: that a step reports exactly the bytes that it moved. In a
copy, I stopped `Storage.shrink_to_fit` from counting its bytes, and every claim was still proved.
The limits on moved bytes, for a step and for a `free`, are proved of that same count. README.md
now says so.

## 2027-01-07, second review, at c4a186e
**One small bug,** in how much memory the tables take. No object was lost or changed.

### Bug
**The tables outgrow README.md's limit in a heap that has used many size classes.**
- **Input.** On a new allocator, take each of the 23 size classes in turn, from 16 bytes to 2,048.
  Fill 70,000 frames with objects of that size, and free them all. At the end, call `mesh()`. The
  footprint is all zeros, and no address was in a page above 70,000. Measure the allocator by
  `runtime.read(:memory_left)`, as tests/memory_limits.tests does.
- **Right answer.** At most about 16.8 MB. README.md gives the tables about 120 bytes for each page
  number that has ever been used, and as much again in reserve.
- **What it did.** It kept 26.9 MB, or 384 bytes for each page number, which is too much even with
  the 8 MiB that may stay spare. With only the 2,048-byte class it kept 15.4 MB. With 16,400 frames
  in place of 70,000, it kept 411 bytes for each page number, against 235 for that one class.

The excess is about 4% of the heap's peak, so it would only hurt a program with a tight memory limit.

### For the owner to decide
1. **Meshing often can make a program larger than never meshing, while the footprint says that it's
   smaller.** In each round, allocate 100,000 objects of one size, write to them, and free all but a
   random few, which stay for good. That's a server that keeps its pinned messages. About a million
   are live at the end. This is the process's real memory 8 s later, in MiB, with the footprint's
   `physical_bytes()` in brackets.

   | When it meshes | 64 bytes, 1 in 100 kept, 1,000 rounds | 16 bytes, 1 in 256 kept, 2,500 rounds |
   |-|-|-|
   | Never | 73 (67) | 19 (16) |
   | After each round | 130 (62) | 57 (15) |
   | `mesh_step(256)` after every 100 objects | 126 (63) | 51 (16) |
   | After a round whose footprint is twice its `object_bytes` | 79 (67) | 24 (16) |

   With a pass after each round, the 64-byte heap ends with 654,638 mapped pages, against 17,208 with
   none, and the gap grows with every round. With 200-byte objects it's 311 MiB against 252.
   README.md says that the footprint leaves out the tables. It doesn't say that meshing makes them
   grow, and it suggests meshing when idle and between requests. On the benchmark's load, where
   pinned messages expire, meshing does help: 86 MiB near the end, against about 200 without it.
   Should README.md warn of this, or the footprint count the tables?
2. **"At least nine tenths" is sometimes missed by chance.** With seed 24, fill 16,300 frames with
   336-byte objects, and free the first 6 of each frame's 12. A pass releases 1,177. Fill 1,000 more
   frames before the frees, leave those 11 objects each, and it releases 1,032, which is 88%. That
   happened for 4 seeds of 996. The averages are equal, so the fuller frames hold nothing back, and I
   don't count it as a bug. But README.md allows chance only "a few percent" on each count, and the
   ticket that set the rule allowed it none. Is the rule meant for the average?

### What I tried
All of it was from callers that aren't committed. Apart from the above, nothing was wrong.
- The same calls in other builds: 300,000 mixed calls on each of six seeds, including negative and
  extreme ones, with and without neighbors, and with addresses and ranges past 2^32 and 2^53. Plain,
  `--dev`, `--min`, `--no-avx512`, Wasm and JavaScript builds gave the same addresses, bytes,
  reports and refusals.
- The ticket's promise to a program that names no neighbor. Those calls and the benchmark give the
  same answers as at 8e023e1, before the ticket, and the benchmark is no slower.
- A release of a program that adds the package, in which 64 tasks share one allocator through a port.
  They made 1.3 million posts, replies and deletions, with a step after each. Every message was
  intact, and no frame or page was left.
- The memory that an unfinished pass keeps, with frames of every fullness from 1 to 255 objects. It
  was within README.md's limit, and all went back.
- Freeing 500,000 objects in random order from frames of over 200 pages each. It took 1.2 s, against
  0.26 s unmeshed.
- Freeing in a copy of an allocator. That does grow the copy's tables, though README.md says that a
  `free` never does, but only by 6 KB for 500 frames.
- bench/pauses with empty and tiny heaps, and with options that it has to refuse.
