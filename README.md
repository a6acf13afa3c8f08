# meshing
An allocator for Stet programs that wins back the space in sparsely filled pages, while every object
keeps its address. Objects are grouped by size, placed in random slots, and read and written through
a simulated page table. A meshing pass finds pages whose objects are all at different offsets, copies
one's objects into the other, points both at one physical frame, and releases the spare.

Add it to your project with `stet add PATH/TO/THIS/FOLDER local/meshing`.

```stet
import local/meshing { Allocator }

fn main() {
  var heap = Allocator.new()
  address = heap.allocate(5)
  heap.write(address, "hello")
  _ = heap.mesh()  // The bytes may move to another frame, but the address stays.
  Console.print(heap.read(address, 5).utf8_lossy())
  heap.free(address)
}
```

| Call | What it does |
|-|-|
| `Allocator.new(seed = 0)` | Makes an empty allocator. The same seed and calls give the same addresses. |
| `allocate(size)` | Returns the `Address` of a new object of zeros. |
| `allocate_beside(size, neighbor)` | Does the same, in the page of the live object at `neighbor` if it can. |
| `free(address)` | Ends an object's life. |
| `write(address, bytes, at = 0)` | Copies bytes in, starting `at` bytes into the object. |
| `read(address, size, at = 0)` | Returns a copy of some bytes. `read_into(address, edit out, at = 0)` fills your buffer. |
| `size_of(address)` | Returns the object's size, which is what you asked for, rounded up. |
| `mesh(tries_per_frame = 64)` | Runs a pass, and reports the pairs tried, frames released and bytes copied. |
| `mesh_step(budget, tries_per_frame = 64)` | Does one short step of a pass. It also reports the bytes moved to give memory back, and whether it finished the pass. |
| `footprint()` | Counts the objects, their bytes, the mapped pages and the frames. |
| `table_bytes()` | Says about how many bytes the allocator's tables hold, which the footprint leaves out. |
| `physical_address(address, at = 0)` | Says where a byte is in physical memory now. |

- **You choose when to mesh,** such as when the footprint's `physical_bytes()` is at least twice its
  `object_bytes`. Meshing more often can make a program larger, as "When meshing pays" shows. A pass
  tries at most `tries_per_frame` pairs for each partly filled frame.
- **Fuller frames don't keep a pass from merging sparse ones.** A frame tries the emptiest frames
  first, and then fuller ones that have room for it, however full. Where a default pass would release
  1,000 frames or more from some sparse frames alone, it releases at least nine tenths as many with
  any number of fuller ones beside them, on average over seeds. Objects are in random slots, so one
  pass may fall short by chance. The worst that has been seen is 88%, or 1,032 frames against 1,177,
  with frames that seldom fit each other.
- **Pages have 4,096 bytes.** Objects of up to 2,048 bytes go in 23 size classes. A larger one gets
  whole pages, and isn't meshed.
- **Use an address as `allocate` returned it,** and reach inside the object with `at`. Any other
  address fails with `:not_allocated`, and a range outside the object with `:out_of_bounds`. As with
  malloc, a freed address may be given to the very next object, which a second `free` would then
  end, so don't keep one.
- **Frames come from the program's own memory,** in segments of up to 4 MiB. There's no limit on
  them, so asking for more than the machine has ends the program, as a huge List would, and doesn't
  fail with an `AllocateError`. **Check a size that comes from outside** before you allocate it.
- **A released frame's memory is reused, and goes back to the program a segment at a time.** A pass
  gives it back if that would save more than a sixteenth of what's in use. A `free` or a step gives
  back whatever is over 4 MiB more than all that's in use. That moves frames' bytes together, but
  changes no address, virtual or physical. A `free` moves at most two frames' bytes for each frame
  that it releases. Up to 8 MiB more may stay spare, counting room that's reserved and not used.
- **An allocation may pause while the tables grow.** A `free` or a step never grows them, except in
  a copy of an allocator, which starts without the room that the original had reserved.
- **A large object is cleared as it's allocated,** which takes time in proportion to its size. No
  call that doesn't name it does such work, apart from growing the tables and giving memory back.
- **The footprint leaves out** that spare memory, and the tables, which hardly ever shrink. They
  take at most 256 bytes for each page number up to the highest ever used, plus 64 KiB. That counts
  reserved room, and holds whichever sizes were used and whatever is still live. A large object uses
  a run of numbers whose length is a power of two, and a freed run is only reused at the same
  length. So the tables grow with the sum of each length's peak, which can be many times the peak of
  the footprint's `pages`.
- **`table_bytes()` says what the tables cost,** in constant time. It's within a factor of two of
  what the program is charged for them, give or take 64 KiB. It leaves out spare memory and an
  unfinished pass.

demo/main.stet is a short program to start from.

## When meshing pays
A merge releases a frame, but **the merged page keeps its cost in the tables,** which is 100 to 160
bytes, and its number can't be reused until its last object is freed. Its holes are gone too, so
later objects need new pages. A merge is never undone.

- **It pays** if the holes would otherwise have stayed empty, as when a heap has shrunk from its
  peak, and if the merged pages' objects are freed in time. The load under "Speed" is like that.
- **It costs memory** if new objects would soon have filled the holes, and the old ones stay for
  good. Then each pass leaves more pages mapped, while the footprint's frames look a little better.

So mesh only while the frames hold at least twice the objects' bytes, and judge the result by
`footprint().physical_bytes() + table_bytes()`.

bench/pinned is a load of the second kind. In each of 1,000 rounds it allocates 100,000 objects of
64 bytes, and frees all but a random one in a hundred, which stay for good. This is how it ends.

    stet build bench/pinned/main.stet -o tmp/pinned && tmp/pinned

| When it meshes | Pages | Frames | Tables | The program is charged |
|-|-|-|-|-|
| Never | 17,167 | 67 MiB | 3 MiB | 71 MiB |
| A pass after each round | 656,011 | 62 MiB | 79 MiB | 134 MiB |
| A step of budget 256 every 100 calls | 398,916 | 64 MiB | 53 MiB | 117 MiB |
| Those steps, only while the frames hold twice the objects' bytes | 53,077 | 67 MiB | 7 MiB | 75 MiB |

## Allocating beside a neighbor
Objects that are freed together leave empty pages, and not holes, if they were in the same pages.
Naming a neighbor asks for that, but only gets it while the neighbor's page has room.

```stet
message = heap.allocate(200)
reply = heap.allocate_beside(210, message)
```

- **The new object goes in the neighbor's page** if its size is in the neighbor's size class and the
  page has a vacant slot. The slot is drawn at random from the vacant ones. An address's page is the
  address divided by 4,096, rounded down.
- **Otherwise the call is a plain `allocate`,** as it is when the size or the neighbor is large. So
  it never takes a new frame when `allocate` wouldn't.
- **A meshed page has fewer vacant slots,** since it can't use those where another page of its frame
  has an object. A pass leaves many frames full, and then their pages have no room, however few
  objects each has. A merge is never undone to make room, even if the call takes a new frame.
- **It's an ordinary object,** all zeros, with its size rounded up and no lasting tie to the neighbor.
- **If no live object starts at `neighbor`,** the call fails with `:not_allocated`, and changes
  nothing.
- **It doesn't search.** The page table leads straight to the frame's vacant slots.

**It helps** when the neighbor's page has holes that nothing else takes first. That's so in a heap
that has thinned out, if most new objects of the size class name a neighbor, and you don't mesh
until they've been placed. With 1,000 messages of 64 bytes in a page each, all of 63,000 replies
reach their message's page, and deleting every second thread then releases half of the frames.

**It does next to nothing** in these two cases, which are common in a server.
- **You mesh as you go.** With a step of budget 256 after each of those replies, only 311 of the
  63,000 reach their message's page.
- **The heap is busy.** Other new objects fill the page before the reply comes, even with no
  meshing. With 20,000 live threads, 0.2 to 1.4% of the replies were seen to reach it.

## Meshing in steps
A server that can't wait for a whole pass takes a step between requests, while the frames hold at
least twice the objects' bytes.

```stet
for request in requests {
  answer(request, edit heap)  // This may make any call.
  footprint = heap.footprint()
  if footprint.physical_bytes() >= 2 * footprint.object_bytes { _ = heap.mesh_step(256) }
}
```

A step starts a pass if none is under way, and otherwise carries that one on. `mesh` drops an
unfinished pass, and the next step starts a new one.

- **A step of budget N** tries at most N times the tries, releases at most N frames, and moves at
  most 4 × N frames' bytes plus 8 MiB to give memory back. A budget of 0 does nothing.
- **A pass that starts with F frames** finishes within 8 × (F + 2,000) ÷ N steps, rounded up, and
  tries at most F times the tries, whatever you allocate and free meanwhile. Frames that appear or
  thin out after its start, and memory freed since, may wait for the next pass.
- **With no other calls between its steps,** it makes just the merges that a whole pass would.
- **An unfinished pass keeps** about 45 bytes for each partly filled frame of the size class that
  it's at, 17 KiB more, and under 1.5 MiB of reserved room. That all goes back when it ends.

bench/pauses measures the longest pauses, and `--megabytes` sets the size of its heaps.

    stet build bench/pauses/main.stet -o tmp/pauses && tmp/pauses

| Best of three runs, on a 1 GB heap | Longest pause | Compared with |
|-|-|-|
| Steps of budget 256, on 5,000,000 objects of 200 bytes thinned to a tenth | 2.4 ms | 185 ms for a whole pass. Both leave 28,189 frames |
| Freeing 1,000,000 objects of 1,000 bytes, oldest first | 0.3 ms | 173 ms when a free gave memory back all at once |

**Stet's runtime adds a rare pause that does grow with the heap.** It may keep the segments that are
given back, and later return many to the system at once, inside whichever step or `free` gives back
the next. That's most of the 2.4 ms, since the other steps take under 1 ms. On an 8 GB heap it took
10 to 20 ms, where a whole pass takes 1.9 s. A smaller budget doesn't shorten it.

## The chat workload
src/chat runs four weeks of a made-up chat server, in which one message in a hundred is pinned and
the rest expire within a day. It meshes at the end of each week, and `--help` lists its options.

    stet build src/chat/main.stet -o tmp/chat && tmp/chat

```text
week  messages   in use    before    after  saved  pairs tried    pass
   1    14,731  3.0 MiB   8.2 MiB  3.6 MiB    56%        7,122  1.3 ms
   2    26,026  5.3 MiB  26.6 MiB  6.1 MiB    76%       42,218  5.6 ms
   3    27,708  5.5 MiB  12.5 MiB  6.7 MiB    46%       20,356  2.4 ms
   4    26,256  5.3 MiB  11.8 MiB  6.7 MiB    43%       25,830  1.4 ms

3,000,000 allocations and 2,973,744 frees in 0.79 s.
Every message was intact after each pass, and when it was freed.
```

With `--budget 256` it also takes a step after every 100 messages, and prints the number of steps,
the passes that they finished and the longest step's time. The footprint before the weekly passes is
then 3.8, 7.3, 7.7 and 7.5 MiB.

## Speed
bench/ is the load that the package is tuned for: 12 million messages over four weeks, with up to a
million live at once, and a pass each day.

    stet build bench/main.stet -o tmp/bench && time tmp/bench

On a shared virtual machine it took 4.5 to 9 s, depending on the machine's other work, which is about
half as long as before it was tuned. More than half of that is spent waiting for a message's bytes to
come from memory. It peaks at about 230 MiB, of which 200 MiB is frames, and falls to about 85 MiB
after the busy day's messages have expired and been meshed.

## How sure it is
The claims are at the top of each call in meshing.stet, and meshing_rules.stet defines their terms.
Those about several calls are in proved.stet. A program that adds the package proves some of them
again, so its first `stet prove` takes about half a minute, on four cores.

**Proved,** for any calls in any order
- An object keeps its address, size and contents until you write to it or free it, through any
  merges, and when its bytes are moved to give memory back.
- No two bytes of live objects are in the same place, even after allocations into meshed pages. That
  holds of their physical addresses, and of where the bytes are really kept.
- A new object is all zeros and at least as large as you asked, at an address that isn't in use,
  isn't 0 and is a multiple of 16. A write changes just the bytes that it names, and a read returns
  what's there.
- A frame is held exactly while some page maps to it, and a page is mapped only while it holds an
  object or a part of one. The footprint's `frames` counts those frames.
- A call that takes an address is refused if that address or its range is bad, with the error that
  fits, and then changes nothing. The only other refusal is of an allocation, when the address space
  is nearly used up. That changes no object and nothing in the footprint.
- Only an allocation uses up address space, and it takes at most about twice the pages that it needs.
  It's refused only if less than that is left.
- Freeing a large object, or a page's last small one, lets its page numbers be reused. So allocating
  and freeing one large size over and over uses no more address space than doing it once.
- `allocate_beside` puts the object in a live neighbor's page, and takes no frame, if both are of one
  size class and the allocator knows of a vacant slot there. If the neighbor is live but that isn't
  so, it does just what `allocate` would. It never takes a new frame when `allocate` wouldn't.
- Two frames are merged only if they're of one size class and their objects don't overlap, also when
  one frame takes in several.
- A pass or a step reports exactly how many pairs it tried, and the footprint falls by exactly the
  frames that it reports as released.
- A pass tries at most `tries_per_frame` pairs for each frame that there was at its start.
- A step keeps to the limits in "Meshing in steps" on pairs, frames and moved bytes, and changes
  nothing with a budget of 0. Steps finish their pass within the number given there, whatever you
  allocate and free between them.
- A `free` moves at most two frames' bytes for each frame that it releases.
- After a pass, the memory kept from released frames is under a sixteenth of what's in use, plus
  2 MiB. For a pass in steps, that's if no other call came between them. After any step, or a `free`
  that releases a frame, it's under all that's in use, plus 6 MiB.
- No large object is left for a later call to clear.

**Where the proofs stop**
- They cover the calls that return or fail. That a call never panics or loops forever is only
  tested.
- They'd all hold if a pass never merged anything, so that it wins space back is only tested.
- They'd also hold if the allocator overlooked a vacant slot, or listed a full frame as having one.
  So these are only tested: that a reply reaches its neighbor's page whenever there's room, that
  allocating and freeing one small size over and over uses no more address space than doing it once,
  and that only partly filled frames add to a pass's tries.
- They don't say which vacant slot an object gets, so that it's drawn evenly is only tested.
- The limits on moved bytes are proved of the allocator's own count, which is what a step reports.
  That the count misses no bytes is only tested.
- They don't cover time, which is only measured. That a large object adds no other work to calls
  that don't name it, that undisturbed steps make a whole pass's merges, and the memory that an
  unfinished pass keeps, are only tested.
- The limit on the tables, and all that's said of `table_bytes()`, are only tested.
- The limits on kept memory leave out the room, under 4 MiB, that the last segment has reserved. What
  the runtime charges the program is only tested.
- They only limit an object's size to the pages that it needs, so how far a small one is rounded up
  is only tested.

**Checked on every call,** with a panic if the package has a bug. The proofs rely on these.
- The slot that was picked for a new object is vacant in its frame.
- A frame that the allocator looks up in its list of partly filled frames is on that list.

The conditions for a merge and for a frame's release are proved, and are still checked as well.

**Only tested**
- tests/model.tests compares the allocator with a plain version after each of many generated steps,
  and through repeated merges. That covers what the claims leave open: which slot, page and frame an
  object gets, which pairs are tried and merged, the bytes that a pass copies, and the footprint's
  objects, bytes and pages. It also shows that the list of partly filled frames is exact.
- tests/neighbors.tests checks where an object goes when it names a neighbor, in meshed pages too,
  and that deleting threads then empties their pages.
- tests/winning_back.tests checks how much a pass releases, from an evenly thinned heap and from
  sparse frames among fuller ones, in generated size classes and mixes, and over 100 seeds.
- tests/steps.tests checks what steps win back, with and without other calls between them.
- tests/large_objects.tests checks that a large object adds no work to calls that don't name it.
- tests/giving_back.tests runs under a memory limit, and shows that the program can use the memory
  that a pass or a `free` has given back.
- tests/memory_limits.tests and tests/tables.tests check the limits on spare memory and on the
  tables, and `table_bytes()`, against the runtime's own count, on generated heaps.
- Running out of page numbers is tested at the real limit in core/runs.tests, and with a limit of
  six pages for the whole allocator.
- The chat workload and the benchmark check every message, and test/bench.sh compares the
  benchmark's report with a saved one.
- test/pinned.sh runs the load in "When meshing pays", and checks its frames, tables and charge.
- test/pauses.sh meshes a 1 GB heap in steps, and checks its objects and the frames that are left.
