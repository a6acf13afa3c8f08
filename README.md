# meshing
This is an allocator for Stet programs that run for a long time, and end up with many pages that
each hold only a few live objects. It wins that space back, while every object keeps its address.

Objects are grouped by size, placed in random slots, and read and written through a simulated page
table. The table maps each 4,096-byte *page* of addresses to a *frame* of memory. A meshing pass
finds frames whose objects are all at different offsets, copies one's objects into the other, points
their pages at that one frame, and releases the spare.

## Try it
Add the package to your project with `stet add PATH/TO/THIS/FOLDER local/meshing`. This program
keeps one message in 50, and then meshes the pages that they're in.

```stet
import local/meshing { Address, Allocator }

fn main() {
  var heap = Allocator.new(), addresses = List<Address>()
  for number in 0..10_000 {
    address = heap.allocate(200)
    heap.write(address, "message {number}")
    addresses.push(address)
  }

  for number, address in addresses {
    if number % 50 != 0 { heap.free(address) }
  }

  Console.print("before: {heap.footprint().frames} frames")
  _ = heap.mesh()
  Console.print("after: {heap.footprint().frames} frames")
  Console.print(heap.read(addresses[5000], 12).utf8_lossy())  // The old address still works.
}
```

It prints this, and so does `stet run demo/main.stet` in this folder.

```text
before: 200 frames
after: 20 frames
message 5000
```

For a larger run, src/chat plays four weeks of a made-up chat server, with 3 million messages, in
about a second. It meshes at the end of each week, which saves 43 to 76% of the frames, and prints
the footprint before and after. `--help` lists its options.

    stet build src/chat/main.stet -o tmp/chat && tmp/chat

## The calls
| Call | What it does |
|-|-|
| `Allocator.new(seed = 0)` | Makes an empty allocator. |
| `allocate(size)` | Returns the `Address` of a new object. |
| `allocate_beside(size, neighbor)` | Does the same, in the page of the object at `neighbor` if it can. |
| `free(address)` | Ends an object's life. |
| `write(address, bytes, at = 0)` | Copies bytes in, starting `at` bytes into the object. |
| `read(address, size, at = 0)` | Returns a copy of some bytes. `read_into(address, edit out, at = 0)` fills your buffer. |
| `size_of(address)` | Returns the object's size, which is what you asked for, rounded up. |
| `mesh(tries_per_frame = 64)` | Runs a whole pass, and reports the pairs tried, frames released and bytes copied. |
| `mesh_step(budget, tries_per_frame = 64)` | Starts a pass or carries one on, for one short step. It also reports the bytes moved to give memory back, and whether it finished. |
| `footprint()` | Counts the objects, their bytes, the mapped pages and the frames. It leaves out the tables and spare memory. |
| `table_bytes()` | Says about how many bytes the allocator's tables hold. |
| `physical_address(address, at = 0)` | Says where a byte is in physical memory now. |

Objects of up to 2,048 bytes go in 23 size classes. A *large* object is any bigger one. It gets
whole pages, and isn't meshed.

Use an address just as it was returned, and reach inside the object with `at`. Any other address
fails with `:not_allocated`, and a range outside the object with `:out_of_bounds`. Don't keep a
freed address. As with malloc, it may go to the very next object, which a second `free` would then
end.

You choose when to mesh. A server that can't wait for a whole pass takes a step between requests.

```stet
for request in requests {
  answer(request, edit heap)  // This may make any call.
  footprint = heap.footprint()
  if footprint.physical_bytes() >= 2 * footprint.object_bytes { _ = heap.mesh_step(256) }
}
```

## Three warnings
### Meshing doesn't always pay
A merge releases a frame, but it's never undone. The merged page still costs 100 to 160 bytes in the
tables until its last object is freed, and its holes are gone, so later objects need new pages.
Meshing pays when the holes would have stayed empty, as in a heap that has shrunk from its peak, and
the merged objects are freed in time. It costs memory when new objects would soon have filled the
holes, and the old ones stay for good.

So **mesh only while the frames hold at least twice the objects' bytes,** as the loop above does,
and judge the result by `footprint().physical_bytes() + table_bytes()`. bench/pinned shows why. It
allocates 100 million objects of 64 bytes, and keeps one in a hundred for good.

| When it meshes | Frames | Tables | The program is charged |
|-|-|-|-|
| Never | 67 MiB | 3 MiB | 71 MiB |
| A pass after each 100,000 objects | 62 MiB | 79 MiB | 134 MiB |
| A step of budget 256 every 100 calls | 64 MiB | 53 MiB | 117 MiB |
| Those steps, only while the frames hold twice the objects' bytes | 67 MiB | 7 MiB | 75 MiB |

### A reply seldom reaches its message's page in a server
Objects that share pages and are freed together leave empty pages, and not holes. You can ask for
that with `allocate_beside`, but you only get it while the neighbor's page has room. That's so in a
heap that has thinned out, if most new objects name a neighbor, and you don't mesh until they've
been placed. With 1,000 messages of 64 bytes in a page each, all of 63,000 replies reach their page.

**It does next to nothing if you mesh as you go,** since a meshed page can't use the slots where
another page of its frame has an object. With a step of budget 256 after each of those replies, only
311 reach their page. **Nor does it help in a busy heap,** where other objects fill the page first.
With 20,000 live threads and no meshing, 0.2 to 1.4% of the replies were seen to reach it.

### Check a size that comes from outside
Frames come from the program's own memory, and there's no limit on them. Asking for more than the
machine has **ends the program,** as a huge List would, and doesn't fail with an `AllocateError`.

## What's proved
These hold for any calls in any order, so long as they return or fail. The claims are at the top of
each call in meshing.stet, and those about several calls are in proved.stet. A program that adds the
package proves some of them again, so its first `stet prove` takes under a minute.

**Objects**
- An object keeps its address, size and contents until you write to it or free it, through any
  merges, and when its bytes are moved to give memory back.
- No two bytes of live objects are in the same place, even after allocations into meshed pages.
- A new object is all zeros and at least as large as you asked. Its address isn't in use, isn't 0
  and is a multiple of 16. A large one is cleared as it's allocated, and never left for a later
  call.
- A write changes just the bytes that it names, and a read returns what's there.
- A call with a bad address or range is refused with the error that fits, and changes nothing.
- `allocate_beside` puts the object in a live neighbor's page if both are of one size class, and the
  allocator knows of a vacant slot there. Otherwise it does just what `allocate` would, so it never
  takes a new frame when `allocate` wouldn't.

**Frames and addresses**
- A frame is held exactly while some page maps to it, and the footprint counts those frames. A page
  is mapped only while it holds an object or a part of one.
- Only an allocation uses up address space, and it takes at most about twice the pages that it
  needs. It's refused only if less than that is left, and then changes no object and nothing in the
  footprint.
- Freeing a large object, or a page's last small one, lets its page numbers be reused. So allocating
  and freeing one large size over and over uses no more of them than doing it once.

**Passes and steps**
- Two frames are merged only if they're of one size class and their objects don't overlap.
- A pass or a step reports exactly the pairs that it tried and the frames that it released.
- A pass that starts with F frames tries at most F × `tries_per_frame` pairs. In steps of budget N,
  it finishes within 8 × (F + 2,000) ÷ N steps, rounded up, whatever you allocate and free
  meanwhile.
- Such a step tries at most N × `tries_per_frame` pairs, and releases at most N frames. With a
  budget of 0 it changes nothing.

**Giving memory back**
- After a pass, the memory kept from released frames is under a sixteenth of what's in use, plus
  2 MiB. For a pass in steps, that's if no other call came between them. After any step, or a `free`
  that releases a frame, it's under all that's in use, plus 6 MiB.
- By the allocator's own count, a step moves at most 4 × N frames' bytes plus 8 MiB, and a `free`
  moves at most two frames' bytes for each frame that it releases.

The proofs rely on two things that are checked on every call, with a panic if the package has a bug.
The slot that was picked for a new object has to be vacant, and a frame that's looked up in the list
of partly filled ones has to be on it.

## What's only tested
The proofs would all hold if a pass never merged anything, or if the allocator overlooked a vacant
slot. So the tests compare it with a plain version over many generated calls, which checks every
address, every merge and the whole footprint. They also check the following.

- **No call panics or loops forever,** and the same seed and calls give the same addresses.
- **A pass wins space back.** Only partly filled frames add to its tries, and fuller frames don't
  keep it from merging sparse ones. Where a default pass would release 1,000 frames or more from
  some sparse frames alone, it releases at least nine tenths as many with any number of fuller ones
  beside them. That's the average over seeds, and the worst single pass that has been seen released
  88%.
- **Steps make just the merges that a whole pass would,** if no other call comes between them. An
  unfinished pass keeps about 45 bytes for each partly filled frame of the size class that it's at,
  17 KiB more, and under 1.5 MiB of reserved room. That all goes back when it ends.
- **Vacant slots are found, and drawn evenly.** So a reply reaches its neighbor's page whenever
  there's room, and allocating and freeing one small size over and over uses no more page numbers
  than doing it once. How far a small size is rounded up is only tested too.
- **The program can use the memory that's given back.** It's also charged for reserved room, with
  which the 2 MiB and 6 MiB above become 8 MiB and 12 MiB. The count of moved bytes misses none.
- **The tables take at most 256 bytes for each page number** up to the highest ever used, plus 64
  KiB, and hardly ever shrink. A large object uses a run of numbers whose length is a power of two,
  and a freed run is only reused at that length. So the tables follow the sum of each length's peak,
  which can be many times the peak of the footprint's `pages`.
- **`table_bytes()` is within a factor of two** of what the program is charged for the tables, give
  or take 64 KiB, and takes constant time. It leaves out spare memory and an unfinished pass.
- **Only an allocation pauses to grow the tables,** except in a copy of an allocator, which starts
  without the original's reserved room. Apart from that and giving memory back, a large object adds
  no work to the calls that don't name it.

## Speed
Times are only measured, on a shared virtual machine. Build each benchmark as you did the chat
server.

bench/main.stet is the load that the package is tuned for. It posts 12 million messages, with up to
a million live at once and a pass each day, in 4.5 to 9 s. It peaks at about 230 MiB, and falls to
about 85 MiB once the busy day's messages have expired and been meshed.

bench/pauses times the longest pauses on a 1 GB heap. A `free` took up to 0.3 ms, and a step of
budget 256 up to 2.4 ms, where a whole pass took 185 ms. Most of that step's time is a rare pause in
which Stet's runtime returns memory to the system. It grows with the heap, to between 10 and 20 ms
at 8 GB, and a smaller budget doesn't shorten it.
