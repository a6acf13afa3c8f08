# meshing
An allocator for Stet programs that wins back the space in sparsely filled pages, while every object
keeps its address. Objects are grouped by size, placed in random slots, and read and written through
a simulated page table. A meshing pass finds pages whose objects are all at different offsets, copies
one's objects into the other, points both at one physical frame, and releases the spare.

Add it to your project with `stet add PATH/TO/THIS/FOLDER local/meshing`.

```stet
import local/meshing { Allocator }

fn main() {
  var heap = Allocator.new()
  address = heap.allocate(5)
  heap.write(address, "hello")
  _ = heap.mesh()  // The bytes may move to another frame, but the address stays.
  Console.print(heap.read(address, 5).utf8_lossy())
  heap.free(address)
}
```

| Call | What it does |
|-|-|
| `Allocator.new(seed = 0)` | Makes an empty allocator. The same seed and calls give the same addresses. |
| `allocate(size)` | Returns the `Address` of a new object of zeros. |
| `free(address)` | Ends an object's life. |
| `write(address, bytes, at = 0)` | Copies bytes in, starting `at` bytes into the object. |
| `read(address, size, at = 0)` | Returns a copy of some bytes. `read_into(address, edit out, at = 0)` fills your buffer. |
| `size_of(address)` | Returns the object's size, which is what you asked for, rounded up. |
| `mesh(tries_per_frame = 64)` | Runs a pass, and reports the pairs tried, frames released and bytes copied. |
| `footprint()` | Counts the objects, their bytes, the mapped pages and the frames. |
| `physical_address(address, at = 0)` | Says where a byte is in physical memory now. |

- **You choose when to mesh,** such as when the program is idle, or when the footprint's
  `physical_bytes()` is twice its `object_bytes`. A pass tries at most `tries_per_frame` pairs for
  each partly filled frame.
- **Pages have 4,096 bytes.** Objects of up to 2,048 bytes go in 23 size classes. A larger one gets
  whole pages, and isn't meshed.
- **Use an address as `allocate` returned it,** and reach inside the object with `at`. Any other
  address fails with `:not_allocated`, and a range outside the object with `:out_of_bounds`. As with
  malloc, a freed address may be given to a later object, so don't keep one.
- **Frames come from the program's own memory,** in segments of up to 16 MiB. There's no limit on
  them, so asking for more than the machine has ends the program, as a huge List would.
- **A released frame's memory is reused, and goes back to the program in batches.** That happens
  after a pass, if it would save more than a sixteenth of what's in use, and in a `free`, once it
  would save 4 MiB more than all that's in use. Such a call takes longer, since it moves frames'
  bytes together, but it changes no address, virtual or physical. Up to 8 MiB more may stay spare.
- **The footprint leaves out** that spare memory, and the tables, which take about 110 bytes for
  each page at the peak, and don't shrink.

demo/main.stet is a short program to start from.

## The chat workload
src/chat runs four weeks of a made-up chat server, in which one message in a hundred is pinned and
the rest expire within a day. It meshes at the end of each week, and `--help` lists its options.

    stet build src/chat/main.stet -o tmp/chat && tmp/chat

```text
week  messages   in use    before    after  saved  pairs tried     pass
   1    14,731  3.0 MiB   8.2 MiB  3.6 MiB    56%       10,862   8.9 ms
   2    26,026  5.3 MiB  26.6 MiB  6.1 MiB    77%       65,375  19.5 ms
   3    27,708  5.5 MiB  12.5 MiB  6.6 MiB    47%       39,587   9.3 ms
   4    26,256  5.3 MiB  11.8 MiB  6.6 MiB    44%       38,589  10.3 ms

3,000,000 allocations and 2,973,744 frees in 1.96 s.
Every message was intact after each pass, and when it was freed.
```

## Speed
bench/ is the load that the package is tuned for: 12 million messages over four weeks, with up to a
million live at once, and a pass each day.

    stet build bench/main.stet -o tmp/bench && time tmp/bench

On a shared virtual machine it took 4.5 to 9 s, depending on the machine's other work, which is about
half as long as before it was tuned. More than half of that is spent waiting for a message's bytes to
come from memory. It peaks at about 230 MiB, of which 200 MiB is frames, and falls to about 85 MiB
after the busy day's messages have expired and been meshed.

## How sure it is
**Proved**
- Adding or removing a bitmap's member changes no other, union and difference are exact, and two
  bitmaps with a member in common are always seen to overlap.
- In one size class, the search's count of pairs tried is at most `tries_per_frame` times the frames
  that it was given.
- A scan for a partner never picks a bitmap that overlaps the one it was given. That it finds a
  partner at all, and that the right frames are then merged, is only tested.

**Checked on every call,** with a panic if the package has a bug
- Two frames are merged only if they have the same slot size and don't overlap.
- A new object's slot is vacant in its frame, whichever pages share that frame.
- A frame is released only when its list of pages is empty.

**Only tested.** The main promises aren't proved: that objects keep their addresses and contents, that
no two share a physical byte, that a frame is held exactly while it's in use, and that a bad address
or range changes nothing. tests/model.tests checks them against a plain version after each of many
generated steps, and through repeated merges. It also checks that new objects read as zeros, and that
each address, frame and meshing report is the one that tests/plain.tests gives. The chat workload and
the benchmark check every message, and test/bench.sh compares the benchmark's report with the untuned
allocator's. Running out of page numbers is tested only with a single object that's too large.
