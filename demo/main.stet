// A program that uses the package. It keeps one message in 50, and meshes the pages that they're
// in.
import meshing { Address, Allocator }

data Message { address: Address, size: Size }

fn main() {
  var heap = Allocator.new(), messages = List<Message>()
  for number in 0..10_000 {
    text = "message {number}"
    address = heap.allocate(200)
    heap.write(address, text)
    messages.push(Message { address, size: text.size })
  }

  for number, message in messages {
    if number % 50 != 0 { heap.free(message.address) }
  }

  Console.print("before: {heap.footprint().frames} frames")
  _ = heap.mesh()
  Console.print("after: {heap.footprint().frames} frames")

  // The address that `allocate` returned still works.
  kept = messages[5000]
  Console.print(heap.read(kept.address, kept.size).utf8_lossy())
}
