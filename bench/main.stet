// The load that the allocator is tuned for: four weeks of a busy chat server, with a meshing pass
// and a footprint report at the end of each day. The report depends only on the options, so two
// builds can be compared by it.
import cli
import meshing { Address, Allocator }
import random
import /src/chat/server { Damaged, max_message_size, message_size, noise_size }

const day_count = 28

// This day has five times the usual traffic.
const busy_day = 9

type TickCount = Int where 1 <= it <= 86_400
type MessageSize = Int where 0 <= it <= max_message_size

// Runs four weeks of a busy chat server, and reports its footprint each day.
data Options {
  messages: Size = 12_000_000,  // how many messages are posted in all
  ticks: TickCount = 24 * 60,   // how many times a day the expired messages are freed
  size: MessageSize? = none,    // give every message this size
  seed: Int = 1,                // the seed for the messages and their slots
}

Options is cli.Cli

// A message's text is a range of the noise, so it can be checked without keeping a copy.
data Message { address: Address, start: u16, size: u16 }

type Load {
  options: Options,
  heap: Allocator,
  rng: random.Rng,
  noise: List<u8>,
  // The live messages, by the tick in which they expire. The last list has those that outlive the
  // run.
  expiring: List<List<Message>>,
  posted: Int = 0,
  // A hash of every address that the allocator has returned.
  digest: u64 = 0,
}

fn main() -> u8 {
  options = cli.read<Options>("bench") catch e { return cli.report(e) }
  var load = Load.new(options)
  for day in 0..day_count {
    load.run_day(day)
    before = load.heap.footprint()
    report = load.heap.mesh()
    Console.print("day {day + 1}: {before} {report}")
  }

  load.expire(day_count * options.ticks)
  Console.print("at the end: {load.heap.footprint()}")
  Console.print("{load.posted} messages, whose addresses hash to {load.digest.hex(16)}")
  0
}

fn Load.new(options: Options) -> Load {
  var rng = random.stream(options.seed, 1)
  noise = rng.bytes(noise_size + max_message_size)
  expiring = List.filled(day_count * options.ticks + 1, List<Message>())
  Load { options, heap: Allocator.new(options.seed), rng, noise, expiring }
}

fn Load.run_day(edit self, day: Int) {
  for tick in day * @options.ticks..(day + 1) * @options.ticks {
    @expire(tick)
    for _ in @posted..@options.messages_before(tick + 1) { @post(tick) }
  }
}

// Returns how many of the run's messages are posted before a tick starts.
fn Options.messages_before(self, tick: Int) -> Int {
  busy_ticks = (tick - busy_day * @ticks).clamp(0, @ticks)
  Int(i128(@messages) * (tick + 4 * busy_ticks) / ((day_count + 4) * @ticks))
}

fn Load.post(edit self, tick: Int) {
  size = @options.size else message_size(edit @rng)
  start = @rng.below(noise_size)
  address = @heap.allocate(size)
  @heap.write(address, @noise[start..start + size])
  @posted += 1
  @digest = (@digest ^ u64(address)) *% 0x100_0000_01b3

  expiry = min(tick + lifetime(@options.ticks, edit @rng), day_count * @options.ticks)
  @expiring[expiry].push(Message { address, start: u16(start), size: u16(size) })
}

// Reads back the messages that expire in a tick, and frees them.
fn Load.expire(edit self, tick: Int) {
  expired = replace(edit @expiring[tick], [])
  for message in expired {
    text = @heap.read(message.address, message.size)
    if text != @noise[message.start..][..message.size] { fail Damaged { address: message.address } }
    @heap.free(message.address)
  }
}

// Returns a number of ticks. One message in a hundred is pinned, and stays for weeks.
fn lifetime(day: TickCount, edit rng: random.Rng) -> Int {
  is_pinned = rng.below(100) == 0
  if is_pinned { rng.between(7 * day, day_count * day) } else { rng.between(1, day) }
}
