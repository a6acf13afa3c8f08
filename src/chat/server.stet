// A made-up chat server. Most of its messages expire within a day, but a few are pinned and stay
// for weeks, so a busy week leaves many pages with only a few live messages on each.
import meshing { Address, Allocator, Footprint, MeshReport }
import random

pub const week_count = 4
const hours_per_week = 7 * 24
const hour_count = week_count * hours_per_week
pub const max_message_size = 20_000
pub const noise_size = 1 << 16
const messages_per_step = 100

// How busy each day is. It's quiet at weekends, and the second week has some big news.
const traffic_by_day: [Int; 7 * week_count] = [
  6, 6, 6, 6, 5, 2, 1,
  6, 8, 30, 16, 7, 2, 1,
  7, 7, 7, 6, 5, 2, 1,
  6, 6, 6, 6, 5, 2, 1,
]

// A message's text is a range of the server's noise, so it can be checked without keeping a copy.
data Message { address: Address, start: u16, size: u16 }

pub data Damaged { address: Address }

Damaged is Shown {
  fn text(self) -> Text { "the message at address {u64(@address)} has changed" }
}

pub data Meshed { before: Footprint, after: Footprint, report: MeshReport, time: Duration }

// What each meshing step is allowed.
pub data StepLimits { budget: Size, tries_per_frame: Size }

pub data StepTotals { count: Int = 0, passes_finished: Int = 0, longest: Duration = 0s }

pub type Server {
  heap: Allocator,
  rng: random.Rng,
  noise: List<u8>,
  // The live messages, by the hour in which they expire. The last list has those that outlive the
  // run.
  expiring: List<List<Message>>,
  total_messages: Size,
  step_limits: StepLimits?,
  pub readonly steps: StepTotals = StepTotals {},
  pub readonly allocations: Int = 0,
  pub readonly frees: Int = 0,
}

// If it has limits for them, the server takes meshing steps between its messages.
pub fn Server.new(total_messages: Size, seed: Int, step_limits: StepLimits? = none) -> Server {
  var rng = random.stream(seed, 1)
  noise = rng.bytes(noise_size + max_message_size)
  Server {
    heap: Allocator.new(seed),
    rng,
    noise,
    expiring: List.filled(hour_count + 1, List<Message>()),
    total_messages,
    step_limits,
  }
}

// Runs one week, counting from 0. The weeks have to be run in order.
pub fn Server.run_week(edit self, week: Int) {
  require 0 <= week < week_count

  for hour in week * hours_per_week..(week + 1) * hours_per_week {
    expired = replace(edit @expiring[hour], [])
    for message in expired { @delete(message) }
    for _ in @allocations..messages_before(hour + 1, @total_messages) {
      @post(hour)
      if @step_limits is some(limits) and @allocations % messages_per_step == 0 { @step(limits) }
    }
  }
}

fn Server.step(edit self, limits: StepLimits) {
  start = Clock.monotonic()
  report = @heap.mesh_step(limits.budget, limits.tries_per_frame)
  @steps.longest = max(@steps.longest, Clock.monotonic() - start)
  @steps.count += 1
  if report.is_finished { @steps.passes_finished += 1 }
}

// Runs a meshing pass, and then checks every live message.
pub fn Server.mesh(edit self, tries_per_frame: Size) -> Meshed {
  before = @heap.footprint()
  start = Clock.monotonic()
  report = @heap.mesh(tries_per_frame)
  time = Clock.monotonic() - start
  for messages in @expiring {
    for message in messages { @verify(message) }
  }

  Meshed { before, after: @heap.footprint(), report, time }
}

// Returns how many of the run's messages are posted before an hour starts.
fn messages_before(hour: Int, total_messages: Size) -> Int {
  var traffic = 0
  for earlier in 0..hour { traffic += traffic_by_day[earlier / 24] }
  Int(i128(total_messages) * traffic / (24 * traffic_by_day.sum()))
}

fn Server.post(edit self, hour: Int) {
  size = message_size(edit @rng)
  start = @rng.below(noise_size)
  address = @heap.allocate(size)
  @heap.write(address, @noise[start..start + size])
  @allocations += 1

  expiry = min(hour + lifetime_hours(edit @rng), hour_count)
  @expiring[expiry].push(Message { address, start: u16(start), size: u16(size) })
}

fn Server.delete(edit self, message: Message) {
  @verify(message)
  @heap.free(message.address)
  @frees += 1
}

fn Server.verify(self, message: Message) {
  text = @heap.read(message.address, message.size)
  if text != @noise[message.start..][..message.size] { fail Damaged { address: message.address } }
}

// Most messages are a line or two, and one in a thousand is a pasted file.
pub fn message_size(edit rng: random.Rng) -> Size {
  match rng.below(1000) {
    0 => rng.between(2049, max_message_size)
    1..=30 => rng.between(501, 2048)
    31..=250 => rng.between(161, 500)
    else => rng.between(24, 160)
  }
}

fn lifetime_hours(edit rng: random.Rng) -> Int {
  is_pinned = rng.below(100) == 0
  if is_pinned { rng.between(hours_per_week, hour_count) } else { rng.between(1, 24) }
}
