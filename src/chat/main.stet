// Runs four weeks of a made-up chat server, meshes its heap at the end of each, and reports its
// footprint before and after.
import cli
import unicode
import ./server { Meshed, Server, StepLimits, StepTotals, week_count }

// Runs a made-up chat server, and reports its footprint before and after meshing.
data Options {
  messages: Size = 3_000_000,  // how many messages are posted in all
  tries: Size = 64,            // how many pairs a pass may try for each frame
  seed: Int = 1,               // the seed for the messages and their slots
  budget: Size? = none,        // take a meshing step with this budget after every 100 messages
}

Options is cli.Cli

fn main() -> u8 {
  options = cli.read<Options>("chat") catch e { return cli.report(e) }
  start = Clock.monotonic()
  step_limits = options.budget.map(budget => StepLimits { budget, tries_per_frame: options.tries })
  var chat = Server.new(options.messages, options.seed, step_limits)
  var rows: List<List<Text>> = [
    ["week", "messages", "in use", "before", "after", "saved", "pairs tried", "pass"],
  ]
  for week in 0..week_count {
    chat.run_week(week)
    rows.push(row(week, chat.mesh(options.tries)))
  }

  Console.print(
    unicode.format_table(rows, List.filled(rows[0].size, unicode.Align.right)).trim_end()
  )
  seconds = (Clock.monotonic() - start).float_seconds().to_fixed(2)
  Console.print(
    "\n{chat.allocations.with_commas()} allocations and {chat.frees.with_commas()} frees in {seconds} s."
  )
  if step_limits is not none { Console.print(step_summary(chat.steps)) }
  Console.print("Every message was intact after each pass, and when it was freed.")
  0
}

fn row(week: Int, meshed: Meshed) -> List<Text> {
  before = meshed.before.physical_bytes()
  after = meshed.after.physical_bytes()
  [
    "{week + 1}",
    meshed.before.objects.with_commas(),
    mebibytes(meshed.before.object_bytes),
    mebibytes(before),
    mebibytes(after),
    if before == 0 { "-" } else { "{100 * (before - after) / before}%" },
    meshed.report.pairs_tried.with_commas(),
    "{(1000.0 * meshed.time.float_seconds()).to_fixed(1)} ms",
  ]
}

fn step_summary(steps: StepTotals) -> Text {
  count = steps.count.with_noun("step", "steps")
  passes = steps.passes_finished.with_noun("pass", "passes")
  longest = (1000.0 * steps.longest.float_seconds()).to_fixed(2)
  "{count} finished {passes}, and the longest step took {longest} ms."
}

fn mebibytes(bytes: Int) -> Text { "{(F64(bytes) / 1_048_576.0).to_fixed(1)} MiB" }
