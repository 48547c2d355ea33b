// The command line. It exits with 1 for a mistake in the controller, 2 for a wrong option, a bad
// log or a file that can't be read, and 3 if output was lost.
import cli
import io
import printf
import system
import ./campaign
import ./coded
import ./interpreter
import ./listing
import ./parser
import ./plain
import ./replay
import ./report
import ./ride_log { Log }
import ./ride_report
import ./seeds { Seed, max_seed }
import ./selection { Selection }
import ./syntax { Controller }
import ./trial { BadRide, Bench, Scenario }

// Compiles cable-car controllers to AN-coded arithmetic, and counts the faults that go undetected.
type Command =
  | run(file: cli.File, RunOptions)  // print a ride without faults
  | compile(file: cli.File, CompileOptions)  // print the coded build's machine code
  | inject(file: cli.File, InjectOptions)  // inject faults into both builds, and count the outcomes
  // run one seed's trials again, and explain them
  | replay(file: cli.File, seed: Seed, ReplayOptions)

data RunOptions {
  seed: Seed = 1,    // chooses the sensors' readings, or the log's ride
  rides: cli.File?,  // take the readings from this log
  only: Text?,       // show the log's ride of this name, whatever the seed
} where only is none or rides is not none, "--only needs --rides"

data CompileOptions {
  plain: Bool,  // print the plain build's instead
}

data InjectOptions {
  trials: Trials = 20_000,  // how many seeds to try, each on both builds
  seed: Seed = 1,           // the first seed
  all: Bool,                // list the seed of every fault that escaped
  rides: cli.File?,         // take the readings from this log, each seed from its next ride
  only: Text?,              // try only the seeds that take the log's ride of this name
}
  where seed + trials - 1 <= max_seed, "the last seed is past 2^56",
    only is none or rides is not none, "--only needs --rides"

data ReplayOptions {
  rides: cli.File?,  // take the readings from this log
}

type Trials = Int where 1 <= it <= max_seed

Command is cli.Cli
InjectOptions is cli.Cli { rides as "--rides LOG", only as "--only NAME" }
CompileOptions is cli.Cli
RunOptions is cli.Cli { rides as "--rides LOG", only as "--only NAME" }
ReplayOptions is cli.Cli { rides as "--rides LOG" }

const byte_order_mark = "\u{feff}"

type Failure { exit_code: u8, message: Text }

fn load(file: cli.File) -> Controller {
  source = io.read_text(file.path()) catch e { fail Failure { exit_code: 2, message: "{e}" } }
  parser.parse(source.trim_prefix(byte_order_mark)) catch e {
    fail Failure { exit_code: 1, message: "{file.text()}:{e.line}:{e.column}: {e.message}" }
  }
}

fn load_log(controller: Controller, file: cli.File) -> Log {
  contents = io.read(file.path()) catch e { fail Failure { exit_code: 2, message: e.unquoted() } }
  ride_log.parse(controller, file.text(), contents) catch bad {
    at_line = if bad.line is some(line) { ":{line}" } else { "" }
    fail Failure { exit_code: 2, message: "{file.text()}{at_line}: {bad.message}" }
  }
}

// Nothing after this needs `--rides` or `--only`, since the bench's selection stands for both.
fn load_bench(file: cli.File, rides: cli.File?, only: Text?) -> Bench {
  require only is none or rides is not none
  claim if succeeds { result.selection.is_for(only) }

  controller = load(file)
  some(log_file) = rides else return Bench(controller)
  log = load_log(controller, log_file)
  selection = Selection.of(log, only) catch unknown {
    fail Failure { exit_code: 2, message: "{log_file.text()}: no ride is named `{unknown.name}`" }
  }

  Bench(controller, selection)
}

// This is empty without a log.
fn ride_heading(selection: Selection, seed: Seed) -> Text {
  log = selection.log() else return ""
  "Ride {printf.replace_control_chars(log.ride_of(seed).name)} of {log.file_name}\n\n"
}

fn print(text: Str) {
  io.with_stdout(add => add(text)) catch e {
    fail Failure { exit_code: 3, message: "the output is incomplete: {e}" }
  }
}

fn bad_ride(file: cli.File, bench: Bench, bad: BadRide) -> Failure {
  mistake = bad.mistake
  place = "{file.text()}:{mistake.line}"
  var when = "in cycle {mistake.cycle + 1} of seed {bad.seed}"
  if bench.selection.log() is some(log) { when.add(", on ride {log.ride_of(bad.seed).name}") }
  Failure { exit_code: 1, message: "{place}: {mistake.problem.message}, {when}" }
}

fn run(file: cli.File, options: RunOptions) {
  // With `--only`, the ride that's shown is the named one. Otherwise it's the given seed's.
  claim before Bench.ride_of(shown, seed) {
    shown.selection.is_for(options.only)
      and shown.selection.has_seed(seed)
      and (options.only is not none or seed == options.seed)
  }

  bench = load_bench(file, options.rides, options.only)
  seed = bench.selection.seed_to_run(options.seed)
  controller = bench.controller
  (cycles, readings) = bench.ride_of(seed)
  reference = interpreter.run(controller, cycles, readings)
  print(ride_heading(bench.selection, seed))
  print(ride_report.text(controller, readings, reference.outputs))
  if reference.mistake is some(mistake) { fail bad_ride(file, bench, BadRide { seed, mistake }) }

  scenario = Scenario { seed, cycles, readings, expected: reference.outputs }
  plain_steps = trial.ride_without_faults(bench.plain, scenario).with_commas()
  coded_steps = trial.ride_without_faults(bench.coded, scenario).with_commas()
  print(
    "\nBoth builds agree: the plain one in {plain_steps} steps, the coded one in {coded_steps}.\n"
  )
}

fn compile(file: cli.File, is_plain: Bool) {
  controller = load(file)
  print(listing.text(if is_plain { plain.compile(controller) } else { coded.compile(controller) }))
}

// Says where a campaign's readings come from.
fn on_rides(selection: Selection) -> Text {
  match selection {
    :drawn => ""
    :whole_log(log) => " on {log.file_name}"
    :one_ride(log, position) =>
      " on ride {printf.replace_control_chars(log.rides[position].name)} of {log.file_name}"
  }
}

fn inject(file: cli.File, options: InjectOptions) {
  claim before report.text(reported, results, shows_all) {
    results.has_seeds(reported.selection.seeds_to_try(options.seed, options.trials), options.trials)
      and results.has_rides(reported.selection.log_size())
      and if options.all { shows_all and results.keeps_every_escape() }
  }

  // With `--only`, no trial on another ride is reported.
  claim before report.text(reported, results, _) {
    reported.selection.is_for(options.only) and results.keeps_to(reported.selection)
  }

  bench = load_bench(file, options.rides, options.only)
  seeds = bench.selection.seeds_to_try(options.seed, options.trials) catch too_few {
    fail Failure { exit_code: 2, message: "the last seed on ride {too_few.ride} is past 2^56" }
  }

  seed_limit = if options.all { options.trials } else { report.seeds_shown }
  results = campaign.run(bench, seeds, seed_limit) catch bad { fail bad_ride(file, bench, bad) }
  on_log = on_rides(bench.selection)
  print("{file.text()}{on_log}, seeds {seeds.first} to {seeds.last()}, one fault in each ride\n\n")
  print(report.text(bench, results, options.all))
}

fn replay_seed(file: cli.File, seed: Seed, rides: cli.File?) {
  bench = load_bench(file, rides, only: none)
  story = replay.text(bench, seed) catch bad { fail bad_ride(file, bench, bad) }
  print(ride_heading(bench.selection, seed) + story)
}

fn perform(command: Command) {
  match command {
    :run(file, options) => run(file, options)
    :compile(file, options) => compile(file, options.plain)
    :inject(file, options) => inject(file, options)
    :replay(file, seed, options) => replay_seed(file, seed, options.rides)
  }
}

fn main() -> u8 {
  command = cli.read<Command>("cablecar") catch e { return cli.report(e) }
  perform(command) catch failure {
    return io.report(failure.exit_code, "cablecar: {system.unquoted_line(failure.message)}")
  }

  0
}
