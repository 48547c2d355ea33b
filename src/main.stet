// The command line. It exits with 1 for a mistake in the controller, 2 for a wrong option, a bad
// log or a file that can't be read, and 3 if output was lost.
import cli
import io
import printf
import system
import ./campaign
import ./coded
import ./interpreter
import ./listing
import ./parser
import ./plain
import ./replay
import ./report
import ./ride { Seed, Seeds, max_seed }
import ./ride_log
import ./ride_report
import ./syntax { Controller }
import ./trial { BadRide, Bench, Scenario }

// Compiles cable-car controllers to AN-coded arithmetic, and counts the faults that go undetected.
type Command =
  | run(file: cli.File, RunOptions)  // print a ride without faults
  | compile(file: cli.File, CompileOptions)  // print the coded build's machine code
  | inject(file: cli.File, InjectOptions)  // inject faults into both builds, and count the outcomes
  // run one seed's trials again, and explain them
  | replay(file: cli.File, seed: Seed, ReplayOptions)

data RunOptions {
  seed: Seed = 1,    // chooses the sensors' readings, or the log's ride
  rides: cli.File?,  // take the readings from this log
  only: Text?,       // show the log's ride of this name, whatever the seed
} where only is none or rides is not none, "--only needs --rides"

data CompileOptions {
  plain: Bool,  // print the plain build's instead
}

data InjectOptions {
  trials: Trials = 20_000,  // how many seeds to try, each on both builds
  seed: Seed = 1,           // the first seed
  all: Bool,                // list the seed of every fault that escaped
  rides: cli.File?,         // take the readings from this log, each seed from its next ride
  only: Text?,              // try only the seeds that take the log's ride of this name
}
  where seed + trials - 1 <= max_seed, "the last seed is past 2^56",
    only is none or rides is not none, "--only needs --rides"

data ReplayOptions {
  rides: cli.File?,  // take the readings from this log
}

type Trials = Int where 1 <= it <= 1 << 56

Command is cli.Cli
InjectOptions is cli.Cli { rides as "--rides LOG", only as "--only NAME" }
CompileOptions is cli.Cli
RunOptions is cli.Cli { rides as "--rides LOG", only as "--only NAME" }
ReplayOptions is cli.Cli { rides as "--rides LOG" }

const byte_order_mark = "\u{feff}"

type Failure { exit_code: u8, message: Text }

fn load(file: cli.File) -> Controller {
  source = io.read_text(file.path()) catch e { fail Failure { exit_code: 2, message: "{e}" } }
  parser.parse(source.trim_prefix(byte_order_mark)) catch e {
    fail Failure { exit_code: 1, message: "{file.text()}:{e.line}:{e.column}: {e.message}" }
  }
}

fn load_bench(file: cli.File, rides: cli.File?) -> Bench {
  controller = load(file)
  some(log_file) = rides else return Bench(controller)
  contents = io.read(log_file.path()) catch e {
    fail Failure { exit_code: 2, message: e.unquoted() }
  }

  log = ride_log.parse(controller, contents) catch bad {
    at_line = if bad.line is some(line) { ":{line}" } else { "" }
    fail Failure { exit_code: 2, message: "{log_file.text()}{at_line}: {bad.message}" }
  }

  Bench(controller, log)
}

// Returns the first seed from `start` on that takes the named ride, which may be past `max_seed`.
fn next_seed_on(bench: Bench, rides: cli.File?, name: Str, start: Seed) -> Int {
  (some(log), some(log_file)) = (bench.log, rides) else panic("--only comes with --rides")
  log.next_seed_on(name, start)
    else fail Failure { exit_code: 2, message: "{log_file.text()}: no ride is named `{name}`" }
}

// This is empty without a log.
fn ride_heading(bench: Bench, rides: cli.File?, seed: Seed) -> Text {
  (some(log), some(log_file)) = (bench.log, rides) else return ""
  "Ride {printf.replace_control_chars(log.ride_of(seed).name)} of {log_file.text()}\n\n"
}

fn print(text: Str) {
  io.with_stdout(add => add(text)) catch e {
    fail Failure { exit_code: 3, message: "the output is incomplete: {e}" }
  }
}

fn bad_ride(file: cli.File, bench: Bench, bad: BadRide) -> Failure {
  mistake = bad.mistake
  place = "{file.text()}:{mistake.line}"
  var when = "in cycle {mistake.cycle + 1} of seed {bad.seed}"
  if bench.log is some(log) { when.add(", on ride {log.ride_of(bad.seed).name}") }
  Failure { exit_code: 1, message: "{place}: {mistake.problem.message}, {when}" }
}

// With `--only`, it's a seed that takes that ride, so that a message names one that replays there.
fn seed_to_run(bench: Bench, options: RunOptions) -> Seed {
  claim if succeeds {
    if options.only is some(name) {
      bench.log is some(log) and log.gives(result, name)
    } else {
      result == options.seed
    }
  }

  some(name) = options.only else return options.seed
  next = next_seed_on(bench, options.rides, name, options.seed)
  if next <= max_seed { next } else { next - bench.ride_count() }
}

fn run(file: cli.File, options: RunOptions) {
  bench = load_bench(file, options.rides)
  seed = seed_to_run(bench, options)
  controller = bench.controller
  (cycles, readings) = bench.ride_of(seed)
  reference = interpreter.run(controller, cycles, readings)
  print(ride_heading(bench, options.rides, seed))
  print(ride_report.text(controller, readings, reference.outputs))
  if reference.mistake is some(mistake) { fail bad_ride(file, bench, BadRide { seed, mistake }) }

  scenario = Scenario { seed, cycles, readings, expected: reference.outputs }
  plain_steps = trial.ride_without_faults(bench.plain, scenario).with_commas()
  coded_steps = trial.ride_without_faults(bench.coded, scenario).with_commas()
  print(
    "\nBoth builds agree: the plain one in {plain_steps} steps, the coded one in {coded_steps}.\n"
  )
}

fn compile(file: cli.File, is_plain: Bool) {
  controller = load(file)
  print(listing.text(if is_plain { plain.compile(controller) } else { coded.compile(controller) }))
}

// With `--only`, these are the seeds whose turn is that ride, so each one replays as it was
// counted.
fn seeds_to_try(bench: Bench, options: InjectOptions) -> Seeds {
  claim if succeeds { result.count == options.trials }

  // No seed on the way is passed over, unless it takes another ride.
  claim if succeeds {
    if options.only is some(name) {
      bench.log is some(log)
        and log.gives(result.first, name)
        and result.step == log.rides.size
        and options.seed <= result.first < options.seed + result.step
    } else {
      result.first == options.seed and result.step == 1
    }
  }

  some(name) = options.only else return Seeds { first: options.seed, count: options.trials }
  (first, step) = (next_seed_on(bench, options.rides, name, options.seed), bench.ride_count())
  if first > max_seed or options.trials - 1 > (max_seed - first) / step {
    fail Failure { exit_code: 2, message: "the last seed on ride {name} is past 2^56" }
  }

  Seeds { first, count: options.trials, step }
}

// Says where a campaign's readings come from, and is empty without a log.
fn on_rides(options: InjectOptions) -> Text {
  some(log_file) = options.rides else return ""
  some(name) = options.only else return " on {log_file.text()}"
  " on ride {printf.replace_control_chars(name)} of {log_file.text()}"
}

fn inject(file: cli.File, options: InjectOptions) {
  claim before report.text(reported, results, shows_all, _) {
    results.has_seeds(seeds_to_try(reported, options), options.trials)
      and results.has_rides(reported.ride_count())
      and if options.all { shows_all and results.keeps_every_escape() }
  }

  // With `--only`, no trial on another ride is reported.
  claim before report.text(reported, results, _, only) {
    only == options.only
      and if only is some(name) { reported.log is some(log) and results.keeps_to(log, name) }
  }

  bench = load_bench(file, options.rides)
  seeds = seeds_to_try(bench, options)
  seed_limit = if options.all { options.trials } else { report.seeds_shown }
  results = campaign.run(bench, seeds, seed_limit) catch bad { fail bad_ride(file, bench, bad) }

  prove if options.only is some(name) and bench.log is some(log) {
    results.keeps_to(log, name)
  } by {
    if options.only is some(name) and bench.log is some(log) {
      campaign.seeds_a_round_apart_keep_to_a_ride(results, seeds, log, name)
    }
  }

  last_seed = seeds.at(seeds.count - 1)
  on_log = on_rides(options)
  print("{file.text()}{on_log}, seeds {seeds.first} to {last_seed}, one fault in each ride\n\n")
  print(report.text(bench, results, options.all, options.only))
}

fn replay_seed(file: cli.File, seed: Seed, rides: cli.File?) {
  bench = load_bench(file, rides)
  story = replay.text(bench, seed) catch bad { fail bad_ride(file, bench, bad) }
  print(ride_heading(bench, rides, seed) + story)
}

fn perform(command: Command) {
  match command {
    :run(file, options) => run(file, options)
    :compile(file, options) => compile(file, options.plain)
    :inject(file, options) => inject(file, options)
    :replay(file, seed, options) => replay_seed(file, seed, options.rides)
  }
}

fn main() -> u8 {
  command = cli.read<Command>("cablecar") catch e { return cli.report(e) }
  perform(command) catch failure {
    return io.report(failure.exit_code, "cablecar: {system.unquoted_line(failure.message)}")
  }

  0
}
