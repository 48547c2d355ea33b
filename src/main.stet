// The command line. It exits with 1 for a mistake in the controller, 2 for a wrong option or a file
// that can't be read, and 3 if output was lost.
import cli
import io
import system
import ./coded
import ./interpreter { Mistake }
import ./listing
import ./parser
import ./plain
import ./ride { Seed }
import ./ride_report
import ./syntax { Controller }

// Compiles cable-car controllers to AN-coded arithmetic, and counts the faults that go undetected.
type Command =
  | run(file: cli.File, RunOptions)          // print a ride without faults
  | compile(file: cli.File, CompileOptions)  // print the coded build's machine code

data RunOptions {
  seed: Seed = 1,  // chooses the sensors' readings
}

data CompileOptions {
  plain: Bool,  // print the plain build's instead
}

Command is cli.Cli
CompileOptions is cli.Cli
RunOptions is cli.Cli

type Failure { exit_code: u8, message: Text }

fn load(file: cli.File) -> Controller {
  source = io.read_text(file.path()) catch e { fail Failure { exit_code: 2, message: "{e}" } }
  parser.parse(source) catch e {
    fail Failure { exit_code: 1, message: "{file.text()}:{e.line}:{e.column}: {e.message}" }
  }
}

fn print(text: Str) {
  io.with_stdout(add => add(text)) catch e {
    fail Failure { exit_code: 3, message: "the output is incomplete: {e}" }
  }
}

fn mistake_failure(file: cli.File, seed: Seed, mistake: Mistake) -> Failure {
  place = "{file.text()}:{mistake.line}"
  when = "in cycle {mistake.cycle + 1} of seed {seed}"
  Failure { exit_code: 1, message: "{place}: {mistake.problem.message}, {when}" }
}

fn run(file: cli.File, seed: Seed) {
  controller = load(file)
  readings = ride.draw(controller, seed)
  reference = interpreter.run(controller, readings)
  print(ride_report.text(controller, readings, reference.outputs))
  if reference.mistake is some(mistake) { fail mistake_failure(file, seed, mistake) }
}

fn compile(file: cli.File, is_plain: Bool) {
  controller = load(file)
  print(listing.text(if is_plain { plain.compile(controller) } else { coded.compile(controller) }))
}

fn perform(command: Command) {
  match command {
    :run(file, options) => run(file, options.seed)
    :compile(file, options) => compile(file, options.plain)
  }
}

fn main() -> u8 {
  command = cli.read<Command>("cablecar") catch e { return cli.report(e) }
  perform(command) catch failure {
    return io.report(failure.exit_code, "cablecar: {system.unquoted_line(failure.message)}")
  }

  0
}
