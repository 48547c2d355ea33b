// Tells the story of one seed's trials.
import ./listing
import ./machine_code { Program }
import ./outcome
import ./seeds { Seed }
import ./trial { Bench, Build, Scenario, Trial }

pub fn text(bench: Bench, seed: Seed) -> Text {
  scenario = bench.scenario(seed)
  Build.all.map(build => story(bench, build, scenario)).join("\n")
}

fn story(bench: Bench, build: Build, scenario: Scenario) -> Text {
  program = bench.program(build)
  (result, released) = bench.run(build, scenario)
  strike = result.strike
  instruction = listing.instruction_text(program, program.code[strike.address])
  source = listing.source_text(program.origins[strike.address].line)
  var out = """
    Seed {scenario.seed}, {build.name} build: {result.outcome.label}
      when     step {strike.step + 1} of {result.healthy_steps}, in cycle {strike.cycle + 1}
      where    {source}, @{strike.address}: {instruction}
      fault    {fault_text(program, result)}

    """
  if outcome.first_difference(scenario.expected, released) is some(at) {
    outputs = bench.controller.outputs
    name = bench.controller.variables[outputs[at % outputs.size]].name
    wrong = "{name} was {released[at]} instead of {scenario.expected[at]}"
    out.add("  output   {wrong} in cycle {at / outputs.size + 1}\n")
  }

  if result.brake_release is some(cycle) {
    out.add("  danger   the brake was wrongly released in cycle {cycle + 1}\n")
  }

  hang = "the ride was still running after {trial.watchdog_factor} times its usual steps"
  out.add("  ending   {result.ending?.description else hang}\n")
  out
}

fn fault_text(program: Program, result: Trial) -> Text {
  match result.fault {
    :flip_register(cell, bit) => "bit {bit} of {listing.cell_text(program, cell)} flipped"
    :flip_address(bit) => {
      "bit {bit} of the program counter flipped, making it @{result.strike.address ^ (1 << bit)}"
    }
    :swap => "the operands changed places"
    :misread_left(cell) => "the left operand was read from {listing.cell_text(program, cell)}"
    :misread_right(cell) => "the right operand was read from {listing.cell_text(program, cell)}"
    :skip => "the instruction was skipped"
  }
}
