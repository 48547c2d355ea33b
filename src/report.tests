import ./parser
import ./ride { Seeds }
import ./samples
import ./syntax { Cycles }

type Length = Int where 1 <= it <= 40
type Lengths = List<Length> where 1 <= it.size <= 12
type Trials = Int where 1 <= it <= 40

fn on_a_log(lengths: [Length]) -> Bench {
  controller = parser.parse("cycles 1 sensor s in 0..3 output brake = 1 brake = s")
  Bench(controller, samples.drawn_log(controller, lengths.map(length => Cycles(length))))
}

// Returns the lines that come after the rides' average steps.
fn closing_lines(bench: Bench, seeds: Seeds, only: Text? = none) -> Text {
  printed = text(bench, campaign.run(bench, seeds, seeds_shown), false, only)
  printed.cut_text(" steps\nA wrong output went unnoticed\n").1 else panic("it gives an answer")
}

test "a log only gets a rate or a bound if every ride was tried" (
  lengths: Lengths,
  first: u32,
  trials: Trials,
) {
  bench = on_a_log(lengths)
  printed = closing_lines(bench, Seeds { first, count: trials })
  tried = Set.of(List.filled_by(trials, index => bench.log?.ride_of(first + index).name else ""))
  if tried.size == lengths.size {
    expect not printed.contains("No rates")
  } else {
    expect not printed.contains("%")
    expect printed.ends_with(
      " trials\nNo rates are given: {lengths.size - tried.size} of the log's {lengths.size} rides "
        + "had no trial. Use --trials {lengths.size} or more.\n"
    )
  }
}

test "with --only, the answer speaks for just that ride, so the others needn't be tried" (
  lengths: Lengths,
  trials: Trials,
) {
  seeds = Seeds { first: 1, count: trials, step: lengths.size }
  expect closing_lines(on_a_log(lengths), seeds, "r1")
    == closing_lines(on_a_log(lengths[..1]), seeds)
}
