import ./rates { Weights }
import ./samples { on_a_log }
import ./seeds { Seeds }
import ./syntax { Cycles }

type Length = Cycles where it <= 40
type Lengths = List<Length> where 1 <= it.size <= 12
type Trials = Int where 1 <= it <= 40

const echo = "cycles 1 sensor s in 0..3 output brake = 1 brake = s"

fn of_equal_trials(events: Int, trials: Size) -> Text {
  frequency(events, trials, :tried(Weights.equal(trials)), () => panic("they aren't weighed"))
}

test of_equal_trials {
  1, 4          => "in 1 of 4 trials, or 25.0%"
  7, 7          => "in 7 of 7 trials, or 100%"
  2, 30_000_000 => "in 2 of 30,000,000 trials, or 0.00000667%"
  0, 30_000     => "in 0 of 30,000 trials, so under 0.0100% with 95% confidence"
  0, 2          => "in 0 of 2 trials"
}

// Returns the lines that come after the rides' average steps.
fn closing_lines(bench: Bench, seeds: Seeds) -> Text {
  printed = text(bench, campaign.run(bench, seeds, seeds_shown), false)
  printed.cut_text(" steps\nA wrong output went unnoticed\n").1 else panic("it gives an answer")
}

test "a log only gets a rate or a bound if every ride was tried" (
  lengths: Lengths,
  first: u32,
  trials: Trials,
) {
  bench = on_a_log(echo, lengths)
  printed = closing_lines(bench, Seeds { first, count: trials })
  log = bench.selection.log() else panic("there's a log")
  tried = Set.of(List.filled_by(trials, index => "{log.ride_of(first + index).name}"))
  if tried.size == lengths.size {
    expect not printed.contains("No rates")
  } else {
    expect not printed.contains("%")
    expect printed.ends_with(
      " trials\nNo rates are given: {lengths.size - tried.size} of the log's {lengths.size} rides "
        + "had no trial. Use --trials {lengths.size} or more.\n"
    )
  }
}

test "with --only, the answer speaks for just that ride, so the others needn't be tried" (
  lengths: Lengths,
  trials: Trials,
) {
  seeds = Seeds { first: 1, count: trials, step: lengths.size }
  expect closing_lines(on_a_log(echo, lengths, only: "r1"), seeds)
    == closing_lines(on_a_log(echo, lengths[..1]), seeds)
}

// Any count of trials up to 10 divides this.
const common_multiple = 2520

// Says how often a fault in any one of the log's cycles leads to the event. If none did, it's three
// times the most that one event could have added to that.
fn by_running_time(lengths: [Length], summary: Summary, count: fn(Tally) -> Int) -> Text {
  var part = 0, whole = 0, most = 0
  for index, cycles in lengths {
    tally = summary.of_ride(index)
    for _ in 0..cycles {
      part += common_multiple * count(tally) / tally.trials
      whole += common_multiple
    }

    most = max(most, common_multiple * cycles / tally.trials)
  }

  seen = "in {count(summary.total)} of {summary.total.trials} trials"
  if part > 0 {
    return "{seen}, or {percent(Fraction { part, whole })} by running time"
  }

  if 3 * most >= whole { return seen }
  under = percent(Fraction { part: 3 * most, whole })
  "{seen}, so under {under} by running time, with 95% confidence"
}

type Rounds = Int where 1 <= it <= 9

test "every cycle of a log counts the same, however its trials are shared out" (
  length: Length,
  others: Lengths,
  first: u32,
  rounds: Rounds,
  extra: u8,
) {
  lengths = [length] + others
  bench = on_a_log(echo, lengths)
  seeds = Seeds { first, count: rounds * lengths.size + Int(extra) % lengths.size }
  results = campaign.run(bench, seeds, seeds_shown)
  expect closing_lines(bench, seeds) == """
      plain: {by_running_time(lengths, results.plain, tally => tally.count(:wrong))}
      coded: {by_running_time(lengths, results.coded, tally => tally.count(:wrong))}
    The brake was released unnoticed
      plain: {by_running_time(lengths, results.plain, tally => tally.brake_releases)}
      coded: {by_running_time(lengths, results.coded, tally => tally.brake_releases)}

    """
}

test "a bound of exactly 100% is left out, and one below it isn't" {
  expect not closing_lines(on_a_log(echo, [7, 7, 7]), Seeds { first: 1, count: 3 })
    .contains("under")
  expect closing_lines(on_a_log(echo, [7, 7]), Seeds { first: 1, count: 4 })
    .ends_with("coded: in 0 of 4 trials, so under 75.0% by running time, with 95% confidence\n")
}
