// Works out what a campaign's counts say about how often a fault leads to an event.
//
// It's all in whole numbers, so that a rate of exactly 10%, or a bound of exactly 100%, isn't
// printed as if it were just under.
import ./selection { Selection }
import ./summary { Summary }
import ./syntax { Cycles }

pub data Fraction { part: i128, whole: i128 }

pub type Estimate =
  | rate(Fraction)
  | bound(Fraction)  // The rate is under this, with 95% confidence.

// What the rates are worked out from.
pub type Basis =
  | tried(Weights)
  | untried(rides: Size, out_of: Size)  // There are no rates, since they'd speak for these too.

// Both builds have the same trials, so either's summary will do.
pub fn Basis.of(selection: Selection, summary: Summary) -> Basis {
  // Rates for a log of several rides are given just if each had a trial, and then by running time.
  claim if selection is :whole_log(log)
      and summary.log_size == log.rides.size
      and log.rides.size > 1 {
    if every ride in 0..log.rides.size { summary.of_ride(ride).trials > 0 } {
      result is :tried(weights) and weights.is_by_running_time()
    } else {
      result is :untried(_, _)
    }
  }

  :whole_log(log) = selection else return :tried(Weights.equal(summary.total.trials))
  trials = summary.of_each_ride(tally => tally.trials)
  untried = trials.count(each => each == 0)
  if untried > 0 { return :untried(untried, log.rides.size) }

  rides = List.filled_by(log.rides.size, ride => {
    TriedRide { cycles: log.rides[ride].cycles, trials: trials[ride] }
  })

  :tried(Weights(rides))
}

data TriedRide { cycles: Cycles, trials: Size } where trials > 0

// A trial of ride n weighs `of_trial[n] / whole`, which is that ride's share of the cycles, over
// its trials.
pub type Weights { of_trial: List<i128>, whole: i128 }

fn Weights.new(rides: [TriedRide]) -> Weights {
  // Seeds take the rides in turn, so this is the product of two counts at most.
  var common: i128 = 1
  for ride in rides {
    if common % ride.trials != 0 { common *= ride.trials }
  }

  Weights {
    of_trial: rides.map(ride => common / ride.trials * ride.cycles),
    whole: common * rides.sum(ride => ride.cycles),
  }
}

// Trials on one ride all count the same. So do those on drawn rides, which are all as long.
pub fn Weights.equal(trials: Size) -> Weights { Weights { of_trial: [1], whole: trials } }

pub fn Weights.is_by_running_time(self) -> Bool { @of_trial.size > 1 }

// Returns none if the trials say nothing. `events_by_ride` is only called if it's needed, since a
// log may have millions of rides.
pub fn Weights.estimate(self, events: Int, events_by_ride: fn() -> List<Int>) -> Estimate? {
  if events > 0 {
    return :rate(@rate(if @is_by_running_time() { events_by_ride() } else { [events] }))
  }

  // Seeing no event doesn't mean that there are none.
  bound = @bound()
  if bound.part < bound.whole { :bound(bound) } else { none }
}

// `events` has a count for each ride.
fn Weights.rate(self, events: [Int]) -> Fraction {
  var part: i128 = 0
  for ride, weight in @of_trial { part += weight * events[ride] }
  lowest_terms(part, @whole)
}

// The "rule of three" for a campaign with no events, as if all three were on its heaviest trials.
fn Weights.bound(self) -> Fraction {
  heaviest = @of_trial.max() else panic("a campaign has a ride")
  lowest_terms(3 * heaviest, @whole)
}

// A round figure then has terms that a float holds exactly.
fn lowest_terms(part: i128, whole: i128) -> Fraction {
  var common = whole, rest = part
  while rest != 0 { (common, rest) = (rest, common % rest) }
  Fraction { part: part / common, whole: whole / common }
}

test "round figures are exact, even after a million million trials of each ride" {
  trials = each(10, 1_000_000_000_000)
  weights = Weights([
    TriedRide { cycles: 900_000, trials: 3 * trials },
    TriedRide { cycles: 100_000, trials: 3 * trials + 1 },
  ])

  expect weights.rate([3 * trials, 3 * trials + 1]) == Fraction { part: 1, whole: 1 }
  expect weights.rate([0, 3 * trials + 1]) == Fraction { part: 1, whole: 10 }
  expect weights.bound() == Fraction { part: 9, whole: 10 * trials }
}

test "equal trials have no bound until there are more than three" {
  expect Weights.equal(each(1, 2, 3)).estimate(0, () => []) is none
  expect Weights.equal(4).estimate(0, () => []) == :bound(Fraction { part: 3, whole: 4 })
}
