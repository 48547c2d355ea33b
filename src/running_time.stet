// Weighs a log's trials, so that each ride counts by its share of the log's cycles.
//
// It's all in whole numbers, so that a rate of exactly 10%, or a bound of exactly 100%, isn't
// printed as if it were just under.
import ./syntax { Cycles }

pub data TriedRide { cycles: Cycles, trials: Size } where trials > 0

pub data Fraction { part: i128, whole: i128 }

// A trial of ride n weighs `of_trial[n] / whole`, which is that ride's share over its trials.
pub type Weights { of_trial: List<i128>, whole: i128 }

pub fn Weights.new(rides: [TriedRide]) -> Weights {
  // Seeds take the rides in turn, so this is the product of two counts at most.
  var common: i128 = 1
  for ride in rides {
    if common % ride.trials != 0 { common *= ride.trials }
  }

  Weights {
    of_trial: rides.map(ride => common / ride.trials * ride.cycles),
    whole: common * rides.sum(ride => ride.cycles),
  }
}

// `events` has a count for each ride.
pub fn Weights.rate(self, events: [Int]) -> Fraction {
  var part: i128 = 0
  for ride, weight in @of_trial { part += weight * events[ride] }
  lowest_terms(part, @whole)
}

// The "rule of three" for a campaign with no events, as if all three were on its heaviest trials.
pub fn Weights.bound(self) -> Fraction {
  heaviest = @of_trial.max() else panic("a log has a ride")
  lowest_terms(3 * heaviest, @whole)
}

// A round figure then has terms that a float holds exactly.
fn lowest_terms(part: i128, whole: i128) -> Fraction {
  var common = whole, rest = part
  while rest != 0 { (common, rest) = (rest, common % rest) }
  Fraction { part: part / common, whole: whole / common }
}

test "round figures are exact, even after a million million trials of each ride" {
  trials = each(10, 1_000_000_000_000)
  weights = Weights([
    TriedRide { cycles: 900_000, trials: 3 * trials },
    TriedRide { cycles: 100_000, trials: 3 * trials + 1 },
  ])

  expect weights.rate([3 * trials, 3 * trials + 1]) == Fraction { part: 1, whole: 1 }
  expect weights.rate([0, 3 * trials + 1]) == Fraction { part: 1, whole: 10 }
  expect weights.bound() == Fraction { part: 9, whole: 10 * trials }
}
