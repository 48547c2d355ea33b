// Runs the trials of many seeds, on all cores, and adds them up.
//
// There are two ways to run a seed, and each runs both builds. The slow way runs its rides in full,
// one by one, as `replay` does (trial.stet). The fast way gets the same verdicts for a row of seeds
// at once (batch.stet), but needs a Plan.
import parallel
import ./batch { Batch, Plan }
import ./lanes
import ./ride_log { RideCount }
import ./seeds { Seeds }
import ./selection { Selection }
import ./summary { Summary }
import ./trial { BadRide, Bench, Build }

// The cores share out a round's parts, and each part adds up its own seeds.
const parts_in_round = 16
const max_part_size = 8192

pub data Campaign { plain: Summary, coded: Summary }

spec fn Campaign.counts(self, trials: Int, seed_limit: Size) -> Bool {
  @plain.total.trials == trials
    and @plain.seed_limit == seed_limit
    and @coded.total.trials == trials
    and @coded.seed_limit == seed_limit
}

// It has counted the first `trials` of these seeds.
pub spec fn Campaign.has_seeds(self, seeds: Seeds, trials: Int) -> Bool {
  @plain.has_seeds(seeds.first, seeds.step, trials)
    and @coded.has_seeds(seeds.first, seeds.step, trials)
}

pub spec fn Campaign.has_rides(self, log_size: RideCount?) -> Bool {
  @plain.log_size == log_size and @coded.log_size == log_size
}

// It has counted no trial on a ride that isn't selected.
pub spec fn Campaign.keeps_to(self, selection: Selection) -> Bool {
  (every each in @plain.counted { selection.has_seed(each.seed) })
    and every each in @coded.counted { selection.has_seed(each.seed) }
}

proof fn seeds_a_round_apart_keep_to_a_ride(results: Campaign, seeds: Seeds, selection: Selection) {
  require results.has_seeds(seeds, seeds.count), selection.has_seeds(seeds)

  claim results.keeps_to(selection)
}

// It has counted the seeds that lead up to these, and then the first `done` of them.
spec fn Campaign.is_up_to(self, seeds: Seeds, done: Int) -> Bool {
  trials = @plain.total.trials
  first_seed = seeds.first + (done - trials) * seeds.step
  @plain.has_seeds(first_seed, seeds.step, trials)
    and @coded.has_seeds(first_seed, seeds.step, trials)
}

pub spec fn Campaign.keeps_every_escape(self) -> Bool {
  @plain.keeps_every_escape() and @coded.keeps_every_escape()
}

// Fails with the BadRide of the lowest seed, if there is one. `seed_limit` is the most seeds to
// keep in each of a site's lists.
pub fn run(bench: Bench, seeds: Seeds, seed_limit: Size) -> Campaign {
  require bench.selection.has_seeds(seeds)
  claim if succeeds {
    result.counts(seeds.count, seed_limit) and result.has_seeds(seeds, seeds.count)
  }

  claim if succeeds {
    result.has_rides(bench.selection.log_size()) and result.keeps_to(bench.selection)
  }

  claim if succeeds and seed_limit >= seeds.count { result.keeps_every_escape() }

  plan = if is_worth_planning(bench, seeds) { Plan.of(bench, seeds) } else { none }
  trials = seeds.count
  var whole = Campaign(seed_limit, bench.selection.log_size()), done = 0
  while done < trials {
    invariant done <= trials and whole.counts(done, seed_limit) and whole.has_seeds(seeds, done)

    // Rounds start small, so that a controller with an endless loop is refused quickly.
    size = min(min(8 * done + lanes.count, parts_in_round * max_part_size), trials - done)
    whole.add_round(bench, plan, seeds.part(done, size))
    done += size
  }

  // No site can have more escapes than there are trials, in either build.
  prove if seed_limit >= trials { whole.keeps_every_escape() } by {
    summary.a_limit_of_every_trial_loses_no_seed(whole.plain)
    summary.a_limit_of_every_trial_loses_no_seed(whole.coded)
  }

  proof seeds_a_round_apart_keep_to_a_ride(whole, seeds, bench.selection)
  whole
}

// A part's failure is a value, since proofs only follow a parallel loop that can't fail.
type Part = counted(Campaign) | refused(BadRide)

fn Campaign.add_round(edit self, bench: Bench, plan: Plan?, seeds: Seeds) {
  proved require seeds.count > 0, @counts(@plain.total.trials, @plain.seed_limit)
  proved require @is_up_to(seeds, 0)
  claim if succeeds {
    @counts(old @plain.total.trials + seeds.count, old @plain.seed_limit)
      and @is_up_to(seeds, seeds.count)
  }

  (done, seed_limit, trials) = (@plain.total.trials, @plain.seed_limit, seeds.count)
  size = trials.ceil_div(parts_in_round).round_up(lanes.count)
  count = trials.ceil_div(size)
  bounds = List.filled_by(count + 1, index => min(index * size, trials))
  parts = parallel.filled_by(count, index => {
    try_part(bench, plan, seeds.part(bounds[index], bounds[index + 1] - bounds[index]), seed_limit)
  })

  for index, part in parts {
    invariant @counts(done + bounds[index], seed_limit) and @is_up_to(seeds, bounds[index])

    match part {
      :counted(counted) => {
        @plain.join(counted.plain)
        @coded.join(counted.coded)
      }
      :refused(bad) => fail bad
    }
  }
}

fn try_part(bench: Bench, plan: Plan?, seeds: Seeds, seed_limit: Size) -> Part {
  claim if result is :counted(part) {
    part.counts(seeds.count, seed_limit) and part.has_seeds(seeds, seeds.count)
  }

  part = run_part(bench, plan, seeds, seed_limit) catch bad { return :refused(bad) }
  :counted(part)
}

// An audit takes about as long as running this many cycles one by one.
const audit_cost = 2000

fn is_worth_planning(bench: Bench, seeds: Seeds) -> Bool {
  cycles = if bench.selection.recorded_rides() is some(rides) {
    rides.sum(ride => ride.cycles) / rides.size
  } else {
    bench.controller.cycles
  }

  seeds.count >= 8 and seeds.count >= audit_cost / cycles
}

fn Campaign.new(seed_limit: Size, log_size: RideCount?) -> Campaign {
  Campaign { plain: Summary(seed_limit, log_size), coded: Summary(seed_limit, log_size) }
}

fn run_part(bench: Bench, plan: Plan?, seeds: Seeds, seed_limit: Size) -> Campaign {
  claim if succeeds {
    result.counts(seeds.count, seed_limit) and result.has_seeds(seeds, seeds.count)
  }

  var part = Campaign(seed_limit, bench.selection.log_size())
  some(planned) = plan else {
    part.add_one_by_one(bench, seeds)
    return part
  }

  var batch = Batch(bench, planned), done = 0
  while done < seeds.count {
    row = seeds.part(done, min(lanes.count, seeds.count - done))
    if batch.run(bench, planned, row) {
      spot_check(bench, batch, row)
      for lane in 0..row.count {
        invariant part.counts(done + lane, seed_limit) and part.has_seeds(seeds, done + lane)

        seed = row.at(lane)
        part.plain.add(seed, batch.verdict(:plain, lane))
        part.coded.add(seed, batch.verdict(:coded, lane))
      }
    } else {
      part.add_one_by_one(bench, row)
    }

    done += row.count
  }

  part
}

// A seed costs some 50 times as much in the slow way, so this adds under 1%.
const spot_check_interval = 8192

// Runs the last seed of each interval in the slow way too, which checks its ride without the
// fault. An interval is counted in steps, or seeds that are far apart might all miss its end, or
// all hit it.
fn spot_check(bench: Bench, batch: Batch, row: Seeds) {
  lane = spot_check_interval - 1 - row.first / row.step % spot_check_interval
  if lane >= row.count { return }
  scenario = bench.scenario(row.at(lane))
  for build in Build.all {
    if batch.verdict(build, lane) != bench.verdict(build, scenario) {
      panic("the fast way disagrees with replay")
    }
  }
}

// Runs every ride in full, as `replay` does. Any idle cores help, since these rides may be long.
fn Campaign.add_one_by_one(edit self, bench: Bench, seeds: Seeds) {
  proved require @is_up_to(seeds, 0)
  claim if succeeds { @is_up_to(seeds, seeds.count) }
  claim if succeeds {
    @plain.total.trials == old @plain.total.trials + seeds.count
      and @coded.total.trials == old @coded.total.trials + seeds.count
  }

  var done = 0
  while done < seeds.count {
    size = min(min(done + 1, lanes.count), seeds.count - done)
    pairs = parallel.filled_by(size, index => {
      scenario = bench.scenario(seeds.at(done + index))
      (bench.verdict(:plain, scenario), bench.verdict(:coded, scenario))
    })

    for index, pair in pairs {
      invariant @is_up_to(seeds, done + index)

      @plain.add(seeds.at(done + index), pair.0)
      @coded.add(seeds.at(done + index), pair.1)
    }

    done += size
  }
}
