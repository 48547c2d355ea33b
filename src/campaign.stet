// Runs the trials of many seeds, on all cores, and adds them up.
import parallel
import ./batch { Batch, Plan }
import ./lanes
import ./ride { Seed }
import ./summary { Summary }
import ./trial { BadRide, Bench, Build }

// The cores share out a round's parts, and each part adds up its own seeds.
const parts_in_round = 16
const max_part_size = 8192

pub data Campaign { plain: Summary, coded: Summary }

spec fn Campaign.counts(self, trials: Int, seed_limit: Size) -> Bool {
  @plain.total.trials == trials
    and @plain.seed_limit == seed_limit
    and @coded.total.trials == trials
    and @coded.seed_limit == seed_limit
}

pub spec fn Campaign.has_seeds(self, first_seed: Int, trials: Int) -> Bool {
  @plain.has_seeds(first_seed, trials) and @coded.has_seeds(first_seed, trials)
}

pub spec fn Campaign.has_rides(self, ride_count: Int) -> Bool {
  @plain.ride_count == ride_count and @coded.ride_count == ride_count
}

spec fn Campaign.is_up_to(self, next_seed: Int) -> Bool {
  @has_seeds(next_seed - @plain.total.trials, @plain.total.trials)
}

pub spec fn Campaign.keeps_every_escape(self) -> Bool {
  @plain.keeps_every_escape() and @coded.keeps_every_escape()
}

// Fails with the BadRide of the lowest seed, if there is one. `seed_limit` is the most seeds to
// keep in each of a site's lists.
pub fn run(bench: Bench, first_seed: Seed, trials: Size, seed_limit: Size) -> Campaign {
  claim if succeeds {
    result.counts(trials, seed_limit) and result.has_seeds(first_seed, trials)
  }

  claim if succeeds { result.has_rides(bench.ride_count()) }
  claim if succeeds and seed_limit >= trials { result.keeps_every_escape() }

  plan = if is_worth_planning(bench, trials) { Plan.of(bench, first_seed, trials) } else { none }
  var whole = Campaign(seed_limit, bench.ride_count()), done = 0
  while done < trials {
    invariant done <= trials
      and whole.counts(done, seed_limit)
      and whole.has_seeds(first_seed, done)

    // Rounds start small, so that a controller with an endless loop is refused quickly.
    size = min(min(8 * done + lanes.count, parts_in_round * max_part_size), trials - done)
    whole.add_round(bench, plan, first_seed + done, size)
    done += size
  }

  // No site can have more escapes than there are trials, in either build.
  prove if seed_limit >= trials { whole.keeps_every_escape() } by {
    summary.a_limit_of_every_trial_loses_no_seed(whole.plain)
    summary.a_limit_of_every_trial_loses_no_seed(whole.coded)
  }

  whole
}

// A part's failure is a value, since proofs only follow a parallel loop that can't fail.
type Part = counted(Campaign) | refused(BadRide)

fn Campaign.add_round(edit self, bench: Bench, plan: Plan?, first_seed: Seed, trials: Size) {
  proved require trials > 0, @counts(@plain.total.trials, @plain.seed_limit)
  proved require @is_up_to(first_seed)
  claim if succeeds {
    @counts(old @plain.total.trials + trials, old @plain.seed_limit)
      and @is_up_to(first_seed + trials)
  }

  (done, seed_limit) = (@plain.total.trials, @plain.seed_limit)
  size = trials.ceil_div(parts_in_round).round_up(lanes.count)
  count = trials.ceil_div(size)
  bounds = List.filled_by(count + 1, index => min(index * size, trials))
  parts = parallel.filled_by(count, index => {
    try_part(bench, plan, first_seed + bounds[index], bounds[index + 1] - bounds[index], seed_limit)
  })

  for index, part in parts {
    invariant @counts(done + bounds[index], seed_limit) and @is_up_to(first_seed + bounds[index])

    match part {
      :counted(counted) => {
        @plain.join(counted.plain)
        @coded.join(counted.coded)
      }
      :refused(bad) => fail bad
    }
  }
}

fn try_part(bench: Bench, plan: Plan?, first_seed: Seed, trials: Size, seed_limit: Size) -> Part {
  claim if result is :counted(part) {
    part.counts(trials, seed_limit) and part.has_seeds(first_seed, trials)
  }

  part = run_part(bench, plan, first_seed, trials, seed_limit) catch bad { return :refused(bad) }
  :counted(part)
}

// An audit takes about as long as running this many cycles one by one.
const audit_cost = 2000

fn is_worth_planning(bench: Bench, trials: Size) -> Bool {
  cycles = if bench.log is some(log) {
    log.rides.sum(each => each.cycles) / log.rides.size
  } else {
    bench.controller.cycles
  }

  trials >= 8 and trials >= audit_cost / cycles
}

fn Campaign.new(seed_limit: Size, ride_count: Size) -> Campaign {
  Campaign { plain: Summary(seed_limit, ride_count), coded: Summary(seed_limit, ride_count) }
}

fn run_part(
  bench: Bench,
  plan: Plan?,
  first_seed: Seed,
  trials: Size,
  seed_limit: Size,
) -> Campaign {
  claim if succeeds {
    result.counts(trials, seed_limit) and result.has_seeds(first_seed, trials)
  }

  var part = Campaign(seed_limit, bench.ride_count())
  some(planned) = plan else {
    part.add_one_by_one(bench, first_seed, trials)
    return part
  }

  var batch = Batch(bench, planned), done = 0
  while done < trials {
    (seed, count) = (first_seed + done, min(lanes.count, trials - done))
    if batch.run(bench, planned, seed, count) {
      spot_check(bench, batch, seed, count)
      for lane in 0..count {
        invariant part.counts(done + lane, seed_limit) and part.has_seeds(first_seed, done + lane)

        part.plain.add(seed + lane, batch.verdict(:plain, lane))
        part.coded.add(seed + lane, batch.verdict(:coded, lane))
      }
    } else {
      part.add_one_by_one(bench, seed, count)
    }

    done += count
  }

  part
}

// A seed costs some 50 times as much in the plain way, so this adds under 1%.
const spot_check_interval = 8192

// Runs the last seed of each interval in the plain way too, which checks its ride without the
// fault.
fn spot_check(bench: Bench, batch: Batch, first_seed: Seed, count: Size) {
  lane = spot_check_interval - 1 - first_seed % spot_check_interval
  if lane >= count { return }
  scenario = bench.scenario(first_seed + lane)
  for build in Build.all {
    if batch.verdict(build, lane) != bench.verdict(build, scenario) {
      panic("the fast way disagrees with replay")
    }
  }
}

// Runs every ride in full, as `replay` does. Any idle cores help, since these rides may be long.
fn Campaign.add_one_by_one(edit self, bench: Bench, first_seed: Seed, trials: Size) {
  proved require @is_up_to(first_seed)
  claim if succeeds { @is_up_to(first_seed + trials) }
  claim if succeeds {
    @plain.total.trials == old @plain.total.trials + trials
      and @coded.total.trials == old @coded.total.trials + trials
  }

  var done = 0
  while done < trials {
    size = min(min(done + 1, lanes.count), trials - done)
    pairs = parallel.filled_by(size, index => {
      scenario = bench.scenario(first_seed + done + index)
      (bench.verdict(:plain, scenario), bench.verdict(:coded, scenario))
    })

    for index, pair in pairs {
      invariant @is_up_to(first_seed + done + index)

      @plain.add(first_seed + done + index, pair.0)
      @coded.add(first_seed + done + index, pair.1)
    }

    done += size
  }
}
