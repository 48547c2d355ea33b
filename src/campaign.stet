// Runs the trials of many seeds, on all cores, and adds them up.
import parallel
import ./batch { Batch, Plan }
import ./lanes
import ./ride { Seed }
import ./summary { Summary }
import ./trial { Bench }

// The cores share out a round's parts, and each part adds up its own seeds.
const parts_in_round = 16
const max_part_size = 8192

pub data Campaign { plain: Summary, coded: Summary }

// Fails with the BadRide of the lowest seed, if there is one. `seed_limit` is the most seeds to
// keep in each of a site's lists.
pub fn run(bench: Bench, first_seed: Seed, trials: Size, seed_limit: Size) -> Campaign {
  tested claim if succeeds {
    result.plain.total.trials == trials and result.coded.total.trials == trials
  }

  plan = if is_worth_planning(bench, trials) { Plan.of(bench) } else { none }
  var whole = Campaign(seed_limit), done = 0
  while done < trials {
    // Rounds start small, so that a controller with an endless loop is refused quickly.
    size = min(min(8 * done + lanes.count, parts_in_round * max_part_size), trials - done)
    part_size = size.ceil_div(parts_in_round).round_up(lanes.count)
    parts = parallel.filled_by(size.ceil_div(part_size), index => {
      start = index * part_size
      run_part(bench, plan, first_seed + done + start, min(part_size, size - start), seed_limit)
    })

    for part in parts {
      whole.plain.join(part.plain)
      whole.coded.join(part.coded)
    }

    done += size
  }

  whole
}

// An audit takes about as long as running this many cycles one by one.
const audit_cost = 2000

fn is_worth_planning(bench: Bench, trials: Size) -> Bool {
  trials >= 8 and trials >= audit_cost / bench.controller.cycles
}

fn Campaign.new(seed_limit: Size) -> Campaign {
  Campaign { plain: Summary(seed_limit), coded: Summary(seed_limit) }
}

fn run_part(
  bench: Bench,
  plan: Plan?,
  first_seed: Seed,
  trials: Size,
  seed_limit: Size,
) -> Campaign {
  var part = Campaign(seed_limit)
  some(planned) = plan else {
    part.add_one_by_one(bench, first_seed, trials)
    return part
  }

  var batch = Batch(bench, planned)
  for start in 0..trials by lanes.count {
    (seed, count) = (first_seed + start, min(lanes.count, trials - start))
    if batch.run(bench, planned, seed, count) {
      for lane in 0..count {
        part.plain.add(seed + lane, batch.verdict(:plain, lane))
        part.coded.add(seed + lane, batch.verdict(:coded, lane))
      }
    } else {
      part.add_one_by_one(bench, seed, count)
    }
  }

  part
}

// Runs every ride in full, as `replay` does. Any idle cores help, since these rides may be long.
fn Campaign.add_one_by_one(edit self, bench: Bench, first_seed: Seed, trials: Size) {
  var done = 0
  while done < trials {
    size = min(min(done + 1, lanes.count), trials - done)
    pairs = parallel.filled_by(size, index => {
      scenario = bench.scenario(first_seed + done + index)
      (bench.verdict(:plain, scenario), bench.verdict(:coded, scenario))
    })

    for index, pair in pairs {
      @plain.add(first_seed + done + index, pair.0)
      @coded.add(first_seed + done + index, pair.1)
    }

    done += size
  }
}
