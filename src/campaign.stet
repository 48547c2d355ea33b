// Runs the trials of many seeds, on all cores, and adds them up.
import parallel
import ./ride { Seed }
import ./summary { Summary }
import ./trial { Bench }

// The cores share out a round's parts, and each part adds up its own seeds.
const parts_in_round = 64
const max_part_size = 8192

pub data Campaign { plain: Summary, coded: Summary }

// Fails with the BadRide of the lowest seed, if there is one. `seed_limit` is the most seeds to
// keep in each of a site's lists.
pub fn run(bench: Bench, first_seed: Seed, trials: Size, seed_limit: Size) -> Campaign {
  tested claim if succeeds {
    result.plain.total.trials == trials and result.coded.total.trials == trials
  }

  var whole = Campaign(seed_limit), done = 0
  while done < trials {
    // Rounds start small, so that a controller with an endless loop is refused quickly.
    size = min(min(done + 1, parts_in_round * max_part_size), trials - done)
    part_size = size.ceil_div(parts_in_round)
    parts = parallel.filled_by(size.ceil_div(part_size), index => {
      start = index * part_size
      run_part(bench, first_seed + done + start, min(part_size, size - start), seed_limit)
    })

    for part in parts {
      whole.plain.join(part.plain)
      whole.coded.join(part.coded)
    }

    done += size
  }

  whole
}

fn Campaign.new(seed_limit: Size) -> Campaign {
  Campaign { plain: Summary(seed_limit), coded: Summary(seed_limit) }
}

fn run_part(bench: Bench, first_seed: Seed, trials: Size, seed_limit: Size) -> Campaign {
  var part = Campaign(seed_limit)
  for index in 0..trials {
    seed = first_seed + index
    scenario = bench.scenario(seed)
    part.plain.add(seed, bench.verdict(:plain, scenario))
    part.coded.add(seed, bench.verdict(:coded, scenario))
  }

  part
}
