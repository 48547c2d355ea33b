// Runs the trials of many seeds, on all cores, and adds them up.
import parallel
import ./fault { Kind }
import ./listing
import ./machine_code { Program }
import ./ride { Seed }
import ./tally { Tally }
import ./trial { Bench, Trial }

// Only this many seeds' trials are in memory at once.
const max_batch_size = 8192

// A kind of fault, and the register or the source line that it struck.
pub data Site { kind: Kind, place: Text }

pub data Escape { seed: Seed, released_brake: Bool }

// One build's trials.
pub type Summary {
  pub readonly total: Tally,
  pub readonly by_kind: List<Tally>,
  pub readonly escapes: Map<Site, List<Escape>>,
  pub readonly healthy_steps: Int = 0,  // in all the rides, without their faults
}
  claim @total.trials == @by_kind.sum(each => each.trials)

  // Every silently wrong trial is kept for the report.
  claim @total.count(:wrong) == @escapes.values().sum(each => each.size)

pub data Campaign { plain: Summary, coded: Summary }

// Fails with the BadRide of the lowest seed, if there is one.
pub fn run(bench: Bench, first_seed: Seed, trials: Size) -> Campaign {
  claim if succeeds {
    result.plain.total.trials == trials and result.coded.total.trials == trials
  }

  var plain = Summary(), coded = Summary(), done = 0
  while done < trials {
    // Batches start small, so that a controller with an endless loop is refused quickly.
    size = min(min(done + 1, max_batch_size), trials - done)
    batch = parallel.filled_by(size, index => {
      scenario = bench.scenario(first_seed + done + index)
      (bench.run(:plain, scenario).0, bench.run(:coded, scenario).0)
    })

    for index, pair in batch {
      invariant plain.total.trials == done + index and coded.total.trials == done + index

      plain.add(bench.plain, pair.0)
      coded.add(bench.coded, pair.1)
    }

    done += batch.size
  }

  Campaign { plain, coded }
}

fn Summary.new() -> Summary {
  Summary { total: Tally(), by_kind: List.filled(Kind.all.size, Tally()), escapes: Map() }
}

fn Summary.add(edit self, program: Program, counted: Trial) {
  claim @total.trials == old @total.trials + 1
  claim @total.count(counted.outcome) == (old self).total.count(counted.outcome) + 1

  @healthy_steps += counted.healthy_steps
  released_brake = counted.brake_release is not none
  @total.add(counted.outcome, released_brake)
  @by_kind[Int(counted.kind)].add(counted.outcome, released_brake)
  if counted.outcome is :wrong {
    escape = Escape { seed: counted.seed, released_brake }
    @escapes.get_or_insert(site_of(program, counted), []).push(escape)
  }
}

fn site_of(program: Program, struck: Trial) -> Site {
  place: Text = if struck.fault is :flip_register(cell, _) {
    "register {listing.cell_text(program, cell)}"
  } else {
    listing.source_text(program, struck.strike.address)
  }

  Site { kind: struck.kind, place }
}
