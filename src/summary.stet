// Adds up one build's trials, and remembers where the silently wrong ones struck.
import ./fault { Kind }
import ./outcome { Outcome }
import ./ride_log { RideCount, is_turn_of, turn_of }
import ./seeds { Seed }
import ./tally { Tally }
import ./trial { Site, Verdict }

// A trial, as the proofs remember it.
pub data Counted { seed: Seed, verdict: Verdict }

// The silently wrong trials at one site. Each list has the lowest seeds, up to the limit.
pub type Escapes {
  pub readonly limit: Size,
  pub readonly count: Size = 0,
  pub readonly brake_releases: Size = 0,
  pub readonly releasing: List<Seed> = [],  // These released the brake.
  pub readonly others: List<Seed> = [],
  all_releasing: ProofOnly<List<Seed>> = proof_only([]),
  all_others: ProofOnly<List<Seed>> = proof_only([]),
}
  claim @brake_releases == @all_releasing.size and @count == @brake_releases + @all_others.size
  claim @releasing.is_prefix_of(@all_releasing) and @others.is_prefix_of(@all_others)
  claim @releasing.size == min(@brake_releases, @limit)
  claim @others.size == min(@count - @brake_releases, @limit)

pub type Summary {
  pub readonly seed_limit: Size,
  pub readonly log_size: RideCount?,  // none without a log
  pub readonly total: Tally,
  pub readonly by_kind: [Tally; Kind.all.size],
  by_ride: Map<Size, Tally> = Map(),  // only those that were tried, since a log may have millions
  pub readonly escapes: Map<Site, Escapes>,  // in the order of their lowest seeds
  pub readonly healthy_steps: Int = 0,  // in all the rides, without their faults
  pub readonly counted: ProofOnly<List<Counted>> = proof_only([]),
}
  // The totals are those of the trials that were added.
  claim @total.trials == @counted.size
  claim every outcome: Outcome {
    @total.count(outcome) == @counted.count(each => each.verdict.outcome == outcome)
  }
  claim @total.brake_releases == @counted.count(each => each.verdict.released_brake)
  claim @total.brake_releases == @by_kind.sum(each => each.brake_releases)
  claim @total.trials == @by_kind.sum(each => each.trials)

  // Every silently wrong trial is counted at a site, for the report.
  claim @total.count(:wrong) == count_all(@escapes.values())
  claim have_limit(@escapes, @seed_limit)

  // And that's the site that it struck.
  claim every list: SeedList { all_seeds(@escapes, list) == escaped(@counted, list) }

  // Each ride's counts are those of the seeds that took it.
  claim every ride: Size, measure: Measure {
    measure.of_ride(@by_ride, ride) == @counted.count(
      each => takes_ride(each.seed, ride, @log_size) and measure.counts(each.verdict)
    )
  }

  // With a log, the rides add up to the totals.
  claim every measure: Measure {
    if @log_size is not none { measure.of_all(@by_ride.values()) == measure.of(@total) }
  }
  claim every ride, _ in @by_ride { @log_size is some(size) and ride < size }

spec fn takes_ride(seed: Int, ride: Int, log_size: RideCount?) -> Bool {
  log_size is some(size) and is_turn_of(seed, ride, size)
}

// What the table of rides shows of a Tally.
type Measure = trials | wrong | brake_releases

spec fn Measure.counts(self, verdict: Verdict) -> Bool {
  match self {
    :trials => true
    :wrong => verdict.outcome is :wrong
    :brake_releases => verdict.released_brake
  }
}

spec fn Measure.of(self, tally: Tally) -> Int {
  match self {
    :trials => tally.trials
    :wrong => tally.count(:wrong)
    :brake_releases => tally.brake_releases
  }
}

spec fn Measure.of_ride(self, rides: Map<Size, Tally>, ride: Size) -> Int {
  if rides.get(ride) is some(tally) { @of(tally) } else { 0 }
}

spec fn Measure.of_all(self, tallies: [Tally]) -> Int { tallies.sum(each => @of(each)) }

// Names one of a site's two lists.
pub data SeedList { site: Site, released_brake: Bool }

// The seeds that belong in a list, in the order that they were counted.
spec fn escaped(counted: [Counted], list: SeedList) -> [Seed] {
  counted.filter(each => each.belongs_in(list)).map(each => each.seed)
}

spec fn Counted.belongs_in(self, list: SeedList) -> Bool {
  @verdict.outcome is :wrong
    and @verdict.site == list.site
    and @verdict.released_brake == list.released_brake
}

spec fn all_seeds(sites: Map<Site, Escapes>, list: SeedList) -> [Seed] {
  escapes = sites.get(list.site) else return []
  if list.released_brake { escapes.all_releasing } else { escapes.all_others }
}

spec fn Summary.kept_seeds(self, list: SeedList) -> [Seed] {
  escapes = @escapes.get(list.site) else return []
  if list.released_brake { escapes.releasing } else { escapes.others }
}

// Each of these seeds has been counted exactly once, and no other has.
pub spec fn Summary.has_seeds(self, first_seed: Int, step: Int, trials: Int) -> Bool {
  @counted.size == trials
    and every index, each in @counted { each.seed == first_seed + index * step }
}

// Each list has the seeds of all of its escapes, and no others.
pub spec fn Summary.keeps_every_escape(self) -> Bool {
  every list: SeedList { @kept_seeds(list) == escaped(@counted, list) }
}

pub proof fn a_limit_of_every_trial_loses_no_seed(summary: Summary) {
  require summary.total.trials <= summary.seed_limit

  claim summary.keeps_every_escape()
}

pub fn Summary.new(seed_limit: Size, log_size: RideCount?) -> Summary {
  Summary {
    seed_limit,
    log_size,
    total: Tally(),
    by_kind: [Tally(); Kind.all.size],
    escapes: Map(),
  }
}

// `ride` is a position in the log.
pub fn Summary.of_ride(self, ride: Size) -> Tally {
  claim every measure: Measure { measure.of(result) == measure.of_ride(@by_ride, ride) }

  @by_ride.get(ride) else Tally()
}

// Returns a count for each of the log's rides. It's much quicker than looking up millions of them.
pub fn Summary.of_each_ride(self, count: fn(Tally) -> Int) -> List<Int> {
  claim @log_size == result.size and every ride, each in result { each == count(@of_ride(ride)) }

  size = @log_size else panic("only a log's rides are counted")
  var counts = List.filled(size, count(Tally()))
  for ride, tally in @by_ride {
    invariant counts.size == size and every other, each in counts {
      each == count(if _rest.has(other) { Tally() } else { @of_ride(other) })
    }

    counts[ride] = count(tally)
  }

  counts
}

// Seeds have to come in order.
pub inline fn Summary.add(edit self, seed: Seed, verdict: Verdict) {
  claim @counted == old @counted + [Counted { seed, verdict }]
  claim @total.trials == old @total.trials + 1
  claim @total.count(verdict.outcome) == (old self).total.count(verdict.outcome) + 1

  @counted = proof_only(@counted + [Counted { seed, verdict }])
  @healthy_steps += verdict.healthy_steps
  @total.add(verdict.outcome, verdict.released_brake)
  @by_kind[Int(verdict.site.kind)].add(verdict.outcome, verdict.released_brake)
  if @log_size is some(size) {
    edit tally = @by_ride.get_or_insert(turn_of(seed, size), Tally())
    tally.add(verdict.outcome, verdict.released_brake)
  }

  if verdict.outcome is :wrong {
    edit escapes = @escapes.get_or_insert(verdict.site, Escapes { limit: @seed_limit })
    escapes.add(seed, verdict.released_brake)
  }
}

// Adds the trials of later seeds.
pub fn Summary.join(edit self, later: Summary) {
  require later.seed_limit == @seed_limit, later.log_size == @log_size
  claim @total.trials == old @total.trials + later.total.trials
  claim @counted == old @counted + later.counted

  @counted = proof_only(@counted + later.counted)
  @healthy_steps += later.healthy_steps
  @total.join(later.total)
  for index, counts in later.by_kind { @by_kind[index].join(counts) }
  join_rides(edit @by_ride, later.by_ride)
  join_escapes(edit @escapes, later.escapes, @seed_limit)
}

fn join_rides(edit rides: Map<Size, Tally>, later: Map<Size, Tally>) {
  claim every ride, _ in rides { (old rides).has(ride) or later.has(ride) }
  claim every ride: Size, measure: Measure {
    measure.of_ride(rides, ride) == measure.of_ride(old rides, ride) + measure.of_ride(later, ride)
  }

  claim every measure: Measure {
    measure.of_all(rides.values())
      == measure.of_all((old rides).values()) + measure.of_all(later.values())
  }

  entries = later.entry_list()
  for at, entry in entries {
    invariant every ride, _ in rides { (old rides).has(ride) or later.has(ride) }
    invariant every ride: Size, measure: Measure {
      is_done = any i in 0..at { entries[i].key == ride }
      measure.of_ride(rides, ride)
        == measure.of_ride(old rides, ride) + if is_done { measure.of_ride(later, ride) } else { 0 }
    }

    invariant every measure: Measure {
      measure.of_all(rides.values())
        == measure.of_all((old rides).values()) + measure.of_all(later.values()[..at])
    }

    rides.get_or_insert(entry.key, Tally()).join(entry.value)
  }
}

fn join_escapes(edit sites: Map<Site, Escapes>, later: Map<Site, Escapes>, limit: Size) {
  proved require have_limit(sites, limit), have_limit(later, limit)
  claim have_limit(sites, limit)
  claim count_all(sites.values()) == count_all((old sites).values()) + count_all(later.values())
  claim every list: SeedList {
    all_seeds(sites, list) == all_seeds(old sites, list) + all_seeds(later, list)
  }

  entries = later.entry_list()
  for at, entry in entries {
    invariant have_limit(sites, limit)
    invariant count_all(sites.values())
      == count_all((old sites).values()) + count_all(later.values()[..at])
    invariant every list: SeedList {
      is_done = any i in 0..at { entries[i].key == list.site }
      all_seeds(sites, list)
        == all_seeds(old sites, list) + if is_done { all_seeds(later, list) } else { [] }
    }

    sites.get_or_insert(entry.key, Escapes { limit }).join(entry.value)
  }
}

spec fn count_all(sites: [Escapes]) -> Int { sites.sum(each => each.count) }

spec fn have_limit(sites: Map<Site, Escapes>, limit: Size) -> Bool {
  sites.values().all(each => each.limit == limit)
}

fn Escapes.add(edit self, seed: Seed, released_brake: Bool) {
  @count += 1
  @brake_releases += Int(released_brake)
  if released_brake {
    @all_releasing = proof_only(@all_releasing + [seed])
  } else {
    @all_others = proof_only(@all_others + [seed])
  }

  edit seeds = if released_brake { @releasing } else { @others }
  if seeds.size < @limit { seeds.push(seed) }
}

fn Escapes.join(edit self, later: Escapes) {
  require later.limit == @limit

  @count += later.count
  @brake_releases += later.brake_releases
  @all_releasing = proof_only(@all_releasing + later.all_releasing)
  @all_others = proof_only(@all_others + later.all_others)
  @releasing.extend(later.releasing.first_items(@limit - @releasing.size))
  @others.extend(later.others.first_items(@limit - @others.size))
}
