// Adds up one build's trials, and remembers where the silently wrong ones struck.
import ./fault { Kind }
import ./ride { Seed }
import ./tally { Tally }
import ./trial { Site, Verdict }

// The silently wrong trials at one site. Each list has the lowest seeds, up to the limit.
pub type Escapes {
  pub readonly limit: Size,
  pub readonly count: Size = 0,
  pub readonly brake_releases: Size = 0,
  pub readonly releasing: List<Seed> = [],  // These released the brake.
  pub readonly others: List<Seed> = [],
}
  claim @releasing.size == min(@brake_releases, @limit)
  claim @others.size == min(@count - @brake_releases, @limit)

pub type Summary {
  pub readonly seed_limit: Size,
  pub readonly total: Tally,
  pub readonly by_kind: [Tally; Kind.all.size],
  pub readonly escapes: Map<Site, Escapes>,  // in the order of their lowest seeds
  pub readonly healthy_steps: Int = 0,       // in all the rides, without their faults
}
  claim @total.trials == @by_kind.sum(each => each.trials)

  // Every silently wrong trial is counted at a site, for the report.
  claim @total.count(:wrong) == count_all(@escapes.values())
  claim have_limit(@escapes, @seed_limit)

pub fn Summary.new(seed_limit: Size) -> Summary {
  Summary { seed_limit, total: Tally(), by_kind: [Tally(); Kind.all.size], escapes: Map() }
}

// Seeds have to come in order.
pub inline fn Summary.add(edit self, seed: Seed, verdict: Verdict) {
  claim @total.trials == old @total.trials + 1
  claim @total.count(verdict.outcome) == (old self).total.count(verdict.outcome) + 1

  @healthy_steps += verdict.healthy_steps
  @total.add(verdict.outcome, verdict.released_brake)
  @by_kind[Int(verdict.site.kind)].add(verdict.outcome, verdict.released_brake)
  if verdict.outcome is :wrong {
    edit escapes = @escapes.get_or_insert(verdict.site, Escapes { limit: @seed_limit })
    escapes.add(seed, verdict.released_brake)
  }
}

// Adds the trials of later seeds.
pub fn Summary.join(edit self, later: Summary) {
  require later.seed_limit == @seed_limit
  claim @total.trials == old @total.trials + later.total.trials

  @healthy_steps += later.healthy_steps
  @total.join(later.total)
  for index, counts in later.by_kind { @by_kind[index].join(counts) }
  join_escapes(edit @escapes, later.escapes, @seed_limit)
}

fn join_escapes(edit sites: Map<Site, Escapes>, later: Map<Site, Escapes>, limit: Size) {
  proved require have_limit(sites, limit), have_limit(later, limit)
  claim have_limit(sites, limit)
  claim count_all(sites.values()) == count_all((old sites).values()) + count_all(later.values())

  entries = later.entry_list()
  for at, entry in entries {
    invariant have_limit(sites, limit)
    invariant count_all(sites.values())
      == count_all((old sites).values()) + count_all(later.values()[..at])

    sites.get_or_insert(entry.key, Escapes { limit }).join(entry.value)
  }
}

spec fn count_all(sites: [Escapes]) -> Int { sites.sum(each => each.count) }

spec fn have_limit(sites: Map<Site, Escapes>, limit: Size) -> Bool {
  sites.values().all(each => each.limit == limit)
}

fn Escapes.add(edit self, seed: Seed, released_brake: Bool) {
  @count += 1
  @brake_releases += Int(released_brake)
  edit seeds = if released_brake { @releasing } else { @others }
  if seeds.size < @limit { seeds.push(seed) }
}

fn Escapes.join(edit self, later: Escapes) {
  require later.limit == @limit

  @count += later.count
  @brake_releases += later.brake_releases
  @releasing.extend(later.releasing.first_items(@limit - @releasing.size))
  @others.extend(later.others.first_items(@limit - @others.size))
}
