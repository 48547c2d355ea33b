// Adds up one build's trials, and remembers where the silently wrong ones struck.
import ./fault { Kind }
import ./ride { Seed }
import ./tally { Tally }
import ./trial { Site, Verdict }

// The silently wrong trials at one site. Each list has the lowest seeds, up to the limit.
pub type Escapes {
  pub readonly limit: Size,
  pub readonly count: Size = 0,
  pub readonly brake_releases: Size = 0,
  pub readonly releasing: List<Seed> = [],  // These released the brake.
  pub readonly others: List<Seed> = [],
}
  tested claim @releasing.size == min(@brake_releases, @limit)
  tested claim @others.size == min(@count - @brake_releases, @limit)

pub type Summary {
  pub readonly seed_limit: Size,
  pub readonly total: Tally,
  pub readonly by_kind: [Tally; Kind.all.size],
  pub readonly escapes: Map<Site, Escapes>,  // in the order of their lowest seeds
  pub readonly healthy_steps: Int = 0,       // in all the rides, without their faults
}
  tested claim @total.trials == @by_kind.sum(each => each.trials)

  // Every silently wrong trial is counted at a site, for the report.
  tested claim @total.count(:wrong) == @escapes.values().sum(each => each.count)

pub fn Summary.new(seed_limit: Size) -> Summary {
  Summary { seed_limit, total: Tally(), by_kind: [Tally(); Kind.all.size], escapes: Map() }
}

// Seeds have to come in order.
pub inline fn Summary.add(edit self, seed: Seed, verdict: Verdict) {
  tested claim @total.trials == old @total.trials + 1
  tested claim @total.count(verdict.outcome) == (old self).total.count(verdict.outcome) + 1

  @healthy_steps += verdict.healthy_steps
  @total.add(verdict.outcome, verdict.released_brake)
  @by_kind[Int(verdict.site.kind)].add(verdict.outcome, verdict.released_brake)
  if verdict.outcome is :wrong {
    edit escapes = @escapes.get_or_insert(verdict.site, Escapes { limit: @seed_limit })
    escapes.add(seed, verdict.released_brake)
  }
}

// Adds the trials of later seeds.
pub fn Summary.join(edit self, later: Summary) {
  require later.seed_limit == @seed_limit
  tested claim @total.trials == old @total.trials + later.total.trials

  @healthy_steps += later.healthy_steps
  @total.join(later.total)
  for index, counts in later.by_kind { @by_kind[index].join(counts) }
  for site, escapes in later.escapes {
    @escapes.get_or_insert(site, Escapes { limit: @seed_limit }).join(escapes)
  }
}

fn Escapes.add(edit self, seed: Seed, released_brake: Bool) {
  @count += 1
  @brake_releases += Int(released_brake)
  edit seeds = if released_brake { @releasing } else { @others }
  if seeds.size < @limit { seeds.push(seed) }
}

fn Escapes.join(edit self, later: Escapes) {
  require later.limit == @limit

  @count += later.count
  @brake_releases += later.brake_releases
  @releasing.extend(later.releasing.first_items(@limit - @releasing.size))
  @others.extend(later.others.first_items(@limit - @others.size))
}
