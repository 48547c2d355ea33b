// Counts trials by their outcome.
import ./outcome { Outcome }

pub type Tally {
  pub readonly trials: Size = 0,
  pub readonly brake_releases: Size = 0,
  counts: [Size; Outcome.all.size] = [0; Outcome.all.size],
}
  claim @trials == @counts[0] + @counts[1] + @counts[2] + @counts[3]

pub fn Tally.new() -> Tally { Tally {} }

pub fn Tally.count(self, outcome: Outcome) -> Size { @counts[Int(outcome)] }

pub fn Tally.add(edit self, outcome: Outcome, released_brake: Bool) {
  claim @trials == old @trials + 1
  claim every each: Outcome {
    @count(each) == (old self).count(each) + Int(each == outcome)
  }

  claim @brake_releases == old @brake_releases + Int(released_brake)

  @trials += 1
  @brake_releases += Int(released_brake)
  @counts[Int(outcome)] += 1
}

pub fn Tally.join(edit self, other: Tally) {
  claim @trials == old @trials + other.trials
  claim every each: Outcome { @count(each) == (old self).count(each) + other.count(each) }
  claim @brake_releases == old @brake_releases + other.brake_releases

  @trials += other.trials
  @brake_releases += other.brake_releases
  for index, count in other.counts { @counts[index] += count }
}
