// Counts trials by their outcome.
import ./outcome { Outcome }

pub type Tally {
  pub readonly trials: Size = 0,
  pub readonly brake_releases: Size = 0,
  harmless: Size = 0,
  detected: Size = 0,
  hung: Size = 0,
  wrong: Size = 0,
}
  claim @trials == @harmless + @detected + @hung + @wrong

pub fn Tally.new() -> Tally { Tally {} }

pub fn Tally.count(self, outcome: Outcome) -> Size {
  match outcome {
    :harmless => @harmless
    :detected => @detected
    :hung => @hung
    :wrong => @wrong
  }
}

pub fn Tally.add(edit self, outcome: Outcome, released_brake: Bool) {
  claim @trials == old @trials + 1
  claim every each: Outcome {
    @count(each) == (old self).count(each) + Int(each == outcome)
  }

  claim @brake_releases == old @brake_releases + Int(released_brake)

  @trials += 1
  @brake_releases += Int(released_brake)
  match outcome {
    :harmless => @harmless += 1
    :detected => @detected += 1
    :hung => @hung += 1
    :wrong => @wrong += 1
  }
}

pub fn Tally.join(edit self, other: Tally) {
  claim @trials == old @trials + other.trials
  claim every each: Outcome { @count(each) == (old self).count(each) + other.count(each) }
  claim @brake_releases == old @brake_releases + other.brake_releases

  @trials += other.trials
  @brake_releases += other.brake_releases
  @harmless += other.harmless
  @detected += other.detected
  @hung += other.hung
  @wrong += other.wrong
}
