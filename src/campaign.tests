import ./fault { Kind }
import ./outcome { Outcome }
import ./parser
import ./samples
import ./trial { Build }

// Expects the summary to be what running each seed alone gives.
fn expect_same_as_replays(bench: Bench, first_seed: Seed, count: Size) {
  whole = run(bench, first_seed, count, count)
  for build in Build.all {
    summary = if build is :plain { whole.plain } else { whole.coded }
    replays = List.filled_by(count, index => bench.run(build, bench.scenario(first_seed + index)).0)
    expect summary.total.brake_releases == replays.count(each => each.brake_release is not none)
    for outcome in Outcome.all {
      expect summary.total.count(outcome) == replays.count(each => each.outcome == outcome)
      for kind in Kind.all {
        expect summary.by_kind[Int(kind)].count(outcome)
          == replays.count(each => each.kind == kind and each.outcome == outcome)
      }
    }

    expect summary.escapes.values().flat_map(each => each.releasing + each.others).sorted()
      == replays.filter(each => each.outcome is :wrong).map(each => each.seed)
  }
}

test "a campaign counts what replaying each seed gives" {
  expect_same_as_replays(Bench(parser.parse(samples.boarding)), 1000, 300)
}

test "so does a campaign whose seeds have to be run one by one" {
  unaudited = "cycles 12 var n = 0 output brake = 1 brake = 5 * n * 1073741824"
  expect_same_as_replays(Bench(parser.parse(unaudited)), 0, 200)

  // One of these seeds has to draw a reading again.
  redrawn = "cycles 12 sensor s in 0..5000 output brake = 1 brake = s % 2"
  expect_same_as_replays(Bench(parser.parse(redrawn)), 28_740_371_084_739_700, 200)
}

test "a campaign with a limit keeps each site's lowest seeds" {
  bench = Bench(parser.parse("cycles 2 sensor s in 0..1 output brake = 1 brake = s"))
  (all, few) = (run(bench, 7, 900, 900).plain, run(bench, 7, 900, 3).plain)
  expect few.escapes.keys() == all.escapes.keys()
  for site, escapes in all.escapes {
    kept = few.escapes.get(site) else panic("both have the same sites")
    expect kept.count == escapes.releasing.size + escapes.others.size
    expect kept.brake_releases == escapes.releasing.size
    expect kept.releasing[..] == escapes.releasing.sorted().first_items(3)
    expect kept.others[..] == escapes.others.sorted().first_items(3)
  }

  expect all.escapes.values().map(each => (each.releasing + each.others).min() else 0).is_sorted()
}

test "no seed is lost or repeated at the end of a part" {
  bench = Bench(parser.parse("cycles 1 output brake = 0 brake = 1"))
  expect_same_as_replays(bench, 5, each(1, 2, 3, 4, 3 * max_part_size))
}

test "a campaign stops at the first ride on which the controller itself fails" {
  bench = Bench(parser.parse("cycles 1 sensor s in 0..50 output x = 0 x = 1 / s"))
  var first_bad: Seed = 0
  while ride.draw(bench.controller, first_bad) != [0] { first_bad += 1 }
  _ = run(bench, 0, 1000, 3) catch bad {
    expect bad.seed == first_bad
    return
  }

  panic("the campaign should have failed")
}
