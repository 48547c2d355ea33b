// Prints a campaign: the counts for each build, the faults that escaped, the counts for any
// recorded rides, and the answer.
import unicode
import ./campaign { Campaign }
import ./fault { Kind }
import ./listing
import ./machine_code { Program }
import ./outcome { Outcome }
import ./ride { Seed }
import ./running_time { TriedRide, Weights }
import ./selection { Selection }
import ./summary { Escapes, Summary }
import ./tally { Tally }
import ./trial { Bench, Build, Site }

// How much of the list of escapes is shown, unless all of it is asked for.
const sites_shown = 8
pub const seeds_shown = 3

pub fn text(bench: Bench, results: Campaign, shows_all: Bool) -> Text {
  has_brake = bench.brake is not none
  var out = ""
  out.add(build_section("Plain", bench.plain, results.plain, has_brake, shows_all))
  out.add(build_section("Coded", bench.coded, results.coded, has_brake, shows_all))
  out.add(ride_table(bench.selection, results, has_brake))
  out.add(ride_lengths(results))
  basis = Basis.of(bench.selection, results.plain)
  out.add(answer("A wrong output went unnoticed", results, basis, tally => tally.count(:wrong)))
  if has_brake {
    event = "The brake was released unnoticed"
    out.add(answer(event, results, basis, tally => tally.brake_releases))
  }

  if basis is :untried(untried, rides) { out.add(why_no_rates(untried, rides)) }
  out
}

fn build_section(
  title: Str,
  program: Program,
  summary: Summary,
  has_brake: Bool,
  shows_all: Bool,
) -> Text {
  var heading: List<Text> = ["{title} build", "trials"]
  for outcome in Outcome.all { heading.push(outcome.label) }
  if has_brake { heading.push("brake released") }

  var rows: List<List<Text>> = [heading]
  for kind in Kind.all {
    rows.push(count_row(kind.label, summary.by_kind[Int(kind)], has_brake))
  }

  rows.push(count_row("all faults", summary.total, has_brake))

  var alignments = List.filled(heading.size, unicode.Align.right)
  alignments[0] = :left
  escapes = escape_table(program, summary, has_brake, shows_all)
  "{unicode.format_table(rows, alignments)}\n{escapes}\n"
}

fn count_row(label: Str, counts: Tally, has_brake: Bool) -> List<Text> {
  var row: List<Text> = ["  {label}", counts.trials.with_commas()]
  for outcome in Outcome.all { row.push(counts.count(outcome).with_commas()) }
  if has_brake { row.push(counts.brake_releases.with_commas()) }
  row
}

fn escape_table(program: Program, summary: Summary, has_brake: Bool, shows_all: Bool) -> Text {
  if summary.escapes.is_empty() { return "  No fault escaped.\n" }
  shown = listed_sites(summary, shows_all)

  var rows: List<List<Text>> = [["  What escaped", "where", "wrong", "brake", "seeds to replay"]]
  for site in shown {
    rows.push(escape_row(program, site.key, site.value, shows_all))
  }

  var alignments: List<unicode.Align> = [:left, :left, :right, :right, :left]
  if not has_brake {
    for edit row in rows { _ = row.remove(3) }
    _ = alignments.remove(3)
  }

  var out = unicode.format_table(rows, alignments)
  if shown.size < summary.escapes.size {
    hidden = summary.total.count(:wrong) - shown.sum(site => site.value.count)
    out.add("  and {hidden.with_commas()} more, which --all lists\n")
  }

  out
}

// The sites that released the brake most often come first.
fn listed_sites(summary: Summary, shows_all: Bool) -> List<MapEntry<Site, Escapes>> {
  claim if shows_all { is_permutation(result, summary.escapes.entry_list()) }

  var sites = summary.escapes.entry_list()
  sites.sort_by(site => (-site.value.brake_releases, -site.value.count))
  if not shows_all { sites.truncate(sites_shown) }
  sites
}

fn listed_seeds(escapes: Escapes, shows_all: Bool) -> List<Seed> {
  claim if shows_all { result == escapes.releasing + escapes.others }

  var worst_first = escapes.releasing + escapes.others
  if not shows_all { worst_first.truncate(seeds_shown) }
  worst_first
}

fn escape_row(program: Program, site: Site, escapes: Escapes, shows_all: Bool) -> List<Text> {
  place: Text = match site.place {
    :register(cell) => "register {listing.cell_text(program, cell)}"
    :line(line) => listing.source_text(line)
  }

  shown = listed_seeds(escapes, shows_all)
  var seeds = shown.map(seed => "{seed}").join(" ")
  if shown.size < escapes.count { seeds.add(" ...") }
  releases = escapes.brake_releases.with_commas()
  ["  {site.kind.label}", place, escapes.count.with_commas(), releases, seeds]
}

// This is empty without a log.
fn ride_table(selection: Selection, results: Campaign, has_brake: Bool) -> Text {
  log = selection.log() else return ""
  var heading: List<Text> = ["Ride", "cycles", "trials"]
  for build in Build.all {
    heading.push("{build.name} wrong")
    if has_brake { heading.push("{build.name} brake") }
  }

  var rows: List<List<Text>> = [heading]
  for index, ride in log.rides {
    if selection.leaves_out(index) { continue }
    (plain, coded) = (results.plain.of_ride(index), results.coded.of_ride(index))
    var row: List<Text> = ["  {ride.name}", ride.cycles.with_commas(), plain.trials.with_commas()]
    for counts in [plain, coded] {
      row.push(counts.count(:wrong).with_commas())
      if has_brake { row.push(counts.brake_releases.with_commas()) }
    }

    rows.push(row)
  }

  var alignments = List.filled(heading.size, unicode.Align.right)
  alignments[0] = :left
  "{unicode.format_table(rows, alignments)}\n"
}

// Each trial has one fault, but a longer ride would meet more of them, so the reader needs this
// too.
fn ride_lengths(results: Campaign) -> Text {
  """
    Without its fault, the average ride took
      plain: {(results.plain.healthy_steps / results.plain.total.trials).with_commas()} steps
      coded: {(results.coded.healthy_steps / results.coded.total.trials).with_commas()} steps

    """
}

// What the answer's rates are worked out from.
type Basis =
  | trials                 // They're all on one ride, or on noise, so each counts the same.
  | running_time(Weights)  // They're on all of a log's rides.
  // There are no rates, since they'd speak for these rides too.
  | untried(rides: Size, out_of: Size)

// Both builds have the same trials, so either's summary will do.
fn Basis.of(selection: Selection, summary: Summary) -> Basis {
  // Rates for a log of several rides are given just if each had a trial, and then by running time.
  claim if selection is :whole_log(log)
      and summary.log_size == log.rides.size
      and log.rides.size > 1 {
    if every ride in 0..log.rides.size { summary.of_ride(ride).trials > 0 } {
      result is :running_time(_)
    } else {
      result is :untried(_, _)
    }
  }

  :whole_log(log) = selection else return :trials
  if log.rides.size == 1 { return :trials }

  var tried = List<TriedRide>()
  for ride, trials in summary.of_each_ride(tally => tally.trials) {
    if trials > 0 {
      tried.push(TriedRide { cycles: log.rides[ride].cycles, trials })
    }
  }

  untried = log.rides.size - tried.size
  if untried > 0 { :untried(untried, log.rides.size) } else { :running_time(Weights(tried)) }
}

fn why_no_rates(untried: Size, rides: Size) -> Text {
  "No rates are given: {untried.with_commas()} of the log's {rides.with_commas()} rides "
    + "had no trial. Use --trials {rides} or more.\n"
}

fn answer(event: Str, results: Campaign, basis: Basis, count: fn(Tally) -> Int) -> Text {
  """
    {event}
      plain: {how_often(results.plain, basis, count)}
      coded: {how_often(results.coded, basis, count)}

    """
}

fn how_often(summary: Summary, basis: Basis, count: fn(Tally) -> Int) -> Text {
  (events, trials) = (count(summary.total), summary.total.trials)
  match basis {
    :trials => frequency(events, trials)
    :untried(_, _) => seen(events, trials)
    :running_time(weights) if events > 0 => {
      rate = weights.rate(summary.of_each_ride(count))
      "{seen(events, trials)}, or {percent(rate.part, rate.whole)} by running time"
    }
    :running_time(weights) => {
      bound = weights.bound()
      if bound.part >= bound.whole { return seen(events, trials) }
      under = percent(bound.part, bound.whole)
      "{seen(events, trials)}, so under {under} by running time, with 95% confidence"
    }
  }
}

// Seeing no event doesn't mean that there are none, so that case gives the "rule of three" bound.
fn frequency(events: Int, trials: Int) -> Text {
  if events > 0 {
    return "{seen(events, trials)}, or {percent(events, trials)}"
  }

  if trials <= 3 { return seen(events, trials) }
  "{seen(events, trials)}, so under {percent(3, trials)} with 95% confidence"
}

fn seen(events: Int, trials: Int) -> Text {
  "in {events.with_commas()} of {trials.with_commas()} trials"
}

// Keeps three significant digits, so that a rare event never prints as 0.
fn percent(part: i128, whole: i128) -> Text {
  share = 100.0 * F64(part) / F64(whole)
  var places = 0
  while share * F64(10).powi(places) < 100.0 { places += 1 }
  "{share.to_fixed(places)}%"
}

expect frequency(1, 4) == "in 1 of 4 trials, or 25.0%"
expect frequency(7, 7) == "in 7 of 7 trials, or 100%"
expect frequency(2, 30_000_000) == "in 2 of 30,000,000 trials, or 0.00000667%"
expect frequency(0, 30_000) == "in 0 of 30,000 trials, so under 0.0100% with 95% confidence"
expect frequency(0, 2) == "in 0 of 2 trials"
