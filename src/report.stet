// Prints a campaign: the counts for each build, the faults that escaped, the counts for any
// recorded rides, and the answer.
import unicode
import ./campaign { Campaign }
import ./fault { Kind }
import ./listing
import ./machine_code { Program }
import ./outcome { Outcome }
import ./rates { Basis, Estimate, Fraction }
import ./seeds { Seed }
import ./selection { Selection }
import ./summary { Escapes, Summary }
import ./tally { Tally }
import ./trial { Bench, Build, Site }

// How much of the list of escapes is shown, unless all of it is asked for.
const sites_shown = 8
pub const seeds_shown = 3

pub fn text(bench: Bench, results: Campaign, shows_all: Bool) -> Text {
  has_brake = bench.brake is not none
  var out = ""
  out.add(build_section("Plain", bench.plain, results.plain, has_brake, shows_all))
  out.add(build_section("Coded", bench.coded, results.coded, has_brake, shows_all))
  out.add(ride_table(bench.selection, results, has_brake))
  out.add(ride_lengths(results))
  basis = Basis.of(bench.selection, results.plain)
  out.add(answer("A wrong output went unnoticed", results, basis, tally => tally.count(:wrong)))
  if has_brake {
    event = "The brake was released unnoticed"
    out.add(answer(event, results, basis, tally => tally.brake_releases))
  }

  if basis is :untried(untried, rides) { out.add(why_no_rates(untried, rides)) }
  out
}

fn build_section(
  title: Str,
  program: Program,
  summary: Summary,
  has_brake: Bool,
  shows_all: Bool,
) -> Text {
  var heading: List<Text> = ["{title} build", "trials"]
  for outcome in Outcome.all { heading.push(outcome.label) }
  if has_brake { heading.push("brake released") }

  var rows: List<List<Text>> = [heading]
  for kind in Kind.all {
    rows.push(count_row(kind.label, summary.by_kind[Int(kind)], has_brake))
  }

  rows.push(count_row("all faults", summary.total, has_brake))

  var alignments = List.filled(heading.size, unicode.Align.right)
  alignments[0] = :left
  escapes = escape_table(program, summary, has_brake, shows_all)
  "{unicode.format_table(rows, alignments)}\n{escapes}\n"
}

fn count_row(label: Str, counts: Tally, has_brake: Bool) -> List<Text> {
  var row: List<Text> = ["  {label}", counts.trials.with_commas()]
  for outcome in Outcome.all { row.push(counts.count(outcome).with_commas()) }
  if has_brake { row.push(counts.brake_releases.with_commas()) }
  row
}

fn escape_table(program: Program, summary: Summary, has_brake: Bool, shows_all: Bool) -> Text {
  if summary.escapes.is_empty() { return "  No fault escaped.\n" }
  shown = listed_sites(summary, shows_all)

  var rows: List<List<Text>> = [["  What escaped", "where", "wrong", "brake", "seeds to replay"]]
  for site in shown {
    rows.push(escape_row(program, site.key, site.value, shows_all))
  }

  var alignments: List<unicode.Align> = [:left, :left, :right, :right, :left]
  if not has_brake {
    for edit row in rows { _ = row.remove(3) }
    _ = alignments.remove(3)
  }

  var out = unicode.format_table(rows, alignments)
  if shown.size < summary.escapes.size {
    hidden = summary.total.count(:wrong) - shown.sum(site => site.value.count)
    out.add("  and {hidden.with_commas()} more, which --all lists\n")
  }

  out
}

// The sites that released the brake most often come first.
fn listed_sites(summary: Summary, shows_all: Bool) -> List<MapEntry<Site, Escapes>> {
  claim if shows_all { is_permutation(result, summary.escapes.entry_list()) }

  var sites = summary.escapes.entry_list()
  sites.sort_by(site => (-site.value.brake_releases, -site.value.count))
  if not shows_all { sites.truncate(sites_shown) }
  sites
}

fn listed_seeds(escapes: Escapes, shows_all: Bool) -> List<Seed> {
  claim if shows_all { result == escapes.releasing + escapes.others }

  var worst_first = escapes.releasing + escapes.others
  if not shows_all { worst_first.truncate(seeds_shown) }
  worst_first
}

fn escape_row(program: Program, site: Site, escapes: Escapes, shows_all: Bool) -> List<Text> {
  place: Text = match site.place {
    :register(cell) => "register {listing.cell_text(program, cell)}"
    :line(line) => listing.source_text(line)
  }

  shown = listed_seeds(escapes, shows_all)
  var seeds = shown.map(seed => "{seed}").join(" ")
  if shown.size < escapes.count { seeds.add(" ...") }
  releases = escapes.brake_releases.with_commas()
  ["  {site.kind.label}", place, escapes.count.with_commas(), releases, seeds]
}

// This is empty without a log.
fn ride_table(selection: Selection, results: Campaign, has_brake: Bool) -> Text {
  log = selection.log() else return ""
  var heading: List<Text> = ["Ride", "cycles", "trials"]
  for build in Build.all {
    heading.push("{build.name} wrong")
    if has_brake { heading.push("{build.name} brake") }
  }

  var rows: List<List<Text>> = [heading]
  for index, ride in log.rides {
    if selection.leaves_out(index) { continue }
    (plain, coded) = (results.plain.of_ride(index), results.coded.of_ride(index))
    var row: List<Text> = ["  {ride.name}", ride.cycles.with_commas(), plain.trials.with_commas()]
    for counts in [plain, coded] {
      row.push(counts.count(:wrong).with_commas())
      if has_brake { row.push(counts.brake_releases.with_commas()) }
    }

    rows.push(row)
  }

  var alignments = List.filled(heading.size, unicode.Align.right)
  alignments[0] = :left
  "{unicode.format_table(rows, alignments)}\n"
}

// Each trial has one fault, but a longer ride would meet more of them, so the reader needs this
// too.
fn ride_lengths(results: Campaign) -> Text {
  """
    Without its fault, the average ride took
      plain: {(results.plain.healthy_steps / results.plain.total.trials).with_commas()} steps
      coded: {(results.coded.healthy_steps / results.coded.total.trials).with_commas()} steps

    """
}

fn why_no_rates(untried: Size, rides: Size) -> Text {
  "No rates are given: {untried.with_commas()} of the log's {rides.with_commas()} rides "
    + "had no trial. Use --trials {rides} or more.\n"
}

fn answer(event: Str, results: Campaign, basis: Basis, count: fn(Tally) -> Int) -> Text {
  """
    {event}
      plain: {how_often(results.plain, basis, count)}
      coded: {how_often(results.coded, basis, count)}

    """
}

fn how_often(summary: Summary, basis: Basis, count: fn(Tally) -> Int) -> Text {
  frequency(count(summary.total), summary.total.trials, basis, () => summary.of_each_ride(count))
}

fn frequency(events: Int, trials: Int, basis: Basis, events_by_ride: fn() -> List<Int>) -> Text {
  seen = "in {events.with_commas()} of {trials.with_commas()} trials"
  :tried(weights) = basis else return seen
  estimate = weights.estimate(events, events_by_ride) else return seen
  "{seen}, {estimate_text(estimate, weights.is_by_running_time())}"
}

table estimate_text(estimate: Estimate, is_by_running_time: Bool) -> Text {
  :rate(rate)   | false => "or {percent(rate)}"
  :rate(rate)   | true  => "or {percent(rate)} by running time"
  :bound(bound) | false => "so under {percent(bound)} with 95% confidence"
  :bound(bound) | true  => "so under {percent(bound)} by running time, with 95% confidence"
}

// Keeps three significant digits, so that a rare event never prints as 0.
fn percent(fraction: Fraction) -> Text {
  share = 100.0 * F64(fraction.part) / F64(fraction.whole)
  var places = 0
  while share * F64(10).powi(places) < 100.0 { places += 1 }
  "{share.to_fixed(places)}%"
}
