// Walks every offer of a case, and writes up what was found.
import ./calendar { Spacing }
import ./cases { Case }
import ./compare { Comparison }
import ./findings { Found, Range }
import ./offers { Offer }
import ./results { Summary }
import ./survey
import ./walk
import ./wording

type Walked { offer: read Offer, summary: read Summary }

fn Walked.date(self, found: Found) -> Text { wording.date(@offer.sentencing + found.delay) }

fn release_dates(case: Case, all: [Walked]) -> Text {
  var rows: List<List<Text>> = [
    ["Offer", "Earliest", "Latest", "Days after sentencing", "Combinations"],
  ]
  for walked in all {
    Range { earliest, latest } = walked.summary.range
    rows.push([
      walked.offer.name,
      walked.date(earliest),
      walked.date(latest),
      "{Int(earliest.delay).with_commas()} to {Int(latest.delay).with_commas()}",
      walked.offer.rules.combinations().with_commas(),
    ])
  }

  "RELEASE DATES, for sentencing on {wording.date(case.sentencing)}\n\n"
    + wording.columns(rows, [:left, :left, :left, :right, :right])
    + "\n  These follow from the rules as entered, and cover only the values that were tested.\n"
}

// The assumptions that favor each of two offers the most, side by side.
fn best_cases(shared: Size, first: Walked, second: Walked, comparison: Comparison) -> Text {
  Comparison { best_for_first: left, best_for_second: right, .. } = comparison
  var rows: List<List<Text>> = [["", "Best for {first.offer.name}", "Best for {second.offer.name}"]]
  add_assumed(edit rows, first.offer, 0, [left.first, right.first], shared)
  add_assumed(edit rows, second.offer, shared, [left.second, right.second], shared)
  rows.push(["Release under {first.offer.name}", first.date(left.first), first.date(right.first)])
  rows.push([
    "Release under {second.offer.name}",
    second.date(left.second),
    second.date(right.second),
  ])
  wording.columns(rows, [])
}

// Adds a row for each uncertain assumption from `from` on, with its value behind each release.
fn add_assumed(
  edit rows: List<List<Text>>,
  offer: Offer,
  from: Size,
  found: [Found],
  shared: Size,
) {
  chosen = found.map(one => offer.rules.values_at(one.combination))
  for id, assumption in offer.rules.assumptions {
    if id < from or assumption.is_certain() { continue }
    label = if id < shared { assumption.label } else { "{assumption.label} ({offer.name})" }
    rows.push([label] + chosen.map(values => wording.value(assumption.unit, values[id])))
  }
}

fn which_is_shorter(shared: Size, first: Walked, second: Walked, comparison: Comparison) -> Text {
  least = comparison.best_for_second.lead()
  most = comparison.best_for_first.lead()
  a = "\"{first.offer.name}\""
  b = "\"{second.offer.name}\""
  match comparison.verdict {
    :first_is_shorter => shorter(a, b, least, most)
    :second_is_shorter => shorter(b, a, -most, -least)
    :first_is_never_longer => never_longer(a, b, most)
    :second_is_never_longer => never_longer(b, a, -least)
    :always_the_same => "  {a} and {b} end on the same day under every tested assumption.\n"
    :depends => "  Between {a} and {b}, it depends on the assumptions.\n"
      + "  {a} can end up to {wording.days(most)} sooner, and {b} up to {wording.days(-least)} sooner.\n\n"
      + best_cases(shared, first, second, comparison)
  }
}

fn shorter(name: Str, other: Str, least: Int, most: Int) -> Text {
  "  {name} is shorter than {other} under every tested assumption, by {wording.days_between(least, most)}.\n"
}

fn never_longer(name: Str, other: Str, most: Int) -> Text {
  "  {name} is never longer than {other} under the tested assumptions.\n"
    + "  It can end up to {wording.days(most)} sooner, but under some they end on the same day.\n"
}

fn what_matters(walked: Walked) -> Text {
  rules = walked.offer.rules
  ranked = walked.summary.swings
  if ranked.is_empty() { return "  Nothing was entered as uncertain.\n" }

  var rows: List<List<Text>> = [["Assumption", "Tested", "Alone, it moves the date by"]]
  for swing in ranked {
    assumption = rules.assumptions[swing.id]
    effect = if swing.days == 0 { "nothing" } else { "up to {wording.days(swing.days)}" }
    rows.push([assumption.label, wording.tested_values(assumption), effect])
  }

  wording.columns(rows, [])
}

fn worked_calendar(walked: Walked, which: Str, found: Found, spacing: Spacing) -> Text {
  offer = walked.offer
  var text = "\n{which} RELEASE for \"{offer.name}\": {walked.date(found)}\n"
  var rows = List<List<Text>>()
  add_assumed(edit rows, offer, 0, [found], shared: offer.rules.assumptions.size)
  if not rows.is_empty() {
    text += "\n  One way to get this date:\n\n{wording.columns(rows, [])}"
  }

  sequences = offer.sequences_for(offer.rules.adds_up_at(found.combination))
  scenario = offer.scenario(found.combination)
  text += calendar.write(sequences, scenario, spacing)
  if offer.moves_to_friday {
    last_day = walk.release_day(sequences, scenario)
    text += calendar.weekend_credit(last_day, offer.sentencing + found.delay)
  }

  if found.delay == 0 {
    text += "\n  Nothing is left to serve after the day of sentencing.\n"
  }

  text
}

fn worked_calendars(walked: Walked, spacing: Spacing) -> Text {
  Range { earliest, latest } = walked.summary.range
  if earliest.delay == latest.delay { return worked_calendar(walked, "ONLY", earliest, spacing) }
  worked_calendar(walked, "EARLIEST", earliest, spacing)
    + worked_calendar(walked, "LATEST", latest, spacing)
}

pub fn write(case: Case, spacing: Spacing = :year) -> Text {
  found = survey.run(case)
  all = List.filled_by(case.offers.size, at => Walked {
    offer: case.offers[at],
    summary: found.summaries[at],
  })

  var report = release_dates(case, all)
  if all.size > 1 { report += "\nHOW THE OFFERS COMPARE\n" }
  for at, (first, second) in case.pairs() {
    report += "\n{which_is_shorter(case.shared, all[first], all[second], found.comparisons[at])}"
  }

  for walked in all {
    report += "\nWHAT MATTERS MOST for \"{walked.offer.name}\"\n\n{what_matters(walked)}"
  }

  report += "\nWORKED CALENDARS\n\n{calendar.legend}\n"
  for walked in all { report += worked_calendars(walked, spacing) }
  report
}
