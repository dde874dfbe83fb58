// A worked calendar: the plain walk of one scenario, written out so that it can be checked by hand.
import ./credit { Scenario }
import ./terms { Day, Group, Total }
import ./walk { Ledger, Sequence, Stretch }
import ./wording

// Besides the days on which something happens, a calendar shows the end of each of these.
pub type Spacing = year | month | day

fn Spacing.has_row(self, day: Day) -> Bool {
  tomorrow = terms.date_of(day + 1)
  match self {
    :year => tomorrow.month == 1 and tomorrow.day == 1
    :month => tomorrow.day == 1
    :day => true
  }
}

// What happened on the day that took the ledger from `before` to `after`.
fn events(stretch: Stretch, before: Ledger, after: Ledger, scenario: Scenario) -> List<Text> {
  day = before.today
  var lines = List<Text>()
  if day == scenario.first_day() and scenario.days_served > 0 {
    lines.push("Backdated for {wording.days(scenario.days_served)} already served")
  }

  if day == scenario.sentencing { lines.push("Sentencing") }
  for program in scenario.programs {
    if day == program.first_day { lines.push("Starts {program.name}") }
    if day == program.last_day {
      lines.push("Finishes {program.name}, and earns {wording.days(program.credit)}")
    }
  }

  losses = scenario.losses.filter(loss => loss.day == day and loss.credit > 0)
  if not losses.is_empty() {
    lost = after.lost - before.lost
    limit = if lost < scenario.at_risk_on(day) { ", all that's in hand" } else { "" }
    reasons = losses.map(loss => loss.name).join(" and ")
    lines.push("Loses {wording.days(lost)} for {reasons}{limit}")
  }

  if after.today == stretch.bounds.minimum_end { lines.push("Minimum served") }
  if after.today == stretch.end() { lines.push("Last day") }
  lines
}

pub const legend = """
    "Served" is the days in custody on these terms, and "Credit" is earned credit in hand.
    "To go" is the days that would be left if no more credit were earned or lost.
  """

fn day_by_day(stretch: Stretch, scenario: Scenario, spacing: Spacing) -> Text {
  var rows: List<List<Text>> = [["End of", "Served", "Credit", "To go", ""]]
  var ledger = stretch.opening
  while ledger.today < stretch.end() {
    before = ledger
    ledger.serve_day(scenario)
    lines = events(stretch, before, ledger, scenario)
    if lines.is_empty() and before.today != stretch.start() and not spacing.has_row(before.today) {
      continue
    }

    rows.push([
      wording.date(before.today),
      (ledger.today - stretch.start()).with_commas(),
      ledger.in_hand.with_commas(),
      max(ledger.days_to_go(stretch.bounds), 0).with_commas(),
      lines.join(". "),
    ])
  }

  wording.columns(rows, [:left, :right, :right, :right])
}

// Shows that the days add up, and where the credit came from and went.
fn sums(stretch: Stretch, scenario: Scenario, is_last: Bool) -> Text {
  Stretch { opening, closing, bounds } = stretch
  served = stretch.end() - stretch.start()
  used = stretch.credit_used()
  days = "  {wording.days(bounds.full_end - stretch.start())} = {served.with_commas()} in custody"
    + " + {used.with_commas()} of credit\n"
  if opening.in_hand == 0 and closing.earned == opening.earned { return days }

  good_time = scenario.good_time_before(stretch.end(), opening.earning_since)
    - scenario.good_time_before(stretch.start(), opening.earning_since)
  programs = closing.earned - opening.earned - good_time
  carried = if opening.in_hand > 0 { "{opening.in_hand.with_commas()} carried over + " } else { "" }
  fate = if scenario.credit_carries_over and not is_last { "carried over" } else { "unused" }
  "{days}  Credit: {carried}{good_time.with_commas()} good time + {programs.with_commas()} from programs"
    + " - {(closing.lost - opening.lost).with_commas()} lost"
    + " = {used.with_commas()} used + {stretch.credit_left().with_commas()} {fate}\n"
}

fn with_minimum(length: Str, minimum: Int) -> Text {
  if minimum == 0 { "{length}\n" } else { "{length}, with a minimum of {minimum.with_commas()}\n" }
}

fn heading(name: Str, start: Day, end: Day, minimum: Int) -> Text {
  with_minimum("  {name}: {wording.days(end - start)} from {wording.date(start)}", minimum)
}

// The totals, and then each term's own days.
fn describe_added_up(groups: [Group], start: Day) -> Text {
  var total = Total { start }, lines = ""
  for number, group in groups {
    for at, term in group.terms {
      keyword = if at > 0 { "with " } else if number > 0 { "then " } else { "" }
      days = wording.days(total.days_of(term.length))
      lines += with_minimum("    {keyword}{term.name}: {days}", total.minimum_of(term))
    }

    total.add(group)
  }

  heading("Added up", start, total.end(), total.minimum) + lines
}

fn describe(sentence: [Group], start: Day) -> Text {
  [group] = sentence else return describe_added_up(sentence, start)
  var lines = ""
  for term in group.terms {
    lines += heading(term.name, start, term.length.end(start), term.minimum_end(start) - start)
  }

  lines
}

pub fn write(sequences: [Sequence], scenario: Scenario, spacing: Spacing) -> Text {
  var text = ""
  for number, sequence in sequences {
    if number > 0 { text += "\n  At the same time, from the first day:\n" }
    for at, stretch in sequence.serve(scenario) {
      text += if at == 0 { "\n" } else { "\n  Then:\n" }
      text += describe(sequence.sentence(at), stretch.start())
      if stretch.end() > stretch.start() { text += "\n{day_by_day(stretch, scenario, spacing)}\n" }
      text += sums(stretch, scenario, is_last: at == sequence.sentence_count() - 1)
    }
  }

  text
}

// What follows the last sums, if the release was moved from the last day in the tables.
pub fn weekend_credit(last_day: Day, release: Day) -> Text {
  if release == last_day { return "" }
  "\n  Release moves from {wording.date(last_day)} to {wording.date(release)}, "
    + "for {wording.days(last_day - release)} of weekend credit.\n"
}
