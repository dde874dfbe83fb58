import sim
import ./case_file
import ./drawn
import ./model
import ./phrases
import ./results
import ./shorthand { case_of }

fn report_on(lines: Str) -> Text { write(case_of(lines)) }

test "each verdict is worded for the right offer" {
  (a, b, verdict) = each(
    (100, 110, `"A" is shorter than "B" under every tested assumption, by 10 days.`),
    (110, 40, `"B" is shorter than "A" under every tested assumption, by 60 to 70 days.`),
    (40, 45, `"A" is never longer than "B" under the tested assumptions.`),
    (45, 40, `"B" is never longer than "A" under the tested assumptions.`),
    (90, 90, `"A" and "B" end on the same day under every tested assumption.`),
  )
  report = report_on("disputed: 49 days|offer: A|term a: {a} days|offer: B|term b: {b} days")
  expect report.contains(verdict)
}

test "when it depends, the report shows what favors each offer" {
  report = report_on(
    "disputed: 5 days|offer: A|term a: 100 days|served: 0 or 30 days"
      + "|offer: B|term b: 90 days|served: 0 to 2 days"
  )
  expected = """
      Between "A" and "B", it depends on the assumptions.
      "A" can end up to 20 days sooner, and "B" up to 12 days sooner.

                       Best for A        Best for B
      Disputed days    0 days            0 days
      Days served (A)  30 days           0 days
      Days served (B)  0 days            2 days
      Release under A  Sun May 9, 2027   Tue Jun 8, 2027
      Release under B  Sat May 29, 2027  Thu May 27, 2027
    """
  expect report.contains(expected)
}

test "three offers are compared in pairs" {
  report = report_on("offer: A|term a: 2 days|offer: B|term b: 3 days|offer: C|term c: 1 day")
  for pair in [`"A" is shorter than "B"`, `"C" is shorter than "A"`, `"C" is shorter than "B"`] {
    expect report.contains(pair)
  }
}

// Burglary is paid for after 731 days, and Firearm after 762. The loss falls between those.
test "terms joined by \"with\" share one account, and separate ones each keep their own" {
  report = report_on(
    "good time: 15 days per 30|loss fight: 90 days, on day 750"
      + "|offer: Joined|term Burglary: 3 years|with Firearm: 25 months, minimum 100%"
      + "|offer: Separate|term Burglary: 3 years|term Firearm: 25 months, minimum 100%"
  )
  expect report.contains(`ONLY RELEASE for "Joined": Sun Apr 29, 2029`)
  expect report.contains(`ONLY RELEASE for "Separate": Sat Mar 31, 2029`)
}

test "assumptions are ranked by how far each can move the date" {
  report = report_on(
    "disputed: 1 to 4 days|offer: A|term a: 100 days|loss l: 0 days, on day 3 or 4"
      + "|program p: wait 0 to 100 by 50 days, takes 1 day, earns 0 or 30 days|offer: B|term b: 1 day"
  )
  expected = """
    WHAT MATTERS MOST for "A"

      Assumption     Tested                    Alone, it moves the date by
      Wait for p     0 to 100 days (3 values)  up to 30 days
      Credit for p   0 or 30 days              up to 30 days
      Disputed days  1 to 4 days               up to 3 days
      Day of l       day 3 or 4                nothing
    """
  expect report.contains(expected)
  expect report_on("offer: A|term a: 1 day").contains("Nothing was entered as uncertain.")
}

test "an offer is called shorter just when no pair of matching combinations says otherwise" (
  _seed: u32,
) {
  text = drawn.any_close_offers()
  trace(text)
  case = case_file.parse(text)
  [a, b] = case.offers else panic("there are two offers")
  var leads = List<Int>()
  for i in 0..a.rules.combinations() {
    for j in 0..b.rules.combinations() {
      if a.rules.values_at(i)[..case.shared] == b.rules.values_at(j)[..case.shared] {
        leads.push(b.plain_release(j) - a.plain_release(i))
      }
    }
  }

  report = write(case)
  expect report.contains(`"A" is shorter`) == leads.all(lead => lead > 0)
  expect report.contains(`"B" is shorter`) == leads.all(lead => lead < 0)
  expect report.contains("it depends")
    == (leads.any(lead => lead > 0) and leads.any(lead => lead < 0))
}

test "the first and last of the model's dates each get a calendar" (_seed: u32) {
  made_up = model.any_case()
  trace(made_up.text)
  dates = made_up.release_dates().sorted().map(date => wording.date(phrases.date(date)))
  (earliest, latest) = (dates[0], dates[dates.size - 1])
  report = write(case_file.parse(made_up.text))
  if earliest == latest {
    expect report.contains("ONLY RELEASE for \"A\": {earliest}")
  } else {
    expect report.contains("EARLIEST RELEASE for \"A\": {earliest}")
    expect report.contains("LATEST RELEASE for \"A\": {latest}")
  }
}

// The proofs stop at the survey's results, so this follows those onto the page.
test "the dates and gaps that are printed are the plain version's" (_seed: u32) {
  set_time_limit(120s)
  text = drawn.any_case()
  trace(text)
  case = case_file.parse(text)
  expected = results.plain(case)
  lines = write(case).lines().map(line => line.words().list().join(" "))
  for at, offer in case.offers {
    Range { earliest, latest } = expected.summaries[at].range
    dates = [earliest, latest].map(found => wording.date(case.sentencing + found.delay)).join(" ")
    delays = [earliest, latest].map(found => Int(found.delay).with_commas()).join(" to ")
    expect lines.has("{offer.name} {dates} {delays} {offer.rules.combinations().with_commas()}")
  }

  verdicts =
    lines.filter(line => line.contains("tested assumption") or line.contains("can end up to"))
  var said = List<Text>()
  for at, (first, second) in case.pairs() {
    Comparison { best_for_first, best_for_second, .. } = expected.comparisons[at]
    said.append(
      verdict_lines("\"{first}\"", "\"{second}\"", best_for_second.lead(), best_for_first.lead())
    )
  }

  expect verdicts == said
}

// What's said of two offers, if `a` ends from `least` to `most` days sooner than `b`.
fn verdict_lines(a: Str, b: Str, least: Int, most: Int) -> List<Text> {
  if least < 0 and most <= 0 { return verdict_lines(b, a, -most, -least) }
  up_to = most.with_noun("day")
  if least < 0 {
    return ["{a} can end up to {up_to} sooner, and {b} up to {(-least).with_noun("day")} sooner."]
  }

  if most == 0 {
    return ["{a} and {b} end on the same day under every tested assumption."]
  }

  if least == 0 {
    return [
      "{a} is never longer than {b} under the tested assumptions.",
      "It can end up to {up_to} sooner, but under some they end on the same day.",
    ]
  }

  from = if least < most { "{least.with_commas()} to " } else { "" }
  ["{a} is shorter than {b} under every tested assumption, by {from}{up_to}."]
}

test "a worked calendar runs to the date above it, or the one that moved there, and no further" (
  _seed: u32,
) {
  text = drawn.any_case()
  trace(text)
  case = case_file.parse(text)
  walked = Walked { offer: case.offers[0], summary: survey.run(case).summaries[0] }
  unmoved = Offer { ..case.offers[0], moves_to_friday: false }
  for found in [walked.summary.range.earliest, walked.summary.range.latest] {
    page = worked_calendar(walked, "A", found, :day)
    rows = page.lines().map(line => line.trim())
    release = case.sentencing + found.delay
    last_day = case.sentencing + unmoved.plain_release(found.combination)
    expect last_day == case.sentencing
      or rows.any(row => row.starts_with(wording.date(last_day)) and row.ends_with("Last day"))
    expect not rows.any(row => row.starts_with(wording.date(last_day + 1)))

    move = "Release moves from {wording.date(last_day)} to {wording.date(release)}"
    expect rows.filter(row => row.starts_with("Release")).map(row => "{row}")
      == match last_day - release {
        0 => List<Text>()
        1 => ["{move}, for 1 day of weekend credit."]
        else => ["{move}, for 2 days of weekend credit."]
      }
  }
}

test "a sentence that's already served, and ones at the ends of the calendar" {
  expect report_on("served: 99 days|offer: A|term a: 30 days").contains("Nothing is left to serve")
  for date in ["0000-01-01", "9999-11-29"] {
    case = case_of("offer: A|term a: 1 month", sentencing: date)
    expect write(case, :day).contains("Last day")
  }
}

test "a calendar ends by saying how its release moved" {
  (days, ending) = each(
    (8, "8 days = 8 in custody + 0 of credit\n"),
    (
      9,
      "9 days = 9 in custody + 0 of credit\n\n"
        + "  Release moves from Sat Mar 13, 2027 to Fri Mar 12, 2027, for 1 day of weekend credit.\n",
    ),
    (
      3,
      "3 days = 3 in custody + 0 of credit\n\n"
        + "  Release moves from Sun Mar 7, 2027 to Fri Mar 5, 2027, for 2 days of weekend credit.\n\n"
        + "  Nothing is left to serve after the day of sentencing.\n",
    ),
  )
  var case = case_of("offer: A|term a: {days} days", sentencing: "2027-03-05")
  case.offers[0].moves_to_friday = true
  expect write(case).ends_with(ending)
}

// Both would end on Sun May 30, but only one has a minimum that runs through the Saturday.
test "a minimum keeps a weekend release from moving, so the other offer is shorter" {
  report = report_on(
    "weekend release moves to Friday: yes|offer: A|term a: 91 days, minimum 90 days"
      + "|offer: B|term b: 91 days, minimum 89 days"
  )
  expect report.contains(`ONLY RELEASE for "A": Sun May 30, 2027`)
  expect report.contains(`ONLY RELEASE for "B": Fri May 28, 2027`)
  expect report.contains(`"B" is shorter than "A" under every tested assumption, by 2 days.`)
  expect report.count("weekend credit") == 1
}

test "dates that move to the same Friday tie, so the lowest values are shown" {
  report =
    report_on("weekend release moves to Friday: yes|disputed: 0 to 2 days|offer: A|term a: 91 days")
  expect report.contains(`ONLY RELEASE for "A": Fri May 28, 2027`)
  expect report.contains("Disputed days  0 to 2 days  nothing")
  expect report.contains("One way to get this date:\n\n  Disputed days  0 days")
}

// Either yes is enough to finish b before c, whose minimum then decides the date.
test "a tie between the two questions goes to time served earning nothing, wherever they are" {
  var lines: List<Str> = [
    "served: 10 days",
    "good time: 1 day per 1",
    "program p: wait 0 days, takes 1 day, earns 25 days",
  ]
  for line in ["time served earns good time: unsure", "leftover credit carries over: unsure"] {
    if each(true, false) { lines.insert(each(0..=lines.size), line) }
  }

  report = report_on(
    "{lines.join("|")}|offer: A|term a: 20 days|then b: 40 days|term c: 25 days, minimum 100%"
  )
  expected = """
    EARLIEST RELEASE for "A": Mon Mar 15, 2027

      One way to get this date:

      Time served earns good time   no
      Leftover credit carries over  yes
    """
  expect report.contains(expected)
}

// A line with a "?" for each value that's uncertain, and the labels of those.
type Form { line: Text, labels: List<Text> = [] }

const questions: List<Form> = [
  Form { line: "time served earns good time: ?", labels: ["Time served earns good time"] },
  Form { line: "leftover credit carries over: ?", labels: ["Leftover credit carries over"] },
]

const other_forms: List<Form> = [
  Form { line: "consecutive terms are added up: ?", labels: ["Consecutive terms are added up"] },
  Form { line: "good time: ? days per 4", labels: ["Good time per 4 days"] },
  Form { line: "disputed: ? days", labels: ["Disputed days"] },
  Form {
    line: "program p: wait ? days, takes 1 day, earns ? days",
    labels: ["Wait for p", "Credit for p"],
  },
  Form { line: "loss l: ? days, on day 4", labels: ["Credit lost for l"] },
]

// `low` and `high` are as a calendar shows them.
type Uncertain { label: Text, low: Text, high: Text }

fn Uncertain.any(form: Form, label: Str) -> Uncertain {
  if form.line.ends_with("?") { return Uncertain { label, low: "no", high: "yes" } }
  low = 2 + Sim.below(3)
  Uncertain { label, low: "{low} days", high: "{low + 1 + Sim.below(9)} days" }
}

fn Uncertain.both(self) -> Text {
  if @low == "no" { "unsure" } else { "{@high} or {@low}" }
}

fn filled_in(forms: [Form], values: Map<Text, Text>) -> Text {
  var lines = forms.map(form => form.line).join("|")
  for label in forms.flat_map(form => form.labels) {
    value = values.get(label) else panic("each label has a value")
    (before, some(after)) = lines.cut('?') else panic("each label has a place")
    lines = "{before}{value.replace(" days", "")}{after}"
  }

  lines
}

// Each combination is entered as a case of its own, so nothing here depends on how they're
// numbered.
test "a tie goes by time served earning, then carry-over, and then the order of entry" (
  _seed: u32,
) {
  set_time_limit(120s)
  var rest = List<Form>()
  for form in other_forms { rest.insert(Sim.below(rest.size + 1), form) }
  in_order =
    (questions + rest).flat_map(form => form.labels.map(label => Uncertain.any(form, label)))

  above_offer = Sim.below(rest.size + 1)
  rest.insert(above_offer, Form {
    line: "offer: A|term a: {1 + Sim.below(20)} days|then b: {5 + Sim.below(9)} days, "
      + "minimum {Sim.below(6)} days",
  })

  // Each question is left out, or goes anywhere above the offer.
  var entered = copy rest
  for question in questions {
    offer_at = entered.find_where(form => form.labels.is_empty()) else panic("there's an offer")
    if Sim.below(4) > 0 { entered.insert(Sim.below(offer_at + 1), question) }
  }

  lines = filled_in(entered, Map.of(in_order, one => (one.label, one.both())))
  trace(lines)

  var combinations: List<List<(Text, Text)>> = [[]]
  for one in in_order {
    combinations = combinations.flat_map(start => [
      start + [(one.label, one.low)],
      start + [(one.label, one.high)],
    ])
  }

  delays = combinations.map(chosen => {
    certain = filled_in(questions + rest, Map.of_pairs(chosen)).replace("disputed", "served")
    case_of(certain).offers[0].plain_release(0)
  })

  var expected = [delays.min(), delays.max()].map(extreme => {
    first = delays.find_where(delay => delay == extreme) else panic("some combination gives it")
    combinations[first].map(((label, value)) => "{label} {value}")
  })

  expected.dedup()  // An only release has one calendar.
  report = report_on(lines)
  calendars = report.split_text("One way to get this date:\n\n").list()[1..]
  tables = calendars.map(calendar => calendar.cut_text("\n\n").0.lines())
  expect tables.map(rows => rows.map(row => row.words().list().join(" "))) == expected
}
