import sim
import ./case_file
import ./drawn
import ./shorthand { case_of }

fn any_values(low: Int, high: Int) -> Text {
  List.filled_by(sim.one_of([1, 1, 2, 3]), _ => "{low + Sim.below(high - low + 1)}").join(" or ")
}

fn any_credit() -> Text { "{sim.one_of(["", "0 or "])}{any_values(0, 12)} days" }

fn any_rule(name: Str) -> Text {
  sim.one_of([
    "",
    "disputed {name}: {Sim.below(9)} days|",
    "served {name}: {any_values(0, 20)} days|",
    "program {name}: wait {any_values(0, 40)} days, takes {any_values(1, 4)} days, "
      + "earns {any_credit()}|",
    "loss {name}: {any_credit()}, on day {any_values(1, 50)}|",
  ])
}

fn any_rate() -> Text {
  "good time: {any_values(0, 6)} days per {1 + Sim.below(9)}{sim.one_of(["", ", in blocks"])}|"
}

fn any_term(keyword: Str) -> Text {
  length = sim.one_of(["1 month", "{Sim.below(40)} days"])
  "{keyword} t: {length}, minimum {sim.one_of([0, 50, 100])}%|"
}

fn with_adding_up(rules: Str) -> Text {
  var lines = rules.split('|').map(line => "{line}|")
  lines.insert(Sim.below(lines.size), drawn.adding_up())
  lines.join("")
}

// Any rule may be shared or an offer's own, and the rate may come before or after the others.
fn any_case() -> Text {
  rates = drawn.any_rates()
  var lines = "{any_rule("a")}{if rates is :above_offers { any_rate() } else { "" }}{any_rule("b")}"
  adding = drawn.any_adding_up()
  if adding is :above_offers { lines = with_adding_up(lines) }
  lines += drawn.any_weekends()
  for number in 0..sim.one_of([1, 2, 2, 3]) {
    rate = if rates is :under_each { any_rate() } else { "" }
    own = "{any_rule("c")}{rate}{sim.one_of(["", any_rule("d")])}"
    lines += "offer: {number}|{if adding is :under_each { with_adding_up(own) } else { own }}"
    for keyword in drawn.term_keywords(most: 3) { lines += any_term(keyword) }
  }

  lines
}

// A case that's small enough for the plain version seldom has a tile narrowed, unless that's
// forced.
fn expect_plain_results(case: Case) {
  expected = results.plain(case)
  expect run(case) == expected
  expect run(case, narrow_from: 0) == expected
}

test "the results are the plain version's, down to which combination is shown" (_seed: u32) {
  lines = any_case()
  trace(lines)
  expect_plain_results(case_of(lines))
}

test "so are they for any date, length, minimum, range and answer" (_seed: u32) {
  set_time_limit(120s)
  text = drawn.any_case()
  trace(text)
  expect_plain_results(case_file.parse(text))
}

const example: [u8] = embed "../examples/burglary.txt"

test "the example's results are the plain version's" {
  set_time_limit(120s)
  case = case_file.parse(example.utf8() else panic("it's text"))
  expect run(case) == results.plain(case)
}

test "more cells than one job holds, ending in a part of a batch" {
  set_time_limit(120s)
  case = case_of(
    "served: 0 to 12 days|time served earns good time: no|loss l: 1 to 7 days, on day 3 to 7|offer: A|term a: 20 days"
      + "|good time: 1 or 2 days per 4|program p: wait 4 to 12 days, takes 2 days, earns 1 to 3 days"
      + "|then c: 2 days|offer: B|term b: 16 days|good time: 0 days per 30"
  )
  cells = plans_for(case)[0][0].narrowed(0).grid.axes[0].run
  expect cells > lanes.job_size and cells % 64 != 0
  expect run(case) == results.plain(case)
}

test "a release on each side of what 16 bits can hold" {
  days = each(65_536, 65_537)
  case = case_of("disputed: 3 days|offer: A|term a: {days} days|offer: B|term b: 9 days")
  expect run(case).summaries[0].range.latest.delay == days - 1
  expect run(case) == results.plain(case)
}

test "a loss of nothing, and rates on both sides of what a lane can hold" {
  case = case_of(
    "served: 0 or 5 days|loss l: 0 days, on day 3 or 4|offer: A|term a: 500 days, minimum 9 days"
      + "|then b: 9 days|good time: 1 or 3000000 days per 1|offer: B|term b: 99 days"
      + "|good time: 0 days per 30"
  )
  expect_plain_results(case)
}

test "programs and losses count when a loss is too large for a lane" {
  case = case_of(
    "disputed: 4 days|program p: wait 2 or 9 days, takes 3 days, earns 0 or 8 days|offer: A"
      + "|term a: 20 days|then b: 9 days|loss l: 3 or 3652425 days, on day 6 or 13"
      + "|loss m: 1 day, on day 15|offer: B|term b: 25 days"
  )
  expect_plain_results(case)
}

// Each minimum is the first month, which has 28 days from February 1, and 31 from January 22.
test "thousands of added-up minimums that each change with the first day" {
  set_time_limit(120s)
  term = "a: 28 days, minimum 1 month\n"
  case = case_file.parse(
    "sentencing: 2027-02-01\ndisputed: 10 days\nconsecutive terms are added up: yes\n"
      + "offer: A\nterm {term}{"then {term}".repeat(10_999)}"
  )
  found = run(case)
  expect found.summaries[0].range.earliest.delay == 11_000 * 28 - 1
  expect found.summaries[0].range.latest.delay == 11_000 * 31 - 10 - 1
  expect found == results.plain(case)
}

// The first term can only end early, and the added-up sentence only late. So each reading tells
// apart the days of one program, and merges those of the other.
test "the two answers on adding up are weighed where their grids differ" {
  set_time_limit(120s)
  rules = "consecutive terms are added up: unsure|good time: 0 or 1 days per 9"
    + "|program p: wait 0 to 29 days, takes 1 day, earns 0 or 12 days"
    + "|program q: wait 30 to 69 days, takes 1 day, earns 25 days"
  terms = "term a: 30 days|then b: 50 days, minimum 90%"
  case = case_of(each("{rules}|offer: A|{terms}", "offer: A|{rules}|{terms}"))
  [no, yes] = plans_for(case)[0] else panic("there are two readings")
  fine = grid.cell_count(grid.finer_than_both(no.grid, yes.grid))
  expect fine > max(grid.cell_count(no.grid.axes), grid.cell_count(yes.grid.axes))

  expect_plain_results(case)
}

test "adding up is unsure, with a rate that's too large for a lane and a release past 16 bits" {
  case = case_of(
    "disputed: 3 days|consecutive terms are added up: unsure|good time: 0 or 3000000 days per 1"
      + "|offer: A|term a: 90 years|then b: 90 years, minimum 1 month|offer: B|term b: 9 days"
  )
  expect run(case) == results.plain(case)
}
