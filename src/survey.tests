import ./case_file
import ./drawn
import ./shorthand { case_of }

// A case that's small enough for the plain version seldom has a tile narrowed, unless that's
// forced.
fn expect_plain_results(case: Case) {
  expected = results.plain(case)
  expect run(case) == expected
  expect run(case, narrow_from: 0) == expected
}

test "the results are the plain version's, down to which combination is shown" (_seed: u32) {
  set_time_limit(120s)
  text = drawn.any_dense_case()
  trace(text)
  expect_plain_results(case_file.parse(text))
}

test "so are they for any date, length, minimum, range and answer" (_seed: u32) {
  set_time_limit(120s)
  text = drawn.any_case()
  trace(text)
  expect_plain_results(case_file.parse(text))
}

const example: [u8] = embed "../examples/burglary.txt"

test "the example's results are the plain version's" {
  set_time_limit(120s)
  case = case_file.parse(example.utf8() else panic("it's text"))
  expect run(case) == results.plain(case)
}

test "more cells than one job holds, ending in a part of a batch" {
  set_time_limit(120s)
  case = case_of(
    "served: 0 to 12 days|time served earns good time: no|loss l: 1 to 7 days, on day 3 to 7|offer: A|term a: 20 days"
      + "|good time: 1 or 2 days per 4|program p: wait 4 to 12 days, takes 2 days, earns 1 to 3 days"
      + "|then c: 2 days|offer: B|term b: 16 days|good time: 0 days per 30"
  )
  cells = plans_for(case)[0][0].narrowed(0).grid.cells_per_carry_over()
  expect cells > lanes.job_size and cells % 64 != 0
  expect run(case) == results.plain(case)
}

test "a release on each side of what 16 bits can hold" {
  days = each(65_536, 65_537)
  case = case_of("disputed: 3 days|offer: A|term a: {days} days|offer: B|term b: 9 days")
  expect run(case).summaries[0].range.latest.delay == days - 1
  expect run(case) == results.plain(case)
}

test "a loss of nothing, and rates on both sides of what a lane can hold" {
  case = case_of(
    "served: 0 or 5 days|loss l: 0 days, on day 3 or 4|offer: A|term a: 500 days, minimum 9 days"
      + "|then b: 9 days|good time: 1 or 3000000 days per 1|offer: B|term b: 99 days"
      + "|good time: 0 days per 30"
  )
  expect_plain_results(case)
}

test "programs and losses count when a loss is too large for a lane" {
  case = case_of(
    "disputed: 4 days|program p: wait 2 or 9 days, takes 3 days, earns 0 or 8 days|offer: A"
      + "|term a: 20 days|then b: 9 days|loss l: 3 or 3652425 days, on day 6 or 13"
      + "|loss m: 1 day, on day 15|offer: B|term b: 25 days"
  )
  expect_plain_results(case)
}

// Each minimum is the first month, which has 28 days from February 1, and 31 from January 22.
test "thousands of added-up minimums that each change with the first day" {
  set_time_limit(120s)
  term = "a: 28 days, minimum 1 month\n"
  case = case_file.parse(
    "sentencing: 2027-02-01\ndisputed: 10 days\nconsecutive terms are added up: yes\n"
      + "offer: A\nterm {term}{"then {term}".repeat(10_999)}"
  )
  found = run(case)
  expect found.summaries[0].range.earliest.delay == 11_000 * 28 - 1
  expect found.summaries[0].range.latest.delay == 11_000 * 31 - 10 - 1
  expect found == results.plain(case)
}

// The first term can only end early, and the added-up sentence only late. So each reading tells
// apart the days of one program, and merges those of the other.
test "the two answers on adding up are weighed where their grids differ" {
  set_time_limit(120s)
  rules = "consecutive terms are added up: unsure|good time: 0 or 1 days per 9"
    + "|program p: wait 0 to 29 days, takes 1 day, earns 0 or 12 days"
    + "|program q: wait 30 to 69 days, takes 1 day, earns 25 days"
  terms = "term a: 30 days|then b: 50 days, minimum 90%"
  case = case_of(each("{rules}|offer: A|{terms}", "offer: A|{rules}|{terms}"))
  [no, yes] = plans_for(case)[0] else panic("there are two readings")
  fine = grid.cell_count(grid.finer_than_both(no.grid, yes.grid))
  expect fine > max(grid.cell_count(no.grid.axes), grid.cell_count(yes.grid.axes))

  expect_plain_results(case)
}

test "adding up is unsure, with a rate that's too large for a lane and a release past 16 bits" {
  case = case_of(
    "disputed: 3 days|consecutive terms are added up: unsure|good time: 0 or 3000000 days per 1"
      + "|offer: A|term a: 90 years|then b: 90 years, minimum 1 month|offer: B|term b: 9 days"
  )
  expect run(case) == results.plain(case)
}
