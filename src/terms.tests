fn day(text: Str) -> Day { (Date.parse(text) else panic("not a date")).day_number() }

fn last_day(length: Length, start: Str) -> Text { "{date_of(length.end(day(start)) - 1)}" }

test "a year has 366 days when it holds a leap day" {
  year = Length { months: 12 }
  expect last_day(year, "2027-03-01") == "2028-02-29"
  expect last_day(Length { days: 365 }, "2027-03-01") == "2028-02-28"
  expect year.end(day("2099-03-01")) - day("2099-03-01") == 365
  expect year.end(day("1999-03-01")) - day("1999-03-01") == 366
}

test "a month that lacks the starting day is served to its end" {
  expect last_day(Length { months: 1 }, "2027-01-28") == "2027-02-27"
  expect last_day(Length { months: 1 }, "2027-01-31") == "2027-02-28"
  expect last_day(Length { months: 1 }, "2028-01-31") == "2028-02-29"
  expect last_day(Length { months: 12 }, "2028-02-29") == "2029-02-28"
  expect last_day(Length { months: 1, days: 1 }, "2027-01-31") == "2027-03-01"
}

test "a later start never gives an earlier end" {
  length = Length { months: each(1, 6, 12, 13) }
  for start in day("2027-01-01")..day("2029-01-01") {
    expect length.end(start) <= length.end(start + 1)
  }
}

test "a share is rounded up" {
  term = Term { name: "a", length: Length { days: 365 }, minimum: :share(85) }
  expect term.minimum_end(0) == 311
}

test "the longest term and the longest minimum bound a group" {
  long = Term { name: "a", length: Length { days: 90 }, minimum: :fixed(Length { days: 10 }) }
  flat = Term { name: "b", length: Length { days: 60 }, minimum: :share(100) }
  expect Group { terms: [long, flat] }.bounds(5) == Bounds { minimum_end: 65, full_end: 95 }
}

test "a minimum that outlasts its term wins" {
  term = Term { name: "a", length: Length { days: 365 }, minimum: :fixed(Length { months: 12 }) }
  start = day("2028-01-01")
  expect Group { terms: [term] }.bounds(start).full_end == start + 366
}

fn term_of(months: Count, days: Count, minimum: Minimum = :share(0)) -> Term {
  Term { name: "a", length: Length { months, days }, minimum }
}

// The days of the minimum, and of the whole sentence.
fn added_up(start: Str, groups: [List<Term>]) -> (Int, Int) {
  Bounds { minimum_end, full_end } = bounds(groups.map(terms => Group { terms }), day(start))
  (minimum_end - day(start), full_end - day(start))
}

test "terms that are added up are measured from the first day, months first" {
  expect added_up("2027-08-31", [[term_of(6, 0)], [term_of(6, 0)]]) == (0, 366)
  expect added_up("2027-01-25", [[term_of(0, 10)], [term_of(1, 0)]]) == (0, 41)
}

test "of terms that run together, the one that adds most goes into the total" {
  either: List<Term> = [term_of(1, 0), term_of(0, 30)]
  expect added_up("2027-01-01", [[term_of(1, 0)], either]) == (0, 31 + 30)
  expect added_up("2027-02-01", [[term_of(1, 0)], either]) == (0, 28 + 31)

  // April ties with 30 days. The month counts, so the next term is May, and not April again.
  expect added_up("2027-04-01", [each(either, either.reversed()), [term_of(1, 0)]]) == (0, 30 + 31)
}

test "each minimum is measured in its term's place, and each group's longest counts" {
  month: Minimum = :fixed(Length { months: 1 })
  expect added_up("2027-01-01", [[term_of(1, 0)], [term_of(2, 0, month)]]) == (28, 90)
  expect added_up("2027-01-01", [[term_of(0, 3, :share(50))], [term_of(0, 3, :share(50))]])
    == (4, 6)

  together: List<Term> = [term_of(0, 90, :share(10)), term_of(0, 20, :share(100))]
  expect added_up("2027-01-01", [together, together]) == (40, 180)
}

test "a minimum only wins if the sum of them outlasts the whole sentence" {
  year = term_of(0, 365, :fixed(Length { months: 12 }))
  expect added_up("2028-01-01", [[year], [term_of(0, 30)]]) == (366, 395)
  expect added_up("2028-01-01", [[year], [term_of(0, 30, :share(100))]]) == (396, 396)
}
