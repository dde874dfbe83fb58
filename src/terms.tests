fn day(text: Str) -> Day { (Date.parse(text) else panic("not a date")).day_number() }

fn last_day(length: Length, start: Str) -> Text { "{date_of(length.end(day(start)) - 1)}" }

test "a year has 366 days when it holds a leap day" {
  year = Length { months: 12 }
  expect last_day(year, "2027-03-01") == "2028-02-29"
  expect last_day(Length { days: 365 }, "2027-03-01") == "2028-02-28"
  expect year.end(day("2099-03-01")) - day("2099-03-01") == 365
  expect year.end(day("1999-03-01")) - day("1999-03-01") == 366
}

test "a month that lacks the starting day is served to its end" {
  expect last_day(Length { months: 1 }, "2027-01-28") == "2027-02-27"
  expect last_day(Length { months: 1 }, "2027-01-31") == "2027-02-28"
  expect last_day(Length { months: 1 }, "2028-01-31") == "2028-02-29"
  expect last_day(Length { months: 12 }, "2028-02-29") == "2029-02-28"
  expect last_day(Length { months: 1, days: 1 }, "2027-01-31") == "2027-03-01"
}

test "a later start never gives an earlier end" {
  length = Length { months: each(1, 6, 12, 13) }
  for start in day("2027-01-01")..day("2029-01-01") {
    expect length.end(start) <= length.end(start + 1)
  }
}

test "a share is rounded up" {
  term = Term { name: "a", length: Length { days: 365 }, minimum: :share(85) }
  expect term.minimum_end(0) == 311
}

test "the longest term and the longest minimum bound a group" {
  long = Term { name: "a", length: Length { days: 90 }, minimum: :fixed(Length { days: 10 }) }
  flat = Term { name: "b", length: Length { days: 60 }, minimum: :share(100) }
  expect Group { terms: [long, flat] }.bounds(5) == Bounds { minimum_end: 65, full_end: 95 }
}

test "a minimum that outlasts its term wins" {
  term = Term { name: "a", length: Length { days: 365 }, minimum: :fixed(Length { months: 12 }) }
  start = day("2028-01-01")
  expect Group { terms: [term] }.bounds(start).full_end == start + 366
}
