test "values are numbers and ranges" {
  expect days("1 day") == [1]
  expect days("60 or 0 days") == [0, 60]
  expect days("3 to 6 days") == [3, 4, 5, 6]
  expect days("0 or 5 to 5 or 5 days") == [0, 5]
  expect days("0 to 100 by 30 days") == [0, 30, 60, 90, 100]
}

test "a range holds both of its ends, and nothing beyond them" (low: u8, width: u8, step: u8) {
  high = Int(low) + width
  found = values("{low} to {high} by {Int(step) + 1}")
  expect found.first() == Int(low) and found.last() == high and found.is_sorted()
}

test "every number and range that's joined by \"or\" is kept, once" (parts: List<(u8, u8, u8)>) {
  var choices: List<Text> = ["7"], expected = Set.of([7])
  for (low, width, step) in parts {
    choices.push("{low} to {Int(low) + width} by {Int(step) + 1}")
    for past in 0..=Int(width) {
      if past == width or past % (Int(step) + 1) == 0 { expected.add(low + past) }
    }
  }

  expect values(choices.join(" or ")).map(value => Int(value)) == expected.keys().sorted()
}

test "values that make no sense are refused" {
  text = each(
    "",
    "days",
    "30",
    "30 weeks",
    "-1 days",
    "1.5 days",
    "9 to 3 days",
    "1 to 9 by 0 days",
    "or 1 days",
    "1 or days",
    "1 2 days",
    "3652426 days",
    "99999999999999999999 days",
  )
  expect days(text) fails Mistake { .. }
}

test "lengths and minimums" {
  expect length("2 years 6 months") == Length { months: 30 }
  expect length("1 year 1 day") == Length { months: 12, days: 1 }
  expect length(each("", "2", "2 years 6", "two years", "3000000 years")) fails Mistake { .. }
  expect minimum("85%") == :share(85)
  expect minimum("90 days") == :fixed(Length { days: 90 })
  expect minimum(each("101%", "%", "85")) fails Mistake { .. }
}

test "a period includes both of its ends" {
  expect period("1970-01-02 to 1970-01-04") == Period { first: 1, last: 3 }
  expect period("1970-01-02 to 1970-01-02") == Period { first: 1, last: 1 }
  expect period(each("1970-01-02", "2027-02-29", "3/1/27")) fails Mistake { .. }
  expect period(each("2027-02-29 to 2027-03-01", "2027-03-02 to 2027-03-01")) fails Mistake { .. }
}
