// Reads the small phrases that a case file's lines are made of. Each is trimmed and in lower case.
import time { Date }
import ./offers { Values }
import ./terms { Count, Day, Length, Minimum, Percent, max_count }

// What's wrong with a line, in words for the person who wrote it.
pub data Mistake { message: Text }

pub fn mistake(take message: Text) -> Mistake { Mistake { message } }

pub fn expected(what: Str, found: Str) -> Mistake {
  Mistake { message: "expected {what}, but found \"{found}\"" }
}

pub fn count(word: Str) -> Count {
  if word.is_empty() or not word.bytes.all(byte => byte.is_digit()) {
    fail expected("a whole number", word)
  }

  if word.parse_digits(10) is some(number) and number <= max_count { return number }
  fail mistake("{word} is more than the calendar has days")
}

pub fn date(word: Str) -> Day {
  parsed = Date.parse(word) else fail expected("a real date, written like 2027-03-01", word)
  parsed.day_number()
}

// A run of days that includes both of its ends.
pub data Period { first: Day, last: Day }

pub fn period(text: Str) -> Period {
  (first, last) = match text.words().list() {
    [only] if Date.parse(only) is not none => fail mistake(
      "one date isn't enough: give both the first and the last day, as in "
        + "\"2026-10-12 to 2027-02-28\", even if they're the same"
    )
    [first, "to", last] => (date(first), date(last))
    else => fail expected("dates like \"2026-10-12 to 2027-02-28\"", text)
  }

  if last < first { fail mistake("\"{text}\" ends before it begins") }
  Period { first, last }
}

// The end of a range is always tested, even if the steps pass over it.
fn range(low: Count, high: Count, step: Count) -> List<Count> {
  claim fails == (high < low or step == 0)
  claim if succeeds {
    every value: Count {
      result.has(value) == (value == high or low <= value < high and (value - low) % step == 0)
    }
  }

  if high < low { fail mistake("the range {low} to {high} runs backward") }

  if step == 0 { fail mistake("a range can't go by 0") }

  var values = List<Count>()
  for value in low..high by step { values.push(value) }
  values.push(high)
  values
}

// Numbers and ranges, joined by "or". They're returned in order, with no repeats.
pub fn values(text: Str) -> Values {
  var all = List<Count>()
  for choice in text.words().list().split_where(word => word == "or") {
    match choice {
      [only] => all.push(count(only))
      [low, "to", high] => all.append(range(count(low), count(high), 1))
      [low, "to", high, "by", step] => all.append(range(count(low), count(high), count(step)))
      else => fail expected("numbers like \"30\", \"0 or 30\" or \"0 to 90 by 30\"", text)
    }
  }

  all.sort()
  all.dedup()
  all
}

pub fn days(text: Str) -> Values {
  numbers = text.strip_suffix(" days") else text.strip_suffix(" day")
  values(numbers else fail expected("a number of days, like \"30 days\"", text))
}

// Such as "18 months" or "1 year 1 day".
pub fn length(text: Str) -> Length {
  words = text.words().list()
  not_a_length = expected("a length like \"2 years 6 months\" or \"90 days\"", text)
  if words.is_empty() { fail not_a_length }

  var months = 0, days_over = 0
  for pair in words.chunks(2) {
    match pair {
      [number, "year" | "years"] => months += 12 * count(number)
      [number, "month" | "months"] => months += count(number)
      [number, "day" | "days"] => days_over += count(number)
      else => fail not_a_length
    }
  }

  if max(months, days_over) > max_count { fail mistake("\"{text}\" is longer than the calendar") }

  Length { months, days: days_over }
}

pub fn minimum(text: Str) -> Minimum {
  digits = text.strip_suffix("%") else return :fixed(length(text))
  :share(Percent.of(count(digits.trim())) else fail expected("at most 100%", text))
}

const word_breaks = ascii_set(" ,;")

fn joins_numbers(word: Str) -> Bool { word is "to" | "or" | "by" }

// "0 or 30" and "1,000" are each one amount, but in "67 2" another begins at the 2.
fn is_one_amount(numbers: Str) -> Bool {
  words = numbers.words().list()
  words.count(word => not joins_numbers(word)) <= 1 + words.count(joins_numbers)
}

// Whether it begins with a date or with days, months or years, or is numbers that break off.
fn begins_with_amount(text: Str) -> Bool {
  words = text.split_in(word_breaks)
  at = words.find_where(word => word.parse_digits(10) is none and not joins_numbers(word))
    else return joins_numbers(words[words.size - 1])
  if Date.parse(words[at]) is not none { return at == 0 }

  numbers = text[..words[..at].sum(word => word.size + 1)]
  words[at].trim_suffix("s") is "day" | "month" | "year" and is_one_amount(numbers)
}

// A name may hold a colon inside a number, as in "1:24-cr-7". Any other is a slip, and would turn
// what was meant to count into part of the name.
pub fn check_name(name: Str) {
  for piece in name.split(':').list()[1..] {
    if not piece.cut(' ').0.bytes.any(byte => byte.is_digit()) or begins_with_amount(piece) {
      fail mistake("a line takes one colon, apart from any inside a number like 1:24-cr-7")
    }
  }
}

pub fn yes_or_no(text: Str) -> Values {
  match text {
    "no" => [0]
    "yes" => [1]
    "unsure" => [0, 1]
    else => fail expected("yes, no or unsure", text)
  }
}
