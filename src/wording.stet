// How dates, numbers and tables are written for the reader.
import time
import unicode { Align }
import ./offers { Assumption, Unit }
import ./terms { Day }

const weekdays: [Str; 7] = ["Mon", "Tue", "Wed", "Thu", "Fri", "Sat", "Sun"]

pub fn date(day: Day) -> Text {
  on = terms.date_of(day)
  month = time.month_names[on.month - 1].first_bytes(3)
  "{weekdays[on.weekday() - 1]} {month} {on.day}, {on.year}"
}

pub fn days(count: Int) -> Text { count.with_noun("day") }

// Both ends are counts of days.
pub fn days_between(low: Int, high: Int) -> Text {
  if low == high { days(low) } else { "{low.with_commas()} to {days(high)}" }
}

pub fn value(unit: Unit, number: Int) -> Text {
  match unit {
    :days => days(number)
    :day_of_sentence => "day {number.with_commas()}"
    :yes_or_no => if number == 1 { "yes" } else { "no" }
  }
}

pub fn tested_values(assumption: Assumption) -> Text {
  low = assumption.values[0]
  high = assumption.values[assumption.values.size - 1]
  joiner = if assumption.values.size == 2 { "or" } else { "to" }
  span = match assumption.unit {
    :days => "{low.with_commas()} {joiner} {days(high)}"
    :day_of_sentence => "day {low.with_commas()} {joiner} {high.with_commas()}"
    :yes_or_no => "yes or no"
  }

  has_gaps = 2 < assumption.values.size <= high - low
  if has_gaps { "{span} ({assumption.values.size.with_commas()} values)" } else { span }
}

pub fn columns(rows: [List<Text>], alignments: [Align]) -> Text {
  unicode.format_table(rows, alignments).lines().map(line => "  {line}\n").join("")
}

expect date(0) == "Thu Jan 1, 1970"
expect date(21_243) == "Tue Feb 29, 2028"
expect columns([["a", "1"], ["bc", "23"]], [:left, :right]) == "  a    1\n  bc  23\n"
