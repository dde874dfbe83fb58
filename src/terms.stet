// Terms of custody, and the days on which they can end.
part proofs/terms

import time { Date }
import ./rulebook

// A day as a count from January 1, 1970. A period's `end` is always the first day after it.
pub type Day = Int

pub const first_calendar_day = Date { year: 0, month: 1, day: 1 }.day_number()
pub const last_calendar_day = Date { year: 9999, month: 12, day: 31 }.day_number()

pub fn date_of(day: Day) -> Date { Date.from_day_number(day) }

// No length or count that fits on the calendar, which ends in the year 9999, is larger than this.
pub const max_count = 3_652_425

pub type Count = Int where 0 <= it <= max_count
pub type Percent = Int where 0 <= it <= 100

// A length as a court would state it. A year is twelve months.
pub data Length { months: Count = 0, days: Count = 0 }

// The months come first, and then the days. If the last month is too short to have the starting
// day, all of it is served: one month from January 31 runs through the last day of February.
pub fn Length.end(self, start: Day) -> Day {
  claim result == rulebook.length_end(self, start)

  first = date_of(start)
  same_day = first.plus_months(@months) else panic("the term was checked to fit on the calendar")
  proof months_on(first, same_day, @months)
  same_day.day_number() + Int(same_day.day < first.day) + @days
}

// The part of a term that has to be spent in custody, whatever credit is earned.
pub type Minimum = fixed(Length) | share(Percent)

pub data Term { name: Text, length: Length, minimum: Minimum = :share(0) }

pub fn Term.minimum_end(self, start: Day) -> Day {
  // A share of a term is rounded up to a whole day, and no further.
  claim if @minimum is :share(percent) {
    0 <= (result - start) * 100 - (@length.end(start) - start) * percent < 100
  }

  claim if @minimum is :fixed(length) { result == length.end(start) }
  claim result == rulebook.term_minimum_end(self, start)

  match @minimum {
    :fixed(length) => length.end(start)
    :share(percent) => start + ((@length.end(start) - start) * percent).ceil_div(100)
  }
}

// Terms that begin on the same day and run together.
pub data Group { terms: List<Term> }

// The group is no longer than this, whatever day it begins on.
pub fn Group.most_days(self) -> Int {
  var most = 0
  for term in @terms {
    minimum = if term.minimum is :fixed(length) { length } else { Length {} }
    for length in [term.length, minimum] { most = max(most, length.months * 31 + length.days) }
  }

  most
}

// When terms end with all the credit in the world, and with none.
pub data Bounds { minimum_end: Day, full_end: Day }

// The longest term and the longest minimum decide, and they may belong to different terms.
pub fn Group.bounds(self, start: Day) -> Bounds {
  claim result.minimum_end == rulebook.last_minimum_end(@terms, start)
  claim result.full_end == max(rulebook.longest_end(@terms, start), result.minimum_end)
  claim start <= result.minimum_end <= result.full_end
  claim every term in @terms {
    term.minimum_end(start) <= result.minimum_end and term.length.end(start) <= result.full_end
  }

  claim result.full_end == start or any term in @terms {
    result.full_end == max(term.length.end(start), term.minimum_end(start))
  }

  var minimum_end = start, full_end = start
  for at, term in @terms {
    invariant full_end == rulebook.longest_end(@terms[..at], start)

    minimum_end = max(minimum_end, term.minimum_end(start))
    full_end = max(full_end, term.length.end(start))
  }

  // A minimum of a year can outlast a term of 365 days, and then the minimum wins.
  Bounds { minimum_end, full_end: max(full_end, minimum_end) }
}

fn Length.plus(self, other: Length) -> Length {
  Length { months: @months + other.months, days: @days + other.days }
}

// The running total of groups that are added up, and the days of their minimums.
pub data Total { start: Day, length: Length = Length {}, minimum: Int = 0 }

pub spec fn Total.as_ruled(self) -> rulebook.Total {
  rulebook.Total { start: @start, months: @length.months, days: @length.days }
}

pub fn Total.end(self) -> Day { @length.end(@start) }

// The days that a length would add to the total.
pub fn Total.days_of(self, length: Length) -> Int {
  claim result == @as_ruled().days_of(length)

  @length.plus(length).end(@start) - @end()
}

// The days of a term's minimum, if the term came next.
pub fn Total.minimum_of(self, term: Term) -> Int {
  claim result == @as_ruled().minimum_of(term)

  match term.minimum {
    :fixed(length) => @days_of(length)
    :share(percent) => (@days_of(term.length) * percent).ceil_div(100)
  }
}

// Adds the group's longest term and its longest minimum. On a tie, more months make a term longer.
pub fn Total.add(edit self, group: Group) {
  spec before = (old self).as_ruled()
  claim @as_ruled() == before.plus(before.longest(group.terms))
  claim @minimum == old @minimum + before.longest_minimum(group.terms)

  var longest = Length {}, most_days = 0, minimum = 0
  for at, term in group.terms {
    invariant longest == before.longest(group.terms[..at]) and most_days == before.days_of(longest)
    invariant minimum == before.longest_minimum(group.terms[..at])

    days = @days_of(term.length)
    if (days, term.length.months) > (most_days, longest.months) {
      (longest, most_days) = (term.length, days)
    }

    minimum = max(minimum, @minimum_of(term))
  }

  @length = @length.plus(longest)
  @minimum += minimum
}

// A sentence is one group of terms, or several that are added up.
pub fn bounds(sentence: [Group], start: Day) -> Bounds {
  claim result.minimum_end == rulebook.minimum_end(sentence, start)
  claim result.full_end == rulebook.full_end(sentence, start)

  if sentence is [group] { return group.bounds(start) }

  var total = Total { start }
  for at, group in sentence {
    invariant total.as_ruled() == rulebook.total(sentence[..at], start)
    invariant total.minimum == rulebook.total_minimum(sentence[..at], start)

    total.add(group)
  }

  minimum_end = start + total.minimum
  Bounds { minimum_end, full_end: max(total.end(), minimum_end) }
}
