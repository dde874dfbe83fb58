// The rules for counting days, as spec functions. None of this runs. It's what the plain version
// and the fast one are both proved to work out, so it's the file to check against NOTES.md.
import time
import ./terms { Length, Term }

// Months are numbered from January of the year 0.
pub spec fn days_in_month(month: Int) -> Int {
  year = month / 12
  is_leap = year % 4 == 0 and (year % 100 != 0 or year % 400 == 0)
  match month % 12 {
    1 => if is_leap { 29 } else { 28 }
    3 | 5 | 8 | 10 => 30
    else => 31
  }
}

pub spec fn days_in_months(first: Int, count: Int) -> Int {
  if count <= 0 {
    0
  } else {
    days_in_months(first, count - 1) + days_in_month(first + count - 1)
  }
}

// From the first of the starting month, count the whole months. Then go as far into the last one as
// the start was into its own, but no further than its end. The days come after that.
pub spec fn length_end(length: Length, start: Int) -> Int {
  opaque

  date = time.date_of_epoch_day(start)
  month = date.year * 12 + date.month - 1
  into = date.day - 1
  start
    - into
    + days_in_months(month, length.months)
    + min(into, days_in_month(month + length.months))
    + length.days
}

// A share is rounded up to a whole day.
pub spec fn term_minimum_end(term: Term, start: Int) -> Int {
  opaque

  match term.minimum {
    :fixed(length) => length_end(length, start)
    :share(percent) => start + ((length_end(term.length, start) - start) * percent).ceil_div(100)
  }
}

// The last of the minimums of terms that run together.
pub spec fn minimum_end(terms: [Term], start: Int) -> Int {
  claim result >= start

  last = terms.last() else return start
  max(minimum_end(terms[..terms.size - 1], start), term_minimum_end(last, start))
}

pub spec fn longest_end(terms: [Term], start: Int) -> Int {
  last = terms.last() else return start
  max(longest_end(terms[..terms.size - 1], start), length_end(last.length, start))
}

// When terms that run together end with no credit. A minimum that outlasts its term wins.
pub spec fn full_end(terms: [Term], start: Int) -> Int {
  opaque

  claim result >= minimum_end(terms, start)

  max(longest_end(terms, start), minimum_end(terms, start))
}
