// The rules for counting days, as spec functions. None of this runs. It's what the plain version
// and the fast one are both proved to work out, so check it against README.md and NOTES.md.
part proofs/rulebook, proofs/totals, proofs/weekends

import time
import ./credit { GoodTime }
import ./terms { Group, Length, Term }
import ./walk { Sequence }

// Months are numbered from January of the year 0.
pub spec fn days_in_month(month: Int) -> Int {
  year = month / 12
  is_leap = year % 4 == 0 and (year % 100 != 0 or year % 400 == 0)
  match month % 12 {
    1 => if is_leap { 29 } else { 28 }
    3 | 5 | 8 | 10 => 30
    else => 31
  }
}

pub spec fn days_in_months(first: Int, count: Int) -> Int {
  if count <= 0 {
    0
  } else {
    days_in_months(first, count - 1) + days_in_month(first + count - 1)
  }
}

// From the first of the starting month, count the whole months. Then go as far into the last one as
// the start was into its own, but no further than its end.
pub spec fn months_end(months: Int, start: Int) -> Int {
  opaque

  date = time.date_of_epoch_day(start)
  month = date.year * 12 + date.month - 1
  into = date.day - 1
  start - into + days_in_months(month, months) + min(into, days_in_month(month + months))
}

// The months come first, and then the days.
pub spec fn length_end(length: Length, start: Int) -> Int {
  months_end(length.months, start) + length.days
}

// A share is rounded up to a whole day.
pub spec fn term_minimum_end(term: Term, start: Int) -> Int {
  opaque

  match term.minimum {
    :fixed(length) => length_end(length, start)
    :share(percent) => start + ((length_end(term.length, start) - start) * percent).ceil_div(100)
  }
}

// The last of the minimums of terms that run together.
pub spec fn last_minimum_end(terms: [Term], start: Int) -> Int {
  claim result >= start

  last = terms.last() else return start
  max(last_minimum_end(terms[..terms.size - 1], start), term_minimum_end(last, start))
}

pub spec fn longest_end(terms: [Term], start: Int) -> Int {
  last = terms.last() else return start
  max(longest_end(terms[..terms.size - 1], start), length_end(last.length, start))
}

// The running total of terms that are added up. It's always measured from the first day, `start`.
pub spec data Total { start: Int, months: Int, days: Int }

pub spec fn Total.end(self) -> Int { months_end(@months, @start) + @days }

pub spec fn Total.plus(self, length: Length) -> Total {
  Total { start: @start, months: @months + length.months, days: @days + length.days }
}

// A length's days are those that it adds to the total.
pub spec fn Total.days_of(self, length: Length) -> Int { @plus(length).end() - @end() }

pub spec fn Total.minimum_of(self, term: Term) -> Int {
  match term.minimum {
    :fixed(length) => @days_of(length)
    :share(percent) => (@days_of(term.length) * percent).ceil_div(100)
  }
}

// Of terms that run together, the one that adds most counts, and on a tie the one with more months.
pub spec fn Total.longest(self, terms: [Term]) -> Length {
  last = terms.last() else return Length {}
  other = @longest(terms[..terms.size - 1])
  more_days = @days_of(last.length) - @days_of(other)
  if more_days > 0 or more_days == 0 and last.length.months > other.months {
    last.length
  } else {
    other
  }
}

pub spec fn Total.longest_minimum(self, terms: [Term]) -> Int {
  claim result >= 0

  last = terms.last() else return 0
  max(@longest_minimum(terms[..terms.size - 1]), @minimum_of(last))
}

pub spec fn total(groups: [Group], start: Int) -> Total {
  claim result.start == start and result.months >= 0 and result.days >= 0

  last = groups.last() else return Total { start, months: 0, days: 0 }
  before = total(groups[..groups.size - 1], start)
  before.plus(before.longest(last.terms))
}

// The days of each group's longest minimum, in that group's place in the total.
pub spec fn total_minimum(groups: [Group], start: Int) -> Int {
  claim result >= 0

  last = groups.last() else return 0
  before = groups[..groups.size - 1]
  total_minimum(before, start) + total(before, start).longest_minimum(last.terms)
}

// An offer's sequences, with one answer to whether consecutive terms are added up.
pub spec fn as_served(sequences: [Sequence], adds_up: Bool) -> [Sequence] {
  if adds_up { sequences.map(one => Sequence { ..one, is_added_up: true }) } else { sequences }
}

// A sentence has one account of credit. It's one group of terms, or several that are added up.
pub spec fn sentences(sequence: Sequence) -> List<List<Group>> {
  opaque

  claim result.size == if sequence.is_added_up { 1 } else { sequence.groups.size }

  if sequence.is_added_up { [sequence.groups] } else { sequence.groups.map(group => [group]) }
}

pub spec fn minimum_end(sentence: [Group], start: Int) -> Int {
  opaque

  claim result >= start

  if sentence.size == 1 { return last_minimum_end(sentence[0].terms, start) }
  start + total_minimum(sentence, start)
}

// When a sentence ends with no credit. A minimum that outlasts it wins.
pub spec fn full_end(sentence: [Group], start: Int) -> Int {
  opaque

  claim result >= minimum_end(sentence, start)

  end = if sentence.size == 1 {
    longest_end(sentence[0].terms, start)
  } else {
    total(sentence, start).end()
  }

  max(end, minimum_end(sentence, start))
}

// Good time is rounded down, to a whole day or a whole block.
pub spec fn good_time(rate: GoodTime, days: Int) -> Int {
  opaque

  claim result >= 0 and if days <= 0 { result == 0 }

  count = max(days, 0)
  if rate.in_blocks { count / rate.per * rate.days } else { count * rate.days / rate.per }
}

// A program's credit, or if it's negative a loss, which first shows on this morning.
pub spec data Posting { morning: Int, credit: Int }

pub spec fn Posting.gained_by(self, morning: Int) -> Int {
  if @morning <= morning { max(@credit, 0) } else { 0 }
}

pub spec fn Posting.lost_by(self, morning: Int) -> Int {
  if @morning <= morning { max(-@credit, 0) } else { 0 }
}

pub spec fn gained_by(postings: [Posting], morning: Int) -> Int {
  opaque

  claim result >= 0

  postings.sum(posting => posting.gained_by(morning))
}

// The losses as they were entered, whether or not there was that much to lose.
pub spec fn lost_by(postings: [Posting], morning: Int) -> Int {
  opaque

  claim result >= 0

  postings.sum(posting => posting.lost_by(morning))
}

// All that a date depends on, besides the terms.
pub spec data Facts {
  sentencing: Int,
  days_served: Int,
  served_time_earns: Bool,
  credit_carries_over: Bool,
  rate: GoodTime,
  postings: List<Posting>,
}

// The morning on which a sentence begins, with good time counted from `since`.
pub spec data Opening { day: Int, since: Int, in_hand: Int }

// All the credit that has been posted by a morning, less all the losses.
pub spec fn Facts.net_credit(self, since: Int, morning: Int) -> Int {
  good_time(@rate, morning - since) + gained_by(@postings, morning) - lost_by(@postings, morning)
}

// Each day brings its credit and its losses, but only what's in hand can be lost.
pub spec fn Facts.in_hand(self, opening: Opening, morning: Int) -> Int {
  decreases morning - opening.day
  claim if opening.in_hand >= 0 { result >= 0 }

  if morning <= opening.day { return opening.in_hand }
  change = @net_credit(opening.since, morning) - @net_credit(opening.since, morning - 1)
  max(@in_hand(opening, morning - 1) + change, 0)
}

// The minimums have been served, and the credit in hand covers the rest.
pub spec fn Facts.is_paid(self, sentence: [Group], opening: Opening, morning: Int) -> Bool {
  morning >= minimum_end(sentence, opening.day)
    and morning + @in_hand(opening, morning) >= full_end(sentence, opening.day)
}

pub spec fn Facts.first_paid(self, sentence: [Group], opening: Opening, from: Int) -> Int {
  decreases full_end(sentence, opening.day) - from
  claim from <= result <= max(from, full_end(sentence, opening.day))
  claim every morning in from..result { not @is_paid(sentence, opening, morning) }
  claim if opening.in_hand >= 0 { @is_paid(sentence, opening, result) }

  if @is_paid(sentence, opening, from) or from >= full_end(sentence, opening.day) { return from }
  @first_paid(sentence, opening, from + 1)
}

// A sentence ends on the first morning on which it's paid for.
pub spec fn Facts.end(self, sentence: [Group], opening: Opening) -> Int {
  @first_paid(sentence, opening, opening.day)
}

// Time already served backdates the sentence.
pub spec fn Facts.first_opening(self) -> Opening {
  day = @sentencing - @days_served
  Opening { day, since: if @served_time_earns { day } else { @sentencing }, in_hand: 0 }
}

// The next one begins as this one ends, with the credit that it didn't use or else with nothing.
pub spec fn Facts.next_opening(self, sentence: [Group], opening: Opening) -> Opening {
  day = @end(sentence, opening)
  if not @credit_carries_over {
    return Opening { day, since: max(opening.since, day), in_hand: 0 }
  }

  used = full_end(sentence, opening.day) - day
  Opening { day, since: opening.since, in_hand: @in_hand(opening, day) - used }
}

// How things stand once the first `count` sentences of a sequence have ended.
pub spec fn Facts.opening(self, sequence: Sequence, count: Int) -> Opening {
  require 0 <= count <= sentences(sequence).size
  claim result.in_hand >= 0

  if count == 0 { return @first_opening() }
  @next_opening(sentences(sequence)[count - 1], @opening(sequence, count - 1))
}

// The last day in custody, or the day of sentencing if that's later.
pub spec fn Facts.release(self, sequences: [Sequence]) -> Int {
  claim result >= @sentencing

  last = sequences.last() else return @sentencing
  max(@release(sequences[..sequences.size - 1]), @opening(last, sentences(last).size).day - 1)
}

// The last day of any minimum in the first `count` sentences of a sequence, or the day of
// sentencing if that's later. A minimum of no days has no last day.
pub spec fn Facts.last_minimum_day(self, sequence: Sequence, count: Int) -> Int {
  require 0 <= count <= sentences(sequence).size
  claim result >= @sentencing

  if count == 0 { return @sentencing }
  start = @opening(sequence, count - 1).day
  end = minimum_end(sentences(sequence)[count - 1], start)
  before = @last_minimum_day(sequence, count - 1)
  if end > start { max(before, end - 1) } else { before }
}

// The same, over all the sequences. No credit can bring the release before this day.
pub spec fn Facts.held_through(self, sequences: [Sequence]) -> Int {
  claim result >= @sentencing

  last = sequences.last() else return @sentencing
  max(@held_through(sequences[..sequences.size - 1]), @last_minimum_day(last, sentences(last).size))
}

// Day 1 is January 2, 1970, which was a Friday.
pub spec fn days_since_friday(day: Int) -> Int { (day - 1).floor_mod(7) }

// A Saturday or a Sunday moves to the Friday before, unless the client has to be held past that.
pub spec fn moved_to_friday(day: Int, held_through: Int) -> Int {
  friday = day - days_since_friday(day)
  if day - friday <= 2 and friday >= held_through { friday } else { day }
}

// The date that the report gives.
pub spec fn Facts.final_release(self, sequences: [Sequence], moves_to_friday: Bool) -> Int {
  release = @release(sequences)
  if moves_to_friday { moved_to_friday(release, @held_through(sequences)) } else { release }
}
