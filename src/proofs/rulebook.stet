// Facts about good time and postings, which the other proofs share.
part of rulebook

// Whether code could hold this day, so that `every morning: Int` covers it.
pub spec fn is_day(day: Int) -> Bool { Int.min_value() <= day <= Int.max_value() }

pub proof fn divides_into(number: Int, divisor: Int, whole: Int, rest: Int) {
  require whole >= 0, 0 <= rest < divisor, number == whole * divisor + rest
  claim number / divisor == whole and number % divisor == rest
}

// Starting the count over never gains anything, and so more days never earn less.
pub proof fn good_time_adds_up(rate: GoodTime, first: Int, then: Int) {
  require first >= 0, then >= 0
  claim good_time(rate, first) + good_time(rate, then) <= good_time(rate, first + then)

  quotients_add(first, then, rate.per)
  quotients_add(first * rate.days, then * rate.days, rate.per)
}

pub proof fn quotients_add(a: Int, b: Int, divisor: Int) {
  require a >= 0, b >= 0, divisor > 0
  claim a / divisor + b / divisor <= (a + b) / divisor
}

pub proof fn good_time_grows(rate: GoodTime, days: Int, more: Int) {
  require days <= more
  claim good_time(rate, days) <= good_time(rate, more)
}

pub proof fn higher_rate_earns_more(low: GoodTime, high: GoodTime, days: Int) {
  require low.days <= high.days, low.per == high.per, low.in_blocks == high.in_blocks
  claim good_time(low, days) <= good_time(high, days)
}

pub proof fn postings_grow(postings: [Posting], morning: Int, later: Int) {
  require morning <= later
  claim gained_by(postings, morning) <= gained_by(postings, later)
  claim lost_by(postings, morning) <= lost_by(postings, later)
}

pub proof fn postings_join(one: [Posting], other: [Posting], morning: Int) {
  claim gained_by(one + other, morning) == gained_by(one, morning) + gained_by(other, morning)
  claim lost_by(one + other, morning) == lost_by(one, morning) + lost_by(other, morning)
}

pub proof fn nothing_posted_on(postings: [Posting], morning: Int) {
  require every posting in postings { posting.morning != morning }
  claim gained_by(postings, morning) == gained_by(postings, morning - 1)
  claim lost_by(postings, morning) == lost_by(postings, morning - 1)
}

pub proof fn each_adds_the_same(one: [Posting], other: [Posting], morning: Int) {
  require one.size == other.size,
    every i in 0..one.size {
      one[i].gained_by(morning) == other[i].gained_by(morning)
        and one[i].lost_by(morning) == other[i].lost_by(morning)
    }

  claim gained_by(one, morning) == gained_by(other, morning)
  claim lost_by(one, morning) == lost_by(other, morning)

  if one.size > 0 {
    each_adds_the_same(one[..one.size - 1], other[..one.size - 1], morning)
  }
}

// What's in hand is at most all that has been earned, and at least that less every loss.
pub proof fn in_hand_is_between(facts: Facts, opening: Opening, morning: Int) {
  require opening.in_hand >= 0, morning >= opening.day
  decreases morning - opening.day

  spec least = opening.in_hand
    + facts.net_credit(opening.since, morning)
    - facts.net_credit(opening.since, opening.day)
  claim least
    <= facts.in_hand(opening, morning)
    <= least + lost_by(facts.postings, morning) - lost_by(facts.postings, opening.day)

  if morning > opening.day {
    in_hand_is_between(facts, opening, morning - 1)
    postings_grow(facts.postings, opening.day, morning)
    good_time_grows(facts.rate, opening.day - opening.since, morning - opening.since)
  }
}

pub spec fn go_alike(one: Facts, other: Facts, sequence: Sequence) -> Bool {
  every count in 0..=sentences(sequence).size {
    one.opening(sequence, count).day == other.opening(sequence, count).day
  }
}

// The release, and whether it may move, only depend on the days on which sentences begin and end.
pub proof fn same_days_same_release(one: Facts, other: Facts, sequences: [Sequence]) {
  require one.sentencing == other.sentencing
  require every sequence in sequences { go_alike(one, other, sequence) }
  decreases sequences.size
  claim one.release(sequences) == other.release(sequences)
  claim one.held_through(sequences) == other.held_through(sequences)

  if sequences.last() is some(last) {
    same_days_same_release(one, other, sequences[..sequences.size - 1])
  }
}

// No sentence opens before the first day, or with more in hand than has been earned.
pub proof fn openings_follow_on(facts: Facts, sequence: Sequence, count: Int) {
  require 0 <= count <= sentences(sequence).size
  decreases count

  spec opening = facts.opening(sequence, count)
  claim opening.day >= facts.first_opening().day
  claim opening.in_hand
    <= good_time(facts.rate, opening.day - opening.since) + gained_by(facts.postings, opening.day)

  if count > 0 {
    openings_follow_on(facts, sequence, count - 1)
    in_hand_is_between(facts, facts.opening(sequence, count - 1), opening.day)
  }
}
