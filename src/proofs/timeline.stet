// Proves that every sentence begins and ends inside its windows.
part of timeline

spec fn earned_at_most(offer: Offer, day: Int) -> Int {
  rules = offer.rules
  earns = rules.highest(offers.served_time_earns) == 1
  head_start = if earns { rules.highest_total(rules.served) } else { 0 }
  rulebook.good_time(rules.highest_rate(), max(day - offer.sentencing + head_start, 0))
    + rules.highest_gain(day - offer.sentencing)
}

pub spec fn in_hand_at_least(offer: Offer, start: Int, day: Int) -> Int {
  rulebook.good_time(offer.rules.lowest_rate(), max(day - max(start, offer.sentencing), 0))
    - offer.rules.highest_loss()
}

pub spec fn are_bounds(bounds: [Bounds], starts: Window, sentence: [Group]) -> Bool {
  bounds.size == starts.last - starts.first + 1 and every at, one in bounds {
    one.minimum_end == rulebook.minimum_end(sentence, starts.first + at)
      and one.full_end == rulebook.full_end(sentence, starts.first + at)
  }
}

spec fn have_bounds(stages: [Stage], sequence: Sequence) -> Bool {
  stages.size == rulebook.sentences(sequence).size and every at, stage in stages {
    are_bounds(stage.bounds, stage.starts, rulebook.sentences(sequence)[at])
  }
}

// Before the window, a minimum is running or there can't be enough credit. At its end, the minimums
// are over, and so are the terms, or else there must be enough.
spec fn Stage.has_safe_ends(self, offer: Offer, owed_before: Int) -> Bool {
  opaque

  too_soon = @ends.first - 1 + earned_at_most(offer, @ends.first - 1) < @owed_until
  paid = @ends.last + in_hand_at_least(offer, @starts.last, @ends.last)
  every at, one in @bounds {
    @owed_until <= owed_before + one.full_end - (@starts.first + at)
      and (@ends.first <= one.minimum_end or too_soon)
      and one.minimum_end <= @ends.last
      and one.full_end <= max(@ends.last, paid)
  }
}

spec fn begins_after(stages: [Stage], offer: Offer, at: Int, starts: Window, owed: Int) -> Bool {
  require 0 <= at <= stages.size

  if at > 0 {
    return starts == stages[at - 1].ends and owed == stages[at - 1].owed_until
  }

  starts.first == offer.sentencing - offer.rules.highest_total(offer.rules.served)
    and starts.last == offer.sentencing - offer.rules.lowest_total(offer.rules.served)
    and owed == starts.first
}

spec fn owed_before(stages: [Stage], at: Int) -> Int {
  require 0 <= at < stages.size

  if at == 0 { stages[0].starts.first } else { stages[at - 1].owed_until }
}

spec fn is_stage(stages: [Stage], offer: Offer, sequence: Sequence, at: Int) -> Bool {
  require 0 <= at < stages.size, at < rulebook.sentences(sequence).size

  stage = stages[at]
  begins_after(stages, offer, at, stage.starts, owed_before(stages, at))
    and are_bounds(stage.bounds, stage.starts, rulebook.sentences(sequence)[at])
    and stage.has_safe_ends(offer, owed_before(stages, at))
}

pub spec fn are_stages(stages: [Stage], offer: Offer, sequence: Sequence) -> Bool {
  stages.size == rulebook.sentences(sequence).size
    and every at in 0..stages.size { is_stage(stages, offer, sequence, at) }
}

pub spec fn Timeline.has_bounds_for(self, sequences: [Sequence]) -> Bool {
  @sequences.size == sequences.size
    and every at, stages in @sequences { have_bounds(stages, sequences[at]) }
}

pub spec fn Timeline.is_for(self, offer: Offer) -> Bool {
  opaque

  claim if result { @has_bounds_for(offer.sequences) }

  @sequences.size == offer.sequences.size
    and every at, stages in @sequences { are_stages(stages, offer, offer.sequences[at]) }
}

// A morning, and all the credit that could have been earned by then.
spec fn paid_by(facts: Facts, since: Int, morning: Int) -> Int {
  morning
    + rulebook.good_time(facts.rate, since - facts.first_opening().since)
    + rulebook.good_time(facts.rate, morning - since)
    + rulebook.gained_by(facts.postings, morning)
}

pub spec fn counts_good_time_once(facts: Facts, opening: Opening) -> Bool {
  first = facts.first_opening().since
  opening.in_hand >= 0 and first <= opening.since <= max(opening.day, first)
}

proof fn paid_at_most(offer: Offer, facts: Facts, since: Int, morning: Int, later: Int) {
  require offer.admits(facts), morning <= later, rulebook.is_day(later)
  require facts.first_opening().since <= since <= max(morning, facts.first_opening().since)
  claim paid_by(facts, since, morning) <= later + earned_at_most(offer, later)

  rules = offer.rules
  first = facts.first_opening().since
  head_start = if rules.highest(offers.served_time_earns) == 1 {
    rules.highest_total(rules.served)
  } else {
    0
  }

  days = max(later - offer.sentencing + head_start, 0)
  rulebook.good_time_adds_up(facts.rate, since - first, max(morning - since, 0))
  rulebook.good_time_grows(facts.rate, since - first + max(morning - since, 0), days)
  rulebook.higher_rate_earns_more(facts.rate, rules.highest_rate(), days)
  rulebook.postings_grow(facts.postings, morning, later)
}

// The credit that's in hand on a morning, even if every loss is taken in full.
pub proof fn enough_in_hand(
  offer: Offer,
  facts: Facts,
  opening: Opening,
  start: Int,
  morning: Int,
) {
  require offer.admits(facts), counts_good_time_once(facts, opening)
  require opening.day <= start, opening.day <= morning, rulebook.is_day(morning)
  claim opening.in_hand
      + facts.net_credit(opening.since, morning)
      - facts.net_credit(opening.since, opening.day)
    >= in_hand_at_least(offer, start, morning)

  days = max(morning - max(start, offer.sentencing), 0)
  so_far = max(opening.day - opening.since, 0)
  rulebook.higher_rate_earns_more(offer.rules.lowest_rate(), facts.rate, days)
  rulebook.good_time_adds_up(facts.rate, so_far, days)
  rulebook.good_time_grows(facts.rate, so_far + days, max(morning - opening.since, 0))
  rulebook.postings_grow(facts.postings, opening.day, morning)
}

proof fn sentence_ends_inside(
  offer: Offer,
  facts: Facts,
  sentence: [Group],
  opening: Opening,
  stage: Stage,
  owed: Int,
) {
  require offer.admits(facts),
    counts_good_time_once(facts, opening),
    stage.starts.holds(opening.day)
  require are_bounds(stage.bounds, stage.starts, sentence), stage.has_safe_ends(offer, owed)
  require owed + opening.in_hand <= paid_by(facts, opening.since, opening.day)

  spec next = facts.next_opening(sentence, opening)
  claim stage.ends.holds(next.day) and counts_good_time_once(facts, next)
  claim stage.owed_until + next.in_hand <= paid_by(facts, next.since, next.day)

  end = facts.end(sentence, opening)
  first = facts.first_opening().since

  rulebook.in_hand_is_between(facts, opening, end)
  if end < stage.ends.first {
    paid_at_most(offer, facts, opening.since, end, stage.ends.first - 1)
  }

  enough_in_hand(offer, facts, opening, stage.starts.last, stage.ends.last)
  rulebook.in_hand_is_between(facts, opening, stage.ends.last)

  // It's paid for on the window's last morning, so it can't end after that.
  prove facts.is_paid(sentence, opening, stage.ends.last)
  rulebook.good_time_adds_up(facts.rate, opening.since - first, max(end - opening.since, 0))
}

proof fn stage_holds(offer: Offer, facts: Facts, sequence: Sequence, stages: [Stage], at: Int) {
  require offer.admits(facts), are_stages(stages, offer, sequence), 0 <= at < stages.size
  decreases at

  spec opening = facts.opening(sequence, at)
  spec next = facts.opening(sequence, at + 1)
  claim stages[at].starts.holds(opening.day) and counts_good_time_once(facts, opening)
  claim stages[at].ends.holds(next.day) and counts_good_time_once(facts, next)
  claim stages[at].owed_until + next.in_hand <= paid_by(facts, next.since, next.day)

  if at > 0 { stage_holds(offer, facts, sequence, stages, at - 1) }
  sentence_ends_inside(
    offer,
    facts,
    rulebook.sentences(sequence)[at],
    opening,
    stages[at],
    owed_before(stages, at),
  )
}

// Every sentence begins and ends inside its windows, under any facts that the offer admits.
pub proof fn sentences_stay_inside(
  timeline: Timeline,
  offer: Offer,
  facts: Facts,
  number: Int,
  at: Int,
) {
  require timeline.is_for(offer), offer.admits(facts)
  require 0 <= number < offer.sequences.size,
    0 <= at < rulebook.sentences(offer.sequences[number]).size

  spec stage = timeline.sequences[number][at]
  spec opening = facts.opening(offer.sequences[number], at)
  claim stage.starts.holds(opening.day) and counts_good_time_once(facts, opening)
  claim stage.ends.holds(facts.opening(offer.sequences[number], at + 1).day)

  stage_holds(offer, facts, offer.sequences[number], timeline.sequences[number], at)
}
