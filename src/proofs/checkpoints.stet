// Proves that a release only depends on what has been posted by each checkpoint.
part of timeline

spec fn Stage.could_run_short(self, offer: Offer, day: Int) -> Bool {
  @starts.first <= day < @ends.last and in_hand_at_least(offer, min(@starts.last, day), day + 1) < 0
}

spec fn Timeline.could_run_short(self, offer: Offer, day: Int) -> Bool {
  any stages in @sequences {
    any stage in stages { stage.could_run_short(offer, day) }
  }
}

spec fn Timeline.ends_are_in(self, windows: [Window]) -> Bool {
  every stages in @sequences {
    every stage in stages { windows.has(stage.ends) }
  }
}

pub spec fn is_checkpoint(windows: [Window], morning: Int) -> Bool {
  any window in windows { window.holds(morning) }
}

spec fn Timeline.loss_day_is_in(self, offer: Offer, day: Int, windows: [Window]) -> Bool {
  not @could_run_short(offer, offer.sentencing + day - 1)
    or is_checkpoint(windows, offer.sentencing + day)
}

spec fn Timeline.loss_is_in(self, offer: Offer, loss: LossRule, windows: [Window]) -> Bool {
  offer.rules.highest(loss.credit) == 0
    or loss.day < offer.rules.assumptions.size
      and every day in offer.rules.assumptions[loss.day].values {
        @loss_day_is_in(offer, day, windows)
      }
}

pub spec fn Timeline.are_checkpoints(self, offer: Offer, windows: [Window]) -> Bool {
  opaque

  @ends_are_in(windows) and every loss in offer.rules.losses { @loss_is_in(offer, loss, windows) }
}

// The same has been gained, and the same lost, by this morning.
pub spec fn agree_on(one: [Posting], other: [Posting], morning: Int) -> Bool {
  rulebook.gained_by(one, morning) == rulebook.gained_by(other, morning)
    and rulebook.lost_by(one, morning) == rulebook.lost_by(other, morning)
}

// The two differ only in when things are posted, and agree on every checkpoint. Whether credit
// carries over may differ too, if no terms are consecutive.
pub spec fn are_alike(offer: Offer, one: Facts, other: Facts, windows: [Window]) -> Bool {
  offer.admits(one)
    and offer.admits(other)
    and one.days_served == other.days_served
    and one.served_time_earns == other.served_time_earns
    and one.rate == other.rate
    and (one.credit_carries_over == other.credit_carries_over or offer.is_concurrent())
    and every morning: Int {
      if is_checkpoint(windows, morning) { agree_on(one.postings, other.postings, morning) }
    }
}

spec fn Stage.is_listed(self, offer: Offer, windows: [Window]) -> Bool {
  windows.has(@ends) and every day in @starts.first..@ends.last {
    if offer.rules.may_lose_on(day + 1 - offer.sentencing) and @could_run_short(offer, day) {
      is_checkpoint(windows, day + 1)
    }
  }
}

proof fn stage_is_listed(
  timeline: Timeline,
  offer: Offer,
  windows: [Window],
  number: Int,
  at: Int,
) {
  require timeline.are_checkpoints(offer, windows)
  require 0 <= number < timeline.sequences.size, 0 <= at < timeline.sequences[number].size

  spec stage = timeline.sequences[number][at]
  claim stage.is_listed(offer, windows)
}

// What has been spared so far, because a loss found too little in hand, plus a constant.
spec fn spared(facts: Facts, opening: Opening, morning: Int) -> Int {
  facts.in_hand(opening, morning) - facts.net_credit(opening.since, morning)
}

proof fn only_spared_at_checkpoints(
  offer: Offer,
  facts: Facts,
  opening: Opening,
  stage: Stage,
  windows: [Window],
  morning: Int,
) {
  require offer.admits(facts),
    counts_good_time_once(facts, opening),
    stage.is_listed(offer, windows)
  require stage.starts.holds(opening.day), opening.day < morning <= stage.ends.last
  require not is_checkpoint(windows, morning)
  claim spared(facts, opening, morning) == spared(facts, opening, morning - 1)

  if offer.rules.may_lose_on(morning - offer.sentencing) {
    enough_in_hand(offer, facts, opening, min(stage.starts.last, morning - 1), morning)
    rulebook.in_hand_is_between(facts, opening, morning - 1)
  } else {
    rulebook.good_time_grows(facts.rate, morning - 1 - opening.since, morning - opening.since)
  }
}

spec fn open_alike(one: Facts, other: Facts, opening: Opening, stage: Stage) -> Bool {
  counts_good_time_once(one, opening)
    and stage.starts.holds(opening.day)
    and agree_on(one.postings, other.postings, opening.day)
}

proof fn are_spared_alike(
  offer: Offer,
  one: Facts,
  other: Facts,
  opening: Opening,
  stage: Stage,
  windows: [Window],
  morning: Int,
) {
  require are_alike(offer, one, other, windows), stage.is_listed(offer, windows)
  require open_alike(one, other, opening, stage), opening.day <= morning <= stage.ends.last
  decreases morning - opening.day
  claim spared(one, opening, morning) == spared(other, opening, morning)

  if morning > opening.day {
    are_spared_alike(offer, one, other, opening, stage, windows, morning - 1)
    if not is_checkpoint(windows, morning) {
      only_spared_at_checkpoints(offer, one, opening, stage, windows, morning)
      only_spared_at_checkpoints(offer, other, opening, stage, windows, morning)
    }
  }
}

proof fn sentences_end_alike(
  offer: Offer,
  one: Facts,
  other: Facts,
  sentence: [Group],
  opening: Opening,
  stage: Stage,
  windows: [Window],
) {
  require are_alike(offer, one, other, windows), stage.is_listed(offer, windows)
  require open_alike(one, other, opening, stage)
  require stage.ends.holds(one.end(sentence, opening)),
    stage.ends.holds(other.end(sentence, opening))

  spec end = one.end(sentence, opening)
  claim end == other.end(sentence, opening)
    and one.in_hand(opening, end) == other.in_hand(opening, end)
  claim agree_on(one.postings, other.postings, end)

  sooner = min(end, other.end(sentence, opening))
  are_spared_alike(offer, one, other, opening, stage, windows, sooner)

  // The sooner end is a checkpoint, so both have the same in hand, and the other has ended too.
  prove is_checkpoint(windows, sooner)
}

proof fn sequences_go_alike(
  timeline: Timeline,
  offer: Offer,
  one: Facts,
  other: Facts,
  windows: [Window],
  number: Int,
  count: Int,
) {
  require timeline.is_for(offer), timeline.are_checkpoints(offer, windows)
  require are_alike(offer, one, other, windows)
  require 0 <= number < offer.sequences.size,
    0 <= count <= rulebook.sentences(offer.sequences[number]).size
  decreases count

  spec sequence = offer.sequences[number]
  spec opening = one.opening(sequence, count)
  claim opening.day == other.opening(sequence, count).day
  claim count == rulebook.sentences(sequence).size or opening == other.opening(sequence, count)
  claim agree_on(one.postings, other.postings, opening.day)

  if count > 0 {
    at = count - 1
    sequences_go_alike(timeline, offer, one, other, windows, number, at)
    sentences_stay_inside(timeline, offer, one, number, at)
    sentences_stay_inside(timeline, offer, other, number, at)
    stage_is_listed(timeline, offer, windows, number, at)
    stage = timeline.sequences[number][at]
    sentences_end_alike(
      offer,
      one,
      other,
      rulebook.sentences(sequence)[at],
      one.opening(sequence, at),
      stage,
      windows,
    )
  }
}

// Moving a program's last day or a loss changes no date, unless it's moved past a checkpoint.
pub proof fn releases_are_alike(
  timeline: Timeline,
  offer: Offer,
  one: Facts,
  other: Facts,
  windows: [Window],
) {
  require timeline.is_for(offer), timeline.are_checkpoints(offer, windows)
  require are_alike(offer, one, other, windows)
  claim offer.delay_for(one) == offer.delay_for(other)

  prove every number, sequence in offer.sequences {
    every count in 0..=rulebook.sentences(sequence).size {
      one.opening(sequence, count).day == other.opening(sequence, count).day
    }
  } by {
    sequences_go_alike(timeline, offer, one, other, windows, number, count)
  }

  // So their minimums end alike too, and a weekend moves both releases or neither.
  rulebook.same_days_same_release(one, other, offer.sequences)
}
