// Proves that a batch of lanes goes through each sequence of terms as the rulebook does.
part of lanes

spec fn Course.follows(self, stage: Stage, sentencing: Int) -> Bool {
  @first_start == stage.starts.first - sentencing
    and @first_end == stage.ends.first - sentencing
    and @last_end == stage.ends.last - sentencing
    and every at, bounds in stage.bounds {
      extra = @extra_on(@first_start + at)
      bounds.minimum_end == stage.starts.first + at + @minimum + (extra & 0xffff)
        and bounds.full_end == stage.starts.first + at + @length + (extra >> 16)
    }
}

spec fn are_courses(
  sequences: [List<Course>],
  times: Timeline,
  sentencing: Int,
  last_end: Int,
) -> Bool {
  opaque

  sequences.size == times.sequences.size and every number, stages in times.sequences {
    sequences[number].size == stages.size and every at, stage in stages {
      sequences[number][at].follows(stage, sentencing) and stage.ends.last - sentencing <= last_end
    }
  }
}

spec fn Plan.all_courses(self) -> List<List<Course>> { @courses else List<List<Course>>() }

spec fn Plan.has_room_for(self, rate: GoodTime) -> Bool {
  rules = @offer.rules
  days = @longest_delay + 1 + rules.highest_total(rules.served)
  @courses is not none
    and 0 <= @longest_delay
    and days <= max_days
    and rulebook.good_time(rate, days) + rules.all_program_credit() <= max_earned
    and rules.highest_loss() <= max_count
}

// A lane, and the facts that it's meant to be walking.
spec data Lane { k: Int, facts: Facts }

// What `release_days` is called with.
spec data Deal { plan: Plan, pace: Pace, opening: Ledgers, postings: List<Setting> }

spec fn Deal.has(self, lane: Lane) -> Bool {
  opaque

  claim if result {
    0 <= lane.k < width and lane.facts.sentencing == @plan.offer.sentencing
  }

  facts = lane.facts
  @opening.is_at(lane.k, facts, facts.first_opening())
    and @plan.offer.admits(facts)
    and @plan.has_room_for(facts.rate)
    and @pace.is_for(facts.rate)
    and are_in_turn(postings_in(@postings, lane.k, facts.sentencing))
    and always_agree(postings_in(@postings, lane.k, facts.sentencing), facts.postings)
}

spec fn Deal.has_sentence(self, number: Int, at: Int) -> Bool {
  0 <= number < @plan.offer.sequences.size
    and 0 <= at < rulebook.sentences(@plan.offer.sequences[number]).size
}

spec fn Deal.leg(self, lane: Lane, number: Int, at: Int) -> Leg {
  require @has_sentence(number, at), 0 <= lane.k < width

  sequence = @plan.offer.sequences[number]
  Leg {
    k: lane.k,
    facts: lane.facts,
    postings: postings_in(@postings, lane.k, lane.facts.sentencing),
    sentence: rulebook.sentences(sequence)[at],
    opening: lane.facts.opening(sequence, at),
  }
}

proof fn plan_has_the_shape(plan: Plan) {
  require plan.courses is not none
  claim plan.all_courses().size == plan.offer.sequences.size
  claim every number, courses in plan.all_courses() {
    courses.size == rulebook.sentences(plan.offer.sequences[number]).size
  }
}

proof fn leg_is_on_course(deal: Deal, lane: Lane, number: Int, at: Int) {
  require deal.has(lane), deal.has_sentence(number, at)
  require number < deal.plan.all_courses().size, at < deal.plan.all_courses()[number].size

  spec (leg, course) = (deal.leg(lane, number, at), deal.plan.all_courses()[number][at])
  claim leg.is_sound() and leg.fits() and deal.pace.is_for(leg.facts.rate)
  claim course.is_for(leg.sentence, lane.facts.sentencing, leg.opening.day)
  claim course.first_end <= leg.end() - lane.facts.sentencing <= course.last_end

  (plan, facts) = (deal.plan, lane.facts)
  offer = plan.offer
  timeline.sentences_stay_inside(plan.timeline, offer, facts, number, at)
  stage = plan.timeline.sequences[number][at]
  prove course.follows(stage, offer.sentencing)
    and timeline.are_bounds(stage.bounds, stage.starts, leg.sentence)

  rulebook.openings_follow_on(facts, offer.sequences[number], at)
  rulebook.good_time_grows(
    facts.rate,
    leg.end() - leg.opening.since,
    plan.longest_delay + 1 + offer.rules.highest_total(offer.rules.served),
  )
}

// The lanes with this answer on carrying credit over are about to begin a sentence.
spec fn Deal.has_opened(self, number: Int, at: Int, carries: Bool, ledgers: Ledgers) -> Bool {
  opaque

  @has_sentence(number, at) and every lane: Lane {
    if @has(lane) and lane.facts.credit_carries_over == carries {
      ledgers.is_at(lane.k, lane.facts, @leg(lane, number, at).opening)
    }
  }
}

spec fn Deal.closing(self, lane: Lane, number: Int, count: Int) -> Opening {
  require 0 <= lane.k < width

  if @has_sentence(number, count - 1) {
    @leg(lane, number, count - 1).closing()
  } else {
    lane.facts.first_opening()
  }
}

// They have ended the first `count` sentences.
spec fn Deal.has_closed(self, number: Int, count: Int, carries: Bool, ledgers: Ledgers) -> Bool {
  opaque

  every lane: Lane {
    if @has(lane) and lane.facts.credit_carries_over == carries {
      closing = @closing(lane, number, count)
      ledgers.is_at(lane.k, lane.facts, closing)
        and -max_days <= ledgers.today[lane.k] <= max_days
        and -max_days <= ledgers.since[lane.k] <= max_days
    }
  }
}

proof fn sentence_closes(
  deal: Deal,
  number: Int,
  at: Int,
  carries: Bool,
  before: Ledgers,
  after: Ledgers,
) {
  require 0 <= number < deal.plan.all_courses().size, 0 <= at < deal.plan.all_courses()[number].size

  spec batch = Batch {
    opening: before,
    course: deal.plan.all_courses()[number][at],
    postings: deal.postings,
    pace: deal.pace,
  }

  require deal.has_opened(number, at, carries, before), batch.is_served(after)

  claim deal.has_closed(number, at + 1, carries, after)

  prove every lane: Lane {
    if deal.has(lane) and lane.facts.credit_carries_over == carries {
      after.is_at(lane.k, lane.facts, deal.closing(lane, number, at + 1))
        and -max_days <= after.today[lane.k] <= max_days
        and -max_days <= after.since[lane.k] <= max_days
    }
  } by {
    leg_is_on_course(deal, lane, number, at)
  }
}

spec fn Ledgers.is_restart_of(self, before: Ledgers) -> Bool {
  @today == before.today and every k in 0..width {
    @since[k] == max(before.since[k], @today[k]) and @owed[k] == @today[k] -% @since[k]
  }
}

proof fn sentence_opens(
  deal: Deal,
  number: Int,
  at: Int,
  carries: Bool,
  before: Ledgers,
  after: Ledgers,
) {
  require at > 0, deal.has_sentence(number, at), deal.has_closed(number, at, carries, before)
  require if carries { after == before } else { after.is_restart_of(before) }
  claim deal.has_opened(number, at, carries, after)
}

// These are their releases from the first `count` sequences.
spec fn Deal.has_released(self, count: Int, carries: Bool, days: Row) -> Bool {
  opaque

  0 <= count <= @plan.offer.sequences.size and every lane: Lane {
    if @has(lane) and lane.facts.credit_carries_over == carries {
      days[lane.k] == lane.facts.release(@plan.offer.sequences[..count]) - lane.facts.sentencing
    }
  }
}

proof fn sequence_ends(
  deal: Deal,
  number: Int,
  carries: Bool,
  ledgers: Ledgers,
  before: Row,
  after: Row,
) {
  require 0 <= number < deal.plan.offer.sequences.size, deal.has_released(number, carries, before)

  spec sequences = deal.plan.offer.sequences

  require deal.has_closed(number, rulebook.sentences(sequences[number]).size, carries, ledgers)
  require every k in 0..width { after[k] == max(before[k], ledgers.today[k] -% 1) }

  claim deal.has_released(number + 1, carries, after)
}

spec fn Deal.held_through(self, lane: Lane, number: Int, count: Int) -> Int {
  require 0 <= number <= @plan.offer.sequences.size

  before = lane.facts.held_through(@plan.offer.sequences[..number])
  if not @has_sentence(number, count - 1) { return before }
  max(before, lane.facts.last_minimum_day(@plan.offer.sequences[number], count))
}

// If releases move, the lanes are `held` through the minimums of the sequences before `number`, and
// of its first `count` sentences.
spec fn Deal.has_held(self, number: Int, count: Int, carries: Bool, held: Row) -> Bool {
  opaque

  0 <= number <= @plan.offer.sequences.size and every lane: Lane {
    if @plan.offer.moves_to_friday and @has(lane) and lane.facts.credit_carries_over == carries {
      held[lane.k] == @held_through(lane, number, count) - lane.facts.sentencing
    }
  }
}

spec fn Course.holds(self, today: Row, before: Row, after: Row) -> Bool {
  every k in 0..width {
    if -max_days <= today[k] <= max_days {
      minimum = @minimum +% (@extra_on(today[k]) & 0xffff)
      after[k] == if minimum > 0 { max(before[k], today[k] +% minimum -% 1) } else { before[k] }
    }
  }
}

proof fn sentence_is_held(
  deal: Deal,
  number: Int,
  at: Int,
  carries: Bool,
  ledgers: Ledgers,
  before: Row,
  after: Row,
) {
  require 0 <= number < deal.plan.all_courses().size, 0 <= at < deal.plan.all_courses()[number].size
  require deal.has_opened(number, at, carries, ledgers), deal.has_held(number, at, carries, before)
  require not deal.plan.offer.moves_to_friday
    or deal.plan.all_courses()[number][at].holds(ledgers.today, before, after)
  claim deal.has_held(number, at + 1, carries, after)

  prove every lane: Lane {
    if deal.plan.offer.moves_to_friday
        and deal.has(lane)
        and lane.facts.credit_carries_over == carries {
      after[lane.k] == deal.held_through(lane, number, at + 1) - lane.facts.sentencing
    }
  } by {
    leg_is_on_course(deal, lane, number, at)
  }
}

proof fn sequence_is_held(deal: Deal, number: Int, carries: Bool, held: Row) {
  require 0 <= number < deal.plan.offer.sequences.size
  require deal.has_held(
    number,
    rulebook.sentences(deal.plan.offer.sequences[number]).size,
    carries,
    held,
  )
  claim deal.has_held(number + 1, 0, carries, held)
}

spec fn have_moved(before: Row, held: Row, sentencing: Int, after: Row) -> Bool {
  every k in 0..width {
    if before[k] >= 0 {
      sentencing + after[k]
        == rulebook.moved_to_friday(sentencing + before[k], sentencing + held[k])
    }
  }
}

// These are their releases from the whole offer, once a weekend has moved them.
spec fn Deal.has_finished(self, carries: Bool, days: Row) -> Bool {
  opaque

  every lane: Lane {
    if @has(lane) and lane.facts.credit_carries_over == carries {
      days[lane.k] == @plan.offer.delay_for(lane.facts)
    }
  }
}

proof fn deal_finishes(deal: Deal, carries: Bool, before: Row, held: Row, after: Row) {
  spec offer = deal.plan.offer

  require deal.has_released(offer.sequences.size, carries, before)
  require deal.has_held(offer.sequences.size, 0, carries, held)
  require if offer.moves_to_friday {
    have_moved(before, held, offer.sentencing, after)
  } else {
    after == before
  }

  claim deal.has_finished(carries, after)
}
