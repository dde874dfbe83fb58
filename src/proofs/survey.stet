// What's known of a survey, on the way to its results.
part of survey

spec fn are_readings_of(readings: [Reading], offer: Offer) -> Bool {
  readings.size == offer.rules.entered_adding_up().size and every at, one in readings {
    one.offer.is_reading_of(offer, offer.rules.entered_adding_up()[at])
      and one.timeline.is_for(one.offer)
  }
}

spec fn have_checkpoints(
  readings: [Reading],
  shared_adding_up: SharedAddingUp,
  windows: [Window],
) -> Bool {
  every one in readings {
    one.shared_adding_up != shared_adding_up
      or every window in one.timeline.checkpoints(one.offer) { windows.has(window) }
  }
}

spec fn are_plans_of(plans: [Plan], offer: Offer) -> Bool {
  plans.size == offer.rules.entered_adding_up().size and every at, plan in plans {
    plan.offer.is_reading_of(offer, offer.rules.entered_adding_up()[at])
  }
}

spec fn are_plans_for(plans: [List<Plan>], case: Case) -> Bool {
  plans.size == case.offers.size
    and every at, offer in case.offers { are_plans_of(plans[at], offer) }
}

// These blocks have the earliest and the latest release of all.
spec fn are_outer<T: Stored>(blocks: Spans<T>, first: Size, last: Size) -> Bool {
  first < blocks.earliest.size
    and last < blocks.latest.size
    and (every one in blocks.earliest { blocks.earliest[first].delay() <= one.delay() })
    and every one in blocks.latest { one.delay() <= blocks.latest[last].delay() }
}

spec fn Survey.is_range_in<T: Stored>(self, range: Range, block: Size) -> Bool {
  block < min(@blocks.earliest.size, @blocks.latest.size)
    and range.earliest.delay == @blocks.earliest[block].delay()
    and range.latest.delay == @blocks.latest[block].delay()
    and results.is_real(range.earliest, @offer)
    and results.is_real(range.latest, @offer)
}

spec fn Survey.are_ranges_in<T: Stored>(self, ranges: Map<Size, Range>) -> Bool {
  every block, range in ranges { @is_range_in(range, block) }
}

spec fn Study.are_ranges_in<T: Stored>(self, ranges: [Map<Size, Range>]) -> Bool {
  ranges.size == @surveys.size and every at, one in @surveys { one.are_ranges_in(ranges[at]) }
}

spec fn Survey.is_sound<T: Stored>(self) -> Bool {
  @plan.offer.is_reading_of(@offer, @adds_up)
    and @plan.offer.rules.is_sensible()
    and tiles.are_blocks_of(@blocks, @plan)
    and are_outer(@blocks, @outer.0.cell, @outer.1.cell)
}

// There's a sound survey for each answer on adding up that was entered.
spec fn Study.is_sound<T: Stored>(self) -> Bool {
  @surveys.size == @offer.rules.entered_adding_up().size and every at, one in @surveys {
    one.offer == @offer and one.adds_up == @offer.rules.entered_adding_up()[at] and one.is_sound()
  }
}

spec fn are_studies_of<T: Stored>(studies: [Study<T>], case: Case) -> Bool {
  studies.size == case.offers.size
    and every at, offer in case.offers { studies[at].offer == offer and studies[at].is_sound() }
}

spec fn has_lead<T: Stored>(one: Spans<T>, other: Spans<T>, block: Size, days: Int) -> Bool {
  block < min(one.earliest.size, other.latest.size)
    and other.latest[block].delay() - one.earliest[block].delay() == days
}

spec fn Match.is_for<T: Stored>(self, shared: Size, first: Survey<T>, second: Survey<T>) -> Bool {
  @leads.verdict.follows_from(@leads.least, @leads.most)
    and results.always_leads(first.plan.offer, second.plan.offer, shared, @leads.least)
    and results.always_leads(second.plan.offer, first.plan.offer, shared, -@leads.most)
    and has_lead(first.blocks, second.blocks, @best_for_first, @leads.most)
    and has_lead(second.blocks, first.blocks, @best_for_second, -@leads.least)
}

spec fn are_matches<T: Stored>(
  matches: [Match],
  case: Case,
  pair: (Size, Size),
  studies: [Study<T>],
) -> Bool {
  (a, b) = pair
  if max(a, b) >= min(studies.size, case.offers.size) { return false }
  (first, second) = (studies[a].surveys, studies[b].surveys)
  is_shared = case.offers[a].rules.shares_adding_up_with(case.offers[b].rules, case.shared)
  (every one in matches {
    one.readings.0 < first.size
      and one.readings.1 < second.size
      and one.is_for(case.shared, first[one.readings.0], second[one.readings.1])
  })
    and every i in 0..first.size {
      every j in 0..second.size {
        is_shared and first[i].adds_up != second[j].adds_up
          or any one in matches { one.readings.0 == i and one.readings.1 == j }
      }
    }
}

// The two pairings are real, and no other of these two readings gives a wider gap.
spec fn is_comparison_for<T: Stored>(
  comparison: Comparison,
  shared: Size,
  first: Survey<T>,
  second: Survey<T>,
) -> Bool {
  (least, most) = (results.gap(comparison.best_for_second), results.gap(comparison.best_for_first))
  results.is_real_pairing(comparison.best_for_first, first.offer, second.offer, shared)
    and results.is_real_pairing(comparison.best_for_second, first.offer, second.offer, shared)
    and results.always_leads(first.plan.offer, second.plan.offer, shared, least)
    and results.always_leads(second.plan.offer, first.plan.offer, shared, -most)
    and comparison.verdict.follows_from(least, most)
}

proof fn blocks_give_the_lead<T: Stored>(
  shared: Size,
  first: Survey<T>,
  second: Survey<T>,
  days: Int,
) {
  require first.is_sound(),
    second.is_sound(),
    first.plan.grid.is_lined_up_with(second.plan.grid, shared)
  require first.blocks.latest.size == second.blocks.earliest.size,
    first.blocks.always_lead(second.blocks, days)

  spec (offer, other) = (first.plan.offer, second.plan.offer)
  claim results.always_leads(offer, other, shared, days)

  prove every one: List<Count> {
    every another: List<Count> {
      if results.are_paired(one, another, offer, other, shared) {
        offer.delay(one) + days <= other.delay(another)
      }
    }
  } by {
    grid.blocks_line_up(first.plan.grid, second.plan.grid, shared, one, another)
  }
}

// The position of the survey for the answer on adding up in these values.
spec fn Study.position_for<T: Stored>(self, values: [Count]) -> Int {
  @offer.rules.entered_adding_up().find(@offer.rules.adds_up(values)) else 0
}

proof fn values_have_a_survey<T: Stored>(study: Study<T>, values: List<Count>) {
  require study.is_sound(), study.offer.rules.allows(values)

  spec at = study.position_for(values)
  claim 0 <= at < study.surveys.size
  claim study.surveys[at].adds_up == study.offer.rules.adds_up(values)
  claim study.surveys[at].plan.offer.rules.allows(values)
  claim study.surveys[at].plan.offer.delay(values) == study.offer.delay(values)

  // This is what lets a survey of the reading speak for the offer as it was entered.
  offers.reading_keeps_the_date(study.surveys[at].plan.offer, study.offer, values)
}

proof fn readings_give_the_range<T: Stored>(study: Study<T>, all: [Range], range: Range) {
  require study.is_sound(), all.size == study.surveys.size
  require every at, one in all {
    results.takes_in(one, study.surveys[at].plan.offer)
      and range.earliest.delay <= one.earliest.delay
      and one.latest.delay <= range.latest.delay
  }

  claim results.takes_in(range, study.offer)

  prove every values: List<Count> {
    if study.offer.rules.allows(values) {
      range.earliest.delay <= study.offer.delay(values) <= range.latest.delay
    }
  } by {
    values_have_a_survey(study, values)
  }
}

// In every two readings that can go together, the first ends `least` to `most` days sooner.
spec fn readings_lead<T: Stored>(
  first: Study<T>,
  second: Study<T>,
  shared: Size,
  least: Int,
  most: Int,
) -> Bool {
  is_shared = first.offer.rules.shares_adding_up_with(second.offer.rules, shared)
  every one in first.surveys {
    every other in second.surveys {
      is_shared and one.adds_up != other.adds_up
        or results.always_leads(one.plan.offer, other.plan.offer, shared, least)
          and results.always_leads(other.plan.offer, one.plan.offer, shared, -most)
    }
  }
}

proof fn pairing_is_in_a_match<T: Stored>(
  first: Study<T>,
  second: Study<T>,
  shared: Size,
  least: Int,
  most: Int,
  one: List<Count>,
  other: List<Count>,
) {
  require first.is_sound(), second.is_sound(), readings_lead(first, second, shared, least, most)
  require results.are_paired(one, other, first.offer, second.offer, shared)
  claim least <= second.offer.delay(other) - first.offer.delay(one) <= most

  values_have_a_survey(first, one)
  values_have_a_survey(second, other)
  (a, b) = (first.surveys[first.position_for(one)], second.surveys[second.position_for(other)])
  prove results.are_paired(one, other, a.plan.offer, b.plan.offer, shared)
  prove results.are_paired(other, one, b.plan.offer, a.plan.offer, shared)
}

proof fn readings_give_the_leads<T: Stored>(
  first: Study<T>,
  second: Study<T>,
  shared: Size,
  least: Int,
  most: Int,
) {
  require first.is_sound(), second.is_sound(), readings_lead(first, second, shared, least, most)
  claim results.always_leads(first.offer, second.offer, shared, least)
  claim results.always_leads(second.offer, first.offer, shared, -most)

  prove every one: List<Count> {
    every other: List<Count> {
      if results.are_paired(one, other, first.offer, second.offer, shared) {
        least <= second.offer.delay(other) - first.offer.delay(one) <= most
      }
    }
  } by {
    pairing_is_in_a_match(first, second, shared, least, most, one, other)
  }
}

proof fn matches_give_the_comparison<T: Stored>(
  case: Case,
  pair: (Size, Size),
  studies: [Study<T>],
  matches: [Match],
  all: [Comparison],
  widest: Comparison,
) {
  require are_studies_of(studies, case), are_matches(matches, case, pair, studies)

  spec (first, second) = (studies[pair.0], studies[pair.1])
  spec (least, most) = (results.gap(widest.best_for_second), results.gap(widest.best_for_first))

  require all.size == matches.size,
    every at, one in matches {
      is_comparison_for(
        all[at],
        case.shared,
        first.surveys[one.readings.0],
        second.surveys[one.readings.1],
      )
        and least <= results.gap(all[at].best_for_second)
        and results.gap(all[at].best_for_first) <= most
    }

  claim results.always_leads(first.offer, second.offer, case.shared, least)
  claim results.always_leads(second.offer, first.offer, case.shared, -most)

  readings_give_the_leads(first, second, case.shared, least, most)
}
