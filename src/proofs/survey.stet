// What's known of a survey, on the way to its results.
part of survey

spec fn are_plans_for(plans: [Plan], case: Case) -> Bool {
  plans.size == case.offers.size and every at, plan in plans { plan.offer == case.offers[at] }
}

// These blocks have the earliest and the latest release of all.
spec fn Survey.are_outer<T: Stored>(self, first: Size, last: Size) -> Bool {
  first < @blocks.earliest.size
    and last < @blocks.latest.size
    and (every one in @blocks.earliest { @blocks.earliest[first].delay() <= one.delay() })
    and every one in @blocks.latest { one.delay() <= @blocks.latest[last].delay() }
}

spec fn Survey.is_range_in<T: Stored>(self, range: Range, block: Size) -> Bool {
  block < min(@blocks.earliest.size, @blocks.latest.size)
    and range.earliest.delay == @blocks.earliest[block].delay()
    and range.latest.delay == @blocks.latest[block].delay()
    and results.is_real(range.earliest, @plan.offer)
    and results.is_real(range.latest, @plan.offer)
}

spec fn Survey.are_ranges_in<T: Stored>(self, ranges: Map<Size, Range>) -> Bool {
  every block, range in ranges { @is_range_in(range, block) }
}

spec fn Survey.is_sound<T: Stored>(self) -> Bool {
  @plan.offer.rules.is_sensible() and tiles.are_blocks_of(@blocks, @plan)
}

spec fn has_lead<T: Stored>(one: Spans<T>, other: Spans<T>, block: Size, days: Int) -> Bool {
  block < min(one.earliest.size, other.latest.size)
    and other.latest[block].delay() - one.earliest[block].delay() == days
}

spec fn Match.is_for<T: Stored>(self, shared: Size, first: Survey<T>, second: Survey<T>) -> Bool {
  @leads.verdict.follows_from(@leads.least, @leads.most)
    and results.always_leads(first.plan.offer, second.plan.offer, shared, @leads.least)
    and results.always_leads(second.plan.offer, first.plan.offer, shared, -@leads.most)
    and has_lead(first.blocks, second.blocks, @best_for_first, @leads.most)
    and has_lead(second.blocks, first.blocks, @best_for_second, -@leads.least)
}

proof fn blocks_give_the_lead<T: Stored>(
  shared: Size,
  first: Survey<T>,
  second: Survey<T>,
  days: Int,
) {
  require first.is_sound(),
    second.is_sound(),
    first.plan.grid.is_lined_up_with(second.plan.grid, shared)
  require first.blocks.latest.size == second.blocks.earliest.size,
    first.blocks.always_lead(second.blocks, days)

  spec (offer, other) = (first.plan.offer, second.plan.offer)
  claim results.always_leads(offer, other, shared, days)

  prove every one: List<Count> {
    every another: List<Count> {
      if results.are_paired(one, another, offer, other, shared) {
        offer.delay(one) + days <= other.delay(another)
      }
    }
  } by {
    grid.blocks_line_up(first.plan.grid, second.plan.grid, shared, one, another)
  }
}
