// What's known of a survey, on the way to its results.
part of survey

spec fn are_plans_for(plans: [Plan], case: Case) -> Bool {
  plans.size == case.offers.size and every at, plan in plans { plan.offer == case.offers[at] }
}

// These blocks have the earliest and the latest release of all.
spec fn Survey.are_outer<T: Stored>(self, first: Size, last: Size) -> Bool {
  first < @blocks.earliest.size
    and last < @blocks.latest.size
    and (every one in @blocks.earliest { @blocks.earliest[first].delay() <= one.delay() })
    and every one in @blocks.latest { one.delay() <= @blocks.latest[last].delay() }
}

spec fn Survey.is_range_in<T: Stored>(self, range: Range, offer: Offer, block: Size) -> Bool {
  block < min(@blocks.earliest.size, @blocks.latest.size)
    and range.earliest.delay == @blocks.earliest[block].delay()
    and range.latest.delay == @blocks.latest[block].delay()
    and results.is_real(range.earliest, offer)
    and results.is_real(range.latest, offer)
}

spec fn Survey.are_ranges_in<T: Stored>(self, ranges: Map<Size, Range>, offer: Offer) -> Bool {
  every block, range in ranges { @is_range_in(range, offer, block) }
}
