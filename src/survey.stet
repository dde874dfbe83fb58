// The fast way to a case's results. It walks one offer's tiles at a time, and keeps only what the
// report needs. As in compare.stet, a block is one choice of all that the offers share.
part proofs/survey

import parallel
import ./case_file { Case }
import ./compare { Comparison, Leads, Pairing, Spans }
import ./findings { Found, Range }
import ./grid { Grid, Place }
import ./lanes { Plan }
import ./offers { Offer }
import ./results { Results, Summary }
import ./slab { Stored }
import ./swings { Swing }
import ./terms { Count }
import ./tiles { Tiles }
import ./timeline { Timeline, Window }

type Survey<T> { plan: read Plan, footings: Spans<T>, blocks: Spans<T>, swings: List<Swing> }

fn Survey.of<T: Stored + Ordered + Plain>(plan: Plan, narrow_from: Size) -> Survey<T> {
  proved require plan.offer.rules.is_sensible()
  claim result.plan.offer == plan.offer and result.is_sound()

  walked = Tiles<T>.of(plan, narrow_from)
  Survey {
    plan,
    footings: walked.footings(),
    blocks: walked.blocks(plan),
    swings: walked.swings(plan),
  }
}

fn first_block(plan: Plan, passes: fn(Size) -> Bool) -> Place {
  claim passes(result.cell)

  slab.first_where(plan.grid.block_axes(), passes) else panic("the best value came from some block")
}

// The first blocks that have an offer's earliest and latest release.
fn Survey.outer_blocks<T: Stored + Ordered + Plain>(self) -> (Place, Place) {
  claim @are_outer(result.0.cell, result.1.cell)

  earliest = @blocks.earliest.min() else panic("there's a block")
  latest = @blocks.latest.max() else panic("there's a block")
  (
    first_block(@plan, block => @blocks.earliest.get(block) == earliest),
    first_block(@plan, block => @blocks.latest.get(block) == latest),
  )
}

// Moves `best` to the first combination in `cells` that has its release, if that comes sooner.
fn look_for<T: Stored + Ordered + Plain>(edit best: Found, cells: [T], grid: Grid, offset: Size) {
  wanted = T.from_delay(best.delay)
  if offset >= best.combination or not cells.has(wanted) { return }
  place = slab.first_where(grid.own_axes(), cell => cells[cell] == wanted) else panic("it's there")
  best.combination = min(best.combination, offset + place.first)
}

// Whether a footing, whose combinations come no sooner than `offset`, could improve on `best`.
fn Survey.may_improve<T: Stored>(self, footing: Size, offset: Size, best: Found) -> Bool {
  offset < best.combination
    and @footings.earliest[footing].delay() <= best.delay <= @footings.latest[footing].delay()
}

// Which combination gave a date is only tested, so the plain version walks it again.
fn confirm(found: Found, offer: Offer) {
  claim results.is_real(found, offer)

  if offer.plain_release(found.combination) != found.delay {
    panic("the lanes and the plain walk disagree about a date")
  }
}

// Walks a block again, to learn which combinations gave its earliest and latest releases.
fn Survey.range<T: Stored + Ordered + Plain>(self, block: Size) -> Range {
  claim @is_range_in(result, block)

  plan = @plan
  past_all = plan.offer.rules.combinations()
  var earliest = Found { combination: past_all, delay: @blocks.earliest[block].delay() }
  var latest = Found { combination: past_all, delay: @blocks.latest[block].delay() }

  shared_axes = plan.grid.axes[..plan.grid.shared]
  per_footing = grid.cell_count(shared_axes)
  place = Place.of(shared_axes, block % per_footing)
  first_footing = block / per_footing * plan.grid.own_rates()
  var cells = slab.zeros<T>(grid.cell_count(plan.grid.own_axes()))
  for footing in first_footing..first_footing + plan.grid.own_rates() {
    offset = Place.of(plan.grid.footings, footing).first + place.first
    if not @may_improve(footing, offset, earliest) and not @may_improve(footing, offset, latest) {
      continue
    }

    lanes.walk_part(plan, plan.footing(footing), place.cell * cells.size, edit cells)
    look_for(edit earliest, cells, plan.grid, offset)
    look_for(edit latest, cells, plan.grid, offset)
  }

  confirm(earliest, plan.offer)
  confirm(latest, plan.offer)
  Range { earliest, latest }
}

fn Survey.ranges<T: Stored + Ordered + Plain>(self, blocks: [Size]) -> Map<Size, Range> {
  claim @are_ranges_in(result)

  Map.of_pairs(parallel.map(blocks, block => (block, @range(block))))
}

// The verdict on two offers, and the first blocks that favor each the most.
type Match { leads: Leads, best_for_first: Size, best_for_second: Size }

// The first block in which `one` can end this many `days` before `other`.
fn block_with_lead<T: Stored>(plan: Plan, one: Spans<T>, other: Spans<T>, days: Int) -> Size {
  claim has_lead(one, other, result, days)

  count = min(one.earliest.size, other.latest.size)
  first_block(plan, block => block < count and compare.lead(one, other, block) == days).cell
}

fn Match.of<T: Stored + Plain>(shared: Size, first: Survey<T>, second: Survey<T>) -> Match {
  proved require first.is_sound(), second.is_sound()
  claim result.is_for(shared, first, second)

  if not first.plan.grid.lines_up_with(second.plan.grid, shared) {
    panic("the offers' blocks are made from the same shared assumptions")
  }

  leads = compare.leads(first.blocks, second.blocks)
  proof blocks_give_the_lead(shared, second, first, -leads.most)
  Match {
    leads,
    best_for_first: block_with_lead(first.plan, first.blocks, second.blocks, leads.most),
    best_for_second: block_with_lead(first.plan, second.blocks, first.blocks, -leads.least),
  }
}

fn range_in(ranges: Map<Size, Range>, block: Size) -> Range {
  ranges.get(block) else panic("the block was walked again")
}

fn Survey.summary<T: Stored>(self, outer: (Place, Place), ranges: Map<Size, Range>) -> Summary {
  proved require @is_sound(), @are_outer(outer.0.cell, outer.1.cell), @are_ranges_in(ranges)
  claim results.is_range_of(result.range, @plan.offer)

  Summary {
    range: Range {
      earliest: range_in(ranges, outer.0.cell).earliest,
      latest: range_in(ranges, outer.1.cell).latest,
    },
    swings: @swings,
  }
}

// Pairs a combination of each of two offers, which were found in the same block.
fn pairing(shared: Size, offer: Offer, other: Offer, first: Found, second: Found) -> Pairing {
  proved require results.is_real(first, offer), results.is_real(second, other)
  claim result.first == first and result.second == second
  claim results.is_real_pairing(result, offer, other, shared)

  if offer.rules.values_at(first.combination)[..shared]
      != other.rules.values_at(second.combination)[..shared] {
    panic("a block's first combination has the same shared values in every offer")
  }

  Pairing { block: first.combination / offer.rules.combinations(shared), first, second }
}

// Each survey comes with the ranges of the blocks that were walked again.
fn Match.comparison<T: Stored>(
  self,
  shared: Size,
  first: Survey<T>,
  first_ranges: Map<Size, Range>,
  second: Survey<T>,
  second_ranges: Map<Size, Range>,
) -> Comparison {
  proved require @is_for(shared, first, second)
  proved require first.are_ranges_in(first_ranges), second.are_ranges_in(second_ranges)
  claim results.is_comparison_of(result, first.plan.offer, second.plan.offer, shared)

  soonest = range_in(first_ranges, @best_for_first).earliest
  other_longest = range_in(second_ranges, @best_for_first).latest
  longest = range_in(first_ranges, @best_for_second).latest
  other_soonest = range_in(second_ranges, @best_for_second).earliest
  Comparison {
    verdict: @leads.verdict,
    best_for_first: pairing(shared, first.plan.offer, second.plan.offer, soonest, other_longest),
    best_for_second: pairing(shared, first.plan.offer, second.plan.offer, longest, other_soonest),
  }
}

fn results_in<T: Stored + Ordered + Plain>(
  case: Case,
  plans: [Plan],
  narrow_from: Size,
) -> Results {
  proved require are_plans_for(plans, case),
    every offer in case.offers { offer.rules.is_sensible() }
  claim result.summaries.size == case.offers.size and result.comparisons.size == case.pairs().size
  claim every at, offer in case.offers { results.is_range_of(result.summaries[at].range, offer) }
  claim every at, (a, b) in case.pairs() {
    results.is_comparison_of(result.comparisons[at], case.offers[a], case.offers[b], case.shared)
  }

  surveys = plans.map(plan => Survey<T>.of(plan, narrow_from))
  outer = surveys.map(one => one.outer_blocks())
  pairs = case.pairs()
  matches = pairs.map(((a, b)) => Match.of(case.shared, surveys[a], surveys[b]))

  var wanted = outer.map(((earliest, latest)) => Set.of([earliest.cell, latest.cell]))
  for at, (a, b) in pairs {
    for offer in [a, b] {
      wanted[offer].extend([matches[at].best_for_first, matches[at].best_for_second])
    }
  }

  ranges = parallel.filled_by(plans.size, at => surveys[at].ranges(wanted[at].keys()))
  Results {
    summaries: List.filled_by(plans.size, at => surveys[at].summary(outer[at], ranges[at])),
    comparisons: List.filled_by(pairs.size, at => {
      (a, b) = pairs[at]
      matches[at].comparison(case.shared, surveys[a], ranges[a], surveys[b], ranges[b])
    }),
  }
}

fn plans_for(case: Case) -> List<Plan> {
  claim are_plans_for(result, case)

  readings = case.offers.map(offer => offer.reading(offer.rules.answers()[0]))
  timelines = readings.map(offer => Timeline.of(offer))
  var checkpoints = Set<Window>()
  for at, offer in readings { checkpoints.extend(timelines[at].checkpoints(offer)) }

  every_offer = checkpoints.keys()
  List.filled_by(timelines.size, at => Plan(readings[at], case.shared, timelines[at], every_offer))
}

// A tile with fewer cells than `narrow_from` is quicker to walk than to make a plan for.
pub fn run(case: Case, narrow_from: Size = 4096) -> Results {
  require case.can_be_walked()
  tested claim same as results.plain

  // Under no choice of the entered values is the release outside an offer's range.
  claim result.summaries.size == case.offers.size
  claim every at, offer in case.offers { results.is_range_of(result.summaries[at].range, offer) }

  // Each verdict, and the widest gap each way, is true of every pairing of the entered values.
  claim result.comparisons.size == case.pairs().size
  claim every at, (a, b) in case.pairs() {
    results.is_comparison_of(result.comparisons[at], case.offers[a], case.offers[b], case.shared)
  }

  plans = plans_for(case)
  if plans.all(plan => u16.of(plan.longest_delay) is not none) {
    results_in<u16>(case, plans, narrow_from)
  } else {
    results_in<i32>(case, plans, narrow_from)
  }
}
