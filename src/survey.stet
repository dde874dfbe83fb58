// The fast way to a case's results. It walks one offer's tiles at a time, and keeps only what the
// report needs. As in compare.stet, a block is one choice of all that the offers share.
//
// Adding terms up changes when they can end, so each answer on that is a `reading` of the offer
// with a plan of its own. The offer's results are the widest of those of its readings.
part proofs/survey

import parallel
import ./cases { Case }
import ./compare { Comparison, Leads, Pairing, Spans }
import ./findings { Found, Range }
import ./grid { Axis, Grid, Place }
import ./lanes { Plan }
import ./offers { Offer }
import ./results { Results, Summary }
import ./slab { Stored }
import ./swings { Swing }
import ./terms { Count }
import ./tiles { Tiles }
import ./timeline { Timeline, Window }

// What was found for one `reading` of an offer, whose answer on adding up adds `offset` to the
// number of each combination. `outer` has the first blocks with the earliest and the latest
// release.
type Survey<T> {
  offer: read Offer,
  adds_up: Bool,
  offset: Size,
  plan: read Plan,
  footings: Spans<T>,
  blocks: Spans<T>,
  outer: (Place, Place),
}

fn Survey.of<T: Stored + Ordered + Plain>(
  offer: Offer,
  adds_up: Bool,
  offset: Size,
  plan: Plan,
  walked: Tiles<T>,
) -> Survey<T> {
  from offer, plan
  proved require offer.rules.is_sensible(), plan.offer.is_reading_of(offer, adds_up)
  proved require walked.are_right(plan)
  claim result.offer == offer and result.adds_up == adds_up and result.is_sound()

  blocks = walked.blocks(plan)
  outer = outer_blocks(plan, blocks)
  Survey { offer, adds_up, offset, plan, footings: walked.footings(), blocks, outer }
}

// An offer, with a survey for each of its answers on adding up.
type Study<T> { offer: read Offer, surveys: List<Survey<T>>, swings: List<Swing> }

fn Study.of<T: Stored + Ordered + Plain>(
  offer: Offer,
  plans: [Plan],
  narrow_from: Size,
) -> Study<T> {
  proved require offer.rules.is_sensible(), are_plans_of(plans, offer)
  claim result.offer == offer and result.is_sound()

  if plans is [no, yes] {
    return Study<T>.on(offer, plans, grid.finer_than_both(no.grid, yes.grid), narrow_from)
  }

  Study<T>.on(offer, plans, plans[0].grid.axes, narrow_from)
}

// Each reading is walked on its own grid. They only meet on the `fine` axes, to be weighed.
fn Study.on<T: Stored + Ordered + Plain>(
  offer: Offer,
  plans: [Plan],
  fine: [Axis],
  narrow_from: Size,
) -> Study<T> {
  from offer, plans
  proved require offer.rules.is_sensible(), are_plans_of(plans, offer), grid.are_readable(fine)
  claim result.offer == offer and result.is_sound()

  walked = plans.map(plan => Tiles<T>.of(plan, fine, narrow_from))
  adds_up = offer.rules.adding_up_choices()
  surveys = List.filled_by(plans.size, at => {
    Survey<T>.of(offer, adds_up[at], offer.rules.adding_up_offset(at), plans[at], walked[at])
  })

  Study { offer, surveys, swings: tiles.swings_of(offer, walked, fine) }
}

fn first_block(plan: Plan, passes: fn(Size) -> Bool) -> Place {
  claim passes(result.cell)

  slab.first_where(plan.grid.block_axes(), passes) else panic("the best value came from some block")
}

fn outer_blocks<T: Stored + Ordered + Plain>(plan: Plan, blocks: Spans<T>) -> (Place, Place) {
  claim are_outer(blocks, result.0.cell, result.1.cell)

  earliest = blocks.earliest.min() else panic("there's a block")
  latest = blocks.latest.max() else panic("there's a block")
  (
    first_block(plan, block => blocks.earliest.get(block) == earliest),
    first_block(plan, block => blocks.latest.get(block) == latest),
  )
}

// Moves `best` to the first combination in `cells` that has its release, if that comes sooner.
fn look_for<T: Stored + Ordered + Plain>(edit best: Found, cells: [T], grid: Grid, offset: Size) {
  wanted = T.from_delay(best.delay)
  if offset >= best.combination or not cells.has(wanted) { return }
  place = slab.first_where(grid.own_axes(), cell => cells[cell] == wanted) else panic("it's there")
  best.combination = min(best.combination, offset + place.first)
}

// Whether a footing, whose combinations come no sooner than `offset`, could improve on `best`.
fn Survey.may_improve<T: Stored>(self, footing: Size, offset: Size, best: Found) -> Bool {
  offset < best.combination
    and @footings.earliest[footing].delay() <= best.delay <= @footings.latest[footing].delay()
}

// Which combination gave a date is only tested, so the plain version walks it again.
fn confirm(found: Found, offer: Offer) {
  claim results.is_real(found, offer)

  if offer.plain_release(found.combination) != found.delay {
    panic("the lanes and the plain walk disagree about a date")
  }
}

// Walks a block again, to learn which combinations gave its earliest and latest releases.
fn Survey.range<T: Stored + Ordered + Plain>(self, block: Size) -> Range {
  claim @is_range_in(result, block)

  plan = @plan
  past_all = plan.offer.rules.combinations()
  var earliest = Found { combination: past_all, delay: @blocks.earliest[block].delay() }
  var latest = Found { combination: past_all, delay: @blocks.latest[block].delay() }

  shared_axes = plan.grid.shared_axes()
  per_footing = grid.cell_count(shared_axes)
  place = Place.of(shared_axes, block % per_footing)
  first_footing = block / per_footing * plan.grid.own_rates()
  var cells = slab.zeros<T>(grid.cell_count(plan.grid.own_axes()))
  for footing in first_footing..first_footing + plan.grid.own_rates() {
    offset = Place.of(plan.grid.footings, footing).first + place.first + @offset
    if not @may_improve(footing, offset, earliest) and not @may_improve(footing, offset, latest) {
      continue
    }

    lanes.walk_part(plan, plan.footing(footing), place.cell * cells.size, edit cells)
    look_for(edit earliest, cells, plan.grid, offset)
    look_for(edit latest, cells, plan.grid, offset)
  }

  confirm(earliest, @offer)
  confirm(latest, @offer)
  Range { earliest, latest }
}

fn Survey.ranges<T: Stored + Ordered + Plain>(self, blocks: [Size]) -> Map<Size, Range> {
  claim @are_ranges_in(result)

  Map.of_pairs(parallel.map(blocks, block => (block, @range(block))))
}

// The verdict on a reading of each of two offers, and the first blocks that favor each the most.
// `readings` has the position of each in its study.
type Match { readings: (Size, Size), leads: Leads, best_for_first: Size, best_for_second: Size }

// The first block in which `one` can end this many `days` before `other`.
fn block_with_lead<T: Stored>(plan: Plan, one: Spans<T>, other: Spans<T>, days: Int) -> Size {
  claim has_lead(one, other, result, days)

  count = min(one.earliest.size, other.latest.size)
  first_block(plan, block => block < count and compare.lead(one, other, block) == days).cell
}

fn Match.of<T: Stored + Plain>(
  shared: Size,
  readings: (Size, Size),
  first: Survey<T>,
  second: Survey<T>,
) -> Match {
  proved require first.is_sound(), second.is_sound()
  claim result.readings == readings and result.is_for(shared, first, second)

  if not first.plan.grid.lines_up_with(second.plan.grid, shared) {
    panic("the offers' blocks are made from the same shared assumptions")
  }

  leads = compare.leads(first.blocks, second.blocks)
  proof blocks_give_the_lead(shared, second, first, -leads.most)
  Match {
    readings,
    leads,
    best_for_first: block_with_lead(first.plan, first.blocks, second.blocks, leads.most),
    best_for_second: block_with_lead(first.plan, second.blocks, first.blocks, -leads.least),
  }
}

// A match for each two readings that can go together, which is all of them unless the line is
// shared.
fn matches_of<T: Stored + Plain>(
  case: Case,
  pair: (Size, Size),
  studies: [Study<T>],
) -> List<Match> {
  proved require are_studies_of(studies, case)
  claim are_matches(result, case, pair, studies)

  (a, b) = pair
  is_shared = case.offers[a].rules.shares_adding_up_with(case.offers[b].rules, case.shared)
  var matches = List<Match>()
  for i, first in studies[a].surveys {
    for j, second in studies[b].surveys {
      if is_shared and first.adds_up != second.adds_up { continue }
      matches.push(Match.of(case.shared, (i, j), first, second))
    }
  }

  matches
}

fn range_in(ranges: Map<Size, Range>, block: Size) -> Range {
  ranges.get(block) else panic("the block was walked again")
}

fn Survey.whole_range<T: Stored>(self, ranges: Map<Size, Range>) -> Range {
  proved require @is_sound(), @are_ranges_in(ranges)
  claim results.is_real(result.earliest, @offer) and results.is_real(result.latest, @offer)
  claim results.takes_in(result, @plan.offer)

  Range {
    earliest: range_in(ranges, @outer.0.cell).earliest,
    latest: range_in(ranges, @outer.1.cell).latest,
  }
}

// For each survey of a study, the ranges of the blocks that were walked again.
type Rewalked = List<Map<Size, Range>>

fn Study.rewalk<T: Stored + Ordered + Plain>(self, blocks: [Set<Size>]) -> Rewalked {
  claim @are_ranges_in(result)

  List.filled_by(@surveys.size, at => @surveys[at].ranges(blocks[at].keys()))
}

fn Study.summary<T: Stored>(self, ranges: Rewalked) -> Summary {
  proved require @is_sound(), @are_ranges_in(ranges)
  claim results.is_range_of(result.range, @offer)

  all = List.filled_by(@surveys.size, at => @surveys[at].whole_range(ranges[at]))
  range = findings.widest(all)
  proof readings_give_the_range(self, all, range)
  Summary { range, swings: @swings }
}

// Pairs a combination of each of two offers, which were found in the same block.
fn pairing(shared: Size, offer: Offer, other: Offer, first: Found, second: Found) -> Pairing {
  proved require results.is_real(first, offer), results.is_real(second, other)
  claim result.first == first and result.second == second
  claim results.is_real_pairing(result, offer, other, shared)

  if offer.rules.values_at(first.combination)[..shared]
      != other.rules.values_at(second.combination)[..shared] {
    panic("a block's first combination has the same shared values in every offer")
  }

  Pairing { block: first.combination / offer.rules.combinations(shared), first, second }
}

// Each survey comes with the ranges of the blocks that were walked again.
fn Match.comparison<T: Stored>(
  self,
  shared: Size,
  first: Survey<T>,
  first_ranges: Map<Size, Range>,
  second: Survey<T>,
  second_ranges: Map<Size, Range>,
) -> Comparison {
  proved require @is_for(shared, first, second)
  proved require first.are_ranges_in(first_ranges), second.are_ranges_in(second_ranges)
  claim is_comparison_for(result, shared, first, second)

  soonest = range_in(first_ranges, @best_for_first).earliest
  other_longest = range_in(second_ranges, @best_for_first).latest
  longest = range_in(first_ranges, @best_for_second).latest
  other_soonest = range_in(second_ranges, @best_for_second).earliest
  Comparison {
    verdict: @leads.verdict,
    best_for_first: pairing(shared, first.offer, second.offer, soonest, other_longest),
    best_for_second: pairing(shared, first.offer, second.offer, longest, other_soonest),
  }
}

// Compares two offers over all the matches between their readings.
fn comparison_of<T: Stored>(
  case: Case,
  pair: (Size, Size),
  studies: [Study<T>],
  ranges: [Rewalked],
  matches: [Match],
) -> Comparison {
  proved require are_studies_of(studies, case), are_matches(matches, case, pair, studies)
  proved require ranges.size == studies.size,
    every at, one in studies { one.are_ranges_in(ranges[at]) }
  claim results.is_comparison_of(result, case.offers[pair.0], case.offers[pair.1], case.shared)

  (a, b) = pair
  all = matches.map(one => {
    (i, j) = one.readings
    one.comparison(
      case.shared,
      studies[a].surveys[i],
      ranges[a][i],
      studies[b].surveys[j],
      ranges[b][j],
    )
  })

  widest = compare.widest(all)
  proof matches_give_the_comparison(case, pair, studies, matches, all, widest)
  widest
}

// For each reading of each offer, the blocks that are behind its range or one of its matches.
fn wanted_blocks<T>(
  studies: [Study<T>],
  pairs: [(Size, Size)],
  matches: [List<Match>],
) -> List<List<Set<Size>>> {
  var wanted =
    studies.map(study => study.surveys.map(one => Set.of([one.outer.0.cell, one.outer.1.cell])))
  for at, (a, b) in pairs {
    for one in matches[at] {
      wanted[a][one.readings.0].extend([one.best_for_first, one.best_for_second])
      wanted[b][one.readings.1].extend([one.best_for_first, one.best_for_second])
    }
  }

  wanted
}

fn results_in<T: Stored + Ordered + Plain>(
  case: Case,
  plans: [List<Plan>],
  narrow_from: Size,
) -> Results {
  proved require are_plans_for(plans, case),
    every offer in case.offers { offer.rules.is_sensible() }
  claim result.summaries.size == case.offers.size and result.comparisons.size == case.pairs().size
  claim every at, offer in case.offers { results.is_range_of(result.summaries[at].range, offer) }
  claim every at, (a, b) in case.pairs() {
    results.is_comparison_of(result.comparisons[at], case.offers[a], case.offers[b], case.shared)
  }

  studies = List.filled_by(plans.size, at => Study<T>.of(case.offers[at], plans[at], narrow_from))
  pairs = case.pairs()
  matches = pairs.map(pair => matches_of(case, pair, studies))
  wanted = wanted_blocks(studies, pairs, matches)
  ranges = parallel.filled_by(plans.size, at => studies[at].rewalk(wanted[at]))
  Results {
    summaries: List.filled_by(plans.size, at => studies[at].summary(ranges[at])),
    comparisons: List.filled_by(
      pairs.size,
      at => comparison_of(case, pairs[at], studies, ranges, matches[at]),
    ),
  }
}

// What a line above the offers says about adding up, in one reading. Readings are only compared if
// they agree on this, so each answer has its own checkpoints, and neither slows the other down.
type SharedAddingUp = yes | no_or_absent

type Reading { offer: Offer, timeline: Timeline, shared_adding_up: SharedAddingUp }

fn readings_of(offer: Offer, shared: Size) -> List<Reading> {
  claim are_readings_of(result, offer)

  is_shared = offer.rules.adding_up is some(id) and id < shared
  offer.rules.adding_up_choices().map(adds_up => {
    reading = offer.reading(adds_up)
    Reading {
      timeline: Timeline.of(reading),
      offer: reading,
      shared_adding_up: if is_shared and adds_up { :yes } else { :no_or_absent },
    }
  })
}

// The checkpoints of every reading that has this shared answer.
fn checkpoints_for(shared_adding_up: SharedAddingUp, all: [List<Reading>]) -> List<Window> {
  claim every readings in all { have_checkpoints(readings, shared_adding_up, result) }

  var checkpoints = Set<Window>()
  for done, readings in all {
    for at, one in readings {
      invariant every i in 0..done {
        have_checkpoints(all[i], shared_adding_up, checkpoints.keys())
      }

      invariant have_checkpoints(readings[..at], shared_adding_up, checkpoints.keys())

      if one.shared_adding_up == shared_adding_up {
        checkpoints.extend(one.timeline.checkpoints(one.offer))
      }
    }
  }

  checkpoints.keys()
}

fn plans_of(
  readings: [Reading],
  shared: Size,
  for_shared_yes: [Window],
  for_the_rest: [Window],
) -> List<Plan> {
  proved require every one in readings { one.timeline.is_for(one.offer) }
  proved require have_checkpoints(readings, :no_or_absent, for_the_rest),
    have_checkpoints(readings, :yes, for_shared_yes)
  claim result.size == readings.size
    and every at, plan in result { plan.offer == readings[at].offer }

  readings.map(one => {
    checkpoints = if one.shared_adding_up is :yes { for_shared_yes } else { for_the_rest }
    Plan(one.offer, shared, one.timeline, checkpoints)
  })
}

// For each offer, a plan for each of its readings.
fn plans_for(case: Case) -> List<List<Plan>> {
  claim are_plans_for(result, case)

  all = case.offers.map(offer => readings_of(offer, case.shared))
  for_shared_yes = checkpoints_for(:yes, all)
  for_the_rest = checkpoints_for(:no_or_absent, all)
  List.filled_by(all.size, at => plans_of(all[at], case.shared, for_shared_yes, for_the_rest))
}

// A tile with fewer cells than `narrow_from` is quicker to walk than to make a plan for.
pub fn run(case: Case, narrow_from: Size = 4096) -> Results {
  require case.can_be_walked()
  tested claim same as results.plain

  // Under no choice of the entered values is the release outside an offer's range.
  claim result.summaries.size == case.offers.size
  claim every at, offer in case.offers { results.is_range_of(result.summaries[at].range, offer) }

  // Each verdict, and the widest gap each way, is true of every pairing of the entered values.
  claim result.comparisons.size == case.pairs().size
  claim every at, (a, b) in case.pairs() {
    results.is_comparison_of(result.comparisons[at], case.offers[a], case.offers[b], case.shared)
  }

  plans = plans_for(case)
  if plans.all(readings => readings.all(plan => u16.of(plan.longest_delay) is not none)) {
    results_in<u16>(case, plans, narrow_from)
  } else {
    results_in<i32>(case, plans, narrow_from)
  }
}
