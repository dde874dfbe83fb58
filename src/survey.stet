// The fast way to a case's results. It walks one offer's tiles at a time, and keeps only what the
// report needs. As in compare.stet, a block is one choice of all that the offers share.
import parallel
import ./case_file { Case }
import ./compare { Comparison, Pairing, Spans }
import ./findings { Found, Range }
import ./grid { Grid, Place }
import ./lanes { Plan }
import ./offers { Delay }
import ./results { Results, Summary }
import ./slab { Stored }
import ./swings { Swing }
import ./tiles { Tiles }
import ./timeline { Timeline, Window }

type Survey<T> { blocks: Spans<T>, swings: List<Swing> }

fn Survey.of<T: Stored + Ordered + Plain>(plan: Plan, narrow_from: Size) -> Survey<T> {
  walked = Tiles<T>.of(plan, narrow_from)
  Survey { blocks: walked.blocks(plan), swings: walked.swings(plan) }
}

fn first_block(plan: Plan, passes: fn(Size) -> Bool) -> Place {
  slab.first_where(plan.grid.block_axes(), passes) else panic("the best value came from some block")
}

// The first blocks that have an offer's earliest and latest release.
fn Survey.outer_blocks<T: Stored + Ordered + Plain>(self, plan: Plan) -> (Place, Place) {
  earliest = @blocks.earliest.min() else panic("there's a block")
  latest = @blocks.latest.max() else panic("there's a block")
  (
    first_block(plan, block => @blocks.earliest[block] == earliest),
    first_block(plan, block => @blocks.latest[block] == latest),
  )
}

// Moves `best` to the first combination in `cells` that has its release, if that comes sooner.
fn look_for<T: Stored + Ordered + Plain>(edit best: Found, cells: [T], grid: Grid, offset: Size) {
  wanted = T.from_delay(best.delay)
  if offset >= best.combination or not cells.has(wanted) { return }
  place = slab.first_where(grid.own_axes(), cell => cells[cell] == wanted) else panic("it's there")
  best.combination = min(best.combination, offset + place.first)
}

// Walks some blocks again, to learn which combinations gave their earliest and latest releases.
fn Survey.ranges<T: Stored + Ordered + Plain>(
  self,
  plan: Plan,
  wanted: Set<Size>,
) -> Map<Size, Range> {
  past_all = plan.offer.rules.combinations()
  var ranges = Map.of(
    wanted.keys(),
    block => (
      block,
      Range {
        earliest: Found { combination: past_all, delay: @blocks.earliest[block].delay() },
        latest: Found { combination: past_all, delay: @blocks.latest[block].delay() },
      },
    ),
  )

  // Blocks that are on the same footings share the walk of each one's quiet days.
  per_footing = grid.cell_count(plan.grid.axes[..plan.grid.shared])
  own_rates = plan.grid.own_rates()
  var cells = slab.zeros<T>(grid.cell_count(plan.grid.own_axes()))
  for group, blocks in wanted.keys().group_by(block => block / per_footing) {
    for number in group * own_rates..(group + 1) * own_rates {
      footing = plan.footing(number)
      for block in blocks {
        lanes.walk_part(plan, footing, block % per_footing * cells.size, edit cells)
        offset =
          footing.first + Place.of(plan.grid.axes[..plan.grid.shared], block % per_footing).first
        edit range = ranges.get(block) else panic("each wanted block has a range")
        look_for(edit range.earliest, cells, plan.grid, offset)
        look_for(edit range.latest, cells, plan.grid, offset)
      }
    }
  }

  ranges
}

// The verdict on two offers, and the first blocks that favor each the most.
type Match { verdict: compare.Verdict, best_for_first: Size, best_for_second: Size }

fn Match.of<T: Stored + Plain>(plan: Plan, first: Spans<T>, second: Spans<T>) -> Match {
  leads = compare.leads(first, second)
  Match {
    verdict: leads.verdict,
    best_for_first: first_block(
      plan,
      block => compare.lead(first, second, block) == leads.most,
    ).cell,
    best_for_second: first_block(
      plan,
      block => compare.lead(second, first, block) == -leads.least,
    ).cell,
  }
}

fn results_in<T: Stored + Ordered + Plain>(
  case: Case,
  plans: [Plan],
  narrow_from: Size,
) -> Results {
  surveys = plans.map(plan => Survey<T>.of(plan, narrow_from))
  outer = List.filled_by(plans.size, at => surveys[at].outer_blocks(plans[at]))
  pairs = case.pairs()
  matches = pairs.map(((a, b)) => Match.of(plans[a], surveys[a].blocks, surveys[b].blocks))

  var wanted = outer.map(((earliest, latest)) => Set.of([earliest.cell, latest.cell]))
  for at, (a, b) in pairs {
    for offer in [a, b] {
      wanted[offer].extend([matches[at].best_for_first, matches[at].best_for_second])
    }
  }

  ranges = parallel.filled_by(plans.size, at => surveys[at].ranges(plans[at], wanted[at]))
  Results {
    summaries: List.filled_by(plans.size, at => Summary {
      range: Range {
        earliest: range_in(ranges[at], outer[at].0.cell).earliest,
        latest: range_in(ranges[at], outer[at].1.cell).latest,
      },
      swings: surveys[at].swings,
    }),
    comparisons: List.filled_by(pairs.size, at => {
      (a, b) = pairs[at]
      matches[at].comparison(ranges[a], ranges[b], case.offers[a].rules.combinations(case.shared))
    }),
  }
}

fn range_in(ranges: Map<Size, Range>, block: Size) -> Range {
  ranges.get(block) else panic("the block was walked again")
}

// `block_size` is the number of the first offer's combinations that are in a block.
fn Match.comparison(
  self,
  first: Map<Size, Range>,
  second: Map<Size, Range>,
  block_size: Size,
) -> Comparison {
  soonest = range_in(first, @best_for_first).earliest
  longest = range_in(first, @best_for_second).latest
  Comparison {
    verdict: @verdict,
    best_for_first: Pairing {
      block: soonest.combination / block_size,
      first: soonest,
      second: range_in(second, @best_for_first).latest,
    },
    best_for_second: Pairing {
      block: longest.combination / block_size,
      first: longest,
      second: range_in(second, @best_for_second).earliest,
    },
  }
}

fn plans_for(case: Case) -> List<Plan> {
  timelines = case.offers.map(offer => Timeline.of(offer))
  var checkpoints = Set<Window>()
  for at, offer in case.offers { checkpoints.extend(timelines[at].checkpoints(offer)) }

  every_offer = checkpoints.keys()
  List.filled_by(
    timelines.size,
    at => Plan(case.offers[at], case.shared, timelines[at], every_offer),
  )
}

// A tile with fewer cells than `narrow_from` is quicker to walk than to make a plan for.
pub fn run(case: Case, narrow_from: Size = 4096) -> Results {
  require case.can_be_walked()
  tested claim same as results.plain

  plans = plans_for(case)
  if plans.all(plan => u16.of(plan.longest_delay) is not none) {
    results_in<u16>(case, plans, narrow_from)
  } else {
    results_in<i32>(case, plans, narrow_from)
  }
}
