// The fast way to a case's results. It walks each offer's grid one rate of good time at a time, and
// keeps only what the report needs. As in compare.stet, a block is one choice of all that's shared.
import parallel
import ./case_file { Case }
import ./compare { Comparison, Pairing, Spans }
import ./findings { Found, Range }
import ./grid { Grid, Place }
import ./lanes { Plan }
import ./offers { Delay }
import ./results { Results, Summary }
import ./slab { Stored }
import ./swings { Swing }
import ./timeline { Timeline }

// The cells that a core takes at a time.
const job_size = 8192

fn zeros<T: Stored + Plain>(count: Size) -> List<T> { List.filled(count, T.from_delay(0)) }

fn blank_spans<T: Stored + Plain>(count: Size) -> Spans<T> {
  Spans { earliest: zeros<T>(count), latest: zeros<T>(count) }
}

simd fn take_in<T: Ordered + Plain>(edit earliest: [T], edit latest: [T], cells: [T]) {
  require earliest.size == cells.size, latest.size == cells.size

  for at, cell in cells {
    earliest[at] = min(earliest[at], cell)
    latest[at] = max(latest[at], cell)
  }
}

// Walks every cell at one rate, and widens each cell's span over the rates so far.
fn walk_slab<T: Stored + Ordered + Plain>(
  plan: Plan,
  position: Size,
  edit cells: [T],
  edit earliest: [T],
  edit latest: [T],
) {
  rate = plan.rate(position)
  parallel.each_index(cells.size.ceil_div(job_size), job => {
    edit walked = cells.chunk_up_to(job, job_size)
    edit low = earliest.chunk_up_to(job, job_size)
    edit high = latest.chunk_up_to(job, job_size)
    lanes.walk(plan, rate, job * job_size, edit walked)
    if position == 0 {
      low.copy_from(walked)
      high.copy_from(walked)
    } else {
      take_in(edit low, edit high, walked)
    }
  })
}

// Walks the cells from `first` on.
fn walk_cells<T: Stored + Plain>(plan: Plan, rate: lanes.Rate, first: Size, edit cells: [T]) {
  cells.parallel_chunks(
    job_size,
    (at, edit walked) => lanes.walk(plan, rate, first + at, edit walked),
  )
}

simd fn span_each_block<T: Ordered + Plain>(
  edit earliest: [T],
  edit latest: [T],
  lows: [T],
  highs: [T],
) {
  size = lows.size / earliest.size
  for block in 0..earliest.size {
    var low = lows[block * size], high = highs[block * size]
    for cell in lows[block * size..(block + 1) * size] { low = min(low, cell) }
    for cell in highs[block * size..(block + 1) * size] { high = max(high, cell) }
    (earliest[block], latest[block]) = (low, high)
  }
}

// Sets each block's span, from the low and the high of each of its cells.
fn span_blocks<T: Ordered + Plain>(edit earliest: [T], edit latest: [T], lows: [T], highs: [T]) {
  size = lows.size / earliest.size
  per_job = job_size.ceil_div(size)
  parallel.each_index(earliest.size.ceil_div(per_job), job => {
    span_each_block(
      edit earliest.chunk_up_to(job, per_job),
      edit latest.chunk_up_to(job, per_job),
      lows.chunk_up_to(job, per_job * size),
      highs.chunk_up_to(job, per_job * size),
    )
  })
}

type Survey<T> { blocks: Spans<T>, swings: List<Swing> }

fn Survey.of<T: Stored + Ordered + Plain>(plan: Plan) -> Survey<T> {
  Grid { rates, axes, .. } = plan.grid
  sweeps = axes.flat_map(axis => axis.sweeps.map(sweep => sweep.id))
  var gaps = List.filled(sweeps.size, Delay(0))
  var cells = zeros<T>(grid.cell_count(axes))
  var over_rates = blank_spans<T>(if rates.size() > 1 { cells.size } else { 0 })
  var blocks = blank_spans<T>(grid.cell_count(plan.grid.block_axes()))
  has_blocks_by_rate = plan.grid.rates_are_shared or rates.size() == 1
  for rate in 0..rates.size() {
    if rates.size() > 1 {
      walk_slab(plan, rate, edit cells, edit over_rates.earliest, edit over_rates.latest)
    } else {
      walk_cells(plan, plan.rate(rate), 0, edit cells)
    }

    slab.add_gaps(edit gaps, cells, axes)
    if has_blocks_by_rate {
      count = blocks.earliest.size / rates.size()
      span_blocks(
        edit blocks.earliest.chunk(rate, count),
        edit blocks.latest.chunk(rate, count),
        cells,
        cells,
      )
    }
  }

  if not has_blocks_by_rate {
    span_blocks(edit blocks.earliest, edit blocks.latest, over_rates.earliest, over_rates.latest)
  }

  var swings = List.filled_by(sweeps.size, at => Swing { id: sweeps[at], days: gaps[at] })
  for sweep in rates.sweeps {
    swings.push(Swing { id: sweep.id, days: compare.most_lead(over_rates, over_rates) })
  }

  Survey { blocks, swings: swings.sorted_by(swing => (-swing.days, swing.id)) }
}

fn first_block(plan: Plan, passes: fn(Size) -> Bool) -> Place {
  slab.first_where(plan.grid.block_axes(), passes) else panic("the best value came from some block")
}

// The first blocks that have an offer's earliest and latest release.
fn Survey.outer_blocks<T: Stored + Ordered + Plain>(self, plan: Plan) -> (Place, Place) {
  earliest = @blocks.earliest.min() else panic("there's a block")
  latest = @blocks.latest.max() else panic("there's a block")
  (
    first_block(plan, block => @blocks.earliest[block] == earliest),
    first_block(plan, block => @blocks.latest[block] == latest),
  )
}

// Moves `best` to the first combination in `cells` that has its release, if that comes sooner.
fn look_for<T: Stored + Ordered + Plain>(edit best: Found, cells: [T], grid: Grid, offset: Size) {
  wanted = T.from_delay(best.delay)
  if offset >= best.combination or not cells.has(wanted) { return }
  place = slab.first_where(grid.own_axes(), cell => cells[cell] == wanted) else panic("it's there")
  best.combination = min(best.combination, offset + place.first)
}

// Walks some blocks again, to learn which combinations gave their earliest and latest releases.
fn Survey.ranges<T: Stored + Ordered + Plain>(
  self,
  plan: Plan,
  wanted: Set<Size>,
) -> Map<Size, Range> {
  Grid { rates, rates_are_shared, .. } = plan.grid
  per_rate = grid.cell_count(plan.grid.axes[..plan.grid.shared])
  past_all = plan.offer.rules.combinations()
  var ranges = Map.of(
    wanted.keys(),
    block => (
      block,
      Range {
        earliest: Found { combination: past_all, delay: @blocks.earliest[block].delay() },
        latest: Found { combination: past_all, delay: @blocks.latest[block].delay() },
      },
    ),
  )

  block_axes = plan.grid.block_axes()
  var cells = zeros<T>(grid.cell_count(plan.grid.own_axes()))
  for position, choice in rates.choices {
    blocks = wanted.filter(block => not rates_are_shared or block / per_rate == position)
    if blocks.is_empty() { continue }

    rate = plan.rate(position)
    for block in blocks {
      walk_cells(plan, rate, block % per_rate * cells.size, edit cells)
      offset = Place.of(block_axes, block).first + if rates_are_shared { 0 } else { choice.first }
      edit range = ranges.get(block) else panic("each wanted block has a range")
      look_for(edit range.earliest, cells, plan.grid, offset)
      look_for(edit range.latest, cells, plan.grid, offset)
    }
  }

  ranges
}

// The verdict on two offers, and the first blocks that favor each the most.
type Match { verdict: compare.Verdict, best_for_first: Size, best_for_second: Size }

fn Match.of<T: Stored + Plain>(plan: Plan, first: Spans<T>, second: Spans<T>) -> Match {
  leads = compare.leads(first, second)
  Match {
    verdict: leads.verdict,
    best_for_first: first_block(
      plan,
      block => compare.lead(first, second, block) == leads.most,
    ).cell,
    best_for_second: first_block(
      plan,
      block => compare.lead(second, first, block) == -leads.least,
    ).cell,
  }
}

fn results_in<T: Stored + Ordered + Plain>(case: Case, plans: [Plan]) -> Results {
  surveys = plans.map(plan => Survey<T>.of(plan))
  outer = List.filled_by(plans.size, at => surveys[at].outer_blocks(plans[at]))
  pairs = case.pairs()
  matches = pairs.map(((a, b)) => Match.of(plans[a], surveys[a].blocks, surveys[b].blocks))

  var wanted = outer.map(((earliest, latest)) => Set.of([earliest.cell, latest.cell]))
  for at, (a, b) in pairs {
    for offer in [a, b] {
      wanted[offer].extend([matches[at].best_for_first, matches[at].best_for_second])
    }
  }

  ranges = parallel.filled_by(plans.size, at => surveys[at].ranges(plans[at], wanted[at]))
  Results {
    summaries: List.filled_by(plans.size, at => Summary {
      range: Range {
        earliest: range_in(ranges[at], outer[at].0.cell).earliest,
        latest: range_in(ranges[at], outer[at].1.cell).latest,
      },
      swings: surveys[at].swings,
    }),
    comparisons: List.filled_by(pairs.size, at => {
      (a, b) = pairs[at]
      matches[at].comparison(ranges[a], ranges[b], case.offers[a].rules.combinations(case.shared))
    }),
  }
}

fn range_in(ranges: Map<Size, Range>, block: Size) -> Range {
  ranges.get(block) else panic("the block was walked again")
}

// `block_size` is the number of the first offer's combinations that are in a block.
fn Match.comparison(
  self,
  first: Map<Size, Range>,
  second: Map<Size, Range>,
  block_size: Size,
) -> Comparison {
  soonest = range_in(first, @best_for_first).earliest
  longest = range_in(first, @best_for_second).latest
  Comparison {
    verdict: @verdict,
    best_for_first: Pairing {
      block: soonest.combination / block_size,
      first: soonest,
      second: range_in(second, @best_for_first).latest,
    },
    best_for_second: Pairing {
      block: longest.combination / block_size,
      first: longest,
      second: range_in(second, @best_for_second).earliest,
    },
  }
}

fn plans_for(case: Case) -> List<Plan> {
  timelines = case.offers.map(offer => Timeline.of(offer))
  own = List.filled_by(timelines.size, at => timelines[at].checkpoints(case.offers[at]))
  every_offer = Set.of(own.flatten()).keys()
  List.filled_by(timelines.size, at => {
    offer = case.offers[at]
    Plan(offer, timelines[at], Grid.of(offer, case.shared, every_offer, own[at]))
  })
}

pub fn run(case: Case) -> Results {
  require case.can_be_walked()
  tested claim same as results.plain

  plans = plans_for(case)
  if plans.all(plan => u16.of(plan.longest_delay) is not none) {
    results_in<u16>(case, plans)
  } else {
    results_in<i32>(case, plans)
  }
}
