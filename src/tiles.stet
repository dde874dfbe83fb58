// The releases under one reading of an offer, with a tile of cells for each footing.
part proofs/tiles

import parallel
import cpu/simd512
import ./compare { Spans }
import ./grid { Axis, Grid }
import ./lanes { Footing, Plan }
import ./offers { Delay, Offer }
import ./projection { Projection }
import ./rulebook
import ./slab { Stored }
import ./swings { Swing }
import ./terms { Count }

// About how many cells of each tile a core reads at a time, so that they stay in its nearest cache.
const job_size = 2048

// `swings` has the widest that each sweep finds in the tile, and `blocks` has the span of its cells
// for each choice on the shared axes. The projections read the cells as the offer's `fine` axes
// have them, and the blocks as its `whole` grid does.
type Tile<T> {
  cells: List<T>,
  swings: List<Swing>,
  blocks: Spans<T>,
  as_cells: Projection,
  as_blocks: Projection,
}

fn Tile.of<T: Stored + Ordered + Plain>(
  plan: Plan,
  number: Size,
  whole: Grid,
  fine: [Axis],
) -> Tile<T> {
  proved require whole.is_laid_out(), grid.are_readable(fine)
  claim result.is_right(plan, number, whole)

  (axes, shared_axes) = (plan.grid.axes, plan.grid.shared_axes())
  footing = plan.footing(number)
  cells = lanes.walk<T>(plan, footing)
  ids = axes.flat_map(axis => axis.sweeps.map(sweep => sweep.id))
  gaps = slab.gaps(cells, axes)
  tile = Tile {
    swings: List.filled_by(ids.size, at => Swing { id: ids[at], days: gaps[at] }),
    blocks: slab.block_spans(cells, grid.cell_count(shared_axes)),
    cells,
    as_cells: Projection(fine, axes),
    as_blocks: Projection(whole.shared_axes(), shared_axes),
  }

  prove every values: List<Count> {
    if plan.takes(number, values) {
      tile.holds(grid.cell_for(whole.shared_axes(), values), plan.offer.delay(values))
    }
  } by {
    values_are_in_their_block(plan, footing, tile.cells, tile.blocks, values)
  }

  tile
}

// The same tile, walked by a plan for its footing alone.
fn Tile.narrowed<T: Stored + Ordered + Plain>(plan: Plan, footing: Size, fine: [Axis]) -> Tile<T> {
  proved require grid.are_readable(fine)
  claim result.is_right(plan, footing, plan.grid)

  narrow = plan.narrowed(footing)
  tile = Tile<T>.of(narrow, 0, plan.grid, fine)
  tile
}

// The tiles are in the order of their footings, with `rates` of them for each answer to whether
// time served earns good time.
pub type Tiles<T> { all: List<Tile<T>>, rates: Size }

// Each tile gets a plan of its own, if the offer's grid has at least `narrow_from` cells.
pub fn Tiles.of<T: Stored + Ordered + Plain>(
  plan: Plan,
  fine: [Axis],
  narrow_from: Size,
) -> Tiles<T> {
  proved require grid.are_readable(fine)
  claim result.are_right(plan)

  rates = plan.grid.rates().size()
  narrows = grid.cell_count(plan.grid.axes) >= narrow_from
  all = parallel.filled_by(plan.grid.earning().size() * rates, footing => {
    if narrows {
      Tile<T>.narrowed(plan, footing, fine)
    } else {
      Tile<T>.of(plan, footing, plan.grid, fine)
    }
  })

  Tiles { all, rates }
}

// Widens each span to take in a low and a high.
simd fn take_in<T: Ordered + Plain>(edit earliest: [T], edit latest: [T], lows: [T], highs: [T]) {
  require earliest.size == lows.size, latest.size == lows.size, highs.size == lows.size
  claim every at in 0..lows.size {
    earliest[at] == min((old earliest)[at], lows[at])
      and latest[at] == max((old latest)[at], highs[at])
  }

  simd512.enable()
  for at in 0..lows.size {
    earliest[at] = min(earliest[at], lows[at])
    latest[at] = max(latest[at], highs[at])
  }
}

simd fn widest_distance<T: Stored + Ordered + Plain>(one: [T], other: [T]) -> Delay {
  require one.size == other.size

  simd512.enable()
  var widest = T.from_delay(0)
  for at in 0..one.size { widest = max(widest, one[at].distance(other[at])) }
  widest.delay()
}

// The most that the release is moved by each assumption that no one tile varies: whether time
// served earns good time, the rate, and whether terms are added up.
type Gaps { earning: Delay, rate: Delay, adding_up: Delay }

// The gaps between the tiles, in `count` cells from `first` on.
fn gaps_between<T: Stored + Ordered + Plain>(
  readings: [Tiles<T>],
  first: Size,
  count: Size,
) -> Gaps {
  rates = readings[0].rates
  earning_choices = readings[0].all.size / rates
  size = earning_choices * count
  var cells = slab.zeros<T>(readings.size * size), earliest = List<T>(), latest = List<T>()
  var earning: Delay = 0, adding_up: Delay = 0
  for rate in 0..rates {
    for at, reading in readings {
      edit part = cells.chunk(at, size)
      for earns in 0..earning_choices {
        tile = reading.all[earns * rates + rate]
        tile.as_cells.read(tile.cells, first, edit part.chunk(earns, count))
      }

      if earning_choices == 2 {
        earning = max(earning, widest_distance(part[..count], part[count..]))
      }
    }

    if readings.size == 2 {
      adding_up = max(adding_up, widest_distance(cells[..size], cells[size..]))
    }

    if rate == 0 {
      (earliest, latest) = (copy cells, copy cells)
    } else {
      take_in(edit earliest, edit latest, cells, cells)
    }
  }

  Gaps { earning, rate: widest_distance(earliest, latest), adding_up }
}

// A swing for each uncertain assumption, widest first, from the tiles of each reading of an offer.
// They all have the same footings, and were made for the same `fine` axes.
pub fn swings_of<T: Stored + Ordered + Plain>(
  offer: Offer,
  readings: [Tiles<T>],
  fine: [Axis],
) -> List<Swing> {
  var widest = List.filled(offer.rules.assumptions.size, 0)
  for reading in readings {
    for tile in reading.all {
      for swing in tile.swings { widest[swing.id] = max(widest[swing.id], swing.days) }
    }
  }

  // If there's nothing to carry credit over to, the cells in which it does only repeat the others.
  count = grid.cell_count(if offer.may_carry_over() { fine } else { grid.without_carrying(fine) })
  row_size = projection.row_size(fine)
  rows = if readings.size * readings[0].all.size > 1 { count.ceil_div(row_size) } else { 0 }
  per_job = job_size.ceil_div(row_size)
  found = parallel.filled_by(rows.ceil_div(per_job), job => {
    gaps_between(readings, job * per_job * row_size, min(per_job, rows - job * per_job) * row_size)
  })

  for gaps in found {
    widest[offers.served_time_earns] = max(widest[offers.served_time_earns], gaps.earning)
    if offer.rules.good_time is some(rule) { widest[rule.days] = max(widest[rule.days], gaps.rate) }
    if offer.rules.adding_up is some(id) { widest[id] = max(widest[id], gaps.adding_up) }
  }

  var swings = List<Swing>()
  for id, assumption in offer.rules.assumptions {
    if not assumption.is_certain() { swings.push(Swing { id, days: widest[id] }) }
  }

  swings.sorted_by(swing => -swing.days)
}

// The span of each footing's releases.
pub fn Tiles.footings<T: Ordered + Plain>(self) -> Spans<T> {
  Spans {
    earliest: @all.map(tile => tile.blocks.earliest.min() else panic("a tile has a block")),
    latest: @all.map(tile => tile.blocks.latest.max() else panic("a tile has a block")),
  }
}

// Fills in the spans that these tiles have in common, for the blocks from `first` on.
fn span_part<T: Stored + Ordered + Plain>(
  tiles: [Tile<T>],
  first: Size,
  edit earliest: [T],
  edit latest: [T],
) {
  require earliest.size == latest.size
  claim are_spanned(tiles, first, earliest, latest)

  tiles[0].read_blocks(first, edit earliest, edit latest)
  var lows = slab.zeros<T>(earliest.size), highs = slab.zeros<T>(earliest.size)
  for tile in tiles[1..] {
    tile.read_blocks(first, edit lows, edit highs)
    take_in(edit earliest, edit latest, lows, highs)
  }
}

// The same, for all their blocks.
fn span_over<T: Stored + Ordered + Plain>(
  tiles: [Tile<T>],
  row_size: Size,
  edit earliest: [T],
  edit latest: [T],
) {
  require earliest.size == latest.size
  claim are_spanned(tiles, 0, earliest, latest)

  size = (4 * job_size).ceil_div(row_size) * row_size
  parallel.each_index(earliest.size.ceil_div(size), job => {
    span_part(
      tiles,
      job * size,
      edit earliest.chunk_up_to(job, size),
      edit latest.chunk_up_to(job, size),
    )
  })
}

fn Tile.read_blocks<T: Stored + Plain>(self, first: Size, edit earliest: [T], edit latest: [T]) {
  require earliest.size == latest.size
  claim every i in 0..earliest.size { @is_within(first + i, earliest[i], latest[i]) }

  @as_blocks.read(@blocks.earliest, first, edit earliest)
  @as_blocks.read(@blocks.latest, first, edit latest)
}

// The span of each cell of the grid's `block_axes`.
pub fn Tiles.blocks<T: Stored + Ordered + Plain>(self, plan: Plan) -> Spans<T> {
  proved require @are_right(plan)
  claim are_blocks_of(result, plan)

  shared_axes = plan.grid.shared_axes()
  size = grid.cell_count(shared_axes)
  own_rates = plan.grid.own_rates()
  count = @all.size / own_rates
  var earliest = slab.zeros<T>(count * size), latest = slab.zeros<T>(count * size)
  parallel.each_index(count, at => {
    span_over(
      @all.chunk(at, own_rates),
      projection.row_size(shared_axes),
      edit earliest.chunk(at, size),
      edit latest.chunk(at, size),
    )
  })

  blocks = Spans { earliest, latest }
  prove every values: List<Count> {
    if plan.offer.rules.is_sensible() and plan.offer.rules.allows(values) {
      blocks.holds(plan.grid.block_for(values), plan.offer.delay(values))
    }
  } by {
    values_are_in_the_spans(self, plan, blocks, own_rates, values)
  }

  blocks
}
