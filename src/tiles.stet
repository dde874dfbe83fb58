// An offer's releases, with a tile of cells for each footing: each rate of good time, under each
// answer to the two yes-or-no rules.
import parallel
import cpu/simd512
import ./compare { Spans }
import ./grid { Axis }
import ./lanes { Plan }
import ./offers { Delay }
import ./projection { Projection }
import ./slab { Stored }
import ./swings { Swing }

// About how many cells of each tile a core reads at a time, so that they stay in its nearest cache.
const job_size = 2048

// `gaps` has the widest that each sweep finds in the tile, and `blocks` has the span of its cells
// for each choice on the shared axes. The projections read both as the offer's grid has them.
type Tile<T> {
  cells: List<T>,
  gaps: List<Delay>,
  blocks: Spans<T>,
  as_cells: Projection,
  as_blocks: Projection,
}

fn Tile.of<T: Stored + Ordered + Plain>(plan: Plan, footing: Size, whole: [Axis]) -> Tile<T> {
  grid.Grid { axes, shared, .. } = plan.grid
  var cells = slab.zeros<T>(grid.cell_count(axes))
  lanes.walk(plan, plan.footing(footing), 0, edit cells)
  Tile {
    gaps: slab.gaps(cells, axes),
    blocks: slab.block_spans(cells, grid.cell_count(axes[..shared])),
    cells,
    as_cells: Projection(whole, axes),
    as_blocks: Projection(whole[..shared], axes[..shared]),
  }
}

// The tiles are in the order of their footings. But if the offer has no consecutive terms, it makes
// no difference whether credit carries over, and `carry_answers` is 1.
pub type Tiles<T> { all: List<Tile<T>>, earn_answers: Size, carry_answers: Size, rates: Size }

// Each tile gets a plan of its own, if the offer's grid has at least `narrow_from` cells.
pub fn Tiles.of<T: Stored + Ordered + Plain>(plan: Plan, narrow_from: Size) -> Tiles<T> {
  [earns, carries_over, rates] = plan.grid.footings
  can_carry = plan.offer.sequences.any(sequence => sequence.groups.size > 1)
  carry_answers = if can_carry { carries_over.size() } else { 1 }
  axes = plan.grid.axes
  narrows = grid.cell_count(axes) >= narrow_from
  all = parallel.filled_by(earns.size() * carry_answers * rates.size(), at => {
    answers = at / rates.size() * (carries_over.size() / carry_answers)
    footing = answers * rates.size() + at % rates.size()
    if narrows {
      Tile<T>.of(plan.narrowed(footing), 0, axes)
    } else {
      Tile<T>.of(plan, footing, axes)
    }
  })

  Tiles { all, earn_answers: earns.size(), carry_answers, rates: rates.size() }
}

// Widens each span to take in a low and a high.
simd fn take_in<T: Ordered + Plain>(edit earliest: [T], edit latest: [T], lows: [T], highs: [T]) {
  require earliest.size == lows.size, latest.size == lows.size, highs.size == lows.size

  simd512.enable()
  for at in 0..lows.size {
    earliest[at] = min(earliest[at], lows[at])
    latest[at] = max(latest[at], highs[at])
  }
}

simd fn widest_distance<T: Stored + Ordered + Plain>(one: [T], other: [T]) -> Delay {
  require one.size == other.size

  simd512.enable()
  var widest = T.from_delay(0)
  for at in 0..one.size { widest = max(widest, one[at].distance(other[at])) }
  widest.delay()
}

// The most that each part of the footing moves the release, in `count` cells from `first_row` on.
fn Tiles.footing_gaps<T: Stored + Ordered + Plain>(
  self,
  first_row: Size,
  count: Size,
) -> [Delay; 3] {
  answers = @earn_answers * @carry_answers
  var cells = slab.zeros<T>(answers * count), earliest = List<T>(), latest = List<T>()
  var earning: Delay = 0, carrying: Delay = 0
  for rate in 0..@rates {
    for answer in 0..answers {
      tile = @all[answer * @rates + rate]
      tile.as_cells.read(tile.cells, first_row, edit cells.chunk(answer, count))
    }

    if @earn_answers == 2 {
      earning = max(earning, widest_distance(cells[..cells.size / 2], cells[cells.size / 2..]))
    }

    if @carry_answers == 2 {
      for pair in cells.chunks(2 * count) {
        carrying = max(carrying, widest_distance(pair[..count], pair[count..]))
      }
    }

    if rate == 0 {
      (earliest, latest) = (copy cells, copy cells)
    } else {
      take_in(edit earliest, edit latest, cells, cells)
    }
  }

  [earning, carrying, widest_distance(earliest, latest)]
}

// A swing for each uncertain assumption, widest first.
pub fn Tiles.swings<T: Stored + Ordered + Plain>(self, plan: Plan) -> List<Swing> {
  var swings = List<Swing>()
  for at, id in plan.grid.axes.flat_map(axis => axis.sweeps.map(sweep => sweep.id)) {
    swings.push(Swing {
      id,
      days: @all.map(tile => tile.gaps[at]).max() else panic("there's a tile"),
    })
  }

  row_size = projection.row_size(plan.grid.axes)
  rows = if @all.size > 1 { grid.cell_count(plan.grid.axes) / row_size } else { 0 }
  per_job = job_size.ceil_div(row_size)
  found = parallel.filled_by(rows.ceil_div(per_job), job => {
    @footing_gaps(job * per_job, min(per_job, rows - job * per_job) * row_size)
  })

  for at, axis in plan.grid.footings {
    for sweep in axis.sweeps {
      swings.push(Swing { id: sweep.id, days: found.map(gaps => gaps[at]).max() else 0 })
    }
  }

  swings.sorted_by(swing => (-swing.days, swing.id))
}

// Fills in the spans of the blocks that these tiles have in common.
fn span_over<T: Stored + Ordered + Plain>(
  tiles: [Tile<T>],
  row_size: Size,
  edit earliest: [T],
  edit latest: [T],
) {
  per_job = (4 * job_size).ceil_div(row_size)
  size = per_job * row_size
  parallel.each_index(earliest.size.ceil_div(size), job => {
    edit low = earliest.chunk_up_to(job, size)
    edit high = latest.chunk_up_to(job, size)
    tiles[0].read_blocks(job * per_job, edit low, edit high)

    var lows = slab.zeros<T>(low.size), highs = slab.zeros<T>(low.size)
    for tile in tiles[1..] {
      tile.read_blocks(job * per_job, edit lows, edit highs)
      take_in(edit low, edit high, lows, highs)
    }
  })
}

fn Tile.read_blocks<T: Plain>(self, first_row: Size, edit earliest: [T], edit latest: [T]) {
  @as_blocks.read(@blocks.earliest, first_row, edit earliest)
  @as_blocks.read(@blocks.latest, first_row, edit latest)
}

// The span of each cell of the grid's `block_axes`.
pub fn Tiles.blocks<T: Stored + Ordered + Plain>(self, plan: Plan) -> Spans<T> {
  shared_axes = plan.grid.axes[..plan.grid.shared]
  size = grid.cell_count(shared_axes)
  own_rates = plan.grid.own_rates()
  count = grid.cell_count(plan.grid.footings) / own_rates
  copies = plan.grid.footings[1].size() / @carry_answers
  var earliest = slab.zeros<T>(count * size), latest = slab.zeros<T>(count * size)
  parallel.each_index(count, at => {
    footing = at * own_rates
    first = footing / @rates / copies * @rates + footing % @rates
    span_over(
      @all[first..first + own_rates],
      projection.row_size(shared_axes),
      edit earliest.chunk(at, size),
      edit latest.chunk(at, size),
    )
  })

  Spans { earliest, latest }
}
