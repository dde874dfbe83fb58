// Proves that the span of each block takes in the release for all the values that it stands for.
part of tiles

// Whether a release is inside the tile's span for a block of the offer's grid.
spec fn Tile.holds<T: Stored>(self, block: Int, delay: Int) -> Bool {
  @blocks.holds(@as_blocks.source(block), delay)
}

spec fn Tile.is_right<T: Stored>(self, plan: Plan, footing: Int, whole: Grid) -> Bool {
  opaque

  every values: List<Count> {
    if plan.takes(footing, values) {
      @holds(grid.cell_for(whole.shared_axes(), values), plan.offer.delay(values))
    }
  }
}

proof fn values_are_in_their_block<T: Stored>(
  plan: Plan,
  footing: Footing,
  cells: [T],
  blocks: Spans<T>,
  values: List<Count>,
) {
  require plan.offer.rules.is_sensible(),
    plan.offer.rules.allows(values),
    footing.is_for(plan.offer, values)
  require cells.size == grid.cells_of(plan.grid.axes), plan.are_releases(footing, 0, cells)
  require slab.are_spans(blocks, cells, grid.cells_of(plan.grid.shared_axes()))
  claim blocks.holds(grid.cell_for(plan.grid.shared_axes(), values), plan.offer.delay(values))

  (axes, shared) = (plan.grid.axes, plan.grid.shared)
  cell = grid.cell_for(axes, values)
  grid.cell_is_there(axes, values)
  grid.cell_is_there(axes[shared..], values)
  grid.cells_split(axes, shared, values)
  lanes.values_have_their_cell(plan, footing, values, cells[cell].delay())
  (count, size) = (grid.cells_of(axes[..shared]), grid.cells_of(axes[shared..]))
  rulebook.divides_into(cells.size, count, size, 0)
}

pub spec fn Tiles.are_right<T: Stored>(self, plan: Plan) -> Bool {
  @all.size == plan.grid.earning().choices.size * plan.grid.rates().choices.size
    and every footing, tile in @all { tile.is_right(plan, footing, plan.grid) }
}

// Whether the tile's span for a block lies between these.
spec fn Tile.is_within<T: Stored>(self, block: Int, earliest: T, latest: T) -> Bool {
  source = @as_blocks.source(block)
  0 <= source < min(@blocks.earliest.size, @blocks.latest.size)
    and earliest.delay() <= @blocks.earliest[source].delay()
    and @blocks.latest[source].delay() <= latest.delay()
}

spec fn are_within<T: Stored>(tiles: [Tile<T>], block: Int, earliest: T, latest: T) -> Bool {
  every tile in tiles { tile.is_within(block, earliest, latest) }
}

// The same, for the blocks from `first` on.
spec fn are_spanned<T: Stored>(tiles: [Tile<T>], first: Int, earliest: [T], latest: [T]) -> Bool {
  earliest.size == latest.size
    and every i in 0..earliest.size { are_within(tiles, first + i, earliest[i], latest[i]) }
}

spec fn Tiles.span_footings<T: Stored>(
  self,
  at: Int,
  own_rates: Int,
  size: Int,
  earliest: [T],
  latest: [T],
) -> Bool {
  0 <= at * own_rates <= at * own_rates + own_rates <= @all.size
    and 0 <= at * size <= at * size + size <= min(earliest.size, latest.size)
    and are_spanned(
      @all[at * own_rates..at * own_rates + own_rates],
      0,
      earliest[at * size..at * size + size],
      latest[at * size..at * size + size],
    )
}

// Whether the span of each block holds the release for any values that it stands for.
pub spec fn are_blocks_of<T: Stored>(blocks: Spans<T>, plan: Plan) -> Bool {
  opaque

  every values: List<Count> {
    if plan.offer.rules.is_sensible() and plan.offer.rules.allows(values) {
      blocks.holds(plan.grid.block_for(values), plan.offer.delay(values))
    }
  }
}

proof fn values_are_in_the_spans<T: Stored>(
  walked: Tiles<T>,
  plan: Plan,
  blocks: Spans<T>,
  own_rates: Int,
  values: List<Count>,
) {
  spec size = grid.cells_of(plan.grid.shared_axes())

  require walked.are_right(plan), plan.offer.rules.is_sensible(), plan.offer.rules.allows(values)
  require own_rates > 0,
    own_rates == if plan.grid.rates_are_shared { 1 } else { plan.grid.rates().choices.size }
  require every at in 0..walked.all.size / own_rates {
    walked.span_footings(at, own_rates, size, blocks.earliest, blocks.latest)
  }

  claim blocks.holds(plan.grid.block_for(values), plan.offer.delay(values))

  lanes.values_have_a_footing(plan, values)
  footing = plan.grid.footing_for(values)
  cell = grid.cell_for(plan.grid.shared_axes(), values)
  grid.cell_is_there(plan.grid.shared_axes(), values)
  unfold walked.all[footing].is_right(plan, footing, plan.grid)

  at = footing / own_rates

  prove walked.span_footings(at, own_rates, size, blocks.earliest, blocks.latest)
  spanned = walked.all[at * own_rates..at * own_rates + own_rates]
  prove are_within(
    spanned,
    cell,
    blocks.earliest[at * size..at * size + size][cell],
    blocks.latest[at * size..at * size + size][cell],
  )
}
