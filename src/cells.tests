// Finds where a combination is in a grid, from its values alone.
import ./grid { Axis, Grid }
import ./offers { Offer }

// `wanted` has a value and a credit for each axis.
fn cell_of(axes: [Axis], wanted: [(Int, Int)]) -> Size {
  var cell: Size = 0
  for at, (value, credit) in wanted {
    position = axes[at].choices.find_last_where(one => one.value <= value and one.credit == credit)
    cell = cell * axes[at].size() + (position else panic("every value has a choice"))
  }

  cell
}

// A combination's footing and cell, for an offer that shares only the yes-or-no rules.
pub fn position_of(grid: Grid, offer: Offer, combination: Size) -> (Size, Size) {
  values = offer.rules.values_at(combination)
  footing: List<(Int, Int)> = [(values[0], 0), (offer.rules.rate(id => values[id]).days, 0)]
  var cell: List<(Int, Int)> = [
    (values[1], 0),
    (0, 0),
    (offer.rules.served.sum(id => values[id]), 0),
  ]
  for loss in offer.rules.losses { cell.push((values[loss.day], values[loss.credit])) }
  for one in offer.rules.programs {
    cell.push((values[one.wait] + values[one.length], values[one.credit]))
  }

  (cell_of(grid.footings, footing), cell_of(grid.axes, cell))
}
