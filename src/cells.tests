// Finds where a combination is in a grid, from its values alone.
import ./grid { Grid }
import ./offers { Offer }

// A combination's rate and cell, for an offer that shares only the yes-or-no rules.
pub fn position_of(grid: Grid, offer: Offer, combination: Size) -> (Size, Size) {
  values = offer.rules.values_at(combination)
  served = offer.rules.served.sum(id => values[id])
  wanted = [(values[0], 0), (values[1], 0), (0, 0), (served, 0)]
    + offer.rules.losses.map(loss => (values[loss.day], values[loss.credit]))
    + offer.rules.programs.map(one => (values[one.wait] + values[one.length], values[one.credit]))

  var cell: Size = 0
  for at, (value, credit) in wanted {
    axis = grid.axes[at]
    position = axis.choices.find_last_where(one => one.value <= value and one.credit == credit)
    cell += axis.run * (position else panic("every value has a choice"))
  }

  days = offer.rules.rate(id => values[id]).days
  (grid.rates.choices.find_where(one => one.value == days) else panic("it's a rate"), cell)
}
