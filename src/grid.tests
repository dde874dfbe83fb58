import ./case_file
import ./model
import ./timeline { Timeline }

fn grid_of(offer: Offer) -> Grid {
  checkpoints = Timeline.of(offer).checkpoints(offer)
  Grid.of(offer, 2, checkpoints, checkpoints)
}

// The cell that stands for a combination of an offer that shares only the yes-or-no rules.
pub fn cell_of(grid: Grid, offer: Offer, combination: Size) -> Size {
  values = offer.rules.values_at(combination)
  served = offer.rules.served.sum(id => values[id])
  wanted = [(values[0], 0), (values[1], 0), (0, 0), (served, 0)]
    + offer.rules.losses.map(loss => (values[loss.day], values[loss.credit]))
    + offer.rules.programs.map(one => (values[one.wait] + values[one.length], values[one.credit]))

  var cell: Size = 0
  for at, (value, credit) in wanted {
    axis = grid.axes[at]
    position = axis.choices.find_last_where(one => one.value <= value and one.credit == credit)
    cell += axis.run * (position else panic("every value has a choice"))
  }

  cell
}

test "the combinations in a cell have one date, and the cell knows the first" (_seed: u32) {
  made_up = model.any_case()
  trace(made_up.text)
  offer = case_file.parse(made_up.text).offers[0]
  grid = grid_of(offer)
  rate = (offer.rules.good_time else panic("the model has good time")).days
  releases = offers.plain_releases(offer)

  var firsts = Map<(Size, Size), Size>()
  for combination, release in releases {
    key = (offer.rules.positions_at(combination)[rate], cell_of(grid, offer, combination))
    expect release == releases[firsts.get_or_insert(key, combination)]
  }

  expect firsts.size == cell_count(grid.axes) * offer.rules.assumptions[rate].values.size
  for (position, cell), first in firsts {
    expect first == Place.of(grid.axes, cell).first + position * offer.rules.combinations(rate + 1)
  }
}

fn cells_in(lines: Str) -> Size {
  text = "sentencing: 2027-03-01\noffer: A\n{lines.replace("|", "\n")}"
  cell_count(grid_of(case_file.parse(text).offers[0]).axes)
}

test "what a walk can't tell apart is one cell" {
  expect cells_in("term a: 99 days|served: 0 to 4 days|served: 0 to 4 days") == 9
  expect cells_in("term a: 99 days|loss l: 0 days, on day 1 to 50") == 1

  // The term can end on the morning of day 91 at the soonest, and of day 101 at the latest.
  program = "term a: 100 days|program p: wait 0 to 199 days, takes 1 or 2 days"
  expect cells_in("{program}, earns 10 days") == 12
  expect cells_in("{program}, earns 0 or 10 days") == 13
}
