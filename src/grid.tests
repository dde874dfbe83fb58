import ./case_file
import ./cells
import ./model
import ./shorthand { offer_of }
import ./timeline { Timeline }

fn grid_of(offer: Offer) -> Grid {
  checkpoints = Timeline.of(offer).checkpoints(offer)
  Grid.of(offer, 2, checkpoints, checkpoints)
}

test "the combinations in a cell have one date, and the cell knows the first" (_seed: u32) {
  made_up = model.any_case()
  trace(made_up.text)
  offer = case_file.parse(made_up.text).offers[0]
  grid = grid_of(offer)
  releases = offers.plain_releases(offer)

  var firsts = Map<(Size, Size), Size>()
  for combination, release in releases {
    key = cells.position_of(grid, offer, combination)
    expect release == releases[firsts.get_or_insert(key, combination)]
  }

  expect firsts.size == cell_count(grid.footings) * cell_count(grid.axes)
  for (footing, cell), first in firsts {
    expect first == Place.of(grid.footings, footing).first + Place.of(grid.axes, cell).first
  }
}

fn cells_in(lines: Str) -> Size { cell_count(grid_of(offer_of(lines)).axes) }

test "what a walk can't tell apart is one cell" {
  expect cells_in("term a: 99 days|served a: 0 to 4 days|served b: 0 to 4 days") == 9
  expect cells_in("term a: 99 days|loss l: 0 days, on day 1 to 50") == 1

  // The term can end on the morning of day 91 at the soonest, and of day 101 at the latest.
  program = "term a: 100 days|program p: wait 0 to 199 days, takes 1 or 2 days"
  expect cells_in("{program}, earns 10 days") == 12
  expect cells_in("{program}, earns 0 or 10 days") == 13
}
