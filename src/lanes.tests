import ./case_file
import ./cells
import ./model
import ./offers { Delay }
import ./shorthand { offer_of }

fn plan_of(offer: Offer) -> Plan {
  timeline = Timeline.of(offer)
  checkpoints = timeline.checkpoints(offer)
  Plan(offer, 2, timeline, checkpoints)
}

fn fits_in_lanes(offer: Offer) -> Bool { plan_of(offer).footing(0).pace is not none }

// The release that the lanes give for each combination's cell.
fn releases(offer: Offer) -> List<Delay> {
  plan = plan_of(offer)
  slabs =
    List.filled_by(grid.cell_count(plan.grid.footings), at => walk<Delay>(plan, plan.footing(at)))
  List.filled_by(offer.rules.combinations(), combination => {
    (footing, cell) = cells.position_of(plan.grid, offer, combination)
    slabs[footing][cell]
  })
}

fn expect_dates_of(made_up: model.Case) {
  trace(made_up.text)
  offer = case_file.parse(made_up.text).offers[0]
  readings = [offer.reading(false), offer.reading(true)]
  expect readings.all(fits_in_lanes)
  by_reading = readings.map(releases)
  dates = List.filled_by(offer.rules.combinations(), combination => {
    delay = by_reading[Int(offer.rules.adds_up_at(combination))][combination]
    "{terms.date_of(offer.sentencing + delay)}"
  })

  expect dates == made_up.release_dates()
}

test "dates match a model with its own calendar" (_seed: u32) {
  set_time_limit(120s)
  expect_dates_of(model.any_case())
}

test "so do the dates of terms that are added up" (_seed: u32) {
  set_time_limit(120s)
  expect_dates_of(model.any_case_with_adding_up())
}

test "so do releases that move to Friday" (_seed: u32) {
  set_time_limit(120s)
  expect_dates_of(model.any_case_with_weekends())
}

test "more cells than one batch holds, ending in a part of one" {
  offer = offer_of(
    "term a: 20 days|good time: 1 day per 4|served: 0 to 10 days|loss l: 0 to 6 days, on day 3"
      + "|program p: wait 0 to 8 days, takes 2 days, earns 1 to 3 days"
  )
  count = plan_of(offer).grid.cells_per_carry_over()
  expect count > width and count % width != 0
  expect releases(offer) == offers.plain_releases(offer)
}

// Lanes have 32 bits, so none of these is near a limit. Each has days, a rate, credit or losses
// that come to about 32,768, to catch any step that keeps only 16 bits, or that gives up on lanes
// there.
test "numbers in the tens of thousands are walked in lanes, and lose no bits" {
  (low, high, lines) = each(
    (32_751, 32_752, "term a: N days"),
    (32_750, 32_751, "served: 0 or N days|term a: 1 day"),
    (32_751, 32_752, "served: N days|term a: 0 days"),
    (16_383, 16_384, "term a: 99 days|good time: 16382 days per N"),
    (32_767, 32_768, "term a: 99 days|good time: N days per 100, in blocks"),
    (327, 328, "term a: 100 days, minimum 100%|good time: N days per 1"),
    (
      32_667,
      32_668,
      "term a: 99 days, minimum 100%|then b: 1 day|good time: 1 day per 1"
        + "|program p: wait 0 days, takes 1 day, earns N days",
    ),
    (
      32_766,
      32_767,
      "term a: 99 days|good time: 1 day per 1|loss l: N days, on day 9"
        + "|loss m: 1 day, on day 9",
    ),
  )
  for number in [low, high] {
    offer = offer_of(lines.replace("N", "{number}"))
    expect fits_in_lanes(offer)
    expect releases(offer) == offers.plain_releases(offer)
  }
}

test "dates match on both sides of each limit of a lane" {
  (fits, lines) = each(
    (1_048_576, "term a: 1023 days, minimum 100%|then b: 1 day|good time: N days per 1"),
    (
      3_652_424,
      "term a: 99 days|good time: 1 day per 1|loss l: N days, on day 9|loss m: 1 day, on day 9",
    ),
    (
      3_652_424,
      "term a: 99 days, minimum 50%|good time: 80000 days per 1|loss l: N days, on day 45 to 51"
        + "|loss m: 1 day, on day 9",
    ),
  )
  for number in [fits, fits + 1] {
    offer = offer_of(lines.replace("N", "{number}"))
    expect fits_in_lanes(offer) == (number == fits)
    expect releases(offer) == offers.plain_releases(offer)
  }
}

test "a long term doesn't fit in lanes at a huge rate, however soon it ends" {
  offer = offer_of("term a: 2000 days|good time: 3000000 days per 1")
  expect not fits_in_lanes(offer)
  expect releases(offer) == [0]
}

test "a program or a loss long after release is ignored" {
  offer = offer_of(
    "term a: 30 days|program p: wait 28 to 40 or 3000000 days, takes 1 day, earns 9 days"
      + "|loss l: 5 days, on day 29 to 31 or 65566"
  )
  expect fits_in_lanes(offer)
  expect releases(offer) == offers.plain_releases(offer)
}

test "credit can be lost while only a minimum is left to serve" {
  offer = offer_of("term a: 1 month, minimum 50%|good time: 6 days per 1|loss l: 1 day, on day 6")
  expect releases(offer) == offers.plain_releases(offer)
}

// Each day of the week is tried for sentencing, before and after day 0 of the calendar.
test "weekend releases move as they do in the plain walk" {
  lines = each(
    "served: 0 to 30 days|term a: 20 days",
    "served: 0 to 40 days|term a: 1 month, minimum 100%|then b: 1 day",
    "served: 0 to 40 days|good time: 0 to 2 days per 1|term a: 9 days|then b: 2 months, minimum 1 month",
    "served: 0 to 9 days|good time: 0 or 1 days per 9|term a: 20 days|term b: 18 days, minimum 100%",
    "served: 0 to 9 days|good time: 3000000 days per 1|term a: 2000 days, minimum 5 days|then b: 9 days",
  )
  sentencing = each(-35..-28) + each(0, 20_888)
  offer = Offer { ..offer_of(lines), sentencing, moves_to_friday: true }
  expect releases(offer) == offers.plain_releases(offer)
}
