// An offer's combinations, with those that must walk alike merged into one cell.
//
// A walk only sees the total of the days served, and the day on which a program ends. It doesn't
// see the day of a posting that's worth nothing, or where between two checkpoints one falls. Cells
// are numbered like an odometer with a wheel for each axis. Two assumptions stand apart: whether
// time served earns good time, and the rate. Each choice of those is a footing for all the cells.
part proofs/axes, proofs/cells

import ./credit { GoodTime }
import ./offers { AssumptionId, Offer, PostingRule, Rules }
import ./rulebook { Facts, Posting }
import ./terms { Count }
import ./timeline { Timeline, Window }

// Every number here is some offer's count of days or of combinations, so 32 bits are enough.
// `value` is a yes or no, a number of days, or the days from sentencing to a posting.
// `first` is what the choice adds to the number of the first combination that makes it.
pub data Choice { value: i32, credit: Amount = 0, first: i32 }

pub type Amount = i32 where it >= 0

// Each line has the positions on an axis that an assumption reaches while the others stay as they
// are. The lines apply `repeats` times, and are `step` positions further along each time.
pub data Sweep { id: AssumptionId, lines: List<List<u32>>, repeats: Size = 1, step: Size = 0 }

pub type Kind = rule | served | program | loss

// An axis holds each of its choices for `run` cells in a row. Their values are totals of the
// assumptions `ids`, and a program's or a loss's credit is that of the assumption `credit`.
pub data Axis {
  kind: Kind,
  ids: List<AssumptionId> = [],
  credit: AssumptionId? = none,
  choices: List<Choice>,
  sweeps: List<Sweep>,
  run: Size = 1,
}

pub fn Axis.size(self) -> Size { @choices.size }

// A cell's choice on this axis.
pub fn Axis.chosen(self, cell: Size) -> Choice {
  claim result == @choice_at(cell)

  @choices[cell / @run % @size()]
}

// The choice that stands for one from another grid's axis, for the same assumptions.
pub fn Axis.position_of(self, other: Choice) -> Size {
  proved require are_in_order(@choices)
  claim result == last_at_most(@choices, other.credit, other.value) and result < @choices.size

  @choices.partition_point(choice => (choice.credit, choice.value) <= (other.credit, other.value))
    - 1
}

fn Choice.is_same_as(self, other: Choice) -> Bool {
  @credit == other.credit and @value == other.value
}

// Whether this axis merges all that a `finer` one does.
pub fn Axis.is_coarser_than(self, finer: Axis) -> Bool {
  proved require are_in_order(@choices), are_in_order(finer.choices)
  claim if result { @is_part_of(finer) }

  @ids == finer.ids
    and @credit == finer.credit
    and @choices.all(choice => finer.choices[finer.position_of(choice)].is_same_as(choice))
}

// `footings` has the two axes that stand apart. The first `shared` of the other `axes` are common
// to all the offers. The methods below name each axis, in the order that they're laid out.
pub data Grid { footings: [Axis; 2], rates_are_shared: Bool, axes: List<Axis>, shared: Size }
  where 2 <= @shared < @axes.size and @axes.all(axis => axis.size() > 0)

// Whether time served earns good time, and the days in its rate.
pub fn Grid.earning(self) -> read Axis { @footings[0] }
pub fn Grid.rates(self) -> read Axis { @footings[1] }

// Whether credit carries over, and then the time served and the programs and losses, first of all
// the offers and then of this one.
pub fn Grid.carrying(self) -> read Axis { @axes[0] }
pub fn Grid.shared_served(self) -> read Axis { @axes[1] }
pub fn Grid.shared_postings(self) -> [Axis] { @axes[2..@shared] }
pub fn Grid.own_served(self) -> read Axis { @axes[@shared] }
pub fn Grid.own_postings(self) -> [Axis] { @axes[@shared + 1..] }

pub fn Grid.shared_axes(self) -> [Axis] { @axes[..@shared] }
pub fn Grid.own_axes(self) -> [Axis] { @axes[@shared..] }

// All the cells in which credit doesn't carry over come first. So this is also how far it is from
// one of them to its twin, which differs only in that it does.
pub fn Grid.cells_per_carry_over(self) -> Size { @carrying().run }

// The axes of a grid, or any that are laid out like them, apart from `carrying`.
pub fn without_carrying(axes: [Axis]) -> [Axis] { axes[1..] }

// The number of footings that each block covers.
pub fn Grid.own_rates(self) -> Size {
  if @rates_are_shared { 1 } else { @rates().size() }
}

// Whether time served earns good time on a footing, and the days in its rate.
pub fn Grid.choices_on(self, footing: Size) -> (Count, Count) {
  claim result.0 == @earning().choice(footing / @rates().choices.size).value
  claim result.1 == @rates().choice(footing % @rates().choices.size).value

  (earning, rates) = (@earning(), @rates())
  (
    Count(earning.choices[footing / rates.size()].value),
    Count(rates.choices[footing % rates.size()].value),
  )
}

// The axes of all that's shared. Their cells are the blocks, which are the same in each offer.
pub fn Grid.block_axes(self) -> List<Axis> {
  @footings[..if @rates_are_shared { 2 } else { 1 }] + @shared_axes()
}

// Whether it has the same choices as another offer's axis, and only the first `shared` assumptions.
fn Axis.lines_up_with(self, other: Axis, shared: Size) -> Bool {
  claim if result { @is_lined_up_with(other, shared) }

  @ids == other.ids
    and @credit == other.credit
    and @ids.all(id => id < shared)
    and (@credit is none or @credit is some(id) and id < shared)
    and @size() == other.size()
    and every at in 0..@size() { @choices[at].is_same_as(other.choices[at]) }
}

// Whether each block has the same shared values in this grid as in another offer's.
pub fn Grid.lines_up_with(self, other: Grid, shared: Size) -> Bool {
  claim if result { @is_lined_up_with(other, shared) }

  @shared == other.shared
    and @rates_are_shared == other.rates_are_shared
    and @earning().lines_up_with(other.earning(), shared)
    and (not @rates_are_shared or @rates().lines_up_with(other.rates(), shared))
    and every at in 0..@shared { @axes[at].lines_up_with(other.axes[at], shared) }
}

pub fn cell_count(axes: [Axis]) -> Size {
  claim result == cells_of(axes)

  var count: Size = 1
  for axis in axes { count *= axis.size() }

  count
}

// Every sum of a total that's been `found` and one of these values, each of which lasts for `run`
// combinations.
fn sums(found: [Choice], values: [Count], run: Size) -> List<Choice> {
  claim every before in found {
    every value in values { has_value(result, before.value + value) }
  }

  claim every choice in result { choice.credit == 0 and is_sum(found, values, choice.value) }
  claim are_distinct(result)

  var firsts = Map<i32, i32>()
  for done, before in found {
    invariant every sum: i32 {
      if firsts.has(sum) { is_sum(found, values, sum) }
    }

    invariant every i in 0..done {
      every value in values { has_key(firsts, found[i].value + value) }
    }

    for position, value in values {
      invariant every sum: i32 {
        if firsts.has(sum) { is_sum(found, values, sum) }
      }

      invariant every i in 0..done {
        every one in values { has_key(firsts, found[i].value + one) }
      }

      invariant every i in 0..position { has_key(firsts, before.value + values[i]) }

      first = i32(before.first + position * run)
      edit least = firsts.get_or_insert(i32(before.value + value), first)
      least = min(least, first)
    }
  }

  firsts.map((value, first) => Choice { value, first })
}

// Every total that these assumptions can come to, in order.
fn totals(rules: Rules, ids: [AssumptionId]) -> List<Choice> {
  claim are_totals(result, rules, ids) and are_in_order(result)

  var found: List<Choice> = [Choice { value: 0, first: 0 }]
  for done, id in ids {
    invariant are_totals(found, rules, ids[..done]) and are_distinct(found)

    next = sums(found, rules.assumptions[id].values, rules.combinations(id + 1))
    proof one_more_total(found, next, rules, ids[..done], id)
    found = next
  }

  spec unsorted = found
  found.sort_by_int(choice => choice.value)
  proof totals_in_any_order(unsorted, found, rules, ids)
  found
}

fn sweep(rules: Rules, ids: [AssumptionId], id: AssumptionId, choices: [Choice]) -> Sweep {
  var lines = List<List<u32>>()
  for others in totals(rules, ids.filter(other => other != id)) {
    var line = List<u32>()
    for value in rules.assumptions[id].values {
      position = u32(choices.partition_point(choice => choice.value <= others.value + value) - 1)
      if line.last() != position { line.push(position) }
    }

    if line.size > 1 and lines.last() != line { lines.push(line) }
  }

  Sweep { id, lines }
}

// An axis for the total of some assumptions. Each choice stands for the totals from its own value
// up to the next one's.
fn Axis.new(kind: Kind, rules: Rules, ids: [AssumptionId], take choices: List<Choice>) -> Axis {
  claim result.kind == kind and result.ids == ids and result.credit is none
  claim result.choices == choices

  uncertain = ids.filter(id => not rules.assumptions[id].is_certain())
  sweeps = uncertain.map(id => sweep(rules, ids, id, choices))
  Axis { kind, ids, choices, sweeps }
}

fn Axis.of_total(kind: Kind, rules: Rules, ids: [AssumptionId]) -> Axis {
  claim result.kind == kind and result.is_total_of(rules, ids)

  Axis(kind, rules, ids, totals(rules, ids))
}

// Merges the days of a posting that have no checkpoint between them. Day 1 is that of sentencing,
// and the checkpoints are in order of their first days.
fn merged(days: [Choice], offer: Offer, checkpoints: [Window]) -> List<Choice> {
  proved require are_in_order(days), every choice in days { choice.credit == 0 }
  proved require begin_in_order(checkpoints)
  claim are_in_order(result)
    and every choice in result { choice.credit == 0 and has_value(days, choice.value) }
  claim every choice in days { has_day(result, choice.value, offer, checkpoints) }

  var kept = List<Choice>(), next: Size = 0
  for at, choice in days {
    invariant every i in 0..next {
      at > 0 and checkpoints[i].last < offer.sentencing + days[at - 1].value
    }

    day = offer.sentencing + choice.value - 1
    if kept.is_empty() or (checkpoints.get(next) is some(window) and window.first <= day) {
      kept.push(choice)
    } else {
      edit last = kept[kept.size - 1]
      last.first = min(last.first, choice.first)
    }

    while checkpoints.get(next) is some(window) and window.last <= day { next += 1 }
  }

  kept
}

// Pairs each day with each amount of credit. Amounts of 0 need no day, so they come first, once.
fn paired(days: [Choice], amounts: [Choice]) -> List<Choice> {
  proved require are_in_order(days), every day in days { day.credit == 0 }
  proved require are_in_order(amounts),
    every amount in amounts { amount.credit == 0 and amount.value >= 0 }
  claim are_in_order(result)
  claim every choice in result { is_pair(choice, days, amounts) }
  claim every amount in amounts { has_pairs(result, days, amount.value) }

  var choices = List<Choice>()
  for done, amount in amounts {
    invariant are_in_order(choices)
      and every choice in choices { is_pair(choice, days, amounts[..done]) }

    if amount.value == 0 {
      choices.push(amount)
    } else {
      choices.append(days.map(day => Choice {
        value: day.value,
        credit: amount.value,
        first: day.first + amount.first,
      }))
    }
  }

  choices
}

// The sweeps of a posting's axis, from those of its `days` alone. `id` is its credit.
fn paired_sweeps(days: Axis, amounts: [Choice], id: AssumptionId) -> List<Sweep> {
  skipped = amounts.count(amount => amount.value == 0)
  var sweeps = days.sweeps.map(one => Sweep {
    id: one.id,
    lines: one.lines.map(line => line.map(position => u32(skipped + position))),
    repeats: amounts.size - skipped,
    step: days.size(),
  })

  if amounts.size > 1 {
    lines = List.filled_by(days.size(), day => List.filled_by(amounts.size, at => {
      u32(if at < skipped { 0 } else { skipped + (at - skipped) * days.size() + day })
    }))

    sweeps.push(Sweep { id, lines })
  }

  sweeps
}

// The checkpoints are in order of their first days.
fn Axis.of_posting(rule: PostingRule, offer: Offer, checkpoints: [Window]) -> Axis {
  proved require begin_in_order(checkpoints)
  claim result.is_posting() and result.rule() == rule and result.covers(offer, checkpoints)

  kind: Kind = if rule.is_loss { :loss } else { :program }
  all_days = totals(offer.rules, rule.days)
  days = Axis(kind, offer.rules, rule.days, merged(all_days, offer, checkpoints))
  amounts = totals(offer.rules, [rule.credit])
  axis = Axis {
    kind,
    ids: rule.days,
    credit: rule.credit,
    choices: paired(days.choices, amounts),
    sweeps: paired_sweeps(days, amounts, rule.credit),
  }

  proof pairs_cover(axis, offer, checkpoints, all_days, days.choices, amounts)
  axis
}

// The axes for the time served, programs and losses that the offers share, or else for the rest.
fn axes_for(offer: Offer, checkpoints: [Window], shared: Size, are_shared: Bool) -> List<Axis> {
  claim are_axes_for(result, offer, checkpoints, shared, are_shared)

  in_order = checkpoints.sorted_by(window => window.first)
  served = offer.rules.served.filter(id => (id < shared) == are_shared)
  rules = offer.rules.posting_rules().filter(rule => (rule.credit < shared) == are_shared)
  var axes: List<Axis> = [Axis.of_total(:served, offer.rules, served)]
  for done, rule in rules {
    invariant axes.size == done + 1
      and axes[0].kind is :served
      and axes[0].is_total_of(offer.rules, served)
    invariant every i in 0..done { axes[i + 1].is_for(rules[i], offer, checkpoints) }

    axis = Axis.of_posting(rule, offer, in_order)
    proof still_covers(axis, axis, offer, in_order, checkpoints)
    axes.push(axis)
  }

  axes
}

fn set_runs(edit axes: [Axis]) {
  claim have_runs(axes) and are_same_but_for_runs(axes, old axes)

  var run: Size = 1
  for at in reverse 0..axes.size {
    invariant are_same_but_for_runs(axes, old axes) and run == run_before(axes, at)
    invariant every i in at..axes.size { axes[i].run == run_before(axes, i + 1) }

    axes[at].run = run
    run *= axes[at].size()
  }
}

// The first `shared` assumptions are merged by the checkpoints of `every_offer`, so that they give
// each offer the same axes. The rest only need the offer's `own`. A grid that's never lined up with
// another offer's `stands_alone`, and only asks about carrying credit over if that could matter.
pub fn Grid.of(
  offer: Offer,
  shared: Size,
  every_offer: [Window],
  own: [Window],
  stands_alone: Bool = false,
) -> Grid {
  proved require every window in own { every_offer.has(window) }
  claim result.is_for(offer, own)

  var carrying = Axis.of_total(:rule, offer.rules, [offers.credit_carries_over])
  if stands_alone and not offer.has_consecutive_terms() {
    carrying.choices.truncate(1)
    carrying.sweeps.clear()
  }

  common = axes_for(offer, every_offer, shared, are_shared: true)
  rest = axes_for(offer, own, shared, are_shared: false)
  shared_axes = 1 + common.size
  spec parts = (carrying, common, rest)
  var axes: List<Axis> = [carrying]
  axes.append(common)
  axes.append(rest)
  set_runs(edit axes)

  rate: List<AssumptionId> = if offer.rules.good_time is some(rule) { [rule.days] } else { [] }
  made = Grid {
    footings: [
      Axis.of_total(:rule, offer.rules, [offers.served_time_earns]),
      Axis.of_total(:rule, offer.rules, rate),
    ],
    rates_are_shared: rate.any(id => id < shared),
    axes,
    shared: shared_axes,
  }

  proof parts_make_a_grid(made, offer, shared, every_offer, own, parts.0, parts.1, parts.2)
  made
}

// The choices that are in either list, in order.
fn either(one: [Choice], other: [Choice]) -> List<Choice> {
  proved require are_in_order(one), are_in_order(other)
  claim are_in_order(result) and result.size >= one.size

  var all = List<Choice>(), next: Size = 0
  for choice in one {
    while other.get(next) is some(extra)
        and (extra.credit, extra.value) <= (choice.credit, choice.value) {
      if not extra.is_same_as(choice) { all.push(extra) }
      next += 1
    }

    all.push(choice)
  }

  all.extend(other[next..])
  all
}

// Axes that merge only what's merged in both of two grids for the same assumptions. The cells of
// each can be read on these, side by side, but they have no sweeps or runs.
pub fn finer_than_both(one: Grid, other: Grid) -> List<Axis> {
  proved require one.is_laid_out(), other.is_laid_out()
  claim are_readable(result)

  List.filled_by(one.axes.size, at => {
    axis = one.axes[at]
    choices = either(axis.choices, other.axes[at].choices)
    Axis { kind: axis.kind, ids: axis.ids, credit: axis.credit, choices, sweeps: [] }
  })
}

// A cell of some axes, and what its choices add to the number of its first combination.
pub data Place { cell: Size, first: Size }

pub fn Place.of(axes: [Axis], cell: Size) -> Place {
  var first: Size = 0, rest = cell
  for axis in reverse axes {
    first += axis.choices[rest % axis.size()].first
    rest /= axis.size()
  }

  Place { cell, first }
}
