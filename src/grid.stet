// An offer's combinations, with those that must walk alike merged into one cell.
//
// A walk only sees the total of the days served, and the day on which a program ends. It doesn't
// see the day of a posting that's worth nothing, or where between two checkpoints one falls. Cells
// are numbered like an odometer with a wheel for each axis. Two assumptions stand apart: whether
// time served earns good time, and the rate. Each choice of those is a footing for all the cells.
import ./offers { AssumptionId, Offer, Rules }
import ./timeline { Window }

// Every number here is some offer's count of days or of combinations, so 32 bits are enough.
// `value` is a yes or no, a number of days, or the days from sentencing to a posting.
// `first` is what the choice adds to the number of the first combination that makes it.
pub data Choice { value: i32, credit: i32 = 0, first: i32 }

// Each line has the positions on an axis that an assumption reaches while the others stay as they
// are. The lines apply `repeats` times, and are `step` positions further along each time.
pub data Sweep { id: AssumptionId, lines: List<List<u32>>, repeats: Size = 1, step: Size = 0 }

pub type Kind = rule | served | program | loss

// An axis holds each of its choices for `run` cells in a row.
pub data Axis { kind: Kind, choices: List<Choice>, sweeps: List<Sweep>, run: Size = 1 }

pub fn Axis.size(self) -> Size { @choices.size }

// The choice that stands for one from another grid's axis, for the same assumptions.
pub fn Axis.position_of(self, other: Choice) -> Size {
  @choices.partition_point(choice => (choice.credit, choice.value) <= (other.credit, other.value))
    - 1
}

// `footings` has the axes for whether time served earns, and for the rate. Of the other axes, the
// first is for whether credit carries over, and the first `shared` are common to all the offers.
pub data Grid { footings: [Axis; 2], rates_are_shared: Bool, axes: List<Axis>, shared: Size }

pub fn Grid.own_axes(self) -> [Axis] { @axes[@shared..] }

// The number of footings that each block covers.
pub fn Grid.own_rates(self) -> Size {
  if @rates_are_shared { 1 } else { @footings[1].size() }
}

// The axes of all that's shared. Their cells are the blocks, which are the same in each offer.
pub fn Grid.block_axes(self) -> List<Axis> {
  @footings[..if @rates_are_shared { 2 } else { 1 }] + @axes[..@shared]
}

pub fn cell_count(axes: [Axis]) -> Size {
  var count: Size = 1
  for axis in axes { count *= axis.size() }
  count
}

// Every total that these assumptions can come to, in order.
fn totals(rules: Rules, ids: [AssumptionId]) -> List<Choice> {
  var found: List<Choice> = [Choice { value: 0, first: 0 }]
  for id in ids {
    run = rules.combinations(id + 1)
    var firsts = Map<i32, i32>()
    for before in found {
      for position, value in rules.assumptions[id].values {
        first = i32(before.first + position * run)
        edit least = firsts.get_or_insert(i32(before.value + value), first)
        least = min(least, first)
      }
    }

    found = firsts.map((value, first) => Choice { value, first })
  }

  found.sort_by_int(choice => choice.value)
  found
}

fn sweep(rules: Rules, ids: [AssumptionId], id: AssumptionId, choices: [Choice]) -> Sweep {
  var lines = List<List<u32>>()
  for others in totals(rules, ids.filter(other => other != id)) {
    var line = List<u32>()
    for value in rules.assumptions[id].values {
      position = u32(choices.partition_point(choice => choice.value <= others.value + value) - 1)
      if line.last() != position { line.push(position) }
    }

    if line.size > 1 and lines.last() != line { lines.push(line) }
  }

  Sweep { id, lines }
}

// An axis for the total of some assumptions. Each choice stands for the totals from its own value
// up to the next one's.
fn Axis.new(kind: Kind, rules: Rules, ids: [AssumptionId], take choices: List<Choice>) -> Axis {
  uncertain = ids.filter(id => not rules.assumptions[id].is_certain())
  sweeps = uncertain.map(id => sweep(rules, ids, id, choices))
  Axis { kind, choices, sweeps }
}

fn Axis.of_total(kind: Kind, rules: Rules, ids: [AssumptionId]) -> Axis {
  Axis(kind, rules, ids, totals(rules, ids))
}

// Merges the days of a posting that have no checkpoint between them. Day 1 is that of sentencing,
// and the checkpoints are in order of their first days.
fn merged(days: [Choice], offer: Offer, checkpoints: [Window]) -> List<Choice> {
  var kept = List<Choice>(), next: Size = 0
  for choice in days {
    day = offer.sentencing + choice.value - 1
    if kept.is_empty() or (checkpoints.get(next) is some(window) and window.first <= day) {
      kept.push(choice)
    } else {
      edit last = kept[kept.size - 1]
      last.first = min(last.first, choice.first)
    }

    while checkpoints.get(next) is some(window) and window.last <= day { next += 1 }
  }

  kept
}

// Pairs each day with each amount of credit. Amounts of 0 need no day, so they come first, once.
fn Axis.with_credit(self, rules: Rules, id: AssumptionId) -> Axis {
  amounts = totals(rules, [id])
  var choices = amounts.filter(amount => amount.value == 0)
  skipped = choices.size
  for amount in amounts[skipped..] {
    for day in @choices {
      choices.push(Choice {
        value: day.value,
        credit: amount.value,
        first: day.first + amount.first,
      })
    }
  }

  repeats = amounts.size - skipped
  var sweeps = @sweeps.map(one => Sweep {
    id: one.id,
    lines: one.lines.map(line => line.map(position => u32(skipped + position))),
    repeats,
    step: @size(),
  })

  if amounts.size > 1 {
    lines = List.filled_by(@size(), day => List.filled_by(amounts.size, at => {
      u32(if at < skipped { 0 } else { skipped + (at - skipped) * @size() + day })
    }))

    sweeps.push(Sweep { id, lines })
  }

  Axis { kind: @kind, choices, sweeps }
}

// The axes for the time served, programs and losses whose assumptions `belongs` accepts.
fn axes_for(offer: Offer, checkpoints: [Window], belongs: fn(AssumptionId) -> Bool) -> List<Axis> {
  rules = offer.rules
  in_order = checkpoints.sorted_by(window => window.first)
  var axes: List<Axis> = [Axis.of_total(:served, rules, rules.served.filter(id => belongs(id)))]
  for loss in rules.losses.filter(loss => belongs(loss.credit)) {
    days = merged(totals(rules, [loss.day]), offer, in_order)
    axes.push(Axis(:loss, rules, [loss.day], days).with_credit(rules, loss.credit))
  }

  for program in rules.programs.filter(program => belongs(program.credit)) {
    ids = [program.wait, program.length]
    days = merged(totals(rules, ids), offer, in_order)
    axes.push(Axis(:program, rules, ids, days).with_credit(rules, program.credit))
  }

  axes
}

// The first `shared` assumptions are merged by the checkpoints of `every_offer`, so that they give
// each offer the same axes. The rest only need the offer's `own`.
pub fn Grid.of(offer: Offer, shared: Size, every_offer: [Window], own: [Window]) -> Grid {
  var axes: List<Axis> = [Axis.of_total(:rule, offer.rules, [offers.credit_carries_over])]
  axes.append(axes_for(offer, every_offer, id => id < shared))
  shared_axes = axes.size
  axes.append(axes_for(offer, own, id => id >= shared))

  var run: Size = 1
  for edit axis in reverse axes {
    axis.run = run
    run *= axis.size()
  }

  rate: List<AssumptionId> = if offer.rules.good_time is some(rule) { [rule.days] } else { [] }
  Grid {
    footings: [
      Axis.of_total(:rule, offer.rules, [offers.served_time_earns]),
      Axis.of_total(:rule, offer.rules, rate),
    ],
    rates_are_shared: rate.any(id => id < shared),
    axes,
    shared: shared_axes,
  }
}

// A cell of some axes, and what its choices add to the number of its first combination.
pub data Place { cell: Size, first: Size }

pub fn Place.of(axes: [Axis], cell: Size) -> Place {
  var first: Size = 0, rest = cell
  for axis in reverse axes {
    first += axis.choices[rest % axis.size()].first
    rest /= axis.size()
  }

  Place { cell, first }
}
