// Proves that each axis has a choice to stand for any values that were entered.
part of grid

pub spec fn Choice.is_at_most(self, credit: Int, value: Int) -> Bool {
  @credit < credit or @credit == credit and @value <= value
}

pub spec fn are_in_order(choices: [Choice]) -> Bool {
  every j in 0..choices.size {
    every i in 0..j {
      not choices[j].is_at_most(choices[i].credit, choices[i].value)
    }
  }
}

spec fn are_distinct(choices: [Choice]) -> Bool {
  every j in 0..choices.size {
    every i in 0..j { choices[i].value != choices[j].value }
  }
}

spec fn begin_in_order(windows: [Window]) -> Bool {
  every j in 0..windows.size {
    every i in 0..j { windows[i].first <= windows[j].first }
  }
}

spec fn has_value(choices: [Choice], value: Int) -> Bool {
  any choice in choices { choice.value == value }
}

spec fn has_key(firsts: Map<i32, i32>, sum: Int) -> Bool {
  i32.min_value() <= sum <= i32.max_value() and firsts.has(i32(sum))
}

spec fn is_sum(found: [Choice], values: [Count], sum: Int) -> Bool {
  any before in found {
    any value in values { before.value + value == sum }
  }
}

// Every total that the assumptions can come to is there, and none that's out of their range.
spec fn are_totals(choices: [Choice], rules: Rules, ids: [AssumptionId]) -> Bool {
  (every choice in choices {
    choice.credit == 0 and choice.value >= 0 and rules.may_total(ids, choice.value)
  })
    and every values: List<Count> {
      if rules.allows(values) { has_value(choices, offers.total_of(values, ids)) }
    }
}

proof fn one_more_total(
  found: [Choice],
  next: [Choice],
  rules: Rules,
  ids: [AssumptionId],
  id: AssumptionId,
) {
  require are_totals(found, rules, ids), id < rules.assumptions.size

  spec entered = rules.assumptions[id].values

  require every before in found {
    every value in entered { has_value(next, before.value + value) }
  }

  require every choice in next { choice.credit == 0 and is_sum(found, entered, choice.value) }

  claim are_totals(next, rules, ids + [id])
}

proof fn totals_in_any_order(one: [Choice], other: [Choice], rules: Rules, ids: [AssumptionId]) {
  require are_totals(one, rules, ids), is_permutation(other, one)
  claim are_totals(other, rules, ids)
}

// No checkpoint tells a posting after `early` days from one after `late`.
pub spec fn go_together(early: Int, late: Int, offer: Offer, checkpoints: [Window]) -> Bool {
  early <= late and every morning in offer.sentencing + early..offer.sentencing + late {
    not timeline.is_checkpoint(checkpoints, morning)
  }
}

spec fn has_day(kept: [Choice], day: Int, offer: Offer, checkpoints: [Window]) -> Bool {
  any choice in kept { go_together(choice.value, day, offer, checkpoints) }
}

spec fn is_pair(choice: Choice, days: [Choice], amounts: [Choice]) -> Bool {
  has_value(amounts, choice.credit) and (choice.credit == 0 or has_value(days, choice.value))
}

spec fn has_choice(choices: [Choice], credit: Int, value: Int) -> Bool {
  any choice in choices { choice.credit == credit and choice.value == value }
}

spec fn has_pairs(choices: [Choice], days: [Choice], amount: Int) -> Bool {
  if amount == 0 { return has_choice(choices, 0, 0) }
  every day in days { has_choice(choices, amount, day.value) }
}

pub spec fn Axis.is_posting(self) -> Bool { @kind is :program | :loss }

pub spec fn Axis.rule(self) -> PostingRule {
  PostingRule { days: @ids, credit: @credit else 0, is_loss: @kind is :loss }
}

pub spec fn Axis.amount(self, values: [Count]) -> Int {
  if @credit is some(id) { offers.value_of(values, id) } else { 0 }
}

// The position of the last choice that's at most this credit and value.
pub spec fn last_at_most(choices: [Choice], credit: Int, value: Int) -> Int {
  opaque

  claim 0 <= result < max(choices.size, 1)
  claim every i in result + 1..choices.size { not choices[i].is_at_most(credit, value) }
  claim result == 0 or choices[result].is_at_most(credit, value)

  if choices.size <= 1 { return 0 }
  last = choices.size - 1
  if choices[last].is_at_most(credit, value) {
    last
  } else {
    last_at_most(choices[..last], credit, value)
  }
}

// The position of the choice that stands for these values.
pub spec fn Axis.position_for(self, values: [Count]) -> Int {
  last_at_most(@choices, @amount(values), offers.total_of(values, @ids))
}

pub spec fn Axis.choice(self, position: Int) -> Choice {
  @choices.get(position) else Choice { value: 0, first: 0 }
}

pub spec fn Axis.choice_for(self, values: [Count]) -> Choice { @choice(@position_for(values)) }

pub spec fn Axis.is_total_of(self, rules: Rules, ids: [AssumptionId]) -> Bool {
  @ids == ids and @credit is none and are_in_order(@choices) and are_totals(@choices, rules, ids)
}

pub proof fn total_is_chosen(axis: Axis, rules: Rules, ids: [AssumptionId], values: List<Count>) {
  require axis.is_total_of(rules, ids), rules.allows(values)
  claim axis.position_for(values) < axis.choices.size
  claim axis.choice_for(values).value == offers.total_of(values, ids)
}

// The choice has the same credit. Unless that's 0, it's on a day that could have been entered, and
// that no checkpoint tells from the real one.
pub spec fn Axis.stands_for(
  self,
  choice: Choice,
  values: [Count],
  offer: Offer,
  checkpoints: [Window],
) -> Bool {
  choice.credit == @amount(values)
    and (choice.credit == 0
      or offer.rules.may_total(@ids, choice.value)
        and go_together(choice.value, offers.total_of(values, @ids), offer, checkpoints))
}

spec fn choices_cover(axis: Axis, offer: Offer, checkpoints: [Window]) -> Bool {
  opaque

  every values: List<Count> {
    if offer.rules.allows(values) {
      axis.position_for(values) < axis.choices.size
        and axis.stands_for(axis.choice_for(values), values, offer, checkpoints)
    }
  }
}

pub spec fn Axis.covers(self, offer: Offer, checkpoints: [Window]) -> Bool {
  @credit is not none and are_in_order(@choices) and choices_cover(self, offer, checkpoints)
}

proof fn pairs_cover(
  axis: Axis,
  offer: Offer,
  checkpoints: [Window],
  all_days: [Choice],
  days: [Choice],
  amounts: [Choice],
) {
  require axis.credit is some(id) and are_totals(amounts, offer.rules, [id])
  require are_totals(all_days, offer.rules, axis.ids), are_in_order(axis.choices)
  require every day in days { has_value(all_days, day.value) }
  require every day in all_days { has_day(days, day.value, offer, checkpoints) }
  require every choice in axis.choices { is_pair(choice, days, amounts) }
  require every amount in amounts { has_pairs(axis.choices, days, amount.value) }
  claim axis.covers(offer, checkpoints)

  prove every choice in axis.choices {
    choice.credit == 0 or offer.rules.may_total(axis.ids, choice.value)
  }
}

// It's for the same assumptions as a `finer` axis, and its choices are among that one's.
pub spec fn Axis.is_part_of(self, finer: Axis) -> Bool {
  opaque

  @ids == finer.ids
    and @credit == finer.credit
    and are_in_order(@choices)
    and are_in_order(finer.choices)
    and every choice in @choices { has_choice(finer.choices, choice.credit, choice.value) }
}

pub proof fn part_has_the_same_position(coarse: Axis, fine: Axis, values: [Count]) {
  require coarse.is_part_of(fine), fine.choices.size > 0

  spec choice = fine.choice_for(values)
  claim last_at_most(coarse.choices, choice.credit, choice.value) == coarse.position_for(values)
}
