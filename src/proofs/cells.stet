// Proves that any entered values have a cell, and that the cell has their release.
part of grid

pub spec fn cells_of(axes: [Axis]) -> Int {
  claim result >= 0

  last = axes.last() else return 1
  cells_of(axes[..axes.size - 1]) * last.choices.size
}

// The cell whose choices stand for these values.
pub spec fn cell_for(axes: [Axis], values: [Count]) -> Int {
  claim result >= 0

  last = axes.last() else return 0
  cell_for(axes[..axes.size - 1], values) * last.choices.size + last.position_for(values)
}

pub spec fn have_choices(axes: [Axis]) -> Bool {
  every axis in axes { axis.choices.size > 0 }
}

// Whether a projection can be made onto these axes.
pub spec fn are_readable(axes: [Axis]) -> Bool {
  every axis in axes { axis.choices.size > 0 and are_in_order(axis.choices) }
}

pub proof fn cell_is_there(axes: [Axis], values: [Count]) {
  require have_choices(axes)
  claim cell_for(axes, values) < cells_of(axes)

  if axes.last() is some(last) {
    front = axes[..axes.size - 1]
    cell_is_there(front, values)
  }
}

// A number with two digits, of which the second counts up to `base`.
pub proof fn digits_fit(high: Int, count: Int, low: Int, base: Int) {
  require 0 <= high < count, 0 <= low < base
  claim 0 <= high * base + low < count * base
  claim (high * base + low) / base == high and (high * base + low) % base == low
}

pub proof fn cells_split(axes: [Axis], at: Int, values: [Count]) {
  require 0 <= at <= axes.size
  decreases axes.size
  claim cells_of(axes) == cells_of(axes[..at]) * cells_of(axes[at..])
  claim cell_for(axes, values)
    == cell_for(axes[..at], values) * cells_of(axes[at..]) + cell_for(axes[at..], values)

  if at < axes.size {
    front = axes[..axes.size - 1]
    cells_split(front, at, values)
  }
}

spec fn run_before(axes: [Axis], at: Int) -> Int {
  if 0 <= at < axes.size { axes[at].run * axes[at].choices.size } else { 1 }
}

pub spec fn have_runs(axes: [Axis]) -> Bool {
  every i in 0..axes.size { axes[i].run == run_before(axes, i + 1) }
}

pub proof fn run_is_the_rest(axes: [Axis], at: Int) {
  require have_runs(axes), 0 <= at < axes.size
  decreases axes.size - at
  claim axes[at].run == cells_of(axes[at + 1..])
  claim axes[at].run * axes[at].choices.size == cells_of(axes[at..])

  if at + 1 < axes.size { run_is_the_rest(axes, at + 1) }
  cells_split(axes[at..], 1, [])
}

// The position of a cell's choice. It's defined for any number, as if the cells came round again.
pub spec fn Axis.position_at(self, cell: Int) -> Int {
  opaque

  if @run > 0 and @choices.size > 0 { cell / @run % @choices.size } else { 0 }
}

pub spec fn Axis.choice_at(self, cell: Int) -> Choice { @choice(@position_at(cell)) }

proof fn cell_has_its_choice(axes: [Axis], at: Int, values: [Count]) {
  require have_runs(axes), have_choices(axes), 0 <= at < axes.size
  claim axes[at].position_at(cell_for(axes, values)) == axes[at].position_for(values)

  (front, back) = (axes[..at + 1], axes[at + 1..])
  cells_split(axes, at + 1, values)
  run_is_the_rest(axes, at)
  cell_is_there(back, values)
  digits_fit(
    cell_for(front, values),
    cell_for(front, values) + 1,
    cell_for(back, values),
    cells_of(back),
  )
  high = cell_for(front[..at], values)
  digits_fit(high, high + 1, axes[at].position_for(values), axes[at].choices.size)
}

spec fn Axis.is_for(self, rule: PostingRule, offer: Offer, checkpoints: [Window]) -> Bool {
  @is_posting() and @rule() == rule and @covers(offer, checkpoints)
}

spec fn Axis.is_same_but_for_run(self, other: Axis) -> Bool {
  @kind == other.kind
    and @ids == other.ids
    and @credit == other.credit
    and @choices == other.choices
}

spec fn are_same_but_for_runs(axes: [Axis], others: [Axis]) -> Bool {
  axes.size == others.size and every i in 0..axes.size { axes[i].is_same_but_for_run(others[i]) }
}

proof fn still_covers(axis: Axis, other: Axis, offer: Offer, more: [Window], fewer: [Window]) {
  require axis.covers(offer, more),
    other.is_same_but_for_run(axis),
    every window in fewer { more.has(window) }
  claim other.covers(offer, fewer)
}

spec fn are_axes_for(
  axes: [Axis],
  offer: Offer,
  checkpoints: [Window],
  shared: Int,
  are_shared: Bool,
) -> Bool {
  served = offer.rules.served.filter(id => (id < shared) == are_shared)
  rules = offer.rules.postings().filter(rule => (rule.credit < shared) == are_shared)
  axes.size == rules.size + 1
    and axes[0].kind is :served
    and axes[0].is_total_of(offer.rules, served)
    and every i in 0..rules.size { axes[i + 1].is_for(rules[i], offer, checkpoints) }
}

pub spec fn Grid.posting_axes(self) -> List<Axis> { @shared_postings() + @own_postings() }

spec fn Axis.asks_about_carrying(self, offer: Offer) -> Bool {
  @credit is none
    and are_in_order(@choices)
    and (offer.is_concurrent() or @is_total_of(offer.rules, [offers.credit_carries_over]))
}

pub spec fn rate_ids(rules: Rules) -> List<AssumptionId> {
  if rules.good_time is some(rule) { [rule.days] } else { [] }
}

pub spec fn Grid.has_footings_for(self, offer: Offer) -> Bool {
  @earning().is_total_of(offer.rules, [offers.served_time_earns])
    and @rates().is_total_of(offer.rules, rate_ids(offer.rules))
}

// Whether the axes are in their places, whatever offer they're for.
pub spec fn Grid.is_laid_out(self) -> Bool {
  have_runs(@axes)
    and (every axis in @axes { are_in_order(axis.choices) })
    and @shared_served().kind is :served
    and @own_served().kind is :served
    and every axis in @posting_axes() { axis.is_posting() }
}

spec fn Grid.has_axes_for(self, offer: Offer, checkpoints: [Window]) -> Bool {
  opaque

  (common, own) = (@shared_served(), @own_served())
  @carrying().asks_about_carrying(offer)
    and common.is_total_of(offer.rules, common.ids)
    and own.is_total_of(offer.rules, own.ids)
    and is_permutation(common.ids + own.ids, offer.rules.served)
    and is_permutation(@posting_axes().map(axis => axis.rule()), offer.rules.postings())
    and every axis in @posting_axes() { axis.covers(offer, checkpoints) }
}

pub spec fn Grid.is_for(self, offer: Offer, checkpoints: [Window]) -> Bool {
  @is_laid_out() and @has_footings_for(offer) and @has_axes_for(offer, checkpoints)
}

proof fn halves_make_the_whole<T: Exact>(items: [T], is_first: fn(T) -> Bool) {
  claim is_permutation(
    items.filter(item => is_first(item) == true) + items.filter(item => is_first(item) == false),
    items,
  )
}

proof fn parts_make_a_grid(
  made: Grid,
  offer: Offer,
  shared: Int,
  every_offer: [Window],
  own: [Window],
  carrying: Axis,
  common: [Axis],
  rest: [Axis],
) {
  require carrying.asks_about_carrying(offer), every window in own { every_offer.has(window) }
  require are_axes_for(common, offer, every_offer, shared, true),
    are_axes_for(rest, offer, own, shared, false)
  require have_runs(made.axes), are_same_but_for_runs(made.axes, [carrying] + common + rest)
  require made.shared == 1 + common.size
  claim made.is_laid_out() and made.has_axes_for(offer, own)

  rules = offer.rules.postings()
  common_rules = rules.filter(rule => (rule.credit < shared) == true)
  own_rules = rules.filter(rule => (rule.credit < shared) == false)
  prove every i in 0..common_rules.size {
    made.axes[i + 2].is_for(common_rules[i], offer, own)
  } by {
    still_covers(common[i + 1], made.axes[i + 2], offer, every_offer, own)
  }

  prove every i in 0..own_rules.size {
    made.axes[made.shared + 1 + i].is_for(own_rules[i], offer, own)
  } by {
    still_covers(rest[i + 1], made.axes[made.shared + 1 + i], offer, own, own)
  }

  order = common_rules + own_rules
  prove every i, axis in made.posting_axes() { axis.is_for(order[i], offer, own) }
  prove made.posting_axes().map(axis => axis.rule()) == order
  halves_make_the_whole(rules, rule => rule.credit < shared)
  halves_make_the_whole(offer.rules.served, id => id < shared)
  prove made.carrying().is_same_but_for_run(carrying)
    and made.shared_served().is_same_but_for_run(common[0])
  prove made.own_served().is_same_but_for_run(rest[0])
  prove every i, axis in made.axes { are_in_order(axis.choices) } by {
    if 1 < i < made.shared { prove axis == made.posting_axes()[i - 2] }
    if i > made.shared { prove axis == made.posting_axes()[i - 3] }
  }

  unfold made.has_axes_for(offer, own)
}

pub spec fn Axis.posting(self, choice: Choice, sentencing: Int) -> Posting {
  credit = Int(choice.credit)
  Posting {
    morning: sentencing + choice.value,
    credit: if @kind is :loss { -credit } else { credit },
  }
}

pub spec fn postings_at(axes: [Axis], cell: Int, sentencing: Int) -> List<Posting> {
  axes.map(axis => axis.posting(axis.choice_at(cell), sentencing))
}

// What the rulebook is told for a cell, on a footing.
pub spec fn Grid.facts(
  self,
  sentencing: Int,
  served_time_earns: Bool,
  rate: GoodTime,
  cell: Int,
) -> Facts {
  Facts {
    sentencing,
    days_served: @shared_served().choice_at(cell).value + @own_served().choice_at(cell).value,
    served_time_earns,
    credit_carries_over: @carrying().choice_at(cell).value != 0,
    rate,
    postings: postings_at(@posting_axes(), cell, sentencing),
  }
}

spec fn stand_for(
  axes: [Axis],
  cell: Int,
  values: [Count],
  offer: Offer,
  checkpoints: [Window],
) -> Bool {
  every axis in axes {
    axis.stands_for(axis.choice_at(cell), values, offer, checkpoints)
  }
}

spec fn real_postings(axes: [Axis], sentencing: Int, values: [Count]) -> List<Posting> {
  axes.map(axis => axis.rule()).map(rule => rule.posting(sentencing, values))
}

proof fn postings_agree(
  axes: [Axis],
  cell: Int,
  values: [Count],
  offer: Offer,
  checkpoints: [Window],
  morning: Int,
) {
  require stand_for(axes, cell, values, offer, checkpoints),
    every axis in axes { axis.credit is not none }
  require timeline.is_checkpoint(checkpoints, morning)

  spec (one, other) =
    (real_postings(axes, offer.sentencing, values), postings_at(axes, cell, offer.sentencing))
  claim timeline.agree_on(one, other, morning)

  prove every i in 0..axes.size {
    one[i].gained_by(morning) == other[i].gained_by(morning)
      and one[i].lost_by(morning) == other[i].lost_by(morning)
  }
}

proof fn cell_postings_are_alike(
  axes: [Axis],
  cell: Int,
  values: [Count],
  offer: Offer,
  checkpoints: [Window],
) {
  require offer.rules.is_sensible(), offer.rules.allows(values)
  require stand_for(axes, cell, values, offer, checkpoints),
    every axis in axes { axis.credit is not none }
  require is_permutation(axes.map(axis => axis.rule()), offer.rules.postings())

  spec postings = postings_at(axes, cell, offer.sentencing)
  claim offer.admits_postings(postings)
  claim every morning: Int {
    if timeline.is_checkpoint(checkpoints, morning) {
      timeline.agree_on(offer.facts(values).postings, postings, morning)
    }
  }

  order = axes.map(axis => axis.rule())

  offers.postings_are_admitted(offer, order, postings)
  prove every morning: Int {
    if timeline.is_checkpoint(checkpoints, morning) {
      timeline.agree_on(offer.facts(values).postings, postings, morning)
    }
  } by {
    postings_agree(axes, cell, values, offer, checkpoints, morning)
  }
}

proof fn cell_stands_for(made: Grid, offer: Offer, checkpoints: [Window], values: List<Count>) {
  require made.is_for(offer, checkpoints), offer.rules.allows(values)

  spec cell = cell_for(made.axes, values)
  claim stand_for(made.posting_axes(), cell, values, offer, checkpoints)
  claim made.shared_served().choice_at(cell).value + made.own_served().choice_at(cell).value
    == offers.total_of(values, offer.rules.served)
  claim offer.is_concurrent()
    or made.carrying().choice_at(cell).value == offers.value_of(values, offers.credit_carries_over)

  prove every at, axis in made.axes { axis.position_at(cell) == axis.position_for(values) } by {
    cell_has_its_choice(made.axes, at, values)
  }

  prove every axis in made.posting_axes() {
    axis.stands_for(axis.choice_at(cell), values, offer, checkpoints)
  } by {
    unfold choices_cover(axis, offer, checkpoints)
  }

  (common, own) = (made.shared_served(), made.own_served())
  total_is_chosen(common, offer.rules, common.ids, values)
  total_is_chosen(own, offer.rules, own.ids, values)
  permutation_sum(common.ids + own.ids, offer.rules.served, id => offers.value_of(values, id))
  if not offer.is_concurrent() {
    total_is_chosen(made.carrying(), offer.rules, [offers.credit_carries_over], values)
  }
}

// Combinations are only merged if they have the same date: each has that of its cell.
pub proof fn cell_has_the_release(
  made: Grid,
  times: Timeline,
  offer: Offer,
  checkpoints: [Window],
  values: List<Count>,
) {
  require times.is_for(offer), times.are_checkpoints(offer, checkpoints)
  require made.is_for(offer, checkpoints), offer.rules.adding_up is none
  require offer.rules.is_sensible(), offer.rules.allows(values)

  spec real = offer.facts(values)
  spec merged_in =
    made.facts(offer.sentencing, real.served_time_earns, real.rate, cell_for(made.axes, values))
  claim offer.admits(merged_in)
  claim offer.delay_for(merged_in) == offer.delay(values)

  cell_stands_for(made, offer, checkpoints, values)
  offers.values_are_admitted(offer, values)
  unfold made.has_axes_for(offer, checkpoints)
  cell_postings_are_alike(
    made.posting_axes(),
    cell_for(made.axes, values),
    values,
    offer,
    checkpoints,
  )
  timeline.releases_are_alike(times, offer, real, merged_in, checkpoints)
}

pub spec fn Grid.footing_for(self, values: [Count]) -> Int {
  @earning().position_for(values) * @rates().choices.size + @rates().position_for(values)
}

// The block that stands for these values.
pub spec fn Grid.block_for(self, values: [Count]) -> Int {
  footing = if @rates_are_shared { @footing_for(values) } else { @earning().position_for(values) }
  footing * cells_of(@shared_axes()) + cell_for(@shared_axes(), values)
}

// Whether these values have a footing's answer on time served, and its rate.
pub spec fn Grid.is_on(self, footing: Int, rules: Rules, values: [Count]) -> Bool {
  rates = @rates().choices.size
  footing >= 0
    and rates > 0
    and @earning().choice(footing / rates).value
      == offers.value_of(values, offers.served_time_earns)
    and @rates().choice(footing % rates).value == offers.total_of(values, rate_ids(rules))
}

pub proof fn values_are_on_their_footing(made: Grid, offer: Offer, values: List<Count>) {
  require made.has_footings_for(offer), offer.rules.allows(values)

  spec (earning, rates) = (made.earning(), made.rates())
  claim made.is_on(made.footing_for(values), offer.rules, values)
  claim made.footing_for(values) < earning.choices.size * rates.choices.size
  claim made.footing_for(values) / rates.choices.size == earning.position_for(values)
  claim earning.position_for(values) < earning.choices.size
}

// With one value for each of a footing's assumptions, the first footing is the only one.
pub proof fn first_footing_is_enough(made: Grid, offer: Offer, values: List<Count>) {
  require made.has_footings_for(offer), offer.rules.allows(values), offer.is_settled()
  claim made.is_on(0, offer.rules, values)
}

spec fn Axis.is_lined_up_with(self, other: Axis, shared: Size) -> Bool {
  @ids == other.ids
    and @credit == other.credit
    and (every id in @ids { id < shared })
    and (if @credit is some(id) { id < shared } else { true })
    and @choices.size == other.choices.size
    and every at, choice in @choices {
      choice.credit == other.choices[at].credit and choice.value == other.choices[at].value
    }
}

pub spec fn Grid.is_lined_up_with(self, other: Grid, shared: Size) -> Bool {
  @shared == other.shared
    and @rates_are_shared == other.rates_are_shared
    and @earning().is_lined_up_with(other.earning(), shared)
    and (not @rates_are_shared or @rates().is_lined_up_with(other.rates(), shared))
    and every at in 0..@shared { @axes[at].is_lined_up_with(other.axes[at], shared) }
}

proof fn positions_line_up(first: Axis, second: Axis, shared: Size, one: [Count], other: [Count]) {
  require first.is_lined_up_with(second, shared), offers.agree_on_shared(one, other, shared)
  claim first.position_for(one) == second.position_for(other)
}

// Values that agree on what's shared are in the same block of each offer.
pub proof fn blocks_line_up(first: Grid, second: Grid, shared: Size, one: [Count], other: [Count]) {
  require first.is_lined_up_with(second, shared), offers.agree_on_shared(one, other, shared)
  claim first.block_for(one) == second.block_for(other)

  positions_line_up(first.earning(), second.earning(), shared, one, other)

  prove every count in 0..=first.shared {
    cells_of(first.axes[..count]) == cells_of(second.axes[..count])
      and cell_for(first.axes[..count], one) == cell_for(second.axes[..count], other)
  }
}
