// Proves that walking a plan gives each cell its release.
part of lanes

spec fn are_wheels_of(dealers: [Wheel], made: Grid) -> Bool {
  dealers.size >= served_wheels
    and dealers[0].axis == made.shared_served()
    and dealers[1].axis == made.own_served()
    and is_permutation(axes_of(dealers[served_wheels..]), made.posting_axes())
}

spec fn axes_of(dealers: [Wheel]) -> List<Axis> { dealers.map(wheel => wheel.axis) }

spec fn Plan.facts(self, footing: Footing, cell: Int) -> Facts {
  @grid.facts(@offer.sentencing, footing.served_time_earns, footing.rate, cell)
}

// Whether this is the rulebook's release for a cell. A cell that nothing stands for may have any.
pub spec fn Plan.is_release(self, footing: Footing, cell: Int, delay: Int) -> Bool {
  opaque

  facts = @facts(footing, cell)
  not @offer.admits(facts) or delay == @offer.delay_for(facts)
}

pub spec fn Plan.are_releases<T: Stored>(self, footing: Footing, first: Int, cells: [T]) -> Bool {
  every at, cell in cells { @is_release(footing, first + at, cell.delay()) }
}

pub spec fn Plan.can_walk(self, footing: Footing) -> Bool {
  if footing.pace is some(pace) {
    pace.is_for(footing.rate) and @has_room_for(footing.rate)
  } else {
    true
  }
}

// Whether `count` cells agree on carrying credit over, and `twins` more have the next choice.
spec fn Plan.is_job(self, first: Int, count: Int, twins: Int) -> Bool {
  carrying = @grid.carrying()
  carrying.run > 0
    and first % carrying.run + count <= carrying.run
    and (twins == 0 or twins == count)
    and first / carrying.run + Int(twins > 0) < carrying.choices.size
}

// Whether the footing is the one for these values.
pub spec fn Footing.is_for(self, offer: Offer, values: [Count]) -> Bool {
  @served_time_earns == offer.facts(values).served_time_earns and @rate == offer.facts(values).rate
}

// Whether these values were entered, and are on the footing with this number.
pub spec fn Plan.takes(self, footing: Int, values: [Count]) -> Bool {
  @offer.rules.is_sensible()
    and @offer.rules.allows(values)
    and @grid.is_on(footing, @offer.rules, values)
}

pub spec fn Plan.stands_in_for(self, wide: Plan, footing: Int) -> Bool {
  every values: List<Count> {
    if wide.takes(footing, values) {
      @takes(0, values) and @offer.delay(values) == wide.offer.delay(values)
    }
  }
}

pub proof fn values_have_a_footing(plan: Plan, values: List<Count>) {
  require plan.offer.rules.is_sensible(), plan.offer.rules.allows(values)

  spec (earning, rates) = (plan.grid.earning(), plan.grid.rates())
  spec footing = plan.grid.footing_for(values)
  claim plan.takes(footing, values) and footing < earning.choices.size * rates.choices.size
  claim footing / rates.choices.size == earning.position_for(values)
  claim earning.position_for(values) < earning.choices.size

  grid.values_are_on_their_footing(plan.grid, plan.offer, values)
}

// Any entered values have the date of their cell.
pub proof fn values_have_their_cell(plan: Plan, footing: Footing, values: List<Count>, delay: Int) {
  require plan.offer.rules.is_sensible(),
    plan.offer.rules.allows(values),
    footing.is_for(plan.offer, values)
  require plan.is_release(footing, grid.cell_for(plan.grid.axes, values), delay)
  claim delay == plan.offer.delay(values)

  grid.cell_has_the_release(plan.grid, plan.timeline, plan.offer, plan.checkpoints, values)
}

spec fn Turn.posting(self, sentencing: Int) -> Posting {
  Posting { morning: sentencing + (@value >> 1), credit: @credit }
}

// A program's turn is even, and a loss's is odd.
spec fn Turn.is_marked(self) -> Bool {
  @credit == 0 or (@credit < 0) == (@value != 2 * (@value >> 1))
}

spec fn have_dealt(dealers: [Wheel], dealt: [Setting], cell: Int) -> Bool {
  dealers.size == dealt.size
    and every number, wheel in dealers { wheel.has_dealt(dealt[number], cell) }
}

proof fn lane_is_dealt(plan: Plan, dealt: [Setting], cell: Int, k: Int) {
  require have_dealt(plan.wheels, dealt, cell), 0 <= k < width

  spec sentencing = plan.offer.sentencing
  claim every turn in turns_in(dealt[served_wheels..], k) { turn.is_marked() }
  claim always_agree(
    postings_in(dealt[served_wheels..], k, sentencing),
    grid.postings_at(plan.grid.posting_axes(), cell + k, sentencing),
  )
  claim dealt[0].value[k] == plan.grid.shared_served().choice_at(cell + k).value
  claim dealt[1].value[k] == plan.grid.own_served().choice_at(cell + k).value

  prove every number, wheel in plan.wheels {
    wheels.is_dealt(
      wheel.axis,
      wheel.axis.position_at(cell + k),
      dealt[number].value[k],
      dealt[number].credit[k],
    )
  }

  order = axes_of(plan.wheels[served_wheels..])
  permutation_all(order, plan.grid.posting_axes(), axis => axis.is_posting())
  (mine, theirs) = (
    postings_in(dealt[served_wheels..], k, sentencing),
    grid.postings_at(order, cell + k, sentencing),
  )
  prove every i in 0..order.size {
    turns_in(dealt[served_wheels..], k)[i].is_marked()
      and mine[i].credit == theirs[i].credit
      and (mine[i].credit == 0 or mine[i].morning == theirs[i].morning)
  } by {
    prove order[i] == plan.wheels[i + served_wheels].axis and order[i].is_posting()
  }

  real = grid.postings_at(plan.grid.posting_axes(), cell + k, sentencing)
  prove every morning: Morning { timeline.agree_on(mine, real, morning.day) } by {
    rulebook.each_adds_the_same(mine, theirs, morning.day)
  }
}

proof fn lane_is_in_turn(sorted: [Setting], dealt: [Setting], k: Int, sentencing: Int) {
  require are_sorted_from(sorted, dealt),
    0 <= k < width,
    every turn in turns_in(dealt, k) { turn.is_marked() }
  claim are_in_turn(postings_in(sorted, k, sentencing))
  claim always_agree(postings_in(sorted, k, sentencing), postings_in(dealt, k, sentencing))

  (after, before) = (turns_in(sorted, k), turns_in(dealt, k))
  prove are_sorted(after) and is_permutation(after, before)
  prove postings_in(sorted, k, sentencing) == after.map(turn => turn.posting(sentencing))
  prove postings_in(dealt, k, sentencing) == before.map(turn => turn.posting(sentencing))
}

// A cell that's some `steps` further along the axis for carrying over differs in that alone.
proof fn twins_are_alike(plan: Plan, footing: Footing, cell: Int, steps: Int) {
  spec carrying = plan.grid.carrying()

  require cell >= 0,
    steps >= 0,
    carrying.run > 0,
    cell / carrying.run + steps < carrying.choices.size

  spec twin = cell + steps * carrying.run
  claim plan.facts(footing, twin) == Facts {
    ..plan.facts(footing, cell),
    credit_carries_over: carrying.choices[cell / carrying.run + steps].value != 0,
  }

  axes = plan.grid.axes
  prove every at in 1..axes.size { axes[at].position_at(twin) == axes[at].position_at(cell) } by {
    grid.run_is_the_rest(axes, 0)
    grid.run_is_the_rest(axes, at)
    grid.cells_split(axes[1..], at - 1, [])
    if axes[at].run > 0 {
      wheels.laps_are_ignored(
        cell,
        steps * grid.cells_of(axes[1..][..at - 1]),
        axes[at].run,
        axes[at].choices.size,
      )
    }
  }
}

spec fn Ledgers.is_opening(self, served: [Setting], served_time_earns: Bool) -> Bool {
  served.size >= served_wheels and every k in 0..width {
    @today[k] == 0 -% served[0].value[k] -% served[1].value[k]
      and @since[k] == (if served_time_earns { @today[k] } else { 0 })
      and @owed[k] == (if served_time_earns { 0 } else { @today[k] })
  }
}

proof fn lane_has_its_cell(
  deal: Deal,
  footing: Footing,
  dealt: [Setting],
  cell: Int,
  k: Int,
  steps: Int,
  days: Row,
) {
  spec (plan, carrying) = (deal.plan, deal.plan.grid.carrying())

  require plan.can_walk(footing), footing.pace == deal.pace, cell >= 0, 0 <= k < width, steps >= 0
  require have_dealt(plan.wheels, dealt, cell),
    are_sorted_from(deal.postings, dealt[served_wheels..])
  require deal.opening.is_opening(dealt[..served_wheels], footing.served_time_earns)
  require carrying.run > 0, (cell + k) / carrying.run + steps < carrying.choices.size

  spec carries = carrying.choices[(cell + k) / carrying.run + steps].value != 0

  require deal.has_finished(carries, days)

  spec twin = cell + k + steps * carrying.run
  claim plan.is_release(footing, twin, days[k])

  lane = Lane { k, facts: plan.facts(footing, twin) }
  if plan.offer.admits(lane.facts) {
    twins_are_alike(plan, footing, cell + k, steps)
    lane_is_dealt(plan, dealt, cell, k)
    lane_is_in_turn(deal.postings, dealt[served_wheels..], k, plan.offer.sentencing)
    prove deal.has(lane)
  }
}

// The same, for the first `count` lanes of the batch that's `at` cells into a job.
proof fn lanes_have_their_cells(
  deal: Deal,
  footing: Footing,
  dealt: [Setting],
  first: Int,
  at: Int,
  count: Int,
  steps: Int,
  days: Row,
) {
  spec (plan, carrying) = (deal.plan, deal.plan.grid.carrying())

  require plan.can_walk(footing),
    footing.pace == deal.pace,
    first >= 0,
    at >= 0,
    count <= width,
    steps >= 0
  require have_dealt(plan.wheels, dealt, first + at),
    are_sorted_from(deal.postings, dealt[served_wheels..])
  require deal.opening.is_opening(dealt[..served_wheels], footing.served_time_earns)
  require carrying.run > 0, first % carrying.run + at + count <= carrying.run
  require first / carrying.run + steps < carrying.choices.size

  spec carries = carrying.choices[first / carrying.run + steps].value != 0

  require deal.has_finished(carries, days)

  claim every k in 0..count {
    plan.is_release(footing, first + at + k + steps * carrying.run, days[k])
  } by {
    lane_has_its_cell(deal, footing, dealt, first + at, k, steps, days)
  }
}

proof fn same_postings_same_opening(
  facts: Facts,
  postings: [Posting],
  sequence: Sequence,
  count: Int,
) {
  require always_agree(postings, facts.postings), 0 <= count <= rulebook.sentences(sequence).size
  decreases count

  spec other = Facts { ..facts, postings }
  claim other.opening(sequence, count) == facts.opening(sequence, count)

  if count > 0 {
    same_postings_same_opening(facts, postings, sequence, count - 1)
    (sentence, opening) =
      (rulebook.sentences(sequence)[count - 1], facts.opening(sequence, count - 1))
    sooner = min(facts.end(sentence, opening), other.end(sentence, opening))
    same_postings_same_credit(facts, postings, opening, sooner)
  }
}

proof fn same_postings_same_release(facts: Facts, postings: [Posting], sequences: [Sequence]) {
  require always_agree(postings, facts.postings)

  spec other = Facts { ..facts, postings }
  claim other.release(sequences) == facts.release(sequences)
  claim other.held_through(sequences) == facts.held_through(sequences)

  prove every sequence in sequences {
    every count in 0..=rulebook.sentences(sequence).size {
      other.opening(sequence, count).day == facts.opening(sequence, count).day
    }
  } by {
    same_postings_same_opening(facts, postings, sequence, count)
  }

  // Nothing else about the postings matters.
  rulebook.same_days_same_release(other, facts, sequences)
}

proof fn scenario_is_the_cell(plan: Plan, footing: Footing, cell: Int, facts: Facts) {
  spec real = plan.facts(footing, cell)

  require facts == Facts { ..real, postings: facts.postings },
    is_permutation(facts.postings, real.postings)

  spec delay = plan.offer.delay_for(facts)
  claim plan.is_release(footing, cell, delay)

  same_postings_same_release(real, facts.postings, plan.offer.sequences)
}
