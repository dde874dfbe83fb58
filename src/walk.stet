// The plain version: one scenario, one day at a time. It says what every date has to be.
import ./credit { Scenario }
import ./terms { Bounds, Day, Group }

// The account on the morning of `today`. `earned` and `lost` are totals since the first day, and
// good time is counted from `earning_since`.
pub data Ledger { today: Day, earning_since: Day, in_hand: Int = 0, earned: Int = 0, lost: Int = 0 }

// Only credit that's in hand can be lost, and that includes the day's own.
pub fn Ledger.serve_day(edit self, scenario: Scenario) {
  earned = scenario.earned_on(@today, @earning_since)
  lost = min(scenario.at_risk_on(@today), @in_hand + earned)
  @in_hand += earned - lost
  @earned += earned
  @lost += lost
  @today += 1
}

// The time that's spent on one group of terms. `closing` is from before the group is paid for.
pub data Stretch { bounds: Bounds, opening: Ledger, closing: Ledger }

pub fn Stretch.start(self) -> Day { @opening.today }
pub fn Stretch.end(self) -> Day { @closing.today }
pub fn Stretch.credit_used(self) -> Int { @bounds.full_end - @end() }
pub fn Stretch.credit_left(self) -> Int { @closing.in_hand - @credit_used() }

// Without carry-over the next term starts from nothing, even partway through a block of good time.
fn Stretch.next_opening(self, scenario: Scenario) -> Ledger {
  if scenario.credit_carries_over { return Ledger { ..@closing, in_hand: @credit_left() } }
  Ledger { ..@closing, in_hand: 0, earning_since: max(@closing.earning_since, @end()) }
}

// The days still to serve if no more credit were earned or lost.
pub fn Ledger.days_to_go(self, bounds: Bounds) -> Int {
  max(bounds.minimum_end, bounds.full_end - @in_hand) - @today
}

fn serve_group(group: Group, opening: Ledger, scenario: Scenario) -> Stretch {
  proved require opening.in_hand >= 0
  claim result.opening == opening and result.bounds == group.bounds(opening.today)
  claim result.bounds.minimum_end <= result.end() <= result.bounds.full_end
  claim result.credit_left() >= 0 and result.closing.earning_since == opening.earning_since
  claim result.closing.in_hand - opening.in_hand
    <= scenario.credit_before(result.end(), opening.earning_since)
      - scenario.credit_before(result.start(), opening.earning_since)

  bounds = group.bounds(opening.today)
  var ledger = opening
  while ledger.days_to_go(bounds) > 0 {
    invariant ledger.today <= bounds.full_end and ledger.in_hand >= 0

    ledger.serve_day(scenario)
  }

  Stretch { bounds, opening, closing: ledger }
}

// Groups of terms that run one after another.
pub data Sequence { groups: List<Group> }

pub fn Sequence.serve(self, scenario: Scenario) -> List<Stretch> {
  claim result.size == @groups.size

  // No day in custody is counted twice: each group begins where the one before it ended.
  claim every i, stretch in result {
    stretch.start()
      == if i == 0 { scenario.sentencing - scenario.days_served } else { result[i - 1].end() }
  }

  // No credit is counted twice: all the groups together use no more than had been earned.
  claim if result.last() is some(last) {
    scenario.could_earn(result.sum(stretch => stretch.credit_used()), last.end())
  }

  // Every minimum is served in real days, and the rest of every term in days or in credit.
  claim every i, stretch in result {
    every term in @groups[i].terms {
      term.minimum_end(stretch.start()) <= stretch.end()
        and term.length.end(stretch.start()) <= stretch.end() + stretch.credit_used()
    }
  }

  // Whatever credit is lost, nobody is held past the full term.
  claim every i, stretch in result {
    stretch.start() <= stretch.end() <= @groups[i].bounds(stretch.start()).full_end
  }

  var ledger = Ledger { today: scenario.first_day(), earning_since: scenario.first_earning_day() }
  var stretches = List<Stretch>()
  spec first = scenario.first_earning_day()
  for group in @groups {
    invariant ledger.today
      == if stretches.last() is some(last) { last.end() } else { scenario.first_day() }
    invariant first <= ledger.earning_since <= max(ledger.today, first)
    invariant stretches.sum(stretch => stretch.credit_used()) + ledger.in_hand
      <= scenario.good_time.between(first, ledger.earning_since)
        + scenario.credit_before(ledger.today, ledger.earning_since)

    stretch = serve_group(group, ledger, scenario)
    proof credit.restart_gains_nothing(
      scenario.good_time,
      first,
      ledger.earning_since,
      stretch.end(),
    )
    ledger = stretch.next_opening(scenario)
    stretches.push(stretch)
  }

  stretches
}

// The last day in custody, for sequences that run side by side from the first day. It's the day of
// sentencing if the time already served covers everything.
pub fn release_day(sequences: [Sequence], scenario: Scenario) -> Day {
  // Nobody is released while a term is still running, or held once they have all ended.
  claim every sequence in sequences {
    every stretch in sequence.serve(scenario) { stretch.end() - 1 <= result }
  }

  claim result == scenario.sentencing or any sequence in sequences {
    any stretch in sequence.serve(scenario) { stretch.end() - 1 == result }
  }

  var release = scenario.sentencing
  for sequence in sequences {
    for stretch in sequence.serve(scenario) { release = max(release, stretch.end() - 1) }
  }

  release
}
