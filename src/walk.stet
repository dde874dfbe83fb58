// The plain version: one scenario, one day at a time. It says what every date has to be.
import ./credit { Scenario }
import ./terms { Bounds, Day, Group }

// The account on the morning of `today`. `earned` and `lost` are totals since the first day.
pub data Ledger { today: Day, in_hand: Int = 0, earned: Int = 0, lost: Int = 0 }

// Only credit that's in hand can be lost, and that includes the day's own.
pub fn Ledger.serve_day(edit self, scenario: Scenario) {
  earned = scenario.earned_on(@today)
  lost = min(scenario.at_risk_on(@today), @in_hand + earned)
  @in_hand += earned - lost
  @earned += earned
  @lost += lost
  @today += 1
}

// The time that's spent on one group of terms. `closing` is from before the group is paid for.
pub data Stretch { bounds: Bounds, opening: Ledger, closing: Ledger }

pub fn Stretch.start(self) -> Day { @opening.today }
pub fn Stretch.end(self) -> Day { @closing.today }
pub fn Stretch.credit_used(self) -> Int { @bounds.full_end - @end() }
pub fn Stretch.credit_left(self) -> Int { @closing.in_hand - @credit_used() }

// The days still to serve if no more credit were earned or lost.
pub fn Ledger.days_to_go(self, bounds: Bounds) -> Int {
  max(bounds.minimum_end, bounds.full_end - @in_hand) - @today
}

fn serve_group(group: Group, opening: Ledger, scenario: Scenario) -> Stretch {
  bounds = group.bounds(opening.today)
  var ledger = opening
  while ledger.days_to_go(bounds) > 0 { ledger.serve_day(scenario) }

  Stretch { bounds, opening, closing: ledger }
}

// Groups of terms that run one after another.
pub data Sequence { groups: List<Group> }

pub fn Sequence.serve(self, scenario: Scenario) -> List<Stretch> {
  var ledger = Ledger { today: scenario.first_day() }, stretches = List<Stretch>()
  for group in @groups {
    stretch = serve_group(group, ledger, scenario)
    in_hand = if scenario.credit_carries_over { stretch.credit_left() } else { 0 }
    ledger = Ledger { ..stretch.closing, in_hand }
    stretches.push(stretch)
  }

  stretches
}

// The last day in custody, for sequences that run side by side from the first day. It's the day of
// sentencing if the time already served covers everything.
pub fn release_day(sequences: [Sequence], scenario: Scenario) -> Day {
  var release = scenario.sentencing
  for sequence in sequences {
    for stretch in sequence.serve(scenario) { release = max(release, stretch.end() - 1) }
  }

  release
}
