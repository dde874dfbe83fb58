// The plain version: one scenario, one day at a time. It says what every date has to be.
import ./credit { Scenario }
import ./rulebook { Opening }
import ./terms { Bounds, Day, Group }

// The account on the morning of `today`. `earned` and `lost` are totals since the first day, and
// good time is counted from `earning_since`.
pub data Ledger { today: Day, earning_since: Day, in_hand: Int = 0, earned: Int = 0, lost: Int = 0 }

pub spec fn Ledger.as_opening(self) -> Opening {
  Opening { day: @today, since: @earning_since, in_hand: @in_hand }
}

// Only credit that's in hand can be lost, and that includes the day's own.
pub fn Ledger.serve_day(edit self, scenario: Scenario) {
  earned = scenario.earned_on(@today, @earning_since)
  lost = min(scenario.at_risk_on(@today), @in_hand + earned)
  @in_hand += earned - lost
  @earned += earned
  @lost += lost
  @today += 1
}

// The time that's spent on one sentence. `closing` is from before it's paid for.
pub data Stretch { bounds: Bounds, opening: Ledger, closing: Ledger }

pub fn Stretch.start(self) -> Day { @opening.today }
pub fn Stretch.end(self) -> Day { @closing.today }
pub fn Stretch.credit_used(self) -> Int { @bounds.full_end - @end() }
pub fn Stretch.credit_left(self) -> Int { @closing.in_hand - @credit_used() }

// Without carry-over the next term starts from nothing, even partway through a block of good time.
fn Stretch.next_opening(self, scenario: Scenario) -> Ledger {
  if scenario.credit_carries_over { return Ledger { ..@closing, in_hand: @credit_left() } }
  Ledger { ..@closing, in_hand: 0, earning_since: max(@closing.earning_since, @end()) }
}

// The days still to serve if no more credit were earned or lost.
pub fn Ledger.days_to_go(self, bounds: Bounds) -> Int {
  max(bounds.minimum_end, bounds.full_end - @in_hand) - @today
}

// The credit that's due by a morning, even if every loss that was entered is taken in full.
pub spec fn Ledger.due_by(self, scenario: Scenario, day: Day) -> Int {
  earned =
    scenario.credit_before(day, @earning_since) - scenario.credit_before(@today, @earning_since)
  @in_hand + earned - (scenario.losses_before(day) - scenario.losses_before(@today))
}

// There was no morning before the end on which the minimums were served, and the credit that was
// due covered the rest.
pub spec fn Stretch.is_never_overdue(self, scenario: Scenario) -> Bool {
  every day in @start()..@end() {
    day < @bounds.minimum_end or day + @opening.due_by(scenario, day) < @bounds.full_end
  }
}

fn serve_sentence(sentence: [Group], opening: Ledger, scenario: Scenario) -> Stretch {
  proved require opening.in_hand >= 0
  claim result.opening == opening and result.bounds == terms.bounds(sentence, opening.today)
  claim result.bounds.minimum_end <= result.end() <= result.bounds.full_end
  claim result.credit_left() >= 0 and result.closing.earning_since == opening.earning_since
  claim result.closing.in_hand - opening.in_hand
    <= scenario.credit_before(result.end(), opening.earning_since)
      - scenario.credit_before(result.start(), opening.earning_since)
  claim result.is_never_overdue(scenario)
  claim result.end() == scenario.facts().end(sentence, opening.as_opening())
  claim result.closing.in_hand == scenario.facts().in_hand(opening.as_opening(), result.end())

  bounds = terms.bounds(sentence, opening.today)
  var ledger = opening
  while ledger.days_to_go(bounds) > 0 {
    invariant ledger.in_hand >= opening.due_by(scenario, ledger.today)

    invariant ledger.in_hand == scenario.facts().in_hand(opening.as_opening(), ledger.today)
    invariant scenario.facts().first_paid(sentence, opening.as_opening(), ledger.today)
      == scenario.facts().end(sentence, opening.as_opening())

    proof credit.net_credit_before(scenario, ledger.today, ledger.earning_since)
    proof credit.net_credit_before(scenario, ledger.today + 1, ledger.earning_since)
    ledger.serve_day(scenario)
  }

  Stretch { bounds, opening, closing: ledger }
}

// Groups of terms that run one after another. Each is a sentence, unless they're added up into one.
pub data Sequence { groups: List<Group>, is_added_up: Bool = false }

pub fn Sequence.sentence_count(self) -> Size {
  claim result == rulebook.sentences(self).size

  if @is_added_up { 1 } else { @groups.size }
}

pub fn Sequence.sentence(self, at: Size) -> [Group] {
  require at < @sentence_count()
  claim result == rulebook.sentences(self)[at]

  if @is_added_up { @groups[..] } else { @groups[at..at + 1] }
}

pub fn Sequence.serve(self, scenario: Scenario) -> List<Stretch> {
  claim result.size == rulebook.sentences(self).size

  // No day in custody is counted twice: each sentence begins where the one before it ended.
  claim every i, stretch in result {
    stretch.start()
      == if i == 0 { scenario.sentencing - scenario.days_served } else { result[i - 1].end() }
  }

  // No credit is counted twice: all the sentences together use no more than had been earned.
  claim if result.last() is some(last) {
    scenario.could_earn(result.sum(stretch => stretch.credit_used()), last.end())
  }

  // Every minimum is served in real days, and the rest of every term in days or in credit.
  claim every i, stretch in result {
    if rulebook.sentences(self)[i] is [group] {
      every term in group.terms {
        term.minimum_end(stretch.start()) <= stretch.end()
          and term.length.end(stretch.start()) <= stretch.end() + stretch.credit_used()
      }
    } else {
      stretch.start() + rulebook.total_minimum(@groups, stretch.start()) <= stretch.end()
        and rulebook.total(@groups, stretch.start()).end() <= stretch.end() + stretch.credit_used()
    }
  }

  // Whatever credit is lost, nobody is held past the full term.
  claim every i, stretch in result {
    stretch.start() <= stretch.end() <= terms.bounds(@sentence(i), stretch.start()).full_end
  }

  // Nobody is held a day longer than the credit that's due allows.
  claim every i, stretch in result {
    stretch.bounds == terms.bounds(@sentence(i), stretch.start())
      and stretch.is_never_overdue(scenario)
  }

  // Each sentence opens and ends just as the rulebook says.
  claim every i, stretch in result {
    stretch.opening.as_opening() == scenario.facts().opening(self, i)
      and stretch.end() == scenario.facts().opening(self, i + 1).day
      and stretch.bounds.minimum_end
        == rulebook.minimum_end(rulebook.sentences(self)[i], stretch.start())
  }

  var ledger = Ledger { today: scenario.first_day(), earning_since: scenario.first_earning_day() }
  var stretches = List<Stretch>()
  spec first = scenario.first_earning_day()
  for at in 0..@sentence_count() {
    invariant stretches.size == at and ledger.as_opening() == scenario.facts().opening(self, at)
    invariant ledger.today
      == if stretches.last() is some(last) { last.end() } else { scenario.first_day() }
    invariant stretches.sum(stretch => stretch.credit_used()) + ledger.in_hand
      <= scenario.good_time.between(first, ledger.earning_since)
        + scenario.credit_before(ledger.today, ledger.earning_since)

    stretch = serve_sentence(@sentence(at), ledger, scenario)
    proof credit.restart_gains_nothing(
      scenario.good_time,
      first,
      ledger.earning_since,
      stretch.end(),
    )
    ledger = stretch.next_opening(scenario)
    stretches.push(stretch)
  }

  // However often the count started over, it gave no more good time than one unbroken count.
  proof credit.restart_gains_nothing(scenario.good_time, first, ledger.earning_since, ledger.today)
  prove scenario.could_earn(stretches.sum(stretch => stretch.credit_used()), ledger.today) by {
    credit.is_within_the_rate(
      scenario,
      stretches.sum(stretch => stretch.credit_used()),
      ledger.today,
    )
  }

  stretches
}

// The last day in custody, for sequences that run side by side from the first day. It's the day of
// sentencing if the time already served covers everything.
pub fn release_day(sequences: [Sequence], scenario: Scenario) -> Day {
  // Nobody is released while a term is still running, or held once they have all ended.
  claim every sequence in sequences {
    every stretch in sequence.serve(scenario) { stretch.end() - 1 <= result }
  }

  claim result == scenario.sentencing or any sequence in sequences {
    any stretch in sequence.serve(scenario) { stretch.end() - 1 == result }
  }

  claim result == scenario.facts().release(sequences)

  var release = scenario.sentencing
  for at, sequence in sequences {
    invariant release == scenario.facts().release(sequences[..at])

    for done, stretch in sequence.serve(scenario) {
      invariant release == max(
        scenario.facts().release(sequences[..at]),
        scenario.facts().opening(sequence, done).day - 1,
      )

      release = max(release, stretch.end() - 1)
    }
  }

  release
}

// The last day of any minimum, or the day of sentencing if that's later.
fn held_through(sequences: [Sequence], scenario: Scenario) -> Day {
  claim result == scenario.facts().held_through(sequences)

  var day = scenario.sentencing
  for at, sequence in sequences {
    invariant day == scenario.facts().held_through(sequences[..at])

    for done, stretch in sequence.serve(scenario) {
      invariant day == max(
        scenario.facts().held_through(sequences[..at]),
        scenario.facts().last_minimum_day(sequence, done),
      )

      end = stretch.bounds.minimum_end
      if end > stretch.start() { day = max(day, end - 1) }
    }
  }

  day
}

// Weekdays are numbered from 1, which is Monday.
const friday = 5

// The release, once a weekend has moved it. The days skipped are credit, so they can't cut a
// minimum.
pub fn final_release(sequences: [Sequence], scenario: Scenario, moves_to_friday: Bool) -> Day {
  claim result == scenario.facts().final_release(sequences, moves_to_friday)

  release = release_day(sequences, scenario)
  if not moves_to_friday { return release }

  skipped = terms.date_of(release).weekday() - friday
  can_move = skipped > 0 and release - skipped >= held_through(sequences, scenario)
  if can_move { release - skipped } else { release }
}
