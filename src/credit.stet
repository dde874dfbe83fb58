// The credit rules with every open question settled one way, and what they give on each day.
import ./rulebook { Facts, Posting }
import ./terms { Count, Day, max_count }

pub type Positive = Int where 1 <= it <= max_count

// So many `days` of credit for every `per` days in custody. It's posted a day at a time as it adds
// up, or with `in_blocks`, all at once when each period is complete.
pub data GoodTime { days: Count = 0, per: Positive = 1, in_blocks: Bool = false }

pub fn GoodTime.after(self, days_in_custody: Size) -> Int {
  // Good time is never posted ahead of its rate, and never falls a whole period behind.
  claim 0 <= result and result * @per <= days_in_custody * @days
  claim (result + 1) * @per > (days_in_custody - @per) * @days
  claim result == rulebook.good_time(self, days_in_custody)

  if @in_blocks { days_in_custody / @per * @days } else { days_in_custody * @days / @per }
}

// The same, for the days in `since..day`, in arithmetic that can't overflow.
pub spec fn GoodTime.between(self, since: Day, day: Day) -> Int {
  claim 0 <= result and result * @per <= max(day - since, 0) * @days

  count = max(day - since, 0)
  if @in_blocks { count / @per * @days } else { count * @days / @per }
}

// Starting the count over never gains anything.
pub proof fn restart_gains_nothing(rate: GoodTime, first: Day, restart: Day, day: Day) {
  require first <= restart <= max(day, first)
  claim rate.between(first, restart) + rate.between(restart, day) <= rate.between(first, day)

  before = restart - first
  since = max(day - restart, 0)
  rulebook.quotients_add(before, since, rate.per)
}

// A program's credit is posted at the end of its last day.
pub data Program { name: Text, first_day: Day, last_day: Day, credit: Count }
pub data Loss { name: Text, day: Day, credit: Count }

pub data Scenario {
  sentencing: Day,
  days_served: Size = 0,
  served_time_earns: Bool = false,
  credit_carries_over: Bool = false,
  good_time: GoodTime = GoodTime {},
  programs: List<Program> = [],
  losses: List<Loss> = [],
}

pub spec fn Program.posting(self) -> Posting { Posting { morning: @last_day + 1, credit: @credit } }
pub spec fn Loss.posting(self) -> Posting { Posting { morning: @day + 1, credit: -@credit } }

// The scenario in the rulebook's words.
pub spec fn Scenario.facts(self) -> Facts {
  Facts {
    sentencing: @sentencing,
    days_served: @days_served,
    served_time_earns: @served_time_earns,
    credit_carries_over: @credit_carries_over,
    rate: @good_time,
    postings: @losses.map(loss => loss.posting()) + @programs.map(program => program.posting()),
  }
}

pub spec fn Scenario.losses_before(self, day: Day) -> Int {
  @losses.sum(loss => if loss.day < day { loss.credit } else { 0 })
}

pub proof fn net_credit_before(scenario: Scenario, day: Day, since: Day) {
  claim scenario.facts().net_credit(since, day)
    == scenario.credit_before(day, since) - scenario.losses_before(day)

  losses = scenario.losses.map(loss => loss.posting())
  programs = scenario.programs.map(program => program.posting())
  prove rulebook.gained_by(losses, day) == 0 and rulebook.lost_by(programs, day) == 0
  prove rulebook.lost_by(losses, day) == scenario.losses_before(day)
}

// Time already served is counted by starting the sentence that many days before sentencing. Each of
// those days is then walked once, like any other, so it can't go toward two consecutive terms.
pub fn Scenario.first_day(self) -> Day { @sentencing - @days_served }

pub fn Scenario.first_earning_day(self) -> Day {
  if @served_time_earns { @first_day() } else { @sentencing }
}

// The good time that's posted before `day`, if the count of days began on `since`.
pub fn Scenario.good_time_before(self, day: Day, since: Day) -> Int {
  @good_time.after(max(day - since, 0))
}

pub spec fn Scenario.program_credit_before(self, day: Day) -> Int {
  @programs.sum(program => if program.last_day < day { program.credit } else { 0 })
}

pub spec fn Scenario.credit_before(self, day: Day, since: Day) -> Int {
  @good_time.between(since, day) + @program_credit_before(day)
}

pub fn Scenario.earned_on(self, day: Day, since: Day) -> Int {
  claim result >= 0
  claim result == @credit_before(day + 1, since) - @credit_before(day, since)

  good_time = @good_time_before(day + 1, since) - @good_time_before(day, since)
  good_time + @programs.sum(program => if program.last_day == day { program.credit } else { 0 })
}

// Whether this much credit could have been earned before `day`, with each day in custody earning
// good time once, and each finished program counted once.
pub spec fn Scenario.could_earn(self, credit: Int, day: Day) -> Bool {
  (credit - @program_credit_before(day)) * @good_time.per
    <= max(day - @first_earning_day(), 0) * @good_time.days
}

pub proof fn is_within_the_rate(scenario: Scenario, credit: Int, day: Day) {
  require credit <= scenario.credit_before(day, scenario.first_earning_day())
  claim scenario.could_earn(credit, day)
}

// The most that can be lost on this day, if there's that much to lose.
pub fn Scenario.at_risk_on(self, day: Day) -> Int {
  claim result >= 0
  claim result == @losses_before(day + 1) - @losses_before(day)

  @losses.sum(loss => if loss.day == day { loss.credit } else { 0 })
}
