// The credit rules with every open question settled one way, and what they give on each day.
import ./terms { Count, Day, max_count }

pub type Positive = Int where 1 <= it <= max_count

// So many `days` of credit for every `per` days in custody. It's posted a day at a time as it adds
// up, or with `in_blocks`, all at once when each period is complete.
pub data GoodTime { days: Count = 0, per: Positive = 1, in_blocks: Bool = false }

pub fn GoodTime.after(self, days_in_custody: Size) -> Int {
  // Good time is never posted ahead of its rate, and never falls a whole period behind.
  claim 0 <= result and result * @per <= days_in_custody * @days
  claim (result + 1) * @per > (days_in_custody - @per) * @days

  if @in_blocks { days_in_custody / @per * @days } else { days_in_custody * @days / @per }
}

// A program's credit is posted at the end of its last day.
pub data Program { name: Text, first_day: Day, last_day: Day, credit: Count }
pub data Loss { name: Text, day: Day, credit: Count }

pub data Scenario {
  sentencing: Day,
  days_served: Size = 0,
  served_time_earns: Bool = false,
  credit_carries_over: Bool = false,
  good_time: GoodTime = GoodTime {},
  programs: List<Program> = [],
  losses: List<Loss> = [],
}

// Time already served is counted by starting the sentence that many days before sentencing. Each of
// those days is then walked once, like any other, so it can't go toward two consecutive terms.
pub fn Scenario.first_day(self) -> Day { @sentencing - @days_served }

pub fn Scenario.good_time_before(self, day: Day) -> Int {
  first_earning_day = if @served_time_earns { @first_day() } else { @sentencing }
  @good_time.after(max(day - first_earning_day, 0))
}

// All the credit that the rules give for the days before this one, with each program counted once.
pub spec fn Scenario.credit_before(self, day: Day) -> Int {
  @good_time_before(day)
    + @programs.sum(program => if program.last_day < day { program.credit } else { 0 })
}

pub fn Scenario.earned_on(self, day: Day) -> Int {
  claim result >= 0
  claim result == @credit_before(day + 1) - @credit_before(day)

  good_time = @good_time_before(day + 1) - @good_time_before(day)
  good_time + @programs.sum(program => if program.last_day == day { program.credit } else { 0 })
}

// The most that can be lost on this day, if there's that much to lose.
pub fn Scenario.at_risk_on(self, day: Day) -> Int {
  claim result >= 0

  @losses.sum(loss => if loss.day == day { loss.credit } else { 0 })
}
