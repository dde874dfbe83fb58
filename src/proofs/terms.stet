// Ties std's day numbers to the rulebook's count of the days in each month.
part of terms

spec fn month_of(date: Date) -> Int { date.year * 12 + date.month - 1 }
spec fn month_start(date: Date) -> Int { time.epoch_day(date) - date.day + 1 }

proof fn one_month_on(date: Date, next: Date) {
  require month_of(next) == month_of(date) + 1
  claim month_start(next) == month_start(date) + rulebook.days_in_month(month_of(date))

  time.year_length(date.year)
}

proof fn months_on(date: Date, later: Date, months: Int) {
  require months >= 0, month_of(later) == month_of(date) + months
  decreases months
  claim month_start(later) == month_start(date) + rulebook.days_in_months(month_of(date), months)

  if months > 0 {
    before = if later.month == 1 {
      Date { year: later.year - 1, month: 12, day: 1 }
    } else {
      Date { year: later.year, month: later.month - 1, day: 1 }
    }

    months_on(date, before, months - 1)
    one_month_on(before, later)
  }
}
