// Proves that the shared walk has the rulebook's good time.
part of pace

// What this many earning days pay off. Days before the count begins are negative, and earn nothing.
pub spec fn paid_in(rate: GoodTime, days: Int) -> Int { days + rulebook.good_time(rate, days) }

pub spec fn is_first_to_pay(rate: GoodTime, days: Int, owed: Int) -> Bool {
  paid_in(rate, days - 1) < owed <= paid_in(rate, days)
}

pub spec fn Pace.is_for(self, rate: GoodTime) -> Bool {
  opaque

  (every days, earned in @earned { earned == rulebook.good_time(rate, days) })
    and every owed, days in @days_to_pay { is_first_to_pay(rate, days, owed) }
}

proof fn one_more_day(rate: GoodTime, days: Int) {
  require days >= 0

  spec tick = if rate.in_blocks { 1 } else { rate.days % rate.per }
  spec meter = days * tick % rate.per + tick
  spec fills = meter >= rate.per
  claim (days + 1) * tick % rate.per == if fills { meter - rate.per } else { meter }
  claim rulebook.good_time(rate, days + 1) - rulebook.good_time(rate, days)
    == if rate.in_blocks { Int(fills) * rate.days } else { rate.days / rate.per + Int(fills) }

  (whole, rest) = (days * tick / rate.per + Int(fills), meter - Int(fills) * rate.per)
  if not rate.in_blocks {
    daily = rate.days / rate.per
    rulebook.divides_into(
      days * rate.days,
      rate.per,
      days * daily + days * tick / rate.per,
      days * tick % rate.per,
    )
    rulebook.divides_into((days + 1) * rate.days, rate.per, (days + 1) * daily + whole, rest)
  }
}

// Each of the days so far is marked at the least amount that it's the first to pay.
spec fn are_marked(marks: [i32], rate: GoodTime, days: Int) -> Bool {
  (every owed, day in marks { day == 0 or day > 0 and paid_in(rate, day - 1) + 1 == owed })
    and every before in 0..days {
      paid_in(rate, before) + 1 >= marks.size or marks[paid_in(rate, before) + 1] == before + 1
    }
}

proof fn one_more_mark(marks: [i32], next: [i32], rate: GoodTime, day: Int) {
  spec owed = paid_in(rate, day - 1) + 1

  require day > 0, are_marked(marks, rate, day - 1), next.size == marks.size
  require every i in 0..marks.size {
    next[i] == if i == owed { day } else { marks[i] }
  }

  claim are_marked(next, rate, day)
}

proof fn next_amount(marks: [i32], rate: GoodTime, days: Int, latest: Int, owed: Int) {
  require are_marked(marks, rate, days), 0 <= owed < marks.size, owed <= paid_in(rate, days)
  require is_first_to_pay(rate, latest, max(owed - 1, 0))
  claim is_first_to_pay(rate, max(latest, marks[owed]), owed)

  mark = Int(marks[owed])
  if latest >= days { rulebook.good_time_grows(rate, days, latest) }
  if mark > latest { rulebook.good_time_grows(rate, latest, mark - 1) }
  rulebook.good_time_grows(rate, latest, latest + 1)
}
