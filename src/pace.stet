// The days on which nothing happens but good time. They go the same way in every cell, so they're
// walked once for each rate, a day at a time, and the lanes share that walk.
part proofs/pace

import ./credit { GoodTime }
import ./rulebook

// `earned[n]` is the good time after n earning days. Each of those days pays off a day of what's
// owed, as does each day of good time, and `days_to_pay[owed]` is how many it takes to pay it all.
pub data Pace { earned: List<i32>, days_to_pay: List<i32> }

// Walks `days` days. Nobody will ask how long it takes to pay more than `most_owed`.
pub fn Pace.new(rate: GoodTime, days: Size, most_owed: Size) -> Pace {
  claim result.is_for(rate)

  // Each day gives `daily` and adds `tick` to a meter, which gives `award` each time that it fills.
  (daily, tick, award) = if rate.in_blocks {
    (0, 1, rate.days)
  } else {
    (rate.days / rate.per, rate.days % rate.per, 1)
  }

  var earned = List.filled(days + 1, i32(0))
  var days_to_pay = List.filled(min(days + rate.after(days), most_owed) + 1, i32(0))
  var meter = 0, total = 0
  for day in 1..days + 1 {
    invariant total == rulebook.good_time(rate, day - 1) and meter == (day - 1) * tick % rate.per

    // Today is the first day on which more could be paid than has been so far.
    paid = day - 1 + total
    spec marks = days_to_pay
    if paid < most_owed { days_to_pay[paid + 1] = i32(day) }
    proof one_more_mark(marks, days_to_pay, rate, day)
    proof one_more_day(rate, day - 1)

    fills = meter + tick >= rate.per
    meter += if fills { tick - rate.per } else { tick }
    total += daily + Int(fills) * award
    earned[day] = i32(total)
  }

  // The amounts that a day's good time passed over are paid on that same day.
  var latest: i32 = 0
  spec marks = days_to_pay
  for owed, edit paid_on in days_to_pay {
    proof next_amount(marks, rate, days, latest, owed)
    latest = max(latest, paid_on)
    paid_on = latest
  }

  Pace { earned, days_to_pay }
}

test "the walk agrees with the rate" (
  rate: u8,
  per: u8,
  in_blocks: Bool,
  days: u8,
  most_owed: u16,
) {
  good_time = GoodTime { days: rate, per: Int(per) + 1, in_blocks }
  pace = Pace(good_time, days, most_owed % 600)
  for day in 0..=Int(days) { expect pace.earned[day] == good_time.after(day) }

  expect pace.days_to_pay.size == min(days + good_time.after(days), most_owed % 600) + 1
  for owed, day in pace.days_to_pay {
    expect day + good_time.after(day) >= owed
    expect day == 0 or day - 1 + good_time.after(day - 1) < owed
  }
}
