import time { Date }
import ./credit { GoodTime, Loss, Program }
import ./terms { Count, Length, Term }

fn term(days: Count, minimum: Count = 0) -> Term {
  Term { name: "term", length: Length { days }, minimum: :fixed(Length { days: minimum }) }
}

fn in_a_row(terms: [Term]) -> Sequence {
  Sequence { groups: terms.map(one => Group { terms: [one] }) }
}

// Sentencing is on day 1, so that a release day is also the count of days after it.
const no_credit = Scenario { sentencing: 1 }
const day_for_day = Scenario { sentencing: 1, good_time: GoodTime { days: 1, per: 1 } }

fn program(last_day: Day, credit: Count) -> Program {
  Program { name: "class", first_day: 1, last_day, credit }
}

test "time served goes toward each concurrent term, but only one consecutive term" {
  scenario = Scenario { ..no_credit, days_served: 30 }
  together = Sequence { groups: [Group { terms: [term(100), term(90)] }] }
  expect release_day([together], scenario) == 70
  expect release_day([in_a_row([term(100), term(90)])], scenario) == 160
  expect release_day([in_a_row([term(20), term(90)])], scenario) == 80
  expect release_day([in_a_row([term(50), term(60)]), in_a_row([term(100)])], scenario) == 80
}

test "time served that covers everything means release at sentencing" {
  scenario = Scenario { ..no_credit, days_served: each(29, 30, 500) }
  expect release_day([in_a_row([term(30)])], scenario) == 1
}

test "good time is posted as it adds up, or in blocks" {
  gradual = Scenario { ..no_credit, good_time: GoodTime { days: 10, per: 30 } }
  blocks = Scenario { ..no_credit, good_time: GoodTime { days: 10, per: 30, in_blocks: true } }
  expect release_day([in_a_row([term(60)])], gradual) == 45
  expect release_day([in_a_row([term(60)])], blocks) == 50
}

test "time served earns good time only if the rule says so" {
  scenario = Scenario { ..day_for_day, days_served: 20 }
  expect release_day([in_a_row([term(100)])], scenario) == 40
  expect release_day([in_a_row([term(100)])], Scenario { ..scenario, served_time_earns: true })
    == 30
}

test "no credit cuts a minimum" {
  scenario = Scenario { ..day_for_day, programs: [program(1, 9999)], credit_carries_over: true }
  expect release_day([in_a_row([term(100, 80)])], scenario) == 80
  expect release_day([in_a_row([term(100, 80), term(50, 40)])], scenario) == 120
}

test "a program's credit is used once, and what's left is carried over or dropped" {
  terms = in_a_row([term(100), term(100)])
  scenario = Scenario { ..no_credit, programs: [program(90, 30)] }
  expect release_day([terms], scenario) == 190
  expect release_day([terms], Scenario { ..scenario, credit_carries_over: true }) == 170
}

test "part of a block of good time only counts toward the next term if credit carries over" {
  terms = in_a_row([term(99), term(50)])
  scenario = Scenario { ..no_credit, good_time: GoodTime { days: 40, per: 100, in_blocks: true } }
  expect release_day([terms], scenario) == 149
  expect release_day([terms], Scenario { ..scenario, credit_carries_over: true }) == 109
}

test "credit that's carried over can cover a whole term" {
  scenario = Scenario { ..no_credit, programs: [program(10, 500)], credit_carries_over: true }
  expect release_day([in_a_row([term(100), term(100)])], scenario) == 10
}

test "a program that ends after release gives nothing" {
  expect release_day([in_a_row([term(100)])], Scenario {
    ..no_credit,
    programs: [program(101, 50)],
  }) == 100
}

test "only credit in hand can be lost" {
  loss = Loss { name: "write-up", day: 10, credit: 999 }
  expect release_day([in_a_row([term(100)])], Scenario { ..no_credit, losses: [loss] }) == 100
  expect release_day([in_a_row([term(100)])], Scenario { ..day_for_day, losses: [loss] }) == 55
}

test "a later term is measured from the day that it really starts" {
  sentencing = Date { year: 2028, month: 1, day: 1 }.day_number()
  month = Term { name: "month", length: Length { months: 1 } }
  scenario = Scenario { ..day_for_day, sentencing }
  [_, second] = in_a_row([term(62), month]).serve(scenario) else panic("there are two terms")
  expect second.bounds.full_end - second.start() == 29
}

fn added_up(terms: [Term]) -> Sequence { Sequence { ..in_a_row(terms), is_added_up: true } }

test "added up, credit goes toward the whole sentence, but never cuts the minimums" {
  scenario = Scenario { ..day_for_day, credit_carries_over: each(false, true) }
  expect release_day([added_up([term(100), term(50, 50)])], scenario) == 75
  expect release_day([added_up([term(100, 40), term(50, 50)])], scenario) == 90
}

test "added up, good time has no break, and credit can be lost through the last day" {
  blocks = Scenario { ..no_credit, good_time: GoodTime { days: 40, per: 100, in_blocks: true } }
  expect release_day([added_up([term(99), term(50)])], blocks) == 109

  loss = Loss { name: "write-up", day: 100, credit: 999 }
  expect release_day([added_up([term(100), term(100)])], Scenario { ..day_for_day, losses: [loss] })
    == 150
}

// Day 1 is a Friday, so the next weekend is days 9 and 10.
fn moved(sequences: [Sequence], scenario: Scenario = no_credit) -> Day {
  final_release(sequences, scenario, moves_to_friday: true)
}

test "a Saturday or a Sunday moves to the Friday before, if the rule says so" {
  for days, expected in [1, 1, 1, 1, 4, 5, 6, 7, 8, 8, 8, 11] {
    expect moved([in_a_row([term(days)])]) == expected
    expect final_release([in_a_row([term(days)])], no_credit, false) == max(days, 1)
  }
}

test "only the release moves, and not the end of an earlier term" {
  expect moved([in_a_row([term(9), term(3)])]) == 12
  expect moved([in_a_row([term(9)]), in_a_row([term(11)])]) == 11
  expect moved([in_a_row([term(9), term(1)])]) == 8
}

test "a release doesn't move to before sentencing" {
  expect moved([in_a_row([term(2)])], Scenario { sentencing: 2 }) == 3
  expect moved([in_a_row([term(2)])], Scenario { sentencing: 3, days_served: 30 }) == 3
  expect moved([in_a_row([term(8)])], Scenario { sentencing: 2 }) == 8
}

test "weekend credit cuts no minimum, whichever term has it" {
  (minimum, expected) = each((8, 8), (9, 10))
  expect moved([in_a_row([term(10, minimum)])]) == expected
  expect moved([in_a_row([term(9, minimum), term(1)])]) == expected
  expect moved([in_a_row([term(4), term(6, minimum - 4)])]) == expected
  expect moved([in_a_row([term(9, minimum)]), in_a_row([term(10)])]) == expected
  expect moved([Sequence { groups: [Group { terms: [term(10), term(9, minimum)] }] }]) == expected
  expect moved([added_up([term(5, 4), term(5, minimum - 4)])]) == expected
  expect moved([in_a_row([term(30, minimum + 20)])], Scenario { ..no_credit, days_served: 20 })
    == expected
}
