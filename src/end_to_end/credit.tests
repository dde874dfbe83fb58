// Good time, time served and disputed days.
import server/scenarios
import ./expecting { expect_refusal, expect_report }

with scenarios

test "good time at the foot of the file doesn't go to the last offer alone" {
  case = """
    sentencing: 2027-03-01
    offer: Misdemeanor
    term Theft: 12 months
    offer: Felony
    term Theft: 14 months

    good time: 10 days per 30
    """
  message = "the offer \"Misdemeanor\" has no good time, but another has: put the \"good time\" "
    + "line above the offers, or write \"good time: 0 days per 30\" under this offer"
  expect_refusal(case, message)
}

test "an offer may say that it has no good time" {
  case = """
    sentencing: 2027-03-01
    offer: Misdemeanor
    term Theft: 12 months
    good time: 0 days per 30
    offer: Felony
    term Theft: 14 months
    good time: 10 days per 30
    """
  expect_report(case, "no-good-time")
}

test "good time isn't taken for days in custody" {
  case = """
    sentencing: 2027-03-01
    disputed Good Time: 60 days
    offer: Plea
    term Theft: 1 year, minimum 100%
    """
  message =
    "line 2: \"served\" and \"disputed\" lines are days in custody, which count toward a minimum: "
      + "enter good time as credit instead, as in "
      + "\"program Disputed good time: wait 0 days, takes 1 day, earns 0 or 60 days\""
  expect_refusal(case, message)
}

test "disputed credit doesn't cut a minimum, but disputed custody counts toward it" {
  case = """
    sentencing: 2027-03-01
    served arrest: 2026-10-12 to 2026-10-12
    disputed jail credit: 10 days
    program Disputed good time: wait 0 days, takes 1 day, earns 0 or 60 days
    offer: Mandatory
    term Theft: 1 year, minimum 100%
    offer: No minimum
    term Theft: 1 year
    """
  expect_report(case, "disputed-credit-and-custody")
}

test "a lone date isn't taken for one day" {
  case = """
    sentencing: 2027-03-01
    served since: 2026-10-12
    offer: Plea
    term Theft: 1 year
    """
  message = "line 2: one date isn't enough: give both the first and the last day, as in "
    + "\"2026-10-12 to 2027-02-28\", even if they're the same"
  expect_refusal(case, message)
}

test "a tie goes by time served earning good time first, even if that's entered last" {
  case = """
    sentencing: 2027-03-01
    good time: 30 days per 30
    served: 100 days
    disputed hospital: 100 days
    time served earns good time: unsure
    offer: Plea
    term Theft: 200 days
    """
  expect_report(case, "tie-order")
}

test "losses of thousands of years take only the credit that's in hand" {
  case = """
    sentencing: 2027-03-01
    weekend release moves to Friday: yes
    leftover credit carries over: yes
    good time: 15 days per 30
    offer: Plea
    term Theft: 6 months, minimum 5 months
    then Escape: 3 months
    loss fight: 0 or 2000000 days, on day 90
    loss contraband: 0 or 2000000 days, on day 170
    """
  expect_report(case, "huge-losses")
}

test "an offer's disputed dates can't overlap time served above it" {
  case = """
    sentencing: 2027-03-01
    served: 2026-10-12 to 2027-02-28
    offer: Plea
    term Theft: 1 year
    disputed hospital stay: 2026-10-01 to 2026-10-20
    """
  expect_refusal(case, "line 5: 2026-10-12 is in an earlier line too, and can only count once")
}

test "a program with too many combinations is refused" {
  case = """
    sentencing: 2027-03-01
    offer: Plea
    term Theft: 3 years
    program GED: wait 0 to 999 days, takes 1 to 500 days, earns 0 to 500 days
    """
  message = "there are more than 250,000,000 combinations: "
    + "take wide ranges in steps, as in \"0 to 360 by 30 days\""
  expect_refusal(case, message)
}
