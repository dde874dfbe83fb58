// Consecutive terms that are added up into one sentence.
import server/scenarios
import ./expecting { expect_refusal, expect_report }

with scenarios

test "added up, 3 years and a mandatory 2 are shorter than 66 months" {
  case = """
    sentencing: 2027-03-01
    consecutive terms are added up: yes
    good time: 15 days per 30
    offer: Stacked
    term Burglary: 3 years
    with Trespass: 90 days
    then Weapon: 2 years, minimum 100%
    offer: One count
    term Robbery: 66 months
    """
  expect_report(case, "added-up-is-shorter")
}

test "added up, terms end when one term of their total length would" {
  case = """
    sentencing: 2027-08-31
    consecutive terms are added up: yes
    good time: 5 days per 30, in blocks
    offer: Split
    term Trespass: 10 days
    then Theft: 6 months
    then Forgery: 6 months
    offer: Whole
    term Theft: 1 year 10 days
    """
  expect_report(case, "added-up-as-one-term")
}

test "added up, the minimums are summed, and another \"term\" runs beside them" {
  case = """
    sentencing: 2027-05-01
    served: 2027-04-01 to 2027-04-30
    time served earns good time: yes
    good time: 30 days per 30
    offer: Four counts
    consecutive terms are added up: yes
    term Trespass: 30 days, minimum 50%
    with Mischief: 1 month, minimum 20 days
    then Theft: 1 month, minimum 85%
    then Escape: 9 months, minimum 8 months
    term Violation: 90 days
    """
  expect_report(case, "added-up-minimums")
}

test "added up, minimums that outlast the sentence win, and time served can cover it all" {
  case = """
    sentencing: 2028-03-01
    served: 30 days
    consecutive terms are added up: yes
    offer: Leap year
    term Theft: 365 days, minimum 1 year
    then Trespass: 30 days, minimum 100%
    offer: Already done
    term Theft: 10 days
    then Trespass: 20 days
    """
  expect_report(case, "added-up-minimums-win")
}

test "adding up at the foot of the file doesn't go to the last offer alone" {
  case = """
    sentencing: 2027-03-01
    offer: One count
    term Theft: 18 months
    offer: Misdemeanors
    term Theft: 1 year
    then Trespass: 1 year
    offer: Felonies
    term Burglary: 2 years
    then Forgery: 1 year

    consecutive terms are added up: yes
    """
  message = "the offer \"Misdemeanors\" doesn't say whether its terms are added up, but another "
    + "does: put the \"consecutive terms are added up\" line above the offers, or under this offer too"
  expect_refusal(case, message)
}

test "a second line on adding up is refused" {
  case = """
    sentencing: 2027-03-01
    consecutive terms are added up: yes
    offer: Jail
    term Theft: 6 months
    then Forgery: 6 months
    consecutive terms are added up: no
    """
  message = "line 6: whether terms are added up is already given: "
    + "enter it once for all offers, or once under each"
  expect_refusal(case, message)
}

test "\"unsure\" above the offers tests both answers for all of them" {
  case = """
    sentencing: 2027-03-01
    served: 43 days
    disputed jail: 7 days
    consecutive terms are added up: unsure
    offer: A
    term Theft: 6 months
    then Theft: 6 months
    program GED: wait 30 days, takes 90 days, earns 60 days
    offer: B
    term Theft: 13 months
    program GED: wait 60 days, takes 90 days, earns 60 days
    """
  expect_report(case, "unsure-above-offers")
}

test "\"unsure\" under an offer is its own, and is left out with no \"then\"" {
  case = """
    sentencing: 2027-03-01
    leftover credit carries over: no
    good time: 10 days per 30
    loss write-up: 0 or 60 days, on day 150
    offer: Prison
    term Theft: 6 months
    then Forgery: 6 months
    consecutive terms are added up: unsure
    offer: Jail
    term Theft: 6 months
    then Forgery: 6 months
    consecutive terms are added up: no
    offer: One count
    term Theft: 18 months
    consecutive terms are added up: unsure
    """
  expect_report(case, "unsure-under-an-offer")
}

test "missing good time is reported before a missing line on adding up" {
  case = """
    sentencing: 2027-03-01
    offer: Jail
    term Theft: 6 months
    then Trespass: 3 months
    good time: 10 days per 30
    offer: Prison
    term Burglary: 2 years
    consecutive terms are added up: yes
    """
  message = "the offer \"Prison\" has no good time, but another has: put the \"good time\" "
    + "line above the offers, or write \"good time: 0 days per 30\" under this offer"
  expect_refusal(case, message)
}
