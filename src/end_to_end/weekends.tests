// Weekend releases that move to Friday.
import server/scenarios
import ./expecting { expect_refusal, expect_report }

with scenarios

test "a Saturday release moves to Friday, for 1 day of weekend credit" {
  case = """
    sentencing: 2027-03-01
    weekend release moves to Friday: yes
    offer: Jail
    term Theft: 90 days
    """
  expect_report(case, "saturday-moves")
}

test "offers that end on a Friday and the Sunday after it end on the same day" {
  case = """
    sentencing: 2027-03-01
    weekend release moves to Friday: yes
    offer: Short
    term Theft: 89 days
    offer: Middle
    term Theft: 91 days
    offer: Long
    term Theft: 92 days
    """
  expect_report(case, "friday-and-sunday-tie")
}

test "with \"no\", or no line, a weekend release stays" {
  case = """
    sentencing: 2027-03-01
    weekend release moves to Friday: no
    offer: Short
    term Theft: 89 days
    offer: Middle
    term Theft: 91 days
    offer: Long
    term Theft: 92 days
    """
  expect_report(
    each(case, case.replace("weekend release moves to Friday: no\n", "")),
    "weekend-stays",
  )
}

test "the range, the comparison and the ranking go by the moved dates" {
  case = """
    sentencing: 2027-03-01
    weekend release moves to Friday: yes
    time served earns good time: no
    good time: 10 days per 30
    disputed hospital stay: 0 to 8 days
    offer: One year
    term Burglary: 1 year, minimum 3 months
    offer: Under a year
    term Burglary: 364 days
    """
  expect_report(case, "moved-dates-are-ranked")
}

test "a term that ends at a weekend doesn't move if another is still to be served" {
  case = """
    sentencing: 2027-03-01
    weekend release moves to Friday: yes
    leftover credit carries over: no
    offer: Two counts
    term Theft: 90 days
    then Trespass: 29 days
    offer: Three counts
    term Theft: 90 days
    then Trespass: 32 days
    term Contempt: 34 days
    """
  expect_report(case, "only-the-last-term-moves")
}

test "a release doesn't move to a Friday before sentencing" {
  case = """
    sentencing: 2027-03-06
    weekend release moves to Friday: yes
    offer: Weekend
    term Trespass: 2 days
    offer: Nine days
    term Trespass: 9 days
    """
  expect_report(case, "friday-before-sentencing")
}

test "the line on weekends goes once above the offers, and takes only yes or no" {
  (first, line, offer) = (
    "sentencing: 2027-03-01\n",
    "weekend release moves to Friday",
    "offer: Jail\nterm Theft: 90 days\n",
  )
  expect_refusal("{first}{line}: yes\n{line}: no\n{offer}", "line 3: this rule is already given")
  expect_refusal(
    "{first}{offer}{line}: yes\n",
    "line 4: this rule covers every offer, so put it above them",
  )
  expect_refusal(
    "{first}{line}: unsure\n{offer}",
    "line 2: expected yes or no, but found \"unsure\"",
  )
}

test "releases move under both answers on adding up" {
  case = """
    sentencing: 2027-03-01
    weekend release moves to Friday: yes
    consecutive terms are added up: unsure
    served: 45 days
    good time: 12 or 15 days per 30
    offer: Two counts
    term Burglary: 11 months
    then Weapon: 4 months, minimum 100%
    then Escape: 5 months
    offer: One count
    term Burglary: 21 months
    """
  expect_report(case, "unsure-with-weekends")
}
