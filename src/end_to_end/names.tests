// The names on lines: repeats, statute numbers and invisible characters.
import server/scenarios
import ./expecting { expect_refusal, expect_report }

with scenarios

test "a line that's entered twice is refused" {
  program = """
    sentencing: 2027-03-01
    program GED: wait 30 days, takes 90 days, earns 60 days
    offer: A
    term Theft: 12 months
    offer: B
    term Theft: 13 months
    program GED: wait 60 days, takes 90 days, earns 60 days
    """
  served = """
    sentencing: 2027-03-01
    served: 2026-10-12 to 2027-02-28
    offer: A
    term Theft: 12 months
    offer: B
    term Theft: 16 months
    served: 161 days
    """
  advice = "is already on line 2: use different names if both should count"
  expect_refusal(program, "line 7: \"program GED\" {advice}")
  for case in [served, served.replace("2026-10-12 to 2027-02-28", "140 days")] {
    expect_refusal(case, "line 7: \"served\" {advice}")
  }
}

test "a name may be shared by dated lines, by kinds, by offers and by terms" {
  case = """
    sentencing: 2027-03-01
    served: 2026-11-01 to 2026-11-10
    served: 2027-02-01 to 2027-02-28
    served jail: 5 days
    disputed jail: 7 days
    leftover credit carries over: no
    offer: A
    term Theft: 6 months
    then Theft: 6 months
    program GED: wait 30 days, takes 90 days, earns 60 days
    offer: B
    term Theft: 13 months
    program GED: wait 60 days, takes 90 days, earns 60 days
    """
  expect_report(case, "shared-names")
}

test "an invisible character doesn't get a good case refused, and isn't printed" {
  case = """
    sentencing: 2027-03-01
    \u{200b}
    of\u{ad}fer: Pl\u{2060}ea
    \u{feff}# pasted from an email
    term The\u{200c}ft: 1\u{200d}2 months \u{200b}
    """
  expect_report(case, "invisible-characters")
}

test "an invisible character doesn't hide a repeated name" {
  case = """
    sentencing: 2027-03-01
    good time: 10 days per 30
    offer: A
    term Theft: 12 months
    loss Write-up: 30 days, on day 100
    loss write-\u{200b}up: 30 days, on day 200
    """
  message =
    "line 6: \"loss write-up\" is already on line 5: use different names if both should count"
  expect_refusal(case, message)
}

test "a length may follow a statute number in a name" {
  case = """
    sentencing: 2027-03-01
    offer: Plea to R.S. 14:67 2 years
    term Theft: 2 years
    offer: Plea to R.S. 14:62
    term R.S. 14:62 30 months: 30 months
    """
  expect_report(case, "statute-numbers")
}

test "a length straight after a colon is a slip" {
  case = """
    sentencing: 2027-03-01
    offer: Plea
    term Count 1:2 years then Escape: 1 year
    """
  message = "line 3: a line takes one colon, apart from any inside a number like 1:24-cr-7"
  expect_refusal(case, message)
}
