// The fuller calendars that --every asks for.
import server/scenarios
import ./expecting { expect_report }

with scenarios

test "--every month adds a row for the end of each month" {
  case = """
    sentencing: 2028-01-31
    offer: Plea
    term Theft: 7 months
    good time: 5 or 10 days per 30, in blocks
    program GED: wait 0 to 100 by 45 days, takes 60 days, earns 20 days
    loss write-up: 0 or 15 days, on day 40 to 120 by 40
    """
  expect_report(case, "every-month", options: "--every month")
}

test "--every day has a row for each day, from the time served through a leap day" {
  case = """
    sentencing: 2028-02-26
    served: 2028-02-24 to 2028-02-25
    time served earns good time: yes
    good time: 1 day per 3
    offer: Plea
    term Trespass: 12 days, minimum 50%
    """
  expect_report(case, "every-day", options: "--every day")
}
