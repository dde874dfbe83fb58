// These tests run the real main on a simulated machine.
import server/scenarios { CommandResult, run_command, write_file }

const leap_year = """
  sentencing: 2027-03-01
  disputed: 10 days
  offer: A
  term Theft: 1 year
  """

fn with_tool(scene: fn()) {
  scenarios.run(main, autostart: false, files: [("case", leap_year)], scene)
}

test "a case comes from a file or from standard input" with scenarios {
  with_tool(() => {
    result = run_command("case")
    expect result.exit_code == 0
    expect result.stdout.contains(
      "A      Fri Feb 18, 2028  Tue Feb 29, 2028             354 to 365"
    )
    expect run_command("", input: leap_year) == result
  })
}

const example: [u8] = embed "../examples/burglary.txt"

test "the example in README.md" with scenarios {
  with_tool(() => {
    write_file("example", example)
    report = run_command("example").stdout
    expect report.contains("Prison       Sat Jul 22, 2028  Sat Mar 31, 2029             509 to 761")
    expect report.contains("County jail  Fri Jun 2, 2028   Tue Aug 22, 2028             459 to 540")
  })
}

test "--every sets how often a calendar has a row" with scenarios {
  with_tool(() => {
    expect not run_command("case").stdout.contains("Apr 30")
    expect run_command("case --every month").stdout.contains("Apr 30")
    expect run_command("case --every day").stdout.contains("Apr 29")
    expect run_command("case --every week").exit_code == 2
  })
}

fn refusal(exit_code: u8, message: Str) -> CommandResult {
  CommandResult { exit_code, stderr: "release-dates: {message}\n" }
}

test "each way to fail has its message and exit code" with scenarios {
  with_tool(() => {
    expect run_command("x") == refusal(2, "\"x\": no such file or folder")
    expect run_command("", input: "") == refusal(1, "there's no \"sentencing:\" line")
    expect run_command("", input: "{leap_year}, minimum 2 years")
      == refusal(1, "line 4: the minimum is longer than the term")

    write_file("binary", [u8(255), 254])
    expect run_command("binary") == refusal(1, "the case file has to be plain text, saved as UTF-8")
    expect run_command("--help").stdout.contains("usage")
  })
}

const reports = embed "end_to_end/reports/"

// The command has to print end_to_end/reports/NAME.txt, word for word.
fn expect_report(case: Str, name: Str) {
  (_, bytes) = reports.first_where(((file, _)) => file == "{name}.txt") else panic("no such report")
  stdout = bytes.utf8() else panic("a report is text")
  with_tool(() => {
    expect run_command("", input: case) == CommandResult { exit_code: 0, stdout }
  })
}

fn expect_refusal(case: Str, message: Str) {
  with_tool(() => { expect run_command("", input: case) == refusal(1, message) })
}

test "a line that's entered twice is refused" with scenarios {
  program = """
    sentencing: 2027-03-01
    program GED: wait 30 days, takes 90 days, earns 60 days
    offer: A
    term Theft: 12 months
    offer: B
    term Theft: 13 months
    program GED: wait 60 days, takes 90 days, earns 60 days
    """
  served = """
    sentencing: 2027-03-01
    served: 2026-10-12 to 2027-02-28
    offer: A
    term Theft: 12 months
    offer: B
    term Theft: 16 months
    served: 161 days
    """
  advice = "is already on line 2: use different names if both should count"
  with_tool(() => {
    expect run_command("", input: program) == refusal(1, "line 7: \"program GED\" {advice}")
    for case in [served, served.replace("2026-10-12 to 2027-02-28", "140 days")] {
      expect run_command("", input: case) == refusal(1, "line 7: \"served\" {advice}")
    }
  })
}

test "a name may be shared by dated lines, by kinds, by offers and by terms" with scenarios {
  case = """
    sentencing: 2027-03-01
    served: 2026-11-01 to 2026-11-10
    served: 2027-02-01 to 2027-02-28
    served jail: 5 days
    disputed jail: 7 days
    leftover credit carries over: no
    offer: A
    term Theft: 6 months
    then Theft: 6 months
    program GED: wait 30 days, takes 90 days, earns 60 days
    offer: B
    term Theft: 13 months
    program GED: wait 60 days, takes 90 days, earns 60 days
    """
  expect_report(case, "shared-names")
}

test "good time at the foot of the file doesn't go to the last offer alone" with scenarios {
  case = """
    sentencing: 2027-03-01
    offer: Misdemeanor
    term Theft: 12 months
    offer: Felony
    term Theft: 14 months

    good time: 10 days per 30
    """
  message = "the offer \"Misdemeanor\" has no good time, but another has: put the \"good time\" "
    + "line above the offers, or write \"good time: 0 days per 30\" under this offer"
  expect_refusal(case, message)
}

test "an offer may say that it has no good time" with scenarios {
  case = """
    sentencing: 2027-03-01
    offer: Misdemeanor
    term Theft: 12 months
    good time: 0 days per 30
    offer: Felony
    term Theft: 14 months
    good time: 10 days per 30
    """
  expect_report(case, "no-good-time")
}

test "an invisible character doesn't get a good case refused, and isn't printed" with scenarios {
  case = """
    sentencing: 2027-03-01
    \u{200b}
    of\u{ad}fer: Pl\u{2060}ea
    \u{feff}# pasted from an email
    term The\u{200c}ft: 1\u{200d}2 months \u{200b}
    """
  expect_report(case, "invisible-characters")
  with_tool(() => {
    expect run_command("", input: "{leap_year}\u{200b}") == run_command("case")
  })
}

test "an invisible character doesn't hide a repeated name" with scenarios {
  case = """
    sentencing: 2027-03-01
    good time: 10 days per 30
    offer: A
    term Theft: 12 months
    loss Write-up: 30 days, on day 100
    loss write-\u{200b}up: 30 days, on day 200
    """
  message =
    "line 6: \"loss write-up\" is already on line 5: use different names if both should count"
  expect_refusal(case, message)
}

test "added up, 3 years and a mandatory 2 are shorter than 66 months" with scenarios {
  case = """
    sentencing: 2027-03-01
    consecutive terms are added up: yes
    good time: 15 days per 30
    offer: Stacked
    term Burglary: 3 years
    with Trespass: 90 days
    then Weapon: 2 years, minimum 100%
    offer: One count
    term Robbery: 66 months
    """
  expect_report(case, "added-up-is-shorter")
}

test "added up, terms end when one term of their total length would" with scenarios {
  case = """
    sentencing: 2027-08-31
    consecutive terms are added up: yes
    good time: 5 days per 30, in blocks
    offer: Split
    term Trespass: 10 days
    then Theft: 6 months
    then Forgery: 6 months
    offer: Whole
    term Theft: 1 year 10 days
    """
  expect_report(case, "added-up-as-one-term")
}

test "added up, the minimums are summed, and another \"term\" runs beside them" with scenarios {
  case = """
    sentencing: 2027-05-01
    served: 2027-04-01 to 2027-04-30
    time served earns good time: yes
    good time: 30 days per 30
    offer: Four counts
    consecutive terms are added up: yes
    term Trespass: 30 days, minimum 50%
    with Mischief: 1 month, minimum 20 days
    then Theft: 1 month, minimum 85%
    then Escape: 9 months, minimum 8 months
    term Violation: 90 days
    """
  expect_report(case, "added-up-minimums")
}

test "added up, minimums that outlast the sentence win, and time served can cover it all"
    with scenarios {
  case = """
    sentencing: 2028-03-01
    served: 30 days
    consecutive terms are added up: yes
    offer: Leap year
    term Theft: 365 days, minimum 1 year
    then Trespass: 30 days, minimum 100%
    offer: Already done
    term Theft: 10 days
    then Trespass: 20 days
    """
  expect_report(case, "added-up-minimums-win")
}

test "adding up at the foot of the file doesn't go to the last offer alone" with scenarios {
  case = """
    sentencing: 2027-03-01
    offer: One count
    term Theft: 18 months
    offer: Misdemeanors
    term Theft: 1 year
    then Trespass: 1 year
    offer: Felonies
    term Burglary: 2 years
    then Forgery: 1 year

    consecutive terms are added up: yes
    """
  message = "the offer \"Misdemeanors\" doesn't say whether its terms are added up, but another "
    + "does: put the \"consecutive terms are added up\" line above the offers, or under this offer too"
  expect_refusal(case, message)
}

test "a second line on adding up is refused" with scenarios {
  case = """
    sentencing: 2027-03-01
    consecutive terms are added up: yes
    offer: Jail
    term Theft: 6 months
    then Forgery: 6 months
    consecutive terms are added up: no
    """
  message = "line 6: whether terms are added up is already given: "
    + "enter it once for all offers, or once under each"
  expect_refusal(case, message)
}

test "\"unsure\" above the offers tests both answers for all of them" with scenarios {
  case = """
    sentencing: 2027-03-01
    served: 43 days
    disputed jail: 7 days
    consecutive terms are added up: unsure
    offer: A
    term Theft: 6 months
    then Theft: 6 months
    program GED: wait 30 days, takes 90 days, earns 60 days
    offer: B
    term Theft: 13 months
    program GED: wait 60 days, takes 90 days, earns 60 days
    """
  expect_report(case, "unsure-above-offers")
}

test "\"unsure\" under an offer is its own, and is left out with no \"then\"" with scenarios {
  case = """
    sentencing: 2027-03-01
    leftover credit carries over: no
    good time: 10 days per 30
    loss write-up: 0 or 60 days, on day 150
    offer: Prison
    term Theft: 6 months
    then Forgery: 6 months
    consecutive terms are added up: unsure
    offer: Jail
    term Theft: 6 months
    then Forgery: 6 months
    consecutive terms are added up: no
    offer: One count
    term Theft: 18 months
    consecutive terms are added up: unsure
    """
  expect_report(case, "unsure-under-an-offer")
}

test "a Saturday release moves to Friday, for 1 day of weekend credit" with scenarios {
  case = """
    sentencing: 2027-03-01
    weekend release moves to Friday: yes
    offer: Jail
    term Theft: 90 days
    """
  expect_report(case, "saturday-moves")
}

test "offers that end on a Friday and the Sunday after it end on the same day" with scenarios {
  case = """
    sentencing: 2027-03-01
    weekend release moves to Friday: yes
    offer: Short
    term Theft: 89 days
    offer: Middle
    term Theft: 91 days
    offer: Long
    term Theft: 92 days
    """
  expect_report(case, "friday-and-sunday-tie")
}

test "with \"no\", or no line, a weekend release stays" with scenarios {
  case = """
    sentencing: 2027-03-01
    weekend release moves to Friday: no
    offer: Short
    term Theft: 89 days
    offer: Middle
    term Theft: 91 days
    offer: Long
    term Theft: 92 days
    """
  expect_report(
    each(case, case.replace("weekend release moves to Friday: no\n", "")),
    "weekend-stays",
  )
}

test "the range, the comparison and the ranking go by the moved dates" with scenarios {
  case = """
    sentencing: 2027-03-01
    weekend release moves to Friday: yes
    time served earns good time: no
    good time: 10 days per 30
    disputed hospital stay: 0 to 8 days
    offer: One year
    term Burglary: 1 year, minimum 3 months
    offer: Under a year
    term Burglary: 364 days
    """
  expect_report(case, "moved-dates-are-ranked")
}

test "a term that ends at a weekend doesn't move if another is still to be served" with scenarios {
  case = """
    sentencing: 2027-03-01
    weekend release moves to Friday: yes
    leftover credit carries over: no
    offer: Two counts
    term Theft: 90 days
    then Trespass: 29 days
    offer: Three counts
    term Theft: 90 days
    then Trespass: 32 days
    term Contempt: 34 days
    """
  expect_report(case, "only-the-last-term-moves")
}

test "a release doesn't move to a Friday before sentencing" with scenarios {
  case = """
    sentencing: 2027-03-06
    weekend release moves to Friday: yes
    offer: Weekend
    term Trespass: 2 days
    offer: Nine days
    term Trespass: 9 days
    """
  expect_report(case, "friday-before-sentencing")
}

test "the line on weekends goes once above the offers, and takes only yes or no" with scenarios {
  (first, line, offer) = (
    "sentencing: 2027-03-01\n",
    "weekend release moves to Friday",
    "offer: Jail\nterm Theft: 90 days\n",
  )
  with_tool(() => {
    expect run_command("", input: "{first}{line}: yes\n{line}: no\n{offer}")
      == refusal(1, "line 3: this rule is already given")
    expect run_command("", input: "{first}{offer}{line}: yes\n")
      == refusal(1, "line 4: this rule covers every offer, so put it above them")
    expect run_command("", input: "{first}{line}: unsure\n{offer}")
      == refusal(1, "line 2: expected yes or no, but found \"unsure\"")
  })
}

test "a \"then\" after two \"term\" lines is refused" with scenarios {
  case = """
    sentencing: 2027-03-01
    offer: Plea
    term Burglary: 3 years
    term Trespass: 1 year
    then Escape: 1 year
    """
  message =
    "line 5: it isn't clear what this \"then\" follows, since \"Burglary\" has no \"then\" of its "
      + "own: use \"with\" for \"Trespass\" if it follows both terms, and otherwise list the terms that "
      + "have a \"then\" first"
  expect_refusal(case, message)
}

test "a \"then\" may follow both terms, the first of them, or each of them" with scenarios {
  case = """
    sentencing: 2027-03-01
    leftover credit carries over: no
    offer: After both
    term Burglary: 3 years
    with Trespass: 1 year
    then Escape: 1 year
    offer: After one
    term Trespass: 1 year
    then Escape: 1 year
    term Burglary: 3 years
    offer: Two dockets
    term Burglary: 3 years
    then Forgery: 6 months
    term Trespass: 1 year
    then Escape: 1 year
    """
  expect_report(case, "what-then-follows")
}

test "good time isn't taken for days in custody" with scenarios {
  case = """
    sentencing: 2027-03-01
    disputed Good Time: 60 days
    offer: Plea
    term Theft: 1 year, minimum 100%
    """
  message =
    "line 2: \"served\" and \"disputed\" lines are days in custody, which count toward a minimum: "
      + "enter good time as credit instead, as in "
      + "\"program Disputed good time: wait 0 days, takes 1 day, earns 0 or 60 days\""
  expect_refusal(case, message)
}

test "disputed credit doesn't cut a minimum, but disputed custody counts toward it" with scenarios {
  case = """
    sentencing: 2027-03-01
    served arrest: 2026-10-12 to 2026-10-12
    disputed jail credit: 10 days
    program Disputed good time: wait 0 days, takes 1 day, earns 0 or 60 days
    offer: Mandatory
    term Theft: 1 year, minimum 100%
    offer: No minimum
    term Theft: 1 year
    """
  expect_report(case, "disputed-credit-and-custody")
}

test "a lone date isn't taken for one day" with scenarios {
  case = """
    sentencing: 2027-03-01
    served since: 2026-10-12
    offer: Plea
    term Theft: 1 year
    """
  message = "line 2: one date isn't enough: give both the first and the last day, as in "
    + "\"2026-10-12 to 2027-02-28\", even if they're the same"
  expect_refusal(case, message)
}

test "a length may follow a statute number in a name" with scenarios {
  case = """
    sentencing: 2027-03-01
    offer: Plea to R.S. 14:67 2 years
    term Theft: 2 years
    offer: Plea to R.S. 14:62
    term R.S. 14:62 30 months: 30 months
    """
  expect_report(case, "statute-numbers")
}

test "a length straight after a colon is a slip" with scenarios {
  case = """
    sentencing: 2027-03-01
    offer: Plea
    term Count 1:2 years then Escape: 1 year
    """
  message = "line 3: a line takes one colon, apart from any inside a number like 1:24-cr-7"
  expect_refusal(case, message)
}

test "a tie goes by time served earning good time first, even if that's entered last"
    with scenarios {
  case = """
    sentencing: 2027-03-01
    good time: 30 days per 30
    served: 100 days
    disputed hospital: 100 days
    time served earns good time: unsure
    offer: Plea
    term Theft: 200 days
    """
  expect_report(case, "tie-order")
}
