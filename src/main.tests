// These tests run the real main on a simulated machine.
import server/scenarios { CommandResult, run_command, write_file }

const leap_year = """
  sentencing: 2027-03-01
  disputed: 10 days
  offer: A
  term Theft: 1 year
  """

fn with_tool(scene: fn()) {
  scenarios.run(main, autostart: false, files: [("case", leap_year)], scene)
}

test "a case comes from a file or from standard input" with scenarios {
  with_tool(() => {
    result = run_command("case")
    expect result.exit_code == 0
    expect result.stdout.contains(
      "A      Fri Feb 18, 2028  Tue Feb 29, 2028             354 to 365"
    )
    expect run_command("", input: leap_year) == result
  })
}

const example: [u8] = embed "../examples/burglary.txt"

test "the example in README.md" with scenarios {
  with_tool(() => {
    write_file("example", example)
    report = run_command("example").stdout
    expect report.contains("Prison       Sat Jul 22, 2028  Sat Mar 31, 2029             509 to 761")
    expect report.contains("County jail  Fri Jun 2, 2028   Tue Aug 22, 2028             459 to 540")
  })
}

test "--every sets how often a calendar has a row" with scenarios {
  with_tool(() => {
    expect not run_command("case").stdout.contains("Apr 30")
    expect run_command("case --every month").stdout.contains("Apr 30")
    expect run_command("case --every day").stdout.contains("Apr 29")
    expect run_command("case --every week").exit_code == 2
  })
}

fn refusal(exit_code: u8, message: Str) -> CommandResult {
  CommandResult { exit_code, stderr: "release-dates: {message}\n" }
}

test "each way to fail has its message and exit code" with scenarios {
  with_tool(() => {
    expect run_command("x") == refusal(2, "\"x\": no such file or folder")
    expect run_command("", input: "") == refusal(1, "there's no \"sentencing:\" line")
    expect run_command("", input: "{leap_year}, minimum 2 years")
      == refusal(1, "line 4: the minimum is longer than the term")

    write_file("binary", [u8(255), 254])
    expect run_command("binary") == refusal(1, "the case file has to be plain text, saved as UTF-8")
    expect run_command("--help").stdout.contains("usage")
  })
}

test "a line that's entered twice is refused" with scenarios {
  program = """
    sentencing: 2027-03-01
    program GED: wait 30 days, takes 90 days, earns 60 days
    offer: A
    term Theft: 12 months
    offer: B
    term Theft: 13 months
    program GED: wait 60 days, takes 90 days, earns 60 days
    """
  served = """
    sentencing: 2027-03-01
    served: 2026-10-12 to 2027-02-28
    offer: A
    term Theft: 12 months
    offer: B
    term Theft: 16 months
    served: 161 days
    """
  advice = "is already on line 2: use different names if both should count"
  with_tool(() => {
    expect run_command("", input: program) == refusal(1, "line 7: \"program GED\" {advice}")
    for case in [served, served.replace("2026-10-12 to 2027-02-28", "140 days")] {
      expect run_command("", input: case) == refusal(1, "line 7: \"served\" {advice}")
    }
  })
}

test "a name may be shared by dated lines, by kinds, by offers and by terms" with scenarios {
  case = """
    sentencing: 2027-03-01
    served: 2026-11-01 to 2026-11-10
    served: 2027-02-01 to 2027-02-28
    served jail: 5 days
    disputed jail: 7 days
    leftover credit carries over: no
    offer: A
    term Theft: 6 months
    then Theft: 6 months
    program GED: wait 30 days, takes 90 days, earns 60 days
    offer: B
    term Theft: 13 months
    program GED: wait 60 days, takes 90 days, earns 60 days
    """
  stdout = """
    RELEASE DATES, for sentencing on Mon Mar 1, 2027

      Offer  Earliest          Latest            Days after sentencing  Combinations
      A      Tue Dec 28, 2027  Tue Dec 28, 2027             302 to 302             2
      B      Sat Dec 11, 2027  Sat Dec 18, 2027             285 to 292             2

      These follow from the rules as entered, and cover only the values that were tested.

    HOW THE OFFERS COMPARE

      "B" is shorter than "A" under every tested assumption, by 10 to 17 days.

    WHAT MATTERS MOST for "A"

      Assumption           Tested       Alone, it moves the date by
      Disputed days, jail  0 or 7 days  nothing

    WHAT MATTERS MOST for "B"

      Assumption           Tested       Alone, it moves the date by
      Disputed days, jail  0 or 7 days  up to 7 days

    WORKED CALENDARS

      "Served" is the days in custody on these terms, and "Credit" is earned credit in hand.
      "To go" is the days that would be left if no more credit were earned or lost.

    ONLY RELEASE for "A": Tue Dec 28, 2027

      One way to get this date:

      Disputed days, jail  0 days

      Theft: 181 days from Sun Jan 17, 2027

      End of            Served  Credit  To go
      Sun Jan 17, 2027       1       0    180  Backdated for 43 days already served
      Mon Mar 1, 2027       44       0    137  Sentencing
      Wed Mar 31, 2027      74       0    107  Starts GED
      Mon Jun 28, 2027     163      60      0  Finishes GED, and earns 60 days. Last day

      181 days = 163 in custody + 18 of credit
      Credit: 0 good time + 60 from programs - 0 lost = 18 used + 42 unused

      Then:
      Theft: 183 days from Tue Jun 29, 2027

      End of            Served  Credit  To go
      Tue Jun 29, 2027       1       0    182
      Tue Dec 28, 2027     183       0      0  Last day

      183 days = 183 in custody + 0 of credit

    EARLIEST RELEASE for "B": Sat Dec 11, 2027

      One way to get this date:

      Disputed days, jail  7 days

      Theft: 396 days from Sun Jan 10, 2027

      End of            Served  Credit  To go
      Sun Jan 10, 2027       1       0    395  Backdated for 50 days already served
      Mon Mar 1, 2027       51       0    345  Sentencing
      Fri Apr 30, 2027     111       0    285  Starts GED
      Wed Jul 28, 2027     200      60    136  Finishes GED, and earns 60 days
      Sat Dec 11, 2027     336      60      0  Last day

      396 days = 336 in custody + 60 of credit
      Credit: 0 good time + 60 from programs - 0 lost = 60 used + 0 unused

    LATEST RELEASE for "B": Sat Dec 18, 2027

      One way to get this date:

      Disputed days, jail  0 days

      Theft: 396 days from Sun Jan 17, 2027

      End of            Served  Credit  To go
      Sun Jan 17, 2027       1       0    395  Backdated for 43 days already served
      Mon Mar 1, 2027       44       0    352  Sentencing
      Fri Apr 30, 2027     104       0    292  Starts GED
      Wed Jul 28, 2027     193      60    143  Finishes GED, and earns 60 days
      Sat Dec 18, 2027     336      60      0  Last day

      396 days = 336 in custody + 60 of credit
      Credit: 0 good time + 60 from programs - 0 lost = 60 used + 0 unused

    """
  with_tool(() => {
    expect run_command("", input: case) == CommandResult { exit_code: 0, stdout }
  })
}

test "good time at the foot of the file doesn't go to the last offer alone" with scenarios {
  case = """
    sentencing: 2027-03-01
    offer: Misdemeanor
    term Theft: 12 months
    offer: Felony
    term Theft: 14 months

    good time: 10 days per 30
    """
  message = "the offer \"Misdemeanor\" has no good time, but another has: put the \"good time\" "
    + "line above the offers, or write \"good time: 0 days per 30\" under this offer"
  with_tool(() => { expect run_command("", input: case) == refusal(1, message) })
}

test "an offer may say that it has no good time" with scenarios {
  case = """
    sentencing: 2027-03-01
    offer: Misdemeanor
    term Theft: 12 months
    good time: 0 days per 30
    offer: Felony
    term Theft: 14 months
    good time: 10 days per 30
    """
  stdout = """
    RELEASE DATES, for sentencing on Mon Mar 1, 2027

      Offer        Earliest          Latest            Days after sentencing  Combinations
      Misdemeanor  Tue Feb 29, 2028  Tue Feb 29, 2028             365 to 365             1
      Felony       Sat Jan 15, 2028  Sat Jan 15, 2028             320 to 320             1

      These follow from the rules as entered, and cover only the values that were tested.

    HOW THE OFFERS COMPARE

      "Felony" is shorter than "Misdemeanor" under every tested assumption, by 45 days.

    WHAT MATTERS MOST for "Misdemeanor"

      Nothing was entered as uncertain.

    WHAT MATTERS MOST for "Felony"

      Nothing was entered as uncertain.

    WORKED CALENDARS

      "Served" is the days in custody on these terms, and "Credit" is earned credit in hand.
      "To go" is the days that would be left if no more credit were earned or lost.

    ONLY RELEASE for "Misdemeanor": Tue Feb 29, 2028

      Theft: 366 days from Mon Mar 1, 2027

      End of            Served  Credit  To go
      Mon Mar 1, 2027        1       0    365  Sentencing
      Fri Dec 31, 2027     306       0     60
      Tue Feb 29, 2028     366       0      0  Last day

      366 days = 366 in custody + 0 of credit

    ONLY RELEASE for "Felony": Sat Jan 15, 2028

      Theft: 427 days from Mon Mar 1, 2027

      End of            Served  Credit  To go
      Mon Mar 1, 2027        1       0    426  Sentencing
      Fri Dec 31, 2027     306     102     19
      Sat Jan 15, 2028     321     107      0  Last day

      427 days = 321 in custody + 106 of credit
      Credit: 107 good time + 0 from programs - 0 lost = 106 used + 1 unused

    """
  with_tool(() => {
    expect run_command("", input: case) == CommandResult { exit_code: 0, stdout }
  })
}

test "an invisible character doesn't get a good case refused, and isn't printed" with scenarios {
  case = """
    sentencing: 2027-03-01
    \u{200b}
    of\u{ad}fer: Pl\u{2060}ea
    \u{feff}# pasted from an email
    term The\u{200c}ft: 1\u{200d}2 months \u{200b}
    """
  stdout = """
    RELEASE DATES, for sentencing on Mon Mar 1, 2027

      Offer  Earliest          Latest            Days after sentencing  Combinations
      Plea   Tue Feb 29, 2028  Tue Feb 29, 2028             365 to 365             1

      These follow from the rules as entered, and cover only the values that were tested.

    WHAT MATTERS MOST for "Plea"

      Nothing was entered as uncertain.

    WORKED CALENDARS

      "Served" is the days in custody on these terms, and "Credit" is earned credit in hand.
      "To go" is the days that would be left if no more credit were earned or lost.

    ONLY RELEASE for "Plea": Tue Feb 29, 2028

      Theft: 366 days from Mon Mar 1, 2027

      End of            Served  Credit  To go
      Mon Mar 1, 2027        1       0    365  Sentencing
      Fri Dec 31, 2027     306       0     60
      Tue Feb 29, 2028     366       0      0  Last day

      366 days = 366 in custody + 0 of credit

    """
  with_tool(() => {
    expect run_command("", input: "{leap_year}\u{200b}") == run_command("case")
    expect run_command("", input: case) == CommandResult { exit_code: 0, stdout }
  })
}

test "an invisible character doesn't hide a repeated name" with scenarios {
  case = """
    sentencing: 2027-03-01
    good time: 10 days per 30
    offer: A
    term Theft: 12 months
    loss Write-up: 30 days, on day 100
    loss write-\u{200b}up: 30 days, on day 200
    """
  message =
    "line 6: \"loss write-up\" is already on line 5: use different names if both should count"
  with_tool(() => { expect run_command("", input: case) == refusal(1, message) })
}

test "added up, 3 years and a mandatory 2 are shorter than 66 months" with scenarios {
  case = """
    sentencing: 2027-03-01
    consecutive terms are added up: yes
    good time: 15 days per 30
    offer: Stacked
    term Burglary: 3 years
    with Trespass: 90 days
    then Weapon: 2 years, minimum 100%
    offer: One count
    term Robbery: 66 months
    """
  stdout = """
    RELEASE DATES, for sentencing on Mon Mar 1, 2027

      Offer      Earliest          Latest            Days after sentencing  Combinations
      Stacked    Sun Jun 30, 2030  Sun Jun 30, 2030         1,217 to 1,217             1
      One count  Thu Oct 31, 2030  Thu Oct 31, 2030         1,340 to 1,340             1

      These follow from the rules as entered, and cover only the values that were tested.

    HOW THE OFFERS COMPARE

      "Stacked" is shorter than "One count" under every tested assumption, by 123 days.

    WHAT MATTERS MOST for "Stacked"

      Nothing was entered as uncertain.

    WHAT MATTERS MOST for "One count"

      Nothing was entered as uncertain.

    WORKED CALENDARS

      "Served" is the days in custody on these terms, and "Credit" is earned credit in hand.
      "To go" is the days that would be left if no more credit were earned or lost.

    ONLY RELEASE for "Stacked": Sun Jun 30, 2030

      Added up: 1,827 days from Mon Mar 1, 2027, with a minimum of 731
        Burglary: 1,096 days
        with Trespass: 90 days
        then Weapon: 731 days, with a minimum of 731

      End of            Served  Credit  To go
      Mon Mar 1, 2027        1       0  1,826  Sentencing
      Fri Dec 31, 2027     306     153  1,368
      Sun Dec 31, 2028     672     336    819
      Wed Feb 28, 2029     731     365    731  Minimum served
      Mon Dec 31, 2029   1,037     518    272
      Sun Jun 30, 2030   1,218     609      0  Last day

      1,827 days = 1,218 in custody + 609 of credit
      Credit: 609 good time + 0 from programs - 0 lost = 609 used + 0 unused

    ONLY RELEASE for "One count": Thu Oct 31, 2030

      Robbery: 2,011 days from Mon Mar 1, 2027

      End of            Served  Credit  To go
      Mon Mar 1, 2027        1       0  2,010  Sentencing
      Fri Dec 31, 2027     306     153  1,552
      Sun Dec 31, 2028     672     336  1,003
      Mon Dec 31, 2029   1,037     518    456
      Thu Oct 31, 2030   1,341     670      0  Last day

      2,011 days = 1,341 in custody + 670 of credit
      Credit: 670 good time + 0 from programs - 0 lost = 670 used + 0 unused

    """
  with_tool(() => {
    expect run_command("", input: case) == CommandResult { exit_code: 0, stdout }
  })
}

test "added up, terms end when one term of their total length would" with scenarios {
  case = """
    sentencing: 2027-08-31
    consecutive terms are added up: yes
    good time: 5 days per 30, in blocks
    offer: Split
    term Trespass: 10 days
    then Theft: 6 months
    then Forgery: 6 months
    offer: Whole
    term Theft: 1 year 10 days
    """
  stdout = """
    RELEASE DATES, for sentencing on Tue Aug 31, 2027

      Offer  Earliest          Latest            Days after sentencing  Combinations
      Split  Fri Jul 21, 2028  Fri Jul 21, 2028             325 to 325             1
      Whole  Fri Jul 21, 2028  Fri Jul 21, 2028             325 to 325             1

      These follow from the rules as entered, and cover only the values that were tested.

    HOW THE OFFERS COMPARE

      "Split" and "Whole" end on the same day under every tested assumption.

    WHAT MATTERS MOST for "Split"

      Nothing was entered as uncertain.

    WHAT MATTERS MOST for "Whole"

      Nothing was entered as uncertain.

    WORKED CALENDARS

      "Served" is the days in custody on these terms, and "Credit" is earned credit in hand.
      "To go" is the days that would be left if no more credit were earned or lost.

    ONLY RELEASE for "Split": Fri Jul 21, 2028

      Added up: 376 days from Tue Aug 31, 2027
        Trespass: 10 days
        then Theft: 183 days
        then Forgery: 183 days

      End of            Served  Credit  To go
      Tue Aug 31, 2027       1       0    375  Sentencing
      Fri Dec 31, 2027     123      20    233
      Fri Jul 21, 2028     326      50      0  Last day

      376 days = 326 in custody + 50 of credit
      Credit: 50 good time + 0 from programs - 0 lost = 50 used + 0 unused

    ONLY RELEASE for "Whole": Fri Jul 21, 2028

      Theft: 376 days from Tue Aug 31, 2027

      End of            Served  Credit  To go
      Tue Aug 31, 2027       1       0    375  Sentencing
      Fri Dec 31, 2027     123      20    233
      Fri Jul 21, 2028     326      50      0  Last day

      376 days = 326 in custody + 50 of credit
      Credit: 50 good time + 0 from programs - 0 lost = 50 used + 0 unused

    """
  with_tool(() => {
    expect run_command("", input: case) == CommandResult { exit_code: 0, stdout }
  })
}

test "added up, the minimums are summed, and another \"term\" runs beside them" with scenarios {
  case = """
    sentencing: 2027-05-01
    served: 2027-04-01 to 2027-04-30
    time served earns good time: yes
    good time: 30 days per 30
    offer: Four counts
    consecutive terms are added up: yes
    term Trespass: 30 days, minimum 50%
    with Mischief: 1 month, minimum 20 days
    then Theft: 1 month, minimum 85%
    then Escape: 9 months, minimum 8 months
    term Violation: 90 days
    """
  stdout = """
    RELEASE DATES, for sentencing on Sat May 1, 2027

      Offer        Earliest          Latest            Days after sentencing  Combinations
      Four counts  Mon Jan 17, 2028  Mon Jan 17, 2028             261 to 261             1

      These follow from the rules as entered, and cover only the values that were tested.

    WHAT MATTERS MOST for "Four counts"

      Nothing was entered as uncertain.

    WORKED CALENDARS

      "Served" is the days in custody on these terms, and "Credit" is earned credit in hand.
      "To go" is the days that would be left if no more credit were earned or lost.

    ONLY RELEASE for "Four counts": Mon Jan 17, 2028

      Added up: 335 days from Thu Apr 1, 2027, with a minimum of 292
        Trespass: 30 days, with a minimum of 15
        with Mischief: 30 days, with a minimum of 20
        then Theft: 31 days, with a minimum of 27
        then Escape: 274 days, with a minimum of 245

      End of            Served  Credit  To go
      Thu Apr 1, 2027        1       1    333  Backdated for 30 days already served
      Sat May 1, 2027       31      31    273  Sentencing
      Fri Dec 31, 2027     275     275     17
      Mon Jan 17, 2028     292     292      0  Minimum served. Last day

      335 days = 292 in custody + 43 of credit
      Credit: 292 good time + 0 from programs - 0 lost = 43 used + 249 unused

      At the same time, from the first day:

      Violation: 90 days from Thu Apr 1, 2027

      End of            Served  Credit  To go
      Thu Apr 1, 2027        1       1     88  Backdated for 30 days already served
      Sat May 1, 2027       31      31     28  Sentencing
      Sat May 15, 2027      45      45      0  Last day

      90 days = 45 in custody + 45 of credit
      Credit: 45 good time + 0 from programs - 0 lost = 45 used + 0 unused

    """
  with_tool(() => {
    expect run_command("", input: case) == CommandResult { exit_code: 0, stdout }
  })
}

test "added up, minimums that outlast the sentence win, and time served can cover it all"
    with scenarios {
  case = """
    sentencing: 2028-03-01
    served: 30 days
    consecutive terms are added up: yes
    offer: Leap year
    term Theft: 365 days, minimum 1 year
    then Trespass: 30 days, minimum 100%
    offer: Already done
    term Theft: 10 days
    then Trespass: 20 days
    """
  stdout = """
    RELEASE DATES, for sentencing on Wed Mar 1, 2028

      Offer         Earliest         Latest           Days after sentencing  Combinations
      Leap year     Thu Mar 1, 2029  Thu Mar 1, 2029             365 to 365             1
      Already done  Wed Mar 1, 2028  Wed Mar 1, 2028                 0 to 0             1

      These follow from the rules as entered, and cover only the values that were tested.

    HOW THE OFFERS COMPARE

      "Already done" is shorter than "Leap year" under every tested assumption, by 365 days.

    WHAT MATTERS MOST for "Leap year"

      Nothing was entered as uncertain.

    WHAT MATTERS MOST for "Already done"

      Nothing was entered as uncertain.

    WORKED CALENDARS

      "Served" is the days in custody on these terms, and "Credit" is earned credit in hand.
      "To go" is the days that would be left if no more credit were earned or lost.

    ONLY RELEASE for "Leap year": Thu Mar 1, 2029

      Added up: 395 days from Mon Jan 31, 2028, with a minimum of 396
        Theft: 365 days, with a minimum of 366
        then Trespass: 30 days, with a minimum of 30

      End of            Served  Credit  To go
      Mon Jan 31, 2028       1       0    395  Backdated for 30 days already served
      Wed Mar 1, 2028       31       0    365  Sentencing
      Sun Dec 31, 2028     336       0     60
      Thu Mar 1, 2029      396       0      0  Minimum served. Last day

      396 days = 396 in custody + 0 of credit

    ONLY RELEASE for "Already done": Wed Mar 1, 2028

      Added up: 30 days from Mon Jan 31, 2028
        Theft: 10 days
        then Trespass: 20 days

      End of            Served  Credit  To go
      Mon Jan 31, 2028       1       0     29  Backdated for 30 days already served
      Tue Feb 29, 2028      30       0      0  Last day

      30 days = 30 in custody + 0 of credit

      Nothing is left to serve after the day of sentencing.

    """
  with_tool(() => {
    expect run_command("", input: case) == CommandResult { exit_code: 0, stdout }
  })
}

test "adding up at the foot of the file doesn't go to the last offer alone" with scenarios {
  case = """
    sentencing: 2027-03-01
    offer: One count
    term Theft: 18 months
    offer: Misdemeanors
    term Theft: 1 year
    then Trespass: 1 year
    offer: Felonies
    term Burglary: 2 years
    then Forgery: 1 year

    consecutive terms are added up: yes
    """
  message = "the offer \"Misdemeanors\" doesn't say whether its terms are added up, but another "
    + "does: put the \"consecutive terms are added up\" line above the offers, or under this offer too"
  with_tool(() => { expect run_command("", input: case) == refusal(1, message) })
}

test "a second line on adding up is refused" with scenarios {
  case = """
    sentencing: 2027-03-01
    consecutive terms are added up: yes
    offer: Jail
    term Theft: 6 months
    then Forgery: 6 months
    consecutive terms are added up: no
    """
  message = "line 6: whether terms are added up is already given: "
    + "enter it once for all offers, or once under each"
  with_tool(() => { expect run_command("", input: case) == refusal(1, message) })
}

test "\"unsure\" above the offers tests both answers for all of them" with scenarios {
  case = """
    sentencing: 2027-03-01
    served: 43 days
    disputed jail: 7 days
    consecutive terms are added up: unsure
    offer: A
    term Theft: 6 months
    then Theft: 6 months
    program GED: wait 30 days, takes 90 days, earns 60 days
    offer: B
    term Theft: 13 months
    program GED: wait 60 days, takes 90 days, earns 60 days
    """
  stdout = """
    RELEASE DATES, for sentencing on Mon Mar 1, 2027

      Offer  Earliest          Latest            Days after sentencing  Combinations
      A      Tue Nov 9, 2027   Tue Dec 28, 2027             253 to 302             8
      B      Sat Dec 11, 2027  Sat Dec 18, 2027             285 to 292             8

      These follow from the rules as entered, and cover only the values that were tested.

    HOW THE OFFERS COMPARE

      Between "A" and "B", it depends on the assumptions.
      "A" can end up to 32 days sooner, and "B" up to 17 days sooner.

                                      Best for A        Best for B
      Leftover credit carries over    yes               no
      Disputed days, jail             0 days            7 days
      Consecutive terms are added up  no                no
      Release under A                 Tue Nov 16, 2027  Tue Dec 28, 2027
      Release under B                 Sat Dec 18, 2027  Sat Dec 11, 2027

    WHAT MATTERS MOST for "A"

      Assumption                      Tested       Alone, it moves the date by
      Leftover credit carries over    yes or no    up to 49 days
      Consecutive terms are added up  yes or no    up to 48 days
      Disputed days, jail             0 or 7 days  up to 7 days

    WHAT MATTERS MOST for "B"

      Assumption                      Tested       Alone, it moves the date by
      Disputed days, jail             0 or 7 days  up to 7 days
      Leftover credit carries over    yes or no    nothing
      Consecutive terms are added up  yes or no    nothing

    WORKED CALENDARS

      "Served" is the days in custody on these terms, and "Credit" is earned credit in hand.
      "To go" is the days that would be left if no more credit were earned or lost.

    EARLIEST RELEASE for "A": Tue Nov 9, 2027

      One way to get this date:

      Leftover credit carries over    yes
      Disputed days, jail             7 days
      Consecutive terms are added up  no

      Theft: 181 days from Sun Jan 10, 2027

      End of            Served  Credit  To go
      Sun Jan 10, 2027       1       0    180  Backdated for 50 days already served
      Mon Mar 1, 2027       51       0    130  Sentencing
      Wed Mar 31, 2027      81       0    100  Starts GED
      Mon Jun 28, 2027     170      60      0  Finishes GED, and earns 60 days. Last day

      181 days = 170 in custody + 11 of credit
      Credit: 0 good time + 60 from programs - 0 lost = 11 used + 49 carried over

      Then:
      Theft: 183 days from Tue Jun 29, 2027

      End of            Served  Credit  To go
      Tue Jun 29, 2027       1      49    133
      Tue Nov 9, 2027      134      49      0  Last day

      183 days = 134 in custody + 49 of credit
      Credit: 49 carried over + 0 good time + 0 from programs - 0 lost = 49 used + 0 unused

    LATEST RELEASE for "A": Tue Dec 28, 2027

      One way to get this date:

      Leftover credit carries over    no
      Disputed days, jail             0 days
      Consecutive terms are added up  no

      Theft: 181 days from Sun Jan 17, 2027

      End of            Served  Credit  To go
      Sun Jan 17, 2027       1       0    180  Backdated for 43 days already served
      Mon Mar 1, 2027       44       0    137  Sentencing
      Wed Mar 31, 2027      74       0    107  Starts GED
      Mon Jun 28, 2027     163      60      0  Finishes GED, and earns 60 days. Last day

      181 days = 163 in custody + 18 of credit
      Credit: 0 good time + 60 from programs - 0 lost = 18 used + 42 unused

      Then:
      Theft: 183 days from Tue Jun 29, 2027

      End of            Served  Credit  To go
      Tue Jun 29, 2027       1       0    182
      Tue Dec 28, 2027     183       0      0  Last day

      183 days = 183 in custody + 0 of credit

    EARLIEST RELEASE for "B": Sat Dec 11, 2027

      One way to get this date:

      Leftover credit carries over    no
      Disputed days, jail             7 days
      Consecutive terms are added up  no

      Theft: 396 days from Sun Jan 10, 2027

      End of            Served  Credit  To go
      Sun Jan 10, 2027       1       0    395  Backdated for 50 days already served
      Mon Mar 1, 2027       51       0    345  Sentencing
      Fri Apr 30, 2027     111       0    285  Starts GED
      Wed Jul 28, 2027     200      60    136  Finishes GED, and earns 60 days
      Sat Dec 11, 2027     336      60      0  Last day

      396 days = 336 in custody + 60 of credit
      Credit: 0 good time + 60 from programs - 0 lost = 60 used + 0 unused

    LATEST RELEASE for "B": Sat Dec 18, 2027

      One way to get this date:

      Leftover credit carries over    no
      Disputed days, jail             0 days
      Consecutive terms are added up  no

      Theft: 396 days from Sun Jan 17, 2027

      End of            Served  Credit  To go
      Sun Jan 17, 2027       1       0    395  Backdated for 43 days already served
      Mon Mar 1, 2027       44       0    352  Sentencing
      Fri Apr 30, 2027     104       0    292  Starts GED
      Wed Jul 28, 2027     193      60    143  Finishes GED, and earns 60 days
      Sat Dec 18, 2027     336      60      0  Last day

      396 days = 336 in custody + 60 of credit
      Credit: 0 good time + 60 from programs - 0 lost = 60 used + 0 unused

    """
  with_tool(() => {
    expect run_command("", input: case) == CommandResult { exit_code: 0, stdout }
  })
}

test "\"unsure\" under an offer is its own, and is left out with no \"then\"" with scenarios {
  case = """
    sentencing: 2027-03-01
    leftover credit carries over: no
    good time: 10 days per 30
    loss write-up: 0 or 60 days, on day 150
    offer: Prison
    term Theft: 6 months
    then Forgery: 6 months
    consecutive terms are added up: unsure
    offer: Jail
    term Theft: 6 months
    then Forgery: 6 months
    consecutive terms are added up: no
    offer: One count
    term Theft: 18 months
    consecutive terms are added up: unsure
    """
  stdout = """
    RELEASE DATES, for sentencing on Mon Mar 1, 2027

      Offer      Earliest          Latest            Days after sentencing  Combinations
      Prison     Tue Nov 30, 2027  Thu Jan 6, 2028              274 to 311             4
      Jail       Wed Dec 1, 2027   Sat Dec 4, 2027              275 to 278             2
      One count  Sun Apr 16, 2028  Tue May 23, 2028             412 to 449             2

      These follow from the rules as entered, and cover only the values that were tested.

    HOW THE OFFERS COMPARE

      Between "Prison" and "Jail", it depends on the assumptions.
      "Prison" can end up to 1 day sooner, and "Jail" up to 33 days sooner.

                                               Best for Prison   Best for Jail
      Credit lost for write-up                 0 days            60 days
      Consecutive terms are added up (Prison)  yes               yes
      Release under Prison                     Tue Nov 30, 2027  Thu Jan 6, 2028
      Release under Jail                       Wed Dec 1, 2027   Sat Dec 4, 2027

      "Prison" is shorter than "One count" under every tested assumption, by 137 to 171 days.

      "Jail" is shorter than "One count" under every tested assumption, by 137 to 171 days.

    WHAT MATTERS MOST for "Prison"

      Assumption                      Tested        Alone, it moves the date by
      Credit lost for write-up        0 or 60 days  up to 37 days
      Consecutive terms are added up  yes or no     up to 33 days

    WHAT MATTERS MOST for "Jail"

      Assumption                Tested        Alone, it moves the date by
      Credit lost for write-up  0 or 60 days  up to 3 days

    WHAT MATTERS MOST for "One count"

      Assumption                Tested        Alone, it moves the date by
      Credit lost for write-up  0 or 60 days  up to 37 days

    WORKED CALENDARS

      "Served" is the days in custody on these terms, and "Credit" is earned credit in hand.
      "To go" is the days that would be left if no more credit were earned or lost.

    EARLIEST RELEASE for "Prison": Tue Nov 30, 2027

      One way to get this date:

      Credit lost for write-up        0 days
      Consecutive terms are added up  yes

      Added up: 366 days from Mon Mar 1, 2027
        Theft: 184 days
        then Forgery: 182 days

      End of            Served  Credit  To go
      Mon Mar 1, 2027        1       0    365  Sentencing
      Tue Nov 30, 2027     275      91      0  Last day

      366 days = 275 in custody + 91 of credit
      Credit: 91 good time + 0 from programs - 0 lost = 91 used + 0 unused

    LATEST RELEASE for "Prison": Thu Jan 6, 2028

      One way to get this date:

      Credit lost for write-up        60 days
      Consecutive terms are added up  yes

      Added up: 366 days from Mon Mar 1, 2027
        Theft: 184 days
        then Forgery: 182 days

      End of            Served  Credit  To go
      Mon Mar 1, 2027        1       0    365  Sentencing
      Wed Jul 28, 2027     150       0    216  Loses 50 days for write-up, all that's in hand
      Fri Dec 31, 2027     306      52      8
      Thu Jan 6, 2028      312      54      0  Last day

      366 days = 312 in custody + 54 of credit
      Credit: 104 good time + 0 from programs - 50 lost = 54 used + 0 unused

    EARLIEST RELEASE for "Jail": Wed Dec 1, 2027

      One way to get this date:

      Credit lost for write-up  0 days

      Theft: 184 days from Mon Mar 1, 2027

      End of            Served  Credit  To go
      Mon Mar 1, 2027        1       0    183  Sentencing
      Fri Jul 16, 2027     138      46      0  Last day

      184 days = 138 in custody + 46 of credit
      Credit: 46 good time + 0 from programs - 0 lost = 46 used + 0 unused

      Then:
      Forgery: 184 days from Sat Jul 17, 2027

      End of            Served  Credit  To go
      Sat Jul 17, 2027       1       0    183
      Wed Dec 1, 2027      138      46      0  Last day

      184 days = 138 in custody + 46 of credit
      Credit: 46 good time + 0 from programs - 0 lost = 46 used + 0 unused

    LATEST RELEASE for "Jail": Sat Dec 4, 2027

      One way to get this date:

      Credit lost for write-up  60 days

      Theft: 184 days from Mon Mar 1, 2027

      End of            Served  Credit  To go
      Mon Mar 1, 2027        1       0    183  Sentencing
      Fri Jul 16, 2027     138      46      0  Last day

      184 days = 138 in custody + 46 of credit
      Credit: 46 good time + 0 from programs - 0 lost = 46 used + 0 unused

      Then:
      Forgery: 184 days from Sat Jul 17, 2027

      End of            Served  Credit  To go
      Sat Jul 17, 2027       1       0    183
      Wed Jul 28, 2027      12       0    172  Loses 4 days for write-up, all that's in hand
      Sat Dec 4, 2027      141      43      0  Last day

      184 days = 141 in custody + 43 of credit
      Credit: 47 good time + 0 from programs - 4 lost = 43 used + 0 unused

    EARLIEST RELEASE for "One count": Sun Apr 16, 2028

      One way to get this date:

      Credit lost for write-up  0 days

      Theft: 550 days from Mon Mar 1, 2027

      End of            Served  Credit  To go
      Mon Mar 1, 2027        1       0    549  Sentencing
      Fri Dec 31, 2027     306     102    142
      Sun Apr 16, 2028     413     137      0  Last day

      550 days = 413 in custody + 137 of credit
      Credit: 137 good time + 0 from programs - 0 lost = 137 used + 0 unused

    LATEST RELEASE for "One count": Tue May 23, 2028

      One way to get this date:

      Credit lost for write-up  60 days

      Theft: 550 days from Mon Mar 1, 2027

      End of            Served  Credit  To go
      Mon Mar 1, 2027        1       0    549  Sentencing
      Wed Jul 28, 2027     150       0    400  Loses 50 days for write-up, all that's in hand
      Fri Dec 31, 2027     306      52    192
      Tue May 23, 2028     450     100      0  Last day

      550 days = 450 in custody + 100 of credit
      Credit: 150 good time + 0 from programs - 50 lost = 100 used + 0 unused

    """
  with_tool(() => {
    expect run_command("", input: case) == CommandResult { exit_code: 0, stdout }
  })
}

test "a Saturday release moves to Friday, for 1 day of weekend credit" with scenarios {
  case = """
    sentencing: 2027-03-01
    weekend release moves to Friday: yes
    offer: Jail
    term Theft: 90 days
    """
  stdout = """
    RELEASE DATES, for sentencing on Mon Mar 1, 2027

      Offer  Earliest          Latest            Days after sentencing  Combinations
      Jail   Fri May 28, 2027  Fri May 28, 2027               88 to 88             1

      These follow from the rules as entered, and cover only the values that were tested.

    WHAT MATTERS MOST for "Jail"

      Nothing was entered as uncertain.

    WORKED CALENDARS

      "Served" is the days in custody on these terms, and "Credit" is earned credit in hand.
      "To go" is the days that would be left if no more credit were earned or lost.

    ONLY RELEASE for "Jail": Fri May 28, 2027

      Theft: 90 days from Mon Mar 1, 2027

      End of            Served  Credit  To go
      Mon Mar 1, 2027        1       0     89  Sentencing
      Sat May 29, 2027      90       0      0  Last day

      90 days = 90 in custody + 0 of credit

      Release moves from Sat May 29, 2027 to Fri May 28, 2027, for 1 day of weekend credit.

    """
  with_tool(() => {
    expect run_command("", input: case) == CommandResult { exit_code: 0, stdout }
  })
}

test "offers that end on a Friday and the Sunday after it end on the same day" with scenarios {
  case = """
    sentencing: 2027-03-01
    weekend release moves to Friday: yes
    offer: Short
    term Theft: 89 days
    offer: Middle
    term Theft: 91 days
    offer: Long
    term Theft: 92 days
    """
  stdout = """
    RELEASE DATES, for sentencing on Mon Mar 1, 2027

      Offer   Earliest          Latest            Days after sentencing  Combinations
      Short   Fri May 28, 2027  Fri May 28, 2027               88 to 88             1
      Middle  Fri May 28, 2027  Fri May 28, 2027               88 to 88             1
      Long    Mon May 31, 2027  Mon May 31, 2027               91 to 91             1

      These follow from the rules as entered, and cover only the values that were tested.

    HOW THE OFFERS COMPARE

      "Short" and "Middle" end on the same day under every tested assumption.

      "Short" is shorter than "Long" under every tested assumption, by 3 days.

      "Middle" is shorter than "Long" under every tested assumption, by 3 days.

    WHAT MATTERS MOST for "Short"

      Nothing was entered as uncertain.

    WHAT MATTERS MOST for "Middle"

      Nothing was entered as uncertain.

    WHAT MATTERS MOST for "Long"

      Nothing was entered as uncertain.

    WORKED CALENDARS

      "Served" is the days in custody on these terms, and "Credit" is earned credit in hand.
      "To go" is the days that would be left if no more credit were earned or lost.

    ONLY RELEASE for "Short": Fri May 28, 2027

      Theft: 89 days from Mon Mar 1, 2027

      End of            Served  Credit  To go
      Mon Mar 1, 2027        1       0     88  Sentencing
      Fri May 28, 2027      89       0      0  Last day

      89 days = 89 in custody + 0 of credit

    ONLY RELEASE for "Middle": Fri May 28, 2027

      Theft: 91 days from Mon Mar 1, 2027

      End of            Served  Credit  To go
      Mon Mar 1, 2027        1       0     90  Sentencing
      Sun May 30, 2027      91       0      0  Last day

      91 days = 91 in custody + 0 of credit

      Release moves from Sun May 30, 2027 to Fri May 28, 2027, for 2 days of weekend credit.

    ONLY RELEASE for "Long": Mon May 31, 2027

      Theft: 92 days from Mon Mar 1, 2027

      End of            Served  Credit  To go
      Mon Mar 1, 2027        1       0     91  Sentencing
      Mon May 31, 2027      92       0      0  Last day

      92 days = 92 in custody + 0 of credit

    """
  with_tool(() => {
    expect run_command("", input: case) == CommandResult { exit_code: 0, stdout }
  })
}

test "with \"no\", or no line, a weekend release stays" with scenarios {
  case = """
    sentencing: 2027-03-01
    weekend release moves to Friday: no
    offer: Short
    term Theft: 89 days
    offer: Middle
    term Theft: 91 days
    offer: Long
    term Theft: 92 days
    """
  stdout = """
    RELEASE DATES, for sentencing on Mon Mar 1, 2027

      Offer   Earliest          Latest            Days after sentencing  Combinations
      Short   Fri May 28, 2027  Fri May 28, 2027               88 to 88             1
      Middle  Sun May 30, 2027  Sun May 30, 2027               90 to 90             1
      Long    Mon May 31, 2027  Mon May 31, 2027               91 to 91             1

      These follow from the rules as entered, and cover only the values that were tested.

    HOW THE OFFERS COMPARE

      "Short" is shorter than "Middle" under every tested assumption, by 2 days.

      "Short" is shorter than "Long" under every tested assumption, by 3 days.

      "Middle" is shorter than "Long" under every tested assumption, by 1 day.

    WHAT MATTERS MOST for "Short"

      Nothing was entered as uncertain.

    WHAT MATTERS MOST for "Middle"

      Nothing was entered as uncertain.

    WHAT MATTERS MOST for "Long"

      Nothing was entered as uncertain.

    WORKED CALENDARS

      "Served" is the days in custody on these terms, and "Credit" is earned credit in hand.
      "To go" is the days that would be left if no more credit were earned or lost.

    ONLY RELEASE for "Short": Fri May 28, 2027

      Theft: 89 days from Mon Mar 1, 2027

      End of            Served  Credit  To go
      Mon Mar 1, 2027        1       0     88  Sentencing
      Fri May 28, 2027      89       0      0  Last day

      89 days = 89 in custody + 0 of credit

    ONLY RELEASE for "Middle": Sun May 30, 2027

      Theft: 91 days from Mon Mar 1, 2027

      End of            Served  Credit  To go
      Mon Mar 1, 2027        1       0     90  Sentencing
      Sun May 30, 2027      91       0      0  Last day

      91 days = 91 in custody + 0 of credit

    ONLY RELEASE for "Long": Mon May 31, 2027

      Theft: 92 days from Mon Mar 1, 2027

      End of            Served  Credit  To go
      Mon Mar 1, 2027        1       0     91  Sentencing
      Mon May 31, 2027      92       0      0  Last day

      92 days = 92 in custody + 0 of credit

    """
  with_tool(() => {
    expect run_command("", input: case) == CommandResult { exit_code: 0, stdout }
    expect run_command("", input: case.replace("weekend release moves to Friday: no\n", "")).stdout
      == stdout
  })
}

test "the range, the comparison and the ranking go by the moved dates" with scenarios {
  case = """
    sentencing: 2027-03-01
    weekend release moves to Friday: yes
    time served earns good time: no
    good time: 10 days per 30
    disputed hospital stay: 0 to 8 days
    offer: One year
    term Burglary: 1 year, minimum 3 months
    offer: Under a year
    term Burglary: 364 days
    """
  stdout = """
    RELEASE DATES, for sentencing on Mon Mar 1, 2027

      Offer         Earliest          Latest            Days after sentencing  Combinations
      One year      Tue Nov 23, 2027  Tue Nov 30, 2027             267 to 274             9
      Under a year  Mon Nov 22, 2027  Fri Nov 26, 2027             266 to 270             9

      These follow from the rules as entered, and cover only the values that were tested.

    HOW THE OFFERS COMPARE

      "Under a year" is never longer than "One year" under the tested assumptions.
      It can end up to 4 days sooner, but under some they end on the same day.

    WHAT MATTERS MOST for "One year"

      Assumption                    Tested       Alone, it moves the date by
      Disputed days, hospital stay  0 to 8 days  up to 7 days

    WHAT MATTERS MOST for "Under a year"

      Assumption                    Tested       Alone, it moves the date by
      Disputed days, hospital stay  0 to 8 days  up to 4 days

    WORKED CALENDARS

      "Served" is the days in custody on these terms, and "Credit" is earned credit in hand.
      "To go" is the days that would be left if no more credit were earned or lost.

    EARLIEST RELEASE for "One year": Tue Nov 23, 2027

      One way to get this date:

      Disputed days, hospital stay  8 days

      Burglary: 365 days from Sun Feb 21, 2027, with a minimum of 89

      End of            Served  Credit  To go
      Sun Feb 21, 2027       1       0    364  Backdated for 8 days already served
      Mon Mar 1, 2027        9       0    356  Sentencing
      Thu May 20, 2027      89      27    249  Minimum served
      Tue Nov 23, 2027     276      89      0  Last day

      365 days = 276 in custody + 89 of credit
      Credit: 89 good time + 0 from programs - 0 lost = 89 used + 0 unused

    LATEST RELEASE for "One year": Tue Nov 30, 2027

      One way to get this date:

      Disputed days, hospital stay  0 days

      Burglary: 366 days from Mon Mar 1, 2027, with a minimum of 92

      End of            Served  Credit  To go
      Mon Mar 1, 2027        1       0    365  Sentencing
      Mon May 31, 2027      92      30    244  Minimum served
      Tue Nov 30, 2027     275      91      0  Last day

      366 days = 275 in custody + 91 of credit
      Credit: 91 good time + 0 from programs - 0 lost = 91 used + 0 unused

    EARLIEST RELEASE for "Under a year": Mon Nov 22, 2027

      One way to get this date:

      Disputed days, hospital stay  8 days

      Burglary: 364 days from Sun Feb 21, 2027

      End of            Served  Credit  To go
      Sun Feb 21, 2027       1       0    363  Backdated for 8 days already served
      Mon Mar 1, 2027        9       0    355  Sentencing
      Mon Nov 22, 2027     275      89      0  Last day

      364 days = 275 in custody + 89 of credit
      Credit: 89 good time + 0 from programs - 0 lost = 89 used + 0 unused

    LATEST RELEASE for "Under a year": Fri Nov 26, 2027

      One way to get this date:

      Disputed days, hospital stay  0 days

      Burglary: 364 days from Mon Mar 1, 2027

      End of            Served  Credit  To go
      Mon Mar 1, 2027        1       0    363  Sentencing
      Sun Nov 28, 2027     273      91      0  Last day

      364 days = 273 in custody + 91 of credit
      Credit: 91 good time + 0 from programs - 0 lost = 91 used + 0 unused

      Release moves from Sun Nov 28, 2027 to Fri Nov 26, 2027, for 2 days of weekend credit.

    """
  with_tool(() => {
    expect run_command("", input: case) == CommandResult { exit_code: 0, stdout }
  })
}

test "a term that ends at a weekend doesn't move if another is still to be served" with scenarios {
  case = """
    sentencing: 2027-03-01
    weekend release moves to Friday: yes
    leftover credit carries over: no
    offer: Two counts
    term Theft: 90 days
    then Trespass: 29 days
    offer: Three counts
    term Theft: 90 days
    then Trespass: 32 days
    term Contempt: 34 days
    """
  stdout = """
    RELEASE DATES, for sentencing on Mon Mar 1, 2027

      Offer         Earliest          Latest            Days after sentencing  Combinations
      Two counts    Fri Jun 25, 2027  Fri Jun 25, 2027             116 to 116             1
      Three counts  Wed Jun 30, 2027  Wed Jun 30, 2027             121 to 121             1

      These follow from the rules as entered, and cover only the values that were tested.

    HOW THE OFFERS COMPARE

      "Two counts" is shorter than "Three counts" under every tested assumption, by 5 days.

    WHAT MATTERS MOST for "Two counts"

      Nothing was entered as uncertain.

    WHAT MATTERS MOST for "Three counts"

      Nothing was entered as uncertain.

    WORKED CALENDARS

      "Served" is the days in custody on these terms, and "Credit" is earned credit in hand.
      "To go" is the days that would be left if no more credit were earned or lost.

    ONLY RELEASE for "Two counts": Fri Jun 25, 2027

      Theft: 90 days from Mon Mar 1, 2027

      End of            Served  Credit  To go
      Mon Mar 1, 2027        1       0     89  Sentencing
      Sat May 29, 2027      90       0      0  Last day

      90 days = 90 in custody + 0 of credit

      Then:
      Trespass: 29 days from Sun May 30, 2027

      End of            Served  Credit  To go
      Sun May 30, 2027       1       0     28
      Sun Jun 27, 2027      29       0      0  Last day

      29 days = 29 in custody + 0 of credit

      Release moves from Sun Jun 27, 2027 to Fri Jun 25, 2027, for 2 days of weekend credit.

    ONLY RELEASE for "Three counts": Wed Jun 30, 2027

      Theft: 90 days from Mon Mar 1, 2027

      End of            Served  Credit  To go
      Mon Mar 1, 2027        1       0     89  Sentencing
      Sat May 29, 2027      90       0      0  Last day

      90 days = 90 in custody + 0 of credit

      Then:
      Trespass: 32 days from Sun May 30, 2027

      End of            Served  Credit  To go
      Sun May 30, 2027       1       0     31
      Wed Jun 30, 2027      32       0      0  Last day

      32 days = 32 in custody + 0 of credit

      At the same time, from the first day:

      Contempt: 34 days from Mon Mar 1, 2027

      End of           Served  Credit  To go
      Mon Mar 1, 2027       1       0     33  Sentencing
      Sat Apr 3, 2027      34       0      0  Last day

      34 days = 34 in custody + 0 of credit

    """
  with_tool(() => {
    expect run_command("", input: case) == CommandResult { exit_code: 0, stdout }
  })
}

test "a release doesn't move to a Friday before sentencing" with scenarios {
  case = """
    sentencing: 2027-03-06
    weekend release moves to Friday: yes
    offer: Weekend
    term Trespass: 2 days
    offer: Nine days
    term Trespass: 9 days
    """
  stdout = """
    RELEASE DATES, for sentencing on Sat Mar 6, 2027

      Offer      Earliest          Latest            Days after sentencing  Combinations
      Weekend    Sun Mar 7, 2027   Sun Mar 7, 2027                  1 to 1             1
      Nine days  Fri Mar 12, 2027  Fri Mar 12, 2027                 6 to 6             1

      These follow from the rules as entered, and cover only the values that were tested.

    HOW THE OFFERS COMPARE

      "Weekend" is shorter than "Nine days" under every tested assumption, by 5 days.

    WHAT MATTERS MOST for "Weekend"

      Nothing was entered as uncertain.

    WHAT MATTERS MOST for "Nine days"

      Nothing was entered as uncertain.

    WORKED CALENDARS

      "Served" is the days in custody on these terms, and "Credit" is earned credit in hand.
      "To go" is the days that would be left if no more credit were earned or lost.

    ONLY RELEASE for "Weekend": Sun Mar 7, 2027

      Trespass: 2 days from Sat Mar 6, 2027

      End of           Served  Credit  To go
      Sat Mar 6, 2027       1       0      1  Sentencing
      Sun Mar 7, 2027       2       0      0  Last day

      2 days = 2 in custody + 0 of credit

    ONLY RELEASE for "Nine days": Fri Mar 12, 2027

      Trespass: 9 days from Sat Mar 6, 2027

      End of            Served  Credit  To go
      Sat Mar 6, 2027        1       0      8  Sentencing
      Sun Mar 14, 2027       9       0      0  Last day

      9 days = 9 in custody + 0 of credit

      Release moves from Sun Mar 14, 2027 to Fri Mar 12, 2027, for 2 days of weekend credit.

    """
  with_tool(() => {
    expect run_command("", input: case) == CommandResult { exit_code: 0, stdout }
  })
}

test "the line on weekends goes once above the offers, and takes only yes or no" with scenarios {
  (first, line, offer) = (
    "sentencing: 2027-03-01\n",
    "weekend release moves to Friday",
    "offer: Jail\nterm Theft: 90 days\n",
  )
  with_tool(() => {
    expect run_command("", input: "{first}{line}: yes\n{line}: no\n{offer}")
      == refusal(1, "line 3: this rule is already given")
    expect run_command("", input: "{first}{offer}{line}: yes\n")
      == refusal(1, "line 4: this rule covers every offer, so put it above them")
    expect run_command("", input: "{first}{line}: unsure\n{offer}")
      == refusal(1, "line 2: expected yes or no, but found \"unsure\"")
  })
}

test "a \"then\" after two \"term\" lines is refused" with scenarios {
  case = """
    sentencing: 2027-03-01
    offer: Plea
    term Burglary: 3 years
    term Trespass: 1 year
    then Escape: 1 year
    """
  message =
    "line 5: it isn't clear what this \"then\" follows, since \"Burglary\" has no \"then\" of its "
      + "own: use \"with\" for \"Trespass\" if it follows both terms, and otherwise list the terms that "
      + "have a \"then\" first"
  with_tool(() => { expect run_command("", input: case) == refusal(1, message) })
}

test "a \"then\" may follow both terms, the first of them, or each of them" with scenarios {
  case = """
    sentencing: 2027-03-01
    leftover credit carries over: no
    offer: After both
    term Burglary: 3 years
    with Trespass: 1 year
    then Escape: 1 year
    offer: After one
    term Trespass: 1 year
    then Escape: 1 year
    term Burglary: 3 years
    offer: Two dockets
    term Burglary: 3 years
    then Forgery: 6 months
    term Trespass: 1 year
    then Escape: 1 year
    """
  stdout = """
    RELEASE DATES, for sentencing on Mon Mar 1, 2027

      Offer        Earliest          Latest            Days after sentencing  Combinations
      After both   Fri Feb 28, 2031  Fri Feb 28, 2031         1,460 to 1,460             1
      After one    Thu Feb 28, 2030  Thu Feb 28, 2030         1,095 to 1,095             1
      Two dockets  Sat Aug 31, 2030  Sat Aug 31, 2030         1,279 to 1,279             1

      These follow from the rules as entered, and cover only the values that were tested.

    HOW THE OFFERS COMPARE

      "After one" is shorter than "After both" under every tested assumption, by 365 days.

      "Two dockets" is shorter than "After both" under every tested assumption, by 181 days.

      "After one" is shorter than "Two dockets" under every tested assumption, by 184 days.

    WHAT MATTERS MOST for "After both"

      Nothing was entered as uncertain.

    WHAT MATTERS MOST for "After one"

      Nothing was entered as uncertain.

    WHAT MATTERS MOST for "Two dockets"

      Nothing was entered as uncertain.

    WORKED CALENDARS

      "Served" is the days in custody on these terms, and "Credit" is earned credit in hand.
      "To go" is the days that would be left if no more credit were earned or lost.

    ONLY RELEASE for "After both": Fri Feb 28, 2031

      Burglary: 1,096 days from Mon Mar 1, 2027
      Trespass: 366 days from Mon Mar 1, 2027

      End of            Served  Credit  To go
      Mon Mar 1, 2027        1       0  1,095  Sentencing
      Fri Dec 31, 2027     306       0    790
      Sun Dec 31, 2028     672       0    424
      Mon Dec 31, 2029   1,037       0     59
      Thu Feb 28, 2030   1,096       0      0  Last day

      1,096 days = 1,096 in custody + 0 of credit

      Then:
      Escape: 365 days from Fri Mar 1, 2030

      End of            Served  Credit  To go
      Fri Mar 1, 2030        1       0    364
      Tue Dec 31, 2030     306       0     59
      Fri Feb 28, 2031     365       0      0  Last day

      365 days = 365 in custody + 0 of credit

    ONLY RELEASE for "After one": Thu Feb 28, 2030

      Trespass: 366 days from Mon Mar 1, 2027

      End of            Served  Credit  To go
      Mon Mar 1, 2027        1       0    365  Sentencing
      Fri Dec 31, 2027     306       0     60
      Tue Feb 29, 2028     366       0      0  Last day

      366 days = 366 in custody + 0 of credit

      Then:
      Escape: 365 days from Wed Mar 1, 2028

      End of            Served  Credit  To go
      Wed Mar 1, 2028        1       0    364
      Sun Dec 31, 2028     306       0     59
      Wed Feb 28, 2029     365       0      0  Last day

      365 days = 365 in custody + 0 of credit

      At the same time, from the first day:

      Burglary: 1,096 days from Mon Mar 1, 2027

      End of            Served  Credit  To go
      Mon Mar 1, 2027        1       0  1,095  Sentencing
      Fri Dec 31, 2027     306       0    790
      Sun Dec 31, 2028     672       0    424
      Mon Dec 31, 2029   1,037       0     59
      Thu Feb 28, 2030   1,096       0      0  Last day

      1,096 days = 1,096 in custody + 0 of credit

    ONLY RELEASE for "Two dockets": Sat Aug 31, 2030

      Burglary: 1,096 days from Mon Mar 1, 2027

      End of            Served  Credit  To go
      Mon Mar 1, 2027        1       0  1,095  Sentencing
      Fri Dec 31, 2027     306       0    790
      Sun Dec 31, 2028     672       0    424
      Mon Dec 31, 2029   1,037       0     59
      Thu Feb 28, 2030   1,096       0      0  Last day

      1,096 days = 1,096 in custody + 0 of credit

      Then:
      Forgery: 184 days from Fri Mar 1, 2030

      End of            Served  Credit  To go
      Fri Mar 1, 2030        1       0    183
      Sat Aug 31, 2030     184       0      0  Last day

      184 days = 184 in custody + 0 of credit

      At the same time, from the first day:

      Trespass: 366 days from Mon Mar 1, 2027

      End of            Served  Credit  To go
      Mon Mar 1, 2027        1       0    365  Sentencing
      Fri Dec 31, 2027     306       0     60
      Tue Feb 29, 2028     366       0      0  Last day

      366 days = 366 in custody + 0 of credit

      Then:
      Escape: 365 days from Wed Mar 1, 2028

      End of            Served  Credit  To go
      Wed Mar 1, 2028        1       0    364
      Sun Dec 31, 2028     306       0     59
      Wed Feb 28, 2029     365       0      0  Last day

      365 days = 365 in custody + 0 of credit

    """
  with_tool(() => {
    expect run_command("", input: case) == CommandResult { exit_code: 0, stdout }
  })
}

test "good time isn't taken for days in custody" with scenarios {
  case = """
    sentencing: 2027-03-01
    disputed Good Time: 60 days
    offer: Plea
    term Theft: 1 year, minimum 100%
    """
  message =
    "line 2: \"served\" and \"disputed\" lines are days in custody, which count toward a minimum: "
      + "enter good time as credit instead, as in "
      + "\"program Disputed good time: wait 0 days, takes 1 day, earns 0 or 60 days\""
  with_tool(() => { expect run_command("", input: case) == refusal(1, message) })
}

test "disputed credit doesn't cut a minimum, but disputed custody counts toward it" with scenarios {
  case = """
    sentencing: 2027-03-01
    served arrest: 2026-10-12 to 2026-10-12
    disputed jail credit: 10 days
    program Disputed good time: wait 0 days, takes 1 day, earns 0 or 60 days
    offer: Mandatory
    term Theft: 1 year, minimum 100%
    offer: No minimum
    term Theft: 1 year
    """
  stdout = """
    RELEASE DATES, for sentencing on Mon Mar 1, 2027

      Offer       Earliest          Latest            Days after sentencing  Combinations
      Mandatory   Thu Feb 17, 2028  Sun Feb 27, 2028             353 to 363             4
      No minimum  Sun Dec 19, 2027  Sun Feb 27, 2028             293 to 363             4

      These follow from the rules as entered, and cover only the values that were tested.

    HOW THE OFFERS COMPARE

      "No minimum" is never longer than "Mandatory" under the tested assumptions.
      It can end up to 60 days sooner, but under some they end on the same day.

    WHAT MATTERS MOST for "Mandatory"

      Assumption                     Tested        Alone, it moves the date by
      Disputed days, jail credit     0 or 10 days  up to 10 days
      Credit for Disputed good time  0 or 60 days  nothing

    WHAT MATTERS MOST for "No minimum"

      Assumption                     Tested        Alone, it moves the date by
      Credit for Disputed good time  0 or 60 days  up to 60 days
      Disputed days, jail credit     0 or 10 days  up to 10 days

    WORKED CALENDARS

      "Served" is the days in custody on these terms, and "Credit" is earned credit in hand.
      "To go" is the days that would be left if no more credit were earned or lost.

    EARLIEST RELEASE for "Mandatory": Thu Feb 17, 2028

      One way to get this date:

      Disputed days, jail credit     10 days
      Credit for Disputed good time  0 days

      Theft: 365 days from Thu Feb 18, 2027, with a minimum of 365

      End of            Served  Credit  To go
      Thu Feb 18, 2027       1       0    364  Backdated for 11 days already served
      Mon Mar 1, 2027       12       0    353  Sentencing. Starts Disputed good time. Finishes Disputed good time, and earns 0 days
      Fri Dec 31, 2027     317       0     48
      Thu Feb 17, 2028     365       0      0  Minimum served. Last day

      365 days = 365 in custody + 0 of credit

    LATEST RELEASE for "Mandatory": Sun Feb 27, 2028

      One way to get this date:

      Disputed days, jail credit     0 days
      Credit for Disputed good time  0 days

      Theft: 365 days from Sun Feb 28, 2027, with a minimum of 365

      End of            Served  Credit  To go
      Sun Feb 28, 2027       1       0    364  Backdated for 1 day already served
      Mon Mar 1, 2027        2       0    363  Sentencing. Starts Disputed good time. Finishes Disputed good time, and earns 0 days
      Fri Dec 31, 2027     307       0     58
      Sun Feb 27, 2028     365       0      0  Minimum served. Last day

      365 days = 365 in custody + 0 of credit

    EARLIEST RELEASE for "No minimum": Sun Dec 19, 2027

      One way to get this date:

      Disputed days, jail credit     10 days
      Credit for Disputed good time  60 days

      Theft: 365 days from Thu Feb 18, 2027

      End of            Served  Credit  To go
      Thu Feb 18, 2027       1       0    364  Backdated for 11 days already served
      Mon Mar 1, 2027       12      60    293  Sentencing. Starts Disputed good time. Finishes Disputed good time, and earns 60 days
      Sun Dec 19, 2027     305      60      0  Last day

      365 days = 305 in custody + 60 of credit
      Credit: 0 good time + 60 from programs - 0 lost = 60 used + 0 unused

    LATEST RELEASE for "No minimum": Sun Feb 27, 2028

      One way to get this date:

      Disputed days, jail credit     0 days
      Credit for Disputed good time  0 days

      Theft: 365 days from Sun Feb 28, 2027

      End of            Served  Credit  To go
      Sun Feb 28, 2027       1       0    364  Backdated for 1 day already served
      Mon Mar 1, 2027        2       0    363  Sentencing. Starts Disputed good time. Finishes Disputed good time, and earns 0 days
      Fri Dec 31, 2027     307       0     58
      Sun Feb 27, 2028     365       0      0  Last day

      365 days = 365 in custody + 0 of credit

    """
  with_tool(() => {
    expect run_command("", input: case) == CommandResult { exit_code: 0, stdout }
  })
}

test "a lone date isn't taken for one day" with scenarios {
  case = """
    sentencing: 2027-03-01
    served since: 2026-10-12
    offer: Plea
    term Theft: 1 year
    """
  message = "line 2: one date isn't enough: give both the first and the last day, as in "
    + "\"2026-10-12 to 2027-02-28\", even if they're the same"
  with_tool(() => { expect run_command("", input: case) == refusal(1, message) })
}

test "a length may follow a statute number in a name" with scenarios {
  case = """
    sentencing: 2027-03-01
    offer: Plea to R.S. 14:67 2 years
    term Theft: 2 years
    offer: Plea to R.S. 14:62
    term R.S. 14:62 30 months: 30 months
    """
  stdout = """
    RELEASE DATES, for sentencing on Mon Mar 1, 2027

      Offer                       Earliest          Latest            Days after sentencing  Combinations
      Plea to R.S. 14:67 2 years  Wed Feb 28, 2029  Wed Feb 28, 2029             730 to 730             1
      Plea to R.S. 14:62          Fri Aug 31, 2029  Fri Aug 31, 2029             914 to 914             1

      These follow from the rules as entered, and cover only the values that were tested.

    HOW THE OFFERS COMPARE

      "Plea to R.S. 14:67 2 years" is shorter than "Plea to R.S. 14:62" under every tested assumption, by 184 days.

    WHAT MATTERS MOST for "Plea to R.S. 14:67 2 years"

      Nothing was entered as uncertain.

    WHAT MATTERS MOST for "Plea to R.S. 14:62"

      Nothing was entered as uncertain.

    WORKED CALENDARS

      "Served" is the days in custody on these terms, and "Credit" is earned credit in hand.
      "To go" is the days that would be left if no more credit were earned or lost.

    ONLY RELEASE for "Plea to R.S. 14:67 2 years": Wed Feb 28, 2029

      Theft: 731 days from Mon Mar 1, 2027

      End of            Served  Credit  To go
      Mon Mar 1, 2027        1       0    730  Sentencing
      Fri Dec 31, 2027     306       0    425
      Sun Dec 31, 2028     672       0     59
      Wed Feb 28, 2029     731       0      0  Last day

      731 days = 731 in custody + 0 of credit

    ONLY RELEASE for "Plea to R.S. 14:62": Fri Aug 31, 2029

      R.S. 14:62 30 months: 915 days from Mon Mar 1, 2027

      End of            Served  Credit  To go
      Mon Mar 1, 2027        1       0    914  Sentencing
      Fri Dec 31, 2027     306       0    609
      Sun Dec 31, 2028     672       0    243
      Fri Aug 31, 2029     915       0      0  Last day

      915 days = 915 in custody + 0 of credit

    """
  with_tool(() => {
    expect run_command("", input: case) == CommandResult { exit_code: 0, stdout }
  })
}

test "a length straight after a colon is a slip" with scenarios {
  case = """
    sentencing: 2027-03-01
    offer: Plea
    term Count 1:2 years then Escape: 1 year
    """
  message = "line 3: a line takes one colon, apart from any inside a number like 1:24-cr-7"
  with_tool(() => { expect run_command("", input: case) == refusal(1, message) })
}

test "a tie goes by time served earning good time first, even if that's entered last"
    with scenarios {
  case = """
    sentencing: 2027-03-01
    good time: 30 days per 30
    served: 100 days
    disputed hospital: 100 days
    time served earns good time: unsure
    offer: Plea
    term Theft: 200 days
    """
  stdout = """
    RELEASE DATES, for sentencing on Mon Mar 1, 2027

      Offer  Earliest         Latest            Days after sentencing  Combinations
      Plea   Mon Mar 1, 2027  Mon Apr 19, 2027                0 to 49             4

      These follow from the rules as entered, and cover only the values that were tested.

    WHAT MATTERS MOST for "Plea"

      Assumption                   Tested         Alone, it moves the date by
      Time served earns good time  yes or no      up to 49 days
      Disputed days, hospital      0 or 100 days  up to 49 days

    WORKED CALENDARS

      "Served" is the days in custody on these terms, and "Credit" is earned credit in hand.
      "To go" is the days that would be left if no more credit were earned or lost.

    EARLIEST RELEASE for "Plea": Mon Mar 1, 2027

      One way to get this date:

      Time served earns good time  no
      Disputed days, hospital      100 days

      Theft: 200 days from Thu Aug 13, 2026

      End of            Served  Credit  To go
      Thu Aug 13, 2026       1       0    199  Backdated for 200 days already served
      Thu Dec 31, 2026     141       0     59
      Sun Feb 28, 2027     200       0      0  Last day

      200 days = 200 in custody + 0 of credit

      Nothing is left to serve after the day of sentencing.

    LATEST RELEASE for "Plea": Mon Apr 19, 2027

      One way to get this date:

      Time served earns good time  no
      Disputed days, hospital      0 days

      Theft: 200 days from Sat Nov 21, 2026

      End of            Served  Credit  To go
      Sat Nov 21, 2026       1       0    199  Backdated for 100 days already served
      Thu Dec 31, 2026      41       0    159
      Mon Mar 1, 2027      101       1     98  Sentencing
      Mon Apr 19, 2027     150      50      0  Last day

      200 days = 150 in custody + 50 of credit
      Credit: 50 good time + 0 from programs - 0 lost = 50 used + 0 unused

    """
  with_tool(() => {
    expect run_command("", input: case) == CommandResult { exit_code: 0, stdout }
  })
}
