import ./case_file

fn calendar_of(lines: Str, spacing: Spacing = :year) -> Text {
  offer = case_file.parse("sentencing: 2028-02-01\n{lines.replace("|", "\n")}").offers[0]
  write(offer.sequences, offer.scenario(0), spacing)
}

test "a calendar that was worked by hand" {
  calendar = calendar_of(
    "served: 10 days|time served earns good time: no|leftover credit carries over: yes"
      + "|good time: 1 day per 2|program GED: wait 4 days, takes 6 days, earns 20 days"
      + "|loss a fight: 9 days, on day 8"
      + "|offer: A|term Theft: 2 months, minimum 45 days|with Trespass: 5 days|then Escape: 33 days",
    :month,
  )
  expected = """

      Theft: 60 days from Sat Jan 22, 2028, with a minimum of 45
      Trespass: 5 days from Sat Jan 22, 2028

      End of            Served  Credit  To go
      Sat Jan 22, 2028       1       0     59  Backdated for 10 days already served
      Mon Jan 31, 2028      10       0     50
      Tue Feb 1, 2028       11       0     49  Sentencing
      Sat Feb 5, 2028       15       2     43  Starts GED
      Tue Feb 8, 2028       18       0     42  Loses 4 days for a fight, all that's in hand
      Thu Feb 10, 2028      20      21     25  Finishes GED, and earns 20 days
      Tue Feb 29, 2028      39      30      6
      Mon Mar 6, 2028       45      33      0  Minimum served. Last day

      60 days = 45 in custody + 15 of credit
      Credit: 17 good time + 20 from programs - 4 lost = 15 used + 18 carried over

      Then:
      Escape: 33 days from Tue Mar 7, 2028

      End of            Served  Credit  To go
      Tue Mar 7, 2028        1      19     13
      Thu Mar 16, 2028      10      23      0  Last day

      33 days = 10 in custody + 23 of credit
      Credit: 18 carried over + 5 good time + 0 from programs - 0 lost = 23 used + 0 unused

    """
  expect calendar == expected
}

test "a term that's covered by credit takes no days" {
  calendar = calendar_of(
    "leftover credit carries over: yes|program p: wait 0 days, takes 1 day, earns 50 days"
      + "|offer: A|term a: 9 days|then b: 9 days"
  )
  expect calendar.contains("b: 9 days from Wed Feb 2, 2028\n  9 days = 0 in custody + 9 of credit")
}

test "sequences that run side by side are each shown" {
  calendar = calendar_of("offer: A|term a: 9 days|term b: 3 days")
  expect calendar.contains("At the same time, from the first day:\n\n  b: 3 days from Tue Feb 1")
}
