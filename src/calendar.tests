import ./shorthand { case_of }

fn calendar_of(lines: Str, spacing: Spacing = :year, is_added_up: Bool = false) -> Text {
  offer = case_of(lines, sentencing: "2028-02-01").offers[0]
  write(offer.sequences.map(one => Sequence { ..one, is_added_up }), offer.scenario(0), spacing)
}

test "a calendar that was worked by hand" {
  calendar = calendar_of(
    "served: 10 days|time served earns good time: no|leftover credit carries over: yes"
      + "|good time: 1 day per 2|program GED: wait 4 days, takes 6 days, earns 20 days"
      + "|loss a fight: 9 days, on day 8"
      + "|offer: A|term Theft: 2 months, minimum 45 days|with Trespass: 5 days|then Escape: 33 days",
    :month,
  )
  expected = """

      Theft: 60 days from Sat Jan 22, 2028, with a minimum of 45
      Trespass: 5 days from Sat Jan 22, 2028

      End of            Served  Credit  To go
      Sat Jan 22, 2028       1       0     59  Backdated for 10 days already served
      Mon Jan 31, 2028      10       0     50
      Tue Feb 1, 2028       11       0     49  Sentencing
      Sat Feb 5, 2028       15       2     43  Starts GED
      Tue Feb 8, 2028       18       0     42  Loses 4 days for a fight, all that's in hand
      Thu Feb 10, 2028      20      21     25  Finishes GED, and earns 20 days
      Tue Feb 29, 2028      39      30      6
      Mon Mar 6, 2028       45      33      0  Minimum served. Last day

      60 days = 45 in custody + 15 of credit
      Credit: 17 good time + 20 from programs - 4 lost = 15 used + 18 carried over

      Then:
      Escape: 33 days from Tue Mar 7, 2028

      End of            Served  Credit  To go
      Tue Mar 7, 2028        1      19     13
      Thu Mar 16, 2028      10      23      0  Last day

      33 days = 10 in custody + 23 of credit
      Credit: 18 carried over + 5 good time + 0 from programs - 0 lost = 23 used + 0 unused

    """
  expect calendar == expected
}

test "a term that's covered by credit takes no days" {
  calendar = calendar_of(
    "leftover credit carries over: yes|program p: wait 0 days, takes 1 day, earns 50 days"
      + "|offer: A|term a: 9 days|then b: 9 days"
  )
  expect calendar.contains("b: 9 days from Wed Feb 2, 2028\n  9 days = 0 in custody + 9 of credit")
}

test "sequences that run side by side are each shown" {
  calendar = calendar_of("offer: A|term a: 9 days|term b: 3 days")
  expect calendar.contains("At the same time, from the first day:\n\n  b: 3 days from Tue Feb 1")
}

test "an added-up sentence has one table and one set of sums, and carries nothing over" {
  calendar = calendar_of(
    "leftover credit carries over: yes|good time: 1 day per 1|offer: A|term Theft: 1 month"
      + "|with Trespass: 1 day|then Escape: 1 month, minimum 100%|with Mischief: 9 days, minimum 2 days",
    is_added_up: true,
  )
  expected = """

      Added up: 60 days from Tue Feb 1, 2028, with a minimum of 31
        Theft: 29 days
        with Trespass: 1 day
        then Escape: 31 days, with a minimum of 31
        with Mischief: 9 days, with a minimum of 2

      End of           Served  Credit  To go
      Tue Feb 1, 2028       1       1     58  Sentencing
      Thu Mar 2, 2028      31      31      0  Minimum served. Last day

      60 days = 31 in custody + 29 of credit
      Credit: 31 good time + 0 from programs - 0 lost = 29 used + 2 unused

    """
  expect calendar == expected
}

test "with no \"then\", adding up changes nothing" {
  lines = "offer: A|term a: 9 days, minimum 50%|with b: 1 month|term c: 3 days"
  expect calendar_of(lines, is_added_up: true) == calendar_of(lines)
}
