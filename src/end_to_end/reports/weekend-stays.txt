RELEASE DATES, for sentencing on Mon Mar 1, 2027

  Offer   Earliest          Latest            Days after sentencing  Combinations
  Short   Fri May 28, 2027  Fri May 28, 2027               88 to 88             1
  Middle  Sun May 30, 2027  Sun May 30, 2027               90 to 90             1
  Long    Mon May 31, 2027  Mon May 31, 2027               91 to 91             1

  These follow from the rules as entered, and cover only the values that were tested.

HOW THE OFFERS COMPARE

  "Short" is shorter than "Middle" under every tested assumption, by 2 days.

  "Short" is shorter than "Long" under every tested assumption, by 3 days.

  "Middle" is shorter than "Long" under every tested assumption, by 1 day.

WHAT MATTERS MOST for "Short"

  Nothing was entered as uncertain.

WHAT MATTERS MOST for "Middle"

  Nothing was entered as uncertain.

WHAT MATTERS MOST for "Long"

  Nothing was entered as uncertain.

WORKED CALENDARS

  "Served" is the days in custody on these terms, and "Credit" is earned credit in hand.
  "To go" is the days that would be left if no more credit were earned or lost.

ONLY RELEASE for "Short": Fri May 28, 2027

  Theft: 89 days from Mon Mar 1, 2027

  End of            Served  Credit  To go
  Mon Mar 1, 2027        1       0     88  Sentencing
  Fri May 28, 2027      89       0      0  Last day

  89 days = 89 in custody + 0 of credit

ONLY RELEASE for "Middle": Sun May 30, 2027

  Theft: 91 days from Mon Mar 1, 2027

  End of            Served  Credit  To go
  Mon Mar 1, 2027        1       0     90  Sentencing
  Sun May 30, 2027      91       0      0  Last day

  91 days = 91 in custody + 0 of credit

ONLY RELEASE for "Long": Mon May 31, 2027

  Theft: 92 days from Mon Mar 1, 2027

  End of            Served  Credit  To go
  Mon Mar 1, 2027        1       0     91  Sentencing
  Mon May 31, 2027      92       0      0  Last day

  92 days = 92 in custody + 0 of credit
