RELEASE DATES, for sentencing on Mon Mar 1, 2027

  Offer                       Earliest          Latest            Days after sentencing  Combinations
  Plea to R.S. 14:67 2 years  Wed Feb 28, 2029  Wed Feb 28, 2029             730 to 730             1
  Plea to R.S. 14:62          Fri Aug 31, 2029  Fri Aug 31, 2029             914 to 914             1

  These follow from the rules as entered, and cover only the values that were tested.

HOW THE OFFERS COMPARE

  "Plea to R.S. 14:67 2 years" is shorter than "Plea to R.S. 14:62" under every tested assumption, by 184 days.

WHAT MATTERS MOST for "Plea to R.S. 14:67 2 years"

  Nothing was entered as uncertain.

WHAT MATTERS MOST for "Plea to R.S. 14:62"

  Nothing was entered as uncertain.

WORKED CALENDARS

  "Served" is the days in custody on these terms, and "Credit" is earned credit in hand.
  "To go" is the days that would be left if no more credit were earned or lost.

ONLY RELEASE for "Plea to R.S. 14:67 2 years": Wed Feb 28, 2029

  Theft: 731 days from Mon Mar 1, 2027

  End of            Served  Credit  To go
  Mon Mar 1, 2027        1       0    730  Sentencing
  Fri Dec 31, 2027     306       0    425
  Sun Dec 31, 2028     672       0     59
  Wed Feb 28, 2029     731       0      0  Last day

  731 days = 731 in custody + 0 of credit

ONLY RELEASE for "Plea to R.S. 14:62": Fri Aug 31, 2029

  R.S. 14:62 30 months: 915 days from Mon Mar 1, 2027

  End of            Served  Credit  To go
  Mon Mar 1, 2027        1       0    914  Sentencing
  Fri Dec 31, 2027     306       0    609
  Sun Dec 31, 2028     672       0    243
  Fri Aug 31, 2029     915       0      0  Last day

  915 days = 915 in custody + 0 of credit
