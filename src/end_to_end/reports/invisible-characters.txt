RELEASE DATES, for sentencing on Mon Mar 1, 2027

  Offer  Earliest          Latest            Days after sentencing  Combinations
  Plea   Tue Feb 29, 2028  Tue Feb 29, 2028             365 to 365             1

  These follow from the rules as entered, and cover only the values that were tested.

WHAT MATTERS MOST for "Plea"

  Nothing was entered as uncertain.

WORKED CALENDARS

  "Served" is the days in custody on these terms, and "Credit" is earned credit in hand.
  "To go" is the days that would be left if no more credit were earned or lost.

ONLY RELEASE for "Plea": Tue Feb 29, 2028

  Theft: 366 days from Mon Mar 1, 2027

  End of            Served  Credit  To go
  Mon Mar 1, 2027        1       0    365  Sentencing
  Fri Dec 31, 2027     306       0     60
  Tue Feb 29, 2028     366       0      0  Last day

  366 days = 366 in custody + 0 of credit
