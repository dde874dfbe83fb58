RELEASE DATES, for sentencing on Mon Mar 1, 2027

  Offer  Earliest          Latest            Days after sentencing  Combinations
  Jail   Fri May 28, 2027  Fri May 28, 2027               88 to 88             1

  These follow from the rules as entered, and cover only the values that were tested.

WHAT MATTERS MOST for "Jail"

  Nothing was entered as uncertain.

WORKED CALENDARS

  "Served" is the days in custody on these terms, and "Credit" is earned credit in hand.
  "To go" is the days that would be left if no more credit were earned or lost.

ONLY RELEASE for "Jail": Fri May 28, 2027

  Theft: 90 days from Mon Mar 1, 2027

  End of            Served  Credit  To go
  Mon Mar 1, 2027        1       0     89  Sentencing
  Sat May 29, 2027      90       0      0  Last day

  90 days = 90 in custody + 0 of credit

  Release moves from Sat May 29, 2027 to Fri May 28, 2027, for 1 day of weekend credit.
