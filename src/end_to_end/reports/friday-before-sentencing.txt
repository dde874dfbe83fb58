RELEASE DATES, for sentencing on Sat Mar 6, 2027

  Offer      Earliest          Latest            Days after sentencing  Combinations
  Weekend    Sun Mar 7, 2027   Sun Mar 7, 2027                  1 to 1             1
  Nine days  Fri Mar 12, 2027  Fri Mar 12, 2027                 6 to 6             1

  These follow from the rules as entered, and cover only the values that were tested.

HOW THE OFFERS COMPARE

  "Weekend" is shorter than "Nine days" under every tested assumption, by 5 days.

WHAT MATTERS MOST for "Weekend"

  Nothing was entered as uncertain.

WHAT MATTERS MOST for "Nine days"

  Nothing was entered as uncertain.

WORKED CALENDARS

  "Served" is the days in custody on these terms, and "Credit" is earned credit in hand.
  "To go" is the days that would be left if no more credit were earned or lost.

ONLY RELEASE for "Weekend": Sun Mar 7, 2027

  Trespass: 2 days from Sat Mar 6, 2027

  End of           Served  Credit  To go
  Sat Mar 6, 2027       1       0      1  Sentencing
  Sun Mar 7, 2027       2       0      0  Last day

  2 days = 2 in custody + 0 of credit

ONLY RELEASE for "Nine days": Fri Mar 12, 2027

  Trespass: 9 days from Sat Mar 6, 2027

  End of            Served  Credit  To go
  Sat Mar 6, 2027        1       0      8  Sentencing
  Sun Mar 14, 2027       9       0      0  Last day

  9 days = 9 in custody + 0 of credit

  Release moves from Sun Mar 14, 2027 to Fri Mar 12, 2027, for 2 days of weekend credit.
