RELEASE DATES, for sentencing on Mon Mar 1, 2027

  Offer         Earliest          Latest            Days after sentencing  Combinations
  Two counts    Fri Jun 25, 2027  Fri Jun 25, 2027             116 to 116             1
  Three counts  Wed Jun 30, 2027  Wed Jun 30, 2027             121 to 121             1

  These follow from the rules as entered, and cover only the values that were tested.

HOW THE OFFERS COMPARE

  "Two counts" is shorter than "Three counts" under every tested assumption, by 5 days.

WHAT MATTERS MOST for "Two counts"

  Nothing was entered as uncertain.

WHAT MATTERS MOST for "Three counts"

  Nothing was entered as uncertain.

WORKED CALENDARS

  "Served" is the days in custody on these terms, and "Credit" is earned credit in hand.
  "To go" is the days that would be left if no more credit were earned or lost.

ONLY RELEASE for "Two counts": Fri Jun 25, 2027

  Theft: 90 days from Mon Mar 1, 2027

  End of            Served  Credit  To go
  Mon Mar 1, 2027        1       0     89  Sentencing
  Sat May 29, 2027      90       0      0  Last day

  90 days = 90 in custody + 0 of credit

  Then:
  Trespass: 29 days from Sun May 30, 2027

  End of            Served  Credit  To go
  Sun May 30, 2027       1       0     28
  Sun Jun 27, 2027      29       0      0  Last day

  29 days = 29 in custody + 0 of credit

  Release moves from Sun Jun 27, 2027 to Fri Jun 25, 2027, for 2 days of weekend credit.

ONLY RELEASE for "Three counts": Wed Jun 30, 2027

  Theft: 90 days from Mon Mar 1, 2027

  End of            Served  Credit  To go
  Mon Mar 1, 2027        1       0     89  Sentencing
  Sat May 29, 2027      90       0      0  Last day

  90 days = 90 in custody + 0 of credit

  Then:
  Trespass: 32 days from Sun May 30, 2027

  End of            Served  Credit  To go
  Sun May 30, 2027       1       0     31
  Wed Jun 30, 2027      32       0      0  Last day

  32 days = 32 in custody + 0 of credit

  At the same time, from the first day:

  Contempt: 34 days from Mon Mar 1, 2027

  End of           Served  Credit  To go
  Mon Mar 1, 2027       1       0     33  Sentencing
  Sat Apr 3, 2027      34       0      0  Last day

  34 days = 34 in custody + 0 of credit
