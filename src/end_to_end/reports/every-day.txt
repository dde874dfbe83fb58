RELEASE DATES, for sentencing on Sat Feb 26, 2028

  Offer  Earliest         Latest           Days after sentencing  Combinations
  Plea   Fri Mar 3, 2028  Fri Mar 3, 2028                 6 to 6             1

  These follow from the rules as entered, and cover only the values that were tested.

WHAT MATTERS MOST for "Plea"

  Nothing was entered as uncertain.

WORKED CALENDARS

  "Served" is the days in custody on these terms, and "Credit" is earned credit in hand.
  "To go" is the days that would be left if no more credit were earned or lost.

ONLY RELEASE for "Plea": Fri Mar 3, 2028

  Trespass: 12 days from Thu Feb 24, 2028, with a minimum of 6

  End of            Served  Credit  To go
  Thu Feb 24, 2028       1       0     11  Backdated for 2 days already served
  Fri Feb 25, 2028       2       0     10
  Sat Feb 26, 2028       3       1      8  Sentencing
  Sun Feb 27, 2028       4       1      7
  Mon Feb 28, 2028       5       1      6
  Tue Feb 29, 2028       6       2      4  Minimum served
  Wed Mar 1, 2028        7       2      3
  Thu Mar 2, 2028        8       2      2
  Fri Mar 3, 2028        9       3      0  Last day

  12 days = 9 in custody + 3 of credit
  Credit: 3 good time + 0 from programs - 0 lost = 3 used + 0 unused
