RELEASE DATES, for sentencing on Wed Mar 1, 2028

  Offer         Earliest         Latest           Days after sentencing  Combinations
  Leap year     Thu Mar 1, 2029  Thu Mar 1, 2029             365 to 365             1
  Already done  Wed Mar 1, 2028  Wed Mar 1, 2028                 0 to 0             1

  These follow from the rules as entered, and cover only the values that were tested.

HOW THE OFFERS COMPARE

  "Already done" is shorter than "Leap year" under every tested assumption, by 365 days.

WHAT MATTERS MOST for "Leap year"

  Nothing was entered as uncertain.

WHAT MATTERS MOST for "Already done"

  Nothing was entered as uncertain.

WORKED CALENDARS

  "Served" is the days in custody on these terms, and "Credit" is earned credit in hand.
  "To go" is the days that would be left if no more credit were earned or lost.

ONLY RELEASE for "Leap year": Thu Mar 1, 2029

  Added up: 395 days from Mon Jan 31, 2028, with a minimum of 396
    Theft: 365 days, with a minimum of 366
    then Trespass: 30 days, with a minimum of 30

  End of            Served  Credit  To go
  Mon Jan 31, 2028       1       0    395  Backdated for 30 days already served
  Wed Mar 1, 2028       31       0    365  Sentencing
  Sun Dec 31, 2028     336       0     60
  Thu Mar 1, 2029      396       0      0  Minimum served. Last day

  396 days = 396 in custody + 0 of credit

ONLY RELEASE for "Already done": Wed Mar 1, 2028

  Added up: 30 days from Mon Jan 31, 2028
    Theft: 10 days
    then Trespass: 20 days

  End of            Served  Credit  To go
  Mon Jan 31, 2028       1       0     29  Backdated for 30 days already served
  Tue Feb 29, 2028      30       0      0  Last day

  30 days = 30 in custody + 0 of credit

  Nothing is left to serve after the day of sentencing.
