RELEASE DATES, for sentencing on Mon Mar 1, 2027

  Offer        Earliest          Latest            Days after sentencing  Combinations
  Misdemeanor  Tue Feb 29, 2028  Tue Feb 29, 2028             365 to 365             1
  Felony       Sat Jan 15, 2028  Sat Jan 15, 2028             320 to 320             1

  These follow from the rules as entered, and cover only the values that were tested.

HOW THE OFFERS COMPARE

  "Felony" is shorter than "Misdemeanor" under every tested assumption, by 45 days.

WHAT MATTERS MOST for "Misdemeanor"

  Nothing was entered as uncertain.

WHAT MATTERS MOST for "Felony"

  Nothing was entered as uncertain.

WORKED CALENDARS

  "Served" is the days in custody on these terms, and "Credit" is earned credit in hand.
  "To go" is the days that would be left if no more credit were earned or lost.

ONLY RELEASE for "Misdemeanor": Tue Feb 29, 2028

  Theft: 366 days from Mon Mar 1, 2027

  End of            Served  Credit  To go
  Mon Mar 1, 2027        1       0    365  Sentencing
  Fri Dec 31, 2027     306       0     60
  Tue Feb 29, 2028     366       0      0  Last day

  366 days = 366 in custody + 0 of credit

ONLY RELEASE for "Felony": Sat Jan 15, 2028

  Theft: 427 days from Mon Mar 1, 2027

  End of            Served  Credit  To go
  Mon Mar 1, 2027        1       0    426  Sentencing
  Fri Dec 31, 2027     306     102     19
  Sat Jan 15, 2028     321     107      0  Last day

  427 days = 321 in custody + 106 of credit
  Credit: 107 good time + 0 from programs - 0 lost = 106 used + 1 unused
