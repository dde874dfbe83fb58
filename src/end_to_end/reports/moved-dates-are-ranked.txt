RELEASE DATES, for sentencing on Mon Mar 1, 2027

  Offer         Earliest          Latest            Days after sentencing  Combinations
  One year      Tue Nov 23, 2027  Tue Nov 30, 2027             267 to 274             9
  Under a year  Mon Nov 22, 2027  Fri Nov 26, 2027             266 to 270             9

  These follow from the rules as entered, and cover only the values that were tested.

HOW THE OFFERS COMPARE

  "Under a year" is never longer than "One year" under the tested assumptions.
  It can end up to 4 days sooner, but under some they end on the same day.

WHAT MATTERS MOST for "One year"

  Assumption                    Tested       Alone, it moves the date by
  Disputed days, hospital stay  0 to 8 days  up to 7 days

WHAT MATTERS MOST for "Under a year"

  Assumption                    Tested       Alone, it moves the date by
  Disputed days, hospital stay  0 to 8 days  up to 4 days

WORKED CALENDARS

  "Served" is the days in custody on these terms, and "Credit" is earned credit in hand.
  "To go" is the days that would be left if no more credit were earned or lost.

EARLIEST RELEASE for "One year": Tue Nov 23, 2027

  One way to get this date:

  Disputed days, hospital stay  8 days

  Burglary: 365 days from Sun Feb 21, 2027, with a minimum of 89

  End of            Served  Credit  To go
  Sun Feb 21, 2027       1       0    364  Backdated for 8 days already served
  Mon Mar 1, 2027        9       0    356  Sentencing
  Thu May 20, 2027      89      27    249  Minimum served
  Tue Nov 23, 2027     276      89      0  Last day

  365 days = 276 in custody + 89 of credit
  Credit: 89 good time + 0 from programs - 0 lost = 89 used + 0 unused

LATEST RELEASE for "One year": Tue Nov 30, 2027

  One way to get this date:

  Disputed days, hospital stay  0 days

  Burglary: 366 days from Mon Mar 1, 2027, with a minimum of 92

  End of            Served  Credit  To go
  Mon Mar 1, 2027        1       0    365  Sentencing
  Mon May 31, 2027      92      30    244  Minimum served
  Tue Nov 30, 2027     275      91      0  Last day

  366 days = 275 in custody + 91 of credit
  Credit: 91 good time + 0 from programs - 0 lost = 91 used + 0 unused

EARLIEST RELEASE for "Under a year": Mon Nov 22, 2027

  One way to get this date:

  Disputed days, hospital stay  8 days

  Burglary: 364 days from Sun Feb 21, 2027

  End of            Served  Credit  To go
  Sun Feb 21, 2027       1       0    363  Backdated for 8 days already served
  Mon Mar 1, 2027        9       0    355  Sentencing
  Mon Nov 22, 2027     275      89      0  Last day

  364 days = 275 in custody + 89 of credit
  Credit: 89 good time + 0 from programs - 0 lost = 89 used + 0 unused

LATEST RELEASE for "Under a year": Fri Nov 26, 2027

  One way to get this date:

  Disputed days, hospital stay  0 days

  Burglary: 364 days from Mon Mar 1, 2027

  End of            Served  Credit  To go
  Mon Mar 1, 2027        1       0    363  Sentencing
  Sun Nov 28, 2027     273      91      0  Last day

  364 days = 273 in custody + 91 of credit
  Credit: 91 good time + 0 from programs - 0 lost = 91 used + 0 unused

  Release moves from Sun Nov 28, 2027 to Fri Nov 26, 2027, for 2 days of weekend credit.
