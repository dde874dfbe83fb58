RELEASE DATES, for sentencing on Mon Mar 1, 2027

  Offer  Earliest          Latest           Days after sentencing  Combinations
  Plea   Tue Aug 31, 2027  Wed Oct 6, 2027             183 to 219             4

  These follow from the rules as entered, and cover only the values that were tested.

WHAT MATTERS MOST for "Plea"

  Assumption                  Tested               Alone, it moves the date by
  Credit lost for contraband  0 or 2,000,000 days  up to 36 days
  Credit lost for fight       0 or 2,000,000 days  up to 30 days

WORKED CALENDARS

  "Served" is the days in custody on these terms, and "Credit" is earned credit in hand.
  "To go" is the days that would be left if no more credit were earned or lost.

EARLIEST RELEASE for "Plea": Tue Aug 31, 2027

  One way to get this date:

  Credit lost for fight       0 days
  Credit lost for contraband  0 days

  Theft: 184 days from Mon Mar 1, 2027, with a minimum of 153

  End of            Served  Credit  To go
  Mon Mar 1, 2027        1       0    183  Sentencing
  Sat Jul 31, 2027     153      76      0  Minimum served. Last day

  184 days = 153 in custody + 31 of credit
  Credit: 76 good time + 0 from programs - 0 lost = 31 used + 45 carried over

  Then:
  Escape: 92 days from Sun Aug 1, 2027

  End of            Served  Credit  To go
  Sun Aug 1, 2027        1      46     45
  Tue Aug 31, 2027      31      61      0  Last day

  92 days = 31 in custody + 61 of credit
  Credit: 45 carried over + 16 good time + 0 from programs - 0 lost = 61 used + 0 unused

LATEST RELEASE for "Plea": Wed Oct 6, 2027

  One way to get this date:

  Credit lost for fight       0 days
  Credit lost for contraband  2,000,000 days

  Theft: 184 days from Mon Mar 1, 2027, with a minimum of 153

  End of            Served  Credit  To go
  Mon Mar 1, 2027        1       0    183  Sentencing
  Sat Jul 31, 2027     153      76      0  Minimum served. Last day

  184 days = 153 in custody + 31 of credit
  Credit: 76 good time + 0 from programs - 0 lost = 31 used + 45 carried over

  Then:
  Escape: 92 days from Sun Aug 1, 2027

  End of            Served  Credit  To go
  Sun Aug 1, 2027        1      46     45
  Tue Aug 17, 2027      17       0     75  Loses 54 days for contraband, all that's in hand
  Wed Oct 6, 2027       67      25      0  Last day

  92 days = 67 in custody + 25 of credit
  Credit: 45 carried over + 34 good time + 0 from programs - 54 lost = 25 used + 0 unused
