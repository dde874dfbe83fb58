RELEASE DATES, for sentencing on Mon Mar 1, 2027

  Offer  Earliest         Latest            Days after sentencing  Combinations
  Plea   Mon Mar 1, 2027  Mon Apr 19, 2027                0 to 49             4

  These follow from the rules as entered, and cover only the values that were tested.

WHAT MATTERS MOST for "Plea"

  Assumption                   Tested         Alone, it moves the date by
  Time served earns good time  yes or no      up to 49 days
  Disputed days, hospital      0 or 100 days  up to 49 days

WORKED CALENDARS

  "Served" is the days in custody on these terms, and "Credit" is earned credit in hand.
  "To go" is the days that would be left if no more credit were earned or lost.

EARLIEST RELEASE for "Plea": Mon Mar 1, 2027

  One way to get this date:

  Time served earns good time  no
  Disputed days, hospital      100 days

  Theft: 200 days from Thu Aug 13, 2026

  End of            Served  Credit  To go
  Thu Aug 13, 2026       1       0    199  Backdated for 200 days already served
  Thu Dec 31, 2026     141       0     59
  Sun Feb 28, 2027     200       0      0  Last day

  200 days = 200 in custody + 0 of credit

  Nothing is left to serve after the day of sentencing.

LATEST RELEASE for "Plea": Mon Apr 19, 2027

  One way to get this date:

  Time served earns good time  no
  Disputed days, hospital      0 days

  Theft: 200 days from Sat Nov 21, 2026

  End of            Served  Credit  To go
  Sat Nov 21, 2026       1       0    199  Backdated for 100 days already served
  Thu Dec 31, 2026      41       0    159
  Mon Mar 1, 2027      101       1     98  Sentencing
  Mon Apr 19, 2027     150      50      0  Last day

  200 days = 150 in custody + 50 of credit
  Credit: 50 good time + 0 from programs - 0 lost = 50 used + 0 unused
